// What became of the entries that have been dropped, so that a repeat or a late descendant of one
// doesn't wait forever.

import ./status { Status }

pub type Outcome = Status where it is :final | :ruled_out | :discarded

// An id that's remembered, and what became of its entry.
pub data OldId<Id> { id: Id, status: Outcome }

pub type Closed<Id: Key + Copy + Owned> {
  // The ids that can be forgotten.
  outcomes: Map<Id, Outcome> = Map(),
  // Those ids, oldest first. One that's been banned since stays here until it reaches the front.
  order: Deque<Id> = Deque(),
  // The ids that the caller has ruled out, which are never forgotten.
  bans: Set<Id> = Set(),
}
  claim every id, _ in @outcomes { @order.items().has(id) and not @bans.has(id) }
  claim @order.items().all_distinct(id => id)
  claim every id in @order.items() { @outcomes.has(id) or @bans.has(id) }

pub fn Closed.new() -> Closed<Id> { Closed {} }

pub fn Closed.of(oldest_first: [OldId<Id>]) -> Closed<Id> {
  claim every id: Id { not result.is_banned(id) }
  claim every id: Id {
    (result.get(id) is not none) == oldest_first.any(old_id => old_id.id == id)
  }

  claim if oldest_first.all_distinct(old_id => old_id.id) {
    every old_id in oldest_first { result.get(old_id.id) == old_id.status }
  }

  var closed = Closed<Id>.new()
  for at, old_id in oldest_first {
    invariant every id: Id {
      (closed.get(id) is not none) == oldest_first[..at].any(one => one.id == id)
    }

    invariant if oldest_first.all_distinct(one => one.id) {
      every one in oldest_first[..at] { closed.get(one.id) == one.status }
    }

    closed.add(old_id.id, old_id.status)
  }

  closed
}

pub fn Closed.with_bans(take self, bans: [Id]) -> Closed<Id> {
  claim every id: Id {
    result.is_banned(id) == (bans.has(id) or (old self).is_banned(id))
  }

  claim every id: Id { bans.has(id) or result.get(id) == (old self).get(id) }

  var closed = take self
  for banned in bans { closed.ban(banned) }

  closed
}

pub fn Closed.get(self, id: Id) -> Outcome? {
  if @bans.has(id) { :ruled_out } else { @outcomes.get(id) }
}

pub fn Closed.banned_ids(self) -> List<Id> {
  claim result.all_distinct(id => id)
  claim every id: Id { result.has(id) == @is_banned(id) }

  @bans.keys()
}

// This leaves out the bans.
pub fn Closed.oldest_first(self) -> List<OldId<Id>> {
  claim result.size == @size() and result.all_distinct(old_id => old_id.id)
  claim every old_id in result { @get(old_id.id) == old_id.status }
  claim every id: Id {
    (@get(id) is not none and not @is_banned(id)) == result.any(old_id => old_id.id == id)
  }

  var old_ids = List<OldId<Id>>()
  old_ids.reserve(@outcomes.size)
  for at, id in @order {
    invariant every one in old_ids {
      @outcomes.get(one.id) == one.status and @order.items()[..at].has(one.id)
    }

    invariant every other in @order.items()[..at] {
      @bans.has(other) or old_ids.any(one => one.id == other)
    }

    if @outcomes.get(id) is some(status) { old_ids.push(OldId { id, status }) }
  }

  proof pigeonhole(old_ids, old_id => old_id.id, @outcomes.keys())
  proof pigeonhole(@outcomes.keys(), id => id, old_ids.map(old_id => old_id.id))
  old_ids
}

// Nothing replaces a ban.
pub fn Closed.add(edit self, id: Id, outcome: Outcome) {
  claim @has_bans_of(old self) and (@is_banned(id) or @get(id) == outcome)
  claim every other: Id { other == id or @get(other) == (old self).get(other) }

  if not @bans.has(id) and @outcomes.put(id, outcome) is none { @order.push_back(id) }
}

pub fn Closed.ban(edit self, id: Id) {
  claim every other: Id {
    @is_banned(other) == (other == id or (old self).is_banned(other))
  }

  claim every other: Id { other == id or @get(other) == (old self).get(other) }

  @outcomes.swap_remove(id)
  @bans.add(id)
}

// The oldest have to go first. If a final entry were forgotten before its parent, a repeat of it
// would be reported as a rival of the final entries.
pub fn Closed.forget(edit self, keep: Size) {
  claim @size() == min((old self).size(), keep)
  claim every id: Id { @get(id) is none or @get(id) == (old self).get(id) }
  claim @has_bans_of(old self)

  spec var before = @order.items()
  while @order.first() is some(oldest) and (@outcomes.size > keep or @bans.has(oldest)) {
    invariant before == @order.items()
    invariant min((old self).size(), keep) <= @size() <= (old self).size()
    invariant every id: Id { @get(id) is none or @get(id) == (old self).get(id) }
    decreases @order.size

    proof distinct_without(before, 0, id => id)
    @outcomes.swap_remove(oldest)
    _ = @order.pop_front()
    prove @order.items() == before.without(0)
    spec before = @order.items()
  }
}

// This doesn't count the bans.
pub spec fn Closed.size(self) -> Int { @outcomes.size }

pub spec fn Closed.is_banned(self, id: Id) -> Bool { @bans.has(id) }

pub spec fn Closed.has_bans_of(self, other: Closed<Id>) -> Bool { identical(@bans, other.bans) }
