// The ids that are remembered without their entries, so that a repeat or a late descendant of one
// doesn't wait forever. Each is of one of two kinds, and a name that gives neither covers both.
// - An old id is that of an entry that's been dropped. It can be forgotten.
// - A ban is an id that the caller has ruled out, whether or not its entry ever arrived. It's never
//   forgotten.

import ./closed { OldId, Outcome }

pub type Remembered<Id: Key + Copy + Owned> {
  // The old ids.
  outcomes: Map<Id, Outcome> = Map(),
  // Those ids, oldest first. One that's been banned since stays here until it reaches the front.
  order: Deque<Id> = Deque(),
  bans: Set<Id> = Set(),
}
  claim every id, _ in @outcomes { @order.items().has(id) and not @bans.has(id) }
  claim @order.items().all_distinct(id => id)
  claim every id in @order.items() { @outcomes.has(id) or @bans.has(id) }

pub fn Remembered.new() -> Remembered<Id> { Remembered {} }

pub fn Remembered.of(old_ids: [OldId<Id>], bans: [Id]) -> Remembered<Id> {
  claim every id: Id { result.is_banned(id) == bans.has(id) }
  claim every id: Id {
    bans.has(id) or result.is_old_id(id) == old_ids.any(old_id => old_id.id == id)
  }

  claim if old_ids.all_distinct(old_id => old_id.id) {
    every old_id in old_ids {
      bans.has(old_id.id) or result.get(old_id.id) == old_id.status
    }
  }

  var remembered = Remembered<Id>.new()
  for at, old_id in old_ids {
    invariant every id: Id {
      remembered.is_old_id(id) == old_ids[..at].any(one => one.id == id)
    }

    invariant if old_ids.all_distinct(one => one.id) {
      every one in old_ids[..at] { remembered.get(one.id) == one.status }
    }

    remembered.add_old_id(old_id.id, old_id.status)
  }

  for banned in bans { remembered.ban(banned) }

  remembered
}

pub fn Remembered.get(self, id: Id) -> Outcome? {
  if @bans.has(id) { :ruled_out } else { @outcomes.get(id) }
}

pub fn Remembered.banned_ids(self) -> List<Id> {
  claim result.all_distinct(id => id)
  claim every id: Id { result.has(id) == @is_banned(id) }

  @bans.keys()
}

// These come oldest first, as they would be forgotten.
pub fn Remembered.old_ids(self) -> List<OldId<Id>> {
  claim result.size == @old_id_count() and result.all_distinct(old_id => old_id.id)
  claim every old_id in result { @get(old_id.id) == old_id.status }
  claim every id: Id { @is_old_id(id) == result.any(old_id => old_id.id == id) }

  var old_ids = List<OldId<Id>>()
  old_ids.reserve(@outcomes.size)
  for at, id in @order {
    invariant every one in old_ids {
      @outcomes.get(one.id) == one.status and @order.items()[..at].has(one.id)
    }

    invariant every other in @order.items()[..at] {
      @bans.has(other) or old_ids.any(one => one.id == other)
    }

    if @outcomes.get(id) is some(status) { old_ids.push(OldId { id, status }) }
  }

  proof pigeonhole(old_ids, old_id => old_id.id, @outcomes.keys())
  proof pigeonhole(@outcomes.keys(), id => id, old_ids.map(old_id => old_id.id))
  old_ids
}

// Nothing replaces a ban.
pub fn Remembered.add_old_id(edit self, id: Id, outcome: Outcome) {
  claim @has_bans_of(old self) and (@is_banned(id) or @get(id) == outcome)
  claim every other: Id { other == id or @get(other) == (old self).get(other) }

  if not @bans.has(id) and @outcomes.put(id, outcome) is none { @order.push_back(id) }
}

pub fn Remembered.ban(edit self, id: Id) {
  claim every other: Id {
    @is_banned(other) == (other == id or (old self).is_banned(other))
  }

  claim every other: Id { other == id or @get(other) == (old self).get(other) }

  @outcomes.swap_remove(id)
  @bans.add(id)
}

// The oldest have to go first. If a final entry were forgotten before its parent, a repeat of it
// would be reported as a rival of the final entries.
pub fn Remembered.forget_old_ids(edit self, keep: Size) {
  claim @old_id_count() == min((old self).old_id_count(), keep)
  claim every id: Id { @get(id) is none or @get(id) == (old self).get(id) }
  claim @has_bans_of(old self)

  spec var before = @order.items()
  while @order.first() is some(oldest) and (@outcomes.size > keep or @bans.has(oldest)) {
    invariant before == @order.items()
    invariant min((old self).old_id_count(), keep) <= @old_id_count() <= (old self).old_id_count()
    invariant every id: Id { @get(id) is none or @get(id) == (old self).get(id) }
    decreases @order.size

    proof distinct_without(before, 0, id => id)
    @outcomes.swap_remove(oldest)
    _ = @order.pop_front()
    prove @order.items() == before.without(0)
    spec before = @order.items()
  }
}

pub spec fn Remembered.old_id_count(self) -> Int { @outcomes.size }

pub spec fn Remembered.is_old_id(self, id: Id) -> Bool {
  @get(id) is not none and not @is_banned(id)
}

pub spec fn Remembered.is_banned(self, id: Id) -> Bool { @bans.has(id) }

pub spec fn Remembered.has_bans_of(self, other: Remembered<Id>) -> Bool {
  identical(@bans, other.bans)
}
