// What became of the entries that have been dropped, so that a repeat or a late descendant of one
// doesn't wait forever.

import ./status { Status }

pub type Outcome = Status where it is :final | :ruled_out | :discarded

// An id that's remembered, and what became of its entry.
pub data OldId<Id> { id: Id, status: Outcome }

pub type Closed<Id: Key + Copy + Owned> {
  outcomes: Map<Id, Outcome> = Map(),
  // Its keys, oldest first.
  order: Deque<Id> = Deque(),
}
  claim @order.size == @outcomes.size
  claim @order.items().all_distinct(id => id)
  claim every id in @order.items() { @outcomes.has(id) }

pub fn Closed.new() -> Closed<Id> { Closed {} }

pub fn Closed.of(oldest_first: [OldId<Id>]) -> Closed<Id> {
  claim every id: Id {
    (result.get(id) is not none) == oldest_first.any(old_id => old_id.id == id)
  }

  claim if oldest_first.all_distinct(old_id => old_id.id) {
    every old_id in oldest_first { result.get(old_id.id) == old_id.status }
  }

  var closed = Closed<Id>.new()
  for at, old_id in oldest_first {
    invariant every id: Id {
      (closed.get(id) is not none) == oldest_first[..at].any(one => one.id == id)
    }

    invariant if oldest_first.all_distinct(one => one.id) {
      every one in oldest_first[..at] { closed.get(one.id) == one.status }
    }

    closed.add(old_id.id, old_id.status)
  }

  closed
}

pub fn Closed.get(self, id: Id) -> Outcome? { @outcomes.get(id) }

pub fn Closed.oldest_first(self) -> List<OldId<Id>> {
  claim result.size == @size() and result.all_distinct(old_id => old_id.id)
  claim every old_id in result { @get(old_id.id) == old_id.status }
  claim every id: Id {
    (@get(id) is not none) == result.any(old_id => old_id.id == id)
  }

  proof pigeonhole(@order.items(), id => id, @outcomes.keys())
  @order.map(id => OldId { id, status: @outcomes[id] })
}

pub fn Closed.add(edit self, id: Id, outcome: Outcome) {
  claim @get(id) == outcome
  claim every other: Id { other == id or @get(other) == (old self).get(other) }

  if @outcomes.put(id, outcome) is none { @order.push_back(id) }
}

// The oldest have to go first. If a final entry were forgotten before its parent, a repeat of it
// would be reported as a rival of the final entries.
pub fn Closed.forget(edit self, keep: Size) {
  claim @size() == min((old self).size(), keep)
  claim every id: Id { @get(id) is none or @get(id) == (old self).get(id) }

  spec var before = @order.items()
  while @order.size > keep and @order.pop_front() is some(oldest) {
    invariant before == @order.items()
    invariant min((old self).size(), keep) <= @size() <= (old self).size()
    invariant every id: Id { @get(id) is none or @get(id) == (old self).get(id) }
    decreases @order.size

    proof distinct_without(before, 0, id => id)
    prove @order.items() == before.without(0) and oldest == before[0]
    @outcomes.swap_remove(oldest)
    spec before = @order.items()
  }
}

pub spec fn Closed.size(self) -> Int { @outcomes.size }
