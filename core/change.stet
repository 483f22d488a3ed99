// The report of what one call did.

import ./machine { Machine }

// An entry that failed to apply, and what it failed with.
pub data Rejection<Id, Reason> { id: Id, reason: Reason }

// The net effect of one call. A branch that was tried and then left again adds nothing to the first
// four lists.
pub data Change<Id, Item, Reason> {
  // The entries that left the chosen branch, newest first.
  unwound: List<Id> = [],
  // The entries that joined it, oldest first.
  applied: List<Id> = [],
  // The items of the unwound entries that the applied ones lack, oldest first. Resubmit these,
  // apart from those of an entry that you've ruled out.
  displaced: List<Item> = [],
  // The items of the applied entries that the unwound ones lack, oldest first. Stop resubmitting
  // these.
  adopted: List<Item> = [],
  // The entries that failed to apply.
  rejected: List<Rejection<Id, Reason>> = [],
  // Those, the id that the caller ruled out, and any dropped descendants of a ruled-out id.
  ruled_out: List<Id> = [],
  // The entries that became final, oldest first.
  finalized: List<Id> = [],
  // The entries that were dropped because they compete with a final one.
  discarded: List<Id> = [],
}

// An entry may be dropped before the call ends, so its items are noted as it moves.
pub data Move<Id, Item> { id: Id, items: List<Item> }

// A Change that's still being made. `Reason` is always `M.Failure`, but has to be passed in, since
// neither a type nor an alias may name a set of failures.
pub type Draft<M: Machine, Reason> {
  pub readonly unwound: List<Move<M.Id, M.Item>> = [],
  pub readonly applied: List<Move<M.Id, M.Item>> = [],
  pub rejected: List<Rejection<M.Id, Reason>> = [],
  pub ruled_out: List<M.Id> = [],
  pub finalized: List<M.Id> = [],
  pub discarded: List<M.Id> = [],
}

pub fn Draft.new() -> Draft<M, Reason> { Draft {} }

// Unwinding an entry cancels having just applied it.
pub fn Draft.note_unwound(edit self, take id: M.Id, take items: List<M.Item>) {
  if @applied.pop() is none { @unwound.push(Move { id, items }) }
}

// Applying an entry cancels having just unwound it.
pub fn Draft.note_applied(edit self, take id: M.Id, take items: List<M.Item>) {
  if @applied.is_empty() and @unwound.last()?.id == id {
    _ = @unwound.pop()
  } else {
    @applied.push(Move { id, items })
  }
}

pub fn Draft.finish(take self) -> Change<M.Id, M.Item, Reason> {
  // No item is lost or made up, and none is both handed back and adopted.
  claim every item: M.Item {
    copies((old self).unwound, item) + result.adopted.count_of(item)
      == copies((old self).applied, item) + result.displaced.count_of(item)
  }

  claim every item: M.Item {
    result.displaced.count_of(item) == 0 or result.adopted.count_of(item) == 0
  }

  claim result.unwound == (old self).unwound.map(move => move.id)
  claim result.applied == (old self).applied.map(move => move.id)
  claim result.ruled_out == (old self).ruled_out and result.discarded == (old self).discarded
  claim result.finalized == (old self).finalized

  Draft { unwound, applied, rejected, ruled_out, finalized, discarded } = take self
  left = items_of(unwound.reversed())
  joined = items_of(applied)
  Change {
    unwound: unwound.map(move => move.id),
    applied: applied.map(move => move.id),
    displaced: unmatched(left, joined),
    adopted: unmatched(joined, left),
    rejected,
    ruled_out,
    finalized,
    discarded,
  }
}

fn items_of<Id, Item: Equal + Copy + Owned>(moves: [Move<Id, Item>]) -> List<Item> {
  claim every item: Item { result.count_of(item) == copies(moves, item) }

  var items = List<Item>()
  for move in moves { items.extend(move.items) }

  items
}

// Returns the items that `others` doesn't account for, in order. Each of the others accounts for
// one equal item, the earliest that's left, so an item that was submitted twice isn't lost once.
fn unmatched<Item: Key + Copy + Owned>(items: [Item], others: [Item]) -> List<Item> {
  claim every item: Item {
    result.count_of(item) == max(0, items.count_of(item) - others.count_of(item))
  }

  var rest = List<Item>(), spare = Map<Item, Int>()
  if items.is_empty() { return rest }
  for at, other in others {
    invariant every any_item: Item {
      (spare.get(any_item) else 0) == others[..at].count_of(any_item)
    }

    spare.increment(other)
  }

  for at, item in items {
    invariant every any_item: Item {
      (spare.get(any_item) else 0)
          == max(0, others.count_of(any_item) - items[..at].count_of(any_item))
        and rest.count_of(any_item)
          == max(0, items[..at].count_of(any_item) - others.count_of(any_item))
    }

    if edit spare.get(item) is some(count) and count > 0 { count -= 1 } else { rest.push(item) }
  }

  rest
}

pub spec fn copies<Id, Item: Equal>(moves: [Move<Id, Item>], item: Item) -> Int {
  moves.sum(move => move.items.count_of(item))
}
