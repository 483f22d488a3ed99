// The report of what one call did.

// An entry that failed to apply, and what it failed with.
pub data Rejection<Id, Reason> { id: Id, reason: Reason }

// The net effect of one call. A branch that was tried and then left again adds nothing to the first
// four lists.
pub data Change<Id, Item, Reason> {
  // The entries that left the chosen branch, newest first.
  unwound: List<Id> = [],
  // The entries that joined it, oldest first.
  applied: List<Id> = [],
  // The items of the unwound entries that the applied ones lack, oldest first. Resubmit these.
  displaced: List<Item> = [],
  // The items of the applied entries that the unwound ones lack, oldest first. Stop resubmitting
  // these.
  adopted: List<Item> = [],
  // The entries that failed to apply.
  rejected: List<Rejection<Id, Reason>> = [],
  // Those, and any descendants of a failed entry that were dropped.
  ruled_out: List<Id> = [],
  // The entries that became final, oldest first.
  finalized: List<Id> = [],
  // The entries that were dropped because they compete with a final one.
  discarded: List<Id> = [],
}

// An entry may be dropped before the call ends, so its items are noted as it moves.
type Move<Id, Item> { id: Id, items: List<Item> }

// A Change that's still being made.
pub type Draft<Id: Key + Copy + Owned, Item: Key + Copy + Owned, Reason> {
  unwound: List<Move<Id, Item>> = [],
  applied: List<Move<Id, Item>> = [],
  pub rejected: List<Rejection<Id, Reason>> = [],
  pub ruled_out: List<Id> = [],
  pub finalized: List<Id> = [],
  pub discarded: List<Id> = [],
}

pub fn Draft.new() -> Draft<Id, Item, Reason> { Draft {} }

// Unwinding an entry cancels having just applied it.
pub fn Draft.note_unwound(edit self, take id: Id, take items: List<Item>) {
  if @applied.pop() is none { @unwound.push(Move { id, items }) }
}

// Applying an entry cancels having just unwound it.
pub fn Draft.note_applied(edit self, take id: Id, take items: List<Item>) {
  if @applied.is_empty() and @unwound.last()?.id == id {
    _ = @unwound.pop()
  } else {
    @applied.push(Move { id, items })
  }
}

pub fn Draft.finish(take self) -> Change<Id, Item, Reason> {
  Draft { unwound, applied, rejected, ruled_out, finalized, discarded } = take self
  left = unwound.reversed().flat_map(move => move.items)
  joined = applied.flat_map(move => move.items)
  Change {
    unwound: unwound.map(move => move.id),
    applied: applied.map(move => move.id),
    displaced: unmatched(left, joined),
    adopted: unmatched(joined, left),
    rejected,
    ruled_out,
    finalized,
    discarded,
  }
}

// Returns the items that `others` doesn't account for, in order. Each of the others accounts for
// one equal item, the earliest that's left, so an item that was submitted twice isn't lost once.
fn unmatched<Item: Key + Copy + Owned>(items: [Item], others: [Item]) -> List<Item> {
  var rest = List<Item>(), spare = Map<Item, Int>()
  if items.is_empty() { return rest }
  for other in others { spare.increment(other) }
  for item in items {
    if edit spare.get(item) is some(count) and count > 0 { count -= 1 } else { rest.push(item) }
  }

  rest
}
