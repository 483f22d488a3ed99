// The report of what one call did.

// An entry that failed to apply, and what it failed with.
pub data Rejection<Id, Reason> { id: Id, reason: Reason }

// The net effect of one call. A branch that was tried and then left again isn't in `applied` or
// `unwound`.
pub data Change<Id, Reason> {
  // The entries that left the chosen branch, newest first.
  unwound: List<Id> = [],
  // The entries that joined it, oldest first.
  applied: List<Id> = [],
  // The entries that failed to apply.
  rejected: List<Rejection<Id, Reason>> = [],
  // Those, and any descendants of a failed entry that were dropped.
  ruled_out: List<Id> = [],
}

// Unwinding an entry cancels having just applied it.
pub fn Change.note_unwound<Id: Equal, Reason>(edit self, take id: Id) {
  if @applied.pop() is none { @unwound.push(id) }
}

// Applying an entry cancels having just unwound it.
pub fn Change.note_applied<Id: Equal, Reason>(edit self, take id: Id) {
  if @applied.is_empty() and @unwound.last() == id { _ = @unwound.pop() } else { @applied.push(id) }
}
