// What a caller can be told of an id.

// Where an entry stands.
pub type Status =
  // It hasn't been added, or it was removed while it waited, or its id has been forgotten.
  | unknown
  // It's held until its missing ancestors arrive.
  | waiting
  // It's on the chosen branch.
  | chosen
  // It's off the chosen branch. It may never have been applied, so it may be invalid.
  | rival
  // It can never be unwound.
  | final
  // It or an ancestor failed to apply, or was ruled out by the caller.
  | ruled_out
  // It competes with an entry that's final.
  | discarded
