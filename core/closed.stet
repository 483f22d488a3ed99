// How an old id is saved.
//
// A user's `stet accept` records the file that declares each part of a Checkpoint. Renaming this
// one, or moving these types, would stop that user's next release.

import ./status { Status }

pub type Outcome = Status where it is :final | :ruled_out | :discarded

// An id that can be forgotten, and what became of its entry.
pub data OldId<Id> { id: Id, status: Outcome }
