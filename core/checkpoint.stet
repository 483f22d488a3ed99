// A follower as plain data, from which it can be resumed.

import ./closed { OldId }
import ./machine { EntryOf, Machine }

pub data Checkpoint<M: Machine> {
  // The latest final entry, and the state and the score just after it.
  last_final: M.Id,
  state: M,
  score: M.Score,
  // The last entry of the chosen branch.
  tip: M.Id,
  // Every chosen, rival and waiting entry, in order of arrival.
  entries: List<EntryOf<M>>,
  // The other ids that are remembered, in the order in which they would be forgotten.
  old_ids: List<OldId<M.Id>>,
}
