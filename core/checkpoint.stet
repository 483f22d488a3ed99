// A follower as plain data, from which it can be resumed.

import ./closed { OldId }
import ./machine { EntryOf, Machine }

pub data Checkpoint<M: Machine> {
  // The latest final entry, and the state and the score just after it.
  last_final: M.Id,
  state: M,
  score: M.Score,
  // The last entry of the chosen branch.
  tip: M.Id,
  // Every chosen, rival and waiting entry, in order of arrival.
  entries: List<EntryOf<M>>,
  // The other ids that are remembered, in the order in which they would be forgotten.
  old_ids: List<OldId<M.Id>>,
}

// Why a checkpoint was refused, and an id at fault. It's the first of these that holds.
pub type BadCheckpoint<Id> =
  // This id appears twice among the final id, the entries and the old ids.
  | repeated_id(Id)
  // This entry's parent is one of the old ids.
  | old_parent(Id)
  // This is the tip, and is neither the final entry nor one whose ancestors lead back to it.
  | unconnected_tip(Id)

BadCheckpoint<Id> is Shown {
  fn text(self) -> Text {
    match self {
      :repeated_id(_) => "an id appears twice in the checkpoint"
      :old_parent(_) => "an entry of the checkpoint builds on one of its old ids"
      :unconnected_tip(_) => "the checkpoint's tip doesn't lead back to its final entry"
    }
  }
}

// Refuses a checkpoint that no follower could hold. This runs none of the machine's code.
pub fn check<M: Machine>(saved: Checkpoint<M>) fails BadCheckpoint<M.Id> {
  var parents = Map<M.Id, M.Id>(), old_ids = Set<M.Id>()
  for entry in saved.entries {
    if entry.id == saved.last_final or parents.has(entry.id) { fail :repeated_id(entry.id) }
    parents[entry.id] = entry.parent
  }

  for OldId { id, .. } in saved.old_ids {
    if id == saved.last_final or parents.has(id) or old_ids.has(id) { fail :repeated_id(id) }
    old_ids.add(id)
  }

  for entry in saved.entries {
    if old_ids.has(entry.parent) { fail :old_parent(entry.id) }
  }

  // A walk with more steps than there are entries is in a cycle.
  var ancestor = copy saved.tip, steps_left = saved.entries.size
  while ancestor != saved.last_final {
    if steps_left == 0 { fail :unconnected_tip(saved.tip) }
    ancestor = parents.get(ancestor) else fail :unconnected_tip(saved.tip)
    steps_left -= 1
  }
}
