// A follower as plain data, from which it can be resumed.

import ./closed { OldId }
import ./machine { EntryOf, Machine }
import ./tree { Tree }

pub data Checkpoint<M: Machine> {
  // The latest final entry, and the state and the score just after it.
  last_final: M.Id,
  state: M,
  score: M.Score,
  // The last entry of the chosen branch.
  tip: M.Id,
  // Every chosen, rival and waiting entry, in order of arrival.
  entries: List<EntryOf<M>>,
  // The ids that can be forgotten, in the order in which they would be.
  old_ids: List<OldId<M.Id>>,
  // The ids that the caller has ruled out. Remove one to lift its ban.
  bans: List<M.Id> = [],
}

// Why a checkpoint was refused, and an id at fault. It's the first of these that holds.
pub type BadCheckpoint<Id> =
  // This id appears twice among the final id, the entries, the old ids and the bans.
  | repeated_id(Id)
  // This entry's parent is one of the old ids, or is banned.
  | old_parent(Id)
  // This is the tip, and is neither the final entry nor one whose ancestors lead back to it.
  | unconnected_tip(Id)

BadCheckpoint<Id> is Shown {
  fn text(self) -> Text {
    match self {
      :repeated_id(_) => "an id appears twice in the checkpoint"
      :old_parent(_) => "an entry of the checkpoint builds on one of its old ids"
      :unconnected_tip(_) => "the checkpoint's tip doesn't lead back to its final entry"
    }
  }
}

// Checks a checkpoint, and returns its tree and its state.
pub fn open<M: Machine>(take saved: Checkpoint<M>) -> (Tree<M>, M) fails BadCheckpoint<M.Id> {
  check(saved)
  Checkpoint { last_final, state, score, entries, old_ids, bans, .. } = take saved
  (Tree<M>.restore(last_final, score, entries, old_ids, bans), state)
}

// Refuses a checkpoint that no follower could hold. This runs none of the machine's code.
fn check<M: Machine>(saved: Checkpoint<M>) fails BadCheckpoint<M.Id> {
  claim succeeds == saved.is_sound()
  claim if fails refusal { saved.deserves(refusal) }
  claim never panics
  claim terminates

  var parents = Map<M.Id, M.Id>(), remembered = Set<M.Id>()
  for at, entry in saved.entries {
    invariant saved.entries[..at].all_distinct(one => one.id) and not parents.has(saved.last_final)
    invariant every one in saved.entries[..at] { parents.get(one.id) == one.parent }
    invariant every id: M.Id {
      parents.has(id) == saved.entries[..at].any(one => one.id == id)
    }

    if entry.id == saved.last_final or parents.has(entry.id) { fail :repeated_id(entry.id) }
    parents[entry.id] = entry.parent
  }

  // Only the proof joins the two lists, since building that would slow a resume.
  spec ids = saved.old_ids.map(one => one.id) + saved.bans
  old_count = saved.old_ids.size
  for at in 0..old_count + saved.bans.size {
    invariant ids[..at].all_distinct(one => one)
    invariant every other in remembered { other != saved.last_final and not parents.has(other) }
    invariant every other: M.Id { remembered.has(other) == ids[..at].has(other) }

    id = if at < old_count { saved.old_ids[at].id } else { saved.bans[at - old_count] }
    if id == saved.last_final or parents.has(id) or remembered.has(id) { fail :repeated_id(id) }
    remembered.add(id)
  }

  prove saved.has_distinct_ids()
  for entry in saved.entries {
    if remembered.has(entry.parent) { fail :old_parent(entry.id) }
  }

  prove saved.has_no_old_or_banned_parent()

  // A walk with more steps than there are entries is in a cycle.
  var ancestor = copy saved.tip, steps_left = saved.entries.size
  while ancestor != saved.last_final {
    invariant steps_left >= 0
      and (saved.chosen() is none) == (saved.branch_to(ancestor, steps_left) is none)

    if steps_left == 0 { fail :unconnected_tip(saved.tip) }
    ancestor = parents.get(ancestor) else fail :unconnected_tip(saved.tip)
    steps_left -= 1
  }
}

// Whether none of the reasons for a refusal holds.
pub spec fn Checkpoint.is_sound(self) -> Bool {
  @has_distinct_ids() and @has_no_old_or_banned_parent() and @chosen() is not none
}

// Whether a refusal gives the first reason that holds, and an id that's at fault.
pub spec fn Checkpoint.deserves(self, refusal: BadCheckpoint<M.Id>) -> Bool {
  match refusal {
    :repeated_id(id) => Int(id == @last_final)
        + @entries.count(one => one.id == id)
        + @old_ids.count(one => one.id == id)
        + @bans.count(one => one == id)
      > 1
    :old_parent(id) =>
      @has_distinct_ids() and @entries.any(one => one.id == id and @is_old_or_banned(one.parent))
    :unconnected_tip(id) =>
      @has_distinct_ids() and @has_no_old_or_banned_parent() and id == @tip and @chosen() is none
  }
}

pub spec fn Checkpoint.entry(self, id: M.Id) -> EntryOf<M>? {
  @entries.first_where(one => one.id == id)
}

pub spec fn Checkpoint.is_old_or_banned(self, id: M.Id) -> Bool {
  @old_ids.any(one => one.id == id) or @bans.has(id)
}

// An earlier name for `is_old_or_banned`. It's only kept because users' claims may call it.
pub spec fn Checkpoint.has_old_id(self, id: M.Id) -> Bool { @is_old_or_banned(id) }

// The saved chosen branch, oldest first, or none if the tip doesn't lead back to the final entry.
pub spec fn Checkpoint.chosen(self) -> [EntryOf<M>]? { @branch_to(@tip, @entries.size) }

// The entries that lead from the final one to an id, if there are such, and no more than `limit`.
pub spec fn Checkpoint.branch_to(self, id: M.Id, limit: Int) -> [EntryOf<M>]? {
  if id == @last_final { return [] }
  if limit <= 0 { return none }
  entry = try @entry(id)
  (try @branch_to(entry.parent, limit - 1)) + [entry]
}

spec fn Checkpoint.has_distinct_ids(self) -> Bool {
  @entries.all_distinct(one => one.id)
    and @old_ids.all_distinct(one => one.id)
    and @bans.all_distinct(id => id)
    and (every one in @old_ids { not @bans.has(one.id) })
    and not @is_old_or_banned(@last_final)
    and every entry in @entries { entry.id != @last_final and not @is_old_or_banned(entry.id) }
}

spec fn Checkpoint.has_no_old_or_banned_parent(self) -> Bool {
  every entry in @entries { not @is_old_or_banned(entry.parent) }
}
