// The main rules in terms of whole branches. They follow from the claims on Follower and its calls.

part of forkchoice

// No valid branch scores better than the chosen one. `add` and `finalize` account for every entry
// that was held or added, so this covers every branch that can be made of those.
pub proof fn no_valid_branch_scores_better<M: Machine>(
  follower: Follower<M>,
  entries: [EntryOf<M>],
) {
  require is_reversible<M>(), follower.is_scored(), follower.is_on_best()
  require follower.is_valid_branch(entries), every entry in entries { follower.accounts_for(entry) }
  claim follower.score_of(entries) is some(score) and score <= follower.score()

  valid_branch_is_ranked(follower, entries)
}

// Whatever can be chosen descends from every final entry.
pub proof fn no_rival_of_a_final_entry_competes<M: Machine>(follower: Follower<M>, id: M.Id) {
  require follower.can_build_on(id)
  decreases follower.tree.path(id).size

  spec path = follower.tree.path(id)
  spec finals = follower.finals()
  claim finals.size <= path.size and identical(path[..finals.size], finals)

  if follower.entry(id) is some(entry) {
    no_rival_of_a_final_entry_competes(follower, entry.parent)
  }
}

// Take any entries that lead on from a ruled-out id, whether or not they're held. None is in the
// running, unless the line passes through the latest final entry, or the follower holds a different
// entry under one of their ids.
pub proof fn no_descendant_of_a_ruled_out_id_competes<M: Machine>(
  follower: Follower<M>,
  id: M.Id,
  entries: [EntryOf<M>],
) {
  require follower.status(id) is :ruled_out
  require every i in 0..entries.size {
    entries[i].parent == if i == 0 { id } else { entries[i - 1].id }
  }

  require every entry in entries {
    entry.id != follower.last_final()
      and if follower.entry(entry.id) is some(held) { held.parent == entry.parent }
  }

  decreases entries.size
  claim not follower.can_build_on(entries.last()?.id else id)

  if not entries.is_empty() {
    no_descendant_of_a_ruled_out_id_competes(follower, id, entries[..entries.size - 1])
  }
}

// A ban keeps its id ruled out, and so out of the running with its descendants.
pub proof fn a_banned_id_is_ruled_out<M: Machine>(follower: Follower<M>, id: M.Id) {
  claim if follower.is_banned(id) { follower.status(id) is :ruled_out }
}
