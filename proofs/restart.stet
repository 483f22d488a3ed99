// The definitions and lemmas behind the claims about saving and resuming.

part of forkchoice

// A branch of a checkpoint is a path of the tree that's restored from it.
proof fn saved_branch_is_ranked<M: Machine>(
  saved: Checkpoint<M>,
  tree: Tree<M>,
  id: M.Id,
  limit: Int,
) {
  require tree.root == saved.last_final and tree.path(tree.root).is_empty()
  require tree.has_parts(saved.entries, saved.old_ids, saved.bans) and limit >= 0
  decreases limit
  claim if saved.branch_to(id, limit) is some(branch) {
    tree.is_ranked(id) and identical(tree.path(id), branch)
  }

  if limit > 0 and saved.entry(id) is some(entry) {
    saved_branch_is_ranked(saved, tree, entry.parent, limit - 1)
  }
}

// A follower's chosen entries, up to any point of its history, are a branch of its checkpoint.
proof fn chosen_branch_is_saved<M: Machine>(
  follower: Follower<M>,
  saved: Checkpoint<M>,
  end: Int,
  limit: Int,
) {
  require saved.last_final == follower.last_final()
    and follower.tree.has_parts(saved.entries, saved.old_ids, saved.bans)
  require follower.finals().size <= end <= follower.history().size
    and end - follower.finals().size <= limit
  decreases end

  spec branch = follower.history()[follower.finals().size..end]
  claim saved.branch_to(branch.last()?.id else saved.last_final, limit) is some(found)
    and identical(found, branch)

  if end > follower.finals().size { chosen_branch_is_saved(follower, saved, end - 1, limit - 1) }
}

proof fn replay_goes_on<M: Machine>(start: M, first: [EntryOf<M>], rest: [EntryOf<M>]) {
  decreases rest.size
  claim if replay(start, first) is some(middle) {
    identical(replay(start, first + rest), replay(middle, rest))
  }

  if not rest.is_empty() { replay_goes_on(start, first, rest[..rest.size - 1]) }
}

proof fn same_entries_score_alike<M: Machine>(first: Tree<M>, second: Tree<M>, id: M.Id) {
  require first.is_scored() and second.is_scored()
  require first.root == second.root and first.score(first.root) == second.score(first.root)
  require every other: M.Id { identical(first.entry(other), second.entry(other)) }
  decreases first.path(id).size
  claim if first.is_ranked(id) { second.is_ranked(id) and second.score(id) == first.score(id) }

  if first.is_ranked(id) and first.entry(id) is some(entry) {
    same_entries_score_alike(first, second, entry.parent)
  }
}

// Under unchanged rules, the saved branch is still valid and still the best.
proof fn saved_branch_still_wins<M: Machine>(
  original: Follower<M>,
  saved: Checkpoint<M>,
  tree: Tree<M>,
) {
  require original.is_saved_in(saved) and original.keeps_the_rules()
  require is_restored_from(tree, saved)

  spec branch = original.history()[original.finals().size..]
  claim every id: M.Id {
    identical(tree.entry(id), original.tree.entry(id))
      and tree.score(id) == original.tree.score(id)
      and tree.status(id) == original.tree.status(id)
      and tree.is_banned(id) == original.tree.is_banned(id)
  }

  claim tree.is_best(saved.tip) and identical(tree.path(saved.tip), branch)
  claim identical(replay(saved.state, branch), some(original.state()))

  prove every id: M.Id { identical(tree.entry(id), original.tree.entry(id)) }
  prove every id: M.Id {
    tree.is_ranked(id) == original.tree.is_ranked(id) and tree.score(id) == original.tree.score(id)
  } by {
    same_entries_score_alike(tree, original.tree, id)
    same_entries_score_alike(original.tree, tree, id)
  }

  chosen_branch_is_saved(original, saved, original.history().size, branch.size)
  saved_branch_is_ranked(saved, tree, saved.tip, branch.size)
  prove identical(original.finals() + branch, original.history())
  replay_goes_on<M>(original.branch.start, original.finals(), branch)
}

spec fn is_restored_from<M: Machine>(tree: Tree<M>, saved: Checkpoint<M>) -> Bool {
  tree.root == saved.last_final
    and tree.score(tree.root) == saved.score
    and tree.path(tree.root).is_empty()
    and tree.is_scored()
    and tree.has_parts(saved.entries, saved.old_ids, saved.bans)
}

proof fn chosen_ids_are_in_history<M: Machine>(follower: Follower<M>) {
  spec branch = follower.history()[follower.finals().size..]
  claim every id: M.Id {
    follower.branch.has(id) == (id == follower.last_final() or branch.any(entry => entry.id == id))
  }
}

proof fn restart_is_exact<M: Machine>(
  original: Follower<M>,
  saved: Checkpoint<M>,
  restored: Follower<M>,
  resumed: Follower<M>,
  change: Change<M.Id, M.Item, M.Failure>,
) {
  require original.is_saved_in(saved) and original.keeps_the_rules()
  require is_restored_from(restored.tree, saved) and restored.history().is_empty()
  require resumed.keeps_the_rules() and identical(resumed.branch.start, saved.state)
  require resumed.last_final() == saved.last_final and resumed.finals().is_empty()
  require every entry in saved.entries { resumed.accounts_for(entry) }
  require resumed.has_spared_rivals(saved.tip, restored.tree)
  require if resumed.tree.is_best(saved.tip) { resumed.tip() == saved.tip }
  require resumed.has_switched(change, restored.tree.path(saved.tip))
  require resumed.has_dropped(change.finalized, change.ruled_out, change.discarded, restored)
  claim resumed.answers_as(original) and is_quiet<M>(change)

  branch = original.history()[original.finals().size..]
  saved_branch_still_wins(original, saved, restored.tree)
  prove every entry in branch { identical(restored.tree.entry(entry.id), some(entry)) }
  valid_branch_is_ranked(resumed, branch)
  prove identical(resumed.tree, restored.tree) and resumed.tip() == saved.tip
  prove identical(resumed.history(), branch)
  chosen_ids_are_in_history(resumed)
  chosen_ids_are_in_history(original)
  prove every id: M.Id { resumed.branch.has(id) == original.branch.has(id) }
  prove change.unwound.is_empty() and change.applied.is_empty()
  prove if change.displaced.first() is some(item) { change.displaced.count_of(item) > 0 }
  prove if change.adopted.first() is some(item) { change.adopted.count_of(item) > 0 }
  prove if change.ruled_out.first() is some(id) { change.ruled_out.has(id) }
  prove if change.discarded.first() is some(id) { change.discarded.has(id) }
}
