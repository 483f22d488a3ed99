// The definitions and lemmas that lead from the steps in core/switching.stet to Follower's claims.

part of forkchoice

// Whether the only entries that have been dropped are invalid ones and their descendants.
spec fn Follower.rules_out_fairly(self, earlier: Follower<M>) -> Bool {
  @tree.only_rules_out(earlier.tree)
    and identical(@branch.start, earlier.branch.start)
    and every id: M.Id {
      if earlier.is_replay()
          and earlier.tree.entry(id) is some(entry)
          and @tree.status(id) is :ruled_out {
        @tree.status(entry.parent) is :ruled_out or earlier.is_invalid(entry)
      }
    }
}

// No rival is tried, and so none is ruled out, while the entry that was the best is in the running.
spec fn Follower.has_spared_rivals(self, incumbent: M.Id, earlier: Tree<M>) -> Bool {
  if earlier.is_best(incumbent) and @tree.is_ranked(incumbent) { identical(@tree, earlier) }
}

proof fn fairness_carries_over<M: Machine>(
  first: Follower<M>,
  second: Follower<M>,
  third: Follower<M>,
) {
  require second.rules_out_fairly(first), third.rules_out_fairly(second)
  require if first.is_replay() { second.is_replay() }
  claim third.rules_out_fairly(first)
}

proof fn dropping_is_accounted_for<M: Machine>(
  first: Follower<M>,
  second: Follower<M>,
  third: Follower<M>,
) {
  require second.tree.only_settles(first.tree), third.rules_out_fairly(second)
  claim if second.is_replay() {
    every id: M.Id {
      if first.entry(id) is some(held) {
        third.accounts_for(held)
      } else {
        third.status(id) == first.status(id)
      }
    }
  }

  // Taking one entry at a time keeps the search within its limit for more types of id.
  prove every id: M.Id {
    if second.is_replay() and first.entry(id) is some(held) { third.accounts_for(held) }
  } by {
    entry_is_accounted_for(first, second, third, id)
  }
}

proof fn entry_is_accounted_for<M: Machine>(
  first: Follower<M>,
  second: Follower<M>,
  third: Follower<M>,
  id: M.Id,
) {
  require second.tree.only_settles(first.tree), third.rules_out_fairly(second)
  claim if second.is_replay() and first.entry(id) is some(held) { third.accounts_for(held) }

  if first.entry(id) is some(held) {
    prove third.tree.agrees_on(held.parent, second.tree)
      or second.tree.status(held.parent) is :rival and third.tree.status(held.parent) is :ruled_out
    if second.tree.entry(id) is none {
      prove third.tree.status(id) == second.tree.status(id)
        and second.tree.status(id) is :final | :discarded
      prove third.accounts_for(held)
    } else {
      prove identical(second.tree.entry(id), some(held))
      prove if second.is_replay() { third.accounts_for(held) }
    }
  }
}

proof fn adding_is_accounted_for<M: Machine>(
  first: Follower<M>,
  second: Follower<M>,
  third: Follower<M>,
  added: EntryOf<M>,
  dropped: [M.Id],
) {
  require first.tree.status(added.id) is :unknown
  require second.tree.has_added(added, dropped, first.tree), third.rules_out_fairly(second)
  claim if second.is_replay() { third.accounts_for(added) }
  claim if second.is_replay() {
    every id: M.Id {
      if first.entry(id) is some(held) {
        third.accounts_for(held)
      } else {
        id == added.id or third.status(id) == first.status(id)
      }
    }
  }

  dropping_is_accounted_for(second, second, third)
}

proof fn cutting_off_is_accounted_for<M: Machine>(
  first: Follower<M>,
  second: Follower<M>,
  third: Follower<M>,
  id: M.Id,
) {
  require second.tree.only_rules_out(first.tree), second.tree.only_cuts_off(id, first.tree)
  require third.rules_out_fairly(second)
  claim if second.is_replay() { third.accounts_for_all_but(id, first) }

  dropping_is_accounted_for(second, second, third)
}

proof fn valid_branch_is_ranked<M: Machine>(follower: Follower<M>, entries: [EntryOf<M>]) {
  require is_reversible<M>(), follower.is_scored()
  require follower.is_valid_branch(entries), every entry in entries { follower.accounts_for(entry) }
  decreases entries.size

  spec end = entries.last()?.id else follower.last_final()
  claim follower.tree.is_ranked(end) and follower.tree.score(end) == follower.score_of(entries)
  claim identical(follower.tree.path(end), follower.finals() + entries)

  if entries.last() is some(last) {
    rest = entries[..entries.size - 1]
    valid_branch_is_ranked(follower, rest)
    prove follower.tree.is_ranked(last.parent) and follower.accounts_for(last)
  }
}

proof fn settling_spares_the_chosen<M: Machine>(first: Follower<M>, tree: Tree<M>, rivals: [M.Id]) {
  spec history = first.history()
  spec at = first.branch.final_count()

  require at < history.size and tree.root == history[at].id
  require every id: M.Id {
    if rivals.has(id) {
      id != tree.root
        and first.tree.entry(id) is some(entry)
        and (entry.parent == first.tree.root or rivals.has(entry.parent))
    } else {
      id == tree.root or id == first.tree.root or tree.agrees_on(id, first.tree)
    }
  }

  claim every i in at + 1..history.size {
    tree.ranking.has(history[i].id) and identical(tree.entries.get(history[i].id), some(history[i]))
  }

  prove every i in at..history.size { not rivals.has(history[i].id) }
}

// Whether a Draft has noted all that has happened since the call began.
spec fn Follower.is_drafted_in(self, report: Draft<M, M.Failure>, before: Baseline<M>) -> Bool {
  opaque
  @has_moved(report.unwound, report.applied, before.history)
    and @has_dropped(report.finalized, report.ruled_out, report.discarded, before.follower)
    and every id: M.Id {
      if @tree.entry(id) is not none {
        before.follower.tree.status(id) is :unknown | :waiting | :rival
      }
    }
}

// Whether an id is as it was, or else its entry has been dropped and the Draft now says so.
spec fn has_noted<M: Machine>(
  id: M.Id,
  first: Tree<M>,
  old_report: Draft<M, M.Failure>,
  second: Tree<M>,
  report: Draft<M, M.Failure>,
) -> Bool {
  now = second.status(id)
  is_dropped = first.entry(id) is not none and second.entry(id) is none
  (is_dropped or now == first.status(id) and identical(second.entry(id), first.entry(id)))
    and report.finalized.has(id) == (old_report.finalized.has(id) or is_dropped and now is :final)
    and report.ruled_out.has(id)
      == (old_report.ruled_out.has(id) or is_dropped and now is :ruled_out)
    and report.discarded.has(id)
      == (old_report.discarded.has(id) or is_dropped and now is :discarded)
}

proof fn dropping_is_drafted<M: Machine>(
  first: Follower<M>,
  old_report: Draft<M, M.Failure>,
  second: Follower<M>,
  report: Draft<M, M.Failure>,
  before: Baseline<M>,
) {
  spec count = before.follower.branch.final_count()

  require first.is_drafted_in(old_report, before) and identical(second.history(), first.history())
  require identical(report.unwound, old_report.unwound),
    identical(report.applied, old_report.applied)
  require second.branch.final_count() == count + report.finalized.size
  require every i, id in report.finalized { id == second.history()[count + i].id }
  require every id: M.Id {
    has_noted<M>(id, first.tree, old_report, second.tree, report)
  }

  claim second.is_drafted_in(report, before)

  // Taking one part at a time keeps the search within its limit for more types of id.
  prove second.has_moved(report.unwound, report.applied, before.history),
    second.has_dropped(report.finalized, report.ruled_out, report.discarded, before.follower)
}

spec fn Follower.has_moved(
  self,
  unwound: [Move<M.Id, M.Item>],
  applied: [Move<M.Id, M.Item>],
  from: [EntryOf<M>],
) -> Bool {
  to = @history()
  kept = from.size - unwound.size
  kept >= 0
    and to.size == kept + applied.size
    and identical(from[..kept], to[..kept])
    and (unwound.is_empty() or applied.is_empty() or from[kept].id != to[kept].id)
    and (every i in kept..from.size { is_move_of<M>(unwound[from.size - 1 - i], from[i]) })
    and (every i in kept..to.size { is_move_of<M>(applied[i - kept], to[i]) })
    // So an entry that's applied under an unwound one's id is the same entry.
    and every i in kept..from.size {
      if @tree.entry(from[i].id) is some(held) { identical(held, from[i]) }
    }
}

spec fn is_move_of<M: Machine>(move: Move<M.Id, M.Item>, entry: EntryOf<M>) -> Bool {
  move.id == entry.id and items_in<M>(entry) == move.items
}

proof fn moves_have_the_items<M: Machine>(
  moves: [Move<M.Id, M.Item>],
  entries: [EntryOf<M>],
  item: M.Item,
) {
  require moves.size == entries.size
    and every i in 0..moves.size { is_move_of<M>(moves[i], entries[i]) }
  claim copies(moves, item) == copies_in<M>(entries, item)
}

// Whether a path, newest first, leads from the fork to the target.
spec fn Follower.leads_from(self, fork: M.Id, path: [M.Id], target: M.Id) -> Bool {
  target == (path.first() else fork)
    and every i in 0..path.size { @tree.entry(path[i])?.parent == (path.get(i + 1) else fork) }
}

proof fn failure_reaches_the_target<M: Machine>(
  first: Follower<M>,
  second: Follower<M>,
  fork: M.Id,
  path: [M.Id],
  target: M.Id,
  at: Int,
) {
  require first.leads_from(fork, path, target), second.tree.only_rules_out(first.tree)
  require 0 <= at < path.size and second.tree.status(path[at]) is :ruled_out
  decreases at
  claim second.tree.status(target) is :ruled_out

  if at > 0 {
    failure_reaches_the_target(first, second, fork, path, target, at - 1)
  }
}

// If the tip turns out to be the best that's valid, the root didn't take its ties.
proof fn a_best_tip_is_not_beaten<M: Machine>(first: Follower<M>, second: Follower<M>) {
  require second.tree.only_rules_out(first.tree)
  claim if second.tree.is_best(first.tip()) { first.tip_or_root() == first.tip() }

  prove second.tree.agrees_on(first.last_final(), first.tree)
  prove if second.tree.is_ranked(first.tip()) { second.tree.agrees_on(first.tip(), first.tree) }
}

// When a chosen entry is ruled out, so is each that follows it.
proof fn ruling_out_reaches_the_end<M: Machine>(
  first: Follower<M>,
  tree: Tree<M>,
  id: M.Id,
  end: Int,
) {
  require tree.only_rules_out(first.tree) and tree.status(id) is :ruled_out
  require first.finals().size <= end <= first.history().size
  decreases end
  claim if any i in first.finals().size..end { first.history()[i].id == id } {
    tree.status(first.history()[end - 1].id) is :ruled_out
  }

  if end > first.finals().size { ruling_out_reaches_the_end(first, tree, id, end - 1) }
}
