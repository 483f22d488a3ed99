// The definitions and lemmas behind Follower's claims.

part of forkchoice

// Whether the only entries that have been dropped are invalid ones and their descendants.
spec fn Follower.rules_out_fairly(self, earlier: Follower<M>) -> Bool {
  @tree.only_rules_out(earlier.tree)
    and identical(@branch.start, earlier.branch.start)
    and every id: M.Id {
      if earlier.is_replay()
          and earlier.tree.entry(id) is some(entry)
          and @tree.status(id) is :ruled_out {
        @tree.status(entry.parent) is :ruled_out or earlier.is_invalid(entry)
      }
    }
}

proof fn fairness_carries_over<M: Machine>(
  first: Follower<M>,
  second: Follower<M>,
  third: Follower<M>,
) {
  require second.rules_out_fairly(first), third.rules_out_fairly(second)
  require if first.is_replay() { second.is_replay() }
  claim third.rules_out_fairly(first)
}

proof fn dropping_is_accounted_for<M: Machine>(
  first: Follower<M>,
  second: Follower<M>,
  third: Follower<M>,
) {
  require second.tree.only_settles(first.tree), third.rules_out_fairly(second)
  claim if second.is_replay() {
    every id: M.Id {
      if first.entry(id) is some(held) {
        third.accounts_for(held)
      } else {
        third.status(id) == first.status(id)
      }
    }
  }
}

proof fn adding_is_accounted_for<M: Machine>(
  first: Follower<M>,
  second: Follower<M>,
  third: Follower<M>,
  added: Entry<M.Id, M.Body>,
  dropped: [M.Id],
) {
  require first.tree.status(added.id) is :unknown
  require second.tree.has_added(added, dropped, first.tree), third.rules_out_fairly(second)
  claim if second.is_replay() { third.accounts_for(added) }
  claim if second.is_replay() {
    every id: M.Id {
      if first.entry(id) is some(held) {
        third.accounts_for(held)
      } else {
        id == added.id or third.status(id) == first.status(id)
      }
    }
  }

  dropping_is_accounted_for(second, second, third)
}

proof fn valid_branch_is_ranked<M: Machine>(follower: Follower<M>, entries: [Entry<M.Id, M.Body>]) {
  require is_reversible<M>(), follower.is_scored()
  require follower.is_valid_branch(entries), every entry in entries { follower.accounts_for(entry) }
  decreases entries.size

  spec end = entries.last()?.id else follower.last_final()
  claim follower.tree.is_ranked(end) and follower.tree.score(end) == follower.score_of(entries)
  claim identical(follower.tree.path(end), follower.finals() + entries)

  if entries.last() is some(last) {
    rest = entries[..entries.size - 1]
    valid_branch_is_ranked(follower, rest)
    prove follower.tree.is_ranked(last.parent) and follower.accounts_for(last)
  }
}

// Whether a Draft has noted all that has happened since the call began.
spec fn Follower.is_drafted_in(
  self,
  report: Draft<M.Id, M.Item, M.Failure>,
  before: Baseline<M>,
) -> Bool {
  opaque
  @has_moved(report.unwound, report.applied, before.history)
    and @has_dropped(report.finalized, report.ruled_out, report.discarded, before.follower)
    and every id: M.Id {
      if @tree.entry(id) is not none {
        before.follower.tree.status(id) is :unknown | :waiting | :rival
      }
    }
}

spec fn Follower.has_moved(
  self,
  unwound: [Move<M.Id, M.Item>],
  applied: [Move<M.Id, M.Item>],
  from: [Entry<M.Id, M.Body>],
) -> Bool {
  to = @history()
  kept = from.size - unwound.size
  kept >= 0
    and to.size == kept + applied.size
    and identical(from[..kept], to[..kept])
    and (unwound.is_empty() or applied.is_empty() or from[kept].id != to[kept].id)
    and (every i in kept..from.size { is_move_of<M>(unwound[from.size - 1 - i], from[i]) })
    and (every i in kept..to.size { is_move_of<M>(applied[i - kept], to[i]) })
    // So an entry that's applied under an unwound one's id is the same entry.
    and every i in kept..from.size {
      if @tree.entry(from[i].id) is some(held) { identical(held, from[i]) }
    }
}

spec fn is_move_of<M: Machine>(move: Move<M.Id, M.Item>, entry: Entry<M.Id, M.Body>) -> Bool {
  move.id == entry.id and items_in<M>(entry) == move.items
}

proof fn moves_have_the_items<M: Machine>(
  moves: [Move<M.Id, M.Item>],
  entries: [Entry<M.Id, M.Body>],
  item: M.Item,
) {
  require moves.size == entries.size
    and every i in 0..moves.size { is_move_of<M>(moves[i], entries[i]) }
  claim copies(moves, item) == copies_in<M>(entries, item)
}

// Whether a path, newest first, leads from the fork to the target.
spec fn Follower.leads_from(self, fork: M.Id, path: [M.Id], target: M.Id) -> Bool {
  target == (path.first() else fork)
    and every i in 0..path.size { @tree.entry(path[i])?.parent == (path.get(i + 1) else fork) }
}

proof fn failure_reaches_the_target<M: Machine>(
  first: Follower<M>,
  second: Follower<M>,
  fork: M.Id,
  path: [M.Id],
  target: M.Id,
  at: Int,
) {
  require first.leads_from(fork, path, target), second.tree.only_rules_out(first.tree)
  require 0 <= at < path.size and second.tree.status(path[at]) is :ruled_out
  decreases at
  claim second.tree.status(target) is :ruled_out

  if at > 0 {
    failure_reaches_the_target(first, second, fork, path, target, at - 1)
  }
}

// If the tip turns out to be the best that's valid, the root didn't take its ties.
proof fn a_best_tip_is_not_beaten<M: Machine>(first: Follower<M>, second: Follower<M>) {
  require second.tree.only_rules_out(first.tree)
  claim if second.tree.is_best(first.tip()) { first.tip_or_root() == first.tip() }

  prove second.tree.agrees_on(first.last_final(), first.tree)
  prove if second.tree.is_ranked(first.tip()) { second.tree.agrees_on(first.tip(), first.tree) }
}

// When a chosen entry is ruled out, so is each that follows it.
proof fn ruling_out_reaches_the_end<M: Machine>(
  first: Follower<M>,
  tree: Tree<M>,
  id: M.Id,
  end: Int,
) {
  require tree.only_rules_out(first.tree) and tree.status(id) is :ruled_out
  require first.finals().size <= end <= first.history().size
  decreases end
  claim if any i in first.finals().size..end { first.history()[i].id == id } {
    tree.status(first.history()[end - 1].id) is :ruled_out
  }

  if end > first.finals().size { ruling_out_reaches_the_end(first, tree, id, end - 1) }
}
