// The lemmas behind Follower's claims.

part of forkchoice

// Whether the only entries that have been dropped are invalid ones and their descendants.
spec fn Follower.rules_out_fairly(self, earlier: Follower<M>) -> Bool {
  @tree.only_rules_out(earlier.tree)
    and identical(@branch.start, earlier.branch.start)
    and every id: M.Id {
      if earlier.is_replay()
          and earlier.tree.entry(id) is some(entry)
          and @tree.status(id) is :ruled_out {
        @tree.status(entry.parent) is :ruled_out or earlier.is_invalid(entry)
      }
    }
}

proof fn fairness_carries_over<M: Machine>(
  first: Follower<M>,
  second: Follower<M>,
  third: Follower<M>,
) {
  require second.rules_out_fairly(first), third.rules_out_fairly(second)
  require if first.is_replay() { second.is_replay() }
  claim third.rules_out_fairly(first)
}

proof fn dropping_is_accounted_for<M: Machine>(
  first: Follower<M>,
  second: Follower<M>,
  third: Follower<M>,
) {
  require second.tree.only_settles(first.tree), third.rules_out_fairly(second)
  claim if second.is_replay() {
    every id: M.Id {
      if first.entry(id) is some(held) {
        third.accounts_for(held)
      } else {
        third.status(id) == first.status(id)
      }
    }
  }
}

proof fn adding_is_accounted_for<M: Machine>(
  first: Follower<M>,
  second: Follower<M>,
  third: Follower<M>,
  added: Entry<M.Id, M.Body>,
  dropped: [M.Id],
) {
  require first.tree.status(added.id) is :unknown
  require second.tree.has_added(added, dropped, first.tree), third.rules_out_fairly(second)
  claim if second.is_replay() { third.accounts_for(added) }
  claim if second.is_replay() {
    every id: M.Id {
      if first.entry(id) is some(held) {
        third.accounts_for(held)
      } else {
        id == added.id or third.status(id) == first.status(id)
      }
    }
  }

  dropping_is_accounted_for(second, second, third)
}

proof fn valid_branch_is_ranked<M: Machine>(follower: Follower<M>, entries: [Entry<M.Id, M.Body>]) {
  require is_reversible<M>(), follower.is_scored()
  require follower.is_valid_branch(entries), every entry in entries { follower.accounts_for(entry) }
  decreases entries.size

  spec end = entries.last()?.id else follower.last_final()
  claim follower.tree.is_ranked(end) and follower.tree.score(end) == follower.score_of(entries)
  claim identical(follower.tree.path(end), follower.finals() + entries)

  if entries.last() is some(last) {
    rest = entries[..entries.size - 1]
    prove identical(follower.finals() + entries, (follower.finals() + rest) + [last])
    prove replay(follower.branch.start, follower.finals() + rest) is not none
    valid_branch_is_ranked(follower, rest)
    prove follower.tree.is_ranked(last.parent) and follower.accounts_for(last)
    prove identical(follower.entry(last.id), some(last))
  }
}
