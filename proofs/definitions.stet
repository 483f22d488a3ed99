// The terms in which Follower's claims are written. No code calls these, but a user's claims may.

part of forkchoice

// The entries that lead from the first root to the tip, which the state is a replay of.
pub spec fn Follower.history(self) -> [EntryOf<M>] { @branch.history }

// Those of them that are final.
pub spec fn Follower.finals(self) -> [EntryOf<M>] { @history()[..@branch.final_count()] }

// Whether the state equals a replay of the entries that lead to the tip, provided that the
// machine's `undo` is right.
pub spec fn Follower.is_replay(self) -> Bool { @branch.is_replay() }

// Whether each entry in the running has the score that the machine makes of its parent's.
pub spec fn Follower.is_scored(self) -> Bool { @tree.is_scored() }

// Whether the tip scores as well as any entry that hasn't been dropped and isn't waiting.
pub spec fn Follower.is_on_best(self) -> Bool { @tree.is_best(@tip()) }

// This holds of every follower whose machine's `undo` is right.
pub spec fn Follower.keeps_the_rules(self) -> Bool {
  is_reversible<M>() and @is_replay() and @is_scored() and @is_on_best()
}

// Whether the caller has ruled out this very id.
pub spec fn Follower.is_banned(self, id: M.Id) -> Bool { @tree.is_banned(id) }

// Whether this is the latest final entry, or is in the running.
pub spec fn Follower.can_build_on(self, id: M.Id) -> Bool {
  id == @last_final() or @status(id) is :chosen | :rival
}

// Whether an entry that was taken in is still held as it came, or was dropped for a good reason.
pub spec fn Follower.accounts_for(self, entry: EntryOf<M>) -> Bool {
  match @status(entry.id) {
    :waiting | :chosen | :rival => identical(@entry(entry.id), some(entry))
    :ruled_out =>
      @status(entry.parent) is :ruled_out or (@can_build_on(entry.parent) and @is_invalid(entry))
    :discarded => @status(entry.parent) is :discarded | :final and entry.parent != @last_final()
    :final => @status(entry.parent) is :final and entry.parent != @last_final()
    :unknown => false
  }
}

// Whether each entry but one is kept as it came, unless it's invalid or its parent is ruled out.
spec fn Follower.accounts_for_all_but(self, id: M.Id, earlier: Follower<M>) -> Bool {
  every other: M.Id {
    other == id
      or if earlier.entry(other) is some(held) {
        @accounts_for(held) and @status(other) is not :final | :discarded
      } else {
        @status(other) == earlier.status(other)
      }
  }
}

// Whether a replay of an entry's branch fails. That can't be told if the machine's `undo` is wrong.
pub spec fn Follower.is_invalid(self, entry: EntryOf<M>) -> Bool {
  if is_reversible<M>() {
    replay(@branch.start, @tree.path(entry.parent) + [entry]) is none
  }
}

// Whether some entries lead on from the latest final one, and a replay of them doesn't fail.
pub spec fn Follower.is_valid_branch(self, entries: [EntryOf<M>]) -> Bool {
  (every i in 0..entries.size {
    entries[i].parent == if i == 0 { @last_final() } else { entries[i - 1].id }
  }) and replay(@branch.start, @finals() + entries) is not none
}

// The score of entries that lead on from the latest final one.
pub spec fn Follower.score_of(self, entries: [EntryOf<M>]) -> M.Score? {
  last = entries.last() else return @tree.score(@last_final())
  M.score(try @score_of(entries[..entries.size - 1]), last.body)
}

// Whether a Change is the difference between an earlier follower and this one.
pub spec fn Follower.is_described_by(
  self,
  change: Change<M.Id, M.Item, M.Failure>,
  earlier: Follower<M>,
) -> Bool {
  @has_switched(change, earlier.history())
    and @has_dropped(change.finalized, change.ruled_out, change.discarded, earlier)
}

// Whether a Change has the entries and items by which this history differs from an earlier one.
pub spec fn Follower.has_switched(
  self,
  change: Change<M.Id, M.Item, M.Failure>,
  earlier: [EntryOf<M>],
) -> Bool {
  kept = earlier.size - change.unwound.size
  if not 0 <= kept <= min(earlier.size, @history().size) { return false }
  left = earlier[kept..]
  joined = @history()[kept..]
  identical(earlier[..kept], @history()[..kept])
    and (left.is_empty() or joined.is_empty() or left[0].id != joined[0].id)
    and (every i, id in change.unwound { id == left[left.size - 1 - i].id })
    and change.applied.size == joined.size
    and (every i, id in change.applied { id == joined[i].id })
    and (every item: M.Item {
      change.displaced.count_of(item)
          == max(0, copies_in<M>(left, item) - copies_in<M>(joined, item))
        and change.adopted.count_of(item)
          == max(0, copies_in<M>(joined, item) - copies_in<M>(left, item))
    })
}

// Whether these are the ids that have become final, been ruled out and been discarded.
pub spec fn Follower.has_dropped(
  self,
  finalized: [M.Id],
  ruled_out: [M.Id],
  discarded: [M.Id],
  earlier: Follower<M>,
) -> Bool {
  count = earlier.branch.final_count()
  @branch.final_count() == count + finalized.size
    and (every i, id in finalized { id == @history()[count + i].id })
    and every id: M.Id {
      now = @tree.status(id)
      is_new = now != earlier.tree.status(id)
      finalized.has(id) == (is_new and now is :final)
        and ruled_out.has(id) == (is_new and now is :ruled_out)
        and discarded.has(id) == (is_new and now is :discarded)
    }
}

// Whether a Change lists no id and no item, leaving `rejected` aside.
pub spec fn is_quiet<M: Machine>(change: Change<M.Id, M.Item, M.Failure>) -> Bool {
  change.unwound.is_empty()
    and change.applied.is_empty()
    and change.displaced.is_empty()
    and change.adopted.is_empty()
    and change.ruled_out.is_empty()
    and change.finalized.is_empty()
    and change.discarded.is_empty()
}

// Whether a checkpoint has just this follower's parts, and a state that's a replay of just its
// final entries.
pub spec fn Follower.is_saved_in(self, saved: Checkpoint<M>) -> Bool {
  saved.last_final == @last_final()
    and saved.tip == @tip()
    and @score_of([]) == saved.score
    and @tree.has_parts(saved.entries, saved.old_ids, saved.bans)
    and if is_reversible<M>() and @is_replay() {
      identical(replay(@branch.start, @finals()), some(saved.state))
    }
}

// Whether two followers have the same state and chosen branch, and know the same about each id.
pub spec fn Follower.answers_as(self, other: Follower<M>) -> Bool {
  identical(@state(), other.state())
    and @last_final() == other.last_final()
    and @tip() == other.tip()
    and identical(@history()[@finals().size..], other.history()[other.finals().size..])
    and every id: M.Id {
      @status(id) == other.status(id)
        and @is_banned(id) == other.is_banned(id)
        and identical(@entry(id), other.entry(id))
        and @tree.score(id) == other.tree.score(id)
    }
}
