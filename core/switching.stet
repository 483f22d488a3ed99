// The steps by which a Follower changes its branch. Each keeps the branch, the tree and the report
// in agreement.

part of forkchoice

// What a call's report is the difference from, which only the proofs keep. It's the follower as the
// call began, and the history that the caller last saw. Except in a resume, that's the follower's.
spec data Baseline<M: Machine> { follower: Follower<M>, history: List<EntryOf<M>> }

type Before<M: Machine> = ProofOnly<Baseline<M>>

// Makes a chosen entry and its ancestors final.
fn Follower.settle(edit self, id: M.Id, edit report: Draft<M, M.Failure>, before: Before<M>) {
  proved require @branch.has(id)
  proved require @is_drafted_in(report, before)
  claim @is_drafted_in(report, before)
  claim @branch.root == id and identical(@branch.history, old @branch.history)
  claim @branch.keeps_finals(old @branch) and @tree.only_settles(old @tree)
  claim if (old self).is_replay() { @is_replay() }
  claim if (old self).is_scored() { @is_scored() }
  claim never panics
  claim terminates

  while @branch.root != id {
    invariant @branch.has(id) and identical(@branch.history, old @branch.history)
    invariant @branch.keeps_finals(old @branch) and @tree.only_settles(old @tree)
    invariant if (old self).is_replay() { @is_replay() }
    invariant if (old self).is_scored() { @is_scored() }
    invariant @is_drafted_in(report, before)
    decreases @branch.steps.size

    spec tree = @tree
    @advance_root(edit report, before)
    proof settling_carries_over(old @tree, tree, @tree)
  }
}

// Makes the oldest chosen entry final, and discards its rivals.
fn Follower.advance_root(edit self, edit report: Draft<M, M.Failure>, before: Before<M>) {
  proved require @branch.steps.size > 0
  proved require @is_drafted_in(report, before)
  claim @is_drafted_in(report, before)
  claim identical(@branch.history, old @branch.history)
    and @branch.steps.size == old @branch.steps.size - 1
  claim @branch.keeps_finals(old @branch) and @tree.only_settles(old @tree)
  claim @branch.keeps_all_but(old @branch.root, old @branch)
  claim never panics
  claim if (old self).is_replay() { @is_replay() }
  claim if (old self).is_scored() { @is_scored() }

  @branch.advance_root()
  report.finalized.push(@branch.root)
  discarded = @tree.advance_root(@branch.root)

  // None of the rivals is on the chosen branch.
  proof settling_spares_the_chosen(old self, @tree, discarded)
  report.discarded.append(discarded)

  // Without this step, the search reaches its limit for some types of id.
  proof dropping_is_drafted(old self, old report, self, report, before)
}

// Takes a follower that has applied nothing as far along its saved branch as it can go, and then to
// the best branch. Returns the difference from the saved one.
fn Follower.return_to(edit self, saved_tip: M.Id) -> Change<M.Id, M.Item, M.Failure> {
  proved require @history().is_empty() and @tree.is_ranked(saved_tip)
  claim @is_on_best()
  claim if (old self).is_replay() { @is_replay() }
  claim if (old self).is_scored() { @is_scored() }
  claim @rules_out_fairly(old self) and @branch.has_same_finals(old @branch)
  claim @has_switched(result, (old @tree).path(saved_tip))
  claim @has_dropped(result.finalized, result.ruled_out, result.discarded, old self)
  claim if @tree.is_best(saved_tip) { @tip() == saved_tip }
  claim @has_spared_rivals(saved_tip, old @tree)

  before: Before<M> = proof_only(Baseline { follower: self, history: @tree.path(saved_tip) })
  var report = @draft_unwinding(saved_tip, before)
  _ = @move_to(saved_tip, edit report, before)
  spec stopped = self
  @choose(@tip(), edit report, before)
  proof fairness_carries_over(old self, stopped, self)
  @finish(report, before)
}

// The caller last saw the saved branch, so its entries count as unwound until they apply again.
fn Follower.draft_unwinding(self, saved_tip: M.Id, before: Before<M>) -> Draft<M, M.Failure> {
  proved require @history().is_empty() and @tree.is_ranked(saved_tip)
  proved require identical(before.follower, self)
    and identical(before.history, @tree.path(saved_tip))
  claim @is_drafted_in(result, before)
  claim never panics
  claim terminates

  spec seen = @tree.path(saved_tip)
  var report = Draft<M, M.Failure>.new(), id = copy saved_tip
  while id != @last_final() {
    invariant @tree.is_ranked(id) and report.unwound.size <= seen.size
    invariant identical(@tree.path(id), seen[..seen.size - report.unwound.size])
    invariant every i in seen.size - report.unwound.size..seen.size {
      is_move_of<M>(report.unwound[seen.size - 1 - i], seen[i])
        and identical(@tree.entry(seen[i].id), some(seen[i]))
    }

    invariant report.applied.is_empty() and report.finalized.is_empty()
    invariant report.ruled_out.is_empty() and report.discarded.is_empty()
    decreases @tree.path(id).size

    entry = @tree.held(id)
    report.note_unwound(id, M.items(entry.body))
    id = entry.parent
  }

  report
}

// Cuts off an entry that's chosen or a rival, and moves to the best valid branch that's left.
fn Follower.cut_off_and_choose(edit self, id: M.Id) -> Change<M.Id, M.Item, M.Failure> {
  proved require @tree.status(id) is :rival
  claim @is_on_best() and @is_described_by(result, old self)
  claim if (old self).is_replay() { @is_replay() and @accounts_for_all_but(id, old self) }
  claim if (old self).is_scored() { @is_scored() }
  claim @tree.status(id) is :ruled_out and @tree.only_rules_out(old @tree)
  claim @branch.has_same_finals(old @branch)
  claim if @tree.is_best((old self).tip()) { @tip() == (old self).tip() }
  claim if (old @branch).has(id) and @tree.is_best((old @tree).held(id).parent) {
    @tip() == (old @tree).held(id).parent
  }

  var report = Draft<M, M.Failure>.new()
  before: Before<M> = proof_only(Baseline { follower: self, history: @history() })
  @unwind_past(id, edit report, before)
  @cut_off_rival(id, edit report, before)
  spec cut = self
  @choose(@tip_or_root(), edit report, before)

  proof {
    // If the old tip was unwound, it's ruled out, and so has no tie to keep.
    prove cut.tip() == (old self).tip() or cut.tree.status((old self).tip()) is :ruled_out by {
      ruling_out_reaches_the_end(old self, cut.tree, id, (old self).history().size)
    }

    // The root only takes over the ties of a tip that can't be the best.
    a_best_tip_is_not_beaten(cut, self)

    // Any other entry that's gone was invalid, or went with its parent.
    cutting_off_is_accounted_for(old self, cut, self, id)
  }

  @finish(report, before)
}

// Who keeps ties once the chosen branch has been cut short. That's the tip, unless the root beats
// it. The root can't be left to its turn of arrival, since a checkpoint doesn't record that.
fn Follower.tip_or_root(self) -> M.Id {
  if @tree.score(@last_final()) is some(score) and score > @score() {
    @last_final()
  } else {
    @tip()
  }
}

// Tries the branches from the best down, until one applies. Each failure drops an entry, and the
// root can't fail.
fn Follower.choose(
  edit self,
  take incumbent: M.Id,
  edit report: Draft<M, M.Failure>,
  before: Before<M>,
) {
  proved require @is_drafted_in(report, before)
  claim @is_drafted_in(report, before)
  claim @is_on_best()
  claim @rules_out_fairly(old self)
  claim if (old self).is_replay() { @is_replay() }
  claim if (old self).is_scored() { @is_scored() }
  claim @branch.has_same_finals(old @branch)
  claim if @tree.is_best(incumbent) { @tip() == incumbent }
  claim @has_spared_rivals(incumbent, old @tree)

  while not @move_to(@tree.best(incumbent), edit report, before) {
    invariant @rules_out_fairly(old self) and @branch.has_same_finals(old @branch)
    invariant if (old self).is_replay() { @is_replay() }
    invariant if (old self).is_scored() { @is_scored() }
    invariant @is_drafted_in(report, before)
    invariant @has_spared_rivals(incumbent, old @tree)
    decreases @tree.held_count()
  }
}

// Makes the target the tip. If an entry on the way fails, this rules it out, stops at its parent
// and returns false.
fn Follower.move_to(
  edit self,
  target: M.Id,
  edit report: Draft<M, M.Failure>,
  before: Before<M>,
) -> Bool {
  proved require @tree.is_ranked(target)
  proved require @is_drafted_in(report, before)
  claim @is_drafted_in(report, before)
  claim if result {
    @tip() == target and identical(@tree, old @tree)
  } else {
    @tree.status(target) is :ruled_out and @tree.held_count() < (old @tree).held_count()
  }

  claim @rules_out_fairly(old self)
  claim if (old self).is_replay() { @is_replay() }
  claim if (old self).is_scored() { @is_scored() }
  claim @branch.has_same_finals(old @branch)

  (fork, path) = @route_to(target)
  while @tip() != fork {
    invariant @branch.has(fork)
      and @branch.has_same_finals(old @branch)
      and identical(@tree, old @tree)
    invariant if (old self).is_replay() { @is_replay() }
    invariant @is_drafted_in(report, before)
    decreases @branch.steps.size

    @unwind(edit report, before)
  }

  for at, id in reverse path {
    invariant @tip() == (path.get(at) else fork) and identical(@tree, old @tree)
    invariant @branch.has_same_finals(old @branch)
    invariant if (old self).is_replay() { @is_replay() }
    invariant @is_drafted_in(report, before)

    if not @apply(id, edit report, before) {
      proof failure_reaches_the_target(old self, self, fork, path, target, at)
      return false
    }
  }

  true
}

// Returns where an entry's branch leaves the chosen one, and its entries after that, newest first.
fn Follower.route_to(self, target: M.Id) -> (M.Id, List<M.Id>) {
  proved require @tree.is_ranked(target)
  claim @branch.has(result.0) and @leads_from(result.0, result.1, target)
  claim never panics
  claim terminates

  var fork = copy target, path = List<M.Id>()
  while not @branch.has(fork) {
    invariant @tree.is_ranked(fork) and @leads_from(fork, path, target)
    decreases @tree.path(fork).size

    path.push(fork)
    fork = @tree.held(fork).parent
  }

  (fork, path)
}

// Takes an entry off the chosen branch, if it's there, with all that follow it.
fn Follower.unwind_past(edit self, id: M.Id, edit report: Draft<M, M.Failure>, before: Before<M>) {
  proved require @tree.status(id) is :rival
  proved require @is_drafted_in(report, before)
  claim @is_drafted_in(report, before)
  claim not @branch.has(id)
  claim @tip() == if (old @branch).has(id) { @tree.held(id).parent } else { (old self).tip() }
  claim @branch.has_same_finals(old @branch) and identical(@tree, old @tree)
  claim if (old self).is_replay() { @is_replay() }

  while @branch.has(id) {
    invariant @branch.has_same_finals(old @branch) and identical(@tree, old @tree)
    invariant if (old @branch).has(id) {
      @branch.has(id) or @tip() == @tree.held(id).parent
    } else {
      identical(@branch, old @branch)
    }

    invariant if (old self).is_replay() { @is_replay() }
    invariant @is_drafted_in(report, before)
    decreases @branch.steps.size

    @unwind(edit report, before)
  }
}

// Takes the tip off the chosen branch.
fn Follower.unwind(edit self, edit report: Draft<M, M.Failure>, before: Before<M>) {
  proved require @branch.steps.size > 0
  proved require @is_drafted_in(report, before)
  claim @is_drafted_in(report, before)
  claim identical(@branch.history, (old @branch.history)[..old @branch.history.size - 1])
  claim @branch.has_same_finals(old @branch) and identical(@tree, old @tree)
  claim if (old self).is_replay() { @is_replay() }

  report.note_unwound(@tip(), M.items(@tree.held(@tip()).body))
  @branch.unwind()
}

// Applies a child of the tip. If it fails, this rules it out and returns false.
fn Follower.apply(
  edit self,
  id: M.Id,
  edit report: Draft<M, M.Failure>,
  before: Before<M>,
) -> Bool {
  proved require @tree.entry(id)?.parent == @tip()
  proved require @is_drafted_in(report, before)
  claim @is_drafted_in(report, before)
  claim if result {
    @tip() == id and identical(@tree, old @tree)
  } else {
    @tree.status(id) is :ruled_out and @tree.held_count() < (old @tree).held_count()
  }

  claim @rules_out_fairly(old self)
  claim @branch.has_same_finals(old @branch)
  claim if (old self).is_replay() { @is_replay() }
  claim if (old self).is_scored() { @is_scored() }

  entry = @tree.held(id)
  prove @tree.is_ranked(@tip()) and identical(@tree.path(@tip()), @branch.history)
  prove identical(@tree.path(id), @branch.history + [entry]) and not @branch.has(id)
  @branch.apply(entry) catch reason {
    report.rejected.push(Rejection { id, reason })
    spec failed = self
    prove if @is_replay() { @is_invalid(entry) }
    @cut_off_rival(id, edit report, before)
    proof fairness_carries_over(old self, failed, self)
    return false
  }

  report.note_applied(id, M.items(entry.body))
  true
}

// Rules out an entry that's off the chosen branch, and its descendants.
fn Follower.cut_off_rival(
  edit self,
  id: M.Id,
  edit report: Draft<M, M.Failure>,
  before: Before<M>,
) {
  proved require @status(id) is :rival
  proved require @is_drafted_in(report, before)
  claim @is_drafted_in(report, before)
  claim @tree.only_rules_out(old @tree) and @tree.only_cuts_off(id, old @tree)
  claim @tree.held_count() < (old @tree).held_count() and identical(@branch, old @branch)
  claim if (old self).is_scored() { @is_scored() }
  claim never panics

  ruled_out = @tree.cut_off_rival(id)
  prove every i in @branch.final_count()..@branch.history.size {
    not ruled_out.has(@branch.history[i].id)
  }

  report.ruled_out.append(ruled_out)

  // Without this step, the search reaches its limit for some types of id.
  proof dropping_is_drafted(old self, old report, self, report, before)
}

fn Follower.finish(
  self,
  take report: Draft<M, M.Failure>,
  before: Before<M>,
) -> Change<M.Id, M.Item, M.Failure> {
  proved require @is_drafted_in(report, before)
  claim @has_switched(result, before.history)
  claim @has_dropped(result.finalized, result.ruled_out, result.discarded, before.follower)

  spec kept = before.history.size - report.unwound.size
  prove every item: M.Item {
    copies(report.applied, item) == copies_in<M>(@history()[kept..], item)
  } by {
    moves_have_the_items<M>(report.applied, @history()[kept..], item)
  }

  prove every item: M.Item {
    copies(report.unwound, item) == copies_in<M>(before.history[kept..], item)
  } by {
    moves_have_the_items<M>(report.unwound.reversed(), before.history[kept..], item)
  }

  report.finish()
}
