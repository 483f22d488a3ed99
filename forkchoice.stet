// Keeps a state on the best of several competing histories.
//
// Entries name their parents, so they form a tree. A Follower applies the branch that scores best,
// and unwinds it again when another takes the lead.
//
// This file has the calls. Each begins with its claims, whose terms are in proofs/definitions.stet.
// To read it without them, run `stet doc forkchoice.stet --code`.

pub module

import ./core/branch { Branch }
import ./core/change { Draft, Move, copies }
import ./core/checkpoint as checkpoints
import ./core/closed
import ./core/machine { copies_in, is_reversible, items_in, replay }
import ./core/status as statuses
import ./core/tree { Tree, path_in, settling_carries_over }

part core/switching, proofs/definitions, proofs/follower, proofs/restart, proofs/theorems

pub trait Machine = machine.Machine
pub type Entry<Id, Body> = machine.Entry<Id, Body>
pub type EntryOf<M: Machine> = machine.EntryOf<M>
pub type Status = statuses.Status
pub type Change<Id, Item, Reason> = change.Change<Id, Item, Reason>
pub type Rejection<Id, Reason> = change.Rejection<Id, Reason>
pub type Checkpoint<M: Machine> = checkpoints.Checkpoint<M>
pub type BadCheckpoint<Id> = checkpoints.BadCheckpoint<Id>
pub type OldId<Id> = closed.OldId<Id>
pub type Outcome = closed.Outcome

// A different entry with this id is already held. Ignoring one of the two would hide a fork.
pub data Conflict<Id> { id: Id }

Conflict<Id> is Shown {
  fn text(self) -> Text { "a different entry with this id is already held" }
}

// Why an entry couldn't be made final. The first four are its status, and mean that nothing
// changed. With `failed`, it or an ancestor has just failed to apply, and the Change says which and
// why.
pub type NotFinal<Id, Item, Reason> =
  | unknown
  | waiting
  | ruled_out
  | discarded
  | failed(Change<Id, Item, Reason>)

NotFinal<Id, Item, Reason> is Shown {
  fn text(self) -> Text {
    match self {
      :unknown => "the entry to be made final hasn't arrived"
      :waiting => "the entry to be made final is waiting for an ancestor"
      :ruled_out => "the entry to be made final is ruled out"
      :failed(_) => "the entry to be made final, or an ancestor, failed to apply"
      :discarded => "the entry to be made final competes with one that already is"
    }
  }
}

// The entry to be ruled out is final, so it stays in the state.
pub data AlreadyFinal<Id> { id: Id }

AlreadyFinal<Id> is Shown {
  fn text(self) -> Text { "the entry to be ruled out is final" }
}

pub type Follower<M: Machine> { tree: Tree<M>, branch: Branch<M> }
  // The history that the state is a replay of is the tree's path to the tip, and its entries after
  // the root are the very ones that the tree holds.
  claim @branch.root == @tree.root
  claim identical(
    path_in(@tree.paths, @tree.root),
    @branch.history[..@branch.history.size - @branch.steps.size],
  )
  claim every i in @branch.history.size - @branch.steps.size..@branch.history.size {
    entry = @branch.history[i]
    @tree.ranking.has(entry.id)
      and identical(@tree.entries.get(entry.id), some(entry))
      and identical(path_in(@tree.paths, entry.id), @branch.history[..i + 1])
  }
  claim every pub method {
    if (old self).is_scored() { @is_scored() }
  }
  claim every pub method {
    if (old self).is_on_best() { @is_on_best() }
  }
  claim every pub method {
    if (old self).is_replay() { @is_replay() }
  }
  // An entry keeps its score as it becomes final, and the others' are built on that.
  claim every pub method { @tree.score(@tree.root) == (old @tree).score(@tree.root) }
  // A final entry is never unwound.
  claim every pub method { @branch.keeps_finals(old @branch) }
  // An id stays ruled out until it's forgotten.
  claim every pub method except [forget_old_ids] { @tree.keeps_ruled_out(old @tree) }
  // Peers can't make a ban or undo one, and forgetting leaves them alone.
  claim every pub method except [rule_out] { @tree.has_bans_of(old @tree) }

// Starts from an entry that's final, given the state and the score after it. That may be the start
// of the log, or a snapshot.
pub fn Follower.new(take state: M, root: M.Id, take score: M.Score) -> Follower<M> {
  claim result.is_on_best() and result.is_scored() and result.score() == old score
  claim result.history().is_empty()
    and every id: M.Id { id == root or result.status(id) is :unknown }
  claim result.is_replay() and identical(result.state(), old state) and result.tip() == root

  Follower { tree: Tree<M>.new(root, score), branch: Branch.new(state, root) }
}

// The state after the chosen branch.
pub fn Follower.state(self) -> read M { @branch.state }

// The last entry of the chosen branch.
pub fn Follower.tip(self) -> M.Id { @branch.tip() }

// The latest entry that's final.
pub fn Follower.last_final(self) -> M.Id { @branch.root }

// The chosen branch's score.
pub fn Follower.score(self) -> M.Score {
  @tree.score(@tip()) else panic("the tip is always ranked")
}

// The entries of the chosen branch that aren't final, oldest first.
pub fn Follower.chosen(self) -> List<M.Id> {
  // These are the entries that the state is a replay of, after the final ones.
  claim @finals().size + result.size == @history().size
  claim every i, id in result { identical(@entry(id), some(@history()[@finals().size + i])) }
  claim every id: M.Id { result.has(id) == (@status(id) is :chosen) }

  @branch.ids()
}

pub fn Follower.status(self, id: M.Id) -> Status {
  status = @tree.status(id)
  if status is :rival and @branch.has(id) { :chosen } else { status }
}

// Returns an entry that's waiting, chosen or a rival. The others aren't kept.
pub fn Follower.entry(self, id: M.Id) -> read EntryOf<M>? {
  claim (result is not none) == (@status(id) is :waiting | :chosen | :rival)

  // An entry competes as soon as its parent does. None is kept under a parent that's ruled out or
  // discarded, or that a later entry has followed into finality.
  claim if result is some(entry) {
    entry.id == id
      and if @status(id) is :waiting {
        @status(entry.parent) is :waiting | :unknown
      } else {
        @can_build_on(entry.parent)
      }
  }

  @tree.entry(id)
}

// The ids that waiting entries name as their parents, and that haven't arrived, in no particular
// order. These are the entries to fetch next.
pub fn Follower.missing(self) -> List<M.Id> {
  claim every id: M.Id {
    result.has(id) == (@status(id) is :unknown and any child: M.Id { @entry(child)?.parent == id })
  }

  @tree.missing_parents()
}

pub fn Follower.waiting_count(self) -> Size { @tree.waiting_count() }

// Takes in an entry, and moves to the best valid branch. If the entry's ancestors haven't all
// arrived, it waits for them. Adding an entry again changes nothing.
pub fn Follower.add(edit self, take entry: EntryOf<M>) -> Change<M.Id, M.Item, M.Failure>
    fails Conflict<M.Id> {
  claim fails == ((old self).entry(old entry.id) is some(held) and are_different(held, old entry))
  claim if succeeds { @status(old entry.id) is not :unknown } else { identical(self, old self) }

  // A peer can always send an entry again.
  claim if identical((old self).entry(old entry.id), some(old entry)) {
    succeeds and identical(self, old self)
  }

  // No entry is lost without a record of what became of it.
  claim @tree.knows_all_of(old @tree)
  claim @last_final() == (old self).last_final() and identical(@finals(), (old self).finals())

  // Each entry is kept as it came, unless there's a reason to drop it, and no other is made up.
  claim if (old self).is_replay() {
    every id: M.Id {
      if (old self).entry(id) is some(held) {
        @accounts_for(held)
      } else if id == old entry.id and (old self).status(id) is :unknown {
        @accounts_for(old entry)
      } else {
        @status(id) == (old self).status(id)
      }
    }
  }

  claim if succeeds { @is_described_by(result, old self) }

  // A tie never causes a switch.
  claim if @tree.is_best((old self).tip()) { @tip() == (old self).tip() }

  if @tree.entry(entry.id) is some(held) and are_different(held, entry) {
    fail Conflict { id: entry.id }
  }

  if @tree.status(entry.id) is not :unknown { return Change {} }

  var report = Draft<M, M.Failure>.new()
  before: Before<M> = proof_only(Baseline { follower: self, history: @history() })
  id = copy entry.id
  dropped = @tree.add(entry)

  // Without this step, the proof needs the longer search.
  prove @tree.keeps_ruled_out(old @tree)
    and @tree.score(@tree.root) == (old @tree).score(@tree.root)
  spec taken_in = self
  spec dropped_at_once = dropped
  if @tree.status(id) is :discarded {
    report.discarded = dropped
  } else {
    report.ruled_out = dropped
  }

  @choose(@tip(), edit report, before)
  proof adding_is_accounted_for(old self, taken_in, self, old entry, dropped_at_once)
  @finish(report, before)
}

// Whether two entries with one id are known to differ. A body that holds a NaN isn't `==` even to
// itself, so there's no telling two such bodies apart.
fn are_different<Id: Key, Body: Equal>(a: Entry<Id, Body>, b: Entry<Id, Body>) -> Bool {
  claim if a == a or b == b { result == (a != b) }
  claim if a.parent != b.parent { result }

  a != b and (a.parent != b.parent or a == a or b == b)
}

// Declares an entry and its ancestors final. That drops their undo records and all their rivals. If
// the entry is off the chosen branch, this switches to the best valid branch that has it, whatever
// that scores. Declaring an entry final again changes nothing.
pub fn Follower.finalize(edit self, id: M.Id) -> Change<M.Id, M.Item, M.Failure>
    fails NotFinal<M.Id, M.Item, M.Failure> {
  claim if succeeds and (old self).status(id) is not :final {
    @last_final() == id
  } else {
    @last_final() == (old self).last_final()
  }

  claim every i in (old self).finals().size..@finals().size {
    identical((old self).entry(@finals()[i].id), some(@finals()[i]))
  }

  claim if succeeds { @is_described_by(result, old self) }
  claim if fails :failed(change) { @is_described_by(change, old self) }
  claim if fails :unknown | :waiting | :ruled_out | :discarded { identical(self, old self) }
  claim match (old self).status(id) {
    :unknown => fails :unknown
    :waiting => fails :waiting
    :ruled_out => fails :ruled_out
    :discarded => fails :discarded
    :final => succeeds and identical(self, old self)
    :chosen => succeeds
    :rival => succeeds or (fails :failed(_) and @status(id) is :ruled_out)
  }

  claim if (old self).is_replay() {
    every other: M.Id {
      if (old self).entry(other) is some(held) {
        @accounts_for(held)
      } else {
        @status(other) == (old self).status(other)
      }
    }
  }

  claim if @tree.is_best((old self).tip()) { @tip() == (old self).tip() }

  match @tree.status(id) {
    :unknown => fail :unknown
    :waiting => fail :waiting
    :ruled_out => fail :ruled_out
    :discarded => fail :discarded
    :final => return Change {}
    :chosen | :rival => {}
  }

  // Nothing is discarded until the entry is known to be valid.
  var report = Draft<M, M.Failure>.new()
  before: Before<M> = proof_only(Baseline { follower: self, history: @history() })
  incumbent = @tip()
  if not @branch.has(id) and not @move_to(id, edit report, before) {
    spec stopped = self
    @choose(incumbent, edit report, before)
    proof fairness_carries_over(old self, stopped, self)
    proof dropping_is_accounted_for(old self, old self, self)
    fail :failed(@finish(report, before))
  }

  prove identical(@tree, old @tree)
  @settle(id, edit report, before)
  spec settled = self
  prove @tree.keeps_ruled_out(old @tree)
  prove @tree.score(id) == (old @tree).score(id)
  @choose(incumbent, edit report, before)
  prove @tree.root == id and @tree.score(id) == settled.tree.score(id)
  proof dropping_is_accounted_for(old self, settled, self)
  @finish(report, before)
}

// Rules out an id and its descendants as if its entry had failed, whether or not it has arrived. If
// it's chosen, this unwinds it and moves to the best valid branch. The id itself is then banned,
// even if it was already ruled out, and so is never forgotten. A discarded id is left as it is.
//
// An applied entry's own items are displaced too. To leave them out, read the entry first.
pub fn Follower.rule_out(edit self, id: M.Id) -> Change<M.Id, M.Item, M.Failure>
    fails AlreadyFinal<M.Id> {
  claim fails == ((old self).status(id) is :final)
  claim if (old self).status(id) is :final | :ruled_out | :discarded {
    identical(@branch, old @branch)
      and @tree.only_bans(id, old @tree)
      and if succeeds { is_quiet<M>(result) and result.rejected.is_empty() }
  } else {
    @status(id) is :ruled_out
  }

  claim if (old self).status(id) is :final | :discarded or (old self).is_banned(id) {
    identical(self, old self)
  } else {
    @is_banned(id)
  }

  claim every other: M.Id {
    other == id or @is_banned(other) == (old self).is_banned(other)
  }

  claim @last_final() == (old self).last_final() and identical(@finals(), (old self).finals())

  // Any other entry is kept as it came, unless it's invalid or its parent is ruled out.
  claim if (old self).is_replay() { @accounts_for_all_but(id, old self) }

  claim if succeeds { @is_described_by(result, old self) }

  // What's left of the chosen branch keeps a tie.
  claim if @tree.is_best((old self).tip()) { @tip() == (old self).tip() }
  claim if (old self).status(id) is :chosen
      and (old self).entry(id) is some(entry)
      and @tree.is_best(entry.parent) {
    @tip() == entry.parent
  }

  change: Change<M.Id, M.Item, M.Failure> = match @tree.status(id) {
    :final => fail AlreadyFinal { id }
    :discarded => return Change {}
    :ruled_out => Change {}
    :unknown | :waiting => Change { ruled_out: @tree.cut_off_unranked(id) }
    :chosen | :rival => @cut_off_and_choose(id)
  }

  @tree.ban(id)
  change
}

// Removes the waiting entries that match, and returns them in no particular order. They can be
// added again. Nothing else removes an entry whose ancestors never arrive. `matches` is asked in no
// particular order either, so it should judge each entry by itself.
pub fn Follower.drop_waiting(edit self, matches: fn(EntryOf<M>) -> Bool) -> List<EntryOf<M>> {
  claim every id: M.Id {
    if (old self).status(id) is :waiting and (old self).entry(id) is some(held) and matches(held) {
      @status(id) is :unknown and result.any(entry => identical(entry, held))
    } else {
      @status(id) == (old self).status(id) and identical(@entry(id), (old self).entry(id))
    }
  }

  claim identical(@branch, old @branch)

  @tree.drop_waiting(matches)
}

// The ids of entries that are final, ruled out or discarded are remembered, in order to recognize
// their repeats and late descendants. This forgets all but the `keep` that were dropped last, and
// the rest become unknown. The latest final entry and the bans are always remembered, and don't
// count toward `keep`.
pub fn Follower.forget_old_ids(edit self, keep: Size) {
  claim @tree.old_id_count() == min((old @tree).old_id_count(), keep)
  claim every id: M.Id {
    @status(id) == (old self).status(id) or @status(id) is :unknown
  }

  claim identical(@branch, old @branch)
  claim every id: M.Id { identical(@entry(id), (old self).entry(id)) }

  @tree.forget_old_ids(keep)
}

// Returns all that it takes to resume this follower. This copies the state once, and unwinds the
// copy to the latest final entry.
pub fn Follower.checkpoint(self) -> Checkpoint<M> {
  claim @is_saved_in(result) and result.is_sound()
  claim every j in 0..result.entries.size {
    every i in 0..j {
      @tree.entries.arrived_before(result.entries[i].id, result.entries[j].id)
    }
  }

  saved = Checkpoint {
    last_final: @last_final(),
    state: @branch.state_at_root(),
    score: @tree.score(@last_final()) else panic("the root is always ranked"),
    tip: @tip(),
    entries: @tree.entries.in_arrival_order(),
    old_ids: @tree.old_ids(),
    bans: @tree.bans(),
  }

  proof pigeonhole(@history()[@finals().size..], entry => entry.id, @tree.entries.ids())
  proof chosen_branch_is_saved(self, saved, @history().size, saved.entries.size)
  saved
}

// Rebuilds a follower from a checkpoint, under rules that may have changed since. It scores the
// entries afresh, applies what it can of the saved chosen branch, and then moves to the best valid
// branch. The Change is the difference from the saved chosen branch.
pub fn Follower.resume(take saved: Checkpoint<M>) -> (Follower<M>, Change<M.Id, M.Item, M.Failure>)
    fails BadCheckpoint<M.Id> {
  spec given = old saved
  claim succeeds == given.is_sound()
  claim if fails refusal { given.deserves(refusal) }

  // It keeps the rules that a new follower does, from the saved state and score.
  claim if succeeds {
    (resumed, _) = result
    resumed.is_on_best()
      and resumed.is_scored()
      and resumed.is_replay()
      and resumed.last_final() == given.last_final
      and resumed.finals().is_empty()
      and identical(resumed.branch.start, given.state)
      and resumed.score_of([]) == given.score
  }

  // Each entry is kept as it was saved, unless there's a reason to rule it out.
  claim if succeeds {
    (resumed, _) = result
    (every entry in given.entries {
      resumed.accounts_for(entry) and resumed.status(entry.id) is not :final | :discarded
    })
      and (every old_id in given.old_ids { resumed.status(old_id.id) == old_id.status })
      and every id: M.Id {
        id == given.last_final
          or given.entry(id) is not none
          or given.is_old_or_banned(id)
          or resumed.status(id) is :unknown
      }
  }

  claim if succeeds {
    (resumed, change) = result
    given.chosen() is some(branch)
      and resumed.has_switched(change, branch)
      and change.finalized.is_empty()
      and every id: M.Id {
        not change.discarded.has(id)
          and change.ruled_out.has(id)
            == (given.entry(id) is not none and resumed.status(id) is :ruled_out)
      }
  }

  // It has just the saved bans.
  claim if succeeds {
    every id: M.Id { result.0.is_banned(id) == given.bans.has(id) }
  }

  // The saved branch keeps a tie.
  claim if succeeds and result.0.tree.is_best(given.tip) { result.0.tip() == given.tip }

  // Under unchanged rules, a restart changes nothing.
  claim every original: Follower<M> {
    if original.is_saved_in(given) and original.keeps_the_rules() and succeeds {
      result.0.answers_as(original) and is_quiet<M>(result.1)
    }
  }

  tip = copy saved.tip
  (tree, state) = checkpoints.open(saved)
  var follower = Follower { branch: Branch.new(state, tree.root), tree }
  spec restored = follower
  proof saved_branch_is_ranked(given, follower.tree, tip, given.entries.size)
  change = follower.return_to(tip)
  proof dropping_is_accounted_for(restored, restored, follower)
  prove every original: Follower<M> {
    if original.is_saved_in(given) and original.keeps_the_rules() {
      follower.answers_as(original) and is_quiet<M>(change)
    }
  } by {
    restart_is_exact(original, given, restored, follower, change)
  }

  (follower, change)
}
