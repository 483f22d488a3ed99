// This file is only here for its proofs, and the package's users can't import it. Generic code is
// proved for the types that it's given, so this gives it a machine, and also calls it with a
// stand-in about which nothing is known.

import ./core/machine { is_reversible }
import ./core/pool { too_many_arrivals }
import ./forkchoice {
  Change, Checkpoint, Entry, EntryOf, Follower, Machine, is_quiet, no_valid_branch_scores_better,
}

// A dial that each entry turns twice. The order of the turns matters, and either can fail.
pub data Dial { position: u8 }
pub data Stuck {}

// The stand-in's bodies are always `==` to themselves. The float covers those that aren't.
pub data Turns { first: u8, second: u8, weight: Int, speed: F64 }

pub Dial is Machine {
  Id = Int

  fn score(parent: Int, turns: Turns) -> Int { parent + turns.weight }
  fn items(turns: Turns) -> List<u8> { [turns.first, turns.second] }

  fn apply(edit self, turns: Turns, edit journal: List<u8>) fails Stuck {
    @turn(turns.first, edit journal)
    @turn(turns.second, edit journal)
  }

  fn undo(edit self, take position: u8) { @position = position }
}

fn Dial.turn(edit self, amount: u8, edit journal: List<u8>) {
  if amount == @position { fail Stuck {} }
  journal.push(@position)
  @position = @position / 2 +% amount
}

pub type Call<Id, Body> =
  | add(Entry<Id, Body>)
  | finalize(Id)
  | rule_out(Id)
  | drop_waiting(Id)
  | forget_old_ids(Size)

pub fn make_call(edit follower: Follower<Dial>, call: Call<Int, Turns>) {
  match call {
    :add(entry) => _ = follower.add(entry) catch _ { return }
    :finalize(id) => _ = follower.finalize(id) catch _ { return }
    :rule_out(id) => _ = follower.rule_out(id) catch _ { return }
    :drop_waiting(id) => _ = follower.drop_waiting(entry => entry.id == id)
    :forget_old_ids(keep) => follower.forget_old_ids(keep)
  }
}

pub fn start(dial: Dial) -> Follower<Dial> { Follower.new(dial, 0, 0) }

pub fn save(follower: Follower<Dial>) -> Checkpoint<Dial> { follower.checkpoint() }

pub fn resume(saved: Checkpoint<Dial>) -> Follower<Dial> { Follower.resume(saved).0 }

// The claims about replaying only cover a machine whose `undo` is right, and this one's is.
pub proof fn dial_is_reversible() { claim is_reversible<Dial>() }

// Whatever entries a follower has been given, and however they're linked, every call returns.
//
// Nothing calls this, so it's proved for a stand-in machine, whose members are only known to
// return.
pub fn every_call_returns<M: Machine>(edit follower: Follower<M>, call: Call<M.Id, M.Body>) {
  claim never panics except [too_many_arrivals]
  claim terminates

  match call {
    :add(entry) => _ = follower.add(entry) catch _ { return }
    :finalize(id) => _ = follower.finalize(id) catch _ { return }
    :rule_out(id) => _ = follower.rule_out(id) catch _ { return }
    :drop_waiting(id) => _ = follower.drop_waiting(entry => entry.id == id)
    :forget_old_ids(keep) => follower.forget_old_ids(keep)
  }
}

// So does starting one, and asking it anything.
pub fn every_question_returns<M: Machine>(follower: Follower<M>, id: M.Id) {
  claim never panics
  claim terminates

  _ = Follower<M>.new(follower.state(), follower.tip(), follower.score())
  _ = (follower.last_final(), follower.chosen(), follower.missing(), follower.waiting_count())
  _ = (follower.status(id), follower.entry(id), follower.checkpoint())
}

// So does resuming from any checkpoint, however damaged.
pub fn every_resume_returns<M: Machine>(saved: Checkpoint<M>) {
  claim never panics except [too_many_arrivals]
  claim terminates

  _ = Follower.resume(saved) catch _ { return }
}

// No valid branch is passed over. Take any that can be made of a follower's entries and one more.
// Once that's added, the follower's own branch scores at least as well.
pub fn add_passes_over_nothing<M: Machine>(
  edit follower: Follower<M>,
  added: EntryOf<M>,
  branch: [EntryOf<M>],
) {
  proved require is_reversible<M>() and follower.is_replay()
  proved require follower.is_scored() and follower.is_on_best()
  proved require follower.status(added.id) is :unknown and follower.is_valid_branch(branch)
  proved require every entry in branch {
    identical(entry, added) or identical(follower.entry(entry.id), some(entry))
  }

  claim succeeds and follower.score_of(branch) is some(score) and score <= follower.score()

  _ = follower.add(added)
  proof no_valid_branch_scores_better(follower, branch)
}

// Nor does ruling out an id cost any branch that doesn't have it.
pub fn rule_out_passes_over_nothing<M: Machine>(
  edit follower: Follower<M>,
  id: M.Id,
  branch: [EntryOf<M>],
) {
  proved require follower.keeps_the_rules()
  proved require follower.status(id) is not :final and follower.is_valid_branch(branch)
  proved require every entry in branch {
    entry.id != id and identical(follower.entry(entry.id), some(entry))
  }

  claim succeeds and follower.score_of(branch) is some(score) and score <= follower.score()

  _ = follower.rule_out(id)
  proof no_valid_branch_scores_better(follower, branch)
}

// Saving and resuming under the same rules is never refused, reports nothing and changes nothing.
pub fn restart_changes_nothing<M: Machine>(
  follower: Follower<M>,
) -> (Follower<M>, Change<M.Id, M.Item, M.Failure>) {
  proved require follower.keeps_the_rules()
  claim succeeds and result.0.answers_as(follower) and is_quiet<M>(result.1)

  Follower.resume(follower.checkpoint())
}
