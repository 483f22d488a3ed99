// This file is only here for its proofs, and the package's users can't import it. Generic code is
// proved for the types that it's given, so this gives it a machine.

import ./core/machine { is_reversible }
import ./forkchoice { Change, Entry, Follower, Machine }

// A dial that each entry turns twice. The order of the turns matters, and either can fail.
pub data Dial { position: u8 }
pub data Turns { first: u8, second: u8, weight: Int }
pub data Stuck {}

pub Dial is Machine {
  Id = Int

  fn score(parent: Int, turns: Turns) -> Int { parent + turns.weight }
  fn items(turns: Turns) -> List<u8> { [turns.first, turns.second] }

  fn apply(edit self, turns: Turns, edit journal: List<u8>) fails Stuck {
    @turn(turns.first, edit journal)
    @turn(turns.second, edit journal)
  }

  fn undo(edit self, take position: u8) { @position = position }
}

fn Dial.turn(edit self, amount: u8, edit journal: List<u8>) {
  if amount == @position { fail Stuck {} }
  journal.push(@position)
  @position = @position / 2 +% amount
}

pub type Call = add(Entry<Int, Turns>) | finalize(Int) | drop_waiting(Int) | forget_old_ids(Size)

pub fn make_call(edit follower: Follower<Dial>, call: Call) {
  match call {
    :add(entry) => _ = follower.add(entry) catch _ { return }
    :finalize(id) => _ = follower.finalize(id) catch _ { return }
    :drop_waiting(id) => _ = follower.drop_waiting(entry => entry.id == id)
    :forget_old_ids(keep) => follower.forget_old_ids(keep)
  }
}

pub fn start(dial: Dial) -> Follower<Dial> { Follower.new(dial, 0, 0) }

// The claims about replaying only cover a machine whose `undo` is right, and this one's is.
pub proof fn dial_is_reversible() { claim is_reversible<Dial>() }
