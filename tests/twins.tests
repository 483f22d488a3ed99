// A follower that never stops, and one that's saved and resumed now and then, get the same calls.

import forkchoice { AlreadyFinal, Conflict, Entry, Follower }
import random
import ./typist { Line, Report, Typist, entry, following }

const call_count = 170
const window = 24

// Bans use up ids, so these come from a window that moves on as the calls go by.
fn random_id(edit rng: random.Rng, call: Int) -> Text { "{call / 10 + rng.below(window)}" }

type Twins { steady: Follower<Typist> = following([]), resumed: Follower<Typist> = following([]) }

fn Twins.restart(edit self) {
  (follower, change) = Follower.resume(@resumed.checkpoint())
  expect change == Report {}
  @resumed = follower
}

fn Twins.add(edit self, one: Entry<Text, Line>) {
  change = @steady.add(one) catch _ {
    expect @resumed.add(one) fails Conflict { .. }
    return
  }

  expect @resumed.add(one) == change
}

fn Twins.finalize(edit self, id: Text) {
  change = @steady.finalize(id) catch refusal {
    _ = @resumed.finalize(id) catch other {
      expect other == refusal
      return
    }

    panic("only the resumed follower made {id} final")
  }

  expect @resumed.finalize(id) == change
}

fn Twins.rule_out(edit self, id: Text) {
  change = @steady.rule_out(id) catch _ {
    expect @resumed.rule_out(id) fails AlreadyFinal { .. }
    return
  }

  expect @resumed.rule_out(id) == change
}

fn Twins.drop_waiting(edit self, id: Text) {
  expect @resumed.drop_waiting(one => one.id == id) == @steady.drop_waiting(one => one.id == id)
}

fn Twins.forget_old_ids(edit self, keep: Size) {
  @steady.forget_old_ids(keep)
  @resumed.forget_old_ids(keep)
}

fn Twins.check(self) {
  expect @resumed.checkpoint() == @steady.checkpoint()
  expect @resumed.state() == @steady.state() and @resumed.score() == @steady.score()
  expect @resumed.chosen() == @steady.chosen()
  expect @resumed.missing().sorted() == @steady.missing().sorted()
  expect @resumed.waiting_count() == @steady.waiting_count()
  for n in 0..call_count / 10 + window { expect @resumed.status("{n}") == @steady.status("{n}") }
}

test "a resumed follower answers every call as the saved one would have" (seed: u32) {
  set_time_limit(120s)
  texts = ["", "a", "ab", "x", "?", "a!"]
  var rng = random.new(seed), twins = Twins {}
  for call in 0..call_count {
    id = random_id(edit rng, call)
    match rng.below(18) {
      0 | 1 => twins.restart()
      2 | 3 => twins.finalize(id)
      4 | 5 => twins.drop_waiting(id)
      6 => twins.forget_old_ids(rng.below(6))
      7 => twins.rule_out(id)
      8 => twins.rule_out(twins.steady.tip())
      else => {
        // Many entries are siblings, since their order is the easiest thing to lose.
        parents = [twins.steady.tip(), twins.steady.last_final(), random_id(edit rng, call)]
        twins.add(entry(id, parents[rng.below(3)], texts[rng.below(texts.size)], rng.below(4) - 1))
      }
    }

    twins.check()
  }
}

test "a tie with the final entry is settled alike, though a checkpoint lacks when it arrived" {
  var twins = Twins {}
  twins.add(entry("early", "final", "e", 0))
  twins.add(entry("final", "root", "f"))
  twins.add(entry("dip", "final", "d", -1))
  twins.add(entry("peak", "dip", "p", 5))
  twins.finalize("final")
  twins.restart()

  // What's left of the chosen branch scores worse than "final" and "early", which tie.
  twins.rule_out("peak")
  twins.check()
  expect twins.steady.tip() == "final"
}
