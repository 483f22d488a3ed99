import forkchoice { Checkpoint, Follower, Machine, OldId, Rejection }
import ./hall { Hall, Report, Taken, entry, following, one_of_each }

test "a follower resumes where it was saved" {
  saved = one_of_each().checkpoint()
  var (follower, change) = Follower.resume(saved)
  expect change == Report {} and follower.tip() == "a2" and follower.score() == 2
  expect follower.state().seats() == [1, 2, 3] and follower.missing() == ["x"]
  expect follower.checkpoint() == saved
  expect follower.add(entry("b2", "b1")) == Report { discarded: ["b2"] }
}

test "the saved branch keeps a tie with one that arrived first" {
  saved = following([
    entry("b2", "b1", [4]),
    entry("a1", "start", [1]),
    entry("a2", "a1", [2]),
    entry("b1", "start", [1]),
  ]).checkpoint()
  var (follower, change) = Follower.resume(saved)
  expect change == Report {} and follower.tip() == "a2"
  expect follower.add(entry("b3", "b2", [5])) == Report {
    unwound: ["a2", "a1"],
    applied: ["b1", "b2", "b3"],
    displaced: [2],
    adopted: [4, 5],
  }
}

fn with_failures_and_a_cycle() -> Checkpoint<Hall> {
  following([
    entry("a1", "start", [1]),
    entry("q", "a1", [1]),
    entry("p", "a1", [1]),
    entry("u", "v"),
    entry("v", "u"),
  ]).checkpoint()
}

test "a cycle still waits, and ids are forgotten in the same order" {
  var (follower, change) = Follower.resume(with_failures_and_a_cycle())
  expect change == Report {} and follower.missing().is_empty()
  expect follower.status("u") == :waiting and follower.status("v") == :waiting

  follower.forget_old_ids(keep: 1)
  expect follower.status("q") == :unknown and follower.status("p") == :ruled_out
  expect follower.add(entry("q2", "q")) == Report {} and follower.status("q2") == :waiting
  expect follower.add(entry("p2", "p")) == Report { ruled_out: ["p2"] }
}

test "a saved chosen entry that now fails is reported as unwound" {
  has_longer_rival = each(false, true)
  var original = following([
    entry("b1", "start", [1]),
    entry("a1", "start", [1]),
    entry("a2", "a1", [2, 7]),
    entry("a3", "a2", [3]),
  ])
  if has_longer_rival { _ = original.add(entry("b2", "b1", [3])) }
  var saved = original.checkpoint()
  saved.state.booked.add(7)

  (follower, change) = Follower.resume(saved)
  failure = Report {
    rejected: [Rejection { id: "a2", reason: Taken { seat: 7 } }],
    ruled_out: ["a2", "a3"],
  }

  if has_longer_rival {
    expect change
      == Report { ..failure, unwound: ["a3", "a2", "a1"], applied: ["b1", "b2"], displaced: [2, 7] }
    expect follower.tip() == "b2" and follower.state().seats() == [1, 3, 7]
  } else {
    expect change == Report { ..failure, unwound: ["a3", "a2"], displaced: [2, 7, 3] }
    expect follower.tip() == "a1" and follower.state().seats() == [1, 7]
  }
}

// A hall that scores one for each seat.
data BusyHall { hall: Hall }

BusyHall is Machine {
  Id = Text

  fn score(parent: Int, seats: List<Int>) -> Int { parent + seats.size }
  fn items(seats: List<Int>) -> List<Int> { seats }

  fn apply(edit self, seats: List<Int>, edit journal: List<Int>) fails Taken {
    @hall.apply(seats, edit journal)
  }

  fn undo(edit self, take seat: Int) { @hall.undo(seat) }
}

test "entries are scored afresh, by the new rules" {
  Checkpoint { last_final, state, score, tip, entries, old_ids, bans } = following([
    entry("a1", "start", [1]),
    entry("a2", "a1", [2]),
    entry("b1", "start", [2, 3, 4]),
  ]).checkpoint()
  saved = Checkpoint<BusyHall> {
    last_final,
    state: BusyHall { hall: state },
    score,
    tip,
    entries,
    old_ids,
    bans,
  }

  (follower, change) = Follower.resume(saved)
  expect change
    == Report { unwound: ["a2", "a1"], applied: ["b1"], displaced: [1], adopted: [3, 4] }
  expect follower.score() == 3
  expect follower.status("a1") == :rival and follower.status("a2") == :rival
}

test "a damaged checkpoint is refused for the first reason that holds" {
  repeats_an_id = each(false, true)
  has_old_parent = each(false, true)
  has_waiting_tip = each(false, true)
  var saved = one_of_each().checkpoint()
  if repeats_an_id { saved.old_ids.push(OldId { id: "w", status: :ruled_out }) }
  if has_old_parent { saved.entries.push(entry("b2", "b1")) }
  if has_waiting_tip { saved.tip = "w" }

  if repeats_an_id {
    expect Follower.resume(saved) fails :repeated_id("w")
  } else if has_old_parent {
    expect Follower.resume(saved) fails :old_parent("b2")
  } else if has_waiting_tip {
    expect Follower.resume(saved) fails :unconnected_tip("w")
  } else {
    expect Follower.resume(saved).1 == Report {}
  }
}

test "a tip that's in a cycle is refused" {
  saved = Checkpoint { ..with_failures_and_a_cycle(), tip: "u" }
  expect Follower.resume(saved) fails :unconnected_tip("u")
}

test "the hall resumes from any score" {
  score = each(Int.min_value(), Int.max_value())
  (follower, change) = Follower.resume(Checkpoint { ..one_of_each().checkpoint(), score })
  expect change == Report {} and follower.tip() == "a2"
}
