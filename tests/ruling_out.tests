import forkchoice { AlreadyFinal, Follower, Rejection }
import ./hall { Report, Taken, entry, following, one_of_each }

test "an applied entry is unwound with all that follow it, and the best branch is chosen" {
  var follower = following([
    entry("a1", "start", [1]),
    entry("a2", "a1", [2, 7]),
    entry("a3", "a2", [3]),
    entry("b1", "start", [1, 4]),
    entry("b2", "b1", [3]),
  ])
  expect follower.rule_out("a2") == Report {
    ruled_out: ["a2", "a3"],
    unwound: ["a3", "a2", "a1"],
    applied: ["b1", "b2"],
    displaced: [2, 7],
    adopted: [4],
  }

  expect follower.state().seats() == [1, 3, 4] and follower.status("a1") == :rival
  expect follower.add(entry("a2", "a1", [2, 7])) == Report {}
  expect follower.add(entry("a4", "a3")) == Report { ruled_out: ["a4"] }
}

test "an applied entry's own items are displaced, and it can't be read afterward" {
  var follower = following([entry("a1", "start", [1]), entry("a2", "a1", [2])])
  expect follower.rule_out("a1")
    == Report { ruled_out: ["a1", "a2"], unwound: ["a2", "a1"], displaced: [1, 2] }
  expect follower.entry("a1") is none
}

test "what's left of the chosen branch keeps a tie" {
  var follower =
    following([entry("b1", "start", [1]), entry("a1", "start", [2]), entry("a2", "a1", [3])])
  expect follower.rule_out("a2") == Report { ruled_out: ["a2"], unwound: ["a2"], displaced: [3] }
  expect follower.tip() == "a1"
  expect follower.rule_out("a1")
    == Report { ruled_out: ["a1"], unwound: ["a1"], applied: ["b1"], displaced: [2], adopted: [1] }
  expect follower.rule_out("b1") == Report { ruled_out: ["b1"], unwound: ["b1"], displaced: [1] }
  expect follower.tip() == "start" and follower.score() == 0 and follower.state().seats().is_empty()
}

test "a rival is ruled out once, and a discarded entry stays discarded" {
  var follower = following([
    entry("a1", "start", [1]),
    entry("a2", "a1", [2]),
    entry("b1", "start", [3]),
    entry("b2", "b1", [4]),
    entry("c1", "start", [5]),
  ])
  expect follower.rule_out("b1") == Report { ruled_out: ["b1", "b2"] } and follower.tip() == "a2"
  expect follower.rule_out("b1") == Report {}
  expect follower.finalize("b2") fails :ruled_out

  _ = follower.finalize("a1")
  before = follower.checkpoint()
  expect follower.rule_out("c1") == Report {} and follower.status("c1") == :discarded

  // Nor does banning an id again change anything.
  expect follower.rule_out("b1") == Report {} and follower.checkpoint() == before
}

test "only an entry that fails during the switch is rejected" {
  var follower = following([
    entry("a1", "start", [1]),
    entry("a2", "a1", [2]),
    entry("a3", "a2", [3]),
    entry("b1", "start", [4]),
    entry("b2", "b1", [4]),
    entry("c1", "start", [5]),
  ])
  expect follower.rule_out("a1") == Report {
    rejected: [Rejection { id: "b2", reason: Taken { seat: 4 } }],
    ruled_out: ["a1", "a2", "a3", "b2"],
    unwound: ["a3", "a2", "a1"],
    applied: ["b1"],
    displaced: [1, 2, 3],
    adopted: [4],
  }
}

test "an entry can be ruled out while it waits, or before it arrives" {
  var follower = following([entry("w", "x"), entry("v", "w"), entry("y", "z")])
  expect follower.rule_out("w") == Report { ruled_out: ["w", "v"] }
  expect follower.waiting_count() == 1 and follower.missing() == ["z"]
  expect follower.rule_out("z") == Report { ruled_out: ["z", "y"] }
  expect follower.waiting_count() == 0 and follower.missing().is_empty()
  expect follower.add(entry("z", "start", [1])) == Report {}
  expect follower.add(entry("x", "start", [2])) == Report { applied: ["x"], adopted: [2] }
}

test "an id that no entry has named is remembered too" {
  var follower = following([])
  expect follower.rule_out("z") == Report { ruled_out: ["z"] }
  expect follower.add(entry("y", "z")) == Report { ruled_out: ["y"] }
}

test "a final entry can't be ruled out" {
  var follower = one_of_each()
  id = each("start", "a1")
  _ = follower.rule_out(id) catch refusal {
    expect refusal == AlreadyFinal<Text> { id }
      and "{refusal}" == "the entry to be ruled out is final"
    expect follower.checkpoint() == one_of_each().checkpoint()
    return
  }

  panic("{id} was ruled out")
}

test "a final id that's been forgotten is taken for one that hasn't arrived" {
  var follower = one_of_each()
  follower.forget_old_ids(keep: 0)
  expect follower.rule_out("start") == Report { ruled_out: ["start"] }
  expect follower.last_final() == "a1" and follower.state().seats() == [1, 2, 3]
  expect Follower.resume(follower.checkpoint()).1 == Report {}
}
