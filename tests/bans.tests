import forkchoice { Checkpoint, Follower, OldId, Rejection }
import json { Json }
import ./hall { Hall, Report, Taken, entry, following }

data Saved is Json { checkpoint: Checkpoint<Hall> }

test "a ban outlasts its descendants, and isn't counted among the ids that are kept" {
  var follower = following([])
  _ = follower.rule_out("bad")
  children = List.filled_by(1000, n => "c{n + 1}")
  for child in children { _ = follower.add(entry(child, "bad")) }
  follower.forget_old_ids(keep: 1000)
  expect follower.status("bad") == :ruled_out
  expect children.all(child => follower.status(child) == :ruled_out)
  expect follower.add(entry("bad", "start", [1])) == Report {} and follower.tip() == "start"

  follower.forget_old_ids(keep: 0)
  expect follower.status("bad") == :ruled_out and follower.status("c1") == :unknown
  expect follower.add(entry("c1", "bad")) == Report { ruled_out: ["c1"] }
}

test "a ban outlasts the entries that become final after it" {
  var follower = following([])
  _ = follower.rule_out("bad")
  for n in 1..=1001 {
    _ = follower.add(entry("a{n}", follower.tip()))
    _ = follower.finalize("a{n}")
  }

  follower.forget_old_ids(keep: 1000)
  expect follower.add(entry("bad", "a1001", [1])) == Report {} and follower.tip() == "a1001"
}

test "a ban is saved, and lasts until it's removed from a checkpoint" {
  var original =
    following([entry("a1", "start", [1]), entry("a2", "a1", [2]), entry("a3", "a2", [3])])
  _ = original.rule_out("a2")
  saved = original.checkpoint()
  expect saved.tip == "a1" and saved.entries == [entry("a1", "start", [1])]
  expect saved.old_ids == [OldId { id: "a3", status: :ruled_out }] and saved.bans == ["a2"]

  text = json.encode(Saved { checkpoint: saved })
  var (follower, change) = Follower.resume(json.decode<Saved>(text).checkpoint)
  expect change == Report {}
  follower.forget_old_ids(keep: 0)
  expect follower.status("a2") == :ruled_out and follower.status("a3") == :unknown
  expect follower.add(entry("a2", "a1", [2])) == Report {}

  var lifted = follower.checkpoint()
  lifted.bans.retain(id => id != "a2")
  follower = Follower.resume(lifted).0
  expect follower.add(entry("a2", "a1", [2])) == Report { applied: ["a2"], adopted: [2] }
}

test "text that was saved before there were bans resumes with none" {
  text = `{"checkpoint":{"last_final":"start","state":{"booked":[]},"score":0,"tip":"start",`
    + `"entries":[],"old_ids":[{"id":"x","status":"ruled_out"}]}}`
  var (follower, change) = Follower.resume(json.decode<Saved>(text).checkpoint)
  expect change == Report {} and follower.status("x") == :ruled_out
  follower.forget_old_ids(keep: 0)
  expect follower.status("x") == :unknown
}

test "under new rules, forgetting lets in an entry that failed, but not one that's banned" {
  var original = Follower.new(Hall { booked: Set.of([7]) }, "start", 0)
  for id in ["a1", "b1"] {
    expect original.add(entry(id, "start", [7]))
      == Report { rejected: [Rejection { id, reason: Taken { seat: 7 } }], ruled_out: [id] }
  }

  expect original.rule_out("b1") == Report {}
  var saved = original.checkpoint()
  saved.state.booked.swap_remove(7)
  var (follower, _) = Follower.resume(saved)
  expect follower.add(entry("a1", "start", [7])) == Report {}

  follower.forget_old_ids(keep: 0)
  expect follower.add(entry("b1", "start", [7])) == Report {}
  expect follower.add(entry("a1", "start", [7])) == Report { applied: ["a1"], adopted: [7] }
}

test "bans are saved in the order in which they were first made, and aren't old ids" {
  var follower = following([entry("a1", "start", [1, 1])])
  expect follower.rule_out("z") == Report { ruled_out: ["z"] }
  expect follower.rule_out("a1") == Report {}
  expect follower.rule_out("z") == Report {}
  saved = follower.checkpoint()
  expect saved.bans == ["z", "a1"] and saved.old_ids.is_empty()
}

test "an old id that's banned no longer counts among those that are kept" {
  var follower = following([
    entry("p", "start", [1, 1]),
    entry("q", "start", [2, 2]),
    entry("r", "start", [3, 3]),
  ])
  _ = follower.rule_out("q")
  follower.forget_old_ids(keep: 2)
  saved = follower.checkpoint()
  expect saved.old_ids.map(one => one.id) == ["p", "r"] and saved.bans == ["q"]

  follower.forget_old_ids(keep: 1)
  expect follower.status("p") == :unknown
  expect follower.status("q") == :ruled_out and follower.status("r") == :ruled_out
}

fn saved_with_another_ban(id: Str) -> Checkpoint<Hall> {
  var follower = following([entry("a1", "start", [1]), entry("w", "x")])
  _ = follower.rule_out("z")
  var saved = follower.checkpoint()
  saved.bans.push(id)
  saved
}

test "a checkpoint is refused if it bans an id that it already has" {
  expect Follower.resume(saved_with_another_ban("z")) fails :repeated_id("z")
  expect Follower.resume(saved_with_another_ban("a1")) fails :repeated_id("a1")
  expect Follower.resume(saved_with_another_ban("start")) fails :repeated_id("start")
}

test "a checkpoint is refused if it bans an entry's parent" {
  expect Follower.resume(saved_with_another_ban("x")) fails :old_parent("w")
}

test "a ban that's added to a checkpoint lasts like any other" {
  var (follower, change) = Follower.resume(saved_with_another_ban("y"))
  expect change == Report {}
  follower.forget_old_ids(keep: 0)
  expect follower.status("y") == :ruled_out
}

test "once a ban is lifted, its descendants stay ruled out until they're forgotten" {
  (a1, a2) = (entry("a1", "start", [1]), entry("a2", "a1", [2]))
  var original = following([a1, a2])
  _ = original.rule_out("a1")
  var (follower, _) = Follower.resume(Checkpoint { ..original.checkpoint(), bans: [] })
  expect follower.add(a1) == Report { applied: ["a1"], adopted: [1] }
  expect follower.add(a2) == Report {} and follower.status("a2") == :ruled_out

  follower.forget_old_ids(keep: 0)
  expect follower.add(a2) == Report { applied: ["a2"], adopted: [2] }
}

test "a discarded id isn't banned, and so can be forgotten" {
  var follower = following([entry("a1", "start", [1]), entry("b1", "start", [2])])
  expect follower.finalize("a1").discarded == ["b1"]
  expect follower.rule_out("b1") == Report {} and follower.checkpoint().bans.is_empty()

  follower.forget_old_ids(keep: 0)
  expect follower.status("b1") == :unknown
  expect follower.add(entry("b1", "start", [2])) == Report {}
  expect follower.status("b1") == :waiting and follower.missing() == ["start"]
}

test "a banned entry that arrives under a discarded parent is still ruled out" {
  var follower = following([entry("a1", "start", [1]), entry("b1", "start", [2])])
  _ = follower.rule_out("b2")
  expect follower.finalize("a1") == Report { finalized: ["a1"], discarded: ["b1"] }
  expect follower.add(entry("b2", "b1")) == Report {} and follower.status("b2") == :ruled_out
  expect follower.add(entry("b3", "b2")) == Report { ruled_out: ["b3"] }
  expect follower.add(entry("c2", "b1")) == Report { discarded: ["c2"] }
}
