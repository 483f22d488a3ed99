import forkchoice { Checkpoint, Follower, OldId, Rejection }
import json { Json }
import ./hall { Hall, Report, Taken, entry, following }

data Saved is Json { checkpoint: Checkpoint<Hall> }

test "a ban outlasts its descendants, and isn't counted among the ids that are kept" {
  var follower = following([])
  _ = follower.rule_out("bad")
  children = List.filled_by(1000, n => "c{n + 1}")
  for child in children { _ = follower.add(entry(child, "bad")) }
  follower.forget_old_ids(keep: 1000)
  expect follower.status("bad") == :ruled_out
  expect children.all(child => follower.status(child) == :ruled_out)
  expect follower.add(entry("bad", "start", [1])) == Report {} and follower.tip() == "start"

  follower.forget_old_ids(keep: 0)
  expect follower.status("bad") == :ruled_out and follower.status("c1") == :unknown
  expect follower.add(entry("c1", "bad")) == Report { ruled_out: ["c1"] }
}

test "a ban outlasts the entries that become final after it" {
  var follower = following([])
  _ = follower.rule_out("bad")
  for n in 1..=1001 {
    _ = follower.add(entry("a{n}", follower.tip()))
    _ = follower.finalize("a{n}")
  }

  follower.forget_old_ids(keep: 1000)
  expect follower.add(entry("bad", "a1001", [1])) == Report {} and follower.tip() == "a1001"
}

test "a ban is saved, and lasts until it's removed from a checkpoint" {
  var original =
    following([entry("a1", "start", [1]), entry("a2", "a1", [2]), entry("a3", "a2", [3])])
  _ = original.rule_out("a2")
  saved = original.checkpoint()
  expect saved.tip == "a1" and saved.entries == [entry("a1", "start", [1])]
  expect saved.old_ids == [OldId { id: "a3", status: :ruled_out }] and saved.bans == ["a2"]

  text = json.encode(Saved { checkpoint: saved })
  var (follower, change) = Follower.resume(json.decode<Saved>(text).checkpoint)
  expect change == Report {}
  follower.forget_old_ids(keep: 0)
  expect follower.status("a2") == :ruled_out and follower.status("a3") == :unknown
  expect follower.add(entry("a2", "a1", [2])) == Report {}

  var lifted = follower.checkpoint()
  lifted.bans.retain(id => id != "a2")
  follower = Follower.resume(lifted).0
  expect follower.add(entry("a2", "a1", [2])) == Report { applied: ["a2"], adopted: [2] }
}

test "text that was saved before there were bans resumes with none" {
  text = `{"checkpoint":{"last_final":"start","state":{"booked":[]},"score":0,"tip":"start",`
    + `"entries":[],"old_ids":[{"id":"x","status":"ruled_out"}]}}`
  var (follower, change) = Follower.resume(json.decode<Saved>(text).checkpoint)
  expect change == Report {} and follower.status("x") == :ruled_out
  follower.forget_old_ids(keep: 0)
  expect follower.status("x") == :unknown
}

test "under new rules, forgetting lets in an entry that failed, but not one that's banned" {
  var original = Follower.new(Hall { booked: Set.of([7]) }, "start", 0)
  for id in ["a1", "b1"] {
    expect original.add(entry(id, "start", [7]))
      == Report { rejected: [Rejection { id, reason: Taken { seat: 7 } }], ruled_out: [id] }
  }

  expect original.rule_out("b1") == Report {}
  var saved = original.checkpoint()
  saved.state.booked.swap_remove(7)
  var (follower, _) = Follower.resume(saved)
  expect follower.add(entry("a1", "start", [7])) == Report {}

  follower.forget_old_ids(keep: 0)
  expect follower.add(entry("b1", "start", [7])) == Report {}
  expect follower.add(entry("a1", "start", [7])) == Report { applied: ["a1"], adopted: [7] }
}
