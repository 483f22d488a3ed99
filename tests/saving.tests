import forkchoice { Checkpoint, Follower, OldId }
import ./hall { Hall, entry, following, one_of_each }

test "a checkpoint has the state at the final entry, and the follower keeps its own" {
  follower = one_of_each()
  expect follower.checkpoint() == Checkpoint<Hall> {
    last_final: "a1",
    state: Hall { booked: Set.of([1, 2]) },
    score: 1,
    tip: "a2",
    entries: [entry("a2", "a1", [3]), entry("w", "x", [9])],
    old_ids: [OldId { id: "start", status: :final }, OldId { id: "b1", status: :discarded }],
  }

  expect follower.state().seats() == [1, 2, 3]
}

test "the order of arrival is saved, even once an entry has been dropped" {
  var follower = following([
    entry("w", "x"),
    entry("a1", "start"),
    entry("a2", "a1"),
    entry("b1", "start"),
    entry("c2", "b1"),
    entry("b2", "b1"),
  ])
  _ = follower.drop_waiting(_ => true)
  saved = follower.checkpoint()
  expect saved.entries.map(one => one.id) == ["a1", "a2", "b1", "c2", "b2"]

  var (resumed, _) = Follower.resume(saved)
  _ = resumed.add(entry("d2", "b1"))
  _ = resumed.finalize("b1")
  expect resumed.tip() == "c2"
}
