import ./typist { Report, entry, following }

test "a waiting entry that's dropped is missing again if others name it" {
  var follower = following([entry("a", "root", "a"), entry("c", "b", "c"), entry("d", "c", "d")])
  expect follower.waiting_count() == 2
  expect follower.drop_waiting(one => one.id != "d") == [entry("c", "b", "c")]
  expect follower.missing() == ["c"] and follower.status("c") == :unknown
  expect follower.waiting_count() == 1 and follower.tip() == "a"

  _ = follower.add(entry("b", "a", "b"))
  expect follower.add(entry("c", "b", "c")).applied == ["c", "d"]
}

test "a cycle can be dropped" {
  var follower = following([entry("self", "self", "s"), entry("a", "b", "a"), entry("b", "a", "b")])
  expect follower.drop_waiting(_ => true).size == 3
  expect follower.waiting_count() == 0 and follower.missing().is_empty()
}

test "a final entry that's forgotten and comes again only waits" {
  var follower = following([entry("a", "root", "a"), entry("b", "a", "b"), entry("c", "b", "c")])
  _ = follower.finalize("c")
  follower.forget_old_ids(keep: 1)
  expect follower.status("a") == :unknown and follower.status("b") == :final

  expect follower.add(entry("a", "root", "a")) == Report {}
  expect follower.add(entry("rival", "a", "r", 1000)) == Report {}
  expect follower.status("rival") == :waiting and follower.state().typed == "abc"

  follower.forget_old_ids(keep: 0)
  expect follower.status("b") == :unknown and follower.status("c") == :final
}

test "a failed entry that's forgotten and comes again fails again" {
  var follower = following([entry("a", "root", "!")])
  follower.forget_old_ids(keep: 0)
  expect follower.add(entry("a", "root", "!")).rejected.size == 1
}

test "the ids that were dropped last are kept, whatever became of them" {
  var follower = following([entry("a", "root", "a"), entry("early", "a", "!")])
  _ = follower.finalize("a")
  for one in [entry("rival", "root", "r"), entry("b", "a", "b")] { _ = follower.add(one) }
  _ = follower.finalize("b")
  _ = follower.add(entry("late", "b", "!"))

  newest_first: List<Text> = ["late", "a", "rival", "root", "early"]
  keep = each(0..=6)
  follower.forget_old_ids(keep)
  expect newest_first.filter(id => follower.status(id) != :unknown)
    == newest_first.first_items(keep)
}

test "siblings that are dropped together are forgotten in order of arrival" {
  // They're either the rivals of the entry that's made final, or the children of one.
  parent = each("root", "rival")
  var follower = following([entry("gone", parent, "!", 0), entry("a", "root", "a", 5)])
  for id in ["x", "y", "z"] { _ = follower.add(entry(id, parent, "")) }
  if parent == "rival" { _ = follower.add(entry("rival", "root", "")) }
  expect follower.add(entry("lure", "gone", "", 9)).ruled_out == ["gone", "lure"]
  _ = follower.finalize("a")

  newest_first: List<Text> = ["z", "y", "x"]
  keep = each(0..=3)
  follower.forget_old_ids(keep)
  expect newest_first.filter(id => follower.status(id) != :unknown)
    == newest_first.first_items(keep)
}
