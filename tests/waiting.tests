import ./typist { Report, entry, following }

test "entries wait for their ancestors, and then join in one change" {
  var follower = following([entry("d", "c", "d"), entry("b", "a", "b")])
  expect follower.status("d") == :waiting and follower.missing().sorted() == ["a", "c"]

  expect follower.add(entry("c", "b", "c")) == Report {}
  expect follower.missing() == ["a"] and follower.state().typed == ""

  expect follower.add(entry("a", "root", "a"))
    == Report { applied: ["a", "b", "c", "d"], adopted: ['a', 'b', 'c', 'd'] }
  expect follower.missing().is_empty() and follower.state().typed == "abcd"
}

test "when several branches fail in one switch, the best that remains is chosen" {
  var follower = following([
    entry("old", "root", "old", 2),
    entry("best", "fork", "!", 9),
    entry("ok", "fork", "ok", 3),
    entry("second", "ok", "!", 4),
    entry("worst", "fork", "!", 1),
  ])

  change = follower.add(entry("fork", "root", "f"))
  expect change.unwound == ["old"] and change.applied == ["fork", "ok"]
  expect change.rejected.map(rejection => rejection.id) == ["best", "second"]
  expect follower.state().typed == "fok" and follower.status("worst") == :rival
}

test "a tie between new branches goes to the tip that arrived first" {
  follower = following([
    entry("deep", "middle", "d"),
    entry("shallow", "a", "s", 2),
    entry("middle", "a", "m"),
    entry("a", "root", "a"),
  ])

  expect follower.tip() == "deep"
}

test "a child that ties with its parent is applied only if it arrived first" {
  parent = entry("a", "root", "a")
  child = entry("b", "a", "b", 0)
  expect following([parent, child]).tip() == "a" and following([child, parent]).tip() == "b"
}

test "entries that were waiting for a failed entry's child are ruled out with it" {
  var follower = following([entry("a", "root", "!"), entry("c", "b", "c"), entry("d", "c", "d")])
  expect follower.add(entry("b", "a", "b")) == Report { ruled_out: ["b", "c", "d"] }
  expect follower.missing().is_empty()
}

test "entries that name each other in a cycle just wait" {
  follower = following([entry("self", "self", "s"), entry("a", "b", "a"), entry("b", "a", "b")])
  expect ["self", "a", "b"].all(id => follower.status(id) == :waiting)
  expect follower.tip() == "root" and follower.missing().is_empty()
}
