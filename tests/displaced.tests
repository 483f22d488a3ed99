import ./typist { entry, following }

test "only the items that the new branch lacks are handed back, oldest first" {
  var follower =
    following([entry("a", "root", "zp"), entry("b", "a", "qrs"), entry("c", "b", "ta")])
  change = follower.add(entry("d", "a", "urt", 5))
  expect change.displaced == "qsa".char_list() and change.adopted == ['u']
}

test "an item that's repeated is counted each time" {
  var follower = following([entry("a", "root", "pqppr")])
  change = follower.add(entry("b", "root", "rprr", 2))
  expect change.displaced == "qpp".char_list() and change.adopted == "rr".char_list()
}

test "displaced items are adopted again when their branch retakes the lead" {
  var follower = following([entry("a", "root", "p"), entry("b", "root", "q", 2)])
  change = follower.add(entry("c", "a", "", 2))
  expect change.displaced == ['q'] and change.adopted == ['p']
}

test "a branch that was only tried neither displaces items nor accounts for them" {
  var follower = following([
    entry("old", "root", "pq", 2),
    entry("tried", "fork", "pz"),
    entry("bad", "tried", "!", 9),
    entry("good", "fork", "q", 3),
  ])

  change = follower.add(entry("fork", "root", "f"))
  expect change.applied == ["fork", "good"]
  expect change.displaced == ['p'] and change.adopted == ['f']
}
