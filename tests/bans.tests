import ./hall { Report, entry, following }

test "a ban outlasts its descendants, and isn't counted among the ids that are kept" {
  var follower = following([])
  _ = follower.rule_out("bad")
  children = List.filled_by(1000, n => "c{n + 1}")
  for child in children { _ = follower.add(entry(child, "bad")) }
  follower.forget_old_ids(keep: 1000)
  expect follower.status("bad") == :ruled_out
  expect children.all(child => follower.status(child) == :ruled_out)
  expect follower.add(entry("bad", "start", [1])) == Report {} and follower.tip() == "start"

  follower.forget_old_ids(keep: 0)
  expect follower.status("bad") == :ruled_out and follower.status("c1") == :unknown
  expect follower.add(entry("c1", "bad")) == Report { ruled_out: ["c1"] }
}

test "a ban outlasts the entries that become final after it" {
  var follower = following([])
  _ = follower.rule_out("bad")
  for n in 1..=1001 {
    _ = follower.add(entry("a{n}", follower.tip()))
    _ = follower.finalize("a{n}")
  }

  follower.forget_old_ids(keep: 1000)
  expect follower.add(entry("bad", "a1001", [1])) == Report {} and follower.tip() == "a1001"
}
