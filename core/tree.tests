import ../tests/typist { Typist, entry }

test "a tree that's kept pruned holds nothing but its root" {
  var tree = Tree<Typist>.new("0", 0)
  for n in 1..=100 {
    _ = tree.add(entry("orphan {n}", "lost {n}", ""))
    for id in ["{n}", "rival {n}", "bad {n}"] { _ = tree.add(entry(id, "{n - 1}", "")) }
    _ = tree.rule_out("bad {n}")
    expect tree.advance_root("{n}") == ["rival {n}"]
  }

  _ = tree.drop_waiting(_ => true)
  tree.forget_closed(0)
  expect tree.entries.size() == 0 and tree.missing.is_empty()
  expect tree.closed == Closed.new() and tree.ranking.size() == 1
}
