import ../tests/typist { Typist, entry }

test "a tree that's kept pruned holds nothing but its root" {
  var tree = Tree<Typist>.new("0", 0)
  for n in 1..=100 {
    _ = tree.add(entry("orphan {n}", "lost {n}", ""))
    for id in ["{n}", "rival {n}", "bad {n}"] { _ = tree.add(entry(id, "{n - 1}", "")) }
    _ = tree.cut_off_rival("bad {n}")
    expect tree.advance_root("{n}") == ["rival {n}"]
  }

  _ = tree.drop_waiting(_ => true)
  tree.forget_old_ids(0)
  expect tree.entries.size() == 0 and tree.missing.is_empty()
  expect tree.remembered == Remembered.new() and tree.ranking.size() == 1
}

fn holding(links: [(Text, Text)]) -> Tree<Typist> {
  var tree = Tree<Typist>.new("root", 0)
  for (id, parent) in links { _ = tree.add(entry(id, parent, "")) }
  tree
}

test "an id's descendants are ruled out in the same order, whether or not it has arrived" {
  var tree = holding([("a", "top"), ("a2", "a"), ("b", "top"), ("b2", "b"), ("other", "lost")])
  if each(false, true) { _ = tree.add(entry("top", "gone", "")) }
  expect tree.cut_off_unranked("top") == ["top", "a", "b", "a2", "b2"]
  expect tree.old_ids().map(one => one.id) == ["top", "a", "b", "a2", "b2"]
  expect tree.missing_parents() == ["lost"] and tree.waiting_count() == 1
}

test "a parent is missing until the last entry that waits for it is ruled out" {
  var tree = holding([("a", "lost"), ("b", "lost")])
  expect tree.cut_off_unranked("a") == ["a"] and tree.missing_parents() == ["lost"]
  expect tree.cut_off_unranked("b") == ["b"] and tree.missing_parents().is_empty()
  expect tree.status("lost") == :unknown
}

test "a cycle is ruled out with any of its members, and not with what hangs from it" {
  var tree = holding([("self", "self"), ("a", "b"), ("b", "a"), ("tail", "a")])
  expect tree.cut_off_unranked("tail") == ["tail"]
  expect tree.cut_off_unranked("b") == ["b", "a"]
  expect tree.cut_off_unranked("self") == ["self"]
  expect tree.waiting_count() == 0 and tree.missing_parents().is_empty()
}
