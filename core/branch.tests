import ../tests/typist { Jammed, Typist, entry }

test "unwinding takes back the latest entry, and no other" {
  var branch = Branch.new(Typist {}, "root")
  branch.apply(entry("a", "root", "one "))
  branch.apply(entry("b", "a", "two"))
  expect branch.state.typed == "one two" and branch.ids() == ["a", "b"]

  branch.unwind()
  expect branch.state.typed == "one " and branch.tip() == "a"
  branch.unwind()
  expect branch.state.typed == "" and branch.tip() == "root"
}

test "an entry that fails halfway leaves no trace" {
  var branch = Branch.new(Typist {}, "root")
  branch.apply(entry("a", "root", "one "))
  expect branch.apply(entry("b", "a", "tw!o")) fails Jammed { after: "one tw" }
  expect branch.state.typed == "one " and branch.ids() == ["a"]
}

test "the root's undo records are dropped as it advances" {
  var branch = Branch.new(Typist {}, "root")
  branch.apply(entry("a", "root", "one "))
  branch.apply(entry("b", "a", "two"))
  branch.advance_root()
  expect branch.root == "a" and not branch.has("root")
  expect branch.steps.map(step => step.journal) == ["two".char_list()]
}
