import forkchoice { Entry, Follower, Machine, Rejection }
import ./typist { Jammed, Report, Typist, entry, following }

test "a follower starts at its root" {
  follower = Follower.new(Typist { typed: "saved" }, "snapshot", 40)
  expect follower.state().typed == "saved" and follower.tip() == "snapshot"
  expect follower.score() == 40 and follower.chosen().is_empty()
  expect follower.status("snapshot") == :final and follower.status("other") == :unknown
}

test "a better branch is applied from where it forks" {
  var follower = following([entry("a", "root", "a"), entry("b", "a", "b"), entry("c", "b", "c")])
  expect follower.add(entry("d", "a", "d")) == Report {}
  expect follower.add(entry("e", "d", "e", 2)) == Report {
    unwound: ["c", "b"],
    applied: ["d", "e"],
    displaced: ['b', 'c'],
    adopted: ['d', 'e'],
  }

  expect follower.state().typed == "ade" and follower.chosen() == ["a", "d", "e"]
  expect follower.score() == 4
  expect follower.status("d") == :chosen and follower.status("b") == :rival
}

test "a tie stays on the current branch, even if the other came first" {
  var follower = following([entry("a", "root", "a"), entry("b", "root", "b", 2)])
  expect follower.add(entry("c", "a", "c")) == Report {}
  expect follower.tip() == "b"
}

test "a child that doesn't raise the score is applied once a descendant does" (weight: i8) {
  var follower = following([entry("a", "root", "a"), entry("b", "a", "b", -Int(weight).abs())])
  expect follower.tip() == "a"
  expect follower.add(entry("c", "b", "c", 200)).applied == ["b", "c"]
}

test "a switch that fails goes back, and reports no move" {
  var follower =
    following([entry("a", "root", "a", 3), entry("b", "root", "b"), entry("c", "b", "c!")])
  expect follower.add(entry("d", "c", "d", 5)) == Report {
    rejected: [Rejection { id: "c", reason: Jammed { after: "bc" } }],
    ruled_out: ["c", "d"],
  }

  expect follower.state().typed == "a"
  expect follower.status("b") == :rival and follower.status("d") == :ruled_out
}

test "after a failure, a tie goes to the branch that was current before the switch" {
  var follower =
    following([entry("b", "root", "b"), entry("a", "root", "a", 2), entry("c", "b", "c")])
  expect follower.add(entry("d", "c", "!")).ruled_out == ["d"]
  expect follower.tip() == "a"
}

test "an entry is judged by the state of its own branch" {
  var follower = following([entry("a", "root", "x"), entry("b", "a", "?"), entry("c", "root", "y")])
  expect follower.status("b") == :ruled_out
  _ = follower.add(entry("d", "c", "?"))
  expect follower.state().typed == "y?"
}

test "a late descendant of a failed entry is ruled out without being tried" {
  var follower = following([entry("a", "root", "!")])
  expect follower.add(entry("b", "a", "b", 9)) == Report { ruled_out: ["b"] }
  expect follower.add(entry("c", "b", "c", 9)) == Report { ruled_out: ["c"] }
  expect follower.tip() == "root" and follower.entry("c") is none
}

// Its `undo` is wrong, as it doesn't restore `used`, so an entry fails the second time it's
// applied.
data OneUse { used: Set<Int> = Set() }
data UsedUp {}

OneUse is Machine {
  Id = Int

  fn score(parent: Int, _ticket: Int) -> Int { parent + 1 }
  fn items(ticket: Int) -> List<Int> { [ticket] }

  fn apply(edit self, ticket: Int, edit _journal: List<Int>) fails UsedUp {
    if @used.has(ticket) { fail UsedUp {} }
    @used.add(ticket)
  }

  fn undo(edit self, take _record: Int) {}
}

test "if the old branch fails on the way back, that's reported and its items are handed back" {
  var follower = Follower.new(OneUse {}, 0, 0)
  _ = follower.add(Entry { id: 1, parent: 0, body: 10 })
  _ = follower.add(Entry { id: 2, parent: 0, body: 20 })
  change = follower.add(Entry { id: 3, parent: 2, body: 20 })
  expect change.ruled_out == [3, 1, 2] and change.unwound == [1] and change.displaced == [10]
  expect follower.tip() == 0
}
