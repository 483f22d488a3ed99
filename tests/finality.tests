import forkchoice { Follower, NotFinal, Rejection }
import ./typist { Jammed, Report, Typist, entry, following }

// The chosen branch is a, b, c.
//
//   root - a - b - c
//     \   \
//      p   q - r
fn forked() -> Follower<Typist> {
  following([
    entry("a", "root", "a"),
    entry("b", "a", "b"),
    entry("c", "b", "c"),
    entry("p", "root", "p"),
    entry("q", "a", "q"),
    entry("r", "q", "r"),
  ])
}

test "a final entry takes its ancestors with it, and their rivals are discarded" {
  var follower = forked()
  expect follower.finalize("b") == Report { finalized: ["a", "b"], discarded: ["p", "q", "r"] }
  expect follower.last_final() == "b" and follower.chosen() == ["c"]
  expect follower.state().typed == "abc" and follower.score() == 3
  expect ["root", "a", "b"].all(id => follower.status(id) == :final and follower.entry(id) is none)
  expect follower.status("r") == :discarded and follower.entry("r") is none
}

test "branches after the final entry go on competing" {
  var follower = forked()
  _ = follower.finalize("a")
  expect follower.add(entry("s", "r", "s")).unwound == ["c", "b"]
  expect follower.state().typed == "aqrs"
}

test "no score can unwind a final entry" {
  var follower = forked()
  _ = follower.finalize("b")
  _ = follower.add(entry("later", "late", "l", 1000))
  late = entry("late", each("root", "a", "r"), "l", 1000)
  expect follower.add(late) == Report { discarded: ["late", "later"] }
  expect follower.state().typed == "abc" and follower.missing().is_empty()
}

test "declaring a rival final switches to the best branch through it" {
  var follower = forked()
  expect follower.finalize("q") == Report {
    unwound: ["c", "b"],
    applied: ["q", "r"],
    displaced: ['b', 'c'],
    adopted: ['q', 'r'],
    finalized: ["a", "q"],
    discarded: ["p", "b", "c"],
  }

  expect follower.state().typed == "aqr"
}

test "a final entry is chosen even if the score falls" {
  var follower = forked()
  _ = follower.add(entry("bad", "p", "!"))
  change = follower.finalize("p")
  expect change.displaced == "abc".char_list() and change.ruled_out == ["bad"]
  expect follower.tip() == "p" and follower.score() == 1 and follower.state().typed == "p"
}

test "an entry that fails isn't made final, and nor are its ancestors" {
  var follower = forked()
  _ = follower.add(entry("bad", "p", "b!"))
  _ = follower.add(entry("child", "bad", "c"))
  _ = follower.finalize("child") catch :failed(change) {
    expect change == Report {
      rejected: [Rejection { id: "bad", reason: Jammed { after: "pb" } }],
      ruled_out: ["bad", "child"],
    }

    change
  }

  expect follower.last_final() == "root" and follower.state().typed == "abc"
  expect follower.status("p") == :rival
  expect follower.finalize("child") fails :ruled_out
}

test "a declaration that fails doesn't leave the current branch for one that ties" {
  var follower =
    following([entry("a", "root", "a"), entry("b", "root", "b"), entry("bad", "b", "!", 0)])
  expect follower.finalize("bad") fails :failed(_)
  expect follower.tip() == "a"
}

test "an entry that can't be reached can't be made final" {
  var follower = forked()
  _ = follower.add(entry("orphan", "lost", "o"))
  _ = follower.finalize("b")
  expect follower.finalize("lost") fails :unknown
  expect follower.finalize("orphan") fails :waiting
  expect follower.finalize("q") fails :discarded
  expect follower.last_final() == "b" and follower.status("orphan") == :waiting
}

test "a final entry that's declared or added again changes nothing" {
  var follower = forked()
  _ = follower.finalize("b")
  id = each("root", "a", "b")
  expect follower.finalize(id) == Report {}
  expect follower.add(entry(id, "c", "again")) == Report {}
  expect follower.last_final() == "b" and follower.state().typed == "abc"
}

fn message(refusal: NotFinal<Text, Char, Jammed>) -> Text { "{refusal}" }

test message {
  :unknown           => "the entry to be made final hasn't arrived"
  :waiting           => "the entry to be made final is waiting for an ancestor"
  :ruled_out         => "the entry to be made final is ruled out"
  :failed(Report {}) => "the entry to be made final, or an ancestor, failed to apply"
  :discarded         => "the entry to be made final competes with one that already is"
}

fn refusal_to_finalize(edit follower: Follower<Typist>, id: Text) -> Text {
  _ = follower.finalize(id) catch refusal { return "{refusal}" }
  panic("{id} was made final")
}

test "a refusal only says that an entry failed to apply if it did so in that call" {
  var follower = following([entry("a1", "root", "a"), entry("a2", "a1", "a")])
  _ = follower.rule_out("a1")
  expect refusal_to_finalize(edit follower, each("a1", "a2"))
    == "the entry to be made final is ruled out"

  for one in [entry("b1", "root", "b"), entry("c1", "root", "c!")] { _ = follower.add(one) }
  expect refusal_to_finalize(edit follower, "c1")
    == "the entry to be made final, or an ancestor, failed to apply"
  expect refusal_to_finalize(edit follower, "c1") == "the entry to be made final is ruled out"
}
