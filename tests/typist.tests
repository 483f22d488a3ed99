// A machine for tests, whose state shows exactly what was applied, and in which order.

import forkchoice { Change, Entry, Follower, Machine }

// Each character of the text is typed in turn, and the weight is added to the branch's score.
pub data Line { text: Text, weight: Int }

pub data Typist { typed: Text = "" }
pub data Jammed { after: Text }
pub type Report = Change<Text, Char, Jammed>

pub Typist is Machine {
  Id = Text

  fn score(parent: Int, line: Line) -> Int { parent + line.weight }

  fn items(line: Line) -> List<Char> { line.text.char_list() }

  // A "!" always jams, and a "?" jams if there's an "x" anywhere before it.
  fn apply(edit self, line: Line, edit journal: List<Char>) fails Jammed {
    for key in line.text.chars {
      if key == '!' or (key == '?' and @typed.has('x')) { fail Jammed { after: @typed } }
      @typed.push_char(key)
      journal.push(key)
    }
  }

  fn undo(edit self, take key: Char) {
    if @typed.pop() != key { panic("records were undone out of order") }
  }
}

pub fn entry(id: Str, parent: Str, text: Str, weight: Int = 1) -> Entry<Text, Line> {
  Entry { id, parent, body: Line { text, weight } }
}

// Returns a follower that started from "root", and has been given these entries.
pub fn following(entries: [Entry<Text, Line>]) -> Follower<Typist> {
  var follower = Follower.new(Typist {}, "root", 0)
  for one in entries { _ = follower.add(one) }
  follower
}
