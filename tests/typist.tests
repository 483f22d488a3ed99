// A machine for tests, whose state shows exactly what was applied, and in which order.

import ../core/machine { Entry, Machine }

// Each character of the text is typed in turn.
pub data Line { text: Text }

pub data Typist { typed: Text = "" }
pub data Jammed { after: Text }

pub Typist is Machine {
  Id = Text

  // A "!" always jams, and a "?" jams if there's an "x" anywhere before it.
  fn apply(edit self, line: Line, edit journal: List<Char>) fails Jammed {
    for key in line.text.chars {
      if key == '!' or (key == '?' and @typed.has('x')) { fail Jammed { after: @typed } }
      @typed.push_char(key)
      journal.push(key)
    }
  }

  fn undo(edit self, take key: Char) {
    if @typed.pop() != key { panic("records were undone out of order") }
  }
}

pub fn entry(id: Str, parent: Str, text: Str) -> Entry<Text, Line> {
  Entry { id, parent, body: Line { text } }
}
