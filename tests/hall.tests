// The hall of README.md. Each entry books some seats, and the longest branch wins.

import forkchoice { Change, Entry, Follower, Machine }

pub data Hall { booked: Set<Int> = Set() }
pub data Taken { seat: Int }
pub type Report = Change<Text, Int, Taken>

pub Hall is Machine {
  Id = Text

  fn score(parent: Int, _seats: List<Int>) -> Int { parent.saturating_add(1) }
  fn items(seats: List<Int>) -> List<Int> { seats }

  fn apply(edit self, seats: List<Int>, edit journal: List<Int>) fails Taken {
    for seat in seats {
      if @booked.has(seat) { fail Taken { seat } }
      @booked.add(seat)
      journal.push(seat)
    }
  }

  fn undo(edit self, take seat: Int) { @booked.swap_remove(seat) }
}

pub fn Hall.seats(self) -> List<Int> { @booked.keys().sorted() }

pub fn entry(id: Str, parent: Str, seats: [Int] = []) -> Entry<Text, List<Int>> {
  Entry { id, parent, body: seats }
}

// Returns a follower that began empty at "start", and has been given these entries.
pub fn following(entries: [Entry<Text, List<Int>>]) -> Follower<Hall> {
  var follower = Follower.new(Hall {}, "start", 0)
  for one in entries { _ = follower.add(one) }
  follower
}

// Returns a follower that has a final, a chosen, a discarded and a waiting entry.
pub fn one_of_each() -> Follower<Hall> {
  var follower = following([
    entry("a1", "start", [1, 2]),
    entry("a2", "a1", [3]),
    entry("b1", "start", [4]),
    entry("w", "x", [9]),
  ])
  _ = follower.finalize("a1")
  follower
}
