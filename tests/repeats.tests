// An id that's added again, with the same entry or with a different one.

import forkchoice { Change, Conflict, Entry, Follower, Machine }
import ./typist { Report, entry, following }

test "adding an entry again changes nothing" {
  entries = [entry("a", "root", "a"), entry("b", "root", "b"), entry("c", "a", "!")]
  var follower = following(entries)
  for again in entries { expect follower.add(again) == Report {} }
  expect follower.state().typed == "a"
}

test "a different entry under a held id is refused" {
  var follower = following([entry("a", "root", "a"), entry("b", "a", "b")])
  other = each(entry("b", "root", "b"), entry("b", "a", "other"))
  expect follower.add(other) fails Conflict { id: "b" }
  expect follower.entry("b") == entry("b", "a", "b") and follower.state().typed == "ab"
}

test "a waiting entry keeps its id" {
  var follower = following([entry("b", "a", "b")])
  expect follower.add(entry("b", "root", "b")) fails Conflict { id: "b" }
  expect follower.add(entry("b", "a", "b")) == Report {}
}

test "a conflict says what's wrong" {
  expect "{Conflict { id: 1 }}" == "a different entry with this id is already held"
}

// A machine whose bodies can hold a NaN. Such a body isn't `==` to anything, even itself.
data Gauge { readings: List<F64> = [] }
data OffScale {}

Gauge is Machine {
  Id = Int

  fn score(parent: Int, _readings: List<F64>) -> Int { parent + 1 }
  fn items(readings: List<F64>) -> List<u64> { readings.map(reading => reading.bits()) }

  fn apply(edit self, readings: List<F64>, edit journal: List<Size>) fails OffScale {
    if readings.any(reading => reading < 0.0) { fail OffScale {} }
    journal.push(@readings.size)
    @readings.extend(readings)
  }

  fn undo(edit self, take size: Size) { @readings.truncate(size) }
}

const nan = 0.0 / 0.0

fn sample(id: Int, parent: Int, readings: [F64]) -> Entry<Int, List<F64>> {
  Entry { id, parent, body: readings }
}

test "an entry that holds a NaN can be added again" {
  var follower = Follower.new(Gauge {}, 0, 0)
  _ = follower.add(sample(1, 0, [20.5, nan]))
  expect follower.add(sample(1, 0, [20.5, nan])) == Change {}
}

test "a NaN doesn't hide another parent, or a body that has none" {
  with_nan = sample(1, 0, [nan])
  other = each(sample(1, 2, [nan]), sample(1, 0, [20.5]))
  (first, second) = each((with_nan, other), (other, with_nan))
  var follower = Follower.new(Gauge {}, 0, 0)
  _ = follower.add(first)
  expect follower.add(second) fails Conflict { id: 1 }
}
