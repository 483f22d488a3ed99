// A body that holds a NaN isn't `==` to anything, even itself.

import forkchoice { Change, Conflict, Entry, Follower, Machine }

data Gauge { readings: List<F64> = [] }
data OffScale {}

Gauge is Machine {
  Id = Int

  fn score(parent: Int, _readings: List<F64>) -> Int { parent + 1 }
  fn items(readings: List<F64>) -> List<u64> { readings.map(reading => reading.bits()) }

  fn apply(edit self, readings: List<F64>, edit journal: List<Size>) fails OffScale {
    if readings.any(reading => reading < 0.0) { fail OffScale {} }
    journal.push(@readings.size)
    @readings.extend(readings)
  }

  fn undo(edit self, take size: Size) { @readings.truncate(size) }
}

const nan = 0.0 / 0.0

fn entry(id: Int, parent: Int, readings: [F64]) -> Entry<Int, List<F64>> {
  Entry { id, parent, body: readings }
}

test "an entry that holds a NaN can be added again" {
  var follower = Follower.new(Gauge {}, 0, 0)
  _ = follower.add(entry(1, 0, [20.5, nan]))
  expect follower.add(entry(1, 0, [20.5, nan])) == Change {}
}

test "a NaN doesn't hide another parent, or a body that has none" {
  with_nan = entry(1, 0, [nan])
  other = each(entry(1, 2, [nan]), entry(1, 0, [20.5]))
  (first, second) = each((with_nan, other), (other, with_nan))
  var follower = Follower.new(Gauge {}, 0, 0)
  _ = follower.add(first)
  expect follower.add(second) fails Conflict { id: 1 }
}
