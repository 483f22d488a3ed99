// Runs large logs of awkward shapes. Each is checked for its result, and for how many entries it
// applied. One that took quadratic time would not finish.

import forkchoice { Change, Entry, Follower, Machine }
import tasks

const count = 200_000

data Deposit { amount: Int, weight: Int }
data Negative {}

// `applies` isn't undone, so that it can count the work. The ballast makes the state too large to
// copy for each entry.
data Total { sum: Int = 0, applies: Int = 0, ballast: List<u8> = [] }

Total is Machine {
  Id = Int

  fn score(parent: Int, deposit: Deposit) -> Int { parent + deposit.weight }
  fn items(deposit: Deposit) -> List<Int> { [deposit.amount] }

  fn apply(edit self, deposit: Deposit, edit journal: List<Int>) fails Negative {
    @applies += 1
    if deposit.amount < 0 { fail Negative {} }
    @sum += deposit.amount
    journal.push(deposit.amount)
  }

  fn undo(edit self, take amount: Int) { @sum -= amount }
}

fn entry(id: Int, parent: Int, amount: Int = 1, weight: Int = 1) -> Entry<Int, Deposit> {
  Entry { id, parent, body: Deposit { amount, weight } }
}

// Gives a new follower one shape of log, and checks its final sum and how many entries it applied.
fn run<E>(shape: Str, sum: Int, applies: Int, feed: fn(edit Follower<Total>) fails E) fails E {
  start = Clock.monotonic()
  var follower = Follower.new(Total { ballast: List.filled(20_000_000, u8(1)) }, 0, 0)
  feed(edit follower)
  total = follower.state()
  if total.sum != sum or total.applies != applies {
    panic("{shape} ended with {total.sum}, after {total.applies} applies")
  }

  Console.print("{shape}: {Clock.monotonic() - start}")
}

// Adds a chain from the root, whose ids go from 1 to `count`.
fn add_chain(edit follower: Follower<Total>) {
  for id in 1..=count { _ = follower.add(entry(id, id - 1)) }
}

fn add_chain_backward(edit follower: Follower<Total>) {
  for id in reverse 1..count + 1 {
    _ = follower.add(entry(id, id - 1))
    if follower.missing().size > 1 { panic("only one parent is ever missing") }
  }
}

// Adds another chain from the root, whose ids go down from -1, and whose entries each deposit 2.
fn add_rival_chain(edit follower: Follower<Total>, length: Size = count) {
  for id in 1..=length { _ = follower.add(entry(-id, 1 - id, amount: 2)) }
}

fn check_chains() {
  run("a chain that's made final as it grows", sum: count, applies: count, (edit follower) => {
    for id in 1..=count {
      _ = follower.add(entry(id, id - 1))
      _ = follower.finalize(max(id - 100, follower.last_final()))
      follower.forget_old_ids(keep: 1000)
    }
  })

  run("a chain that arrives backward", sum: count, applies: count, add_chain_backward)

  run("a chain whose first entry fails", sum: 0, applies: 1, (edit follower) => {
    for id in 2..=count { _ = follower.add(entry(id, id - 1)) }
    change = follower.add(entry(1, 0, amount: -1))
    if change.ruled_out.size != count { panic("each descendant is ruled out") }
  })
}

fn check_switches() {
  run("a switch of the whole log", sum: 2 * count, applies: 2 * count, (edit follower) => {
    add_chain(edit follower)
    add_rival_chain(edit follower, length: count - 1)
    change = follower.add(entry(-count, 1 - count, amount: 2, weight: 2))
    if change.displaced.size != count { panic("each item is displaced") }
    if follower.finalize(-count).discarded.size != count { panic("each rival is discarded") }
  })

  run("siblings that each take the lead", sum: 1, applies: count, (edit follower) => {
    for id in 1..=count { _ = follower.add(entry(id, 0, weight: id)) }
    _ = follower.finalize(count)
  })

  // The chain under them is applied once, and not once for each.
  run("siblings that all fail in one switch", sum: count, applies: 2 * count, (edit follower) => {
    for id in 1..=count { _ = follower.add(entry(-id, count, amount: -1)) }
    add_chain_backward(edit follower)
  })
}

// Replaces a follower with one that's resumed from its checkpoint, and has counted only those
// applies.
fn restart(edit follower: Follower<Total>) {
  var saved = follower.checkpoint()
  saved.state.applies = 0
  (resumed, change) = Follower.resume(saved)
  if change != Change {} or resumed.tip() != follower.tip() { panic("a restart changes nothing") }
  follower = resumed
}

fn check_restarts() {
  run("a restart with two chains that tie", sum: count, applies: count, (edit follower) => {
    add_chain_backward(edit follower)
    add_rival_chain(edit follower)
    restart(edit follower)
    if follower.tip() != count { panic("the first chain keeps the tie") }
  })

  run("a restart with siblings, old ids and a cycle", sum: 1, applies: 1, (edit follower) => {
    for id in 1..=count {
      _ = follower.add(entry(id, 0, weight: id))
      _ = follower.add(entry(-id, 0, amount: -1, weight: 2 * count))
      _ = follower.add(entry(count + id, count + id % count + 1))
    }

    restart(edit follower)
    if follower.waiting_count() != count { panic("the cycle still waits") }
  })

  run("a saved chain whose first entry now fails", sum: 0, applies: count + 1, (edit follower) => {
    add_chain(edit follower)
    var saved = follower.checkpoint()
    saved.entries[0].body.amount = -1
    (resumed, change) = Follower.resume(saved)
    if change.displaced.size != count { panic("each item is displaced") }
    follower = resumed
  })
}

fn check_ruling_out() {
  run("a chain that's ruled out newest first", sum: 0, applies: count, (edit follower) => {
    add_chain(edit follower)
    for id in reverse 1..count + 1 {
      expected = Change<Int, Int, Negative> { ruled_out: [id], unwound: [id], displaced: [1] }
      if follower.rule_out(id) != expected { panic("just that entry is ruled out and unwound") }
    }

    if follower.tip() != 0 { panic("only the root is left") }
  })

  run("a chain that's ruled out at once", sum: 2 * count, applies: 2 * count, (edit follower) => {
    add_chain(edit follower)
    add_rival_chain(edit follower)
    change = follower.rule_out(1)
    if change.ruled_out.size != count or change.applied.size != count {
      panic("the rival takes over")
    }
  })

  // The chain under them stays applied.
  run("siblings ruled out as each leads", sum: count, applies: 2 * count, (edit follower) => {
    add_chain(edit follower)
    for id in 1..=count { _ = follower.add(entry(-id, count)) }
    for id in 1..=count { _ = follower.rule_out(-id) }
  })

  // These are rivals, waiting entries and missing parents.
  run("ids ruled out beside the chosen branch", sum: count, applies: count, (edit follower) => {
    for id in 1..=count {
      _ = follower.add(entry(id, id - 1))
      _ = follower.add(entry(count + id, 0))
      _ = follower.add(entry(2 * count + id, -id))
      _ = follower.add(entry(3 * count + id, -count - 1))
    }

    for id in 1..=count {
      for bad in [count + id, -id, 3 * count + id] { _ = follower.rule_out(bad) }
    }

    if follower.waiting_count() != 0 or not follower.missing().is_empty() { panic("nothing waits") }
  })
}

fn check_bans() {
  run("bans with forgetting, and then a chain", sum: count, applies: count, (edit follower) => {
    for id in 1..=count {
      _ = follower.rule_out(-id)
      follower.forget_old_ids(keep: 0)
    }

    for id in 1..=count {
      _ = follower.add(entry(id, id - 1))
      _ = follower.finalize(id)
      _ = follower.drop_waiting(_ => true)
      follower.forget_old_ids(keep: 0)
      if follower.status(-id) != :ruled_out { panic("each ban lasts") }
    }
  })

  run("failed entries that are banned newest first", sum: 0, applies: count, (edit follower) => {
    for id in 1..=count { _ = follower.add(entry(id, 0, amount: -1)) }
    for id in reverse 1..count + 1 {
      _ = follower.rule_out(id)
      follower.forget_old_ids(keep: id - 1)
      if follower.status(1) != :ruled_out { panic("bans aren't counted") }
    }
  })
}

fn lift_bans(edit follower: Follower<Total>) {
  var saved = follower.checkpoint()
  saved.bans.clear()
  follower = Follower.resume(saved).0
}

// Follows a log for a long time, tidying up as README.md advises, and returns the sum at the end.
// Each round takes every way in and out of the follower, so if any of them left a few bytes behind,
// this would run out of memory. The winning entries' ids are the multiples of 100.
//
// Bans pile up until they're lifted. That takes a restart, which could hide a leak, so there's also
// a run that makes none.
fn follow_tidily(makes_bans: Bool) -> Int {
  var follower = Follower.new(Total {}, 0, 0)
  for round in 1..=count {
    id = 100 * round
    parent = id - 100
    arrivals = [
      entry(id + 2, id + 1),  // This waits, is applied, is unwound, and is discarded later.
      entry(id + 1, parent),
      entry(id, parent, weight: 5),
      entry(id + 4, id + 3),  // This is ruled out with its parent.
      entry(id + 3, id, amount: -1),
      entry(id + 5, id + 3),       // This is ruled out as it arrives.
      entry(id + 6, id - 700),     // This competes with a final entry.
      entry(id + 7, id - 90_000),  // Its parent has been forgotten.
      entry(id + 8, id + 9),       // These two are a cycle.
      entry(id + 9, id + 8),
      entry(id + 10, id),       // The caller rules out this one, which is applied,
      entry(id + 11, id + 12),  // and this one, which waits,
      entry(id + 13, id + 14),  // and this one's parent, which never comes.
    ]

    for one in arrivals { _ = follower.add(one) }
    if makes_bans {
      for bad in [id + 10, id + 11, id + 14] { _ = follower.rule_out(bad) }
      if round % 100 == 0 { lift_bans(edit follower) }
    }

    _ = follower.finalize(max(id - 500, 0))
    _ = follower.drop_waiting(one => one.id < id - 300)
    follower.forget_old_ids(keep: 100)
  }

  follower.state().sum
}

fn check_memory() {
  // Unless it's ruled out, the last round's `id + 10` stays applied.
  for (makes_bans, expected) in [(true, count), (false, count + 1)] {
    limits = tasks.Limits { memory: 512 << 10 }
    sum = tasks.isolated(limits: limits, () => follow_tidily(makes_bans))
    if sum != expected { panic("the tidy follower ended with {sum}") }
  }
}

fn main() {
  check_chains()
  check_switches()
  check_restarts()
  check_ruling_out()
  check_bans()
  check_memory()
}
