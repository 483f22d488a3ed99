# forkchoice
A replicated log sometimes forks, and a program that follows it only learns later which side won. This Stet package keeps your program's state on the winning side.

You give a *follower* the log's *entries*, in any order. Each has an id, its parent's id and a body. The follower starts from one entry, the *root*, and any line of entries that leads on from there is a *branch*. You say how to score a branch, and how to apply an entry to your state and undo it. The follower applies the best branch that's *valid*, which means that none of its entries fails to apply. That's the *chosen* branch, and its last entry is the *tip*.

When another branch takes the lead, the follower *unwinds* the old one by undoing its entries, and applies the new one. It hands back the *items*, such as payments or bookings, that only the old branch had, so that you can submit them again. Once you know that an entry has won for good, you declare it *final*. It can then never be unwound, and the entries that compete with it are discarded.

## Following a log
1. Add the package with `stet add DIR local/forkchoice`, where DIR is this folder.
2. Make your state a `Machine`, by writing `score`, `items`, `apply` and `undo`.
3. Call `add` for each entry that arrives, and `finalize` when one has won. Each returns a `Change`, whose `displaced` lists the items to submit again.

This program books seats in a hall. The branch b1, b2 overtakes a1, so seat 1 loses its booking.

```stet
import local/forkchoice { Entry, Follower, Machine }

// The state. Each entry's body is a list of seats to book.
data Hall { booked: Set<Int> = Set() }
data Taken { seat: Int }

Hall is Machine {
  Id = Text

  // The longest branch wins. A damaged checkpoint can hold any score, so this mustn't overflow.
  fn score(parent: Int, _seats: List<Int>) -> Int { parent.saturating_add(1) }

  // What to submit again if the entry is unwound.
  fn items(seats: List<Int>) -> List<Int> { seats }

  // Record each change in the journal. If this fails partway, those changes are undone.
  fn apply(edit self, seats: List<Int>, edit journal: List<Int>) fails Taken {
    for seat in seats {
      if @booked.has(seat) { fail Taken { seat } }
      @booked.add(seat)
      journal.push(seat)
    }
  }

  fn undo(edit self, take seat: Int) { @booked.swap_remove(seat) }
}

fn main() {
  var follower = Follower.new(Hall {}, root: "start", score: 0)
  arrivals: List<Entry<Text, List<Int>>> = [
    Entry { id: "a1", parent: "start", body: [1, 2] },
    Entry { id: "b2", parent: "b1", body: [3] },  // This waits for b1.
    Entry { id: "b1", parent: "start", body: [2] },
  ]

  for entry in arrivals {
    change = follower.add(entry)
    for seat in change.displaced { Console.print("resubmit seat {seat}") }
  }

  // This can switch branches too, so it also has displaced items.
  change = follower.finalize("b1")
  for seat in change.displaced { Console.print("resubmit seat {seat}") }
  Console.print("at {follower.tip()}, with seats {follower.state().booked.keys().sorted()}")
}
```
```text
resubmit seat 1
at b2, with seats [2, 3]
```
demo/main.stet is a longer program, which follows a ledger.

### Your part
- **`undo` has to reverse a change exactly.** The package can't check that, and the state is only right if it does. That includes the order of a Map or a Set, in which a key that's removed and put back moves to the end.
- **An id has to stand for one entry,** as a hash does. A position in the log won't do, since competing entries share it.
- **`score` sees entries before `apply` has checked them,** so give a weight from outside a type that can't overflow the sum. It also gets a saved score unchecked. A score can be any ordered key, such as an Int or `(term, length)`.
- **Check what earns an entry its score,** such as its signature or its work, before you add it. Trying a branch unwinds the chosen one back to the fork, even if the branch then fails.
- **A machine can't use ports.** To keep a database in step, write it from each Change.

### Where an entry stands
`status(id)` gives one of these.

| Status | What it means |
|-|-|
| `chosen` | The entry is on the chosen branch, and isn't final yet. |
| `rival` | It's on another branch, which could still take the lead. |
| `waiting` | One of its ancestors hasn't arrived. |
| `final` | It can never be unwound. The root is final from the start. |
| `discarded` | It competes with a final entry. |
| `ruled_out` | It or an ancestor failed to apply, or you *banned* one of them by calling `rule_out`. |
| `unknown` | It hasn't been added, or you've had the follower drop or forget it. |

The follower *holds* the entries that are chosen, rivals or waiting, and the first two kinds are *in the running*. Of the others it remembers only the ids. Apart from bans and the latest final entry, those are *old ids*, which you can have it forget. You can save all of this in a *checkpoint*, and resume from that after a restart.

## What's proved
These hold for any machine whose four functions return, and whose values equal themselves. Each call in forkchoice.stet has its exact claims.

- **No call panics or loops forever,** however entries are ordered or linked, and however damaged a checkpoint is. This doesn't cover running out of memory, adding more than 2^56 entries, or a panic in your own machine.
- **No entry is lost without a record.** Each is held as it came, or has a status that says what became of it, until you drop or forget it. A held entry is in the running just when its parent is, or is the latest final entry. `missing()` lists exactly the unknown parents.
- **The tip scores as well as any entry in the running,** and a tie never causes a switch.
- **A final entry is never unwound,** and every entry in the running descends from it. Only a `finalize` that succeeds makes entries final.
- **A ban lasts through every call and restart,** and keeps its id ruled out. Only `rule_out` makes one, for just the id that you gave.
- **An id stays ruled out until it's forgotten, and until then no descendant of it is in the running.** The exceptions are a final id that the follower doesn't know (see "Ruling out an entry"), and an entry that reuses a descendant's id under another parent.
- **A Change is the difference that its call made** to the chosen branch and its items, and has just the ids that became final, ruled out or discarded.
- **A dropped entry leaves only its id behind,** and `forget_old_ids` leaves no more old ids than you ask. This counts what's stored, and not bytes. `drop_waiting` removes just the waiting entries that match, but that's only proved for the `matches` functions in this folder.
- **A checkpoint has just its follower's parts.** `resume` never refuses one that's unaltered, and refuses others just for the reasons under "Saving and resuming". Otherwise its follower keeps all these rules.

The rest are proved only if your `undo` exactly reverses `apply`, and neither panics, for every state and body that your types allow.
- **The state is a replay** of the final entries and then the chosen ones, even after one fails partway. A checkpoint's state is a replay of just the final ones, and after `resume` the replay starts from there.
- **An entry is only ruled out if a replay of its branch fails, its parent is ruled out, or you banned it.**
- **No valid branch scores better than the chosen one.** That covers each branch from the latest final entry whose entries were held when the call began or were new in it, and aren't banned.
- **If your machine's rules are unchanged, a resumed follower has the same state and chosen branch,** and the same status, entry and score for every id.

## What's only tested
- The tests check the other ties: which of two new branches wins, that the final entry wins after `rule_out`, and that what's left of a saved branch that now fails keeps them.
- They check the order of a Change's items, of the ids that `rule_out` lists, and of a checkpoint's lists. So it's only tested that a resumed follower answers all later calls as it would have.
- They check which failures a Change lists, that it lists no id twice as ruled out or discarded, which old ids are forgotten, and `waiting_count()`.
- They check that an invalid entry is only ruled out when it's tried, that a cycle of waiting entries stays unless you rule out a member, and that an unchanged resume applies each chosen entry once and no other.
- They check time and memory, and that a program which uses the package can be released.

Besides examples, the tests compare random calls with a model that replays every branch, reuse ids, resume from made-up checkpoints, and compare a restarted follower with one that never stops. test/readme.sh runs the programs on this page.

# Reference
The examples use the hall above.

## Calls
| Call | What it does |
|-|-|
| `Follower.new(state, root, score)` | Starts from a root, such as the start of the log or a snapshot. |
| `add(entry)` | Takes in an entry, moves to the best valid branch, and returns a Change. A repeat changes nothing. It fails only with `Conflict`, if a different entry with that id is held, and then nothing changes. |
| `finalize(id)` | Makes an entry and its ancestors final, drops their undo records and rivals, and returns a Change. If the entry is off the chosen branch, it switches first. It fails with `NotFinal` if the entry is unknown, waiting, discarded, ruled out or invalid, and then nothing is discarded. Such a call changes nothing, unless it tried an entry that failed. |
| `rule_out(id)` | Bans an id, and returns a Change. See "Ruling out an entry". |
| `state()`, `tip()`, `score()` | Give the chosen branch's state, last entry and score. |
| `last_final()`, `chosen()` | Give the latest final entry, and the applied entries after it. |
| `status(id)`, `entry(id)` | Give an id's status, and its entry if that's held. |
| `missing()`, `waiting_count()` | Give the parents to fetch, and how many entries wait. |
| `drop_waiting(matches)` | Removes waiting entries, and returns them. It asks about them in no particular order, so have `matches` judge each entry by itself, and not keep a count. |
| `forget_old_ids(keep)` | Forgets all but the latest `keep` old ids. |
| `checkpoint()` | Returns a Checkpoint, and changes nothing. |
| `Follower.resume(checkpoint)` | Returns a follower and a Change, or fails with `BadCheckpoint`. |

In the signatures, `EntryOf<M>` is short for `Entry<M.Id, M.Body>`.

A branch can end at any entry. It takes the lead only with a strictly better score than the chosen one, even if it extends that one. Other ties go to the branch whose last entry arrived first. If `rule_out` or `resume` cuts the chosen branch short, what's left of it keeps ties. In those two calls, the latest final entry is next in line.

A Change is the net effect of one call, and leaves out branches that were only tried.

| Field | What it lists |
|-|-|
| `unwound`, `applied` | The ids that left the chosen branch, newest first, and that joined it, oldest first. |
| `displaced` | The items of the unwound entries that the applied ones lack, oldest first. Resubmit these, apart from those of an entry that you've ruled out (see below). An item that's repeated is counted each time. |
| `adopted` | The items of the applied entries that the unwound ones lack. Stop resubmitting these. |
| `rejected` | Each entry that failed to apply, with your own failure as its `reason`. |
| `ruled_out` | The ids of those entries, the id that you gave `rule_out`, and the descendants of any ruled-out id. |
| `finalized`, `discarded` | The ids that became final, and those dropped for competing with a final entry. |

## Ruling out an entry
If you learn from outside that an entry is bad, say because its signer's key was stolen, call `rule_out(id)`. The id and its descendants are ruled out as if the entry had failed, but none of them is listed as `rejected`. Only the id that you gave is banned. Its descendants are old ids, as are entries that failed.

| If the id is | Then |
|-|-|
| `chosen` | It's unwound with all that follow it, and the best valid branch is chosen. |
| `rival`, `waiting` | It's dropped. A parent that only it was waiting for is no longer missing. |
| `unknown` | It's listed and banned all the same, and is no longer missing. Entries that were waiting for it are dropped. |
| `ruled_out` | It's banned if it wasn't yet. Nothing else changes, and the Change is empty. |
| `discarded` | Nothing changes, and the Change is empty. It isn't banned. |
| `final` | Nothing changes, and the call fails with `AlreadyFinal`, which is its only failure. |

**A final id that's been forgotten, or is from before the root, counts as `unknown`.** It's listed as ruled out, but its entry stays in the state, and its descendants stay chosen.

### Leaving out its items
**If the bad entry was applied, `displaced` has its own items too.** Resubmitting them all would resubmit what the stolen key signed. Once it's ruled out the entry can't be read, so read it first, and leave its items out:

```stet
import local/forkchoice { Entry, Follower, Machine }

fn main() {
  var follower = Follower.new(Hall {}, root: "start", score: 0)
  _ = follower.add(Entry { id: "a1", parent: "start", body: [1] })
  _ = follower.add(Entry { id: "a2", parent: "a1", body: [2] })

  var bad_seats = Set<Int>()
  if follower.entry("a1") is some(bad) { bad_seats.extend(Hall.items(bad.body)) }

  change = follower.rule_out("a1")
  for seat in change.displaced {
    if not bad_seats.has(seat) { Console.print("resubmit seat {seat}") }
  }
}
```
```text
resubmit seat 2
```
That leaves out every item that equals one of the bad entry's. If several entries are bad, read them all before you rule out any, since an entry's descendants are dropped with it.

### Lifting a ban
To lift a ban, remove it from a checkpoint's `bans`, and resume. Then add the entry again. Its descendants stay ruled out until you forget them, or remove them from `old_ids`.

```stet
import local/forkchoice { Entry, Follower, Machine }

fn main() {
  var original = Follower.new(Hall {}, root: "start", score: 0)
  _ = original.rule_out("a1")
  original.forget_old_ids(keep: 0)

  var saved = original.checkpoint()
  for id in saved.bans { Console.print("{id} is banned") }
  saved.bans.retain(id => id != "a1")

  var (follower, _) = Follower.resume(saved)
  _ = follower.add(Entry { id: "a1", parent: "start", body: [1] })
  Console.print("at {follower.tip()}")
}
```
```text
a1 is banned
at a1
```

## Saving and resuming
A Checkpoint is plain data, which you can inspect and build. Storing it is up to you. To turn it into text and back, put it in a record of your own that has a format:

```stet
import json { Json }
import local/forkchoice { Checkpoint, Entry, Follower, Machine }

data Saved is Json { checkpoint: Checkpoint<Hall> }

fn main() {
  var original = Follower.new(Hall {}, root: "start", score: 0)
  _ = original.add(Entry { id: "a1", parent: "start", body: [1, 2] })
  _ = original.add(Entry { id: "a2", parent: "a1", body: [3] })
  _ = original.finalize("a1")
  text = json.encode(Saved { checkpoint: original.checkpoint() })
  Console.print(text)

  // After a restart. If the rules have changed, this can displace items too.
  var (follower, change) = Follower.resume(json.decode<Saved>(text).checkpoint)
  for seat in change.displaced { Console.print("resubmit seat {seat}") }
  _ = follower.add(Entry { id: "a3", parent: "a2", body: [4] })
  Console.print("at {follower.tip()}, with seats {follower.state().booked.keys().sorted()}")
}
```
```text
{"checkpoint":{"last_final":"a1","state":{"booked":[1,2]},"score":1,"tip":"a2","entries":[{"id":"a2","parent":"a1","body":[3]}],"old_ids":[{"id":"start","status":"final"}],"bans":[]}}
at a3, with seats [1, 2, 3, 4]
```

| Field | What it holds |
|-|-|
| `last_final`, `state`, `score` | The latest final entry's id, and the state and the score just after it. |
| `tip` | The id of the chosen branch's last entry. |
| `entries` | Every held entry, in order of arrival. |
| `old_ids` | The old ids, in the order in which they would be forgotten. Each is an `OldId { id, status }`, whose status is `final`, `ruled_out` or `discarded`. |
| `bans` | The ids that you've banned, oldest first. None of them is in `old_ids`. |

A checkpoint that was saved before the package had bans resumes with none, so rule those ids out again. If you store or copy a checkpoint field by field, include `bans`, since leaving it out lifts them all.

Under unchanged rules, the Change from `resume` is empty, and the follower answers every later call as the saved one would have. Only the order of `missing()` and of `drop_waiting` may differ.

A checkpoint is refused for the first of these that holds, before any of your code runs. Missing parents and cycles are otherwise no fault, and those entries wait.

| `BadCheckpoint` | What's wrong |
|-|-|
| `repeated_id(id)` | The id appears twice among `last_final`, `entries`, `old_ids` and `bans`. |
| `old_parent(id)` | That entry's parent is in `old_ids` or `bans`. |
| `unconnected_tip(id)` | The tip is neither the final entry, nor an entry whose ancestors lead back to it. |

### If your rules have changed
`resume` scores the entries afresh from the saved score, and first applies the saved chosen branch. An entry that now fails is rejected, and ruled out with its descendants. Then the best valid branch is chosen as usual. The Change is the difference from the saved chosen branch, so it lists an entry as unwound even if it couldn't be applied this time. If you keep a database in step, resume from a checkpoint of the branch that it last saw.

**An entry that your old rules rejected stays ruled out under new ones,** since the package can't tell that they changed. Adding it again gives an empty Change, and its descendants are ruled out as they arrive, so the follower won't rejoin its peers. If your new rules accept more, call `forget_old_ids(0)` after you resume, which keeps your bans. Then add that entry and its descendants again. The follower kept only their ids, so you may have to fetch them.

## Time and memory
A call's time goes with the entries that it connects, applies, unwinds or drops, and the logarithm of the number held. Only `checkpoint` copies the state, once. Adding a small entry takes about a microsecond. But branches are tried from the best down, so many invalid tips on two long branches can make one call apply those branches many times.

Saving and resuming take time in step with the entries and ids that are held, in whatever order they arrived. For 400,000 small entries, the two take under half a second.

There are no built-in limits. A follower that runs for long should call `finalize`, and also `drop_waiting` and `forget_old_ids`, since nothing else removes entries whose ancestors never come, or the ids of dropped entries. `drop_waiting` looks at every entry that's held, so call it when `waiting_count()` passes your limit, and not after each entry.

Bans pile up until you lift them, but only you can make them. Saving and resuming are the only calls that go through them all.

An entry that builds on a forgotten id, or on one from before the root, just waits, and `missing()` lists that id. Don't add an entry that you can tell is older than the latest final one, or fetching parents will lead back through the whole log.

test/large.stet runs fifteen shapes of log, each with 200,000 entries or more. It also takes a follower that's tidied as advised here through 2.6 million entries in 512 KB, once with no bans and once with bans that are lifted.

## The proofs and your project
The proofs are about the package, and use a stand-in for your machine. They're repeated for the machines in this folder, including one whose bodies can hold a NaN. That `undo` reverses `apply` is proved of the small machine in proved.stet, and only tested of the demo's. The machine in test/large.stet breaks that on purpose, which is why `stet prove` notes that some claims say nothing there.

`stet add` warns of some calls of `panic`, guards and loops, since it doesn't read the proofs. It's proved that no entry can trip them. `stet prove deps` repeats the proofs in your project, but not for your machine, so it passes even if your `undo` is wrong.

If your program has nothing of its own to prove, its release proves none of the package's claims, whatever your types. If it has a claim, Stet also proves about 50 to 70 of the package's again for your machine, which takes about half a minute the first time. **For some types, that search could reach its limit, and stop your release.** test/release.sh tries several types of id and score, and slow/release_with_claims.sh gives each of those programs a claim of its own.
