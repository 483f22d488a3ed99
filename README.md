# forkchoice
A Stet package that keeps a state on the best of several competing histories. You add entries that name their parents, in any order. It applies the best valid branch, unwinds it when another takes the lead, and hands back the items that were displaced, so that you can submit them again.

Add it to your project with `stet add DIR local/forkchoice`, where DIR is this folder.

```stet
import local/forkchoice { Entry, Follower, Machine }

// The state. Each entry's body is a list of seats to book.
data Hall { booked: Set<Int> = Set() }
data Taken { seat: Int }

Hall is Machine {
  Id = Text

  // The longest branch wins. A damaged checkpoint can hold any score, so this mustn't overflow.
  fn score(parent: Int, _seats: List<Int>) -> Int { parent.saturating_add(1) }

  // What to submit again if the entry is unwound.
  fn items(seats: List<Int>) -> List<Int> { seats }

  // Record each change in the journal. If this fails partway, those changes are undone.
  fn apply(edit self, seats: List<Int>, edit journal: List<Int>) fails Taken {
    for seat in seats {
      if @booked.has(seat) { fail Taken { seat } }
      @booked.add(seat)
      journal.push(seat)
    }
  }

  fn undo(edit self, take seat: Int) { @booked.swap_remove(seat) }
}

fn main() {
  var follower = Follower.new(Hall {}, root: "start", score: 0)
  arrivals: List<Entry<Text, List<Int>>> = [
    Entry { id: "a1", parent: "start", body: [1, 2] },
    Entry { id: "b2", parent: "b1", body: [3] },  // This waits for b1.
    Entry { id: "b1", parent: "start", body: [2] },
  ]

  for entry in arrivals {
    change = follower.add(entry)
    for seat in change.displaced { Console.print("resubmit seat {seat}") }
  }

  // This can switch branches too, so it also has displaced items.
  change = follower.finalize("b1")
  for seat in change.displaced { Console.print("resubmit seat {seat}") }
  Console.print("at {follower.tip()}, with seats {follower.state().booked.keys().sorted()}")
}
```
```text
resubmit seat 1
at b2, with seats [2, 3]
```
demo/main.stet is a longer program, which follows a ledger.

## Your part
- **`undo` has to reverse a change exactly.** The package can't check that, and the state is only right if it does. That includes the order of a Map or a Set, in which a key that's removed and put back moves to the end.
- **An id has to stand for one entry,** as a hash does. A position in the log won't do, since rivals share it.
- **`score` sees entries before `apply` has checked them,** so give a weight from outside a type that can't overflow the sum. It also gets a checkpoint's score unchecked. A score can be any ordered key, such as an Int or `(term, length)`.
- **Check what earns an entry its score,** such as its signature or its work, before you add it. Trying a branch unwinds the chosen one back to the fork, even if the branch then fails.
- **A machine can't use ports.** To keep a database in step, write it from each Change.

## Calls
| Call | What it does |
|-|-|
| `Follower.new(state, root, score)` | Starts from a final entry, such as the start of the log or a snapshot. |
| `add(entry)` | Takes in an entry, moves to the best valid branch, and returns a Change. A repeat changes nothing. It fails only with `Conflict`, if a different entry with that id is held. |
| `finalize(id)` | Makes an entry and its ancestors final, drops their undo records and rivals, and returns a Change. If the entry is off the chosen branch, it switches first. It fails with `NotFinal` if the entry is unknown, waiting, discarded or invalid, and then nothing is discarded. |
| `rule_out(id)` | Bans an id, rules it out with its descendants, moves to the best valid branch, and returns a Change. It fails only with `AlreadyFinal`, if the entry is final, and then nothing changes. |
| `state()`, `tip()`, `score()` | Give the chosen branch's state, last entry and score. |
| `last_final()`, `chosen()` | Give the latest final entry, and the applied entries after it. |
| `status(id)` | Is `unknown`, `waiting`, `chosen`, `rival`, `final`, `ruled_out` or `discarded`. |
| `entry(id)` | Returns an entry that's waiting, chosen or a rival. |
| `missing()`, `waiting_count()` | Give the parents to fetch, and how many entries wait for them. |
| `drop_waiting(matches)` | Removes waiting entries, and returns them. It asks about them in no particular order. |
| `forget_old_ids(keep)` | Forgets all but the latest `keep` ids of final, ruled-out and discarded entries. It leaves bans alone, and doesn't count them. |
| `checkpoint()` | Returns a Checkpoint, and changes nothing. |
| `Follower.resume(checkpoint)` | Returns a follower and a Change, or fails with `BadCheckpoint`. |

A branch can end at any entry. It takes the lead only with a strictly better score than the current one, even if it extends that one. Other ties go to the tip that arrived first.

A Change is the net effect of one call, and leaves out branches that were only tried.

| Field | What it lists |
|-|-|
| `unwound`, `applied` | The ids that left the chosen branch, newest first, and that joined it, oldest first. |
| `displaced` | The items of the unwound entries that the applied ones lack, oldest first. Resubmit these, apart from those of an entry that you've ruled out (see below). An item that's repeated is counted each time. |
| `adopted` | The items of the applied entries that the unwound ones lack. Stop resubmitting these. |
| `rejected` | Each entry that failed to apply, with your own failure as its `reason`. |
| `ruled_out` | The ids of those entries, the id that you gave `rule_out`, and the descendants of any ruled-out id. |
| `finalized`, `discarded` | The ids that became final, and those dropped for competing with a final entry. |

## Ruling out an entry
If you learn from outside that an entry is bad, say because its signer's key was stolen, call `rule_out(id)`. The id and its descendants are ruled out as if the entry had failed, but none of them is listed as `rejected`. The id that you gave is also *banned*, which means that it's never forgotten. Its descendants, and entries that failed, are forgotten like any other old ids.

| If the id is | Then |
|-|-|
| `chosen` | It's unwound with all that follow it. What's left of that branch keeps ties, and then the best valid branch is chosen. Other ties go to the latest final entry, and then by arrival. |
| `rival`, `waiting` | It's dropped. A parent that only it was waiting for is no longer missing. |
| `unknown` | It's listed and remembered all the same, and is no longer missing. Entries that were waiting for it are dropped. |
| `ruled_out` | It's banned if it wasn't yet, and the Change is empty. |
| `discarded` | Nothing changes, and the Change is empty. It isn't banned. |
| `final` | It can't be unwound, so the call fails with `AlreadyFinal`. |

The follower only knows the ids that it remembers. A final id that's been forgotten, or is from before the root, counts as `unknown`: it's listed as ruled out, but its entry stays in the state, and its descendants stay chosen.

### Leaving out its items
**If the bad entry was applied, `displaced` has its own items too.** Resubmitting them all would resubmit what the stolen key signed. Once it's ruled out the entry can't be read, so read it first, and leave its items out. This uses the hall above:

```stet
import local/forkchoice { Entry, Follower, Machine }

fn main() {
  var follower = Follower.new(Hall {}, root: "start", score: 0)
  _ = follower.add(Entry { id: "a1", parent: "start", body: [1] })
  _ = follower.add(Entry { id: "a2", parent: "a1", body: [2] })

  var bad_seats = Set<Int>()
  if follower.entry("a1") is some(bad) { bad_seats.extend(Hall.items(bad.body)) }

  change = follower.rule_out("a1")
  for seat in change.displaced {
    if not bad_seats.has(seat) { Console.print("resubmit seat {seat}") }
  }
}
```
```text
resubmit seat 2
```
That leaves out every item that equals one of the bad entry's. If several entries are bad, read them all before you rule out any, since an entry's descendants are dropped with it.

### Lifting a ban
A ban lasts through any arrivals, forgetting and restarts. To lift it, remove it from a checkpoint's `bans`, and resume. Then add the entry again. Its descendants stay ruled out until you forget them, or remove them from `old_ids`. This uses the hall above:

```stet
import local/forkchoice { Entry, Follower, Machine }

fn main() {
  var original = Follower.new(Hall {}, root: "start", score: 0)
  _ = original.rule_out("a1")
  original.forget_old_ids(keep: 0)

  var saved = original.checkpoint()
  for id in saved.bans { Console.print("{id} is banned") }
  saved.bans.retain(id => id != "a1")

  var (follower, _) = Follower.resume(saved)
  _ = follower.add(Entry { id: "a1", parent: "start", body: [1] })
  Console.print("at {follower.tip()}")
}
```
```text
a1 is banned
at a1
```

## Saving and resuming
A Checkpoint is plain data, which you can inspect and build. Storing it is up to you. To turn it into text and back, put it in a record of your own that has a format. This uses the hall above:

```stet
import json { Json }
import local/forkchoice { Checkpoint, Entry, Follower, Machine }

data Saved is Json { checkpoint: Checkpoint<Hall> }

fn main() {
  var original = Follower.new(Hall {}, root: "start", score: 0)
  _ = original.add(Entry { id: "a1", parent: "start", body: [1, 2] })
  _ = original.add(Entry { id: "a2", parent: "a1", body: [3] })
  _ = original.finalize("a1")
  text = json.encode(Saved { checkpoint: original.checkpoint() })
  Console.print(text)

  // After a restart. If the rules have changed, this can displace items too.
  var (follower, change) = Follower.resume(json.decode<Saved>(text).checkpoint)
  for seat in change.displaced { Console.print("resubmit seat {seat}") }
  _ = follower.add(Entry { id: "a3", parent: "a2", body: [4] })
  Console.print("at {follower.tip()}, with seats {follower.state().booked.keys().sorted()}")
}
```
```text
{"checkpoint":{"last_final":"a1","state":{"booked":[1,2]},"score":1,"tip":"a2","entries":[{"id":"a2","parent":"a1","body":[3]}],"old_ids":[{"id":"start","status":"final"}],"bans":[]}}
at a3, with seats [1, 2, 3, 4]
```

| Field | What it holds |
|-|-|
| `last_final`, `state`, `score` | The latest final entry's id, and the state and the score just after it. |
| `tip` | The id of the chosen branch's last entry. |
| `entries` | Every chosen, rival and waiting entry, in order of arrival. |
| `old_ids` | The ids that can be forgotten, in the order in which they would be. Each is an `OldId { id, status }`, whose status is `final`, `ruled_out` or `discarded`. |
| `bans` | The ids that you've banned, oldest first. None of them is in `old_ids`. |

A checkpoint that was saved before the package had bans resumes with none, so rule those ids out again. If you store or copy a checkpoint field by field, include `bans`, since leaving it out lifts them all.

Under unchanged rules, `resume` applies each chosen entry once and no other, its Change is empty, and the follower answers every later call as the saved one would have. Only the order of `missing()` and of `drop_waiting` may differ, so have `matches` judge each entry by itself, and not keep a count.

Your rules may have changed, so `resume` scores the entries afresh from the saved score, and first applies the saved chosen branch. An entry that now fails is rejected, and ruled out with its descendants. What's left of that branch keeps ties, and then the best valid branch is chosen as usual. Other ties go by the saved order of arrival, with the final entry first. The Change is the difference from the saved chosen branch, so it lists an entry as unwound even if it couldn't be applied this time. If you keep a database in step, resume from a checkpoint of the branch that it last saw.

**An entry that your old rules rejected stays ruled out under new ones,** since the package can't tell that they changed. Adding it again gives an empty Change, and its descendants are ruled out as they arrive, so the follower won't rejoin its peers. If your new rules accept more, call `forget_old_ids(0)` after you resume, which keeps your bans. Then add that entry and its descendants again. The follower kept only their ids, so you may have to fetch them.

A checkpoint is refused for the first of these that holds, before any of your code runs. Missing parents and cycles are otherwise no fault, and those entries wait.

| `BadCheckpoint` | What's wrong |
|-|-|
| `repeated_id(id)` | The id appears twice among `last_final`, `entries`, `old_ids` and `bans`. |
| `old_parent(id)` | That entry's parent is in `old_ids` or `bans`. |
| `unconnected_tip(id)` | The tip is neither the final entry, nor an entry whose ancestors lead back to it. |

## Time and memory
A call's time goes with the entries that it connects, applies, unwinds or drops, and the logarithm of the number held. Only `checkpoint` copies the state, once. Adding a small entry takes about a microsecond. But branches are tried from the best down, so many invalid tips on two long branches can make one call apply those branches many times.

Saving and resuming take time in step with the entries and ids that are held, in whatever order they arrived. For 400,000 small entries, the two take under half a second.

There are no built-in limits. A follower that runs for long should call `finalize`, and also `drop_waiting` and `forget_old_ids`, since nothing else removes entries whose ancestors never come, or the ids of dropped entries. `drop_waiting` looks at every entry that's held, so call it when `waiting_count()` passes your limit, and not after each entry.

Bans pile up until you lift them, but only you can make them. Saving and resuming are the only calls that go through them all.

An entry that builds on a forgotten id, or on one from before the root, just waits, and `missing()` lists that id. Don't add an entry that you can tell is older than the latest final one, or fetching parents will lead back through the whole log.

## What's proved
The proofs are about the package, and not about your machine. They use a stand-in for it, and assume only that its `score`, `items`, `apply` and `undo` return, and that its values equal themselves. They're repeated for the machines in this folder, including one whose bodies can hold a NaN. What's said of `drop_waiting` is proved only for the `matches` functions in this folder.

An entry is *held* if it's waiting, chosen or a rival. It's *in the running* if it's chosen or a rival.

- **Every call returns.** No order or linking of entries, including cycles and reused ids, and no checkpoint, however damaged, makes a call panic or loop forever. This doesn't cover running out of memory, adding more than 2^56 entries, or a panic in your own machine, such as a score that overflows.
- **A held entry is in the running just when its parent is, or is the latest final entry.** Its score is what your `score` makes of its parent's. `missing()` is exactly the unknown ids that held entries name as parents.
- **The tip scores as well as any entry in the running,** and a tie never causes a switch.
- **A final entry is never unwound, and its rivals are gone.** Every entry in the running descends from all the final ones.
- **Only a `finalize` that succeeds makes entries final.** It always succeeds for a chosen entry. If it fails for a rival, that rival has just been ruled out. Any other refusal gives the entry's status, and changes nothing.
- **`add` and `finalize` keep each entry as it came, or record what became of it.** An entry is only discarded if its parent is discarded, or is final and not the latest. No entry is held under a parent that's ruled out or discarded. Adding a held entry again succeeds and changes nothing, and a `Conflict` changes nothing.
- **`drop_waiting` removes just the waiting entries that match.**
- **`rule_out` rules out its id, and bans it.** If that's already ruled out, only the ban is new, and if it's already banned or is discarded, nothing changes. In those cases the Change is empty. The call fails just for an id whose status is `final`, and then changes nothing. What's left of the chosen branch stays chosen if it's still in the running and no entry there scores better.
- **A ban lasts, and its id stays ruled out.** No call undoes a ban, and none makes one but `rule_out`, for just the id that you gave. A checkpoint has just its follower's bans, and a resumed follower just its checkpoint's.
- **An id stays ruled out until it's forgotten, and until then no descendant of it is in the running.** There are two exceptions. If you rule out a final id that's been forgotten, or one from before the root, its entry stays in the state and its descendants can still be chosen. And an entry that reuses a descendant's id under another parent counts as a different entry.
- **A Change is the difference that its call made,** or for `resume` the difference from the saved chosen branch. `unwound` and `applied` are the entries that left and joined the chosen branch, and `finalized` those that became final, in order. `displaced` and `adopted` have each item as many times as one side has it more than the other. `ruled_out` and `discarded` have just the ids that took that status.
- **A dropped entry leaves only its id behind.** Undo records are kept only for chosen entries, and `forget_old_ids` leaves `keep` ids besides the bans, or all of them if there are fewer. This is about what's stored, and not about bytes.
- **A checkpoint has just the follower's parts:** its latest final entry and that entry's score, its tip, its held entries, and its old ids with their statuses. The order of those two lists is only tested. `resume` never refuses a checkpoint that's unaltered.
- **`resume` refuses just for the three reasons,** and gives the first that holds and an id at fault. Otherwise all the above holds of its follower, starting from the saved state and score. It keeps each old id, and keeps each entry as it was saved or rules it out. The saved tip stays the tip if it's still in the running and no entry there scores better.

The rest are proved only if your `undo` exactly reverses `apply`, and neither panics, for every state and body that your types allow. That's for you to check. It's proved of the small machine in proved.stet, and only tested of the demo's. The machine in test/large.stet breaks it on purpose, which is why `stet prove` notes that some claims say nothing there.
- **The state is a replay** of the final entries and then those in `chosen()`, as you added them, even after one fails partway. After `resume`, the replay starts from the saved state.
- **An entry is only ruled out if a replay of its branch fails, its parent is ruled out, or you gave its id to `rule_out`.** Apart from what it rules out, `rule_out` drops no entry and alters none.
- **No valid branch scores better than the chosen one.** That covers each branch from the latest final entry whose entries were held when the call began, or were new in that call. For `rule_out`, it covers those that don't have the id.
- **A checkpoint's state is a replay of just the final entries.**
- **Under unchanged rules, a resumed follower has the saved one's state and chosen branch,** the same bans, and the same status, entry and score for every id. Its Change moves nothing and drops nothing.

`stet add` warns of some calls of `panic`, guards and loops, since it doesn't read the proofs. By "Every call returns", no entry can trip them. `stet prove deps` repeats these proofs in your project, but not for your machine, so it passes even if your `undo` is wrong.

If your program has nothing of its own to prove, its release proves none of the package's claims, whatever your types. If it has a claim, Stet also proves about 60 of the package's again for your machine, which takes about half a minute the first time.

## What's only tested
- Which of two new branches wins a tie, that the final entry wins one after `rule_out`, and which ids besides bans `forget_old_ids` keeps.
- The order of `displaced` and `adopted`, what `rejected` lists, that no id is listed twice in `ruled_out` or `discarded`, and `waiting_count()`.
- That a checkpoint lists entries in order of arrival, ids in the order of forgetting and bans oldest first, that `resume` keeps those orders, and so that all later calls answer as they would have. A follower that's restarted at random is compared with a twin that never stops.
- That what's left of a saved branch that now fails keeps ties, and that an unchanged resume applies each chosen entry once and no other.
- That a cycle of waiting entries is left alone, unless you rule out one of its members.
- The order in which `rule_out` lists ids, and that an invalid entry is only ruled out when it's tried.
- That a program which uses the package can be released. test/release.sh tries several types of id and score, and slow/release_with_claims.sh gives each of those programs a claim of its own. With a claim and other types, a search for a proof could still reach its limit.
- Time and memory. test/large.stet runs fifteen shapes of log, each with 200,000 entries or more, and takes a follower that's tidied as advised above through 2.6 million entries in 512 KB, once with no bans and once with bans that are lifted.

The tests also compare each call with a model that replays every branch from the start, on random logs and on every way to link three entries. Another gives a follower a few ids again and again, and rebuilds its state from the reports alone. A third resumes from made-up checkpoints, and test/readme.sh runs the programs on this page.
