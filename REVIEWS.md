# Reviews

## 2027-01-08, at 7b212df
No bug found, apart from gaps that README.md or NOTES.md already name. Those that could hurt a user are below.

### What was tried
All of it was from a separate project that added the package. `a2(a1: 3)` is the entry a2, whose parent is a1, and which books seat 3 in README.md's hall.
- A new model, which predicts each report, status and checkpoint exactly, including the order of lists and of forgetting. It agreed on 4 million random calls for each of four types of id: Int, optional Int, Text and a tuple. The calls mixed ties, falling `(term, length)` scores, cycles, reused ids, forgetting, ruling out and resuming under changed rules.
- Logs of 200,000 entries or more: a chain and a comb ruled out newest first, a waiting cycle, small calls beside an entry of a million seats or after emptying the follower, and ids that differ only in their high bits. None took over 2.3 s.
- Checkpoints through JSON, with empty and odd ids, the largest numbers, NaN and infinity, and 18 MB of text. All resumed. Text that was cut short, lacked `old_ids` or had a wrong status was refused.

### For the owner to decide, worst first
1. **Ruling out a final id that's been forgotten reports success, and does nothing to the state.** Add a1(start: 1) and a2(a1: 2), finalize a2, call `forget_old_ids(0)`, and rule out a1. The report rules out a1, and its status is `ruled_out`. But seat 1 stays booked, and a3(a2: 3) is then chosen. That's against the ticket's first "must hold" and rule 12 in NOTES.md. Before the forgetting, the same call fails with `AlreadyFinal`. It's likely to happen, since README.md advises forgetting, and bad entries are often found long afterward. The report looks just like one for an id that hasn't arrived. Is that acceptable, or should the caller get some warning?
2. **Peers can push a ban out of memory.** Rule out `bad`, add 1,000 children of it, and call `forget_old_ids(1000)`. Now bad(start: 1) is applied, while its children stay ruled out. Ruling out an id again doesn't renew it either: rule out `bad`, `x` and `bad`, keep one id, and `bad` is unknown. Both follow the ticket, but whoever holds a stolen key can make such children. Should ids that the caller ruled out last longer?
3. **Invalid tips can stall one call.** Add two chains of n entries under a parent that hasn't arrived. Give each n children at its end that book seat 1 twice, adding them to the two chains in turn. Then add the parent. That one `add` took 0.5 s for n = 1,000, 2.2 s for 2,000 and 10 s for 4,000, which is 16,000 entries. At that rate, 80,000 entries take about 4 minutes. An earlier ticket settled that switches have no limit, so this is only to show the price.
4. **A forged entry can block a real one.** Rule out `bad`, and add a2(a1: 2) and then a forged a1(bad). Both are ruled out, and the real a1(start: 1) then gives an empty report and no `Conflict`. README.md does tell callers that an id has to stand for one entry.
5. **`finalize` gives the wrong reason for an entry that the caller ruled out.** Add a1(start: 1), rule it out, and finalize it. The message says that it "failed to apply", which it didn't. This is an open question in NOTES.md.

### What's called proved
- A checkpoint's order of arrival is only partly proved. A copy of the package that moved a waiting entry to the back whenever a child of it arrived passed `stet prove`. The tests caught it.
- `stet prove deps` passed in a project whose `undo` does nothing, so it says nothing about a user's machine.

## 2027-01-08, a second review, at 2ff587c
One bug: an ordinary program that uses the package can't be released. No call gave a wrong answer.

### The bug: a user's `stet release` fails inside the package
Make a project with `stet new DIR tool`, add the package as README.md says, and put this in place of the starter's code and tests:

```stet
import local/forkchoice { Entry, Follower, Machine }

data Pay { number: Int, from: Int, to: Int, amount: Int }
data Block { term: Int, pays: List<Pay> }
data Bank { blocks: Int = 0 }

Bank is Machine {
  Id = [u8; 32]

  fn score(parent: Int, _block: Block) -> Int { parent.saturating_add(1) }
  fn items(block: Block) -> List<Pay> { block.pays }

  fn apply(edit self, _block: Block, edit journal: List<Int>) {
    journal.push(@blocks)
    @blocks = @blocks.saturating_add(1)
  }

  fn undo(edit self, take blocks: Int) { @blocks = blocks }
}

fn main() {
  var follower = Follower.new(Bank {}, [0; 32], 0)
  _ = follower.add(Entry { id: [1; 32], parent: [0; 32], body: Block { term: 1, pays: [] } })
  Console.print("{follower.chosen().size}")
}
```

- **The right answer** is a release. SPEC.md asks for a package that other programs import, and README.md suggests hashes as ids. This machine meets the trait, can't panic, and has an exact `undo`. The program has no claims of its own, and `stet run` prints 1.
- **What happened:** `release: FAILED: 3 claims aren't proved`, at lines 46, 182 and 183 of the package's core/tree.stet. Each says "The search reached its limit", for `Tree.add_and_drop<Bank>`. The user's `stet prove` fails too, and so does `stet release --fresh --thorough`. No claim was shown to be false.
- **How far it goes:** all six programs that had both `[u8; 32]` ids and this `Block` failed, with Int or record scores. Ten others were released, including this one with Text ids, README.md's hall with `[u8; 32]` ids, and the demo. The package's own `stet release` passes, so it gives no warning.

### For the owner to decide
These follow the tickets, and aren't in the first review.
1. **An entry that the old rules rejected stays ruled out under new ones.** Start README.md's hall with seat 7 booked, and add a1(start: 7), which fails. Save, free seat 7 in the checkpoint, and resume. Adding a1 again gives an empty report, a2(a1: 8) is ruled out, and the tip stays at start. So a follower that's upgraded to mend a wrong `apply` won't rejoin its peers until those ids are forgotten. Nor can the caller remove just those from `old_ids` without a list of its own, since failures and bans have the same status. Should README.md warn of that?
2. **`rule_out` hands back the bad entry's own items to resubmit.** Add a1(start: 1) and a2(a1: 2), and rule out a1. The report displaces 1 and 2, with nothing to tell them apart, and `entry("a1")` is then none. A caller who resubmits `displaced`, as README.md says to, resubmits what the stolen key signed. Should README.md say to read the entry first?

### What was tried
All of it was from separate projects that added the package.
- Five followers of one ledger, with 32-byte ids, a record for a score and two types of failure. Entries were late, repeated, lost and invalid, displaced payments were resubmitted, and there were bans, finality and restarts through bytes and JSON. In 2,000 runs of 3,000 steps, no payment was lost, a database kept from the reports matched the state, and each follower ended on a best branch, as found by replaying them all.
- The first 50 of those runs gave the same tips in optimized, development, JavaScript and Wasm builds.
- Machines that can't fail, with `()` for a body, Text scores, an empty list of bytes as an id, and bodies that are a frozen Map or a `json.Tree`. Every depth of `json.Tree` that could be read from a peer could also be read back from a checkpoint.
- Sliding windows of 60 sizes around powers of two, and finalizing 200,000 entries one at a time along a comb and along a losing chain. None took 0.4 s. Two costs that README.md names did show beside 200,000 entries that weren't final: 30 ms for each invalid child of the root that would take the lead, and 2 ms for each `drop_waiting`.
