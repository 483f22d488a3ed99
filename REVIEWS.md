# Reviews

## 2027-01-08, at 7b212df
No bug found, apart from gaps that README.md or NOTES.md already name. Those that could hurt a user are below.

### What was tried
All of it was from a separate project that added the package. `a2(a1: 3)` is the entry a2, whose parent is a1, and which books seat 3 in README.md's hall.
- A new model, which predicts each report, status and checkpoint exactly, including the order of lists and of forgetting. It agreed on 4 million random calls for each of four types of id: Int, optional Int, Text and a tuple. The calls mixed ties, falling `(term, length)` scores, cycles, reused ids, forgetting, ruling out and resuming under changed rules.
- Logs of 200,000 entries or more: a chain and a comb ruled out newest first, a waiting cycle, small calls beside an entry of a million seats or after emptying the follower, and ids that differ only in their high bits. None took over 2.3 s.
- Checkpoints through JSON, with empty and odd ids, the largest numbers, NaN and infinity, and 18 MB of text. All resumed. Text that was cut short, lacked `old_ids` or had a wrong status was refused.

### For the owner to decide, worst first
1. **Ruling out a final id that's been forgotten reports success, and does nothing to the state.** Add a1(start: 1) and a2(a1: 2), finalize a2, call `forget_old_ids(0)`, and rule out a1. The report rules out a1, and its status is `ruled_out`. But seat 1 stays booked, and a3(a2: 3) is then chosen. That's against the ticket's first "must hold" and rule 12 in NOTES.md. Before the forgetting, the same call fails with `AlreadyFinal`. It's likely to happen, since README.md advises forgetting, and bad entries are often found long afterward. The report looks just like one for an id that hasn't arrived. Is that acceptable, or should the caller get some warning?
2. **Peers can push a ban out of memory.** Rule out `bad`, add 1,000 children of it, and call `forget_old_ids(1000)`. Now bad(start: 1) is applied, while its children stay ruled out. Ruling out an id again doesn't renew it either: rule out `bad`, `x` and `bad`, keep one id, and `bad` is unknown. Both follow the ticket, but whoever holds a stolen key can make such children. Should ids that the caller ruled out last longer?
3. **Invalid tips can stall one call.** Add two chains of n entries under a parent that hasn't arrived. Give each n children at its end that book seat 1 twice, adding them to the two chains in turn. Then add the parent. That one `add` took 0.5 s for n = 1,000, 2.2 s for 2,000 and 10 s for 4,000, which is 16,000 entries. At that rate, 80,000 entries take about 4 minutes. An earlier ticket settled that switches have no limit, so this is only to show the price.
4. **A forged entry can block a real one.** Rule out `bad`, and add a2(a1: 2) and then a forged a1(bad). Both are ruled out, and the real a1(start: 1) then gives an empty report and no `Conflict`. README.md does tell callers that an id has to stand for one entry.
5. **`finalize` gives the wrong reason for an entry that the caller ruled out.** Add a1(start: 1), rule it out, and finalize it. The message says that it "failed to apply", which it didn't. This is an open question in NOTES.md.

### What's called proved
- A checkpoint's order of arrival is only partly proved. A copy of the package that moved a waiting entry to the back whenever a child of it arrived passed `stet prove`. The tests caught it.
- `stet prove deps` passed in a project whose `undo` does nothing, so it says nothing about a user's machine.
