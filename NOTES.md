# Notes

## Open questions
None.

## Rules that must always hold
1. The state always equals a replay of the chosen branch, even after an entry fails halfway through.
2. A final entry is never unwound, and none of its rivals is chosen afterward.
3. No valid branch scores better than the chosen one, and a tie never causes a switch. A branch isn't valid if the caller has ruled out one of its entries that isn't final.
4. An entry that fails is ruled out with all its descendants, including those that arrive later, and with nothing else. If the caller has its id forgotten, later ones wait instead.
5. An entry that arrives before its parent isn't lost. It competes as soon as its ancestors are there.
6. Every item that leaves the chosen branch is handed back once, and an item that the new branch takes over never is.
7. No order or linking of entries makes a call panic or run forever, even if peers reuse an id.
8. Nothing but bans piles up in a follower whose caller finalizes, drops waiting entries and forgets old ids.
9. Under unchanged rules, a resumed follower answers every later call as the saved one would have, apart from the order of lists that promise none. So no answer may depend on anything that a checkpoint leaves out, such as the order of a Map or a Set.
10. A checkpoint's state is a replay of just the final entries.
11. Any checkpoint, however damaged, is either refused or gives a follower that keeps the other rules. None makes the package panic or run forever.
12. Once an id is ruled out, neither it nor any descendant is chosen while that id is remembered. Ruling out a final id is refused (rule 2). But one that's been forgotten, or is from before the root, counts as not arrived, and its descendants stay chosen.
13. `rule_out` rules out its id and that id's descendants, and nothing else but entries that fail to apply during its switch, and their descendants.
14. A user's correct program isn't kept from release by the package's claims, whatever its types. So no `pub` function, even of a private module, may have a `proved require`.
15. An id is banned just when the caller rules it out, unless it's final or discarded. A ban lasts through any arrivals, forgetting and restarts, until the caller removes it from a checkpoint. Having many bans slows nothing but saving and resuming.

## Other rules
- A child that only ties with the tip stays unapplied. But if it arrives before its parent, it's applied with it, as the earlier of two new tips.
- A score never changes in a running follower, and `score` can't refuse an entry.
- When entries are dropped together, a parent's id is forgotten before its children's, and siblings' in order of arrival.
- `rule_out` lists the id and its descendants in the order that the entry's failure would have, even if it hasn't arrived. Those that fail during the switch come after them.
- After `rule_out`, the latest final entry wins a tie with any branch but what's left of the chosen one, even a branch whose tip arrived before it. A checkpoint doesn't record when it arrived (rule 9).
- Banning an id again doesn't move it in a checkpoint's `bans`.
- A checkpoint is checked before any of it is scored or applied.
- An entry is only applied when its branch is the best, or is declared final. So an invalid entry on a losing branch stays a rival, and isn't reported.
- Once an entry is final, ruled out or discarded, only its id is kept. Any entry with that id is then taken for a repeat, whatever it holds.
- Two bodies that each hold a NaN can't be compared. If their entries have the same id and parent, the second is taken for a repeat.
- Entries that name each other in a cycle wait until they're dropped, and add nothing to `missing()`.
- Declaring an entry final leaves waiting entries alone, since their ancestry isn't known yet.
- If an entry that applied before fails when its branch is returned to, which only a wrong `undo` can cause, it's ruled out like any other.
