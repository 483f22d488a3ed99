# Notes

## Open questions
- **Should `drop_waiting` ask about entries in order of arrival?** Here it asks in the order of the list that it returns, which promises none and may differ after a resume. So a `matches` that keeps a count, to drop the first ten that it sees, may then drop another ten. Sorting them first would stop that, but made a call that drops few of 200,000 waiting entries three to seven times slower, and no call is to get slower.

## Rules that must always hold
1. The state always equals a replay of the chosen branch, even after an entry fails halfway through.
2. A final entry is never unwound, and none of its rivals is chosen afterward.
3. No valid branch scores better than the chosen one, and a tie never causes a switch.
4. An entry that fails is ruled out with all its descendants, including those that arrive later, and with nothing else. If the caller has its id forgotten, later ones wait instead.
5. An entry that arrives before its parent isn't lost. It competes as soon as its ancestors are there.
6. Every item that leaves the chosen branch is handed back once, and an item that the new branch takes over never is.
7. No order or linking of entries makes a call panic or run forever, even if peers reuse an id.
8. Nothing piles up in a follower whose caller finalizes, drops waiting entries and forgets old ids.
9. Under unchanged rules, a resumed follower answers every later call as the saved one would have, apart from the order of lists that promise none. So no answer may depend on anything that a checkpoint leaves out, such as the order of a Map or a Set.
10. A checkpoint's state is a replay of just the final entries.
11. Any checkpoint, however damaged, is either refused or gives a follower that keeps rules 1 to 8. None makes the package panic or run forever.

## Other rules
- A child that only ties with the tip stays unapplied. But if it arrives before its parent, it's applied with it, as the earlier of two new tips.
- A score never changes in a running follower, and `score` can't refuse an entry.
- When entries are dropped together, a parent's id is forgotten before its children's, and siblings' in order of arrival.
- A checkpoint is checked before any of it is scored or applied.
- An entry is only applied when its branch is the best, or is declared final. So an invalid entry on a losing branch stays a rival, and isn't reported.
- Once an entry is final, ruled out or discarded, only its id is kept. Any entry with that id is then taken for a repeat, whatever it holds.
- Two bodies that each hold a NaN can't be compared. If their entries have the same id and parent, the second is taken for a repeat.
- Entries that name each other in a cycle wait until they're dropped, and add nothing to `missing()`.
- Declaring an entry final leaves waiting entries alone, since their ancestry isn't known yet.
- If an entry that applied before fails when its branch is returned to, which only a wrong `undo` can cause, it's ruled out like any other.
