# Notes

## Open questions
- **Should a child that only ties with the tip be applied?** The spec says that ties favor the current branch. Here that holds even for the tip's own child, so an entry that adds nothing to the score waits for a descendant that does. But if it arrives before its parent, it's applied with it, as the earlier of two new tips. To have every entry count, put the length in the score, as in `(term, length)`.
- **May an entry off the chosen branch be declared final?** Here it may, and the follower switches to it whatever it scores. If it or an ancestor fails to apply, the declaration is refused.
- **Should a declaration wait for an entry that hasn't arrived?** Here it's refused, as it is for an entry whose ancestors are missing, and the caller repeats it later.
- **Can a score change after its entry has arrived,** as it would with votes? Here it can't. It depends only on the entries of the branch.
- **Should the work that invalid entries cause be limited?** Here it isn't. Each one that would take the lead costs a switch, so 4,000 of them on two branches of 4,000 entries cost 16 million applies, which can all fall in one call. A limit on a switch's depth would stop that, but could pass over the best branch.
- **Should `score` be able to refuse an entry?** Here it can't, and it runs before `apply`, so one invalid entry whose weight overflows it causes a panic. If it could fail, that entry would be ruled out.
- **Should the follower know an entry's age?** Here it doesn't, so it can't tell a forgotten id from one that's yet to come, and `missing()` asks for both. If entries gave their height, it could discard the old ones.
- **Does `drop_waiting` have to be cheap enough to call after each entry?** Here it looks at all that are held, which adds up while nothing becomes final. An index of the waiting entries would avoid that, at some cost for each that waits.

## Rules that must always hold
1. The state always equals a replay of the chosen branch, even after an entry fails halfway through.
2. A final entry is never unwound, and none of its rivals is chosen afterward.
3. No valid branch scores better than the chosen one, and a tie never causes a switch.
4. An entry that fails is ruled out with all its descendants, including those that arrive later, and with nothing else. If the caller has its id forgotten, later ones wait instead.
5. An entry that arrives before its parent isn't lost. It competes as soon as its ancestors are there.
6. Every item that leaves the chosen branch is handed back once, and an item that the new branch takes over never is.
7. No order or linking of entries makes a call panic or run forever, even if peers reuse an id.
8. Nothing piles up in a follower whose caller finalizes, drops waiting entries and forgets old ids.

## Other rules
- An entry is only applied when its branch is the best, or is declared final. So an invalid entry on a losing branch stays a rival, and isn't reported.
- Once an entry is final, ruled out or discarded, only its id is kept. Any entry with that id is then taken for a repeat, whatever it holds.
- Two bodies that each hold a NaN can't be compared. If their entries have the same id and parent, the second is taken for a repeat.
- Entries that name each other in a cycle wait until they're dropped, and add nothing to `missing()`.
- Declaring an entry final leaves waiting entries alone, since their ancestry isn't known yet.
- If an entry that applied before fails when its branch is returned to, which only a wrong `undo` can cause, it's ruled out like any other.
