# Notes

## Open questions
None.

## Rules that must always hold
- **Replay.** The state equals a replay of the chosen branch, even after an entry fails halfway through. A checkpoint's state is a replay of just the final entries.
- **Finality.** A final entry is never unwound, so ruling it out is refused. None of its rivals is chosen afterward.
- **The best branch.** No valid branch scores better than the chosen one, and a tie never causes a switch. A branch isn't valid if the caller has ruled out one of its entries that isn't final.
- **Waiting.** An entry that arrives before its parent isn't lost. It competes as soon as its ancestors are there.
- **Items.** Every item that leaves the chosen branch is handed back once, and an item that the new branch takes over never is.
- **Ruling out.** An id is ruled out just when its entry fails to apply, it's banned, or it descends from a ruled-out id, however late it arrives. Neither it nor any descendant is chosen until it's forgotten, and later descendants then wait.
  - An id is banned just when the caller rules it out, unless it's final or discarded. A ban lasts through any arrivals, forgetting and restarts, until the caller removes it from a checkpoint.
  - A final id that's been forgotten, or is from before the root, counts as not arrived. It can be banned, but its descendants stay chosen.
- **Resuming.** Any checkpoint, however damaged, is either refused or gives a follower that keeps these rules. If the caller's rules are unchanged, a resumed follower answers every later call as the saved one would have, apart from the order of lists that promise none. So no answer may depend on anything that a checkpoint leaves out, such as the order of a Map or a Set.
- **Every call returns.** No checkpoint, and no order or linking of entries, makes a call panic or run forever, even if peers reuse an id.
- **Growth.** Nothing but bans piles up in a follower whose caller finalizes, drops waiting entries and forgets old ids. Having many bans slows nothing but saving and resuming.
- **Users' releases.** The package's claims don't keep a correct program from release, whatever its types, if it has no claim of its own. So no `pub` function, even of a private module, may have a `proved require`. A program that has a claim proves some of the package's again, and for some types that search could reach its limit. The owner accepts that, but those in slow/release_with_claims.sh have to be released.

## Other rules
- A child that ties with its parent, and arrives before it, is applied with it.
- A score never changes in a running follower, and `score` can't refuse an entry.
- An entry is only applied when its branch is the best, or is declared final. So an invalid entry on a losing branch stays a rival, and isn't reported.
- If an entry that applied before fails when its branch is returned to, which only a wrong `undo` can cause, it's ruled out like any other.
- `rule_out` lists the id and its descendants in the order that the entry's failure would have, even if it hasn't arrived. Those that fail during the switch come after them.
- When entries are dropped together, a parent's id is forgotten before its children's, and siblings' in order of arrival.
- Any entry whose id is final, ruled out or discarded is taken for a repeat, whatever it holds.
- Two bodies that each hold a NaN can't be compared. If their entries have the same id and parent, the second is taken for a repeat.
- Declaring an entry final leaves waiting entries alone, since their ancestry isn't known yet.
