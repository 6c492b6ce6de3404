# Notes

## Open questions
- Should the change that starts a collection be slowed, if it also reaches into the reserve? Today it isn't. That collection begins with no more than the reserve free, so its reserve doesn't count as kept, and rule 14 doesn't cover it. The next safepoint may then be forced, where the same work in smaller changes would have finished the copy. It takes one change that uses over half of the room that the last switch left outside the reserve.
- Should rule 15 override `patience`? Today it doesn't. If each event rewrites more fields than the budget, only slowing the writer can end the collection, and that still waits for `patience` such changes. So a huge `patience` puts the end off for as long.

## Rules that must always hold
1. After a switch, everything that I can reach is as it was, field for field. No write is lost.
2. Reading never looks up where an object is going, and never waits for the copier.
3. An immutable object is never logged, and a field that I write many times waits in the log once.
4. A switch never pauses me for more than my budget, unless memory has run out.
5. If my writes keep growing the log, I'm slowed down, and the collection still ends. Over a collection, I'm only slowed in proportion to what I write and allocate. A change that adds no work is never slowed.
6. I'm only told that memory has run out if what I can reach leaves too little room, whatever my reserve is and whatever was refused before.
7. A refusal whose answer is already known never pauses me for more than my budget.
8. A reserve never forces a switch. That still takes a safepoint that asks for more than is free.
9. A handle gives me the very object that I took it for, and all that it leads to, field for field. Or else it's weak and gives none, and at some switch nothing led to that object.
10. No number of handles makes a switch pause me for more than my budget, unless memory has run out.
11. What only weak handles lead to never makes memory run out.
12. A handle that `cleared_handle` gives me is weak, is in use, and reads as none.
13. `cleared_handle` only gives me none if no handle is like that.
14. While my reserve is kept and covers what I ask for, a collection ends within my budget, however I cut my work into changes.
15. If I keep calling safepoints, with any budget but 0, a collection ends, whatever my changes do and whether or not the copier's thread runs.
16. A heap never takes more memory than the limit that README.md gives.

## Other rules
- A change counts as growing the log if it adds an entry, and leaves the log longer than the budget and no shorter than the last change did. A shorter log counts as longer than the budget if more entries than that have been added since the copier last scanned a word or caught up. Once more than `patience` have, each change takes two steps for each entry that it adds, until the switch.
- Allocation is slowed too, once half of the room that a collection began with is gone. A change then takes a step for each entry that it added, and twice as large a share of the possible remaining steps as it took of the remaining room, so a very large allocation can finish the copy.
- If the copier's work runs out before a change has taken its share for allocation, the rest is owed by the next change of that collection that logs or allocates anything. No more is carried over than the words that may be left to copy. Steps that were charged for writes aren't carried over.
- Collections start, and changes are slowed, as if the heap had `reserve` fewer words free. During a collection, a change that reaches into the reserve is charged as if it had left no room. `room()`, `NoRoom` and `OutOfMemory` take no account of it.
- If a new heap or a switch leaves no more than the reserve free, the next collection starts as it would with none. If a collection begins with no more than the reserve free, it's paced as it would be with none. A reserve that can only just be kept is kept.
- A refusal's answer is already known in two situations. There a safepoint does what one that asks for no room would, and then fails with what `room()` then gives. Every other safepoint collects before it refuses.
  - It asks for more than the capacity less the roots and the handles.
  - It asks for more than is free, an earlier safepoint has collected and then refused, and since then no object has been made, no link or root has been set and no strong handle has been released. Setting numbers doesn't count, and nor does taking a handle, releasing a weak one, or an object that failed with `NoRoom`. Setting a link to what it already held does.
- A safepoint whose answer was known hasn't "collected and then refused", even if it switched within the budget, since that switch may have kept garbage.
- The program starts the copier's thread, by calling `run_copier` on it. The package starts none.
- A batch's lock covers reading the originals and the log, and looking up where weak handles lead. The copier's thread forwards the links that it copied after it has let go, while the program writes.
- Besides its steps, a pause may wait for the batch that's under way, or finish forwarding its links. It waits for longer if the system suspends the copier's thread in that batch.
- The pace of 32 words for each safepoint counts what the thread, slowed changes and pauses copy, and not the writes that they replay. A safepoint may not yet know of the thread's last 1,023 words.
- A safepoint may find that the work is deeper than it looked. It then stops at the budget without switching. After any pause that doesn't switch, no other is tried until the copier has caught up or has fallen behind the pace.
- Writes aren't logged between collections, or to an object that was made in the same change.
- An object that dies after the copier has found it stays until the next collection, and so its weak handles aren't cleared until then.
- The roots and the handles take `size_of(root_count + handle_count, 0)` words of the capacity, and each collection takes a step for each of those words.
- If nothing leads to an object when a collection starts, that collection drops it, unless a change in between makes a root, a link or a strong handle lead to it. Reading it, setting its numbers or taking weak handles doesn't save it.
- During a collection, taking or releasing a handle is logged like setting a root, and counts in `logged_writes`. For an object's weak handles, that's only the first to be taken and the last to be released.
- Whether a failed take starts a collection goes by the handles at the moment that it fails, whatever the change releases afterward. One that fails during a collection doesn't start another after it.
- Taking a handle doesn't change which one `cleared_handle` gives. Any release or switch may, even if the one that it gave is still in use.
- `target` gives an optional for both kinds of handle, and it's never none for a strong one.
- While there's anything to scan, the log isn't replayed until it has 64 entries, or a sixteenth of the budget if that's fewer.
- Until its first collection, a heap maps five thirds of what it holds, in both spaces, counting a whole page for each small shape that it has any of. Anything more is mapped when it's first used.
- Addresses are never reused, so a heap panics when 2^64 of them are gone. That takes over six billion switches at the largest capacity, and more at a smaller one.
