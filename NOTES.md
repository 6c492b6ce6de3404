# Notes

## Rules that must always hold
1. After a switch, everything that I can reach is as it was, field for field. No write is lost.
2. Reading never looks up where an object is going, and never waits for the copier.
3. An immutable object is never logged, and a field that I write many times waits in the log once.
4. A safepoint only pauses me for more than my budget if I ask it for more than is free, and it isn't already known that I'll be refused. No reserve, and no number of roots or handles, changes that.
5. If my writes keep growing the log, I'm slowed down. Over a collection, I'm only slowed in proportion to what I write and allocate. A change that adds no work is never slowed.
6. I'm only told that memory has run out if what my roots and strong handles lead to leaves too little room.
7. A handle gives me the very object that I took it for, and all that it leads to, field for field. Or else it's weak and gives none, and at some switch nothing led to that object.
8. `cleared_handle` gives me a weak handle that's in use and reads as none. It only gives me none if no handle is like that.
9. A collection that begins with more than my reserve free ends within my budget, however I cut my work into changes, so long as I ask no safepoint for more than the reserve. One that a change starts begins when that change ends. So that change isn't slowed, even if it reaches into the reserve.
10. If I keep calling safepoints, with any budget but 0, a collection ends, whether or not the copier's thread runs. Changes that keep refilling the log get their `patience` first, however large that is, and nothing else that they do can keep it from ending.
11. A heap never takes more memory than the limit that README.md gives.

## Other rules
### Slowing a change
- A change counts as growing the log if it adds an entry, and leaves the log longer than the budget and no shorter than the last change did. A shorter log counts as longer than the budget if more entries than that have been added since the copier last scanned a word or caught up. Once more than `patience` have, each change takes two steps for each entry that it adds, until the switch.
- Allocation is slowed once half of the room that a collection began with is gone. A change then takes a step for each entry that it added, and twice as large a share of the possible remaining steps as it took of the remaining room. Room here leaves out the reserve, and a change that reaches into that is charged as if it had left none.
- If the copier's work runs out before a change has taken its share for allocation, the rest is owed by the next change of that collection that logs or allocates anything. No more is carried over than the words that may be left to copy. Steps that were charged for writes aren't carried over.
- If a new heap or a switch leaves no more than the reserve free, the next collection starts as it would with none. If a collection begins with no more than the reserve free, it's paced as it would be with none. A reserve that can only just be kept is kept.

### Safepoints
- A safepoint whose refusal is already known does what one that asks for no room would, and then fails with what `room()` then gives, though a collection might free more. It doesn't count as having collected, even if it switched within the budget, since that switch may have kept garbage.
- Setting a link to what it already held makes the heap forget a refusal. Setting a number, taking a handle, releasing a weak one or failing with `NoRoom` doesn't.
- Besides its steps, a pause may wait for the batch that's under way, or finish forwarding its links.
- A safepoint spends its budget on the copy whenever that falls behind a pace of 32 words for each safepoint. The copier starts 128 safepoints ahead, and never counts as more than 1,024 ahead. So a loop that does little but call safepoints does much of the copying itself.
- That pace counts what the thread, slowed changes and pauses copy, and not the writes that they replay. A safepoint may not yet know of the thread's last 1,023 words.
- A safepoint may find that the work is deeper than it looked. It then stops at the budget without switching. After any pause that doesn't switch, no other is tried until the copier has caught up or has fallen behind the pace.

### The log and the copier
- Writes aren't logged between collections, or to an object that was made in the same change.
- While there's anything to scan, the log isn't replayed until it has 64 entries, or a sixteenth of the budget if that's fewer.
- A batch's lock covers reading the originals and the log, and looking up where weak handles lead. The copier's thread forwards the links that it copied after it has let go, while the program writes.
- If nothing leads to an object when a collection starts, that collection drops it, unless a change in between makes a root, a link or a strong handle lead to it. Reading it, setting its numbers or taking weak handles doesn't save it.
- An object that dies after the copier has found it stays until the next collection, and so its weak handles aren't cleared until then.

### Handles
- The roots and the handles take `size_of(root_count + handle_count, 0)` words of the capacity, and each collection takes a step for each of those words.
- During a collection, taking or releasing a handle is logged like a write, so it counts in `logged_writes` and may slow a change. For an object's weak handles, only the first to be taken and the last to be released are logged.
- Whether a failed take starts a collection goes by the handles at the moment that it fails, whatever the change releases afterward. One that fails during a collection doesn't start another after it.
- Any release or switch may change which handle `cleared_handle` gives, even if the one that it gave is still in use.

### Memory
- Until its first collection, a heap maps five thirds of what it holds, in both spaces, counting a whole page for each small shape that it has any of. Anything more is mapped when it's first used.
- In each space a number takes 8 bytes and a link 4. A handle takes up to 72 bytes in all, and 8 more of address space. Any `handle_count` but 0 reserves 6 to 9 bytes a word for the tables of weak handles, which are mapped as they're used, and `Heap.new_resident` maps two thirds of that.
- Addresses are never reused, so a heap panics when 2^64 of them are gone. That takes over six billion switches at the largest capacity, and more at a smaller one.
