# Notes

## Open questions
- **What is the pause budget measured in?** The spec doesn't say. Here it's steps of work, and not time. A step copies one word or replays one logged write. A pause may also wait for the batch that's under way, or finish forwarding its links, and it waits for longer if the system suspends the copier's thread in it.
- **How are writers slowed?** Here they do some of the copier's work, and don't sleep, so it helps even if the copier's thread gets no time.
- **Should there be a fixed limit on how much one change is slowed?** The spec only limits the switch. Here the limit is in proportion to the change, so a very large one can take as long as the rest of the collection. A fixed one would let such changes fill the heap first, and the same work would then come in a forced switch.
- **Has memory run out when a safepoint asks for more room than is free?** Here it has, and collections take no account of what earlier safepoints asked for. So a program that always asks for a large worst case gets forced switches, even with an idle copier. The alternative is to keep that much in reserve, which means more collections and earlier slowing.
- **Should a safepoint that can't succeed fail at once?** Here each one collects first, even if it asks for more than the capacity, so that its failure says exactly how much room there is. A program that retries pays a full pause each time.
- **Should a Ref from another heap always be refused?** Here it may read or write an unrelated object, since every heap's addresses start at 0. The alternatives are a Ref of twice the size with another check on every read, or a random first address, for which users would have to grant `Random`.
- **What does a batch's lock cover?** Here it covers reading the originals and the log. The copier's thread forwards the links that it copied after it has let go, while the program writes.
- **Who starts the background thread?** Here the program does, and calls `run_copier` on it. A package that started a thread itself would have to be trusted with all of its user's rights.

## Rules that must always hold
1. After a switch, everything that I can reach is as it was, field for field. No write is lost.
2. Reading never looks up where an object is going, and never waits for the copier.
3. An immutable object is never logged, and a field that I write many times waits in the log once.
4. A switch never pauses me for more than my budget, unless memory has run out.
5. If my writes keep growing the log, I'm slowed down, and the collection still ends. I'm only slowed in proportion to what I write and allocate.
6. I'm only told that memory has run out if what I can reach leaves too little room.

## Other rules
- A change counts as growing the log if it adds an entry, and leaves the log longer than the budget and no shorter than the last change did. A shorter log counts as longer than the budget if more entries than that have been added since the copier last scanned a word or caught up. Once more than `patience` have, each change takes two steps for each entry that it adds, until the switch.
- Allocation is slowed too, once half of the room that a collection began with is gone. A change then takes a step for each entry that it added, and twice as large a share of the possible remaining steps as it took of the remaining room, so a very large allocation can finish the copy.
- With no copier's thread, a collection only moves on in pauses and slowed changes, so it needn't end until the heap fills.
- A safepoint may find that the work is deeper than it looked. It then stops at the budget without switching, and no other tries until the copier has caught up.
- Writes aren't logged between collections, or to an object that was made in the same change.
- An object that dies after the copier has found it stays until the next collection.
- The roots take `size_of(root_count, 0)` words of the capacity.
- While there's anything to scan, the log isn't replayed until it has 64 entries, or a sixteenth of the budget if that's fewer.
- Until its first collection, a heap maps five thirds of what it holds, in both spaces. Anything more is mapped when it's first used.
- Addresses are never reused, so a heap panics when 2^64 of them are gone. That takes over six billion switches at the largest capacity, and more at a smaller one.
