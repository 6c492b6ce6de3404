# Reviews

## 2027-01-08, at f2a3780
One bug, in pacing. I saw no lost write, wrong read, wrong handle or false refusal.

### What I tried
All of it ran in a separate program that added the package, with real threads.
- 40,000 random programs against a model of my own, with 2.5 million switches. They mixed every small shape and large ones, both kinds of handle, no roots, no room, failed changes, and options from their least to 2^55. They ran with no copier, one, two, an isolated one and one that's canceled and restarted, and 1,500 ran again on one core. Every graph, cleared handle and refusal matched.
- README.md's first example, a heap in a task and behind a shared port, a random graph of 20 million objects, and a capacity of 1.4 billion with an object of 1.2 billion words. This machine refused the address space for the largest capacity, so that wasn't tried.
- The same work cut into changes in different ways, which found the bug.

### Bug: making a table in one change and linking it in the next forces every switch
**Input.** Each event builds a table, publishes it in a second change, and calls a safepoint. At most 4% of the heap is in use.

```stet
var heap = Heap.new(Options { capacity: 100_000, reserve: 2001 })
for _ in 0..2000 {
  routes = heap.change(editor => editor.new_mutable(0, 2000))
  heap.change(editor => editor.set_root(0, routes))
  heap.safepoint(room: 2001)
}
```

**The right answer** is that `heap.stats.forced_switches` is 0, as it is when the two changes are one. README.md says that slowing the writers "ends the collection within the budget, even if the copier never runs", and that "no run of writes keeps a copier that does run from ending it". NOTES.md's rule 5 says that the collection still ends. The program follows README.md's advice too: each change is small beside the room, and `reserve` is the most that it asks for.

**What it did.** No collection ended until the heap was full, and each then ignored the budget.

| Forced switches, of all switches | Two changes | One change |
|-|-|-|
| No copier's thread | 53 of 53 | 0 of 55 |
| With the thread | 53 of 53 | 0 of 55 |
| With the thread, and a sleep of 1 ms after each safepoint | 62 of 62 | 0 of 68 |

It's the same with no reserve. With the default budget, it happens for a table of 1,024 numbers and not for one of 1,023. With the thread, and a table that's a chain of 100,000 objects in a heap of 15 million words, 9 of 9 were forced and a safepoint took 9.6 ms. That run had no forced switch if it slept just before each safepoint, and not just after.

### For the owner to decide
These look deliberate, or aren't ruled out, but each could hurt a user.
1. **Running out of handles starts no collection.** The ticket's case 6, with a capacity of 1,000,000 in place of 2,000, had 99,600 of its 100,000 takes fail with `NoHandle`. All 200 handles led to dead objects, but none is cleared until half of the room is used. README.md's caches don't say to call `start_collection` then.
2. **With no copier's thread, safepoints alone may never end a collection.** With `handle_count: 2000` and one object, `start_collection` and 10 million safepoints made no switch. With 1,000 it took one safepoint. So a loop on `is_collecting()` hangs. Only NOTES.md warns of it.
3. **Another heap's Ref or handle can act on this heap, silently.** With two heaps built alike, their first handles were equal. One heap's Ref read the other's object, and releasing one heap's handle in the other released that heap's own. README.md says only that it "may go unnoticed".
4. **A reserve that can only just be kept makes small changes copy the whole heap.** With 3 million live words and 100,010 free, 500 events of 3 words took 7.2 s and 166 collections with `reserve: 100_000`, and 0.4 ms with none. README.md warns of it, but a growing table can drift into it.
5. **A heap that's made inside `tasks.isolated` is very slow, and nothing says so at run time.** During a collection, at 16 million words, an event took 100 ms in place of 1 µs. README.md says not to do it.
6. **The budget doesn't bound time.** On the graph of 20 million objects, the worst safepoint of each collection took from 2 to 13 ms, though none was forced, and up to 8 ms with `new_resident`. README.md's worst figure is 0.6 ms, for a much smaller heap. I didn't separate the machine's noise from the collector's work.
