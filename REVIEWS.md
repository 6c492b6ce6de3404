# Reviews

## 2027-01-08, at f2a3780
One bug, in pacing. I saw no lost write, wrong read, wrong handle or false refusal.

### What I tried
All of it ran in a separate program that added the package, with real threads.
- 40,000 random programs against a model of my own, with 2.5 million switches. They mixed every small shape and large ones, both kinds of handle, no roots, no room, failed changes, and options from their least to 2^55. They ran with no copier, one, two, an isolated one and one that's canceled and restarted, and 1,500 ran again on one core. Every graph, cleared handle and refusal matched.
- README.md's first example, a heap in a task and behind a shared port, a random graph of 20 million objects, and a capacity of 1.4 billion with an object of 1.2 billion words. This machine refused the address space for the largest capacity, so that wasn't tried.
- The same work cut into changes in different ways, which found the bug.

### Bug: making a table in one change and linking it in the next forces every switch
**Input.** Each event builds a table, publishes it in a second change, and calls a safepoint. At most 4% of the heap is in use.

```stet
var heap = Heap.new(Options { capacity: 100_000, reserve: 2001 })
for _ in 0..2000 {
  routes = heap.change(editor => editor.new_mutable(0, 2000))
  heap.change(editor => editor.set_root(0, routes))
  heap.safepoint(room: 2001)
}
```

**The right answer** is that `heap.stats.forced_switches` is 0, as it is when the two changes are one. README.md says that slowing the writers "ends the collection within the budget, even if the copier never runs", and that "no run of writes keeps a copier that does run from ending it". NOTES.md's rule 5 says that the collection still ends. The program follows README.md's advice too: each change is small beside the room, and `reserve` is the most that it asks for.

**What it did.** No collection ended until the heap was full, and each then ignored the budget.

| Forced switches, of all switches | Two changes | One change |
|-|-|-|
| No copier's thread | 53 of 53 | 0 of 55 |
| With the thread | 53 of 53 | 0 of 55 |
| With the thread, and a sleep of 1 ms after each safepoint | 62 of 62 | 0 of 68 |

It's the same with no reserve. With the default budget, it happens for a table of 1,024 numbers and not for one of 1,023. With the thread, and a table that's a chain of 100,000 objects in a heap of 15 million words, 9 of 9 were forced and a safepoint took 9.6 ms. That run had no forced switch if it slept just before each safepoint, and not just after.

### For the owner to decide
These look deliberate, or aren't ruled out, but each could hurt a user.
1. **Running out of handles starts no collection.** The ticket's case 6, with a capacity of 1,000,000 in place of 2,000, had 99,600 of its 100,000 takes fail with `NoHandle`. All 200 handles led to dead objects, but none is cleared until half of the room is used. README.md's caches don't say to call `start_collection` then.
2. **With no copier's thread, safepoints alone may never end a collection.** With `handle_count: 2000` and one object, `start_collection` and 10 million safepoints made no switch. With 1,000 it took one safepoint. So a loop on `is_collecting()` hangs. Only NOTES.md warns of it.
3. **Another heap's Ref or handle can act on this heap, silently.** With two heaps built alike, their first handles were equal. One heap's Ref read the other's object, and releasing one heap's handle in the other released that heap's own. README.md says only that it "may go unnoticed".
4. **A reserve that can only just be kept makes small changes copy the whole heap.** With 3 million live words and 100,010 free, 500 events of 3 words took 7.2 s and 166 collections with `reserve: 100_000`, and 0.4 ms with none. README.md warns of it, but a growing table can drift into it.
5. **A heap that's made inside `tasks.isolated` is very slow, and nothing says so at run time.** During a collection, at 16 million words, an event took 100 ms in place of 1 µs. README.md says not to do it.
6. **The budget doesn't bound time.** On the graph of 20 million objects, the worst safepoint of each collection took from 2 to 13 ms, though none was forced, and up to 8 ms with `new_resident`. README.md's worst figure is 0.6 ms, for a much smaller heap. I didn't separate the machine's noise from the collector's work.

## 2027-01-08, at 3c1218d
Two more bugs: a busy writer shuts the copier's thread out, and a small heap takes several times the memory that's stated. The bug above is still open, since no code has changed. I didn't repeat its comparison with a model.

### What I tried
All of it ran in a separate program that added the package, with real threads on four cores, unless it says one.
- Changes of different lengths, with different gaps between them, which found the first bug.
- Memory at capacities from 10 to 100 million, and with up to 10 million handles, which found the second.
- A heap of 16 million words behind a shared port, called during collections from `tasks.isolated`, nested or with limits, and a heap whose own task was canceled. Each ran with no copier, a plain one and an isolated one. None hung or copied the space.
- 20,000 heaps and threads that were made and dropped, and 50 million events on one heap. Neither leaked. A program that fails before it makes its heap ends the copier's thread.
- Keeping the slice from `numbers` across a safepoint, or passing it to `new_immutable`. The compiler refuses both.

### Bug 1: changes that come back to back keep a running copier from ending the collection
**Input.** The copier's thread is started as in README.md's first example. Each event rewrites a table of costs in one change, and calls a safepoint.

```stet
var heap = Heap.new(Options { capacity: 1_000_000, handle_count: 1 })
weak = heap.change(editor => {
  table = editor.new_mutable(0, 100_000)
  editor.set_root(0, table)
  editor.new_weak_handle(editor.new_mutable(0, 1))
})
heap.start_collection()
start = Clock.monotonic()
var events = 0
while heap.is_collecting() and Clock.monotonic() - start < 60s {
  table = heap.root(0) else panic("it was set")
  heap.change(editor => {
    for index in 0..100_000 { editor.set_number(table, index, events) }
  })
  heap.safepoint(room: 0)
  events += 1
}
```

**The right answer** is a switch within milliseconds, after which `weak` is cleared. README.md says that "no run of writes keeps a copier that does run from ending it", and tells you to "put related writes in one change". This isn't the earlier bug, or the earlier item 2: the loop makes no object and sets no link, and the thread is running.

**What it did.** In three runs of five it was still collecting after 60 s and 230,000 events, with `weak` not cleared and `writer_steps` at 0. The other two took 28 s and 48 s. With a busy wait of 10 µs after each event it took 5 to 7 ms, and with a sleep of 1 ms, 8 to 10 ms.

It depends on timing, but not on large changes, and `run_isolated_copier` does it too. A daemon that works through a backlog could meet either of these:
- With a million live objects, each change read 1,000 of them and set one number, in about 3 µs. Four runs of four hadn't switched after 10 s and 3 million events. With 100 reads it took 0.35 s.
- With 200,000 roots in a capacity of 2,400,000, each change replaced 100 roots' objects of 4 numbers. Those collections ended, but the writer did the copying: `writer_steps` was 149 to 151 million with the thread, and 151 million without it. With one object in each change, it was 0 with the thread.

### Bug 2: a small heap takes up to seven times the memory that README.md gives
**Input.** A program that only calls `Heap.new_resident(Options { capacity })`.

**The right answer** is about 26 bytes a word. README.md says that it "maps both spaces up front instead, at 26 bytes a word", and names no fixed cost. Someone who sizes a heap for a router with 64 MB would rely on that.

**What it did.** These are the process's peak resident memory, in MiB.

| Capacity | At 26 bytes a word | Measured |
|-|-|-|
| 262,144 | 6.5 | 50 |
| 524,287 | 13 | 55 |
| 524,288 | 13 | 96 |
| 1,000,000 | 25 | 108 |
| 10,000,000 | 248 | 333 |
| 100,000,000 | 2,480 | 2,590 |

`Heap.new` can do the same, though NOTES.md says that it "maps five thirds of what it holds". With a capacity of 1,000,000, I made one mutable and one immutable object for each count of links and of numbers from 0 to 15, a change for each pair. The heap held 8,196 words, and the process took 105 MiB.

### For the owner to decide
These are documented, but each could hurt a user. They follow the six above.

7. **Oversized requests among ordinary ones force a whole collection each.** With 3 million live words of 6 million, 200 safepoints that asked for 4 million made 2 forced switches, in 16 ms. With one object of 2 words made after each, they made 201, in 1.5 s. If a daemon takes `room` from the size of a message, one neighbor can pause it at will. README.md gives the rule, but doesn't say to limit what's asked for.
8. **On one core, the copier's thread lengthens the worst pause.** With 200,000 roots and one object replaced at each event, the worst change took 4 to 8 ms and the worst safepoint 2 ms. Without the thread they took at most 1.5 and 0.3 ms, though the run took 60% longer. Many routers have one core, and README.md's example always starts the thread. Only NOTES.md says that a pause waits for a suspended copier.
