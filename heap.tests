// There's no copier's thread in these tests. They run its batches themselves.
import random
import sim
import ./editor { NoRoom }
import ./helpers { add_ballast, add_chain, add_garbage, catch_up, replace_table, write_costs }
import ./model { Field, Model, Object, largest_object }

with Collector = new_collector()

test "a collection starts once half of the room is used, and objects only move at a safepoint" {
  var heap = Heap.new(Options { capacity: 102 })
  for _ in 0..5 { replace_table(edit heap, 10) }
  expect not heap.is_collecting() and heap.stats.logged_writes == 0
  replace_table(edit heap, 10)
  expect heap.is_collecting()

  costs = try heap.root(0)
  catch_up()
  write_costs(edit heap, 0, 1, 5)
  expect heap.root(0) == costs and heap.number(costs, 0) == 5

  heap.safepoint(room: 0)
  expect heap.root(0) != costs and heap.number(try heap.root(0), 0) == 5
  expect heap.room() == 90 and not heap.is_collecting()
  expect heap.stats == Stats { switches: 1, longest_pause: 1, logged_writes: 1 }
}

test "the next collection waits for half of the room that a switch left" {
  var heap = Heap.new(Options { capacity: 102 })
  replace_table(edit heap, 80)
  heap.safepoint(room: 0)
  expect heap.stats.switches == 1 and heap.room() == 20

  words = each(10, 11)
  replace_table(edit heap, words)
  expect heap.is_collecting() == (words > 10)
}

test "a Ref from before a switch is refused, even if it was made during the collection" {
  var heap = Heap.new(Options { capacity: 100 })
  heap.start_collection()
  replace_table(edit heap, 10)
  stale = try heap.root(0)
  for _ in 0..each(1, 2) {
    heap.start_collection()
    heap.safepoint(room: 0)
  }

  sim.allow_panics(1)
  expect tasks.isolated(() => heap.link_count(stale)) fails tasks.StopReport { .. }
}

test "a batch takes no more than its size" {
  var heap = Heap.new(Options { capacity: 1000, batch_size: 10 })
  replace_table(edit heap, 98)
  heap.start_collection()
  var batches = 0
  while handover.run_batch() { batches += 1 }
  expect batches == 10
}

test "a change goes ahead while the copier is aside, and its write wins over the loose end" {
  var heap = Heap.new(Options { capacity: 100, root_count: 2, batch_size: 2 })
  replace_table(edit heap, 10)
  heap.start_collection()
  :loose_ends(copier) = Workbench.advance(0, :side_table) else panic("one root has been copied")

  replace_table(edit heap, 20)
  _ = Workbench.put_copier(SideTable.tie_up(copier))
  heap.safepoint(room: 0)
  expect heap.stats.switches == 1 and heap.numbers(try heap.root(0)).size == 19
}

test "no batch starts once a writer is waiting" {
  var heap = Heap.new(Options { capacity: 100, batch_size: 1 })
  heap.start_collection()
  expect handover.run_batch()
  Noticeboard.recall()
  expect not handover.run_batch()
}

test "a late report neither lets a batch past a waiting writer, nor puts off the switch" {
  var heap = Heap.new(Options { capacity: 100, batch_size: 1 })
  heap.start_collection()
  late = handover.Notice { loan_number: Noticeboard.read().loan_number, outlook: Outlook {} }
  replace_table(edit heap, 10)
  Noticeboard.report(late)
  heap.safepoint(room: 0)
  expect heap.stats.switches == 1

  heap.start_collection()
  current = Noticeboard.read()
  Noticeboard.recall()
  Noticeboard.report(current)
  expect not handover.run_batch()
}

test "a log that's longer than the budget puts off the switch" {
  var heap = Heap.new(Options { capacity: 1000, pause_budget: 10 })
  replace_table(edit heap, 100)
  heap.start_collection()
  catch_up()
  writes = each(9, 10, 11, 99)
  write_costs(edit heap, 0, writes, 5)
  heap.safepoint(room: heap.room())
  expect heap.is_collecting() == (writes > 10)
  expect heap.stats.longest_pause == if writes > 10 { 0 } else { writes }
}

test "when memory has run out, the switch ignores the budget" {
  var heap = Heap.new(Options { capacity: 302, pause_budget: 10 })
  for _ in 0..2 { replace_table(edit heap, 100) }
  write_costs(edit heap, 0, 99, 5)
  heap.safepoint(room: 100)
  expect heap.stats.switches == 0

  heap.safepoint(room: 101)
  expect heap.stats.forced_switches == 1 and heap.room() == 200
  expect heap.numbers(try heap.root(0)) == List.filled(99, 5)
}

test "what died after it was copied is freed before memory is refused" {
  var heap = Heap.new(Options { capacity: 102, pause_budget: each(0, 10) })
  replace_table(edit heap, 100)
  catch_up()
  heap.change(editor => editor.set_root(0, none))
  heap.safepoint(room: 100)
  expect heap.room() == 100
}

test "a heap that has refused memory keeps its objects, and recovers" {
  var heap = Heap.new(Options { capacity: 102 })
  replace_table(edit heap, 90)
  write_costs(edit heap, 0, 89, 5)
  expect heap.safepoint(room: 11) fails OutOfMemory { wanted: 11, room: 10 }
  expect heap.numbers(try heap.root(0)) == List.filled(89, 5)

  replace_table(edit heap, 10)
  expect heap.safepoint(room: 90) succeeds
}

test "a refusal says what was wanted, and what there is" {
  var heap = Heap.new(Options { capacity: 102 }), messages = List<Text>()
  replace_table(edit heap, 90)
  add_garbage(edit heap, 11) catch refusal { messages.push("{refusal}") }
  heap.safepoint(room: 11) catch refusal { messages.push("{refusal}") }
  costs = try heap.root(0)
  _ = heap.change(editor => editor.new_strong_handle(costs)) catch refusal {
    messages.push("{refusal}")
  }

  expect messages == [
    "an object needs 11 words, and 10 are free until a safepoint",
    "11 words are wanted, and the heap's capacity leaves 10",
    "no handle is free, and the heap's limit is 0",
  ]
}

test "the smallest heaps collect" {
  capacity = each(2, 3)
  var heap = Heap.new(Options { capacity, root_count: each(0, 1) })
  heap.start_collection()
  expect heap.safepoint(room: 2) fails OutOfMemory { wanted: 2, room: capacity - 2 }
  expect heap.stats.switches == 1
}

test "asking for more than an empty heap has is refused without collecting" {
  var heap = Heap.new(Options { capacity: 102 })
  add_garbage(edit heap, 40)
  expect heap.safepoint(room: 101) fails OutOfMemory { wanted: 101, room: 60 }
  expect heap.stats.switches == 0 and not heap.is_collecting()

  heap.safepoint(room: 100)
  expect heap.stats.switches == 1 and heap.stats.forced_switches == 1
}

test "asking for more than an empty heap has still switches, if that fits the budget" {
  pause_budget = each(1024, 0)
  var heap = Heap.new(Options { capacity: 102, pause_budget })
  add_garbage(edit heap, 60)
  expect heap.is_collecting()
  (room, switches) = if pause_budget > 0 { (100, 1) } else { (40, 0) }
  expect heap.safepoint(room: 101) fails OutOfMemory { wanted: 101, room }
  expect heap.stats.switches == switches and heap.stats.forced_switches == 0
}

test "an empty heap's room allows for the roots, and not for the reserve" {
  (root_count, most) = each((0, 100), (1, 100), (2, 99), (50, 51))
  var heap = Heap.new(Options { capacity: 102, root_count, reserve: each(0, 20) })
  add_garbage(edit heap, 2)
  expect heap.safepoint(room: most + 1) fails OutOfMemory { wanted: most + 1, room: most - 2 }
  expect heap.safepoint(room: most) succeeds
}

// Returns a heap that has collected and then refused, with a table of 90 words and 10 free.
fn refusing_heap(pause_budget: Size = 1024) -> Heap {
  var heap = Heap.new(Options { capacity: 102, pause_budget })
  replace_table(edit heap, 90)
  expect heap.safepoint(room: 11) fails OutOfMemory { wanted: 11, room: 10 }
  expect heap.stats.switches == 2
  heap
}

test "a refusal is repeated without collecting, until something may have died" {
  var heap = refusing_heap()
  expect heap.stats.forced_switches == 1
  for wanted in [11, 50] {
    expect heap.safepoint(wanted) fails OutOfMemory { wanted, room: 10 }
  }

  write_costs(edit heap, 0, 1, 5)
  expect heap.safepoint(room: 11) fails OutOfMemory { wanted: 11, room: 10 }
  heap.safepoint(room: 10)
  expect heap.stats.switches == 2 and heap.stats.forced_switches == 1
  expect heap.number(try heap.root(0), 0) == 5

  add_garbage(edit heap, 4)
  expect heap.safepoint(room: 11) fails OutOfMemory { wanted: 11, room: 10 }
  expect heap.stats.forced_switches == 2

  expect heap.change(editor => {
    editor.set_root(0, none)
    editor.new_mutable(0, 49)
  }) fails NoRoom { .. }

  expect heap.safepoint(room: 100) succeeds
}

test "an object that didn't fit wasn't made, so the refusal still stands" {
  var heap = refusing_heap()
  expect add_garbage(edit heap, 11) fails NoRoom { .. }
  expect heap.safepoint(room: 11) fails OutOfMemory { wanted: 11, room: 10 }
  expect heap.stats.switches == 2
}

test "a repeated refusal keeps to the budget during a collection, and outlasts its switch" {
  var heap = refusing_heap(pause_budget: 10)
  heap.start_collection()
  write_costs(edit heap, 0, 5, 7)
  expect heap.safepoint(room: 11) fails OutOfMemory { wanted: 11, room: 10 }
  expect heap.is_collecting() and heap.stats.longest_pause <= 10

  catch_up()
  for _ in 0..2 {
    expect heap.safepoint(room: 11) fails OutOfMemory { wanted: 11, room: 10 }
  }

  expect heap.stats.switches == 3 and heap.stats.forced_switches == 2
}

test "a refusal that switched within the budget doesn't settle the next, since it keeps garbage" {
  var heap = Heap.new(Options { capacity: 102 })
  replace_table(edit heap, 60)
  catch_up()
  heap.change(editor => editor.set_root(0, none))
  expect heap.safepoint(room: 101) fails OutOfMemory { wanted: 101, room: 40 }
  expect heap.stats.switches == 1
  expect heap.safepoint(room: 100) succeeds
}

test "the writes of a change that fails still reach the replica" {
  var heap = Heap.new(Options { capacity: 100 })
  replace_table(edit heap, 60)
  costs = try heap.root(0)
  catch_up()
  expect heap.change(editor => {
    editor.set_number(costs, 0, 5)
    editor.new_mutable(0, 100)
  }) fails NoRoom { .. }

  heap.safepoint(room: 0)
  expect heap.stats.switches == 1 and heap.number(try heap.root(0), 0) == 5
}

test "writers that outrun the copier are slowed, until the switch fits the budget" {
  var heap = Heap.new(Options { capacity: 5000, batch_size: 5, pause_budget: 10, patience: 3 })
  batches = each(0, 1, 4)
  replace_table(edit heap, 1001)
  heap.start_collection()
  var round = 0
  while heap.is_collecting() and round < 100 {
    start = round * 20 % 1000
    write_costs(edit heap, start, start + 20, round)
    expect (heap.stats.writer_steps > 0) == (round >= 3)
    heap.safepoint(room: 0)
    for _ in 0..batches { _ = handover.run_batch() }
    round += 1
  }

  expect heap.stats.switches == 1 and heap.stats.forced_switches == 0
  expect heap.stats.longest_pause <= 10

  // The next collection starts with a clean slate.
  writer_steps = heap.stats.writer_steps
  heap.start_collection()
  write_costs(edit heap, 0, 20, 0)
  expect heap.stats.writer_steps == writer_steps
}

test "a change is slowed in proportion to the room that it takes" {
  var heap = Heap.new(Options { capacity: 10_000, root_count: 2, pause_budget: 0 })
  add_ballast(edit heap, 5997)
  add_garbage(edit heap, 2000)
  expect heap.is_collecting() and heap.room() == 2000 and heap.stats.writer_steps == 0

  // There are 6000 live words, and a little over 8000 that might be.
  (words, steps) = each((2, 20), (100, 1000), (1000, 6000))
  add_garbage(edit heap, words)
  expect heap.stats.writer_steps == steps
}

test "steady allocation forces no switch, even if the copier never runs" {
  var heap = Heap.new(Options { capacity: 5000, root_count: 2, pause_budget: 10 })
  add_ballast(edit heap, each(101, 2001, 4501))
  for _ in 0..2000 {
    heap.safepoint(room: 10)
    replace_table(edit heap, 10)
  }

  expect heap.stats.switches >= 4 and heap.stats.forced_switches == 0
}

test "a collection ends though each change puts back the entries that a batch replayed" {
  var heap = Heap.new(Options { capacity: 20_000, root_count: 2 })
  replace_table(edit heap, 501)
  add_chain(edit heap, 2000)
  heap.start_collection()

  // This pause runs out of budget. After 13 batches, the work that's left would fit it.
  heap.safepoint(room: 0)
  for _ in 0..each(13, 0) { expect handover.run_batch() }
  for round in 0..50 {
    write_costs(edit heap, 0, 500, round)
    _ = handover.run_batch()
    heap.safepoint(room: 0)
  }

  expect heap.stats.switches == 1 and heap.stats.forced_switches == 0
}

test "writers aren't slowed while the scan moves on, or once the copier has caught up" {
  var heap = Heap.new(Options { capacity: 1000, batch_size: 8, pause_budget: 5, patience: 0 })
  replace_table(edit heap, 100)
  heap.start_collection()
  for round in 0..50 {
    write_costs(edit heap, 0, 4, round)
    expect handover.run_batch()
  }

  expect not handover.run_batch() and heap.stats.writer_steps == 0
}

test "no run of writes keeps a collection from ending, while the copier gets turns" (seed: u32) {
  var rng = random.new(seed)
  options = Options {
    capacity: 300,
    root_count: 2,
    batch_size: 1 + rng.below(8),
    pause_budget: rng.below(40),
    patience: rng.below(4),
  }

  var heap = Heap.new(options)
  replace_table(edit heap, 50)
  add_chain(edit heap, rng.below(30))
  heap.start_collection()
  (fewest_writes, spread) = (rng.below(30), 1 + rng.below(10))
  for round in 0..5000 {
    start = rng.below(spread)
    write_costs(edit heap, start, start + fewest_writes + rng.below(spread), round)
    heap.safepoint(room: 0)
    if not heap.is_collecting() { break }
    _ = handover.run_batch()
  }

  expect heap.stats.switches == 1 and heap.stats.longest_pause <= options.pause_budget
}

test "safepoints alone end a collection, with no copier's thread" {
  (handle_count, words, room) = each((2000, 2, 997_996), (0, 5001, 994_997))
  (pause_budget, most_safepoints) = each((1024, 1000), (1, 1_000_000))
  var heap = Heap.new(Options { capacity: 1_000_000, handle_count, pause_budget })
  replace_table(edit heap, words)
  heap.start_collection()
  for _ in 0..most_safepoints {
    heap.safepoint(room: 0)
    if not heap.is_collecting() { break }
  }

  expect heap.stats.switches == 1 and heap.room() == room
  expect heap.stats.forced_switches == 0 and heap.stats.longest_pause <= pause_budget
}

test "safepoints take no steps with a budget of 0, or while the copier keeps up" {
  (pause_budget, batches) = each((0, 0), (10, 1))
  var heap = Heap.new(Options { capacity: 100_000, batch_size: 32, pause_budget })
  replace_table(edit heap, 49_000)
  heap.start_collection()
  has_changes = each(false, true)
  for _ in 0..1500 {
    if has_changes {
      heap.change(_ => {})
    }

    for _ in 0..batches { expect handover.run_batch() }
    heap.safepoint(room: 0)
  }

  expect heap.is_collecting() and heap.stats == Stats {}
}

test "a collection ends though changes that add nothing to the log shut the copier out" {
  var heap = Heap.new(Options { capacity: 1000, pause_budget: 10 })
  replace_table(edit heap, 101)
  heap.start_collection()
  if each(false, true) { catch_up() }
  var event = 0
  while heap.is_collecting() and event < 2000 {
    event += 1
    write_costs(edit heap, 0, 100, event)
    heap.safepoint(room: 0)
  }

  expect heap.stats.switches == 1 and heap.stats.longest_pause <= 10
  expect heap.numbers(try heap.root(0)) == List.filled(100, event)
}

test "writers get their patience before a collection is made to end" {
  (patience, last_event) = each((4, 136), (1000, 1132))
  var heap = Heap.new(Options { capacity: 1000, pause_budget: 10, patience })
  replace_table(edit heap, 101)
  heap.start_collection()
  for event in 1..=last_event {
    expect heap.is_collecting()
    write_costs(edit heap, 0, 100, event)
    heap.safepoint(room: 0)
  }

  expect heap.stats.switches == 1 and heap.stats.forced_switches == 0
  expect heap.numbers(try heap.root(0)) == List.filled(100, last_event)
}

test "no run of takes and releases keeps a collection from ending, while the copier gets turns" {
  options = Options { capacity: 1000, handle_count: 200, batch_size: 4, pause_budget: 5 }
  var heap = Heap.new(options), held = List<Handle>()
  (is_weak, batches) = (each(false, true), each(1, 12))
  heap.change(editor => {
    for label in 0..50 {
      object = editor.new_immutable([], [label])
      held.push(editor.new_strong_handle(object))
    }
  })

  heap.start_collection()
  var others = List<Handle>()
  for _ in 0..200 {
    writer_steps = heap.stats.writer_steps
    heap.change(editor => {
      while others.pop() is some(handle) { editor.release(handle) }
      for handle in held {
        object = editor.target(handle) else panic("it's strong")
        others.push(
          if is_weak { editor.new_weak_handle(object) } else { editor.new_strong_handle(object) }
        )
      }
    })

    expect heap.stats.writer_steps - writer_steps <= 2 * held.size
    heap.safepoint(room: 0)
    if not heap.is_collecting() { break }
    for _ in 0..batches { _ = handover.run_batch() }
  }

  expect heap.stats.switches == 1 and heap.stats.longest_pause <= 5
}

test "rewriting fields doesn't use up the steps that allocation is charged" {
  var heap = Heap.new(Options { capacity: 1000, root_count: 2, pause_budget: 50 })
  replace_table(edit heap, 50)
  add_chain(edit heap, 350)
  writes = each(0, 10, 20, 49)
  while heap.stats.switches == 0 {
    costs = try heap.root(0)
    heap.change(editor => {
      for index in 0..writes { editor.set_number(costs, index, 1) }
      _ = editor.new_mutable(0, 1)
    })

    heap.safepoint(room: 40)
  }

  expect heap.stats.forced_switches == 0
}

test "a collection starts once half of the room outside the reserve is used" {
  var heap = Heap.new(Options { capacity: 102, reserve: 40 })
  expect heap.room() == 100
  add_garbage(edit heap, 30)
  expect not heap.is_collecting()
  add_garbage(edit heap, 2)
  expect heap.is_collecting()
}

test "half of an odd room is rounded the same way with a reserve as with none" {
  (reserve, words) = (each(0, 1, 40), each(50, 51))
  var heap = Heap.new(Options { capacity: 103 + reserve, reserve })
  add_garbage(edit heap, words)
  expect heap.is_collecting() == (words > 50)
}

test "the reserve can be asked for and used" {
  var heap = Heap.new(Options { capacity: 102, reserve: 40 })
  heap.safepoint(room: 100)
  expect add_garbage(edit heap, 101) fails NoRoom { wanted: 101, room: 100 }
  add_garbage(edit heap, 100)
  expect heap.room() == 0 and heap.stats.switches == 0
}

test "a reserve that a new heap can't keep is ignored" {
  var heap = Heap.new(Options { capacity: 102, reserve: each(100, 500, 1 << 56) })
  add_garbage(edit heap, 50)
  expect not heap.is_collecting()
  add_garbage(edit heap, 2)
  expect heap.is_collecting()
}

test "a reserve that a switch can't keep is ignored, until one can" {
  var heap = Heap.new(Options { capacity: 102, reserve: 40 })
  replace_table(edit heap, 60)
  heap.safepoint(room: 0)
  replace_table(edit heap, 20)
  expect heap.stats.switches == 1 and not heap.is_collecting()
  add_garbage(edit heap, 2)
  expect heap.is_collecting()

  heap.safepoint(room: 0)
  add_garbage(edit heap, 20)
  expect heap.room() == 60 and not heap.is_collecting()
  add_garbage(edit heap, 2)
  expect heap.is_collecting()
}

test "a change is slowed in proportion to the room that it takes outside the reserve" {
  var heap = Heap.new(Options { capacity: 13_000, reserve: 3000, root_count: 2, pause_budget: 0 })
  add_ballast(edit heap, 5997)
  expect heap.is_collecting()
  add_garbage(edit heap, 2000)
  expect heap.stats.writer_steps == 0
  add_garbage(edit heap, 100)
  expect heap.stats.writer_steps == 1000 and heap.room() == 4900

  // Reaching into the reserve finishes the copy, so the switch fits even this budget.
  add_garbage(edit heap, 1901)
  expect heap.stats.writer_steps == 6000
  heap.safepoint(room: 3000)
  expect heap.stats.switches == 1 and heap.stats.forced_switches == 0
}

test "the change that starts a collection isn't slowed, even if it reaches into the reserve" {
  var heap = Heap.new(Options { capacity: 10_002, reserve: 4000 })
  replace_table(edit heap, 3000)
  (pieces, writer_steps, forced_switches) =
    each<(List<Size>, Int, Int)>(([3002], 0, 1), ([2, 3000], 3002, 0))
  for words in pieces { add_garbage(edit heap, words) }
  expect heap.stats.writer_steps == writer_steps

  heap.safepoint(room: 4000)
  expect heap.stats.switches == 1 and heap.stats.forced_switches == forced_switches
  expect heap.room() == 7000
}

test "linking each table in a later change forces no switch" {
  var heap = Heap.new(Options { capacity: 1000, pause_budget: 10, reserve: each(21, 0) })
  for _ in 0..200 {
    costs = heap.change(editor => editor.new_mutable(0, 20))
    heap.change(editor => editor.set_root(0, costs))
    heap.safepoint(room: 21)
  }

  expect heap.stats.switches > 0 and heap.stats.forced_switches == 0
}

// A program whose objects are often linked long after they're made.
type Builder {
  rng: random.Rng,
  // This leads to what the event has made so far.
  newest: Ref? = none,
  // This may have been set aside in any earlier event.
  set_aside: Handle? = none,
}

// Makes one random edit, which allocates no more than `words`.
fn Builder.take_turn(edit self, edit editor: Editor, words: Size) {
  match @rng.below(9) {
    0 | 1 => editor.set_root(1, @newest)
    2 => if @set_aside is some(handle) { editor.set_root(2, editor.target(handle)) }
    3 => if @newest is some(object) {
      if @set_aside.take() is some(handle) { editor.release(handle) }
      @set_aside = editor.new_weak_handle(object)
    }
    4 => if editor.root(0) is some(costs) {
      for index in 0..@rng.below(20) { editor.set_number(costs, index, 1) }
    }
    else => @newest = editor.new_immutable([@newest], List.filled(@rng.below(words - 1), 0))
  }
}

test "a collection that keeps its reserve ends within the budget, however work is cut" (seed: u32) {
  var rng = random.new(seed), builder = Builder { rng: random.new(seed) }
  (edits, words) = (1 + rng.below(8), 2 + rng.below(30))
  options = Options {
    capacity: 100 + (4 + rng.below(8)) * edits * words,
    root_count: 3,
    handle_count: 1,
    batch_size: 1 + rng.below(30),
    pause_budget: rng.below(12),
    patience: rng.below(5),
    reserve: edits * words,
  }

  var heap = Heap.new(options), keeps_reserve = true
  replace_table(edit heap, 21)
  (longest_change, most_batches, kinds) = (1 + rng.below(3), rng.below(3), 1 + rng.below(2))
  for _ in 0..60 {
    // There are few kinds of event, or a lucky one would end each collection.
    builder.rng = random.new(Int(seed) + 1 + rng.below(kinds))
    builder.newest = none
    var edits_left = edits
    while edits_left > 0 {
      count = min(1 + rng.below(longest_change), edits_left)
      (was_collecting, room, before) = (heap.is_collecting(), heap.room(), heap.stats)
      heap.change(editor => {
        for _ in 0..count { builder.take_turn(edit editor, words) }
      })

      adds_work = heap.room() < room or heap.stats.logged_writes > before.logged_writes
      expect adds_work or heap.stats.writer_steps == before.writer_steps
      if not was_collecting { keeps_reserve = heap.room() > options.reserve }
      for _ in 0..rng.below(most_batches + 1) { _ = handover.run_batch() }
      edits_left -= count
    }

    // If a switch keeps too much garbage, another may be forced after it.
    Stats { switches, forced_switches, .. } = heap.stats
    heap.safepoint(room: options.reserve)
    forced = heap.stats.forced_switches - forced_switches
    if keeps_reserve {
      expect forced == 0 or forced < heap.stats.switches - switches
    }
  }

  expect heap.stats.longest_pause <= options.pause_budget
}

test "safepoints end every collection, whatever the changes and the copier do" (seed: u32) {
  var rng = random.new(seed), builder = Builder { rng: random.new(seed) }
  options = Options {
    capacity: 400,
    root_count: 3,
    handle_count: 1,
    batch_size: 1 + rng.below(8),
    pause_budget: 1 + rng.below(40),
    patience: rng.below(5),
  }

  var heap = Heap.new(options)
  replace_table(edit heap, 21 + rng.below(30))
  add_chain(edit heap, rng.below(60))
  heap.start_collection()

  // The copier's thread may get a batch at each event, now and then, or never after the first.
  batch_every = [1, 1 + rng.below(300), 1 << 30][rng.below(3)]
  (changes, edits, kinds) = (rng.below(3), rng.below(4), 1 + rng.below(3))
  for event in 0..5000 {
    builder.rng = random.new(Int(seed) + 1 + rng.below(kinds))
    for _ in 0..changes {
      heap.change(editor => {
        for _ in 0..edits { builder.take_turn(edit editor, 2) }
      }) catch NoRoom(_) {}
    }

    if event % batch_every == 0 { _ = handover.run_batch() }
    heap.safepoint(room: 0)
    if not heap.is_collecting() { break }
  }

  expect heap.stats.switches == 1 and heap.stats.forced_switches == 0
  expect heap.stats.longest_pause <= options.pause_budget
}

// Runs a random program that always has room, and returns how the heap stood after each change.
fn pacing_of(options: Options, seed: u32) -> List<(Bool, Stats)> {
  with Collector = new_collector() {
    var heap = Heap.new(options), rng = random.new(seed)
    add_chain(edit heap, rng.below(100))
    List.filled_by(200, round => {
      heap.safepoint(room: 0)
      replace_table(edit heap, 2 + rng.below(10))
      write_costs(edit heap, 0, rng.below(2), round)
      if rng.below(4) == 0 { _ = handover.run_batch(:workbench) }
      (heap.is_collecting(), heap.stats)
    })
  }
}

test "a heap with a reserve is paced like one that's that much smaller" (seed: u32, reserve: u16) {
  smaller = Options { capacity: 500, root_count: 2, batch_size: 4, pause_budget: 5 }
  larger = Options { ..smaller, capacity: 500 + Int(reserve), reserve }
  expect pacing_of(larger, seed) == pacing_of(smaller, seed)
}

test "a small heap matches the model, and keeps to its budget while it has room" (seed: u32) {
  var rng = random.new(seed)
  handle_count = each(0, 1 + rng.below(20))
  options = Options {
    capacity: 60 + handle_count + rng.below(200),
    root_count: 8,
    handle_count,
    batch_size: 1 + rng.below(8),
    pause_budget: rng.below(8),
    patience: rng.below(4),
    reserve: each(0, rng.below(300)),
  }

  var heap = if rng.below(2) == 0 { Heap.new(options) } else { Heap.new_resident(options) }
  var model = Model.new(8, handle_count: handle_count)
  for _ in 0..100 {
    edits = rng.below(6)
    wanted = edits * largest_object
    had_room = heap.room() >= wanted
    Stats { switches, forced_switches, .. } = heap.stats
    _ = model.expect_match(heap)
    fits = 9 + handle_count + model.live_words() + wanted <= options.capacity
    if fits {
      heap.safepoint(wanted)
    } else {
      expect heap.safepoint(wanted) fails OutOfMemory { .. }
    }

    if heap.stats.switches > switches { model.note_switch(heap) }
    if not fits { continue }

    expect heap.stats.longest_pause <= options.pause_budget
    if had_room { expect heap.stats.forced_switches == forced_switches }

    heap.change(editor => model.scramble(edit editor, edit rng, edits))
    place = handover.Place.all[rng.below(2)]
    for _ in 0..rng.below(5) { _ = handover.run_batch(place) }
  }

  expect heap.stats.switches > 0
}

test "in a roomy heap, just the failed takes that it could help start a collection" (seed: u32) {
  var rng = random.new(seed)
  handle_count = 1 + rng.below(4)
  var heap = Heap.new(Options { capacity: 10_000, root_count: 2, handle_count })
  var model = Model.new(2, handle_count: handle_count)
  for _ in 0..60 {
    (was_collecting, calls) = (heap.is_collecting(), model.calls_for_collection)
    heap.change(editor => model.scramble(edit editor, edit rng, rng.below(6)))
    expect heap.is_collecting() == (was_collecting or model.calls_for_collection > calls)

    if heap.is_collecting() and rng.below(3) == 0 {
      heap.safepoint(room: 0)
      if not heap.is_collecting() { model.note_switch(heap) }
    }
  }
}

// Runs a random program that often asks for too much, and returns how the heap stood after each
// safepoint. With `skips_known`, it asks for no room where the model knows that it'd be refused.
fn refusals_of(seed: u32, handle_count: WordCount, skips_known: Bool) -> List<(Int, Bool, Stats)> {
  var rng = random.new(seed)
  options = Options {
    capacity: 30 + handle_count + rng.below(60),
    root_count: 4,
    handle_count,
    batch_size: 1 + rng.below(8),
    pause_budget: rng.below(20),
    reserve: rng.below(2) * rng.below(90),
  }

  with Collector = new_collector() {
    var heap = Heap.new(options), model = Model.new(4, handle_count: handle_count)
    var refused_at: Int? = none
    List.filled_by(100, _ => {
      edits = min(rng.below(3), heap.room() / largest_object)
      heap.change(editor => model.scramble(edit editor, edit rng, edits))
      if rng.below(4) == 0 { heap.start_collection() }
      for _ in 0..rng.below(5) { _ = handover.run_batch() }

      _ = model.expect_match(heap)
      empty_room = options.capacity - 5 - handle_count
      true_room = empty_room - model.live_words()
      wanted = [0, heap.room(), true_room, empty_room][rng.below(4)] + rng.below(2)
      is_known = wanted > empty_room or (wanted > heap.room() and refused_at == model.graph_edits)
      Stats { switches, forced_switches, .. } = heap.stats
      if is_known and skips_known {
        heap.safepoint(room: 0)
      } else if wanted <= true_room {
        heap.safepoint(wanted)
      } else {
        room = room_after_refusal(edit heap, wanted)
        expect room == heap.room() and (heap.stats.forced_switches == forced_switches) == is_known
        if wanted <= empty_room { expect room == true_room }
        if not is_known { refused_at = model.graph_edits }
      }

      if heap.stats.switches > switches { model.note_switch(heap) }
      (heap.room(), heap.is_collecting(), heap.stats)
    })
  }
}

fn room_after_refusal(edit heap: Heap, wanted: Size) -> Int {
  heap.safepoint(wanted) catch refusal { return refusal.room }
  panic("the safepoint found more room than there is")
}

test "refusals match the model, and a known one is like asking for no room" (seed: u32) {
  handle_count = each(0, 6)
  expect refusals_of(seed, handle_count, skips_known: false)
    == refusals_of(seed, handle_count, skips_known: true)
}

// This is bench/link_table.stet's load. In the model the table is object 0, and the nodes follow
// it.
const node_count = 100

fn Model.add_nodes(edit self, edit editor: Editor, edit refs: Map<Int, Ref>) {
  nodes = Object { links: List.filled(node_count, none), numbers: [], is_mutable: true }
  table_id = @add(edit editor, edit refs, nodes)
  @set_root(edit editor, refs, 0, table_id)
  for index in 0..node_count {
    id = @add(edit editor, edit refs, Object {
      links: [none],
      numbers: [0, 0, 0],
      is_mutable: true,
    })

    @set_link(edit editor, refs, Field { id: table_id, index }, id)
  }
}

fn Model.advertise(edit self, edit editor: Editor, edit refs: Map<Int, Ref>, id: Int, serial: Int) {
  var rng = random.new(serial)
  links = List<Int?>.filled_by(8, _ => 1 + rng.below(node_count))
  numbers = List.filled_by(8, _ => Int.wrap(rng.next()))
  advertisement = @add(edit editor, edit refs, Object { links, numbers, is_mutable: false })
  @set_link(edit editor, refs, Field { id, index: 0 }, advertisement)
  @set_number(edit editor, refs, Field { id, index: 1 }, serial)
  @set_number(edit editor, refs, Field { id: 1 + rng.below(16), index: 2 }, serial)
}

test "a link table matches the model at every switch" {
  live_words = 3 + 23 * node_count
  batches_per_event = each(0, 1, 3)
  var heap = Heap.new(Options { capacity: 2 * live_words, pause_budget: each(30, 1024) })
  var model = Model.new(1), refs = Map<Int, Ref>(), rng = random.new(1)
  heap.change(editor => {
    model.add_nodes(edit editor, edit refs)
    for id in 1..=node_count { model.advertise(edit editor, edit refs, id, -id) }
  })

  for serial in 0..600 {
    switches = heap.stats.switches
    heap.safepoint(room: 17)
    if heap.stats.switches > switches { refs = model.expect_match(heap) }

    id = 1 + rng.below(node_count)
    heap.change(editor => model.advertise(edit editor, edit refs, id, serial))
    for _ in 0..batches_per_event { _ = handover.run_batch() }
  }

  expect heap.stats.switches >= 5 and heap.stats.forced_switches == 0
  expect heap.safepoint(room: live_words + 1) fails OutOfMemory { .. }
  expect heap.room() == live_words
  _ = model.expect_match(heap)
}
