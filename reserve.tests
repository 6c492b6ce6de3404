// What a reserve changes, and that a collection which keeps it ends within the budget.
import random
import ./builder { Builder }
import ./handover
import ./helpers { add_ballast, add_chain, add_garbage, replace_table, write_costs }
import ./replica { Collector, Heap, NoRoom, Options, Stats }

with Collector = replica.new_collector()

test "a collection starts once half of the room outside the reserve is used" {
  var heap = Heap.new(Options { capacity: 102, reserve: 40 })
  expect heap.room() == 100
  add_garbage(edit heap, 30)
  expect not heap.is_collecting()
  add_garbage(edit heap, 2)
  expect heap.is_collecting()
}

test "half of an odd room is rounded the same way with a reserve as with none" {
  (reserve, words) = (each(0, 1, 40), each(50, 51))
  var heap = Heap.new(Options { capacity: 103 + reserve, reserve })
  add_garbage(edit heap, words)
  expect heap.is_collecting() == (words > 50)
}

test "the reserve can be asked for and used" {
  var heap = Heap.new(Options { capacity: 102, reserve: 40 })
  heap.safepoint(room: 100)
  expect add_garbage(edit heap, 101) fails NoRoom { wanted: 101, room: 100 }
  add_garbage(edit heap, 100)
  expect heap.room() == 0 and heap.stats.switches == 0
}

test "a reserve that a new heap can't keep is ignored" {
  var heap = Heap.new(Options { capacity: 102, reserve: each(100, 500, 1 << 56) })
  add_garbage(edit heap, 50)
  expect not heap.is_collecting()
  add_garbage(edit heap, 2)
  expect heap.is_collecting()
}

test "a reserve that a switch can't keep is ignored, until one can" {
  var heap = Heap.new(Options { capacity: 102, reserve: 40 })
  replace_table(edit heap, 60)
  heap.safepoint(room: 0)
  replace_table(edit heap, 20)
  expect heap.stats.switches == 1 and not heap.is_collecting()
  add_garbage(edit heap, 2)
  expect heap.is_collecting()

  heap.safepoint(room: 0)
  add_garbage(edit heap, 20)
  expect heap.room() == 60 and not heap.is_collecting()
  add_garbage(edit heap, 2)
  expect heap.is_collecting()
}

test "a change is slowed in proportion to the room that it takes outside the reserve" {
  var heap = Heap.new(Options { capacity: 13_000, reserve: 3000, root_count: 2, pause_budget: 0 })
  add_ballast(edit heap, 5997)
  expect heap.is_collecting()
  add_garbage(edit heap, 2000)
  expect heap.stats.writer_steps == 0
  add_garbage(edit heap, 100)
  expect heap.stats.writer_steps == 1000 and heap.room() == 4900

  // Reaching into the reserve finishes the copy, so the switch fits even this budget.
  add_garbage(edit heap, 1901)
  expect heap.stats.writer_steps == 6000
  heap.safepoint(room: 3000)
  expect heap.stats.switches == 1 and heap.stats.forced_switches == 0
}

test "the change that starts a collection isn't slowed, even if it reaches into the reserve" {
  var heap = Heap.new(Options { capacity: 10_002, reserve: 4000 })
  replace_table(edit heap, 3000)
  (pieces, writer_steps, forced_switches) =
    each<(List<Size>, Int, Int)>(([3002], 0, 1), ([2, 3000], 3002, 0))
  for words in pieces { add_garbage(edit heap, words) }
  expect heap.stats.writer_steps == writer_steps

  heap.safepoint(room: 4000)
  expect heap.stats.switches == 1 and heap.stats.forced_switches == forced_switches
  expect heap.room() == 7000
}

test "linking each table in a later change forces no switch" {
  var heap = Heap.new(Options { capacity: 1000, pause_budget: 10, reserve: each(21, 0) })
  for _ in 0..200 {
    costs = heap.change(editor => editor.new_mutable(0, 20))
    heap.change(editor => editor.set_root(0, costs))
    heap.safepoint(room: 21)
  }

  expect heap.stats.switches > 0 and heap.stats.forced_switches == 0
}

test "a collection that keeps its reserve ends within the budget, however work is cut" (seed: u32) {
  var rng = random.new(seed), builder = Builder { rng: random.new(seed) }
  (edits, words) = (1 + rng.below(8), 2 + rng.below(30))
  options = Options {
    capacity: 100 + (4 + rng.below(8)) * edits * words,
    root_count: 3,
    handle_count: 1,
    batch_size: 1 + rng.below(30),
    pause_budget: rng.below(12),
    patience: rng.below(5),
    reserve: edits * words,
  }

  var heap = Heap.new(options), keeps_reserve = true
  replace_table(edit heap, 21)
  (longest_change, most_batches, kinds) = (1 + rng.below(3), rng.below(3), 1 + rng.below(2))
  for _ in 0..60 {
    // There are few kinds of event, or a lucky one would end each collection.
    builder.rng = random.new(Int(seed) + 1 + rng.below(kinds))
    builder.newest = none
    var edits_left = edits
    while edits_left > 0 {
      count = min(1 + rng.below(longest_change), edits_left)
      (was_collecting, room, before) = (heap.is_collecting(), heap.room(), heap.stats)
      heap.change(editor => {
        for _ in 0..count { builder.take_turn(edit editor, words) }
      })

      adds_work = heap.room() < room or heap.stats.logged_writes > before.logged_writes
      expect adds_work or heap.stats.writer_steps == before.writer_steps
      if not was_collecting { keeps_reserve = heap.room() > options.reserve }
      for _ in 0..rng.below(most_batches + 1) { _ = handover.run_batch() }
      edits_left -= count
    }

    // If a switch keeps too much garbage, another may be forced after it.
    Stats { switches, forced_switches, .. } = heap.stats
    heap.safepoint(room: options.reserve)
    forced = heap.stats.forced_switches - forced_switches
    if keeps_reserve {
      expect forced == 0 or forced < heap.stats.switches - switches
    }
  }

  expect heap.stats.longest_pause <= options.pause_budget
}

// Runs a random program that always has room, and returns how the heap stood after each change.
fn pacing_of(options: Options, seed: u32) -> List<(Bool, Stats)> {
  with Collector = replica.new_collector() {
    var heap = Heap.new(options), rng = random.new(seed)
    add_chain(edit heap, rng.below(100))
    List.filled_by(200, round => {
      heap.safepoint(room: 0)
      replace_table(edit heap, 2 + rng.below(10))
      write_costs(edit heap, 0, rng.below(2), round)
      if rng.below(4) == 0 { _ = handover.run_batch(:workbench) }
      (heap.is_collecting(), heap.stats)
    })
  }
}

test "a heap with a reserve is paced like one that's that much smaller" (seed: u32, reserve: u16) {
  smaller = Options { capacity: 500, root_count: 2, batch_size: 4, pause_budget: 5 }
  larger = Options { ..smaller, capacity: 500 + Int(reserve), reserve }
  expect pacing_of(larger, seed) == pacing_of(smaller, seed)
}
