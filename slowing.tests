// When a change is slowed, for its writes or its allocation, and by how much.
import ./handover
import ./helpers { add_ballast, add_chain, add_garbage, replace_table, write_costs }
import ./replica { Collector, Heap, Objects, Options }

with Collector = replica.new_collector()

test "writers that outrun the copier are slowed, until the switch fits the budget" {
  var heap = Heap.new(Options { capacity: 5000, batch_size: 5, pause_budget: 10, patience: 3 })
  batches = each(0, 1, 4)
  replace_table(edit heap, 1001)
  heap.start_collection()
  var round = 0
  while heap.is_collecting() and round < 100 {
    start = round * 20 % 1000
    write_costs(edit heap, start, start + 20, round)
    expect (heap.stats.writer_steps > 0) == (round >= 3)
    heap.safepoint(room: 0)
    for _ in 0..batches { _ = handover.run_batch() }
    round += 1
  }

  expect heap.stats.switches == 1 and heap.stats.forced_switches == 0
  expect heap.stats.longest_pause <= 10

  // The next collection starts with a clean slate.
  writer_steps = heap.stats.writer_steps
  heap.start_collection()
  write_costs(edit heap, 0, 20, 0)
  expect heap.stats.writer_steps == writer_steps
}

test "writers aren't slowed while the scan moves on, or once the copier has caught up" {
  var heap = Heap.new(Options { capacity: 1000, batch_size: 8, pause_budget: 5, patience: 0 })
  replace_table(edit heap, 100)
  heap.start_collection()
  for round in 0..50 {
    write_costs(edit heap, 0, 4, round)
    expect handover.run_batch()
  }

  expect not handover.run_batch() and heap.stats.writer_steps == 0
}

test "a change is slowed in proportion to the room that it takes" {
  var heap = Heap.new(Options { capacity: 10_000, root_count: 2, pause_budget: 0 })
  add_ballast(edit heap, 5997)
  add_garbage(edit heap, 2000)
  expect heap.is_collecting() and heap.room() == 2000 and heap.stats.writer_steps == 0

  // There are 6000 live words, and a little over 8000 that might be.
  (words, steps) = each((2, 20), (100, 1000), (1000, 6000))
  add_garbage(edit heap, words)
  expect heap.stats.writer_steps == steps
}

test "steady allocation forces no switch, even if the copier never runs" {
  var heap = Heap.new(Options { capacity: 5000, root_count: 2, pause_budget: 10 })
  add_ballast(edit heap, each(101, 2001, 4501))
  for _ in 0..2000 {
    heap.safepoint(room: 10)
    replace_table(edit heap, 10)
  }

  expect heap.stats.switches >= 4 and heap.stats.forced_switches == 0
}

test "rewriting fields doesn't use up the steps that allocation is charged" {
  var heap = Heap.new(Options { capacity: 1000, root_count: 2, pause_budget: 50 })
  replace_table(edit heap, 50)
  add_chain(edit heap, 350)
  writes = each(0, 10, 20, 49)
  while heap.stats.switches == 0 {
    costs = try heap.root(0)
    heap.change(editor => {
      for index in 0..writes { editor.set_number(costs, index, 1) }
      _ = editor.new_mutable(0, 1)
    })

    heap.safepoint(room: 40)
  }

  expect heap.stats.forced_switches == 0
}
