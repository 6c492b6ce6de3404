// Collections end, whatever the changes do and whether or not the copier gets turns.
import random
import ./builder { Builder }
import ./handover
import ./helpers { add_chain, catch_up, replace_table, write_costs }
import ./replica { Collector, Handle, Heap, NoRoom, Objects, Options, Stats }

with Collector = replica.new_collector()

test "a collection ends though each change puts back the entries that a batch replayed" {
  var heap = Heap.new(Options { capacity: 20_000, root_count: 2 })
  replace_table(edit heap, 501)
  add_chain(edit heap, 2000)
  heap.start_collection()

  // This pause runs out of budget. After 13 batches, the work that's left would fit it.
  heap.safepoint(room: 0)
  for _ in 0..each(13, 0) { expect handover.run_batch() }
  for round in 0..50 {
    write_costs(edit heap, 0, 500, round)
    _ = handover.run_batch()
    heap.safepoint(room: 0)
  }

  expect heap.stats.switches == 1 and heap.stats.forced_switches == 0
}

test "no run of writes keeps a collection from ending, while the copier gets turns" (seed: u32) {
  var rng = random.new(seed)
  options = Options {
    capacity: 300,
    root_count: 2,
    batch_size: 1 + rng.below(8),
    pause_budget: rng.below(40),
    patience: rng.below(4),
  }

  var heap = Heap.new(options)
  replace_table(edit heap, 50)
  add_chain(edit heap, rng.below(30))
  heap.start_collection()
  (fewest_writes, spread) = (rng.below(30), 1 + rng.below(10))
  for round in 0..5000 {
    start = rng.below(spread)
    write_costs(edit heap, start, start + fewest_writes + rng.below(spread), round)
    heap.safepoint(room: 0)
    if not heap.is_collecting() { break }
    _ = handover.run_batch()
  }

  expect heap.stats.switches == 1 and heap.stats.longest_pause <= options.pause_budget
}

test "no run of takes and releases keeps a collection from ending, while the copier gets turns" {
  options = Options { capacity: 1000, handle_count: 200, batch_size: 4, pause_budget: 5 }
  var heap = Heap.new(options), held = List<Handle>()
  (is_weak, batches) = (each(false, true), each(1, 12))
  heap.change(editor => {
    for label in 0..50 {
      object = editor.new_immutable([], [label])
      held.push(editor.new_strong_handle(object))
    }
  })

  heap.start_collection()
  var others = List<Handle>()
  for _ in 0..200 {
    writer_steps = heap.stats.writer_steps
    heap.change(editor => {
      while others.pop() is some(handle) { editor.release(handle) }
      for handle in held {
        object = editor.target(handle) else panic("it's strong")
        others.push(
          if is_weak { editor.new_weak_handle(object) } else { editor.new_strong_handle(object) }
        )
      }
    })

    expect heap.stats.writer_steps - writer_steps <= 2 * held.size
    heap.safepoint(room: 0)
    if not heap.is_collecting() { break }
    for _ in 0..batches { _ = handover.run_batch() }
  }

  expect heap.stats.switches == 1 and heap.stats.longest_pause <= 5
}

test "safepoints alone end a collection, with no copier's thread" {
  (handle_count, words, room) = each((2000, 2, 997_996), (0, 5001, 994_997))
  (pause_budget, most_safepoints) = each((1024, 1000), (1, 1_000_000))
  var heap = Heap.new(Options { capacity: 1_000_000, handle_count, pause_budget })
  replace_table(edit heap, words)
  heap.start_collection()
  for _ in 0..most_safepoints {
    heap.safepoint(room: 0)
    if not heap.is_collecting() { break }
  }

  expect heap.stats.switches == 1 and heap.room() == room
  expect heap.stats.forced_switches == 0 and heap.stats.longest_pause <= pause_budget
}

test "safepoints take no steps with a budget of 0, or while the copier keeps up" {
  (pause_budget, batches) = each((0, 0), (10, 1))
  var heap = Heap.new(Options { capacity: 100_000, batch_size: 32, pause_budget })
  replace_table(edit heap, 49_000)
  heap.start_collection()
  has_changes = each(false, true)
  for _ in 0..1500 {
    if has_changes {
      heap.change(_ => {})
    }

    for _ in 0..batches { expect handover.run_batch() }
    heap.safepoint(room: 0)
  }

  expect heap.is_collecting() and heap.stats == Stats {}
}

test "a collection ends though changes that add nothing to the log shut the copier out" {
  var heap = Heap.new(Options { capacity: 1000, pause_budget: 10 })
  replace_table(edit heap, 101)
  heap.start_collection()
  if each(false, true) { catch_up() }
  var event = 0
  while heap.is_collecting() and event < 2000 {
    event += 1
    write_costs(edit heap, 0, 100, event)
    heap.safepoint(room: 0)
  }

  expect heap.stats.switches == 1 and heap.stats.longest_pause <= 10
  expect heap.numbers(try heap.root(0)) == List.filled(100, event)
}

test "writers get their patience before a collection is made to end" {
  (patience, last_event) = each((4, 136), (1000, 1132))
  var heap = Heap.new(Options { capacity: 1000, pause_budget: 10, patience })
  replace_table(edit heap, 101)
  heap.start_collection()
  for event in 1..=last_event {
    expect heap.is_collecting()
    write_costs(edit heap, 0, 100, event)
    heap.safepoint(room: 0)
  }

  expect heap.stats.switches == 1 and heap.stats.forced_switches == 0
  expect heap.numbers(try heap.root(0)) == List.filled(100, last_event)
}

test "safepoints end every collection, whatever the changes and the copier do" (seed: u32) {
  var rng = random.new(seed), builder = Builder { rng: random.new(seed) }
  options = Options {
    capacity: 400,
    root_count: 3,
    handle_count: 1,
    batch_size: 1 + rng.below(8),
    pause_budget: 1 + rng.below(40),
    patience: rng.below(5),
  }

  var heap = Heap.new(options)
  replace_table(edit heap, 21 + rng.below(30))
  add_chain(edit heap, rng.below(60))
  heap.start_collection()

  // The copier's thread may get a batch at each event, now and then, or never after the first.
  batch_every = [1, 1 + rng.below(300), 1 << 30][rng.below(3)]
  (changes, edits, kinds) = (rng.below(3), rng.below(4), 1 + rng.below(3))
  for event in 0..5000 {
    builder.rng = random.new(Int(seed) + 1 + rng.below(kinds))
    for _ in 0..changes {
      heap.change(editor => {
        for _ in 0..edits { builder.take_turn(edit editor, 2) }
      }) catch NoRoom(_) {}
    }

    if event % batch_every == 0 { _ = handover.run_batch() }
    heap.safepoint(room: 0)
    if not heap.is_collecting() { break }
  }

  expect heap.stats.switches == 1 and heap.stats.forced_switches == 0
  expect heap.stats.longest_pause <= options.pause_budget
}
