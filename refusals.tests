// When a safepoint refuses memory, and when it knows the answer without collecting.
import random
import ./handover
import ./helpers { add_garbage, catch_up, hold_label, object_of, replace_table, write_costs }
import ./model { Model, largest_object }
import ./replica { Collector, Heap, NoRoom, Objects, Options, OutOfMemory, Stats, WordCount }

with Collector = replica.new_collector()

// Returns a heap that has collected and then refused, with a table of 90 words and 10 free.
fn refusing_heap(pause_budget: Size = 1024) -> Heap {
  var heap = Heap.new(Options { capacity: 102, pause_budget })
  replace_table(edit heap, 90)
  expect heap.safepoint(room: 11) fails OutOfMemory { wanted: 11, room: 10 }
  expect heap.stats.switches == 2
  heap
}

test "what died after it was copied is freed before memory is refused" {
  var heap = Heap.new(Options { capacity: 102, pause_budget: each(0, 10) })
  replace_table(edit heap, 100)
  catch_up()
  heap.change(editor => editor.set_root(0, none))
  heap.safepoint(room: 100)
  expect heap.room() == 100
}

test "a heap that has refused memory keeps its objects, and recovers" {
  var heap = Heap.new(Options { capacity: 102 })
  replace_table(edit heap, 90)
  write_costs(edit heap, 0, 89, 5)
  expect heap.safepoint(room: 11) fails OutOfMemory { wanted: 11, room: 10 }
  expect heap.numbers(try heap.root(0)) == List.filled(89, 5)

  replace_table(edit heap, 10)
  expect heap.safepoint(room: 90) succeeds
}

test "a refusal says what was wanted, and what there is" {
  var heap = Heap.new(Options { capacity: 102 }), messages = List<Text>()
  replace_table(edit heap, 90)
  add_garbage(edit heap, 11) catch refusal { messages.push("{refusal}") }
  heap.safepoint(room: 11) catch refusal { messages.push("{refusal}") }
  costs = try heap.root(0)
  _ = heap.change(editor => editor.new_strong_handle(costs)) catch refusal {
    messages.push("{refusal}")
  }

  expect messages == [
    "an object needs 11 words, and 10 are free until a safepoint",
    "11 words are wanted, and the heap's capacity leaves 10",
    "no handle is free, and the heap's limit is 0",
  ]
}

test "the smallest heaps collect" {
  capacity = each(2, 3)
  var heap = Heap.new(Options { capacity, root_count: each(0, 1) })
  heap.start_collection()
  expect heap.safepoint(room: 2) fails OutOfMemory { wanted: 2, room: capacity - 2 }
  expect heap.stats.switches == 1
}

test "asking for more than an empty heap has is refused without collecting" {
  var heap = Heap.new(Options { capacity: 102 })
  add_garbage(edit heap, 40)
  expect heap.safepoint(room: 101) fails OutOfMemory { wanted: 101, room: 60 }
  expect heap.stats.switches == 0 and not heap.is_collecting()

  heap.safepoint(room: 100)
  expect heap.stats.switches == 1 and heap.stats.forced_switches == 1
}

test "asking for more than an empty heap has still switches, if that fits the budget" {
  pause_budget = each(1024, 0)
  var heap = Heap.new(Options { capacity: 102, pause_budget })
  add_garbage(edit heap, 60)
  expect heap.is_collecting()
  (room, switches) = if pause_budget > 0 { (100, 1) } else { (40, 0) }
  expect heap.safepoint(room: 101) fails OutOfMemory { wanted: 101, room }
  expect heap.stats.switches == switches and heap.stats.forced_switches == 0
}

test "an empty heap's room allows for the roots, and not for the reserve" {
  (root_count, most) = each((0, 100), (1, 100), (2, 99), (50, 51))
  var heap = Heap.new(Options { capacity: 102, root_count, reserve: each(0, 20) })
  add_garbage(edit heap, 2)
  expect heap.safepoint(room: most + 1) fails OutOfMemory { wanted: most + 1, room: most - 2 }
  expect heap.safepoint(room: most) succeeds
}

test "a refusal is repeated without collecting, until something may have died" {
  var heap = refusing_heap()
  expect heap.stats.forced_switches == 1
  for wanted in [11, 50] {
    expect heap.safepoint(wanted) fails OutOfMemory { wanted, room: 10 }
  }

  write_costs(edit heap, 0, 1, 5)
  expect heap.safepoint(room: 11) fails OutOfMemory { wanted: 11, room: 10 }
  heap.safepoint(room: 10)
  expect heap.stats.switches == 2 and heap.stats.forced_switches == 1
  expect heap.number(try heap.root(0), 0) == 5

  add_garbage(edit heap, 4)
  expect heap.safepoint(room: 11) fails OutOfMemory { wanted: 11, room: 10 }
  expect heap.stats.forced_switches == 2

  expect heap.change(editor => {
    editor.set_root(0, none)
    editor.new_mutable(0, 49)
  }) fails NoRoom { .. }

  expect heap.safepoint(room: 100) succeeds
}

test "an object that didn't fit wasn't made, so the refusal still stands" {
  var heap = refusing_heap()
  expect add_garbage(edit heap, 11) fails NoRoom { .. }
  expect heap.safepoint(room: 11) fails OutOfMemory { wanted: 11, room: 10 }
  expect heap.stats.switches == 2
}

test "a repeated refusal keeps to the budget during a collection, and outlasts its switch" {
  var heap = refusing_heap(pause_budget: 10)
  heap.start_collection()
  write_costs(edit heap, 0, 5, 7)
  expect heap.safepoint(room: 11) fails OutOfMemory { wanted: 11, room: 10 }
  expect heap.is_collecting() and heap.stats.longest_pause <= 10

  catch_up()
  for _ in 0..2 {
    expect heap.safepoint(room: 11) fails OutOfMemory { wanted: 11, room: 10 }
  }

  expect heap.stats.switches == 3 and heap.stats.forced_switches == 2
}

test "a refusal that switched within the budget doesn't settle the next, since it keeps garbage" {
  var heap = Heap.new(Options { capacity: 102 })
  replace_table(edit heap, 60)
  catch_up()
  heap.change(editor => editor.set_root(0, none))
  expect heap.safepoint(room: 101) fails OutOfMemory { wanted: 101, room: 40 }
  expect heap.stats.switches == 1
  expect heap.safepoint(room: 100) succeeds
}

test "releasing a strong handle makes the heap forget a refusal" {
  var heap = Heap.new(Options { capacity: 103, handle_count: 1 })
  handle = heap.change(editor => {
    object = editor.new_mutable(0, 89)
    editor.new_strong_handle(object)
  })

  expect heap.safepoint(room: 11) fails OutOfMemory { wanted: 11, room: 10 }
  heap.change(editor => editor.release(handle))
  expect heap.safepoint(room: 100) succeeds
}

test "taking a handle, or releasing a weak one, doesn't make the heap forget a refusal" {
  var heap = Heap.new(Options { capacity: 104, handle_count: 2 })
  handle = hold_label(edit heap, 1)
  expect heap.safepoint(room: 99) fails OutOfMemory { wanted: 99, room: 98 }
  heap.change(editor => {
    object = object_of(editor, handle)
    weak = editor.new_weak_handle(object)
    editor.release(weak)
    _ = editor.new_strong_handle(object)
  })

  expect heap.safepoint(room: 99) fails OutOfMemory { wanted: 99, room: 98 }
  expect heap.stats.switches == 1
}

test "what only a weak handle leads to doesn't make memory run out" {
  var heap = Heap.new(Options { capacity: 103, handle_count: 1 })
  handle = heap.change(editor => {
    object = editor.new_mutable(0, 89)
    editor.new_weak_handle(object)
  })

  heap.safepoint(room: 11)
  expect heap.target(handle) is none and heap.stats.switches == 1
  expect heap.safepoint(room: 101) fails OutOfMemory { wanted: 101, room: 100 }
  expect heap.stats.switches == 1
}

// Runs a random program that often asks for too much, and returns how the heap stood after each
// safepoint. With `skips_known`, it asks for no room where the model knows that it'd be refused.
fn refusals_of(seed: u32, handle_count: WordCount, skips_known: Bool) -> List<(Int, Bool, Stats)> {
  var rng = random.new(seed)
  options = Options {
    capacity: 30 + handle_count + rng.below(60),
    root_count: 4,
    handle_count,
    batch_size: 1 + rng.below(8),
    pause_budget: rng.below(20),
    reserve: rng.below(2) * rng.below(90),
  }

  with Collector = replica.new_collector() {
    var heap = Heap.new(options), model = Model.new(4, handle_count: handle_count)
    var refused_at: Int? = none
    List.filled_by(100, _ => {
      edits = min(rng.below(3), heap.room() / largest_object)
      heap.change(editor => model.scramble(edit editor, edit rng, edits))
      if rng.below(4) == 0 { heap.start_collection() }
      for _ in 0..rng.below(5) { _ = handover.run_batch() }

      _ = model.expect_match(heap)
      empty_room = options.capacity - 5 - handle_count
      true_room = empty_room - model.live_words()
      wanted = [0, heap.room(), true_room, empty_room][rng.below(4)] + rng.below(2)
      is_known = wanted > empty_room or (wanted > heap.room() and refused_at == model.graph_edits)
      Stats { switches, forced_switches, .. } = heap.stats
      if is_known and skips_known {
        heap.safepoint(room: 0)
      } else if wanted <= true_room {
        heap.safepoint(wanted)
      } else {
        room = room_after_refusal(edit heap, wanted)
        expect room == heap.room() and (heap.stats.forced_switches == forced_switches) == is_known
        if wanted <= empty_room { expect room == true_room }
        if not is_known { refused_at = model.graph_edits }
      }

      if heap.stats.switches > switches { model.note_switch(heap) }
      (heap.room(), heap.is_collecting(), heap.stats)
    })
  }
}

fn room_after_refusal(edit heap: Heap, wanted: Size) -> Int {
  heap.safepoint(wanted) catch refusal { return refusal.room }
  panic("the safepoint found more room than there is")
}

test "refusals match the model, and a known one is like asking for no room" (seed: u32) {
  handle_count = each(0, 6)
  expect refusals_of(seed, handle_count, skips_known: false)
    == refusals_of(seed, handle_count, skips_known: true)
}
