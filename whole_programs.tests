// Whole programs that are run on both a heap and the model.
import random
import ./handover
import ./model { Field, Model, Object, largest_object }
import ./replica { Collector, Editor, Heap, Options, OutOfMemory, Ref, Stats }

with Collector = replica.new_collector()

test "a small heap matches the model, and keeps to its budget while it has room" (seed: u32) {
  var rng = random.new(seed)
  handle_count = each(0, 1 + rng.below(20))
  options = Options {
    capacity: 60 + handle_count + rng.below(200),
    root_count: 8,
    handle_count,
    batch_size: 1 + rng.below(8),
    pause_budget: rng.below(8),
    patience: rng.below(4),
    reserve: each(0, rng.below(300)),
  }

  var heap = if rng.below(2) == 0 { Heap.new(options) } else { Heap.new_resident(options) }
  var model = Model.new(8, handle_count: handle_count)
  for _ in 0..100 {
    edits = rng.below(6)
    wanted = edits * largest_object
    had_room = heap.room() >= wanted
    Stats { switches, forced_switches, .. } = heap.stats
    _ = model.expect_match(heap)
    fits = 9 + handle_count + model.live_words() + wanted <= options.capacity
    if fits {
      heap.safepoint(wanted)
    } else {
      expect heap.safepoint(wanted) fails OutOfMemory { .. }
    }

    if heap.stats.switches > switches { model.note_switch(heap) }
    if not fits { continue }

    expect heap.stats.longest_pause <= options.pause_budget
    if had_room { expect heap.stats.forced_switches == forced_switches }

    heap.change(editor => model.scramble(edit editor, edit rng, edits))
    place = handover.Place.all[rng.below(2)]
    for _ in 0..rng.below(5) { _ = handover.run_batch(place) }
  }

  expect heap.stats.switches > 0
}

// This is bench/link_table.stet's load. In the model the table is object 0, and the nodes follow
// it.
const node_count = 100

fn Model.add_nodes(edit self, edit editor: Editor, edit refs: Map<Int, Ref>) {
  nodes = Object { links: List.filled(node_count, none), numbers: [], is_mutable: true }
  table_id = @add(edit editor, edit refs, nodes)
  @set_root(edit editor, refs, 0, table_id)
  for index in 0..node_count {
    id = @add(edit editor, edit refs, Object {
      links: [none],
      numbers: [0, 0, 0],
      is_mutable: true,
    })

    @set_link(edit editor, refs, Field { id: table_id, index }, id)
  }
}

fn Model.advertise(edit self, edit editor: Editor, edit refs: Map<Int, Ref>, id: Int, serial: Int) {
  var rng = random.new(serial)
  links = List<Int?>.filled_by(8, _ => 1 + rng.below(node_count))
  numbers = List.filled_by(8, _ => Int.wrap(rng.next()))
  advertisement = @add(edit editor, edit refs, Object { links, numbers, is_mutable: false })
  @set_link(edit editor, refs, Field { id, index: 0 }, advertisement)
  @set_number(edit editor, refs, Field { id, index: 1 }, serial)
  @set_number(edit editor, refs, Field { id: 1 + rng.below(16), index: 2 }, serial)
}

test "a link table matches the model at every switch" {
  live_words = 3 + 23 * node_count
  batches_per_event = each(0, 1, 3)
  var heap = Heap.new(Options { capacity: 2 * live_words, pause_budget: each(30, 1024) })
  var model = Model.new(1), refs = Map<Int, Ref>(), rng = random.new(1)
  heap.change(editor => {
    model.add_nodes(edit editor, edit refs)
    for id in 1..=node_count { model.advertise(edit editor, edit refs, id, -id) }
  })

  for serial in 0..600 {
    switches = heap.stats.switches
    heap.safepoint(room: 17)
    if heap.stats.switches > switches { refs = model.expect_match(heap) }

    id = 1 + rng.below(node_count)
    heap.change(editor => model.advertise(edit editor, edit refs, id, serial))
    for _ in 0..batches_per_event { _ = handover.run_batch() }
  }

  expect heap.stats.switches >= 5 and heap.stats.forced_switches == 0
  expect heap.safepoint(room: live_words + 1) fails OutOfMemory { .. }
  expect heap.room() == live_words
  _ = model.expect_match(heap)
}
