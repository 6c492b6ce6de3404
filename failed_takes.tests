// Which failed takes of a handle start a collection.
import random
import ./helpers { hold_label, hold_weakly, label_of, object_of }
import ./model { Model }
import ./replica { Collector, Editor, Handle, Heap, NoHandle, Objects, Options, Ref }

with Collector = replica.new_collector()

fn take_handle(edit editor: Editor, object: Ref, is_weak: Bool) -> Handle {
  if is_weak { editor.new_weak_handle(object) } else { editor.new_strong_handle(object) }
}

// Fails to take a third handle, in a change that either goes on afterward or fails too.
fn expect_no_handle(edit heap: Heap, object: Ref, is_weak: Bool, goes_on: Bool) {
  if goes_on {
    heap.change(editor => {
      expect take_handle(edit editor, object, is_weak) fails NoHandle { limit: 2 }
    })
  } else {
    expect heap.change(editor => take_handle(edit editor, object, is_weak)) fails NoHandle {
      limit: 2,
    }
  }
}

// Fails to take a second handle for the object of the heap's only one.
fn expect_no_second_handle(edit heap: Heap, only: Handle) {
  object = object_of(heap, only)
  expect heap.change(editor => editor.new_weak_handle(object)) fails NoHandle { limit: 1 }
}

test "a failed take starts a collection, if a weak handle is in use and none is cleared" {
  var heap = Heap.new(Options { capacity: 1000, handle_count: 2 })
  (is_weak, goes_on) = (each(false, true), each(false, true))
  strong = hold_label(edit heap, 1)
  weak = hold_weakly(edit heap, 1)[0]
  expect not heap.is_collecting()

  expect_no_handle(edit heap, object_of(heap, strong), is_weak, goes_on)
  expect heap.is_collecting() and label_of(heap, weak) == 0
  heap.safepoint(room: 0)
  expect heap.stats.switches == 1 and heap.stats.forced_switches == 0
  expect heap.target(weak) is none and label_of(heap, strong) == 1

  expect_no_handle(edit heap, object_of(heap, strong), is_weak, goes_on)
  expect not heap.is_collecting()
}

test "a failed take starts no collection if every handle is strong" {
  var heap = Heap.new(Options { capacity: 1000, handle_count: 2 })
  handles = [hold_label(edit heap, 1), hold_label(edit heap, 2)]
  expect_no_handle(edit heap, object_of(heap, handles[0]), each(false, true), each(false, true))
  expect not heap.is_collecting()
}

test "a failed take starts a collection, though the change then releases the weak handle" {
  var heap = Heap.new(Options { capacity: 1000, handle_count: 1 })
  weak = hold_weakly(edit heap, 1)[0]
  heap.change(editor => {
    object = object_of(editor, weak)
    expect editor.new_strong_handle(object) fails NoHandle { limit: 1 }
    editor.release(weak)
  })

  expect heap.is_collecting() and heap.free_handles() == 1
  heap.safepoint(room: 0)
  expect heap.stats.switches == 1 and heap.room() == 997 and heap.cleared_handle() is none
}

test "a take that fails during a collection starts no other after it, but the next one does" {
  var heap = Heap.new(Options { capacity: 1000, handle_count: 1 })
  weak = hold_weakly(edit heap, 1)[0]
  heap.change(editor => editor.set_root(0, editor.target(weak)))
  heap.start_collection()
  expect_no_second_handle(edit heap, weak)
  heap.safepoint(room: 0)
  heap.change(_ => {})
  expect heap.stats.switches == 1 and not heap.is_collecting()

  expect_no_second_handle(edit heap, weak)
  expect heap.is_collecting()
  heap.safepoint(room: 0)
  expect heap.stats.switches == 2 and heap.root(0) == object_of(heap, weak)
}

test "with a budget of 0, the collection that a failed take starts waits to be forced" {
  var heap = Heap.new(Options { capacity: 1000, handle_count: 1, pause_budget: 0 })
  weak = hold_weakly(edit heap, 1)[0]
  expect_no_second_handle(edit heap, weak)
  for _ in 0..10_000 { heap.safepoint(room: 0) }
  expect heap.is_collecting() and heap.room() == 995

  heap.safepoint(room: 996)
  expect heap.stats.switches == 1 and heap.stats.forced_switches == 1
  expect heap.room() == 997 and heap.cleared_handle() == weak
}

test "in a roomy heap, just the failed takes that it could help start a collection" (seed: u32) {
  var rng = random.new(seed)
  handle_count = 1 + rng.below(4)
  var heap = Heap.new(Options { capacity: 10_000, root_count: 2, handle_count })
  var model = Model.new(2, handle_count: handle_count)
  for _ in 0..60 {
    (was_collecting, calls) = (heap.is_collecting(), model.calls_for_collection)
    heap.change(editor => model.scramble(edit editor, edit rng, rng.below(6)))
    expect heap.is_collecting() == (was_collecting or model.calls_for_collection > calls)

    if heap.is_collecting() and rng.below(3) == 0 {
      heap.safepoint(room: 0)
      if not heap.is_collecting() { model.note_switch(heap) }
    }
  }
}
