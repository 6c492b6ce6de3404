// Which handle `cleared_handle` gives.
import ./handover
import ./helpers { collect, hold_weakly, object_of }
import ./replica { Collector, Handle, Heap, Objects, Options }

with Collector = replica.new_collector()

// Releases what's given until none is, all in one change, and expects each of these once.
fn expect_drained(edit heap: Heap, expected: [Handle]) {
  var left = Set.of(expected)
  heap.change(editor => {
    while editor.cleared_handle() is some(handle) {
      expect left.swap_remove(handle) and editor.target(handle) is none
      editor.release(handle)
    }
  })

  expect left.is_empty()
}

test "a cleared handle is given, inside a change or outside, until it's released" {
  var heap = Heap.new(Options { capacity: 100, handle_count: 3 })
  expect heap.cleared_handle() is none
  dead = heap.change(editor => {
    (a, b) = (editor.new_immutable([], [1]), editor.new_immutable([], [2]))
    editor.set_root(0, b)
    handles = [editor.new_weak_handle(a), editor.new_weak_handle(b), editor.new_strong_handle(b)]
    handles[0]
  })

  expect heap.cleared_handle() is none
  collect(edit heap)
  expect heap.cleared_handle() == dead and heap.cleared_handle() == dead
  heap.change(editor => {
    expect editor.cleared_handle() == dead and editor.free_handles() == 0
    editor.release(dead)
    expect editor.cleared_handle() is none
  })

  expect heap.cleared_handle() is none and heap.free_handles() == 1
}

test "each of an object's weak handles is given" {
  var heap = Heap.new(Options { capacity: 100, handle_count: 4 })
  handles = heap.change(editor => {
    (a, b) = (editor.new_immutable([], [1]), editor.new_immutable([], [2]))
    [a, a, a, b].map(object => editor.new_weak_handle(object))
  })

  collect(edit heap)
  expect_drained(edit heap, handles)
  expect heap.free_handles() == 4
}

test "a cleared handle is still given after more switches" {
  var heap = Heap.new(Options { capacity: 100, handle_count: 2 })
  handles = hold_weakly(edit heap, 2)
  heap.change(editor => editor.set_root(0, editor.target(handles[1])))
  collect(edit heap)
  expect heap.cleared_handle() == handles[0]

  heap.change(editor => editor.set_root(0, none))
  for _ in 0..2 { collect(edit heap) }
  expect_drained(edit heap, handles)
}

test "a handle that's released without asking is never given, and nor is its replacement" {
  var heap = Heap.new(Options { capacity: 100, handle_count: 3 })
  handles = hold_weakly(edit heap, 3)
  collect(edit heap)
  replacement = heap.change(editor => {
    editor.release(handles[1])
    object = editor.new_immutable([], [3])
    editor.set_root(0, object)
    editor.new_weak_handle(object)
  })

  expect_drained(edit heap, [handles[0], handles[2]])
  collect(edit heap)
  expect heap.cleared_handle() is none and heap.free_handles() == 2
  expect heap.root(0) == object_of(heap, replacement)
}

test "a handle that's cleared to find room is given" {
  var heap = Heap.new(Options { capacity: 103, handle_count: 1 })
  handle = heap.change(editor => {
    object = editor.new_mutable(0, 89)
    editor.new_weak_handle(object)
  })

  expect heap.cleared_handle() is none
  heap.safepoint(room: 11)
  expect heap.cleared_handle() == handle
}

test "a heap with no handle_count gives no cleared handle" {
  var heap = Heap.new(Options { capacity: 103 })
  expect heap.cleared_handle() is none
  collect(edit heap)
  expect heap.cleared_handle() is none
}

test "a cleared handle that's released during a collection isn't given after it" {
  var heap = Heap.new(Options { capacity: 100, handle_count: 3, batch_size: 1 })
  handles = hold_weakly(edit heap, 3)
  collect(edit heap)
  heap.start_collection()
  for _ in 0..each(0..=5) { expect handover.run_batch() }

  // A handle of either kind may take its anchor.
  is_weak = each<Bool?>(none, false, true)
  heap.change(editor => {
    editor.release(handles[1])
    object = editor.new_immutable([], [3])
    editor.set_root(0, object)
    if is_weak == true { _ = editor.new_weak_handle(object) }
    if is_weak == false { _ = editor.new_strong_handle(object) }
  })

  collect(edit heap)
  expect_drained(edit heap, [handles[0], handles[2]])
}
