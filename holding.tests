// Handles as a program sees them: how many it can take, and what they keep alive. No copier's
// thread runs, unless a test starts one.
import cores
import tasks
import ./helpers { collect, expect_panic, hold_label, label_of, object_of }
import ./replica { Collector, Handle, Heap, NoHandle, Objects, Options, OutOfMemory }

with Collector = replica.new_collector()

test "handles take as much of the capacity as that many more roots" {
  (root_count, handle_count, room) = each((1, 3, 95), (0, 1, 98), (0, 2, 97), (1, 98, 0))
  var heap = Heap.new(Options { capacity: 100, root_count, handle_count })
  expect heap.room() == room and heap.free_handles() == handle_count
  expect heap.safepoint(room + 1) fails OutOfMemory { wanted: room + 1, room }
  expect heap.stats.switches == 0
}

test "a released handle is replaced at once, and is never taken for its replacement" {
  var heap = Heap.new(Options { capacity: 100, handle_count: 2 })
  (first, second, third) = heap.change(editor => {
    (object, other) = (editor.new_immutable([], [1]), editor.new_immutable([], [2]))
    (a, b) = (editor.new_strong_handle(object), editor.new_strong_handle(object))
    expect a != b and editor.target(a) == object and editor.target(b) == object
    expect editor.new_strong_handle(object) fails NoHandle { limit: 2 }
    expect editor.new_weak_handle(object) fails NoHandle { limit: 2 }

    editor.release(a)
    expect editor.free_handles() == 1
    (a, b, editor.new_strong_handle(other))
  })

  expect Set.of([first, second, third]).size == 3
  collect(edit heap)
  expect label_of(heap, second) == 1 and label_of(heap, third) == 2

  expect_panic("has been released", () => _ = heap.target(first))
}

test "a heap with no handle_count has no handles" {
  var heap = Heap.new(Options { capacity: 100 })
  expect hold_label(edit heap, 1) fails NoHandle { limit: 0 }
}

test "a strong handle keeps what it leads to, and a weak one is cleared once that's dropped" {
  var heap = Heap.new(Options { capacity: 100, handle_count: 3 })
  (weak, strong) = heap.change(editor => {
    (a, b) = (editor.new_immutable([], [7]), editor.new_mutable(1, 1))
    editor.set_link(b, 0, a)
    editor.set_number(b, 0, 5)
    (editor.new_weak_handle(a), editor.new_strong_handle(b))
  })

  collect(edit heap)
  expect heap.room() == 90 and label_of(heap, strong) == 5
  expect heap.link(object_of(heap, strong), 0) == object_of(heap, weak)

  heap.change(editor => editor.release(strong))
  expect label_of(heap, weak) == 7
  collect(edit heap)
  expect heap.target(weak) is none and heap.room() == 95 and heap.free_handles() == 2

  heap.change(editor => editor.release(weak))
  expect heap.free_handles() == 3
}

test "a dead cycle's weak handles are cleared together, and no others" {
  var heap = Heap.new(Options { capacity: 100, handle_count: 4 })
  (dead, live) = heap.change(editor => {
    (a, b, c) = (editor.new_mutable(2, 0), editor.new_mutable(1, 0), editor.new_mutable(0, 0))
    editor.set_link(a, 0, b)
    editor.set_link(b, 0, a)
    editor.set_link(a, 1, c)
    editor.set_root(0, c)
    ([a, a, b].map(object => editor.new_weak_handle(object)), editor.new_weak_handle(c))
  })

  collect(edit heap)
  expect dead.all(handle => heap.target(handle) is none)
  expect heap.root(0) == object_of(heap, live)
}

test "a cleared handle stays cleared, though another object takes its object's place" {
  var heap = Heap.new(Options { capacity: 100, handle_count: 2 })
  var weak = List<Handle>()
  for label in 0..2 {
    collect(edit heap)
    weak.push(heap.change(editor => {
      object = editor.new_immutable([], [label])
      editor.new_weak_handle(object)
    }))
  }

  expect weak.map(handle => label_of(heap, handle)) == [none, 1]
}

fn write_after_the_copier_has_caught_up(sets_root: Bool) {
  var heap = Heap.new(Options { capacity: 100, handle_count: 2 })
  (a, b) = heap.change(editor => {
    (first, second) = (editor.new_mutable(1, 1), editor.new_immutable([], [2]))
    editor.set_number(first, 0, 1)
    editor.set_link(first, 0, second)
    (editor.new_weak_handle(first), editor.new_weak_handle(second))
  })

  heap.start_collection()
  _ = tasks.sleep(100ms)
  heap.change(editor => {
    object = object_of(editor, a)
    editor.set_number(object, 0, 3)
    if sets_root { editor.set_root(0, object) }
  })

  collect(edit heap)
  expect heap.stats.switches == 1
  if sets_root {
    expect heap.root(0) == object_of(heap, a) and label_of(heap, a) == 3
    expect heap.link(object_of(heap, a), 0) == object_of(heap, b) and label_of(heap, b) == 2
  } else {
    expect heap.target(a) is none and heap.target(b) is none
  }
}

test "storing a weak handle's object saves it at the last moment, but writing to it doesn't" {
  sets_root = each(true, false)
  simulate(only: [], () => cores.each(2, core => if core == 0 {
    write_after_the_copier_has_caught_up(sets_root)
  } else {
    replica.run_copier()
  }))
}
