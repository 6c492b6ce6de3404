// Handles as a program sees them. No copier's thread runs, unless a test starts one.
import runtime
import sim
import tasks
import ./replica { Collector, Heap, Objects, Options, OutOfMemory }

with Collector = replica.new_collector()

fn collect(edit heap: Heap) {
  heap.start_collection()
  heap.safepoint(room: 0)
  expect not heap.is_collecting()
}

// Makes an object of two words, which only the handle leads to.
fn hold_label(edit heap: Heap, label: Int) -> Handle {
  heap.change(editor => {
    object = editor.new_immutable([], [label])
    editor.new_strong_handle(object)
  })
}

fn label_of(heap: Heap, handle: Handle) -> Int? { heap.number(try heap.target(handle), 0) }

fn expect_panic(words: Str) { expect (try runtime.last_stop()).message.contains(words) }

test "handles take as much of the capacity as that many more roots" {
  (root_count, handle_count, room) = each((1, 3, 95), (0, 1, 98), (0, 2, 97), (1, 98, 0))
  var heap = Heap.new(Options { capacity: 100, root_count, handle_count })
  expect heap.room() == room and heap.free_handles() == handle_count
  expect heap.safepoint(room + 1) fails OutOfMemory { wanted: room + 1, room }
  expect heap.stats.switches == 0
}

test "a capacity that can't hold the handles is refused" {
  handle_count = each(99, 100)
  sim.allow_panics(1)
  expect tasks.isolated(() => Options { capacity: 100, handle_count }) fails tasks.StopReport { .. }
}

test "a released handle is replaced at once, and is never taken for its replacement" {
  var heap = Heap.new(Options { capacity: 100, handle_count: 2 })
  (first, second, third) = heap.change(editor => {
    (object, other) = (editor.new_immutable([], [1]), editor.new_immutable([], [2]))
    (a, b) = (editor.new_strong_handle(object), editor.new_strong_handle(object))
    expect a != b and editor.target(a) == object and editor.target(b) == object
    expect editor.new_strong_handle(object) fails NoHandle { limit: 2 }

    editor.release(a)
    expect editor.free_handles() == 1
    (a, b, editor.new_strong_handle(other))
  })

  expect Set.of([first, second, third]).size == 3
  collect(edit heap)
  expect label_of(heap, second) == 1 and label_of(heap, third) == 2

  sim.allow_panics(1)
  expect tasks.isolated(() => heap.target(first)) fails tasks.StopReport { .. }
  expect_panic("has been released")
}

test "a heap with no handle_count has no handles" {
  var heap = Heap.new(Options { capacity: 100 })
  expect hold_label(edit heap, 1) fails NoHandle { limit: 0 }
}

type Misuse = read_released | release_twice | stale_object | read_as_root | set_as_root

table Misuse.message(self) -> Str {
  :read_released or :release_twice => "has been released"
  :stale_object                    => "before a switch"
  :read_as_root or :set_as_root    => "no such link"
}

fn commit(misuse: Misuse, reuses: Size) {
  var heap = Heap.new(Options { capacity: 100, handle_count: 2 })
  (released, kept) = (hold_label(edit heap, 1), hold_label(edit heap, 2))
  stale = heap.target(kept) else panic("it's strong")
  collect(edit heap)
  heap.change(editor => {
    var latest = released
    for _ in 0..reuses {
      editor.release(latest)
      latest = editor.new_strong_handle(editor.target(kept) else panic("it's strong"))
    }

    if reuses == 0 { editor.release(released) }
    match misuse {
      :read_released => _ = editor.target(released)
      :release_twice => editor.release(released)
      :stale_object => _ = editor.new_strong_handle(stale)
      :read_as_root => _ = editor.root(1)
      :set_as_root => editor.set_root(1, none)
    }
  })
}

test "a misuse panics, however often a handle's place has been reused" {
  (misuse, reuses) = (each(Misuse.all), each(0, 1, 256, 65_536))
  sim.allow_panics(1)
  expect tasks.isolated(() => commit(misuse, reuses)) fails tasks.StopReport { .. }
  expect_panic(misuse.message())
}

test "releasing a strong handle makes the heap forget a refusal" {
  var heap = Heap.new(Options { capacity: 103, handle_count: 1 })
  handle = heap.change(editor => {
    object = editor.new_mutable(0, 89)
    editor.new_strong_handle(object)
  })

  expect heap.safepoint(room: 11) fails OutOfMemory { wanted: 11, room: 10 }
  heap.change(editor => editor.release(handle))
  expect heap.safepoint(room: 100) succeeds
}

test "taking a handle doesn't make the heap forget a refusal" {
  var heap = Heap.new(Options { capacity: 104, handle_count: 2 })
  handle = hold_label(edit heap, 1)
  expect heap.safepoint(room: 99) fails OutOfMemory { wanted: 99, room: 98 }
  heap.change(editor => {
    object = editor.target(handle) else panic("it's strong")
    _ = editor.new_strong_handle(object)
  })

  expect heap.safepoint(room: 99) fails OutOfMemory { wanted: 99, room: 98 }
  expect heap.stats.switches == 1
}
