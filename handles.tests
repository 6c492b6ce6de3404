// Handles as a program sees them. No copier's thread runs, unless a test starts one.
import cores
import random
import runtime
import sim
import tasks
import ./handover
import ./replica { Collector, Heap, Objects, Options, OutOfMemory, Ref }

with Collector = replica.new_collector()

fn collect(edit heap: Heap) {
  heap.start_collection()
  heap.safepoint(room: 0)
  expect not heap.is_collecting()
}

// Makes an object of two words, which only the handle leads to.
fn hold_label(edit heap: Heap, label: Int) -> Handle {
  heap.change(editor => {
    object = editor.new_immutable([], [label])
    editor.new_strong_handle(object)
  })
}

fn object_of(objects: any Objects, handle: Handle) -> Ref {
  objects.target(handle) else panic("the handle has been cleared")
}

fn label_of(heap: Heap, handle: Handle) -> Int? { heap.number(try heap.target(handle), 0) }

fn expect_panic(words: Str) { expect (try runtime.last_stop()).message.contains(words) }

test "handles take as much of the capacity as that many more roots" {
  (root_count, handle_count, room) = each((1, 3, 95), (0, 1, 98), (0, 2, 97), (1, 98, 0))
  var heap = Heap.new(Options { capacity: 100, root_count, handle_count })
  expect heap.room() == room and heap.free_handles() == handle_count
  expect heap.safepoint(room + 1) fails OutOfMemory { wanted: room + 1, room }
  expect heap.stats.switches == 0
}

test "a capacity that can't hold the handles is refused" {
  handle_count = each(99, 100)
  sim.allow_panics(1)
  expect tasks.isolated(() => Options { capacity: 100, handle_count }) fails tasks.StopReport { .. }
}

test "a released handle is replaced at once, and is never taken for its replacement" {
  var heap = Heap.new(Options { capacity: 100, handle_count: 2 })
  (first, second, third) = heap.change(editor => {
    (object, other) = (editor.new_immutable([], [1]), editor.new_immutable([], [2]))
    (a, b) = (editor.new_strong_handle(object), editor.new_strong_handle(object))
    expect a != b and editor.target(a) == object and editor.target(b) == object
    expect editor.new_strong_handle(object) fails NoHandle { limit: 2 }
    expect editor.new_weak_handle(object) fails NoHandle { limit: 2 }

    editor.release(a)
    expect editor.free_handles() == 1
    (a, b, editor.new_strong_handle(other))
  })

  expect Set.of([first, second, third]).size == 3
  collect(edit heap)
  expect label_of(heap, second) == 1 and label_of(heap, third) == 2

  sim.allow_panics(1)
  expect tasks.isolated(() => heap.target(first)) fails tasks.StopReport { .. }
  expect_panic("has been released")
}

test "a heap with no handle_count has no handles" {
  var heap = Heap.new(Options { capacity: 100 })
  expect hold_label(edit heap, 1) fails NoHandle { limit: 0 }
}

type Misuse = read_released | release_twice | stale_strong | stale_weak | read_as_root | set_as_root

table Misuse.message(self) -> Str {
  :read_released or :release_twice => "has been released"
  :stale_strong or :stale_weak     => "before a switch"
  :read_as_root or :set_as_root    => "no such link"
}

fn commit(misuse: Misuse, reuses: Size) {
  var heap = Heap.new(Options { capacity: 100, handle_count: 2 })
  (released, kept) = (hold_label(edit heap, 1), hold_label(edit heap, 2))
  stale = object_of(heap, kept)
  collect(edit heap)
  heap.change(editor => {
    var latest = released
    for _ in 0..reuses {
      editor.release(latest)
      latest = editor.new_weak_handle(object_of(editor, kept))
    }

    if reuses == 0 { editor.release(released) }
    match misuse {
      :read_released => _ = editor.target(released)
      :release_twice => editor.release(released)
      :stale_strong => _ = editor.new_strong_handle(stale)
      :stale_weak => _ = editor.new_weak_handle(stale)
      :read_as_root => _ = editor.root(1)
      :set_as_root => editor.set_root(1, none)
    }
  })
}

test "a misuse panics, however often a handle's place has been reused" {
  (misuse, reuses) = (each(Misuse.all), each(0, 1, 256, 65_536))
  sim.allow_panics(1)
  expect tasks.isolated(() => commit(misuse, reuses)) fails tasks.StopReport { .. }
  expect_panic(misuse.message())
}

test "releasing a strong handle makes the heap forget a refusal" {
  var heap = Heap.new(Options { capacity: 103, handle_count: 1 })
  handle = heap.change(editor => {
    object = editor.new_mutable(0, 89)
    editor.new_strong_handle(object)
  })

  expect heap.safepoint(room: 11) fails OutOfMemory { wanted: 11, room: 10 }
  heap.change(editor => editor.release(handle))
  expect heap.safepoint(room: 100) succeeds
}

test "taking a handle, or releasing a weak one, doesn't make the heap forget a refusal" {
  var heap = Heap.new(Options { capacity: 104, handle_count: 2 })
  handle = hold_label(edit heap, 1)
  expect heap.safepoint(room: 99) fails OutOfMemory { wanted: 99, room: 98 }
  heap.change(editor => {
    object = object_of(editor, handle)
    weak = editor.new_weak_handle(object)
    editor.release(weak)
    _ = editor.new_strong_handle(object)
  })

  expect heap.safepoint(room: 99) fails OutOfMemory { wanted: 99, room: 98 }
  expect heap.stats.switches == 1
}

test "a strong handle keeps what it leads to, and a weak one is cleared once that's dropped" {
  var heap = Heap.new(Options { capacity: 100, handle_count: 3 })
  (weak, strong) = heap.change(editor => {
    (a, b) = (editor.new_immutable([], [7]), editor.new_mutable(1, 1))
    editor.set_link(b, 0, a)
    editor.set_number(b, 0, 5)
    (editor.new_weak_handle(a), editor.new_strong_handle(b))
  })

  collect(edit heap)
  expect heap.room() == 90 and label_of(heap, strong) == 5
  expect heap.link(object_of(heap, strong), 0) == object_of(heap, weak)

  heap.change(editor => editor.release(strong))
  expect label_of(heap, weak) == 7
  collect(edit heap)
  expect heap.target(weak) is none and heap.room() == 95 and heap.free_handles() == 2

  heap.change(editor => editor.release(weak))
  expect heap.free_handles() == 3
}

test "a dead cycle's weak handles are cleared together, and no others" {
  var heap = Heap.new(Options { capacity: 100, handle_count: 4 })
  (dead, live) = heap.change(editor => {
    (a, b, c) = (editor.new_mutable(2, 0), editor.new_mutable(1, 0), editor.new_mutable(0, 0))
    editor.set_link(a, 0, b)
    editor.set_link(b, 0, a)
    editor.set_link(a, 1, c)
    editor.set_root(0, c)
    ([a, a, b].map(object => editor.new_weak_handle(object)), editor.new_weak_handle(c))
  })

  collect(edit heap)
  expect dead.all(handle => heap.target(handle) is none)
  expect heap.root(0) == object_of(heap, live)
}

test "a cleared handle stays cleared, though another object takes its object's place" {
  var heap = Heap.new(Options { capacity: 100, handle_count: 2 })
  var weak = List<Handle>()
  for label in 0..2 {
    collect(edit heap)
    weak.push(heap.change(editor => {
      object = editor.new_immutable([], [label])
      editor.new_weak_handle(object)
    }))
  }

  expect weak.map(handle => label_of(heap, handle)) == [none, 1]
}

fn write_after_the_copier_has_caught_up(sets_root: Bool) {
  var heap = Heap.new(Options { capacity: 100, handle_count: 2 })
  (a, b) = heap.change(editor => {
    (first, second) = (editor.new_mutable(1, 1), editor.new_immutable([], [2]))
    editor.set_number(first, 0, 1)
    editor.set_link(first, 0, second)
    (editor.new_weak_handle(first), editor.new_weak_handle(second))
  })

  heap.start_collection()
  _ = tasks.sleep(100ms)
  heap.change(editor => {
    object = object_of(editor, a)
    editor.set_number(object, 0, 3)
    if sets_root { editor.set_root(0, object) }
  })

  collect(edit heap)
  expect heap.stats.switches == 1
  if sets_root {
    expect heap.root(0) == object_of(heap, a) and label_of(heap, a) == 3
    expect heap.link(object_of(heap, a), 0) == object_of(heap, b) and label_of(heap, b) == 2
  } else {
    expect heap.target(a) is none and heap.target(b) is none
  }
}

test "storing a weak handle's object saves it at the last moment, but writing to it doesn't" {
  sets_root = each(true, false)
  simulate(only: [], () => cores.each(2, core => if core == 0 {
    write_after_the_copier_has_caught_up(sets_root)
  } else {
    replica.run_copier()
  }))
}

test "what only a weak handle leads to doesn't make memory run out" {
  var heap = Heap.new(Options { capacity: 103, handle_count: 1 })
  handle = heap.change(editor => {
    object = editor.new_mutable(0, 89)
    editor.new_weak_handle(object)
  })

  heap.safepoint(room: 11)
  expect heap.target(handle) is none and heap.stats.switches == 1
  expect heap.safepoint(room: 101) fails OutOfMemory { wanted: 101, room: 100 }
  expect heap.stats.switches == 1
}

test "an anchor leads back to its newest handle, whichever others are released" (seed: u32) {
  var rng = random.new(seed), handles = HandleTable.new(8), held = List<Handle>()
  for _ in 0..200 {
    index = rng.below(8)
    if index < held.size and rng.below(2) == 0 {
      handle = held.remove(index)
      anchor = handles.slot_of(handle).anchor
      is_shared = held.any(other => handles.slot_of(other).anchor == anchor)
      expect handles.remove(handle) == if is_shared { none } else { anchor }
    } else if held.size < 8 {
      shared = held.get(index).map(other => handles.slot_of(other).anchor)
      held.push(handles.add(is_weak: true, shared))
    }

    for handle in held {
      anchor = handles.slot_of(handle).anchor
      newest = try held.last_where(other => handles.slot_of(other).anchor == anchor)
      expect handles.newest_on(anchor) == newest
    }
  }
}

// Makes this many objects, which nothing leads to, and takes a weak handle for each.
fn hold_weakly(edit heap: Heap, count: Size) -> List<Handle> {
  heap.change(editor => List.filled_by(count, label => {
    object = editor.new_immutable([], [label])
    editor.new_weak_handle(object)
  }))
}

// Releases what's given until none is, all in one change, and expects each of these once.
fn expect_drained(edit heap: Heap, expected: [Handle]) {
  var left = Set.of(expected)
  heap.change(editor => {
    while editor.cleared_handle() is some(handle) {
      expect left.swap_remove(handle) and editor.target(handle) is none
      editor.release(handle)
    }
  })

  expect left.is_empty()
}

test "a cleared handle is given, inside a change or outside, until it's released" {
  var heap = Heap.new(Options { capacity: 100, handle_count: 3 })
  expect heap.cleared_handle() is none
  dead = heap.change(editor => {
    (a, b) = (editor.new_immutable([], [1]), editor.new_immutable([], [2]))
    editor.set_root(0, b)
    handles = [editor.new_weak_handle(a), editor.new_weak_handle(b), editor.new_strong_handle(b)]
    handles[0]
  })

  expect heap.cleared_handle() is none
  collect(edit heap)
  expect heap.cleared_handle() == dead and heap.cleared_handle() == dead
  heap.change(editor => {
    expect editor.cleared_handle() == dead and editor.free_handles() == 0
    editor.release(dead)
    expect editor.cleared_handle() is none
  })

  expect heap.cleared_handle() is none and heap.free_handles() == 1
}

test "each of an object's weak handles is given" {
  var heap = Heap.new(Options { capacity: 100, handle_count: 4 })
  handles = heap.change(editor => {
    (a, b) = (editor.new_immutable([], [1]), editor.new_immutable([], [2]))
    [a, a, a, b].map(object => editor.new_weak_handle(object))
  })

  collect(edit heap)
  expect_drained(edit heap, handles)
  expect heap.free_handles() == 4
}

test "a cleared handle is still given after more switches" {
  var heap = Heap.new(Options { capacity: 100, handle_count: 2 })
  handles = hold_weakly(edit heap, 2)
  heap.change(editor => editor.set_root(0, editor.target(handles[1])))
  collect(edit heap)
  expect heap.cleared_handle() == handles[0]

  heap.change(editor => editor.set_root(0, none))
  for _ in 0..2 { collect(edit heap) }
  expect_drained(edit heap, handles)
}

test "a handle that's released without asking is never given, and nor is its replacement" {
  var heap = Heap.new(Options { capacity: 100, handle_count: 3 })
  handles = hold_weakly(edit heap, 3)
  collect(edit heap)
  replacement = heap.change(editor => {
    editor.release(handles[1])
    object = editor.new_immutable([], [3])
    editor.set_root(0, object)
    editor.new_weak_handle(object)
  })

  expect_drained(edit heap, [handles[0], handles[2]])
  collect(edit heap)
  expect heap.cleared_handle() is none and heap.free_handles() == 2
  expect heap.root(0) == object_of(heap, replacement)
}

test "a handle that's cleared to find room is given" {
  var heap = Heap.new(Options { capacity: 103, handle_count: 1 })
  handle = heap.change(editor => {
    object = editor.new_mutable(0, 89)
    editor.new_weak_handle(object)
  })

  expect heap.cleared_handle() is none
  heap.safepoint(room: 11)
  expect heap.cleared_handle() == handle
}

test "a heap with no handle_count gives no cleared handle" {
  var heap = Heap.new(Options { capacity: 103 })
  expect heap.cleared_handle() is none
  collect(edit heap)
  expect heap.cleared_handle() is none
}

test "a cleared handle that's released during a collection isn't given after it" {
  var heap = Heap.new(Options { capacity: 100, handle_count: 3, batch_size: 1 })
  handles = hold_weakly(edit heap, 3)
  collect(edit heap)
  heap.start_collection()
  for _ in 0..each(0..=5) { expect handover.run_batch() }

  // A handle of either kind may take its anchor.
  is_weak = each<Bool?>(none, false, true)
  heap.change(editor => {
    editor.release(handles[1])
    object = editor.new_immutable([], [3])
    editor.set_root(0, object)
    if is_weak == true { _ = editor.new_weak_handle(object) }
    if is_weak == false { _ = editor.new_strong_handle(object) }
  })

  collect(edit heap)
  expect_drained(edit heap, [handles[0], handles[2]])
}

fn take_handle(edit editor: replica.Editor, object: Ref, is_weak: Bool) -> Handle {
  if is_weak { editor.new_weak_handle(object) } else { editor.new_strong_handle(object) }
}

// Fails to take a third handle, in a change that either goes on afterward or fails too.
fn expect_no_handle(edit heap: Heap, object: Ref, is_weak: Bool, goes_on: Bool) {
  if goes_on {
    heap.change(editor => {
      expect take_handle(edit editor, object, is_weak) fails NoHandle { limit: 2 }
    })
  } else {
    expect heap.change(editor => take_handle(edit editor, object, is_weak)) fails NoHandle {
      limit: 2,
    }
  }
}

test "a failed take starts a collection, if a weak handle is in use and none is cleared" {
  var heap = Heap.new(Options { capacity: 1000, handle_count: 2 })
  (is_weak, goes_on) = (each(false, true), each(false, true))
  strong = hold_label(edit heap, 1)
  weak = hold_weakly(edit heap, 1)[0]
  expect not heap.is_collecting()

  expect_no_handle(edit heap, object_of(heap, strong), is_weak, goes_on)
  expect heap.is_collecting() and label_of(heap, weak) == 0
  heap.safepoint(room: 0)
  expect heap.stats.switches == 1 and heap.stats.forced_switches == 0
  expect heap.target(weak) is none and label_of(heap, strong) == 1

  expect_no_handle(edit heap, object_of(heap, strong), is_weak, goes_on)
  expect not heap.is_collecting()
}

test "a failed take starts no collection if every handle is strong" {
  var heap = Heap.new(Options { capacity: 1000, handle_count: 2 })
  handles = [hold_label(edit heap, 1), hold_label(edit heap, 2)]
  expect_no_handle(edit heap, object_of(heap, handles[0]), each(false, true), each(false, true))
  expect not heap.is_collecting()
}

test "a failed take starts a collection, though the change then releases the weak handle" {
  var heap = Heap.new(Options { capacity: 1000, handle_count: 1 })
  weak = hold_weakly(edit heap, 1)[0]
  heap.change(editor => {
    object = object_of(editor, weak)
    expect editor.new_strong_handle(object) fails NoHandle { limit: 1 }
    editor.release(weak)
  })

  expect heap.is_collecting() and heap.free_handles() == 1
  heap.safepoint(room: 0)
  expect heap.stats.switches == 1 and heap.room() == 997 and heap.cleared_handle() is none
}

// Fails to take a second handle for the object of the heap's only one.
fn expect_no_second_handle(edit heap: Heap, only: Handle) {
  object = object_of(heap, only)
  expect heap.change(editor => editor.new_weak_handle(object)) fails NoHandle { limit: 1 }
}

test "a take that fails during a collection starts no other after it, but the next one does" {
  var heap = Heap.new(Options { capacity: 1000, handle_count: 1 })
  weak = hold_weakly(edit heap, 1)[0]
  heap.change(editor => editor.set_root(0, editor.target(weak)))
  heap.start_collection()
  expect_no_second_handle(edit heap, weak)
  heap.safepoint(room: 0)
  heap.change(_ => {})
  expect heap.stats.switches == 1 and not heap.is_collecting()

  expect_no_second_handle(edit heap, weak)
  expect heap.is_collecting()
  heap.safepoint(room: 0)
  expect heap.stats.switches == 2 and heap.root(0) == object_of(heap, weak)
}

test "with a budget of 0, the collection that a failed take starts waits to be forced" {
  var heap = Heap.new(Options { capacity: 1000, handle_count: 1, pause_budget: 0 })
  weak = hold_weakly(edit heap, 1)[0]
  expect_no_second_handle(edit heap, weak)
  for _ in 0..10_000 { heap.safepoint(room: 0) }
  expect heap.is_collecting() and heap.room() == 995

  heap.safepoint(room: 996)
  expect heap.stats.switches == 1 and heap.stats.forced_switches == 1
  expect heap.room() == 997 and heap.cleared_handle() == weak
}
