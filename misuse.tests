// The mistakes that panic, and their words. replica.tests has those with a Collector.
import sim
import tasks
import ./helpers { collect, expect_panic, hold_label, object_of, replace_table }
import ./replica { Collector, Heap, Objects, Options, Ref }

with Collector = replica.new_collector()

table Misuse          | words: Str {
  immutable_number    | "this object is immutable"
  immutable_link      | "this object is immutable"
  number_past_end     | "there's no such number"
  number_before_start | "there's no such number"
  link_past_end       | "there's no such link"
  root_past_end       | "there's no such link"
  read_anchor_as_root | "there's no such link"
  set_anchor_as_root  | "there's no such link"
  stale_read          | "before a switch"
  stale_target        | "before a switch"
  stale_initial_link  | "before a switch"
  stale_strong        | "before a switch"
  stale_weak          | "before a switch"
  read_released       | "has been released"
  release_twice       | "has been released"
}

// First it releases a handle, and gives that one's place to this many others in turn.
fn commit(misuse: Misuse, reuses: Size) {
  var heap = Heap.new(Options { capacity: 100, handle_count: 2 })
  (released, kept) = (hold_label(edit heap, 1), hold_label(edit heap, 2))
  stale = object_of(heap, kept)
  collect(edit heap)
  heap.change(editor => {
    var latest = released
    for _ in 0..reuses {
      editor.release(latest)
      latest = editor.new_weak_handle(object_of(editor, kept))
    }

    if reuses == 0 { editor.release(released) }
    barely_stale = Ref { address: editor.originals.base - 1 }
    (mutable, constant) = (editor.new_mutable(1, 1), editor.new_immutable([none], [1]))
    match misuse {
      :immutable_number => editor.set_number(constant, 0, 2)
      :immutable_link => editor.set_link(constant, 0, mutable)
      :number_past_end => editor.set_number(mutable, 1, 2)
      :number_before_start => _ = editor.number(mutable, -1)
      :link_past_end => _ = editor.link(mutable, 1)
      :root_past_end => editor.set_root(3, mutable)
      :read_anchor_as_root => _ = editor.root(1)
      :set_anchor_as_root => editor.set_root(1, none)
      :stale_read => _ = editor.numbers(barely_stale)
      :stale_target => editor.set_link(mutable, 0, barely_stale)
      :stale_initial_link => _ = editor.new_immutable([barely_stale], [])
      :stale_strong => _ = editor.new_strong_handle(stale)
      :stale_weak => _ = editor.new_weak_handle(stale)
      :read_released => _ = editor.target(released)
      :release_twice => editor.release(released)
    }
  })
}

test "a misuse panics, however often a handle's place has been reused" {
  (misuse, reuses) = (each(Misuse.all), each(0, 1, 256, 65_536))
  expect_panic(misuse.words, () => commit(misuse, reuses))
}

test "a Ref from before a switch is refused, even if it was made during the collection" {
  var heap = Heap.new(Options { capacity: 100 })
  heap.start_collection()
  replace_table(edit heap, 10)
  stale = try heap.root(0)
  for _ in 0..each(1, 2) {
    heap.start_collection()
    heap.safepoint(room: 0)
  }

  expect_panic("before a switch", () => _ = heap.link_count(stale))
}

test "a capacity that can't hold the handles is refused" {
  handle_count = each(99, 100)

  // A broken `where` stops the task with no message.
  sim.allow_panics(1)
  expect tasks.isolated(() => Options { capacity: 100, handle_count }) fails tasks.StopReport { .. }
}
