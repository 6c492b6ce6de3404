// Asking which handle to release: it keeps a cache from filling, and is quick among a million.
import replica { Handle, Heap, Objects, Options }
import ./harness { Thread, beside, check_pauses, collect }

const million = 1_000_000

fn release_a_dead_entry(edit editor: replica.Editor, edit entries: Map<Handle, Int>) {
  handle = editor.cleared_handle() else return
  if editor.target(handle) is not none { panic("the handle isn't cleared") }
  editor.release(handle)
  if entries.swap_remove(handle) is none { panic("the handle isn't in the map") }
}

fn release_two_at_each_event() {
  var heap = Heap.new(Options { capacity: 2000, handle_count: 200 }), entries = Map<Handle, Int>()
  for event in 0..100_000 {
    heap.safepoint(room: 9)
    heap.change(editor => {
      for _ in 0..2 { release_a_dead_entry(edit editor, edit entries) }
      object = editor.new_immutable([], [event; 8])
      entries[editor.new_weak_handle(object)] = event
    })
  }
}

// If asking or releasing looked through the handles, this would take many minutes.
fn find_them_among_a_million(handles_per_object: Size) {
  require handles_per_object > 0

  var heap = Heap.new(Options { capacity: 8 * million, handle_count: million + 1 })
  var entries = Map<Handle, Int>()
  object_count = million / handles_per_object
  first_to_die = heap.change(editor => {
    objects = editor.new_mutable(object_count, 0)
    editor.set_root(0, objects)
    for index in 0..object_count {
      object = editor.new_immutable([], [index])
      editor.set_link(objects, index, object)
      for _ in 0..handles_per_object { entries[editor.new_weak_handle(object)] = index }
    }

    loose = editor.new_immutable([], [-1])
    editor.new_weak_handle(loose)
  })

  collect(edit heap)
  for _ in 0..million {
    if heap.cleared_handle() != first_to_die { panic("the one cleared handle wasn't given") }
  }

  heap.change(editor => {
    editor.release(first_to_die)
    editor.set_root(0, none)
  })

  if heap.cleared_handle() is not none { panic("a live handle was given") }

  collect(edit heap)
  heap.change(editor => {
    for index, handle in entries.keys() {
      if index % 2 == 0 { continue }
      editor.release(handle)
      _ = entries.swap_remove(handle)
    }

    for _ in 0..million / 2 { release_a_dead_entry(edit editor, edit entries) }
  })

  if not entries.is_empty() or heap.cleared_handle() is not none { panic("a handle is left") }
  check_pauses(heap)
}

type Load = cache | one_for_each_object | all_for_one_object

fn run(load: Load, thread: Thread) {
  Log.line("{load}, with the thread {thread}")
  with replica.Collector = replica.new_collector() {
    beside(thread, () => match load {
      :cache => release_two_at_each_event()
      :one_for_each_object => find_them_among_a_million(handles_per_object: 1)
      :all_for_one_object => find_them_among_a_million(handles_per_object: million)
    })
  }
}

fn main() {
  run(:cache, :absent)
  for load in Load.all { run(load, :ordinary) }
}
