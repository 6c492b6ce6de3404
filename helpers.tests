// What the tests of a whole heap share.
import runtime
import sim
import tasks
import ./handover
import ./replica { Handle, Heap, Objects, Ref }

// Runs the copier's batches until it has nothing to do, as its thread would.
pub fn catch_up() {
  while handover.run_batch() {}
}

// Puts a new table of this many words in root 0.
pub fn replace_table(edit heap: Heap, words: Size) { put_numbers(edit heap, root: 0, words) }

pub fn write_costs(edit heap: Heap, from: Int, to: Int, cost: Int) {
  costs = heap.root(0) else panic("there's a table")
  heap.change(editor => {
    for index in from..to { editor.set_number(costs, index, cost) }
  })
}

// Puts an object of this many words in root 1, to give the copier work.
pub fn add_ballast(edit heap: Heap, words: Size) { put_numbers(edit heap, root: 1, words) }

fn put_numbers(edit heap: Heap, root: Int, words: Size) {
  heap.change(editor => {
    object = editor.new_mutable(0, words - 1)
    editor.set_root(root, object)
  })
}

// Puts a chain of this many objects, of two words each, in root 1.
pub fn add_chain(edit heap: Heap, length: Size) {
  heap.change(editor => {
    for _ in 0..length {
      head = editor.new_immutable([editor.root(1)], [])
      editor.set_root(1, head)
    }
  })
}

// Makes an object of this many words that nothing leads to.
pub fn add_garbage(edit heap: Heap, words: Size) {
  heap.change(editor => _ = editor.new_mutable(0, words - 1))
}

// Runs a whole collection, which has to fit the budget.
pub fn collect(edit heap: Heap) {
  heap.start_collection()
  heap.safepoint(room: 0)
  expect not heap.is_collecting()
}

// Makes an object of two words, which only the handle leads to.
pub fn hold_label(edit heap: Heap, label: Int) -> Handle {
  heap.change(editor => {
    object = editor.new_immutable([], [label])
    editor.new_strong_handle(object)
  })
}

// Makes this many objects, which nothing leads to, and takes a weak handle for each.
pub fn hold_weakly(edit heap: Heap, count: Size) -> List<Handle> {
  heap.change(editor => List.filled_by(count, label => {
    object = editor.new_immutable([], [label])
    editor.new_weak_handle(object)
  }))
}

pub fn object_of(objects: any Objects, handle: Handle) -> Ref {
  objects.target(handle) else panic("the handle has been cleared")
}

pub fn label_of(heap: Heap, handle: Handle) -> Int? { heap.number(try heap.target(handle), 0) }

// Expects a call to panic, with these words in its message.
pub fn expect_panic<E: Copy>(words: Str, call: concurrent fn() fails E) {
  sim.allow_panics(1)
  expect tasks.isolated(() => call()) fails tasks.StopReport { .. }
  expect (try runtime.last_stop()).message.contains(words)
}
