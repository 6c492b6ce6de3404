// Collections end within the budget, with no copier's thread and with either kind.
import replica { Heap, Objects, Options, Ref }
import ./harness { Thread, beside, check_pauses }

fn link_each_table_later(edit heap: Heap) {
  for _ in 0..2000 {
    routes = heap.change(editor => editor.new_mutable(0, 2000))
    heap.change(editor => editor.set_root(0, routes))
    heap.safepoint(room: 2001)
  }
}

fn build_each_chain_in_ten_changes(edit heap: Heap) {
  for event in 0..400 {
    var head: Ref? = none
    for _ in 0..10 {
      heap.change(editor => {
        for _ in 0..100 { head = editor.new_immutable([head], [event]) }
      })
    }

    heap.change(editor => editor.set_root(0, head))
    heap.safepoint(room: 3000)

    var next = heap.root(0)
    for _ in 0..1000 {
      object = next else panic("the chain is too short")
      if heap.number(object, 0) != event { panic("a number is wrong") }
      next = heap.link(object, 0)
    }

    if next is not none { panic("the chain is too long") }
  }
}

fn rewrite_a_table_back_to_back(edit heap: Heap) {
  (costs, dead) = heap.change(editor => {
    (kept, loose) = (editor.new_mutable(0, 100_000), editor.new_mutable(0, 1))
    editor.set_root(0, kept)
    (kept, editor.new_weak_handle(loose))
  })

  heap.start_collection()
  var event = 0
  while heap.is_collecting() {
    event += 1
    if event > 2000 { panic("the collection didn't end") }
    heap.change(editor => {
      for index in 0..100_000 { editor.set_number(costs, index, event) }
    })

    heap.safepoint(room: 0)
  }

  moved = heap.root(0) else panic("the table is lost")
  if heap.numbers(moved) != List.filled(100_000, event) { panic("a number is wrong") }
  if heap.target(dead) is not none { panic("the handle wasn't cleared") }
}

fn read_a_table_back_to_back(edit heap: Heap) {
  nodes = heap.change(editor => {
    links = editor.new_mutable(1_000_000, 0)
    editor.set_root(0, links)
    for index in 0..1_000_000 {
      node = editor.new_mutable(0, 1)
      editor.set_link(links, index, node)
    }

    links
  })

  heap.start_collection()
  for _ in 0..200_000 {
    heap.change(editor => {
      var total = 0
      for index in 0..1000 { total += editor.number(node_at(editor, nodes, index), 0) }
      editor.set_number(node_at(editor, nodes, 0), 0, total + 1)
    })

    heap.safepoint(room: 0)
    if not heap.is_collecting() { return }
  }

  panic("the collection didn't end")
}

fn node_at(objects: any Objects, nodes: Ref, index: Int) -> Ref {
  objects.link(nodes, index) else panic("a node is lost")
}

// Returns how many takes fail, in a cache whose entries all die at once.
fn fill_a_cache(edit heap: Heap) -> Int {
  var failures = 0
  for event in 0..100_000 {
    heap.safepoint(room: 2)
    heap.change(editor => {
      for _ in 0..2 {
        if editor.cleared_handle() is some(handle) { editor.release(handle) }
      }

      route = editor.new_immutable([], [event])
      _ = editor.new_weak_handle(route) catch _ { failures += 1 }
    })
  }

  Log.line("  {failures} takes failed")
  failures
}

table Load            | options: Options {
  tables              | Options { capacity: 100_000 }
  tables_with_reserve | Options { capacity: 100_000, reserve: 2001 }
  chains              | Options { capacity: 150_000, reserve: 3000 }
  rewrites            | Options { capacity: 1_000_000, handle_count: 1 }
  reads               | Options { capacity: 8_000_000 }
  small_cache         | Options { capacity: 1_000_000, handle_count: 200 }
  large_cache         | Options { capacity: 1_000_000, handle_count: 2000 }
}

fn Load.run(self) {
  var heap = Heap.new(@options)
  match self {
    :tables | :tables_with_reserve => link_each_table_later(edit heap)
    :chains => build_each_chain_in_ten_changes(edit heap)
    :rewrites => rewrite_a_table_back_to_back(edit heap)
    :reads => read_a_table_back_to_back(edit heap)
    :small_cache => if fill_a_cache(edit heap) != 497 { panic("the wrong number of takes failed") }
    :large_cache => if fill_a_cache(edit heap) >= 10_000 { panic("too many takes failed") }
  }

  check_pauses(heap)
}

fn main() {
  for load in Load.all {
    for thread in Thread.all {
      // The small cache's exact count is for a heap with no thread.
      if load == :small_cache and thread != :absent { continue }

      Log.line("{load}, with the thread {thread}")
      with replica.Collector = replica.new_collector() { beside(thread, () => load.run()) }
    }
  }
}
