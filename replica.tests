// These tests run the copier's thread beside the program's.
import cores
import random
import ./helpers { add_garbage, catch_up, expect_panic }
import ./model { Model, largest_object }

with Collector = new_collector()

fn run<E: Copy>(options: Options, body: concurrent fn(edit Heap) fails E) {
  cores.each(2, core => if core == 0 {
    var heap = Heap.new(options)
    body(edit heap)
  } else {
    run_copier()
  })
}

fn Heap.wait_for_switch(edit self) {
  for _ in 0..100 {
    @safepoint(room: 0)
    if not @is_collecting() { return }
    _ = tasks.sleep(1s)
  }

  panic("the copier's thread never caught up")
}

test "the background thread does all the copying while the program only reads" {
  simulate(only: [], () => run(Options { capacity: 100, batch_size: 2, pause_budget: 0 }, heap => {
    heap.change(editor => {
      peer = editor.new_immutable([], [1, 2, 3])
      editor.set_root(0, peer)
    })

    heap.start_collection()
    expect heap.numbers(heap.root(0) else panic("it was set")) == [1, 2, 3]
    heap.wait_for_switch()
    expect heap.numbers(heap.root(0) else panic("it was set")) == [1, 2, 3]
    expect heap.stats == Stats { switches: 1 }
  }))
}

test "no write and no wakeup is lost, in whatever order the two threads run" (seed: u32) {
  handle_count = each(0, 8)
  options = Options { capacity: 400, root_count: 4, handle_count, batch_size: 4, pause_budget: 2 }
  simulate(only: [], () => run(options, heap => {
    var model = Model.new(4, handle_count: handle_count), rng = random.new(seed)
    for _ in 0..8 {
      heap.start_collection()
      heap.change(editor => model.scramble(edit editor, edit rng, 5))
      heap.safepoint(room: 5 * largest_object)
      if not heap.is_collecting() { model.note_switch(heap) }
      _ = model.expect_match(heap)
      if rng.below(3) == 0 { _ = tasks.sleep(1ms) }
    }

    if heap.is_collecting() {
      heap.wait_for_switch()
      model.note_switch(heap)
    }

    expect heap.stats.switches > 0 and heap.stats.forced_switches == 0
  }))
}

test "dropping a heap during a collection ends its copier's thread" {
  simulate(only: [], () => run(Options { capacity: 10, batch_size: 1 }, Heap.start_collection))
  expect Workbench.is_closed()
}

test "a copier whose deadline has passed returns, and leaves the work to the heap" {
  var heap = Heap.new(Options { capacity: 1000, root_count: 500, batch_size: 10, pause_budget: 0 })
  heap.put_label(4)
  heap.start_collection()
  is_isolated = each(false, true)
  _ = tasks.within(1s, () => {
    _ = tasks.sleep(2s)
    if is_isolated { run_isolated_copier() } else { run_copier() }
  })

  expect Workbench.advance never called
  heap.safepoint(room: 0)
  expect heap.is_collecting()
  heap.put_label(6)
  heap.safepoint(room: heap.room() + 2)
  expect heap.label() == 6
}

test "a Collector refuses a second heap" {
  var heap = Heap.new(Options { capacity: 10 })
  heap.start_collection()
  expect_panic("each heap needs a new Collector", () => _ = Heap.new(Options { capacity: 10 }))
  heap.safepoint(room: 0)
  expect heap.stats.switches == 1
}

// Counts beacons in an immutable object, which each one replaces.
type Tally { heap: Heap }

shared port Beacons = Tally { add, count }

fn Tally.count(self) -> Int { @heap.number(@heap.root(0) else return 0, 0) }

fn Tally.add(edit self) fails NoRoom | OutOfMemory {
  @heap.safepoint(room: 2)
  count = @count()
  @heap.change(editor => {
    next = editor.new_immutable([], [count + 1])
    editor.set_root(0, next)
  })
}

fn count_in_three_tasks() {
  with Beacons = Tally { heap: Heap.new(Options { capacity: 12, batch_size: 1 }) } {
    tasks.each_index(3, _ => {
      for _ in 0..10 {
        Beacons.add()
        _ = tasks.sleep(0s)
      }
    })

    expect Beacons.count() == 30
  }
}

test "tasks can share a heap through a port, beside the copier" {
  simulate(only: [], () => {
    cores.each(2, core => if core == 0 { count_in_three_tasks() } else { run_copier() })
  })
}

fn Heap.put_label(edit self, label: Int) {
  @change(editor => {
    object = editor.new_immutable([], [label])
    editor.set_root(0, object)
  })
}

fn Heap.label(self) -> Int { @number(@root(0) else panic("it has a label"), 0) }

// Each heap is made with a Collector of its own, but both then use the nearest.
fn collect_under_nested_collectors() -> Int {
  with Collector = new_collector() {
    var outer = Heap.new(Options { capacity: 100 })
    outer.put_label(4)
    with Collector = new_collector() {
      var inner = Heap.new(Options { capacity: 100 })
      inner.put_label(6)
      outer.start_collection()
      inner.start_collection()
      catch_up()
      outer.safepoint(room: 0)
      outer.label()
    }
  }
}

test "a heap never switches to another's replica" {
  expect_panic("made with another Collector", () => _ = collect_under_nested_collectors())
}

type Call = change | safepoint | start_collection | drop

fn call_under_another_collector(call: Call, is_collecting: Bool, has_heap: Bool) {
  // Each `with` makes a new Collector, even from the same value.
  parts = new_collector()
  with Collector = parts {
    var heap = Heap.new(Options { capacity: 100 })
    heap.put_label(4)
    if is_collecting { heap.start_collection() }
    with Collector = parts {
      var other = if has_heap { Heap.new(Options { capacity: 100 }) } else { none }
      if edit other is some(owner) { owner.start_collection() }
      match call {
        // Between collections, these two only use the Collector if they start one.
        :change => add_garbage(edit heap, 61)
        :safepoint => heap.safepoint(room: if is_collecting { 0 } else { 98 })
        :start_collection => heap.start_collection()
        :drop => _ = take heap
      }
    }
  }
}

test "every call that could reach another Collector panics at once" {
  (call, is_collecting, has_heap) = (each(Call.all), each(false, true), each(false, true))
  expect_panic("made with another Collector", () => {
    call_under_another_collector(call, is_collecting, has_heap)
  })
}

test "two heaps work side by side, each in a task with its own Collector" {
  simulate(only: [], () => tasks.each_index(2, task => {
    with Collector = new_collector() {
      var heap = Heap.new(Options { capacity: 12 })
      for label in task..20 by 2 {
        heap.put_label(label)
        _ = tasks.sleep(0s)
        heap.safepoint(room: 2)
        expect heap.label() == label
      }

      expect heap.stats.switches > 1
    }
  }))
}
