// What simulated threads can't show: a real race with the copier, and what a handover costs.
import random
import replica { Heap, Objects, Options, Ref }
import tasks
import ./harness { Thread, beside, check_pauses, wait_for_switch }

const node_count = 2000

// Root n holds node n, whose link leads to an immutable label.
fn node(objects: any Objects, index: Int) -> Ref {
  objects.root(index) else panic("a node is lost")
}

fn add_nodes(edit heap: Heap) {
  heap.change(editor => {
    for index in 0..node_count {
      new_node = editor.new_mutable(1, 0)
      label = editor.new_immutable([], [0])
      editor.set_link(new_node, 0, label)
      editor.set_root(index, new_node)
    }
  })
}

fn check_labels(heap: Heap, labels: [Int]) {
  for index, expected in labels {
    label = heap.link(node(heap, index), 0) else panic("a label is lost")
    if heap.numbers(label) != [expected] { panic("a label is wrong") }
  }
}

// Each change moves the only link to a label, which the copier would lose without the log.
fn race_the_copier() {
  var heap = Heap.new(Options { capacity: 16_000, root_count: node_count, pause_budget: 16 })
  var labels = List.filled(node_count, 0), rng = random.new(1)
  add_nodes(edit heap)
  for round in 0..300_000 {
    switches = heap.stats.switches
    heap.safepoint(room: 2)
    if heap.stats.switches > switches { check_labels(heap, labels) }

    (from, to) = (rng.below(node_count), rng.below(node_count))
    heap.change(editor => {
      moved = editor.link(node(editor, from), 0)
      label = editor.new_immutable([], [round])
      editor.set_link(node(editor, to), 0, moved)
      editor.set_link(node(editor, from), 0, label)
    })

    labels[to] = labels[from]
    labels[from] = round
    check_labels(heap, labels[..rng.below(100)])
  }

  if heap.stats.switches < 100 { panic("too few switches were checked") }
  check_pauses(heap, budget: 16)
}

// If the copier kept its reference to the originals, each change would silently copy all 128 MB.
fn change_a_large_heap() {
  var heap = Heap.new(Options { capacity: 16_000_000, root_count: 4_000_000 })
  start = Clock.monotonic()
  for _ in 0..5000 {
    heap.start_collection()
    heap.change(editor => editor.set_root(0, none))
    heap.safepoint(room: 0)
    if Clock.monotonic() - start > 30s { panic("a change takes time in proportion to the heap") }
  }
}

// If the copier were copied on its way between locks, each batch would copy all of the replica.
fn wait_for_an_isolated_copier() {
  var heap = Heap.new(Options { capacity: 16_000_000, root_count: 4_000_000 })
  heap.start_collection()
  wait_for_switch(edit heap, nap: 1ms)
}

// Simulated time stands still during a batch. Here the deadline passes between two of them.
fn stop_a_busy_copier() {
  var heap = Heap.new(Options { capacity: 16_000_000, root_count: 8_000_000, batch_size: 1 })
  heap.start_collection()
  _ = tasks.within(1ms, () => replica.run_copier())
  heap.safepoint(room: 0)
  if not heap.is_collecting() { panic("the copier ignored its deadline") }
}

type Load = deadline | race | large_changes | waiting

fn run(load: Load, thread: Thread) {
  Log.line("{load}, with the thread {thread}")
  with replica.Collector = replica.new_collector() {
    beside(thread, () => match load {
      :deadline => stop_a_busy_copier()
      :race => race_the_copier()
      :large_changes => change_a_large_heap()
      :waiting => wait_for_an_isolated_copier()
    })
  }
}

fn main() {
  run(:deadline, :absent)
  run(:race, :ordinary)
  run(:large_changes, :ordinary)
  run(:waiting, :isolated)
}
