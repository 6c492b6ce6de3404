// What simulated threads can't show: a real race with the copier, and what a handover costs.
import cores
import random
import replica { Heap, Objects, Options, Ref }
import tasks

const node_count = 2000

// Root n holds node n, whose link leads to an immutable label.
fn node(objects: any Objects, index: Int) -> Ref {
  objects.root(index) else panic("a node is lost")
}

fn add_nodes(edit heap: Heap) {
  heap.change(editor => {
    for index in 0..node_count {
      new_node = editor.new_mutable(1, 0)
      label = editor.new_immutable([], [0])
      editor.set_link(new_node, 0, label)
      editor.set_root(index, new_node)
    }
  })
}

fn check_labels(heap: Heap, labels: [Int]) {
  for index, expected in labels {
    label = heap.link(node(heap, index), 0) else panic("a label is lost")
    if heap.numbers(label) != [expected] { panic("a label is wrong") }
  }
}

// Each change moves the only link to a label, which the copier would lose without the log.
fn race_the_copier() {
  var heap = Heap.new(Options { capacity: 16_000, root_count: node_count, pause_budget: 16 })
  var labels = List.filled(node_count, 0), rng = random.new(1)
  add_nodes(edit heap)
  for round in 0..300_000 {
    switches = heap.stats.switches
    heap.safepoint(room: 2)
    if heap.stats.switches > switches { check_labels(heap, labels) }

    (from, to) = (rng.below(node_count), rng.below(node_count))
    heap.change(editor => {
      moved = editor.link(node(editor, from), 0)
      label = editor.new_immutable([], [round])
      editor.set_link(node(editor, to), 0, moved)
      editor.set_link(node(editor, from), 0, label)
    })

    labels[to] = labels[from]
    labels[from] = round
    check_labels(heap, labels[..rng.below(100)])
  }

  Console.print("{heap.stats}")
  if heap.stats.switches < 100 { panic("too few switches were checked") }
  if heap.stats.forced_switches > 0 or heap.stats.longest_pause > 16 { panic("a pause was long") }
}

// If the copier kept its reference to the originals, each change would silently copy all 128 MB.
fn change_a_large_heap() {
  var heap = Heap.new(Options { capacity: 16_000_000, root_count: 4_000_000 })
  start = Clock.monotonic()
  for _ in 0..5000 {
    heap.start_collection()
    heap.change(editor => editor.set_root(0, none))
    heap.safepoint(room: 0)
    if Clock.monotonic() - start > 30s { panic("a change takes time in proportion to the heap") }
  }
}

// If the copier were copied on its way between locks, each batch would copy all of the replica.
fn wait_for_an_isolated_copier() {
  var heap = Heap.new(Options { capacity: 16_000_000, root_count: 4_000_000 })
  start = Clock.monotonic()
  heap.start_collection()
  while heap.is_collecting() {
    if Clock.monotonic() - start > 30s { panic("a batch takes time in proportion to the heap") }
    if tasks.sleep(1ms) is not :woke { panic("the script was canceled") }
    heap.safepoint(room: 0)
  }
}

// Simulated time stands still during a batch. Here the deadline passes between two of them.
fn stop_a_busy_copier() {
  var heap = Heap.new(Options { capacity: 16_000_000, root_count: 8_000_000, batch_size: 1 })
  heap.start_collection()
  _ = tasks.within(1ms, () => replica.run_copier())
  heap.safepoint(room: 0)
  if not heap.is_collecting() { panic("the copier ignored its deadline") }
}

fn main() {
  with replica.Collector = replica.new_collector() { stop_a_busy_copier() }

  with replica.Collector = replica.new_collector() {
    cores.each(2, core => if core == 0 { race_the_copier() } else { replica.run_copier() })
  }

  with replica.Collector = replica.new_collector() {
    cores.each(2, core => if core == 0 { change_a_large_heap() } else { replica.run_copier() })
  }

  with replica.Collector = replica.new_collector() {
    cores.each(2, core => if core == 0 {
      wait_for_an_isolated_copier()
    } else {
      tasks.isolated(() => replica.run_isolated_copier())
    })
  }
}
