// Times a routing daemon's link table, with the copier on its own thread.
//
//     link_table [waits] [NODES EVENTS]
//
// Reading the clock takes as long as a change does, so each one is only timed with `waits`.
import clock { FineClock }
import cores
import random
import replica { Editor, Heap, Objects, Options, Ref }
import ./waits { Waits }

const neighbor_count = 8
const busy_node_count = 16
const hops_in_route = 4
const events_per_survey = 100_000

// A node's one link leads to its advertisement. These are its numbers.
const id_field = 0
const serial_field = 1
const counter_field = 2

const node_size = replica.size_of(1, 3)
const advertisement_size = replica.size_of(neighbor_count, neighbor_count)

data Load { node_count: Size, events: Size }

// Root 0 holds the table of nodes. The checksum adds up every number that's read.
type Daemon { heap: Heap, node_count: Size, rng: random.Rng, checksum: Int = 0 }

fn node_at(objects: any Objects, index: Int) -> Ref {
  nodes = objects.root(0) else panic("there's a table")
  objects.link(nodes, index) else panic("the table is full")
}

fn advertise(edit editor: Editor, edit rng: random.Rng, node: Ref, node_count: Size) {
  var neighbors: [Ref?; neighbor_count] = [none; neighbor_count], costs = [0; neighbor_count]
  for index in 0..neighbor_count {
    neighbors[index] = node_at(editor, rng.below(node_count))
    costs[index] = rng.below(1000)
  }

  advertisement = editor.new_immutable(neighbors, costs)
  editor.set_link(node, 0, advertisement)
}

fn Daemon.new(node_count: Size) -> Daemon {
  live_words = replica.size_of(node_count, 0) + node_count * (node_size + advertisement_size)
  var heap = Heap.new(Options { capacity: 2 * live_words }), rng = random.new(1)
  heap.change(editor => {
    nodes = editor.new_mutable(node_count, 0)
    editor.set_root(0, nodes)
    for index in 0..node_count {
      node = editor.new_mutable(1, 3)
      editor.set_number(node, id_field, index)
      editor.set_link(nodes, index, node)
    }

    for index in 0..node_count {
      advertise(edit editor, edit rng, node_at(editor, index), node_count)
    }
  })

  Daemon { heap, node_count, rng }
}

fn Daemon.hear_advertisement(edit self, serial: Int) {
  @heap.change(editor => {
    node = node_at(editor, @rng.below(@node_count))
    advertise(edit editor, edit @rng, node, @node_count)
    editor.set_number(node, serial_field, serial)

    busy = node_at(editor, @rng.below(min(busy_node_count, @node_count)))
    editor.set_number(busy, counter_field, editor.number(busy, counter_field) + 1)
  })
}

fn Daemon.follow_route(edit self) {
  var node = node_at(@heap, @rng.below(@node_count))
  for _ in 0..hops_in_route {
    advertisement = @heap.link(node, 0) else panic("an advertisement was lost")
    choice = @rng.below(neighbor_count)
    @checksum += @heap.number(advertisement, choice)
    node = @heap.link(advertisement, choice) else panic("a neighbor was lost")
  }

  @checksum += @heap.number(node, id_field)
}

// Reads every node and advertisement.
fn Daemon.survey(edit self) {
  for index in 0..@node_count {
    node = node_at(@heap, index)
    advertisement = @heap.link(node, 0) else panic("an advertisement was lost")
    @checksum += @heap.numbers(node).sum() + @heap.numbers(advertisement).sum()
    for choice in 0..neighbor_count {
      if @heap.link(advertisement, choice) is none { panic("a neighbor was lost") }
    }
  }
}

fn run(load: Load, times_waits: Bool) {
  start = FineClock.nanos()
  var daemon = Daemon.new(load.node_count), safepoints = Waits {}, changes = Waits {}
  for event in 1..=load.events {
    before = if times_waits { FineClock.nanos() } else { 0 }
    daemon.heap.safepoint(room: advertisement_size)
    between = if times_waits { FineClock.nanos() } else { 0 }
    daemon.hear_advertisement(event)
    if times_waits {
      changes.add(FineClock.nanos() - between)
      safepoints.add(between - before)
    }

    daemon.follow_route()
    if event % events_per_survey == 0 { daemon.survey() }
  }

  // Only the checksum is the same in every run, so the rest goes to the log.
  Console.print("{load.node_count} nodes: checksum {daemon.checksum}")
  Log.line("{load.node_count} nodes: {(FineClock.nanos() - start) / 1_000_000} ms")
  Log.line("  {daemon.heap.stats}")
  if times_waits {
    Log.line("  safepoint: {safepoints}")
    Log.line("  change: {changes}")
  }
}

fn main() {
  times_waits = Env.args().any(arg => arg == "waits")
  loads: List<Load> = match Env.args().filter_map(arg => arg.to_int()) {
    [node_count, events] => [Load { node_count, events }]
    else => [200_000, 2000].map(node_count => Load { node_count, events: 3_000_000 })
  }

  for load in loads {
    with replica.Collector = replica.new_collector() {
      cores.each(2, core => if core == 0 { run(load, times_waits) } else { replica.run_copier() })
    }
  }
}
