// Times reads, changes and pauses on a table of a million links, and then checks the table against
// a plain list.
import clock { FineClock }
import cores
import random
import replica { Editor, Heap, Objects, Options, Ref }
import ./waits { Waits, micros }

const link_count = 1_000_000
const options = Options { capacity: 10_000_000 }

// Each event is a safepoint, a change that updates some links, and then some reads.
table Load     | updates: Int | reads: Int | events: Int {
  reading      | 20           | 2000       | 100_000
  balanced     | 20           | 100        | 300_000
  only_writing | 20           | 0          | 300_000
}

// Root 0 holds the table. Each link has a cost, and an immutable offer that repeats it.
type Mesh { heap: Heap, costs: List<Int>, rng: random.Rng }

fn link_at(objects: any Objects, index: Int) -> Ref {
  links = objects.root(0) else panic("there's a table")
  objects.link(links, index) else panic("the table is full")
}

fn update(edit editor: Editor, index: Int, cost: Int) {
  link = link_at(editor, index)
  offer = editor.new_immutable([], [index, cost])
  editor.set_link(link, 0, offer)
  editor.set_number(link, 0, cost)
}

fn Mesh.new() -> Mesh {
  var heap = Heap.new(options)
  heap.change(editor => {
    links = editor.new_mutable(link_count, 0)
    editor.set_root(0, links)
    for index in 0..link_count {
      link = editor.new_mutable(1, 1)
      editor.set_link(links, index, link)
      update(edit editor, index, 0)
    }
  })

  Mesh { heap, costs: List.filled(link_count, 0), rng: random.new(1) }
}

fn Mesh.read_at_random(edit self, reads: Int) {
  for _ in 0..reads {
    index = @rng.below(link_count)
    if @heap.number(link_at(@heap, index), 0) != @costs[index] { panic("a cost was lost") }
  }
}

fn Mesh.check(self) {
  for index, cost in @costs {
    offer = @heap.link(link_at(@heap, index), 0) else panic("an offer was lost")
    if @heap.numbers(offer) != [index, cost] { panic("an offer is wrong") }
  }
}

fn nanos_of<E>(work: fn() fails E) -> Int {
  start = FineClock.nanos()
  work()
  FineClock.nanos() - start
}

fn Mesh.time_load(edit self, load: Load) {
  var safepoints = Waits {}, switches = Waits {}, changes = Waits {}
  for event in 0..load.events {
    switch_count = @heap.stats.switches
    pause = nanos_of(() => @heap.safepoint(room: load.updates * replica.size_of(0, 2)))
    if @heap.stats.switches > switch_count { switches.add(pause) } else { safepoints.add(pause) }

    indexes = List.filled_by(load.updates, _ => @rng.below(link_count))
    changes.add(nanos_of(() => @heap.change(editor => {
      for index in indexes { update(edit editor, index, event) }
    })))

    for index in indexes { @costs[index] = event }
    @read_at_random(load.reads)
  }

  Console.print("after the {load.name} load: {@heap.stats}")
  Console.print("  switch: {switches}")
  Console.print("  other safepoint: {safepoints}")
  Console.print("  change: {changes}")
}

// A new Mesh is over half full, so its first collection is under way.
fn Mesh.time_basics(edit self) {
  reads = 100_000
  during = nanos_of(() => @read_at_random(reads)) / reads
  while @heap.is_collecting() { @heap.safepoint(room: 0) }
  between = nanos_of(() => @read_at_random(reads)) / reads
  Console.print("a random link's cost: {during} ns during a collection, {between} ns between them")

  forced = nanos_of(() => @heap.safepoint(room: @heap.room() + 1) catch replica.OutOfMemory(_) {})
  Console.print("a whole collection in one pause: {micros(forced)}")
}

fn time_everything() {
  var mesh = Mesh.new()
  mesh.time_basics()
  for load in Load.all { mesh.time_load(load) }
  mesh.check()
}

fn main() {
  with replica.Collector = replica.new_collector() {
    cores.each(2, core => if core == 0 { time_everything() } else { replica.run_copier() })
  }
}
