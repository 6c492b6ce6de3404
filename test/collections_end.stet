// Collections end within the budget, with no copier's thread and with either kind.
import cores
import replica { Heap, Objects, Options, Ref }
import tasks

fn link_each_table_later(edit heap: Heap) {
  for _ in 0..2000 {
    routes = heap.change(editor => editor.new_mutable(0, 2000))
    heap.change(editor => editor.set_root(0, routes))
    heap.safepoint(room: 2001)
  }
}

fn build_each_chain_in_ten_changes(edit heap: Heap) {
  for event in 0..400 {
    var head: Ref? = none
    for _ in 0..10 {
      heap.change(editor => {
        for _ in 0..100 { head = editor.new_immutable([head], [event]) }
      })
    }

    heap.change(editor => editor.set_root(0, head))
    heap.safepoint(room: 3000)

    var next = heap.root(0)
    for _ in 0..1000 {
      object = next else panic("the chain is too short")
      if heap.number(object, 0) != event { panic("a number is wrong") }
      next = heap.link(object, 0)
    }

    if next is not none { panic("the chain is too long") }
  }
}

type Load = tables | chains
type Thread = absent | ordinary | isolated

fn run(load: Load, options: Options, thread: Thread) {
  var heap = Heap.new(options)
  match load {
    :tables => link_each_table_later(edit heap)
    :chains => build_each_chain_in_ten_changes(edit heap)
  }

  Console.print("{load}, with the thread {thread}: {heap.stats}")
  if heap.stats.forced_switches > 0 { panic("a switch was forced") }
  if heap.stats.longest_pause > options.pause_budget { panic("a pause was long") }
}

fn run_each_way(load: Load, options: Options) {
  for thread in Thread.all {
    with replica.Collector = replica.new_collector() {
      cores.each(2, core => if core == 0 {
        run(load, options, thread)
      } else if thread == :ordinary {
        replica.run_copier()
      } else if thread == :isolated {
        tasks.isolated(() => replica.run_isolated_copier())
      })
    }
  }
}

fn main() {
  for reserve in [2001, 0] {
    run_each_way(:tables, Options { capacity: 100_000, reserve })
  }

  run_each_way(:chains, Options { capacity: 150_000, reserve: 3000 })
}
