// README.md's first example, which replaces one link ten thousand times in a small heap.
import cores
import replica { Heap, Objects, Options }

fn route() {
  var heap = Heap.new(Options { capacity: 1000 })
  for cost in 1..=10_000 {
    // Objects only move here, so keep no Ref across this call.
    heap.safepoint(room: replica.size_of(0, 4) + replica.size_of(1, 1))

    heap.change(editor => {
      address = editor.new_immutable(links: [], numbers: [10, 0, 0, 7])
      link = editor.new_mutable(link_count: 1, number_count: 1)
      editor.set_link(link, 0, address)
      editor.set_number(link, 0, cost)
      editor.set_root(0, link)
    })
  }

  if heap.root(0) is some(link) { Console.print("cost {heap.number(link, 0)}") }
}

fn main() {
  with replica.Collector = replica.new_collector() {
    // run_copier returns once a heap has been made and dropped.
    cores.each(2, core => if core == 0 { route() } else { replica.run_copier() })
  }
}
