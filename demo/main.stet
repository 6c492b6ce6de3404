// A mesh router's link table. Each beacon from a neighbor updates that link's cost, and replaces
// the list of nodes that it offers a route to, which leaves the old list as garbage.
import cores
import replica { Editor, Heap, Objects, Ref }

const neighbor_count = 3
const nodes_in_offer = 4

// A link is a mutable object with one link and one number. Its offer is an immutable list of nodes.
const offer_field = 0
const cost_field = 0

// Root n holds the link to neighbor n.
fn link_to(objects: any Objects, neighbor: Int) -> Ref {
  objects.root(neighbor) else panic("every neighbor has a link")
}

fn add_links(edit editor: Editor) {
  for neighbor in 0..neighbor_count {
    link = editor.new_mutable(link_count: 1, number_count: 1)
    editor.set_root(neighbor, link)
  }
}

fn hear_beacon(edit heap: Heap, neighbor: Int, cost: Int, nodes: [Int]) {
  // Objects may move at a safepoint, so the link is looked up after it.
  heap.safepoint(room: replica.size_of(0, nodes.size))
  link = link_to(heap, neighbor)
  heap.change(editor => {
    offer = editor.new_immutable(links: [], numbers: nodes)
    editor.set_link(link, offer_field, offer)
    editor.set_number(link, cost_field, cost)
  })
}

// Returns the cheapest neighbor that offers a route to the node.
fn next_hop(heap: Heap, node: Int) -> Int? {
  var best: Int? = none, best_cost = Int.max_value()
  for neighbor in 0..neighbor_count {
    link = link_to(heap, neighbor)
    offer = heap.link(link, offer_field) else continue
    cost = heap.number(link, cost_field)
    if cost < best_cost and heap.numbers(offer).has(node) { (best, best_cost) = (neighbor, cost) }
  }

  best
}

fn route() {
  var heap = Heap.new(replica.Options { capacity: 1000, root_count: neighbor_count })
  heap.change(add_links)
  for beacon in 0..3000 {
    neighbor = beacon % neighbor_count
    nodes = List.filled_by(nodes_in_offer, index => 2 * neighbor + index)
    hear_beacon(edit heap, neighbor, cost: 3000 - beacon, nodes: nodes)
  }

  for node in [0, 3, 5, 9] {
    match next_hop(heap, node) {
      some(neighbor) => Console.print("node {node}: via neighbor {neighbor}")
      none => Console.print("node {node}: no route")
    }
  }

  Log.line("{heap.stats.switches} switches, of which {heap.stats.forced_switches} were forced")
}

fn main() {
  with replica.Collector = replica.new_collector() {
    cores.each(2, core => if core == 0 { route() } else { replica.run_copier() })
  }
}
