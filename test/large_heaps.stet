// What small heaps can't show: the largest pages, and the most that they can waste.
import replica { Heap, Objects, Options, Ref }

const side = 16
const shape_count = 2 * side * side

// Root n holds an object of shape n, and the next root holds the chain.
const chain_root = shape_count

fn counts_of(shape: Size) -> (Size, Size) { (shape / 2 / side, shape / 2 % side) }

fn root_every_shape(edit heap: Heap) {
  heap.change(editor => {
    for shape in 0..shape_count {
      (link_count, number_count) = counts_of(shape)
      links = List<Ref?>.filled(link_count, editor.root(0))
      object = if shape % 2 == 0 {
        editor.new_immutable(links, List.filled(number_count, shape))
      } else {
        mutable = editor.new_mutable(link_count, number_count)
        for index, link in links { editor.set_link(mutable, index, link) }
        for index in 0..number_count { editor.set_number(mutable, index, shape) }
        mutable
      }

      editor.set_root(shape, object)
    }
  })
}

fn check_every_shape(heap: Heap) {
  for shape in 0..shape_count {
    (link_count, number_count) = counts_of(shape)
    object = heap.root(shape) else panic("an object is lost")
    if heap.link_count(object) != link_count or heap.is_mutable(object) != (shape % 2 == 1) {
      panic("an object's shape is wrong")
    }

    if heap.numbers(object) != List.filled(number_count, shape) { panic("a number is wrong") }
    for index in 0..link_count {
      if heap.link(object, index) != heap.root(0) { panic("a link is wrong") }
    }
  }
}

// Fills the heap with a chain, whose numbers count its objects. Returns its length.
fn add_chain(edit heap: Heap, link_count: Size, number_count: Size) -> Int {
  length = heap.room() / replica.size_of(link_count, number_count)
  heap.change(editor => {
    for position in 0..length {
      links = List<Ref?>.filled(link_count, editor.root(chain_root))
      head = editor.new_immutable(links, List.filled(number_count, position))
      editor.set_root(chain_root, head)
    }
  })

  length
}

fn check_chain(heap: Heap, length: Int, link_count: Size, number_count: Size) {
  var next = heap.root(chain_root)
  for position in reverse 0..length {
    object = next else panic("the chain is too short")
    if heap.numbers(object) != List.filled(number_count, position) { panic("a number is wrong") }

    next = heap.link(object, 0)
    if heap.link(object, link_count - 1) != next { panic("a link is wrong") }
  }

  if next is not none { panic("the chain is too long") }
}

fn collect_a_full_heap(capacity: Size, link_count: Size, number_count: Size) {
  var heap = Heap.new(Options { capacity, root_count: shape_count + 1 })
  root_every_shape(edit heap)
  length = add_chain(edit heap, link_count, number_count)
  room = heap.room()

  // All of it is live, so this collects and then fails.
  heap.safepoint(room + 1) catch _ {}
  if heap.stats.switches == 0 or heap.room() != room { panic("the room is wrong") }
  check_every_shape(heap)
  check_chain(heap, length, link_count, number_count)
}

// These have each size of page.
const capacities = [16, 32, 64, 128, 256, 512, 1000, 2000, 4000, 8000, 9000].map(n => 1000 * n)

fn main() {
  // The chains take the most ordinals, numbers and cells.
  for capacity in capacities {
    for (link_count, number_count) in [(1, 0), (1, 15), (13, 0), (15, 0), (16, 0), (3, 90)] {
      with replica.Collector = replica.new_collector() {
        collect_a_full_heap(capacity, link_count, number_count)
      }
    }
  }
}
