import replica { Collector, Heap, Options }

with Collector = replica.new_collector()

test "the cache never runs out of handles, and keeps the route that's alive" {
  var heap = Heap.new(Options { capacity: 200, handle_count: 20 }), cache = AddressCache {}
  for event in 0..1000 {
    heap.safepoint(room: 9)
    heap.change(editor => {
      cache.drop_dead_entries(edit editor)
      route = editor.new_immutable([], [event; 8])
      cache.put(edit editor, u32(event / 2), route)
      if event == 101 { editor.set_root(0, route) }
    })
  }

  heap.start_collection()
  heap.safepoint(room: 0)
  heap.change(editor => for _ in 0..10 { cache.drop_dead_entries(edit editor) })
  expect cache.routes.keys() == [50] and cache.addresses.size == 1 and heap.free_handles() == 19
  expect heap.number(try heap.target(cache.routes[50]), 0) == 101
}
