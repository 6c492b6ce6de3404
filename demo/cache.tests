import replica { Collector, Heap, Options }

with Collector = replica.new_collector()

test "the cache has the latest routes, until a switch finds that nothing else leads to them" {
  var heap = Heap.new(Options { capacity: 2000, handle_count: 100 }), cache = RouteCache {}
  heap.change(editor => {
    for address in 0..250 {
      route = editor.new_immutable([], [address])
      cache.put(edit editor, u32(address), route)
      if address == 200 { editor.set_root(0, route) }
    }
  })

  expect cache.get(heap, 149) is none and heap.number(try cache.get(heap, 150), 0) == 150

  heap.start_collection()
  heap.safepoint(room: 0)
  expect cache.get(heap, 150) is none and heap.number(try cache.get(heap, 200), 0) == 200
}
