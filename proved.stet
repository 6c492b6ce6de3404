// Rules about several calls, each stated on a function that makes them.
import ./forwarding { Forwarding }
import ./layout { Layout, Shape, size_of }
import ./space { Space, WordCount, has_a_place, object_is_in_place }

// Any objects that fit the capacity fit a space, and their ordinals fit its forwarding table.
pub fn objects_fit(capacity: WordCount, root_count: WordCount, shapes: [Shape]) -> Bool {
  require size_of(root_count, 0) <= capacity
  claim never panics
  claim result

  var space = Space.new(capacity, root_count)
  limit = space.ordinal_limit()
  var forwarding = Forwarding.new(limit)
  for shape in shapes {
    invariant space.is_valid()
      and space.plan().ordinal_limit() == limit
      and forwarding.has_room(limit)

    if shape.size() > space.room() { continue }

    proof has_a_place(space.plan(), shape)
    layout = space.place(shape)
    proof object_is_in_place(space, layout.offset)
    if space.layout_at(layout.offset) != layout { return false }
    forwarding.set(layout.ordinal, layout.offset)
  }

  true
}
