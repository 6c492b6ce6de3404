fn new_editor(capacity: WordCount) -> Editor { Editor.new(Space.new(capacity, 1)) }

test "what's written is read back" {
  var editor = new_editor(20)
  peer = editor.new_immutable([none], [10, Int.min_value()])
  link = editor.new_mutable(2, 2)
  editor.set_link(link, 1, peer)
  editor.set_number(link, 0, 256)
  editor.set_root(0, link)

  expect editor.root(0) == link and editor.is_mutable(link) and not editor.is_mutable(peer)
  expect editor.link(link, 0) is none and editor.link(link, 1) == peer
  expect editor.numbers(link) == [256, 0] and editor.numbers(peer) == [10, Int.min_value()]
}

test "a space can be filled to its last word, and no further" {
  var editor = new_editor(10)
  expect editor.new_mutable(4, 4) fails NoRoom { wanted: 9, room: 8 }
  expect editor.new_mutable(1 << 56, 1 << 56) fails NoRoom { .. }
  _ = editor.new_mutable(3, 4)
  expect editor.new_immutable([], []) fails NoRoom { wanted: 2, room: 0 }
}

test "only writes to objects that the copier may have seen are logged" {
  var editor = new_editor(20)
  seen = editor.new_mutable(1, 1)
  editor.set_number(seen, 0, 1)
  expect editor.log.size() == 0

  editor.start_logging()
  unseen = editor.new_mutable(1, 0)
  constant = editor.new_immutable([seen], [1, 2])
  editor.set_link(unseen, 0, constant)
  expect editor.log.size() == 0

  for cost in 0..100 { editor.set_number(seen, 0, cost) }
  editor.set_link(seen, 0, unseen)
  editor.set_root(0, seen)
  expect editor.log.size() == 3
}

test "an object is only unlogged in the change that made it, even beside others of its shape" {
  var editor = new_editor(100)
  number_count = each(1, 20)
  older = editor.new_mutable(0, number_count)
  editor.start_logging()
  newer = [editor.new_mutable(0, number_count), editor.new_mutable(0, number_count)]
  for object in newer { editor.set_number(object, 0, 1) }
  expect editor.log.size() == 0

  editor.set_number(older, 0, 1)
  expect editor.log.size() == 1

  editor.start_logging()
  for object in newer { editor.set_number(object, 0, 2) }
  expect editor.log.size() == 3
}
