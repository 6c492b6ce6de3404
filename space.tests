test size_of {
  0, 0 => 2
  1, 0 => 2
  0, 1 => 2
  2, 3 => 6
}

test "a header gives back what was put in it" (
  link_count: WordCount,
  number_count: WordCount,
  is_mutable: Bool,
) {
  header = Header.new(link_count, number_count, is_mutable)
  expect header.link_count() == link_count and header.number_count() == number_count
  expect header.is_mutable() == is_mutable
}

test "a new space holds only its roots, which lead nowhere" {
  space = Space.new(10, 3)
  expect space.room() == 6
  expect space.root(each(0..3)) is none
}

test "an object's links come before its numbers" {
  roots = Header.new(1, 0, is_mutable: true)
  header = Header.new(2, 2, is_mutable: false)
  space = Space { words: [roots.word, 102, header.word, no_link, 102, -7, 9], base: 100, used: 7 }

  object = try space.root(0)
  expect space.link_count(object) == 2 and not space.is_mutable(object)
  expect space.link(object, 0) is none and space.link(object, 1) == object
  expect space.numbers(object) == [-7, 9] and space.number(object, 1) == 9
}
