import ./editor { Editor }
import ./objects { Objects }

test size_of {
  0, 0 => 2
  1, 0 => 2
  0, 1 => 2
  2, 3 => 6
}

test "an object's layout gives back the shape that it was placed with" (
  link_count: u16,
  number_count: u16,
  is_mutable: Bool,
) {
  var space = Space.new(2 + size_of(link_count, number_count), 1)
  placed = space.place(Shape { link_count, number_count, is_mutable })
  expect placed.shape == Shape { link_count, number_count, is_mutable }
  expect space.layout_at(placed.offset) == placed
}

test "a new space holds only its roots, which lead nowhere" {
  space = Space.new(10, 3)
  expect space.room() == 6
  expect Editor.new(space).root(each(0..3)) is none
}

test "an object's links and numbers are read from where its layout says" {
  var space = Space.new(100, 1)
  space.base = 100
  link_count: u32 = each(2, 15, 16)
  Layout { offset, numbers_start, .. } =
    space.place(Shape { link_count, number_count: 2, is_mutable: false })
  space.cells[space.roots_offset] = offset
  space.cells[offset + 1] = offset
  space.numbers[numbers_start..numbers_start + 2].copy_from([-7, 9])

  editor = Editor.new(space)
  object = try editor.root(0)
  expect editor.link_count(object) == link_count and not editor.is_mutable(object)
  expect editor.link(object, 0) is none and editor.link(object, 1) == object
  expect editor.numbers(object) == [-7, 9] and editor.number(object, 1) == 9
}

fn small_shapes() -> List<Shape> {
  List
    .filled_by(small_shape_count, class => Shape {
      link_count: u32(class / 2 / small_limit),
      number_count: u32(class / 2 % small_limit),
      is_mutable: class % 2 == 1,
    })
    .sorted_by(Shape.size)
}

// Opening a page for every shape wastes the most, and these fillers waste the most of what's left.
test "objects that fit the capacity fit the lists, and don't overlap" {
  var space = Space.new(each(2, 5, 100, 3000, 12_000, 17_000), 1), placed = List<Layout>()
  for shape in small_shapes().first_items(each(0, 30, small_shape_count)) {
    if shape.size() <= space.room() { placed.push(space.place(shape)) }
  }

  (links, numbers) = each((0, 0), (0, 15), (13, 0), (15, 0), (16, 0), (3, 90))
  filler = Shape { link_count: u32(links), number_count: u32(numbers), is_mutable: true }
  while filler.size() <= space.room() { placed.push(space.place(filler)) }

  for index, Layout { shape, offset, numbers_start, .. } in placed {
    space.cells[offset..offset + shape.link_count].fill(u32(index))
    space.numbers[numbers_start..numbers_start + shape.number_count].fill(index)
  }

  expect Set.of(placed.map(layout => layout.ordinal)).size == placed.size
  editor = Editor.new(space)
  for index, layout in placed {
    expect space.layout_at(layout.offset) == layout and layout.ordinal < space.ordinal_limit()
    expect space.cells[layout.offset..][..layout.shape.link_count].all(cell => cell == index)
    expect editor.numbers(space.ref_at(layout.offset)).all(number => number == index)
  }
}

test "every position in the largest pages is worked out exactly" {
  var space = Space.new(1 << 23, 1)
  expect space.pages.page_size() == 4096
  shape = Shape { link_count: u32(each(0..small_limit)), number_count: 1, is_mutable: false }
  for index in 0..5000 { expect space.place(shape).numbers_start == index }
}
