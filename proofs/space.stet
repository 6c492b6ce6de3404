// What it means for a space to be in order, and why placing an object keeps it so.
part of space

// An object, and the words that were in use before it. A large one's page is 0.
internal data Placed { layout: Layout, first_word: Int, page: Int = 0, position: Int = 0 }

// Some cells, numbers and ordinals.
internal spec data Extent {
  cells: Int = 0,
  cells_end: Int = 0,
  numbers: Int = 0,
  numbers_end: Int = 0,
  ordinals: Int = 0,
  ordinals_end: Int = 0,
}

// A shape's newest page. `placed` counts its objects so far, and `words` is what those take.
spec data OpenPage {
  shape: Shape = Shape { link_count: 0, number_count: 0, is_mutable: false },
  index: Int = 0,
  ordinal_count: Int = 0,
  number_count: Int = 0,
  placed: Int = 0,
  words: Int = 0,
  spare: Extent = Extent {},
}

// All of a space but its base and what its cells and numbers hold.
internal spec data Plan {
  objects: SpecMap<u32, Placed>,
  pages: PageTable,
  free: List<FreeCells>,
  cell_count: Int,
  number_count: Int,
  capacity: Int,
  used: Int,
  roots_offset: u32,
  lowest_header: Int,
  numbers_used: Int,
  ordinals_used: Int,
}

internal spec fn Space.plan(self) -> Plan {
  Plan {
    objects: @objects,
    pages: @pages,
    free: @free_cells,
    cell_count: @cells.size,
    number_count: @numbers.size,
    capacity: @capacity,
    used: @used,
    roots_offset: @roots_offset,
    lowest_header: @lowest_header,
    numbers_used: @numbers_used,
    ordinals_used: @ordinals_used,
  }
}

spec fn is_open_page(pages: PageTable, free: FreeCells, class: Int) -> Bool {
  opaque

  is_page(pages, free.page, class)
    and free.page.placed > 0
    and free.start == free.page.spare.cells
    and free.end == free.page.spare.cells_end
}

spec fn is_page(pages: PageTable, page: OpenPage, class: Int) -> Bool {
  OpenPage { shape, index, ordinal_count, number_count, placed, words, spare } = page
  pages.has_page(index, shape, spare.numbers - placed * shape.number_count, spare.ordinals - placed)
    and shape.class() == class
    and ordinal_count == pages.page_size() / shape.stride()
    and number_count == ordinal_count * shape.number_count
    and 0 <= placed <= ordinal_count
    and words == placed * shape.size()
    and spare.cells == index * pages.page_size() + placed * shape.stride()
    and spare.cells_end == (index + 1) * pages.page_size()
    and spare.numbers_end == spare.numbers + (ordinal_count - placed) * shape.number_count
    and spare.ordinals_end == spare.ordinals + ordinal_count - placed
}

spec fn OpenPage.after_one(self) -> OpenPage {
  spare = Extent {
    ..@spare,
    cells: @spare.cells + @shape.stride(),
    numbers: @spare.numbers + @shape.number_count,
    ordinals: @spare.ordinals + 1,
  }

  OpenPage { ..self, placed: @placed + 1, words: @words + @shape.size(), spare }
}

// The limits never apply in a valid space. They only show that these fit an Int in any other.
spec fn OpenPage.next_object(self, layout: Layout, first_word: WordCount) -> Placed {
  Placed {
    layout,
    first_word,
    page: min(max(@index, 0), 1 << 32),
    position: min(max(@placed, 0), 1 << 32),
  }
}

// The page that would be added next, for this shape.
spec fn Plan.next_page(self, shape: Shape) -> OpenPage {
  ordinal_count = @pages.page_size() / shape.stride()
  number_count = ordinal_count * shape.number_count
  spare = Extent {
    cells: @pages.cell_count(),
    cells_end: @pages.cell_count() + @pages.page_size(),
    numbers: @numbers_used,
    numbers_end: @numbers_used + number_count,
    ordinals: @ordinals_used,
    ordinals_end: @ordinals_used + ordinal_count,
  }

  OpenPage { shape, index: @pages.page_count(), ordinal_count, number_count, spare }
}

internal spec fn Extent.is_apart_from(self, other: Extent) -> Bool {
  (@cells_end <= other.cells or other.cells_end <= @cells)
    and (@numbers_end <= other.numbers or other.numbers_end <= @numbers)
    and (@ordinals_end <= other.ordinals or other.ordinals_end <= @ordinals)
}

// This includes a large object's header, and the one cell of a small object with no links.
internal spec fn Placed.extent(self) -> Extent {
  Layout { shape, offset, numbers_start, ordinal } = @layout
  Extent {
    cells: if @page > 0 { offset } else { offset - header_size },
    cells_end: offset + if @page > 0 { shape.stride() } else { Int(shape.link_count) },
    numbers: numbers_start,
    numbers_end: numbers_start + shape.number_count,
    ordinals: ordinal,
    ordinals_end: ordinal + 1,
  }
}

internal spec fn Placed.end_word(self) -> Int { @first_word + @layout.shape.size() }

internal spec fn Placed.is_apart_from(self, other: Placed) -> Bool {
  @extent().is_apart_from(other.extent())
    and (@end_word() <= other.first_word or other.end_word() <= @first_word)
}

// Whether all of this has been given out.
spec fn Plan.has_given(self, extent: Extent, is_in_pages: Bool) -> Bool {
  0 <= extent.numbers <= extent.numbers_end <= @numbers_used
    and 1 <= extent.ordinals <= extent.ordinals_end <= @ordinals_used
    and if is_in_pages {
      @pages.page_size() <= extent.cells <= extent.cells_end <= @pages.cell_count()
    } else {
      @lowest_header <= extent.cells and extent.cells_end <= @cell_count
    }
}

spec fn Plan.is_in_place(self, offset: u32, object: Placed) -> Bool {
  Placed { layout, first_word, page, position } = object
  layout.offset == offset
    and offset <= @roots_offset
    and @has_given(object.extent(), page > 0)
    and 0 <= first_word
    and object.end_word() <= @used
    and if page > 0 {
      @pages.has_slot(layout, page, position)
        and @free.get(layout.shape.class()) is some(free)
        and free.end > 0
        and layout.ordinal < free.page.spare.ordinals
    } else {
      offset == @roots_offset or not layout.shape.is_small()
    }
}

spec fn Plan.has_roots(self) -> Bool {
  @objects.get(@roots_offset) is some(roots)
    and roots.page == 0
    and roots.first_word == 0
    and roots.layout.ordinal == 1
    and roots.layout.shape.link_count == @cell_count - @roots_offset
    and roots.layout.shape.number_count == 0
    and roots.layout.shape.is_mutable
}

spec fn Plan.has_open_pages(self) -> Bool {
  every class, free in @free {
    free.end == 0
      or (is_open_page(@pages, free, class)
        and @has_given(free.page.spare, true)
        and free.page.spare.ordinals > 1)
  }
}

spec fn Plan.has_objects_in_place(self) -> Bool {
  opaque

  every offset, object in @objects { @is_in_place(offset, object) }
}

spec fn are_apart(objects: SpecMap<u32, Placed>) -> Bool {
  opaque

  every a, first in objects {
    every b, second in objects { a == b or first.is_apart_from(second) }
  }
}

// No object and no other page overlaps what's left of a page.
spec fn are_spare(free: [FreeCells], objects: SpecMap<u32, Placed>) -> Bool {
  opaque

  every class, cells in free {
    if cells.end > 0 { is_spare(cells.page.spare, class, free, objects) }
  }
}

spec fn is_spare(
  spare: Extent,
  class: Int,
  free: [FreeCells],
  objects: SpecMap<u32, Placed>,
) -> Bool {
  (every _, object in objects { object.extent().is_apart_from(spare) })
    and every other, cells in free {
      other == class or cells.end == 0 or cells.page.spare.is_apart_from(spare)
    }
}

// Adds up the words of the objects whose offsets are below `end`.
internal spec fn words_below(objects: SpecMap<u32, Placed>, end: Int) -> Int {
  if end <= 0 or end > 1 << 32 { return 0 }

  words = if objects.get(u32(end - 1)) is some(object) { object.layout.shape.size() } else { 0 }
  words_below(objects, end - 1) + words
}

internal spec fn words_in(objects: SpecMap<u32, Placed>) -> Int {
  opaque

  words_below(objects, 1 << 32)
}

internal spec fn Plan.is_valid(self) -> Bool {
  opaque

  @is_sized()
    and 2 <= @used <= @capacity
    and @used == words_in(@objects)
    and @is_accounted_for()
    and @fits()
    and @pages.has_empty_page()
    and @has_roots()
    and @lowest_header + header_size <= @roots_offset <= @cell_count
    and 0 <= @numbers_used
    and 2 <= @ordinals_used
    and @has_open_pages()
    and @has_objects_in_place()
    and are_apart(@objects)
    and are_spare(@free, @objects)
}

spec fn has_header(cells: [u32], layout: Layout) -> Bool {
  Layout { shape, offset, numbers_start, ordinal } = layout
  header_size <= offset <= cells.size
    and cells[offset - 4] == 2 * shape.link_count + Int(shape.is_mutable)
    and cells[offset - 3] == shape.number_count
    and cells[offset - 2] == numbers_start
    and cells[offset - 1] == ordinal
}

internal spec fn has_headers(cells: [u32], objects: SpecMap<u32, Placed>) -> Bool {
  opaque

  every _, object in objects { object.page > 0 or has_header(cells, object.layout) }
}

// The objects fit the lists and don't overlap, and each one's layout is read back from its offset.
internal spec fn Space.is_valid(self) -> Bool {
  @plan().is_valid() and has_headers(@cells, @objects)
}

// Whether the later plan has one more object, and is otherwise the same to the older ones.
internal spec fn Plan.gains(self, layout: Layout, later: Plan) -> Bool {
  later.objects.get(layout.offset) is some(object)
    and object.layout == layout
    and object.first_word == @used
    and not @objects.has(layout.offset)
    and identical(later.objects, @objects.with_entry(layout.offset, object))
    and later.used == @used + layout.shape.size()
    and @is_start_of(later)
}

internal spec fn Plan.is_start_of(self, later: Plan) -> Bool {
  @pages.is_start_of(later.pages)
    and later.cell_count == @cell_count
    and later.number_count == @number_count
    and later.capacity == @capacity
    and later.roots_offset == @roots_offset
}

internal spec fn Plan.is_older_than(self, layout: Layout) -> Bool {
  every _, object in @objects { object.layout.is_older_than(layout) }
}

// What the rest of the package knows about an object of a valid space.
internal proof fn object_is_in_place(space: Space, offset: u32) {
  require space.is_valid(), space.objects.has(offset)

  spec object = space.objects[offset]
  claim space.layout_at(offset) returns _
  claim space.layout_at(offset) == object.layout and object.layout.offset == offset
  claim no_link < offset <= space.roots_offset <= space.cells.size
  claim 0 <= object.extent().cells and object.extent().cells_end <= space.cells.size
  claim object.extent().numbers_end <= space.numbers.size
  claim 0 < object.layout.ordinal < space.plan().ordinal_limit()
  claim 0 <= object.first_word and object.end_word() <= space.used
  claim space.pages.covers(offset) == (object.page > 0)
  claim if object.page > 0 {
    space.pages.has_slot(object.layout, object.page, object.position)
  } else {
    offset == space.roots_offset or not object.layout.shape.is_small()
  }

  layout.covers_its_cells(space.pages, offset)
  prove space.plan().is_in_place(offset, object)
  if object.page > 0 {
    layout.slot_is_read_back(space.pages, object.layout, object.page, object.position)
  }
}

internal proof fn objects_are_apart(plan: Plan, a: u32, b: u32) {
  require plan.is_valid(), plan.objects.has(a), plan.objects.has(b)
  claim a == b or plan.objects[a].is_apart_from(plan.objects[b])
}
