// What a page table says about the objects in its pages.
part of layout

// Whether this page is for objects of this shape, whose numbers and ordinals start there.
internal spec fn PageTable.has_page(
  self,
  index: Int,
  shape: Shape,
  numbers: Int,
  ordinal: Int,
) -> Bool {
  page = @pages.get(index) else return false
  index > 0
    and shape.is_small()
    and page.link_count == shape.link_count
    and page.number_count == shape.number_count
    and page.is_mutable == shape.is_mutable
    and page.numbers_start == numbers
    and page.first_ordinal == ordinal
    and page.reciprocal == (65_535 + shape.stride()) / shape.stride()
}

// Whether this is the layout of the object at that position in that page.
internal spec fn PageTable.has_slot(self, slot: Layout, page: Int, position: Int) -> Bool {
  opaque

  numbers = slot.numbers_start - position * slot.shape.number_count
  @has_page(page, slot.shape, numbers, slot.ordinal - position)
    and 0 <= position
    and (position + 1) * slot.shape.stride() <= @page_size()
    and slot.offset == page * @page_size() + position * slot.shape.stride()
}

internal spec fn PageTable.is_start_of(self, longer: PageTable) -> Bool {
  @bits == longer.bits and @pages.is_prefix_of(longer.pages)
}

// The first page is empty, so a link to nowhere has ordinal 0.
internal spec fn PageTable.has_empty_page(self) -> Bool { @pages.first() == Page {} }

internal spec fn PageTable.cell_count(self) -> Int { @pages.size * @page_size() }

proof fn reciprocal_divides(position: Int, stride: Int) {
  require 0 <= position, 0 < stride < 16, position * stride < 4096
  claim (position * stride * ((65_535 + stride) / stride)) >> 16 == position
}

internal proof fn offset_splits(pages: PageTable, offset: u32, page: Int, cell: Int) {
  require 0 <= cell < pages.page_size(), offset == page * pages.page_size() + cell
  claim offset >> pages.bits == page and (offset & pages.mask) == cell
}

// Multiplying by the reciprocal gives every position exactly.
internal proof fn slot_is_read_back(pages: PageTable, slot: Layout, page: Int, position: Int) {
  require pages.has_slot(slot, page, position)
  claim pages.covers(slot.offset) and pages.layout_at(slot.offset) == slot
  claim pages.page_size() <= slot.offset and slot.shape.is_small()

  reciprocal_divides(position, slot.shape.stride())
}

internal proof fn slot_stays(a: PageTable, b: PageTable, slot: Layout, page: Int, position: Int) {
  require a.is_start_of(b), a.has_slot(slot, page, position)
  claim b.has_slot(slot, page, position)
}

internal proof fn covers_its_cells(pages: PageTable, offset: u32) {
  claim pages.covers(offset) == (offset < pages.cell_count())
}

// Ordinals only say this of two objects of one class.
internal spec fn Layout.is_older_than(self, other: Layout) -> Bool {
  @shape.class() != other.shape.class() or @ordinal < other.ordinal
}

// Fields are numbered through a space's cells, and then on through its numbers.
internal spec fn Layout.has_field(self, cell_count: Int, field: Int) -> Bool {
  0 <= field - @offset < @shape.link_count
    or 0 <= field - cell_count - @numbers_start < @shape.number_count
}

proof fn together_in_one_page(pages: PageTable, a: u32, b: u32) {
  require pages.has_together(a, b)
  claim a >> pages.bits == b >> pages.bits
}

// Objects in one page have one shape, and their numbers are in the order of their links.
internal proof fn neighbors_match(
  pages: PageTable,
  first: Layout,
  page: Int,
  position: Int,
  next: Layout,
  next_page: Int,
  next_position: Int,
  count: Int,
) {
  require pages.has_slot(first, page, position), pages.has_slot(next, next_page, next_position)
  require pages.has_together(first.offset, next.offset)
  require next.offset == first.offset + count * next.shape.stride()
  claim next.shape == first.shape
  claim next.numbers_start == first.numbers_start + count * first.shape.number_count

  offset_splits(pages, first.offset, page, position * first.shape.stride())
  offset_splits(pages, next.offset, next_page, next_position * next.shape.stride())
  together_in_one_page(pages, first.offset, next.offset)
  prove next_position == position + count
}

internal proof fn together_are_covered(pages: PageTable, a: u32, b: u32) {
  require pages.has_together(a, b)
  claim pages.covers(a) == pages.covers(b)
}

// Counts an object's fields from 0, with the links first.
internal spec fn Layout.index_of(self, cell_count: Int, field: Int) -> Int {
  if field < cell_count {
    field - @offset
  } else {
    @shape.link_count + field - cell_count - @numbers_start
  }
}

internal spec fn Layout.same_field_in(self, other: Layout, cell_count: Int, field: Int) -> Int {
  if field < cell_count {
    field - @offset + other.offset
  } else {
    field - @numbers_start + other.numbers_start
  }
}
