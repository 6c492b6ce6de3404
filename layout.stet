// Objects' shapes, and the pages that stand in for the headers of small ones.

part proofs/layout

// Returns how many words an object takes, which is at least two.
pub fn size_of(link_count: Size, number_count: Size) -> Int {
  1 + max(link_count + number_count, 1)
}

internal data Shape { link_count: u32, number_count: u32, is_mutable: Bool }

// A small object has fewer links than this, and fewer numbers.
internal const small_limit = 16
internal const small_shape_count = 2 * small_limit * small_limit

// Each small shape is a class of its own, and the large ones share the last.
internal const class_count = small_shape_count + 1

internal fn Shape.size(self) -> Int { size_of(@link_count, @number_count) }

internal fn Shape.is_small(self) -> Bool {
  @link_count < small_limit and @number_count < small_limit
}

internal fn Shape.class(self) -> Size {
  if not @is_small() { return small_shape_count }
  2 * (small_limit * Int(@link_count) + @number_count) + Int(@is_mutable)
}

// Returns the cells that a small object takes. One with no links still needs an offset of its own.
internal fn Shape.stride(self) -> Int { max(@link_count, 1) }

type Index = Int where 0 <= it < 1 << 60

// Where an object's fields are. Ordinals number a space's objects from 1, with few gaps, and a
// later object of a class has a higher one.
internal data Layout { shape: Shape, offset: u32, numbers_start: Index, ordinal: Index }

internal inline fn Layout.link_offset(self, index: Int) -> Size {
  if not 0 <= index < @shape.link_count { panic("there's no such link") }
  @offset + index
}

internal inline fn Layout.number_offset(self, index: Int) -> Size {
  if not 0 <= index < @shape.number_count { panic("there's no such number") }
  @numbers_start + index
}

data Page {
  numbers_start: u32 = 0,
  first_ordinal: u32 = 0,
  // Multiplying by this divides by the stride, with `reciprocal_bits` after the point.
  reciprocal: u32 where it <= 1 << reciprocal_bits = 0,
  link_count: u8 = 0,
  number_count: u8 = 0,
  is_mutable: Bool = false,
}

const reciprocal_bits = 16

internal type PageBits = u32 where 6 <= it <= 12

// Each page has `1 << bits` cells, for objects of one shape. The first is left empty.
internal type PageTable { pages: List<Page>, internal readonly bits: PageBits, mask: u32 }
  claim @mask == (1 << @bits) - 1

// Returns a table that won't have to grow to cover this many cells.
internal fn PageTable.new(bits: PageBits, cell_count: Size) -> PageTable {
  var pages = List<Page>()
  pages.reserve(cell_count >> bits)
  PageTable { pages, bits, mask: u32((1 << bits) - 1) }
}

internal fn PageTable.empty() -> PageTable { PageTable { pages: [], bits: 6, mask: 63 } }

internal fn PageTable.restart(edit self) {
  @pages.clear()
  @pages.push(Page {})
}

// Adds up to `most` of the pages that this table lacks, when it's a copy of the start of `source`.
internal fn PageTable.catch_up(edit self, source: PageTable, most: Size) {
  if @pages.size < source.pages.size {
    @pages.extend(source.pages[@pages.size..].first_items(most))
  }
}

internal spec fn PageTable.page_count(self) -> Int { @pages.size }

internal fn PageTable.page_size(self) -> Int { 1 << @bits }

// Whether one page would hold both offsets.
internal fn PageTable.has_together(self, a: u32, b: u32) -> Bool { (a ^ b) <= @mask }

// Returns the offset at which the next page will start.
internal fn PageTable.end(self) -> u32 { u32(@pages.size << @bits) }

internal fn PageTable.add(edit self, shape: Shape, numbers_start: u32, first_ordinal: u32) {
  @pages.push(Page {
    numbers_start,
    first_ordinal,
    reciprocal: u32((1 << reciprocal_bits).ceil_div(shape.stride())),
    link_count: u8(shape.link_count),
    number_count: u8(shape.number_count),
    is_mutable: shape.is_mutable,
  })
}

internal inline fn PageTable.covers(self, offset: u32) -> Bool { (offset >> @bits) < @pages.size }

internal inline fn PageTable.layout_at(self, offset: u32) -> Layout {
  page = @pages[offset >> @bits]
  Page { link_count, number_count, is_mutable, .. } = page
  position = ((offset & @mask) * Int(page.reciprocal)) >> reciprocal_bits
  Layout {
    shape: Shape { link_count, number_count, is_mutable },
    offset,
    numbers_start: page.numbers_start + position * number_count,
    ordinal: page.first_ordinal + position,
  }
}
