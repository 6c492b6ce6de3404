// How long a space's lists have to be, to hold any objects that fit its capacity. README.md's
// limits on memory rest on this arithmetic, and proofs/fit.stet shows that it leaves enough room.
part of space

// The numbers that go with one cell of every small shape, rounded up.
const spare_numbers = List
  .filled_by(small_limit, link_count => {
    (small_limit * (small_limit - 1)).ceil_div(max(link_count, 1))
  })
  .sum()

data Sizes { page_bits: PageBits, cell_count: Size, number_count: Size }

fn Sizes.of(capacity: WordCount) -> Sizes {
  // Every shape may have a nearly empty page, and with their numbers those take 10 KB for each cell
  // of a page. So a page is kept to a 2048th of the capacity, unless it's the smallest.
  page_bits = u32((capacity.bit_width() - 12).clamp(6, 12))

  // Neither a header nor the unused end of a page takes an object past 5 cells for 4 words. Besides
  // that there's the empty page, and each shape's newest one may be nearly empty.
  spare_cells = (2 + min(small_shape_count, capacity / 2)) << page_bits
  Sizes {
    page_bits,
    cell_count: capacity * 5 / 4 + spare_cells,
    number_count: capacity + min(small_limit * spare_cells, spare_numbers << page_bits),
  }
}

// Returns a limit on the ordinals, whatever objects the space holds.
internal fn Space.ordinal_limit(self) -> Size {
  claim result == @plan().ordinal_limit()

  @capacity / 2 + min(small_shape_count, @capacity / 2) * @pages.page_size()
}
