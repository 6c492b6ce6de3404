// After a switch the new space is in the cache of the copier's core, and each first read of a line
// would wait for it. If the space is small enough to stay in the program's cache, the next few
// changes fetch it in order instead, which is several times quicker.
import ./space { Space }

// This is about a megabyte, which is a core's own cache.
const most_words = 1 << 17

const fields_per_change = 1024
const cells_per_line = 16
const numbers_per_line = 8

// The cells and the numbers below these have yet to be fetched.
internal data WarmUp { cells: Size = 0, numbers: Size = 0 }

internal fn WarmUp.of(space: Space) -> WarmUp {
  if space.used > most_words { return WarmUp {} }
  WarmUp { cells: space.pages.end(), numbers: space.numbers_used }
}

internal inline fn WarmUp.advance(edit self, space: Space) {
  if @cells > 0 {
    @cells = fetch_below(space.cells, @cells, cells_per_line)
  } else if @numbers > 0 {
    @numbers = fetch_below(space.numbers, @numbers, numbers_per_line)
  }
}

// Fetches some of the fields just below `end`, and returns where those start.
fn fetch_below<T: Plain>(fields: [T], end: Size, per_line: Size) -> Size {
  require per_line > 0

  start = max(end - fields_per_change, 0)
  for index in start..end by per_line { fields.prefetch(index) }
  start
}
