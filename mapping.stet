// The system maps memory when it's first written to, which takes up to a millisecond for a huge
// page. Mapping everything up front would take over twice the memory, since a space has room to be
// all links or all numbers. So until its first collection, a heap maps both spaces and the log as
// it fills, in proportion to what it holds.
import ./space { Space }
import ./write_log { WriteLog }

// A page of 4 KB holds this many numbers, and more of anything else.
const fields_per_page = 512

// How much of each part of a space is mapped, and the words in use at which to map more.
internal data Mapped {
  small_cells: Int = 0,
  large_cells: Int = 0,
  numbers: Int = 0,
  again_at: Int = fields_per_page,
}

// Stops any more from being mapped ahead.
internal fn Mapped.finish(edit self) { @again_at = Int.max_value() }

internal fn Mapped.extend(
  edit self,
  edit originals: Space,
  edit replica: Space,
  edit log: WriteLog,
) {
  claim changes_nothing(old originals, originals, old log, log)
  claim identical(replica.plan(), (old replica).plan())

  top = originals.cells.size
  wanted = Mapped {
    small_cells: min(at_peak(originals.pages.end()), top),
    large_cells: min(at_peak(top - originals.lowest_header), top),
    numbers: min(at_peak(originals.numbers_used), originals.numbers.size),
    again_at: originals.used + fields_per_page,
  }

  new_fields = [
    (@small_cells, wanted.small_cells),
    (top - wanted.large_cells, top - @large_cells),
    (top + @numbers, top + wanted.numbers),
  ]

  for (start, end) in new_fields {
    map_fields(edit originals, edit replica, edit log, start, end)
  }

  self = wanted
}

internal fn map_fields(
  edit originals: Space,
  edit replica: Space,
  edit log: WriteLog,
  start: Int,
  end: Int,
) {
  claim changes_nothing(old originals, originals, old log, log)
  claim identical(replica.plan(), (old replica).plan())

  for field in start.round_up(fields_per_page)..end by fields_per_page {
    spec before = originals
    originals.touch(field)
    proof if (old originals).is_valid() { space.stays_as_good(old originals, before, originals) }
    replica.touch(field)
    log.touch(field)
  }
}

// No object's field has changed, and no entry of the log.
spec fn changes_nothing(before: Space, after: Space, log_before: WriteLog, log: WriteLog) -> Bool {
  log.entries == log_before.entries and (not before.is_valid() or before.is_as_good_as(after))
}

// The first collection starts when a heap is half full. If all of that lives, the next starts at
// three quarters, and a copier that keeps up has finished by five sixths.
fn at_peak(size: Int) -> Int { size * 5 / 3 }
