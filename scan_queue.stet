// The objects that have a place in the replica and have yet to be copied, in the order found.
import ./layout { Layout, PageTable, Shape }
import ./space { WordCount }

// Objects that were found in a row, and are side by side in a page of each space. They have one
// shape, so they're copied in one piece. A large object is a run of its own.
internal data Run { original: u32, original_numbers: u32, replica: u32, count: u32 }

internal type ScanQueue { runs: List<Run>, next: Size = 0 }

// Returns a queue with room for every object of a space, so that no batch waits for it to grow.
internal fn ScanQueue.new(capacity: WordCount) -> ScanQueue {
  var runs = List<Run>()
  runs.reserve(capacity / 2)
  ScanQueue { runs }
}

internal inline fn ScanQueue.push(edit self, original: Layout, replica: u32, pages: PageTable) {
  if edit @runs.last() is some(run) {
    length = run.count * original.shape.stride()
    is_adjacent = original.offset == run.original + length and replica == run.replica + length
    if is_adjacent
        and pages.has_together(run.replica, replica)
        and pages.has_together(run.original, original.offset)
        and original.shape.is_small() {
      run.count += 1
      return
    }
  }

  original_numbers = u32(original.numbers_start)
  @runs.push(Run { original: original.offset, original_numbers, replica, count: 1 })
}

internal fn ScanQueue.waiting(self) -> [Run] { @runs[@next..] }

// Removes objects from the first run, which has this shape.
internal inline fn ScanQueue.remove(edit self, count: u32, shape: Shape) {
  edit run = @runs[@next]
  if count < run.count {
    length = u32(count * shape.stride())
    run.original += length
    run.original_numbers += count * shape.number_count
    run.replica += length
    run.count -= count
  } else if @next + 1 < @runs.size {
    @next += 1
  } else {
    @runs.clear()
    @next = 0
  }
}
