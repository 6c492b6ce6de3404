// The objects that have a place in the replica and have yet to be copied, in the order found.
import ./layout { Layout, PageTable, Shape }
import ./space { WordCount }

// Objects that were found in a row, and are side by side in one of the replica's pages. They have
// one shape, so they're copied in one loop. A large object is a run of its own.
internal data Run { offset: u32, count: u32 }

internal type ScanQueue {
  originals: List<u32>,
  runs: List<Run>,
  next_original: Size = 0,
  next_run: Size = 0,
  // An object that's placed here joins the last run, if there is one.
  run_end: Int = 0,
}

// Returns a queue with room for every object of a space, so that no batch waits for it to grow.
internal fn ScanQueue.new(capacity: WordCount) -> ScanQueue {
  var queue = ScanQueue { originals: [], runs: [] }
  queue.originals.reserve(capacity / 2)
  queue.runs.reserve(capacity / 2)
  queue
}

internal inline fn ScanQueue.push(edit self, original: u32, place: Layout, pages: PageTable) {
  @originals.push(original)
  is_adjacent = place.offset == @run_end and not pages.is_page_start(place.offset)
  if is_adjacent and edit @runs.last() is some(run) {
    run.count += 1
  } else {
    @runs.push(Run { offset: place.offset, count: 1 })
  }

  @run_end = place.offset + place.shape.stride()
}

internal fn ScanQueue.first_run(self) -> Run? { @runs.get(@next_run) }

// Returns the offsets of the originals, of which the first run's come first.
internal fn ScanQueue.waiting(self) -> [u32] { @originals[@next_original..] }

// Removes objects from the first run, which has this shape.
internal inline fn ScanQueue.remove(edit self, count: u32, shape: Shape) {
  edit run = @runs[@next_run]
  run = Run { offset: u32(run.offset + count * shape.stride()), count: run.count - count }
  if run.count == 0 { @next_run += 1 }
  @next_original += count

  if @next_run == @runs.size {
    @originals.clear()
    @runs.clear()
    (@next_original, @next_run) = (0, 0)
  }
}
