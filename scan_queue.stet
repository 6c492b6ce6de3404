// The objects that have a place in the replica and have yet to be copied, in the order found.
import ./layout { Layout, PageTable, Shape }
import ./space { WordCount }

// Objects that were found in a row, and are side by side in a page of each space. They have one
// shape, so they're copied in one piece. A large object is a run of its own.
internal data Run { original: u32, original_numbers: u32, replica: u32, count: u32 }

internal type ScanQueue { runs: List<Run>, next: Size = 0 }
  claim @next < @runs.size or @next == 0

// Returns a queue with room for every object of a space, so that no batch waits for it to grow.
internal fn ScanQueue.new(capacity: WordCount) -> ScanQueue {
  var runs = List<Run>()
  runs.reserve(capacity / 2)
  ScanQueue { runs }
}

internal inline fn ScanQueue.push(edit self, original: Layout, replica: u32, pages: PageTable) {
  claim is_pushed((old self).waiting(), @waiting(), original, replica, pages)

  if edit @runs.last() is some(run) {
    length = run.count * original.shape.stride()
    is_adjacent = original.offset == run.original + length and replica == run.replica + length
    if is_adjacent
        and pages.has_together(run.replica, replica)
        and pages.has_together(run.original, original.offset)
        and original.shape.is_small() {
      run.count += 1
      return
    }
  }

  original_numbers = u32(original.numbers_start)
  @runs.push(Run { original: original.offset, original_numbers, replica, count: 1 })
}

internal fn ScanQueue.waiting(self) -> [Run] { @runs[@next..] }

// Removes objects from the first run, which has this shape.
internal inline fn ScanQueue.remove(edit self, count: u32, shape: Shape) {
  claim is_removed((old self).waiting(), @waiting(), count, shape)

  edit run = @runs[@next]
  if count < run.count {
    length = u32(count * shape.stride())
    run.original += length
    run.original_numbers += count * shape.number_count
    run.replica += length
    run.count -= count
  } else if @next + 1 < @runs.size {
    @next += 1
  } else {
    @runs.clear()
    @next = 0
  }
}

internal spec fn Run.is_followed_by(
  self,
  original: Layout,
  replica: u32,
  pages: PageTable,
) -> Bool {
  original.shape.is_small()
    and original.offset == @original + @count * original.shape.stride()
    and replica == @replica + @count * original.shape.stride()
    and pages.has_together(@original, original.offset)
    and pages.has_together(@replica, replica)
}

// Whether `rest` is this run without its first objects.
internal spec fn Run.leaves(self, count: Int, shape: Shape, rest: Run) -> Bool {
  rest.original == @original + count * shape.stride()
    and rest.original_numbers == @original_numbers + count * shape.number_count
    and rest.replica == @replica + count * shape.stride()
    and rest.count == @count - count
}

// The object is a new run, unless it comes right after the last one in a page of each space.
internal spec fn is_pushed(
  runs: [Run],
  later: [Run],
  original: Layout,
  replica: u32,
  pages: PageTable,
) -> Bool {
  last = later.last() else return false
  if later == runs + [last] { return last.is_just(original, replica) }

  run = runs.last() else return false
  run.is_followed_by(original, replica, pages)
    and later == runs[..runs.size - 1] + [last]
    and last == Run { ..run, count: last.count }
    and last.count == run.count + 1
}

internal spec fn Run.is_just(self, original: Layout, replica: u32) -> Bool {
  @original == original.offset
    and @original_numbers == original.numbers_start
    and @replica == replica
    and @count == 1
}

internal spec fn is_removed(runs: [Run], later: [Run], count: Int, shape: Shape) -> Bool {
  run = runs.first() else return false
  if count >= run.count { return later == runs[1..] }

  later.first() is some(rest) and run.leaves(count, shape, rest) and later[1..] == runs[1..]
}
