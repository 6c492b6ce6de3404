import ./space { Space }

// Makes objects with these counts of links, and returns the lengths of the runs when they're found
// in turn. The one at position `garbage` is never found.
fn run_lengths(link_counts: [u32], garbage: Int?) -> List<u32> {
  var originals = Space.new(1000, 0), replica = Space.new(1000, 0), queue = ScanQueue.new(1000)
  for index, link_count in link_counts {
    original = originals.place(Shape { link_count, number_count: 1, is_mutable: false })
    if index == garbage { continue }

    place = replica.place(original.shape)
    queue.push(original, place.offset, replica.pages)
  }

  queue.waiting().map(run => run.count)
}

// A page here has 64 cells.
test run_lengths {
  [1, 1, 0, 0, 0, 1], none          => [2, 3, 1]
  [1, 1, 1, 1], 1                   => [1, 2]
  [16, 16], none                    => [1, 1]
  [15, 15, 15, 15, 15], none        => [4, 1]
  [15, 15, 15, 15, 15, 15], 0       => [3, 1, 1]
  [8, 8, 8, 8, 8, 8, 8, 8, 8], none => [8, 1]
}
