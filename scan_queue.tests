import ./space { Space }

// Returns the lengths of the runs, when objects with these counts of links are found in turn.
fn run_lengths(link_counts: [u32]) -> List<u32> {
  var replica = Space.new(1000, 0), queue = ScanQueue.new(1000), lengths = List<u32>()
  for index, link_count in link_counts {
    place = replica.place(Shape { link_count, number_count: 1, is_mutable: false })
    queue.push(u32(index), place, replica.pages)
  }

  while queue.first_run() is some(run) {
    expect queue.waiting()[0] == lengths.sum()
    lengths.push(run.count)
    queue.remove(run.count, replica.layout_at(run.offset).shape)
  }

  lengths
}

// A page here has 64 cells.
test run_lengths {
  [1, 1, 0, 0, 0, 1]          => [2, 3, 1]
  [16, 16]                    => [1, 1]
  [15, 15, 15, 15, 15]        => [4, 1]
  [8, 8, 8, 8, 8, 8, 8, 8, 1] => [8, 1]
}
