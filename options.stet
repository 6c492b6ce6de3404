// A heap's size, and how its collector works. A step copies one word, or replays one logged write.
import ./layout { size_of }
import ./space { WordCount }

pub data Options {
  // The words in each of the two spaces.
  capacity: WordCount,
  root_count: WordCount = 1,
  // The most handles that can be in use at once. Each takes as much of the capacity as a root.
  handle_count: WordCount = 0,
  // The most steps that the copier takes while it holds the lock. A change may wait that long.
  batch_size: Size where it > 0 = 256,
  // The most steps that a safepoint takes, unless memory has run out.
  pause_budget: Size = 1024,
  // How many changes in one collection may grow the log past the pause budget, counting what's been
  // replayed while the scan stood still. After that, each change takes two of the copier's steps
  // for each write that it logs, until the switch.
  patience: Size = 4,
  // Collections start, and changes are slowed, as if this many fewer words were free. They can
  // still be used, so set it to the most that a safepoint asks for.
  reserve: Size = 0,
}
  where size_of(root_count + handle_count, 0) <= capacity,
    "the capacity has to hold the roots and the handles"

// Returns the reserve, or 0 if `room` free words are too few to keep it.
internal fn Options.reserve_within(self, room: Int) -> Size {
  if room > @reserve { @reserve } else { 0 }
}

// Returns how many of `room` free words are left when half of those outside the reserve are used.
internal fn Options.halfway(self, room: Int) -> Int { (room + @reserve_within(room)).ceil_div(2) }
