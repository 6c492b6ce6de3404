// What the pacer is told about a change.

// What one change did, and how it left the collection. Sizes are in words or in log entries.
internal data Change {
  logged: u32,
  allocated: u32,
  log_size: u32,
  room: u32,
  // The words that are left to copy, if every object turns out to be reachable.
  uncopied: u32,
  // How far the copier had got when the change began.
  scanned: Size,
  had_caught_up: Bool,
}
