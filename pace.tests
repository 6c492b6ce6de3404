// Returns how many safepoints pass before one is overdue, if the scan gets this far and stops.
fn safepoints_before_help(scanned: Size) -> Int {
  var pace = Pace {}, count = 0
  while pace.count_safepoint(scanned) == :on_time { count += 1 }
  count
}

test safepoints_before_help {
  0         => 128
  1024      => 160
  1_000_000 => 1024
}
