// Counts the changes that grow the log, to tell when writers have to be slowed.
import ./change { Change }
import ./options { Options }

internal data Patience {
  times_log_grew: Int = 0,
  last_log_size: Int = 0,
  last_scanned: Size = 0,
  // The entries that have been logged since the copier last scanned a word or caught up.
  logged_in_stall: Size = 0,
}

internal fn Patience.has_run_out(self, options: Options) -> Bool {
  @times_log_grew > options.patience
}

// Returns the account once a change has been counted.
internal fn Patience.after(self, change: Change, options: Options) -> Patience {
  // Patience is used, unless the log keeps shrinking or is within the budget.
  claim change.logged == 0
    or change.log_size <= options.pause_budget
    or change.log_size < @last_log_size
    or result.times_log_grew == @times_log_grew + 1
  claim result.last_log_size == change.log_size

  // None is used while the log is within the budget, and the copier is getting somewhere.
  spec is_gaining = change.had_caught_up or change.scanned > @last_scanned
  claim if change.log_size <= options.pause_budget and is_gaining {
    result.times_log_grew == @times_log_grew
  }

  // Once it has run out, it stays out.
  claim result.times_log_grew >= @times_log_grew

  // The log goes before the scan, so even a short one can take every step if it's always refilled.
  is_stalled = change.scanned == @last_scanned and not change.had_caught_up
  logged_in_stall = if is_stalled { @logged_in_stall + change.logged } else { 0 }

  // Growing back to the same size counts, since that too would put off the switch forever.
  is_over_budget = max(Int(change.log_size), logged_in_stall) > options.pause_budget
  has_grown = change.logged > 0 and is_over_budget and change.log_size >= @last_log_size
  Patience {
    times_log_grew: if has_grown { @times_log_grew + 1 } else { @times_log_grew },
    last_log_size: change.log_size,
    last_scanned: change.scanned,
    logged_in_stall,
  }
}
