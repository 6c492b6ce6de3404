// Decides when the program takes some of the copier's steps. Patience and debt slow a change, and
// the pace gives work to a safepoint. No account depends on another.
import ./change { Change }
import ./debt { Debt }
import ./options { Options }
import ./pace { Pace }
import ./patience { Patience }

// A pacer lasts for one collection.
internal data Pacer { patience: Patience, debt: Debt, pace: Pace }

internal fn Pacer.new(room_at_start: Int) -> Pacer {
  Pacer { patience: Patience {}, debt: Debt { room_at_start }, pace: Pace {} }
}

// Returns the steps that a writer has to take for its change. If there are any, settle the debt
// once it has taken them.
internal fn Pacer.charge(edit self, change: Change, options: Options) -> Size {
  spec is_due = (old @debt).is_due(change, options)
  claim @patience == (old @patience).after(change, options)
  claim @debt == if is_due { (old @debt).after(change, options) } else { old @debt }

  // A writer that's out of patience takes more steps than it logged. Any other only pays its debt.
  claim if @patience.times_log_grew > options.patience {
    result >= 2 * change.logged
  } else {
    is_due or result == 0
  }

  // A debt that's due comes on top of one or two steps for each of the change's own writes.
  claim if is_due {
    change.logged <= result - @debt.owed <= 2 * change.logged
  } else {
    result <= 2 * change.logged
  }

  // A change that adds no work is never slowed.
  claim if change.logged == 0 and change.allocated == 0 { result == 0 }

  @patience = @patience.after(change, options)
  for_writes = if @patience.has_run_out(options) { 2 * Int(change.logged) } else { 0 }
  if not @debt.is_due(change, options) { return for_writes }

  @debt = @debt.after(change, options)
  max(for_writes, change.logged) + @debt.owed
}
