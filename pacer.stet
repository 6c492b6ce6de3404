// Decides when the program takes some of the copier's steps, in a slowed change or at a safepoint.
import ./options { Options }

// The scan has to average this many words for each safepoint. In the benchmark, the copier's thread
// does several times as many.
const least_pace = 32

// The scan starts this far ahead, which gives the thread 128 safepoints to wake in. Any longer, and
// a cache that's out of handles would lose too many takes.
const first_lead = 128 * least_pace

// However well the scan has done, it can't stand still for more than 1024 safepoints.
const most_lead = 1024 * least_pace

// What one change did, and how it left the collection. Sizes are in words or in log entries.
internal data Change {
  logged: u32,
  allocated: u32,
  log_size: u32,
  room: u32,
  // The words that are left to copy, if every object turns out to be reachable.
  uncopied: u32,
  // How far the copier had got when the change began.
  scanned: Size,
  had_caught_up: Bool,
}

// A pacer lasts for one collection.
internal data Pacer {
  room_at_start: Int,
  times_log_grew: Int = 0,
  last_log_size: Int = 0,
  last_scanned: Size = 0,
  // The entries that have been logged since the copier last scanned a word or caught up.
  logged_in_stall: Size = 0,
  // The steps that allocation has been charged, and that no change has taken yet. An object gives
  // the copier no work until something leads to it, and a later change may be the one to link it.
  owed: Size = 0,
  // The words by which the scan was ahead of the least pace at the last safepoint, and how far it
  // had got then.
  lead: Size = first_lead,
  scanned_at_safepoint: Size = 0,
}

// Returns the steps that a writer has to take for its change. If there are any, call `settle` next.
internal fn Pacer.charge(edit self, change: Change, options: Options) -> Size {
  // A change that adds no work is never slowed.
  claim if change.logged == 0 and change.allocated == 0 { result == 0 }

  // Patience runs out, unless the log keeps shrinking or is within the budget.
  claim change.logged == 0
    or change.log_size <= options.pause_budget
    or change.log_size < old @last_log_size
    or @times_log_grew == old @times_log_grew + 1
  claim @last_log_size == change.log_size and @room_at_start == old @room_at_start

  // None is used while the log is within the budget, and the copier is getting somewhere.
  spec is_gaining = change.had_caught_up or change.scanned > old @last_scanned
  claim if change.log_size <= options.pause_budget and is_gaining {
    @times_log_grew == old @times_log_grew
  }

  // Once patience has run out it stays out, and a writer owes more than it logged.
  claim @times_log_grew >= old @times_log_grew
  claim if @times_log_grew > options.patience { result >= 2 * change.logged }

  // The reserve doesn't count as room, unless the collection began with no more than that.
  spec reserve = if old @room_at_start > options.reserve { options.reserve } else { 0 }
  spec room = max(change.room - reserve, 0)
  spec is_short = 2 * room < old @room_at_start - reserve

  // While there's patience, nobody is slowed until half of the room is gone.
  claim if @times_log_grew <= options.patience and not is_short { result == 0 }

  // After that, a change takes at least twice its share of the steps that may be left, besides
  // those that replay its own writes.
  spec most_steps = change.uncopied + change.log_size
  spec room_before = room + change.allocated
  claim if is_short {
    (result - change.logged) * room_before >= 2 * change.allocated * most_steps
  }

  // No change adds more to the bill than that share, and two steps for each entry and word that it
  // added. Anything else that it takes was charged to an earlier one, and `settle` strikes it off.
  claim result > 0 or @owed <= old @owed
  claim result - old @owed
    <= 2 * (change.logged + change.allocated)
      + 2 * change.allocated * most_steps / max(room_before, 1)

  // The log goes before the scan, so even a short one can take every step if it's always refilled.
  is_stalled = change.scanned == @last_scanned and not change.had_caught_up
  @logged_in_stall = if is_stalled { @logged_in_stall + change.logged } else { 0 }
  @last_scanned = change.scanned

  // Growing back to the same size counts, since that too would put off the switch forever.
  is_over_budget = max(Int(change.log_size), @logged_in_stall) > options.pause_budget
  if change.logged > 0 and is_over_budget and change.log_size >= @last_log_size {
    @times_log_grew += 1
  }

  @last_log_size = change.log_size

  for_writes = if @times_log_grew > options.patience { 2 * Int(change.logged) } else { 0 }
  if change.room >= options.halfway(@room_at_start) { return for_writes }
  if change.logged == 0 and change.allocated == 0 { return 0 }

  // There's no need to carry over more steps than could ever be taken.
  spare_room = max(change.room - options.reserve_within(@room_at_start), 0)
  @owed = min(@owed, change.uncopied) + allocation_share(change, spare_room)

  // Replaying the change's own writes mustn't use up its share.
  max(for_writes, change.logged) + @owed
}

// Notes how many of the last charge's steps weren't taken, because the copier's work ran out.
internal fn Pacer.settle(edit self, untaken: Size) {
  claim @owed <= untaken

  @owed = min(@owed, untaken)
}

// Counts a safepoint, and returns whether it should take steps because the scan has fallen behind.
// There may be no copier's thread, or changes may come so close together that it gets no turns.
//
// Replaying the log doesn't count as getting on, since writers can refill that forever.
internal fn Pacer.is_overdue(edit self, scanned: Size) -> Bool {
  // A copier that keeps the pace is left to it.
  claim if scanned >= old @scanned_at_safepoint + 32 { not result }

  gained = max(scanned - @scanned_at_safepoint, 0)
  @scanned_at_safepoint += gained
  lead = min(@lead + gained, most_lead)
  @lead = max(lead - least_pace, 0)
  lead < least_pace
}

// New objects fill the heap without growing the log. A change that uses a tenth of the room that's
// left takes a fifth of the steps that may be left. A tenth would only finish with the last word of
// room, which is too late for the safepoint that asks for it.
fn allocation_share(change: Change, spare_room: Int) -> Int {
  if change.allocated == 0 { return 0 }

  most_steps = Int(change.uncopied) + change.log_size
  2 * Int(change.allocated) * most_steps.ceil_div(spare_room + change.allocated)
}
