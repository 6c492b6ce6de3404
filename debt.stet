// The steps that allocation owes. New objects fill the heap without growing the log, so once room
// is short, they're charged enough to finish the copy before it runs out.
import ./change { Change }
import ./options { Options }

internal data Debt {
  room_at_start: Int,
  // The steps that have been charged, and that no change has taken yet. An object gives the copier
  // no work until something leads to it, and a later change may be the one to link it.
  owed: Size = 0,
}

// The reserve doesn't count as room, unless the collection began with no more than that.
spec fn Debt.usable(self, room: Int, options: Options) -> Int {
  if @room_at_start > options.reserve { max(room - options.reserve, 0) } else { room }
}

// Whether a change has to pay, because it added work and over half of the room is gone.
internal fn Debt.is_due(self, change: Change, options: Options) -> Bool {
  spec is_short = 2 * @usable(change.room, options) < @usable(@room_at_start, options)
  claim result == (is_short and change.logged + change.allocated > 0)

  change.room < options.halfway(@room_at_start) and (change.logged > 0 or change.allocated > 0)
}

// Returns the account once a change that has to pay has been charged.
internal fn Debt.after(self, change: Change, options: Options) -> Debt {
  claim result.room_at_start == @room_at_start

  // A change owes at least twice its share of the steps that may be left.
  spec most_steps = change.uncopied + change.log_size
  spec room_before = @usable(change.room, options) + change.allocated
  claim result.owed * room_before >= 2 * change.allocated * most_steps

  // It adds no more than that, and two steps for each word that it allocated.
  claim result.owed - @owed
    <= 2 * change.allocated + 2 * change.allocated * most_steps / max(room_before, 1)

  // There's no need to carry over more steps than could ever be taken.
  carried_over = min(@owed, change.uncopied)
  spare_room = max(change.room - options.reserve_within(@room_at_start), 0)
  Debt { ..self, owed: carried_over + allocation_share(change, spare_room) }
}

// A change that uses a tenth of the room that's left takes a fifth of the steps that may be left. A
// tenth would only finish with the last word of room, which is too late for the safepoint that asks
// for it.
fn allocation_share(change: Change, spare_room: Int) -> Int {
  if change.allocated == 0 { return 0 }

  most_steps = Int(change.uncopied) + change.log_size
  2 * Int(change.allocated) * most_steps.ceil_div(spare_room + change.allocated)
}

// Strikes off what a change has paid. It left `untaken` steps, because the copier's work ran out.
internal fn Debt.settle(edit self, untaken: Size) {
  claim @owed <= untaken

  @owed = min(@owed, untaken)
}
