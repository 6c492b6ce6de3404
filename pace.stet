// Tells when safepoints have to help the scan along. There may be no copier's thread, or changes
// may come so close together that it gets no turns.
//
// Replaying the log doesn't count as getting on, since writers can refill that forever.

// The scan has to average this many words for each safepoint. In the benchmark, the copier's thread
// does several times as many.
const least_pace = 32

// The scan starts this far ahead, which gives the thread 128 safepoints to wake in. Any longer, and
// a cache that's out of handles would lose too many takes.
const first_lead = 128 * least_pace

// However well the scan has done, it can't stand still for more than 1024 safepoints.
const most_lead = 1024 * least_pace

// The words by which the scan was ahead of the least pace at the last safepoint that was counted,
// and how far it had got then.
internal data Pace { lead: Size = first_lead, scanned: Size = 0 }

internal type Timing = on_time | overdue

// Uses up one safepoint's worth of the lead. The scan is overdue if there wasn't that much.
internal fn Pace.count_safepoint(edit self, scanned: Size) -> Timing {
  // A copier that keeps the pace is left to it.
  claim if scanned >= old @scanned + 32 { result == :on_time }

  gained = max(scanned - @scanned, 0)
  @scanned += gained
  lead = min(@lead + gained, most_lead)
  @lead = max(lead - least_pace, 0)
  if lead < least_pace { :overdue } else { :on_time }
}
