// How the program's thread and the copier's take turns.
//
// During a collection the program *lends* the copier and a reference to the originals, and both
// threads then read those freely. To write, the program *recalls* them, which waits for the batch
// that's under way.
import tasks { Notify }
import ./copier { Copier }
import ./options { Options }
import ./replica { Collector }
import ./space { Space }

// The Collector is two stations, each with its own lock. A lock isn't fair, so with just one the
// copier would take it for batch after batch while a writer waited. Instead it looks at the notice
// between batches, and a writer posts that without waiting.
const job_station = 0
const notice_station = 1

internal port type Station { job: Job? = none, notice: Notice = Notice {} }

internal fn new_stations() -> List<Station> { [Station {}, Station {}] }

internal data Job { copier: Copier, originals: Frozen<Space>, options: Options }

// The serial counts the program's notices, so that a late report can't overwrite a newer one.
data Notice { serial: Int = 0, status: Status = :recalled }

internal table Status | has_work: Bool | is_worth_a_pause: Bool {
  recalled            | false          | false
  copying             | true           | false
  nearly_done         | true           | true
  caught_up           | false          | true
  closed              | false          | false
}

internal fn lend(take job: Job, wakeup: Notify) {
  first_status = job.status()
  Collector.put_job(job_station, job)
  Collector.post(notice_station, first_status)
  if first_status.has_work { wakeup.wake_all() }
}

// Afterward the caller has the only reference to the originals, and so can change them in place.
internal fn recall() -> Copier {
  Collector.post(notice_station, :recalled)
  Collector.end_job(job_station) else panic("the copier was lent")
}

internal fn status() -> Status { Collector.read_notice(notice_station).status }

// Tells the copier's thread to end.
internal fn close(wakeup: Notify) {
  Collector.post(notice_station, :closed)
  _ = Collector.end_job(job_station)
  wakeup.wake_all()
}

// Undoes `close`, so that one Collector can serve one heap after another.
internal fn open() { Collector.post(notice_station, :recalled) }

// The whole life of the copier's thread, which sleeps while it has nothing to do.
internal fn run_batches(wakeup: Notify) {
  while wakeup.wait_until(is_needed) and status() != :closed {
    while run_batch() {}
  }
}

fn is_needed() -> Bool {
  current = status()
  current.has_work or current == :closed
}

// Runs one batch, or returns false if the copier has nothing to do for now.
internal fn run_batch() -> Bool {
  notice = Collector.read_notice(notice_station)
  if not notice.status.has_work { return false }

  Collector.report(notice_station, notice.serial, Collector.advance_job(job_station))
  true
}

fn Job.status(self) -> Status {
  if @copier.has_caught_up() { return :caught_up }
  if @copier.is_worth_a_pause(@options.pause_budget) { :nearly_done } else { :copying }
}

internal fn Station.put_job(edit self, _station: Int, take job: Job) { @job = job }

internal fn Station.advance_job(edit self, _station: Int) -> Status {
  edit job = @job else return :recalled
  job.copier.advance(job.originals.value, job.options.batch_size)
  job.status()
}

internal fn Station.end_job(edit self, _station: Int) -> Copier? {
  job = try @job.take()
  take job.copier
}

internal fn Station.read_notice(self, _station: Int) -> Notice { @notice }

internal fn Station.post(edit self, _station: Int, new_status: Status) {
  @notice = Notice { serial: @notice.serial + 1, status: new_status }
}

internal fn Station.report(edit self, _station: Int, serial: Int, new_status: Status) {
  if serial == @notice.serial { @notice.status = new_status }
}
