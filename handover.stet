// How the program's thread and the copier's take turns.
//
// During a collection the program *lends* the copier and a reference to the originals, and both
// threads then read those freely. To write, the program *recalls* them, which waits for the batch
// that's under way.
import tasks { Notify }
import ./copier { Copier, steps_between }
import ./options { Options }
import ./space { Space }

// A lock isn't fair, so with only the workbench's, the copier would take it for batch after batch
// while a writer waited. Instead it looks at the noticeboard between batches, and a writer can post
// there at once.
internal locked port Workbench = JobSlot { put, advance, remove }
internal locked port Noticeboard = Board { read, wakeup_key, open, post, report }

internal data Job { copier: Copier, originals: Frozen<Space>, options: Options }

internal table Status | has_work: Bool | is_worth_a_pause: Bool {
  unopened            | false          | false
  recalled            | false          | false
  copying             | true           | false
  nearly_done         | true           | true
  caught_up           | false          | true
  closed              | false          | false
}

internal fn open() {
  if not Noticeboard.open() { panic("each heap needs a new Collector") }
}

internal fn lend(take job: Job) {
  first_status = job.status()
  Workbench.put(job)
  Noticeboard.post(first_status)
}

// Afterward the caller has the only reference to the originals, and so can change them in place.
internal fn recall() -> Copier {
  Noticeboard.post(:recalled)
  Workbench.remove() else panic("the copier was lent")
}

// Tells the copier's thread to end.
internal fn close() {
  Noticeboard.post(:closed)
  _ = Workbench.remove()
}

internal fn status() -> Status { Noticeboard.read().status }

// The whole life of the copier's thread, which sleeps while it has nothing to do.
internal fn run_batches() {
  wakeup = Noticeboard.wakeup_key()
  while wakeup.wait_until(() => status().wakes_copier()) and status() != :closed {
    while run_batch() {}
  }
}

// Runs one batch, or returns false if the copier has nothing to do for now.
internal fn run_batch() -> Bool {
  notice = Noticeboard.read()
  if not notice.status.has_work { return false }

  Noticeboard.report(notice.serial, Workbench.advance())
  true
}

fn Status.wakes_copier(self) -> Bool { @has_work or self == :closed }

fn Job.status(self) -> Status {
  if @copier.has_caught_up() { return :caught_up }
  if @copier.is_worth_a_pause(@options.pause_budget) { :nearly_done } else { :copying }
}

internal data JobSlot { job: Job? = none }

fn JobSlot.put(edit self, take job: Job) { @job = job }

fn JobSlot.advance(edit self) -> Status {
  tested claim if old @job is some(before) {
    @job is some(after) and steps_between(before.copier, after.copier) <= before.options.batch_size
  }

  edit job = @job else return :recalled
  job.copier.advance(job.originals.value, job.options.batch_size)
  job.status()
}

fn JobSlot.remove(edit self) -> Copier? {
  job = try @job.take()
  take job.copier
}

// The serial counts the program's notices, so that a late report can't overwrite a newer one.
internal data Notice { serial: Int = 0, status: Status = :unopened }

internal data Board { wakeup: Notify, notice: Notice = Notice {} }

fn Board.read(self) -> Notice { @notice }

fn Board.wakeup_key(self) -> Notify { @wakeup }

// Returns false if another heap got here first.
fn Board.open(edit self) -> Bool {
  if @notice.status != :unopened { return false }
  @post(:recalled)
  true
}

fn Board.post(edit self, new_status: Status) {
  @notice = Notice { serial: @notice.serial + 1, status: new_status }
  if new_status.wakes_copier() { @wakeup.wake_all() }
}

fn Board.report(edit self, serial: Int, new_status: Status) {
  if serial == @notice.serial { @notice.status = new_status }
}
