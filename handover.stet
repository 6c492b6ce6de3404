// How the program's thread and the copier's take turns.
//
// During a collection the program *lends* the log and a reference to the originals, which both
// threads then read freely. To write, the program *recalls* them, which waits for the batch that's
// under way. After a batch, the copier's thread takes the copier aside to tie up its loose ends,
// and the program only waits for that if it has steps of its own to take.
import tasks { Notify }
import ./copier { Copier, Progress }
import ./options { Options }
import ./space { Space }
import ./write_log { WriteLog }

// A lock isn't fair, so with only the workbench's, the copier would take it for batch after batch
// while a writer waited. Instead it looks at the noticeboard between batches, and a writer can post
// there at once.
internal locked port Workbench = JobSlot { put, advance, put_copier, remove, remove_copier }
internal locked port Noticeboard = Board { read, wakeup_key, open, post, report }

// This holds nothing. Its lock lets the program sleep until the loose ends are tied up.
internal locked port SideTable = Aside { tie_up, wait }

internal data Job { originals: Frozen<Space>, log: WriteLog, options: Options }

internal table Status | has_work: Bool | is_worth_a_pause: Bool {
  unopened            | false          | false
  recalled            | false          | false
  copying             | true           | false
  nearly_done         | true           | true
  caught_up           | false          | true
  closed              | false          | false
}

internal fn open() {
  if not Noticeboard.open() { panic("each heap needs a new Collector") }
}

// The copier is none if the program didn't recall it.
internal fn lend(take job: Job, take copier: Box<Copier>?) {
  Noticeboard.post(Workbench.put(job, copier))
}

// Afterward the caller has the only reference to the originals, and so can change them in place.
internal fn recall() -> (WriteLog, Progress) {
  Noticeboard.post(:recalled)
  Workbench.remove() else panic("the originals were lent")
}

// Call this after `recall`, so that no new batch takes the copier aside.
internal fn recall_copier() -> Box<Copier> {
  loop {
    if Workbench.remove_copier() is some(copier) { return copier }
    SideTable.wait()
  }
}

// Tells the copier's thread to end.
internal fn close() {
  Noticeboard.post(:closed)
  _ = Workbench.remove()
  _ = Workbench.remove_copier()
}

internal fn status() -> Status { Noticeboard.read().status }

// The whole life of the copier's thread, which sleeps while it has nothing to do.
internal fn run_batches() {
  wakeup = Noticeboard.wakeup_key()
  while wakeup.wait_until(() => status().wakes_copier()) and status() != :closed {
    while run_batch() {}
  }
}

// Runs one batch, or returns false if the copier has nothing to do for now.
internal fn run_batch() -> Bool {
  notice = Noticeboard.read()
  if not notice.status.has_work { return false }

  new_status = match Workbench.advance() {
    :done(status_now) => status_now
    :loose_ends(copier) => Workbench.put_copier(SideTable.tie_up(copier))
  }

  if new_status != notice.status { Noticeboard.report(notice.serial, new_status) }
  true
}

fn Status.wakes_copier(self) -> Bool { @has_work or self == :closed }

// The progress is the copier's when it was last here.
internal data JobSlot {
  job: Job? = none,
  copier: Box<Copier>? = none,
  progress: Progress = Progress {},
}

internal type BatchEnd = done(Status) | loose_ends(Box<Copier>)

fn JobSlot.status(self) -> Status {
  job = @job else return :recalled
  if @progress.has_caught_up(job.log) { return :caught_up }
  if @progress.is_worth_a_pause(job.log, job.options.pause_budget) {
    :nearly_done
  } else {
    :copying
  }
}

fn JobSlot.put(edit self, take job: Job, take copier: Box<Copier>?) -> Status {
  @job = job
  if take copier is some(returned) { @put_copier(returned) } else { @status() }
}

fn JobSlot.advance(edit self) -> BatchEnd {
  tested claim Copier.advance.calls.size <= 1
  tested claim before Copier.advance(_, _, _, budget) {
    old @job is some(job) and budget == job.options.batch_size
  }

  edit job = @job else return :done(:recalled)
  var copier = @copier.take() else return :done(@status())
  copier.advance(job.originals.value, edit job.log, job.options.batch_size)
  @progress = copier.progress()
  if @progress.has_loose_ends { :loose_ends(copier) } else { :done(@put_copier(copier)) }
}

fn JobSlot.put_copier(edit self, take copier: Box<Copier>) -> Status {
  @progress = copier.progress()
  @copier = copier
  @status()
}

fn JobSlot.remove(edit self) -> (WriteLog, Progress)? {
  job = try @job.take()
  (take job.log, @progress)
}

fn JobSlot.remove_copier(edit self) -> Box<Copier>? { @copier.take() }

internal data Aside {}

fn Aside.tie_up(edit self, take copier: Box<Copier>) -> Box<Copier> {
  copier.tie_up_alone()
  copier
}

fn Aside.wait(edit self) {}

// The serial counts the program's notices, so that a late report can't overwrite a newer one.
internal data Notice { serial: Int = 0, status: Status = :unopened }

internal data Board { wakeup: Notify, notice: Notice = Notice {} }

fn Board.read(self) -> Notice { @notice }

fn Board.wakeup_key(self) -> Notify { @wakeup }

// Returns false if another heap got here first.
fn Board.open(edit self) -> Bool {
  if @notice.status != :unopened { return false }
  @post(:recalled)
  true
}

fn Board.post(edit self, new_status: Status) {
  @notice = Notice { serial: @notice.serial + 1, status: new_status }
  if new_status.wakes_copier() { @wakeup.wake_all() }
}

fn Board.report(edit self, serial: Int, new_status: Status) {
  if serial == @notice.serial { @notice.status = new_status }
}
