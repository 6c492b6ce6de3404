// How the program's thread and the copier's take turns.
//
// During a collection the program *lends* the log and a reference to the originals, which both
// threads then read freely. To write, the program *recalls* them, which waits for the batch that's
// under way. After a batch, the copier's thread takes the copier aside to tie up its loose ends,
// and the program only waits for that if it has steps of its own to take.
import tasks { Notify }
import ./copier { Copier, Progress }
import ./space { Space }
import ./write_log { WriteLog }

// A lock isn't fair, so with only the workbench's, the copier would take it for batch after batch
// while a writer waited. Instead it looks at the noticeboard between batches, and a writer can post
// there at once.
internal locked port Workbench = JobSlot {
  put,
  advance,
  put_copier,
  remove,
  remove_copier,
  close,
  is_closed,
  wakeup_key,
  wakes_copier,
}

internal locked port Noticeboard = Board { read, open, belongs_to, recall, report }

// This holds nothing. Its lock lets the program sleep until the loose ends are tied up.
internal locked port SideTable = Aside { tie_up, wait }

// How often the copier's thread looks for a recalled job before it sleeps. A short change ends
// sooner than a thread can be woken.
const tries_before_sleep = 32

// A report costs the next safepoint a cache miss, so progress is only news this often.
const words_between_reports = 1024

// The loan's number goes up at each recall.
internal data Job {
  loan_number: Int,
  originals: Frozen<Space>,
  log: WriteLog,
  batch_size: Size,
  pause_budget: Size,
}

fn Job.outlook(self, progress: Progress) -> Outlook {
  is_worth_a_pause = progress.is_worth_a_pause(@log, @pause_budget)
  Outlook { is_worth_a_pause, scanned: progress.scanned }
}

// What the program gets back from a recall. The number is for its next loan.
internal data Returned { loan_number: Int, log: WriteLog, progress: Progress }

// What a safepoint goes by, so that it needn't wait for a batch to see how the job stands.
internal data Outlook { is_worth_a_pause: Bool = false, scanned: Size = 0 }

// This tells one heap from another, since no two are equal. Nothing waits on it.
internal type HeapId = Notify

internal fn open() -> HeapId {
  id = Notify.new()
  if not Noticeboard.open(id) { panic("each heap needs a new Collector") }
  id
}

// A call goes to the nearest Collector, so a heap has to check that it's reached its own.
internal fn check_collector(id: HeapId) {
  if not Noticeboard.belongs_to(id) { panic("this heap was made with another Collector") }
}

// Returns how the job stands. The copier is none if it wasn't recalled.
internal fn lend(take job: Job, take copier: Box<Copier>?) -> Outlook { Workbench.put(job, copier) }

// Returns how the job stands, if there's been any news since it was lent.
internal fn news(id: HeapId) -> Outlook? {
  check_collector(id)
  Noticeboard.read().outlook
}

// Afterward the caller has the only reference to the originals, and so can change them in place.
internal fn recall() -> Returned {
  // The copier is told before the writer waits, or it could run batch after batch meanwhile.
  claim before Workbench.remove() { Noticeboard.recall called }

  Noticeboard.recall()
  Workbench.remove() else panic("the originals were lent")
}

// Call this after `recall`, so that no new batch takes the copier aside.
internal fn recall_copier() -> Box<Copier> {
  loop {
    if Workbench.remove_copier() is some(copier) { return copier }
    SideTable.wait()
  }
}

// Tells the copier's thread to end.
internal fn close(id: HeapId) {
  check_collector(id)
  Noticeboard.recall()
  Workbench.close()
}

// Where a batch's loose ends are tied up. On the workbench, that's left to the next batch.
internal type Place = side_table | workbench

// The whole life of the copier's thread, which sleeps while it has nothing to do.
internal fn run_batches(place: Place) {
  wakeup = Workbench.wakeup_key()
  while wakeup.wait_until(() => Workbench.wakes_copier()) and not Workbench.is_closed() {
    loop {
      if not tasks.yield_now() { return }
      if not run_batch(place) { break }
    }
  }
}

// Runs one batch, or returns false if the copier has nothing to do for now.
internal fn run_batch(place: Place = :side_table) -> Bool {
  loan_number = Noticeboard.read().loan_number
  for _ in 0..tries_before_sleep {
    notice = match Workbench.advance(loan_number, place) {
      // Trying again at once would keep the program from getting the lock to lend the job.
      :recalled => if tasks.sleep(0s) is :woke { continue } else { return false }
      :caught_up => return false
      :done(notice) => notice
      :loose_ends(copier) => Workbench.put_copier(SideTable.tie_up(copier))
    }

    if notice is some(changed) { Noticeboard.report(changed) }
    return true
  }

  false
}

internal type Batch = recalled | caught_up | done(Notice?) | loose_ends(Box<Copier>)

internal data JobSlot {
  job: Job? = none,
  copier: Box<Copier>? = none,
  // This is the copier's when it was last here.
  progress: Progress = Progress {},
  // This is what the program was last told.
  outlook: Outlook = Outlook {},
  is_copier_asleep: Bool = false,
  has_closed: Bool = false,
  wakeup: Notify,
}

fn JobSlot.put(edit self, take job: Job, take copier: Box<Copier>?) -> Outlook {
  if take copier is some(recalled) {
    @progress = recalled.progress()
    @copier = recalled
  }

  @outlook = job.outlook(@progress)
  @job = job
  if @is_copier_asleep and @wakes_copier() { @wakeup.wake_all() }
  @outlook
}

// Leaves the job of an earlier loan alone, since the program is waiting for it.
fn JobSlot.advance(edit self, loan_number: Int, place: Place) -> Batch {
  claim Copier.advance.calls.size <= 1
  claim before Copier.advance(_, _, _, budget) {
    old @job is some(job) and budget == job.batch_size and job.loan_number >= loan_number
  }

  edit job = @job else return :recalled
  if job.loan_number < loan_number { return :recalled }
  if @progress.has_caught_up(job.log) { return :caught_up }

  var copier = @copier.take() else return :recalled
  copier.advance(job.originals.value, edit job.log, job.batch_size)
  @progress = copier.progress()
  if @progress.has_loose_ends and place == :side_table { return :loose_ends(copier) }
  :done(@put_copier(copier))
}

// Returns a notice for the program, if there's any news.
fn JobSlot.put_copier(edit self, take copier: Box<Copier>) -> Notice? {
  // A pause isn't judged by how things stood before the loose ends were tied up.
  claim @progress == (old copier).progress()

  @progress = copier.progress()
  if not @has_closed { @copier = copier }

  job = try @job
  outlook = job.outlook(@progress)
  has_moved_on = outlook.scanned - @outlook.scanned >= words_between_reports
  if outlook.is_worth_a_pause == @outlook.is_worth_a_pause and not has_moved_on { return none }

  @outlook = outlook
  Notice { loan_number: job.loan_number, outlook }
}

fn JobSlot.remove(edit self) -> Returned? {
  job = try @job.take()
  Returned { loan_number: job.loan_number + 1, log: take job.log, progress: @progress }
}

fn JobSlot.remove_copier(edit self) -> Box<Copier>? { @copier.take() }

fn JobSlot.close(edit self) {
  @job = none
  @copier = none
  @has_closed = true
  @wakeup.wake_all()
}

fn JobSlot.is_closed(self) -> Bool { @has_closed }

fn JobSlot.wakeup_key(self) -> Notify { @wakeup }

// Returns whether the copier's thread has anything to do. If not, it's taken to be asleep.
fn JobSlot.wakes_copier(edit self) -> Bool {
  has_work = @job is some(job) and not @progress.has_caught_up(job.log)
  @is_copier_asleep = not has_work and not @has_closed
  not @is_copier_asleep
}

internal data Notice { loan_number: Int = 0, outlook: Outlook? = none }

internal data Board { owner: HeapId? = none, notice: Notice = Notice {} }

fn Board.read(self) -> Notice { @notice }

// Returns false if another heap got here first.
fn Board.open(edit self, id: HeapId) -> Bool {
  if @owner is none { @owner = id }
  @belongs_to(id)
}

fn Board.belongs_to(self, id: HeapId) -> Bool { @owner == id }

fn Board.recall(edit self) {
  claim @notice.loan_number > old @notice.loan_number and @notice.outlook is none

  @notice = Notice { loan_number: @notice.loan_number + 1 }
}

// A late report is about a job that's been recalled.
fn Board.report(edit self, notice: Notice) {
  claim @notice == if notice.loan_number == old @notice.loan_number { notice } else { old @notice }

  // No report undoes a recall, which would let batches go ahead of a waiting writer.
  claim @notice.loan_number == old @notice.loan_number

  if notice.loan_number == @notice.loan_number { @notice = notice }
}

internal data Aside {}

fn Aside.tie_up(edit self, take copier: Box<Copier>) -> Box<Copier> {
  copier.tie_up_alone()
  copier
}

fn Aside.wait(edit self) {}
