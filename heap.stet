// The heap as the program's thread sees it: reads, changes and safepoints.
part of replica

// This is more steps than any collection has.
const no_budget: Size = 1 << 40

pub unique type Heap {
  id: handover.HeapId,
  options: Options,
  // Between collections this holds the originals, so that a change costs no more than its body.
  editor: Editor,
  // The originals are here instead while they're lent, since both threads read them.
  shared: Frozen<Space>? = none,
  // This is none while it's lent.
  copier: Box<Copier>?,
  // This is none between collections.
  pacer: Pacer? = none,
  // The next collection starts once there's less room than this.
  collect_below: Int,
  next_loan_number: Int = 0,
  // This is how things stood when the originals were last lent.
  outlook: Outlook = Outlook {},
  mapped: Mapped = Mapped {},
  warm_up: WarmUp = WarmUp {},
  pub readonly stats: Stats = Stats {},
} cleanup handover.close(id)
  // The originals are only lent during a collection.
  claim @shared is none or @pacer is not none
  // Nothing but a safepoint decides that there's no garbage.
  claim every pub method except [safepoint] { Editor.note_all_live never called }

pub data Stats {
  switches: Int = 0,
  // The switches that ignored the budget, because memory had run out.
  forced_switches: Int = 0,
  // The most steps in one pause, apart from forced ones.
  longest_pause: Int = 0,
  // The entries that were added to the log, after merging.
  logged_writes: Int = 0,
  // The steps that changes were made to take, to slow them.
  writer_steps: Int = 0,
}

// The reachable objects leave too little room. `room` is what's free, and if more was wanted than
// an empty heap has, a collection might still add to that.
pub data OutOfMemory { wanted: Int, room: Int }

OutOfMemory is Shown {
  fn text(self) -> Text {
    "{@wanted} words are wanted, and the heap's capacity leaves {@room}"
  }
}

pub Heap is Objects {
  fn space(self) -> read Space uses nothing {
    if @shared is some(originals) { originals.value } else { @editor.originals }
  }

  fn handle_table(self) -> read HandleTable uses nothing { @editor.handles }
}

// Returns a heap whose roots lead nowhere. It panics if the Collector has already had a heap.
//
// Careful: don't make one inside a request, a worker or an isolated call, where the runtime would
// copy the whole space at each change. Those can use a heap through a shared port.
pub fn Heap.new(options: Options) -> Heap uses Noticeboard, SideTable, Workbench, tasks {
  id = handover.open()
  originals = Space.new(options.capacity, options.root_count, options.handle_count)

  // Letting a few entries gather merges more repeats, and passes the log between cores less often.
  replay_at = min(options.pause_budget / 16, 64)
  Heap {
    id,
    options,
    collect_below: options.halfway(originals.room()),
    editor: Editor.new(originals),
    copier: Box.of(Copier.new(options.capacity, options.handle_count, replay_at)),
  }
}

// Like `new`, but has the system map both spaces now, so that no change waits for that as the heap
// fills. It can take over twice the memory.
pub fn Heap.new_resident(options: Options) -> Heap uses Noticeboard, SideTable, Workbench, tasks {
  var heap = Heap.new(options), copier = fetch_copier(edit heap.copier)
  edit editor = heap.editor
  end = editor.originals.field_count()
  mapping.map_fields(edit editor.originals, edit copier.replica, edit editor.log, 0, end)
  editor.originals.weak.touch_all()
  copier.replica.weak.touch_all()
  heap.copier = copier
  heap.mapped.finish()
  heap
}

// Returns how many words can be allocated before the next switch, including the reserve.
pub fn Heap.room(self) -> Int { @space().room() }

pub fn Heap.is_collecting(self) -> Bool { @pacer is not none }

// Lets `body` make and write objects, while the copier stands aside. No object moves. If `body`
// fails, what it has already done stays done.
//
// Careful: if the copier is behind, this then takes some of its steps, in proportion to what `body`
// wrote and allocated. It may also take those that earlier changes' objects were charged, if it
// links them. The pause budget doesn't limit any of these.
pub fn Heap.change<R: Owned, E>(edit self, body: nonblocking fn(edit Editor) -> R fails E) -> R
    fails E uses Noticeboard, SideTable, Workbench {
  before = if @is_collecting() { @begin_logging() } else { Usage {} }
  result = body(edit @editor) catch failure {
    @end_change(before)
    fail failure
  }

  @end_change(before)
  result
}

data Usage { words: Size = 0, log_size: Size = 0, scanned: Size = 0, had_caught_up: Bool = false }

inline fn Heap.end_change(edit self, before: Usage) {
  if @is_collecting() { return @end_logging(before) }

  @warm_up.advance(@editor.originals)
  if @editor.originals.used >= @mapped.again_at and edit @copier is some(copier) {
    @mapped.extend(edit @editor.originals, edit copier.replica, edit @editor.log)
  }

  if @editor.originals.room() < @collect_below or @editor.wants_collection { @start_collection() }
}

fn Heap.begin_logging(edit self) -> Usage {
  claim @editor.is_logging
  claim (result.words, result.log_size) == (@editor.originals.used, @editor.log.size())
  claim last handover.recall returned recalled
    and result.scanned == recalled.progress.scanned
    and result.had_caught_up == recalled.progress.has_caught_up(recalled.log)

  progress = @recall()
  @editor.start_logging()
  Usage {
    words: @editor.originals.used,
    log_size: @editor.log.size(),
    scanned: progress.scanned,
    had_caught_up: progress.has_caught_up(@editor.log),
  }
}

fn Heap.end_logging(edit self, before: Usage) {
  spec logged = old @editor.log.size() - before.log_size
  spec allocated = old @editor.originals.used - before.words
  spec uncopied = old @editor.originals.used - before.scanned
  spec room = old @editor.originals.room()

  // The pacer is told what really happened, and the writer takes just the steps that it's charged.
  claim before Pacer.charge(_, change, options) {
    options == old @options
      and (change.logged, change.allocated, change.uncopied) == (logged, allocated, uncopied)
      and (change.log_size, change.room) == (old @editor.log.size(), room)
      and (change.scanned, change.had_caught_up) == (before.scanned, before.had_caught_up)
  }

  claim if old @pacer is not none { Pacer.charge.calls.size == 1 }
  claim before Copier.advance(_, _, _, budget) {
    last Pacer.charge returned steps and budget == steps
  }

  claim after Pacer.charge returned steps { steps == 0 or Copier.advance called }
  claim Copier.advance.calls.size <= 1
  claim after Copier.advance(_, _, _, budget) returned taken {
    Debt.settle(untaken: budget - taken) called
  }

  // A slowed writer does away with more work than it logged, or leaves none for the next pause.
  claim before Heap.lend(heap) {
    is_slowed = heap.pacer is some(pacer) and pacer.patience.times_log_grew > heap.options.patience
    if is_slowed and heap.stats.writer_steps - old @stats.writer_steps < 2 * logged {
      heap.copier is some(copier) and copier.progress().has_caught_up(heap.editor.log)
    }
  }

  edit pacer = @pacer else panic("a change is only logged during a collection")
  @editor.stop_logging()
  change = change_since(before, @editor)
  @stats.logged_writes += change.logged
  steps = pacer.charge(change, @options)
  if steps > 0 {
    var copier = fetch_copier(edit @copier)
    taken = copier.advance(@editor.originals, edit @editor.log, steps)
    @copier = copier
    @stats.writer_steps += taken
    pacer.debt.settle(untaken: steps - taken)
  }

  @lend()
}

inline fn change_since(before: Usage, editor: Editor) -> Change {
  (used, log_size) = (editor.originals.used, editor.log.size())
  Change {
    logged: u32(log_size - before.log_size),
    allocated: u32(used - before.words),
    log_size: u32(log_size),
    room: u32(editor.originals.room()),
    uncopied: u32(used - before.scanned),
    scanned: before.scanned,
    had_caught_up: before.had_caught_up,
  }
}

// Starts a collection, unless one is under way. One also starts by itself, once half of the room
// that the last switch left is used, apart from the reserve. So does one after a change that ran
// out of handles, if some were weak and none was cleared.
pub fn Heap.start_collection(edit self) uses Noticeboard, SideTable, Workbench {
  handover.check_collector(@id)
  if @is_collecting() { return }

  var copier = fetch_copier(edit @copier)
  copier.begin(@editor.originals)
  @copier = copier
  @mapped.finish()
  @pacer = Pacer.new(room_at_start: @room())
  @lend()
}

// Switches to the replica if the remaining work fits the pause budget, and makes sure that `room`
// words can be allocated. If they can't be, memory has run out, and this pauses for as long as it
// takes to find them. But if it's already known that they won't be found, it keeps to the budget.
//
// If the copier isn't getting on, this takes some of its steps, within the budget. So with any
// budget but 0, a collection ends if this keeps being called.
//
// This is the only call that moves objects. Keep no Ref across it, even if it fails, but
// keep a Handle instead.
pub fn Heap.safepoint(edit self, room: Size) fails OutOfMemory
    uses Noticeboard, SideTable, Workbench {
  claim succeeds == (@room() >= room)
  claim if fails OutOfMemory(refusal) { refusal.wanted == room and refusal.room == @room() }

  // Unless the answer is known, memory is only refused after a collection that began in this pause,
  // and so saw no change.
  spec is_known = room
      > old @options.capacity - size_of(old @options.root_count + old @options.handle_count, 0)
    or (old @editor.is_all_live and room > (old self).room())
  claim if fails and not is_known {
    last Heap.force_switch(heap) returned _ and not heap.is_collecting()
  }

  // Only such a refusal is remembered, and it always is.
  claim @editor.is_all_live == (old @editor.is_all_live or (fails and not is_known))

  // If the room is there on entry, or the answer is known, this does one piece of work at most,
  // within the budget.
  claim if (old self).room() >= room { succeeds and Heap.force_switch never called }
  claim if is_known { Heap.force_switch never called }
  claim before Heap.force_switch(heap) { heap.room() < room }
  claim if Heap.force_switch never called { Copier.advance.calls.size <= 1 }
  claim before Copier.advance(_, originals, _, budget) {
    budget <= old @options.pause_budget
      or (originals.room() < room and (old self).room() < room and not is_known)
  }

  // During a collection, any budget but 0 is used unless the scan is on time.
  claim if (old self).is_collecting() and old @options.pause_budget > 0 {
    Heap.pause(budget: old @options.pause_budget) called or Pace.count_safepoint returned :on_time
  }

  @pause_if_due()
  if @room() < room and room <= @most_room() {
    // A collection that's under way keeps whatever died after it was copied. So it may take a
    // second, with no writes in it, to free everything.
    if @is_collecting() { @force_switch() }
    if @room() < room { @force_switch() }
    if @room() < room { @editor.note_all_live() }
  }

  if @room() < room { fail OutOfMemory { wanted: room, room: @room() } }
}

// Pauses within the budget if that may end in a switch. Otherwise this safepoint counts against the
// scan's pace, and only pauses if the scan is overdue.
inline fn Heap.pause_if_due(edit self) {
  edit pacer = @pacer else return
  outlook = handover.news(@id) else @outlook
  if not outlook.is_worth_a_pause {
    if @options.pause_budget == 0 { return }
    if pacer.pace.count_safepoint(outlook.scanned) == :on_time { return }
  }

  steps = @pause(@options.pause_budget)
  @stats.longest_pause = max(@stats.longest_pause, steps)
}

// Returns the most room that a collection might leave.
fn Heap.most_room(self) -> Int {
  if @editor.is_all_live { return @room() }
  @options.capacity - size_of(@options.root_count + @options.handle_count, 0)
}

fn Heap.force_switch(edit self) {
  @start_collection()
  _ = @pause(no_budget)
  if @is_collecting() { panic("a pause with no budget always switches") }
  @stats.forced_switches += 1
}

// Tries to finish the collection on this thread, and returns the steps that it took.
fn Heap.pause(edit self, budget: Size) -> Size {
  claim result <= budget and (result == budget or not @is_collecting())
  claim @room() >= (old self).room()
  claim Copier.advance.calls.size == 1

  _ = @recall()
  var copier = fetch_copier(edit @copier)
  pause = copier.try_switch(edit @editor.originals, edit @editor.log, budget)
  @copier = copier
  if pause.has_switched {
    @pacer = none
    @editor.note_switch()
    @collect_below = @options.halfway(@room())
    @stats.switches += 1
    @warm_up = WarmUp.of(@editor.originals)
  } else {
    @lend()
  }

  pause.steps
}

// Takes the copier from the heap, or recalls it if it's lent.
fn fetch_copier(edit kept: Box<Copier>?) -> Box<Copier> {
  kept.take() else handover.recall_copier()
}

// Puts the originals and the log back in the editor, and returns how far the copier has got.
fn Heap.recall(edit self) -> Progress {
  handover.check_collector(@id)
  handover.Returned { loan_number, log, progress } = handover.recall()
  @next_loan_number = loan_number
  @editor.log = log

  // This has to follow the recall, or it would copy the whole space.
  originals = @shared.take() else panic("the originals were lent")
  @editor.originals = originals.into_owned()
  progress
}

fn Heap.lend(edit self) {
  require @is_collecting()

  originals = Frozen.of(replace(edit @editor.originals, Space {}))
  @shared = originals
  log = replace(edit @editor.log, WriteLog.empty())
  job = Job {
    loan_number: @next_loan_number,
    originals,
    log,
    batch_size: @options.batch_size,
    pause_budget: @options.pause_budget,
  }

  @outlook = handover.lend(job, @copier.take())
}
