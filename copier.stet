// Builds a compact replica of the reachable originals, a few steps at a time. It only reads the
// originals, so they stay usable until the switch.
//
// This is Cheney's scan, except that finding an object only reserves its place. Its fields are
// copied when the scan gets there, so the work can stop at any word of the largest object. A *step*
// copies one word, or replays one logged write.
import ./space { Space, WordCount, no_link, resident_zeros }
import ./write_log { Entry, WriteLog }

// The object that the scan is in, by offsets in the replica. Adding `to_original` to one of those
// gives the same word's offset in the originals.
data Cursor { to_original: Int = 0, links_end: Size = 0, end: Size = 0 }

internal data Pause { steps: Size, has_switched: Bool }

internal unique type Copier {
  internal log: WriteLog,
  replica: Space,
  // Each original's address in the replica, at half its offset. Addresses only grow, so anything
  // below the replica's base is left from an earlier collection, and this never needs clearing.
  forwarding: List<Int>,
  // The replica's words before this offset match the originals, apart from fields in the log.
  internal readonly scanned: Size = 0,
  cursor: Cursor = Cursor {},
  // A pause found more work than was known, and the copier hasn't caught up since.
  has_hidden_work: Bool = false,
}

internal fn Copier.new(capacity: WordCount) -> Copier {
  Copier {
    log: WriteLog.new(capacity),
    replica: Space { words: resident_zeros(capacity) },
    forwarding: resident_zeros(capacity / 2),
  }
}

// Starts a new replica, from the roots.
internal fn Copier.begin(edit self, originals: Space) {
  @replica.base = originals.base + originals.words.size
  @replica.used = 0
  @scanned = 0
  @cursor = Cursor {}
  _ = @forward(originals, originals.roots().address)
}

internal fn Copier.has_caught_up(self) -> Bool { @log.size() == 0 and @scanned == @replica.used }

// Returns the steps that are known to be left. Taking them may find more objects.
fn Copier.known_work(self) -> Int { @log.size() + @replica.used - @scanned }

// Works until the replica is up to date or the budget is spent, and returns the steps that it took.
internal fn Copier.advance(edit self, originals: Space, budget: Size) -> ignorable Size {
  tested claim result == steps_between(old self, self) and result <= budget

  // The log goes first, so that it only grows if the copier can't keep up with the writers.
  var replayed = 0
  while replayed < budget and @log.pop() is some(entry) {
    @replay(originals, entry)
    replayed += 1
  }

  start = @scanned
  @scan_to(originals, start + budget - replayed)
  if @has_caught_up() { @has_hidden_work = false }
  replayed + @scanned - start
}

fn Copier.replay(edit self, originals: Space, entry: Entry) {
  object = @forwarding[entry.object / 2] - @replica.base
  position = Int(entry.field - entry.object)

  // If the scan gets to this field at all, it will read the new value then.
  if object < 0 or object + position >= @scanned { return }

  word = originals.words[entry.field]
  is_link = position <= originals.header_at(entry.object).link_count()
  @replica.words[object + position] = if is_link { @forward(originals, word) } else { word }
}

fn Copier.scan_to(edit self, originals: Space, limit: Int) {
  while @scanned < min(limit, @replica.used) {
    if @scanned == @cursor.end { @enter_next_object() }

    Cursor { to_original, links_end, end } = @cursor
    stop = min(limit, end)
    for at in @scanned..stop {
      word = originals.words[at + to_original]
      @replica.words[at] = if at < links_end { @forward(originals, word) } else { word }
    }

    @scanned = stop
  }
}

fn Copier.enter_next_object(edit self) {
  header = @replica.header_at(@scanned)
  @cursor = Cursor {
    to_original: @replica.words[@scanned + 1] - @scanned,
    links_end: @scanned + 1 + header.link_count(),
    end: @scanned + header.object_size(),
  }

  @scanned += 1
}

// Returns the replica's version of a link, reserving a place for an object that's new to it.
fn Copier.forward(edit self, originals: Space, address: Int) -> Int {
  if address == no_link { return no_link }

  original = address - originals.base
  edit forwarded = @forwarding[original >> 1]
  if forwarded < @replica.base {
    // Until the scan gets here, the word after the header says where the original is. There's
    // always room, since the spaces are the same size and nothing is reserved twice.
    header = originals.header_at(original)
    @replica.words[@replica.used] = header.word
    @replica.words[@replica.used + 1] = original
    forwarded = @replica.base + @replica.used
    @replica.used += header.object_size()
  }

  forwarded
}

// A long chain looks like one object's work at every link. So after one pause has been wasted, the
// next waits until the copier has caught up.
internal fn Copier.is_worth_a_pause(self, budget: Size) -> Bool {
  not @has_hidden_work and @known_work() <= budget
}

// Finishes the replica and switches to it, if that fits the budget. Otherwise the originals stay,
// and the steps that were taken still count toward a later switch.
internal fn Copier.try_switch(edit self, edit originals: Space, budget: Size) -> Pause {
  tested claim result.steps == steps_between(old self, self) and result.steps <= budget
  tested claim result.has_switched or identical(originals, old originals)
  tested claim if result.has_switched { @log.size() == 0 and @scanned == originals.used }

  steps = @advance(originals, budget)
  has_switched = @has_caught_up()

  // The roots are a space's first object, so swapping the spaces switches them all at once.
  if has_switched { swap(edit originals, edit @replica) } else { @has_hidden_work = true }
  Pause { steps, has_switched }
}

// The words that were copied and the writes that were replayed.
internal spec fn steps_between(before: Copier, after: Copier) -> Int {
  after.scanned - before.scanned + before.log.size() - after.log.size()
}
