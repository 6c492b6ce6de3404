// Builds a compact replica of the reachable originals, a few steps at a time. It only reads the
// originals, so they stay usable until the switch.
//
// Finding an object only reserves its place, and adds it to a queue. Its fields are copied when the
// scan of that queue gets there, and the work can stop at any word of the largest object. A *step*
// copies one word, or replays one logged write.
import hint
import ./space { Layout, Space, WordCount, no_link }
import ./write_log { Entry, WriteLog }

// An object's offsets in the two spaces.
data Found { original: u32, replica: u32 }

// How many objects ahead of the scan their fields are fetched from memory.
const lookahead = 16

internal data Pause { steps: Size, has_switched: Bool }

internal unique type Copier {
  internal log: WriteLog,
  replica: Space,
  // Each original's address in the replica, by its ordinal. Addresses only grow, so anything below
  // the replica's base is left from an earlier collection, and this never needs clearing.
  forwarding: List<u64>,
  found: List<Found>,
  // The objects before this one in `found` match the originals, apart from fields in the log. So do
  // its own first `words_done` words.
  next: Size = 0,
  words_done: Size = 0,
  // The words that have been copied in all.
  internal readonly scanned: Size = 0,
  // A pause found more work than was known, and the copier hasn't caught up since.
  has_hidden_work: Bool = false,
}

internal fn Copier.new(capacity: WordCount) -> Copier {
  replica = Space.without_roots(capacity)
  var found = List<Found>()
  found.reserve(capacity / 2)
  Copier {
    log: WriteLog.new(capacity, replica.cells.size + replica.numbers.size),
    forwarding: List.filled(replica.ordinal_limit(), 0),
    found,
    replica,
  }
}

// Starts a new replica, from the roots.
internal fn Copier.begin(edit self, originals: Space) {
  @replica.base = originals.base + u64(originals.cells.size)
  roots = @replica.restart(originals.root_count())
  @forwarding[roots.ordinal] = @replica.base + roots.offset

  // A link to nowhere has ordinal 0, so this saves testing for one.
  @forwarding[0] = @replica.base + no_link
  @found.clear()
  @found.push(Found { original: originals.roots_offset, replica: roots.offset })
  @next = 0
  @words_done = 0
  @scanned = 0
}

internal fn Copier.has_caught_up(self) -> Bool { @log.size() == 0 and @scanned == @replica.used }

// Returns the steps that are known to be left. Taking them may find more objects.
fn Copier.known_work(self) -> Int { @log.size() + @replica.used - @scanned }

// Works until the replica is up to date or the budget is spent, and returns the steps that it took.
internal fn Copier.advance(edit self, originals: Space, budget: Size) -> ignorable Size {
  tested claim result == steps_between(old self, self) and result <= budget

  // The log goes first, so that it only grows if the copier can't keep up with the writers.
  var replayed = 0
  while replayed < budget and @log.pop() is some(entry) {
    @replay(originals, entry)
    replayed += 1
  }

  start = @scanned
  @scan(originals, budget - replayed)
  if @has_caught_up() { @has_hidden_work = false }
  replayed + @scanned - start
}

fn Copier.replay(edit self, originals: Space, entry: Entry) {
  from = originals.layout_at(entry.object)
  address = @forwarding[from.ordinal]

  // If this object is found at all, the scan will read the new value then.
  if address < @replica.base { return }

  to = @replica.layout_at(u32(address - @replica.base))
  number = entry.field - originals.cells.size
  if number < 0 {
    link = @forward(originals, originals.cells[entry.field])
    @replica.cells[entry.field - from.offset + to.offset] = link
  } else {
    @replica.numbers[number - from.numbers_start + to.numbers_start] = originals.numbers[number]
  }
}

fn Copier.scan(edit self, originals: Space, budget: Size) {
  var left: Size = budget
  while left > 0 and @found.get(@next) is some(object) {
    from = originals.layout_at(object.original)
    to = @replica.layout_at(object.replica)
    if @found.get(@next + lookahead) is some(later) { originals.prefetch(later.original) }

    size = from.shape.size()
    if @words_done == 0 and size <= left {
      @copy_links(originals, from, to, 0, from.shape.link_count)
      @copy_numbers(originals, from, to, 0, from.shape.number_count)
      @next += 1
      left -= size
    } else {
      left -= @copy_part(originals, from, to, left)
    }
  }

  @scanned += budget - left
}

// Copies as much of the next object as fits the budget, and returns the steps that it took.
inline fn Copier.copy_part(
  edit self,
  originals: Space,
  from: Layout,
  to: Layout,
  budget: Size,
) -> Size {
  (link_count, number_count) = (Int(from.shape.link_count), Int(from.shape.number_count))
  steps = min(from.shape.size() - @words_done, budget)

  // These count fields, which come after the object's own word.
  (start, end) = (@words_done - 1, @words_done + steps - 1)
  @copy_links(originals, from, to, start.clamp(0, link_count), min(end, link_count))
  @copy_numbers(
    originals,
    from,
    to,
    (start - link_count).clamp(0, number_count),
    (end - link_count).clamp(0, number_count),
  )

  @words_done += steps
  if @words_done == from.shape.size() { (@next, @words_done) = (@next + 1, 0) }
  steps
}

inline fn Copier.copy_links(
  edit self,
  originals: Space,
  from: Layout,
  to: Layout,
  start: Size,
  end: Size,
) {
  for index, link in originals.cells[from.offset + start..from.offset + end] {
    @replica.cells[to.offset + start + index] = @forward(originals, link)
  }
}

inline fn Copier.copy_numbers(
  edit self,
  originals: Space,
  from: Layout,
  to: Layout,
  start: Size,
  end: Size,
) {
  numbers = originals.numbers[from.numbers_start + start..from.numbers_start + end]
  @replica.numbers[to.numbers_start + start..to.numbers_start + end].copy_from(numbers)
}

// Returns the replica's version of a link, reserving a place for an object that's new to it.
inline fn Copier.forward(edit self, originals: Space, link: u32) -> u32 {
  offset = @forwarding[originals.layout_at(link).ordinal] -% @replica.base
  u32.of(offset) else @reserve(originals, link)
}

// There's always room, since the spaces are the same size and nothing is reserved twice.
fn Copier.reserve(edit self, originals: Space, original: u32) -> u32 {
  hint.no_inline()
  Layout { shape, ordinal, .. } = originals.layout_at(original)
  offset = @replica.place(shape).offset
  @forwarding[ordinal] = @replica.base + offset
  @found.push(Found { original, replica: offset })
  offset
}

// A long chain looks like one object's work at every link. So after one pause has been wasted, the
// next waits until the copier has caught up.
internal fn Copier.is_worth_a_pause(self, budget: Size) -> Bool {
  not @has_hidden_work and @known_work() <= budget
}

// Finishes the replica and switches to it, if that fits the budget. Otherwise the originals stay,
// and the steps that were taken still count toward a later switch.
internal fn Copier.try_switch(edit self, edit originals: Space, budget: Size) -> Pause {
  tested claim result.steps == steps_between(old self, self) and result.steps <= budget
  tested claim result.has_switched or identical(originals, old originals)
  tested claim if result.has_switched { @log.size() == 0 and @scanned == originals.used }

  steps = @advance(originals, budget)
  has_switched = @has_caught_up()

  // The roots are a space's first object, so swapping the spaces switches them all at once.
  if has_switched { swap(edit originals, edit @replica) } else { @has_hidden_work = true }
  Pause { steps, has_switched }
}

// The words that were copied and the writes that were replayed.
internal spec fn steps_between(before: Copier, after: Copier) -> Int {
  after.scanned - before.scanned + before.log.size() - after.log.size()
}
