// Builds a compact replica of the reachable originals, a few steps at a time. It only reads the
// originals, so they stay usable until the switch.
//
// Finding an object only reserves its place, and adds it to a queue. Its fields are copied when the
// scan of that queue gets there, and the work can stop at any word of the largest object. A *step*
// copies one word, or replays one logged write.
import hint
import ./layout { Layout, Shape }
import ./scan_queue { ScanQueue }
import ./space { Space, WordCount, no_link }
import ./write_log { Entry, WriteLog }

// How many objects ahead of the scan their fields are fetched from memory.
const lookahead = 16

internal data Pause { steps: Size, has_switched: Bool }

internal unique type Copier {
  internal log: WriteLog,
  replica: Space,
  // Each original's address in the replica, by its ordinal. Addresses only grow, so anything below
  // the replica's base is left from an earlier collection, and this never needs clearing.
  forwarding: List<u64>,
  // The objects that have left the queue match the originals, apart from fields in the log. So do
  // the first `words_done` words of the next.
  queue: ScanQueue,
  words_done: Size = 0,
  // The words that have been copied in all.
  internal readonly scanned: Size = 0,
  // A pause found more work than was known, and the copier hasn't caught up since.
  has_hidden_work: Bool = false,
}

internal fn Copier.new(capacity: WordCount) -> Copier {
  replica = Space.without_roots(capacity)
  Copier {
    log: WriteLog.new(capacity, replica.cells.size + replica.numbers.size),
    forwarding: List.filled(replica.ordinal_limit(), 0),
    queue: ScanQueue.new(capacity),
    replica,
  }
}

// Starts a new replica, from the roots.
internal fn Copier.begin(edit self, originals: Space) {
  @replica.base = originals.base + u64(originals.cells.size)
  roots = @replica.restart(originals.root_count())
  @forwarding[roots.ordinal] = @replica.base + roots.offset

  // A link to nowhere has ordinal 0, so this saves testing for one.
  @forwarding[0] = @replica.base + no_link
  @queue.push(originals.roots_offset, roots, @replica.pages)
  @scanned = 0
}

internal fn Copier.has_caught_up(self) -> Bool { @log.size() == 0 and @scanned == @replica.used }

// Returns the steps that are known to be left. Taking them may find more objects.
fn Copier.known_work(self) -> Int { @log.size() + @replica.used - @scanned }

// Works until the replica is up to date or the budget is spent, and returns the steps that it took.
internal fn Copier.advance(edit self, originals: Space, budget: Size) -> ignorable Size {
  tested claim result == steps_between(old self, self) and result <= budget

  // The log goes first, so that it only grows if the copier can't keep up with the writers.
  var replayed = 0
  while replayed < budget and @log.pop() is some(entry) {
    @replay(originals, entry)
    replayed += 1
  }

  start = @scanned
  @scan(originals, budget - replayed)
  if @has_caught_up() { @has_hidden_work = false }
  replayed + @scanned - start
}

fn Copier.replay(edit self, originals: Space, entry: Entry) {
  from = originals.layout_at(entry.object)
  address = @forwarding[from.ordinal]

  // If this object is found at all, the scan will read the new value then.
  if address < @replica.base { return }

  to = @replica.layout_at(u32(address - @replica.base))
  number = entry.field - originals.cells.size
  if number < 0 {
    cell = entry.field - from.offset + to.offset
    @replica.cells[cell] = originals.cells[entry.field]
    @forward_cells(originals, cell, cell + 1)
  } else {
    @replica.numbers[number - from.numbers_start + to.numbers_start] = originals.numbers[number]
  }
}

simd fn Copier.scan(edit self, originals: Space, budget: Size) {
  var left: Size = budget
  while left > 0 and @queue.first_run() is some(run) {
    to = @replica.layout_at(run.offset)
    count = min(run.count, left / to.shape.size())
    if @words_done == 0 and count > 0 {
      @copy_whole(originals, to, u32(count))
      left -= count * to.shape.size()
    } else {
      left -= @copy_part(originals, to, left)
    }
  }

  @scanned += budget - left
}

// Copies the first objects of the next run, which starts at `to`.
inline fn Copier.copy_whole(edit self, originals: Space, to: Layout, count: u32) {
  Shape { link_count, number_count, .. } = to.shape
  edit links = @replica.cells[to.offset..]
  edit numbers = @replica.numbers[to.numbers_start..]
  waiting = @queue.waiting()
  for index, offset in waiting[..count] {
    if waiting.get(index + lookahead) is some(later) { originals.prefetch(later) }

    start = originals.layout_at(offset).numbers_start
    copy_few(edit links.chunk(index, link_count), originals.cells[offset..][..link_count])
    copy_few(edit numbers.chunk(index, number_count), originals.numbers[start..][..number_count])
  }

  @queue.remove(count, to.shape)
  @forward_cells(originals, to.offset, to.offset + Int(count) * link_count)
}

// Two moves of a fixed size are quicker than a call. The compiler already does that for fewer.
inline fn copy_few<T: Plain>(edit to: [T], from: [T]) {
  require to.size == from.size

  if 4 <= from.size <= 8 {
    to[..4].copy_from(from[..4])
    to[from.size - 4..][..4].copy_from(from[from.size - 4..][..4])
  } else {
    to.copy_from(from)
  }
}

// Copies as much of the next object as fits the budget, and returns the steps that it took.
inline fn Copier.copy_part(edit self, originals: Space, to: Layout, budget: Size) -> Size {
  from = originals.layout_at(@queue.waiting()[0])
  (link_count, number_count) = (Int(to.shape.link_count), Int(to.shape.number_count))
  steps = min(to.shape.size() - @words_done, budget)

  // These count fields, which come after the object's own word.
  (start, end) = (@words_done - 1, @words_done + steps - 1)
  (first_link, links_end) = (start.clamp(0, link_count), min(end, link_count))
  links = originals.cells[from.offset..][first_link..links_end]
  @replica.cells[to.offset..][first_link..links_end].copy_from(links)
  @forward_cells(originals, to.offset + first_link, to.offset + links_end)

  first_number = max(start - link_count, 0)
  numbers_end = (end - link_count).clamp(0, number_count)
  numbers = originals.numbers[from.numbers_start..][first_number..numbers_end]
  @replica.numbers[to.numbers_start..][first_number..numbers_end].copy_from(numbers)

  @words_done += steps
  if @words_done == to.shape.size() {
    @queue.remove(1, to.shape)
    @words_done = 0
  }

  steps
}

// Makes these links of the replica, which lead to originals, lead to their replicas.
simd fn Copier.forward_cells(edit self, originals: Space, start: Size, end: Size) {
  hint.no_inline()
  var at = start
  while at < end {
    at += forward_known(edit @replica.cells[at..end], originals, @forwarding, @replica.base)
    if at == end { break }
    @replica.cells[at] = @reserve(originals, @replica.cells[at])
    at += 1
  }
}

inline fn forward_known(edit links: [u32], originals: Space, forwarding: [u64], base: u64) -> Size {
  for index, edit link in links {
    link = u32.of(forwarding[originals.layout_at(link).ordinal] -% base) else return index
  }

  links.size
}

// There's always room, since the spaces are the same size and nothing is reserved twice.
inline fn Copier.reserve(edit self, originals: Space, original: u32) -> u32 {
  Layout { shape, ordinal, .. } = originals.layout_at(original)
  place = @replica.place(shape)
  @forwarding[ordinal] = @replica.base + place.offset
  @queue.push(original, place, @replica.pages)
  place.offset
}

// A long chain looks like one object's work at every link. So after one pause has been wasted, the
// next waits until the copier has caught up.
internal fn Copier.is_worth_a_pause(self, budget: Size) -> Bool {
  not @has_hidden_work and @known_work() <= budget
}

// Finishes the replica and switches to it, if that fits the budget. Otherwise the originals stay,
// and the steps that were taken still count toward a later switch.
internal fn Copier.try_switch(edit self, edit originals: Space, budget: Size) -> Pause {
  tested claim result.steps == steps_between(old self, self) and result.steps <= budget
  tested claim result.has_switched or identical(originals, old originals)
  tested claim if result.has_switched { @log.size() == 0 and @scanned == originals.used }

  steps = @advance(originals, budget)
  has_switched = @has_caught_up()

  // The roots are a space's first object, so swapping the spaces switches them all at once.
  if has_switched { swap(edit originals, edit @replica) } else { @has_hidden_work = true }
  Pause { steps, has_switched }
}

// The words that were copied and the writes that were replayed.
internal spec fn steps_between(before: Copier, after: Copier) -> Int {
  after.scanned - before.scanned + before.log.size() - after.log.size()
}
