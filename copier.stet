// Builds a compact replica of the reachable originals, a few steps at a time. It only reads the
// originals, so they stay usable until the switch.
//
// Finding an object only gives it a place, and adds it to a queue. Its fields are copied when the
// scan of that queue gets there, and the work can stop at any word of the largest object. A *step*
// copies one word, or replays one logged write.
//
// Most of the time goes into looking up where links lead in the replica, which doesn't need the
// originals' fields. So a step only takes the field's value, and leaves the rest as a *loose end*
// that can be tied up while the program writes.
//
// The step that copies or replays an anchor also copies its weak link, which leads nowhere in the
// replica until that object is found. Finding it mends the link, so a switch has nothing to clear.
// Until then the anchor is in the replica's set of cleared ones, so that's ready at the switch too.
//
// A proof can't follow the copier from one thread to the other, so the claims here say what a call
// does if the copier is in order. proved.stet shows that it always is.
import ./forwarding { Forwarding }
import ./layout { Layout, PageTable }
import ./scan_queue { Run, ScanQueue, is_pushed, is_removed }
import ./space {
  Placed, Ref, Space, WordCount, adds_words, are_weak_links_of, has_weak_link, sets_held,
  sets_weak_link, ordinals_are_apart, field_has_one_owner, field_is_in_place, is_part_of, is_target,
  link_is_target, no_link, no_words, object_is_in_place, objects_are_apart, part_has_fewer_words,
  roots_are_in_place, stores_keep_valid, words_in,
}
import ./weak_links { WeakLinks }
import ./write_log { Entry, Snapshot, WriteLog, is_logged, is_writable }

// work.stet has the invariant that the claims below keep, so read that first.
part proofs/copying
part proofs/garbage
part proofs/pairs
part proofs/runs
part proofs/switching
part proofs/tying
part proofs/weak_links
part proofs/work

// How many runs ahead of the scan their fields are fetched from memory.
const lookahead = 16

// Loose ends are tied up after this many steps at most, while they're still in the cache.
const round_size = 256

// Some of the replica's cells.
type Span { start: Size, end: Size }
  claim @start <= @end

// A logged field, and the link or number that it held when it was replayed.
data Write { entry: Entry, value: Int }

internal data Pause { steps: Size, has_switched: Bool }

// How far a copier has got, apart from the log.
internal data Progress {
  // These count the words of the objects that have been found.
  scanned: Size = 0,
  unscanned: Int = 0,
  has_loose_ends: Bool = false,
  // A pause ran out of budget, and the copier hasn't caught up since.
  pause_ran_out: Bool = false,
}

internal fn Progress.has_caught_up(self, log: WriteLog) -> Bool {
  log.size() == 0 and @unscanned == 0 and not @has_loose_ends
}

// Whether a pause is likely to switch. A long chain looks like one object's work at every link, so
// once a pause has run out of budget, this is false until the copier has caught up. A safepoint may
// still pause before then, if the scan is overdue.
internal fn Progress.is_worth_a_pause(self, log: WriteLog, budget: Size) -> Bool {
  not @pause_ran_out and log.size() + @unscanned <= budget
}

internal unique type Copier {
  internal replica: Space,
  forwarding: Forwarding,
  // The objects that have left the queue match the originals, apart from fields in the log. So do
  // the first `words_done` words of the next.
  queue: ScanQueue,
  words_done: Size = 0,
  // The words that have been copied in all.
  internal readonly scanned: Size = 0,
  pause_ran_out: Bool = false,
  // These are the loose ends. The spans' links still lead to originals.
  unforwarded: List<Span> = [],
  unapplied: List<Write> = [],
  // A copy of the first of the originals' pages, to use while the program has those.
  known_pages: PageTable,
  // The originals' weak links as they were copied, for the same purpose.
  known_weak: WeakLinks,
  // While there's anything to scan, the log waits until it's this long.
  replay_at: Size,
  // The originals and the log as the copier last saw them, and where each object found is going.
  internal readonly seen: ProofOnly<Snapshot> =
    proof_only(Snapshot { originals: Space {}, entries: [] }),
  internal readonly pairs: ProofOnly<Pairs> = proof_only(Pairs {}),
  // Whether it has seen them change since it began.
  internal readonly is_disturbed: ProofOnly<Bool> = proof_only(false),
}

internal fn Copier.new(capacity: WordCount, anchor_count: WordCount, replay_at: Size) -> Copier {
  replica = Space.without_roots(capacity, anchor_count)
  Copier {
    forwarding: Forwarding.new(replica.ordinal_limit()),
    queue: ScanQueue.new(capacity),
    known_pages: PageTable.new(replica.pages.bits, replica.cells.size),
    known_weak: WeakLinks.new(anchor_count, replica.ordinal_limit()),
    replica,
    replay_at,
  }
}

// Starts a new replica, from the roots.
internal fn Copier.begin(edit self, originals: Space) {
  spec is_ready = (old self).is_ready_for(originals) and originals.is_whole()
  claim if is_ready {
    @is_in_order() and identical(@seen, Snapshot { originals, entries: [] }) and not @is_disturbed
  }

  proof if is_ready { roots_are_in_place(originals) }
  @replica.base = originals.base + u64(originals.cells.size)
  roots = @replica.restart(originals.root_link_count())
  @forwarding.restart()
  @forwarding.set(roots.ordinal, roots.offset)
  @queue.push(originals.layout_at(originals.roots_offset), roots.offset, @replica.pages)
  @known_pages.restart()
  @scanned = 0
  @seen = proof_only(Snapshot { originals, entries: [] })
  @pairs = proof_only(Pairs {}.with_pair(originals, originals.roots_offset, roots.offset))
  @is_disturbed = proof_only(false)
  proof if is_ready {
    roots_are_reachable(originals, roots.offset)
    roots_are_in_place(@replica)
    roots_alone_are_sound(@work(), roots)
  }
}

internal fn Copier.progress(self) -> Progress {
  Progress {
    scanned: @scanned,
    unscanned: @replica.used - @scanned,
    has_loose_ends: not @unforwarded.is_empty() or not @unapplied.is_empty(),
    pause_ran_out: @pause_ran_out,
  }
}

// Each link that's left to forward counts as one, and so does each write that's left to store.
internal spec fn Copier.loose_end_count(self) -> Int {
  @unforwarded.sum(span => max(span.end - span.start, 0)) + @unapplied.size
}

// Works until the replica is up to date or the budget is spent, and returns the steps that it took.
// It only leaves loose ends if there are more steps to take.
internal fn Copier.advance(
  edit self,
  originals: Space,
  edit log: WriteLog,
  budget: Size,
) -> ignorable Size {
  claim result == @scanned - old @scanned + old log.size() - log.size() and result <= budget
  claim result == budget or @progress().has_caught_up(log)
  claim if (old self).progress().has_caught_up(old log) { @progress().has_caught_up(log) }
  claim if @progress().has_caught_up(log) { @progress().is_worth_a_pause(log, 0) }

  // This is the work that isn't counted in steps. README.md gives the limit on loose ends.
  claim @loose_end_count() <= min(result, 256)
  claim @known_pages.page_count() - (old @known_pages).page_count() <= budget
  claim before Copier.tie_up(copier, _) {
    copier.loose_end_count() <= max((old self).loose_end_count(), 256)
  }

  spec now = Snapshot { originals, entries: old log.entries }
  spec can_go_on = (old self).can_go_on(now)
  claim if can_go_on {
    @is_in_order() and identical(@seen, Snapshot { originals, entries: log.entries })
  }

  claim @is_disturbed == (old @is_disturbed or not identical(old @seen, now))

  @is_disturbed = proof_only(@is_disturbed or not identical(@seen, now))
  @seen = proof_only(now)
  proof if can_go_on {
    writers_keep_sound((old self).work(), @seen)
    writers_keep_weak_links((old self).weak_work(), old @seen, @scanned, @seen)
  }

  @known_pages.catch_up(originals.pages, budget)
  @tie_up(originals)
  var steps = 0
  while steps < budget and not @progress().has_caught_up(log) {
    invariant @loose_end_count() <= if steps < budget { 0 } else { min(steps, 256) }
    invariant if can_go_on { @is_on_track(originals) and @seen.entries == log.entries }

    // Replayed writes are stored last first, which is only right if none is left from an earlier
    // round.
    invariant steps >= budget or @unapplied.is_empty()

    steps += @take_steps(originals, edit log, min(budget - steps, round_size))
    seems_done = log.size() == 0 and @scanned == @replica.used
    if steps < budget or seems_done { @tie_up(originals) }
  }

  if @progress().has_caught_up(log) { @pause_ran_out = false }
  steps
}

inline fn Copier.take_steps(edit self, originals: Space, edit log: WriteLog, budget: Size) -> Size {
  claim result <= budget and @loose_end_count() <= (old self).loose_end_count() + result
  spec is_on_track = (old self).is_on_track(originals)
    and old @seen.entries == old log.entries
    and (old @unapplied).is_empty()
  claim if is_on_track { @is_on_track(originals) and @seen.entries == log.entries }

  // A long log goes first, so that it only grows if the copier can't keep up with the writers.
  var replayed = 0
  if log.size() >= @replay_at or @scanned == @replica.used {
    while replayed < budget and log.pop() is some(entry) {
      invariant if is_on_track { @is_copying_from(originals) and @seen.entries == log.entries }
      invariant every field: Int {
        if is_logged(old log.entries, field) {
          is_logged(log.entries, field) or has_write(@unapplied, field)
        }
      }

      invariant if is_on_track {
        every write in @unapplied { not is_logged(log.entries, write.entry.field) }
      }

      spec work = @work()
      write = Write { entry, value: originals.field(entry.field) }
      @unapplied.push(write)
      replayed += 1
      @seen = proof_only(Snapshot { originals, entries: log.entries })
      proof if is_on_track { replay_keeps_sound(work, write, log.entries) }
    }
  }

  start = @scanned
  @scan(originals, budget - replayed)
  proof if is_on_track {
    unfold (old self).weak_work().is_right(old log.entries, start)
  }

  if originals.anchor_count() > 0 { @copy_weak_links(originals, start) }
  replayed + @scanned - start
}

// Copies the weak links of the anchors that have just been replayed, or scanned since `start`.
fn Copier.copy_weak_links(edit self, originals: Space, start: Size) {
  spec is_on_track = (old self).is_copying_from(originals) and (old self).weak_work().is_sized()
  claim if is_on_track {
    @is_copying_from(originals) and (old self).weak_work().is_kept_in(@weak_work())
  }

  claim if is_on_track {
    every anchor: u32 {
      is_due = has_write(@unapplied, originals.anchor_cell(anchor))
        or originals.anchors_within(start) <= anchor < originals.anchors_within(@scanned)
      if is_due and anchor < originals.anchor_count() { @weak_work().has_copied(anchor) }
    }
  }

  for index in 0..@unapplied.size {
    invariant if is_on_track {
      @is_copying_from(originals) and (old self).weak_work().is_kept_in(@weak_work())
    }

    invariant if is_on_track {
      every anchor: u32 {
        if has_write(@unapplied[..index], originals.anchor_cell(anchor))
            and anchor < originals.anchor_count() {
          @weak_work().has_copied(anchor)
        }
      }
    }

    anchor = originals.anchor_at(@unapplied[index].entry.field) else continue
    @copy_weak_link(originals, anchor)
  }

  spec replayed = @weak_work()
  for anchor in originals.anchors_within(start)..originals.anchors_within(@scanned) {
    invariant if is_on_track {
      @is_copying_from(originals) and replayed.is_kept_in(@weak_work()) and every done: u32 {
        if originals.anchors_within(start) <= done < anchor { @weak_work().has_copied(done) }
      }
    }

    @copy_weak_link(originals, u32(anchor))
  }
}

fn Copier.copy_weak_link(edit self, originals: Space, anchor: u32) {
  spec is_on_track = (old self).is_copying_from(originals) and (old self).weak_work().is_sized()
  claim if is_on_track {
    @is_copying_from(originals)
      and (old self).weak_work().is_kept_in(@weak_work())
      and @weak_work().has_copied(anchor)
  }

  link = originals.weak.targets[anchor]
  target = originals.layout_at(link)
  proof if is_on_track {
    weak_link_is_looked_up(@work(), anchor)
    ordinals_are_apart(originals, link)
  }

  @known_weak.set(anchor, target)
  twin = @forwarding.get(target.ordinal) else no_link
  @replica.set_weak_link(anchor, twin, is_held: originals.weak.is_held(anchor))
  proof if is_on_track {
    forwarding_keeps_sound((old self).work(), 0, 0, @work())
    copying_keeps_weak_links((old self).work(), old @known_weak, anchor, @weak_work())
  }
}

simd fn Copier.scan(edit self, originals: Space, budget: Size) {
  claim 0 <= @scanned - old @scanned <= budget
  claim @loose_end_count() - (old self).loose_end_count() <= @scanned - old @scanned
  spec is_on_track = (old self).is_copying_from(originals)
  claim if is_on_track { @is_copying_from(originals) }
  claim identical(@weak_work(), (old self).weak_work())

  var left: Size = budget
  while left > 0 and @queue.waiting().first() is some(run) {
    invariant @loose_end_count() <= (old self).loose_end_count() + budget - left
    invariant if is_on_track {
      @work().is_sound() and @work().position() == @scanned + budget - left
    }

    spec work = @work()
    proof if is_on_track { first_run_is_right(work) }
    if @queue.waiting().get(lookahead) is some(later) {
      originals.cells.prefetch(later.original)
      originals.numbers.prefetch(later.original_numbers)
    }

    to = @replica.layout_at(run.replica)
    size = to.shape.size()
    if @words_done > 0 or size > left {
      left -= @copy_part(originals, run, to, left)
    } else {
      count = if run.count * size <= left { run.count } else { u32(left / size) }
      @copy_links(originals, run.original, to.offset, Int(count) * to.shape.link_count)
      @copy_numbers(
        originals,
        run.original_numbers,
        to.numbers_start,
        Int(count) * to.shape.number_count,
      )
      @queue.remove(count, to.shape)
      left -= count * size
      proof if is_on_track { copying_objects_keeps_sound(work, run, to, count, @work()) }
    }
  }

  @scanned += budget - left
}

inline fn Copier.copy_links(edit self, originals: Space, from: Int, to: Int, count: Int) {
  claim @loose_end_count() <= (old self).loose_end_count() + count
  spec links = Stretch { from, to, count }
  claim is_copied_into(links, originals, old @replica, @replica)
  claim is_added_to(links, old @unforwarded, @unforwarded)
  claim count == 0 or to + count <= @replica.cells.size

  if count == 0 { return }

  copy_few(edit @replica.cells[to..to + count], originals.cells[from..from + count])
  if edit @unforwarded.last() is some(span) and span.end == to {
    span.end += count
  } else {
    @unforwarded.push(Span { start: to, end: to + count })
  }
}

inline fn Copier.copy_numbers(edit self, originals: Space, from: Int, to: Int, count: Int) {
  spec numbers = Stretch {
    from: originals.cells.size + from,
    to: old @replica.cells.size + to,
    count,
  }

  claim is_copied_into(numbers, originals, old @replica, @replica) and to >= 0

  copy_few(edit @replica.numbers[to..to + count], originals.numbers[from..from + count])
}

// Two moves of a fixed size are quicker than a call. The compiler already does that for fewer.
inline fn copy_few<T: Plain>(edit to: [T], from: [T]) {
  require to.size == from.size
  claim identical(to, from)

  if 4 <= from.size <= 8 {
    to[..4].copy_from(from[..4])
    to[from.size - 4..][..4].copy_from(from[from.size - 4..][..4])
  } else {
    to.copy_from(from)
  }
}

// Copies as much of the next object as fits the budget, and returns the steps that it took.
inline fn Copier.copy_part(
  edit self,
  originals: Space,
  run: Run,
  to: Layout,
  budget: Size,
) -> Size {
  spec work = (old self).work()
  spec is_on_track =
    work.is_at(run, to) and identical(originals, work.twins.originals) and budget > 0
  claim if is_on_track {
    @work().is_sound() and @work().position() == work.position() + result
  }

  (link_count, number_count) = (Int(to.shape.link_count), Int(to.shape.number_count))
  steps = min(to.shape.size() - @words_done, budget)

  // These count fields, which come after the object's own word.
  (start, end) = (@words_done - 1, @words_done + steps - 1)
  link = start.clamp(0, link_count)
  @copy_links(originals, run.original + link, to.offset + link, min(end, link_count) - link)

  number = max(start - link_count, 0)
  count = (end - link_count).clamp(0, number_count) - number
  @copy_numbers(originals, run.original_numbers + number, to.numbers_start + number, count)

  @words_done += steps
  if @words_done == to.shape.size() {
    @queue.remove(1, to.shape)
    @words_done = 0
  }

  proof if is_on_track { copying_part_keeps_sound(work, run, to, steps, @work()) }

  steps
}

simd fn Copier.tie_up(edit self, originals: Space) {
  claim @unforwarded.is_empty() and @unapplied.is_empty()
  claim (old self).progress().has_loose_ends or @replica.used == old @replica.used
  claim if (old self).is_on_track(originals) { @is_on_track(originals) }

  proof if @is_on_track(originals) {
    prove every link: u32 {
      if is_target(originals.objects, link) and layout_in(originals, link) is some(layout) {
        is_layout_of(originals, link, layout)
      }
    } by {
      space_reads_layouts(originals, link)
    }
  }

  @tie_up_by(offset => layout_in(originals, offset))
}

// This is never none. But a proof can only speak of a call that may panic if its result is
// optional.
inline fn layout_in(originals: Space, offset: u32) -> Layout? { originals.layout_at(offset) }

// Ties up loose ends without the originals. It stops at one that needs them, which is one about a
// large object or a very new page.
internal simd fn Copier.tie_up_alone(edit self) {
  claim @loose_end_count() <= (old self).loose_end_count()
  claim if (old self).is_in_order() { @is_in_order() }

  proof if @is_in_order() {
    prove every link: u32 {
      if is_target(@seen.originals.objects, link) and @known_pages.covers(link) {
        is_layout_of(@seen.originals, link, @known_pages.layout_at(link))
      }
    } by {
      pages_read_layouts(@seen.originals, @known_pages, link)
    }
  }

  pages = replace(edit @known_pages, PageTable.empty())
  @tie_up_by(offset => if pages.covers(offset) { pages.layout_at(offset) } else { none })
  @known_pages = pages
}

inline fn Copier.tie_up_by(edit self, layout_at: pure fn(u32) -> Layout?) {
  spec originals = old @seen.originals
  spec is_on_track = (old self).is_on_track(originals) and reads_layouts(originals, layout_at)
  claim if is_on_track { @is_on_track(originals) }

  // The spans go first, or a write into one would be forwarded twice.
  while @unforwarded.pop() is some(span) {
    invariant if is_on_track { @is_on_track(originals) }

    var cell = span.start
    while cell < span.end {
      invariant cell <= span.end
      invariant if is_on_track {
        @work().holding(cell, span.end).is_sound()
          and @work().position() == @scanned
          and @has_no_garbage()
          and @has_right_weak_links()
      }

      spec work = @work().holding(cell, span.end)
      proof if is_on_track { span_is_in_use(work, cell) }
      target = layout_at(@replica.cells[cell]) else {
        @unforwarded.push(Span { ..span, start: cell })
        return
      }

      proof if is_on_track { link_is_looked_up(work, @replica.cells[cell], target) }
      if @forwarding.get(target.ordinal) is none {
        link = @place_twin(target)
        spec placed = @work().holding(cell, span.end)
        proof if is_on_track {
          placed_twin_keeps_sound(work, target.offset, link, placed)
          if not @is_disturbed { found_object_is_reachable(work, cell, target.offset, link) }
        }

        @replica.cells[cell] = link
        cell += 1
        proof if is_on_track {
          forwarding_keeps_sound(placed, cell - 1, cell, @work().holding(cell, span.end))
        }
      } else {
        spec start = cell
        cell += forward_found(edit @replica.cells[cell..span.end], @forwarding, layout_at)
        proof if is_on_track {
          found_links_keep_sound(
            work,
            start,
            cell,
            span.end,
            @work().holding(cell, span.end),
            layout_at,
          )
        }
      }
    }

    proof if is_on_track {
      forwarding_keeps_sound(@work().holding(cell, span.end), 0, 0, @work())
    }
  }

  while @unapplied.last() is some(Write { entry, value }) {
    invariant if is_on_track { @is_on_track(originals) }

    spec var work = @work()
    proof if is_on_track { last_write_is_current(work) }
    from = layout_at(entry.object) else return
    proof if is_on_track { link_is_looked_up(work, entry.object, from) }

    // If this object is only found later, the scan will read the new value then.
    if @forwarding.get(from.ordinal) is some(offset) {
      proof if is_on_track { twin_is_in_place(work, entry.object) }
      number = entry.field - @replica.cells.size
      if number < 0 {
        target = layout_at(u32(value)) else return
        proof if is_on_track { link_is_looked_up(work, u32(value), target) }
        link = @forwarding.get(target.ordinal) else @place_twin(target)
        proof if is_on_track and work.forwarding.lookup(target.ordinal) is none {
          placed_twin_keeps_sound(work, target.offset, link, @work())
        }

        spec work = @work()
        @replica.cells[entry.field - from.offset + offset] = link
      } else {
        to = @replica.layout_at(offset)
        @replica.numbers[number - from.numbers_start + to.numbers_start] = value
      }
    }

    @unapplied.pop()
    proof if is_on_track { storing_keeps_sound(work, Write { entry, value }, @work()) }
  }
}

// Forwards the first links, for as long as they lead to objects that have been found, and returns
// how many it did. Most links do, and without the other case this loop fits in registers.
inline fn forward_found(
  edit links: [u32],
  forwarding: Forwarding,
  layout_at: pure fn(u32) -> Layout?,
) -> Size {
  claim are_forwarded(old links, links, result, forwarding, layout_at)

  for index, edit link in links {
    target = layout_at(link) else return index
    link = forwarding.get(target.ordinal) else return index
  }

  links.size
}

// Gives an object that's just been found a place in the replica, and returns its offset. There's
// always room, since the spaces are the same size and nothing is placed twice.
inline fn Copier.place_twin(edit self, original: Layout) -> u32 {
  spec work = (old self).work()
  claim if work.twins.lack(original) { work.places_twin_at(original.offset, result, @work()) }
  claim if work.twins.lack(original) and (old self).has_right_weak_links() {
    @has_right_weak_links()
  }

  place = @replica.place(original.shape)
  @forwarding.set(original.ordinal, place.offset)
  @queue.push(original, place.offset, @replica.pages)
  if @known_weak.anchor_of(original) is some(anchor) {
    @replica.set_weak_link(anchor, place.offset, is_held: true)
  }

  @pairs = proof_only(@pairs.with_pair(@seen.originals, original.offset, place.offset))
  proof if work.twins.lack(original) {
    replica_has_room(work.twins, original.offset)
    object_is_in_place(@replica, place.offset)
    unfold @replica.plan().is_valid()
    if (old self).has_right_weak_links() {
      finding_keeps_weak_links(work.twins, @known_weak, original, place, @work().twins)
    }
  }

  place.offset
}

// Finishes the replica and switches to it, if that fits the budget. Otherwise the originals stay,
// and the steps that were taken still count toward a later switch.
internal fn Copier.try_switch(
  edit self,
  edit originals: Space,
  edit log: WriteLog,
  budget: Size,
) -> Pause {
  claim result.steps == @scanned - old @scanned + old log.size() - log.size()
    and result.steps <= budget
  claim result.has_switched or identical(originals, old originals)
  claim if result.has_switched { log.size() == 0 and @scanned == originals.used }
  claim if result.has_switched { @unforwarded.is_empty() and @unapplied.is_empty() }
  claim result.has_switched or result.steps == budget
  claim if (old self).progress().has_caught_up(old log) { result.has_switched }
  claim originals.room() >= (old originals).room()

  // At the switch, the replica matches the reachable originals field for field.
  spec now = Snapshot { originals: old originals, entries: old log.entries }
  spec can_go_on = (old self).can_go_on(now)
  claim if can_go_on and result.has_switched {
    is_replica_of(old originals, originals, @pairs)
      and originals.is_whole()
      and @is_ready_for(originals)
  }

  claim if can_go_on
      and result.has_switched
      and not old @is_disturbed
      and identical(old @seen, now) {
    is_compact(old originals, originals, @pairs)
  }

  // It goes ahead if the budget is more than the log and all of the originals.
  claim if can_go_on and budget > old log.size() + old originals.used { result.has_switched }

  claim if can_go_on and not result.has_switched {
    @is_in_order() and identical(@seen, Snapshot { originals, entries: log.entries })
  }

  steps = @advance(originals, edit log, budget)
  has_switched = @progress().has_caught_up(log)
  proof if can_go_on {
    scan_is_within_replica(@work())

    // This is why the check below never fails.
    prove @replica.room() >= originals.room() by { replica_is_no_larger(@work()) }
    if has_switched { finished_replica_matches(@work(), @known_weak) }
  }

  @pause_ran_out = not has_switched

  if @replica.room() < originals.room() { panic("the replica has outgrown the originals") }

  // A space holds its own roots, so swapping the two switches them all at once.
  if has_switched { swap(edit originals, edit @replica) }
  Pause { steps, has_switched }
}
