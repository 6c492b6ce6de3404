// What's true of a copier at every step of a collection, and why finding an object, replaying a
// write or being lent newer originals keeps it so.
part of copier

// All that a copier's proof is about. `entries` are those that are still in the log.
spec data Work {
  twins: Twins,
  entries: List<Entry>,
  forwarding: Forwarding,
  runs: List<Run>,
  words_done: Int,
  spans: List<Span>,
  writes: List<Write>,
}

spec fn Copier.work(self) -> Work {
  Work {
    twins: Twins { originals: @seen.originals, replica: @replica, pairs: @pairs },
    entries: @seen.entries,
    forwarding: @forwarding,
    runs: @queue.waiting(),
    words_done: @words_done,
    spans: @unforwarded,
    writes: @unapplied,
  }
}

// How many of the replica's words the scan has passed.
spec fn Work.position(self) -> Int {
  first_word_of(@twins.replica.objects, @runs, @twins.replica.used) + @words_done
}

// Which of the replica's words this field of this object is.
spec fn word_of(replica: Space, to: u32, field: Int) -> Int {
  object = replica.objects.get(to) else return 0
  object.first_word + 1 + object.layout.index_of(replica.cells.size, field)
}

// The field of the originals that this field of this object in the replica stands for.
spec fn Twins.source_of(self, to: u32, field: Int) -> Int {
  twin = @replica.objects.get(to) else return 0
  from = @pairs.sources.get(to) else return 0
  original = @pairs.found.get(from) else return 0
  twin.layout.same_field_in(original.layout, @replica.cells.size, field)
}

spec fn is_copied(replica: Space, position: Int, field: Int) -> Bool {
  opaque

  any to: u32 {
    replica.owns(to, field) and word_of(replica, to, field) < position
  }
}

spec fn times_in(spans: [Span], cell: Int) -> Int {
  spans.count(span => span.start <= cell < span.end)
}

spec fn has_write(writes: [Write], field: Int) -> Bool {
  any write in writes { write.entry.field == field }
}

// A field that the scan has passed matches its original, unless a write to that is on its way.
spec fn Work.is_right(self, to: u32, field: Int) -> Bool {
  opaque

  Twins { originals, replica, pairs } = @twins
  source = @twins.source_of(to, field)
  if word_of(replica, to, field) >= @position()
      or is_logged(@entries, source)
      or has_write(@writes, source) {
    return true
  }

  if field >= replica.cells.size or times_in(@spans, field) > 0 {
    replica.value(field) == originals.value(source)
  } else {
    pairs.forward(originals.value(source)) is some(link) and replica.value(field) == link
  }
}

spec fn Work.has_right_fields(self) -> Bool {
  opaque

  every to: u32, field: Int {
    if @twins.replica.owns(to, field) { @is_right(to, field) }
  }
}

// A link is forwarded once, and until then it leads to an original.
spec fn Work.has_right_spans(self) -> Bool {
  opaque

  Twins { originals, replica, .. } = @twins
  every cell: Int {
    if times_in(@spans, cell) > 0 {
      times_in(@spans, cell) == 1
        and cell < replica.cells.size
        and is_copied(replica, @position(), cell)
        and is_target(originals.objects, replica.value(cell))
    }
  }
}

// A replayed write has its field's latest value, unless that's in the log again.
spec fn are_current(writes: [Write], originals: Space, entries: [Entry]) -> Bool {
  opaque

  every write in writes { is_current(write, originals, entries) }
}

spec fn is_current(write: Write, originals: Space, entries: [Entry]) -> Bool {
  Write { entry, value } = write
  originals.owns(entry.object, entry.field)
    and (entry.field >= originals.cells.size or is_target(originals.objects, value))
    and (is_logged(entries, entry.field) or value == originals.value(entry.field))
}

spec fn Work.has_right_queue(self) -> Bool {
  Twins { replica, pairs, .. } = @twins
  is_queue(replica.objects, pairs, @runs, replica.used)
    and if @runs.first() is some(run) {
      replica.objects.get(run.replica) is some(head) and 0 <= @words_done < head.layout.shape.size()
    } else {
      @words_done == 0
    }
}

spec fn Work.seen(self) -> Snapshot { Snapshot { originals: @twins.originals, entries: @entries } }

spec fn Work.is_sound(self) -> Bool {
  opaque

  @seen().is_in_order()
    and @twins.are_paired()
    and @twins.pairs.are_in(@forwarding)
    and @has_right_queue()
    and @has_right_fields()
    and @has_right_spans()
    and are_current(@writes, @twins.originals, @entries)
}

proof fn field_is_right(work: Work, to: u32, field: Int) {
  require work.is_sound(), work.twins.replica.owns(to, field)

  spec twins = work.twins
  spec source = twins.source_of(to, field)
  claim work.is_right(to, field)
  claim twins.pairs.sources.get(to) is some(from)
    and twins.originals.owns(from, source)
    and twins.pairs.moved.get(from) == to
  claim (field < twins.replica.cells.size) == (source < twins.replica.cells.size)
  claim 0 < field < 1 << 40 and 0 < source < 1 << 40
  claim twins.replica.objects[to].first_word
    < word_of(twins.replica, to, field)
    < twins.replica.objects[to].end_word()
    <= twins.replica.used

  has_source(twins, to)
  object_is_in_place(twins.replica, to)
  field_is_in_place(twins.originals, twins.pairs.sources[to], source)
}

proof fn scan_is_within_replica(work: Work) {
  require work.is_sound()
  claim 0 <= work.position() <= work.twins.replica.used
  claim (work.position() == work.twins.replica.used) == work.runs.is_empty()

  if work.runs.size > 0 { object_is_in_place(work.twins.replica, work.runs[0].replica) }
}

spec fn Work.with_seen(self, seen: Snapshot) -> Work {
  Work { ..self, twins: Twins { ..@twins, originals: seen.originals }, entries: seen.entries }
}

proof fn writers_keep_sound(work: Work, seen: Snapshot) {
  require work.is_sound(), seen.is_in_order(), work.seen().leads_to(seen)

  spec later = work.with_seen(seen)
  claim later.is_sound() and work.twins.originals.grows_into(seen.originals)

  prove every to: u32, field: Int {
    if later.twins.replica.owns(to, field) { later.is_right(to, field) }
  } by {
    field_is_right(work, to, field)
  }

  prove later.has_right_fields()
  prove later.has_right_spans()
  prove are_current(later.writes, seen.originals, seen.entries) by {
    unfold are_current(work.writes, work.twins.originals, work.entries)
  }
}

// The last write is stored first, so an older one to the same field would win.
proof fn replay_keeps_sound(work: Work, write: Write, entries: [Entry]) {
  require not has_write(work.writes, write.entry.field)
  require work.is_sound(), work.entries == entries + [write.entry]
  require write.value == work.twins.originals.value(write.entry.field)

  spec later = Work { ..work, entries, writes: work.writes + [write] }
  claim later.is_sound()

  prove every to: u32, field: Int {
    if later.twins.replica.owns(to, field) { later.is_right(to, field) }
  } by {
    field_is_right(work, to, field)
  }

  prove later.has_right_spans()
}

// What `Copier.place_twin` does.
spec fn Work.places_twin(self, from: u32, place: Layout, later: Work) -> Bool {
  original = @twins.originals.objects.get(from) else return false
  ordinal = original.layout.ordinal
  @twins.gain(from, place, later.twins)
    and is_pushed(@runs, later.runs, original.layout, place.offset, later.twins.replica.pages)
    and later.forwarding.lookup(ordinal) == place.offset
    and (every other: Int {
      other == ordinal or later.forwarding.lookup(other) == @forwarding.lookup(other)
    })
    and identical(later, Work {
      ..self,
      twins: later.twins,
      forwarding: later.forwarding,
      runs: later.runs,
    })
}

proof fn placing_twin_keeps_field(
  work: Work,
  from: u32,
  place: Layout,
  later: Work,
  to: u32,
  field: Int,
) {
  require work.is_sound(), work.places_twin(from, place, later), later.position() == work.position()
  require work.twins.grow_into(later.twins), later.twins.replica.owns(to, field)
  claim later.is_right(to, field)

  scan_is_within_replica(work)
  field_is_in_place(later.twins.replica, to, field)
  if to != place.offset { field_is_right(work, to, field) }
}

proof fn copied_field_is_kept(replica: Space, later: Space, position: Int, field: Int) {
  require replica.is_valid(), is_copied(replica, position, field), replica.is_kept_in(later)
  require is_part_of(replica.objects, later.objects), later.cells.size == replica.cells.size
  claim is_copied(later, position, field) and later.value(field) == replica.value(field)
}

proof fn placing_twin_keeps_sound(work: Work, from: u32, place: Layout, later: Work) {
  require work.is_sound(), work.places_twin(from, place, later)
  claim later.is_sound() and later.position() == work.position()
  claim later.twins.pairs.forward(from) == place.offset
  claim every cell: Int {
    if times_in(work.spans, cell) > 0 {
      later.twins.replica.value(cell) == work.twins.replica.value(cell)
    }
  }

  object_is_in_place(work.twins.originals, from)
  new_pair_is_paired(work.twins, from, place, later.twins)
  new_pair_is_in_table(work.twins, work.forwarding, from, place, later.twins, later.forwarding)
  push_keeps_queue(work.twins, from, place, later.twins, work.runs, later.runs)
  prove every to: u32, field: Int {
    if later.twins.replica.owns(to, field) { later.is_right(to, field) }
  } by {
    placing_twin_keeps_field(work, from, place, later, to, field)
  }

  prove every cell: Int {
    if times_in(work.spans, cell) > 0 {
      is_copied(later.twins.replica, work.position(), cell)
        and later.twins.replica.value(cell) == work.twins.replica.value(cell)
    }
  } by {
    copied_field_is_kept(work.twins.replica, later.twins.replica, work.position(), cell)
  }
}

spec fn Work.places_twin_at(self, from: u32, to: u32, later: Work) -> Bool {
  later.twins.replica.objects.get(to) is some(twin)
    and twin.layout.offset == to
    and @places_twin(from, twin.layout, later)
}

// Whether this is an original that has no place in the replica yet.
spec fn Twins.lack(self, original: Layout) -> Bool {
  @are_paired()
    and @originals.objects.get(original.offset) is some(object)
    and object.layout == original
    and not @pairs.moved.has(original.offset)
}

// The copier is sound for these originals, and has counted just the words that the scan has passed.
spec fn Copier.is_copying_from(self, originals: Space) -> Bool {
  @work().is_sound()
    and @work().position() == @scanned
    and identical(@seen.originals, originals)
    and @has_no_garbage()
}

// The weak links catch up with the steps at the end of each round.
internal spec fn Copier.is_on_track(self, originals: Space) -> Bool {
  @is_copying_from(originals) and @has_right_weak_links()
}

// What's true of a copier between its calls, during a collection.
internal spec fn Copier.is_in_order(self) -> Bool {
  @is_on_track(@seen.originals) and @known_pages.is_start_of(@seen.originals.pages)
}
