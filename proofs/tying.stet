// Why tying up a loose end leaves its field matching the original.
part of copier

// Whether `layout_at` is right about every link of the originals that it has an answer for.
spec fn reads_layouts(originals: Space, layout_at: pure fn(u32) -> Layout?) -> Bool {
  every link: u32 {
    if is_target(originals.objects, link) and layout_at(link) is some(layout) {
      is_layout_of(originals, link, layout)
    }
  }
}

// A span is out of the list while its links are forwarded, but the rest of it still counts.
spec fn Work.holding(self, start: Size, end: Size) -> Work {
  Work { ..self, spans: @spans + [Span { start: min(start, end), end }] }
}

// Whether the later work has these cells forwarded, and is otherwise the same.
spec fn Work.drops_from_spans(self, start: Int, end: Int, later: Work) -> Bool {
  identical(later.twins.replica.plan(), @twins.replica.plan())
    and identical(later, Work {
      ..self,
      twins: Twins { ..@twins, replica: later.twins.replica },
      spans: later.spans,
    })
    and is_added_to(Stretch { from: 0, to: start, count: end - start }, later.spans, @spans)
}

spec fn Work.forwards(self, start: Int, end: Int, later: Work) -> Bool {
  Twins { replica, pairs, .. } = @twins
  @drops_from_spans(start, end, later) and every field: Int {
    if start <= field < end {
      pairs.forward(replica.value(field)) is some(link) and later.twins.replica.value(field) == link
    } else {
      later.twins.replica.value(field) == replica.value(field)
    }
  }
}

proof fn forwarding_keeps_sound(work: Work, start: Int, end: Int, later: Work) {
  require work.is_sound(), work.forwards(start, end, later)
  claim later.is_sound() and later.position() == work.position()

  replica = work.twins.replica
  stores_keep_valid(replica, later.twins.replica)
  prove every to: u32, field: Int {
    if later.twins.replica.owns(to, field) { later.is_right(to, field) }
  } by {
    field_is_right(work, to, field)
  }

  prove every cell: Int {
    times_in(later.spans, cell) == 0 or later.is_spanned_rightly(cell)
  } by {
    span_is_in_use(work, cell)
  }
}

// What the table says about a link is where it leads in the replica, if that's been found.
proof fn link_is_looked_up(work: Work, link: u32, layout: Layout) {
  require work.is_sound(),
    is_target(work.twins.originals.objects, link),
    is_layout_of(work.twins.originals, link, layout)
  claim work.forwarding.lookup(layout.ordinal) == work.twins.pairs.forward(link)
  claim link == no_link or layout.offset == link
  claim work.forwarding.lookup(layout.ordinal) is not none or work.twins.lack(layout)

  table_forwards(work.twins, work.forwarding, link, layout)
}

// What `forward_found` does to its first links.
spec fn are_forwarded(
  links: [u32],
  later: [u32],
  count: Int,
  forwarding: Forwarding,
  layout_at: pure fn(u32) -> Layout?,
) -> Bool {
  0 <= count <= links.size and later.size == links.size and every index, link in links {
    if index < count {
      layout_at(link) is some(target) and forwarding.lookup(target.ordinal) == later[index]
    } else {
      later[index] == link
    }
  }
}

proof fn found_links_keep_sound(
  work: Work,
  start: Int,
  end: Int,
  span_end: Int,
  later: Work,
  layout_at: pure fn(u32) -> Layout?,
) {
  spec cells = work.twins.replica.cells
  spec later_cells = later.twins.replica.cells

  require work.is_sound(),
    reads_layouts(work.twins.originals, layout_at),
    work.drops_from_spans(start, end, later)
  require 0 <= start <= span_end <= cells.size,
    later.twins.replica.numbers == work.twins.replica.numbers
  require are_forwarded(
    cells[start..span_end],
    later_cells[start..span_end],
    end - start,
    work.forwarding,
    layout_at,
  )
  require every cell in 0..cells.size {
    start <= cell < span_end or later_cells[cell] == cells[cell]
  }

  claim later.is_sound() and later.position() == work.position()

  prove every cell in start..span_end {
    later_cells[cell]
      == if cell < end { work.twins.pairs.forward(cells[cell]) } else { cells[cell] }
  } by {
    if cell < end {
      span_is_in_use(work, cell)
      if layout_at(cells[cell]) is some(found) { link_is_looked_up(work, cells[cell], found) }
    }
  }

  forwarding_keeps_sound(work, start, end, later)
}

proof fn last_write_is_current(work: Work) {
  require work.is_sound(), work.writes.size > 0

  spec write = work.writes[work.writes.size - 1]
  claim is_current(write, work.twins.originals, work.entries)
  claim work.twins.replica.cells.size == work.twins.originals.cells.size
  claim not work.twins.originals.objects.has(no_link)

  if work.twins.originals.objects.has(no_link) { object_is_in_place(work.twins.originals, no_link) }
}

proof fn twin_is_in_place(work: Work, from: u32) {
  require work.is_sound(), work.twins.pairs.moved.has(from)

  spec to = work.twins.pairs.moved[from]
  claim work.twins.replica.objects.get(to) is some(twin)
    and work.twins.replica.layout_at(to) == twin.layout
    and twin.layout.offset == to

  unfold work.is_sound()
  object_is_in_place(work.twins.replica, to)
}

// The replica's field for a logged one, or -1 if its object hasn't been found.
spec fn Twins.twin_of(self, entry: Entry) -> Int {
  original = @originals.objects.get(entry.object) else return -1
  to = @pairs.moved.get(entry.object) else return -1
  twin = @replica.objects.get(to) else return -1
  original.layout.same_field_in(twin.layout, @replica.cells.size, entry.field)
}

// Whether the later work has had the last write stored, and is otherwise the same.
spec fn Work.stores(self, write: Write, later: Work) -> Bool {
  Twins { replica, pairs, .. } = @twins
  field = @twins.twin_of(write.entry)
  value = later.twins.replica.value(field)
  @spans.is_empty()
    and @writes == later.writes + [write]
    and identical(later.twins.replica.plan(), replica.plan())
    and identical(later, Work {
      ..self,
      twins: Twins { ..@twins, replica: later.twins.replica },
      writes: later.writes,
    })
    and (every other: Int {
      other == field or later.twins.replica.value(other) == replica.value(other)
    })
    and if pairs.moved.has(write.entry.object) {
      if write.entry.field < replica.cells.size {
        pairs.forward(write.value) is some(link) and value == link
      } else {
        value == write.value
      }
    }
}

proof fn twin_has_field(twins: Twins, entry: Entry) {
  require twins.are_paired(), twins.originals.owns(entry.object, entry.field)

  spec field = twins.twin_of(entry)
  claim if twins.pairs.moved.get(entry.object) is some(to) {
    twins.replica.owns(to, field)
      and twins.source_of(to, field) == entry.field
      and twins.replica.is_in_use(field)
  } else {
    field == -1
  }

  has_twin(twins, entry.object)
  object_is_in_place(twins.originals, entry.object)
  if twins.pairs.moved.get(entry.object) is some(to) { object_is_in_place(twins.replica, to) }
}

proof fn storing_keeps_field(work: Work, write: Write, later: Work, to: u32, field: Int) {
  require work.is_sound(), work.stores(write, later), work.twins.replica.owns(to, field)
  claim later.is_right(to, field)

  twins = work.twins
  source = twins.source_of(to, field)
  field_is_right(work, to, field)
  twin_has_field(twins, write.entry)
  if source == write.entry.field {
    field_has_one_owner(twins.originals, write.entry.object, twins.pairs.sources[to], source)
  } else {
    if field == twins.twin_of(write.entry) {
      field_has_one_owner(twins.replica, to, twins.pairs.moved[write.entry.object], field)
    }
  }
}

proof fn storing_keeps_sound(work: Work, write: Write, later: Work) {
  require work.is_sound(), work.stores(write, later)
  claim later.is_sound() and later.position() == work.position()

  replica = work.twins.replica
  twin_has_field(work.twins, write.entry)

  stores_keep_valid(replica, later.twins.replica)
  prove every to: u32, field: Int {
    if later.twins.replica.owns(to, field) { later.is_right(to, field) }
  } by {
    storing_keeps_field(work, write, later, to, field)
  }
}

proof fn placed_twin_keeps_sound(work: Work, from: u32, to: u32, later: Work) {
  require work.is_sound(), work.places_twin_at(from, to, later)
  claim later.is_sound() and later.position() == work.position()
  claim later.twins.pairs.forward(from) == to
  claim every cell: Int {
    if times_in(work.spans, cell) > 0 {
      later.twins.replica.value(cell) == work.twins.replica.value(cell)
    }
  }

  claim every entry: Entry {
    if work.twins.pairs.moved.has(entry.object) {
      later.twins.twin_of(entry) == work.twins.twin_of(entry)
    }
  }

  claim every other, place in work.twins.pairs.moved { later.twins.pairs.moved.get(other) == place }

  place = later.twins.replica.objects[to].layout
  placing_twin_keeps_sound(work, from, place, later)
  unfold work.is_sound()
}

proof fn pages_read_layouts(originals: Space, pages: PageTable, link: u32) {
  require originals.is_valid(), is_target(originals.objects, link)
  require pages.is_start_of(originals.pages), pages.covers(link)
  claim is_layout_of(originals, link, pages.layout_at(link))

  if originals.objects.has(link) { object_is_in_place(originals, link) }
}

proof fn space_reads_layouts(originals: Space, link: u32) {
  require originals.is_valid(), is_target(originals.objects, link)
  claim if layout_in(originals, link) is some(layout) { is_layout_of(originals, link, layout) }

  if originals.objects.has(link) { object_is_in_place(originals, link) }
}
