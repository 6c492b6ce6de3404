// Why each step that the scan counts really copies its word.
part of copier

// Some of the replica's fields in a row, and the first of the originals' that they're copied from.
spec data Stretch { from: Int, to: Int, count: Int }

spec fn Stretch.has(self, field: Int) -> Bool { @to <= field < @to + @count }

// The links and the numbers that some steps copy.
spec data Piece { links: Stretch, numbers: Stretch }

spec fn Piece.has(self, field: Int) -> Bool { @links.has(field) or @numbers.has(field) }

spec fn Piece.source_of(self, field: Int) -> Int {
  if @links.has(field) {
    field - @links.to + @links.from
  } else {
    field - @numbers.to + @numbers.from
  }
}

// Whether the piece has this field just if it's one of these words, and copies it from its source.
spec fn Piece.is_right_about(
  self,
  twins: Twins,
  start: Int,
  end: Int,
  to: u32,
  field: Int,
) -> Bool {
  @has(field) == (start <= word_of(twins.replica, to, field) < end)
    and (not @has(field) or @source_of(field) == twins.source_of(to, field))
}

// Whether the piece is exactly the fields among these words of the replica.
spec fn Piece.is_words(self, twins: Twins, start: Int, end: Int) -> Bool {
  opaque

  (every to: u32, field: Int {
    if twins.replica.owns(to, field) { @is_right_about(twins, start, end, to, field) }
  })
    and (every field: Int {
      if @has(field) { twins.replica.is_in_use(field) }
    })
}

// The first objects of a run, whose first has this place in the replica.
spec fn objects_of(run: Run, head: Layout, cell_count: Int, count: Int) -> Piece {
  Piece {
    links: Stretch { from: run.original, to: head.offset, count: count * head.shape.link_count },
    numbers: Stretch {
      from: cell_count + run.original_numbers,
      to: cell_count + head.numbers_start,
      count: count * head.shape.number_count,
    },
  }
}

// Some words of a run's first object, which count from the object's own.
spec fn words_of(run: Run, head: Layout, cell_count: Int, start: Int, end: Int) -> Piece {
  (links, numbers) = (Int(head.shape.link_count), Int(head.shape.number_count))
  link = min(max(start - 1, 0), links)
  number = max(start - 1 - links, 0)
  Piece {
    links: Stretch {
      from: run.original + link,
      to: head.offset + link,
      count: min(end - 1, links) - link,
    },
    numbers: Stretch {
      from: cell_count + run.original_numbers + number,
      to: cell_count + head.numbers_start + number,
      count: min(max(end - 1 - links, 0), numbers) - number,
    },
  }
}

spec fn Twins.has_run(self, run: Run) -> Bool {
  @are_paired()
    and @replica.objects.has(run.replica)
    and run.count > 0
    and every position in 0..run.count { is_member(@replica.objects, @pairs, run, position) }
}

proof fn objects_are_right_about(twins: Twins, run: Run, count: Int, to: u32, field: Int) {
  decreases count
  require twins.has_run(run), 0 <= count <= run.count, twins.replica.owns(to, field)

  spec head = twins.replica.objects[run.replica]
  spec shape = head.layout.shape
  spec piece = objects_of(run, head.layout, twins.replica.cells.size, count)
  claim piece.is_right_about(
    twins,
    head.first_word,
    head.first_word + count * shape.size(),
    to,
    field,
  )

  if count > 0 {
    objects_are_right_about(twins, run, count - 1, to, field)
    prove is_member(twins.replica.objects, twins.pairs, run, count - 1)
    unfold is_member(twins.replica.objects, twins.pairs, run, count - 1)
    last = u32(run.replica + (count - 1) * shape.stride())
    prove shape.link_count == 0 or shape.stride() == shape.link_count
    object_is_in_place(twins.replica, run.replica)
    object_is_in_place(twins.replica, last)
    object_is_in_place(twins.replica, to)
    objects_are_apart(twins.replica.plan(), to, last)
    has_source(twins, last)
    object_is_in_place(twins.originals, twins.pairs.sources[last])
  }
}

proof fn objects_are_in_use(twins: Twins, run: Run, count: Int, field: Int) {
  decreases count
  require twins.has_run(run), 0 <= count <= run.count

  spec head = twins.replica.objects[run.replica].layout
  spec piece = objects_of(run, head, twins.replica.cells.size, count)
  claim if piece.has(field) { twins.replica.is_in_use(field) }

  if count > 0 {
    objects_are_in_use(twins, run, count - 1, field)
    prove is_member(twins.replica.objects, twins.pairs, run, count - 1)
    last = u32(run.replica + (count - 1) * head.shape.stride())
    object_is_in_place(twins.replica, run.replica)
    object_is_in_place(twins.replica, last)
  }
}

proof fn objects_are_words(twins: Twins, run: Run, count: Int) {
  require twins.has_run(run), 0 <= count <= run.count

  spec head = twins.replica.objects[run.replica]
  spec piece = objects_of(run, head.layout, twins.replica.cells.size, count)
  spec end = head.first_word + count * head.layout.shape.size()
  claim piece.is_words(twins, head.first_word, end)

  prove every to: u32, field: Int {
    if twins.replica.owns(to, field) {
      piece.is_right_about(twins, head.first_word, end, to, field)
    }
  } by {
    objects_are_right_about(twins, run, count, to, field)
  }

  prove every field: Int {
    if piece.has(field) { twins.replica.is_in_use(field) }
  } by {
    objects_are_in_use(twins, run, count, field)
  }
}

proof fn part_is_words(twins: Twins, run: Run, start: Int, end: Int) {
  require twins.has_run(run)

  spec head = twins.replica.objects[run.replica]

  require 0 <= start < end <= head.layout.shape.size()

  spec piece = words_of(run, head.layout, twins.replica.cells.size, start, end)
  claim piece.is_words(twins, head.first_word + start, head.first_word + end)

  prove is_member(twins.replica.objects, twins.pairs, run, 0)
  object_is_in_place(twins.replica, run.replica)
  object_is_in_place(twins.originals, run.original)
  prove every to: u32, field: Int {
    if twins.replica.owns(to, field) {
      piece.is_right_about(twins, head.first_word + start, head.first_word + end, to, field)
    }
  } by {
    object_is_in_place(twins.replica, to)
    objects_are_apart(twins.replica.plan(), to, run.replica)
  }
}

// Whether the later space has had these fields copied into it, and is otherwise the same.
spec fn is_copied_into(stretch: Stretch, originals: Space, replica: Space, later: Space) -> Bool {
  identical(later.plan(), replica.plan()) and every field: Int {
    later.value(field)
      == if stretch.has(field) {
        originals.value(field - stretch.to + stretch.from)
      } else {
        replica.value(field)
      }
  }
}

spec fn is_added_to(links: Stretch, spans: [Span], later: [Span]) -> Bool {
  every cell: Int {
    times_in(later, cell) == times_in(spans, cell) + if links.has(cell) { 1 } else { 0 }
  }
}

// What `copy_links` and then `copy_numbers` do. The queue is left for the caller to say.
spec fn Work.copies(self, piece: Piece, later: Work) -> Bool {
  Twins { originals, replica, pairs } = @twins
  identical(later.twins.replica.plan(), replica.plan())
    and (every field: Int {
      later.twins.replica.value(field)
        == if piece.has(field) {
          originals.value(piece.source_of(field))
        } else {
          replica.value(field)
        }
    })
    and is_added_to(piece.links, @spans, later.spans)
    and (piece.links.count <= 0 or piece.links.to + piece.links.count <= replica.cells.size)
    and piece.numbers.to >= replica.cells.size
    and identical(later.twins.originals, originals)
    and identical(later.twins.pairs, pairs)
    and identical(later.forwarding, @forwarding)
    and later.entries == @entries
    and later.writes == @writes
}

// A field that's waiting to be forwarded has been passed by the scan.
proof fn span_is_copied(work: Work, to: u32, field: Int) {
  require work.is_sound(), work.twins.replica.owns(to, field), times_in(work.spans, field) > 0
  claim word_of(work.twins.replica, to, field) < work.position()
    and times_in(work.spans, field) == 1

  unfold work.has_right_spans()
  prove every other: u32 { other == to or not work.twins.replica.owns(other, field) } by {
    field_has_one_owner(work.twins.replica, to, other, field)
  }
}

spec fn Work.is_spanned_rightly(self, cell: Int) -> Bool {
  times_in(@spans, cell) == 1
    and cell < @twins.replica.cells.size
    and is_copied(@twins.replica, @position(), cell)
    and is_target(@twins.originals.objects, @twins.replica.value(cell))
}

proof fn copying_keeps_field(work: Work, piece: Piece, later: Work, to: u32, field: Int) {
  require work.is_sound(), work.copies(piece, later), work.twins.replica.owns(to, field)
  require work.position() <= later.position(),
    piece.is_words(work.twins, work.position(), later.position())
  claim later.is_right(to, field)
  claim times_in(later.spans, field) == 0 or later.is_spanned_rightly(field)

  twins = work.twins
  field_is_right(work, to, field)
  prove piece.is_right_about(twins, work.position(), later.position(), to, field)
  if times_in(work.spans, field) > 0 { span_is_copied(work, to, field) }
}

proof fn span_is_in_use(work: Work, cell: Int) {
  require work.is_sound(), times_in(work.spans, cell) > 0
  claim work.twins.replica.is_in_use(cell) and work.is_spanned_rightly(cell)

  unfold is_copied(work.twins.replica, work.position(), cell)
}

proof fn copying_keeps_sound(work: Work, piece: Piece, later: Work) {
  require work.is_sound(), work.copies(piece, later), later.has_right_queue()
  require work.position() <= later.position(),
    piece.is_words(work.twins, work.position(), later.position())
  claim later.is_sound()

  replica = work.twins.replica

  stores_keep_valid(replica, later.twins.replica)
  prove every to: u32, field: Int {
    if replica.owns(to, field) {
      later.is_right(to, field)
        and (times_in(later.spans, field) == 0 or later.is_spanned_rightly(field))
    }
  } by {
    copying_keeps_field(work, piece, later, to, field)
  }

  prove every cell: Int {
    times_in(later.spans, cell) == 0 or later.is_spanned_rightly(cell)
  } by {
    if times_in(work.spans, cell) > 0 { span_is_in_use(work, cell) }
  }
}

// Whether the scan is at this run, whose first object has this place in the replica.
spec fn Work.is_at(self, run: Run, place: Layout) -> Bool {
  @is_sound()
    and @runs.first() == run
    and @twins.replica.objects.get(run.replica) is some(head)
    and head.layout == place
}

proof fn first_run_is_right(work: Work) {
  require work.is_sound(), work.runs.size > 0

  spec run = work.runs[0]
  claim work.twins.has_run(run) and work.has_right_queue()
  claim work.is_at(run, work.twins.replica.layout_at(run.replica))

  Twins { replica, pairs, .. } = work.twins
  unfold is_queue(replica.objects, pairs, work.runs, replica.used)
  object_is_in_place(replica, run.replica)
}

proof fn removing_keeps_queue(work: Work, run: Run, place: Layout, count: Int, later: Work) {
  require work.is_at(run, place),
    0 <= count <= run.count,
    is_removed(work.runs, later.runs, count, place.shape)
  require identical(later.twins.replica.plan(), work.twins.replica.plan()),
    identical(later.twins.pairs, work.twins.pairs)
  require later.words_done == 0
  claim later.has_right_queue()
  claim later.position() == work.position() - work.words_done + count * place.shape.size()

  Twins { replica, pairs, .. } = work.twins
  remove_keeps_queue(replica.objects, pairs, work.runs, replica.used, count, later.runs)
}

proof fn copying_objects_keeps_sound(work: Work, run: Run, place: Layout, count: Int, later: Work) {
  spec piece = objects_of(run, place, work.twins.replica.cells.size, count)

  require work.is_at(run, place), 0 <= count <= run.count, work.copies(piece, later)
  require is_removed(work.runs, later.runs, count, place.shape),
    work.words_done == 0,
    later.words_done == 0

  claim later.is_sound() and later.position() == work.position() + count * place.shape.size()

  first_run_is_right(work)
  removing_keeps_queue(work, run, place, count, later)
  objects_are_words(work.twins, run, count)
  copying_keeps_sound(work, piece, later)
}

proof fn copying_part_keeps_sound(work: Work, run: Run, place: Layout, steps: Int, later: Work) {
  spec end = work.words_done + steps
  spec piece = words_of(run, place, work.twins.replica.cells.size, work.words_done, end)

  require work.is_at(run, place), 0 < steps, end <= place.shape.size(), work.copies(piece, later)
  require if end == place.shape.size() {
    is_removed(work.runs, later.runs, 1, place.shape) and later.words_done == 0
  } else {
    later.runs == work.runs and later.words_done == end
  }

  claim later.is_sound() and later.position() == work.position() + steps

  first_run_is_right(work)
  if end == place.shape.size() { removing_keeps_queue(work, run, place, 1, later) }
  part_is_words(work.twins, run, work.words_done, end)
  copying_keeps_sound(work, piece, later)
}
