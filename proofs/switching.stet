// How a collection starts, and why the replica matches the originals when it ends.
part of copier

// Between collections, a copier has nothing left to do, and a space of the originals' size.
internal spec fn Copier.is_ready_for(self, originals: Space) -> Bool {
  @queue.waiting().is_empty()
    and @words_done == 0
    and @unforwarded.is_empty()
    and @unapplied.is_empty()
    and @replica.plan().is_sized()
    and @replica.cells.size == originals.cells.size
    and @replica.capacity == originals.capacity
    and @replica.pages.bits == originals.pages.bits
    and @replica.anchor_count() == originals.anchor_count()
    and @known_pages.bits == originals.pages.bits
}

// Whether the writers have only done what they may since the copier last saw the originals.
internal spec fn Copier.can_go_on(self, now: Snapshot) -> Bool {
  @is_in_order() and now.is_in_order() and @seen.leads_to(now)
}

// Whether the replica is the part of the originals that `pairs` has, which includes the roots.
internal spec fn is_replica_of(originals: Space, replica: Space, pairs: Pairs) -> Bool {
  opaque

  twins = Twins { originals, replica, pairs }
  twins.are_paired() and twins.have_same_weak_links() and every to: u32, field: Int {
    if replica.owns(to, field) { twins.match_at(to, field) }
  }
}

// A number is the same, and a link leads to the twin of where it led.
spec fn Twins.match_at(self, to: u32, field: Int) -> Bool {
  original = @originals.value(@source_of(to, field))
  if field >= @replica.cells.size { return @replica.value(field) == original }

  @pairs.forward(original) is some(link) and @replica.value(field) == link
}

proof fn roots_alone_are_sound(work: Work, roots: Layout) {
  spec originals = work.twins.originals
  spec replica = work.twins.replica
  spec from = originals.roots_offset

  require originals.is_whole(),
    replica.is_valid(),
    replica.roots_offset == from,
    roots.offset == from
  require replica.cells.size == originals.cells.size, replica.capacity == originals.capacity
  require replica.pages.bits == originals.pages.bits, replica.used == roots.shape.size()
  require identical(replica.objects, SpecMap<u32, Placed>()
    .with_entry(from, Placed { layout: roots, first_word: 0 }))
  require identical(work.twins.pairs, Pairs {}.with_pair(originals, from, from))
  require every ordinal: Int {
    work.forwarding.lookup(ordinal)
      == if ordinal == 0 { no_link } else if ordinal == 1 { from } else { none }
  }

  require work.runs.size == 1,
    work.runs[0].is_just(originals.layout_at(from), from),
    work.words_done == 0
  require work.entries.is_empty(), work.spans.is_empty(), work.writes.is_empty()

  claim work.is_sound() and work.position() == 0

  roots_are_in_place(originals)
  roots_are_in_place(replica)
  no_words()
  adds_words(SpecMap<u32, Placed>(), from, originals.objects[from])
  prove work.twins.pairs.match_up(replica.objects)
  prove work.twins.pairs.are_in(work.forwarding)
  prove is_member(replica.objects, work.twins.pairs, work.runs[0], 0)
  prove is_run(replica.objects, work.twins.pairs, work.runs[0], 0, replica.used)
  prove work.has_right_queue()
  prove every to: u32, field: Int {
    if replica.owns(to, field) { work.is_right(to, field) }
  }

  prove work.has_right_fields() and work.has_right_spans()
  unfold work.is_sound()
}

// So the check at each pause never fails.
proof fn replica_is_no_larger(work: Work) {
  require work.is_sound()
  claim work.twins.replica.room() >= work.twins.originals.room()
  claim work.twins.replica.used <= work.twins.originals.used

  part_has_fewer_words(work.twins.originals, work.twins.pairs.found)
}

proof fn finished_replica_matches(work: Work, known: WeakLinks) {
  spec twins = work.twins

  require work.is_sound(), work.position() == twins.replica.used
  require work.entries.is_empty(), work.spans.is_empty(), work.writes.is_empty()
  require twins.weak_work(known).is_right(work.entries, twins.replica.used)

  claim is_replica_of(twins.originals, twins.replica, twins.pairs) and twins.replica.is_whole()
  claim work.runs.is_empty() and work.words_done == 0 and twins.originals.plan().is_sized()
  claim twins.are_paired()

  scan_is_within_replica(work)
  finished_weak_links_match(work, known)
  prove every to: u32, field: Int {
    if twins.replica.owns(to, field) { twins.match_at(to, field) }
  } by {
    field_is_right(work, to, field)
  }

  prove every to: u32, cell: Int {
    if twins.replica.owns(to, cell) and cell < twins.replica.cells.size {
      is_target(twins.replica.objects, twins.replica.value(cell))
    }
  } by {
    link = twins.originals.value(twins.source_of(to, cell))
    if link != no_link { has_twin(twins, u32(link)) }
  }
}

internal proof fn has_seen_order(copier: Copier) {
  require copier.is_in_order()
  claim copier.seen.is_in_order()
}

// Whether these Refs, from before and after a switch, are both none or are to the same object.
internal spec fn Pairs.are_twins(self, before: Space, after: Space, from: Ref?, to: Ref?) -> Bool {
  original = from else return to is none
  twin = to else return false
  offset = original.address - before.base
  0 < offset < 1 << 32
    and @moved.get(u32(offset)) is some(place)
    and twin.address == after.base + place
}

internal proof fn twins_are_in_place(
  before: Space,
  after: Space,
  pairs: Pairs,
  from: Ref,
  to: Ref,
) {
  require is_replica_of(before, after, pairs), pairs.are_twins(before, after, from, to)

  spec offset = u32(from.address - before.base)
  spec place = u32(to.address - after.base)
  claim before.layout_of(from) returns _ and after.layout_of(to) returns _
  claim before.objects.get(offset) is some(original) and before.layout_of(from) == original.layout
  claim after.objects.get(place) is some(twin) and after.layout_of(to) == twin.layout
  claim before.objects[offset].layout.shape == after.objects[place].layout.shape
  claim before.objects[offset].layout.offset == offset
    and after.objects[place].layout.offset == place
  claim before.objects[offset].extent().cells_end <= before.cells.size
    and after.objects[place].extent().cells_end <= after.cells.size
  claim before.objects[offset].extent().numbers_end <= before.numbers.size
    and after.objects[place].extent().numbers_end <= after.numbers.size
  claim pairs.sources.get(place) == offset

  has_twin(Twins { originals: before, replica: after, pairs }, offset)
  object_is_in_place(before, offset)
  object_is_in_place(after, place)
}

proof fn twins_match_at(before: Space, after: Space, pairs: Pairs, from: u32, field: Int) {
  spec twins = Twins { originals: before, replica: after, pairs }

  require is_replica_of(before, after, pairs),
    pairs.moved.has(from),
    after.owns(pairs.moved[from], field)

  claim twins.match_at(pairs.moved[from], field) and after.cells.size == before.cells.size
  claim pairs.sources.get(pairs.moved[from]) == from
    and pairs.found.get(from) == before.objects.get(from)
}

internal proof fn link_matches(before: Space, after: Space, pairs: Pairs, from: u32, index: Int) {
  require is_replica_of(before, after, pairs), pairs.moved.has(from), before.objects.has(from)
  require 0 <= index < before.objects[from].layout.shape.link_count

  spec to = pairs.moved[from]
  claim from + index < before.cells.size and to + index < after.cells.size
  claim pairs.forward(before.cells[from + index]) == after.cells[to + index]
  claim (before.cells[from + index] == no_link) == (after.cells[to + index] == no_link)

  twins = Twins { originals: before, replica: after, pairs }
  has_twin(twins, from)
  object_is_in_place(before, from)
  object_is_in_place(after, to)
  twins_match_at(before, after, pairs, from, to + index)
  has_twin(twins, before.cells[from + index])
  if after.objects.has(no_link) { object_is_in_place(after, no_link) }
}

internal proof fn number_matches(
  before: Space,
  after: Space,
  pairs: Pairs,
  from: Ref,
  to: Ref,
  index: Int,
) {
  require is_replica_of(before, after, pairs), pairs.are_twins(before, after, from, to)
  require 0 <= index < before.layout_of(from).shape.number_count
  claim before.numbers[before.layout_of(from).numbers_start + index]
    == after.numbers[after.layout_of(to).numbers_start + index]

  twins_are_in_place(before, after, pairs, from, to)
  field = after.cells.size + after.layout_of(to).numbers_start + index
  twins_match_at(before, after, pairs, u32(from.address - before.base), field)
}
