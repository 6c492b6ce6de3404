// Which original each of the replica's objects stands for, and why the replica has room for them.
part of copier

// The originals that have been found, where each is going, and the way back. All are by offset.
internal spec data Pairs {
  found: SpecMap<u32, Placed> = SpecMap<u32, Placed>(),
  moved: SpecMap<u32, u32> = SpecMap<u32, u32>(),
  sources: SpecMap<u32, u32> = SpecMap<u32, u32>(),
}

spec fn Pairs.with_pair(self, originals: Space, from: u32, to: u32) -> Pairs {
  object = originals.objects.get(from) else return self
  Pairs {
    found: @found.with_entry(from, object),
    moved: @moved.with_entry(from, to),
    sources: @sources.with_entry(to, from),
  }
}

// What a link has to hold in the replica, if that's known yet.
internal spec fn Pairs.forward(self, link: Int) -> u32? {
  if link == no_link { no_link } else if 0 < link < 1 << 32 { @moved.get(u32(link)) } else { none }
}

spec fn Pairs.has_pair(self, replica: SpecMap<u32, Placed>, from: u32, to: u32) -> Bool {
  @moved.get(from) == to
    and @sources.get(to) == from
    and @found.get(from) is some(original)
    and replica.get(to) is some(twin)
    and twin.layout.shape == original.layout.shape
}

// The objects that have been found are one to one with the replica's, and have their shapes.
spec fn Pairs.match_up(self, replica: SpecMap<u32, Placed>) -> Bool {
  opaque

  (every from, to in @moved { @has_pair(replica, from, to) })
    and (every to, _ in replica {
      @sources.get(to) is some(from) and @has_pair(replica, from, to)
    })
    and (every from, _ in @found { @moved.has(from) })
    and every to, _ in @sources { replica.has(to) }
}

// The table holds those pairs, and nothing else.
spec fn Pairs.are_in(self, forwarding: Forwarding) -> Bool {
  opaque

  forwarding.lookup(0) == no_link
    and (every from, object in @found {
      forwarding.lookup(object.layout.ordinal) == @moved.get(from)
    })
    and every ordinal: Int {
      if ordinal != 0 and forwarding.lookup(ordinal) is some(to) {
        @sources.get(to) is some(from)
          and @found.get(from) is some(object)
          and object.layout.ordinal == ordinal
      }
    }
}

// The two spaces, and how they're paired.
spec data Twins { originals: Space, replica: Space, pairs: Pairs }

spec fn Twins.are_paired(self) -> Bool {
  @originals.is_valid()
    and @replica.is_valid()
    and @replica.cells.size == @originals.cells.size
    and @replica.capacity == @originals.capacity
    and @replica.pages.bits == @originals.pages.bits
    and @replica.roots_offset == @originals.roots_offset
    and @pairs.moved.get(@originals.roots_offset) == @replica.roots_offset
    and @pairs.match_up(@replica.objects)
    and is_part_of(@pairs.found, @originals.objects)
    and @replica.used == words_in(@pairs.found)
}

proof fn has_source(twins: Twins, to: u32) {
  require twins.are_paired(), twins.replica.objects.has(to)
  claim twins.pairs.sources.get(to) is some(from)
    and twins.pairs.has_pair(twins.replica.objects, from, to)
    and twins.originals.objects.get(from) == twins.pairs.found.get(from)
}

proof fn has_twin(twins: Twins, from: u32) {
  require twins.are_paired()
  claim twins.pairs.moved.has(from) == twins.pairs.found.has(from)
  claim if twins.pairs.moved.get(from) is some(to) {
    twins.pairs.has_pair(twins.replica.objects, from, to)
      and twins.originals.objects.get(from) == twins.pairs.found.get(from)
  }
}

// Whether a link that holds this leads to an object with this layout, or leads nowhere.
spec fn is_layout_of(originals: Space, link: u32, layout: Layout) -> Bool {
  if originals.objects.get(link) is some(object) {
    layout == object.layout
  } else {
    layout.ordinal == 0
  }
}

proof fn table_forwards(twins: Twins, forwarding: Forwarding, link: u32, layout: Layout) {
  require twins.are_paired(), twins.pairs.are_in(forwarding)
  require is_target(twins.originals.objects, link), is_layout_of(twins.originals, link, layout)
  claim forwarding.lookup(layout.ordinal) == twins.pairs.forward(link)
  claim link == no_link or layout.offset == link

  unfold twins.pairs.are_in(forwarding)
  has_twin(twins, link)
  if twins.originals.objects.has(link) {
    object_is_in_place(twins.originals, link)
    if forwarding.lookup(layout.ordinal) is some(to) {
      objects_are_apart(twins.originals.plan(), link, twins.pairs.sources[to])
    }
  }
}

// The spaces are the same size, and nothing is found twice.
proof fn replica_has_room(twins: Twins, from: u32) {
  require twins.are_paired(), twins.originals.objects.has(from), not twins.pairs.moved.has(from)

  spec object = twins.originals.objects[from]
  claim object.layout.shape.size() <= twins.replica.room()

  adds_words(twins.pairs.found, from, object)
  part_has_fewer_words(twins.originals, twins.pairs.found.with_entry(from, object))
}

// Whether the later twins have one more pair, which has been given this place.
spec fn Twins.gain(self, from: u32, place: Layout, later: Twins) -> Bool {
  @originals.objects.get(from) is some(object)
    and not @pairs.moved.has(from)
    and place.shape == object.layout.shape
    and later.replica.is_valid()
    and @replica.plan().gains(place, later.replica.plan())
    and @replica.is_kept_in(later.replica)
    and identical(later.originals, @originals)
    and identical(later.pairs, @pairs.with_pair(@originals, from, place.offset))
}

// Whether every pair is still there in the later twins.
spec fn Twins.grow_into(self, later: Twins) -> Bool {
  is_part_of(@replica.objects, later.replica.objects)
    and is_part_of(@pairs.found, later.pairs.found)
    and (every from, to in @pairs.moved { later.pairs.moved.get(from) == to })
    and every to, _ in @replica.objects { later.pairs.sources.get(to) == @pairs.sources.get(to) }
}

proof fn new_pair_is_paired(twins: Twins, from: u32, place: Layout, later: Twins) {
  require twins.are_paired(), twins.gain(from, place, later)
  claim later.are_paired() and twins.grow_into(later)

  has_twin(twins, from)
  adds_words(twins.pairs.found, from, twins.originals.objects[from])
  unfold twins.pairs.match_up(twins.replica.objects)
  unfold later.pairs.match_up(later.replica.objects)
}

proof fn new_pair_is_in_table(
  twins: Twins,
  table: Forwarding,
  from: u32,
  place: Layout,
  later: Twins,
  later_table: Forwarding,
) {
  require twins.are_paired(), twins.gain(from, place, later), twins.pairs.are_in(table)

  spec ordinal = twins.originals.objects[from].layout.ordinal

  require later_table.lookup(ordinal) == place.offset
  require every other: Int {
    other == ordinal or later_table.lookup(other) == table.lookup(other)
  }

  claim later.pairs.are_in(later_table)

  has_twin(twins, from)
  object_is_in_place(twins.originals, from)
  unfold twins.pairs.are_in(table)
  unfold later.pairs.are_in(later_table)
  prove every other, object in twins.pairs.found { object.layout.ordinal != ordinal } by {
    objects_are_apart(twins.originals.plan(), from, other)
  }

  prove not twins.pairs.sources.has(place.offset) by {
    unfold twins.pairs.match_up(twins.replica.objects)
  }
}
