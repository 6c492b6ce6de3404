// Why a replica that's made with no change meanwhile holds no garbage.
part of copier

// Whether these offsets include the roots', and every one that a link of theirs leads to.
spec fn is_closed(originals: Space, offsets: SpecSet<u32>) -> Bool {
  offsets.has(originals.roots_offset) and every from: u32, cell: Int {
    if offsets.has(from) and originals.owns(from, cell) and 0 <= cell < originals.cells.size {
      offsets.has(originals.cells[cell])
    }
  }
}

internal spec fn is_reachable(originals: Space, offset: u32) -> Bool {
  opaque

  every offsets: SpecSet<u32> {
    if is_closed(originals, offsets) { offsets.has(offset) }
  }
}

internal spec fn Pairs.are_reachable(self, originals: Space) -> Bool {
  opaque

  every from, _ in @found { is_reachable(originals, from) }
}

// Until it's disturbed, a copier has no write to replay, and all that it's found can be reached.
spec fn Copier.has_no_garbage(self) -> Bool {
  @is_disturbed
    or (@seen.entries.is_empty()
      and @unapplied.is_empty()
      and @pairs.are_reachable(@seen.originals))
}

proof fn roots_are_reachable(originals: Space, to: u32) {
  claim Pairs {}.with_pair(originals, originals.roots_offset, to).are_reachable(originals)
}

proof fn link_is_reachable(originals: Space, from: u32, cell: Int) {
  require is_reachable(originals, from),
    originals.owns(from, cell),
    0 <= cell < originals.cells.size
  claim is_reachable(originals, originals.cells[cell])
}

proof fn found_object_is_reachable(work: Work, cell: Int, from: u32, to: u32) {
  spec (originals, replica, pairs) = (work.twins.originals, work.twins.replica, work.twins.pairs)

  require work.is_sound(),
    work.entries.is_empty(),
    work.writes.is_empty(),
    pairs.are_reachable(originals)
  require times_in(work.spans, cell) > 0, from == replica.value(cell)

  claim pairs.with_pair(originals, from, to).are_reachable(originals)

  span_is_in_use(work, cell)
  unfold pairs.are_reachable(originals)
  unfold replica.is_in_use(cell)
  unfold work.is_sound()
  prove every owner: u32 {
    if replica.owns(owner, cell) { is_reachable(originals, from) }
  } by {
    field_is_right(work, owner, cell)
    span_is_copied(work, owner, cell)
    has_source(work.twins, owner)
    unfold work.is_right(owner, cell)
    link_is_reachable(originals, pairs.sources[owner], work.twins.source_of(owner, cell))
  }
}

// Whether the replica takes just the words of objects that could be reached in the originals.
internal spec fn is_compact(originals: Space, replica: Space, pairs: Pairs) -> Bool {
  is_part_of(pairs.found, originals.objects)
    and pairs.are_reachable(originals)
    and replica.used == words_in(pairs.found)
}

// The other way round, a finished replica lacks nothing that can be reached.
internal proof fn reachable_has_twin(before: Space, after: Space, pairs: Pairs, offset: u32) {
  require is_replica_of(before, after, pairs), is_reachable(before, offset)
  claim pairs.forward(offset) is not none

  spec kept = SpecSet.of(pairs.moved.keys()).with_key(no_link)
  prove every from: u32, cell: Int {
    if kept.has(from) and before.owns(from, cell) and 0 <= cell < before.cells.size {
      kept.has(before.cells[cell])
    }
  } by {
    field_is_in_place(before, from, cell)
    ordinals_are_apart(before, no_link)
    link_matches(before, after, pairs, from, cell - from)
  }
}
