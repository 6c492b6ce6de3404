// Why each weak link of the replica leads to the twin of where it led, or nowhere if there's none.
part of copier

// All that the weak links depend on, which leaves out what the replica's fields hold.
spec data WeakWork {
  originals: Space,
  known: WeakLinks,
  pairs: Pairs,
  replica_objects: SpecMap<u32, Placed>,
  replica_weak: WeakLinks,
}

spec fn Twins.weak_work(self, known: WeakLinks) -> WeakWork {
  WeakWork {
    originals: @originals,
    known,
    pairs: @pairs,
    replica_objects: @replica.objects,
    replica_weak: @replica.weak,
  }
}

spec fn Copier.weak_work(self) -> WeakWork { @work().twins.weak_work(@known_weak) }

spec fn WeakWork.is_sized(self) -> Bool { @replica_weak.targets.size == @originals.anchor_count() }

// The replica's link is right for now, and the copier can find it again from the original.
spec fn WeakWork.has_copied(self, anchor: u32) -> Bool {
  opaque

  @originals.weak.targets.get(anchor) is some(link)
    and has_weak_link(@known, @originals.objects, anchor, link)
    and has_weak_link(@replica_weak, @replica_objects, anchor, @pairs.forward(link) else no_link)
    and @replica_weak.is_held(anchor) == @originals.weak.is_held(anchor)
}

// Each anchor that the scan has passed has been copied, unless it's in the log.
spec fn WeakWork.is_right(self, entries: [Entry], scanned: Size) -> Bool {
  opaque

  @is_sized() and every anchor: u32 {
    anchor >= @originals.anchors_within(scanned)
      or is_logged(entries, @originals.anchor_cell(anchor))
      or @has_copied(anchor)
  }
}

spec fn Copier.has_right_weak_links(self) -> Bool { @weak_work().is_right(@seen.entries, @scanned) }

spec fn WeakWork.is_kept_in(self, later: WeakWork) -> Bool {
  later.is_sized() and every anchor: u32 {
    if @has_copied(anchor) { later.has_copied(anchor) }
  }
}

proof fn writers_keep_weak_links(work: WeakWork, seen: Snapshot, scanned: Size, now: Snapshot) {
  require identical(work.originals, seen.originals), work.is_right(seen.entries, scanned)
  require seen.leads_to(now)

  spec later = WeakWork { ..work, originals: now.originals }
  claim later.is_right(now.entries, scanned)
}

proof fn weak_link_is_looked_up(work: Work, anchor: u32) {
  spec (originals, replica, pairs) = (work.twins.originals, work.twins.replica, work.twins.pairs)

  require work.is_sound(), anchor < originals.anchor_count()

  spec link = originals.weak.targets[anchor]
  claim replica.is_valid() and originals.layout_at(link) returns _
  claim work.forwarding.lookup(originals.layout_at(link).ordinal) == pairs.forward(link)
  claim is_target(replica.objects, pairs.forward(link) else no_link)
  claim is_target(originals.objects, link) and originals.is_whole() and work.twins.are_paired()

  unfold work.is_sound()
  ordinals_are_apart(originals, link)
  space_reads_layouts(originals, link)
  link_is_looked_up(work, link, originals.layout_at(link))
  has_twin(work.twins, link)
}

// No other anchor leads to the same object, in either space.
proof fn copying_keeps_weak_links(work: Work, known: WeakLinks, anchor: u32, later: WeakWork) {
  spec (originals, replica, pairs) = (work.twins.originals, work.twins.replica, work.twins.pairs)
  spec before = work.twins.weak_work(known)

  require work.is_sound(), anchor < originals.anchor_count(), before.is_sized()

  spec link = originals.weak.targets[anchor]

  require identical(later, WeakWork {
    ..before,
    known: later.known,
    replica_weak: later.replica_weak,
  })

  require sets_weak_link(known, later.known, originals.objects, anchor, link)
  require sets_weak_link(
    replica.weak,
    later.replica_weak,
    replica.objects,
    anchor,
    pairs.forward(link) else no_link,
  )

  require sets_held(replica.weak, later.replica_weak, anchor, originals.weak.is_held(anchor))

  claim before.is_kept_in(later) and later.has_copied(anchor)

  weak_link_is_looked_up(work, anchor)
  unfold are_weak_links_of(originals.weak, originals.objects)
  has_twin(work.twins, link)
  prove every other: u32 {
    if before.has_copied(other) { later.has_copied(other) }
  } by {
    has_twin(work.twins, originals.weak.targets[other])
  }
}

// What's known of an anchor that has yet to be copied may be stale, but mending that does no harm.
proof fn finding_keeps_weak_links(
  twins: Twins,
  known: WeakLinks,
  original: Layout,
  place: Layout,
  later: Twins,
) {
  require twins.lack(original),
    twins.gain(original.offset, place, later),
    twins.weak_work(known).is_sized()
  require known.anchor_of(original) returns _
  require if known.anchor_of(original) is some(anchor) {
    sets_weak_link(
      twins.replica.weak, later.replica.weak, later.replica.objects, anchor, place.offset,
    ) and sets_held(twins.replica.weak, later.replica.weak, anchor, true)
  } else {
    identical(later.replica.weak, twins.replica.weak)
  }

  claim twins.weak_work(known).is_kept_in(later.weak_work(known))

  object_is_in_place(twins.originals, original.offset)
}

// A weak link leads to its object's twin, and is cleared just if there's none. The same anchors
// have weak handles.
spec fn Twins.have_same_weak_links(self) -> Bool {
  @replica.anchor_count() == @originals.anchor_count() and every anchor: u32 {
    if @originals.weak.targets.get(anchor) is some(link) {
      @replica.weak.targets.get(anchor) == (@pairs.forward(link) else no_link)
        and @replica.weak.is_held(anchor) == @originals.weak.is_held(anchor)
    }
  }
}

proof fn finished_weak_links_match(work: Work, known: WeakLinks) {
  spec (originals, replica) = (work.twins.originals, work.twins.replica)
  spec weak_work = work.twins.weak_work(known)

  require work.is_sound(), work.entries.is_empty(), weak_work.is_right(work.entries, replica.used)

  claim work.twins.have_same_weak_links() and are_weak_links_of(replica.weak, replica.objects)
  claim replica.root_count() >= 0

  object_is_in_place(replica, replica.roots_offset)
  prove every anchor: u32 {
    anchor >= originals.anchor_count() or weak_work.has_copied(anchor)
  }
}

internal proof fn anchor_matches(before: Space, after: Space, pairs: Pairs, anchor: u32) {
  require before.is_whole(), is_replica_of(before, after, pairs), anchor < before.anchor_count()

  spec cell = before.anchor_cell(anchor)
  spec weak = before.weak.targets[anchor]
  claim after.anchor_cell(anchor) == cell and after.anchor_count() == before.anchor_count()
  claim 0 <= cell < before.cells.size and after.cells.size == before.cells.size
  claim pairs.forward(before.cells[cell]) == after.cells[cell]
  claim (before.cells[cell] == no_link) == (after.cells[cell] == no_link)
  claim after.weak.targets[anchor] == (pairs.forward(weak) else no_link)
  claim weak == no_link or pairs.forward(weak) != no_link

  unfold is_replica_of(before, after, pairs)
  link_matches(before, after, pairs, before.roots_offset, cell - before.roots_offset)
  ordinals_are_apart(after, no_link)
}

internal proof fn same_anchors_are_held(before: Space, after: Space, pairs: Pairs) {
  require is_replica_of(before, after, pairs)
  claim every anchor: u32 { after.weak.is_held(anchor) == before.weak.is_held(anchor) }
}
