// A space's weak links, one for each anchor. They're apart from its cells, so no scan follows them.
//
// All of an object's weak handles share one anchor, which can be looked up from the object. So the
// copier mends them all with one store, however late it finds that object.
import ./anchor_set { AnchorSet }
import ./layout { Layout }

internal type WeakLinks {
  // Each anchor's object, by its offset. It's 0 if there's none.
  internal readonly targets: List<u32>,
  // This is boxed to keep a space small, and is none if there are no anchors.
  internal readonly index: Box<AnchorIndex>?,
}
  claim if @index is some(index) {
    every anchor in index.cleared.list() { @targets.get(anchor) == 0 }
  }

// The ways to find an anchor.
internal data AnchorIndex {
  // Each object's anchor, by its ordinal. Clearing this would be a long pause, so it's never done,
  // and an entry only counts if that anchor leads back to the object.
  by_ordinal: List<u32>,
  // The anchors that have weak handles and no object.
  cleared: AnchorSet,
}

// The system only maps what's used.
internal fn WeakLinks.new(anchor_count: Size, ordinal_limit: Size) -> WeakLinks {
  if anchor_count == 0 { return WeakLinks.empty() }

  index = AnchorIndex {
    by_ordinal: List.filled(ordinal_limit, 0),
    cleared: AnchorSet.new(anchor_count),
  }

  WeakLinks { targets: List.filled(anchor_count, 0), index: Box.of(index) }
}

internal fn WeakLinks.empty() -> WeakLinks { WeakLinks { targets: [], index: none } }

// Has the system map all of it. Only call this while no anchor is in use.
internal fn WeakLinks.touch_all(edit self) {
  edit index = @index else return
  @targets.fill(0)
  index.by_ordinal.fill(0)
  index.cleared.touch_all()
}

internal inline fn WeakLinks.anchor_of(self, object: Layout) -> u32? {
  anchor = try (try @index).by_ordinal.get(object.ordinal)
  if @targets[anchor] == object.offset { anchor } else { none }
}

// A link to nowhere has a layout too, whose offset and ordinal are 0. With that, the anchor counts
// as cleared if it has weak handles.
internal inline fn WeakLinks.set(edit self, anchor: u32, object: Layout, is_held: Bool = false) {
  edit index = @index else panic("there are anchors")
  @targets[anchor] = object.offset
  index.by_ordinal[object.ordinal] = anchor
  index.cleared.put(anchor, is_held and object.offset == 0)
}

internal inline fn WeakLinks.is_cleared(self, anchor: u32) -> Bool {
  @index is some(index) and index.cleared.has(anchor)
}

// Whether an anchor has weak handles, cleared or not.
internal inline fn WeakLinks.is_held(self, anchor: u32) -> Bool {
  @targets.get(anchor) is some(link) and (link != 0 or @is_cleared(anchor))
}

internal fn WeakLinks.cleared_anchor(self) -> u32? { (try @index).cleared.pick() }
