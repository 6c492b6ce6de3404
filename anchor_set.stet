// A set of anchors. Adding one, removing one and picking one each take constant time.

// The first `size` members are in the set. A position only counts if it leads back to its anchor.
internal type AnchorSet { members: List<u32>, positions: List<u32>, size: Size = 0 }
  claim @size <= @members.size and @members.size == @positions.size
  claim every position in 0..@size { @positions.get(@members[position]) == position }

// The system only maps what's used.
internal fn AnchorSet.new(anchor_count: Size) -> AnchorSet {
  AnchorSet { members: List.filled(anchor_count, 0), positions: List.filled(anchor_count, 0) }
}

// Empties the set, and has the system map all of it.
internal fn AnchorSet.touch_all(edit self) {
  @members.fill(0)
  @positions.fill(0)
  @size = 0
}

internal fn AnchorSet.list(self) -> [u32] { @members[..@size] }

internal inline fn AnchorSet.has(self, anchor: u32) -> Bool {
  claim result == @list().has(anchor)

  @positions.get(anchor) is some(position) and position < @size and @members[position] == anchor
}

internal fn AnchorSet.pick(self) -> u32? {
  claim if result is some(anchor) {
    @has(anchor)
  } else {
    every other: u32 { not @has(other) }
  }

  @list().last()
}

// Puts an anchor in the set, or takes it out.
internal inline fn AnchorSet.put(edit self, anchor: u32, is_member: Bool) {
  claim every other: u32 {
    @has(other) == if other == anchor { is_member } else { (old self).has(other) }
  }

  claim if (old self).has(anchor) == is_member { identical(self, old self) }

  if @has(anchor) == is_member { return }

  if is_member {
    @members[@size] = anchor
    @positions[anchor] = u32(@size)
    @size += 1
  } else {
    @size -= 1
    (last, gap) = (@members[@size], @positions[anchor])
    @members[gap] = last
    @positions[last] = gap
  }
}
