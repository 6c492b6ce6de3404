// An *anchor* is where a space keeps a handle's object. Each is a link after the roots, so the
// copier treats a strong handle just as it does a root. A weak handle's anchor leaves that link
// empty, and uses the weak link that goes with it.
part of space

internal fn Space.anchor_count(self) -> Size { @weak.targets.size }

internal fn Space.anchor_cell(self, anchor: u32) -> Int { @cells.size - @anchor_count() + anchor }

// If the anchor has weak handles and the link leads nowhere, those count as cleared.
internal fn Space.set_weak_link(edit self, anchor: u32, link: u32, is_held: Bool) {
  claim if (old self).is_valid() and is_target(@objects, link) {
    sets_weak_link(old @weak, @weak, @objects, anchor, link)
      and sets_held(old @weak, @weak, anchor, is_held or link != no_link)
  }

  proof if @is_valid() and is_target(@objects, link) { ordinals_are_apart(self, link) }
  @weak.set(anchor, @layout_at(link), is_held)
}

// Returns the anchor that a field belongs to, if any.
internal inline fn Space.anchor_at(self, field: Size) -> u32? {
  anchor = field - @anchor_cell(0)
  if 0 <= anchor < @anchor_count() { u32(anchor) } else { none }
}

// Returns how many anchors are among the first words of a space, which begins with its roots.
internal fn Space.anchors_within(self, words: Size) -> Size {
  (words - 1 - @root_count()).clamp(0, @anchor_count())
}
