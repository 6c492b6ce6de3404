type Anchor = u32 where it < 6

test "it matches a plain set, and picks a member unless there's none" (puts: List<(Anchor, Bool)>) {
  var set = AnchorSet.new(6), plain = Set<u32>()
  for (anchor, is_member) in puts {
    set.put(anchor, is_member)
    if is_member { _ = plain.add(anchor) } else { _ = plain.swap_remove(anchor) }

    for other in 0..6 { expect set.has(u32(other)) == plain.has(u32(other)) }
    expect if set.pick() is some(picked) { plain.has(picked) } else { plain.is_empty() }
  }
}
