// The inside of the table. holding.tests has handles as a program sees them.
import random

test "an anchor leads back to its newest handle, whichever others are released" (seed: u32) {
  var rng = random.new(seed), handles = HandleTable.new(8), held = List<Handle>()
  for _ in 0..200 {
    index = rng.below(8)
    if index < held.size and rng.below(2) == 0 {
      handle = held.remove(index)
      anchor = handles.slot_of(handle).anchor
      is_shared = held.any(other => handles.slot_of(other).anchor == anchor)
      expect handles.remove(handle) == if is_shared { none } else { anchor }
    } else if held.size < 8 {
      shared = held.get(index).map(other => handles.slot_of(other).anchor)
      held.push(handles.add(is_weak: true, shared))
    }

    for handle in held {
      anchor = handles.slot_of(handle).anchor
      newest = try held.last_where(other => handles.slot_of(other).anchor == anchor)
      expect handles.newest_on(anchor) == newest
    }
  }
}
