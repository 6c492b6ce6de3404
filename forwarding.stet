// Each original's offset in the replica, by its ordinal.
//
// Clearing the whole table for a new collection would be a long pause. Instead each block of it is
// stamped with the collection that last wrote there, and cleared on its first write in the next.
import ./space { no_link }

const block_bits = 8

// No offset is this large.
const unset: u32 = 0xffff_ffff

internal type Forwarding { offsets: List<u32>, stamps: List<Int>, collection: Int = 0 }

internal fn Forwarding.new(ordinal_limit: Size) -> Forwarding {
  block_count = (ordinal_limit >> block_bits) + 1
  Forwarding {
    offsets: List.filled(block_count << block_bits, 0),
    stamps: List.filled(block_count, 0),
  }
}

// Forgets every object.
internal fn Forwarding.restart(edit self) {
  @collection += 1

  // A link to nowhere has ordinal 0, so this saves testing for one.
  @set(0, no_link)
}

internal inline fn Forwarding.get(self, ordinal: Int) -> u32? {
  if @stamps[ordinal >> block_bits] != @collection { return none }

  offset = @offsets[ordinal]
  if offset == unset { none } else { offset }
}

internal inline fn Forwarding.set(edit self, ordinal: Int, offset: u32) {
  block = ordinal >> block_bits
  if @stamps[block] != @collection {
    @stamps[block] = @collection
    @offsets.chunk(block, 1 << block_bits).fill(unset)
  }

  @offsets[ordinal] = offset
}

internal spec fn Forwarding.has_room(self, ordinal_limit: Int) -> Bool {
  ordinal_limit <= @offsets.size and @offsets.size == @stamps.size << block_bits
}
