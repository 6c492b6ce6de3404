// Each original's offset in the replica, by its ordinal.
//
// Clearing the whole table for a new collection would be a long pause. Instead each block of it is
// stamped with the collection that last wrote there, and cleared on its first write in the next.
import ./space { no_link }

const block_bits = 8

// No offset is this large.
const unset: u32 = 0xffff_ffff

internal type Forwarding { offsets: List<u32>, stamps: List<Int>, collection: Int = 0 }
  claim @offsets.size == @stamps.size << block_bits
  claim every stamp in @stamps { stamp <= @collection }

// What the table holds, as a plain map would give it.
internal spec fn Forwarding.lookup(self, ordinal: Int) -> u32? {
  offset = try @offsets.get(ordinal)
  if @stamps.get(ordinal / 256) == @collection and offset != unset { offset } else { none }
}

internal fn Forwarding.new(ordinal_limit: Size) -> Forwarding {
  block_count = (ordinal_limit >> block_bits) + 1
  Forwarding {
    offsets: List.filled(block_count << block_bits, 0),
    stamps: List.filled(block_count, 0),
  }
}

// Forgets every object.
internal fn Forwarding.restart(edit self) {
  claim every ordinal: Int {
    @lookup(ordinal) == if ordinal == 0 { no_link } else { none }
  }

  @collection += 1

  // A link to nowhere has ordinal 0, so this saves testing for one.
  @set(0, no_link)
}

internal inline fn Forwarding.get(self, ordinal: Int) -> u32? {
  claim result == @lookup(ordinal)

  if @stamps[ordinal >> block_bits] != @collection { return none }

  offset = @offsets[ordinal]
  if offset == unset { none } else { offset }
}

internal inline fn Forwarding.set(edit self, ordinal: Int, offset: u32) {
  claim offset == unset or @lookup(ordinal) == offset
  claim every other: Int {
    other == ordinal or @lookup(other) == (old self).lookup(other)
  }

  block = ordinal >> block_bits
  if @stamps[block] != @collection {
    @stamps[block] = @collection
    @offsets.chunk(block, 1 << block_bits).fill(unset)
  }

  @offsets[ordinal] = offset
}

internal spec fn Forwarding.has_room(self, ordinal_limit: Int) -> Bool {
  ordinal_limit <= @offsets.size
}
