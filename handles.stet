// Which handles are in use. Each has an *anchor*, which is where a space keeps its object.
//
// The copier never sees this table, and a switch doesn't change it.

// Refers to an object across switches, until it's released. Use it only with the heap that it came
// from.
pub type Handle { slot: u32, internal readonly serial: Int where it > unused }

Handle is Equal

// Every handle is in use.
pub data NoHandle { limit: Int }

NoHandle is Shown {
  fn text(self) -> Text { "no handle is free, and the heap's limit is {@limit}" }
}

// No handle has this serial.
const unused = 0

// A slot has the serial of the handle that's in it, so an older one is told apart.
internal data Slot { serial: Int = unused, anchor: u32 = 0, is_weak: Bool = false }

// No table has this many slots.
const no_slot: u32 = 0xffff_ffff

// The handles that share an anchor are chained by their slots, in the order that they were taken.
data Neighbors { older: u32 = no_slot, newer: u32 = no_slot }

// There are as many anchors as slots, so one is free whenever a slot is.
internal type HandleTable {
  slots: List<Slot>,
  free_slots: List<u32>,
  // Each slot's place in its chain.
  neighbors: List<Neighbors>,
  // The slot of each anchor's newest handle.
  newest: List<u32>,
  free_anchors: List<u32>,
  internal readonly last_serial: Int = unused,
  // How many weak handles are in use, cleared or not.
  internal readonly weak_count: Size = 0,
}
  claim @neighbors.size == @slots.size and @newest.size == @slots.size and @slots.size < no_slot
  claim every slot in @slots {
    unused <= slot.serial <= @last_serial and slot.anchor < @slots.size
  }
  claim @last_serial >= unused
  claim every method { @last_serial >= old @last_serial }
  claim are_distinct(@free_slots) and are_distinct(@free_anchors)
  claim every index in @free_slots { @slots.get(index) is some(slot) and slot.serial == unused }
  claim every anchor in @free_anchors { @newest.get(anchor) == no_slot }
  claim @free_slots.size == @slots.count(slot => slot.serial == unused)
  claim @weak_count == @slots.count(slot => slot.serial != unused and slot.is_weak)
  // An anchor's chain has all of its handles, and no others.
  claim every anchor, head in @newest { head == no_slot or is_on(@slots, head, anchor) }
  claim every index, slot in @slots {
    slot.serial == unused or is_chained(@slots, @neighbors, @newest, index)
  }
  claim every i, a in @slots {
    every j, b in @slots { i == j or a.serial == unused or a.serial != b.serial }
  }

// Whether this slot has a handle with this anchor.
spec fn is_on(slots: [Slot], index: Int, anchor: Int) -> Bool {
  slots.get(index) is some(slot) and slot.serial != unused and slot.anchor == anchor
}

// Whether a handle's neighbors are the last one before it on its anchor, and the first one after.
spec fn is_chained(slots: [Slot], neighbors: [Neighbors], newest: [u32], index: Int) -> Bool {
  Slot { serial, anchor, .. } = slots.get(index) else return false
  Neighbors { older, newer } = neighbors.get(index) else return false
  (newest.get(anchor) == index) == (newer == no_slot)
    and (older == no_slot or (is_on(slots, older, anchor) and slots[older].serial < serial))
    and (newer == no_slot or (is_on(slots, newer, anchor) and slots[newer].serial > serial))
    and newest.get(anchor) != no_slot
    and every other, slot in slots {
      other == index
        or not is_on(slots, other, anchor)
        or (older != no_slot and slot.serial <= slots[older].serial)
        or (newer != no_slot and slot.serial >= slots[newer].serial)
    }
}

spec fn are_distinct(indexes: [u32]) -> Bool {
  every i in 0..indexes.size, j in 0..i { indexes[i] != indexes[j] }
}

internal fn HandleTable.new(handle_count: Size) -> HandleTable {
  require handle_count < no_slot
  claim result.free_count() == handle_count and result.limit() == handle_count

  all = List.filled_by(handle_count, index => u32(handle_count - 1 - index))
  HandleTable {
    slots: List.filled(handle_count, Slot {}),
    free_slots: all,
    neighbors: List.filled(handle_count, Neighbors {}),
    newest: List.filled(handle_count, no_slot),
    free_anchors: all,
  }
}

internal fn HandleTable.limit(self) -> Size { @slots.size }

internal fn HandleTable.free_count(self) -> Size { @free_slots.size }

// Returns none if the handle has been released.
internal inline fn HandleTable.find(self, handle: Handle) -> Slot? {
  slot = try @slots.get(handle.slot)
  if slot.serial == handle.serial { slot } else { none }
}

internal inline fn HandleTable.slot_of(self, handle: Handle) -> Slot {
  @find(handle) else panic("this handle has been released, or is from another heap")
}

// Returns one of the handles that have this anchor, and panics if none does.
internal fn HandleTable.newest_on(self, anchor: u32) -> Handle {
  claim @find(result) is some(found) and found.anchor == anchor

  slot = @newest[anchor]
  Handle { slot, serial: @slots[slot].serial }
}

// Whether any handle has this anchor.
internal spec fn HandleTable.uses_anchor(self, anchor: u32) -> Bool {
  any handle: Handle { @find(handle) is some(slot) and slot.anchor == anchor }
}

// The handle gets an anchor of its own, unless it's given one that's in use.
internal fn HandleTable.add(edit self, is_weak: Bool, shared: u32?) -> Handle fails NoHandle {
  require shared is not some(used) or @newest[used] != no_slot
  claim fails == ((old self).free_count() == 0) and @limit() == (old self).limit()
  claim if fails NoHandle(refusal) { refusal.limit == @limit() and identical(self, old self) }
  claim if succeeds {
    @free_count() == (old self).free_count() - 1
      and result.serial == @last_serial
      and @last_serial > old @last_serial
      and (old self).find(result) is none
      and every other: Handle { other == result or @find(other) == (old self).find(other) }
  }

  claim if succeeds {
    @find(result) is some(slot)
      and slot.is_weak == is_weak
      and if shared is some(anchor) {
        slot.anchor == anchor
      } else {
        not (old self).uses_anchor(slot.anchor)
      }
  }

  slot = @free_slots.pop() else fail NoHandle { limit: @limit() }
  anchor = shared else @free_anchors.pop() else panic("an anchor is free whenever a slot is")
  older = replace(edit @newest[anchor], slot)
  if older != no_slot { @neighbors[older].newer = slot }
  @neighbors[slot] = Neighbors { older }
  @last_serial += 1
  if is_weak { @weak_count += 1 }
  @slots[slot] = Slot { serial: @last_serial, anchor, is_weak }
  Handle { slot, serial: @last_serial }
}

// Returns the handle's anchor, if no other has it.
internal fn HandleTable.remove(edit self, handle: Handle) -> u32? {
  claim (old self).find(handle) is not none and @find(handle) is none
  claim @free_count() == (old self).free_count() + 1 and @limit() == (old self).limit()
  claim every other: Handle { other == handle or @find(other) == (old self).find(other) }
  claim if result is some(anchor) {
    anchor == (old self).slot_of(handle).anchor and not @uses_anchor(anchor)
  } else {
    @uses_anchor((old self).slot_of(handle).anchor)
  }

  Slot { anchor, is_weak, .. } = @slot_of(handle)
  if is_weak { @weak_count -= 1 }
  @slots[handle.slot] = Slot {}
  @free_slots.push(handle.slot)
  Neighbors { older, newer } = @neighbors[handle.slot]
  if older != no_slot { @neighbors[older].newer = newer }
  if newer != no_slot { @neighbors[newer].older = older } else { @newest[anchor] = older }
  if @newest[anchor] != no_slot {
    prove @find(@newest_on(anchor)) is some(slot) and slot.anchor == anchor
    return none
  }

  @free_anchors.push(anchor)
  anchor
}
