// Which handles are in use. Each has an *anchor*, which is where a space keeps its object.
//
// The copier never sees this table, and a switch doesn't change it.

// Refers to an object across switches, until it's released. Use it only with the heap that it came
// from.
pub type Handle { slot: u32, serial: Int }

Handle is Equal

// Every handle is in use.
pub data NoHandle { limit: Int }

NoHandle is Shown {
  fn text(self) -> Text { "no handle is free, and the heap's limit is {@limit}" }
}

// No handle has this serial.
const unused = 0

// A slot has the serial of the handle that's in it, so an older one is told apart.
data Slot { serial: Int = unused, anchor: u32 = 0 }

// There are as many anchors as slots, so one is free whenever a slot is.
internal type HandleTable {
  slots: List<Slot>,
  free_slots: List<u32>,
  // How many handles have each anchor.
  sharers: List<u32>,
  free_anchors: List<u32>,
  last_serial: Int = unused,
}

internal fn HandleTable.new(handle_count: Size) -> HandleTable {
  all = List.filled_by(handle_count, index => u32(handle_count - 1 - index))
  HandleTable {
    slots: List.filled(handle_count, Slot {}),
    free_slots: all,
    sharers: List.filled(handle_count, 0),
    free_anchors: all,
  }
}

internal fn HandleTable.free_count(self) -> Size { @free_slots.size }

internal inline fn HandleTable.anchor_of(self, handle: Handle) -> u32 {
  if @slots.get(handle.slot) is some(slot) and slot.serial == handle.serial { return slot.anchor }
  panic("this handle has been released, or is from another heap")
}

// The handle gets an anchor of its own, unless it's given one that's in use.
internal fn HandleTable.add(edit self, shared: u32?) -> Handle fails NoHandle {
  slot = @free_slots.pop() else fail NoHandle { limit: @slots.size }
  anchor = shared else @free_anchors.pop() else panic("an anchor is free whenever a slot is")
  @sharers[anchor] += 1
  @last_serial += 1
  @slots[slot] = Slot { serial: @last_serial, anchor }
  Handle { slot, serial: @last_serial }
}

// Returns the handle's anchor, if no other has it.
internal fn HandleTable.remove(edit self, handle: Handle) -> u32? {
  anchor = @anchor_of(handle)
  @slots[handle.slot] = Slot {}
  @free_slots.push(handle.slot)
  @sharers[anchor] -= 1
  if @sharers[anchor] > 0 { return none }

  @free_anchors.push(anchor)
  anchor
}
