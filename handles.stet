// Which handles are in use. Each has an *anchor*, which is where a space keeps its object.
//
// The copier never sees this table, and a switch doesn't change it.

// Refers to an object across switches, until it's released. Use it only with the heap that it came
// from.
pub type Handle { slot: u32, serial: Int }

Handle is Equal

// Every handle is in use.
pub data NoHandle { limit: Int }

NoHandle is Shown {
  fn text(self) -> Text { "no handle is free, and the heap's limit is {@limit}" }
}

// No handle has this serial.
const unused = 0

// A slot has the serial of the handle that's in it, so an older one is told apart.
data Slot { serial: Int = unused }

internal type HandleTable { slots: List<Slot>, free_slots: List<u32>, last_serial: Int = unused }

internal fn HandleTable.new(handle_count: Size) -> HandleTable {
  HandleTable {
    slots: List.filled(handle_count, Slot {}),
    free_slots: List.filled_by(handle_count, index => u32(handle_count - 1 - index)),
  }
}

internal fn HandleTable.free_count(self) -> Size { @free_slots.size }

internal inline fn HandleTable.anchor_of(self, handle: Handle) -> u32 {
  if @slots.get(handle.slot) is some(slot) and slot.serial == handle.serial { return handle.slot }
  panic("this handle has been released, or is from another heap")
}

internal fn HandleTable.add(edit self) -> Handle fails NoHandle {
  slot = @free_slots.pop() else fail NoHandle { limit: @slots.size }
  @last_serial += 1
  @slots[slot] = Slot { serial: @last_serial }
  Handle { slot, serial: @last_serial }
}

// Returns the anchor that the handle had.
internal fn HandleTable.remove(edit self, handle: Handle) -> u32 {
  anchor = @anchor_of(handle)
  @slots[handle.slot] = Slot {}
  @free_slots.push(handle.slot)
  anchor
}
