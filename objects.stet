// How a program reads objects, from a Heap or an Editor.
import ./handles { Handle, HandleTable, Slot }
import ./layout { Layout }
import ./space { Ref, Space }

// Whatever objects can be read from. A read panics if the object has no such field.
pub trait Objects {
  internal space(self) -> read Space uses nothing
  internal handle_table(self) -> read HandleTable uses nothing
}

pub inline fn Objects.root(self, index: Int) -> Ref? uses nothing {
  space = @space()
  space.check_root(index)
  space.link_at(space.roots_offset + index)
}

// Returns a handle's object, or none if it's weak and a switch has dropped that. It panics if the
// handle has been released.
pub inline fn Objects.target(self, handle: Handle) -> Ref? uses nothing {
  space = @space()
  Slot { anchor, is_weak, .. } = @handle_table().slot_of(handle)
  if is_weak {
    space.follow(space.weak.targets[anchor])
  } else {
    space.link_at(space.anchor_cell(anchor))
  }
}

// Returns a weak handle that's been cleared and not yet released, or none if there's no such
// handle. It takes constant time, and gives the same one until there's a release or a switch.
pub fn Objects.cleared_handle(self) -> Handle? uses nothing {
  @handle_table().newest_on(try @space().weak.cleared_anchor())
}

// Returns how many more handles can be taken.
pub fn Objects.free_handles(self) -> Size uses nothing { @handle_table().free_count() }

pub inline fn Objects.link(self, object: Ref, index: Int) -> Ref? uses nothing {
  space = @space()
  space.link_at(space.layout_of(object).link_offset(index))
}

pub inline fn Objects.number(self, object: Ref, index: Int) -> Int uses nothing {
  space = @space()
  space.numbers[space.layout_of(object).number_offset(index)]
}

// Lends all of an object's numbers, without copying them.
pub inline fn Objects.numbers(self, object: Ref) -> [Int] uses nothing {
  from self

  space = @space()
  Layout { shape, offset, numbers_start, .. } = space.layout_of(object)

  // A caller that picks a link by these numbers would otherwise wait for memory twice.
  space.cells.prefetch(offset)
  space.numbers[numbers_start..numbers_start + shape.number_count]
}

pub fn Objects.link_count(self, object: Ref) -> Size uses nothing {
  @space().layout_of(object).shape.link_count
}

pub fn Objects.is_mutable(self, object: Ref) -> Bool uses nothing {
  @space().layout_of(object).shape.is_mutable
}
