// Allocation and writes, and the barrier that logs them.
import ./handles { Handle, HandleTable, NoHandle }
import ./layout { Layout, Shape, class_count, size_of }
import ./objects { Objects }
import ./space {
  Placed, Ref, Space, WordCount, are_weak_links_of, sets_held, sets_weak_link, field_has_one_owner,
  is_target, link_is_target, no_link, object_is_in_place, stores_keep_valid,
}
import ./weak_links { WeakLinks }
import ./write_log { Entry, Snapshot, WriteLog, is_logged, leads_on }

part proofs/editor

// Reads, writes and makes objects during one change. No object moves while it exists.
pub unique type Editor {
  internal originals: Space,
  internal log: WriteLog,
  internal readonly handles: HandleTable,
  internal readonly is_logging: Bool = false,
  // Every object is known to be reachable, until one is made, a link is set or a strong handle is
  // released.
  internal readonly is_all_live: Bool = false,
  // Since the last switch, a take has failed that a collection might have freed a handle for.
  internal readonly wants_collection: Bool = false,
  // This goes up as each logged change begins.
  change_number: Int = 0,
  // The copier has never seen an object that this change made, so writes to it needn't be logged.
  // There's one of these for each class.
  first_made: List<Made>,
  // How things stood when logging last started.
  internal readonly at_start: ProofOnly<Snapshot>,
}

// The first mutable object of a class that some change made.
data Made { change_number: Int = 0, ordinal: Int = 0 }

internal fn Editor.new(take originals: Space) -> Editor {
  claim if originals.is_whole() { result.is_in_order() }
  claim if every anchor: u32 { not originals.weak.is_held(anchor) } { result.has_right_anchors() }

  log = WriteLog.new(originals.capacity, originals.field_count())
  spec now = Snapshot { originals, entries: log.entries }
  Editor {
    handles: HandleTable.new(originals.anchor_count()),
    originals,
    log,
    first_made: List.filled(class_count, Made {}),
    at_start: proof_only(now),
  }
}

// From now on, writes to the objects that already exist are logged.
internal fn Editor.start_logging(edit self) {
  claim if (old self).is_in_order() { @is_in_order() }

  @is_logging = true
  @change_number += 1
  @at_start = proof_only(@now())
}

internal fn Editor.stop_logging(edit self) { @is_logging = false }

// Call this only after a collection that had no change in it.
internal fn Editor.note_all_live(edit self) { @is_all_live = true }

internal fn Editor.note_switch(edit self) { @wants_collection = false }

pub Editor is Objects {
  fn space(self) -> read Space uses nothing { @originals }

  fn handle_table(self) -> read HandleTable uses nothing { @handles }
}

// An object didn't fit. Garbage is only given back at a safepoint, so ask for the room there.
pub data NoRoom { wanted: Int, room: Int }

NoRoom is Shown {
  fn text(self) -> Text {
    "an object needs {@wanted} words, and {@room} are free until a safepoint"
  }
}

// Makes an object whose links lead nowhere and whose numbers are 0.
pub inline fn Editor.new_mutable(edit self, link_count: Size, number_count: Size) -> Ref
    fails NoRoom {
  claim fails == (size_of(link_count, number_count) > old @originals.room())
  claim if succeeds { not @is_all_live } else { identical(self, old self) }
  claim @log.entries == old @log.entries
  claim if (old self).is_in_order() { makes_only(old self, self) and (fails or @knows(result)) }
  claim if (old self).is_in_order() and succeeds {
    @is_mutable(result)
      and (@link_count(result), @numbers(result).size) == (link_count, number_count)
      and (every index in 0..link_count { @link(result, index) is none })
      and every number in @numbers(result) { number == 0 }
  }

  layout = @allocate(link_count, number_count, is_mutable: true)
  spec placed = @originals
  Layout { shape, offset, numbers_start, ordinal } = layout
  edit first = @first_made[shape.class()]
  if first.change_number != @change_number {
    first = Made { change_number: @change_number, ordinal }
  }

  @originals.cells[offset..offset + link_count].fill(no_link)
  @originals.numbers[numbers_start..numbers_start + number_count].fill(0)
  proof if (old self).is_in_order() {
    new_object_keeps_order(old self, placed, self, layout)
    object_is_in_place(@originals, offset)
  }

  @originals.ref_at(offset)
}

// Makes an object that can never be written to.
pub inline fn Editor.new_immutable(edit self, links: [Ref?], numbers: [Int]) -> Ref fails NoRoom {
  claim fails == (size_of(links.size, numbers.size) > old @originals.room())
  claim if succeeds { not @is_all_live } else { identical(self, old self) }
  claim @log.entries == old @log.entries
  spec is_proper = (old self).is_in_order() and every link in links { (old self).knows(link) }
  claim if is_proper { makes_only(old self, self) and (fails or @knows(result)) }
  claim if is_proper and succeeds {
    not @is_mutable(result)
      and @link_count(result) == links.size
      and @numbers(result) == numbers
      and every index in 0..links.size { @link(result, index) == links[index] }
  }

  layout = @allocate(links.size, numbers.size, is_mutable: false)
  spec placed = @originals
  Layout { offset, numbers_start, .. } = layout
  for index, link in links {
    invariant if is_proper {
      every cell in 0..placed.cells.size {
        if offset <= cell < offset + index {
          is_target(placed.objects, @originals.cells[cell])
            and leads_to(@originals, cell, links[cell - offset])
        } else {
          @originals.cells[cell] == placed.cells[cell]
        }
      }
    }

    @originals.cells[offset + index] = @link_to(link)
  }

  @originals.numbers[numbers_start..numbers_start + numbers.size].copy_from(numbers)
  proof if is_proper {
    object_is_in_place(placed, offset)
    new_object_keeps_order(old self, placed, self, layout)
    object_is_in_place(@originals, offset)
    if @originals.objects.has(no_link) { object_is_in_place(@originals, no_link) }
  }

  @originals.ref_at(offset)
}

inline fn Editor.allocate(
  edit self,
  link_count: Size,
  number_count: Size,
  is_mutable: Bool,
) -> Layout {
  size = size_of(link_count, number_count)
  if size > @originals.room() { fail NoRoom { wanted: size, room: @originals.room() } }

  @is_all_live = false
  @originals.place(Shape {
    link_count: u32(link_count),
    number_count: u32(number_count),
    is_mutable,
  })
}

pub fn Editor.set_root(edit self, index: Int, target: Ref?) {
  claim not @is_all_live
  claim if (old self).is_in_order() and (old self).knows(target) {
    (old self).goes_on_as(self) and @root(index) == target
  }

  claim writes_only(old self, self, old @originals.roots_offset + index)
  claim index < @originals.root_count()

  proof if @is_in_order() { space.roots_are_in_place(@originals) }
  @originals.check_root(index)
  @set_link(@originals.roots(), index, target)
}

// Panics if the object is immutable, or has no such link.
pub inline fn Editor.set_link(edit self, object: Ref, index: Int, target: Ref?) {
  claim not @is_all_live
  claim logs_only_mutable(old self, self, object)
  spec is_proper =
    (old self).is_in_order() and (old self).knows(object) and (old self).knows(target)
  claim if is_proper {
    (old self).goes_on_as(self) and @link(object, index) == target
  }

  claim writes_only(old self, self, (old @originals).layout_of(object).link_offset(index))

  layout = @originals.layout_of(object)
  cell = layout.link_offset(index)
  link = @link_to(target)
  @note_write(layout, cell)
  @is_all_live = false
  @originals.cells[cell] = link
  proof if is_proper {
    object_is_in_place(old @originals, layout.offset)
    write_keeps_order(old self, self, layout, cell, link)
    if target is not none { object_is_in_place(@originals, link) }
  }
}

// Panics if the object is immutable, or has no such number.
pub inline fn Editor.set_number(edit self, object: Ref, index: Int, value: Int) {
  // Setting a number can't make garbage.
  claim @is_all_live == old @is_all_live
  claim identical(@originals, Space { ..old @originals, numbers: @originals.numbers })

  claim logs_only_mutable(old self, self, object)
  spec is_proper = (old self).is_in_order() and (old self).knows(object)
  claim if is_proper {
    (old self).goes_on_as(self) and @number(object, index) == value
  }

  spec first_number = old @originals.cells.size + (old @originals).layout_of(object).numbers_start
  claim writes_only(old self, self, first_number + index)

  layout = @originals.layout_of(object)
  at = layout.number_offset(index)
  @note_write(layout, @originals.cells.size + at)
  @originals.numbers[at] = value
  proof if is_proper {
    object_is_in_place(old @originals, layout.offset)
    write_keeps_order(old self, self, layout, @originals.cells.size + at, value)
  }
}

// Takes a handle that keeps the object alive, as a root does.
pub fn Editor.new_strong_handle(edit self, object: Ref) -> Handle fails NoHandle {
  claim fails == ((old self).free_handles() == 0)
  claim if fails { is_refusal(old self, self) } else { is_new_handle(old self, self, result) }
  claim @is_all_live == old @is_all_live
  claim if (old self).is_in_order() and (old self).knows(object) {
    changes_only_anchors(old self, self)
      and (fails or (@target(result) == object and not @handles.slot_of(result).is_weak))
  }

  claim if (old self).is_in_order()
      and (old self).knows(object)
      and (old self).has_right_anchors() {
    @has_right_anchors() and @cleared_handle() == (old self).cleared_handle()
  }

  link = @originals.offset_of(object)
  handle = @add_handle(is_weak: false, shared: none)
  @set_anchor(@handles.slot_of(handle).anchor, strong: link, weak: no_link)
  proof if (old self).is_in_order() and (old self).knows(object) {
    object_is_in_place(old @originals, link)
  }

  handle
}

// Takes a handle that keeps nothing alive. It's cleared by the switch that drops the object.
pub fn Editor.new_weak_handle(edit self, object: Ref) -> Handle fails NoHandle {
  claim fails == ((old self).free_handles() == 0)
  claim if fails { is_refusal(old self, self) } else { is_new_handle(old self, self, result) }
  claim @is_all_live == old @is_all_live
  claim if (old self).is_in_order() and (old self).knows(object) {
    changes_only_anchors(old self, self) and (fails or @target(result) == object)
  }

  claim if (old self).is_in_order()
      and (old self).knows(object)
      and (old self).has_right_anchors() {
    @has_right_anchors() and @cleared_handle() == (old self).cleared_handle()
  }

  // It makes no link that the copier follows.
  claim every cell, link in @originals.cells {
    link == no_link or link == (old @originals.cells)[cell]
  }

  layout = @originals.layout_of(object)
  shared = @originals.weak.anchor_of(layout)
  proof if @is_in_order() and @knows(object) {
    object_is_in_place(@originals, @originals.offset_of(object))
    unfold are_weak_links_of(@originals.weak, @originals.objects)
    prove shared is not none or can_link_weakly(@originals, layout.offset)
  }

  handle = @add_handle(is_weak: true, shared)
  if shared is none {
    @set_anchor(@handles.slot_of(handle).anchor, strong: no_link, weak: layout.offset)
  }

  handle
}

// A collection can only help by clearing a weak handle, and isn't needed while there's a cleared
// one to release.
inline fn Editor.add_handle(edit self, is_weak: Bool, shared: u32?) -> Handle fails NoHandle {
  @handles.add(is_weak, shared) catch refusal {
    if @handles.weak_count > 0 and @cleared_handle() is none { @wants_collection = true }
    fail refusal
  }
}

// Frees a handle's place for another. Reading or releasing it after this is a panic.
pub fn Editor.release(edit self, handle: Handle) {
  claim (old @handles).find(handle) is not none and @handles.find(handle) is none
  claim @free_handles() == (old self).free_handles() + 1
  claim every other: Handle { other == handle or keeps_handle(old self, self, other) }
  claim @is_all_live == (old @is_all_live and (old @handles).slot_of(handle).is_weak)
  claim if (old self).is_in_order() { changes_only_anchors(old self, self) }
  claim if (old self).is_in_order() and (old self).has_right_anchors() { @has_right_anchors() }

  if not @handles.slot_of(handle).is_weak { @is_all_live = false }
  anchor = @handles.remove(handle) else return
  @set_anchor(anchor, strong: no_link, weak: no_link)
}

// One entry in the log stands for both of an anchor's links.
fn Editor.set_anchor(edit self, anchor: u32, strong: u32, weak: u32) {
  spec is_proper = (old self).is_in_order()
    and is_target(old @originals.objects, strong)
    and can_link_weakly(old @originals, weak)
  claim if is_proper {
    (old self).goes_on_as(self)
      and @originals.weak.targets[anchor] == weak
      and sets_held(old @originals.weak, @originals.weak, anchor, weak != no_link)
  }

  (cell, roots) = (@originals.anchor_cell(anchor), @originals.layout_at(@originals.roots_offset))
  @note_write(roots, cell)
  @originals.cells[cell] = strong
  spec stored = self
  @originals.set_weak_link(anchor, weak, is_held: weak != no_link)
  proof if is_proper {
    space.roots_are_in_place(old @originals)
    if @is_logging { roots_are_not_new(old self) }
    write_keeps_order(old self, stored, roots, cell, strong)
    weak_link_keeps_order(stored, self, anchor, weak)
  }
}

// The write barrier. Every write to an existing object comes through here first.
inline fn Editor.note_write(edit self, object: Layout, field: Int) {
  if not object.shape.is_mutable { panic("this object is immutable") }
  if @is_logging and not @is_new(object) { @log.record(Entry { object: object.offset, field }) }
}

fn Editor.is_new(self, object: Layout) -> Bool {
  first = @first_made[object.shape.class()]
  first.change_number == @change_number and object.ordinal >= first.ordinal
}

// Going by the offset keeps a stale Ref out of the heap.
inline fn Editor.link_to(self, target: Ref?) -> u32 {
  if target is some(object) { @originals.offset_of(object) } else { no_link }
}

// The object was mutable, and nothing was logged about any other.
spec fn logs_only_mutable(before: Editor, after: Editor, object: Ref) -> Bool {
  before.is_mutable(object) and every entry in after.log.entries {
    before.log.entries.has(entry) or before.originals.base + entry.object == object.address
  }
}

// Every other field is as it was.
spec fn writes_only(before: Editor, after: Editor, field: Int) -> Bool {
  every other: Int {
    other == field or after.originals.value(other) == before.originals.value(other)
  }
}

// The objects that were there are as they were.
spec fn makes_only(before: Editor, after: Editor) -> Bool {
  before.goes_on_as(after) and before.originals.is_kept_in(after.originals)
}

// The handle leads where it did, or else it wasn't in use and still isn't.
internal spec fn keeps_handle(before: Editor, after: Editor, handle: Handle) -> Bool {
  after.handles.find(handle) == before.handles.find(handle)
    and if before.handles.find(handle) is some(slot) {
      after.originals.base == before.originals.base
        and after.originals.link_of(slot) == before.originals.link_of(slot)
    }
}

// All that a failed take does is to ask for a collection, if some weak handle is in use and none is
// cleared.
spec fn is_refusal(before: Editor, after: Editor) -> Bool {
  could_help = before.handles.weak_count > 0 and before.originals.weak.cleared_anchor() is none
  identical(after, Editor { ..before, wants_collection: before.wants_collection or could_help })
}

// The handle is unlike any earlier one, and the others are as they were.
spec fn is_new_handle(before: Editor, after: Editor, handle: Handle) -> Bool {
  before.handles.last_serial < handle.serial <= after.handles.last_serial
    and after.wants_collection == before.wants_collection
    and after.free_handles() == before.free_handles() - 1
    and every other: Handle { other == handle or keeps_handle(before, after, other) }
}

// Every root, and every field of an object, is as it was.
spec fn changes_only_anchors(before: Editor, after: Editor) -> Bool {
  before.goes_on_as(after) and every field: Int {
    before.originals.anchor_cell(0) <= field < before.originals.cells.size
      or after.originals.value(field) == before.originals.value(field)
  }
}
