// Allocation and writes, and the barrier that logs them.
import ./layout { Layout, Shape, class_count, size_of }
import ./space { Objects, Ref, Space, WordCount, no_link }
import ./write_log { Entry, WriteLog }

// Reads, writes and makes objects during one change. No object moves while it exists.
pub unique type Editor {
  internal originals: Space,
  internal log: WriteLog,
  is_logging: Bool = false,
  // This counts the changes that have been logged.
  serial: Int = 0,
  // The copier has never seen an object that this change made, so writes to it needn't be logged.
  // There's one of these for each class.
  first_made: List<Made>,
}

data Made { serial: Int = 0, ordinal: Int = 0 }

internal fn Editor.new(take originals: Space) -> Editor {
  log = WriteLog.new(originals.capacity, originals.field_count())
  Editor { originals, log, first_made: List.filled(class_count, Made {}) }
}

// From now on, writes to the objects that already exist are logged.
internal fn Editor.start_logging(edit self) {
  @is_logging = true
  @serial += 1
}

internal fn Editor.stop_logging(edit self) { @is_logging = false }

pub Editor is Objects {
  fn space(self) -> read Space uses nothing { @originals }
}

// An object didn't fit. Garbage is only given back at a safepoint, so ask for the room there.
pub data NoRoom { wanted: Int, room: Int }

NoRoom is Shown {
  fn text(self) -> Text {
    "an object needs {@wanted} words, and {@room} are free until a safepoint"
  }
}

// Makes an object whose links lead nowhere and whose numbers are 0.
pub inline fn Editor.new_mutable(edit self, link_count: Size, number_count: Size) -> Ref
    fails NoRoom {
  claim fails == (size_of(link_count, number_count) > old @originals.room())
  claim @log.entries == old @log.entries

  Layout { shape, offset, numbers_start, ordinal } =
    @allocate(link_count, number_count, is_mutable: true)
  edit first = @first_made[shape.class()]
  if first.serial != @serial { first = Made { serial: @serial, ordinal } }

  @originals.cells[offset..offset + link_count].fill(no_link)
  @originals.numbers[numbers_start..numbers_start + number_count].fill(0)
  @originals.ref_at(offset)
}

// Makes an object that can never be written to.
pub inline fn Editor.new_immutable(edit self, links: [Ref?], numbers: [Int]) -> Ref fails NoRoom {
  claim fails == (size_of(links.size, numbers.size) > old @originals.room())
  claim @log.entries == old @log.entries

  Layout { offset, numbers_start, .. } = @allocate(links.size, numbers.size, is_mutable: false)
  for index, link in links { @originals.cells[offset + index] = @link_to(link) }
  @originals.numbers[numbers_start..numbers_start + numbers.size].copy_from(numbers)
  @originals.ref_at(offset)
}

inline fn Editor.allocate(
  edit self,
  link_count: Size,
  number_count: Size,
  is_mutable: Bool,
) -> Layout {
  size = size_of(link_count, number_count)
  if size > @originals.room() { fail NoRoom { wanted: size, room: @originals.room() } }

  @originals.place(Shape {
    link_count: u32(link_count),
    number_count: u32(number_count),
    is_mutable,
  })
}

pub fn Editor.set_root(edit self, index: Int, target: Ref?) {
  @set_link(@originals.roots(), index, target)
}

// Panics if the object is immutable, or has no such link.
pub inline fn Editor.set_link(edit self, object: Ref, index: Int, target: Ref?) {
  claim logs_only_mutable(old self, self, object)

  layout = @originals.layout_of(object)
  cell = layout.link_offset(index)
  link = @link_to(target)
  @note_write(layout, cell)
  @originals.cells[cell] = link
}

// Panics if the object is immutable, or has no such number.
pub inline fn Editor.set_number(edit self, object: Ref, index: Int, value: Int) {
  claim logs_only_mutable(old self, self, object)

  layout = @originals.layout_of(object)
  at = layout.number_offset(index)
  @note_write(layout, @originals.cells.size + at)
  @originals.numbers[at] = value
}

// The write barrier. Every write to an existing object comes through here first.
inline fn Editor.note_write(edit self, object: Layout, field: Int) {
  if not object.shape.is_mutable { panic("this object is immutable") }
  if @is_logging and not @is_new(object) { @log.record(Entry { object: object.offset, field }) }
}

fn Editor.is_new(self, object: Layout) -> Bool {
  first = @first_made[object.shape.class()]
  first.serial == @serial and object.ordinal >= first.ordinal
}

// Going by the offset keeps a stale Ref out of the heap.
inline fn Editor.link_to(self, target: Ref?) -> u32 {
  if target is some(object) { @originals.offset_of(object) } else { no_link }
}

// The object was mutable, and nothing was logged about any other.
spec fn logs_only_mutable(before: Editor, after: Editor, object: Ref) -> Bool {
  before.is_mutable(object) and every entry in after.log.entries {
    before.log.entries.has(entry) or before.originals.base + entry.object == object.address
  }
}
