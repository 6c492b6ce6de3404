// Allocation and writes, and the barrier that logs them.
import ./space { Header, Objects, Ref, Space, WordCount, no_link, size_of }
import ./write_log { Entry, WriteLog }

// Reads, writes and makes objects during one change. No object moves while it exists.
pub unique type Editor {
  internal originals: Space,
  internal log: WriteLog,
  // The copier has never seen the objects from this offset on, so writes to them needn't be logged.
  // It's 0 between collections.
  internal unseen_from: Size,
}

pub Editor is Objects {
  fn space(self) -> read Space uses nothing { @originals }
}

// An object didn't fit. Garbage is only given back at a safepoint, so ask for the room there.
pub data NoRoom { wanted: Int, room: Int }

NoRoom is Shown {
  fn text(self) -> Text {
    "an object needs {@wanted} words, and {@room} are free until a safepoint"
  }
}

// Makes an object whose links lead nowhere and whose numbers are 0.
pub fn Editor.new_mutable(edit self, link_count: Size, number_count: Size) -> Ref fails NoRoom {
  tested claim fails == (size_of(link_count, number_count) > old @originals.room())
  tested claim @log.entries == old @log.entries

  offset = @allocate(link_count, number_count, is_mutable: true)
  @originals.words[offset + 1..@originals.used].fill(0)
  Ref { address: @originals.base + offset }
}

// Makes an object that can never be written to.
pub fn Editor.new_immutable(edit self, links: [Ref?], numbers: [Int]) -> Ref fails NoRoom {
  tested claim fails == (size_of(links.size, numbers.size) > old @originals.room())
  tested claim @log.entries == old @log.entries

  offset = @allocate(links.size, numbers.size, is_mutable: false)
  for index, link in links { @originals.words[offset + 1 + index] = @link_word(link) }
  numbers_start = offset + 1 + links.size
  @originals.words[numbers_start..numbers_start + numbers.size].copy_from(numbers)
  Ref { address: @originals.base + offset }
}

fn Editor.allocate(edit self, link_count: Size, number_count: Size, is_mutable: Bool) -> Size {
  size = size_of(link_count, number_count)
  if size > @originals.room() { fail NoRoom { wanted: size, room: @originals.room() } }

  offset = @originals.used
  @originals.words[offset] = Header.new(link_count, number_count, is_mutable).word
  @originals.used += size
  offset
}

pub fn Editor.set_root(edit self, index: Int, target: Ref?) {
  @set_link(@originals.roots(), index, target)
}

// Panics if the object is immutable, or has no such link.
pub fn Editor.set_link(edit self, object: Ref, index: Int, target: Ref?) {
  tested claim logs_only_mutable(old self, self, object)

  offset = @originals.offset_of(object)
  @write(offset, @originals.link_offset(offset, index), @link_word(target))
}

// Panics if the object is immutable, or has no such number.
pub fn Editor.set_number(edit self, object: Ref, index: Int, value: Int) {
  tested claim logs_only_mutable(old self, self, object)

  offset = @originals.offset_of(object)
  @write(offset, @originals.number_offset(offset, index), value)
}

// The write barrier. Every write to an existing object comes through here.
fn Editor.write(edit self, object: Size, field: Size, word: Int) {
  if not @originals.header_at(object).is_mutable() { panic("this object is immutable") }

  @originals.words[field] = word
  if object < @unseen_from {
    @log.record(Entry { object: u32(object), field: u32(field) })
  }
}

// Going by the offset keeps a stale Ref out of the heap.
fn Editor.link_word(self, target: Ref?) -> Int {
  if target is some(object) { @originals.base + @originals.offset_of(object) } else { no_link }
}

// The object was mutable, and nothing was logged about any other.
spec fn logs_only_mutable(before: Editor, after: Editor, object: Ref) -> Bool {
  before.is_mutable(object) and every entry in after.log.entries {
    before.log.entries.has(entry) or before.originals.base + entry.object == object.address
  }
}
