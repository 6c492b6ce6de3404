// How objects are laid out in a space, and how they're read.
//
// An object is a header word, then its links, and then its numbers. The first object in a space
// holds the roots. A space has no forwarding information, which is the copier's alone.

// A header has 31 bits for each of its counts, which limits a space to 16 GiB.
pub type WordCount = Int where 0 <= it < 1 << 31

const count_mask = (1 << 31) - 1

// What a link holds when it leads nowhere. No object has this address.
internal const no_link = 0

// Refers to an object until the next switch. Use it only with the heap that it came from.
pub type Ref { internal address: Int }

Ref is Equal

// Returns how many words an object takes. It's at least two, since the copier keeps a note in the
// word after a header.
pub fn size_of(link_count: Size, number_count: Size) -> Int {
  1 + max(link_count + number_count, 1)
}

internal data Header { word: Int }

internal fn Header.new(link_count: WordCount, number_count: WordCount, is_mutable: Bool) -> Header {
  Header { word: (number_count << 32) | (link_count << 1) | Int(is_mutable) }
}

internal fn Header.is_mutable(self) -> Bool { (@word & 1) == 1 }

internal fn Header.link_count(self) -> WordCount { (@word >> 1) & count_mask }

internal fn Header.number_count(self) -> WordCount { (@word >> 32) & count_mask }

internal fn Header.object_size(self) -> Int { size_of(@link_count(), @number_count()) }

// An object's address is `base` plus its offset in `words`. Each new space begins where the last
// one's addresses ended, so the ordinary bounds check catches a Ref from before a switch.
internal data Space { words: List<Int> = [], base: Int = no_link + 1, used: Size = 0 }

// Returns a space that holds only its roots, which lead nowhere.
internal fn Space.new(capacity: WordCount, root_count: WordCount) -> Space {
  require size_of(root_count, 0) <= capacity

  var words = resident_zeros(capacity)
  words[0] = Header.new(root_count, 0, is_mutable: true).word
  Space { words, used: size_of(root_count, 0) }
}

// The system only maps a new list of zeros as it's touched, which would stall some later batch or
// switch. Starting with ones has that done now.
internal fn resident_zeros(size: Size) -> List<Int> {
  var words = List.filled(size, 1)
  words.fill(0)
  words
}

internal fn Space.room(self) -> Int { @words.size - @used }

internal fn Space.roots(self) -> Ref { Ref { address: @base } }

internal fn Space.offset_of(self, object: Ref) -> Size {
  tested claim result < @words.size

  offset = object.address - @base
  if not 0 <= offset < @words.size { panic("this Ref is from before a switch, or another heap") }
  offset
}

internal fn Space.header_at(self, offset: Int) -> Header { Header { word: @words[offset] } }

internal fn Space.link_offset(self, object: Size, index: Int) -> Size {
  if not 0 <= index < @header_at(object).link_count() { panic("there's no such link") }
  object + 1 + index
}

internal fn Space.number_offset(self, object: Size, index: Int) -> Size {
  header = @header_at(object)
  if not 0 <= index < header.number_count() { panic("there's no such number") }
  object + 1 + header.link_count() + index
}

fn Space.header_of(self, object: Ref) -> Header { @header_at(@offset_of(object)) }

// Whatever objects can be read from. A read panics if the object has no such field.
pub trait Objects { internal space(self) -> read Space uses nothing }

Space is Objects {
  fn space(self) -> read Space { self }
}

pub fn Objects.root(self, index: Int) -> Ref? uses nothing { @link(@space().roots(), index) }

pub fn Objects.link(self, object: Ref, index: Int) -> Ref? uses nothing {
  space = @space()
  address = space.words[space.link_offset(space.offset_of(object), index)]
  if address == no_link { none } else { Ref { address } }
}

pub fn Objects.number(self, object: Ref, index: Int) -> Int uses nothing {
  space = @space()
  space.words[space.number_offset(space.offset_of(object), index)]
}

// Lends all of an object's numbers, without copying them.
pub fn Objects.numbers(self, object: Ref) -> [Int] uses nothing {
  from self

  space = @space()
  offset = space.offset_of(object)
  header = space.header_at(offset)
  start = offset + 1 + header.link_count()
  space.words[start..start + header.number_count()]
}

pub fn Objects.link_count(self, object: Ref) -> Size uses nothing {
  @space().header_of(object).link_count()
}

pub fn Objects.is_mutable(self, object: Ref) -> Bool uses nothing {
  @space().header_of(object).is_mutable()
}
