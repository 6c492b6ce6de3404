// How objects are laid out in a space, and how their fields are found.
//
// Following links is mostly waiting for memory, so they're packed as tightly as they can be. They
// take 32 bits each, in a list of *cells* that's apart from the numbers, and an object is known by
// the offset of its first link there.
//
//     | page | page | page |   free   | header, links | header, roots, anchors |
//
// A small object has no header. It's in a *page* of objects that all have its shape, and where its
// numbers are follows from its place in that. A large one has a header before its links.
//
// The roots are the links of one large object, and so are the handles' anchors, which follow them.
//
// A space has no forwarding information, which is the copier's alone.

import ./handles { Slot }
import ./layout { Layout, PageBits, PageTable, Shape, size_of, small_limit, small_shape_count }
import ./weak_links { WeakLinks }

part space/anchors, space/placing, space/sizes
part proofs/fields, proofs/fit, proofs/placing, proofs/space

// Sizes count a word for each field and one for the object, however it's stored.
pub type WordCount = Int where 0 <= it < 1 << 31

// What a link holds when it leads nowhere. The first page is left empty, so no object is there.
internal const no_link: u32 = 0

// Refers to an object until the next switch. Use it only with the heap that it came from.
pub type Ref { internal address: u64 }

Ref is Equal

// A header holds the link count with the mutability, the number count, where the numbers start,
// and the ordinal.
const header_size = 4

// Leaves room to add any offset.
type Base = u64 where it <= 0xffff_ffff_0000_0000

// An object's address is `base` plus its offset. Each new space begins where the last one's
// addresses ended, so the ordinary bounds check catches a Ref from before a switch.
//
// Each change in a collection moves this record, which gets slower once it's over 192 bytes.
internal data Space {
  cells: List<u32> = [],
  numbers: List<Int> = [],
  pages: PageTable = PageTable.empty(),
  base: Base = 0,
  roots_offset: u32 = 0,
  weak: WeakLinks = WeakLinks.empty(),
  // These two are in words.
  capacity: WordCount = 0,
  used: WordCount = 0,
  // There's one of these for each small shape.
  free_cells: List<FreeCells> = [],
  lowest_header: u32 = 0,
  numbers_used: u32 = 0,
  ordinals_used: u32 = 0,
  // Each object, by its offset.
  objects: ProofOnly<SpecMap<u32, Placed>> = proof_only(SpecMap<u32, Placed>()),
}

// Returns a space that holds only its roots and anchors, which lead nowhere.
internal fn Space.new(
  capacity: WordCount,
  root_count: WordCount,
  anchor_count: WordCount = 0,
) -> Space {
  require size_of(root_count + anchor_count, 0) <= capacity
  claim result.is_whole() and result.capacity == capacity
  claim (result.root_count(), result.anchor_count()) == (root_count, anchor_count)
  claim every anchor: u32 { not result.weak.is_held(anchor) }

  var space = Space.without_roots(capacity, anchor_count)
  _ = space.restart(root_count + anchor_count)
  space
}

// The lists have room for any objects that fit the capacity, but the system only maps what's used.
internal fn Space.without_roots(capacity: WordCount, anchor_count: WordCount = 0) -> Space {
  claim result.plan().is_sized() and result.capacity == capacity
  claim result.cells.all(cell => cell == no_link)
  claim result.anchor_count() == anchor_count and result.weak.targets.all(link => link == no_link)

  // README.md's limits on memory rest on these. A cell takes 4 bytes, and a number 8.
  claim 4 * result.cells.size + 8 * result.numbers.size
    <= max(19 * capacity, 13 * capacity + 665_000)
  claim result.plan().ordinal_limit() <= max(capacity * 3 / 4, capacity / 2 + 32_768)

  Sizes { page_bits, cell_count, number_count } = Sizes.of(capacity)
  var space = Space {
    cells: List.filled(cell_count, no_link),
    numbers: List.filled(number_count, 0),
    pages: PageTable.new(page_bits, cell_count),
    capacity,
    lowest_header: u32(cell_count),
    free_cells: List.filled(small_shape_count, FreeCells {}),
  }

  space.weak = WeakLinks.new(anchor_count, space.ordinal_limit())
  space
}

internal fn Space.room(self) -> Int { @capacity - @used }

internal fn Space.roots(self) -> Ref { @ref_at(@roots_offset) }

// Returns how many links the roots' object has, which includes the anchors.
internal fn Space.root_link_count(self) -> Int { @cells.size - @roots_offset }

internal fn Space.root_count(self) -> Int { @root_link_count() - @anchor_count() }

internal inline fn Space.check_root(self, index: Int) {
  if not 0 <= index < @root_count() { panic("there's no such link") }
}

internal fn Space.ref_at(self, offset: u32) -> Ref { Ref { address: @base + offset } }

// An address from before a switch is below the base, and wraps to one far past the end.
internal inline fn Space.offset_of(self, object: Ref) -> u32 {
  claim result <= @roots_offset and object.address == @base + result

  offset = object.address -% @base
  if offset > @roots_offset { panic("this Ref is from before a switch, or another heap") }
  u32(offset)
}

internal inline fn Space.layout_of(self, object: Ref) -> Layout { @layout_at(@offset_of(object)) }

internal inline fn Space.layout_at(self, offset: u32) -> Layout {
  if @pages.covers(offset) { return @pages.layout_at(offset) }

  header = @cells[Int(offset) - header_size..offset]
  Layout {
    shape: Shape {
      link_count: header[0] >> 1,
      number_count: header[1],
      is_mutable: (header[0] & 1) == 1,
    },
    offset,
    numbers_start: header[2],
    ordinal: header[3],
  }
}

// The log numbers fields through the cells, and then on through the numbers.
internal fn Space.field_count(self) -> Size { @cells.size + @numbers.size }

internal inline fn Space.field(self, index: Size) -> Int {
  if index < @cells.size { @cells[index] } else { @numbers[index - @cells.size] }
}

// Has the system map a field, unless it's been given to an object or a page.
internal fn Space.touch(edit self, field: Size) {
  claim if (old self).is_valid() { (old self).is_as_good_as(self) }
  claim identical(@plan(), (old self).plan())

  if @pages.end() <= field < @lowest_header { @cells[field] = no_link }
  if field >= @cells.size + @numbers_used { @numbers[field - @cells.size] = 0 }

  proof if (old self).is_valid() {
    stores_keep_valid(old self, self)
    prove every offset: u32, used: Int {
      if (old self).owns(offset, used) { @value(used) == (old self).value(used) }
    } by {
      field_is_in_place(old self, offset, used)
    }
  }
}

internal inline fn Space.follow(self, link: u32) -> Ref? {
  if link == no_link { none } else { @ref_at(link) }
}

internal inline fn Space.link_at(self, cell: Int) -> Ref? { @follow(@cells[cell]) }
