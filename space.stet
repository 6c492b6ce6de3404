// How objects are laid out in a space, and how they're read.
//
// Following links is mostly waiting for memory, so they're packed as tightly as they can be. They
// take 32 bits each, in a list of *cells* that's apart from the numbers, and an object is known by
// the offset of its first link there.
//
//     | page | page | page |   free   | header, links | header, roots, anchors |
//
// A small object has no header. It's in a *page* of objects that all have its shape, and where its
// numbers are follows from its place in that. A large one has a header before its links.
//
// The roots are the links of one large object. So are the handles' *anchors*, which follow them,
// and so the copier treats a strong handle just as it does a root. A weak handle's anchor leaves
// that link empty, and uses the weak link that goes with it.
//
// A space has no forwarding information, which is the copier's alone.

import ./handles { Slot }
import ./layout { Layout, PageTable, Shape, size_of, small_limit, small_shape_count }
import ./weak_links { WeakLinks }

part proofs/fields, proofs/fit, proofs/placing, proofs/space

// Sizes count a word for each field and one for the object, however it's stored.
pub type WordCount = Int where 0 <= it < 1 << 31

// What a link holds when it leads nowhere. The first page is left empty, so no object is there.
internal const no_link: u32 = 0

// Refers to an object until the next switch. Use it only with the heap that it came from.
pub type Ref { internal address: u64 }

Ref is Equal

// The cells that are left in a shape's newest page.
data FreeCells { start: u32 = 0, end: u32 = 0, page: ProofOnly<OpenPage> = proof_only(OpenPage {}) }

// A header holds the link count with the mutability, the number count, where the numbers start,
// and the ordinal.
const header_size = 4

// Leaves room to add any offset.
type Base = u64 where it <= 0xffff_ffff_0000_0000

// An object's address is `base` plus its offset. Each new space begins where the last one's
// addresses ended, so the ordinary bounds check catches a Ref from before a switch.
//
// Each change in a collection moves this record, which gets slower once it's over 192 bytes.
internal data Space {
  cells: List<u32> = [],
  numbers: List<Int> = [],
  pages: PageTable = PageTable.empty(),
  base: Base = 0,
  roots_offset: u32 = 0,
  weak: WeakLinks = WeakLinks.empty(),
  // These two are in words.
  capacity: WordCount = 0,
  used: WordCount = 0,
  // There's one of these for each small shape.
  free_cells: List<FreeCells> = [],
  lowest_header: u32 = 0,
  numbers_used: u32 = 0,
  ordinals_used: u32 = 0,
  // Each object, by its offset.
  objects: ProofOnly<SpecMap<u32, Placed>> = proof_only(SpecMap<u32, Placed>()),
}

// Returns a space that holds only its roots and anchors, which lead nowhere.
internal fn Space.new(
  capacity: WordCount,
  root_count: WordCount,
  anchor_count: WordCount = 0,
) -> Space {
  require size_of(root_count + anchor_count, 0) <= capacity
  claim result.is_whole() and result.capacity == capacity
  claim (result.root_count(), result.anchor_count()) == (root_count, anchor_count)
  claim every anchor: u32 { not result.weak.is_held(anchor) }

  var space = Space.without_roots(capacity, anchor_count)
  _ = space.restart(root_count + anchor_count)
  space
}

// The lists have room for any objects that fit the capacity, but the system only maps what's used.
internal fn Space.without_roots(capacity: WordCount, anchor_count: WordCount = 0) -> Space {
  claim result.plan().is_sized() and result.capacity == capacity
  claim result.cells.all(cell => cell == no_link)
  claim result.anchor_count() == anchor_count and result.weak.targets.all(link => link == no_link)

  // README.md's limits on memory rest on these. A cell takes 4 bytes, and a number 8.
  claim 4 * result.cells.size + 8 * result.numbers.size
    <= max(19 * capacity, 13 * capacity + 665_000)
  claim result.plan().ordinal_limit() <= max(capacity * 3 / 4, capacity / 2 + 32_768)

  // Every shape may have a nearly empty page, and with their numbers those take 10 KB for each cell
  // of a page. So a page is kept to a 2048th of the capacity, unless it's the smallest.
  page_bits = u32((capacity.bit_width() - 12).clamp(6, 12))

  // Neither a header nor the unused end of a page takes an object past 5 cells for 4 words. Besides
  // that there's the empty page, and each shape's newest one may be nearly empty.
  spare_cells = (2 + min(small_shape_count, capacity / 2)) << page_bits
  cell_count = capacity * 5 / 4 + spare_cells
  var space = Space {
    cells: List.filled(cell_count, no_link),
    numbers: List.filled(capacity + min(small_limit * spare_cells, spare_numbers << page_bits), 0),
    pages: PageTable.new(page_bits, cell_count),
    capacity,
    lowest_header: u32(cell_count),
    free_cells: List.filled(small_shape_count, FreeCells {}),
  }

  space.weak = WeakLinks.new(anchor_count, space.ordinal_limit())
  space
}

// The numbers that go with one cell of every small shape, rounded up.
const spare_numbers = List
  .filled_by(small_limit, link_count => {
    (small_limit * (small_limit - 1)).ceil_div(max(link_count, 1))
  })
  .sum()

// Returns a limit on the ordinals, whatever objects the space holds.
internal fn Space.ordinal_limit(self) -> Size {
  claim result == @plan().ordinal_limit()

  @capacity / 2 + min(small_shape_count, @capacity / 2) * @pages.page_size()
}

// Forgets every object, and makes a place for the one that holds the roots and the anchors.
internal fn Space.restart(edit self, root_link_count: WordCount) -> Layout {
  claim if (old self).plan().is_sized() and size_of(root_link_count, 0) <= @capacity {
    @is_valid() and identical(@objects, SpecMap<u32, Placed>()
      .with_entry(@roots_offset, Placed { layout: result, first_word: 0 }))
  }

  claim @cells.size == old @cells.size and @roots_offset == @cells.size - root_link_count
  claim every cell in @roots_offset..@cells.size { @cells[cell] == (old @cells)[cell] }
  claim result.offset == @roots_offset and @used == size_of(root_link_count, 0)

  @pages.restart()
  @free_cells.fill(FreeCells {})
  @lowest_header = u32(@cells.size)
  @numbers_used = 0
  @ordinals_used = 1
  @used = size_of(root_link_count, 0)

  roots =
    @place_large(Shape { link_count: u32(root_link_count), number_count: 0, is_mutable: true })
  @roots_offset = roots.offset
  @objects = proof_only(
    SpecMap<u32, Placed>().with_entry(roots.offset, Placed { layout: roots, first_word: 0 }),
  )
  proof if (old self).plan().is_sized() and @used <= @capacity {
    roots_alone_are_valid(@plan(), roots)
  }

  roots
}

internal fn Space.room(self) -> Int { @capacity - @used }

internal fn Space.roots(self) -> Ref { @ref_at(@roots_offset) }

// Returns how many links the roots' object has, which includes the anchors.
internal fn Space.root_link_count(self) -> Int { @cells.size - @roots_offset }

internal fn Space.anchor_count(self) -> Size { @weak.targets.size }

internal fn Space.root_count(self) -> Int { @root_link_count() - @anchor_count() }

internal inline fn Space.check_root(self, index: Int) {
  if not 0 <= index < @root_count() { panic("there's no such link") }
}

internal fn Space.anchor_cell(self, anchor: u32) -> Int { @cells.size - @anchor_count() + anchor }

// If the anchor has weak handles and the link leads nowhere, those count as cleared.
internal fn Space.set_weak_link(edit self, anchor: u32, link: u32, is_held: Bool) {
  claim if (old self).is_valid() and is_target(@objects, link) {
    sets_weak_link(old @weak, @weak, @objects, anchor, link)
      and sets_held(old @weak, @weak, anchor, is_held or link != no_link)
  }

  proof if @is_valid() and is_target(@objects, link) { ordinals_are_apart(self, link) }
  @weak.set(anchor, @layout_at(link), is_held)
}

// Returns the anchor that a field belongs to, if any.
internal inline fn Space.anchor_at(self, field: Size) -> u32? {
  anchor = field - @anchor_cell(0)
  if 0 <= anchor < @anchor_count() { u32(anchor) } else { none }
}

// Returns how many anchors are among the first words of a space, which begins with its roots.
internal fn Space.anchors_within(self, words: Size) -> Size {
  (words - 1 - @root_count()).clamp(0, @anchor_count())
}

// Makes a place for an object that fits. Its fields are left holding whatever was there.
internal inline fn Space.place(edit self, shape: Shape) -> Layout {
  spec plan = (old self).plan()
  spec is_in_order = (old self).is_valid() and shape.size() <= (old self).room()
  claim if is_in_order {
    @is_valid() and plan.gains(result, @plan()) and plan.is_older_than(result)
  }

  claim result.shape == shape and @cells.size == old @cells.size
  claim if is_in_order { (old self).is_kept_in(self) }

  @used += shape.size()
  if not shape.is_small() {
    large = @place_large(shape)
    @objects =
      proof_only(@objects.with_entry(large.offset, Placed { layout: large, first_word: old @used }))
    proof if is_in_order {
      large_keeps_valid(plan, large, @plan())
      header_is_added(@cells, plan.objects, Placed { layout: large, first_word: old @used })
      prove every offset: u32, field: Int {
        if (old self).owns(offset, field) { @value(field) == (old self).value(field) }
      } by {
        field_is_in_place(old self, offset, field)
      }
    }

    return large
  }

  var free = @free_cells[shape.class()]
  if free.start + shape.stride() > free.end { free = @add_page(shape) }
  spec page = plan.page_for(shape)
  @free_cells[shape.class()] = FreeCells {
    start: u32(free.start + shape.stride()),
    end: free.end,
    page: proof_only(page.after_one()),
  }

  small = Layout { ..@pages.layout_at(free.start), shape }
  spec object = page.next_object(small, old @used)
  @objects = proof_only(@objects.with_entry(small.offset, object))
  proof if is_in_order {
    prove plan.has_page_for(shape, @pages)
    page_has_room(plan, shape, @pages)
    unfold plan.page_for(shape)
    next_slot_is_read_back(plan, shape, @pages, free.start)
    small_keeps_valid(plan, object, @plan())
    header_is_added(@cells, plan.objects, object)
  }

  small
}

fn Space.add_page(edit self, shape: Shape) -> FreeCells {
  start = @pages.end()
  @pages.add(shape, @numbers_used, @ordinals_used)

  object_count = u32(@pages.page_size() / shape.stride())
  @numbers_used += object_count * shape.number_count
  @ordinals_used += object_count
  FreeCells { start, end: @pages.end() }
}

fn Space.place_large(edit self, shape: Shape) -> Layout {
  offset = @lowest_header - shape.link_count
  @lowest_header = offset - header_size
  first = (shape.link_count << 1) | u32(Int(shape.is_mutable))
  @cells[@lowest_header..offset].copy_from([
    first,
    shape.number_count,
    @numbers_used,
    @ordinals_used,
  ])

  layout = Layout { shape, offset, numbers_start: @numbers_used, ordinal: @ordinals_used }
  @numbers_used += shape.number_count
  @ordinals_used += 1
  layout
}

internal fn Space.ref_at(self, offset: u32) -> Ref { Ref { address: @base + offset } }

// An address from before a switch is below the base, and wraps to one far past the end.
internal inline fn Space.offset_of(self, object: Ref) -> u32 {
  claim result <= @roots_offset and object.address == @base + result

  offset = object.address -% @base
  if offset > @roots_offset { panic("this Ref is from before a switch, or another heap") }
  u32(offset)
}

internal inline fn Space.layout_of(self, object: Ref) -> Layout { @layout_at(@offset_of(object)) }

internal inline fn Space.layout_at(self, offset: u32) -> Layout {
  if @pages.covers(offset) { return @pages.layout_at(offset) }

  header = @cells[Int(offset) - header_size..offset]
  Layout {
    shape: Shape {
      link_count: header[0] >> 1,
      number_count: header[1],
      is_mutable: (header[0] & 1) == 1,
    },
    offset,
    numbers_start: header[2],
    ordinal: header[3],
  }
}

// The log numbers fields through the cells, and then on through the numbers.
internal fn Space.field_count(self) -> Size { @cells.size + @numbers.size }

internal inline fn Space.field(self, index: Size) -> Int {
  if index < @cells.size { @cells[index] } else { @numbers[index - @cells.size] }
}

// Has the system map a field, unless it's been given to an object or a page.
internal fn Space.touch(edit self, field: Size) {
  claim if (old self).is_valid() { (old self).is_as_good_as(self) }
  claim identical(@plan(), (old self).plan())

  if @pages.end() <= field < @lowest_header { @cells[field] = no_link }
  if field >= @cells.size + @numbers_used { @numbers[field - @cells.size] = 0 }

  proof if (old self).is_valid() {
    stores_keep_valid(old self, self)
    prove every offset: u32, used: Int {
      if (old self).owns(offset, used) { @value(used) == (old self).value(used) }
    } by {
      field_is_in_place(old self, offset, used)
    }
  }
}

internal inline fn Space.follow(self, link: u32) -> Ref? {
  if link == no_link { none } else { @ref_at(link) }
}

internal inline fn Space.link_at(self, cell: Int) -> Ref? { @follow(@cells[cell]) }
