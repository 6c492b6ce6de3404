// Why placing an object keeps a space in order.
part of space

internal proof fn adds_words(objects: SpecMap<u32, Placed>, offset: u32, object: Placed) {
  require not objects.has(offset)
  claim words_in(objects.with_entry(offset, object))
    == words_in(objects) + object.layout.shape.size()
}

proof fn no_words_below(end: Int) { claim words_below(SpecMap<u32, Placed>(), end) == 0 }

internal proof fn no_words() {
  claim words_in(SpecMap<u32, Placed>()) == 0

  no_words_below(1 << 32)
}

spec fn Plan.needs_page(self, shape: Shape) -> Bool {
  @free.get(shape.class()) is some(free) and free.start + shape.stride() > free.end
}

// The page that the next object of this shape goes in.
spec fn Plan.page_for(self, shape: Shape) -> OpenPage {
  opaque

  if not @needs_page(shape) and @free.get(shape.class()) is some(free) {
    free.page
  } else {
    @next_page(shape)
  }
}

// Whether `pages` is the page table once there's a place for this shape.
spec fn Plan.has_page_for(self, shape: Shape, pages: PageTable) -> Bool {
  @pages.is_start_of(pages)
    and if @needs_page(shape) {
      pages.page_count() == @pages.page_count() + 1
        and pages.has_page(@pages.page_count(), shape, @numbers_used, @ordinals_used)
    } else {
      identical(pages, @pages)
    }
}

spec fn OpenPage.is_next(self, object: Placed) -> Bool {
  object.layout.shape == @shape
    and object.layout.offset == @spare.cells
    and object.layout.numbers_start == @spare.numbers
    and object.layout.ordinal == @spare.ordinals
    and object.page == @index
    and object.position == @placed
}

// What `Space.place` does for a small object.
spec fn Plan.places_small(self, object: Placed, later: Plan) -> Bool {
  shape = object.layout.shape
  page = @page_for(shape)
  is_new = @needs_page(shape)
  shape.is_small()
    and page.is_next(object)
    and object.first_word == @used
    and @has_page_for(shape, later.pages)
    and @is_start_of(later)
    and @free.size == small_shape_count
    and later.free.get(shape.class()) is some(free)
    and identical(later.free, @free.with_item_at(shape.class(), free))
    and free.page == page.after_one()
    and free.start == page.spare.cells + shape.stride()
    and free.end == page.spare.cells_end
    and identical(later.objects, @objects.with_entry(object.layout.offset, object))
    and later.used == @used + shape.size()
    and later.lowest_header == @lowest_header
    and later.numbers_used == @numbers_used + (if is_new { page.number_count } else { 0 })
    and later.ordinals_used == @ordinals_used + (if is_new { page.ordinal_count } else { 0 })
}

proof fn page_has_room(plan: Plan, shape: Shape, pages: PageTable) {
  require plan.is_valid(), shape.is_small(), plan.has_page_for(shape, pages)

  spec page = plan.page_for(shape)
  claim is_page(pages, page, shape.class()) and page.shape == shape
  claim page.placed < page.ordinal_count
  claim (page.placed + 1) * shape.stride() <= pages.page_size()
  claim page.spare.numbers + shape.number_count <= page.spare.numbers_end
  claim page.spare.cells + shape.stride() <= page.spare.cells_end <= pages.cell_count()
  claim 0 <= page.spare.numbers < 1 << 32 and 1 < page.spare.ordinals < 1 << 32
  claim pages.page_size() <= page.spare.cells < 1 << 32
  claim 0 < page.index < 1 << 32 and page.placed < 1 << 32
  claim plan.free.size == small_shape_count
  claim if not plan.needs_page(shape) {
    plan.free[shape.class()].start == page.spare.cells
      and plan.free[shape.class()].end == page.spare.cells_end
  }
}

proof fn next_slot_is_read_back(plan: Plan, shape: Shape, pages: PageTable, offset: u32) {
  require plan.is_valid(), shape.is_small(), plan.has_page_for(shape, pages)

  spec page = plan.page_for(shape)

  require offset == page.spare.cells

  claim pages.covers(offset)
  claim pages.layout_at(offset).numbers_start == page.spare.numbers
  claim pages.layout_at(offset).ordinal == page.spare.ordinals

  slot = Layout { shape, offset, numbers_start: page.spare.numbers, ordinal: page.spare.ordinals }
  layout.slot_is_read_back(pages, slot, page.index, page.placed)
}

// A page with no room for another object has paid for itself.
proof fn full_page_has_no_debt(pages: PageTable, free: FreeCells, shape: Shape) {
  require shape.is_small(), is_open_page(pages, free, shape.class())
  require free.start + shape.stride() > free.end
  claim cell_debt(free, pages.page_size()) <= 0
    and ordinal_debt(free) <= 0
    and number_debt(free) <= 0
}

proof fn small_is_accounted_for(plan: Plan, object: Placed, later: Plan) {
  require plan.is_valid(), plan.places_small(object, later)
  claim later.is_accounted_for()

  shape = object.layout.shape
  page_has_room(plan, shape, later.pages)
  unfold plan.is_valid()
  unfold plan.page_for(shape)
  unfold plan.is_accounted_for()
  unfold later.is_accounted_for()
  if plan.needs_page(shape) and plan.free[shape.class()].end > 0 {
    full_page_has_no_debt(plan.pages, plan.free[shape.class()], shape)
  }
}

proof fn page_stays_open(pages: PageTable, later: PageTable, free: FreeCells, class: Int) {
  require pages.is_start_of(later), is_open_page(pages, free, class)
  claim is_open_page(later, free, class)
}

proof fn small_keeps_pages_open(plan: Plan, object: Placed, later: Plan) {
  require plan.is_valid(), plan.places_small(object, later)
  claim later.has_open_pages()
  claim later.is_in_place(object.layout.offset, object) or object.layout.offset > later.roots_offset

  shape = object.layout.shape
  page_has_room(plan, shape, later.pages)
  prove is_open_page(later.pages, later.free[shape.class()], shape.class())
  prove every class, free in plan.free {
    free.end == 0 or is_open_page(later.pages, free, class)
  } by {
    page_stays_open(plan.pages, later.pages, free, class)
  }
}

proof fn page_is_spare(plan: Plan, shape: Shape) {
  require plan.is_valid(), shape.is_small()
  require not plan.needs_page(shape)
    or plan.pages.cell_count() + plan.pages.page_size() <= plan.lowest_header
  claim is_spare(plan.page_for(shape).spare, shape.class(), plan.free, plan.objects)

  unfold plan.has_objects_in_place()
}

proof fn small_keeps_others_in_place(
  plan: Plan,
  object: Placed,
  later: Plan,
  offset: u32,
  other: Placed,
) {
  require plan.is_valid(), plan.places_small(object, later), plan.is_in_place(offset, other)
  require plan.objects.get(offset) == other
  claim later.is_in_place(offset, other)
  claim other.layout.is_older_than(object.layout)

  page_has_room(plan, object.layout.shape, later.pages)
  if other.page > 0 {
    layout.slot_stays(plan.pages, later.pages, other.layout, other.page, other.position)
  }
}

spec fn Extent.before(self, rest: Extent) -> Extent {
  Extent { ..self, cells_end: rest.cells, numbers_end: rest.numbers, ordinals_end: rest.ordinals }
}

spec fn Extent.holds(self, part: Extent) -> Bool {
  @cells <= part.cells
    and part.cells_end <= @cells_end
    and @numbers <= part.numbers
    and part.numbers_end <= @numbers_end
    and @ordinals <= part.ordinals
    and part.ordinals_end <= @ordinals_end
}

proof fn carving_keeps_apart(
  objects: SpecMap<u32, Placed>,
  offset: u32,
  object: Placed,
  spare: Extent,
) {
  require are_apart(objects), spare.holds(object.extent())
  require every _, other in objects {
    other.extent().is_apart_from(spare) and other.end_word() <= object.first_word
  }

  claim are_apart(objects.with_entry(offset, object))
}

proof fn carving_keeps_spare(
  free: [FreeCells],
  objects: SpecMap<u32, Placed>,
  object: Placed,
  spare: Extent,
  rest: FreeCells,
  class: Int,
) {
  require 0 <= class < free.size, are_spare(free, objects), is_spare(spare, class, free, objects)
  require spare.holds(object.extent()), spare.holds(rest.page.spare)
  require object.extent().is_apart_from(rest.page.spare)

  spec later_free = free.with_item_at(class, rest)
  spec later = objects.with_entry(object.layout.offset, object)
  claim are_spare(later_free, later)
}

proof fn small_keeps_valid(plan: Plan, object: Placed, later: Plan) {
  require plan.is_valid(), plan.places_small(object, later), later.used <= later.capacity
  claim later.is_valid() and plan.gains(object.layout, later) and object.page > 0
  claim plan.is_older_than(object.layout)

  shape = object.layout.shape
  offset = object.layout.offset
  page_has_room(plan, shape, later.pages)
  small_is_accounted_for(plan, object, later)
  small_keeps_pages_open(plan, object, later)
  what_is_accounted_for_fits(later)
  page_is_spare(plan, shape)
  unfold plan.has_objects_in_place()
  adds_words(plan.objects, offset, object)
  prove every at, other in plan.objects {
    later.is_in_place(at, other) and other.layout.is_older_than(object.layout)
  } by {
    small_keeps_others_in_place(plan, object, later, at, other)
  }

  page = plan.page_for(shape)
  prove object.extent() == page.spare.before(page.after_one().spare)
  carving_keeps_apart(plan.objects, offset, object, page.spare)
  carving_keeps_spare(
    plan.free,
    plan.objects,
    object,
    page.spare,
    later.free[shape.class()],
    shape.class(),
  )
}

// What `Space.place` does for a large object, apart from noting it.
spec fn Plan.with_large(self, shape: Shape) -> Plan {
  Plan {
    ..self,
    used: @used + shape.size(),
    lowest_header: @lowest_header - shape.link_count - header_size,
    numbers_used: @numbers_used + shape.number_count,
    ordinals_used: @ordinals_used + 1,
  }
}

proof fn large_fits(plan: Plan, shape: Shape) {
  require plan.is_valid(), not shape.is_small(), plan.used + shape.size() <= plan.capacity
  claim plan.with_large(shape).is_accounted_for() and plan.with_large(shape).fits()

  what_is_accounted_for_fits(plan.with_large(shape))
}

proof fn large_keeps_valid(plan: Plan, layout: Layout, later: Plan) {
  spec object = Placed { layout, first_word: plan.used }

  require plan.is_valid(),
    not layout.shape.is_small(),
    0 <= plan.used <= later.used <= later.capacity < 1 << 31
  require layout.offset == plan.lowest_header - layout.shape.link_count
  require layout.numbers_start == plan.numbers_used, layout.ordinal == plan.ordinals_used
  require identical(later, Plan {
    ..plan.with_large(layout.shape),
    objects: plan.objects.with_entry(layout.offset, object),
  })

  claim later.is_valid() and plan.gains(layout, later) and plan.is_older_than(layout)
  claim layout.offset >= header_size, plan.lowest_header <= plan.cell_count
  claim every _, other in plan.objects {
    other.page > 0 or plan.lowest_header + header_size <= other.layout.offset
  }

  large_fits(plan, layout.shape)
  unfold plan.is_valid()
  unfold plan.has_objects_in_place()
  prove later.is_accounted_for()
  prove not plan.objects.has(layout.offset)
  adds_words(plan.objects, layout.offset, object)
  prove later.has_objects_in_place()
  carving_keeps_apart(plan.objects, layout.offset, object, object.extent())
  prove are_spare(later.free, later.objects) by {
    unfold are_spare(plan.free, plan.objects)
    unfold are_spare(later.free, later.objects)
  }

  unfold later.is_valid()
}

proof fn roots_alone_are_valid(plan: Plan, roots: Layout) {
  spec object = Placed { layout: roots, first_word: 0 }

  require plan.is_sized(), plan.pages.has_empty_page(), plan.pages.page_count() == 1
  require every free in plan.free { free.end == 0 }
  require identical(plan.objects, SpecMap<u32, Placed>().with_entry(roots.offset, object))
  require roots.offset == plan.roots_offset, roots.numbers_start == 0, plan.has_roots()
  require plan.used == roots.shape.size(), plan.used <= plan.capacity
  require plan.lowest_header == roots.offset - header_size,
    plan.numbers_used == 0,
    plan.ordinals_used == 2

  claim plan.is_valid()

  no_words()
  adds_words(SpecMap<u32, Placed>(), roots.offset, object)
  prove plan.is_accounted_for()
}

proof fn header_is_added(cells: [u32], objects: SpecMap<u32, Placed>, object: Placed) {
  require has_headers(cells, objects), object.page > 0 or has_header(cells, object.layout)
  claim has_headers(cells, objects.with_entry(object.layout.offset, object))
}

// What `Space.place` needs in order not to panic.
internal proof fn has_a_place(plan: Plan, shape: Shape) {
  require plan.is_valid(), plan.used + shape.size() <= plan.capacity
  claim plan.is_sized() and plan.fits() and plan.lowest_header <= plan.cell_count
  claim 64 <= plan.pages.page_size() <= plan.pages.cell_count() and plan.ordinal_limit() < 1 << 31
  claim shape.is_small() or plan.with_large(shape).fits()
  claim not shape.is_small()
    or plan.needs_page(shape)
    or plan.pages.covers(plan.free[shape.class()].start)

  if not shape.is_small() { large_fits(plan, shape) }
}
