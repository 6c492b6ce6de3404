// Finds a place for each new object, in a page or under a header.
part of space

// The cells that are left in a shape's newest page.
data FreeCells { start: u32 = 0, end: u32 = 0, page: ProofOnly<OpenPage> = proof_only(OpenPage {}) }

// Forgets every object, and makes a place for the one that holds the roots and the anchors.
internal fn Space.restart(edit self, root_link_count: WordCount) -> Layout {
  claim if (old self).plan().is_sized() and size_of(root_link_count, 0) <= @capacity {
    @is_valid() and identical(@objects, SpecMap<u32, Placed>()
      .with_entry(@roots_offset, Placed { layout: result, first_word: 0 }))
  }

  claim @cells.size == old @cells.size and @roots_offset == @cells.size - root_link_count
  claim every cell in @roots_offset..@cells.size { @cells[cell] == (old @cells)[cell] }
  claim result.offset == @roots_offset and @used == size_of(root_link_count, 0)

  @pages.restart()
  @free_cells.fill(FreeCells {})
  @lowest_header = u32(@cells.size)
  @numbers_used = 0
  @ordinals_used = 1
  @used = size_of(root_link_count, 0)

  roots =
    @place_large(Shape { link_count: u32(root_link_count), number_count: 0, is_mutable: true })
  @roots_offset = roots.offset
  @objects = proof_only(
    SpecMap<u32, Placed>().with_entry(roots.offset, Placed { layout: roots, first_word: 0 }),
  )
  proof if (old self).plan().is_sized() and @used <= @capacity {
    roots_alone_are_valid(@plan(), roots)
  }

  roots
}

// Makes a place for an object that fits. Its fields are left holding whatever was there.
internal inline fn Space.place(edit self, shape: Shape) -> Layout {
  spec plan = (old self).plan()
  spec is_in_order = (old self).is_valid() and shape.size() <= (old self).room()
  claim if is_in_order {
    @is_valid() and plan.gains(result, @plan()) and plan.is_older_than(result)
  }

  claim result.shape == shape and @cells.size == old @cells.size
  claim if is_in_order { (old self).is_kept_in(self) }

  @used += shape.size()
  if not shape.is_small() {
    large = @place_large(shape)
    @objects =
      proof_only(@objects.with_entry(large.offset, Placed { layout: large, first_word: old @used }))
    proof if is_in_order {
      large_keeps_valid(plan, large, @plan())
      header_is_added(@cells, plan.objects, Placed { layout: large, first_word: old @used })
      prove every offset: u32, field: Int {
        if (old self).owns(offset, field) { @value(field) == (old self).value(field) }
      } by {
        field_is_in_place(old self, offset, field)
      }
    }

    return large
  }

  var free = @free_cells[shape.class()]
  if free.start + shape.stride() > free.end { free = @add_page(shape) }
  spec page = plan.page_for(shape)
  @free_cells[shape.class()] = FreeCells {
    start: u32(free.start + shape.stride()),
    end: free.end,
    page: proof_only(page.after_one()),
  }

  small = Layout { ..@pages.layout_at(free.start), shape }
  spec object = page.next_object(small, old @used)
  @objects = proof_only(@objects.with_entry(small.offset, object))
  proof if is_in_order {
    prove plan.has_page_for(shape, @pages)
    page_has_room(plan, shape, @pages)
    unfold plan.page_for(shape)
    next_slot_is_read_back(plan, shape, @pages, free.start)
    small_keeps_valid(plan, object, @plan())
    header_is_added(@cells, plan.objects, object)
  }

  small
}

fn Space.add_page(edit self, shape: Shape) -> FreeCells {
  start = @pages.end()
  @pages.add(shape, @numbers_used, @ordinals_used)

  object_count = u32(@pages.page_size() / shape.stride())
  @numbers_used += object_count * shape.number_count
  @ordinals_used += object_count
  FreeCells { start, end: @pages.end() }
}

fn Space.place_large(edit self, shape: Shape) -> Layout {
  offset = @lowest_header - shape.link_count
  @lowest_header = offset - header_size
  first = (shape.link_count << 1) | u32(Int(shape.is_mutable))
  @cells[@lowest_header..offset].copy_from([
    first,
    shape.number_count,
    @numbers_used,
    @ordinals_used,
  ])

  layout = Layout { shape, offset, numbers_start: @numbers_used, ordinal: @ordinals_used }
  @numbers_used += shape.number_count
  @ordinals_used += 1
  layout
}
