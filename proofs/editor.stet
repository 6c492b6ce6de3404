// Why each of an editor's calls keeps the originals whole, and logs what the copier needs.
part of editor

internal spec fn Editor.now(self) -> Snapshot {
  Snapshot { originals: @originals, entries: @log.entries }
}

// Whether this is a Ref to one of this heap's objects, as all are that it gave since the last
// switch.
internal spec fn Editor.knows(self, object: Ref?) -> Bool {
  ref = object else return true
  offset = ref.address - @originals.base
  0 <= offset < 1 << 32 and @originals.objects.has(u32(offset))
}

// What counts as new was made in this change.
spec fn are_newer(first_made: [Made], change_number: Int, objects: SpecMap<u32, Placed>) -> Bool {
  opaque

  every _, object in objects {
    first_made.get(object.layout.shape.class()) is some(first)
      and (first.change_number < change_number or object.layout.ordinal < first.ordinal)
  }
}

internal spec fn Editor.is_in_order(self) -> Bool {
  @now().is_in_order()
    and @handles.limit() == @originals.anchor_count()
    and @first_made.size == class_count
    and (every first in @first_made { first.change_number <= @change_number })
    and if @is_logging {
      @at_start.leads_to(@now())
        and @at_start.originals.objects.has(@originals.roots_offset)
        and are_newer(@first_made, @change_number, @at_start.originals.objects)
    }
}

// The anchors that the originals take to have weak handles are just those that do.
internal spec fn Editor.has_right_anchors(self) -> Bool { are_held_by(@originals.weak, @handles) }

spec fn are_held_by(weak: WeakLinks, handles: HandleTable) -> Bool {
  opaque

  (every anchor: u32 { not weak.is_held(anchor) or handles.uses_anchor(anchor) })
    and every handle: Handle {
      if handles.find(handle) is some(slot) { slot.is_weak == weak.is_held(slot.anchor) }
    }
}

// Whether the later editor is in order, and is still in the same change.
internal spec fn Editor.goes_on_as(self, later: Editor) -> Bool {
  later.is_in_order()
    and @originals.grows_into(later.originals)
    and later.is_logging == @is_logging
    and identical(later.at_start, @at_start)
    and (@is_logging or later.log.entries == @log.entries)
}

// Whether the later space has this in one field, and is otherwise the same.
spec fn has_one_store(space: Space, later: Space, field: Int, value: Int) -> Bool {
  identical(later.plan(), space.plan())
    and later.base == space.base
    and identical(later.weak, space.weak)
    and later.value(field) == value
    and every other: Int { other == field or later.value(other) == space.value(other) }
}

proof fn store_keeps_whole(space: Space, later: Space, offset: u32, field: Int, value: Int) {
  require space.is_whole(), space.owns(offset, field), has_one_store(space, later, field, value)
  require field >= space.cells.size or is_target(space.objects, value)
  claim later.is_whole()

  stores_keep_valid(space, later)
}

// What the barrier and the store after it do.
spec fn Editor.writes(self, object: Layout, field: Size, later: Editor) -> Bool {
  entry = Entry { object: object.offset, field }
  first = @first_made.get(object.shape.class()) else return false
  is_new = first.change_number == @change_number and object.ordinal >= first.ordinal
  object.shape.is_mutable
    and later.first_made == @first_made
    and identical(later.handles, @handles)
    and (later.is_logging, later.change_number) == (@is_logging, @change_number)
    and identical(later.at_start, @at_start)
    and (later.log.entries == @log.entries
      or (@is_logging and later.log.entries == @log.entries + [entry]))
    and (not @is_logging or is_logged(later.log.entries, field) or is_new)
}

proof fn write_keeps_order(editor: Editor, later: Editor, object: Layout, field: Size, value: Int) {
  require editor.is_in_order(), editor.originals.owns(object.offset, field)
  require editor.originals.objects[object.offset].layout == object
  require editor.writes(object, field, later),
    has_one_store(editor.originals, later.originals, field, value)
  require field >= editor.originals.cells.size or is_target(editor.originals.objects, value)
  claim editor.goes_on_as(later)

  store_keeps_whole(editor.originals, later.originals, object.offset, field, value)
  if editor.is_logging {
    start = editor.at_start
    unfold start.leads_to(editor.now())
    unfold are_newer(editor.first_made, editor.change_number, start.originals.objects)
    prove every offset: u32 {
      if start.originals.owns(offset, field) { is_logged(later.log.entries, field) }
    } by {
      field_has_one_owner(editor.originals, offset, object.offset, field)
    }

    prove start.leads_to(later.now())
  }
}

spec fn leads_to(space: Space, cell: Int, link: Ref?) -> Bool {
  space.value(cell) == if link is some(target) { target.address - space.base } else { no_link }
}

// Whether the later space has had one object's fields filled in, and is otherwise the same.
spec fn fills_in(space: Space, later: Space, object: Layout) -> Bool {
  identical(later.plan(), space.plan())
    and later.base == space.base
    and identical(later.weak, space.weak)
    and (every field: Int {
      object.has_field(space.cells.size, field) or later.value(field) == space.value(field)
    })
    and every cell in object.offset..object.offset + object.shape.link_count {
      is_target(space.objects, later.value(cell))
    }
}

proof fn new_object_keeps_whole(space: Space, placed: Space, later: Space, object: Layout) {
  require space.is_whole(), placed.is_valid(), space.plan().gains(object, placed.plan())
  require space.is_kept_in(placed), fills_in(placed, later, object), placed.base == space.base
  require identical(placed.weak, space.weak)
  claim later.is_whole() and space.is_kept_in(later) and space.grows_into(later)

  stores_keep_valid(placed, later)
  prove every offset: u32, field: Int {
    if space.owns(offset, field) { later.value(field) == space.value(field) }
  } by {
    if placed.owns(object.offset, field) {
      field_has_one_owner(placed, offset, object.offset, field)
    }
  }

  prove every offset: u32, cell: Int {
    if later.owns(offset, cell) and cell < later.cells.size {
      is_target(later.objects, later.value(cell))
    }
  } by {
    if offset != object.offset { link_is_target(space, offset, cell) }
  }
}

proof fn new_object_keeps_order(editor: Editor, placed: Space, later: Editor, object: Layout) {
  spec space = editor.originals
  spec class = object.shape.class()

  require editor.is_in_order(), placed.is_valid(), space.plan().gains(object, placed.plan())
  require space.plan().is_older_than(object), space.is_kept_in(placed), placed.base == space.base
  require fills_in(placed, later.originals, object), identical(later.log, editor.log)
  require identical(placed.weak, space.weak), identical(later.handles, editor.handles)
  require (later.is_logging, later.change_number) == (editor.is_logging, editor.change_number)
  require identical(later.at_start, editor.at_start)
  require later.first_made == editor.first_made
    or later.first_made == editor.first_made.with_item_at(class, Made {
      change_number: editor.change_number,
      ordinal: object.ordinal,
    })

  claim editor.goes_on_as(later) and space.is_kept_in(later.originals)

  new_object_keeps_whole(space, placed, later.originals, object)
  if editor.is_logging {
    start = editor.at_start
    leads_on(start, editor.now(), later.now())
    prove are_newer(later.first_made, later.change_number, start.originals.objects)
  }
}

// So an anchor's write is always logged.
proof fn roots_are_not_new(editor: Editor) {
  require editor.is_in_order(), editor.is_logging
  claim not editor.is_new(editor.originals.layout_at(editor.originals.roots_offset))

  space.roots_are_in_place(editor.originals)
}

// Whether an anchor can be given this weak link, since no other leads to the same object.
spec fn can_link_weakly(space: Space, link: u32) -> Bool {
  link == no_link or (space.objects.has(link) and not space.weak.targets.has(link))
}

proof fn weak_link_keeps_order(editor: Editor, later: Editor, anchor: u32, link: u32) {
  spec space = editor.originals

  require editor.is_in_order(), can_link_weakly(space, link)
  require identical(later, Editor {
    ..editor,
    originals: Space { ..space, weak: later.originals.weak },
  })

  require sets_weak_link(space.weak, later.originals.weak, space.objects, anchor, link)
  require sets_held(space.weak, later.originals.weak, anchor, link != no_link)
  require not editor.is_logging or is_logged(editor.log.entries, space.anchor_cell(anchor))

  claim editor.goes_on_as(later)

  unfold are_weak_links_of(space.weak, space.objects)
  prove are_weak_links_of(later.originals.weak, space.objects)
  prove later.originals.has_no_dangling_link()
  if editor.is_logging {
    unfold editor.at_start.leads_to(editor.now())
    prove editor.at_start.leads_to(later.now())
  }
}
