// A plain model of a heap, whose objects never move or die, and random programs to run on both.
import random
import ./editor { Editor }
import ./handles { Handle, NoHandle }
import ./objects { Objects }
import ./space { Ref }

// Links are positions in the model's list of objects.
pub data Object { links: List<Int?>, numbers: List<Int>, is_mutable: Bool }

// A handle's object is none once it's been cleared.
data Held { id: Int?, is_weak: Bool }

// A random object's counts of links and of numbers are each picked from `field_counts`.
pub type Model {
  roots: List<Int?>,
  field_counts: List<Size>,
  objects: List<Object> = [],
  handle_count: Size,
  held: Map<Handle, Held> = Map(),
  released: Set<Handle> = Set(),
  // What `cleared_handle` gave after the last release or switch.
  given: Handle? = none,
  // The objects that the next switch may keep.
  keepable: Set<Int> = Set(),
  // This counts the objects that were made, the links and roots that were set, and the strong
  // handles that were released.
  pub readonly graph_edits: Int = 0,
  // This counts the takes that failed while some weak handle was in use, and none was cleared.
  pub readonly calls_for_collection: Int = 0,
}

pub const narrow: List<Size> = [0, 1, 2, 3]
pub const wide: List<Size> = [0, 0, 1, 2, 7, 8, 13, 15, 16, 17, 40]

pub fn Model.new(root_count: Size, field_counts: [Size] = narrow, handle_count: Size = 0) -> Model {
  Model { roots: List.filled(root_count, none), field_counts, handle_count }
}

// Expects the heap to have the model's graph: the same fields, with the same sharing and cycles.
// Returns the Ref of each object that can be reached, even if only from a weak handle.
pub fn Model.expect_match(self, heap: any Objects) -> Map<Int, Ref> {
  var refs = Map<Int, Ref>(), pending = List<(Int?, Ref?)>()
  for index, root in @roots { pending.push((root, heap.root(index))) }
  for handle, held in @held { pending.push((held.id, heap.target(handle))) }
  while pending.pop() is some((expected, found)) {
    expect (expected is none) == (found is none)
    id = expected else continue
    ref = found else continue
    if refs.has(id) {
      expect refs.get(id) == ref
      continue
    }

    refs[id] = ref
    object = @objects[id]
    expect heap.numbers(ref) == object.numbers and heap.is_mutable(ref) == object.is_mutable
    expect heap.link_count(ref) == object.links.size
    for index, link in object.links { pending.push((link, heap.link(ref, index))) }
  }

  expect Set.of(refs.values()).size == refs.size
  expect heap.free_handles() == @handle_count - @held.size
  expect heap.cleared_handle() == @given
  refs
}

// A release or a switch lets the heap give any cleared handle, but none only if there's none.
fn Model.note_given(edit self, heap: any Objects) {
  @given = heap.cleared_handle()
  cleared = @held.keys().filter(handle => @held[handle] == Held { id: none, is_weak: true })
  expect if @given is some(handle) { cleared.has(handle) } else { cleared.is_empty() }
}

// Returns the objects that a root, a strong handle or one of `others` leads to, and those too.
fn Model.reachable(self, others: [Int] = []) -> Set<Int> {
  var found = Set<Int>(), pending = @roots.filter_map(root => root) + others
  pending.extend(@held.filter_map((_, held) => if held.is_weak { none } else { held.id }))
  while pending.pop() is some(id) {
    if found.add(id) { pending.extend(@objects[id].links.filter_map(link => link)) }
  }

  found
}

pub fn Model.live_words(self) -> Int {
  @reachable().keys().sum(id => max(2, 1 + @objects[id].links.size + @objects[id].numbers.size))
}

// Call this after each call that has switched. It checks which weak handles were cleared.
pub fn Model.note_switch(edit self, heap: any Objects) {
  var dropped = Set<Int>()
  for handle, edit held in @held {
    if held.is_weak and heap.target(handle) is none and held.id.take() is some(id) {
      dropped.add(id)
    }
  }

  @note_given(heap)
  for id, _ in @expect_match(heap) { expect @keepable.has(id) and not dropped.has(id) }
  @keepable = @reachable()
}

// The most words that one of `scramble`'s edits allocates, with `narrow` objects.
pub const largest_object = 7

// Makes the same random edits to the heap and the model.
pub fn Model.scramble(edit self, edit editor: Editor, edit rng: random.Rng, edits: Int) {
  // An object stays in here once it's cut off, so a later edit may write to it or bring it back.
  var refs = @expect_match(editor)
  for _ in 0..edits {
    match rng.below(if @handle_count > 0 { 9 } else { 4 }) {
      0 => @write_number(edit editor, edit rng, refs)
      1 => {
        target = pick(edit rng, refs)
        @write_link(edit editor, edit rng, refs, target)
      }
      2 | 3 => {
        id = @add_object(edit editor, edit rng, edit refs)
        @write_link(edit editor, edit rng, refs, id)
      }
      4 => if pick(edit rng, refs) is some(id) { @take_handle(edit editor, edit rng, refs, id) }
      5 => {
        id = @add_object(edit editor, edit rng, edit refs)
        @take_handle(edit editor, edit rng, refs, id)
      }
      6 => if editor.cleared_handle() is some(handle) { @release(edit editor, handle) }
      // This is likelier the more handles there are.
      else => if @held.keys().get(rng.below(@handle_count)) is some(handle) {
        @release(edit editor, handle)
      }
    }

    expect editor.cleared_handle() == @given
  }

  // A collection may keep whatever has been led to since it started.
  @keepable = @reachable(if editor.is_logging { @keepable.keys() } else { [] })
}

fn Model.take_handle(
  edit self,
  edit editor: Editor,
  edit rng: random.Rng,
  refs: Map<Int, Ref>,
  id: Int,
) {
  is_weak = rng.below(3) > 0
  handle = {
    if is_weak { editor.new_weak_handle(refs[id]) } else { editor.new_strong_handle(refs[id]) }
  } catch refusal {
    expect @held.size == @handle_count and refusal == NoHandle { limit: @handle_count }
    weak = @held.values().filter(held => held.is_weak)
    if not weak.is_empty() and weak.all(held => held.id is not none) { @calls_for_collection += 1 }
    return
  }

  expect not @held.has(handle) and not @released.has(handle)
  @held[handle] = Held { id, is_weak }
}

fn Model.release(edit self, edit editor: Editor, handle: Handle) {
  editor.release(handle)
  @released.add(handle)
  if @held.swap_remove(handle) is some(held) and not held.is_weak { @graph_edits += 1 }
  @note_given(editor)
}

// Releases the handles that are given, which have to be all of the cleared ones.
pub fn Model.drain(edit self, edit editor: Editor) {
  while editor.cleared_handle() is some(handle) { @release(edit editor, handle) }
}

// Picks one of the objects, or sometimes none.
fn pick(edit rng: random.Rng, refs: Map<Int, Ref>) -> Int? {
  refs.keys().get(rng.below(refs.size + 1))
}

fn ref_of(refs: Map<Int, Ref>, id: Int?) -> Ref? { refs.get(try id) }

fn Model.add_object(
  edit self,
  edit editor: Editor,
  edit rng: random.Rng,
  edit refs: Map<Int, Ref>,
) -> Int {
  is_mutable = rng.below(3) > 0
  link_count = @field_counts[rng.below(@field_counts.size)]
  number_count = @field_counts[rng.below(@field_counts.size)]
  links =
    List<Int?>.filled_by(link_count, _ => if is_mutable { none } else { pick(edit rng, refs) })
  numbers = List<Int>.filled_by(number_count, _ => if is_mutable { 0 } else { rng.below(1000) })
  @add(edit editor, edit refs, Object { links, numbers, is_mutable })
}

// Makes the object in both. A mutable one's fields have to be blank.
pub fn Model.add(edit self, edit editor: Editor, edit refs: Map<Int, Ref>, object: Object) -> Int {
  id = @objects.size
  refs[id] = if object.is_mutable {
    editor.new_mutable(object.links.size, object.numbers.size)
  } else {
    editor.new_immutable(object.links.map(link => ref_of(refs, link)), object.numbers)
  }

  @objects.push(object)
  @graph_edits += 1
  id
}

pub data Field { id: Int, index: Int }

pub fn Model.set_number(edit self, edit editor: Editor, refs: Map<Int, Ref>, at: Field, to: Int) {
  @objects[at.id].numbers[at.index] = to
  editor.set_number(refs[at.id], at.index, to)
}

pub fn Model.set_link(edit self, edit editor: Editor, refs: Map<Int, Ref>, at: Field, to: Int?) {
  @objects[at.id].links[at.index] = to
  @graph_edits += 1
  editor.set_link(refs[at.id], at.index, ref_of(refs, to))
}

pub fn Model.set_root(edit self, edit editor: Editor, refs: Map<Int, Ref>, index: Int, to: Int?) {
  @roots[index] = to
  @graph_edits += 1
  editor.set_root(index, ref_of(refs, to))
}

fn Model.write_number(edit self, edit editor: Editor, edit rng: random.Rng, refs: Map<Int, Ref>) {
  id = pick(edit rng, refs) else return
  object = @objects[id]
  if not object.is_mutable or object.numbers.is_empty() { return }

  index = rng.below(object.numbers.size)
  @set_number(edit editor, refs, Field { id, index }, rng.below(1000) - 100)
}

// Stores the target in some object's link, or in a root if that object has none to write.
fn Model.write_link(
  edit self,
  edit editor: Editor,
  edit rng: random.Rng,
  refs: Map<Int, Ref>,
  target: Int?,
) {
  if pick(edit rng, refs) is some(id) and @objects[id].is_mutable and @objects[id].links.size > 0 {
    index = rng.below(@objects[id].links.size)
    @set_link(edit editor, refs, Field { id, index }, target)
  } else {
    @set_root(edit editor, refs, rng.below(@roots.size), target)
  }
}
