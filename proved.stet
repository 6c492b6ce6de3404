// Rules about several calls, each stated on a function that makes them.
import ./change { Change }
import ./copier { Copier, Pairs, is_compact, is_reachable, is_replica_of }
import ./editor { Editor, keeps_handle }
import ./forwarding { Forwarding }
import ./handles { Handle }
import ./layout { Shape, size_of }
import ./mapping { Mapped }
import ./objects { Objects }
import ./options { Options }
import ./pacer { Pacer }
import ./space { Ref, Space, WordCount, has_a_place, object_is_in_place }
import ./write_log { leads_on, leads_to_itself }

// Any objects that fit the capacity fit a space, and their ordinals fit its forwarding table.
pub fn objects_fit(capacity: WordCount, root_count: WordCount, shapes: [Shape]) -> Bool {
  require size_of(root_count, 0) <= capacity
  claim never panics
  claim result

  var space = Space.new(capacity, root_count)
  limit = space.ordinal_limit()
  var forwarding = Forwarding.new(limit)
  for shape in shapes {
    invariant space.is_valid()
      and space.plan().ordinal_limit() == limit
      and forwarding.has_room(limit)

    if shape.size() > space.room() { continue }

    proof has_a_place(space.plan(), shape)
    layout = space.place(shape)
    proof object_is_in_place(space, layout.offset)
    if space.layout_at(layout.offset) != layout { return false }
    forwarding.set(layout.ordinal, layout.offset)
  }

  true
}

// Writers can't hold the scan still for free. If each change leaves the log as the last one did,
// however short that is, only so many go by before one takes more steps than it logs.
pub fn changes_until_slowed(edit pacer: Pacer, change: Change, options: Options) -> Int {
  require change.logged > 0, not change.had_caught_up, pacer.patience.times_log_grew >= 0
  require change.scanned == pacer.patience.last_scanned,
    change.log_size == pacer.patience.last_log_size
  claim terminates
  claim result <= options.pause_budget + options.patience

  var count = 0
  loop {
    invariant change.scanned == pacer.patience.last_scanned
      and change.log_size == pacer.patience.last_log_size
    invariant pacer.patience.logged_in_stall >= count
    invariant pacer.patience.times_log_grew >= max(count - options.pause_budget, 0)
    decreases options.pause_budget + options.patience - count

    if pacer.charge(change, options) > change.logged { return count }
    count += 1
  }
}

// Safepoints can't be put off for free. After the first 128, each one that leaves the work to the
// copier has been paid for by 32 words of the scan, and there are only so many of those.
pub fn safepoints_put_off(room_at_start: Int, scanned_at_each: [Size], words: Size) -> Int {
  require every scanned in scanned_at_each { scanned <= words }
  claim result <= 128 + words / 32

  var pace = Pacer.new(room_at_start).pace, count = 0
  for scanned in scanned_at_each {
    invariant pace.scanned <= words
    invariant 32 * count + pace.lead <= 32 * 128 + pace.scanned

    if pace.count_safepoint(scanned) == :on_time { count += 1 }
  }

  count
}

// A change that reaches into the reserve is charged for all that may be left to do. Whatever it
// doesn't copy stays owed, so the same goes for each later change that adds work, even by one link.
// Each of them leaves the copier caught up, and so the next safepoint switches with no steps.
pub fn steps_in_reserve(edit pacer: Pacer, change: Change, options: Options, copied: u32) -> Size {
  require change.room <= options.reserve < pacer.debt.room_at_start, copied <= change.uncopied
  require change.allocated > 0
    or (pacer.debt.owed >= change.uncopied
      and change.log_size == change.logged
      and change.logged > 0)
  claim result >= change.log_size + change.uncopied
  claim pacer.debt.owed >= change.uncopied - copied

  steps = pacer.charge(change, options)
  pacer.debt.settle(untaken: steps - change.log_size - copied)
  steps
}

// A heap's editor and copier, without the locks that they take turns by. The methods are the calls
// that a Heap and its copier's thread make, so the claim holds after any number, in any order.
pub unique type Turns {
  editor: Editor,
  copier: Copier,
  is_collecting: Bool = false,
  // Whether a change has begun since the collection did.
  has_changed: Bool = false,
}
  claim if @is_collecting and not @has_changed {
    not @copier.is_disturbed and not @editor.is_logging and identical(@copier.seen, @editor.now())
  }
  claim @editor.is_in_order()
  claim @editor.has_right_anchors()
  claim if @is_collecting { comes_after(@editor.originals, @copier.replica) }
  claim if @is_collecting {
    @copier.is_in_order()
      and @copier.seen.leads_to(if @editor.is_logging { @editor.at_start } else { @editor.now() })
  } else {
    @copier.is_ready_for(@editor.originals) and @editor.log.size() == 0 and not @editor.is_logging
  }
  // Making or writing an object moves no handle. A program is never given a Ref to the roots.
  claim every pub method except [new_strong_handle, new_weak_handle, release, pause, set_link] {
    keeps_handles(old @editor, @editor)
  }
  // Asking gives the same cleared handle until there's a release or a switch.
  claim every pub method except [release, pause] {
    @editor.cleared_handle() == (old @editor).cleared_handle()
  }

spec fn keeps_handles(before: Editor, after: Editor) -> Bool {
  every handle: Handle { keeps_handle(before, after, handle) }
}

// Whether the later space's addresses begin where the earlier one's have ended.
spec fn comes_after(earlier: Space, later: Space) -> Bool {
  later.base >= earlier.base + earlier.cells.size
}

pub fn Turns.new(
  capacity: WordCount,
  root_count: WordCount,
  handle_count: WordCount,
  replay_at: Size,
) -> Turns {
  require size_of(root_count + handle_count, 0) <= capacity

  Turns {
    editor: Editor.new(Space.new(capacity, root_count, handle_count)),
    copier: Copier.new(capacity, handle_count, replay_at),
  }
}

pub fn Turns.start_collection(edit self) {
  if @is_collecting { return }

  @copier.begin(@editor.originals)
  @is_collecting = true
  @has_changed = false
  proof leads_to_itself(@editor.now())
}

pub fn Turns.begin_change(edit self) {
  require not @editor.is_logging

  if @is_collecting { @editor.start_logging() }
  @has_changed = true
}

pub fn Turns.end_change(edit self) {
  proof if @editor.is_logging { leads_on(@copier.seen, @editor.at_start, @editor.now()) }
  @editor.stop_logging()
}

pub fn Turns.new_mutable(edit self, link_count: Size, number_count: Size) -> Ref {
  require @editor.is_logging == @is_collecting

  @editor.new_mutable(link_count, number_count)
}

pub fn Turns.new_immutable(edit self, links: [Ref?], numbers: [Int]) -> Ref {
  require @editor.is_logging == @is_collecting
  proved require every link in links { @editor.knows(link) }

  @editor.new_immutable(links, numbers)
}

pub fn Turns.set_root(edit self, index: Int, target: Ref?) {
  require @editor.is_logging == @is_collecting
  proved require @editor.knows(target)

  @editor.set_root(index, target)
}

pub fn Turns.set_link(edit self, object: Ref, index: Int, target: Ref?) {
  require @editor.is_logging == @is_collecting
  proved require @editor.knows(object) and @editor.knows(target)
  claim object == old @editor.originals.roots() or keeps_handles(old @editor, @editor)

  @editor.set_link(object, index, target)
  proof {
    spec originals = old @editor.originals
    space.roots_are_in_place(originals)
    space.objects_are_apart(originals.plan(), originals.offset_of(object), originals.roots_offset)
  }
}

pub fn Turns.set_number(edit self, object: Ref, index: Int, value: Int) {
  require @editor.is_logging == @is_collecting
  proved require @editor.knows(object)

  @editor.set_number(object, index, value)
}

pub fn Turns.new_strong_handle(edit self, object: Ref) -> Handle {
  require @editor.is_logging == @is_collecting
  proved require @editor.knows(object)

  @editor.new_strong_handle(object)
}

pub fn Turns.new_weak_handle(edit self, object: Ref) -> Handle {
  require @editor.is_logging == @is_collecting
  proved require @editor.knows(object)

  @editor.new_weak_handle(object)
}

pub fn Turns.release(edit self, handle: Handle) {
  require @editor.is_logging == @is_collecting

  @editor.release(handle)
}

pub fn Turns.map_ahead(edit self, edit mapped: Mapped) {
  require not @is_collecting

  mapped.extend(edit @editor.originals, edit @copier.replica, edit @editor.log)
  proof space.stays_whole(old @editor.originals, @editor.originals)
}

// This is a batch, or the steps that a slowed writer takes.
pub fn Turns.advance(edit self, budget: Size) {
  require @is_collecting and not @editor.is_logging

  @copier.advance(@editor.originals, edit @editor.log, budget)
  proof { leads_to_itself(@editor.now()) }
}

// This may come in the middle of a change.
pub fn Turns.tie_up_alone(edit self) {
  require @is_collecting

  @copier.tie_up_alone()
}

// At the switch, the replica matches the reachable originals field for field. The lemmas below say
// what that means for a program's reads.
pub fn Turns.pause(edit self, budget: Size) {
  require @is_collecting and not @editor.is_logging
  claim if @is_collecting {
    identical(@editor.originals, old @editor.originals)
  } else {
    is_replica_of(old @editor.originals, @editor.originals, @copier.pairs)
      and comes_after(old @editor.originals, @editor.originals)
  }

  claim identical(@editor.handles, old @editor.handles)

  // A forced pause always switches, and one with no change before it frees all of the garbage.
  claim if budget > old @editor.log.size() + old @editor.originals.used { not @is_collecting }
  claim @is_collecting
    or @has_changed
    or is_compact(old @editor.originals, @editor.originals, @copier.pairs)

  pause = @copier.try_switch(edit @editor.originals, edit @editor.log, budget)
  @is_collecting = not pause.has_switched
  proof if @is_collecting {
    copier.has_seen_order(@copier)
    leads_to_itself(@editor.now())
  } else {
    copier.same_anchors_are_held(old @editor.originals, @editor.originals, @copier.pairs)
  }
}

// Asking never panics. What it gives is weak, is in use and reads as none, and it only gives none
// if every handle that's weak and in use has its object.
pub proof fn asking_finds_a_cleared_handle(turns: Turns) {
  spec editor = turns.editor
  claim editor.cleared_handle() returns _
  claim if editor.cleared_handle() is some(given) {
    editor.handles.find(given) is some(slot)
      and slot.is_weak
      and editor.target(given) returns _
      and editor.target(given) is none
  } else {
    every handle: Handle {
      if editor.handles.find(handle) is some(slot) and slot.is_weak {
        editor.target(handle) is not none
      }
    }
  }
}

// Each root leads to the twin of the object that it led to.
pub proof fn roots_are_kept(before: Editor, after: Editor, pairs: Pairs, index: Int) {
  spec (old_space, new_space) = (before.originals, after.originals)

  require is_replica_of(old_space, new_space, pairs), 0 <= index < old_space.root_count()

  claim after.root(index) returns _
  claim pairs.are_twins(old_space, new_space, before.root(index), after.root(index))

  copier.link_matches(old_space, new_space, pairs, old_space.roots_offset, index)
}

// So does each handle, unless it's weak and its object has no twin. Then it's cleared, and stays
// so.
pub proof fn handles_are_kept(before: Editor, after: Editor, pairs: Pairs, handle: Handle) {
  spec (old_space, new_space) = (before.originals, after.originals)

  require before.is_in_order(), is_replica_of(old_space, new_space, pairs)
  require identical(after.handles, before.handles), before.handles.find(handle) is not none

  claim before.target(handle) returns _ and after.target(handle) returns _
  claim pairs.are_twins(old_space, new_space, before.target(handle), after.target(handle))
    or (before.handles.slot_of(handle).is_weak
      and after.target(handle) is none
      and before.target(handle) is some(object)
      and pairs.forward(object.address - old_space.base) is none)

  copier.anchor_matches(old_space, new_space, pairs, before.handles.slot_of(handle).anchor)
}

// A switch only clears a weak handle if no root and no strong handle leads to its object.
pub proof fn live_objects_keep_their_handles(
  before: Editor,
  after: Editor,
  pairs: Pairs,
  handle: Handle,
) {
  spec (old_space, new_space) = (before.originals, after.originals)

  require before.is_in_order(), is_replica_of(old_space, new_space, pairs)
  require identical(after.handles, before.handles), before.handles.find(handle) is not none

  claim if before.target(handle) is some(object)
      and is_reachable(old_space, old_space.offset_of(object)) {
    after.target(handle) is not none
  }

  handles_are_kept(before, after, pairs, handle)
  if before.target(handle) is some(object)
      and old_space.offset_of(object) returns _
      and is_reachable(old_space, old_space.offset_of(object)) {
    copier.reachable_has_twin(old_space, new_space, pairs, old_space.offset_of(object))
  }
}

// So does each link of a twin, and so everything that can be reached has one.
pub proof fn links_are_kept(
  before: Editor,
  after: Editor,
  pairs: Pairs,
  from: Ref,
  to: Ref,
  index: Int,
) {
  spec (old_space, new_space) = (before.originals, after.originals)

  require is_replica_of(old_space, new_space, pairs),
    pairs.are_twins(old_space, new_space, from, to)

  claim after.link_count(to) returns _ and after.link_count(to) == before.link_count(from)
  claim if 0 <= index < before.link_count(from) {
    after.link(to, index) returns _
      and pairs.are_twins(old_space, new_space, before.link(from, index), after.link(to, index))
  }

  copier.twins_are_in_place(old_space, new_space, pairs, from, to)
  if 0 <= index < before.link_count(from) {
    copier.link_matches(old_space, new_space, pairs, u32(from.address - old_space.base), index)
  }
}

pub proof fn numbers_are_kept(before: Editor, after: Editor, pairs: Pairs, from: Ref, to: Ref) {
  spec (old_space, new_space) = (before.originals, after.originals)

  require is_replica_of(old_space, new_space, pairs),
    pairs.are_twins(old_space, new_space, from, to)

  claim after.numbers(to) returns _ and after.is_mutable(to) returns _
  claim after.numbers(to) == before.numbers(from)
    and after.is_mutable(to) == before.is_mutable(from)

  copier.twins_are_in_place(old_space, new_space, pairs, from, to)
  prove every index in 0..before.numbers(from).size {
    after.numbers(to)[index] == before.numbers(from)[index]
  } by {
    copier.number_matches(old_space, new_space, pairs, from, to, index)
  }
}

// No object is split in two, and no two are merged, so sharing and cycles are as they were.
pub proof fn sharing_is_kept(
  before: Editor,
  after: Editor,
  pairs: Pairs,
  a: (Ref, Ref),
  b: (Ref, Ref),
) {
  spec (old_space, new_space) = (before.originals, after.originals)

  require is_replica_of(old_space, new_space, pairs)
  require pairs.are_twins(old_space, new_space, a.0, a.1),
    pairs.are_twins(old_space, new_space, b.0, b.1)

  claim (a.0 == b.0) == (a.1 == b.1)
}

// Every read and write finds a Ref's offset first, and that never returns for one from before a
// switch. A program is never given a Ref to the roots.
pub proof fn stale_refs_are_refused(before: Editor, after: Editor, object: Ref) {
  require before.is_in_order(), comes_after(before.originals, after.originals)
  require before.knows(object), object != before.originals.roots()

  claim not (after.originals.offset_of(object) returns _)

  offset = u32(object.address - before.originals.base)
  object_is_in_place(before.originals, offset)
}

// A program that only uses Refs that it has made or read meets the `proved require`s above.
pub proof fn reads_give_known_refs(editor: Editor, object: Ref, index: Int) {
  require editor.is_in_order(), editor.knows(object)

  spec originals = editor.originals
  spec offset = u32(object.address - originals.base)
  claim if 0 <= index < originals.root_count() { editor.knows(editor.root(index)) }
  claim if 0 <= index < editor.link_count(object) { editor.knows(editor.link(object, index)) }

  space.roots_are_in_place(originals)
  object_is_in_place(originals, offset)
  if 0 <= index < originals.root_count() {
    space.link_is_target(originals, originals.roots_offset, originals.roots_offset + index)
  }

  if 0 <= index < editor.link_count(object) {
    space.link_is_target(originals, offset, offset + index)
  }
}
