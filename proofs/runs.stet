// Why the queue holds just the objects that have yet to be copied, in the order of their words.
part of copier

// Whether the run has an object at this position, where it says in both spaces.
spec fn is_member(replica: SpecMap<u32, Placed>, pairs: Pairs, run: Run, position: Int) -> Bool {
  opaque

  head = replica.get(run.replica) else return false
  shape = head.layout.shape
  to = run.replica + position * shape.stride()
  0 <= to < 1 << 32
    and replica.get(u32(to)) is some(twin)
    and twin.layout.shape == shape
    and twin.layout.numbers_start == head.layout.numbers_start + position * shape.number_count
    and twin.first_word == head.first_word + position * shape.size()
    and pairs.sources.get(u32(to)) is some(from)
    and from == run.original + position * shape.stride()
    and pairs.found.get(from) is some(original)
    and original.layout.numbers_start == run.original_numbers + position * shape.number_count
}

spec fn is_run(
  replica: SpecMap<u32, Placed>,
  pairs: Pairs,
  run: Run,
  start: Int,
  end: Int,
) -> Bool {
  opaque

  replica.get(run.replica) is some(head)
    and run.count > 0
    and start == head.first_word
    and end == start + run.count * head.layout.shape.size()
    and every position in 0..run.count { is_member(replica, pairs, run, position) }
}

// The replica's word at which these runs begin, if they end at `end`.
spec fn first_word_of(replica: SpecMap<u32, Placed>, runs: [Run], end: Int) -> Int {
  if runs.first() is some(run) and replica.get(run.replica) is some(head) {
    head.first_word
  } else {
    end
  }
}

// Whether these runs cover the replica's words from their first up to `end`, with no gap.
spec fn is_queue(replica: SpecMap<u32, Placed>, pairs: Pairs, runs: [Run], end: Int) -> Bool {
  opaque

  run = runs.first() else return true
  is_run(
    replica,
    pairs,
    run,
    first_word_of(replica, runs, end),
    first_word_of(replica, runs[1..], end),
  ) and is_queue(replica, pairs, runs[1..], end)
}

proof fn run_stays(twins: Twins, later: Twins, run: Run, start: Int, end: Int) {
  require twins.grow_into(later), is_run(twins.replica.objects, twins.pairs, run, start, end)
  claim is_run(later.replica.objects, later.pairs, run, start, end)
  claim twins.replica.objects.has(run.replica)
}

proof fn new_object_is_a_run(twins: Twins, from: u32, place: Layout, later: Twins, run: Run) {
  require twins.gain(from, place, later),
    run.is_just(twins.originals.objects[from].layout, place.offset)
  require twins.originals.is_valid()
  claim is_run(later.replica.objects, later.pairs, run, twins.replica.used, later.replica.used)

  object_is_in_place(twins.originals, from)
}

// An object that follows the head of a run in its page has its shape, and its numbers follow too.
proof fn follows_in_page(space: Space, pages: PageTable, head: u32, next: u32, count: Int) {
  require space.is_valid(),
    space.objects.has(head),
    space.objects.has(next),
    next != space.roots_offset

  spec first = space.objects[head]
  spec second = space.objects[next]

  require pages.bits == space.pages.bits,
    pages.has_together(head, next),
    second.layout.shape.is_small()
  require next == head + count * second.layout.shape.stride()

  claim second.layout.shape == first.layout.shape
  claim second.layout.numbers_start
    == first.layout.numbers_start + count * first.layout.shape.number_count

  object_is_in_place(space, head)
  object_is_in_place(space, next)
  layout.together_are_covered(space.pages, head, next)
  layout.neighbors_match(
    space.pages, first.layout, first.page, first.position, second.layout, second.page,
    second.position, count,
  )
}

proof fn new_object_joins_run(
  twins: Twins,
  from: u32,
  place: Layout,
  later: Twins,
  run: Run,
  longer: Run,
  start: Int,
) {
  require twins.are_paired(), twins.gain(from, place, later)
  require is_run(twins.replica.objects, twins.pairs, run, start, twins.replica.used)
  require run.is_followed_by(
    twins.originals.objects[from].layout,
    place.offset,
    later.replica.pages,
  )
  require longer == Run { ..run, count: longer.count }, longer.count == run.count + 1
  claim is_run(later.replica.objects, later.pairs, longer, start, later.replica.used)

  replica = later.replica.objects
  new_pair_is_paired(twins, from, place, later)
  run_stays(twins, later, run, start, twins.replica.used)
  prove is_member(replica, later.pairs, run, 0)
  has_source(later, run.replica)
  object_is_in_place(twins.originals, from)
  follows_in_page(later.replica, later.replica.pages, run.replica, place.offset, run.count)
  follows_in_page(twins.originals, later.replica.pages, run.original, from, run.count)
  prove is_member(replica, later.pairs, longer, run.count)
  prove every position in 0..run.count { is_member(replica, later.pairs, longer, position) }
}

proof fn push_keeps_queue(
  twins: Twins,
  from: u32,
  place: Layout,
  later: Twins,
  runs: [Run],
  pushed: [Run],
) {
  decreases runs.size
  require twins.are_paired(), twins.gain(from, place, later)
  require is_queue(twins.replica.objects, twins.pairs, runs, twins.replica.used)
  require is_pushed(
    runs,
    pushed,
    twins.originals.objects[from].layout,
    place.offset,
    later.replica.pages,
  )

  spec start = first_word_of(twins.replica.objects, runs, twins.replica.used)
  claim is_queue(later.replica.objects, later.pairs, pushed, later.replica.used)
  claim first_word_of(later.replica.objects, pushed, later.replica.used) == start

  new_pair_is_paired(twins, from, place, later)
  if runs.size == 0 {
    new_object_is_a_run(twins, from, place, later, pushed[0])
  } else {
    run_stays(
      twins,
      later,
      runs[0],
      start,
      first_word_of(twins.replica.objects, runs[1..], twins.replica.used),
    )
    if pushed.size == 1 {
      new_object_joins_run(twins, from, place, later, runs[0], pushed[0], start)
    } else {
      push_keeps_queue(twins, from, place, later, runs[1..], pushed[1..])
    }
  }
}

proof fn rest_is_a_run(
  replica: SpecMap<u32, Placed>,
  pairs: Pairs,
  run: Run,
  start: Int,
  end: Int,
  count: Int,
  rest: Run,
) {
  require is_run(replica, pairs, run, start, end), replica.has(run.replica)

  spec shape = replica[run.replica].layout.shape

  require 0 <= count < run.count, run.leaves(count, shape, rest)

  claim is_run(replica, pairs, rest, start + count * shape.size(), end)
  claim replica.get(rest.replica) is some(head) and head.first_word == start + count * shape.size()

  prove is_member(replica, pairs, run, count)
  prove every position in 0..rest.count { is_member(replica, pairs, rest, position) } by {
    prove is_member(replica, pairs, run, count + position)
  }
}

proof fn remove_keeps_queue(
  replica: SpecMap<u32, Placed>,
  pairs: Pairs,
  runs: [Run],
  end: Int,
  count: Int,
  later: [Run],
) {
  require is_queue(replica, pairs, runs, end), runs.size > 0, replica.has(runs[0].replica)

  spec shape = replica[runs[0].replica].layout.shape
  spec start = first_word_of(replica, runs, end)

  require 0 <= count <= runs[0].count, is_removed(runs, later, count, shape)

  claim is_queue(replica, pairs, later, end)
  claim first_word_of(replica, later, end) == start + count * shape.size()

  middle = first_word_of(replica, runs[1..], end)
  if count < runs[0].count {
    rest_is_a_run(replica, pairs, runs[0], start, middle, count, later[0])
  }
}
