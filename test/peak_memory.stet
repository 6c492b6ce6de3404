// The most memory that a heap takes. Each case is a process of its own, which reads its own peak.
import exec
import io
import replica { Heap, Objects, Options }
import ./harness { collect }

const mebibyte = 1 << 20

type Use = resident | every_shape | worst | worst_with_handles

fn add_garbage_of_every_shape(edit heap: Heap) {
  for link_count in 0..16 {
    for number_count in 0..16 {
      heap.change(editor => {
        _ = editor.new_mutable(link_count, number_count)
        _ = editor.new_immutable(List.filled(link_count, none), List.filled(number_count, 0))
      })
    }
  }
}

fn empty(edit heap: Heap) {
  heap.change(editor => editor.set_root(0, none))
  for _ in 0..2 { collect(edit heap) }
}

// The smallest objects, in shapes that alternate, fill the copier's queue and its tables.
fn fill_with_small_objects(edit heap: Heap) {
  count = (heap.room() - 2) / 3
  heap.change(editor => {
    links = editor.new_mutable(count, 0)
    editor.set_root(0, links)
    for index in 0..count {
      object = editor.new_mutable(index % 2, 1 - index % 2)
      editor.set_link(links, index, object)
      if editor.cleared_handle() is some(handle) { editor.release(handle) }
      if editor.free_handles() > 0 { _ = editor.new_weak_handle(object) }
    }
  })
}

// Rewriting a table as large as the heap fills the log.
fn fill_the_log(edit heap: Heap) {
  count = heap.room() - 1
  costs = heap.change(editor => editor.new_mutable(0, count))
  heap.start_collection()
  heap.change(editor => {
    for index in 0..count { editor.set_number(costs, index, 1) }
  })
}

// A resident heap has mapped both spaces, so this goes on to all that a collection uses.
fn use_everything(edit heap: Heap) {
  for _ in 0..2 {
    if heap.room() > 10_000 { add_garbage_of_every_shape(edit heap) }
    fill_with_small_objects(edit heap)
    collect(edit heap)
    empty(edit heap)
  }

  fill_the_log(edit heap)
  empty(edit heap)
}

fn handle_count_for(use: Use, capacity: Int) -> Int {
  if use == :worst_with_handles { capacity / 4 } else { 0 }
}

// These are README.md's limits.
fn limit_for(use: Use, capacity: Int) -> Int {
  4 * mebibyte + match use {
    :resident | :every_shape => 40 * capacity
    :worst => 64 * capacity
    :worst_with_handles => 74 * capacity + 80 * handle_count_for(use, capacity) + mebibyte
  }
}

fn peak_bytes() -> Int {
  status = io.read_text("/proc/self/status")
  line = status.lines().first_where(line => line.starts_with("VmHWM:")) else panic("it's listed")
  1024 * (line.words().get(1)?.to_int() else panic("it's in KiB"))
}

fn measure(use: Use, capacity: replica.WordCount) {
  options = Options { capacity, handle_count: handle_count_for(use, capacity) }
  var heap = if use == :every_shape { Heap.new(options) } else { Heap.new_resident(options) }
  match use {
    :resident => {}
    :every_shape => {
      add_garbage_of_every_shape(edit heap)
      if capacity - heap.room() != 8196 { panic("the room is wrong") }
    }
    :worst | :worst_with_handles => use_everything(edit heap)
  }

  Console.print("{peak_bytes()}")
}

fn expect_peak(use: Use, capacity: Int, limit: Int) {
  run = exec.run("/proc/self/exe {Int(use)} {capacity}", timeout: 60s)
  peak = run.output_if_ok()?.trim().to_int() else panic("the case failed")
  Console.print("{use}, with a capacity of {capacity}: {peak / 1024} KiB of {limit / 1024}")
  if peak > limit { panic("it took too much memory") }
}

fn main() {
  if Env.args().filter_map(arg => arg.to_int()) is [use, capacity] {
    with replica.Collector = replica.new_collector() { measure(Use.all[use], capacity) }
    return
  }

  expect_peak(:resident, 262_144, 14 * mebibyte)
  expect_peak(:resident, 524_288, 24 * mebibyte)
  expect_peak(:resident, 1_048_576, 44 * mebibyte)
  expect_peak(:every_shape, 1_000_000, 43 * mebibyte)

  // Pages double in size at a power of two, so that's where they waste the most.
  for bits in 4..=23 {
    for capacity in [(1 << bits) - 1, 1 << bits] {
      for use in Use.all {
        if use != :every_shape or capacity >= 8196 {
          expect_peak(use, capacity, limit_for(use, capacity))
        }
      }
    }
  }
}
