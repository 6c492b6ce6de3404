// The most memory that a heap takes. Each case is a process of its own, which reads its own peak.
import exec
import io
import replica { Heap, Options }

const mebibyte = 1 << 20

type Use = resident | every_shape

fn add_every_shape(edit heap: Heap) {
  for link_count in 0..16 {
    for number_count in 0..16 {
      heap.change(editor => {
        _ = editor.new_mutable(link_count, number_count)
        _ = editor.new_immutable(List.filled(link_count, none), List.filled(number_count, 0))
      })
    }
  }
}

fn peak_bytes() -> Int {
  status = io.read_text("/proc/self/status")
  line = status.lines().first_where(line => line.starts_with("VmHWM:")) else panic("it's listed")
  1024 * (line.words().get(1)?.to_int() else panic("it's in KiB"))
}

fn measure(use: Use, capacity: replica.WordCount) {
  options = Options { capacity }
  var heap = if use == :every_shape { Heap.new(options) } else { Heap.new_resident(options) }
  if use == :every_shape {
    add_every_shape(edit heap)
    if capacity - heap.room() != 8196 { panic("the room is wrong") }
  }

  Console.print("{peak_bytes()}")
}

fn expect_peak(use: Use, capacity: Int, limit: Int) {
  run = exec.run("/proc/self/exe {Int(use)} {capacity}", timeout: 60s)
  peak = run.output_if_ok()?.trim().to_int() else panic("the case failed")
  Console.print("{use}, with a capacity of {capacity}: {peak / 1024} KiB of {limit / 1024}")
  if peak > limit { panic("it took too much memory") }
}

fn main() {
  if Env.args().filter_map(arg => arg.to_int()) is [use, capacity] {
    with replica.Collector = replica.new_collector() { measure(Use.all[use], capacity) }
    return
  }

  expect_peak(:resident, 262_144, 14 * mebibyte)
  expect_peak(:resident, 524_288, 24 * mebibyte)
  expect_peak(:resident, 1_048_576, 44 * mebibyte)
  expect_peak(:every_shape, 1_000_000, 43 * mebibyte)
}
