// A daemon that asks every safepoint for its worst case, in a heap that's half live.
import replica { Heap, Objects, Options }
import ./harness { Thread, beside, check_pauses }

const link_count = 100_000
const worst_case = 400_000

fn ask_for_the_worst_case() {
  var heap = Heap.new(Options { capacity: 2_000_000, reserve: worst_case })
  heap.change(editor => {
    links = editor.new_mutable(link_count, 0)
    editor.set_root(0, links)
    for index in 0..link_count {
      offer = editor.new_immutable([], [0; 8])
      editor.set_link(links, index, offer)
    }
  })

  for event in 0..2_000_000 {
    heap.safepoint(room: worst_case)
    links = heap.root(0) else panic("the table is lost")
    heap.change(editor => {
      offer = editor.new_immutable([], [event; 8])
      editor.set_link(links, event * 7919 % link_count, offer)
    })
  }

  check_pauses(heap)
  refuse_oversized_messages(edit heap)
}

// Only the first refusal that could have gone either way collects.
fn refuse_oversized_messages(edit heap: Heap) {
  expect_refusals(edit heap, 2_000_000, 100)
  if heap.stats.forced_switches > 0 { panic("more than the capacity was collected for") }

  expect_refusals(edit heap, 1_000_000, 1)
  switches = heap.stats.switches
  expect_refusals(edit heap, 1_000_000, 100)
  if heap.stats.switches > switches { panic("a repeated refusal collected") }
}

fn expect_refusals(edit heap: Heap, room: Size, count: Size) {
  for _ in 0..count {
    heap.safepoint(room) catch _ { continue }
    panic("a safepoint found more room than there is")
  }
}

fn main() {
  for thread in [Thread.absent, :ordinary] {
    with replica.Collector = replica.new_collector() { beside(thread, ask_for_the_worst_case) }
  }
}
