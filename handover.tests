// How a heap and its copier take turns. These run the batches themselves, and replica.tests has the
// copier's thread.
import ./helpers { replace_table }
import ./replica { Collector, Heap, Objects, Options }

with Collector = replica.new_collector()

test "a batch takes no more than its size" {
  var heap = Heap.new(Options { capacity: 1000, batch_size: 10 })
  replace_table(edit heap, 98)
  heap.start_collection()
  var batches = 0
  while run_batch() { batches += 1 }
  expect batches == 10
}

test "a change goes ahead while the copier is aside, and its write wins over the loose end" {
  var heap = Heap.new(Options { capacity: 100, root_count: 2, batch_size: 2 })
  replace_table(edit heap, 10)
  heap.start_collection()
  :loose_ends(copier) = Workbench.advance(0, :side_table) else panic("one root has been copied")

  replace_table(edit heap, 20)
  _ = Workbench.put_copier(SideTable.tie_up(copier))
  heap.safepoint(room: 0)
  expect heap.stats.switches == 1 and heap.numbers(try heap.root(0)).size == 19
}

test "no batch starts once a writer is waiting" {
  var heap = Heap.new(Options { capacity: 100, batch_size: 1 })
  heap.start_collection()
  expect run_batch()
  Noticeboard.recall()
  expect not run_batch()
}

test "a late report neither lets a batch past a waiting writer, nor puts off the switch" {
  var heap = Heap.new(Options { capacity: 100, batch_size: 1 })
  heap.start_collection()
  late = Notice { loan_number: Noticeboard.read().loan_number, outlook: Outlook {} }
  replace_table(edit heap, 10)
  Noticeboard.report(late)
  heap.safepoint(room: 0)
  expect heap.stats.switches == 1

  heap.start_collection()
  current = Noticeboard.read()
  Noticeboard.recall()
  Noticeboard.report(current)
  expect not run_batch()
}
