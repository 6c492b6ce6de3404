// When a collection starts, and when it switches. Each other rule of a heap has a file of its own.
import ./helpers { catch_up, replace_table, write_costs }

with Collector = new_collector()

test "a collection starts once half of the room is used, and objects only move at a safepoint" {
  var heap = Heap.new(Options { capacity: 102 })
  for _ in 0..5 { replace_table(edit heap, 10) }
  expect not heap.is_collecting() and heap.stats.logged_writes == 0
  replace_table(edit heap, 10)
  expect heap.is_collecting()

  costs = try heap.root(0)
  catch_up()
  write_costs(edit heap, 0, 1, 5)
  expect heap.root(0) == costs and heap.number(costs, 0) == 5

  heap.safepoint(room: 0)
  expect heap.root(0) != costs and heap.number(try heap.root(0), 0) == 5
  expect heap.room() == 90 and not heap.is_collecting()
  expect heap.stats == Stats { switches: 1, longest_pause: 1, logged_writes: 1 }
}

test "the next collection waits for half of the room that a switch left" {
  var heap = Heap.new(Options { capacity: 102 })
  replace_table(edit heap, 80)
  heap.safepoint(room: 0)
  expect heap.stats.switches == 1 and heap.room() == 20

  words = each(10, 11)
  replace_table(edit heap, words)
  expect heap.is_collecting() == (words > 10)
}

test "a log that's longer than the budget puts off the switch" {
  var heap = Heap.new(Options { capacity: 1000, pause_budget: 10 })
  replace_table(edit heap, 100)
  heap.start_collection()
  catch_up()
  writes = each(9, 10, 11, 99)
  write_costs(edit heap, 0, writes, 5)
  heap.safepoint(room: heap.room())
  expect heap.is_collecting() == (writes > 10)
  expect heap.stats.longest_pause == if writes > 10 { 0 } else { writes }
}

test "when memory has run out, the switch ignores the budget" {
  var heap = Heap.new(Options { capacity: 302, pause_budget: 10 })
  for _ in 0..2 { replace_table(edit heap, 100) }
  write_costs(edit heap, 0, 99, 5)
  heap.safepoint(room: 100)
  expect heap.stats.switches == 0

  heap.safepoint(room: 101)
  expect heap.stats.forced_switches == 1 and heap.room() == 200
  expect heap.numbers(try heap.root(0)) == List.filled(99, 5)
}

test "the writes of a change that fails still reach the replica" {
  var heap = Heap.new(Options { capacity: 100 })
  replace_table(edit heap, 60)
  costs = try heap.root(0)
  catch_up()
  expect heap.change(editor => {
    editor.set_number(costs, 0, 5)
    editor.new_mutable(0, 100)
  }) fails NoRoom { .. }

  heap.safepoint(room: 0)
  expect heap.stats.switches == 1 and heap.number(try heap.root(0), 0) == 5
}
