test "repeats are merged until the field is replayed" {
  var log = WriteLog.new(100, 100)
  cost = Entry { object: 62, field: 63 }
  age = Entry { object: 62, field: 64 }
  for entry in [cost, age, cost, age, age] { log.record(entry) }
  expect log.entries == [cost, age]

  expect log.pop() == age
  log.record(cost)
  log.record(age)
  expect log.entries == [cost, age]
}

type Step = record(u8) | pop

test "the log holds the set of fields that are written and not yet replayed" (steps: List<Step>) {
  var log = WriteLog.new(256, 256), waiting = Set<Int>()
  for step in steps {
    match step {
      :record(field) => {
        log.record(Entry { object: 0, field })
        waiting.add(field)
      }
      :pop => if log.pop() is some(entry) { expect waiting.swap_remove(entry.field) }
    }

    expect log.size() == waiting.size
  }
}
