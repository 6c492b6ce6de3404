const patient = Options { capacity: 1000, pause_budget: 10, patience: 2 }

const five_writes = Change {
  logged: 5,
  allocated: 0,
  log_size: 5,
  room: 500,
  uncopied: 500,
  scanned: 0,
  had_caught_up: false,
}

// Returns what's charged for changes that each log five writes, and leave the log at these sizes.
// The scan moves on between them.
fn charges(log_sizes: [u32]) -> List<Size> {
  var pacer = Pacer.new(room_at_start: 500), charged = List<Size>()
  for scanned, log_size in log_sizes {
    charged.push(pacer.charge(Change { ..five_writes, log_size, scanned }, patient))
  }

  charged
}

test charges {
  [5, 10, 10, 10, 10]  => [0, 0, 0, 0, 0]
  [50, 40, 30, 20, 11] => [0, 0, 0, 0, 0]
  [10, 15, 20, 25, 5]  => [0, 0, 0, 10, 10]
  [11, 11, 11, 11, 11] => [0, 0, 10, 10, 10]
}

test "refilling a short log is charged while the scan stands still, unless the copier catches up" {
  var pacer = Pacer.new(room_at_start: 500)
  had_caught_up = each(false, true)
  charged = List.filled_by(6, _ => pacer.charge(Change { ..five_writes, had_caught_up }, patient))
  expect charged == if had_caught_up { [0, 0, 0, 0, 0, 0] } else { [0, 0, 0, 0, 10, 10] }
}

test "allocation is charged once half of the room is gone" {
  var pacer = Pacer.new(room_at_start: 200)
  change = Change { ..five_writes, logged: 0, allocated: 10, log_size: 0, room: 100, uncopied: 800 }
  expect pacer.charge(change, patient) == 0
  expect pacer.charge(Change { ..change, room: 90 }, patient) == 160
  pacer.debt.settle(untaken: 0)
  expect pacer.charge(Change { ..change, room: 0 }, patient) == 1600
}

test "allocation's steps that weren't taken go to the next change that adds work, just once" {
  var pacer = Pacer.new(room_at_start: 200)
  idle = Change { ..five_writes, logged: 0, log_size: 0, room: 90, uncopied: 800 }
  expect pacer.charge(Change { ..idle, allocated: 10 }, patient) == 160
  pacer.debt.settle(untaken: 100)
  expect pacer.charge(idle, patient) == 0

  link = Change { ..idle, logged: 1, log_size: 1 }
  expect pacer.charge(link, patient) == 101
  pacer.debt.settle(untaken: 0)
  expect pacer.charge(link, patient) == 1
}

// Returns what's charged for allocating 10 words and leaving `room`, with a reserve of 100.
fn charge_beside_reserve(room_at_start: Int, room: u32) -> Size {
  var pacer = Pacer.new(room_at_start)
  change = Change { ..five_writes, logged: 0, allocated: 10, log_size: 0, room, uncopied: 800 }
  pacer.charge(change, Options { ..patient, reserve: 100 })
}

test "a reserve isn't counted as room, and reaching into it is like leaving none" {
  expect charge_beside_reserve(300, 200) == 0
  expect charge_beside_reserve(300, 190) == 160
  expect charge_beside_reserve(300, each(100, 99, 91, 0)) == 1600
}

test "a collection that begins with no more than the reserve is paced as with none" {
  expect charge_beside_reserve(101, 91) == 1600
  expect charge_beside_reserve(100, 50) == 0
  expect charge_beside_reserve(100, 40) == 320
}
