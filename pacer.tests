const patient = Options { capacity: 1000, pause_budget: 10, patience: 2 }

// Returns what's charged for changes that each log five writes, and leave the log at these sizes.
fn charges(log_sizes: [u32]) -> List<Size> {
  var pacer = Pacer { room_at_start: 500 }, charged = List<Size>()
  for log_size in log_sizes {
    change = Change { logged: 5, allocated: 0, log_size, room: 500, uncopied: 500 }
    charged.push(pacer.charge(change, patient))
  }

  charged
}

test charges {
  [5, 10, 10, 10, 10]  => [0, 0, 0, 0, 0]
  [50, 40, 30, 20, 11] => [0, 0, 0, 0, 0]
  [10, 15, 20, 25, 5]  => [0, 0, 0, 10, 10]
  [11, 11, 11, 11, 11] => [0, 0, 10, 10, 10]
}

test "allocation is charged once half of the room is gone" {
  var pacer = Pacer { room_at_start: 200 }
  change = Change { logged: 0, allocated: 10, log_size: 0, room: 100, uncopied: 800 }
  expect pacer.charge(change, patient) == 0
  expect pacer.charge(Change { ..change, room: 90 }, patient) == 160
  expect pacer.charge(Change { ..change, room: 0 }, patient) == 1600
}
