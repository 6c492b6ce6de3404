import system { FakeLog, FakeStdout }

with Console = FakeStdout.new(), Log = FakeLog.new()

test "the routes survive beacons that would fill the heap fifteen times" {
  expect main() == 0
  expect Console.out.utf8_lossy().lines() == [
    "node 0: via neighbor 0",
    "node 3: via neighbor 1",
    "node 5: via neighbor 2",
    "node 9: no route",
  ]
}
