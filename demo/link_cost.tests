import system { FakeStdout }

with Console = FakeStdout.new()

test "the example prints what README.md says" {
  expect main() == 0
  expect Console.out.utf8_lossy() == "cost 10000\n"
}
