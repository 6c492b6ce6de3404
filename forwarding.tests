type Ordinal = Int where 1 <= it < 1000
type Step = set(Ordinal, u16) | restart

test "the table holds what was set since the last restart, and nothing else" (steps: List<Step>) {
  var forwarding = Forwarding.new(1000), expected = Map<Int, u32>()
  forwarding.restart()
  for step in steps {
    match step {
      :set(ordinal, offset) => {
        forwarding.set(ordinal, offset)
        expected[ordinal] = offset
      }
      :restart => {
        forwarding.restart()
        expected.clear()
      }
    }
  }

  expect forwarding.get(0) == no_link
  for ordinal in 1..1000 { expect forwarding.get(ordinal) == expected.get(ordinal) }
}
