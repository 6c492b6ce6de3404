// How the benchmarks gather and report waits.

const nanos_per_bucket = 50

// A histogram. Its last bucket counts every wait of a millisecond or more.
pub data Waits { buckets: List<Int> = List.filled(20_001, 0), longest: Int = 0 }

pub fn Waits.add(edit self, nanos: Int) {
  @buckets[min(nanos / nanos_per_bucket, @buckets.size - 1)] += 1
  @longest = max(@longest, nanos)
}

// Returns the time that only one wait in `rarity` is longer than.
fn Waits.tail(self, rarity: Int) -> Text {
  var longer = @buckets.sum() / rarity
  for index, count in reverse @buckets {
    longer -= count
    if longer >= 0 { continue }
    if index == @buckets.size - 1 { return "1 ms or more" }
    return micros(min((index + 1) * nanos_per_bucket, @longest))
  }

  "none"
}

pub Waits is Shown {
  fn text(self) -> Text {
    tails = "99% {@tail(100)}, 99.9% {@tail(1000)}, 99.99% {@tail(10_000)}"
    "median {@tail(2)}, {tails}, longest {micros(@longest)}"
  }
}

pub fn micros(nanos: Int) -> Text { "{(F64(nanos) / 1000.0).to_fixed(2)} us" }
