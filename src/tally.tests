import ./samples { tally_of }

test "a gap as long as the timeout sleeps, and one a microsecond shorter doesn't" {
  expect tally_of([50ms], [49_999, 50_000, 50_003]).usages()
    == [Usage { timeout: 50ms, gap_count: 3, sleeps: 2, idle_micros: 149_999, sleep_micros: 3 }]
}

fn expect_matches_each_gap(timeouts: [Time], gaps: [Gap]) {
  expect tally_of(timeouts, gaps).usages() == timeouts.sorted().map(timeout => Usage {
    timeout,
    gap_count: gaps.size,
    sleeps: gaps.count(gap => gap >= timeout.micros()),
    idle_micros: gaps.sum(gap => i128(min(gap, timeout.micros()))),
    sleep_micros: gaps.sum(gap => i128(max(gap - timeout.micros(), 0))),
  })
}

test "the usages are what going through the gaps gives" (timeouts: List<Time>, gaps: List<Gap>) {
  expect_matches_each_gap(timeouts, gaps)
}

type Few = Int where 0 <= it <= 4

test "timeouts may repeat, and gaps may fall on them" (timeouts: List<Few>, gaps: List<Few>) {
  expect_matches_each_gap(timeouts.map(micros => Time(micros * 1us)), gaps.map(gap => Gap(gap)))
}

test "the longest gaps can add up to more than 63 bits" {
  expect_matches_each_gap([0s, 1s], List.filled(1000, Gap(Int.max_value())))
}
