import ./samples { draw_gaps, is_within, mixture_of, sensor }

test "a timeout of zero always sleeps" {
  cost = sensor.expected_cost(mixture_of([(1.0, 100_000.0)]), 0s)
  expect cost.sleep_chance == 1.0 and cost.idle == 0.0 and is_within(cost.sleep, 50.0, 1e-12)
  expect cost.transition == 400.0 and cost.latency == 100.0
  expect is_within(cost.total(), 550.0, 1e-12)
}

test "a timeout beyond every gap only idles" {
  cost = sensor.expected_cost(mixture_of([(1.0, 100_000.0)]), 24h)
  expect cost.sleep_chance == 0.0 and is_within(cost.total(), 1050.0, 1e-12)
}

// What the sensor spends on one gap, in microjoules.
fn spent_on(gap_ms: F64, timeout_ms: F64) -> F64 {
  if gap_ms <= timeout_ms { return 10.5 * gap_ms }
  10.5 * timeout_ms + 0.5 * (gap_ms - timeout_ms) + 400.0 + 2.0 * 50.0
}

test "the expected cost is what a device spends on average" {
  parts = [(0.7, 5000.0), (0.3, 400_000.0)]
  gaps = draw_gaps(parts, 100_000)
  timeout_ms = each(0, 3, 20, 500)
  spent = gaps.sum(gap => spent_on(F64(gap) / 1000.0, F64(timeout_ms))) / F64(gaps.size)
  expect is_within(sensor.expected_cost(mixture_of(parts), timeout_ms * 1ms).total(), spent, 0.015)
}
