import ./samples { draw_gaps, is_within, mixture_of, sensor }

test "a timeout of zero always sleeps" {
  cost = sensor.expected_cost(mixture_of([(1.0, 100_000.0)]), 0s)
  expect cost.sleep_chance == 1.0 and cost.idle == 0.0 and is_within(cost.sleep, 50.0, 1e-12)
  expect cost.transition == 400.0 and cost.latency == 100.0
  expect is_within(cost.total, 550.0, 1e-12)
}

test "a timeout beyond every gap only idles" {
  cost = sensor.expected_cost(mixture_of([(1.0, 100_000.0)]), 24h)
  expect cost.sleep_chance == 0.0 and is_within(cost.total, 1050.0, 1e-12)
}

test "a wake latency is priced to the microsecond" {
  (wake_latency, price) = each((1us, 0.05), (250us, 12.5), (2999us, 149.95), (1.5s, 75_000.0))
  cost = Device { ..sensor, wake_latency }.expected_cost(mixture_of([(1.0, 100_000.0)]), 0s)
  expect is_within(cost.latency, price, 1e-12)
}

// What the sensor spends on one gap, in microjoules.
fn spent_on(gap_ms: F64, timeout_ms: F64) -> F64 {
  if gap_ms <= timeout_ms { return 10.5 * gap_ms }
  10.5 * timeout_ms + 0.5 * (gap_ms - timeout_ms) + 400.0 + 2.0 * 50.0
}

test "the expected cost is what a device spends on average" {
  parts = [(0.7, 5000.0), (0.3, 400_000.0)]
  gaps = draw_gaps(parts, 100_000)
  timeout_ms = each(0, 3, 20, 500)
  spent = gaps.sum(gap => spent_on(F64(gap) / 1000.0, F64(timeout_ms))) / F64(gaps.size)
  expect is_within(sensor.expected_cost(mixture_of(parts), timeout_ms * 1ms).total, spent, 0.015)
}

// Integrates `spent` over the gaps from `from` to `to` microseconds, by Simpson's rule, for gaps
// that are exponential with this mean. Those more than 40 means past `from` are too rare to count.
fn integral(mean: F64, from: F64, to: F64, spent: fn(F64) -> F64) -> F64 {
  intervals = 400
  step = min(to - from, 40.0 * mean) / F64(intervals)
  var sum = 0.0
  for index in 0..=intervals {
    gap = from + step * F64(index)
    factor = if index == 0 or index == intervals { 1.0 } else if index % 2 == 1 { 4.0 } else { 2.0 }
    sum += factor * spent(gap) * (-gap / mean).exp() / mean
  }

  sum * step / 3.0
}

fn is_close(actual: F64, expected: F64) -> Bool {
  actual.is_near(expected, 1e-5 * expected + 1e-200)
}

// Each part is a component's share of the gaps, less one, and the log of its mean, in twelfths.
type Parts = List<(u8, u8)> where 1 <= it.size <= 6

fn parts_of(drawn: Parts) -> List<(F64, F64)> {
  shares = drawn.sum(part => F64(part.0) + 1.0)
  drawn.map(part => ((F64(part.0) + 1.0) / shares, (F64(part.1) / 12.0).exp()))
}

// The amounts are in thousandths, and the times in microseconds.
test "each part of the cost is the integral of what a gap costs, for any device" (
  drawn: Parts,
  amounts: [u32; 4],
  latency: u32,
  timeout: u32,
) {
  parts = parts_of(drawn)
  device = Device {
    idle_power: F64(amounts[0]) / 1000.0,
    sleep_power: F64(amounts[1]) / 1000.0,
    transition_energy: F64(amounts[2]) / 1000.0,
    wake_latency: Int(latency) * 1us,
    latency_price: F64(amounts[3]) / 1000.0,
  }

  limit = F64(timeout)
  var chance = 0.0, idle_micros = 0.0, asleep_micros = 0.0
  for (weight, mean) in parts {
    chance += weight * integral(mean, limit, F64.infinity(), _ => 1.0)
    idle_micros += weight * integral(mean, 0.0, limit, gap => gap)
    idle_micros += weight * integral(mean, limit, F64.infinity(), _ => limit)
    asleep_micros += weight * integral(mean, limit, F64.infinity(), gap => gap - limit)
  }

  cost = device.expected_cost(mixture_of(parts), Int(timeout) * 1us)
  idle = device.idle_power * idle_micros / 1000.0
  sleep = device.sleep_power * asleep_micros / 1000.0
  transition = device.transition_energy * chance
  delay = device.latency_price * chance * F64(latency) / 1000.0
  expect is_close(cost.sleep_chance, chance)
  expect is_close(cost.idle, idle) and is_close(cost.sleep, sleep)
  expect is_close(cost.transition, transition) and is_close(cost.latency, delay)
  expect is_close(cost.total, idle + sleep + transition + delay)
}

// Whether a sleep repays its wake-up depends only on the mean, since an exponential has no memory.
// So if all the components agree, the curve slopes one way, however flat it becomes.
test "the cost never moves against what sleeping is worth" (
  drawn: Parts,
  idle_power: u8,
  sleep_power: u8,
  transition_energy: u16,
) {
  device = Device {
    idle_power: F64(idle_power),
    sleep_power: F64(each(sleep_power, idle_power)),
    transition_energy: F64(transition_energy),
    wake_latency: 0s,
    latency_price: 0.0,
  }

  mixture = mixture_of(parts_of(drawn))
  gains = mixture.components().map(part => {
    (device.idle_power - device.sleep_power) * part.mean / 1000.0 - device.transition_energy
  })

  // The timeouts grow by a sixteenth, until they are far beyond the longest mean.
  var timeout = 0us
  while timeout < 100h {
    longer = timeout + timeout / 16 + 1us
    cost = device.expected_cost(mixture, timeout).total
    later_cost = device.expected_cost(mixture, longer).total
    if gains.all(gain => gain <= 0.0) { expect later_cost <= cost }
    if gains.all(gain => gain >= 0.0) { expect later_cost >= cost }
    timeout = longer
  }
}
