import ./samples { default_menu, mixture_of, sensor }

const wide = Range { shortest: 1ms, longest: 10s }

fn best_for(
  parts: [(F64, F64)],
  range: Range = wide,
  device: Device = sensor,
  current: Time = 1s,
) -> Duration {
  choose(device, mixture_of(parts), default_menu(range, current)).best.timeout
}

// One exponential has no memory, so waiting tells the device nothing.
test "gaps that repay a wake-up call for the shortest timeout" {
  expect best_for([(1.0, 60_000.0)]) == 1ms
}

test "gaps that don't call for the longest" {
  expect best_for([(1.0, 40_000.0)], Range { shortest: 1ms, longest: 333ms }) == 333ms
  for mean in 100..50_000 by 100 { expect best_for([(1.0, F64(mean))], current: 1ms) == 10s }
}

// The cost is least where the mixture's hazard rate falls to one in 50 ms, which is at 21.7 ms.
test "bursts are waited out" { expect best_for([(0.9, 4500.0), (0.1, 250_000.0)]) == 20ms }

test "a tie goes to an allowed current setting, or else to the longest timeout" {
  free = Device {
    idle_power: 0.0,
    sleep_power: 0.0,
    transition_energy: 0.0,
    wake_latency: 0s,
    latency_price: 0.0,
  }

  expect best_for([(1.0, 1000.0)], device: free) == 1s
  expect best_for([(1.0, 1000.0)], device: free, current: each(0s, 11s)) == 10s
}

// Of these, 22 ms is the cheapest, and then 20 ms.
test "a setting that isn't a candidate is kept only if it may be added, is allowed and is unbeaten" {
  mixture = mixture_of([(0.9, 4500.0), (0.1, 250_000.0)])
  menu = Menu { range: wide, candidates: [30ms, 20ms], current: 22ms, may_add_current: true }
  kept = choose(sensor, mixture, menu)
  expect kept.best == kept.current and kept.curve.map(cost => cost.timeout) == [20ms, 22ms, 30ms]

  for other in [Menu { ..menu, may_add_current: false }, Menu { ..menu, current: 25ms }] {
    found = choose(sensor, mixture, other)
    expect found.best.timeout == 20ms and found.curve.map(cost => cost.timeout) == [20ms, 30ms]
  }

  narrow = Menu { ..menu, range: Range { shortest: 23ms, longest: 1s } }
  expect choose(sensor, mixture, narrow).curve.map(cost => cost.timeout) == [30ms]
}

test "the curve has each allowed candidate once, in order" {
  choice = choose(sensor, mixture_of([(1.0, 1e6)]), Menu {
    range: wide,
    candidates: [5s, 0s, 2ms, 1m, 5s],
    current: 0s,
  })

  expect choice.curve.map(cost => cost.timeout) == [2ms, 5s]
  expect choice.best.timeout == 2ms and choice.current.timeout == 0s
}

test "there's no choice without a candidate, or when costs overflow" {
  mixture = mixture_of([(1.0, 1e6)])
  expect choose(sensor, mixture, Menu {
    range: wide,
    candidates: [0s, 1m],
    current: 1s,
  }) fails Refusal.none_allowed

  expect choose(Device { ..sensor, idle_power: 1e308 }, mixture, Menu {
    range: wide,
    candidates: [1s],
    current: 1s,
  }) fails Refusal.overflow
}

test "the default candidates are the ends, the current setting and round numbers" {
  found = default_candidates(Range { shortest: 7ms, longest: 22ms }, 13ms)
  expect found.sorted() == [7ms, 8ms, 10ms, 12ms, 13ms, 15ms, 20ms, 22ms]
}

test "every decade has its ten round numbers" {
  unit = 10.pow(each(0..=15)) * 1us
  range = Range { shortest: unit * 10, longest: unit * 100 }
  expect allowed_in_order(range, default_candidates(range, 0s))
    == [10, 12, 15, 20, 25, 30, 40, 50, 60, 80, 100].map(count => unit * count)
}

test "the first decade has those that are whole microseconds" {
  range = Range { shortest: 0s, longest: 10us }
  expect allowed_in_order(range, default_candidates(range, 0s))
    == [0us, 1us, 2us, 3us, 4us, 5us, 6us, 8us, 10us]
}

test "any range has a choice, which leaves an allowed setting only for a gain" (
  range: Range,
  current: Time,
) {
  mixture = mixture_of([(0.9, 4500.0), (0.1, 250_000.0)])
  choice = choose(sensor, mixture, default_menu(range, current))
  expect range.allows(choice.best.timeout)
  if range.allows(current) {
    expect choice.best == choice.current or choice.best.total < choice.current.total
  }
}

test "a candidate moves to the nearest multiple within the range, and a tie to the longer" {
  range = Range { shortest: 11ms, longest: 49ms }
  expect in_steps(range, 10ms, [12ms, 24_999us, 25ms, 30ms, 49ms]) == [20ms, 20ms, 30ms, 30ms, 40ms]
  expect in_steps(Range { shortest: 0s, longest: 1s }, 10ms, [4ms, 5ms]) == [0s, 10ms]
}

test "a candidate outside the range isn't moved into it, and a range may have no multiple" {
  expect in_steps(Range { shortest: 11ms, longest: 49ms }, 10ms, [10ms, 50ms]).is_empty()
  expect in_steps(Range { shortest: 11ms, longest: 19ms }, 10ms, [11ms, 15ms, 19ms]).is_empty()
}

test "a multiple beyond the longest time there is doesn't count" {
  longest = (1 << 60) * 1us
  range = Range { shortest: 0s, longest }
  expect range.nearest_multiple(10us, longest) == longest - 6us
  expect range.nearest_multiple(longest, longest / 2) == longest
  expect range.nearest_multiple(longest - 1us, longest) == longest - 1us
}

test "in every small range, moving agrees with trying each multiple" {
  for step in 1..=9 {
    for shortest in 0..=20 {
      for longest in shortest..=20 {
        range = Range { shortest: shortest * 1us, longest: longest * 1us }
        multiples =
          List.filled_by(21, count => count * step).filter(micros => shortest <= micros <= longest)
        for timeout in shortest..=longest {
          nearest = multiples.min_by(micros => ((micros - timeout).abs(), -micros))
          expect range.nearest_multiple(step * 1us, timeout * 1us)?.micros() == nearest
        }
      }
    }
  }
}
