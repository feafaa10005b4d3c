import random
import ./choice { Range, default_candidates }
import ./samples { default_menu, is_within, member_of, mixture_of, sensor }

const wide = Range { shortest: 1ms, longest: 10s }

// These devices' gaps are exponential, with this mean in microseconds.
fn simple(devices: Devices, mean: F64) -> Model {
  Model { devices, mixture: mixture_of([(1.0, mean)]) }
}

fn choice_for(models: [Model], device: Device = sensor) -> Choice {
  choose(device, models, default_menu(wide, 1s))
}

// One kind wakes ten times a second, and the other once in two seconds.
test "sleeping at once costs the sleep power, and a wake-up for each gap in a second" {
  cost = expected_cost(sensor, [simple(1, 100_000.0), simple(3, 2e6)], 0s)
  wake_ups = (10.0 + 3.0 * 0.5) / 4.0
  expect cost.idle == 0.0 and is_within(cost.sleep, 500.0, 1e-12)
  expect is_within(cost.transition, 400.0 * wake_ups, 1e-12)
  expect is_within(cost.latency, 100.0 * wake_ups, 1e-12)
  expect is_within(cost.total, 500.0 + 500.0 * wake_ups, 1e-12)
}

test "the choice follows the devices that have the most at stake" {
  expect choice_for([simple(1000, 40_000.0), simple(1, 2e6)]).best.timeout > 100ms
  expect choice_for([simple(1, 40_000.0), simple(1000, 2e6)]).best.timeout == 1ms
}

test "if sleeping pays for no device, rounding doesn't keep the longest timeout from winning" {
  for mean in 100..50_000 by 700 {
    expect choice_for([simple(7, F64(mean)), simple(3, 41_000.0)]).best.timeout == 10s
  }
}

// A kind of device has two components, each with the log of its mean in twelfths.
data Kind { devices: Devices, share: u8, log_means: (u8, u8) }
type Kinds = List<Kind> where 2 <= it.size <= 6

fn Kind.model(self) -> Model {
  weight = (F64(@share) + 1.0) / 257.0
  (first, second) = ((F64(@log_means.0) / 12.0).exp(), (F64(@log_means.1) / 12.0).exp())
  Model { devices: @devices, mixture: mixture_of([(weight, first), (1.0 - weight, second)]) }
}

test "each second is spent either idle or asleep, and the parts add up" (
  kinds: Kinds,
  micros: u32,
) {
  cost = expected_cost(sensor, kinds.map(kind => kind.model()), Int(micros) * 1us)
  expect is_within(cost.idle / sensor.idle_power + cost.sleep / sensor.sleep_power, 1000.0, 1e-12)
  expect is_within(cost.idle + cost.sleep + cost.transition + cost.latency, cost.total, 1e-12)
}

test "no candidate costs the devices less, added up kind by kind" (kinds: Kinds) {
  models = kinds.map(kind => kind.model())
  best = choice_for(models).best
  for timeout in default_candidates(wide, 1s) {
    spent = models.sum(model => {
      gaps_per_second = 1e6 / model.mixture.time_beyond(0.0)
      F64(model.devices) * gaps_per_second * sensor.expected_cost(model.mixture, timeout).total
    })

    mean = spent / F64(models.sum(model => model.devices))
    expect best.total <= mean * (1.0 + 1e-14)
    if timeout == best.timeout { expect is_within(best.total, mean, 1e-14) }
  }
}

test "the order of the models doesn't change the last digit of any cost" (kinds: Kinds, seed: Int) {
  models = kinds.map(kind => kind.model())
  var shuffled = copy models, rng = random.new(seed)
  rng.shuffle(edit shuffled)
  expect choice_for(shuffled) == choice_for(models)
}

test "a cost per second can overflow, but a billion devices don't make it" {
  models = [simple(1_000_000_000, 10.0), simple(1_000_000_000, 20.0)]
  fitting_in = choice_for(models, Device { ..sensor, idle_power: 1e305 })
  expect is_within(fitting_in.current.total, 1e308, 1e-12)
  expect choice_for(models, Device { ..sensor, idle_power: 1e306 }) fails Refusal.overflow
}

test "at the very edge of a float's range, every figure is finite or the choice is refused" {
  steps_down = each(0..3)
  edge = F64.max_value() / 1000.0
  menu = Menu { range: wide, candidates: [1s], current: 1s }
  for mean in 100..200 {
    model = Model { devices: 1, mixture: mixture_of([(0.3, F64(mean)), (0.7, 50.0)]) }
    device = Device { ..sensor, idle_power: F64.from_bits(edge.bits() - u64(steps_down)) }
    found = choose(device, [model, model], menu) catch e {
      expect e == Refusal.overflow
      continue
    }

    expect found.best.total.is_finite() and found.best.idle.is_finite()
  }
}

type Recordings = List<(Devices, u32, u16)> where 2 <= it.size <= 3

test "no recording does better under the fleet's timeout than under its own" (drawn: Recordings) {
  members = drawn.map(((devices, long, short)) => member_of(devices, [], [Int(long) + 1, short]))
  models = members.map(member => member.model())
  advice = advise(sensor, models, default_menu(wide, 1s))
  for stake in advice.stakes {
    expect stake.chosen.timeout == advice.choice.best.timeout and stake.current.timeout == 1s
    expect stake.own.total <= stake.chosen.total and stake.own.total <= stake.current.total
  }
}
