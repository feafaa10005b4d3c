// Picks one timeout for several kinds of device. A quiet device's gap covers far more time than a
// busy one's, so the costs here are for a second and not for a gap.
import math
import ./choice { Choice, Range, Refusal }
import ./energy { Cost, Device, Time }
import ./fitting
import ./mixture { Mixture }
import ./recording { Recording }

pub type Devices = Int where 1 <= it <= 1_000_000_000, "has to be from 1 to 1,000,000,000"

// One of the fleet's recordings, and how many devices it stands for.
pub data Member { name: Text, devices: Devices, recording: Recording }
  where recording.tally.micros() > 0

// Some devices, and the mixture that describes their gaps.
pub data Model { devices: Devices, mixture: Mixture }

pub fn cost_per_second(device: Device, mixture: Mixture, timeout: Time) -> Cost {
  per_gap = device.expected_cost(mixture, timeout)
  seconds = mixture.mean_gap() / 1e6
  Cost {
    ..per_gap,
    idle: per_gap.idle / seconds,
    sleep: per_gap.sleep / seconds,
    transition: per_gap.transition / seconds,
    latency: per_gap.latency / seconds,
    total: per_gap.total / seconds,
  }
}

// The result is rounded only once, so the order of the costs can't change it.
fn weighted_mean(shares: [F64], costs: [Cost], figure: fn(Cost) -> F64) -> F64 {
  math.exact_dot(shares, costs.map(figure))
}

// The mean cost per second, over all the devices.
pub fn expected_cost(device: Device, models: [Model], timeout: Time) -> Cost {
  claim result.timeout == timeout

  all_devices = F64(models.sum(model => model.devices))
  shares = models.map(model => F64(model.devices) / all_devices)
  costs = models.map(model => cost_per_second(device, model.mixture, timeout))
  Cost {
    timeout,
    sleep_chance: weighted_mean(shares, costs, cost => cost.sleep_chance),
    idle: weighted_mean(shares, costs, cost => cost.idle),
    sleep: weighted_mean(shares, costs, cost => cost.sleep),
    transition: weighted_mean(shares, costs, cost => cost.transition),
    latency: weighted_mean(shares, costs, cost => cost.latency),
    total: weighted_mean(shares, costs, cost => cost.total),
  }
}

// A part is rounded by itself, so it can overflow when the total just fits.
fn has_finite_parts(cost: Cost) -> Bool {
  [cost.idle, cost.sleep, cost.transition, cost.latency].all(part => part.is_finite())
}

// No allowed candidate is cheaper. A change is to the longest of those that tie.
spec fn is_cheapest(
  best: Cost,
  device: Device,
  models: [Model],
  range: Range,
  candidates: [Time],
  current: Time,
) -> Bool {
  every timeout in candidates {
    if range.allows(timeout) {
      total = expected_cost(device, models, timeout).total
      best.total < total
        or (best.total == total and (best.timeout == current or timeout <= best.timeout))
    }
  }
}

spec fn is_unbeaten(
  current: Time,
  device: Device,
  models: [Model],
  range: Range,
  candidates: [Time],
) -> Bool {
  every timeout in candidates {
    if range.allows(timeout) {
      expected_cost(device, models, current).total <= expected_cost(device, models, timeout).total
    }
  }
}

// It has the cost of each allowed candidate, and nothing else.
spec fn is_curve(
  curve: [Cost],
  device: Device,
  models: [Model],
  range: Range,
  candidates: [Time],
) -> Bool {
  (every timeout in candidates {
    if range.allows(timeout) {
      any cost in curve { cost.timeout == timeout }
    }
  })
    and every cost in curve {
      candidates.has(cost.timeout)
        and range.allows(cost.timeout)
        and identical(cost, expected_cost(device, models, cost.timeout))
    }
}

spec fn overflows(
  device: Device,
  models: [Model],
  range: Range,
  candidates: [Time],
  current: Time,
) -> Bool {
  not expected_cost(device, models, current).total.is_finite() or any timeout in candidates {
    cost = expected_cost(device, models, timeout)
    range.allows(timeout) and not (cost.total.is_finite() and has_finite_parts(cost))
  }
}

// The choice is allowed, and both it and the current setting are priced for the fleet.
spec fn is_priced(
  found: Choice,
  device: Device,
  models: [Model],
  range: Range,
  current: Time,
) -> Bool {
  range.allows(found.best.timeout)
    and identical(found.best, expected_cost(device, models, found.best.timeout))
    and identical(found.current, expected_cost(device, models, current))
}

fn choose(
  device: Device,
  models: [Model],
  range: Range,
  candidates: [Time],
  current: Time,
) -> Choice {
  claim fails Refusal.none_allowed == not candidates.any(timeout => range.allows(timeout))
  claim if fails Refusal.overflow { overflows(device, models, range, candidates, current) }

  claim if succeeds {
    candidates.has(result.best.timeout) and is_priced(result, device, models, range, current)
  }

  claim if succeeds {
    is_cheapest(result.best, device, models, range, candidates, current)
  }

  claim if succeeds and candidates.has(current) and range.allows(current) {
    result.best.timeout == current or result.best.total < result.current.total
  }

  claim if succeeds { is_curve(result.curve, device, models, range, candidates) }

  found =
    choice.choose_by(range, candidates, current, timeout => expected_cost(device, models, timeout))
  prove every timeout in candidates {
    if range.allows(timeout) {
      any cost in found.curve {
        cost.timeout == timeout and identical(cost, expected_cost(device, models, timeout))
      }
    }
  }

  if not found.curve.all(has_finite_parts) { fail Refusal.overflow }
  found
}

// What the choice means for one recording's devices, per second. `own` is for the candidate that
// suits the recording best.
pub data Stake { chosen: Cost, current: Cost, own: Cost }

// The models and the stakes are in the order of the members.
pub data FleetAdvice { models: List<Model>, choice: Choice, stakes: List<Stake> }

pub fn Member.model(self) -> Model {
  Model { devices: @devices, mixture: fitting.fit(@recording.histogram.occupied()) }
}

// With `may_keep_current`, the fleet keeps its setting unless some candidate is cheaper.
pub fn advise(
  device: Device,
  models: [Model],
  range: Range,
  candidates: [Time],
  current: Time,
  may_keep_current: Bool,
) -> FleetAdvice {
  claim fails Refusal.none_allowed == not candidates.any(timeout => range.allows(timeout))

  // Otherwise it's refused only if a cost overflows, for the fleet or for one recording alone.
  claim if fails Refusal.overflow {
    overflows(device, models, range, candidates, current)
      or (may_keep_current and overflows(device, models, range, candidates + [current], current))
      or any model in models {
        choice.choose(device, model.mixture, range, candidates, current) fails Refusal.overflow
      }
  }

  claim if succeeds {
    is_cheapest(result.choice.best, device, models, range, candidates, current)
      and is_curve(
        result.choice.curve,
        device,
        models,
        range,
        candidates + [result.choice.best.timeout],
      )
  }

  claim if succeeds { is_priced(result.choice, device, models, range, current) }
  claim if succeeds and (may_keep_current or candidates.has(current)) and range.allows(current) {
    result.choice.best.timeout == current or result.choice.best.total < result.choice.current.total
  }

  claim if succeeds and not candidates.has(result.choice.best.timeout) {
    may_keep_current
      and result.choice.best.timeout == current
      and is_unbeaten(current, device, models, range, candidates)
  }

  var found = choose(device, models, range, candidates, current)
  if may_keep_current and found.changes_for_no_gain() {
    prove is_unbeaten(current, device, models, range, candidates)
    found = choose(device, models, range, candidates + [current], current)
    prove if range.allows(current) { found.best.total <= found.current.total }
    prove if range.allows(current) { found.best.timeout == current }
  }

  prove is_curve(found.curve, device, models, range, candidates + [found.best.timeout])

  var stakes = List<Stake>()
  for model in models {
    alone = choice.choose(device, model.mixture, range, candidates, current)
    stakes.push(Stake {
      chosen: cost_per_second(device, model.mixture, found.best.timeout),
      current: cost_per_second(device, model.mixture, current),
      own: cost_per_second(device, model.mixture, alone.best.timeout),
    })
  }

  FleetAdvice { models, choice: found, stakes }
}
