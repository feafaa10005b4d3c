// Picks one timeout for several kinds of device. A quiet device's gap covers far more time than a
// busy one's, so the costs here are for a second and not for a gap.
import math
import ./choice { Choice, Menu, Refusal, follows_rule, has_none_allowed, is_on_menu }
import ./energy { Cost, Device, Time }
import ./fitting
import ./mixture { Mixture }
import ./recording { Recording }

pub type Devices = Int where 1 <= it <= 1_000_000_000, "has to be from 1 to 1,000,000,000"

// One of the fleet's recordings, and how many devices it stands for.
pub data Member { name: Text, devices: Devices, recording: Recording }
  where recording.tally.micros() > 0

// Some devices, and the mixture that describes their gaps.
pub data Model { devices: Devices, mixture: Mixture }

pub fn cost_per_second(device: Device, mixture: Mixture, timeout: Time) -> Cost {
  per_gap = device.expected_cost(mixture, timeout)
  seconds = mixture.mean_gap() / 1e6
  Cost {
    ..per_gap,
    idle: per_gap.idle / seconds,
    sleep: per_gap.sleep / seconds,
    transition: per_gap.transition / seconds,
    latency: per_gap.latency / seconds,
    total: per_gap.total / seconds,
  }
}

// The result is rounded only once, so the order of the costs can't change it.
fn weighted_mean(shares: [F64], costs: [Cost], figure: fn(Cost) -> F64) -> F64 {
  math.exact_dot(shares, costs.map(figure))
}

// The mean cost per second, over all the devices.
pub fn expected_cost(device: Device, models: [Model], timeout: Time) -> Cost {
  claim result.timeout == timeout

  all_devices = F64(models.sum(model => model.devices))
  shares = models.map(model => F64(model.devices) / all_devices)
  costs = models.map(model => cost_per_second(device, model.mixture, timeout))
  Cost {
    timeout,
    sleep_chance: weighted_mean(shares, costs, cost => cost.sleep_chance),
    idle: weighted_mean(shares, costs, cost => cost.idle),
    sleep: weighted_mean(shares, costs, cost => cost.sleep),
    transition: weighted_mean(shares, costs, cost => cost.transition),
    latency: weighted_mean(shares, costs, cost => cost.latency),
    total: weighted_mean(shares, costs, cost => cost.total),
  }
}

// A part is rounded by itself, so it can overflow when the total just fits.
fn has_finite_parts(cost: Cost) -> Bool {
  [cost.idle, cost.sleep, cost.transition, cost.latency].all(part => part.is_finite())
}

// The current setting's total overflows, or some figure does for a timeout that could have a row.
spec fn overflows(device: Device, models: [Model], menu: Menu) -> Bool {
  not expected_cost(device, models, menu.current).total.is_finite() or any timeout: Time {
    cost = expected_cost(device, models, timeout)
    is_on_menu(timeout, menu) and not (cost.total.is_finite() and has_finite_parts(cost))
  }
}

fn choose(device: Device, models: [Model], menu: Menu) -> Choice {
  claim fails Refusal.none_allowed == has_none_allowed(menu)
  claim if fails Refusal.overflow { overflows(device, models, menu) }
  claim if succeeds {
    follows_rule(result, menu, timeout => expected_cost(device, models, timeout))
  }

  found = choice.choose_by(menu, timeout => expected_cost(device, models, timeout))
  if not found.curve.all(has_finite_parts) { fail Refusal.overflow }
  found
}

// What the choice means for one recording's devices, per second. `own` is for the candidate that
// suits the recording best.
pub data Stake { chosen: Cost, current: Cost, own: Cost }

// The models and the stakes are in the order of the members.
pub data FleetAdvice { models: List<Model>, choice: Choice, stakes: List<Stake> }

pub fn Member.model(self) -> Model {
  Model { devices: @devices, mixture: fitting.fit(@recording.histogram.occupied()) }
}

pub fn advise(device: Device, models: [Model], menu: Menu) -> FleetAdvice {
  claim fails Refusal.none_allowed == has_none_allowed(menu)

  // Otherwise it's refused only if a cost overflows, for the fleet or for one recording alone.
  claim if fails Refusal.overflow {
    overflows(device, models, menu) or any model in models {
      choice.choose(device, model.mixture, Menu {
        ..menu,
        may_add_current: false,
      }) fails Refusal.overflow
    }
  }

  claim if succeeds {
    follows_rule(result.choice, menu, timeout => expected_cost(device, models, timeout))
  }

  claim if succeeds {
    identical(result.models, models) and result.stakes.size == models.size
  }

  claim if succeeds {
    every stake in result.stakes {
      menu.candidates.has(stake.own.timeout) and menu.range.allows(stake.own.timeout)
    }
  }

  found = choose(device, models, menu)

  // A recording's own timeout is always a candidate, even if the fleet keeps a setting that isn't.
  own_menu = Menu { ..menu, may_add_current: false }
  var stakes = List<Stake>()
  for model in models {
    alone = choice.choose(device, model.mixture, own_menu)
    stakes.push(Stake {
      chosen: cost_per_second(device, model.mixture, found.best.timeout),
      current: cost_per_second(device, model.mixture, menu.current),
      own: cost_per_second(device, model.mixture, alone.best.timeout),
    })
  }

  FleetAdvice { models, choice: found, stakes }
}
