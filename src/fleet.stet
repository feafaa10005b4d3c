// Picks one timeout for several kinds of device. A quiet device's gap covers far more time than a
// busy one's, so the costs here are for a second and not for a gap.
import math
import ./choice { Choice, Range, Refusal }
import ./energy { Cost, Device, Time }
import ./fitting
import ./mixture { Mixture }
import ./recording { Recording }

pub type Devices = Int where 1 <= it <= 1_000_000_000, "has to be from 1 to 1,000,000,000"

// One of the fleet's recordings, and how many devices it stands for.
pub data Member { name: Text, devices: Devices, recording: Recording }
  where recording.tally.micros() > 0

// Some devices, and the mixture that describes their gaps.
pub data Model { devices: Devices, mixture: Mixture }

pub fn cost_per_second(device: Device, mixture: Mixture, timeout: Time) -> Cost {
  per_gap = device.expected_cost(mixture, timeout)
  seconds = mixture.mean_gap() / 1e6
  Cost {
    ..per_gap,
    idle: per_gap.idle / seconds,
    sleep: per_gap.sleep / seconds,
    transition: per_gap.transition / seconds,
    latency: per_gap.latency / seconds,
    total: per_gap.total / seconds,
  }
}

// The result is rounded only once, so the order of the costs can't change it.
fn weighted_mean(shares: [F64], costs: [Cost], figure: fn(Cost) -> F64) -> F64 {
  math.exact_dot(shares, costs.map(figure))
}

// The mean cost per second, over all the devices.
pub fn expected_cost(device: Device, models: [Model], timeout: Time) -> Cost {
  all_devices = F64(models.sum(model => model.devices))
  shares = models.map(model => F64(model.devices) / all_devices)
  costs = models.map(model => cost_per_second(device, model.mixture, timeout))
  Cost {
    timeout,
    sleep_chance: weighted_mean(shares, costs, cost => cost.sleep_chance),
    idle: weighted_mean(shares, costs, cost => cost.idle),
    sleep: weighted_mean(shares, costs, cost => cost.sleep),
    transition: weighted_mean(shares, costs, cost => cost.transition),
    latency: weighted_mean(shares, costs, cost => cost.latency),
    total: weighted_mean(shares, costs, cost => cost.total),
  }
}

// A part is rounded by itself, so it can overflow when the total just fits.
fn has_finite_parts(cost: Cost) -> Bool {
  [cost.idle, cost.sleep, cost.transition, cost.latency].all(part => part.is_finite())
}

fn choose(
  device: Device,
  models: [Model],
  range: Range,
  candidates: [Time],
  current: Time,
) -> Choice {
  found =
    choice.choose_by(range, candidates, current, timeout => expected_cost(device, models, timeout))
  if not found.curve.all(has_finite_parts) { fail Refusal.overflow }
  found
}

// What the choice means for one recording's devices, per second. `own` is for the timeout that the
// recording would get alone.
pub data Stake { mixture: Mixture, chosen: Cost, current: Cost, own: Cost }

// The stakes are in the order of the members.
pub data FleetAdvice { choice: Choice, stakes: List<Stake> }

fn Member.model(self) -> Model {
  Model { devices: @devices, mixture: fitting.fit(@recording.histogram.occupied()) }
}

pub fn advise(
  device: Device,
  members: [Member],
  range: Range,
  candidates: [Time],
  current: Time,
) -> FleetAdvice {
  models = members.map(member => member.model())
  found = choose(device, models, range, candidates, current)
  stakes = models.map(model => {
    alone = choice.choose(device, model.mixture, range, candidates, current)
    Stake {
      mixture: model.mixture,
      chosen: cost_per_second(device, model.mixture, found.best.timeout),
      current: cost_per_second(device, model.mixture, current),
      own: cost_per_second(device, model.mixture, alone.best.timeout),
    }
  })

  FleetAdvice { choice: found, stakes }
}
