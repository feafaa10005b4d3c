// Known devices, mixtures and recordings, for the other tests.
import random
import ./buckets { Bucket, Gap, Histogram }
import ./choice { Menu, Range, default_candidates }
import ./energy { Device, Time }
import ./fleet { Devices, Member }
import ./mixture { Mixture, Parameters }
import ./recording { Recording }
import ./tally { Tally }

// A wake-up costs 500 microjoules in all, which 50 ms of sleep pays back.
pub const sensor = Device {
  idle_power: 10.5,
  sleep_power: 0.5,
  transition_energy: 400.0,
  wake_latency: 2ms,
  latency_price: 50.0,
}

pub fn default_menu(range: Range, current: Time) -> Menu {
  Menu { range, candidates: default_candidates(range, current), current, may_add_current: true }
}

// Each pair is a weight and a mean in microseconds.
pub fn mixture_of(parts: [(F64, F64)]) -> Mixture {
  var parameters = Parameters {}
  for slot, (weight, mean) in parts {
    parameters.weights[slot] = weight
    parameters.log_rates[slot] = -mean.ln()
  }

  Mixture.of(parameters) else panic("the weights sum to one")
}

pub fn buckets_of(gaps: [Gap]) -> List<Bucket> {
  var histogram = Histogram()
  for gap in gaps { histogram.add(gap) }
  histogram.occupied()
}

pub fn tally_of(timeouts: [Time], gaps: [Gap]) -> Tally {
  var tally = Tally(timeouts)
  for gap in gaps { tally.add(gap) }
  tally
}

pub fn member_of(devices: Devices, timeouts: [Time], gaps: [Gap]) -> Member {
  var recording = Recording(timeouts)
  for gap in gaps { _ = recording.add_line("{gap}") }
  Member { name: "gaps", devices, recording }
}

// Draws gaps from a mixture, and rounds them down as a timer would.
pub fn draw_gaps(parts: [(F64, F64)], count: Size, seed: Int = 1) -> List<Gap> {
  var rng = random.new(seed)
  weights = parts.map(part => part.0)
  List.filled_by(count, _ => {
    index = rng.weighted(weights) else panic("some weight is positive")
    Gap((-parts[index].1 * (1.0 - rng.float()).ln()).to_int() else panic("the means are modest"))
  })
}

pub fn is_within(actual: F64, expected: F64, fraction: F64) -> Bool {
  (actual - expected).abs() <= fraction * expected.abs()
}
