// Prices a timeout. A device idles until the timeout, and if the gap lasts longer it sleeps for the
// rest, pays for one transition, and delays the next request by its wake latency.
import ./mixture { Mixture }

pub type Amount = F64 where it >= 0.0, "can't be negative"
pub type Time = Duration where it >= 0s, "can't be negative"

pub data Device {
  idle_power: Amount,         // milliwatts
  sleep_power: Amount,        // milliwatts
  transition_energy: Amount,  // microjoules, to enter sleep and wake again
  wake_latency: Time,
  latency_price: Amount,  // microjoules for each millisecond of wake latency
}

// What a timeout is expected to cost for one gap. The energies are in microjoules.
pub data Cost {
  timeout: Time,
  sleep_chance: F64,
  idle: F64,
  sleep: F64,
  transition: F64,
  latency: F64,
  total: F64,  // the sum of those four, to within rounding
}

// A milliwatt for a millisecond is a microjoule.
const micros_per_ms = 1000.0

// The price of delaying one request.
fn Device.delay_cost(self) -> F64 {
  @latency_price * (F64(@wake_latency.micros()) / micros_per_ms)
}

// The whole cost of a timeout, for gaps that are exponential with this mean. Both are in
// microseconds. As the timeout grows, the cost moves from that of sleeping at once to that of
// staying awake. It's written as the cheaper of those plus a single term that varies, so rounding
// can make two timeouts tie, but can't swap them. A sum of the four parts would wobble in its last
// digit where the curve is flat, and that would decide the choice.
fn Device.total_cost(self, mean: F64, timeout: F64) -> F64 {
  mean_ms = mean / micros_per_ms
  awake = @idle_power * mean_ms
  asleep = @sleep_power * mean_ms + @transition_energy + @delay_cost()
  exponent = -timeout / mean
  if awake <= asleep {
    awake + (asleep - awake) * exponent.exp()
  } else {
    asleep + (awake - asleep) * -exponent.expm1()
  }
}

pub fn Device.expected_cost(self, mixture: Mixture, timeout: Time) -> Cost {
  claim result.timeout == timeout

  // No wake latency is too short to be charged for. The bounds keep the product within a float's
  // range.
  claim if @wake_latency > 0s
      and 1e-20 <= @latency_price <= 1e20
      and 1e-20 <= result.sleep_chance <= 1.0 {
    result.latency > 0.0
  }

  micros = F64(timeout.micros())
  sleep_chance = mixture.chance_beyond(micros)
  Cost {
    timeout,
    sleep_chance,
    idle: @idle_power * (mixture.time_before(micros) / micros_per_ms),
    sleep: @sleep_power * (mixture.time_beyond(micros) / micros_per_ms),
    transition: sleep_chance * @transition_energy,
    latency: sleep_chance * @delay_cost(),
    total: mixture.components().sum(part => part.weight * @total_cost(part.mean, micros)),
  }
}
