// Prices a timeout. A device idles until the timeout, and if the gap lasts longer it sleeps for the
// rest, pays for one transition, and delays the next request by its wake latency.
import ./mixture { Mixture }

pub type Amount = F64 where it >= 0.0, "can't be negative"
pub type Time = Duration where it >= 0s, "can't be negative"

pub data Device {
  idle_power: Amount,         // milliwatts
  sleep_power: Amount,        // milliwatts
  transition_energy: Amount,  // microjoules, to enter sleep and wake again
  wake_latency: Time,
  latency_price: Amount,  // microjoules for each millisecond of wake latency
}

// What a timeout is expected to cost for one gap. The energies are in microjoules.
pub data Cost {
  timeout: Time,
  sleep_chance: F64,
  idle: F64,
  sleep: F64,
  transition: F64,
  latency: F64,
}

pub fn Cost.total(self) -> F64 { @idle + @sleep + @transition + @latency }

// A milliwatt for a millisecond is a microjoule.
const micros_per_ms = 1000.0

pub fn Device.expected_cost(self, mixture: Mixture, timeout: Time) -> Cost {
  claim result.timeout == timeout

  // No wake latency is too short to be charged for. The bounds keep the product within a float's
  // range.
  claim if @wake_latency > 0s
      and 1e-20 <= @latency_price <= 1e20
      and 1e-20 <= result.sleep_chance <= 1.0 {
    result.latency > 0.0
  }

  micros = F64(timeout.micros())
  sleep_chance = mixture.chance_beyond(micros)
  Cost {
    timeout,
    sleep_chance,
    idle: @idle_power * (mixture.time_before(micros) / micros_per_ms),
    sleep: @sleep_power * (mixture.time_beyond(micros) / micros_per_ms),
    transition: sleep_chance * @transition_energy,
    latency: sleep_chance * @latency_price * (F64(@wake_latency.micros()) / micros_per_ms),
  }
}
