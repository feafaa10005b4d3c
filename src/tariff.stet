// Prices what a device did, without rounding. In floats, rounding would decide whether two timeouts
// tie, and whether a saving of just 2% is more than that, and a sum could overflow where its mean
// doesn't.
import big { Integer }
import ./energy { Amount, Device }
import ./tally { Usage }

// No float prints with more decimal places than this.
const places = 400

// An amount in units of 10^-places, or none if it's infinite. It goes by the digits that the user
// wrote, so 0.1 is a tenth and not the nearest float.
fn scaled(amount: Amount) -> Integer? {
  (digits, exponent) = try amount.decimal_digits()
  Integer.from_int(10).pow(places + exponent).mul_int(digits)
}

// The energies here are in units of 10^-places nanojoules. A milliwatt for a microsecond is a
// nanojoule.
pub type Tariff { idle_micro: Integer, sleep_micro: Integer, wake_up: Integer, microjoule: Integer }

// Returns none if one of the device's amounts is infinite.
pub fn Tariff.of(device: Device) -> Tariff? {
  transition = (try scaled(device.transition_energy)).mul_int(1000)
  delay = (try scaled(device.latency_price)).mul_int(device.wake_latency.micros())
  Tariff {
    idle_micro: try scaled(device.idle_power),
    sleep_micro: try scaled(device.sleep_power),
    wake_up: transition.add(delay),
    microjoule: Integer.from_int(10).pow(places + 3),
  }
}

// The energy for all the gaps, in the tariff's units.
pub fn Tariff.total(self, usage: Usage) -> Integer {
  idle = @idle_micro.mul(Integer.from_i128(usage.idle_micros))
  sleep = @sleep_micro.mul(Integer.from_i128(usage.sleep_micros))
  idle.add(sleep).add(@wake_up.mul_int(usage.sleeps))
}

// The mean energy for a gap, in microjoules, or none if that overflows.
pub fn Tariff.per_gap(self, usage: Usage) -> F64? {
  require usage.gap_count > 0

  @total(usage).divide_to_float(@microjoule.mul_int(usage.gap_count))
}
