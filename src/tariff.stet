// Prices what a device did, without rounding. In floats, rounding would decide whether two timeouts
// tie, and whether a saving of just 2% is more than that, and a sum could overflow where its mean
// doesn't.
import big { Integer }
import ./buckets { Gap }
import ./energy { Amount, Device, Time }
import ./tally { Usage, describes }

// No float prints with more decimal places than this.
const places = 400

// An amount in units of 10^-places, or none if it's infinite. It goes by the digits that the user
// wrote, so 0.1 is a tenth and not the nearest float.
fn scaled(amount: Amount) -> Integer? {
  claim if result is some(number) { number.value() == exact(amount) }

  (digits, exponent) = try amount.decimal_digits()
  Integer.from_int(10).pow(places + exponent).mul_int(digits)
}

// The energies here are in units of 10^-places nanojoules. A milliwatt for a microsecond is a
// nanojoule.
pub type Tariff {
  pub readonly device: ProofOnly<Device>,
  idle_micro: Integer,
  sleep_micro: Integer,
  wake_up: Integer,
  microjoule: Integer,
}
  claim @idle_micro.value() == exact(@device.idle_power)
  claim @sleep_micro.value() == exact(@device.sleep_power)
  claim @wake_up.value() == wake_up_cost(@device)

// Returns none if one of the device's amounts is infinite.
pub fn Tariff.of(device: Device) -> Tariff? {
  claim if result is some(tariff) { identical(tariff.device, device) }

  transition = (try scaled(device.transition_energy)).mul_int(1000)
  delay = (try scaled(device.latency_price)).mul_int(device.wake_latency.micros())
  Tariff {
    device: proof_only(device),
    idle_micro: try scaled(device.idle_power),
    sleep_micro: try scaled(device.sleep_power),
    wake_up: transition.add(delay),
    microjoule: Integer.from_int(10).pow(places + 3),
  }
}

// The energy for all the gaps, in the tariff's units.
pub fn Tariff.total(self, usage: Usage) -> Integer {
  claim result.value() == charge(@device, usage)

  idle = @idle_micro.mul(Integer.from_i128(usage.idle_micros))
  sleep = @sleep_micro.mul(Integer.from_i128(usage.sleep_micros))
  idle.add(sleep).add(@wake_up.mul_int(usage.sleeps))
}

// The mean energy for a gap, in microjoules, or none if that overflows.
pub fn Tariff.per_gap(self, usage: Usage) -> F64? {
  require usage.gap_count > 0

  @total(usage).divide_to_float(@microjoule.mul_int(usage.gap_count))
}

// The microjoules in each second, if a total is spent over this time, or none if that overflows.
pub fn Tariff.per_second(self, total: Integer, micros: Integer) -> F64? {
  require micros.sign() > 0

  total.mul_int(1_000_000).divide_to_float(@microjoule.mul(micros))
}

// An amount in units of 10^-places.
spec fn exact(amount: Amount) -> Int {
  (digits, exponent) = amount.decimal_digits() else return 0
  big.power(10, places + exponent) * digits
}

// One transition, and the price of the wake latency.
spec fn wake_up_cost(device: Device) -> Int {
  exact(device.transition_energy) * 1000
    + exact(device.latency_price) * device.wake_latency.micros()
}

spec fn spent_on(device: Device, gap: Gap, timeout: Time) -> Int {
  limit = timeout.micros()
  if gap < limit { return exact(device.idle_power) * gap }
  exact(device.idle_power) * limit
    + exact(device.sleep_power) * (gap - limit)
    + wake_up_cost(device)
}

// What a timeout would have cost, gap by gap.
pub spec fn spent(device: Device, gaps: [Gap], timeout: Time) -> Int {
  gaps.sum(gap => spent_on(device, gap, timeout))
}

// The same, from the totals for all the gaps.
pub spec fn charge(device: Device, usage: Usage) -> Int {
  exact(device.idle_power) * usage.idle_micros
    + exact(device.sleep_power) * usage.sleep_micros
    + wake_up_cost(device) * usage.sleeps
}

proof fn spent_by_state(device: Device, gaps: [Gap], timeout: Time) {
  claim spent(device, gaps, timeout)
    == exact(device.idle_power) * gaps.sum(gap => min(gap, timeout.micros()))
      + exact(device.sleep_power) * gaps.sum(gap => max(gap - timeout.micros(), 0))
      + wake_up_cost(device) * gaps.count(gap => gap >= timeout.micros())
}

pub proof fn charge_is_spent(device: Device, usage: Usage, gaps: [Gap]) {
  require describes(usage, gaps)
  claim charge(device, usage) == spent(device, gaps, usage.timeout)

  spent_by_state(device, gaps, usage.timeout)
}
