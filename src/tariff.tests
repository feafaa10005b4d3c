import ./buckets { Gap }
import ./energy { Time }
import ./samples { sensor, tally_of }

fn tariff_of(device: Device) -> Tariff { Tariff.of(device) else panic("the amounts are finite") }

fn mean_cost(device: Device, timeout: Time, gaps: [Gap]) -> F64? {
  tariff_of(device).per_gap(tally_of([timeout], gaps).usages()[0])
}

test "a gap idles until the timeout, and from there it sleeps and pays to wake" {
  expect mean_cost(sensor, 50ms, [49_999]) == 524.9895
  expect mean_cost(sensor, 50ms, [50_000]) == 1025.0
  expect mean_cost(sensor, 50ms, [150_000]) == 1075.0
  expect mean_cost(sensor, 50ms, [0, 150_000]) == 537.5
  expect mean_cost(sensor, 0s, [0]) == 500.0
}

// In floats, 0.1 + 0.2 is more than 0.3.
test "costs that are equal as the user wrote them are equal" {
  device = Device { ..sensor, idle_power: 0.3, transition_energy: 0.1, latency_price: 0.1 }
  usages = tally_of([0s, 1s], [1000]).usages()
  tariff = tariff_of(Device { ..device, sleep_power: 0.0 })
  expect tariff.total(usages[0]) == tariff.total(usages[1])
}

test "idling for a millisecond costs the idle power, however large or small" (idle_power: Amount) {
  device = Device { ..sensor, idle_power: each(idle_power, 5e-324, F64.max_value()) }
  if device.idle_power.is_finite() {
    expect mean_cost(device, 1s, [1000, 1000]) == device.idle_power
  } else {
    expect Tariff.of(device) is none
  }
}

test "a mean can overflow" {
  expect mean_cost(Device { ..sensor, idle_power: F64.max_value() }, 1s, [1001]) is none
}
