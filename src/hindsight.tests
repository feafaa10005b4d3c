import ./energy { Amount }
import ./samples { sensor, tally_of }

const wide = Range { shortest: 0s, longest: 10s }

// Sleeping is free, so one long gap costs in proportion to the timeout.
fn idler(idle_power: Amount) -> Device {
  Device { ..sensor, idle_power, sleep_power: 0.0, transition_energy: 0.0, latency_price: 0.0 }
}

test "a saving of just 2% is no objection, and any more is" (thousandths: u16, scale: u32) {
  device = idler((F64(thousandths) + 1.0) / 1000.0)
  chosen = (Int(scale) + 1) * 100us
  at_limit = (Int(scale) + 1) * 98us
  range = Range { shortest: 0s, longest: chosen }
  for rival in [at_limit + 1us, at_limit, at_limit - 1us] {
    found = objection(device, tally_of([chosen, rival], [1 << 40]), range, chosen, chosen)
    expect found?.rival.timeout == if rival < at_limit { some(rival) } else { none }
  }
}

// Idling through the gap costs 0.8. Sleeping at once costs 0.1 + 0.7, which is less in floats.
test "rounding doesn't break a tie between rivals" {
  device = Device { ..idler(0.8), transition_energy: 0.1, wake_latency: 1ms, latency_price: 0.7 }
  found = objection(device, tally_of([0s, 1ms, 2ms, 3ms], [1000]), wide, 1ms, 1ms)
  expect found?.rival.timeout == 3ms
}

test "if every timeout is free, there's no objection" {
  expect objection(idler(0.0), tally_of([0s, 1s], [0, 5000]), wide, 1s, 0s) is none
}

test "an overflow is refused for a rival or the current setting, and for no other timeout" {
  tally = tally_of([500us, 1ms, 2ms], [5000, 5000, 5000])
  narrow = Range { shortest: 0s, longest: 1ms }
  expect objection(idler(1e308), tally, narrow, 1ms, 1ms)?.saving == 0.5
  expect objection(idler(1e308), tally, wide, 500us, 500us) fails Refusal.overflow
  expect objection(idler(1e308), tally, narrow, 500us, 2ms) fails Refusal.overflow
}
