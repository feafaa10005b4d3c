import ./energy { Amount }
import ./fleet { Devices }
import ./samples { member_of, sensor, tally_of }

const wide = Range { shortest: 0s, longest: 10s }

// Sleeping is free, so one long gap costs in proportion to the timeout.
fn idler(idle_power: Amount) -> Device {
  Device { ..sensor, idle_power, sleep_power: 0.0, transition_energy: 0.0, latency_price: 0.0 }
}

test "a saving of just 2% names no rival, and any more does" (thousandths: u16, scale: u32) {
  device = idler((F64(thousandths) + 1.0) / 1000.0)
  chosen = (Int(scale) + 1) * 100us
  at_limit = (Int(scale) + 1) * 98us
  range = Range { shortest: 0s, longest: chosen }
  for rival in [at_limit + 1us, at_limit, at_limit - 1us] {
    found = cheaper_for_one(device, tally_of([chosen, rival], [1 << 40]), range, chosen, chosen)
    expect found?.timeout == if rival < at_limit { some(rival) } else { none }
  }
}

// Idling through the gap costs 0.8. Sleeping at once costs 0.1 + 0.7, which is less in floats.
test "rounding doesn't break a tie between rivals" {
  device = Device { ..idler(0.8), transition_energy: 0.1, wake_latency: 1ms, latency_price: 0.7 }
  found = cheaper_for_one(device, tally_of([0s, 1ms, 2ms, 3ms], [1000]), wide, 1ms, 1ms)
  expect found?.timeout == 3ms
}

test "if every timeout is free, no rival is named" {
  expect cheaper_for_one(idler(0.0), tally_of([0s, 1s], [0, 5000]), wide, 1s, 0s) is none
}

test "an overflow is refused for a rival or the current setting, and for no other timeout" {
  tally = tally_of([500us, 1ms, 2ms], [5000, 5000, 5000])
  narrow = Range { shortest: 0s, longest: 1ms }
  expect cheaper_for_one(idler(1e308), tally, narrow, 1ms, 1ms)?.saving == 0.5
  expect cheaper_for_one(idler(1e308), tally, wide, 500us, 500us) fails Refusal.overflow
  expect cheaper_for_one(idler(1e308), tally, narrow, 500us, 2ms) fails Refusal.overflow
}

// At 50 ms, the first recording costs 1,075 in 0.15 s, and the second 2,000 in 2 s. At 200 ms, they
// cost 1,575 and 3,500.
test "a fleet's recorded cost is the mean of the costs per second, by devices" {
  members = [member_of(3, [50ms, 200ms], [150_000]), member_of(1, [50ms, 200ms], [2_000_000])]
  found = cheaper_for_fleet(sensor, members, wide, 200ms, 200ms) else panic("50 ms is far cheaper")
  expect found.timeout == 50ms and found.mean == 5625.0
  expect found.chosen_mean == 8312.5 and found.current_mean == 8312.5
}

// The recordings differ in length, so the costs per second don't come out even.
test "a fleet's saving of just 2% names no rival, and any more does" (
  thousandths: u16,
  scale: u32,
  counts: List<Devices>,
) {
  device = idler((F64(thousandths) + 1.0) / 1000.0)
  chosen = (Int(scale) + 1) * 100us
  at_limit = (Int(scale) + 1) * 98us
  range = Range { shortest: 0s, longest: chosen }
  for rival in [at_limit + 1us, at_limit, at_limit - 1us] {
    var members: List<Member> = [
      member_of(7, [chosen, rival], [Int.max_value(), Int.max_value(), 0]),
    ]
    for index, devices in counts {
      members.push(member_of(devices, [chosen, rival], [(1 << 40) + index]))
    }

    found = cheaper_for_fleet(device, members, range, chosen, chosen)
    expect found?.timeout == if rival < at_limit { some(rival) } else { none }
  }
}

// Sleeping at once costs 0.1 + 0.7 for a gap, and idling 0.8 for each millisecond. So for the first
// recording sleeping costs 400 more each second, and for the second it costs 400 less.
test "a tie for the fleet goes to the longest rival, and one device in a billion breaks it" {
  device = Device { ..idler(0.8), transition_energy: 0.1, wake_latency: 1ms, latency_price: 0.7 }
  timeouts: List<Time> = [0s, 400us, 3ms]
  (quiet_devices, best) = each((999_999_999, 3ms), (1_000_000_000, 0s))
  members = [
    member_of(999_999_999, timeouts, [500, 500, 1000]),
    member_of(quiet_devices, timeouts, [2000]),
  ]

  expect cheaper_for_fleet(device, members, wide, 400us, 400us)?.timeout == best
}

test "a fleet's overflow is refused for a rival or the current setting, and for no other timeout" {
  timeouts: List<Time> = [500us, 1ms, 2ms]
  members = [member_of(1_000_000_000, timeouts, [5000, 5000]), member_of(1, timeouts, [4000])]
  narrow = Range { shortest: 0s, longest: 1ms }
  expect cheaper_for_fleet(idler(8e305), members, narrow, 1ms, 1ms)?.saving == 0.5
  expect cheaper_for_fleet(idler(8e305), members, wide, 500us, 500us) fails Refusal.overflow
  expect cheaper_for_fleet(idler(8e305), members, narrow, 500us, 2ms) fails Refusal.overflow
}
