// Checks the choice against the recording itself. The fitted model smooths away a timer that causes
// a small share of the gaps, so its cheapest timeout may not have been the cheapest on those gaps.
import big { Integer }
import ./choice { Range, Refusal }
import ./energy { Device, Time }
import ./fleet { Member }
import ./tally { Tally }
import ./tariff { Tariff, charge, charge_is_spent, spent }

// A saving of this much or less isn't worth a warning.
const tolerated_percent = 2

// What a timeout would have cost on the recorded gaps. `total` is exact, so comparisons go by that,
// and `mean` is the figure for the report, in microjoules for a gap, or for a fleet's second.
pub data RecordedCost { timeout: Time, total: Integer, mean: F64 }

// The same, before it's known to be needed. `mean` is none if it overflows.
data Bill { timeout: Time, total: Integer, mean: F64? }

fn priced(bill: Bill) -> RecordedCost {
  RecordedCost {
    timeout: bill.timeout,
    total: bill.total,
    mean: bill.mean else fail Refusal.overflow,
  }
}

fn bill_for(bills: [Bill], timeout: Time) -> read Bill {
  bills.first_where(bill => bill.timeout == timeout) else panic("the timeout was tallied")
}

spec fn is_no_worse(cost: RecordedCost, other: Bill) -> Bool {
  total = other.total.value()
  cost.total.value() < total or (cost.total.value() == total and other.timeout <= cost.timeout)
}

// The bills come shortest timeout first, so a tie goes to the longest.
fn best_rival(bills: [Bill], range: Range) -> RecordedCost? {
  proved require every later in 0..bills.size {
    every earlier in 0..later { bills[earlier].timeout <= bills[later].timeout }
  }

  claim if succeeds and result is some(best) {
    range.allows(best.timeout) and any bill in bills {
      bill.timeout == best.timeout and best.total.value() == bill.total.value()
    }
  }

  claim if succeeds and result is some(best) {
    every bill in bills {
      if range.allows(bill.timeout) { is_no_worse(best, bill) }
    }
  }

  claim if fails {
    any bill in bills { range.allows(bill.timeout) and bill.mean is none }
  }

  var best: RecordedCost? = none
  for index, bill in bills {
    invariant every done in 0..index {
      if range.allows(bills[done].timeout) {
        best is some(leader) and is_no_worse(leader, bills[done])
      }
    }

    if not range.allows(bill.timeout) { continue }
    rival = priced(bill)
    if best is some(leader) and leader.total.compare(rival.total) < 0 { continue }
    best = rival
  }

  best
}

// A rival that would have done better than the choice. `saving` is a fraction of the choice's cost.
pub data Objection { rival: RecordedCost, saving: F64, chosen: RecordedCost, current: RecordedCost }

fn judge(bills: [Bill], range: Range, chosen: Time, current: Time) -> Objection? {
  proved require every later in 0..bills.size {
    every earlier in 0..later { bills[earlier].timeout <= bills[later].timeout }
  }

  chosen_cost = priced(bill_for(bills, chosen))
  current_cost = priced(bill_for(bills, current))
  rival = best_rival(bills, range) else panic("the choice is a rival itself")

  saved = chosen_cost.total.sub(rival.total)
  if saved.mul_int(100).compare(chosen_cost.total.mul_int(tolerated_percent)) <= 0 { return none }
  saving = saved.divide_to_float(chosen_cost.total) else panic("it's a share of a positive cost")
  Objection { rival, saving, chosen: chosen_cost, current: current_cost }
}

pub spec fn overflows(device: Device, tally: Tally, timeout: Time) -> Bool {
  tariff = Tariff.of(device) else return true
  any usage in tally.usages() {
    usage.timeout == timeout and usage.gap_count > 0 and tariff.per_gap(usage) is none
  }
}

// The rivals are the tallied timeouts that the device allows.
pub fn objection(
  device: Device,
  tally: Tally,
  range: Range,
  chosen: Time,
  current: Time,
) -> Objection? {
  require tally.timeouts.has(chosen), tally.timeouts.has(current), range.allows(chosen)

  claim if fails {
    overflows(device, tally, current) or any timeout in tally.timeouts {
      range.allows(timeout) and overflows(device, tally, timeout)
    }
  }

  // There's an objection exactly when a rival would have saved more than 2%.
  claim if succeeds {
    (result is not none) == any timeout in tally.timeouts {
      range.allows(timeout)
        and 100 * spent(device, tally.gaps, timeout) < 98 * spent(device, tally.gaps, chosen)
    }
  }

  // It names a rival, and no other is cheaper, or longer and just as cheap.
  claim if succeeds and result is some(found) {
    tally.timeouts.has(found.rival.timeout) and range.allows(found.rival.timeout)
  }

  claim if succeeds and result is some(found) {
    least = spent(device, tally.gaps, found.rival.timeout)
    every timeout in tally.timeouts {
      if range.allows(timeout) {
        total = spent(device, tally.gaps, timeout)
        least < total or (least == total and timeout <= found.rival.timeout)
      }
    }
  }

  tariff = Tariff.of(device) else fail Refusal.overflow
  usages = tally.usages()
  prove every usage in usages {
    charge(device, usage) == spent(device, tally.gaps, usage.timeout)
  } by {
    charge_is_spent(device, usage, tally.gaps)
  }

  bills = usages.map(usage => Bill {
    timeout: usage.timeout,
    total: tariff.total(usage),
    mean: tariff.per_gap(usage),
  })

  judge(bills, range, chosen, current)
}

spec fn length_of(member: Member) -> Int { member.recording.tally.gaps.sum() }

// A time that each recording's length goes into evenly.
spec fn common_length(members: [Member]) -> Int {
  claim result > 0
  claim every member in members { result % length_of(member) == 0 }

  last = members.last() else return 1
  common_length(members[..members.size - 1]) * length_of(last)
}

// What a recording's devices would have spent in this time, gap by gap.
spec fn spent_in(micros: Int, device: Device, member: Member, timeout: Time) -> Int {
  micros / length_of(member) * member.devices * spent(device, member.recording.tally.gaps, timeout)
}

// The fleet's recorded cost per second, times a factor that's the same for every timeout.
pub spec fn fleet_spent(device: Device, members: [Member], timeout: Time) -> Int {
  members.sum(member => spent_in(common_length(members), device, member, timeout))
}

proof fn length_is_a_factor(members: [Member], at: Int) {
  require 0 <= at < members.size
  claim common_length(members) == common_length(members.without(at)) * length_of(members[at])

  if at < members.size - 1 {
    length_is_a_factor(members[..members.size - 1], at)
    prove identical(
      members.without(at)[..members.size - 2],
      members[..members.size - 1].without(at),
    )
  }
}

proof fn common_length_ignores_order(members: [Member], reordered: [Member]) {
  require is_permutation(members, reordered)
  claim common_length(members) == common_length(reordered)

  if members.last() is some(last) {
    at = reordered.find_where(member => identical(member, last)) else 0
    prove identical(reordered[at], last)
    length_is_a_factor(reordered, at)
    common_length_ignores_order(members[..members.size - 1], reordered.without(at))
  }
}

pub proof fn fleet_spent_ignores_order(
  device: Device,
  members: [Member],
  reordered: [Member],
  timeout: Time,
) {
  require is_permutation(members, reordered)
  claim fleet_spent(device, members, timeout) == fleet_spent(device, reordered, timeout)

  common_length_ignores_order(members, reordered)
  permutation_sum(
    members,
    reordered,
    member => spent_in(common_length(members), device, member, timeout),
  )
}

fn common_micros(members: [Member]) -> Integer {
  claim result.value() == common_length(members)

  var product = Integer.from_int(1)
  for member in members {
    product = product.mul(Integer.from_i128(member.recording.tally.micros()))
  }

  product
}

// What a recording's devices would have spent under each tallied timeout, if they repeated the
// recording for this long.
fn repeated_totals(tariff: Tariff, member: Member, micros: Integer) -> List<Integer> {
  proved require micros.value() > 0

  claim result.size == member.recording.tally.timeouts.size
  claim every index, timeout in member.recording.tally.timeouts {
    result[index].value() == spent_in(micros.value(), tariff.device, member, timeout)
  }

  tally = member.recording.tally
  repeats =
    micros.div_rem_floor(Integer.from_i128(tally.micros())) else panic("it covers some time")
  weight = repeats.quotient.mul_int(member.devices)
  prove repeats.quotient.value() == micros.value() / length_of(member)
  usages = tally.usages()
  prove every usage in usages {
    charge(tariff.device, usage) == spent(tariff.device, tally.gaps, usage.timeout)
  } by {
    charge_is_spent(tariff.device, usage, tally.gaps)
  }

  usages.map(usage => weight.mul(tariff.total(usage)))
}

// Every device runs for the same time, so the totals are in proportion to the fleet's costs per
// second, and are still whole numbers.
fn fleet_bills(tariff: Tariff, members: [Member], timeouts: [Time]) -> List<Bill> {
  proved require every member in members { member.recording.tally.timeouts == timeouts }

  claim result.size == timeouts.size
  claim every index, bill in result {
    bill.timeout == timeouts[index]
      and bill.total.value() == fleet_spent(tariff.device, members, bill.timeout)
  }

  micros = common_micros(members)
  var totals = List.filled(timeouts.size, Integer.from_int(0))
  for done, member in members {
    invariant totals.size == timeouts.size
    invariant every index, timeout in timeouts {
      totals[index].value() == members[..done].sum(
        earlier => spent_in(common_length(members), tariff.device, earlier, timeout)
      )
    }

    added = repeated_totals(tariff, member, micros)
    totals = List.filled_by(timeouts.size, index => totals[index].add(added[index]))
  }

  device_micros = micros.mul_int(members.sum(member => member.devices))
  List.filled_by(timeouts.size, index => Bill {
    timeout: timeouts[index],
    total: totals[index],
    mean: tariff.per_second(totals[index], device_micros),
  })
}

fn tallied(members: [Member]) -> [Time] { members[0].recording.tally.timeouts }

pub spec fn fleet_overflows(device: Device, members: [Member], timeout: Time) -> Bool {
  tariff = Tariff.of(device) else return true
  any bill in fleet_bills(tariff, members, tallied(members)) {
    bill.timeout == timeout and bill.mean is none
  }
}

// The same check, made once for a whole fleet. Every recording was tallied for the same timeouts.
pub fn fleet_objection(
  device: Device,
  members: [Member],
  range: Range,
  chosen: Time,
  current: Time,
) -> Objection? {
  require not members.is_empty(), range.allows(chosen)
  require members.all(member => member.recording.tally.timeouts == tallied(members))
  require tallied(members).has(chosen), tallied(members).has(current)

  claim if fails {
    any timeout in tallied(members) {
      (range.allows(timeout) or timeout == current) and fleet_overflows(device, members, timeout)
    }
  }

  claim if succeeds {
    (result is not none) == any timeout in tallied(members) {
      range.allows(timeout)
        and 100 * fleet_spent(device, members, timeout) < 98 * fleet_spent(device, members, chosen)
    }
  }

  claim if succeeds and result is some(found) {
    tallied(members).has(found.rival.timeout) and range.allows(found.rival.timeout)
  }

  claim if succeeds and result is some(found) {
    least = fleet_spent(device, members, found.rival.timeout)
    every timeout in tallied(members) {
      if range.allows(timeout) {
        total = fleet_spent(device, members, timeout)
        least < total or (least == total and timeout <= found.rival.timeout)
      }
    }
  }

  tariff = Tariff.of(device) else fail Refusal.overflow
  judge(fleet_bills(tariff, members, tallied(members)), range, chosen, current)
}
