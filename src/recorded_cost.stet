// Works out exactly what each timeout would have cost on the recorded gaps, for one recording or a
// fleet.
import big { Integer }
import ./energy { Device, Time }
import ./fleet { Member }
import ./tally { Tally }
import ./tariff { Tariff, charge, charge_is_spent, spent }

// `total` is exact, so comparisons go by that. `mean` is the figure for the report, in microjoules
// for a gap, or for a fleet's second, and is none if it overflows.
pub data RecordedCost { timeout: Time, total: Integer, mean: F64? }

// Returns the cost of each tallied timeout, shortest first.
pub fn for_one(tariff: Tariff, tally: Tally) -> List<RecordedCost> {
  claim result.size == tally.timeouts.size
  claim every index, cost in result {
    cost.timeout == tally.timeouts[index]
      and cost.total.value() == spent(tariff.device, tally.gaps, cost.timeout)
  }

  usages = tally.usages()
  prove every usage in usages {
    charge(tariff.device, usage) == spent(tariff.device, tally.gaps, usage.timeout)
  } by {
    charge_is_spent(tariff.device, usage, tally.gaps)
  }

  usages.map(usage => RecordedCost {
    timeout: usage.timeout,
    total: tariff.total(usage),
    mean: tariff.per_gap(usage),
  })
}

pub spec fn overflows(device: Device, tally: Tally, timeout: Time) -> Bool {
  tariff = Tariff.of(device) else return true
  any usage in tally.usages() {
    usage.timeout == timeout and usage.gap_count > 0 and tariff.per_gap(usage) is none
  }
}

// A fleet's recordings are all tallied for the same timeouts.
pub fn tallied(members: [Member]) -> [Time] { members[0].recording.tally.timeouts }

// Every device runs for the same time, so the totals are in proportion to the fleet's costs per
// second, and are still whole numbers.
pub fn for_fleet(tariff: Tariff, members: [Member], timeouts: [Time]) -> List<RecordedCost> {
  proved require every member in members { member.recording.tally.timeouts == timeouts }

  claim result.size == timeouts.size
  claim every index, cost in result {
    cost.timeout == timeouts[index]
      and cost.total.value() == fleet_spent(tariff.device, members, cost.timeout)
  }

  micros = common_micros(members)
  var totals = List.filled(timeouts.size, Integer.from_int(0))
  for done, member in members {
    invariant totals.size == timeouts.size
    invariant every index, timeout in timeouts {
      totals[index].value() == members[..done].sum(
        earlier => spent_in(common_length(members), tariff.device, earlier, timeout)
      )
    }

    added = repeated_totals(tariff, member, micros)
    totals = List.filled_by(timeouts.size, index => totals[index].add(added[index]))
  }

  device_micros = micros.mul_int(members.sum(member => member.devices))
  List.filled_by(timeouts.size, index => RecordedCost {
    timeout: timeouts[index],
    total: totals[index],
    mean: tariff.per_second(totals[index], device_micros),
  })
}

fn common_micros(members: [Member]) -> Integer {
  claim result.value() == common_length(members)

  var product = Integer.from_int(1)
  for member in members {
    product = product.mul(Integer.from_i128(member.recording.tally.micros()))
  }

  product
}

// What a recording's devices would have spent under each tallied timeout, if they repeated the
// recording for this long.
fn repeated_totals(tariff: Tariff, member: Member, micros: Integer) -> List<Integer> {
  proved require micros.value() > 0

  claim result.size == member.recording.tally.timeouts.size
  claim every index, timeout in member.recording.tally.timeouts {
    result[index].value() == spent_in(micros.value(), tariff.device, member, timeout)
  }

  tally = member.recording.tally
  repeats =
    micros.div_rem_floor(Integer.from_i128(tally.micros())) else panic("it covers some time")
  weight = repeats.quotient.mul_int(member.devices)
  prove repeats.quotient.value() == micros.value() / length_of(member)
  usages = tally.usages()
  prove every usage in usages {
    charge(tariff.device, usage) == spent(tariff.device, tally.gaps, usage.timeout)
  } by {
    charge_is_spent(tariff.device, usage, tally.gaps)
  }

  usages.map(usage => weight.mul(tariff.total(usage)))
}

pub spec fn fleet_overflows(device: Device, members: [Member], timeout: Time) -> Bool {
  tariff = Tariff.of(device) else return true
  any cost in for_fleet(tariff, members, tallied(members)) {
    cost.timeout == timeout and cost.mean is none
  }
}

spec fn length_of(member: Member) -> Int { member.recording.tally.gaps.sum() }

// A time that each recording's length goes into evenly.
spec fn common_length(members: [Member]) -> Int {
  claim result > 0
  claim every member in members { result % length_of(member) == 0 }

  last = members.last() else return 1
  common_length(members[..members.size - 1]) * length_of(last)
}

// What a recording's devices would have spent in this time, gap by gap.
spec fn spent_in(micros: Int, device: Device, member: Member, timeout: Time) -> Int {
  micros / length_of(member) * member.devices * spent(device, member.recording.tally.gaps, timeout)
}

// The fleet's recorded cost per second, times a factor that's the same for every timeout.
pub spec fn fleet_spent(device: Device, members: [Member], timeout: Time) -> Int {
  members.sum(member => spent_in(common_length(members), device, member, timeout))
}

// Nothing calls this. It's the proof of README.md's promise that the order of a fleet's recordings
// doesn't change the recorded costs that are compared.
pub proof fn fleet_spent_ignores_order(
  device: Device,
  members: [Member],
  reordered: [Member],
  timeout: Time,
) {
  require is_permutation(members, reordered)
  claim fleet_spent(device, members, timeout) == fleet_spent(device, reordered, timeout)

  common_length_ignores_order(members, reordered)
  permutation_sum(
    members,
    reordered,
    member => spent_in(common_length(members), device, member, timeout),
  )
}

proof fn common_length_ignores_order(members: [Member], reordered: [Member]) {
  require is_permutation(members, reordered)
  claim common_length(members) == common_length(reordered)

  if members.last() is some(last) {
    at = reordered.find_where(member => identical(member, last)) else 0
    prove identical(reordered[at], last)
    length_is_a_factor(reordered, at)
    common_length_ignores_order(members[..members.size - 1], reordered.without(at))
  }
}

proof fn length_is_a_factor(members: [Member], at: Int) {
  require 0 <= at < members.size
  claim common_length(members) == common_length(members.without(at)) * length_of(members[at])

  if at < members.size - 1 {
    length_is_a_factor(members[..members.size - 1], at)
    prove identical(
      members.without(at)[..members.size - 2],
      members[..members.size - 1].without(at),
    )
  }
}
