// Looks for a rival that would have cost less than the choice on the recorded gaps. The fitted
// model smooths away a timer that causes a small share of the gaps, so its cheapest timeout may not
// have been the cheapest on those gaps.
import ./choice { Range, Refusal }
import ./energy { Device, Time }
import ./fleet { Member }
import ./recorded_cost { RecordedCost, fleet_overflows, fleet_spent, overflows, tallied }
import ./tally { Tally }
import ./tariff { Tariff, spent }

// A saving of this much or less isn't worth a warning.
const tolerated_percent = 2

fn cost_for(costs: [RecordedCost], timeout: Time) -> read RecordedCost {
  costs.first_where(cost => cost.timeout == timeout) else panic("the timeout was tallied")
}

spec fn is_no_worse(cost: RecordedCost, other: RecordedCost) -> Bool {
  total = other.total.value()
  cost.total.value() < total or (cost.total.value() == total and other.timeout <= cost.timeout)
}

// The costs come shortest timeout first, so a tie goes to the longest.
fn best_rival(costs: [RecordedCost], range: Range) -> RecordedCost? {
  proved require every later in 0..costs.size {
    every earlier in 0..later { costs[earlier].timeout <= costs[later].timeout }
  }

  claim if succeeds and result is some(best) {
    range.allows(best.timeout) and any cost in costs {
      cost.timeout == best.timeout and best.total.value() == cost.total.value()
    }
  }

  claim if succeeds and result is some(best) {
    every cost in costs {
      if range.allows(cost.timeout) { is_no_worse(best, cost) }
    }
  }

  claim if fails {
    any cost in costs { range.allows(cost.timeout) and cost.mean is none }
  }

  var best: RecordedCost? = none
  for index, cost in costs {
    invariant every done in 0..index {
      if range.allows(costs[done].timeout) {
        best is some(leader) and is_no_worse(leader, costs[done])
      }
    }

    if not range.allows(cost.timeout) { continue }
    if cost.mean is none { fail Refusal.overflow }
    if best is some(leader) and leader.total.compare(cost.total) < 0 { continue }
    best = cost
  }

  best
}

// A rival that would have done better than the choice. The means are recorded costs, and `saving`
// is a fraction of the choice's.
pub data CheaperRival { timeout: Time, saving: F64, mean: F64, chosen_mean: F64, current_mean: F64 }

fn judge(costs: [RecordedCost], range: Range, chosen: Time, current: Time) -> CheaperRival? {
  proved require every later in 0..costs.size {
    every earlier in 0..later { costs[earlier].timeout <= costs[later].timeout }
  }

  chosen_cost = cost_for(costs, chosen)
  chosen_mean = chosen_cost.mean else fail Refusal.overflow
  current_mean = cost_for(costs, current).mean else fail Refusal.overflow
  rival = best_rival(costs, range) else panic("the choice is a rival itself")
  mean = rival.mean else panic("best_rival refuses one that overflows")

  saved = chosen_cost.total.sub(rival.total)
  if saved.mul_int(100).compare(chosen_cost.total.mul_int(tolerated_percent)) <= 0 { return none }
  saving = saved.divide_to_float(chosen_cost.total) else panic("it's a share of a positive cost")
  CheaperRival { timeout: rival.timeout, saving, mean, chosen_mean, current_mean }
}

// The rivals are the tallied timeouts that the device allows.
pub fn cheaper_for_one(
  device: Device,
  tally: Tally,
  range: Range,
  chosen: Time,
  current: Time,
) -> CheaperRival? {
  require tally.timeouts.has(chosen), tally.timeouts.has(current), range.allows(chosen)

  claim if fails {
    overflows(device, tally, current) or any timeout in tally.timeouts {
      range.allows(timeout) and overflows(device, tally, timeout)
    }
  }

  claim if succeeds {
    is_right_verdict(
      result,
      chosen,
      timeout => tally.timeouts.has(timeout) and range.allows(timeout),
      timeout => spent(device, tally.gaps, timeout),
    )
  }

  tariff = Tariff.of(device) else fail Refusal.overflow
  judge(recorded_cost.for_one(tariff, tally), range, chosen, current)
}

// The same check, made once for a whole fleet. Every recording was tallied for the same timeouts.
pub fn cheaper_for_fleet(
  device: Device,
  members: [Member],
  range: Range,
  chosen: Time,
  current: Time,
) -> CheaperRival? {
  require not members.is_empty(), range.allows(chosen)
  require members.all(member => member.recording.tally.timeouts == tallied(members))
  require tallied(members).has(chosen), tallied(members).has(current)

  claim if fails {
    any timeout in tallied(members) {
      (range.allows(timeout) or timeout == current) and fleet_overflows(device, members, timeout)
    }
  }

  claim if succeeds {
    is_right_verdict(
      result,
      chosen,
      timeout => tallied(members).has(timeout) and range.allows(timeout),
      timeout => fleet_spent(device, members, timeout),
    )
  }

  tariff = Tariff.of(device) else fail Refusal.overflow
  judge(recorded_cost.for_fleet(tariff, members, tallied(members)), range, chosen, current)
}

// The check names a rival exactly when one would have saved more than 2%. No other rival is then
// cheaper, or longer and just as cheap.
pub spec fn is_right_verdict(
  found: CheaperRival?,
  chosen: Time,
  is_rival: fn(Time) -> Bool,
  cost: fn(Time) -> Int,
) -> Bool {
  (found is not none) == (any timeout: Time {
    is_rival(timeout) and 100 * cost(timeout) < 98 * cost(chosen)
  })
    and if found is some(named) {
      least = cost(named.timeout)
      is_rival(named.timeout) and every timeout: Time {
        if is_rival(timeout) {
          least < cost(timeout) or (least == cost(timeout) and timeout <= named.timeout)
        }
      }
    }
}
