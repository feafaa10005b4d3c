// Checks the choice against the recording itself. The fitted model smooths away a timer that causes
// a small share of the gaps, so its cheapest timeout may not have been the cheapest on those gaps.
import big { Integer }
import ./choice { Range, Refusal }
import ./energy { Device, Time }
import ./tally { Tally, Usage }
import ./tariff { Tariff }

// A saving of this much or less isn't worth a warning.
const tolerated_percent = 2

// What a timeout would have cost on the recorded gaps. `total` is exact, so comparisons go by that,
// and `per_gap` is its mean in microjoules.
pub data RecordedCost { timeout: Time, total: Integer, per_gap: F64 }

fn priced(tariff: Tariff, usage: Usage) -> RecordedCost {
  per_gap = tariff.per_gap(usage) else fail Refusal.overflow
  RecordedCost { timeout: usage.timeout, total: tariff.total(usage), per_gap }
}

fn usage_of(usages: [Usage], timeout: Time) -> Usage {
  usages.first_where(usage => usage.timeout == timeout) else panic("the timeout was tallied")
}

// The usages come shortest first, so a tie goes to the longest timeout.
fn best_rival(tariff: Tariff, usages: [Usage], range: Range) -> RecordedCost? {
  var best: RecordedCost? = none
  for usage in usages {
    if not range.allows(usage.timeout) { continue }
    rival = priced(tariff, usage)
    if best is some(leader) and leader.total.compare(rival.total) < 0 { continue }
    best = rival
  }

  best
}

// A rival that would have done better than the choice. `saving` is a fraction of the choice's cost.
pub data Objection { rival: RecordedCost, saving: F64, chosen: RecordedCost, current: RecordedCost }

// The rivals are the tallied timeouts that the device allows.
pub fn objection(
  device: Device,
  tally: Tally,
  range: Range,
  chosen: Time,
  current: Time,
) -> Objection? {
  require tally.timeouts.has(chosen), tally.timeouts.has(current), range.allows(chosen)

  tariff = Tariff.of(device) else fail Refusal.overflow
  usages = tally.usages()
  chosen_cost = priced(tariff, usage_of(usages, chosen))
  current_cost = priced(tariff, usage_of(usages, current))
  rival = best_rival(tariff, usages, range) else panic("the choice is a rival itself")

  saved = chosen_cost.total.sub(rival.total)
  if saved.mul_int(100).compare(chosen_cost.total.mul_int(tolerated_percent)) <= 0 { return none }
  saving = saved.divide_to_float(chosen_cost.total) else panic("it's a share of a positive cost")
  Objection { rival, saving, chosen: chosen_cost, current: current_cost }
}
