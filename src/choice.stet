// Picks the cheapest timeout that the device allows.
import ./energy { Cost, Device, Time }
import ./mixture { Mixture }

// The timeouts that the device allows, including both ends.
pub data Range { shortest: Time, longest: Time } where shortest <= longest

pub fn Range.allows(self, timeout: Time) -> Bool { @shortest <= timeout <= @longest }

// Round numbers, about evenly spaced in ratio, in tenths of a power of ten.
const round_tenths = [10, 12, 15, 20, 25, 30, 40, 50, 60, 80]

// The candidates for a user who lists none. The current setting is one of them, so that the advice
// is never to make things worse.
pub fn default_candidates(range: Range, current: Time) -> List<Time> {
  claim result.has(range.shortest) and result.has(range.longest)
  claim if range.allows(current) { result.has(current) }

  var found = List<Time>()
  for exponent in 0..=18 {
    for tenths in round_tenths {
      micros = 10.pow(exponent).mul_div(tenths, 10, :down) else panic("8e18 fits in an Int")
      if micros <= range.longest.micros() { found.push(micros * 1us) }
    }
  }

  (found + [range.shortest, range.longest, current]).filter(timeout => range.allows(timeout))
}

// A device that's set in steps can only be given a multiple of this.
pub type TimeStep = Duration where it > 0s, "can't be 0"

pub spec fn is_allowed_multiple(range: Range, step: TimeStep, timeout: Time) -> Bool {
  range.shortest <= timeout <= range.longest and timeout.micros() % step.micros() == 0
}

spec fn distance(from: Time, to: Time) -> Int { (to.micros() - from.micros()).abs() }

// The nearest multiple of the step that the range allows, or the longer of two that are as near.
pub fn Range.nearest_multiple(self, step: TimeStep, timeout: Time) -> Time? {
  require @allows(timeout)

  claim if result is none {
    every other: Time { not is_allowed_multiple(self, step, other) }
  }

  claim if result is some(moved) { is_allowed_multiple(self, step, moved) }
  claim if result is some(moved) {
    every other: Time {
      if is_allowed_multiple(self, step, other) {
        distance(timeout, moved) < distance(timeout, other)
          or (distance(timeout, moved) == distance(timeout, other) and other <= moved)
      }
    }
  }

  // These are distances, since a sum that passed the longest Duration would be clamped.
  down = timeout % step
  up = step - down
  fits_down = down <= timeout - @shortest
  fits_up = up <= @longest - timeout
  if fits_up and (up <= down or not fits_down) { return timeout + up }
  if fits_down { timeout - down } else { none }
}

// Moves each allowed candidate to a multiple of the step, and leaves out the rest.
pub fn in_steps(range: Range, step: TimeStep, candidates: [Time]) -> List<Time> {
  claim every moved: Time {
    result.has(moved) == any timeout in candidates {
      range.allows(timeout) and range.nearest_multiple(step, timeout) == moved
    }
  }

  claim every moved in result { is_allowed_multiple(range, step, moved) }
  claim result.is_empty()
    == (not candidates.any(timeout => range.allows(timeout))
      or every other: Time { not is_allowed_multiple(range, step, other) })

  allowed = candidates.filter(timeout => range.allows(timeout))
  allowed.filter_map(timeout => range.nearest_multiple(step, timeout))
}

fn allowed_in_order(range: Range, candidates: [Time]) -> List<Time> {
  claim every timeout in result { candidates.has(timeout) and range.allows(timeout) }
  claim every timeout in candidates {
    if range.allows(timeout) { result.has(timeout) }
  }

  claim result.is_sorted()

  var timeouts = candidates.filter(timeout => range.allows(timeout)).sorted()
  timeouts.dedup()
  timeouts
}

// Of those that tie, the longest timeout delays the fewest requests.
fn last_cheapest(curve: [Cost]) -> Int? {
  claim (result is none) == curve.is_empty()
  claim if result is some(best) {
    0 <= best < curve.size and every cost in curve { not (cost.total < curve[best].total) }
  }

  claim if result is some(best) {
    every later in best + 1..curve.size { not (curve[later].total <= curve[best].total) }
  }

  if curve.is_empty() { return none }
  var best = 0
  for index, cost in curve {
    if cost.total <= curve[best].total { best = index }
  }

  best
}

pub table Refusal | message: LogLine {
  none_allowed    | "no candidate is within the allowed range"
  overflow        | "the powers or prices are so large that the costs overflow"
}

// `curve` has the cost of each allowed candidate, shortest first.
pub data Choice { curve: List<Cost>, best: Cost, current: Cost }

pub fn Choice.changes_for_no_gain(self) -> Bool {
  @best.timeout != @current.timeout and @best.total >= @current.total
}

pub fn choose(
  device: Device,
  mixture: Mixture,
  range: Range,
  candidates: [Time],
  current: Time,
) -> Choice {
  claim fails Refusal.none_allowed == not candidates.any(timeout => range.allows(timeout))
  claim if fails Refusal.overflow {
    not device.expected_cost(mixture, current).total.is_finite() or any timeout in candidates {
      range.allows(timeout) and not device.expected_cost(mixture, timeout).total.is_finite()
    }
  }

  // The choice is a candidate that the device allows, and its cost is the model's.
  claim if succeeds {
    candidates.has(result.best.timeout)
      and range.shortest <= result.best.timeout <= range.longest
      and identical(result.best, device.expected_cost(mixture, result.best.timeout))
  }

  // No other candidate that it allows is cheaper.
  claim if succeeds {
    every timeout in candidates {
      if range.shortest <= timeout <= range.longest {
        result.best.total <= device.expected_cost(mixture, timeout).total
      }
    }
  }

  // A tie goes to the current setting if that's an allowed candidate, and otherwise to the longest.
  claim if succeeds
      and result.best.timeout != current
      and candidates.has(current)
      and range.allows(current) {
    result.best.total < result.current.total
  }

  claim if succeeds and result.best.timeout != current {
    every timeout in candidates {
      if result.best.timeout < timeout <= range.longest {
        result.best.total < device.expected_cost(mixture, timeout).total
      }
    }
  }

  // The curve has the model's cost for each allowed candidate, and nothing else.
  claim if succeeds {
    every cost in result.curve {
      candidates.has(cost.timeout)
        and range.allows(cost.timeout)
        and identical(cost, device.expected_cost(mixture, cost.timeout))
    }
  }

  claim if succeeds {
    every timeout in candidates {
      if range.allows(timeout) {
        any cost in result.curve { cost.timeout == timeout }
      }
    }
  }

  claim if succeeds {
    identical(result.current, device.expected_cost(mixture, current))
  }

  choose_by(range, candidates, current, timeout => device.expected_cost(mixture, timeout))
}

// The rule for choosing, however a timeout is priced.
pub fn choose_by(
  range: Range,
  candidates: [Time],
  current: Time,
  price: fn(Time) -> Cost,
) -> Choice {
  timeouts = allowed_in_order(range, candidates)
  curve = timeouts.map(price)
  current_cost = price(current)
  cheapest = curve[last_cheapest(curve) else fail Refusal.none_allowed]
  if not (curve.all(cost => cost.total.is_finite()) and current_cost.total.is_finite()) {
    fail Refusal.overflow
  }

  // A change takes a firmware update, so the current setting wins a tie.
  keeps_current = timeouts.has(current) and current_cost.total <= cheapest.total
  Choice { curve, best: if keeps_current { current_cost } else { cheapest }, current: current_cost }
}
