// Picks the cheapest timeout that the device allows.
import ./energy { Cost, Device, Time }
import ./mixture { Mixture }

// The timeouts that the device allows, including both ends.
pub data Range { shortest: Time, longest: Time } where shortest <= longest

pub fn Range.allows(self, timeout: Time) -> Bool { @shortest <= timeout <= @longest }

// Round numbers, about evenly spaced in ratio, in tenths of a power of ten.
const round_tenths = [10, 12, 15, 20, 25, 30, 40, 50, 60, 80]

// The candidates for a user who lists none. The current setting is one of them, so that the advice
// is never to make things worse.
pub fn default_candidates(range: Range, current: Time) -> List<Time> {
  claim result.has(range.shortest) and result.has(range.longest)
  claim if range.allows(current) { result.has(current) }

  var found = List<Time>()
  for exponent in 0..=18 {
    for tenths in round_tenths {
      micros = 10.pow(exponent).mul_div(tenths, 10, :down) else panic("8e18 fits in an Int")
      if micros <= range.longest.micros() { found.push(micros * 1us) }
    }
  }

  (found + [range.shortest, range.longest, current]).filter(timeout => range.allows(timeout))
}

// A device that's set in steps can only be given a multiple of this.
pub type TimeStep = Duration where it > 0s, "can't be 0"

pub spec fn is_allowed_multiple(range: Range, step: TimeStep, timeout: Time) -> Bool {
  range.shortest <= timeout <= range.longest and timeout.micros() % step.micros() == 0
}

spec fn distance(from: Time, to: Time) -> Int { (to.micros() - from.micros()).abs() }

// The nearest multiple of the step that the range allows, or the longer of two that are as near.
pub fn Range.nearest_multiple(self, step: TimeStep, timeout: Time) -> Time? {
  require @allows(timeout)

  claim if result is none {
    every other: Time { not is_allowed_multiple(self, step, other) }
  }

  claim if result is some(moved) { is_allowed_multiple(self, step, moved) }
  claim if result is some(moved) {
    every other: Time {
      if is_allowed_multiple(self, step, other) {
        distance(timeout, moved) < distance(timeout, other)
          or (distance(timeout, moved) == distance(timeout, other) and other <= moved)
      }
    }
  }

  // These are distances, since a sum that passed the longest Duration would be clamped.
  down = timeout % step
  up = step - down
  fits_down = down <= timeout - @shortest
  fits_up = up <= @longest - timeout
  if fits_up and (up <= down or not fits_down) { return timeout + up }
  if fits_down { timeout - down } else { none }
}

// Moves each allowed candidate to a multiple of the step, and leaves out the rest.
pub fn in_steps(range: Range, step: TimeStep, candidates: [Time]) -> List<Time> {
  claim every moved: Time {
    result.has(moved) == any timeout in candidates {
      range.allows(timeout) and range.nearest_multiple(step, timeout) == moved
    }
  }

  claim every moved in result { is_allowed_multiple(range, step, moved) }
  claim result.is_empty()
    == (not candidates.any(timeout => range.allows(timeout))
      or every other: Time { not is_allowed_multiple(range, step, other) })

  allowed = candidates.filter(timeout => range.allows(timeout))
  allowed.filter_map(timeout => range.nearest_multiple(step, timeout))
}

fn allowed_in_order(range: Range, candidates: [Time]) -> List<Time> {
  claim every timeout in result { candidates.has(timeout) and range.allows(timeout) }
  claim every timeout in candidates {
    if range.allows(timeout) { result.has(timeout) }
  }

  claim result.is_sorted()

  var timeouts = candidates.filter(timeout => range.allows(timeout)).sorted()
  timeouts.dedup()
  timeouts
}

// Of those that tie, the longest timeout delays the fewest requests.
fn last_cheapest(curve: [Cost]) -> Int? {
  claim (result is none) == curve.is_empty()
  claim if result is some(best) {
    0 <= best < curve.size and every cost in curve { not (cost.total < curve[best].total) }
  }

  claim if result is some(best) {
    every later in best + 1..curve.size { not (curve[later].total <= curve[best].total) }
  }

  if curve.is_empty() { return none }
  var best = 0
  for index, cost in curve {
    if cost.total <= curve[best].total { best = index }
  }

  best
}

pub table Refusal | message: LogLine {
  none_allowed    | "no candidate is within the allowed range"
  overflow        | "the powers or prices are so large that the costs overflow"
}

// What a timeout is chosen from. With `may_add_current`, the current setting can be kept even if it
// isn't a candidate, as when a step has moved it.
pub data Menu { range: Range, candidates: List<Time>, current: Time, may_add_current: Bool = false }

// `curve` has the cost of the choice and of each allowed candidate, shortest first.
pub data Choice { curve: List<Cost>, best: Cost, current: Cost }

// The whole rule for choosing, however a timeout is priced. A change takes a firmware update, so
// the current setting is kept unless an allowed candidate costs less. That needs it to be allowed,
// and to be a candidate or one that may be added. Otherwise the cheapest allowed candidate wins, or
// the longest of those that tie.
pub fn choose_by(menu: Menu, price: fn(Time) -> Cost) -> Choice {
  timeouts = allowed_in_order(menu.range, menu.candidates)
  var curve = timeouts.map(price)
  current = price(menu.current)
  cheapest = curve[last_cheapest(curve) else fail Refusal.none_allowed]
  if not (curve.all(cost => cost.total.is_finite()) and current.total.is_finite()) {
    fail Refusal.overflow
  }

  is_candidate = timeouts.has(menu.current)
  may_keep = is_candidate or (menu.may_add_current and menu.range.allows(menu.current))
  if not may_keep or cheapest.total < current.total {
    return Choice { curve, best: cheapest, current }
  }

  // A setting that's kept has a row, even if it wasn't a candidate.
  if not is_candidate {
    curve.insert(timeouts.count(timeout => timeout < menu.current), current)
  }

  Choice { curve, best: current, current }
}

// Chooses for one recording, by the cost for a gap.
pub fn choose(device: Device, mixture: Mixture, menu: Menu) -> Choice {
  claim fails Refusal.none_allowed == has_none_allowed(menu)
  claim if fails Refusal.overflow {
    not device.expected_cost(mixture, menu.current).total.is_finite()
      or any timeout in menu.candidates {
        menu.range.allows(timeout) and not device.expected_cost(mixture, timeout).total.is_finite()
      }
  }

  claim if succeeds {
    follows_rule(result, menu, timeout => device.expected_cost(mixture, timeout))
  }

  choose_by(menu, timeout => device.expected_cost(mixture, timeout))
}

// The claims on a choice, for one recording or a fleet.
pub spec fn follows_rule(found: Choice, menu: Menu, price: fn(Time) -> Cost) -> Bool {
  is_on_menu(found.best.timeout, menu)
    and is_priced(found, menu, price)
    and is_cheapest(found.best, menu, price)
    and changes_only_for_gain(found, menu)
    and is_curve(found, menu, price)
}

pub spec fn has_none_allowed(menu: Menu) -> Bool {
  not menu.candidates.any(timeout => is_allowed(timeout, menu))
}

spec fn is_allowed(timeout: Time, menu: Menu) -> Bool {
  menu.range.shortest <= timeout <= menu.range.longest
}

// It's allowed, and is a candidate or else a current setting that may be added.
pub spec fn is_on_menu(timeout: Time, menu: Menu) -> Bool {
  is_allowed(timeout, menu)
    and (menu.candidates.has(timeout) or (menu.may_add_current and timeout == menu.current))
}

spec fn is_priced(found: Choice, menu: Menu, price: fn(Time) -> Cost) -> Bool {
  identical(found.best, price(found.best.timeout)) and identical(found.current, price(menu.current))
}

// No allowed candidate is cheaper. A change is to the longest of those that tie.
spec fn is_cheapest(best: Cost, menu: Menu, price: fn(Time) -> Cost) -> Bool {
  every timeout in menu.candidates {
    if is_allowed(timeout, menu) {
      total = price(timeout).total
      best.total < total
        or (best.total == total and (best.timeout == menu.current or timeout <= best.timeout))
    }
  }
}

spec fn changes_only_for_gain(found: Choice, menu: Menu) -> Bool {
  if is_on_menu(menu.current, menu) and found.best.timeout != menu.current {
    found.best.total < found.current.total
  }
}

// The curve has the cost of the choice and of each allowed candidate, and nothing else.
spec fn is_curve(found: Choice, menu: Menu, price: fn(Time) -> Cost) -> Bool {
  (any cost in found.curve { cost.timeout == found.best.timeout })
    and (every timeout in menu.candidates {
      if is_allowed(timeout, menu) {
        any cost in found.curve { cost.timeout == timeout }
      }
    })
    and every cost in found.curve {
      (menu.candidates.has(cost.timeout) or cost.timeout == found.best.timeout)
        and is_allowed(cost.timeout, menu)
        and identical(cost, price(cost.timeout))
    }
}
