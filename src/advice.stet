// Fits the recordings, and chooses a timeout for the user's options. choice.stet has the rule for
// choosing. The claims here say what that comes to for the options as the user gave them.
import ./choice { Choice, Refusal }
import ./energy { Cost, Time }
import ./fitting
import ./fleet { FleetAdvice, Member, Model }
import ./mixture { Mixture }
import ./options { Options }
import ./options_spec {
  allows, device_of, is_candidate, is_free_to_stay, is_keepable, is_none_allowed, is_reachable,
}
import ./recording { Recording }

pub data Advice { mixture: Mixture, choice: Choice }

pub fn advise(options: Options, recording: Recording) -> Advice {
  claim fails Refusal.none_allowed == is_none_allowed(options)

  claim if fails Refusal.overflow {
    mixture = fitting.fit(recording.histogram.occupied())
    not cost_of(options, mixture, options.current).total.is_finite() or any timeout: Time {
      is_candidate(options, timeout)
        and allows(options, timeout)
        and not cost_of(options, mixture, timeout).total.is_finite()
    }
  }

  // The timeouts are priced for the user's device, under the mixture that fits their recording.
  claim if succeeds {
    identical(result.mixture, fitting.fit(recording.histogram.occupied()))
  }

  claim if succeeds {
    is_sound(result.choice, options, timeout => cost_of(options, result.mixture, timeout))
  }

  menu = options.menu()
  prove every timeout: Time {
    menu.candidates.has(timeout) == is_candidate(options, timeout)
  }

  mixture = fitting.fit(recording.histogram.occupied())
  Advice { mixture, choice: choice.choose(options.device(), mixture, menu) }
}

pub fn advise_fleet(options: Options, members: [Member]) -> FleetAdvice {
  claim fails Refusal.none_allowed == is_none_allowed(options)

  // Each recording is fitted as if it were the only one, and keeps its own devices.
  claim if succeeds {
    result.models.size == members.size and every index, member in members {
      result.models[index].devices == member.devices
        and identical(
          result.models[index].mixture,
          fitting.fit(member.recording.histogram.occupied()),
        )
    }
  }

  claim if succeeds {
    is_sound(result.choice, options, timeout => fleet_cost_of(options, result.models, timeout))
  }

  // A recording's own timeout is an allowed candidate, even if the fleet keeps its setting.
  claim if succeeds {
    every stake in result.stakes {
      is_candidate(options, stake.own.timeout) and allows(options, stake.own.timeout)
    }
  }

  // If the current setting is one too, a recording's own timeout is another only for a gain.
  claim if succeeds
      and is_candidate(options, options.current)
      and allows(options, options.current) {
    result.stakes.size == result.models.size and every index, model in result.models {
      own = result.stakes[index].own.timeout
      own == options.current
        or cost_of(options, model.mixture, own).total
          < cost_of(options, model.mixture, options.current).total
    }
  }

  menu = options.menu()
  prove every timeout: Time {
    menu.candidates.has(timeout) == is_candidate(options, timeout)
  }

  prove every timeout in menu.candidates { is_reachable(options, timeout) }
  fleet.advise(options.device(), members.map(member => member.model()), menu)
}

spec fn cost_of(options: Options, mixture: Mixture, timeout: Time) -> Cost {
  device_of(options).expected_cost(mixture, timeout)
}

spec fn fleet_cost_of(options: Options, models: [Model], timeout: Time) -> Cost {
  fleet.expected_cost(device_of(options), models, timeout)
}

// What the user is promised of a choice, for one recording or a fleet.
spec fn is_sound(found: Choice, options: Options, price: fn(Time) -> Cost) -> Bool {
  is_priced(found, options, price)
    and is_usable(found.best.timeout, options)
    and is_cheapest(found.best, options, price)
    and changes_only_for_gain(found, options)
    and is_curve(found, options, price)
}

spec fn is_priced(found: Choice, options: Options, price: fn(Time) -> Cost) -> Bool {
  identical(found.best, price(found.best.timeout))
    and identical(found.current, price(options.current))
}

// It's allowed, and is a candidate or else a setting that may be kept. The user is never told to
// change to a timeout that they can't send.
spec fn is_usable(chosen: Time, options: Options) -> Bool {
  allows(options, chosen)
    and (is_candidate(options, chosen) or is_keepable(options, chosen))
    and is_reachable(options, chosen)
}

// No allowed candidate is cheaper. A change is to the longest of those that tie.
spec fn is_cheapest(best: Cost, options: Options, price: fn(Time) -> Cost) -> Bool {
  every timeout: Time {
    if is_candidate(options, timeout) and allows(options, timeout) {
      total = price(timeout).total
      best.total < total
        or (best.total == total and (best.timeout == options.current or timeout <= best.timeout))
    }
  }
}

// The user is never told to change for no gain, unless their own list or range forces it.
spec fn changes_only_for_gain(found: Choice, options: Options) -> Bool {
  if is_free_to_stay(options) and found.best.timeout != options.current {
    found.best.total < found.current.total
  }
}

// The curve has the cost of the choice and of each allowed candidate, and of nothing else.
spec fn is_curve(found: Choice, options: Options, price: fn(Time) -> Cost) -> Bool {
  (every timeout: Time {
    (timeout == found.best.timeout or (is_candidate(options, timeout) and allows(options, timeout)))
      == any cost in found.curve { cost.timeout == timeout }
  }) and every cost in found.curve { identical(cost, price(cost.timeout)) }
}
