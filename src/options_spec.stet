// What the options mean, for claims. These read the options for themselves, so that a claim notices
// one that the code passes on wrongly. Don't merge them with the methods of Options.
import ./choice { Range }
import ./energy { Device, Time }
import ./options { Options }
import ./recording { Recording }

pub spec fn device_of(options: Options) -> Device {
  Device {
    idle_power: options.idle_power,
    sleep_power: options.sleep_power,
    transition_energy: options.transition_energy,
    wake_latency: options.wake_latency,
    latency_price: options.latency_price,
  }
}

pub spec fn allows(options: Options, timeout: Time) -> Bool {
  options.min_timeout <= timeout <= options.max_timeout
}

pub spec fn is_candidate(options: Options, timeout: Time) -> Bool {
  range = Range { shortest: options.min_timeout, longest: options.max_timeout }
  given = if options.candidates.is_empty() {
    choice.default_candidates(range, options.current)
  } else {
    options.candidates
  }

  step = options.step else return given.has(timeout)
  choice.in_steps(range, step, given).has(timeout)
}

pub spec fn is_none_allowed(options: Options) -> Bool {
  (not options.candidates.is_empty()
      and not options.candidates.any(timeout => allows(options, timeout)))
    or (options.step is some(step) and every timeout: Time {
      not choice.is_allowed_multiple(options.range(), step, timeout)
    })
}

// Only this can be chosen without being a candidate.
pub spec fn is_keepable(options: Options, timeout: Time) -> Bool {
  options.step is not none and options.candidates.is_empty() and timeout == options.current
}

// The current setting is allowed, and the user hasn't listed candidates that leave it out.
pub spec fn is_free_to_stay(options: Options) -> Bool {
  allows(options, options.current)
    and (options.candidates.is_empty() or is_candidate(options, options.current))
}

// The user can send it, or has it already.
pub spec fn is_reachable(options: Options, timeout: Time) -> Bool {
  step = options.step else return true
  timeout.micros() % step.micros() == 0 or timeout == options.current
}

pub spec fn is_rival(options: Options, timeout: Time) -> Bool {
  (is_candidate(options, timeout) or timeout == options.current) and allows(options, timeout)
}

// The recording was tallied for the candidates and the current setting, and for nothing else.
pub spec fn is_tallied_for(options: Options, recording: Recording) -> Bool {
  every timeout: Time {
    recording.tally.timeouts.has(timeout)
      == (is_candidate(options, timeout) or timeout == options.current)
  }
}
