// Checks the choice against its rivals, for the user's options. rivals.stet does the judging.
// The claims here say what that comes to for the options as the user gave them.
import ./energy { Time }
import ./fleet { Member }
import ./options { Options }
import ./options_spec { allows, device_of, is_reachable, is_rival, is_tallied_for }
import ./recorded_cost { fleet_overflows, fleet_spent, overflows }
import ./recording { Recording }
import ./rivals { CheaperRival, is_right_verdict }
import ./tariff { spent }

pub fn check_rivals(options: Options, recording: Recording, chosen: Time) -> CheaperRival? {
  proved require is_tallied_for(options, recording)

  spec device = device_of(options)
  claim if fails {
    any_compared(options, timeout => overflows(device, recording.tally, timeout))
  }

  claim if succeeds {
    is_sound(result, options, chosen, timeout => spent(device, recording.histogram.gaps, timeout))
  }

  rivals.cheaper_for_one(
    options.device(),
    recording.tally,
    options.range(),
    chosen,
    options.current,
  )
}

pub fn check_fleet_rivals(options: Options, members: [Member], chosen: Time) -> CheaperRival? {
  proved require not members.is_empty() and is_tallied_for(options, members[0].recording)

  spec device = device_of(options)
  claim if fails {
    any_compared(options, timeout => fleet_overflows(device, members, timeout))
  }

  claim if succeeds {
    is_sound(result, options, chosen, timeout => fleet_spent(device, members, timeout))
  }

  rivals.cheaper_for_fleet(options.device(), members, options.range(), chosen, options.current)
}

// Whether this is true of a rival or of the current setting.
spec fn any_compared(options: Options, holds: fn(Time) -> Bool) -> Bool {
  any timeout: Time {
    (is_rival(options, timeout) or timeout == options.current) and holds(timeout)
  }
}

// The verdict is right for the user's rivals, and never points to a timeout that their device can't
// use.
spec fn is_sound(
  found: CheaperRival?,
  options: Options,
  chosen: Time,
  cost: fn(Time) -> Int,
) -> Bool {
  is_right_verdict(found, chosen, timeout => is_rival(options, timeout), cost)
    and if found is some(named) {
      allows(options, named.timeout) and is_reachable(options, named.timeout)
    }
}
