// Looks for signs that a recording isn't true to its device. The recording can't settle that, so
// they lead to warnings, and never change the choice.
import ./buckets { Gap }
import ./energy { Time }
import ./tally { Tally }

// The gap that's more than half of the recorded time, if there is one.
pub fn dominant_gap(tally: Tally) -> Gap? {
  if 2 * i128(tally.longest) > tally.micros() { tally.longest } else { none }
}

// Waiting longer than every gap looks free, whether the device never pauses or the recording missed
// its pauses.
pub fn may_have_missed_pauses(tally: Tally, chosen: Time, current: Time) -> Bool {
  chosen > current and chosen.micros() > tally.longest
}
