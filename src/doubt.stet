// Looks for signs that a recording isn't true to its device. The recording can't settle that, so
// they lead to warnings, and never change the choice.
import ./buckets { Gap }
import ./energy { Time }
import ./tally { Tally }

// The gap that's more than half of the recorded time, if there is one.
pub fn dominant_gap(tally: Tally) -> Gap? {
  claim (result is not none) == any gap in tally.gaps { 2 * gap > tally.gaps.sum() }

  // The user can find it in the recording, where no gap is longer.
  claim if result is some(found) {
    tally.gaps.has(found) and every gap in tally.gaps { gap <= found }
  }

  if 2 * i128(tally.longest) > tally.micros() { tally.longest } else { none }
}

// Waiting longer than every gap looks free, whether the device never pauses or the recording missed
// its pauses.
pub fn may_have_missed_pauses(tally: Tally, chosen: Time, current: Time) -> Bool {
  claim result == (chosen > current and every gap in tally.gaps { gap < chosen.micros() })

  chosen > current and chosen.micros() > tally.longest
}
