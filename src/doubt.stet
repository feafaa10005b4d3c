// Looks for signs that a recording isn't true to its device. The recording can't settle that, so
// they lead to warnings, and never change the choice.
import ./buckets { Gap }
import ./tally { Tally }

// The gap that's more than half of the recorded time, if there is one.
pub fn dominant_gap(tally: Tally) -> Gap? {
  if 2 * i128(tally.longest) > tally.micros() { tally.longest } else { none }
}
