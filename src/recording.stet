// Reads a recording, which has one idle gap on each line.
import ./buckets { Gap, Histogram }
import ./energy { Time }
import ./tally { Tally }

pub table Problem | message: LogLine {
  negative        | "the gap is negative"
  too_long        | "the gap doesn't fit in 63 bits"
  unreadable      | "expected a whole number of microseconds"
}

pub type Line = gap(Gap) | blank | skipped(Problem)

fn is_digits(text: [u8]) -> Bool { not text.is_empty() and text.all(byte => byte.is_digit()) }

// A line is a gap exactly when it's an integer that's neither negative nor too long.
pub spec fn gap_on(line: [u8]) -> Gap? {
  if line.trim().to_int() is some(number) and number >= 0 { number } else { none }
}

// A line that's neither a gap nor blank, which the user has to be told about.
pub spec fn is_bad(line: [u8]) -> Bool { gap_on(line) is none and not line.trim().is_empty() }

fn parse_line(line: [u8]) -> Line {
  claim (result is :gap(_)) == (gap_on(line) is not none)
  claim if result is :gap(gap) { gap_on(line) == gap }
  claim (result is :skipped(_)) == is_bad(line)

  text = line.trim()
  match text.to_int() {
    some(number) if number >= 0 => :gap(number)
    _ if text.is_empty() => :blank
    _ if text.strip_prefix("-") is some(rest) and is_digits(rest) => :skipped(:negative)
    _ if is_digits(text.strip_prefix("+") else text) => :skipped(:too_long)
    else => :skipped(:unreadable)
  }
}

pub type Recording {
  pub readonly histogram: Histogram,
  pub readonly tally: Tally,
  pub readonly lines: Int = 0,
  pub readonly skipped: Int = 0,
  blank: Int = 0,
}
  // Every line is accounted for.
  claim @lines == @histogram.total + @skipped + @blank and @skipped >= 0

  // The buckets and the tally are given the same gaps.
  claim @tally.gaps == @histogram.gaps

// The gaps aren't kept, so the timeouts to try on them have to be known first.
pub fn Recording.new(timeouts: [Time]) -> Recording {
  claim every timeout: Time { result.tally.timeouts.has(timeout) == timeouts.has(timeout) }

  Recording { histogram: Histogram(), tally: Tally(timeouts) }
}

// Returns the reason if the line was skipped, for the caller to report.
pub fn Recording.add_line(edit self, line: [u8]) -> Problem? {
  claim @lines == old @lines + 1
  claim @tally.timeouts == old @tally.timeouts

  // The gap that's added is the one on the line, and any other line leaves the buckets alone.
  claim if gap_on(line) is some(gap) {
    @histogram.gaps == old @histogram.gaps + [gap]
  } else {
    @histogram == old @histogram
  }

  claim (result is not none) == is_bad(line)
  claim @skipped == old @skipped + if is_bad(line) { 1 } else { 0 }

  @lines += 1
  match parse_line(line) {
    :gap(gap) => {
      @histogram.add(gap)
      @tally.add(gap)
    }
    :blank => @blank += 1
    :skipped(problem) => {
      @skipped += 1
      return problem
    }
  }

  none
}
