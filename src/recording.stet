// Reads a recording, which has one idle gap on each line.
import ./buckets { Gap, Histogram }

pub table Problem | message: LogLine {
  negative        | "the gap is negative"
  too_long        | "the gap doesn't fit in 63 bits"
  unreadable      | "expected a whole number of microseconds"
}

pub type Line = gap(Gap) | blank | skipped(Problem)

fn is_digits(text: [u8]) -> Bool { not text.is_empty() and text.all(byte => byte.is_digit()) }

fn parse_line(line: [u8]) -> Line {
  // A line is a gap exactly when it's an integer that's neither negative nor too long.
  claim (result is :gap(_)) == (line.trim().to_int() is some(number) and number >= 0)
  claim if result is :gap(gap) { line.trim().to_int() == gap }

  text = line.trim()
  match text.to_int() {
    some(number) if number >= 0 => :gap(number)
    _ if text.is_empty() => :blank
    _ if text.strip_prefix("-") is some(rest) and is_digits(rest) => :skipped(:negative)
    _ if is_digits(text.strip_prefix("+") else text) => :skipped(:too_long)
    else => :skipped(:unreadable)
  }
}

pub type Recording {
  pub readonly histogram: Histogram,
  pub readonly lines: Int = 0,
  pub readonly skipped: Int = 0,
  blank: Int = 0,
}
  // Every line is accounted for.
  claim @lines == @histogram.total + @skipped + @blank

pub fn Recording.new() -> Recording { Recording { histogram: Histogram() } }

// Returns the reason if the line was skipped, for the caller to report.
pub fn Recording.add_line(edit self, line: [u8]) -> Problem? {
  claim @lines == old @lines + 1
  claim @histogram.total == old @histogram.total + if parse_line(line) is :gap(_) { 1 } else { 0 }
  claim (result is not none) == (parse_line(line) is :skipped(_))
  claim if result is not none {
    @skipped == old @skipped + 1 and @histogram == old @histogram
  }

  @lines += 1
  match parse_line(line) {
    :gap(gap) => @histogram.add(gap)
    :blank => @blank += 1
    :skipped(problem) => {
      @skipped += 1
      return problem
    }
  }

  none
}
