expect parse_line("1500") == :gap(1500)
expect parse_line(" +0\t") == :gap(0)
expect parse_line("9223372036854775807") == :gap(Int.max_value())
expect parse_line(each("", " \t")) == :blank
expect parse_line(each("-1", "-99999999999999999999")) == :skipped(:negative)
expect parse_line("9223372036854775808") == :skipped(:too_long)

expect parse_line(each("gap_us", "1.5", "1e3", "12ms", "1 2", "1,000", "-", "+"))
  == :skipped(:unreadable)

// A logger writes these for a gap that it couldn't measure, so they mustn't pass for blank lines.
expect parse_line(each("NaN", "nan", "inf", "null", "# lost", "\0")) == :skipped(:unreadable)

expect parse_line([0xff, '1']) == :skipped(:unreadable)

test "bad lines leave the good ones as they were" (numbers: List<Int>, junk: List<u8>) {
  var recording = Recording([]), expected = Histogram()
  for number in numbers {
    expect (recording.add_line("{number}") == :negative) == (number < 0)
    expect recording.add_line(concat([junk, "?"])) == :unreadable
    if number >= 0 { expected.add(number) }
  }

  expect recording.histogram.occupied() == expected.occupied()
  expect recording.skipped == numbers.size + numbers.count(number => number < 0)
}
