// Reading recordings, with their bad lines, and those that can't be used.
import server/scenarios { write_file }
import ../main { with_tool }
import ./recordings { with_recordings }
import ./tool { priced_part, refusal, sleepfit, three_candidates }

test "a file and standard input give the same report" with scenarios {
  with_tool(() => {
    from_file = sleepfit("gaps")
    expect from_file.exit_code == 0 and from_file.stderr == ""
    expect sleepfit("", input: "100\r\n\r\n2000") == from_file
    expect sleepfit("-", input: "2000\n100\n") == from_file
  })
}

test "bad lines are reported by number, and the rest are used" with scenarios {
  with_tool(() => {
    run = sleepfit("", input: "gap_us\n100\n\n-5\n2000\n")
    expect run.exit_code == 1
    expect run.stdout.starts_with("Read 2 gaps into 2 buckets, and skipped 2 lines.\n")
    expect run.stderr == """
      sleepfit: skipped line 1: expected a whole number of microseconds
      sleepfit: skipped line 4: the gap is negative

      """
  })
}

test "a sign, spaces and CRLF are read, and a repeated option takes its last value" with scenarios {
  input = "gap_us\r\n 52000\t\r\n\r\n+130000\r\n17000\r\n9223372036854775808\r\n1.5\r\n"
    + "210000\r\n299573\r\n189711\r\n138629\r\n104982\r\n79850\r\n59783\r\n43078\r\n28768\r\n16251\r\n5129"
  with_tool(() => {
    run = sleepfit("--current 1s --min-timeout 10ms --max-timeout 20ms --current 12ms", input)
    expect run.exit_code == 1
    expect run.stdout.starts_with("Read 14 gaps into 14 buckets, and skipped 3 lines.\n")
    expect run.stderr == """
      sleepfit: skipped line 1: expected a whole number of microseconds
      sleepfit: skipped line 6: the gap doesn't fit in 63 bits
      sleepfit: skipped line 7: expected a whole number of microseconds

      """
    expect priced_part(run) == """
        timeout  sleeps   idle  sleep  transition  latency  total
           10ms  90.27%  99.81  44.10       361.1    90.27  595.3  <- chosen
           12ms  88.44%  118.6  43.20       353.8    88.44  604.0  <- current
           15ms  85.77%  146.0  41.90       343.1    85.77  616.7
           20ms  81.49%  189.9  39.81       326.0    81.49  637.2

      Chosen:  10ms costs 595.3 uJ per gap, and sleeps in 90.27% of gaps.
      Current: 12ms costs 604.0 uJ per gap, and sleeps in 88.44% of gaps.
      Changing to 10ms saves 8.725 uJ per gap (1.44%).

      """
  })
}

table Sample   | line: Str             | complaint: Str? {
  short_gap    | "0"                   | none
  long_gap     | " 250000\r"           | none
  blank        | " \t"                 | none
  negative     | "-5"                  | "the gap is negative"
  too_long     | "9223372036854775808" | "the gap doesn't fit in 63 bits"
  not_a_number | "NaN"                 | "expected a whole number of microseconds"
}

test "bad lines anywhere are each reported, and don't change the advice" (samples: List<Sample>)
    with scenarios {
  var all_lines = "", good_lines = "", complaints = ""
  for index, sample in samples {
    all_lines += "{sample.line}\n"
    if sample.complaint is some(complaint) {
      complaints += "sleepfit: skipped line {index + 1}: {complaint}\n"
    } else {
      good_lines += "{sample.line}\n"
    }
  }

  with_tool(() => {
    run = sleepfit("", input: "{all_lines}700")
    expect run.stderr == complaints
    expect run.exit_code == if complaints.is_empty() { 0 } else { 1 }

    // Only the first line of the report mentions skipped lines.
    expect run.stdout.lines()[1..] == sleepfit("", input: "{good_lines}700").stdout.lines()[1..]
  })
}

test "a very long bad line doesn't hide the gaps after it" with scenarios {
  with_tool(() => {
    run = sleepfit("", input: "{"x".repeat(200_000)}\n100\n")
    expect run.stdout.starts_with("Read 1 gap into 1 bucket, and skipped 1 line.\n")
  })
}

test "there's no report without gaps" with scenarios {
  with_tool(() => {
    expect sleepfit("", input: "\n") == refusal("there are no gaps to fit")
    expect sleepfit("missing") == refusal("\"missing\": no such file or folder")
  })
}

test "each recording's lines count from 1, and any one of them sets the exit code" with scenarios {
  with_tool(() => {
    write_file("unit 7.txt", "100\n\n-5\n")
    complaint = "sleepfit: unit 7.txt: skipped line 3: the gap is negative\n"
    for arguments in ["'unit 7.txt' gaps", "gaps 'unit 7.txt'"] {
      run = sleepfit(arguments)
      expect run.exit_code == 1 and run.stderr == complaint
    }

    expect sleepfit("'unit 7.txt' 'unit 7.txt'").stderr == complaint + complaint
  })
}

test "a fleet has no report if any recording can't be used, and the message names it"
    with scenarios {
  (name, message) = each(
    ("missing", "\"missing\": no such file or folder"),
    ("-", "-: there are no gaps to fit"),
    ("stuck.txt", "stuck.txt: every gap is 0, so the recording covers no time"),
  )

  with_recordings(() => {
    expect sleepfit("slow.txt {name} {three_candidates}") == refusal(message)
    expect sleepfit("{name} slow.txt {three_candidates}") == refusal(message)
  })
}
