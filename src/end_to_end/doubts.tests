// The warnings about one gap and about missed pauses.
import server/scenarios { CommandResult, write_file }
import ../buckets { Gap }
import ../choice { Range }
import ../main { with_tool }
import ../units
import ./drawn { DrawnRecording, Offset, Ticks }
import ./recordings { as_lines, bursts }
import ./tool {
  chosen_among, ending, final_warnings, fleet_part, one_gap_warning, sleepfit, timeout_arguments,
}

// The last line is -1, logged as an unsigned 32-bit number.
test "a stray gap that decides a fleet's timeout gets a warning" with scenarios {
  with_tool(() => {
    write_file("medium.txt", bursts(1000, 15_000.0) + bursts(30, 300_000.0) + "4294967295\n")
    write_file("quiet.txt", bursts(300, 2e6))
    run = sleepfit("medium.txt quiet.txt --max-timeout 200ms --current 50ms")
    expect run.exit_code == 0 and run.stderr == ""
    expect ending(run) == [
      "Changing to 1.5ms saves 82.87 uJ per second (10.79%).",
      "Warning: medium.txt: one gap, 4294967295, is 99.45% of the recorded time. Check that it's real.",
    ]
  })
}

test "a stray gap that hides a timer gets a warning, and is still used" with scenarios {
  gaps = bursts(928, 500.0) + "50000\n".repeat(70) + "400000\n1600000\n3600000000\n"
  with_tool(() => {
    run = sleepfit("--min-timeout 20ms --max-timeout 100ms --current 100ms", input: gaps)
    expect run == CommandResult {
      stdout: """
        Read 1,001 gaps into 117 buckets.

        Fitted components
            weight  mean gap  rate (1/s)
            0.9219   492.0us        2032
           0.07610   52.14ms       19.18
          0.002000     1778s   0.0005625
        The fit's largest error in the chance of sleeping is 4.14%.

        Expected cost per gap, in uJ
          timeout  sleeps   idle  sleep  transition  latency  total
             20ms   5.39%  18.45   1779       21.54    5.385   1824  <- chosen
             25ms   4.91%  21.16   1779       19.64    4.911   1824
             30ms   4.48%  23.62   1779       17.92    4.480   1825
             40ms   3.73%  27.92   1778       14.93    3.733   1825
             50ms   3.12%  31.50   1778       12.47    3.116   1825
             60ms   2.61%  34.50   1778       10.43    2.607   1826
             80ms   1.84%  39.12   1778       7.362    1.840   1826
            100ms   1.32%  42.40   1778       5.271    1.318   1827  <- current

        Chosen:  20ms costs 1824 uJ per gap, and sleeps in 5.39% of gaps.
        Current: 100ms costs 1827 uJ per gap, and sleeps in 1.32% of gaps.
        Changing to 20ms saves 2.468 uJ per gap (0.14%).
        Warning: one gap, 3600000000, is 99.83% of the recorded time. Check that it's real.

        """,
    }
  })
}

test "the longest gaps there are get a warning only above half, and aren't rounded to all"
    with scenarios {
  longest = Gap(Int.max_value())
  with_tool(() => {
    for (rest, share) in [(1, ">99.99%"), (longest - 1, "50.00%")] {
      expect final_warnings(sleepfit("", input: "{longest}\n{rest}\n"))
        == [one_gap_warning(longest, share)]
    }

    for rest in ["{longest}", "{longest - 1}\n1"] {
      expect final_warnings(sleepfit("", input: "{longest}\n{rest}\n")).is_empty()
    }
  })
}

test "gaps that cover no time have no gap to doubt" with scenarios {
  with_tool(() => {
    expect final_warnings(sleepfit("--current 2s", input: "0\n0\n")).is_empty()
  })
}

const up_to_ten_seconds = "--min-timeout 10ms --max-timeout 10s --current 50ms"

test "a capture that stopped before its first pause gets a warning" with scenarios {
  with_tool(() => {
    run = sleepfit(up_to_ten_seconds, input: bursts(10, 15_000.0))
    expect run.exit_code == 0 and run.stderr == ""
    expect ending(run) == [
      "Changing to 10s saves 11.07 uJ per gap (6.82%).",
      "Warning: no gap is as long as 10s. Check that the recording missed no pauses.",
    ]
  })
}

// These are as a logger prints them with %g.
const pauses_with_exponents = """
  1.3283e+07 9.9872e+06 8.45472e+06 7.4453e+06 6.69136e+06 6.08935e+06
  5.58818e+06 5.15888e+06 4.78339e+06 4.44972e+06 4.14947e+06 3.87655e+06
  3.62641e+06 3.39552e+06 3.18115e+06 2.98107e+06 2.79351e+06 2.61699e+06
  2.45028e+06 2.29235e+06 2.14232e+06 1.99943e+06 1.86305e+06 1.73259e+06
  1.60757e+06 1.48756e+06 1.37216e+06 1.26103e+06 1.15388e+06 1.05042e+06
  """

test "a recording whose pauses were all skipped gets a warning" with scenarios {
  pauses = as_lines(pauses_with_exponents.words().list())
  with_tool(() => {
    run = sleepfit(up_to_ten_seconds, input: bursts(1000, 15_000.0) + pauses)
    expect run.exit_code == 1 and run.stderr.starts_with("sleepfit: skipped line 1001: ")
    expect run.stdout.starts_with("Read 1,000 gaps into 116 buckets, and skipped 30 lines.\n")
    expect ending(run) == [
      "Changing to 10s saves 12.47 uJ per gap (7.34%).",
      "Warning: no gap is as long as 10s. Check that the recording missed no pauses.",
    ]
  })
}

test "only a timeout above both the current one and every gap suggests missed pauses"
    with scenarios {
  (gap, current) = (each(59_999, 60_000, 60_001), each(59_999us, 60ms, 60_001us))
  with_tool(() => {
    run = sleepfit("--candidate 60ms --current {current}", input: "{gap}\n{gap}\n")
    expect run.exit_code == 0
    expect run.stdout.contains("no gap is as long as 60ms") == (gap == 59_999 and current < 60ms)
  })
}

// 59,999 and 60,000 share a bucket.
test "a fleet's recordings are doubted in order, by each gap's own length" with scenarios {
  timeouts = "--min-timeout 10ms --max-timeout 100ms --current 20ms --candidate 60ms"
  with_tool(() => {
    write_file("over.txt", "30000\n59999\n20000\n9998\n")
    write_file("half.txt", "30000\n60000\n20000\n10000\n")
    write_file("long.txt", "100\n2000000\n700000\n")
    run = sleepfit("over.txt half.txt long.txt {timeouts}")
    expect run.exit_code == 0 and run.stderr == ""
    expect fleet_part(run) == """
        timeout  idle  sleep  transition  latency  total
           60ms  6187  205.4        1306    326.5   8025  <- chosen

      Expected cost for each recording, in uJ per second
        devices  sleeps  chosen  current  own timeout  own cost  recording
              1  13.76%   11398    13870         60ms     11398  over.txt
              1  13.76%   11398    13870         60ms     11398  half.txt
              1  63.83%    1277     1004         60ms      1277  long.txt

      Chosen:  60ms costs 8025 uJ per second.
      Current: 20ms costs 9581 uJ per second.
      Changing to 60ms saves 1557 uJ per second (16.25%).
      Warning: over.txt: one gap, 59999, is 50.00% of the recorded time. Check that it's real.
      Warning: over.txt: no gap is as long as 60ms. Check that the recording missed no pauses.
      Warning: long.txt: one gap, 2000000, is 74.07% of the recorded time. Check that it's real.

      """
  })
}

// A slow model of the warnings about one recording, which goes through its gaps.
pub fn doubts_by_hand(label: Str, gaps: [Int], chosen: Duration, current: Duration) -> List<Text> {
  var lines = List<Text>()
  for gap in gaps {
    if gap <= gaps.sum() - gap { continue }
    share = units.percent(F64(gap) / F64(gaps.sum()))
    lines.push(
      "Warning: {label}one gap, {gap}, is {share} of the recorded time. Check that it's real."
    )
  }

  if chosen > current and gaps.all(gap => gap < chosen.micros()) {
    name = units.exact_time(chosen)
    lines.push(
      "Warning: {label}no gap is as long as {name}. Check that the recording missed no pauses."
    )
  }

  lines
}

// The recordings are saved under their indexes.
pub fn fleet_doubts_by_hand(
  recordings: [List<Int>],
  chosen: Duration,
  current: Duration,
) -> List<Text> {
  var lines = List<Text>()
  for index, gaps in recordings {
    label = if recordings.size == 1 { "" } else { "{index}.txt: " }
    lines += doubts_by_hand(label, gaps, chosen, current)
  }

  lines
}

// A gap that's about as long as the rest together is about half of the recorded time.
type ExtraGap = like_the_rest(Offset) | stray(u32)
data OddRecording { drawn: DrawnRecording, extra: ExtraGap?, position: u8 }
type OddRecordings = List<OddRecording> where 1 <= it.size <= 3

fn OddRecording.gaps(self) -> List<Int> {
  var gaps = @drawn.gaps()
  gap = match @extra else return gaps {
    :like_the_rest(offset) => gaps.sum() + offset
    :stray(micros) => Int(micros)
  }

  gaps.insert(Int(@position) % (gaps.size + 1), gap)
  gaps
}

test "a report ends with just the doubts that going through each recording's gaps finds" (
  recordings: OddRecordings,
  longest_ticks: Ticks,
  current_ticks: Ticks,
) with scenarios {
  files = List.filled_by(recordings.size, index => {
    "{index}.txt --devices {recordings[index].drawn.devices}"
  })

  (range, current) = (Range { shortest: 0s, longest: longest_ticks * 10ms }, current_ticks * 10ms)
  with_tool(() => {
    for index, recording in recordings { write_file("{index}.txt", as_lines(recording.gaps())) }

    run = sleepfit("{files.join(" ")} {timeout_arguments(range, current)}")
    expect run.exit_code == 0 and run.stderr == ""

    chosen = chosen_among(choice.default_candidates(range, current), run)
    expected = fleet_doubts_by_hand(recordings.map(recording => recording.gaps()), chosen, current)
    names_rival = run.stdout.contains("\nWarning: on the recorded gaps themselves")
    expect final_warnings(run)[(if names_rival { 2 } else { 0 })..] == expected
  })
}
