// The warning that a rival would have cost less on the recorded gaps.
import big { Integer }
import server/scenarios { CommandResult }
import ../choice { Range }
import ../energy { Time }
import ../main { with_tool }
import ../units
import ./drawn { DrawnFleet, DrawnGaps, Ticks, fleet_arguments, in_micros, within, write_fleet }
import ./doubts { doubts_by_hand, fleet_doubts_by_hand }
import ./recordings { as_lines, bursts, timer_pause_warning, with_recordings, with_timer }
import ./tool {
  as_candidates, chosen_among, ending, final_warnings, fleet_part, free, priced_part, refusal,
  sleepfit, timeout_arguments,
}

test "a timer that the fit smooths away gets a warning" with scenarios {
  gaps = bursts(928, 500.0) + "50000\n".repeat(70) + "400000\n1600000\n"
  with_tool(() => {
    run = sleepfit("--min-timeout 20ms --max-timeout 100ms --current 100ms", input: gaps)
    expect run == CommandResult {
      stdout: """
        Read 1,000 gaps into 116 buckets.

        Fitted components
            weight  mean gap  rate (1/s)
            0.9225   491.6us        2034
           0.07544   48.36ms       20.68
          0.002049   945.1ms       1.058
        The fit's largest error in the chance of sleeping is 4.29%.

        Expected cost per gap, in uJ
          timeout  sleeps   idle  sleep  transition  latency  total
             20ms   5.19%  18.16  2.154       20.76    5.189  46.26  <- chosen
             25ms   4.70%  20.76  2.031       18.79    4.698  46.28
             30ms   4.26%  23.10  1.919       17.02    4.255  46.30
             40ms   3.50%  27.16  1.726       13.98    3.495  46.36
             50ms   2.88%  30.49  1.567       11.51    2.877  46.45
             60ms   2.37%  33.24  1.436       9.496    2.374  46.55
             80ms   1.63%  37.39  1.239       6.524    1.631  46.79
            100ms   1.14%  40.27  1.102       4.554    1.138  47.06  <- current

        Chosen:  20ms costs 46.26 uJ per gap, and sleeps in 5.19% of gaps.
        Current: 100ms costs 47.06 uJ per gap, and sleeps in 1.14% of gaps.
        Changing to 20ms saves 0.7964 uJ per gap (1.69%).
        Warning: on the recorded gaps themselves, 60ms costs 22.75% less than the chosen timeout.
        There 60ms costs 44.82 uJ per gap, the chosen 58.02, and the current 45.62.

        """,
    }
  })
}

test "a gap just under a timeout doesn't sleep, though it shares a bucket with it" with scenarios {
  listed = "--candidate 20ms --candidate 30ms --candidate 50ms --candidate 60ms"
  with_tool(() => {
    run = sleepfit("--max-timeout 10s --current 100ms {listed}", input: "{with_timer(49_999)}-3\n")
    expect run.exit_code == 1
      and ending(run) == [
        "Changing to 20ms saves 31.65 uJ per gap (33.63%).",
        "Warning: on the recorded gaps themselves, 50ms costs 16.27% less than the chosen timeout.",
        "There 50ms costs 56.05 uJ per gap, the chosen 66.94, and the current 61.00.",
        timer_pause_warning,
      ]
  })
}

const short_candidates = "--candidate 20ms --candidate 30ms --candidate 40ms"

test "an unlisted current setting gets a warning if it saves more than 2%" with scenarios {
  with_tool(() => {
    over = sleepfit("--max-timeout 10s --current 146ms {short_candidates}", with_timer(50_000))
    expect over.exit_code == 0
      and ending(over) == [
        "Changing to 20ms saves 44.00 uJ per gap (41.33%).",
        "Warning: on the recorded gaps themselves, 146ms costs 2.07% less than the chosen timeout.",
        "There 146ms costs 65.55 uJ per gap, the chosen 66.94, and the current 65.55.",
        timer_pause_warning,
      ]

    under = sleepfit("--max-timeout 10s --current 147ms {short_candidates}", with_timer(50_000))
    expect under.exit_code == 0
    expect ending(under)
      == ["Changing to 20ms saves 44.23 uJ per gap (41.46%).", timer_pause_warning]
  })
}

// Every gap outlasts both timeouts, and only idling costs anything.
test "a rival that saves just 2% gets no warning" with scenarios {
  gaps = "6456107 4258883 3237231 2564287 2061658 1660317"
    + " 1326208 1040007 789680 567229 367062 185119"
  only_idling = "{free} --idle-power 10 --wake-latency 0us"
  timeouts = "--max-timeout 1s --current 98ms --candidate 100ms"
  with_tool(() => {
    run = sleepfit("{only_idling} {timeouts}", as_lines(gaps.words().list()))
    expect run.exit_code == 0 and run.stderr == ""
    expect priced_part(run) == """
        timeout  sleeps   idle  sleep  transition  latency  total
          100ms  95.25%  976.1      0           0        0  976.1  <- chosen

      Chosen:  100ms costs 976.1 uJ per gap, and sleeps in 95.25% of gaps.
      Current: 98ms costs 957.0 uJ per gap, and sleeps in 95.35% of gaps.
      Changing to 100ms adds 19.06 uJ per gap. No allowed candidate is as cheap as the current timeout.

      """
  })
}

test "a current setting that isn't allowed is no rival" with scenarios {
  with_tool(() => {
    run = sleepfit("--max-timeout 40ms --current 100ms {short_candidates}", with_timer(50_000))
    expect run.exit_code == 0
      and ending(run) == [
        "The current timeout is outside the allowed range.",
        "Changing to 20ms saves 31.65 uJ per gap (33.63%).",
        timer_pause_warning,
      ]
  })
}

test "a poor fit gets both warnings, and the longest of the rivals that tie" with scenarios {
  gaps = bursts(320, 2000.0) + "60000\n".repeat(80)
  listed = "--candidate 15ms --candidate 80ms --candidate 100ms"
  with_tool(() => {
    run = sleepfit("--max-timeout 10s --current 15ms {listed}", input: gaps)
    expect run.exit_code == 0 and run.stdout.contains("Warning: that's a poor fit")
    expect ending(run) == [
      "Keep the current timeout.",
      "Warning: on the recorded gaps themselves, 100ms costs 6.55% less than the chosen timeout.",
      "There 100ms costs 142.8 uJ per gap, the chosen 152.8, and the current 152.8.",
    ]
  })
}

// The fitted mean is 9.914 ms, so the model's costs stay just within a float's range.
test "a recorded cost that overflows is refused" with scenarios {
  with_tool(() => {
    expect sleepfit("--idle-power 1.79e307", input: "10000\n10000\n").exit_code == 0
    expect sleepfit("--idle-power 1.8e307", input: "10000\n10000\n")
      == refusal("the powers or prices are so large that the costs overflow")
  })
}

test "the check against the recorded gaps goes by the moved candidates" with scenarios {
  timeouts = "--min-timeout 7ms --max-timeout 140ms --current 140ms --step 7ms"
  with_tool(() => {
    run = sleepfit(timeouts, bursts(180, 1500.0) + bursts(8, 900_000.0) + "52000\n".repeat(14))
    expect run.exit_code == 0 and run.stderr == ""
    expect priced_part(run) == """
        timeout  sleeps   idle  sleep  transition  latency  total
            7ms  11.95%  21.87  18.35       47.81    11.95  99.98
           14ms  10.21%  29.85  17.97       40.84    10.21  98.86  <- chosen
           21ms   9.28%  37.01  17.63       37.11    9.277  101.0
           28ms   8.47%  43.52  17.32       33.89    8.472  103.2
           42ms   7.16%  54.97  16.77       28.66    7.164  107.6
           49ms   6.63%  60.04  16.53       26.54    6.634  109.7
           63ms   5.77%  69.12  16.10       23.08    5.770  114.1
           77ms   5.11%  77.10  15.72       20.45    5.111  118.4
           98ms   4.40%  87.54  15.22       17.60    4.399  124.8
          119ms   3.91%  96.67  14.78       15.66    3.914  131.0
          140ms   3.58%  104.9  14.39       14.30    3.576  137.2  <- current

      Chosen:  14ms costs 98.86 uJ per gap, and sleeps in 10.21% of gaps.
      Current: 140ms costs 137.2 uJ per gap, and sleeps in 3.58% of gaps.
      Changing to 14ms saves 38.31 uJ per gap (27.93%).
      Warning: on the recorded gaps themselves, 7ms costs 2.70% less than the chosen timeout.
      There 7ms costs 99.80 uJ per gap, the chosen 102.6, and the current 137.6.

      """
  })
}

test "a setting between steps is still a rival on the recorded gaps" with scenarios {
  timeouts = "--min-timeout 20ms --max-timeout 100ms --current 55ms --step 20ms"
  with_tool(() => {
    expect ending(sleepfit(timeouts, with_timer(50_000))) == [
      "Changing to 20ms saves 15.74 uJ per gap (20.13%).",
      "Warning: on the recorded gaps themselves, 55ms costs 15.53% less than the chosen timeout.",
      "There 55ms costs 56.54 uJ per gap, the chosen 66.94, and the current 56.54.",
      timer_pause_warning,
    ]
  })
}

const timer_fleet = "timer.txt slow.txt --max-timeout 10s --current 100ms"
  + " --candidate 15ms --candidate 30ms --candidate 60ms --candidate 80ms"

test "a timer in enough of the fleet gets a warning" with scenarios {
  with_recordings(() => {
    run = sleepfit("{timer_fleet} --devices 3 --devices 2")
    expect run.exit_code == 0
      and run.stdout.contains("Are the gaps periodic?\n\nRecording slow.txt\n")
    expect fleet_part(run) == """
        timeout  idle  sleep  transition  latency  total
           15ms  2151  397.6        3368    842.1   6759  <- chosen
           30ms  3306  342.6        2542    635.5   6826
           60ms  4846  269.2        1474    368.6   6959
           80ms  5500  238.1        1043    260.8   7042

      Expected cost for each recording, in uJ per second
        devices  sleeps  chosen  current  own timeout  own cost  recording
              3  18.37%   10450    10490         15ms     10450  timer.txt
              2  98.32%    1222     2070         15ms      1222  slow.txt

      Chosen:  15ms costs 6759 uJ per second.
      Current: 100ms costs 7122 uJ per second.
      Changing to 15ms saves 362.8 uJ per second (5.09%).
      Warning: on the recorded gaps themselves, 80ms costs 2.58% less than the chosen timeout.
      There 80ms costs 7047 uJ per second, the chosen 7234, and the current 7128.

      """
  })
}

test "a timer in a small part of the fleet gets no warning about the choice" with scenarios {
  with_recordings(() => {
    run = sleepfit("{timer_fleet} --devices 1 --devices 50")
    expect run.exit_code == 0
      and run.stdout.contains("Are the gaps periodic?\n\nRecording slow.txt\n")
    expect fleet_part(run) == """
        timeout   idle  sleep  transition  latency  total
           15ms  240.7  488.5       539.1    134.8   1403  <- chosen
           30ms  445.9  478.8       504.9    126.2   1556
           60ms  822.9  460.8       456.0    114.0   1854
           80ms   1056  449.7       432.8    108.2   2047

      Expected cost for each recording, in uJ per second
        devices  sleeps  chosen  current  own timeout  own cost  recording
              1  18.37%   10450    10490         15ms     10450  timer.txt
             50  98.32%    1222     2070         15ms      1222  slow.txt

      Chosen:  15ms costs 1403 uJ per second.
      Current: 100ms costs 2235 uJ per second.
      Changing to 15ms saves 832.2 uJ per second (37.23%).

      """
  })
}

// The amounts are in tenths, so that the model below is exact.
data DrawnDevice { idle: u8, sleep: u8, transition: u16, price: u8, latency_micros: u16 }

const typical_device = DrawnDevice {
  idle: 105,
  sleep: 5,
  transition: 1000,
  price: 50,
  latency_micros: 2000,
}

fn DrawnDevice.arguments(self, range: Range, current: Time, listed: [Time]) -> Text {
  "--idle-power {@idle}e-1 --sleep-power {@sleep}e-1 --transition-energy {@transition}e-1"
    + " --latency-price {@price}e-1 --wake-latency {@latency_micros}us"
    + " {timeout_arguments(range, current)}{as_candidates(listed)}"
}

// A slow model of what a timeout would have cost for all the gaps, in tenths of a nanojoule.
fn DrawnDevice.spent(self, gaps: [Int], timeout: Duration) -> Int {
  limit = timeout.micros()
  wake_up = 1000 * Int(@transition) + Int(@price) * @latency_micros
  gaps.sum(gap => {
    if gap < limit { gap * @idle } else { limit * @idle + (gap - limit) * @sleep + wake_up }
  })
}

data Fraction { above: Integer, below: Integer }

fn Fraction.to_float(self) -> F64 {
  @above.divide_to_float(@below) else panic("the figures are modest")
}

// The same for one gap, in microjoules.
fn DrawnDevice.spent_per_gap(self, gaps: [Int], timeout: Duration) -> Fraction {
  Fraction {
    above: Integer.from_int(@spent(gaps, timeout)),
    below: Integer.from_int(10_000 * gaps.size),
  }
}

// A slow model of the warning about a rival. The costs all have to have the same denominator.
fn rival_warning_by_hand(
  rivals: [Time],
  chosen: Time,
  current: Time,
  unit: Str,
  cost: fn(Time) -> Fraction,
) -> List<Text> {
  var best = rivals.min() else panic("the choice is a rival")
  for rival in rivals.sorted() {
    if cost(rival).above.compare(cost(best).above) <= 0 { best = rival }
  }

  (least, spent) = (cost(best).above, cost(chosen).above)
  if least.mul_int(100).compare(spent.mul_int(98)) >= 0 { return [] }

  name = units.exact_time(best)
  saving = units.percent(Fraction { above: spent.sub(least), below: spent }.to_float())
  costs = [best, chosen, current].map(timeout => units.number(cost(timeout).to_float()))
  [
    "Warning: on the recorded gaps themselves, {name} costs {saving} less than the chosen timeout.",
    "There {name} costs {costs[0]} {unit}, the chosen {costs[1]}, and the current {costs[2]}.",
  ]
}

test "the report warns exactly when going through the gaps finds a rival that saves over 2%" (
  drawn_device: DrawnDevice,
  drawn_gaps: DrawnGaps,
  ends: (Ticks, Ticks),
  current_ticks: Ticks,
  listed_ticks: List<Ticks>,
) with scenarios {
  drawn = each(typical_device, drawn_device)
  gaps = in_micros(drawn_gaps)
  range = Range { shortest: min(ends.0, ends.1) * 10ms, longest: max(ends.0, ends.1) * 10ms }
  current = current_ticks * 10ms
  listed = listed_ticks.map(ticks => Time(ticks * 10ms))
  candidates = if listed.is_empty() { choice.default_candidates(range, current) } else { listed }
  allowed = within(range, candidates)
  with_tool(() => {
    run = sleepfit(drawn.arguments(range, current, listed), input: as_lines(gaps))
    expect run.exit_code == if allowed.is_empty() { 2 } else { 0 }
    if allowed.is_empty() { return }

    chosen = chosen_among(allowed, run)
    rivals = within(range, candidates + [current])
    warning = rival_warning_by_hand(rivals, chosen, current, "uJ per gap", timeout => {
      drawn.spent_per_gap(gaps, timeout)
    })

    expect final_warnings(run) == warning + doubts_by_hand("", gaps, chosen, current)
  })
}

// A slow model of a fleet's recorded cost per second, in microjoules.
fn DrawnDevice.spent_by_fleet(self, recordings: DrawnFleet, timeout: Duration) -> Fraction {
  var above = Integer.from_int(0), below = Integer.from_int(1)
  for recording in recordings {
    spent = below.mul_int(@spent(recording.gaps(), timeout)).mul_int(100 * recording.devices)
    above = above.mul_int(recording.gaps().sum()).add(spent)
    below = below.mul_int(recording.gaps().sum())
  }

  Fraction { above, below: below.mul_int(recordings.sum(recording => recording.devices)) }
}

test "a fleet is warned exactly when going through its gaps finds a rival that saves over 2%" (
  drawn_device: DrawnDevice,
  recordings: DrawnFleet,
  longest_ticks: Ticks,
  current_ticks: Ticks,
  listed_ticks: List<Ticks>,
) with scenarios {
  drawn = each(typical_device, drawn_device)
  (range, current) = (Range { shortest: 0s, longest: longest_ticks * 10ms }, current_ticks * 10ms)
  listed = listed_ticks.map(ticks => Time(ticks * 10ms)) + [range.longest]
  with_tool(() => {
    write_fleet(recordings)
    files = fleet_arguments(recordings, List.filled_by(recordings.size, index => index))
    run = sleepfit("{files} {drawn.arguments(range, current, listed)}")
    expect run.exit_code == 0

    chosen = chosen_among(within(range, listed), run)
    rivals = within(range, listed + [current])
    warning = rival_warning_by_hand(rivals, chosen, current, "uJ per second", timeout => {
      drawn.spent_by_fleet(recordings, timeout)
    })

    doubts = fleet_doubts_by_hand(recordings.map(recording => recording.gaps()), chosen, current)
    expect final_warnings(run) == warning + doubts
  })
}
