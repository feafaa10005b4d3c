// These tests run the real main on a simulated machine.
import server/scenarios { CommandResult, run_command }
import ./buckets { Gap }
import ./samples { draw_gaps }

fn with_tool(scene: fn()) {
  scenarios.run(main, autostart: false, files: [("gaps", "100\n2000\n")], scene)
}

const device = "--idle-power 10.5 --sleep-power 0.5 --transition-energy 400 --wake-latency 2ms"
  + " --latency-price 50 --min-timeout 1ms --max-timeout 2s --current 500ms"

// A repeated option takes its last value, so `arguments` can override the device's.
fn sleepfit(arguments: Str, input: Str = "") -> CommandResult {
  run_command("{device} {arguments}", input: input)
}

fn refusal(message: Str) -> CommandResult {
  CommandResult { exit_code: 2, stderr: "sleepfit: {message}\n" }
}

test "a file and standard input give the same report" with scenarios {
  with_tool(() => {
    from_file = sleepfit("gaps")
    expect from_file.exit_code == 0 and from_file.stderr == ""
    expect sleepfit("", input: "100\r\n\r\n2000") == from_file
    expect sleepfit("-", input: "2000\n100\n") == from_file
  })
}

test "bad lines are reported by number, and the rest are used" with scenarios {
  with_tool(() => {
    run = sleepfit("", input: "gap_us\n100\n\n-5\n2000\n")
    expect run.exit_code == 1
    expect run.stdout.starts_with("Read 2 gaps into 2 buckets, and skipped 2 lines.\n")
    expect run.stderr == """
      sleepfit: skipped line 1: expected a whole number of microseconds
      sleepfit: skipped line 4: the gap is negative

      """
  })
}

table Sample   | line: Str             | complaint: Str? {
  short_gap    | "0"                   | none
  long_gap     | " 250000\r"           | none
  blank        | " \t"                 | none
  negative     | "-5"                  | "the gap is negative"
  too_long     | "9223372036854775808" | "the gap doesn't fit in 63 bits"
  not_a_number | "NaN"                 | "expected a whole number of microseconds"
}

test "bad lines anywhere are each reported, and don't change the advice" (samples: List<Sample>)
    with scenarios {
  var all_lines = "", good_lines = "", complaints = ""
  for index, sample in samples {
    all_lines += "{sample.line}\n"
    if sample.complaint is some(complaint) {
      complaints += "sleepfit: skipped line {index + 1}: {complaint}\n"
    } else {
      good_lines += "{sample.line}\n"
    }
  }

  with_tool(() => {
    run = sleepfit("", input: "{all_lines}700")
    expect run.stderr == complaints
    expect run.exit_code == if complaints.is_empty() { 0 } else { 1 }

    // Only the first line of the report mentions skipped lines.
    expect run.stdout.lines()[1..] == sleepfit("", input: "{good_lines}700").stdout.lines()[1..]
  })
}

test "a very long bad line doesn't hide the gaps after it" with scenarios {
  with_tool(() => {
    run = sleepfit("", input: "{"x".repeat(200_000)}\n100\n")
    expect run.stdout.starts_with("Read 1 gap into 1 bucket, and skipped 1 line.\n")
  })
}

test "there's no report without gaps" with scenarios {
  with_tool(() => {
    expect sleepfit("", input: "\n") == refusal("there are no gaps to fit")
    expect sleepfit("missing") == refusal("\"missing\": no such file or folder")
  })
}

// Gaps that average 10 microseconds are likeliest at a rate of ln 1.1 per microsecond, so one
// outlasts 20 microseconds with a chance of 1.1^-20. The costs were worked out from that.
test "a whole report" with scenarios {
  with_tool(() => {
    timeouts = "--min-timeout 0s --current 20us --candidate 50us --candidate 0s --candidate 20us"
    expect sleepfit(timeouts, input: "0\n4\n10\n26\n") == CommandResult {
      stdout: """
        Read 4 gaps into 4 buckets.

        Fitted components
          weight  mean gap  rate (1/s)
           1.000   10.49us       95310
        The fit's largest error in the chance of sleeping is 16.61%.

        Expected cost per gap, in uJ
          timeout   sleeps     idle      sleep  transition  latency  total
              0us  100.00%        0   0.005246       400.0    100.0  500.0
             20us   14.86%  0.09379  0.0007798       59.46    14.86  74.42  <- current
             50us    0.85%   0.1092   4.469e-5       3.407   0.8519  4.369  <- chosen

        Chosen:  50us costs 4.369 uJ per gap, and sleeps in 0.85% of gaps.
        Current: 20us costs 74.42 uJ per gap, and sleeps in 14.86% of gaps.
        Changing to 50us saves 70.05 uJ per gap (94.13%).

        """,
    }
  })
}

// Gaps this long always repay a wake-up, so a shorter timeout is always cheaper.
const long_gaps = "1000000\n3000000\n"

test "the advice says when to keep the setting, and when a change doesn't pay" with scenarios {
  with_tool(() => {
    kept = sleepfit("--current 1ms", input: long_gaps).stdout
    expect kept.contains("<- chosen, current\n") and kept.ends_with("Keep the current timeout.\n")

    forced = sleepfit("--current 0s", input: long_gaps).stdout
    expect forced.contains("outside the allowed range.\nChanging to 1ms adds 9.7")

    free = "--idle-power 0 --sleep-power 0 --transition-energy 0 --latency-price 0"
    expect sleepfit("{free} gaps").stdout.ends_with("to 2s makes no difference to the cost.\n")
  })
}

// With these bursts and pauses the cost is least near 22 ms, between the round 20 ms and 25 ms.
test "a setting that beats every round number is kept" with scenarios {
  gaps = draw_gaps([(0.9, 4500.0), (0.1, 250_000.0)], 5000).map(gap => "{gap}\n").join("")
  with_tool(() => {
    report = sleepfit("--current 22ms", input: gaps).stdout
    expect report.contains("Chosen:  22ms ") and report.ends_with("Keep the current timeout.\n")

    // It isn't added to the user's own list, and the report admits what the change costs.
    listed = sleepfit("--current 22ms --candidate 20ms --candidate 25ms", input: gaps).stdout
    expect listed.ends_with("No allowed candidate is as cheap as the current timeout.\n")
  })
}

// These gaps average 41 ms, and it takes 50 ms of sleep to repay a wake-up, so the longest timeout
// is the best. At 1.5 s the cost is already the same to sixteen digits.
test "the best setting isn't given up for a rounding error" with scenarios {
  with_tool(() => {
    report = sleepfit("--current 2s", input: "5000\n20000\n40000\n99000\n").stdout
    expect report.lines().last() == "Keep the current timeout."
  })
}

test "if sleeping changes nothing, every timeout ties and the longest is chosen" with scenarios {
  with_tool(() => {
    no_effect = "--sleep-power 10.5 --transition-energy 0 --latency-price 0"
    report = sleepfit(no_effect, input: "1000\n").stdout
    expect report.lines().last() == "Changing to 2s makes no difference to the cost."
  })
}

test "a cheaper candidate that the device doesn't allow is left out" with scenarios {
  with_tool(() => {
    left_out = "sleepfit: left out the candidate 999us, which is outside the allowed range\n"
    run = sleepfit("--candidate 999us --candidate 7ms", input: long_gaps)
    expect run.exit_code == 0 and run.stderr == left_out and run.stdout.contains("Chosen:  7ms ")
    expect sleepfit("--candidate 999us", input: long_gaps) == CommandResult {
      exit_code: 2,
      stderr: "{left_out}sleepfit: no candidate is within the allowed range\n",
    }
  })
}

test "impossible devices are refused" with scenarios {
  with_tool(() => {
    expect sleepfit("gaps --sleep-power -1")
      == refusal("--sleep-power: can't be negative (see --help)")
    expect sleepfit("gaps --min-timeout 3s")
      == refusal("--min-timeout is above --max-timeout (see --help)")
    expect sleepfit("--idle-power 1e308", input: long_gaps)
      == refusal("the powers or prices are so large that the costs overflow")
  })
}

test "one tick of a 32 kHz clock is refused, with the reason" with scenarios {
  with_tool(() => {
    expect sleepfit("--candidate 30.518us", input: "5000\n")
      == refusal("--candidate has to come to whole microseconds (see --help)")
  })
}

// These come from the help, so that an option that's added later is tested too.
fn time_options() -> List<Text> {
  rows = sleepfit("--help").stdout.lines().map(line => line.words().map(word => "{word}"))
  found = rows.filter(row => row.get(1) == "TIME").map(row => row[0])
  expect found.size >= 5
  found
}

test "every option takes a time in whole microseconds, and says so of any other" (
  micros: u16,
  millionths: u16,
  is_joined: Bool,
) with scenarios {
  (unit, places) = each(("us", 6), ("ms", 9), ("s", 12))
  fraction = each(0, Int(millionths) + 1)
  picos = Int(micros) * 1_000_000 + fraction
  written = "{picos / 10.pow(places)}.{(picos % 10.pow(places)).zero_pad(places)}{unit}"
  with_tool(() => {
    for option in time_options() {
      run = sleepfit("{option}{if is_joined { "=" } else { " " }}{written} gaps")
      if fraction == 0 {
        expect run == sleepfit("{option} {micros}us gaps") and not run.stderr.contains(" has to ")
      } else {
        expect run == refusal("{option} has to come to whole microseconds (see --help)")
      }
    }
  })
}

test "what isn't a length of time at all isn't blamed on microseconds" with scenarios {
  written = each("soon", "30.518", "1,5ms", "-1ms", "37000y", "")
  with_tool(() => {
    for option in time_options() {
      expect sleepfit("{option}={written} gaps")
        == refusal("{option} has to be a length of time, such as 250ms, 30s or 1h30m (see --help)")
    }
  })
}

test "periodic gaps get a warning" with scenarios {
  with_tool(() => {
    run = sleepfit("", input: "1000000\n".repeat(50))
    expect run.exit_code == 0 and run.stdout.contains("Warning: that's a poor fit")
  })
}

// Gaps that are evenly spread over the quantiles of an exponential.
fn bursts(count: Size, mean: F64) -> Text {
  List
    .filled_by(count, index => {
      "{(-mean * ((F64(index) + 0.5) / F64(count)).ln()).floor()}\n"
    })
    .join("")
}

test "a timer that the fit smooths away gets a warning" with scenarios {
  gaps = bursts(928, 500.0) + "50000\n".repeat(70) + "400000\n1600000\n"
  with_tool(() => {
    run = sleepfit("--min-timeout 20ms --max-timeout 100ms --current 100ms", input: gaps)
    expect run == CommandResult {
      stdout: """
        Read 1,000 gaps into 116 buckets.

        Fitted components
            weight  mean gap  rate (1/s)
            0.9225   491.6us        2034
           0.07544   48.36ms       20.68
          0.002049   945.1ms       1.058
        The fit's largest error in the chance of sleeping is 4.29%.

        Expected cost per gap, in uJ
          timeout  sleeps   idle  sleep  transition  latency  total
             20ms   5.19%  18.16  2.154       20.76    5.189  46.26  <- chosen
             25ms   4.70%  20.76  2.031       18.79    4.698  46.28
             30ms   4.26%  23.10  1.919       17.02    4.255  46.30
             40ms   3.50%  27.16  1.726       13.98    3.495  46.36
             50ms   2.88%  30.49  1.567       11.51    2.877  46.45
             60ms   2.37%  33.24  1.436       9.496    2.374  46.55
             80ms   1.63%  37.39  1.239       6.524    1.631  46.79
            100ms   1.14%  40.27  1.102       4.554    1.138  47.06  <- current

        Chosen:  20ms costs 46.26 uJ per gap, and sleeps in 5.19% of gaps.
        Current: 100ms costs 47.06 uJ per gap, and sleeps in 1.14% of gaps.
        Changing to 20ms saves 0.7964 uJ per gap (1.69%).
        Warning: on the recorded gaps themselves, 60ms costs 22.75% less than the chosen timeout.
        There 60ms costs 44.82 uJ per gap, the chosen 58.02, and the current 45.62.

        """,
    }
  })
}

// The lines after those that price the chosen and the current timeout.
fn ending(run: CommandResult) -> List<Text> {
  rest = run.stdout.cut_text("\nCurrent: ").1 else panic("there's no report")
  rest.lines()[1..].map(line => "{line}")
}

fn with_timer(period: Gap) -> Text { bursts(93, 500.0) + "{period}\n".repeat(7) + "1000000\n" }

test "a gap just under a timeout doesn't sleep, though it shares a bucket with it" with scenarios {
  listed = "--candidate 20ms --candidate 30ms --candidate 50ms --candidate 60ms"
  with_tool(() => {
    run = sleepfit("--max-timeout 10s --current 100ms {listed}", input: "{with_timer(49_999)}-3\n")
    expect run.exit_code == 1
      and ending(run) == [
        "Changing to 20ms saves 31.65 uJ per gap (33.63%).",
        "Warning: on the recorded gaps themselves, 50ms costs 16.27% less than the chosen timeout.",
        "There 50ms costs 56.05 uJ per gap, the chosen 66.94, and the current 61.00.",
      ]
  })
}

const short_candidates = "--candidate 20ms --candidate 30ms --candidate 40ms"

test "an unlisted current setting gets a warning if it saves more than 2%" with scenarios {
  with_tool(() => {
    over = sleepfit("--max-timeout 10s --current 146ms {short_candidates}", with_timer(50_000))
    expect over.exit_code == 0
      and ending(over) == [
        "Changing to 20ms saves 44.00 uJ per gap (41.33%).",
        "Warning: on the recorded gaps themselves, 146ms costs 2.07% less than the chosen timeout.",
        "There 146ms costs 65.55 uJ per gap, the chosen 66.94, and the current 65.55.",
      ]

    under = sleepfit("--max-timeout 10s --current 147ms {short_candidates}", with_timer(50_000))
    expect under.exit_code == 0
    expect ending(under) == ["Changing to 20ms saves 44.23 uJ per gap (41.46%)."]
  })
}

test "a current setting that isn't allowed is no rival" with scenarios {
  with_tool(() => {
    run = sleepfit("--max-timeout 40ms --current 100ms {short_candidates}", with_timer(50_000))
    expect run.exit_code == 0
      and ending(run) == [
        "The current timeout is outside the allowed range.",
        "Changing to 20ms saves 31.65 uJ per gap (33.63%).",
      ]
  })
}

test "a poor fit gets both warnings, and the longest of the rivals that tie" with scenarios {
  gaps = bursts(320, 2000.0) + "60000\n".repeat(80)
  listed = "--candidate 15ms --candidate 80ms --candidate 100ms"
  with_tool(() => {
    run = sleepfit("--max-timeout 10s --current 15ms {listed}", input: gaps)
    expect run.exit_code == 0 and run.stdout.contains("Warning: that's a poor fit")
    expect ending(run) == [
      "Keep the current timeout.",
      "Warning: on the recorded gaps themselves, 100ms costs 6.55% less than the chosen timeout.",
      "There 100ms costs 142.8 uJ per gap, the chosen 152.8, and the current 152.8.",
    ]
  })
}

// The fitted mean is 9.914 ms, so the model's costs stay just within a float's range.
test "a recorded cost that overflows is refused" with scenarios {
  with_tool(() => {
    expect sleepfit("--idle-power 1.79e307", input: "10000\n10000\n").exit_code == 0
    expect sleepfit("--idle-power 1.8e307", input: "10000\n10000\n")
      == refusal("the powers or prices are so large that the costs overflow")
  })
}

// Times are drawn in steps of 10 ms, so that gaps often fall on a timeout or just beside one.
type Step = Int where 0 <= it <= 12
type Offset = Int where -1 <= it <= 1
type DrawnGaps = List<(Step, Offset)> where 1 <= it.size <= 12

// The amounts are in tenths, so that the model below is exact.
data DrawnDevice { idle: u8, sleep: u8, transition: u16, price: u8, latency_micros: u16 }

fn DrawnDevice.arguments(self) -> Text {
  "--idle-power {@idle}e-1 --sleep-power {@sleep}e-1 --transition-energy {@transition}e-1"
    + " --latency-price {@price}e-1 --wake-latency {@latency_micros}us"
}

// A slow model of what a timeout would have cost for all the gaps, in tenths of a nanojoule.
fn DrawnDevice.spent(self, gaps: [Int], timeout: Duration) -> Int {
  limit = timeout.micros()
  wake_up = 1000 * Int(@transition) + Int(@price) * @latency_micros
  gaps.sum(gap => {
    if gap < limit { gap * @idle } else { limit * @idle + (gap - limit) * @sleep + wake_up }
  })
}

test "the report warns exactly when going through the gaps finds a rival that saves over 2%" (
  drawn_device: DrawnDevice,
  drawn_gaps: DrawnGaps,
  ends: (Step, Step),
  current_step: Step,
  listed_steps: List<Step>,
) with scenarios {
  typical = DrawnDevice { idle: 105, sleep: 5, transition: 1000, price: 50, latency_micros: 2000 }
  drawn = each(typical, drawn_device)
  gaps = drawn_gaps.map(((step, offset)) => max(step * 10_000 + offset, 0))
  range = Range { shortest: min(ends.0, ends.1) * 10ms, longest: max(ends.0, ends.1) * 10ms }
  current = current_step * 10ms
  listed = listed_steps.map(step => Time(step * 10ms))
  candidates = if listed.is_empty() { choice.default_candidates(range, current) } else { listed }
  allowed = candidates.filter(timeout => range.shortest <= timeout <= range.longest)
  rivals = (candidates + [current]).filter(timeout => range.shortest <= timeout <= range.longest)
  timeouts = "--min-timeout {range.shortest} --max-timeout {range.longest} --current {current}"
    + listed.map(timeout => " --candidate {timeout}").join("")

  with_tool(() => {
    run = sleepfit("{drawn.arguments()} {timeouts}", input: gaps.map(gap => "{gap}\n").join(""))
    expect run.exit_code == if allowed.is_empty() { 2 } else { 0 }
    if allowed.is_empty() { return }

    chosen = allowed.first_where(timeout => {
      run.stdout.contains("\nChosen:  {units.exact_time(timeout)} ")
    }) else panic("an allowed candidate is chosen")

    best = rivals.min_by(rival => (drawn.spent(gaps, rival), -rival.micros())) else chosen
    totals = [best, chosen, current].map(timeout => drawn.spent(gaps, timeout))
    saved = totals[1] - totals[0]
    if saved * 100 <= totals[1] * 2 {
      expect not ending(run).any(line => line.starts_with("Warning") or line.starts_with("There"))
      return
    }

    name = units.exact_time(best)
    saving = units.percent(F64(saved) / F64(totals[1]))
    costs = totals.map(total => units.number(F64(total) / F64(10_000 * gaps.size)))
    expect ending(run).last_items(2) == [
      "Warning: on the recorded gaps themselves, {name} costs {saving} less than the chosen timeout.",
      "There {name} costs {costs[0]} uJ per gap, the chosen {costs[1]}, and the current {costs[2]}.",
    ]
  })
}

// The command line takes no infinite amounts.
type FiniteAmount = F64 where it >= 0.0 and it.is_finite()

test "any device and recording get a report, unless the costs overflow" (
  amounts: [FiniteAmount; 4],
  times: [Time; 4],
  first: Gap,
  rest: List<Gap>,
) {
  options = Options {
    file: none,
    idle_power: amounts[0],
    sleep_power: amounts[1],
    transition_energy: amounts[2],
    latency_price: amounts[3],
    wake_latency: times[0],
    min_timeout: min(times[1], times[2]),
    max_timeout: max(times[1], times[2]),
    current: times[3],
    candidates: [],
  }

  var recording = Recording(options.timeouts_to_tally())
  for gap in rest + [first] { _ = recording.add_line("{gap}") }
  (advice, objection) = {
    advised = advise(options, recording)
    (advised, cross_check(options, recording, advised.choice.best.timeout))
  } catch e {
    expect e == Refusal.overflow and amounts.any(amount => amount > 1e290)
    return
  }

  text = report.whole(recording, advice.mixture, advice.choice, options.range(), objection)
  expect text.contains("\nChosen:  {units.exact_time(advice.choice.best.timeout)} ")
  expect not text.contains("NaN") and not text.contains("Infinity")
}
