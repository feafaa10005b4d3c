// What --step does to the candidates and the choice.
import server/scenarios { CommandResult, write_file }
import ../choice { Range }
import ../energy { Time }
import ../main { with_tool }
import ./drawn { DrawnFleet, fleet_arguments, within, write_fleet }
import ./recordings { bursts, bursts_and_pauses, with_recordings }
import ./tool {
  as_candidates, ending, fleet_part, free, own_timeouts, priced_part, refusal, sleepfit,
  timeout_arguments,
}

test "with a step, the round numbers are moved, and those that meet share a row" with scenarios {
  timeouts = "--min-timeout 10ms --max-timeout 100ms --current 100ms"
  with_tool(() => {
    expect sleepfit(timeouts, bursts_and_pauses()).stdout.contains("\nChosen:  15ms ")
    expect sleepfit("{timeouts} --step 10ms", bursts_and_pauses()) == CommandResult {
      stdout: """
        Read 220 gaps into 103 buckets.

        Fitted components
           weight  mean gap  rate (1/s)
           0.9104   2.619ms       381.8
          0.08962   495.2ms       2.019
        The fit's largest error in the chance of sleeping is 0.41%.

        Expected cost per gap, in uJ
          timeout  sleeps   idle  sleep  transition  latency  total
             10ms  10.78%  33.80  21.77       43.13    10.78  109.5
             20ms   8.65%  43.47  21.31       34.60    8.651  108.0  <- chosen
             30ms   8.44%  52.43  20.89       33.74    8.436  115.5
             40ms   8.27%  61.20  20.47       33.07    8.266  123.0
             50ms   8.10%  69.79  20.06       32.40    8.101  130.4
             60ms   7.94%  78.21  19.66       31.76    7.939  137.6
             80ms   7.62%  94.55  18.88       30.50    7.625  151.6
            100ms   7.32%  110.2  18.13       29.29    7.323  165.0  <- current

        Chosen:  20ms costs 108.0 uJ per gap, and sleeps in 8.65% of gaps.
        Current: 100ms costs 165.0 uJ per gap, and sleeps in 7.32% of gaps.
        Changing to 20ms saves 56.95 uJ per gap (34.52%).

        """,
    }
  })
}

test "listed candidates are moved too, unless they're outside the range" with scenarios {
  timeouts = "--min-timeout 5ms --max-timeout 100ms --current 95ms --candidate 14.999ms"
    + " --candidate 25ms --candidate 34ms --candidate 44.999ms --candidate 200ms"
  with_tool(() => {
    run = sleepfit("{timeouts} --step 10ms", bursts_and_pauses())
    expect run.exit_code == 0
      and run.stderr
        == "sleepfit: left out the candidate 200ms, which is outside the allowed range\n"
    expect priced_part(run) == """
        timeout  sleeps   idle  sleep  transition  latency  total
           10ms  10.78%  33.80  21.77       43.13    10.78  109.5  <- chosen
           30ms   8.44%  52.43  20.89       33.74    8.436  115.5
           40ms   8.27%  61.20  20.47       33.07    8.266  123.0

      Chosen:  10ms costs 109.5 uJ per gap, and sleeps in 10.78% of gaps.
      Current: 95ms costs 161.7 uJ per gap, and sleeps in 7.40% of gaps.
      Changing to 10ms saves 52.19 uJ per gap (32.28%).

      """
  })
}

test "the range's ends move inward, and the current setting is priced as given" with scenarios {
  timeouts = "--min-timeout 11ms --max-timeout 49ms --current 125ms --step 10ms"
  with_tool(() => {
    run = sleepfit(timeouts, bursts_and_pauses())
    expect run.exit_code == 0 and run.stderr == ""
    expect priced_part(run) == """
        timeout  sleeps   idle  sleep  transition  latency  total
           20ms   8.65%  43.47  21.31       34.60    8.651  108.0  <- chosen
           30ms   8.44%  52.43  20.89       33.74    8.436  115.5
           40ms   8.27%  61.20  20.47       33.07    8.266  123.0

      Chosen:  20ms costs 108.0 uJ per gap, and sleeps in 8.65% of gaps.
      Current: 125ms costs 181.0 uJ per gap, and sleeps in 6.96% of gaps.
      The current timeout is outside the allowed range.
      Changing to 20ms saves 73.00 uJ per gap (40.32%).

      """
  })
}

test "0 is a multiple of any step" with scenarios {
  timeouts = "--min-timeout 0us --max-timeout 20ms --current 15ms --step 3.75ms"
  with_tool(() => {
    run = sleepfit(timeouts, bursts(60, 2e6))
    expect run.exit_code == 0 and run.stderr == ""
    expect priced_part(run) == """
        timeout   sleeps   idle  sleep  transition  latency  total
            0us  100.00%      0  995.6       400.0    100.0   1496  <- chosen
         3.75ms   99.81%  39.34  993.7       399.2    99.81   1532
          7.5ms   99.62%  78.60  991.8       398.5    99.62   1569
        11.25ms   99.44%  117.8  989.9       397.7    99.44   1605
           15ms   99.25%  156.9  988.1       397.0    99.25   1641  <- current
        18.75ms   99.06%  196.0  986.2       396.3    99.06   1677

      Chosen:  0us costs 1496 uJ per gap, and sleeps in 100.00% of gaps.
      Current: 15ms costs 1641 uJ per gap, and sleeps in 99.25% of gaps.
      Changing to 0us saves 145.7 uJ per gap (8.88%).

      """
  })
}

test "there's no report if no multiple of the step is within the range" with scenarios {
  timeouts = "--min-timeout 11ms --max-timeout 19ms --step 10ms"
  rest = each("--current 100ms", "--current 15ms", "--candidate 15ms", "--current 15ms - gaps")
  with_tool(() => {
    expect sleepfit("{timeouts} {rest}", input: "1000\n2000\n300000\n")
      == refusal("no candidate is within the allowed range")
  })
}

test "a fleet's choice and its own timeouts go by the moved candidates" with scenarios {
  timeouts = "--min-timeout 25ms --max-timeout 200ms --current 200ms --step 25ms"
  with_tool(() => {
    write_file("busy.txt", bursts(200, 9000.0) + bursts(20, 250_000.0))
    write_file("quiet.txt", bursts(60, 2e6))
    run = sleepfit("busy.txt quiet.txt --devices 900 --devices 100 {timeouts}")
    expect run.exit_code == 0 and run.stderr == ""
    expect fleet_part(run) == """
        timeout  idle  sleep  transition  latency  total
           25ms  3066  354.0        1662    415.4   5497
           50ms  3835  317.4       941.6    235.4   5330  <- chosen
           75ms  4407  290.2       816.8    204.2   5718
          100ms  4915  265.9       736.6    184.1   6102
          125ms  5375  244.0       666.2    166.6   6452
          150ms  5791  224.2       602.8    150.7   6769
          200ms  6509  190.1       493.9    123.5   7316  <- current

      Expected cost for each recording, in uJ per second
        devices  sleeps  chosen  current  own timeout  own cost  recording
            900   7.79%    5812     7942         50ms      5812  busy.txt
            100  97.52%   992.9     1683         25ms     872.8  quiet.txt

      Chosen:  50ms costs 5330 uJ per second.
      Current: 200ms costs 7316 uJ per second.
      Changing to 50ms saves 1986 uJ per second (27.15%).

      """
  })
}

test "a setting between steps is kept if every moved candidate costs more" with scenarios {
  timeouts = "--min-timeout 10ms --max-timeout 40ms --current 15ms --step 10ms"
  with_tool(() => {
    run = sleepfit(timeouts, bursts_and_pauses())
    expect run.exit_code == 0 and run.stderr == ""
    expect priced_part(run) == """
        timeout  sleeps   idle  sleep  transition  latency  total
           10ms  10.78%  33.80  21.77       43.13    10.78  109.5
           15ms   8.99%  38.86  21.53       35.96    8.991  105.3  <- chosen, current
           20ms   8.65%  43.47  21.31       34.60    8.651  108.0
           30ms   8.44%  52.43  20.89       33.74    8.436  115.5
           40ms   8.27%  61.20  20.47       33.07    8.266  123.0

      Chosen:  15ms costs 105.3 uJ per gap, and sleeps in 8.99% of gaps.
      Current: 15ms costs 105.3 uJ per gap, and sleeps in 8.99% of gaps.
      Keep the current timeout.

      """

    // It isn't kept if the user lists the candidates, or if the device doesn't allow it.
    for rest in ["--candidate 15ms", "--min-timeout 16ms"] {
      expect ending(sleepfit("{timeouts} {rest}", bursts_and_pauses())).last()
        == "Changing to 20ms adds 2.692 uJ per gap. No allowed candidate is as cheap as the current timeout."
    }
  })
}

test "a kept setting has its row between the multiples on either side" with scenarios {
  timeouts = "--min-timeout 10ms --max-timeout 40ms --current 16ms --step 10ms"
  with_tool(() => {
    run = sleepfit(timeouts, bursts(410, 3000.0) + bursts(41, 600_000.0))
    expect run.exit_code == 0 and run.stderr == ""
    expect priced_part(run) == """
        timeout  sleeps   idle  sleep  transition  latency  total
           10ms  12.18%  37.11  26.63       48.73    12.18  124.6
           16ms   9.27%  43.59  26.32       37.08    9.269  116.3  <- chosen, current
           20ms   8.88%  47.39  26.14       35.53    8.884  117.9
           30ms   8.62%  56.55  25.70       34.50    8.625  125.4
           40ms   8.48%  65.53  25.27       33.91    8.477  133.2

      Chosen:  16ms costs 116.3 uJ per gap, and sleeps in 9.27% of gaps.
      Current: 16ms costs 116.3 uJ per gap, and sleeps in 9.27% of gaps.
      Keep the current timeout.

      """
  })
}

test "a setting between steps is moved only for a gain, unless the candidates are listed"
    with scenarios {
  timeouts = "--min-timeout 10ms --max-timeout 75ms --current 73ms --step 10ms"
  with_tool(() => {
    run = sleepfit(timeouts, bursts_and_pauses())
    expect run.stdout.contains("\n     70ms ") and not run.stdout.contains("<- current")
    expect ending(run) == ["Changing to 20ms saves 38.68 uJ per gap (26.37%)."]
    expect ending(sleepfit("{timeouts} {free}", bursts_and_pauses()))
      == ["Keep the current timeout."]
    expect ending(sleepfit("{timeouts} {free} --candidate 73ms", bursts_and_pauses()))
      == ["Changing to 70ms makes no difference to the cost."]
  })
}

test "a fleet keeps a cheaper setting between steps, and its own timeouts are multiples"
    with scenarios {
  timeouts = "--min-timeout 5ms --max-timeout 150ms --current 80ms --step 50ms"
  with_recordings(() => {
    run = sleepfit("busy.txt quiet.txt --devices 9000 --devices 1000 {timeouts}")
    expect run.exit_code == 0 and run.stderr == ""
    expect fleet_part(run) == """
        timeout  idle  sleep  transition  latency  total
           50ms  5283  248.4        1187    296.7   7015
           80ms  5899  219.1       528.8    132.2   6779  <- chosen, current
          100ms  6137  207.8       397.4    99.36   6842
          150ms  6578  186.8       298.2    74.54   7137

      Expected cost for each recording, in uJ per second
        devices  sleeps  chosen  current  own timeout  own cost  recording
          9,000   5.02%    7429     7429        100ms      7492  busy.txt
          1,000  68.13%   928.5    928.5         50ms     832.2  quiet.txt

      Chosen:  80ms costs 6779 uJ per second.
      Current: 80ms costs 6779 uJ per second.
      Keep the current timeout.

      """
  })
}

test "every own timeout can cost more than the setting that the fleet keeps" with scenarios {
  timeouts = "--min-timeout 10ms --max-timeout 60ms --current 22ms --step 15ms"
  with_tool(() => {
    write_file("north.txt", bursts(480, 4500.0) + bursts(48, 250_000.0))
    write_file("south.txt", bursts(490, 4000.0) + bursts(36, 500_000.0))
    run = sleepfit("north.txt south.txt --devices 40 --devices 25 {timeouts}")
    expect run.exit_code == 0 and run.stderr == ""
    expect fleet_part(run) == """
        timeout  idle  sleep  transition  latency  total
           15ms  1780  415.3        1454    363.5   4013
           22ms  2008  404.4        1117    279.1   3809  <- chosen, current
           30ms  2231  393.8        1021    255.3   3901
           45ms  2619  375.3       957.1    239.3   4191
           60ms  2986  357.8       907.7    226.9   4479

      Expected cost for each recording, in uJ per second
        devices  sleeps  chosen  current  own timeout  own cost  recording
             40   9.01%    4450     4450         30ms      4549  north.txt
             25   6.92%    2782     2782         30ms      2865  south.txt

      Chosen:  22ms costs 3809 uJ per second.
      Current: 22ms costs 3809 uJ per second.
      Keep the current timeout.

      """
  })
}

// The times are in milliseconds.
type Millis = Int where 0 <= it <= 60
type StepMillis = Int where 1 <= it <= 25

data DrawnTimeouts {
  ends: (Millis, Millis),
  current: Millis,
  step: StepMillis,
  listed: List<Millis>,
}

// A slow model of a step, which tries every multiple for each candidate.
fn moved_by_hand(range: Range, step: Duration, candidates: [Time]) -> List<Time> {
  multiples = List.filled_by(range.longest / step + 1, count => Time(step * count))
  allowed = multiples.filter(multiple => multiple >= range.shortest)
  var moved = List<Time>()
  for timeout in candidates {
    if not (range.shortest <= timeout <= range.longest) { continue }
    nearest = allowed.min_by(multiple => ((multiple - timeout).abs().micros(), -multiple.micros()))
    if nearest is some(multiple) { moved.push(multiple) }
  }

  moved
}

// The lines of a report, without the rows for a fleet's recordings.
fn without_stakes(run: CommandResult) -> List<Text> {
  run.stdout.lines().filter(line => not line.ends_with(".txt")).map(line => "{line}")
}

test "a step gives the report for the moved candidates, unless that's a change for no gain" (
  drawn: DrawnTimeouts,
  recordings: DrawnFleet,
) with scenarios {
  (low, high) = drawn.ends
  range = Range { shortest: min(low, high) * 1ms, longest: max(low, high) * 1ms }
  (current, step) = (drawn.current * 1ms, drawn.step * 1ms)
  listed = if each(true, false) { drawn.listed.map(millis => Time(millis * 1ms)) } else { [] }
  given = if listed.is_empty() { choice.default_candidates(range, current) } else { listed }
  moved = moved_by_hand(range, step, given)
  left_out = listed.filter(timeout => not (range.shortest <= timeout <= range.longest))
  files = each(
    "pauses.txt",
    "pauses.txt busy.txt",
    fleet_arguments(recordings, [0]),
    fleet_arguments(recordings, List.filled_by(recordings.size, index => index)),
  )

  common = "{files} {each("", free)} {timeout_arguments(range, current)}"
  with_recordings(() => {
    write_file("pauses.txt", bursts_and_pauses())
    write_fleet(recordings)
    run = sleepfit("{common} --step {step}{as_candidates(listed)}")
    if moved.is_empty() {
      expect run.exit_code == 2 and run.stdout == ""
      expect run.stderr.lines()[left_out.size..]
        == ["sleepfit: no candidate is within the allowed range"]
      return
    }

    by_hand = sleepfit("{common}{as_candidates(moved + left_out)}")
    expect by_hand.exit_code == 0
    is_protected = listed.is_empty() and range.shortest <= current <= range.longest
    gains_nothing = by_hand.stdout.contains("is as cheap as the current timeout.")
      or by_hand.stdout.contains("makes no difference to the cost.")
    if not (is_protected and gains_nothing) {
      expect run == by_hand
      return
    }

    kept = sleepfit("{common}{as_candidates(moved + [current])}")
    expect run.exit_code == 0 and run.stderr == "" and ending(run)[0] == "Keep the current timeout."
    expect without_stakes(run) == without_stakes(kept)
    expect own_timeouts(run) == own_timeouts(by_hand)
  })
}
