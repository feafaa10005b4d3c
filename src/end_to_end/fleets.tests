// The report and the advice for several recordings.
import random
import server/scenarios { CommandResult, write_file }
import ../main { with_tool }
import ./drawn { DrawnFleet, fleet_arguments, within, write_fleet }
import ./recordings { bursts, with_recordings }
import ./tool { fleet_part, free, refusal, sleepfit, three_candidates }

test "a fleet's whole report" with scenarios {
  timeouts = "--min-timeout 5ms --max-timeout 150ms --current 20ms"
  with_recordings(() => {
    expect sleepfit("busy.txt quiet.txt --devices 9000 --devices 1000 {timeouts}")
      == CommandResult {
        stdout: """
          Recording busy.txt
          Read 500 gaps into 117 buckets.

          Fitted components
             weight  mean gap  rate (1/s)
             0.9603   20.03ms       49.92
            0.03973   397.5ms       2.516
          The fit's largest error in the chance of sleeping is 0.21%.

          Recording quiet.txt
          Read 500 gaps into 171 buckets.

          Fitted components
            weight  mean gap  rate (1/s)
            0.3003   2.011ms       497.3
            0.6997    2.998s      0.3336
          The fit's largest error in the chance of sleeping is 0.15%.

          Expected cost for the fleet, in uJ per second for each device
            timeout  idle  sleep  transition  latency  total
                5ms  1202  442.8        8106     2027  11778
                6ms  1409  432.9        7731     1933  11506
                8ms  1797  414.4        7034     1758  11003
               10ms  2149  397.7        6402     1601  10550
               12ms  2470  382.4        5831     1458  10141
               15ms  2899  362.0        5074     1269   9603
               20ms  3494  333.6        4038     1010   8875  <- current
               25ms  3969  311.0        3230    807.5   8317
               30ms  4350  292.9        2599    649.8   7892
               40ms  4907  266.3        1722    430.6   7327
               50ms  5283  248.4        1187    296.7   7015
               60ms  5548  235.8       858.0    214.5   6857
               80ms  5899  219.1       528.8    132.2   6779  <- chosen
              100ms  6137  207.8       397.4    99.36   6842
              120ms  6329  198.6       339.4    84.86   6952
              150ms  6578  186.8       298.2    74.54   7137

          Expected cost for each recording, in uJ per second
            devices  sleeps  chosen  current  own timeout  own cost  recording
              9,000   5.02%    7429     9780         80ms      7429  busy.txt
              1,000  68.13%   928.5    735.0          5ms     691.7  quiet.txt

          Chosen:  80ms costs 6779 uJ per second.
          Current: 20ms costs 8875 uJ per second.
          Changing to 80ms saves 2096 uJ per second (23.62%).

          """,
      }
  })
}

test "a fleet may include standard input, and a skipped line names its recording" with scenarios {
  timeouts = "--max-timeout 30ms --current 60ms"
    + " --candidate 2ms --candidate 10ms --candidate 30ms --candidate 60ms"
  with_recordings(() => {
    run = sleepfit("short.txt - slow.txt {timeouts}", input: "gap_us\n{bursts(50, 25_000.0)}\n-7\n")
    expect run == CommandResult {
      exit_code: 1,
      stdout: """
        Recording short.txt
        Read 40 gaps into 40 buckets.

        Fitted components
          weight  mean gap  rate (1/s)
           1.000   2.981ms       335.4
        The fit's largest error in the chance of sleeping is 1.46%.

        Recording -
        Read 50 gaps into 49 buckets, and skipped 2 lines.

        Fitted components
          weight  mean gap  rate (1/s)
           1.000   24.83ms       40.27
        The fit's largest error in the chance of sleeping is 1.14%.

        Recording slow.txt
        Read 30 gaps into 30 buckets.

        Fitted components
          weight  mean gap  rate (1/s)
           1.000   886.7ms       1.128
        The fit's largest error in the chance of sleeping is 2.09%.

        Expected cost for the fleet, in uJ per second for each device
          timeout  idle  sleep  transition  latency  total
              2ms  1989  405.3       27970     6992  37357
             10ms  4577  282.0        5301     1325  11485
             30ms  6071  210.9        1751    437.9   8471  <- chosen

        Expected cost for each recording, in uJ per second
          devices  sleeps  chosen  current  own timeout  own cost  recording
                1  <0.01%   10507    10500         30ms     10507  short.txt
                1  29.88%   13528    11405         30ms     13528  -
                1  96.67%    1378     1681          2ms      1085  slow.txt

        Chosen:  30ms costs 8471 uJ per second.
        Current: 60ms costs 7862 uJ per second.
        The current timeout is outside the allowed range.
        Changing to 30ms adds 608.9 uJ per second. No allowed candidate is as cheap as the current timeout.

        """,
      stderr: """
        sleepfit: -: skipped line 1: expected a whole number of microseconds
        sleepfit: -: skipped line 53: the gap is negative
        sleepfit: left out the candidate 60ms, which is outside the allowed range

        """,
    }
  })
}

test "a tab in a recording's name is replaced in its heading, its row and its warning"
    with scenarios {
  timeouts = "--min-timeout 10ms --max-timeout 60ms --current 35ms --step 20ms"
  with_tool(() => {
    write_file("unit\t7.txt", "3000\n1000\n14000\n")
    write_file("b.txt", bursts(12, 80_000.0))
    run = sleepfit("'unit\t7.txt' b.txt --devices 1 --devices 2 {free} {timeouts}")
    expect run.exit_code == 0 and run.stderr == ""
    expect run.stdout.starts_with("Recording unit\u{fffd}7.txt\n")
    expect fleet_part(run) == """
        timeout  idle  sleep  transition  latency  total
           20ms     0      0           0        0      0
           35ms     0      0           0        0      0  <- chosen, current
           40ms     0      0           0        0      0
           60ms     0      0           0        0      0

      Expected cost for each recording, in uJ per second
        devices  sleeps  chosen  current  own timeout  own cost  recording
              1   0.31%       0        0         60ms         0  unit\u{fffd}7.txt
              2  64.03%       0        0         60ms         0  b.txt

      Chosen:  35ms costs 0 uJ per second.
      Current: 35ms costs 0 uJ per second.
      Keep the current timeout.
      Warning: unit\u{fffd}7.txt: one gap, 14000, is 77.78% of the recorded time. Check that it's real.

      """
  })
}

test "one device among a billion pays for the compromise" with scenarios {
  devices = "--devices 1000000000 --devices 1"
  with_recordings(() => {
    run = sleepfit("quiet.txt busy.txt {devices} {three_candidates} --candidate 40ms")
    expect run.exit_code == 0 and run.stdout.starts_with("Recording quiet.txt\n")
    expect fleet_part(run) == """
        timeout   idle  sleep  transition  latency  total
            5ms  20.27  499.0       137.9    34.49  691.7  <- chosen
           20ms  72.82  496.5       132.5    33.13  735.0  <- current
           40ms  142.2  493.2       131.6    32.91  799.9
           80ms  279.5  486.7       129.9    32.47  928.5

      Expected cost for each recording, in uJ per second
              devices  sleeps  chosen  current  own timeout  own cost  recording
        1,000,000,000  72.35%   691.7    735.0          5ms     691.7  quiet.txt
                    1  78.74%   13009     9780         80ms      7429  busy.txt

      Chosen:  5ms costs 691.7 uJ per second.
      Current: 20ms costs 735.0 uJ per second.
      Changing to 5ms saves 43.27 uJ per second (5.89%).

      """
  })
}

test "a fleet is refused if no candidate is allowed, or a cost per second overflows"
    with scenarios {
  with_tool(() => {
    expect sleepfit("gaps gaps --candidate 999us") == CommandResult {
      exit_code: 2,
      stderr: """
        sleepfit: left out the candidate 999us, which is outside the allowed range
        sleepfit: no candidate is within the allowed range

        """,
    }

    expect sleepfit("gaps --idle-power 1e306").exit_code == 0
    expect sleepfit("gaps gaps --idle-power 1e306")
      == refusal("the powers or prices are so large that the costs overflow")
    expect sleepfit("gaps gaps --idle-power 1e305 --devices 1000000000 --devices 9").exit_code == 0
  })
}

test "each recording is fitted and advised as if alone, and their order changes nothing" (
  recordings: DrawnFleet,
  seed: Int,
) with scenarios {
  given = List.filled_by(recordings.size, index => index)
  var shuffled = copy given, rng = random.new(seed)
  rng.shuffle(edit shuffled)
  with_tool(() => {
    write_fleet(recordings)
    report = sleepfit(fleet_arguments(recordings, given)).stdout
    reordered = sleepfit(fleet_arguments(recordings, shuffled)).stdout
    expect reordered.lines().sorted() == report.lines().sorted()

    for index in given {
      alone = sleepfit("{index}.txt").stdout
      fit = alone.cut_text("\nExpected cost").0
      expect report.contains("Recording {index}.txt\n{fit}\n")
      expect reordered.contains("Recording {index}.txt\n{fit}\n")

      row = report.lines().last_where(line => line.ends_with("{index}.txt")) else panic("no row")
      expect alone.contains("\nChosen:  {row.words().list()[4]} ")
    }
  })
}
