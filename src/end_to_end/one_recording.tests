// The report and the advice for one recording.
import server/scenarios { CommandResult, write_file }
import ../main { with_tool }
import ../samples { draw_gaps }
import ./drawn { within }
import ./recordings { as_lines, long_gaps, with_recordings }
import ./tool {
  ending, free, missed_pauses_warning, one_gap_warning, refusal, sleepfit, three_candidates,
}

// Gaps that average 10 microseconds are likeliest at a rate of ln 1.1 per microsecond, so one
// outlasts 20 microseconds with a chance of 1.1^-20. The costs were worked out from that.
test "a whole report" with scenarios {
  with_tool(() => {
    timeouts = "--min-timeout 0s --current 20us --candidate 50us --candidate 0s --candidate 20us"
    expect sleepfit(timeouts, input: "0\n4\n10\n26\n") == CommandResult {
      stdout: """
        Read 4 gaps into 4 buckets.

        Fitted components
          weight  mean gap  rate (1/s)
           1.000   10.49us       95310
        The fit's largest error in the chance of sleeping is 16.61%.

        Expected cost per gap, in uJ
          timeout   sleeps     idle      sleep  transition  latency  total
              0us  100.00%        0   0.005246       400.0    100.0  500.0
             20us   14.86%  0.09379  0.0007798       59.46    14.86  74.42  <- current
             50us    0.85%   0.1092   4.469e-5       3.407   0.8519  4.369  <- chosen

        Chosen:  50us costs 4.369 uJ per gap, and sleeps in 0.85% of gaps.
        Current: 20us costs 74.42 uJ per gap, and sleeps in 14.86% of gaps.
        Changing to 50us saves 70.05 uJ per gap (94.13%).
        Warning: one gap, 26, is 65.00% of the recorded time. Check that it's real.
        Warning: no gap is as long as 50us. Check that the recording missed no pauses.

        """,
    }
  })
}

test "one recording gets its usual report, however many devices it stands for" with scenarios {
  with_recordings(() => {
    expect sleepfit("slow.txt --devices 40 {three_candidates}") == CommandResult {
      stdout: """
        Read 30 gaps into 30 buckets.

        Fitted components
          weight  mean gap  rate (1/s)
           1.000   886.7ms       1.128
        The fit's largest error in the chance of sleeping is 2.09%.

        Expected cost per gap, in uJ
          timeout  sleeps   idle  sleep  transition  latency  total
              5ms  99.44%  52.35  440.9       397.8    99.44  990.4  <- chosen
             20ms  97.77%  207.6  433.5       391.1    97.77   1130  <- current
             80ms  91.37%  803.2  405.1       365.5    91.37   1665

        Chosen:  5ms costs 990.4 uJ per gap, and sleeps in 99.44% of gaps.
        Current: 20ms costs 1130 uJ per gap, and sleeps in 97.77% of gaps.
        Changing to 5ms saves 139.6 uJ per gap (12.35%).

        """,
    }

    // It may cover no time, and its messages don't name it.
    for input in ["0\n-5\n0\n", ""] {
      write_file("log", input)
      for arguments in ["--devices 7", "- --devices 1", "log --devices 1000000000"] {
        expect sleepfit(arguments, input) == sleepfit("", input)
      }
    }
  })
}

test "periodic gaps get a warning" with scenarios {
  with_tool(() => {
    run = sleepfit("", input: "1000000\n".repeat(50))
    expect run.exit_code == 0 and run.stdout.contains("Warning: that's a poor fit")
  })
}

test "the advice says when to keep the setting, and when a change doesn't pay" with scenarios {
  with_tool(() => {
    kept = sleepfit("--current 1ms", input: long_gaps)
    expect kept.stdout.contains("<- chosen, current\n")
    expect ending(kept) == ["Keep the current timeout.", one_gap_warning(3_000_000, "75.00%")]

    forced = sleepfit("--current 0s", input: long_gaps).stdout
    expect forced.contains("outside the allowed range.\nChanging to 1ms adds 9.7")

    expect ending(sleepfit("{free} --candidate 1s --candidate 2s gaps")) == [
      "Changing to 2s makes no difference to the cost.",
      one_gap_warning(2000, "95.24%"),
      missed_pauses_warning("2s"),
    ]
  })
}

// With these bursts and pauses the cost is least near 22 ms, between the round 20 ms and 25 ms.
test "a setting that beats every round number is kept" with scenarios {
  gaps = as_lines(draw_gaps([(0.9, 4500.0), (0.1, 250_000.0)], 5000))
  with_tool(() => {
    report = sleepfit("--current 22ms", input: gaps).stdout
    expect report.contains("Chosen:  22ms ") and report.ends_with("Keep the current timeout.\n")

    // It isn't added to the user's own list, and the report admits what the change costs.
    listed = sleepfit("--current 22ms --candidate 20ms --candidate 25ms", input: gaps).stdout
    expect listed.ends_with("No allowed candidate is as cheap as the current timeout.\n")
  })
}

test "a cheaper candidate that the device doesn't allow is left out" with scenarios {
  with_tool(() => {
    left_out = "sleepfit: left out the candidate 999us, which is outside the allowed range\n"
    run = sleepfit("--candidate 999us --candidate 7ms", input: long_gaps)
    expect run.exit_code == 0 and run.stderr == left_out and run.stdout.contains("Chosen:  7ms ")
    expect sleepfit("--candidate 999us", input: long_gaps) == CommandResult {
      exit_code: 2,
      stderr: "{left_out}sleepfit: no candidate is within the allowed range\n",
    }
  })
}

test "an expected cost that overflows is refused" with scenarios {
  with_tool(() => {
    expect sleepfit("--idle-power 1e308 --max-timeout 10s --current 100ms", input: long_gaps)
      == refusal("the powers or prices are so large that the costs overflow")
  })
}
