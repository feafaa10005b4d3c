// Which timeout is chosen when several cost the same.
import server/scenarios { write_file }
import ../main { with_tool }
import ./recordings { bursts, with_recordings }
import ./tool {
  ending, fleet_part, free, missed_pauses_warning, one_gap_warning, own_timeouts, priced_part,
  sleepfit,
}

// These gaps average 41 ms, and it takes 50 ms of sleep to repay a wake-up, so the longest timeout
// is the best. At 1.5 s the cost is already the same to sixteen digits.
test "the best setting isn't given up for a rounding error" with scenarios {
  with_tool(() => {
    run = sleepfit("--current 2s", input: "5000\n20000\n40000\n99000\n")
    expect ending(run) == ["Keep the current timeout.", one_gap_warning(99_000, "60.37%")]
  })
}

test "a saving is no tie, however small it is" with scenarios {
  with_tool(() => {
    run = sleepfit("--min-timeout 10ms --max-timeout 30ms --current 15ms", bursts(50, 1000.0))
    expect run.exit_code == 0 and run.stderr == ""
    expect priced_part(run) == """
        timeout  sleeps   idle      sleep  transition    latency  total
           10ms  <0.01%  10.38   2.006e-5     0.01623   0.004057  10.40
           12ms  <0.01%  10.38   2.654e-6    0.002147  0.0005368  10.39
           15ms  <0.01%  10.38   1.278e-7   0.0001034   2.584e-5  10.38  <- current
           20ms  <0.01%  10.38  8.138e-10    6.584e-7   1.646e-7  10.38
           25ms  <0.01%  10.38  5.184e-12    4.194e-9   1.048e-9  10.38
           30ms  <0.01%  10.38     <1e-12   2.671e-11  6.678e-12  10.38  <- chosen

      Chosen:  30ms costs 10.38 uJ per gap, and sleeps in <0.01% of gaps.
      Current: 15ms costs 10.38 uJ per gap, and sleeps in <0.01% of gaps.
      Changing to 30ms saves 0.0001267 uJ per gap (<0.01%).
      Warning: no gap is as long as 30ms. Check that the recording missed no pauses.

      """
  })
}

test "if sleeping changes nothing, an allowed candidate is kept, or else the longest is chosen"
    with scenarios {
  with_tool(() => {
    no_effect = "--sleep-power 10.5 --transition-energy 0 --latency-price 0"
    for listed in ["", "--candidate 2s --candidate 500ms --candidate 1ms"] {
      expect ending(sleepfit("{no_effect} {listed}", input: "1000\n"))
        == ["Keep the current timeout.", one_gap_warning(1000, "100.00%")]
    }

    expect ending(sleepfit("{no_effect} --current 0s", input: "1000\n")) == [
      "The current timeout is outside the allowed range.",
      "Changing to 2s makes no difference to the cost.",
      one_gap_warning(1000, "100.00%"),
      missed_pauses_warning("2s"),
    ]
  })
}

test "a tie goes to the longest listed candidate, if the current setting isn't listed"
    with scenarios {
  listed = "--candidate 40ms --candidate 10ms --candidate 20ms"
  with_tool(() => {
    run = sleepfit("{free} --max-timeout 1s --current 5ms {listed}", bursts(12, 4000.0))
    expect run.exit_code == 0 and run.stderr == ""
    expect priced_part(run) == """
        timeout  sleeps  idle  sleep  transition  latency  total
           10ms   7.49%     0      0           0        0      0
           20ms   0.56%     0      0           0        0      0
           40ms  <0.01%     0      0           0        0      0  <- chosen

      Chosen:  40ms costs 0 uJ per gap, and sleeps in <0.01% of gaps.
      Current: 5ms costs 0 uJ per gap, and sleeps in 27.37% of gaps.
      Changing to 40ms makes no difference to the cost.
      Warning: no gap is as long as 40ms. Check that the recording missed no pauses.

      """
  })
}

// From 50 ms up, the chance of sleeping is too small to show in a cost.
test "a setting that ties with every longer timeout is kept" with scenarios {
  with_tool(() => {
    run = sleepfit("--min-timeout 10ms --max-timeout 60s --current 50ms", bursts(1000, 1000.0))
    expect run.exit_code == 0 and run.stderr == ""
    expect run.stdout.ends_with("""
            60s   0.00%  10.50          0           0          0  10.50

      Chosen:  50ms costs 10.50 uJ per gap, and sleeps in <0.01% of gaps.
      Current: 50ms costs 10.50 uJ per gap, and sleeps in <0.01% of gaps.
      Keep the current timeout.

      """)
  })
}

test "a fleet keeps a setting that ties, and so does each of its recordings" with scenarios {
  with_tool(() => {
    write_file("a.txt", bursts(200, 1000.0))
    write_file("b.txt", bursts(100, 500.0))
    run = sleepfit("a.txt b.txt --min-timeout 10ms --max-timeout 200ms --current 80ms")
    expect run.exit_code == 0 and run.stderr == ""
    expect fleet_part(run) == """
        timeout   idle      sleep  transition   latency  total
           10ms  10500    0.01109       8.895     2.224  10511
           12ms  10500   0.001494       1.198    0.2996  10501
           15ms  10500   7.389e-5     0.05925   0.01481  10500
           20ms  10500   4.922e-7   0.0003947  9.866e-5  10500
           25ms  10500   3.279e-9    2.629e-6  6.572e-7  10500
           30ms  10500  2.184e-11    1.751e-8  4.378e-9  10500
           40ms  10500     <1e-12      <1e-12    <1e-12  10500
           50ms  10500     <1e-12      <1e-12    <1e-12  10500
           60ms  10500     <1e-12      <1e-12    <1e-12  10500
           80ms  10500     <1e-12      <1e-12    <1e-12  10500  <- chosen, current
          100ms  10500     <1e-12      <1e-12    <1e-12  10500
          120ms  10500     <1e-12      <1e-12    <1e-12  10500
          150ms  10500     <1e-12      <1e-12    <1e-12  10500
          200ms  10500     <1e-12      <1e-12    <1e-12  10500

      Expected cost for each recording, in uJ per second
        devices  sleeps  chosen  current  own timeout  own cost  recording
              1  <0.01%   10500    10500         80ms     10500  a.txt
              1  <0.01%   10500    10500         80ms     10500  b.txt

      Chosen:  80ms costs 10500 uJ per second.
      Current: 80ms costs 10500 uJ per second.
      Keep the current timeout.

      """
  })
}

test "a setting between steps is kept on a tie, with a row of its own" with scenarios {
  timeouts = "--min-timeout 10ms --max-timeout 200ms --current 85ms --step 20ms"
  with_tool(() => {
    run = sleepfit(timeouts, bursts(1000, 1000.0))
    expect run.exit_code == 0 and run.stderr == ""
    expect priced_part(run) == """
        timeout  sleeps   idle     sleep  transition   latency  total
           20ms  <0.01%  10.50  1.031e-9    8.249e-7  2.062e-7  10.50
           40ms  <0.01%  10.50    <1e-12      <1e-12    <1e-12  10.50
           60ms  <0.01%  10.50    <1e-12      <1e-12    <1e-12  10.50
           80ms  <0.01%  10.50    <1e-12      <1e-12    <1e-12  10.50
           85ms  <0.01%  10.50    <1e-12      <1e-12    <1e-12  10.50  <- chosen, current
          100ms  <0.01%  10.50    <1e-12      <1e-12    <1e-12  10.50
          120ms  <0.01%  10.50    <1e-12      <1e-12    <1e-12  10.50
          160ms  <0.01%  10.50    <1e-12      <1e-12    <1e-12  10.50
          200ms  <0.01%  10.50    <1e-12      <1e-12    <1e-12  10.50

      Chosen:  85ms costs 10.50 uJ per gap, and sleeps in <0.01% of gaps.
      Current: 85ms costs 10.50 uJ per gap, and sleeps in <0.01% of gaps.
      Keep the current timeout.

      """
  })
}

test "an own timeout is a multiple, even if a setting between steps ties" with scenarios {
  timeouts = "--min-timeout 10ms --max-timeout 200ms --step 20ms"
  with_recordings(() => {
    for (current, own) in [("85ms", "200ms"), ("80ms", "80ms")] {
      run = sleepfit("short.txt slow.txt {free} {timeouts} --current {current}")
      expect ending(run) == ["Keep the current timeout."]
      expect own_timeouts(run) == ["{own}", "{own}"]
    }
  })
}
