#!/bin/sh
# Runs the built program, $PROGRAM, on long recordings and on the widest one.
set -eu

sleepfit() {
  "$PROGRAM" --idle-power 10.5 --sleep-power 0.5 --transition-energy 400 --wake-latency 2ms \
    --latency-price 50 --current 500ms "$@"
}

expect_line() {
  grep -q -- "$1" out || { echo "expected '$1', but got: $(cat out)"; exit 1; }
}

# Five million gaps, evenly spread over the quantiles of two exponentials: 90% with a mean of 4.5 ms
# and 10% with a mean of 250 ms. The best timeout is 21.7 ms, and 20 ms is the nearest candidate.
awk 'function spread(count, mean) {
  for (i = 0.5; i < count; i++) printf "%d\n", -mean * log(i / count)
} BEGIN { spread(4500000, 4500); spread(500000, 250000) }' \
  | sleepfit --min-timeout 1ms --max-timeout 2s > out
expect_line '^Read 5,000,000 gaps'
expect_line '0\.9000 *4\.500ms'
expect_line '0\.1000 *250\.0ms'
expect_line '^Chosen:  20ms '

# Five million gaps, of which a timer causes 7%. From 60 ms up, only the two long kinds sleep.
awk 'BEGIN {
  for (round = 0; round < 5000; round++) {
    for (i = 0.5; i < 928; i++) printf "%d\n", -500 * log(i / 928)
    for (i = 0; i < 70; i++) print 50000
    print 400000; print 1600000
  }
}' | sleepfit --min-timeout 20ms --max-timeout 100ms --current 100ms > out
expect_line '^Read 5,000,000 gaps'
expect_line '^Warning: on the recorded gaps themselves, 60ms costs 22\.75% less'
expect_line '^There 60ms costs 44\.82 uJ per gap, the chosen 58\.02, and the current 45\.62\.$'

# A gap in every bucket, against a range of 30,000 years. Six components can't follow that.
awk 'BEGIN { for (gap = 0.49; gap < 9.22e18; gap *= 1.001) printf "%.0f\n", gap }' \
  | sleepfit --min-timeout 0s --max-timeout 262800000h > out
expect_line '^Read [0-9,]* gaps into [0-9]* buckets\.$'
expect_line '^Warning: .* poor fit'
expect_line '^Chosen:  '

# A fleet of 300 recordings, each of another length, and five million gaps on standard input. That
# one stands for nearly all the devices, so the fleet gets its timeout.
awk 'BEGIN {
  for (unit = 1; unit <= 300; unit++) {
    for (i = 0.5; i < 100; i++) printf "%d\n", -1000 * unit * log(i / 100) > ("unit" unit)
    close("unit" unit)
  }
}'
set -- - --devices 1000000000
for file in unit*; do set -- "$@" "$file" --devices 1; done
awk 'function spread(count, mean) {
  for (i = 0.5; i < count; i++) printf "%d\n", -mean * log(i / count)
} BEGIN { spread(4500000, 4500); spread(500000, 250000) }' \
  | sleepfit --min-timeout 1ms --max-timeout 2s "$@" > out
expect_line '^Read 5,000,000 gaps'
expect_line '^  1,000,000,000 .* 20ms .*  -$'
expect_line ' 500ms .*  unit1$'
expect_line ' 2s .*  unit30$'
expect_line ' 1ms .*  unit300$'
expect_line '^Chosen:  20ms costs .* uJ per second\.$'

# The same fleet in steps. The ends of the range move inward, to 7 ms and 1.995 s.
awk 'function spread(count, mean) {
  for (i = 0.5; i < count; i++) printf "%d\n", -mean * log(i / count)
} BEGIN { spread(4500000, 4500); spread(500000, 250000) }' \
  | sleepfit --min-timeout 1ms --max-timeout 2s --step 7ms "$@" > out
expect_line ' 1\.995s .*  unit1$'
expect_line ' 7ms .*  unit300$'
expect_line '^Chosen:  21ms costs .* uJ per second\.$'

# A range of 30,000 years has nearly 10^18 of the shortest step, and every candidate is one of them.
sleepfit --min-timeout 0s --max-timeout 262800000h unit1 > unmoved
sleepfit --min-timeout 0s --max-timeout 262800000h --step 1us unit1 > out
cmp unmoved out

# Five million gaps of 1 ms, and one that's a microsecond longer than all of them together.
awk 'BEGIN { for (i = 0; i < 5000000; i++) print 1000; print "5000000001" }' \
  | sleepfit --min-timeout 1ms --max-timeout 2h --candidate 2h > out
expect_line '^Warning: one gap, 5000000001, is 50\.00% of the recorded time\.'
expect_line '^Warning: no gap is as long as 7200s\.'

# Every recording of the fleet is checked, and none has a gap of a minute.
sleepfit --min-timeout 1ms --max-timeout 60s --candidate 60s unit* > out
printf 'Warning: %s: no gap is as long as 60s. Check that the recording missed no pauses.\n' unit* \
  > expected
tail -n 300 out | cmp - expected
