#!/bin/sh
# Tests the output and exit codes of the built program, $PROGRAM. It runs in an empty folder.
set -eu

# Runs a command, saves what it prints in the files out and err, and checks its exit code.
expect_exit() {
  expected_code=$1
  shift
  code=0
  "$@" > out 2> err || code=$?
  if [ "$code" != "$expected_code" ]; then
    echo "$*: expected exit code $expected_code, but got $code: $(cat err)"
    exit 1
  fi
}

expect_text() {
  grep -qF -- "$2" "$1" || { echo "expected '$2' in $1, but got: $(cat "$1")"; exit 1; }
}

sleepfit() {
  "$PROGRAM" --idle-power 10.5 --sleep-power 0.5 --transition-energy 400 --wake-latency 2ms \
    --latency-price 50 --min-timeout 1ms --max-timeout 2s --current 500ms "$@"
}

printf '100\n-5\n2000\n' > gaps
expect_exit 1 sleepfit gaps
expect_text out 'Read 2 gaps'
expect_text err 'skipped line 2: the gap is negative'

expect_exit 2 sleepfit missing
expect_text err 'no such file or folder'

mkdir folder
expect_exit 2 sleepfit gaps folder
expect_text err 'sleepfit: gaps: skipped line 2: the gap is negative'
expect_text err '"folder": '

if [ -w /dev/full ]; then
  to_full_disk() { sleepfit gaps "$@" > /dev/full; }
  expect_exit 3 to_full_disk
  expect_text err 'the report is incomplete'
  expect_exit 3 to_full_disk gaps
  expect_text err 'the report is incomplete'
fi

expect_exit 0 "$PROGRAM" --help
expect_text out usage
expect_text out 'Several recordings are a fleet.'
expect_text out '--devices N'
expect_text out '--step TIME'
expect_text out "For a device that's set in steps"
