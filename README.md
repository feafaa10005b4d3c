# sleepfit

A battery device saves energy by entering deep sleep once it has been idle for some time, which is its *timeout*. If it sleeps too soon, it wastes energy on waking and delays the next request. If it waits too long, it wastes energy idling.

sleepfit is a command that tells a firmware engineer which timeout to use. You give it a recording of the device's idle gaps, and what each state costs. It fits a mixture of exponentials to the gaps, chooses the candidate timeout with the lowest expected energy, and compares that with your current setting. Given several recordings, it chooses one timeout for the whole fleet.

## Running it
A recording has one gap on each line, in whole microseconds, and comes from a file or standard input. These commands build the program, make up a recording with bursts and pauses, and ask for advice:

```sh
stet release -o out/sleepfit

spread() { awk -v n=$1 -v mean=$2 'BEGIN { for (i = 0.5; i < n; i++) print int(-mean * log(i / n)) }'; }
{ spread 1000 4500; spread 100 250000; } > gaps.txt

out/sleepfit gaps.txt --idle-power 10.5 --sleep-power 0.5 --transition-energy 400 \
  --wake-latency 2ms --latency-price 50 --min-timeout 10ms --max-timeout 50ms --current 50ms
```
```text
Read 1,100 gaps into 174 buckets.

Fitted components
   weight  mean gap  rate (1/s)
   0.9090   4.499ms       222.3
  0.09100   248.9ms       4.017
The fit's largest error in the chance of sleeping is 0.08%.

Expected cost per gap, in uJ
  timeout  sleeps   idle  sleep  transition  latency  total
     10ms  18.59%  47.66  11.10       74.35    18.59  151.7
     12ms  14.98%  51.15  10.93       59.94    14.98  137.0
     15ms  11.81%  55.32  10.74       47.23    11.81  125.1
     20ms   9.46%  60.80  10.48       37.86    9.464  118.6  <- chosen
     25ms   8.58%  65.50  10.25       34.33    8.581  118.7
     30ms   8.18%  69.89  10.04       32.73    8.182  120.8
     40ms   7.76%  78.24  9.645       31.05    7.762  126.7
     50ms   7.45%  86.22  9.265       29.78    7.445  132.7  <- current

Chosen:  20ms costs 118.6 uJ per gap, and sleeps in 9.46% of gaps.
Current: 50ms costs 132.7 uJ per gap, and sleeps in 7.45% of gaps.
Changing to 20ms saves 14.12 uJ per gap (10.64%).
```

The last line is the advice. Every option in that command is required:

| Option | What it gives |
|-|-|
| `--idle-power`, `--sleep-power` | The power that's drawn while idle and in deep sleep, in milliwatts. |
| `--transition-energy` | The energy to enter sleep and wake again, in microjoules. |
| `--wake-latency` | The time by which waking delays a request. |
| `--latency-price` | The price of each millisecond of that delay, in microjoules. |
| `--min-timeout`, `--max-timeout` | The range of timeouts that the device allows. |
| `--current` | The timeout that it uses now. |

Times take a unit, as in `250us`, `2ms` or `1.5s`, and have to come to whole microseconds. In a recording, a number with an exponent, such as `1.05042e+06`, is skipped like any other unreadable line, so don't log gaps with `%g`.

| Exit code | Meaning |
|-|-|
| 0 | The report is complete. |
| 1 | The report is complete, but negative or unreadable lines were skipped. Standard error lists them. |
| 2 | There's no report, because of a bad option, an unreadable file, no gaps or allowed candidates, a fleet's recording whose gaps are all 0, or a cost that overflows. |
| 3 | The report couldn't be written. |

## How it chooses
A gap costs the idle power until the timeout. If it lasts longer, it also costs the sleep power for the rest, one transition, and the price of the wake latency.

The candidates are the ends of the allowed range, ten round numbers in each decade between them, and the current setting if it's allowed. If the device only has certain settings, give each one with `--candidate`, or see [Steps](#steps) if they're evenly spaced. Your current setting isn't added to candidates that you list.

If your current setting is an allowed candidate, and ties for the lowest expected cost, you're told to keep it. Any other tie goes to the longest timeout.

## The check against the recorded gaps
A mixture of exponentials can't describe gaps that cluster around a period, so the report warns if the fit is poor. A small cluster, as from a timer, can pass that test and still make the advice wrong. So the report also checks the choice against the recording itself, and may end like this:

```text
Warning: on the recorded gaps themselves, 60ms costs 22.75% less than the chosen timeout.
There 60ms costs 44.82 uJ per gap, the chosen 58.02, and the current 45.62.
```

Those three figures are *recorded costs*: the mean of what each gap that was read would have cost, by its own length and not its bucket. A gap that's just as long as the timeout sleeps. The *rivals* are the allowed candidates, and the current setting if it's allowed, even if you list candidates without it. The best rival has the lowest recorded cost, and is the longest of any that tie. The warning appears if it saves more than 2% of the chosen timeout's recorded cost.

The warning changes neither the choice nor the exit code. On a hundred gaps or fewer it may be chance, so record more before you act on it.

## Warnings about a recording
The advice is only as good as the recording, so two more warnings may come at the very end of the report. They go by each gap's own length, and change no other line, nor the exit code.

```text
Warning: one gap, 3600000000, is 99.83% of the recorded time. Check that it's real.
```
This appears if the longest gap is more than half of the sum of the gaps. One stray line, such as -1 logged as `4294967295`, can decide the advice or silence the check against the recorded gaps. The recording can't say whether the gap is real, so it's still used. Search for those digits, and if the line is wrong, remove it and run again.

```text
Warning: no gap is as long as 10s. Check that the recording missed no pauses.
```
This appears if the chosen timeout is longer than `--current`, and also longer than every gap. You're then being told never to sleep in gaps like these, which is only right if the device has no longer ones. The capture may have stopped too soon, or the long gaps may have been skipped.

A report without them can still be wrong. Several stray gaps can each stay under half, and a short recording can mislead without either warning.

## Fleets
If one firmware ships to busy and quiet devices, don't join their recordings, since a quiet device's gaps cover far more time than as many of a busy one's. Name each recording instead. One of them may be `-`, for standard input. `--devices` says how many devices a recording stands for, from 1 to 1,000,000,000. Give it once for each recording, in the same order, or leave it out for 1 each. This example uses `spread` from the first one:

```sh
{ spread 480 20000; spread 20 400000; } > busy.txt
{ spread 150 2000; spread 350 3000000; } > quiet.txt

out/sleepfit busy.txt quiet.txt --devices 9000 --devices 1000 \
  --idle-power 10.5 --sleep-power 0.5 --transition-energy 400 --wake-latency 2ms \
  --latency-price 50 --min-timeout 5ms --max-timeout 150ms --current 20ms \
  --candidate 5ms --candidate 20ms --candidate 80ms --candidate 150ms
```
The report shows each recording's own fit, and then:
```text
Expected cost for the fleet, in uJ per second for each device
  timeout  idle  sleep  transition  latency  total
      5ms  1202  442.8        8106     2027  11778
     20ms  3494  333.6        4038     1010   8875  <- current
     80ms  5899  219.1       528.8    132.2   6779  <- chosen
    150ms  6578  186.8       298.2    74.54   7137

Expected cost for each recording, in uJ per second
  devices  sleeps  chosen  current  own timeout  own cost  recording
    9,000   5.02%    7429     9780         80ms      7429  busy.txt
    1,000  68.13%   928.5    735.0          5ms     691.7  quiet.txt

Chosen:  80ms costs 6779 uJ per second.
Current: 20ms costs 8875 uJ per second.
Changing to 80ms saves 2096 uJ per second (23.62%).
```

A recording's *cost per second* is its expected cost per gap, divided by its fitted mean gap. The *fleet's cost* is the mean of those, weighted by devices, and the allowed candidate for which that's least is chosen.

The second table shows who pays for the compromise. `sleeps` is the chance of sleeping under the chosen timeout, and `own timeout` is the candidate that costs that recording least, with ties settled as for the choice. Here the quiet devices spend 928.5 uJ per second, and could have spent 691.7.

The check against the recorded gaps is made once, for the fleet. There a recording's cost per second is what all its gaps would have cost, divided by their total length, and the fleet's is again the mean by devices.

The [warnings about a recording](#warnings-about-a-recording) are given for each one, in your order and with its name, as in `Warning: busy.txt: one gap, …`. The one about missed pauses goes by the fleet's chosen timeout.

A message about a recording names it, as in `sleepfit: busy.txt: skipped line 3: the gap is negative`. There's no report if any recording can't be read, has no gaps, or has only gaps of 0. With just one recording, `--devices` changes nothing.

## Steps
If you set the timeout in whole steps, give the step, as in `--step 10ms`. It's written like the other times, and can't be 0. Any timeout that you're told to change to is then a multiple of it.

Before anything is priced, each candidate within the allowed range, listed or not, is moved to the nearest multiple that's also within the range. If two are as near, it goes to the longer, and 0 is a multiple. So with a step of 10ms and a range of 11ms to 49ms, 12ms becomes 20ms, 25ms becomes 30ms, and 49ms becomes 40ms. Candidates that become the same share a row. A listed candidate outside the range is left out, and isn't moved. If no multiple is within the range, there's no report.

The choice, the check against the recorded gaps and a fleet's `own timeout` all go by the moved candidates. `--current` is still priced as you gave it, and is still a rival if it's allowed.

There's one exception, so that you're never told to change for no gain. If you list no candidates, and your current setting is allowed and costs no more than any moved candidate, it's chosen even if it isn't a multiple. It then has a row of its own, and the report says to keep it. A fleet's `own timeout` is a multiple even then.

## What's proved
The proofs cover every run that finishes, starting from the options as they were parsed. An expected cost here is whatever the program's formula gives for your device and the fitted mixtures.

- **Reading.** A line counts as a gap exactly when it's a whole number from 0 to 2^63 - 1. Any other line is skipped, with one message unless it's blank. A read that fails partway is never taken for the whole recording.
- **Buckets.** Every gap is in exactly one bucket, and the counts add up to the number of gaps read.
- **The fit.** After every step, the weights are nonnegative and sum to one, to within 1e-14. A fleet's recordings are each fitted alone, and keep their own `--devices`.
- **The choice.** The chosen timeout is allowed, and no allowed candidate has a lower expected cost. It's a candidate, or else a current setting that's kept under `--step`.
- **Keeping your setting.** If it's allowed, and you haven't listed candidates that leave it out, you're told to change only to a timeout that costs less. Any other tie goes to the longest.
- **Steps.** Each allowed candidate moves to the nearest multiple within the range, and any change that's advised is to a multiple.
- **Rivals.** The check finds a rival exactly when one would have saved more than 2% on the recorded gaps, and it finds the cheapest. The order of a fleet's recordings doesn't change the recorded costs that it compares.
- **Doubtful recordings.** The checks for one gap and for missed pauses each call for a warning exactly when [described above](#warnings-about-a-recording).
- **Exit codes.** The code is 0 or 1 exactly when the report was written, and then it's 0 exactly when no line was skipped.

Some rules hold because they're checked on every run. A step of the fit is refused if it would make a weight negative or lower the likelihood, and there's no report if a cost overflows.

## What's only tested
- **That the fit is a good one.** Tests recover known mixtures of one to six components, but a descent can stop short of the best fit.
- **The formulas for expected costs.** Tests compare them with a numerical integral, a simulated device and, for a fleet, a plain sum.
- **The text of the report and the messages.** That includes every printed figure, and that each warning is printed when its check calls for it.
- **The rest of a fleet's report.** Tests check that each own timeout is the cheapest for its recording, and that the recordings' order changes no expected cost.
- **The inputs.** Parsing the options, opening a file, splitting it into lines and picking the round candidates are only tested.
- **That it doesn't crash, or refuse for an overflow that isn't real.** Tests try the largest values, five million gaps and a fleet of 301 recordings.

`stet prove --list-claims` lists the claims in full, and `stet test --scripts` runs the tests.
