# sleepfit

Picks the timeout after which a battery device should enter deep sleep. It buckets a recording of idle gaps, fits a mixture of exponentials by gradient descent, and chooses the candidate timeout with the lowest expected energy. Given several recordings, it picks one timeout for the whole fleet.

## Running it
Build it with `stet release -o out/sleepfit`. A recording has one gap on each line, in whole microseconds, and comes from a file or standard input. A number with an exponent, such as `1.05042e+06`, is skipped like any other unreadable line, so don't log gaps with `%g`. This makes one up, with bursts and pauses:

```sh
awk 'BEGIN { for (i = 0.5; i < 1000; i++) print int(-4500 * log(i / 1000))
             for (i = 0.5; i < 100; i++) print int(-250000 * log(i / 100)) }' |
out/sleepfit --idle-power 10.5 --sleep-power 0.5 --transition-energy 400 \
  --wake-latency 2ms --latency-price 50 --min-timeout 10ms --max-timeout 50ms --current 50ms
```
```text
Read 1,100 gaps into 174 buckets.

Fitted components
   weight  mean gap  rate (1/s)
   0.9090   4.499ms       222.3
  0.09100   248.9ms       4.017
The fit's largest error in the chance of sleeping is 0.08%.

Expected cost per gap, in uJ
  timeout  sleeps   idle  sleep  transition  latency  total
     10ms  18.59%  47.66  11.10       74.35    18.59  151.7
     12ms  14.98%  51.15  10.93       59.94    14.98  137.0
     15ms  11.81%  55.32  10.74       47.23    11.81  125.1
     20ms   9.46%  60.80  10.48       37.86    9.464  118.6  <- chosen
     25ms   8.58%  65.50  10.25       34.33    8.581  118.7
     30ms   8.18%  69.89  10.04       32.73    8.182  120.8
     40ms   7.76%  78.24  9.645       31.05    7.762  126.7
     50ms   7.45%  86.22  9.265       29.78    7.445  132.7  <- current

Chosen:  20ms costs 118.6 uJ per gap, and sleeps in 9.46% of gaps.
Current: 50ms costs 132.7 uJ per gap, and sleeps in 7.45% of gaps.
Changing to 20ms saves 14.12 uJ per gap (10.64%).
```

Powers are in milliwatts and energies in microjoules, and `--latency-price` is in microjoules per millisecond. Times take a unit, as in `250us`, `2ms` or `1.5s`, and have to come to whole microseconds.

A gap costs the idle power until the timeout. If it lasts longer, it also costs the sleep power for the rest, one transition, and the price of the wake latency.

The candidates are the ends of the allowed range, ten round numbers in each decade between them, and the current setting if it's allowed. If the device only has certain settings, give each one with `--candidate`, or see [Steps](#steps) if they're evenly spaced.

If your current setting is an allowed candidate, and ties for the lowest expected cost, you're told to keep it. Any other tie goes to the longest timeout.

A mixture of exponentials can't describe gaps that cluster around a period, so the report warns if the fit is poor. A small cluster, as from a timer, can pass that test and still make the advice wrong. So the report also checks the choice against the recording itself, and may end like this:

```text
Warning: on the recorded gaps themselves, 60ms costs 22.75% less than the chosen timeout.
There 60ms costs 44.82 uJ per gap, the chosen 58.02, and the current 45.62.
```

Those three figures are *recorded costs*: the mean of what each gap that was read would have cost, by its own length and not its bucket. A gap that's just as long as the timeout sleeps. The *rivals* are the allowed candidates, and the current setting if it's allowed, even if you list candidates without it. The best rival has the lowest recorded cost, and is the longest of any that tie. The warning appears if it saves more than 2% of the chosen timeout's recorded cost.

The warning changes neither the choice nor the exit code. On a hundred gaps or fewer it may be chance, so record more before you act on it.

| Exit code | Meaning |
|-|-|
| 0 | The report is complete. |
| 1 | The report is complete, but negative or unreadable lines were skipped. Standard error lists them. |
| 2 | There's no report, because of a bad option, an unreadable file, no gaps or allowed candidates, a fleet's recording whose gaps are all 0, or a cost that overflows. |
| 3 | The report couldn't be written. |

## Warnings about a recording
The advice is only as good as the recording, so two more warnings may come at the very end of the report. They go by each gap's own length, and change no other line, nor the exit code.

```text
Warning: one gap, 3600000000, is 99.83% of the recorded time. Check that it's real.
```
This appears if the longest gap is more than half of the sum of the gaps. One stray line, such as -1 logged as `4294967295`, can decide the advice or silence the check against the recorded gaps. The recording can't say whether the gap is real, so it's still used. Search for those digits, and if the line is wrong, remove it and run again.

```text
Warning: no gap is as long as 10s. Check that the recording missed no pauses.
```
This appears if the chosen timeout is longer than `--current`, and also longer than every gap. You're then being told never to sleep in gaps like these, which is only right if the device has no longer ones. The capture may have stopped too soon, or the long gaps may have been skipped.

A report without them can still be wrong. Several stray gaps can each stay under half, and a short recording can mislead without either warning.

## Fleets
If one firmware ships to busy and quiet devices, don't join their recordings, since a quiet device's gaps cover far more time than as many of a busy one's. Name each recording instead. One of them may be `-`, for standard input. `--devices` says how many devices a recording stands for, from 1 to 1,000,000,000. Give it once for each recording, in the same order, or leave it out for 1 each.

```sh
out/sleepfit busy.txt quiet.txt --devices 9000 --devices 1000 \
  --idle-power 10.5 --sleep-power 0.5 --transition-energy 400 --wake-latency 2ms \
  --latency-price 50 --min-timeout 5ms --max-timeout 150ms --current 20ms \
  --candidate 5ms --candidate 20ms --candidate 80ms --candidate 150ms
```
The report shows each recording's own fit, and then:
```text
Expected cost for the fleet, in uJ per second for each device
  timeout  idle  sleep  transition  latency  total
      5ms  1202  442.8        8106     2027  11778
     20ms  3494  333.6        4038     1010   8875  <- current
     80ms  5899  219.1       528.8    132.2   6779  <- chosen
    150ms  6578  186.8       298.2    74.54   7137

Expected cost for each recording, in uJ per second
  devices  sleeps  chosen  current  own timeout  own cost  recording
    9,000   5.02%    7429     9780         80ms      7429  busy.txt
    1,000  68.13%   928.5    735.0          5ms     691.7  quiet.txt

Chosen:  80ms costs 6779 uJ per second.
Current: 20ms costs 8875 uJ per second.
Changing to 80ms saves 2096 uJ per second (23.62%).
```

A recording's *cost per second* is its expected cost per gap, divided by its fitted mean gap. The *fleet's cost* is the mean of those, weighted by devices, and the allowed candidate for which that's least is chosen.

The second table shows who pays for the compromise. `sleeps` is the chance of sleeping under the chosen timeout, and `own timeout` is the candidate that costs that recording least, with ties settled as for the choice. Here the quiet devices spend 928.5 uJ per second, and could have spent 691.7.

The check against the recorded gaps is made once, for the fleet. There a recording's cost per second is what all its gaps would have cost, divided by their total length, and the fleet's is again the mean by devices.

The [warnings about a recording](#warnings-about-a-recording) are given for each one, in your order and with its name, as in `Warning: busy.txt: one gap, …`. The one about missed pauses goes by the fleet's chosen timeout.

A message about a recording names it, as in `sleepfit: busy.txt: skipped line 3: the gap is negative`. There's no report if any recording can't be read, has no gaps, or has only gaps of 0. With just one recording, `--devices` changes nothing.

## Steps
If you set the timeout in whole steps, give the step, as in `--step 10ms`. It's written like the other times, and can't be 0. Any timeout that you're told to change to is then a multiple of it.

Before anything is priced, each candidate within the allowed range, listed or not, is moved to the nearest multiple that's also within the range. If two are as near, it goes to the longer, and 0 is a multiple. So with a step of 10ms and a range of 11ms to 49ms, 12ms becomes 20ms, 25ms becomes 30ms, and 49ms becomes 40ms. Candidates that become the same share a row. A listed candidate outside the range is left out, and isn't moved. If no multiple is within the range, there's no report.

The choice, the check against the recorded gaps and a fleet's `own timeout` all go by the moved candidates. `--current` is still priced as you gave it, and is still a rival if it's allowed.

There's one exception, so that you're never told to change for no gain. If you list no candidates, and your current setting is allowed and costs no more than any moved candidate, it's chosen even if it isn't a multiple. It then has a row of its own, and the report says to keep it. A fleet's `own timeout` is a multiple even then.

## What's proved
The proofs cover every run that finishes, and start from the options as they were parsed. Parsing them, and that the tool doesn't crash, are only tested.

**The recordings.** Opening the file that you named, reading it line by line to its end, and the wording of the messages are only tested.
- A line counts as a gap exactly when it's a whole number from 0 to 2^63 - 1, and the gap is that number. Any other line is skipped, with one message unless it's blank.
- If reading fails partway, the part that was read is never taken for the whole recording.
- Every gap is in exactly one of the buckets that are fitted, and their counts add up to the number of gaps read. A bucket counts just the gaps between its ends, and is no wider than a microsecond plus a sixteenth of its start.
- In a fleet, each recording gets the `--devices` in the same position, and is fitted as if it were the only one. One that was read is refused exactly when its gaps cover no time.

**The fit.** That it's a good fit is only tested.
- After every step of the descent, the weights are nonnegative and sum to one, to within 1e-14.
- A descent never lowers the likelihood, as the program computes it.

**The candidates**
- If you list none, they include both ends of the allowed range, and `--current` if it's allowed. The round numbers between them are only tested.
- With `--step`, each allowed candidate is moved to the nearest multiple within the range, or the longer of two that are as near. The rules below then go by the moved ones, and there are none if the range has no multiple.
- With `--step`, the chosen timeout is a multiple of the step or else your current setting. So is any rival that the check names.

**The choice,** for one recording or a fleet. A cost here is what the program's formula gives for your device and the fitted mixtures. The formula itself is only tested.
- The chosen timeout is within the allowed range, and no allowed candidate costs less. Of those that tie, it's your current setting if that's one of them, and otherwise the longest.
- The chosen timeout is a candidate, with one exception. With `--step` and no listed candidates, your current setting is chosen if it's allowed and no candidate costs less.
- If you list no candidates and `--current` is allowed, the choice is either that setting or costs less than it does.
- The cost curve has the cost of the choice and of every allowed candidate, and nothing else.
- A fleet's own timeouts are allowed candidates. If your current setting is one too, each is either that setting or costs its recording less per gap. That each is the cheapest for its recording, and the other figures in those rows, are only tested.
- The choice is refused only if no candidate is allowed, or a cost overflows. In a fleet that may be one recording's cost, and the part about overflow is proved for the function that chooses, but not for the code that passes it your options.
- For one gap, the latency part of a cost is never rounded to free, however short the wake latency. That holds for prices from 1e-20 to 1e20, if the chance of sleeping is at least 1e-20.

**The check against the recorded gaps,** for one recording or a fleet. Recorded costs here are exact, and added up gap by gap from your options.
- The check calls for a warning exactly when a rival would have saved more than 2% on the gaps that were read.
- It names the cheapest rival, or the longest of those that tie, and never a timeout outside the allowed range.
- It's refused only if the program finds that the recorded cost of a rival or of the current setting overflows. That it's right about the overflow is only tested.
- The order of a fleet's recordings doesn't change the recorded costs that are compared.

**The warnings about a recording.** That each is printed, for the right recordings and in order, and its words and percentage, are only tested.
- The check for one gap calls for a warning exactly when a gap that was read is more than half of their sum, and it finds the longest gap.
- The check for missed pauses calls for one exactly when the chosen timeout is longer than the current one and than every gap that was read.

**The output,** once the options are accepted. That the report's words and numbers match the choice and the check, and so that the warning is printed, is only tested.
- The tool tries to write a report, unless a recording can't be read or has no gaps, a fleet's recording covers no time, or the choice or the check is refused.
- The report is made from that choice and that check, and nothing else goes to standard output.
- The exit code is 0 or 1 exactly when the report was written. It's then 0 exactly when no line was skipped.

## What's only tested
- That the fit is a good one. Tests recover known mixtures of one to six components, try the limit at which a component is added, check that no small change improves a fit, compare the search with a descent from the true mixture, and compare the gradient with finite differences. A descent can stop short of the best possible fit.
- The cost formula. Its parts and its total are compared with a numerical integral, for generated devices and mixtures, and its total with a device that's simulated gap by gap. Where sleeping pays for every component or for none, tests check that rounding never tilts the curve the wrong way.
- The figures in the warning about the recorded gaps. Generated runs of the whole command are compared with a model that prices every gap.
- The printed warnings about a recording. Generated runs of one to four recordings are compared with a model that goes through their gaps.
- A fleet's cost formula and its rows. For generated fleets, tests compare the cost with a plain sum, check that each second is spent idle or asleep, and compare each recording's fit and own timeout with a run on it alone.
- The report with `--step`, and that candidates which become the same share a row. Generated runs are compared with runs that list the candidates, moved by trying every multiple.
- That the order of the recordings changes no expected cost, to the last digit, and the text of no line of the report. That `--devices` changes nothing for one recording.
- Parsing the options and the reason for refusing a time or a step of 0, the round numbers among the default candidates, the printed report and its warnings, a recording of five million gaps, and a fleet of 301 recordings. Generated devices, recordings and fleets, up to the largest values, each have to end in a report or a refusal.

## What's checked on every run
- That no step of the descent makes a weight negative or lowers the likelihood. One that would is refused, and a shorter one is tried.
- That the costs don't overflow.
