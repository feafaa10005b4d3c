# Notes

## Open questions about the spec
None.

## Rules that always hold
1. Every gap lands in exactly one bucket, and the bucket counts add up to the number of gaps read.
2. A negative or unreadable gap is reported and skipped. It never reaches a bucket, and never hides a good one.
3. The mixture's weights are nonnegative and sum to one, after every step of the descent.
4. The chosen timeout is one of the candidates, and the device allows it. With `--step`, the candidates are the moved ones, and the current setting where rule 6 needs it.
5. No other allowed candidate has a lower expected cost under the fitted model. For a fleet, which is two or more recordings, that's the fleet's cost under the fitted models.
6. Unless I list the candidates myself, I'm never told to leave an allowed setting for one that costs my device or my fleet as much or more under the fitted models.
7. The report warns about the recorded gaps exactly when a rival would have saved more than 2% of the chosen timeout's recorded cost, and it names the best one. The rivals are the allowed candidates, and the current setting as I gave it, if it's allowed. A fleet is checked once, by the fleet's recorded cost.
8. That warning never names, as the cheaper timeout, one that the device doesn't allow.
9. The check against the recording never changes the chosen timeout, or another line of the report.
10. Memory doesn't grow with the number of gaps.
11. Each recording of a fleet is fitted as if it were the only one.
12. The order in which I name the recordings, with their devices, changes no figure, choice or warning. It only orders the lines that are about each recording.
13. One recording gets the same report and messages, however many devices it stands for.
14. With `--step`, any timeout that I'm told to change to is a multiple of the step.
15. Each recording gets the warning about one gap exactly when its longest gap is more than half of the sum of its gaps. That gap is still used.
16. Each recording gets the warning about missed pauses exactly when the chosen timeout is longer than the current setting, and than every one of its gaps.
17. Those two warnings go by each gap's own length, and never change the choice, another line of the report or the exit code.

## Other rules
- The user gives the time that waking takes, as `--wake-latency`.
- Idle and deep sleep are the only states that are priced. Serving a request costs the same whatever the timeout is, so it's left out.
- `--transition-energy` covers entering sleep and waking again, and is paid once for each gap in which the device sleeps.
- The user may list the candidates. Otherwise they're round numbers across the allowed range.
- With `--step`, each candidate within the allowed range, listed or not, is moved to the nearest multiple of the step that's within the range, or the longer of two that are as near. A step of 0 is refused.
- If no multiple of the step is within the range, there's no report, even if the current setting is allowed. As when no listed candidate is allowed, that's said after the recordings are read.
- With `--step` and no listed candidates, an allowed current setting that isn't a multiple is kept unless a moved candidate costs less. It has a row only if it's kept.
- With `--step`, a fleet's `own timeout` is always a moved candidate, even if a current setting that isn't a multiple costs as little or less. So `own cost` can be above `current`, and above `chosen` if the fleet keeps its setting.
- The mixture has as many components as the recording supports, up to six.
- Blank lines are ignored without a message, and so is space around a number. A header, a fraction, an exponent, a unit or a number of 2^63 or more makes a line unreadable, so it's skipped.
- In the fit, a recorded gap of n microseconds stands for a time from n up to n + 1, so a gap of 0 is valid. In a recorded cost it's just n.
- Gaps below 32 microseconds have a bucket each. Above that, a bucket is a sixteenth as wide as its start.
- A component is added only if it raises the log-likelihood by more than the log of the number of gaps, and by more than 2. Each descent stops when it settles, or after 5,000 steps.
- If an option other than `--candidate` or `--devices` is repeated, its last value counts.
- A time that doesn't come to whole microseconds is refused with exit code 2, and the message names the option and gives that reason. A negative time is told that it has to be a length of time.
- The same gaps give the same report, in any order.
- If the current setting is an allowed candidate and ties for the lowest expected cost, it's chosen, since a change takes a firmware update. Any other tie goes to the longest timeout, which delays fewer requests. The same goes for a fleet's choice and each `own timeout`. Costs that agree to about sixteen digits count as a tie.
- A `--candidate` outside the allowed range is left out with a message, which doesn't change the exit code. The current setting isn't added to candidates that the user lists.
- A current setting outside the allowed range is still priced and compared, but is never chosen.
- Recorded costs are compared exactly, taking each amount as the decimal that the user wrote (to a float's 15 or more digits). So a saving of just 2% gets no warning, and one a hair above it is printed as 2.00%.
- There's no report if the recorded cost of a rival or of the current setting overflows, even if there would have been no warning. The cost is a mean, so a sum that's too large for a float doesn't count.
- A fit is poor if its chance of sleeping is off the recording's by more than 5 percentage points at some bucket's end, and by more than chance explains. The warning doesn't change the exit code.
- One gap's share of the recorded time is printed as 100.00% only if every other gap is 0. A share that's a hair above half is printed as 50.00%.
- The warning about missed pauses compares the choice with `--current` even if that's outside the allowed range. In a fleet it goes by the fleet's choice, and not by a recording's `own timeout`.
- A bad `--devices` is refused even with one recording. If no recording is named, standard input counts as one.
- A fleet's recordings are read in the order given. The first that can't be used ends the run, and the rest aren't read.
- A file that's named twice counts as two recordings.
- A fleet has no report if a recording's expected cost overflows, per gap or per second, for an allowed candidate or the current setting. Of the recorded costs, only the fleet's count.
- A control character in a recording's name is shown as U+FFFD in the report, and escaped in a message, so that it can't break a line.
