# Notes

## Open questions about the spec
None.

## Rules that always hold
1. Every gap lands in exactly one bucket, and the bucket counts add up to the number of gaps read.
2. A negative or unreadable gap is reported and skipped. It never reaches a bucket, and never hides a good one.
3. Memory doesn't grow with the number of gaps.
4. The mixture's weights are nonnegative and sum to one, after every step of the descent.
5. The chosen timeout is a candidate that the device allows, or else the current setting where rule 6 needs it. No allowed candidate has a lower expected cost under the fitted model. For a fleet, which is two or more recordings, that's the fleet's cost.
6. Unless I list the candidates myself, I'm never told to leave an allowed setting for one that costs my device or my fleet as much or more under the fitted models.
7. With `--step`, the candidates are the moved ones, so any timeout that I'm told to change to is a multiple of the step.
8. The report warns about the recorded gaps exactly when a rival would have saved more than 2% of the chosen timeout's recorded cost. It names the best rival, and so never a timeout that the device doesn't allow. The rivals are the allowed candidates, and the current setting as I gave it, if it's allowed. A fleet is checked once, by the fleet's recorded cost.
9. Each recording gets the warning about one gap exactly when its longest gap is more than half of the sum of its gaps. It gets the one about missed pauses exactly when the chosen timeout is longer than the current setting, and than every one of its gaps. Both go by each gap's own length.
10. No warning changes the gaps that are used, the choice, another line of the report or the exit code.
11. Each recording of a fleet is fitted as if it were the only one. The order in which I name them, with their devices, only orders the lines that are about each recording.

## Other rules
### Options
- If an option other than `--candidate` or `--devices` is repeated, its last value counts.
- The message for a time that doesn't come to whole microseconds names the option and gives that reason. A negative time is told that it has to be a length of time.
- A bad `--devices` is refused even with one recording. If no recording is named, standard input counts as one.
- A `--candidate` outside the allowed range is left out with a message, which doesn't change the exit code.
- If no candidate is allowed, or no multiple of the step is, that's said after the recordings are read. There's then no report, even if the current setting is allowed.

### Recordings
- Blank lines are ignored without a message, and so is space around a number. A header, a fraction, a unit or a number of 2^63 or more makes a line unreadable.
- The same gaps give the same report, in any order.
- A fleet's recordings are read in the order given. The first that can't be used ends the run, and the rest aren't read.
- A file that's named twice counts as two recordings.
- A control character in a recording's name is shown as U+FFFD in the report, and escaped in a message, so that it can't break a line. An invisible direction mark, such as U+200E, is treated likewise, except that the table of recordings leaves it out.

### The fit
- Gaps below 32 microseconds have a bucket each. Above that, a bucket is a sixteenth as wide as its start.
- In the fit, a recorded gap of n microseconds stands for a time from n up to n + 1, so a gap of 0 is valid. In a recorded cost it's just n.
- The mixture has up to six components. One is added only if it raises the log-likelihood by more than the log of the number of gaps, and by more than 2. Each descent stops when it settles, or after 5,000 steps.
- A fit is poor if its chance of sleeping is off the recording's by more than 5 percentage points at some bucket's end, and by more than chance explains.

### Costs
- Serving a request costs the same whatever the timeout is, so it's left out.
- Expected costs that agree to about sixteen digits count as a tie. There's no least saving: a change is advised for any saving, however small.
- A current setting outside the allowed range is still priced and compared. The warning about missed pauses goes by it too.
- With `--step`, a current setting that isn't a multiple has a row only if it's kept. It's never an `own timeout`, so `own cost` can be above `current`, and above `chosen` if the fleet keeps its setting.
- Recorded costs are compared exactly, taking each amount as the decimal that the user wrote (to a float's 15 or more digits). So a saving of just 2% gets no warning, and one a hair above it is printed as 2.00%.
- One gap's share of the recorded time is printed as 100.00% only if every other gap is 0. A share that's a hair above half is printed as 50.00%.
- There's no report if the recorded cost of a rival or of the current setting overflows, even if there would have been no warning. The cost is a mean, so a sum that's too large for a float doesn't count.
- A fleet has no report if a recording's expected cost overflows, per gap or per second, for an allowed candidate or the current setting. Of the recorded costs, only the fleet's count.
