# Notes

## Open questions about the spec
- **Should the advice be checked against the recording itself?** The spec chooses under the fitted model, which smooths away a timer that causes a small share of the gaps. Take README.md's device, allowed from 1ms to 10s and set to 100ms, and 10,000 gaps: 9,280 averaging 500us, 700 of exactly 50ms, and 20 averaging 1s. The report gives no warning, and says that 30ms saves 1%, but on those very gaps it costs 43% more. The alternative is to price both timeouts on the buckets too, and warn when that disagrees with the model.
- **How long does waking take?** The spec prices a millisecond of wake latency, but doesn't list the latency among the inputs. The user gives it, as `--wake-latency`.
- **Which states draw power?** Idle and deep sleep. Serving a request costs the same whatever the timeout is, so it's left out.
- **Is a transition one way, or both?** Both: `--transition-energy` covers entering sleep and waking again, and is paid once for each gap that outlasts the timeout.
- **Where do the candidates come from?** The user may list them. Otherwise they're round numbers across the allowed range.
- **How many components?** As many as the recording supports, up to six.

## Rules that always hold
1. Every gap lands in exactly one bucket, and the bucket counts add up to the number of gaps read.
2. A negative or unreadable gap is reported and skipped. It never reaches a bucket, and never hides a good one.
3. The mixture's weights are nonnegative and sum to one, after every step of the descent.
4. The chosen timeout is one of the candidates, and the device allows it.
5. No other allowed candidate has a lower expected cost under the fitted model.
6. Unless I list the candidates myself, I'm never told to leave an allowed setting for one that costs more under the fitted model.

## Other rules
- Blank lines are ignored without a message, and so is space around a number. A header, a fraction, a unit or a number of 2^63 or more makes a line unreadable, so it's skipped.
- A recorded gap of n microseconds stands for a time from n up to n + 1, so a gap of 0 is valid.
- Gaps below 32 microseconds have a bucket each. Above that, a bucket is a sixteenth as wide as its start.
- A component is added only if it raises the log-likelihood by more than the log of the number of gaps, and by more than 2. Each descent stops when it settles, or after 5,000 steps.
- If an option other than `--candidate` is repeated, its last value counts.
- The same gaps give the same report, in any order.
- If costs tie, the longer timeout is chosen, since it delays fewer requests. Costs that agree to about sixteen digits count as a tie.
- A `--candidate` outside the allowed range is left out with a message, which doesn't change the exit code. The current setting isn't added to candidates that the user lists.
- A current setting outside the allowed range is still priced and compared, but is never chosen.
- A fit is poor if its chance of sleeping is off the recording's by more than 5 percentage points at some bucket's end, and by more than chance explains. The warning doesn't change the exit code.
