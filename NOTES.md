# Notes

## Open questions about the spec
- **How long does waking take?** The spec prices a millisecond of wake latency, but doesn't list the latency among the inputs. The user gives it, as `--wake-latency`.
- **Which states draw power?** Idle and deep sleep. Serving a request costs the same whatever the timeout is, so it's left out.
- **Is a transition one way, or both?** Both: `--transition-energy` covers entering sleep and waking again, and is paid once for each gap that outlasts the timeout.
- **Where do the candidates come from?** The user may list them. Otherwise they're round numbers across the allowed range.
- **How many components?** As many as the recording supports, up to six.

## Rules that always hold
1. Every gap lands in exactly one bucket, and the bucket counts add up to the number of gaps read.
2. A negative or unreadable gap is reported and skipped. It never reaches a bucket, and never hides a good one.
3. The mixture's weights are nonnegative and sum to one, after every step of the descent.
4. The chosen timeout is one of the candidates, and the device allows it.
5. No other allowed candidate has a lower expected cost under the fitted model.
6. Unless I list the candidates myself, I'm never told to leave an allowed setting for one that costs more.
