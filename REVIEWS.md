# Reviews

## 2027-01-07, at dc5e241
**No bug found.**

### What I tried
- 5,000 random runs against a separate model, with one to three recordings, with and without `--step` and `--candidate`. The gaps were exponential, heavy-tailed, periodic, zero, or rounded to a clock's tick. The rows, total costs, choices, refusals and warnings all agreed.
- 2,000 recordings of up to 2.4 million gaps, drawn from known mixtures of two to six components, some very rare. Each fit was compared with expectation-maximization from the true mixture. None was more than 3 worse in log-likelihood, after allowing for extra components.
- The edges: odd and extreme amounts and times, a saving of just 2%, ties, and a range with no multiple of the step.
- Odd input: a byte order mark, CRLF, NUL bytes, gaps of 2^63 - 1 and 2^63, a file cut short, a link, a folder, a file named twice, control characters in a name, the report piped back in, and closed or full streams.
- Size: 20 million gaps take 0.6 s, and 50,000 candidates 0.1 s. A fleet of 1,000 recordings takes 3 s, and one of 10,000 takes 53 s. A line is held whole, so one of 500 MB takes that much memory.

### For the owner to decide
Each of these follows the rules as they're written, but could hurt a user. The worst is first. The runs use the options of README.md's first example, apart from those shown, and these recordings:

```sh
spread() { awk -v n=$1 -v mean=$2 'BEGIN { for (i = 0.5; i < n; i++) print int(-mean * log(i / n)) }'; }
{ spread 1000 15000; spread 30 300000; } > medium
spread 300 2000000 > quiet
{ spread 1000 4500; spread 100 250000; } > busy
{ spread 928 500; yes 50000 | head -70; echo 400000; echo 1600000; } > timer
```

1. **One stray long gap can decide a fleet's timeout, with no warning.** `medium quiet --min-timeout 1ms --max-timeout 200ms` chooses 60ms. Add the line `4294967295` to `medium`, which is -1 logged as an unsigned 32-bit number, and it says "Changing to 1.5ms saves 82.87 uJ per second (10.79%)". Without that line, 1.5ms costs 10,709 uJ per second, against 4,698 for the current setting. Should the report say when one gap is most of a recording's time?
2. **One long gap can silence the warning about the recorded gaps.** `timer --min-timeout 20ms --max-timeout 100ms --current 100ms` chooses 20ms, and warns that 60ms costs 22.75% less. Add a gap of an hour, `3600000000`, and it still says to change to 20ms, but with no warning. On those gaps 20ms costs 1,857 uJ each, and the current setting 1,845. Should the 2% leave out the sleep power, which no timeout can save?
3. **A tie can advise a device to all but stop sleeping.** `spread 1000 1000` with `--max-timeout 60s` chooses 60s over the current 50ms, and says that it "makes no difference to the cost". A user who copies the `Chosen:` line gains nothing, and idles for up to a minute in any pause that the recording missed. Should a tie go to the current setting?
4. **With `--step`, the warning may name only the setting that I already have.** The run in 2, on `timer` alone, with `--current 55ms --step 10ms` says to change to 20ms, and warns that 55ms costs 22.92% less. It doesn't name 60ms, the best of those that I can send. The ticket says that the check goes by the moved candidates, and README.md keeps the current setting as a rival. Is that what you want?
5. **A fleet's `own timeout` can be worse than the setting that it has** (question 2 in NOTES.md). `busy busy --step 15ms --current 22ms` says to keep 22ms, at 4,420 uJ per second, yet gives each recording 30ms as its own, at 4,519.
6. **Listing the current setting doesn't protect it from `--step`.** `busy --step 15ms --current 22ms --candidate 22ms` chooses 15ms. The report does say that this adds 6.908 uJ per gap.
