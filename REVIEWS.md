# Reviews
The owner has since decided the cases below. Cases 1, 2, 7 and 8 now get a warning, and in case 3 the current setting is kept. The rest stay as they are.

## 2027-01-07, at dc5e241
**No bug found.**

### What I tried
- 5,000 random runs against a separate model, with one to three recordings, with and without `--step` and `--candidate`. The gaps were exponential, heavy-tailed, periodic, zero, or rounded to a clock's tick. The rows, total costs, choices, refusals and warnings all agreed.
- 2,000 recordings of up to 2.4 million gaps, drawn from known mixtures of two to six components, some very rare. Each fit was compared with expectation-maximization from the true mixture. None was more than 3 worse in log-likelihood, after allowing for extra components.
- The edges: odd and extreme amounts and times, a saving of just 2%, ties, and a range with no multiple of the step.
- Odd input: a byte order mark, CRLF, NUL bytes, gaps of 2^63 - 1 and 2^63, a file cut short, a link, a folder, a file named twice, control characters in a name, the report piped back in, and closed or full streams.
- Size: 20 million gaps take 0.6 s, and 50,000 candidates 0.1 s. A fleet of 1,000 recordings takes 3 s, and one of 10,000 takes 53 s. A line is held whole, so one of 500 MB takes that much memory.

### For the owner to decide
Each of these follows the rules as they're written, but could hurt a user. The worst is first. The runs use the options of README.md's first example, apart from those shown, and these recordings:

```sh
spread() { awk -v n=$1 -v mean=$2 'BEGIN { for (i = 0.5; i < n; i++) print int(-mean * log(i / n)) }'; }
{ spread 1000 15000; spread 30 300000; } > medium
spread 300 2000000 > quiet
{ spread 1000 4500; spread 100 250000; } > busy
{ spread 928 500; yes 50000 | head -70; echo 400000; echo 1600000; } > timer
```

1. **One stray long gap can decide a fleet's timeout, with no warning.** `medium quiet --min-timeout 1ms --max-timeout 200ms` chooses 60ms. Add the line `4294967295` to `medium`, which is -1 logged as an unsigned 32-bit number, and it says "Changing to 1.5ms saves 82.87 uJ per second (10.79%)". Without that line, 1.5ms costs 10,709 uJ per second, against 4,698 for the current setting. Should the report say when one gap is most of a recording's time?
2. **One long gap can silence the warning about the recorded gaps.** `timer --min-timeout 20ms --max-timeout 100ms --current 100ms` chooses 20ms, and warns that 60ms costs 22.75% less. Add a gap of an hour, `3600000000`, and it still says to change to 20ms, but with no warning. On those gaps 20ms costs 1,857 uJ each, and the current setting 1,845. Should the 2% leave out the sleep power, which no timeout can save?
3. **A tie can advise a device to all but stop sleeping.** `spread 1000 1000` with `--max-timeout 60s` chooses 60s over the current 50ms, and says that it "makes no difference to the cost". A user who copies the `Chosen:` line gains nothing, and idles for up to a minute in any pause that the recording missed. Should a tie go to the current setting?
4. **With `--step`, the warning may name only the setting that I already have.** The run in 2, on `timer` alone, with `--current 55ms --step 10ms` says to change to 20ms, and warns that 55ms costs 22.92% less. It doesn't name 60ms, the best of those that I can send. The ticket says that the check goes by the moved candidates, and README.md keeps the current setting as a rival. Is that what you want?
5. **A fleet's `own timeout` can be worse than the setting that it has** (question 2 in NOTES.md). `busy busy --step 15ms --current 22ms` says to keep 22ms, at 4,420 uJ per second, yet gives each recording 30ms as its own, at 4,519.
6. **Listing the current setting doesn't protect it from `--step`.** `busy --step 15ms --current 22ms --candidate 22ms` chooses 15ms. The report does say that this adds 6.908 uJ per gap.

## 2027-01-07, at e1d88b1
**No bug found.** This review looked where the one above didn't.

### What I tried
- 2,000 recordings that mix exponentials with other shapes: log-normal, Pareto, Weibull, uniform, constant, doubling back-off, runs of zeros and stray timestamps. Each fit was compared with expectation-maximization from 24 starts for each number of components. None was more than 5 worse in log-likelihood, after allowing for extra components.
- The report's other figures, in 3,000 random runs of one to four recordings: the counts, the fit's error and its warning, the chances of sleeping, each part of a cost, the markers, a fleet's rows and the recorded costs. All agreed with a separate model, to 3% where it worked from the printed components. Reversing a fleet changed no line.
- Streams: input, output and standard error that stall for two minutes or are nonblocking, a named pipe that's opened late, standard input under two names, and a terminal that hangs up. Also signals during a read, and a file that's replaced or emptied during one. No line was lost, and no part was taken for the whole.
- Other spellings: about 70 for times, amounts and devices, a file name that isn't UTF-8, and recordings in UTF-16, gzipped or with CR alone. Each was read rightly, or skipped or refused with a message.
- `--step` against listing all 255 multiples, on 600 recordings of two exponentials. The moved candidates cost at most 0.4% more.
- Size: 20 million equal gaps with one at an extreme, 3 million skipped lines (1.5 s), 100 recordings with only 16 open files allowed, and 3,000 with 255 candidates (23 s).

### For the owner to decide
Both follow the rules as they're written, but could hurt a user. The options, `spread` and the recordings are as in the review above, and the numbers go on from there.

7. **Skipping can remove just the long gaps, and the advice is then for another device.** A logger that prints with `%g` writes gaps of a second or more as `1.05042e+06`, which is unreadable.
   ```sh
   { spread 1000 15000; spread 30 3000000 | awk '{ print $1 + 1000000 }'; } > pauses
   awk '{ printf "%g\n", $1 }' pauses > floats
   ```
   With `--max-timeout 10s`, `pauses` gets 60ms. `floats` gets "Changing to 10s saves 12.47 uJ per gap (7.34%)", though on all the gaps 10s costs 1,334 uJ each, and the current setting 252.1. The 30 lines are reported and the exit code is 1, but 3% of the lines looks harmless, and they're most of the time. Should a whole number with an exponent be read?
8. **A very short recording gets advice that sounds as sure as any.** `spread 10 15000` is like a capture of `medium` that stopped before its first pause. With `--max-timeout 10s` it says "Changing to 10s saves 11.07 uJ per gap (6.82%)", with no warning. On `medium`, 10s costs 25% more than the current setting. In a fleet such a recording still counts for all its devices. README.md's caution about few gaps is only about the warning. Should the report say when there are too few?
