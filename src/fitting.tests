import ./buckets { Gap }
import ./likelihood { loss }
import ./samples { buckets_of, draw_gaps, is_within, mixture_of }

fn expect_recovered(parts: [(F64, F64)], count: Size, fraction: F64) {
  buckets = buckets_of(draw_gaps(parts, count))
  fitted = fit(buckets)
  found = fitted.components()
  expect found.size == parts.size
  for index, (weight, mean) in parts {
    expect is_within(found[index].weight, weight, fraction)
    expect is_within(found[index].mean, mean, fraction)
  }

  // The best fit explains the sample at least as well as the mixture that it was drawn from.
  expect loss(fitted, buckets) <= loss(mixture_of(parts), buckets)
}

test "one exponential gets one component" { expect_recovered([(1.0, 25_000.0)], 20_000, 0.03) }

test "bursts, polls and long pauses are told apart" {
  expect_recovered([(0.6, 800.0), (0.3, 40_000.0), (0.1, 5e6)], 30_000, 0.06)
}

test "rates that are only three times apart are told apart" {
  expect_recovered([(0.5, 1000.0), (0.5, 3000.0)], 50_000, 0.1)
}

// Equal shares of the gaps, whose means are `ratio` times apart.
fn ladder(rungs: Size, ratio: F64 = 20.0) -> List<(F64, F64)> {
  List.filled_by(rungs, rung => (1.0 / F64(rungs), 50.0 * ratio.powi(rung)))
}

test "each kind of gap gets a component, up to six" {
  expect_recovered(ladder(each(2..=6)), 30_000, 0.1)
}

test "a seventh kind doesn't" {
  expect fit(buckets_of(draw_gaps(ladder(7), 7000))).components().size == 6
}

// With two components, one of them lies between two kinds of gap. A third then helps little
// wherever it's put, unless that one moves as well.
test "a kind of gap isn't missed because two others have made up for it" {
  parts = [(1.0 / 3.0, 5000.0), (1.0 / 3.0, 25_000.0), (1.0 / 3.0, 125_000.0)]
  buckets = buckets_of(draw_gaps(parts, 1500, seed: 60))
  fitted = fit(buckets)
  expect fitted.components().size == 3
  expect loss(fitted, buckets) <= loss(mixture_of(parts), buckets)
}

// The log-likelihood of the gaps, less the price of each component. Sampling noise is about 1.
fn score(mixture: Mixture, buckets: [Bucket], gap_count: F64) -> F64 {
  -loss(mixture, buckets) * gap_count - F64(mixture.components().size) * gap_count.ln()
}

// Short recordings of kinds that overlap have the most false summits.
test "the search does as well as a descent that's told the true mixture" {
  parts = ladder(each(2, 3, 4), ratio: each(3.0, 8.0))
  buckets = buckets_of(draw_gaps(parts, 200, seed: each(1..=30)))
  told = descend(Fit(mixture_of(parts), buckets), buckets).mixture
  expect score(fit(buckets), buckets, 200.0) > score(told, buckets, 200.0) - 1.0
}

// How much a second component adds to the log-likelihood of some short gaps and one pause. The
// descents start from the answer that's expected, and not from where `fit` would start them.
fn gain_from_second(buckets: [Bucket], gap_count: F64, pause: F64) -> F64 {
  share = 1.0 / gap_count
  one = descend(Fit(mixture_of([(1.0, 1000.0)]), buckets), buckets)
  two = descend(Fit(mixture_of([(1.0 - share, 1000.0), (share, pause)]), buckets), buckets)
  (one.loss - two.loss) * gap_count
}

test "a component is added once it gains the log of the number of gaps, and at least 2" {
  (gap_count, needed) = each((2, 2.0), (100, 4.605))
  short_gaps = draw_gaps([(1.0, 1000.0)], gap_count - 1)

  // The pause grows a bucket at a time, until it earns a component.
  var pause = 5000, last_gain = 0.0
  loop {
    buckets = buckets_of(short_gaps + [pause])
    gain = gain_from_second(buckets, F64(gap_count), F64(pause))
    expect fit(buckets).components().size == if gain > needed { 2 } else { 1 }
    if gain > needed { break }
    last_gain = gain
    pause += pause / 16
  }

  expect last_gain > 0.85 * needed  // So the limit was tried closely from below.
}

test "a single long pause gets a component of its own" {
  gaps = draw_gaps([(1.0, 1000.0)], 9999) + [3_600_000_000]
  [short, long] = fit(buckets_of(gaps)).components() else panic("expected two components")
  expect is_within(short.mean, 1000.0, 0.04)
  expect is_within(long.weight, 1e-4, 0.01) and is_within(long.mean, 3.6e9, 0.04)
}

// No split reaches these, and a new component with much more than their share makes the fit worse.
test "a few very short gaps get a component of their own" {
  count = each(5, 50, 500)
  gaps = draw_gaps([(1.0, 10.0)], count) + draw_gaps([(0.5, 1e9), (0.5, 1e12)], 10_000 - count)
  [short, _, _] = fit(buckets_of(gaps)).components() else panic("expected three components")
  expect is_within(short.weight, F64(count) / 10_000.0, 0.05) and short.mean < 30.0
}

// A maximum-likelihood mixture has the mean of its sample. Here that's only known to within a
// bucket, and energy is proportional to it.
fn expect_mean_kept(gaps: [Gap]) {
  mixture = fit(buckets_of(gaps))
  expect mixture.components().all(part => part.mean > 0.0 and part.mean.is_finite())
  mean = gaps.sum(gap => F64(gap)) / F64(gaps.size)
  expect mixture.time_beyond(0.0).is_near(mean, 1.0 + mean / 16.0)
}

test "extreme recordings keep their mean" {
  extreme = each(0, 1, 1_000_000, Int.max_value())
  expect_mean_kept([extreme])
  expect_mean_kept(List.filled(1000, Gap(0)) + [extreme])
  expect_mean_kept(List.filled(1000, Gap(Int.max_value())) + [extreme])
}

test "any recording keeps its mean" (first: Gap, rest: List<Gap>) {
  expect_mean_kept(rest + [first])
}

// Each cluster is a number of gaps, less one, and the log of their mean, in twelfths.
type Clusters = List<(u8, u8)> where 1 <= it.size <= 4

test "no small change to a weight or a rate improves a fit" (clusters: Clusters, seed: u16) {
  gaps = clusters.flat_map(((count, log_mean)) => {
    draw_gaps([(1.0, (F64(log_mean) / 12.0).exp())], Int(count) + 1, seed: seed)
  })

  buckets = buckets_of(gaps)
  fitted = fit(buckets)
  for slot, weight in fitted.parameters.weights {
    for (weight_change, rate_change) in [(0.05, 0.0), (-0.05, 0.0), (0.0, 0.05), (0.0, -0.05)] {
      var nudge = Parameters {}
      nudge.weights[slot] = weight * weight_change
      nudge.log_rates[slot] = rate_change
      nearby = Mixture.of(fitted.parameters + nudge) else panic("the nudge is small")

      // Sampling noise in the log-likelihood is about 1.
      expect (loss(fitted, buckets) - loss(nearby, buckets)) * F64(gaps.size) < 0.001
    }
  }
}

test "a timer's regular gaps are a poor fit" {
  // An exponential ends 1 - 1/e of its gaps before its mean, and the timer ends none.
  buckets = buckets_of(List.filled(100, Gap(20)))
  found = misfit(mixture_of([(1.0, 20.0)]), buckets)
  expect found.is_near(0.632, 0.001) and is_poor(found, 100)
}

test "gaps drawn from a mixture aren't, however few there are" {
  count = each(1, 10, 100, 10_000)
  buckets = buckets_of(draw_gaps([(0.8, 800.0), (0.2, 90_000.0)], count, seed: each(1..=5)))
  expect not is_poor(misfit(fit(buckets), buckets), count)
}

test "a misfit is also measured where a bucket ends" {
  // No gap outlasts 1 microsecond, but this exponential expects 1/e^(1/20) of them to.
  expect misfit(mixture_of([(1.0, 20.0)]), buckets_of([0])).is_near(0.951, 0.001)
}

test "a poor fit is off by more than 5 points, and by more than chance" {
  expect not is_poor(0.049, 1_000_000) and is_poor(0.051, 1_000_000)
  expect not is_poor(0.16, 100) and is_poor(0.17, 100)
}
