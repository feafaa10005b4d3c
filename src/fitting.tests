import ./buckets { Gap }
import ./likelihood { loss }
import ./samples { buckets_of, draw_gaps, is_within, mixture_of }

fn expect_recovered(parts: [(F64, F64)], count: Size, fraction: F64) {
  buckets = buckets_of(draw_gaps(parts, count))
  fitted = fit(buckets)
  found = fitted.components()
  expect found.size == parts.size
  for index, (weight, mean) in parts {
    expect is_within(found[index].weight, weight, fraction)
    expect is_within(found[index].mean, mean, fraction)
  }

  // The best fit explains the sample at least as well as the mixture that it was drawn from.
  expect loss(fitted, buckets) <= loss(mixture_of(parts), buckets)
}

test "one exponential gets one component" { expect_recovered([(1.0, 25_000.0)], 20_000, 0.03) }

test "bursts, polls and long pauses are told apart" {
  expect_recovered([(0.6, 800.0), (0.3, 40_000.0), (0.1, 5e6)], 30_000, 0.06)
}

test "rates that are only three times apart are told apart" {
  expect_recovered([(0.5, 1000.0), (0.5, 3000.0)], 50_000, 0.1)
}

test "a single long pause gets a component of its own" {
  gaps = draw_gaps([(1.0, 1000.0)], 9999) + [3_600_000_000]
  [short, long] = fit(buckets_of(gaps)).components() else panic("expected two components")
  expect is_within(short.mean, 1000.0, 0.04)
  expect is_within(long.weight, 1e-4, 0.01) and is_within(long.mean, 3.6e9, 0.04)
}

// A maximum-likelihood mixture has the mean of its sample. Here that's only known to within a
// bucket, and energy is proportional to it.
fn expect_mean_kept(gaps: [Gap]) {
  mixture = fit(buckets_of(gaps))
  expect mixture.components().all(part => part.mean > 0.0 and part.mean.is_finite())
  mean = gaps.sum(gap => F64(gap)) / F64(gaps.size)
  expect mixture.time_beyond(0.0).is_near(mean, 1.0 + mean / 16.0)
}

test "extreme recordings keep their mean" {
  extreme = each(0, 1, 1_000_000, Int.max_value())
  expect_mean_kept([extreme])
  expect_mean_kept(List.filled(1000, Gap(0)) + [extreme])
  expect_mean_kept(List.filled(1000, Gap(Int.max_value())) + [extreme])
}

test "any recording keeps its mean" (first: Gap, rest: List<Gap>) {
  expect_mean_kept(rest + [first])
}

test "a timer's regular gaps are a poor fit" {
  // An exponential ends 1 - 1/e of its gaps before its mean, and the timer ends none.
  buckets = buckets_of(List.filled(100, Gap(20)))
  found = misfit(mixture_of([(1.0, 20.0)]), buckets)
  expect found.is_near(0.632, 0.001) and is_poor(found, 100)
}

test "gaps drawn from a mixture aren't, however few there are" {
  count = each(1, 10, 100, 10_000)
  buckets = buckets_of(draw_gaps([(0.8, 800.0), (0.2, 90_000.0)], count, seed: each(1..=5)))
  expect not is_poor(misfit(fit(buckets), buckets), count)
}
