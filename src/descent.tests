import ./samples { buckets_of, draw_gaps, is_within, mixture_of }

test "one exponential reaches the known best rate, from far on either side" {
  // These buckets are one microsecond wide, so the gaps are geometric, with a mean of 10.
  buckets = buckets_of([0, 4, 10, 26])
  fit = descend(Fit(mixture_of([(1.0, each(0.01, 1e12))]), buckets), buckets)
  expect is_within(fit.mixture.components()[0].mean, 1.0 / 1.1.ln(), 1e-3)
}

test "two components are recovered from a poor guess" {
  buckets = buckets_of(draw_gaps([(0.9, 500.0), (0.1, 80_000.0)], 20_000))
  fit = descend(Fit(mixture_of([(0.5, 3000.0), (0.5, 9000.0)]), buckets), buckets)
  [short, long] = fit.mixture.components() else panic("a component was lost")
  expect is_within(short.weight, 0.9, 0.01) and is_within(short.mean, 500.0, 0.03)
  expect is_within(long.weight, 0.1, 0.07) and is_within(long.mean, 80_000.0, 0.07)
}

// Similar rates make a long, flat valley, which takes far more steps than the other tests need.
test "the descent follows a long valley to its end" {
  parts = [(0.5, 1000.0), (0.5, 1600.0)]
  buckets = buckets_of(draw_gaps(parts, 100_000))
  from_afar = descend(Fit(mixture_of([(0.999, 1200.0), (0.001, 9000.0)]), buckets), buckets)
  from_truth = descend(Fit(mixture_of(parts), buckets), buckets)
  expect (from_afar.loss - from_truth.loss).abs() * 100_000.0 < 0.01
}

test "a step that would make a weight negative is refused" {
  buckets = buckets_of([10, 20])
  fit = Fit(mixture_of([(0.5, 15.0), (0.5, 1e6)]), buckets)
  toward_short = Parameters { weights: [1.0, -1.0, 0.0, 0.0, 0.0, 0.0] }
  expect fit.after(toward_short * 0.4, buckets) is not none
  expect fit.after(toward_short * 0.6, buckets) is none
}

// A full step takes the last weight, which explains no gap, down to zero. These weights add up to a
// hair under one, so it ends a hair below zero, and the step is refused.
test "a shorter step is tried when the full one is refused" {
  buckets = buckets_of([1000, 2000, 3000])
  start = Fit(mixture_of([(0.56, 100.0), (0.34, 200.0), (0.1, 1.0)]), buckets)
  full_step = downhill(start.mixture, likelihood.gradient(start.mixture, buckets))
  expect start.after(full_step, buckets) is none
  expect is_within(descend(start, buckets).mixture.time_beyond(0.0), 2000.0, 0.03)
}
