import ./samples { buckets_of, is_within, mixture_of }

test "the loss is minus the log of each bucket's chance" {
  mixture = mixture_of([(0.75, 40.0), (0.25, 9000.0)])
  buckets = buckets_of([0, 7, 7, 95, 12_000])
  expected = buckets.sum(bucket => {
    chance = mixture.chance_beyond(F64(bucket.first)) - mixture.chance_beyond(F64(bucket.last + 1))
    -chance.ln() * F64(bucket.count) / 5.0
  })

  expect is_within(loss(mixture, buckets), expected, 1e-12)
}

test "a gap far out in the tail has a finite loss and gradient" {
  mixture = mixture_of([(0.5, 1.0), (0.5, 10.0)])
  buckets = buckets_of([3, Int.max_value()])
  slopes = gradient(mixture, buckets)
  expect loss(mixture, buckets).is_finite()
  expect slopes.weights.all(F64.is_finite) and slopes.log_rates.all(F64.is_finite)
}

test "the gradient matches finite differences" {
  mixture = mixture_of([(0.5, 40.0), (0.2, 700.0), (0.3, 9000.0)])
  buckets = buckets_of([0, 7, 7, 95, 400, 12_000])
  slopes = gradient(mixture, buckets)

  slot = each(0..3)
  is_weight = each(true, false)
  var nudge = Parameters {}
  if is_weight { nudge.weights[slot] = 1e-6 } else { nudge.log_rates[slot] = 1e-6 }
  above = Mixture.of(mixture.parameters + nudge) else panic("the nudge is small")
  below = Mixture.of(mixture.parameters - nudge) else panic("the nudge is small")

  expected = (loss(above, buckets) - loss(below, buckets)) / 2e-6
  expect (if is_weight { slopes.weights } else { slopes.log_rates })[slot].is_near(expected, 1e-7)
}
