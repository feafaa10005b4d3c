import ./samples { is_within, mixture_of }

fn with_weights(first: F64, second: F64) -> Mixture? {
  Mixture.of(Parameters { weights: [first, second, 0.0, 0.0, 0.0, 0.0] })
}

test "weights are rescaled to sum to one" {
  mixture = with_weights(0.375, 1.125) else panic("these weights can be rescaled")
  expect mixture.parameters.weights == [0.25, 0.75, 0.0, 0.0, 0.0, 0.0]
}

expect with_weights(each(-1e-300, F64.nan(), F64.infinity()), 1.0) is none
expect with_weights(0.0, 0.0) is none

test "components are listed by mean, without the unused slots" {
  parts = mixture_of([(0.25, 9000.0), (0.0, 5.0), (0.75, 40.0)]).components()
  expect parts.map(part => (part.weight, part.mean.round())) == [(0.75, 40.0), (0.25, 9000.0)]
}

test "an exponential halves at its mean times ln 2" {
  mixture = mixture_of([(1.0, 1000.0)])
  half_life = 693.147180559945
  expect is_within(mixture.chance_beyond(half_life), 0.5, 1e-12)
  expect is_within(mixture.time_before(half_life), 500.0, 1e-12)
  expect is_within(mixture.time_beyond(half_life), 500.0, 1e-12)
}

test "the parts before and after any time make up the mean gap" (time: u32) {
  mixture = mixture_of([(0.75, 40.0), (0.25, 9000.0)])
  expect is_within(mixture.time_before(F64(time)) + mixture.time_beyond(F64(time)), 2280.0, 1e-12)
}

// In order of their means, these weights add up to 0.9999999999999999.
expect mixture_of([(0.1, 9000.0), (0.2, 700.0), (0.7, 40.0)]).chance_beyond(0.0) == 1.0

type Shares = List<u8> where 1 <= it.size <= 6

test "a chance starts at one, and is never more" (shares: Shares, time: u8) {
  total = shares.sum(share => F64(share) + 1.0)
  mixture =
    mixture_of(shares.map(share => ((F64(share) + 1.0) / total, 1e18 / F64(Int(share) + 1))))
  expect mixture.chance_beyond(0.0) == 1.0 and mixture.chance_beyond(F64(time)) <= 1.0
}
