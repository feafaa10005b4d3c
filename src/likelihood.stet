// Measures how well a mixture explains the bucketed gaps.
import extra/dual { Dual, Elementary }
import ./buckets { Bucket }
import ./mixture { Mixture, Parameters, max_components }

// The negative log-likelihood of an average gap. It uses the exact chance of each bucket, where a
// recorded gap of n microseconds stands for any time from n up to n + 1.
fn loss_at<T: Elementary>(weights: [T], log_rates: [T], buckets: [Bucket]) -> T {
  var parts = List<(T, T)>(), total_weight = T(0.0), slowest = F64.infinity()
  for slot, weight in weights {
    if weight.real() == 0.0 { continue }
    rate = log_rates[slot].exp()
    parts.push((weight, rate))
    total_weight += weight
    slowest = min(slowest, rate.real())
  }

  var log_likelihood = T(0.0)
  for bucket in buckets {
    start = F64(bucket.first)
    width = F64(bucket.last - bucket.first + 1)

    // Far out in the tail every term would underflow, so the slowest decay is factored out.
    var chance = T(0.0)
    for (weight, rate) in parts {
      chance += weight * ((slowest - rate) * start).exp() * -(-rate * width).expm1()
    }

    log_likelihood += (chance.ln() - slowest * start) * F64(bucket.count)
  }

  // The total weight is one, but counting it keeps the gradient from just raising every weight.
  total_weight.ln() - log_likelihood / F64(buckets.sum(bucket => bucket.count))
}

// Lower is better.
pub fn loss(mixture: Mixture, buckets: [Bucket]) -> F64 {
  loss_at(mixture.parameters.weights, mixture.parameters.log_rates, buckets)
}

const input_count = 2 * max_components

// The slope of the loss along each parameter. It's zero for an unused slot.
pub fn gradient(mixture: Mixture, buckets: [Bucket]) -> Parameters {
  var point = [0.0; input_count]
  for slot in 0..max_components {
    point[slot] = mixture.parameters.weights[slot]
    point[max_components + slot] = mixture.parameters.log_rates[slot]
  }

  inputs = Dual.variables(point)
  slopes = loss_at(inputs[..max_components], inputs[max_components..], buckets).d

  var found = Parameters {}
  for slot in 0..max_components {
    found.weights[slot] = slopes[slot]
    found.log_rates[slot] = slopes[max_components + slot]
  }

  found
}
