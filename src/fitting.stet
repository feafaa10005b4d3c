// Fits a mixture to the buckets. A descent only finds the best mixture near its start, so this
// begins with one component, and tries several starts for each further one.
import ./buckets { Bucket }
import ./descent { Fit, descend }
import ./mixture { Mixture, Parameters, max_components }

fn middle(bucket: Bucket) -> F64 { (F64(bucket.first) + F64(bucket.last) + 1.0) / 2.0 }

fn single_component(buckets: [Bucket], gap_count: F64) -> Fit {
  mean = buckets.sum(bucket => middle(bucket) * F64(bucket.count)) / gap_count
  var parameters = Parameters {}
  parameters.weights[0] = 1.0
  parameters.log_rates[0] = -mean.ln()
  Fit(Mixture.of(parameters) else panic("the only weight is one"), buckets)
}

// The means to try for a new component: about one for each doubling that has gaps in it.
fn trial_means(buckets: [Bucket]) -> List<F64> {
  var means = List<F64>()
  for bucket in buckets {
    if means.last() is some(previous) and middle(bucket) < 2.0 * previous { continue }
    means.push(middle(bucket))
  }

  means
}

// Fills an unused slot with a component, which takes its weight evenly from the others.
fn with_component(mixture: Mixture, slot: Int, weight: F64, mean: F64) -> Mixture {
  var parameters = mixture.parameters
  for edit other in parameters.weights { other *= 1.0 - weight }
  parameters.weights[slot] = weight
  parameters.log_rates[slot] = -mean.ln()
  Mixture.of(parameters) else panic("the weights still sum to one")
}

// Tries a new component at each mean, with weights from a half down to less than one gap's share.
fn best_addition(mixture: Mixture, slot: Int, buckets: [Bucket], gap_count: F64) -> Fit {
  var trials = List<Fit>()
  for mean in trial_means(buckets) {
    var weight = 0.5
    while weight * gap_count > 0.25 {
      trials.push(Fit(with_component(mixture, slot, weight, mean), buckets))
      weight /= 4.0
    }
  }

  trials.min_by(trial => trial.loss) else panic("there's at least one gap")
}

// Halves a component's weight, and moves the two halves apart. The second goes in an unused slot.
fn with_split(mixture: Mixture, parent: Int, slot: Int) -> Mixture {
  var parameters = mixture.parameters
  parameters.weights[parent] /= 2.0
  parameters.weights[slot] = parameters.weights[parent]
  parameters.log_rates[slot] = parameters.log_rates[parent] + 0.5
  parameters.log_rates[parent] -= 0.5
  Mixture.of(parameters) else panic("the weights still sum to one")
}

// The best fit with one more component, in this slot. An addition finds a kind of gap that was left
// out. A split finds two kinds that share a component, which only shows once both halves have
// moved.
fn grown(mixture: Mixture, slot: Int, buckets: [Bucket], gap_count: F64) -> Fit {
  var best = descend(best_addition(mixture, slot, buckets, gap_count), buckets)
  for parent in 0..slot {
    split = descend(Fit(with_split(mixture, parent, slot), buckets), buckets)
    if split.loss < best.loss { best = split }
  }

  best
}

// How much a component has to add to the log-likelihood, so that noise isn't fitted. This is the
// Bayesian information criterion for two parameters, or Akaike's where that's stricter.
fn component_penalty(gap_count: F64) -> F64 { max(gap_count.ln(), 2.0) }

pub fn fit(buckets: [Bucket]) -> Mixture {
  require not buckets.is_empty()

  gap_count = F64(buckets.sum(bucket => bucket.count))
  var best = descend(single_component(buckets, gap_count), buckets)
  for slot in 1..max_components {
    larger = grown(best.mixture, slot, buckets, gap_count)
    if (best.loss - larger.loss) * gap_count <= component_penalty(gap_count) { break }
    best = larger
  }

  best.mixture
}

// The largest difference between the recording and the mixture in the share of gaps that outlast
// some time. It's measured at the ends of the buckets, where the recording's share is known.
pub fn misfit(mixture: Mixture, buckets: [Bucket]) -> F64 {
  gap_count = buckets.sum(bucket => bucket.count)
  var remaining = gap_count, worst = 0.0
  for bucket in buckets {
    at_start = F64(remaining) / F64(gap_count) - mixture.chance_beyond(F64(bucket.first))
    remaining -= bucket.count
    at_end = F64(remaining) / F64(gap_count) - mixture.chance_beyond(F64(bucket.last) + 1.0)
    worst = max(worst, max(at_start.abs(), at_end.abs()))
  }

  worst
}

// A misfit is poor if it's large enough to matter, and too large to be chance. The second bound is
// the Kolmogorov-Smirnov test's, at the 1% level.
pub fn is_poor(misfit: F64, gap_count: Int) -> Bool {
  misfit > 0.05 and misfit > 1.63 / F64(gap_count).sqrt()
}
