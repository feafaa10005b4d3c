// Improves a mixture by gradient descent with momentum.
import ./buckets { Bucket }
import ./likelihood
import ./mixture { Mixture, Parameters, max_components }

const max_steps = 5000

// The descent has settled once a full step would add less than this to the log-likelihood of the
// whole recording. Sampling noise alone is about 1.
const tolerance = 1e-6

// A step that has to be shorter than this to help is lost in rounding.
const min_step_size = 1e-9

pub data Fit { mixture: Mixture, loss: F64 }

pub fn Fit.new(mixture: Mixture, buckets: [Bucket]) -> Fit {
  Fit { mixture, loss: likelihood.loss(mixture, buckets) }
}

// The loss that a fit keeps is that of its own mixture.
spec fn is_current(fit: Fit, buckets: [Bucket]) -> Bool {
  identical(fit.loss, likelihood.loss(fit.mixture, buckets))
}

// Returns the fit after a step, or none if the step leaves the valid mixtures or doesn't help.
fn Fit.after(self, step: Parameters, buckets: [Bucket]) -> Fit? {
  claim if result is some(next) { next.loss < @loss and is_current(next, buckets) }

  next = Fit(try Mixture.of(@mixture.parameters + step), buckets)
  if next.loss < @loss and next.loss.is_finite() { next } else { none }
}

// Scales the gradient by each component's weight, so that a step of size 1 suits them all. Without
// that, a rare component would hardly move, though rare long gaps hold most of the idle time.
fn downhill(mixture: Mixture, slopes: Parameters) -> Parameters {
  var direction = Parameters {}
  for slot, weight in mixture.parameters.weights {
    if weight == 0.0 { continue }
    direction.weights[slot] = -slopes.weights[slot] * weight

    // The slope grows exponentially when a rate is too fast, and would throw it far past its mark.
    direction.log_rates[slot] = (-slopes.log_rates[slot] / weight).clamp(-1.0, 1.0)
  }

  direction
}

fn dot(a: Parameters, b: Parameters) -> F64 {
  var sum = 0.0
  for slot in 0..max_components {
    sum += a.weights[slot] * b.weights[slot] + a.log_rates[slot] * b.log_rates[slot]
  }

  sum
}

pub fn descend(start: Fit, buckets: [Bucket]) -> Fit {
  // The descent never makes a fit worse.
  claim (result.loss < start.loss and is_current(result, buckets)) or identical(result, start)

  gap_count = F64(buckets.sum(bucket => bucket.count))
  var fit = start, last_step = Parameters {}, streak = 0, step_size = 1.0
  for _ in 0..max_steps {
    slopes = likelihood.gradient(fit.mixture, buckets)
    direction = downhill(fit.mixture, slopes)
    if -dot(slopes, direction) * gap_count < tolerance or step_size < min_step_size { break }

    // Momentum builds while steps succeed, which speeds up the long valleys between similar rates.
    step = direction * step_size + last_step * (F64(streak) / F64(streak + 3))
    if fit.after(step, buckets) is some(next) {
      fit = next
      last_step = step
      streak += 1
    } else if streak > 0 {
      streak = 0
      step_size = min(2.0 * step_size, 1.0)
    } else {
      step_size /= 2.0
    }
  }

  fit
}
