// A mixture of exponential distributions of idle gaps. All times are in microseconds.

// Each component adds two inputs to the gradient, and dual numbers suit about a dozen.
pub const max_components = 6

// A point in the space that the descent moves through, or a direction in it. Rates are kept as
// logarithms, so that a step changes a slow one by the same factor as a fast one, and can't make
// either negative.
pub data Parameters {
  weights: [F64; max_components] = [0.0; max_components],
  log_rates: [F64; max_components] = [0.0; max_components],
}

pub Parameters is vector

// A slot whose weight is zero is unused.
pub type Mixture { pub readonly parameters: Parameters }
  claim every weight in @parameters.weights { weight >= 0.0 }
  claim (@parameters.weights.sum() - 1.0).abs() <= 1e-14

// Rescales the weights to sum to one. Returns none if one of them is negative or NaN, or if they
// are far from summing to one already, which means that a step was too long.
pub fn Mixture.of(parameters: Parameters) -> Mixture? {
  claim if parameters.weights.all(weight => 0.0 <= weight <= 1.0)
      and 0.5 <= parameters.weights.sum() <= 2.0 {
    result is not none
  }

  claim if result is some(mixture) {
    identical(mixture.parameters.log_rates, parameters.log_rates)
  }

  total = parameters.weights.sum()
  if not (parameters.weights.all(weight => 0.0 <= weight <= 2.0) and 0.5 <= total <= 2.0) {
    return none
  }

  var weights = parameters.weights
  for slot in 0..max_components { weights[slot] = parameters.weights[slot] / total }
  Mixture { parameters: Parameters { ..parameters, weights } }
}

// A share of the gaps, which are exponentially distributed with this mean.
pub data Component { weight: F64, mean: F64 }

// Returns the components that are in use, shortest mean first.
pub fn Mixture.components(self) -> List<Component> {
  // The costs and the report see a mixture only through these, so none may be lost or made up.
  claim result.size == @parameters.weights.count(weight => weight > 0.0)
  claim every part in result { part.weight > 0.0 and @parameters.weights.has(part.weight) }

  var found = List<Component>()
  for slot, weight in @parameters.weights {
    if weight > 0.0 {
      found.push(Component { weight, mean: (-@parameters.log_rates[slot]).exp() })
    }
  }

  found.sorted_by(component => component.mean)
}

pub fn Mixture.mean_gap(self) -> F64 { @components().sum(part => part.weight * part.mean) }

// The chance that a gap outlasts `time`.
pub fn Mixture.chance_beyond(self, time: F64) -> F64 {
  // The weights may add up to a hair under or over one, and a certainty has to be exactly one.
  parts = @components()
  parts.sum(part => part.weight * (-time / part.mean).exp()) / parts.sum(part => part.weight)
}

// The expected length of the part of a gap that comes before `time`.
pub fn Mixture.time_before(self, time: F64) -> F64 {
  @components().sum(part => part.weight * part.mean * -(-time / part.mean).expm1())
}

// The expected length of the part of a gap that comes after `time`.
pub fn Mixture.time_beyond(self, time: F64) -> F64 {
  @components().sum(part => part.weight * part.mean * (-time / part.mean).exp())
}
