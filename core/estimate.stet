// Summaries of the weighted particles.

import math

// One particle's value for a formula. The value is finite, and the weight is above 0.
internal data Sample { value: F64, weight: F64 }

// What the particles believe about one number.
pub type Estimate {
  pub readonly mean: F64,
  pub readonly deviation: F64,  // The standard deviation, which says how uncertain the number is.
  // How many evenly weighted values the estimate is worth, counting equal values once. Clones
  // repeat their parent's earlier draws, so this can be far below the effective number of
  // particles. If it's only a handful for a continuous trait, run more particles.
  pub readonly effective_values: F64,
  values: List<F64>,  // These rise, with no repeats.
  shares: List<F64>,  // These add up to 1.
}

internal fn Estimate.of(take samples: List<Sample>) -> Estimate {
  require samples.size > 0

  (values, shares) = pool_equal_values(samples)
  mean = math.dot(values, shares)
  Estimate {
    mean,
    deviation: deviation_from(mean, values, shares),
    effective_values: effective_count(shares),
    values,
    shares,
  }
}

// Returns the different values in order, and each one's share of the weight.
fn pool_equal_values(take samples: List<Sample>) -> (List<F64>, List<F64>) {
  var sorted = take samples, values = List<F64>(), weights = List<F64>()
  sorted.sort_by_int(sample => Int.wrap(sample.value.ordered_bits() ^ (1 << 63)))
  for sample in sorted {
    if values.last() is some(previous) and previous == sample.value {
      weights[weights.size - 1] += sample.weight
    } else {
      values.push(sample.value)
      weights.push(sample.weight)
    }
  }

  total = math.sum(weights)
  (values, weights.map(weight => weight / total))
}

// The values are scaled to about 1, so that their squares neither overflow nor vanish.
fn deviation_from(mean: F64, values: [F64], shares: [F64]) -> F64 {
  if values.size == 1 { return 0.0 }
  scale = max(values[0].abs(), values[values.size - 1].abs())
  variance = math.sum_of_pairs(values, shares, (value, share) => {
    distance = value / scale - mean / scale
    share * distance * distance
  })

  variance.sqrt() * scale
}

// The least value that has at least this share of the weight at or below it. The median is at 0.5.
pub fn Estimate.quantile(self, share: F64) -> F64 {
  require 0.0 <= share <= 1.0

  // Rounding could take the running total to 1 early, or leave it just short.
  if share < 1.0 {
    var below = 0.0
    for i, value in @values {
      below += @shares[i]
      if below >= share { return value }
    }
  }

  @values[@values.size - 1]
}

// How much variety is left among the particles.
pub data Diversity {
  // How many evenly weighted particles they're worth. Resampling resets this to their count.
  effective_particles: F64,
  // How many of the first particles still have a descendant with some weight. This never rises at
  // a resampling.
  founders: Int,
  // How many evenly weighted families those are worth.
  effective_founders: F64,
}

// `founders` has the number of the first particle that each one descends from.
internal fn Diversity.of(weights: [F64], effective_particles: F64, founders: [u32]) -> Diversity {
  var family_weights = List.filled(founders.size, 0.0)
  for particle, founder in founders { family_weights[founder] += weights[particle] }
  Diversity {
    effective_particles,
    founders: family_weights.count(weight => weight > 0.0),
    effective_founders: effective_count(family_weights),
  }
}

fn effective_count(weights: [F64]) -> F64 {
  total = math.sum(weights)
  total * (total / math.dot(weights, weights))
}
