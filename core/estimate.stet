// Summaries of the weighted particles.

import math

// A block's values for a formula, which are all finite, and the one that each particle picks.
// Clones that haven't written since pick the same one, so it's only sorted once. A particle with no
// weight may pick any.
internal data Samples { values: List<F64>, picks: List<u32> }

// What the particles believe about one number.
pub type Estimate {
  pub readonly mean: F64,
  pub readonly deviation: F64,  // The standard deviation, which says how uncertain the number is.
  // How many evenly weighted values the estimate is worth, counting equal values once. Clones
  // repeat their parent's earlier draws, so this can be far below the effective number of
  // particles. If it's only a handful for a continuous trait, run more particles.
  pub readonly effective_values: F64,
  values: List<F64>,  // These rise, with no repeats.
  weights: List<F64>,
  total: F64,
}

internal fn Estimate.of(parts: [Samples], particle_weights: [F64]) -> Estimate {
  (values, weights) = pool_equal_values(parts, particle_weights)
  if values.is_empty() { panic("some particle has weight") }
  total = math.sum(weights)
  shares = weights.map(weight => weight / total)
  mean = math.dot(values, shares)
  Estimate {
    mean,
    deviation: deviation_from(mean, values, shares),
    effective_values: effective_count(shares),
    values,
    weights,
    total,
  }
}

// Returns the different values in order, and the weight of each. Weights are added in
// the particles' order, so the answer doesn't depend on how they were split into parts.
fn pool_equal_values(parts: [Samples], particle_weights: [F64]) -> (List<F64>, List<F64>) {
  (values, ranks) = rank_values(parts)
  var weights = List.filled(values.size, 0.0)
  for_each_sample(parts, ranks, particle_weights, (rank, weight) => { weights[rank] += weight })

  // The two zeros have different bits, but they're one value.
  zero = values.partition_point(value => value < 0.0)
  if values.get(zero + 1) is some(next) and next == 0.0 and weights[zero] > 0.0 {
    weights[zero + 1] = 0.0
    for_each_sample(parts, ranks, particle_weights, (rank, weight) => {
      if rank == zero + 1 { weights[zero] += weight }
    })
  }

  var picked = take values, count = 0
  for i in 0..weights.size {
    (picked[count], weights[count]) = (picked[i], weights[i])
    count += Int(weights[i] > 0.0)
  }

  picked.truncate(count)
  weights.truncate(count)
  (picked, weights)
}

// Returns the parts' values in order with no repeats, and where each of the originals is in those.
fn rank_values(parts: [Samples]) -> (List<F64>, List<u32>) {
  var entries = List<Entry>()
  entries.reserve(parts.sum(samples => samples.values.size))
  for samples in parts {
    for value in samples.values {
      entries.push(Entry {
        key: Int.wrap(value.ordered_bits() ^ (1 << 63)),
        position: u32(entries.size),
      })
    }
  }

  entries.sort_by_int(entry => entry.key)
  var values = List<F64>(), ranks = List.filled(entries.size, u32(0))
  values.reserve(entries.size)
  for i, entry in entries {
    if i == 0 or entry.key != entries[i - 1].key {
      values.push(F64.from_ordered_bits(u64.wrap(entry.key) ^ (1 << 63)))
    }

    ranks[entry.position] = u32(values.size - 1)
  }

  (values, ranks)
}

// A value, as a key that sorts in the same order.
data Entry { key: Int, position: u32 }

inline fn for_each_sample(parts: [Samples], ranks: [u32], weights: [F64], visit: fn(u32, F64)) {
  var first_value = 0, first_particle = 0
  for samples in parts {
    own_ranks = ranks[first_value..]
    own_weights = weights[first_particle..][..samples.picks.size]
    for i, pick in samples.picks { visit(own_ranks[pick], own_weights[i]) }
    first_value += samples.values.size
    first_particle += samples.picks.size
  }
}

// The values are scaled to about 1, so that their squares neither overflow nor vanish.
fn deviation_from(mean: F64, values: [F64], shares: [F64]) -> F64 {
  if values.size == 1 { return 0.0 }
  scale = max(values[0].abs(), values[values.size - 1].abs())
  variance = math.sum_of_pairs(values, shares, (value, share) => {
    distance = value / scale - mean / scale
    share * distance * distance
  })

  variance.sqrt() * scale
}

// The least value that has at least this share of the weight at or below it. The median is at 0.5.
pub fn Estimate.quantile(self, share: F64) -> F64 {
  require 0.0 <= share <= 1.0

  // Rounding could take the running total to 1 early, or leave it just short.
  if share < 1.0 {
    var below = 0.0
    for i, value in @values {
      // Even weights add up exactly, where their shares wouldn't.
      below += @weights[i]
      if below / @total >= share { return value }
    }
  }

  @values[@values.size - 1]
}

// How much variety is left among the particles.
pub data Diversity {
  // How many evenly weighted particles they're worth. Resampling resets this to their count.
  effective_particles: F64,
  // How many of the first particles still have a descendant with some weight. This never rises at
  // a resampling.
  founders: Int,
  // How many evenly weighted families those are worth.
  effective_founders: F64,
}

// `founders` has the number of the first particle that each one descends from.
internal fn Diversity.of(weights: [F64], effective_particles: F64, founders: [u32]) -> Diversity {
  var family_weights = List.filled(founders.size, 0.0)
  for particle, founder in founders { family_weights[founder] += weights[particle] }
  Diversity {
    effective_particles,
    founders: family_weights.count(weight => weight > 0.0),
    effective_founders: effective_count(family_weights),
  }
}

fn effective_count(weights: [F64]) -> F64 {
  total = math.sum(weights)
  total * (total / math.dot(weights, weights))
}
