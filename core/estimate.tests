import random

fn estimate_of(pairs: [(F64, F64)]) -> Estimate {
  Estimate.of(
    pairs.map(pair => Samples { values: [pair.0], picks: [0] }),
    pairs.map(pair => pair.1),
  )
}

test "an estimate is weighted, and counts equal values once" {
  estimate = estimate_of([(3.0, 0.5), (-1.0, 0.5), (3.0, 0.5), (-5.0, 0.5)])
  expect estimate.mean == 0.0 and estimate.deviation.is_near(11.0.sqrt(), 1e-12)
  expect estimate.effective_values.is_near(8.0 / 3.0, 1e-12)
  expect [0.0, 0.25, 0.26, 0.5, 0.51, 1.0].map(share => estimate.quantile(share))
    == [-5.0, -5.0, -1.0, -1.0, 3.0, 3.0]
}

test "particles that agree give just their value" {
  value = each(0.0, 0.1, -1e308)
  estimate = estimate_of([(value, 0.1), (value, 0.7), (value, 1.0)])
  expect estimate.mean == value and estimate.deviation == 0.0 and estimate.effective_values == 1.0
}

test "very large and very small values have a deviation" {
  size = each(1e308, 1e-300)
  expect estimate_of([(-size, 1.0), (size, 1.0)]).deviation == size
}

test "diversity counts the families that still have weight" {
  diversity = Diversity.of([1.0, 1.0, 0.0, 1.0, 1.0], 4.0, [0, 0, 2, 3, 3])
  expect diversity == Diversity { effective_particles: 4.0, founders: 2, effective_founders: 2.0 }
}

// Sorts every particle's value and weight.
fn plain_pool(pairs: [(F64, F64)]) -> (List<F64>, List<F64>) {
  var values = List<F64>(), weights = List<F64>()
  for (value, weight) in pairs.sorted_by(pair => pair.0.ordered_bits()) {
    if values.last() is some(previous) and previous == value {
      weights[weights.size - 1] += weight
    } else {
      values.push(value)
      weights.push(weight)
    }
  }

  (values, weights)
}

test "values are pooled to the same bits as by sorting every particle" (seed: Int) {
  var rng = random.new(seed), pairs = List<(F64, F64)>()
  (spread, repeats) = (each(1e-15, 1.0, 1e300), rng.float().powi(4))
  parts = List.filled_by(1 + rng.below(4), _ => {
    values = List.filled_by(1 + rng.below(100), _ => {
      if rng.chance(repeats) {
        [0.0, -0.0, 1.0, -1e308, 1e308][rng.below(5)]
      } else {
        1.0 + spread * rng.normal()
      }
    })

    picks = List.filled_by(1 + rng.below(100), _ => u32(rng.below(values.size)))
    weights = picks.map(_ => 1.0 - rng.float())
    for i, pick in picks { pairs.push((values[pick], weights[i])) }
    Samples { values, picks }
  })

  (values, pooled) = pool_equal_values(parts, pairs.map(pair => pair.1))
  (plain_values, plain_pooled) = plain_pool(pairs)
  expect values.map(value => value.bits()) == plain_values.map(value => value.bits())
  expect pooled == plain_pooled
}

test "a value with just the share that's asked for at or below it is the quantile" {
  expect estimate_of([(0.0, 7.0), (1.0, 1.0), (50.0, 2.0)]).quantile(0.8) == 1.0
}

test "of n even particles, the quantile at k / n is the k-th least" (seed: Int) {
  var rng = random.new(seed)
  (count, kinds) = (1 + rng.below(200), 1 + rng.below(400))
  values = List.filled_by(count, _ => F64(rng.below(kinds)))
  estimate = estimate_of(values.map(value => (value, 1.0)))
  for i, value in values.sorted_by(x => x) {
    expect estimate.quantile(F64(i + 1) / F64(count)) == value
    expect estimate.quantile((F64(i) / F64(count)).nextafter(1.0)) == value
  }
}
