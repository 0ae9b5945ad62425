fn estimate_of(pairs: [(F64, F64)]) -> Estimate {
  Estimate.of(pairs.map(((value, weight)) => Sample { value, weight }))
}

test "an estimate is weighted, and counts equal values once" {
  estimate = estimate_of([(3.0, 0.5), (-1.0, 0.5), (3.0, 0.5), (-5.0, 0.5)])
  expect estimate.mean == 0.0 and estimate.deviation.is_near(11.0.sqrt(), 1e-12)
  expect estimate.effective_values.is_near(8.0 / 3.0, 1e-12)
  expect [0.0, 0.25, 0.26, 0.5, 0.51, 1.0].map(share => estimate.quantile(share))
    == [-5.0, -5.0, -1.0, -1.0, 3.0, 3.0]
}

test "particles that agree give just their value" {
  value = each(0.0, 0.1, -1e308)
  estimate = estimate_of([(value, 0.1), (value, 0.7), (value, 1.0)])
  expect estimate.mean == value and estimate.deviation == 0.0 and estimate.effective_values == 1.0
}

test "very large and very small values have a deviation" {
  size = each(1e308, 1e-300)
  expect estimate_of([(-size, 1.0), (size, 1.0)]).deviation == size
}

test "diversity counts the families that still have weight" {
  diversity = Diversity.of([1.0, 1.0, 0.0, 1.0, 1.0], 4.0, [0, 0, 2, 3, 3])
  expect diversity == Diversity { effective_particles: 4.0, founders: 2, effective_founders: 2.0 }
}
