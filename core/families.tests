import random

// The expected values come from the textbook formulas, worked out apart from this code.
test "densities have their known values" {
  (family, first, second, x, expected) = each(
    (Family.normal, 1.0, 2.0, 2.5, -1.893335713764618),
    (Family.log_normal, 1.0, 0.5, 3.0, -1.3438524082655623),
    (Family.uniform, -1.0, 3.0, 3.0, -1.3862943611198906),
    (Family.gamma, 3.0, 2.0, 4.0, -2.0),
    (Family.beta, 2.0, 5.0, 0.25, 0.8641747307351411),
    (Family.bernoulli, 0.75, 0.0, 0.0, -1.3862943611198906),
    (Family.binomial, 10.0, 0.2, 3.0, -1.6028268537197228),
    (Family.binomial, 10.0, 0.0, 0.0, 0.0),
    (Family.binomial, 10.0, 1.0, 10.0, 0.0),
    (Family.binomial, 0.0, 0.5, 0.0, 0.0),
    (Family.poisson, 2.5, 0.0, 4.0, -2.0128909028513253),
    (Family.poisson, 0.0, 0.0, 0.0, 0.0),
  )

  expect family.accepts(first, second)
  expect (family.log_density(first, second, x) - expected).abs() < 1e-12
}

test "a value that can't be drawn is impossible" {
  (family, first, second, x) = each(
    (Family.log_normal, 0.0, 1.0, 0.0),
    (Family.uniform, 0.0, 1.0, 1.5),
    (Family.uniform, 0.0, 1.0, -0.5),
    (Family.gamma, 0.5, 1.0, 0.0),
    (Family.beta, 0.5, 0.5, 0.0),
    (Family.beta, 0.5, 0.5, 1.0),
    (Family.bernoulli, 0.5, 0.0, 0.5),
    (Family.bernoulli, 1.0, 0.0, 0.0),
    (Family.binomial, 3.0, 0.5, 4.0),
    (Family.binomial, 3.0, 0.5, 1.5),
    (Family.binomial, 3.0, 1.0, 2.0),
    (Family.poisson, 3.0, 0.0, -1.0),
    (Family.poisson, 0.0, 0.0, 1.0),
  )

  expect family.log_density(first, second, x) == impossible
}

test "parameters that mean nothing are refused" {
  (family, first, second) = each(
    (Family.normal, 0.0, 0.0),
    (Family.log_normal, 0.0, -1.0),
    (Family.uniform, 1.0, 1.0),
    (Family.gamma, 0.0, 1.0),
    (Family.beta, 1.0, 0.0),
    (Family.bernoulli, 1.01, 0.0),
    (Family.binomial, 2.5, 0.5),
    (Family.binomial, 2.0, -0.5),
    (Family.poisson, -1.0, 0.0),
  )

  expect not family.accepts(first, second)
}

test "no parameter can be infinite or NaN" {
  family = each(Family.all)
  bad = each(F64.nan(), F64.infinity(), -F64.infinity())
  expect not family.accepts(bad, 1.0)
  expect family.parameters == 1 or not family.accepts(1.0, bad)
}

const draws = 20_000

// Walks from `low` to `high`, adding up the density, and returns the widest gap between that and
// the share of the draws that lie in the same range (the Kolmogorov-Smirnov distance).
fn widest_gap(family: Family, first: F64, second: F64, low: F64, high: F64, step: F64) -> F64 {
  var rng = random.new(1)
  drawn = List.filled_by(draws, _ => family.draw(first, second, edit rng)).sorted_by(x => x)
  skipped = drawn.partition_point(x => x < low - step / 2.0)
  var x = low, expected = 0.0, widest = 0.0
  while x <= high {
    expected += family.log_density(first, second, x).exp() * step
    seen = drawn.partition_point(draw => draw < x + step / 2.0) - skipped
    widest = max(widest, (F64(seen) / F64(draws) - expected).abs())
    x += step
  }

  widest
}

test "draws follow their densities" {
  (family, first, second, low, high, step) = each(
    (Family.normal, 1.0, 2.0, -9.0, 11.0, 0.02),
    (Family.log_normal, 1.0, 0.5, 0.01, 20.0, 0.02),
    (Family.uniform, -1.0, 3.0, -1.99, 4.0, 0.02),
    (Family.gamma, 3.0, 2.0, 0.01, 40.0, 0.02),
    (Family.gamma, 0.4, 2.0, 0.105, 10.0, 0.01),
    (Family.beta, 2.0, 5.0, 0.0005, 1.0, 0.001),
    (Family.beta, 0.5, 2.0, 0.0205, 1.0, 0.001),
    (Family.bernoulli, 0.3, 0.0, 0.0, 1.0, 1.0),
    (Family.binomial, 10.0, 0.2, 0.0, 10.0, 1.0),
    (Family.binomial, 301.0, 0.7, 0.0, 301.0, 1.0),
    (Family.poisson, 2.5, 0.0, 0.0, 20.0, 1.0),
    (Family.poisson, 40.0, 0.0, 0.0, 90.0, 1.0),
    (Family.poisson, 1000.0, 0.0, 800.0, 1200.0, 1.0),
  )

  // Chance alone would leave a gap this wide about once in a thousand seeds.
  expect widest_gap(family, first, second, low, high, step) < 1.95 / F64(draws).sqrt()
}

test "extreme parameters give draws in range, and quickly" (seed: Int) {
  var rng = random.new(seed)
  expect 0.0 <= Family.beta.draw(1e-6, 1e-6, edit rng) <= 1.0
  expect Family.binomial.draw(max_count, 1.0, edit rng) == max_count
  expect Family.binomial.draw(max_count, 0.0, edit rng) == 0.0
  expect Family.poisson.draw(0.0, 0.0, edit rng) == 0.0
  expect (Family.poisson.draw(1e14, 0.0, edit rng) - 1e14).abs() < 1e8
}
