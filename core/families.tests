import random

// The expected values come from the textbook formulas, worked out apart from this code.
test "densities have their known values" {
  (family, first, second, x, expected) = each(
    (Family.normal, 1.0, 2.0, 2.5, -1.893335713764618),
    (Family.log_normal, 1.0, 0.5, 3.0, -1.3438524082655623),
    (Family.uniform, -1.0, 3.0, 3.0, -1.3862943611198906),
    (Family.gamma, 3.0, 2.0, 4.0, -2.0),
    (Family.beta, 2.0, 5.0, 0.25, 0.8641747307351411),
    (Family.bernoulli, 0.75, 0.0, 0.0, -1.3862943611198906),
    (Family.binomial, 10.0, 0.2, 3.0, -1.6028268537197228),
    (Family.binomial, 10.0, 0.0, 0.0, 0.0),
    (Family.binomial, 10.0, 1.0, 10.0, 0.0),
    (Family.binomial, 0.0, 0.5, 0.0, 0.0),
    (Family.poisson, 2.5, 0.0, 4.0, -2.0128909028513253),
    (Family.poisson, 0.0, 0.0, 0.0, 0.0),
  )

  expect family.accepts(first, second)
  expect (family.log_density(first, second, x) - expected).abs() < 1e-12
}

test "a value that can't be drawn is impossible" {
  (family, first, second, x) = each(
    (Family.log_normal, 0.0, 1.0, 0.0),
    (Family.uniform, 0.0, 1.0, 1.5),
    (Family.uniform, 0.0, 1.0, -0.5),
    (Family.gamma, 0.5, 1.0, 0.0),
    (Family.beta, 0.5, 0.5, 0.0),
    (Family.beta, 0.5, 0.5, 1.0),
    (Family.bernoulli, 0.5, 0.0, 0.5),
    (Family.bernoulli, 1.0, 0.0, 0.0),
    (Family.binomial, 3.0, 0.5, 4.0),
    (Family.binomial, 3.0, 0.5, 1.5),
    (Family.binomial, 3.0, 1.0, 2.0),
    (Family.poisson, 3.0, 0.0, -1.0),
    (Family.poisson, 0.0, 0.0, 1.0),
  )

  expect family.log_density(first, second, x) == impossible
}

test "parameters that mean nothing are refused" {
  (family, first, second) = each(
    (Family.normal, 0.0, 0.0),
    (Family.log_normal, 0.0, -1.0),
    (Family.uniform, 1.0, 1.0),
    (Family.gamma, 0.0, 1.0),
    (Family.beta, 1.0, 0.0),
    (Family.bernoulli, 1.01, 0.0),
    (Family.binomial, 2.5, 0.5),
    (Family.binomial, 2.0, -0.5),
    (Family.poisson, -1.0, 0.0),
  )

  expect not family.accepts(first, second)
}

test "no parameter can be infinite or NaN" {
  family = each(Family.all)
  bad = each(F64.nan(), F64.infinity(), -F64.infinity())
  expect not family.accepts(bad, 1.0)
  expect family.parameters == 1 or not family.accepts(1.0, bad)
}

const draws = 20_000

// Walks from `low` to `high`, adding up the density, and returns the widest gap between that and
// the share of the draws that lie in the same range (the Kolmogorov-Smirnov distance).
fn widest_gap(family: Family, first: F64, second: F64, low: F64, high: F64, step: F64) -> F64 {
  var rng = random.new(1)
  drawn = List.filled_by(draws, _ => family.draw(first, second, edit rng)).sorted_by(x => x)
  skipped = drawn.partition_point(x => x < low - step / 2.0)
  var x = low, expected = 0.0, widest = 0.0
  while x <= high {
    expected += family.log_density(first, second, x).exp() * step
    seen = drawn.partition_point(draw => draw < x + step / 2.0) - skipped
    widest = max(widest, (F64(seen) / F64(draws) - expected).abs())
    x += step
  }

  widest
}

test "draws follow their densities" {
  (family, first, second, low, high, step) = each(
    (Family.normal, 1.0, 2.0, -9.0, 11.0, 0.02),
    (Family.log_normal, 1.0, 0.5, 0.01, 20.0, 0.02),
    (Family.uniform, -1.0, 3.0, -1.99, 4.0, 0.02),
    (Family.gamma, 3.0, 2.0, 0.01, 40.0, 0.02),
    (Family.gamma, 0.4, 2.0, 0.105, 10.0, 0.01),
    (Family.beta, 2.0, 5.0, 0.0005, 1.0, 0.001),
    (Family.beta, 0.5, 2.0, 0.0205, 1.0, 0.001),
    (Family.bernoulli, 0.3, 0.0, 0.0, 1.0, 1.0),
    (Family.binomial, 10.0, 0.2, 0.0, 10.0, 1.0),
    (Family.binomial, 301.0, 0.7, 0.0, 301.0, 1.0),
    (Family.poisson, 2.5, 0.0, 0.0, 20.0, 1.0),
    (Family.poisson, 40.0, 0.0, 0.0, 90.0, 1.0),
    (Family.poisson, 1000.0, 0.0, 800.0, 1200.0, 1.0),
  )

  // Chance alone would leave a gap this wide about once in a thousand seeds.
  expect widest_gap(family, first, second, low, high, step) < 1.95 / F64(draws).sqrt()
}

test "extreme parameters give draws in range, and quickly" (seed: Int) {
  var rng = random.new(seed)
  expect 0.0 <= Family.beta.draw(1e-6, 1e-6, edit rng) <= 1.0
  expect Family.binomial.draw(max_count, 1.0, edit rng) == max_count
  expect Family.binomial.draw(max_count, 0.0, edit rng) == 0.0
  expect Family.poisson.draw(0.0, 0.0, edit rng) == 0.0
  expect (Family.poisson.draw(1e14, 0.0, edit rng) - 1e14).abs() < 1e8
}

// Parameters whose counts or shapes are about `size`, with the mean and variance that they give.
fn bell_of(family: Family, size: F64, edit rng: Rng) -> (F64, F64, F64, F64) {
  // This share of the size is at least 400, so the curve is smooth and far from 0.
  share = (800.0 / size).pow(rng.float()) / 2.0
  scale = 10.0.pow(200.0 * rng.float() - 100.0)
  match family {
    :poisson => (size, 0.0, size, size)
    :binomial => (size, share, size * share, size * share * (1.0 - share))
    :gamma => (size, scale, size * scale, size * scale * scale)
    else => (size * share, size * (1.0 - share), share, share * (1.0 - share) / (size + 1.0))
  }
}

test "a density of any size adds up to 1, and has its mean and variance" (seed: Int) {
  var rng = random.new(seed)
  family = each(Family.poisson, Family.binomial, Family.gamma, Family.beta)
  size = 10.0.pow(3.0 + 12.9 * rng.float()).floor()
  (first, second, mean, variance) = bell_of(family, size, edit rng)
  var middle = mean, step = variance.sqrt() / 2.0
  if family is :poisson | :binomial { (middle, step) = (middle.floor(), step.floor()) }

  var moments = [0.0; 3]
  for k in -20..=20 {
    x = middle + F64(k) * step
    mass = family.log_density(first, second, x).exp() * step
    for power in 0..3 {
      moments[power] += mass * ((x - mean) / variance.sqrt()).powi(power)
    }
  }

  for power, expected in [1.0, 0.0, 1.0] { expect (moments[power] - expected).abs() < 1e-6 }
}

// These were worked out to 400 digits.
test "large densities that are lopsided, or far out in a tail, have their known values" {
  (family, first, second, x, expected) = each(
    (Family.poisson, 1e15, 0.0, 3.0, -999999999999898.1),
    (Family.poisson, 3.0, 0.0, 1e15, -3.2440164106242596e16),
    (Family.poisson, 2e6, 0.0, 2e6, -8.17326744413345),
    (Family.gamma, 1e15, 1e300, 1e-300, -1.4150898321913375e18),
    (Family.gamma, 1e300, 1.0, 1e300, -346.30670248231155),
    (Family.binomial, 1e15, 2e-15, 3.0, -1.712317927548218),
    (Family.binomial, 1e15, 0.0, 0.0, 0.0),
    (Family.binomial, 1e15, 1.0, 1e15, 0.0),
    (Family.binomial, 1e15, 0.999999999999998, 999999999999997.0, -1.71311816416409),
    (Family.binomial, 1e15, 0.5, 1.0, -693147180559910.8),
    (Family.beta, 0.5, 1e40, 1e-40, 90.53103877683712),
    (Family.beta, 1e15, 2.0, 0.999999999999998, 33.232722533715155),
    (Family.beta, 1e-300, 1e300, 1e-300, -1.0),
    (Family.beta, 2.0, 1e7, 0.75, -13862910.276395215),
  )

  expect (family.log_density(first, second, x) - expected).abs() < 1e-12 * max(1.0, expected.abs())
}
