// The families of distributions, one number at a time. Each has a first parameter and may have a
// second, which Distribution's functions describe.

import math { tau }
import random { Rng }
import ./weights { impossible }

pub table Family | parameters: Int {
  normal         | 2
  log_normal     | 2
  uniform        | 2
  gamma          | 2
  beta           | 2
  bernoulli      | 1
  binomial       | 2
  poisson        | 1
}

// Above this, an F64 can't hold every whole number.
internal const max_count = 9007199254740992.0

internal const log_root_tau = tau.ln() / 2.0

internal inline fn is_count(x: F64) -> Bool { 0.0 <= x <= max_count and x == x.floor() }
inline fn is_positive(x: F64) -> Bool { 0.0 < x <= F64.max_value() }
inline fn is_probability(x: F64) -> Bool { 0.0 <= x <= 1.0 }

// The other methods expect parameters that this accepts.
internal inline fn Family.accepts(self, first: F64, second: F64) -> Bool {
  match self {
    :normal | :log_normal => first.is_finite() and is_positive(second)
    :uniform => is_positive(second - first)
    :gamma | :beta => is_positive(first) and is_positive(second)
    :bernoulli => is_probability(first)
    :binomial => is_count(first) and is_probability(second)
    :poisson => 0.0 <= first <= max_count
  }
}

internal inline fn Family.draw(self, first: F64, second: F64, edit rng: Rng) -> F64 {
  match self {
    :normal => first + second * rng.normal()
    :log_normal => kept_positive((first + second * rng.normal()).exp())
    :uniform => first + (second - first) * rng.float()
    :gamma => kept_positive(second * draw_gamma(first, edit rng))
    :beta => draw_beta(first, second, edit rng)
    :bernoulli => if rng.float() < first { 1.0 } else { 0.0 }
    :binomial => draw_binomial(first, second, edit rng)
    :poisson => draw_poisson(first, edit rng)
  }
}

// A draw that has to be above 0 could round to it. The floor here still has a finite reciprocal.
internal inline fn kept_positive(x: F64) -> F64 {
  if x < F64.smallest_normal() { F64.smallest_normal() } else { x }
}

// This never rounds to 0 or to 1.
internal inline fn share_from(odds_against: F64) -> F64 {
  share = 1.0 / (1.0 + odds_against)
  if share == 1.0 { 1.0 - F64.epsilon() / 2.0 } else { kept_positive(share) }
}

// The logarithm of the density at a finite x, or of x's probability in a family of whole numbers.
internal inline fn Family.log_density(self, first: F64, second: F64, x: F64) -> F64 {
  match self {
    :normal => normal_log_density(first, second, x)
    :log_normal if x > 0.0 => normal_log_density(first, second, x.ln()) - x.ln()
    :uniform if first <= x <= second => -(second - first).ln()
    :gamma if is_near_large_peak(first, x / second) => {
      log_near_peak(first, x / second - first) + first.ln() - x.ln()
    }
    :gamma if x > 0.0 =>
      (first - 1.0) * x.ln() - x / second - first * second.ln() - first.ln_gamma()
    :beta if 0.0 < x < 1.0 and is_large(first + second) => {
      log_of_large_split(first, second, x)
        + first.ln()
        + second.ln()
        - (first + second).ln()
        - x.ln()
        - (-x).log1p()
    }
    :beta if 0.0 < x < 1.0 => {
      (first - 1.0) * x.ln() + (second - 1.0) * (-x).log1p() - log_beta(first, second)
    }
    :bernoulli if x == 1.0 => first.ln()
    :bernoulli if x == 0.0 => (-first).log1p()
    :binomial if is_count(x) and x <= first and is_large(first) => {
      log_of_large_split(x, first - x, second)
    }
    :binomial if is_count(x) and x <= first => {
      log_ways(first, x) + repeated(x, second.ln()) + repeated(first - x, (-second).log1p())
    }
    :poisson if is_count(x) => log_poisson(x, first, excess: first - x)
    else => impossible
  }
}

inline fn normal_log_density(mean: F64, deviation: F64, x: F64) -> F64 {
  distance = (x - mean) / deviation
  -0.5 * distance * distance - deviation.ln() - log_root_tau
}

fn log_beta(a: F64, b: F64) -> F64 { a.ln_gamma() + b.ln_gamma() - (a + b).ln_gamma() }

// The logarithm of the number of ways to choose which trials succeed.
internal fn log_ways(trials: F64, successes: F64) -> F64 {
  -(trials + 1.0).ln() - log_beta(successes + 1.0, trials - successes + 1.0)
}

// The log probability that an event happens `count` times running. Even an impossible event is
// sure to happen no times, though 0 times infinity is NaN.
internal inline fn repeated(count: F64, log_probability: F64) -> F64 {
  if count == 0.0 { 0.0 } else { count * log_probability }
}

// The usual formulas have terms of about n ln n that nearly cancel. Up to this count or shape,
// eight places are left. Above it, the three functions below take the terms' difference by algebra
// (Loader, "Fast and accurate computation of binomial probabilities").
internal inline fn is_large(count: F64) -> Bool { count > 1e6 }

inline fn is_near_large_peak(count: F64, mean: F64) -> Bool {
  is_large(count) and (mean - count).abs() < count / 2.0
}

// The log probability of a large Poisson count, by Stirling's series. The mean is `excess` more.
fn log_near_peak(count: F64, excess: F64) -> F64 {
  ratio = excess / count
  count * (ratio.log1p() - ratio) - count.ln() / 2.0 - log_root_tau - 1.0 / (12.0 * count)
}

// The count needn't be whole. `excess` is the mean minus the count, which a caller may know more
// exactly than it knows the mean.
fn log_poisson(count: F64, mean: F64, excess: F64) -> F64 {
  if is_near_large_peak(count, mean) { return log_near_peak(count, excess) }
  repeated(count, mean.ln()) - mean - (count + 1.0).ln_gamma()
}

// A binomial's log probability, as that of two Poisson counts whose total is known.
fn log_of_large_split(successes: F64, failures: F64, chance: F64) -> F64 {
  trials = successes + failures
  excess = failures * chance - successes * (1.0 - chance)
  log_poisson(successes, trials * chance, excess)
    + log_poisson(failures, trials * (1.0 - chance), -excess)
    - log_near_peak(trials, 0.0)
}

// An even draw that's never 0, so that it has a logarithm.
inline fn above_zero(edit rng: Rng) -> F64 { 1.0 - rng.float() }

// The scale is 1.
fn draw_gamma(shape: F64, edit rng: Rng) -> F64 {
  if shape < 1.0 {
    draw_log_gamma(shape, edit rng).exp()
  } else {
    draw_large_gamma(shape, edit rng)
  }
}

fn draw_large_gamma(shape: F64, edit rng: Rng) -> F64 { GammaShape.new(shape).draw(edit rng) }

// Marsaglia and Tsang's method, for a shape of at least 1.
internal data GammaShape { center: F64, spread: F64 }

internal fn GammaShape.new(shape: F64) -> GammaShape {
  center = shape - 1.0 / 3.0
  GammaShape { center, spread: 1.0 / (3.0 * center.sqrt()) }
}

internal fn GammaShape.draw(self, edit rng: Rng) -> F64 {
  loop {
    x = rng.normal()
    if @attempt(x, edit rng) is some(gamma) { return gamma }
  }
}

// Turns a normal draw into a gamma draw, or rejects it.
internal inline fn GammaShape.attempt(self, x: F64, edit rng: Rng) -> F64? {
  root = 1.0 + @spread * x
  if root <= 0.0 { return none }
  cube = root * root * root
  u = above_zero(edit rng)
  if u < 1.0 - 0.0331 * x * x * x * x { return @center * cube }
  if u.ln() < 0.5 * x * x + @center * (1.0 - cube + cube.ln()) { return @center * cube }
  none
}

// The logarithm of a gamma draw, which is still of use when the draw would round to 0.
fn draw_log_gamma(shape: F64, edit rng: Rng) -> F64 {
  draw_large_gamma(shape + 1.0, edit rng).ln() + above_zero(edit rng).ln() / shape
}

// With a smaller shape than this, even the logarithm of a gamma draw may overflow.
const tiny_shape = 1e-300

fn draw_beta(a: F64, b: F64, edit rng: Rng) -> F64 {
  odds_against = if a < tiny_shape and b < tiny_shape {
    if rng.float() < a / (a + b) { 0.0 } else { F64.infinity() }
  } else if a < 1.0 or b < 1.0 {
    (draw_log_gamma(b, edit rng) - draw_log_gamma(a, edit rng)).exp()
  } else {
    draw_gamma(b, edit rng) / draw_gamma(a, edit rng)
  }

  share_from(odds_against)
}

// Larger counts than this are drawn by dividing them up, and not an event at a time.
internal const few_events = 32.0

// Think of each trial as an even draw that succeeds if it's below `chance`. The middle one of those
// is a beta draw, and it settles all the trials on one side of it (Knuth, volume 2, 3.4.1).
fn draw_binomial(trials: F64, chance: F64, edit rng: Rng) -> F64 {
  var successes = 0.0, left = trials, cutoff = chance
  while left > few_events {
    rank = (left / 2.0).ceil()
    middle = draw_beta(rank, left - rank + 1.0, edit rng)
    if middle < cutoff {
      successes += rank
      (left, cutoff) = (left - rank, (cutoff - middle) / (1.0 - middle))
    } else {
      (left, cutoff) = (rank - 1.0, cutoff / middle)
    }
  }

  while left > 0.0 {
    if rng.float() < cutoff { successes += 1.0 }
    left -= 1.0
  }

  successes
}

// Counts the events in a time of `mean`. The wait for many events at once is a gamma draw.
fn draw_poisson(mean: F64, edit rng: Rng) -> F64 {
  var events = 0.0, left = mean
  while left > few_events {
    batch = (left * 0.875).floor()
    wait = draw_gamma(batch, edit rng)
    if wait >= left {
      return events + draw_binomial(batch - 1.0, left / wait, edit rng)
    }

    events += batch
    left -= wait
  }

  limit = (-left).exp()
  var product = above_zero(edit rng)
  while product > limit {
    events += 1.0
    product *= above_zero(edit rng)
  }

  events
}
