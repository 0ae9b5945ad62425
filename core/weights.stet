// How well each particle has fitted the observations since the last resampling.
//
// Most steps only need to know that the weights aren't too uneven yet, and a rough count shows
// that. The exact weights are only worked out when it doesn't, or when somebody reads them.

import math
import cpu/simd512
import ./columns { resize }
import ./fault { Fault }

// The logarithm of a weight of zero.
internal const impossible = -F64.infinity()

// The share of the particles below which their effective number is too low.
pub type Threshold = F64 where 0.0 <= it <= 1.0

// A larger block's columns fall out of a core's cache. The rough count's error also grows with the
// size of a block, so weights.tests measures it at this one.
internal const largest_block = 8192

internal type BlockSize = Int where 1 <= it <= largest_block

// Weights are kept as logarithms, since a few poor fits would take a plain one below the least F64.
internal type Weights {
  internal readonly block_size: BlockSize,
  internal readonly logs: List<F64>,
  internal readonly best: F64 = 0.0,  // The greatest of the logs.
  log_scale: F64 = 0.0,               // The logarithm of the best particle's whole weight.
  survey: Survey = :even,
  internal readonly is_settled: Bool = false,  // Whether the fields below are up to date.
  exact: List<F64> = [],
  total: F64 = 0.0,
  exact_count: F64 = 0.0,
}
  // What the rough count is worked out from is never out of date.
  claim if @survey is :even {
    every log in @logs { log == 0.0 }
  }
  claim if @survey is :tallied(tallies) { are_tallies_of(tallies, @logs, @block_size) }
  claim if @survey is :even { @best == 0.0 }
  claim if @survey is :tallied(tallies) { identical(@best, best_of(tallies)) }
  // Nor are the exact weights and their effective number, once they're settled.
  claim if @is_settled { are_relative(@exact, @logs, @best) }
  claim if @is_settled { identical(@exact_count, add_up(@exact).effective_count) }

// What's known of the logs without reading them. It's `lost` after a step that had a fault.
type Survey = even | tallied(List<Tally>) | lost

internal spec fn are_tallies_of(tallies: [Tally], logs: [F64], block_size: BlockSize) -> Bool {
  tallies.size == logs.size.ceil_div(block_size)
    and every k, tally in tallies { is_tally_of(tally, logs, k, block_size) }
}

internal spec fn is_tally_of(tally: Tally, logs: [F64], block: Int, size: BlockSize) -> Bool {
  first = block * size
  0 <= first <= logs.size and identical(tally, Tally.of(logs[first..min(first + size, logs.size)]))
}

spec fn are_relative(weights: [F64], logs: [F64], best: F64) -> Bool {
  weights.size == logs.size and every i, log in logs { identical(weights[i], (log - best).exp()) }
}

internal fn Weights.new(count: Size, block_size: BlockSize) -> Weights {
  Weights { block_size, logs: List.filled(count, 0.0) }
}

internal fn Weights.count(self) -> Size { @logs.size }

// The weights as shares of the best one.
internal fn Weights.relative(self) -> [F64] {
  proved require @is_settled
  claim are_relative(result, @logs, @best)

  // A particle that's ruled out has no weight.
  claim every i, log in @logs {
    if result[i] > 0.0 { log > impossible }
  }

  prove every i, log in @logs {
    if @exact[i] > 0.0 { log > impossible }
  } by {
    ruled_out_has_no_weight(log, @best)
  }

  @exact
}

proof fn ruled_out_has_no_weight(log: F64, best: F64) {
  require not (log > impossible)
  claim not ((log - best).exp() > 0.0)

  prove identical(log - best, impossible) or (log - best).is_nan()
  prove impossible.exp() == 0.0
  prove if (log - best).is_nan() { (log - best).exp().is_nan() }
}

// The number of evenly weighted particles that would give as good an estimate.
internal fn Weights.effective_count(self) -> F64 {
  proved require @is_settled
  claim identical(result, @count_afresh())

  @exact_count
}

// The effective number, worked out from the logs as they are now.
internal spec fn Weights.count_afresh(self) -> F64 {
  add_up(@logs.map(log => (log - @best).exp())).effective_count
}

// The extremes of a block's logs, and rough sums of its weights as shares of its own best.
internal data Tally { worst: F64 = 0.0, best: F64 = 0.0, sum: F64 = 0.0, squares: F64 = 0.0 }

const lanes = 16

internal simd fn Tally.of(logs: [F64]) -> Tally {
  require logs.size <= largest_block

  simd512.enable()
  whole = logs.size / lanes
  var lows = [F64.infinity(); lanes], highs = [impossible; lanes]
  for i in 0..whole {
    for k in 0..lanes {
      log = logs[i * lanes + k]
      lows[k] = if log < lows[k] { log } else { lows[k] }
      highs[k] = if log > highs[k] { log } else { highs[k] }
    }
  }

  var worst = F64.infinity(), best = impossible
  for k in 0..lanes { (worst, best) = (min(worst, lows[k]), max(best, highs[k])) }
  for log in logs[whole * lanes..] { (worst, best) = (min(worst, log), max(best, log)) }

  var sums = [F32(0); lanes], squares = [F32(0); lanes]
  for i in 0..whole {
    for k in 0..lanes {
      weight = rough_exp(F32(logs[i * lanes + k] - best))
      sums[k] += weight
      squares[k] += weight * weight
    }
  }

  var tally = Tally { worst, best }
  for k in 0..lanes { tally.add(F64(sums[k]), F64(squares[k])) }
  for log in logs[whole * lanes..] {
    weight = F64(rough_exp(F32(log - best)))
    tally.add(weight, weight * weight)
  }

  tally
}

inline fn Tally.add(edit self, sum: F64, squares: F64) {
  @sum += sum
  @squares += squares
}

// This is within 0.1% of e^x, or within 1e-17 of it, for an x of at most 0.
inline fn rough_exp(x: F32) -> F32 {
  // Adding 1.5 * 2^23 rounds a number, and leaves it in the low bits, where 127 biases it.
  rounder = F32(12_582_912 + 127)
  power = (if x > -40.0 { x } else { -40.0 }) * 1.442695
  rounded = power + rounder
  rest = power - (rounded - rounder)
  F32.from_bits(rounded.bits() <<% 23)
    * (1.0 + rest * (0.69328 + rest * (0.24220 + rest * 0.05501)))
}

// The rough count's error is less than this share of it. A tally adds in F32s, so that would stop
// being true if `largest_block` were in the hundreds of thousands.
const rough_error = 0.01

// Runs a step, which has to subtract the best log from each one and then add its observation's.
// `step` is given the logs and their best, and returns each block's tally.
internal inline fn Weights.weigh(edit self, step: fn(edit [F64], F64) -> List<Tally> fails Fault)
    fails Fault {
  (@survey, @is_settled) = (:lost, false)
  tallies = step(edit @logs[..], @best)
  best = best_of(tallies)
  if best == impossible { fail :ruled_out }
  @best = best
  @log_scale += best
  @survey = :tallied(tallies)
}

fn best_of(tallies: [Tally]) -> F64 {
  var best = impossible
  for tally in tallies { best = max(best, tally.best) }
  best
}

// The effective number, to within `rough_error`. It's 0 if that isn't known.
internal fn Weights.rough_count(self) -> F64 {
  tallies = match @survey {
    :even => return F64(@logs.size)
    :lost => return 0.0
    :tallied(found) => found[..]
  }

  var all = Tally { best: @best }
  for tally in tallies {
    share = (tally.best - all.best).exp()
    all.add(tally.sum * share, tally.squares * share * share)
  }

  all.sum * all.sum / all.squares
}

// Works out the exact weights.
internal fn Weights.settle(edit self) {
  claim @is_settled

  if @is_settled { return }
  (logs, best) = (@logs[..], @best)
  resize(edit @exact, logs.size, 0.0)
  @exact.parallel_chunks(@block_size, (start, edit chunk) => {
    exponentiate(logs[start..][..chunk.size], best, edit chunk)
  })

  sums = add_up(@exact)
  (@total, @exact_count, @is_settled) = (sums.total, sums.effective_count, true)
}

simd fn exponentiate(logs: [F64], best: F64, edit relative: [F64]) {
  require logs.size == relative.size

  simd512.enable()
  for i in 0..logs.size { relative[i] = (logs[i] - best).exp() }
}

data Sums { total: F64, effective_count: F64 }

simd fn add_up(weights: [F64]) -> Sums {
  simd512.enable()
  (total, squares) = (math.sum(weights), math.dot(weights, weights))

  // Dividing first makes this exact for even weights. Rounding could take others past the count.
  Sums { total, effective_count: min(total * (total / squares), F64(weights.size)) }
}

// Gives `look` these weights, or a copy of them that has been settled.
internal inline fn Weights.settled<T: Owned, E>(self, look: fn(Weights) -> T fails E) -> T fails E {
  if @is_settled { return look(self) }
  var exact = copy self
  exact.settle()
  look(exact)
}

// This settles the weights, unless the rough count is enough to say no.
internal fn Weights.is_too_uneven(edit self, threshold: Threshold) -> Bool {
  claim result == (old self).call_for_resampling(threshold)
  claim if result { @is_settled }
  claim identical(@logs, old @logs) and identical(@best, old @best)
  tested claim result == (@count_afresh() < threshold * F64(@logs.size))

  if @rough_count() * (1.0 - rough_error) >= threshold * F64(@logs.size) { return false }
  @settle()
  @effective_count() < threshold * F64(@logs.size)
}

// The effective number is below the threshold, and the rough count isn't above the threshold by
// more than its allowance. Tests find that the first always implies the second.
internal spec fn Weights.call_for_resampling(self, threshold: Threshold) -> Bool {
  @count_afresh() < threshold * F64(@logs.size)
    and not (@rough_count() * (1.0 - rough_error) >= threshold * F64(@logs.size))
}

// Gives every particle the average weight, as they have after resampling.
internal fn Weights.level(edit self) {
  claim @logs.size == old @logs.size and every log in @logs { log == 0.0 }

  @log_scale = @log_evidence()
  (@survey, @is_settled) = (:lost, false)
  @logs.parallel_chunks(@block_size, (_, edit chunk) => chunk.fill(0.0))
  (@best, @survey) = (0.0, :even)
}

// The logarithm of the average weight, which estimates how likely the observations were.
internal fn Weights.log_evidence(self) -> F64 {
  @log_scale + (@settled(exact => exact.total) / F64(@logs.size)).ln()
}
