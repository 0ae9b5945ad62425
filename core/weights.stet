// How well each particle has fitted the observations since the last resampling.
//
// Most steps only need to know that the weights aren't too uneven yet, and a rough count shows
// that. The exact weights are only worked out when it doesn't, or when somebody reads them.

import math
import cpu/simd512
import ./fault { Fault }

// The logarithm of a weight of zero.
internal const impossible = -F64.infinity()

// The share of the particles below which their effective number is too low.
pub type Threshold = F64 where 0.0 <= it <= 1.0

// A larger block's columns fall out of a core's cache. The rough count's error also grows with the
// size of a block, so weights.tests measures it at this one.
internal const largest_block = 8192

internal type BlockSize = Int where 1 <= it <= largest_block

// Weights are kept as logarithms, since a few poor fits would take a plain one below the least F64.
// A step subtracts `best` from each, adds its observation's, and then calls `review`.
internal type Weights {
  block_size: BlockSize,
  internal logs: List<F64>,
  internal readonly best: F64 = 0.0,  // The greatest of the logs.
  log_scale: F64 = 0.0,               // The logarithm of the best particle's whole weight.
  rough_count: F64,
  is_settled: Bool = false,                    // Whether the fields below are up to date.
  internal readonly relative: List<F64> = [],  // The best of these is 1.
  total: F64 = 0.0,
  // The number of evenly weighted particles that would give as good an estimate.
  internal readonly effective_count: F64 = 0.0,
}

internal fn Weights.new(count: Size, block_size: BlockSize) -> Weights {
  Weights { block_size, logs: List.filled(count, 0.0), rough_count: F64(count) }
}

internal fn Weights.count(self) -> Size { @logs.size }

// The extremes of a block's logs, and rough sums of its weights as shares of its own best.
internal data Tally { worst: F64 = 0.0, best: F64 = 0.0, sum: F64 = 0.0, squares: F64 = 0.0 }

const lanes = 16

internal simd fn Tally.of(logs: [F64]) -> Tally {
  require logs.size <= largest_block

  simd512.enable()
  whole = logs.size / lanes
  var lows = [F64.infinity(); lanes], highs = [impossible; lanes]
  for i in 0..whole {
    for k in 0..lanes {
      log = logs[i * lanes + k]
      lows[k] = if log < lows[k] { log } else { lows[k] }
      highs[k] = if log > highs[k] { log } else { highs[k] }
    }
  }

  var worst = F64.infinity(), best = impossible
  for k in 0..lanes { (worst, best) = (min(worst, lows[k]), max(best, highs[k])) }
  for log in logs[whole * lanes..] { (worst, best) = (min(worst, log), max(best, log)) }

  var sums = [F32(0); lanes], squares = [F32(0); lanes]
  for i in 0..whole {
    for k in 0..lanes {
      weight = rough_exp(F32(logs[i * lanes + k] - best))
      sums[k] += weight
      squares[k] += weight * weight
    }
  }

  var tally = Tally { worst, best }
  for k in 0..lanes { tally.add(F64(sums[k]), F64(squares[k])) }
  for log in logs[whole * lanes..] {
    weight = F64(rough_exp(F32(log - best)))
    tally.add(weight, weight * weight)
  }

  tally
}

inline fn Tally.add(edit self, sum: F64, squares: F64) {
  @sum += sum
  @squares += squares
}

// This is within 0.1% of e^x, or within 1e-17 of it, for an x of at most 0.
inline fn rough_exp(x: F32) -> F32 {
  // Adding 1.5 * 2^23 rounds a number, and leaves it in the low bits, where 127 biases it.
  rounder = F32(12_582_912 + 127)
  power = (if x > -40.0 { x } else { -40.0 }) * 1.442695
  rounded = power + rounder
  rest = power - (rounded - rounder)
  F32.from_bits(rounded.bits() <<% 23)
    * (1.0 + rest * (0.69328 + rest * (0.24220 + rest * 0.05501)))
}

// The rough count's error is less than this share of it. A tally adds in F32s, so that would stop
// being true if `largest_block` were in the hundreds of thousands.
const rough_error = 0.01

// Call this with each block's tally, once all the particles have been weighed.
internal fn Weights.review(edit self, tallies: [Tally]) fails Fault {
  var all = Tally { best: impossible }
  for tally in tallies { all.best = max(all.best, tally.best) }
  if all.best == impossible { fail :ruled_out }
  for tally in tallies {
    share = (tally.best - all.best).exp()
    all.add(tally.sum * share, tally.squares * share * share)
  }

  @best = all.best
  @log_scale += all.best
  @rough_count = all.sum * all.sum / all.squares
  @is_settled = false
}

// Works out the exact weights.
internal fn Weights.settle(edit self) {
  if @is_settled { return }
  (logs, best) = (@logs[..], @best)
  @relative.grow_to(logs.size, 0.0)
  @relative.parallel_chunks(@block_size, (start, edit chunk) => {
    exponentiate(logs[start..][..chunk.size], best, edit chunk)
  })

  // Dividing first makes this exact for even weights. Rounding could take others past the count.
  (total, squares) = add_up(@relative)
  @total = total
  @effective_count = min(total * (total / squares), F64(logs.size))
  @is_settled = true
}

simd fn exponentiate(logs: [F64], best: F64, edit relative: [F64]) {
  require logs.size == relative.size

  simd512.enable()
  for i in 0..logs.size { relative[i] = (logs[i] - best).exp() }
}

simd fn add_up(weights: [F64]) -> (F64, F64) {
  simd512.enable()
  (math.sum(weights), math.dot(weights, weights))
}

// Gives `look` these weights, or a copy of them that has been settled.
internal fn Weights.settled<T: Owned, E>(self, look: fn(Weights) -> T fails E) -> T fails E {
  if @is_settled { return look(self) }
  var exact = copy self
  exact.settle()
  look(exact)
}

// This settles the weights, unless the rough count is enough to say no.
internal fn Weights.is_too_uneven(edit self, threshold: Threshold) -> Bool {
  claim if result { @effective_count < threshold * F64(@count()) }

  if @rough_count * (1.0 - rough_error) >= threshold * F64(@logs.size) { return false }
  @settle()
  @effective_count < threshold * F64(@logs.size)
}

// Gives every particle the average weight, as they have after resampling.
internal fn Weights.level(edit self) {
  @log_scale = @log_evidence()
  @logs.parallel_chunks(@block_size, (_, edit chunk) => chunk.fill(0.0))
  (@best, @rough_count, @is_settled) = (0.0, F64(@logs.size), false)
}

// The logarithm of the average weight, which estimates how likely the observations were.
internal fn Weights.log_evidence(self) -> F64 {
  @log_scale + (@settled(exact => exact.total) / F64(@logs.size)).ln()
}
