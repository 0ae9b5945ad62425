// How well each particle has fitted the observations since the last resampling.

import math
import ./fault { Fault }

// The logarithm of a weight of zero.
internal const impossible = -F64.infinity()

// The share of the particles below which their effective number is too low.
pub type Threshold = F64 where 0.0 <= it <= 1.0

// Weights are kept as logarithms, since a few poor fits would take a plain one below the least F64.
// The other fields follow from those, and are brought up to date by `settle`.
internal type Weights {
  logs: List<F64>,
  internal readonly relative: List<F64>,  // The best of these is 1.
  internal readonly total: F64,
  // The number of evenly weighted particles that would give as good an estimate.
  internal readonly effective_count: F64,
  log_scale: F64,  // All that has been divided out of the weights.
}

internal fn Weights.new(count: Size) -> Weights {
  Weights {
    logs: List.filled(count, 0.0),
    relative: List.filled(count, 1.0),
    total: F64(count),
    effective_count: F64(count),
    log_scale: 0.0,
  }
}

internal fn Weights.count(self) -> Size { @logs.size }

internal inline fn Weights.is_ruled_out(self, particle: u32) -> Bool {
  @logs[particle] == impossible
}

internal inline fn Weights.weigh(edit self, particle: u32, log_likelihood: F64) {
  @logs[particle] += log_likelihood
}

// Call this once all the particles have been weighed.
internal fn Weights.settle(edit self) fails Fault {
  best = largest(@logs)
  if best == impossible { fail :ruled_out }

  rescale(edit @logs, edit @relative, best)
  @log_scale += best
  @total = math.sum(@relative)

  // Dividing first makes this exact for even weights. Rounding could take others past the count.
  @effective_count = min(@total * (@total / math.dot(@relative, @relative)), F64(@logs.size))
}

fn largest(logs: [F64]) -> F64 {
  var best = impossible
  for log in logs {
    if log > best { best = log }
  }

  best
}

simd fn rescale(edit logs: [F64], edit relative: [F64], best: F64) {
  require logs.size == relative.size

  for i in 0..logs.size {
    logs[i] -= best
    relative[i] = logs[i].exp()
  }
}

internal fn Weights.is_too_uneven(self, threshold: Threshold) -> Bool {
  @effective_count < threshold * F64(@logs.size)
}

// Gives every particle the average weight, as they have after resampling.
internal fn Weights.level(edit self) {
  @log_scale = @log_evidence()
  @logs.fill(0.0)
  @relative.fill(1.0)
  @total = F64(@logs.size)
  @effective_count = @total
}

// The logarithm of the average weight, which estimates how likely the observations were.
internal fn Weights.log_evidence(self) -> F64 { @log_scale + (@total / F64(@logs.size)).ln() }
