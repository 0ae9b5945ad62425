// How far a try moves a draw. Nobody tunes that: it's learned from what other particles kept.

import random { Rng }
import ./trace { Name }

// The distances of the shifts that some particles kept, for each draw.
internal type Strides { sums: Map<Name, Sum> = Map() }

data Sum { distance: F64 = 0.0, count: Size = 0 }

internal fn Strides.new() -> Strides { Strides {} }

internal fn Strides.note(edit self, name: Name, distance: F64) {
  @add_sum(name, Sum { distance: distance.abs(), count: 1 })
}

internal fn Strides.add(edit self, more: Strides) {
  for name, sum in more.sums { @add_sum(name, sum) }
}

fn Strides.add_sum(edit self, name: Name, more: Sum) {
  edit sum = @sums.get_or_insert(name, Sum {})
  sum.distance += more.distance
  sum.count += more.count
}

// A stride that depended on a particle's own value would favor some values. So it takes this many
// kept shifts to set one.
const fewest_kept = 20

// For a bell curve, the best stride is about this many times the average shift that's kept.
const stride_per_shift = 3.0

// This share of shifts ignores the stride, which may not suit every particle.
const exploring_share = 0.15

// A distance is as likely as its opposite. With no stride to go by, it's on any scale from twice
// the prior's spread to 2^-49 of it, and most often a large one.
internal fn Strides.any_distance(self, name: Name, spread: F64, edit rng: Rng) -> F64 {
  stride = if @sums.get(name) is some(sum)
      and sum.count >= fewest_kept
      and not rng.chance(exploring_share) {
    stride_per_shift * sum.distance / F64(sum.count)
  } else {
    spread * (1.0 - 50.0 * rng.float().powi(3)).exp2()
  }

  stride * rng.normal()
}
