// A distribution with one particle's parameters, and the ways that a try can change a draw from it.

import random { Rng }
import ./families { Family }

// A try would rule its particle out or cause a fault, or it lost by chance.
// It `may_be_missing` if the fault is one that a missing value causes until it's passed over.
internal data TurnedDown { may_be_missing: Bool = false }

internal type Law { family: Family, first: F64, second: F64 }

internal fn Law.new(family: Family, first: F64, second: F64) -> Law fails TurnedDown {
  if not family.accepts(first, second) { fail TurnedDown {} }
  Law { family, first, second }
}

internal fn Law.draw(self, edit rng: Rng) -> F64 { @family.draw(@first, @second, edit rng) }

// The log density of an observed value.
internal fn Law.weigh(self, x: F64) -> F64 fails TurnedDown {
  log = @family.log_density(@first, @second, x)
  if not (x.is_finite() and log.is_finite()) { fail TurnedDown {} }
  log
}

// Within this share of a number there are only a few hundred F64s, so rounding begins to matter.
const grain = 1e-13

// The log density of a drawn value, if that says how likely the draw was. It doesn't for one that
// was moved inside its range or that overflowed, or if the law is so narrow that it has few values.
fn Law.smooth_density(self, x: F64) -> F64? {
  least = F64.smallest_normal()
  is_smooth = match @family {
    :normal | :uniform => @spread() > grain * max(x.abs(), least)
    :log_normal => x > least and @spread() > grain * max(@first.abs(), 1.0)
    :gamma => min(x, x / @second) > least and @spread() > grain
    :beta => x > least and min(@spread(), 1.0) * (1.0 - x) > grain
    :bernoulli | :binomial | :poisson => true
  }

  if not is_smooth { return none }
  @weigh(x) catch _ { return none }
}

// Roughly the standard deviation, on the line that `Drawn.shift` moves along.
internal fn Law.spread(self) -> F64 {
  match @family {
    :normal | :log_normal => @second
    :uniform => (@second - @first) / 3.0
    :gamma => log_gamma_spread(@first)
    :beta => log_gamma_spread(min(@first, @second))
    :bernoulli => 1.0
    :binomial => (@first * @second * (1.0 - @second)).sqrt()
    :poisson => @first.sqrt()
  }
}

fn log_gamma_spread(shape: F64) -> F64 { 1.0 / min(shape, shape.sqrt()) }

// A value to try. `gain` is what it adds to the logarithm of the try's Metropolis-Hastings ratio.
internal data Offer { value: F64, gain: F64 = 0.0 }

// A value, and what it was drawn from.
internal data Drawn { law: Law, value: F64 }

// Moves the value along a line on which its range has no ends, if it can. That's its logarithm if
// it's above 0, and its log odds if it's a share. The opposite distance has to be just as likely.
internal fn Drawn.shift(self, distance: F64) -> Offer fails TurnedDown {
  x = @value
  (value, log_stretch) = match @law.family {
    :normal | :uniform => (x + distance, 0.0)
    :log_normal | :gamma => ((x.ln() + distance).exp(), distance)
    :beta => {
      share = 1.0 / (1.0 + (((1.0 - x) / x).ln() - distance).exp())
      (share, (share * (1.0 - share)).ln() - (x * (1.0 - x)).ln())
    }
    :bernoulli => (1.0 - x, 0.0)
    :binomial | :poisson =>
      (x + (if distance < 0.0 { distance.floor() } else { distance.ceil() }), 0.0)
  }

  before = @law.smooth_density(x) else fail TurnedDown {}
  after = @law.smooth_density(value) else fail TurnedDown {}
  Offer { value, gain: after - before + log_stretch }
}

// What becomes of a later draw when a try gives it the law `now`. It keeps its value, unless the
// try `redraws` all those whose laws change.
internal fn Drawn.follow(self, now: Law, redraws: Bool, edit rng: Rng) -> Offer fails TurnedDown {
  if now == @law { return Offer { value: @value } }
  if redraws { return Offer { value: now.draw(edit rng) } }
  if @law.smooth_density(@value) is some(before) {
    after = now.smooth_density(@value) else fail TurnedDown {}
    return Offer { value: @value, gain: after - before }
  }

  // A redraw needs no density. But the try can only be reversed if the new value has none either.
  value = now.draw(edit rng)
  if now.smooth_density(value) is not none { fail TurnedDown {} }
  Offer { value }
}
