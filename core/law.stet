// A distribution with one particle's parameters.

import random { Rng }
import ./families { Family }

// A try would rule its particle out or cause a fault, or it lost by chance.
internal data TurnedDown {}

internal type Law { family: Family, first: F64, second: F64 }

internal fn Law.new(family: Family, first: F64, second: F64) -> Law fails TurnedDown {
  if not family.accepts(first, second) { fail TurnedDown {} }
  Law { family, first, second }
}

internal fn Law.draw(self, edit rng: Rng) -> F64 { @family.draw(@first, @second, edit rng) }

// The log density of an observed value.
internal fn Law.weigh(self, x: F64) -> F64 fails TurnedDown {
  log = @family.log_density(@first, @second, x)
  if not (x.is_finite() and log.is_finite()) { fail TurnedDown {} }
  log
}

// A value, and what it was drawn from.
internal data Drawn { law: Law, value: F64 }
