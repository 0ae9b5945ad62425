// Gives one of a particle's draws a chance to change, by the rule of Metropolis and Hastings.
//
// A try is kept with a chance that balances it against the try that would reverse it. So whatever
// decides how a try is made or judged has to be the same from both ends.

import random { Rng }
import ./law { Drawn, Law, Offer, TurnedDown }
import ./losses { is_wild }
import ./trace { Id, Trace }
import ./tracing { Past, far_more_than }

// This share of tries redraws the later draws whose parameters change. Otherwise a draw could
// hardly move if a later one had to be close to it.
const redrawing_share = 0.2

type Try { redraws: Bool, gain: F64 }

internal type Outcome = kept | turned_down(TurnedDown)

internal fn try_offer(
  edit particle: Trace,
  draw: Id,
  offer: Offer,
  past: Past,
  edit rng: Rng,
) -> Outcome {
  // A try that's turned down leaves the particle's draws, and all that follows from them.
  claim result is :kept
    or identical(particle.draws, old particle.draws)
      and identical(particle.values, old particle.values)

  if offer.value == particle.values[draw] { return :turned_down(TurnedDown {}) }
  var attempt = Try { redraws: rng.chance(redrawing_share), gain: offer.gain }
  attempt.make(edit particle, draw, offer.value, past, edit rng) catch TurnedDown(why) {
    particle.undo()
    return :turned_down(why)
  }

  :kept
}

fn Try.make(edit self, edit particle: Trace, draw: Id, x: F64, past: Past, edit rng: Rng)
    fails TurnedDown {
  fork = particle.change(draw, x, (was, now) => @follow(was, now, edit rng))
  @gain += particle.gain()
  if fork is some(id) {
    particle = @take_other_path(particle, id, past, edit rng)
  } else {
    if not wins(@gain, edit rng) { fail TurnedDown {} }
    particle.keep()
  }
}

fn Try.follow(edit self, was: Drawn, now: Law, edit rng: Rng) -> F64 fails TurnedDown {
  offer = was.follow(now, @redraws, edit rng)
  @gain += offer.gain
  offer.value
}

fn wins(gain: F64, edit rng: Rng) -> Bool { rng.float() < gain.exp() }

// Runs the particle again. After the fork, it makes afresh any draw that it hadn't made before.
//
// A count that the records have all but ruled out could keep a loop going for hours. So if one of
// the two runs is far longer, the try has to win twice: on the gain up to the fork, and on the
// rest.
fn Try.take_other_path(edit self, particle: Trace, fork: Id, past: Past, edit rng: Rng) -> Trace
    fails TurnedDown {
  early_gain = replace(edit @gain, 0.0)
  has_won_early = wins(early_gain, edit rng)
  most_work: Int? = if has_won_early { none } else { far_more_than(particle.work) }
  other = past.trace(
    (name, now) => match particle.draws.get(name) {
      none => now.draw(edit rng)
      some(id) if id < fork => particle.tried[id]
      some(id) => @follow(particle.drawn(id), now, edit rng)
    },
    most_work,
  )

  @gain += Fit.after(fork, other).minus(Fit.after(fork, particle))
  are_far_apart = max(other.work, particle.work) > far_more_than(min(other.work, particle.work))
  has_won = if are_far_apart {
    has_won_early and wins(@gain, edit rng)
  } else {
    wins(early_gain + @gain, edit rng)
  }

  if not has_won { fail TurnedDown {} }
  other
}

// A sum of log densities. The wild ones are added apart, since they'd round the others away.
data Fit { wild: F64 = 0.0, tame: F64 = 0.0 }

fn Fit.after(fork: Id, particle: Trace) -> Fit {
  var fit = Fit {}
  for id in Int(fork)..particle.nodes.size {
    if particle.nodes[id] is not :observe(_, _, _, _) { continue }
    log = particle.values[id]
    if is_wild(log) { fit.wild += log } else { fit.tame += log }
  }

  fit
}

fn Fit.minus(self, other: Fit) -> F64 { (@wild - other.wild) + (@tame - other.tame) }
