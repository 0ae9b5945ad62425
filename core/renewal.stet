// The rounds that follow a resampling, in which each particle tries other values for its draws.

import parallel
import random { Rng }
import ./law { Drawn, Offer, TurnedDown }
import ./population { Population }
import ./trace { Trace }
import ./tracing { Past }
import ./trying { try_offer }

internal data Tries { tried: Size = 0, kept: Size = 0 }

fn Tries.add(edit self, more: Tries) {
  @tried += more.tried
  @kept += more.kept
}

internal type Renewer { internal readonly rounds: Size, stream: Rng }

// The seed's streams from 0 up are the resampler's and the particles'.
internal fn Renewer.new(rounds: Size, seed: Int) -> Renewer {
  Renewer { rounds, stream: random.stream(seed, -1) }
}

// A core takes this many particles at a time.
const batch = 16

// Call this just after a resampling.
internal fn Renewer.renew(edit self, edit particles: Population, past: Past) -> Tries {
  if @rounds == 0 { return Tries {} }
  (parents, seed) = (particles.latest_parents(), @stream.next())
  var draws = List.filled(parents.size, List<F64>()), total = Tries {}
  var parts = List.filled(draws.size.ceil_div(batch), Tries {})
  parallel.each_index(parts.size, k => {
    for i, edit own in draws.chunk_up_to(k, batch) {
      number = k * batch + i
      var particle = retrace(particles.draws_of(parents[number]), past)
      @run_rounds(edit particle, past, random.stream(seed, number), edit parts[k])
      own = particle.drawn_values()
    }
  })

  for part in parts { total.add(part) }
  particles.replay(past.program, past.steps, draws)
  total
}

fn retrace(draws: [F64], past: Past) -> Trace {
  var made = 0
  past.trace((_, _) => {
    made += 1
    draws[made - 1]
  }) catch TurnedDown(_) {
    panic("a parent has taken these steps")
  }
}

// A try never changes which draws come before its own, so going by position favors no path.
fn Renewer.run_rounds(self, edit particle: Trace, past: Past, take stream: Rng, edit tries: Tries) {
  var rng = take stream
  for _ in 0..@rounds {
    var position = 0
    while position < particle.draws.size {
      draw = particle.draws.value_at(position)
      position += 1
      tries.tried += 1
      offer = any_offer(particle.drawn(draw), edit rng) catch TurnedDown(_) { continue }
      if try_offer(edit particle, draw, offer, past, edit rng) { tries.kept += 1 }
    }
  }
}

// This share of tries is drawn afresh, and the rest are near the value that the particle has.
const fresh_share = 0.2

fn any_offer(drawn: Drawn, edit rng: Rng) -> Offer fails TurnedDown {
  if rng.chance(fresh_share) { return Offer { value: drawn.law.draw(edit rng) } }
  drawn.shift(drawn.law.spread() * rng.normal())
}
