// The rounds that follow a resampling, in which each particle tries other values for its draws.

import parallel
import random { Rng }
import ./law { Offer, TurnedDown }
import ./population { Population }
import ./program { Program }
import ./strides { Strides }
import ./trace { Trace }
import ./tracing { Past }
import ./trying { Outcome, try_offer }

// `may_be_missing` says that some try may have been turned down just for a missing value.
internal data Tries { tried: Size = 0, kept: Size = 0, may_be_missing: Bool = false }

fn Tries.add(edit self, more: Tries) {
  @tried += more.tried
  @kept += more.kept
  @may_be_missing = @may_be_missing or more.may_be_missing
}

internal type Renewer {
  internal readonly rounds: Size,
  stream: Rng,
  strides: Strides = Strides.new(),
}

// The seed's streams from 0 up are the resampler's and the particles'.
internal fn Renewer.new(rounds: Size, seed: Int) -> Renewer {
  Renewer { rounds, stream: random.stream(seed, -1) }
}

// The particles are renewed in waves, each with the strides that the one before it found. A core
// takes a batch at a time. The answers depend on both sizes, so neither may depend on the cores.
const largest_wave = 256
const batch_size = 8

// What became of some particles.
data Batch {
  draws: List<List<F64>> = [],
  tries: Tries = Tries {},
  strides: Strides = Strides.new(),
}

// Call this just after a resampling.
internal fn Renewer.renew(edit self, edit particles: Population, program: Program) -> Tries {
  proved require particles.is_paused()
  claim particles.is_paused() and particles.keeps_weights_and_founders(old particles)
  claim if @rounds == 0 { identical(particles, old particles) and result == Tries {} }

  if @rounds == 0 { return Tries {} }
  past = Past { program, turns: particles.turns }.with_head_start()
  (parents, seed) = (particles.latest_parents(), @stream.next())
  wave_size = parents.size.ceil_div(parents.size.ceil_div(largest_wave))
  var draws = List<List<F64>>(), tries = Tries {}
  for wave in parents.chunks(wave_size) {
    batches = parallel.filled_by(wave.size.ceil_div(batch_size), k => {
      var batch = Batch {}
      for i, parent in wave.chunk_up_to(k, batch_size) {
        var rng = random.stream(seed, draws.size + k * batch_size + i)
        @run_rounds(particles.draws_of(parent), past, edit batch, edit rng)
      }

      batch
    })

    @strides = Strides.new()
    for batch in take batches {
      tries.add(batch.tries)
      @strides.add(batch.strides)
      draws.append(take batch.draws)
    }
  }

  particles.replay(program, draws)
  tries
}

// Adds a particle to the batch. A try never changes which draws come before its own, so going by
// position favors no path.
fn Renewer.run_rounds(self, draws: [F64], past: Past, edit batch: Batch, edit rng: Rng) {
  var particle = retrace(draws, past)
  for _ in 0..@rounds {
    var position = 0
    while position < particle.draws.size {
      outcome = @try_draw(edit particle, position, past, edit batch.strides, edit rng)
      batch.tries.add(match outcome {
        :kept => Tries { tried: 1, kept: 1 }
        :turned_down(why) => Tries { tried: 1, may_be_missing: why.may_be_missing }
      })

      position += 1
    }
  }

  batch.draws.push(particle.drawn_values())
}

fn retrace(draws: [F64], past: Past) -> Trace {
  var made = 0
  past.trace((_, _) => {
    made += 1
    draws[made - 1]
  }) catch TurnedDown(_) {
    panic("a parent has taken these steps")
  }
}

// This share of tries is drawn afresh, and the rest shift the value that the particle has.
const fresh_share = 0.2

fn Renewer.try_draw(
  self,
  edit particle: Trace,
  position: Size,
  past: Past,
  edit found: Strides,
  edit rng: Rng,
) -> Outcome {
  (name, draw) = (particle.draws.key_at(position), particle.draws.value_at(position))
  drawn = particle.drawn(draw)
  if rng.chance(fresh_share) {
    fresh = Offer { value: drawn.law.draw(edit rng) }
    return try_offer(edit particle, draw, fresh, past, edit rng)
  }

  distance = @strides.any_distance(name, drawn.law.spread(), edit rng)
  shifted = drawn.shift(distance) catch TurnedDown(why) { return :turned_down(why) }
  outcome = try_offer(edit particle, draw, shifted, past, edit rng)
  if outcome is :kept { found.note(name, distance) }
  outcome
}
