// The state of all the particles, with one list for each part of it.

import random { Rng }
import ./columns { row }
import ./memory { Memory }
import ./program { Place }
import ./resampling { ParticleCount }
import ./selection { Selection }
import ./streams { Bank }
import ./weights { Weights }

internal data Population {
  memory: Memory,
  weights: Weights,
  places: List<Place>,
  founders: List<u32>,  // Which of the first particles each descends from.
  // A stream belongs to a particle's number and is never cloned, so clones draw separate numbers.
  // It also makes the draws independent of the order in which the particles are run.
  streams: List<Bank>,
  resampling_stream: Rng,
  selection: Selection,
}

internal fn Population.new(count: ParticleCount, page_count: Size, seed: Int) -> Population {
  Population {
    memory: Memory.new(count, page_count),
    weights: Weights.new(count, 2560),
    places: List.filled(count, Place(0)),
    founders: List.filled_by(count, particle => u32(particle)),
    streams: List.filled_by(count.ceil_div(row), i => Bank.new(seed, i * row + 1)),
    resampling_stream: random.stream(seed, 0),
    selection: Selection.new(count, 2560),
  }
}

internal fn Population.size(self) -> Size { @places.size }

internal fn Population.resample(edit self) {
  var ranks = List.filled(@size(), u32(0))
  @selection.choose(@weights.relative, edit @resampling_stream, edit ranks)
  for particle, parent in @selection.parents(ranks) {
    if parent != particle { @clone(parent, u32(particle)) }
  }

  @weights.level()
}

fn Population.clone(edit self, parent: u32, particle: u32) {
  @memory.clone(parent, particle)
  @places[particle] = @places[parent]
  @founders[particle] = @founders[parent]
}
