// Runs the particles from one observation to the next.

import random { Rng }
import ./estimate { Sample }
import ./families { Family }
import ./fault { Fault }
import ./formula { Formula }
import ./group { Group, max_lanes }
import ./population { Population }
import ./program { Place, Program }
import ./weights { Weights }

// Runs each particle until it has made an observation or finished. Returns whether any made one.
internal fn advance(program: Program, edit population: Population) -> Bool fails Fault {
  var group = Group.new(), has_observed = false
  for first in 0..population.size() by max_lanes {
    group.clear()
    for particle in first..min(first + max_lanes, population.size()) {
      // One that's ruled out stops there, so that the model can rely on what it has insisted on.
      if not population.weights.is_ruled_out(u32(particle)) { group.add(u32(particle)) }
    }

    start = population.places[group.particles().first() else continue]
    if run_group(program, start, edit group, edit population) { has_observed = true }
  }

  if has_observed { population.weights.settle() }
  has_observed
}

fn run_group(
  program: Program,
  start: Place,
  edit group: Group,
  edit population: Population,
) -> Bool {
  var place = start, has_observed = false
  while place < program.end() and not has_observed {
    instruction = program.instructions[place]
    place += 1
    match instruction {
      :compute(operation) => group.compute(operation, population.memory, program.records)
      :store(address) => group.store(address, edit population.memory)
      :store_element(array) => group.store_element(array, edit population.memory)
      :draw(family) => draw(family, edit group, edit population.streams)
      :observe(family) => {
        observe(family, edit group, edit population.weights)
        has_observed = true
      }
    }
  }

  for particle in group.particles() { population.places[particle] = place }
  has_observed
}

fn draw(family: Family, edit group: Group, edit streams: [Rng]) {
  check_parameters(family, group.column(1), group.column(0))
  for lane in 0..group.size {
    edit stream = streams[group.particles()[lane]]
    group.column(1)[lane] = family.draw(group.column(1)[lane], group.column(0)[lane], edit stream)
  }

  group.drop(1)
}

fn observe(family: Family, edit group: Group, edit weights: Weights) {
  (firsts, seconds, values) = (group.column(2), group.column(1), group.column(0))
  check_parameters(family, firsts, seconds)
  for lane, particle in group.particles() {
    (first, second, value) = (firsts[lane], seconds[lane], values[lane])
    if not value.is_finite() { fail Fault.bad_observation(value) }
    log_density = family.log_density(first, second, value)
    if not log_density < F64.infinity() { fail Fault.bad_parameters(family, first, second) }
    weights.weigh(particle, log_density)
  }

  group.drop(3)
}

fn check_parameters(family: Family, firsts: [F64], seconds: [F64]) {
  for lane, first in firsts {
    if not family.accepts(first, seconds[lane]) {
      fail Fault.bad_parameters(family, first, seconds[lane])
    }
  }
}

// Works a formula out for each particle that has any weight.
internal fn sample(formula: Formula, records: [F64], population: Population) -> List<Sample>
    fails Fault {
  weights = population.weights.relative[..]
  var group = Group.new(), samples = List<Sample>()
  for first in 0..population.size() by max_lanes {
    group.clear()
    for particle in first..min(first + max_lanes, population.size()) {
      if weights[particle] > 0.0 { group.add(u32(particle)) }
    }

    for operation in formula.operations { group.compute(operation, population.memory, records) }
    for lane, value in group.column(0) {
      if not value.is_finite() { fail :bad_estimate(value) }
      samples.push(Sample { value, weight: weights[group.particles()[lane]] })
    }
  }

  samples
}
