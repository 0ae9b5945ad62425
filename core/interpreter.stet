// Runs the particles from one observation to the next.

import ./drawing
import ./weighing
import ./columns { Numbers, row }
import ./estimate { Samples }
import ./families { Family, is_count }
import ./fault { Fault }
import ./formula { Formula }
import ./group { Group }
import ./memory { max_lanes }
import ./population { Population }
import ./program { Place, Program }
import ./streams { Bank, gather_streams, scatter_streams, spare_bank }
import ./weights { Tally, Weights, impossible }

// Why a group stopped. If it has `yielded`, its particles have further to go in this step.
type Stop = observed | yielded

// Runs each particle until it has made an observation or finished. Returns whether any made one.
internal fn advance(program: Program, edit population: Population) -> Bool fails Fault {
  var group = Group.new(), waiting = List<u32>(), has_observed = false
  best = population.weights.best
  for edit log in population.weights.logs { log -= best }
  for first in 0..population.size() by max_lanes {
    for particle in u32(first)..u32(min(first + max_lanes, population.size())) {
      // One that's ruled out stops there, so that the model can rely on what it has insisted on.
      if population.weights.logs[particle] != impossible { waiting.push(particle) }
    }

    while next_turn(edit waiting, population.places, program.end(), edit group) is some(turn) {
      match run_group(program, turn, edit group, edit population) {
        :observed => has_observed = true
        :yielded => waiting.extend(group.particles())
      }
    }
  }

  population.weights.review(population.weights.logs.chunks(2560).map(logs => Tally.of(logs)))
  has_observed
}

// A group runs from `start`, and yields once it's at or past `horizon`, where others are waiting.
data Turn { start: Place, horizon: Place }

// Moves the waiting particles that are furthest behind into the group. Running those first brings
// the two sides of a branch together again. If they've all finished, it leaves none waiting.
fn next_turn(edit waiting: List<u32>, places: [Place], end: Place, edit group: Group) -> Turn? {
  var start = end, horizon = end
  for particle in waiting { start = min(start, places[particle]) }
  if start == end {
    waiting.clear()
    return none
  }

  group.clear()
  waiting.retain(particle => {
    place = places[particle]
    if place == start { group.add(particle) } else { horizon = min(horizon, place) }
    place != start
  })

  Turn { start, horizon }
}

fn run_group(program: Program, turn: Turn, edit group: Group, edit population: Population) -> Stop {
  var place = turn.start, stop = Stop.yielded
  while place < turn.horizon {
    instruction = program.instructions[place]
    place += 1
    match instruction {
      :compute(operation) => group.compute(operation, population.memory, program.records)
      :unload(address) => group.compute(:load(address), population.memory, program.records)
      :store(address) => group.store(address, edit population.memory)
      :store_element(array) => group.store_element(array, edit population.memory)
      :draw(family) => draw(family, edit group, edit population.streams)
      :observe(family) => {
        observe(family, edit group, edit population.weights)
        stop = :observed
        break
      }
      :insist => {
        insist(edit group, edit population.weights)
        stop = :observed
        break
      }
      :jump(target) | :call(target) => place = target
      :jump_unless(target) => {
        check_conditions(group.column(0))
        next = place
        place = branch(edit group, edit population.places, x => if x == 0.0 {
          target
        } else {
          next
        }) else return :yielded
      }
      :jump_back =>
        place = branch(edit group, edit population.places, to_place) else return :yielded
      :check_count => {
        if group.column(0).first_where(count => not is_count(count)) is some(count) {
          fail Fault.bad_count(count)
        }
      }
      :gap => panic("a model can't be run from inside one of its own blocks")
    }
  }

  for particle in group.particles() { population.places[particle] = place }
  stop
}

// Sends each particle where its top number says. Returns that place if the whole group agrees on
// it, and otherwise sets each particle's place.
inline fn branch(edit group: Group, edit places: [Place], target_of: fn(F64) -> Place) -> Place? {
  values = group.column(0)
  target = target_of(values[0])
  is_agreed = values.count(value => target_of(value) != target) == 0
  if not is_agreed {
    for lane, particle in group.particles() { places[particle] = target_of(values[lane]) }
  }

  group.drop(1)
  if is_agreed { target } else { none }
}

fn to_place(word: F64) -> Place { Place(word.to_int() else panic("a call stored this place")) }

fn draw(family: Family, edit group: Group, edit streams: [Bank]) {
  weighing.check_parameters(
    family,
    numbers_of(group.column(1)),
    numbers_of(group.column(0)),
    group.size,
  )
  var values = [0.0; max_lanes], banks = [spare_bank; max_lanes / row]
  rows = group.size.ceil_div(row)
  (first, second) = (numbers_of(group.column(1)), numbers_of(group.column(0)))
  gather_streams(streams, group.particles(), edit banks)
  drawing.draw(family, first, second, group.size, edit banks[..rows], edit values[..rows * row])
  scatter_streams(banks, group.particles(), edit streams)
  group.drop(1)
  group.column(0).copy_from(values[..group.size])
}

fn numbers_of(xs: [F64]) -> Numbers {
  if xs.all(x => x.bits() == xs[0].bits()) { :one(xs[0]) } else { :many(xs) }
}

fn observe(family: Family, edit group: Group, edit weights: Weights) {
  var logs = [0.0; max_lanes]
  weighing.weigh(
    family,
    numbers_of(group.column(2)),
    numbers_of(group.column(1)),
    numbers_of(group.column(0)),
    edit logs[..group.size],
  )
  for lane, particle in group.particles() { weights.logs[particle] += logs[lane] }
  group.drop(3)
}

fn insist(edit group: Group, edit weights: Weights) {
  conditions = group.column(0)
  check_conditions(conditions)
  for lane, particle in group.particles() {
    if conditions[lane] == 0.0 { weights.logs[particle] = impossible }
  }

  group.drop(1)
}

fn check_conditions(conditions: [F64]) {
  if conditions.count(condition => condition.is_nan()) > 0 { fail Fault.bad_condition }
}

// Works a formula out for each particle that has any weight.
internal fn sample(formula: Formula, records: [F64], population: Population) -> List<Samples>
    fails Fault {
  weights = population.weights.settled(exact => copy exact.relative)
  var group = Group.new(), samples = Samples { values: [], picks: [], weights: [] }
  for first in 0..population.size() by max_lanes {
    group.clear()
    for particle in first..min(first + max_lanes, population.size()) {
      if weights[particle] > 0.0 { group.add(u32(particle)) }
    }

    for operation in formula.operations { group.compute(operation, population.memory, records) }
    for lane, value in group.column(0) {
      if not value.is_finite() { fail :bad_estimate(value) }
      samples.picks.push(u32(samples.values.size))
      samples.values.push(value)
      samples.weights.push(weights[group.particles()[lane]])
    }
  }

  [samples]
}
