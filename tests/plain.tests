// Compares the machine with a plain one, which runs one particle at a time and clones it by copying
// everything. The two share no code. They only agree on how a seed and weights become random
// choices, so that their results should match to within rounding.

import math { tau }
import particles { Formula, Machine, Model }
import random { Rng }
import ./scripts { Script, Statement, Term, array_size, note_count, used_variables, variable_count }

// `path` numbers the statement in its body, and that body in each statement around it. A task
// that `is_end` follows a branch or a loop, and has that one's path.
data Task {
  statement: Statement,
  path: List<Int> = [],
  argument: F64 = 0.0,
  pass: F64 = 0.0,
  is_end: Bool = false,
}

data Particle {
  variables: List<F64>,
  array: List<F64>,
  notes: List<F64>,
  stored: Map<Int, F64> = Map(),
  to_do: List<Task>,  // The last of these is next.
  founder: Int,
  log_weight: F64 = 0.0,
  has_observed: Bool = false,  // In the current step.
}

fn Particle.schedule(edit self, body: [Statement], number: Int, within: Task) {
  for k, statement in reverse body {
    @to_do.push(Task { ..within, statement, path: within.path + [number, k] })
  }
}

fn Particle.value(self, term: Term, task: Task) -> F64 {
  match term {
    :number(value) => value
    :variable(variable) => @variables[variable]
    :element(index) => @array[@index(index, task)]
    :noted(offset) => @notes[task.pass.to_int_clamped(0, 2) + offset]
    :half_difference(a, b) => (@value(a, task) - @value(b, task)) / 2.0
    :argument => task.argument
    :pass => task.pass
    :harvest(index) => scripts.harvests[@index(index, task)]
    :stored(index) => @stored.get(@index(index, task)) else 0.0
  }
}

fn Particle.index(self, term: Term, task: Task) -> Int {
  (@value(term, task).abs() * 40.0).floor().to_int_clamped(0, array_size - 1)
}

// Goes on to the end of a branch or a loop, or returns true after an observation.
fn Particle.resume(edit self, script: Script, edit rng: Rng) -> Bool {
  while @to_do.last() is some(next) and not next.is_end and @to_do.pop() is some(task) {
    if task.statement is :if_positive(_, _, _) | :repeat(_, _) | :observe_harvest(_, _) {
      @to_do.push(Task { ..task, is_end: true })
    }

    match task.statement {
      :set(variable, term) => @variables[variable] = @value(term, task)
      :put(index, term) => @array[@index(index, task)] = @value(term, task)
      :note(offset, term) => @notes[task.pass.to_int_clamped(0, 2) + offset] = @value(term, task)
      :draw(variable, mean) => @variables[variable] = @value(mean, task) + rng.normal()
      :observe(mean, value) => {
        error = value - @value(mean, task)
        @log_weight += -0.5 * error * error - tau.ln() / 2.0
        return true
      }
      :store(index, term) => @stored[@index(index, task)] = @value(term, task)
      :observe_harvest(mean, term) => {
        // A script makes no NaN of its own.
        value = @value(term, task)
        if not value.is_nan() { @schedule([:observe(mean, value)], 0, task) }
      }
      :insist_above(term, least) => {
        if @value(term, task) <= least { @log_weight = -F64.infinity() }
        return true
      }
      :if_positive(term, then, otherwise) => {
        if @value(term, task) > 0.0 {
          @schedule(then, 0, task)
        } else {
          @schedule(otherwise, 1, task)
        }
      }
      :repeat(term, body) => {
        count = (@value(term, task).abs() * 2.0).floor().to_int_clamped(0, 3)
        for pass in reverse 0..count { @schedule(body, pass, Task { ..task, pass: F64(pass) }) }
      }
      :call(variable, function, term) => {
        routine = script.functions[function]
        inside = Task { ..task, argument: @value(term, task), pass: 0.0 }
        @schedule(routine.body + [:set(variable, routine.answer)], 0, inside)
      }
    }
  }

  false
}

data PlainMachine { particles: List<Particle>, streams: List<Rng>, rng: Rng, resamplings: Int = 0 }

fn PlainMachine.new(script: Script, count: Int, seed: Int) -> PlainMachine {
  tasks = List.filled_by(script.body.size, k => Task { statement: script.body[k], path: [k] })
  PlainMachine {
    particles: List.filled_by(count, founder => Particle {
      variables: List.filled(variable_count, 0.0),
      array: List.filled(array_size, 0.0),
      notes: List.filled(note_count, 0.0),
      to_do: tasks.reversed(),
      founder,
    }),
    streams: List.filled_by(count, i => random.stream(seed, i + 1)),
    rng: random.stream(seed, 0),
  }
}

fn PlainMachine.weights(self) -> List<F64> { @particles.map(particle => particle.log_weight.exp()) }

fn PlainMachine.effective_count(self) -> F64 {
  @weights().sum().powi(2) / @weights().sum(weight => weight * weight)
}

// Lays the particles' tickets end to end, and picks at evenly spaced points.
fn PlainMachine.resample(edit self) {
  count = @particles.size
  tickets = @weights().map(weight => (weight * F64((1 << 61) / count)).to_int_clamped())
  total = tickets.sum()
  start = total - 1 - @rng.below(total)
  var picks = List<Int>(), owner = 0, passed = tickets[0]
  for point in 0..count {
    while i128(passed) * count <= i128(point) * total + start {
      owner += 1
      passed += tickets[owner]
    }

    picks.push(owner)
  }

  var extras = List<Int>()
  for i in reverse 1..count {
    if picks[i] == picks[i - 1] { extras.push(picks[i]) }
  }

  picked = Set.of(picks)
  for i in 0..count {
    if not picked.has(i) {
      @particles[i] = copy @particles[extras.pop() else panic("too few")]
    }

    @particles[i].log_weight = 0.0
  }

  @resamplings += 1
}

fn Particle.may_move(self) -> Bool { @log_weight.is_finite() and not @has_observed }

// A particle leaves a branch or a loop once no other is inside it. Returns whether any left.
fn PlainMachine.leave_ends(edit self) -> Bool {
  var occupied = Set<List<Int>>(), has_left = false
  for particle in @particles {
    if not (particle.may_move() or particle.has_observed) { continue }
    for k, task in particle.to_do {
      is_waiting = k == particle.to_do.size - 1 and particle.may_move()
      if task.is_end and not is_waiting { occupied.add(task.path) }
    }
  }

  for edit particle in @particles {
    if particle.may_move() and particle.to_do.last() is some(end) and not occupied.has(end.path) {
      _ = particle.to_do.pop()
      has_left = true
    }
  }

  has_left
}

type Outcome = observed | finished | ruled_out

fn PlainMachine.step(edit self, script: Script) -> Outcome {
  if @effective_count() < threshold * F64(@particles.size) { @resample() }
  for edit particle in @particles { particle.has_observed = false }
  loop {
    for i, edit particle in @particles {
      if particle.may_move() {
        particle.has_observed = particle.resume(script, edit @streams[i])
      }
    }

    if not @leave_ends() { break }
  }

  var outcome = Outcome.finished, best = -F64.infinity()
  for particle in @particles {
    if particle.has_observed { outcome = :observed }
    best = max(best, particle.log_weight)
  }

  if not best.is_finite() { return :ruled_out }
  for edit particle in @particles { particle.log_weight -= best }
  outcome
}

fn expect_same_mean(
  machine: Machine,
  formula: Formula,
  plain: PlainMachine,
  of: fn(Particle) -> F64,
) {
  weighted = plain.particles.sum(particle => particle.log_weight.exp() * of(particle))
  expect (machine.estimate(formula).mean - weighted / plain.weights().sum()).abs() < 1e-9
}

// This isn't a simple fraction, so the two machines never round a tie in different ways.
const threshold = 0.7654321

// Returns the plain machine as it ended.
fn expect_agreement(script: Script, count: Int, seed: Int) -> PlainMachine {
  var model = Model.new()
  names = scripts.build(script, edit model)
  var machine = Machine.new(model, count, seed, resample_below: threshold)
  var plain = PlainMachine.new(script, count, seed)
  loop {
    outcome = plain.step(script)
    if outcome is :ruled_out {
      expect machine.step() fails :ruled_out
      return plain
    }

    expect machine.step() == (outcome is :observed)
    expect machine.resamplings == plain.resamplings
    for v in used_variables {
      expect_same_mean(machine, names.variables[v].value(), plain, each => each.variables[v])
    }

    alive = plain.particles.filter_map(each => if each.log_weight.exp() > 0.0 {
      each.founder
    } else {
      none
    })

    expect machine.diversity().founders == Set.of(alive).size
    expect machine.diversity().effective_particles.is_near(plain.effective_count(), 1e-9)
    if outcome is :finished { break }
  }

  for i in 0..note_count {
    expect_same_mean(machine, names.notes.at(i), plain, each => each.notes[i])
  }

  var checksum = Formula.of(0)
  for i in 0..array_size {
    checksum = checksum.plus(names.array.at(i).times(F64(i + 1).ln()))
  }

  expect_same_mean(machine, checksum, plain, each => {
    var sum = 0.0
    for i, value in each.array { sum += value * F64(i + 1).ln() }
    sum
  })

  plain
}

fn each_kind_of_script(edit rng: Rng) -> Script {
  if each(false, true) {
    scripts.any_script_in_step(edit rng)
  } else {
    scripts.any_script(edit rng)
  }
}

test "the machine agrees with a plain one on generated models" (seed: Int) {
  set_time_limit(120s)
  var rng = random.new(seed)
  script = each_kind_of_script(edit rng)
  _ = expect_agreement(script, [1, 7, 40, 40, 128, 129, 270][rng.below(7)], seed)
}

// A block has 512 of these particles, so the last has just one, a whole 512, or a ragged few.
test "the machine agrees with a plain one when the particles are in several blocks" (seed: Int) {
  set_time_limit(120s)
  var rng = random.new(seed)
  script = each_kind_of_script(edit rng)
  _ = expect_agreement(script, [513, 1024, 1100][rng.below(3)], seed)
}

test "the machine agrees with a plain one when harvests are lost" (seed: Int) {
  set_time_limit(120s)
  var rng = random.new(seed)
  script = scripts.with_harvests(each_kind_of_script(edit rng), edit rng)
  _ = expect_agreement(script, [1, 7, 40, 40, 40, 129, 513][rng.below(7)], seed)
}

// Only the particles whose first draw is above `least` survive. They've written to a variable and
// to both arrays by then, and their clones go on to overwrite some of that.
fn bottleneck(least: F64, is_in_step: Bool) -> Script {
  (first, second) = (Term.variable(0), Term.variable(1))
  var some_do: List<Statement> = [:draw(18, first), :put(second, :variable(18))]
  if not is_in_step { some_do.push(:observe(:variable(18), 1.0)) }
  Script {
    functions: [],
    body: [
      :draw(0, :number(0.0)),
      :draw(1, :number(0.0)),
      :put(second, first),
      :note(0, second),
      :insist_above(first, least),
      :draw(1, :number(0.0)),
      :if_positive(second, some_do, [:set(19, :element(Box.of(:noted(0))))]),
      :observe(second, 2.0),
      :draw(19, :variable(19)),
      :observe(:variable(19), -1.0),
    ],
  }
}

// The last line checks that these seeds do leave some block with no survivor.
test "the machine agrees with a plain one when whole blocks die out and are filled with clones" {
  set_time_limit(120s)
  plain = expect_agreement(bottleneck(3.0, is_in_step: each(false, true)), 2048, seed: each(1, 3))
  fertile_blocks = Set.of(plain.particles.map(particle => particle.founder / 512))
  expect plain.resamplings >= 3 and fertile_blocks.size < 4
}

// The first count makes four blocks of the largest size, and the second makes eight smaller ones.
test "the machine agrees with a plain one at the size of a real run" {
  set_time_limit(300s)
  (count, is_in_step) = each((32_768, true), (32_769, false))
  expect expect_agreement(bottleneck(1.0, is_in_step), count, seed: 1).resamplings >= 3
}

test "the same seed gives the same bits, even while another machine runs" (seed: Int) {
  var rng = random.new(seed), model = Model.new()
  x = scripts.build(scripts.any_script(edit rng), edit model).variables[0]
  var first = Machine.new(model, 50, seed), other = Machine.new(model, 50, seed ^ 1)
  var second = Machine.new(model, 50, seed)
  first.run() catch :ruled_out {
    expect second.run() fails :ruled_out
    return
  }

  // Reading estimates along the way mustn't change anything either.
  while second.step() {
    _ = second.estimate(x)
    _ = other.step() catch :ruled_out { false }
  }

  expect first.estimate(x).mean.bits() == second.estimate(x).mean.bits()
  expect first.log_evidence().bits() == second.log_evidence().bits()
  expect first.diversity() == second.diversity()
}
