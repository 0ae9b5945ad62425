import random
import /tests/helpers { ending, is_within }
import /tests/scripts { Routine, Script, Statement, Term }
import ./distribution { Distribution }
import ./formula { Formula }

// What each particle has at an address. A model's variables are numbered from 0.
fn Machine.words_at(self, address: Size) -> List<F64> {
  @population.crew.blocks.flat_map(block => List.filled_by(block.group.width, lane => {
    block.words.read_one(address, lane, block.group, @population.ancestry)
  }))
}

fn distinct_count(xs: [F64]) -> Int { Set.of(xs.map(x => x.bits())).size }

// Keeps only the particles whose first draw is below `share`, and then draws again.
fn sieve(share: F64) -> Model {
  var model = Model.new()
  first = model.draw(Distribution.uniform(0, 1))
  model.insist(first.is_below(share))
  _ = model.draw(Distribution.uniform(0, 1))
  model
}

test "the particles pause at an observation, and then finish" {
  var machine = Machine.new(sieve(0.9), 300, seed: 1)
  expect machine.step() and machine.words_at(1).all(x => x == 0.0)
  expect not machine.step() and not machine.step()
  expect machine.observations == 1 and machine.resamplings == 0
}

test "clones of the particles that fit fill every place, and draw their own numbers" (seed: Int) {
  var machine = Machine.new(sieve(0.1), 300, seed)
  machine.run()
  expect machine.resamplings == 1
  expect machine.words_at(0).count(x => x < 0.1) == 300
  expect distinct_count(machine.words_at(0)) < 100
  expect distinct_count(machine.words_at(1)) == 300
}

test "clones in several blocks never repeat a number, in a branch or out of it" (seed: Int) {
  var model = Model.new()
  even = Distribution.uniform(0, 1)
  (inside, after) = (model.variable(0), model.variable(0))
  model.repeat(3, (edit season, _) => {
    season.when_else(
      season.draw(even).is_below(0.3),
      (edit side) => side.set(inside, side.draw(even)),
      (edit side) => side.set(inside, side.draw(even)),
    )

    season.set(after, season.draw(even))
    season.insist(after.value().is_below(0.1))
  })

  var machine = Machine.new(model, 1100, seed), drawn = List<F64>()
  while machine.step() { drawn += machine.words_at(0) + machine.words_at(1) }
  expect machine.population.crew.blocks.size == 3 and machine.resamplings == 3
  expect distinct_count(drawn) == 1100 * 2 * 3
}

test "there's a resampling just when the survivors are below the threshold" (seed: Int) {
  threshold = each(0.0, 0.25, 0.5, 1.0)
  var machine = Machine.new(sieve(0.5), 60, seed, resample_below: threshold)
  expect machine.step()
  survivors = machine.words_at(0).count(x => x < 0.5)
  machine.run()
  expect machine.resamplings == Int(F64(survivors) < threshold * 60.0)
  expect machine.log_evidence().is_near((F64(survivors) / 60.0).ln(), 1e-12)
}

test "clones that don't write take no more memory" {
  var model = Model.new()
  model.insist(model.draw(Distribution.uniform(0, 1)).is_below(0.02))
  var machine = Machine.new(model, 1000, seed: 1)
  expect machine.step() and machine.memory_use().pages == 1000.ceil_div(16)
  machine.run()

  // A page is 16 words, and each family has two, which are its draw and its founder's number.
  families = distinct_count(machine.words_at(0))
  expect machine.memory_use().pages == (families * 2).ceil_div(16)
  expect families < 50
}

test "a particle that's ruled out runs no further" {
  var model = Model.new()
  deviation = model.draw(Distribution.normal(1, 1))
  model.insist(deviation.is_above(0))
  model.observe(Distribution.normal(0, deviation), 0.5)
  var machine = Machine.new(model, 300, seed: 1, resample_below: 0.0)
  expect machine.run() succeeds
}

test "an empty model finishes at once" {
  var machine = Machine.new(Model.new(), 1, seed: 1)
  expect not machine.step() and machine.log_evidence() == 0.0
}

test "a machine that has failed gives its fault for every later call" {
  var machine = Machine.new(sieve(-1.0), 10, seed: 1)
  expect machine.step() fails :ruled_out
  expect machine.step() fails :ruled_out
  expect machine.log_evidence() fails :ruled_out
  expect machine.estimate(1) fails :ruled_out
  expect machine.diversity() fails :ruled_out
}

fn fault_from_observing(from: Distribution, value: Formula) -> Text {
  var model = Model.new()
  model.observe(from, value)
  ending(model, 3)
}

test fault_from_observing {
  Distribution.normal(0, -1), Formula.of(0)      => "normal(0, -1) has a parameter that's out of range"
  Distribution.poisson(-2), Formula.of(0)        => "poisson(-2) has a parameter that's out of range"
  Distribution.gamma(1e308, 9), Formula.of(9)    => "gamma(1e+308, 9) has a parameter that's out of range"
  Distribution.normal(0, 1), Formula.of(-1).ln() => "NaN was observed, which isn't a finite number"
}

test "a draw's bad parameter is a fault" {
  var model = Model.new()
  _ = model.draw(Distribution.bernoulli(1.5))
  var machine = Machine.new(model, 3, seed: 1)
  expect machine.run() fails :bad_parameters(:bernoulli, _, _)
}

// A field of three plants. The deviation is `least` plus a plant's vigor, so a low one faults.
fn field(least: F64, has_checks: Bool, edit model: Model) -> Formula {
  vigor = model.array(3)
  outbreak = model.function<0>((edit body, _) => body.draw(Distribution.gamma(2, 0.5)))
  model.repeat(4, (edit year, _) => year.repeat(3, (edit harvest, plant) => {
    drifted = harvest.draw(Distribution.normal(vigor.at(plant), 1))
    harvest.put(vigor, plant, drifted)
    damage = harvest.variable(0)
    outbreaks = harvest.draw(Distribution.poisson(0.5))
    harvest.repeat(outbreaks, (edit attack, _) => {
      loss = attack.call(outbreak, [])
      attack.set(damage, loss.plus(damage))
      if has_checks { attack.observe(Distribution.normal(loss, 1), 1) }
    })

    _ = harvest.draw(Distribution.normal(0, drifted.plus(least)))
    harvest.observe(Distribution.normal(drifted.minus(damage), 0.5), -2)
  }))

  vigor.at(0)
}

fn field_in_blocks(
  least: F64,
  block_size: Size,
  seed: Int,
  renewals: Size = 0,
  has_checks: Bool = false,
) -> Text {
  var model = Model.new()
  vigor = field(least, has_checks, edit model)
  var machine = Machine.new(model, 400, seed, renewals: renewals)
  machine.population =
    Population.new(machine.program, 400, seed, block_size, is_taped: renewals > 0)
  machine.run() catch fault { return "{fault}" }
  "{machine.estimate(vigor).mean} {machine.diversity()} {machine.log_evidence()}"
}

test "neither an answer nor a fault depends on the size of a block" (seed: Int) {
  set_time_limit(120s)
  least = each(4.0, 100.0)
  expect field_in_blocks(least, 128, seed) == field_in_blocks(least, 512, seed)
}

test "with renewals, neither an answer nor a fault depends on the size of a block" {
  (least, seed) = (each(4.0, 100.0), each(1, 2))
  expect field_in_blocks(least, 128, seed, renewals: 1)
    == field_in_blocks(least, 512, seed, renewals: 1)
}

test "with meetings, neither an answer nor a fault depends on the size of a block" {
  set_time_limit(120s)
  (least, seed, renewals) = (each(4.0, 100.0), each(1..=3), each(0, 1))
  expect field_in_blocks(least, 128, seed, renewals, has_checks: true)
    == field_in_blocks(least, 512, seed, renewals, has_checks: true)
}

fn Machine.step_digits(edit self, quantity: Formula) -> Text {
  has_observed = @step() catch fault { return "{fault}" }
  "{has_observed} {@estimate(quantity).mean} {@log_evidence()} {@resamplings} {@tried} {@kept}"
}

// With so few particles, the first missing value often comes late, or in a try.
test "no digit depends on when the program is rewritten" (seed: Int) {
  set_time_limit(120s)
  var rng = random.new(seed), model = Model.new()
  script = scripts.with_harvests(scripts.any_script(edit rng), edit rng)
  x = scripts.build(script, edit model).variables[0].value()
  var late = Machine.new(model, [2, 3, 16][rng.below(3)], seed, 1.0, renewals: rng.below(3))
  var early = copy late
  if early.rewrite() { early.start_again() }
  for _ in 0..8 { expect late.step_digits(x) == early.step_digits(x) }
}

// Where the statements around the shared observation are. Every particle runs them all the same.
type Setting = top | drawn_branch | drawn_loop | function

fn Setting.around(self, statements: List<Statement>, script: Script) -> Script {
  first_draws = copy script.body[..scripts.used_variables.size]
  large = Term.half_difference(Box.of(:variable(0)), Box.of(:number(-100.0)))
  body: List<Statement> = match self {
    :top => statements
    :drawn_branch => [:if_positive(large, statements, [])]
    :drawn_loop => [:repeat(large, statements)]
    :function => [:call(4, script.functions.size, large)]
  }

  own = Routine { body: statements, answer: :number(0.0) }
  Script { functions: script.functions + [own], body: first_draws + body }
}

// A generated model has a record in the middle that's this many deviations out for every particle.
// That changes its density as other units would. Returns its machine and its variables.
fn machine_around(distance: F64, setting: Setting, seed: Int) -> (Machine, List<Formula>) {
  var rng = random.new(seed), model = Model.new()
  var script = scripts.any_script(edit rng)
  if rng.chance(0.5) { script = scripts.with_harvests(script, edit rng) }
  var body = copy script.body[scripts.used_variables.size..]
  body.insert(rng.below(body.size + 1), :observe(:number(0.0), distance))
  names = scripts.build(setting.around(body, script), edit model)
  (count, renewals) = if rng.chance(0.2) { (8, 1) } else { (60, 0) }
  machine = Machine.new(model, count, seed: 1, renewals: renewals)
  (machine, scripts.used_variables.map(v => names.variables[v].value()))
}

fn Machine.resampler_state(self) -> (u64, u64, u64, u64) {
  @population.resampling_stream.stand_in()
}

fn expect_no_effect_of_units(setting: Setting, seed: Int) {
  var (usual, variables) = machine_around(0.0, setting, seed)
  var (other, other_variables) = machine_around(7.0, setting, seed)
  loop {
    has_observed = usual.step() catch :ruled_out { return }
    expect other.step() == has_observed and other.resamplings == usual.resamplings

    // The weights differ in their last bits, and now and then that makes one resampling's `below`
    // throw a number away. Its parents are as fair as the other's, but they aren't the same ones.
    if other.resampler_state() != usual.resampler_state() { return }
    for i, variable in variables {
      expect is_within(other.estimate(other_variables[i]).mean, usual.estimate(variable).mean, 1e-9)
    }

    if not has_observed { return }
  }
}

test "the units of an observation that all the particles make change no estimate" (
  setting: Setting,
  seed: Int,
) {
  set_time_limit(120s)
  expect_no_effect_of_units(setting, seed)
}

test "units change no estimate up to a resampling that rounding gives another offset" {
  expect_no_effect_of_units(:drawn_loop, 12_884_901_898)
}
