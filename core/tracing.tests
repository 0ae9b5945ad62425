import random
import /tests/scripts
import ./distribution { Distribution }
import ./formula { Formula }
import ./machine { Machine }
import ./missing { passing_over_missing }
import ./model { Model }

// This is for a program with no meetings, whose steps have one turn each.
fn after_steps(program: Program, steps: Size) -> Past {
  Past { program, turns: List.filled(steps, Turn.step) }
}

fn log_fit(of: Trace) -> F64 {
  var sum = 0.0
  for id, node in of.nodes {
    if node is :observe(_, _, _, _) { sum += of.values[id] }
  }

  sum
}

// A lone particle's evidence is the density of its own observations.
test "a trace makes the observations that the machine's particle does" (seed: Int) {
  var rng = random.new(seed), model = Model.new()
  var script = scripts.any_script(edit rng)
  if each(false, true) { script = scripts.with_harvests(script, edit rng) }
  _ = scripts.build(script, edit model)
  program = passing_over_missing(model.program) else model.program
  var alone = Machine.new(model, 1, seed)
  for steps in 1..=12 {
    var stream = random.stream(seed, 1)
    past = after_steps(program, steps)
    traced = past.trace((_, from) => from.draw(edit stream)) catch _ {
      expect alone.step() fails :ruled_out
      return
    }

    _ = alone.step()
    expect (log_fit(traced) - alone.log_evidence()).abs() < 1e-9
  }
}

type Hazard =
  | parameter
  | observed
  | overflow
  | impossible
  | insisted
  | condition
  | count
  | read
  | put
  | record

fn Hazard.add(self, x: Formula, edit model: Model) {
  (array, records) = (model.array(2), model.records([0.0, 1.0]))
  match self {
    :parameter => _ = model.draw(Distribution.normal(0, x))
    :observed => model.observe(Distribution.normal(0, 1), x.sqrt())
    :overflow => model.observe(Distribution.gamma(x.min(0).times(-1e308).plus(1), 9), 9)
    :impossible => model.observe(Distribution.poisson(1), x)
    :insisted => model.insist(x.sqrt())
    :condition => model.when(x.sqrt(), (edit _side) => {})
    :count => model.repeat(x, (edit _pass, _) => {})
    :read => _ = model.variable(array.at(x))
    :put => model.put(array, x, 1)
    :record => _ = model.variable(records.at(x))
  }
}

test "there's no trace of a particle that would fault, unless the fault is in a later step" {
  var model = Model.new()
  x = model.draw(Distribution.normal(0, 1))
  model.insist(1)
  hazard = each(Hazard.all)
  hazard.add(x, edit model)
  expect after_steps(model.program, 2).trace((_, _) => 1.0) succeeds
  expect after_steps(model.program, 2).trace((_, _) => -1.0) fails TurnedDown(why)
    and why.may_be_missing == (hazard is :observed | :read | :put | :record)
  expect after_steps(model.program, 1).trace((_, _) => -1.0) succeeds
}

test "a draw keeps its name, however many were made before it" {
  var model = Model.new()
  loss = model.function<0>((edit body, _) => body.draw(Distribution.normal(0, 1)))
  model.repeat(2, (edit plant, _) => {
    outbreaks = plant.draw(Distribution.poisson(1))
    plant.when(outbreaks, (edit sick) => {
      sick.repeat(outbreaks, (edit attack, _) => { _ = attack.call(loss, []) })
    })

    _ = plant.call(loss, [])
  })

  past = after_steps(model.program, 1)
  names = [0.0, 1.0, 2.0].map(x => past.trace((_, _) => x).draws.keys())
  expect names[0] == [0, 3, 4, 7].map(i => names[2][i])
  expect names[1] == [0, 1, 3, 4, 5, 7].map(i => names[2][i])
}

test "passing over a missing value is as much work as observing one that's there" {
  work = [1.0, F64.nan()].map(second => {
    var model = Model.new()
    records = model.records([1.0, second, 1.0])
    model.repeat(3, (edit season, i) => {
      season.observe(Distribution.normal(0, 1), season.variable(records.at(i)))
    })

    program = passing_over_missing(model.program) else model.program
    after_steps(program, 9).trace((_, _) => 0.0).work
  })

  expect work[0] == work[1]
}

// All of a trace from its first draw on, and the work that it counts.
fn after_first_draw(past: Past, seed: Int) -> Text {
  var rng = random.new(seed)
  traced = past.trace((_, from) => from.draw(edit rng)) catch _ { return "turned down" }
  first = traced.draws.values().first() else Id(traced.values.size)
  "{traced.work} {traced.draws.keys()} {traced.values[first..]}"
}

test "a head start changes nothing from the first draw on" (seed: Int) {
  var rng = random.new(seed), model = Model.new()
  var script = scripts.any_script(edit rng)

  // The script's own draws come first, so this puts some of its other statements before them.
  script.body = script.body[scripts.used_variables.size..] + script.body
  _ = scripts.build(script, edit model)
  past = after_steps(model.program, 1 + rng.below(12))
  whole = after_first_draw(past, seed)
  if whole != "turned down" {
    expect after_first_draw(past.with_head_start(), seed) == whole
  }
}
