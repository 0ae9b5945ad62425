import particles { Distribution, Formula, Machine, Model }
import ./helpers { ending, lost, mix_up, outcome, run }

const count = 100_000

fn refuses(machine: Machine, quantity: Formula) -> Bool {
  outcome(() => { _ = machine.estimate(quantity) }) == mix_up
}

fn observe_harvests(edit model: Model, mean: Formula) {
  for harvest in [24.1, 26.8, 22.9, 25.5] { model.observe(Distribution.normal(mean, 2), harvest) }
}

fn potential_of_harvests(edit model: Model) -> Formula {
  potential = model.draw(Distribution.normal(20, 5))
  observe_harvests(edit model, potential)
  potential
}

test "what's added after a machine was made needs a new machine" {
  var model = Model.new()
  potential = potential_of_harvests(edit model)
  machine = run(model, count)
  next = model.draw(Distribution.normal(potential, 2))
  array = model.array(4)
  for quantity in [next, potential.plus(next), array.at(0)] { expect refuses(machine, quantity) }
  expect (machine.estimate(potential).mean - 24.64).abs() < 0.1
  expect (run(model, count).estimate(next).mean - 24.64).abs() < 0.1
}

test "another model's draw can't be estimated" {
  var first = Model.new(), second = Model.new()
  potential = potential_of_harvests(edit first)
  site = second.draw(Distribution.normal(0, 1.5))
  own = second.draw(Distribution.normal(20, 5))
  observe_harvests(edit second, site.plus(own))
  machine = run(second, count)
  expect refuses(machine, potential)
  expect (machine.estimate(own).mean - 24.27).abs() < 0.1
}

test "another model's records can't be observed" {
  var first = Model.new(), second = Model.new()
  records = first.records([30.0, 32.0])
  _ = second.records([18.0, 20.0])
  x = second.draw(Distribution.normal(20, 5))
  for i in 0..2 { second.observe(Distribution.normal(x, 2), records.at(i)) }
  var machine = Machine.new(second, count, seed: 1)
  expect outcome(() => machine.run()) == mix_up
  expect outcome(() => { _ = machine.step() }) == mix_up
  expect refuses(machine, Formula.of(1))
  expect outcome(() => { _ = machine.diversity() }) == mix_up
  expect outcome(() => { _ = machine.log_evidence() }) == mix_up
}

test "another model's array can't be written to" {
  var first = Model.new(), second = Model.new()
  array = first.array(3)
  own = second.array(4)
  second.put(own, 0, 5)
  second.put(array, 0, 9)
  expect ending(second, count) == mix_up
}

test "another model's function can't be called" {
  var first = Model.new(), second = Model.new()
  double = first.function<1>((edit _body, [x]) => x.times(2))
  _ = second.function<1>((edit _body, [x]) => x.times(3))
  _ = second.call(double, [Formula.of(10)])
  expect ending(second, count) == mix_up
}

test "a mix-up that no particle would reach is a fault from the start" {
  var first = Model.new(), second = Model.new()
  x = first.variable(9)
  y = second.variable(5)
  second.when(0, (edit body) => body.set(y, x))
  var machine = Machine.new(second, count, seed: 1)
  expect refuses(machine, y.value())
  expect outcome(() => { _ = machine.step() }) == mix_up
}

test "copies of a model share just what was made before the copy" {
  var model = Model.new()
  x = model.variable(5)
  var left = copy model, right = copy model
  y = left.variable(x.value().plus(1))
  z = right.variable(x.value().times(2))
  (on_left, on_right) = (run(left, count), run(right, count))
  expect on_left.estimate(x).mean == 5.0 and on_left.estimate(y).mean == 6.0
  expect on_right.estimate(x).mean == 5.0 and on_right.estimate(z).mean == 10.0
  expect refuses(on_left, z.value()) and refuses(on_right, y.value())
}

test "models that begin alike share what they made there" {
  var first = Model.new(), second = Model.new()
  (x, y) = (first.variable(5), second.variable(5))
  second.set(y, 8)
  machine = run(second, count)
  expect machine.estimate(x).mean == 8.0 and machine.estimate(y).mean == 8.0
}

test "a machine that has failed gives its own fault for another model's variable" {
  var model = Model.new(), other = Model.new()
  model.insist(0)
  var machine = Machine.new(model, 100, seed: 1)
  expect machine.run() fails :ruled_out
  expect machine.estimate(other.variable(1)) fails :ruled_out
}

// Two models begin with a variable each, and the second sets its own to 8. This asks the second's
// machine for the first's variable.
fn other_models_variable(first_start: Formula, second_start: Formula) -> F64 {
  var first = Model.new(), second = Model.new()
  (x, y) = (first.variable(first_start), second.variable(second_start))
  second.set(y, 8)
  run(second, 100).estimate(x).mean
}

test "models begin alike with 5 and 5.0, or with any two NaNs, but not with 0 and -0" {
  expect other_models_variable(Formula.of(5), Formula.of(5.0)) == 8.0
  expect other_models_variable(Formula.of(lost), Formula.of(-((-1.0).ln()))) == 8.0
  expect other_models_variable(Formula.of(0.0), Formula.of(-0.0)) fails :mixed_up
}

test "the body of a branch, a loop or a function can't be finished in another model" {
  var model = Model.new(), other = Model.new()
  for _ in 0..each(0, 20) { _ = other.variable(1) }
  match each(0..3) {
    0 => model.when(1, (edit body) => { body = copy other })
    1 => model.repeat(2, (edit body, _) => { body = copy other })
    else => _ = model.function<1>((edit body, [x]) => {
      body = copy other
      x
    })
  }

  expect ending(model, count) == mix_up
}

type Body = branch | passes | function

test "a copy that's taken inside a body is a mix-up, and the finished model isn't" {
  var model = Model.new(), unfinished = Model.new()
  x = model.draw(Distribution.normal(0, 1))
  match each(Body.all) {
    :branch => model.when(x.is_above(0), (edit body) => { unfinished = observed(x, edit body) })
    :passes => model.repeat(2, (edit body, _) => { unfinished = observed(x, edit body) })
    :function => _ = model.function<0>((edit body, _) => {
      unfinished = observed(x, edit body)
      x
    })
  }

  var machine = Machine.new(unfinished, 100, seed: 1)
  expect outcome(() => { _ = machine.step() }) == mix_up
  expect outcome(() => machine.run()) == mix_up
  expect refuses(machine, x)
  expect outcome(() => { _ = machine.diversity() }) == mix_up
  expect outcome(() => { _ = machine.log_evidence() }) == mix_up
  expect run(model, count).estimate(x) succeeds
}

// Adds an observation, and returns a copy of the model.
fn observed(x: Formula, edit model: Model) -> Model {
  model.observe(Distribution.normal(x, 1), 1)
  model
}
