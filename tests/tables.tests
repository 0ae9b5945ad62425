// A table that all the particles fill alike is held once, and not once for each of them.
// test/costs.stet times these models at their full size.

import particles { Array, Distribution, Formula, Machine, Model }
import ./mix_ups { outcome }

const hours = 300

// Each element is the sum of the temperatures before that hour.
fn heat_table(edit model: Model) -> Array {
  warmth = model.records(List.filled_by(hours, h => F64(20 + h % 9)))
  heat = model.array(hours + 1)
  model.repeat(hours, (edit hour, h) => hour.put(heat, h.plus(1), heat.at(h).plus(warmth.at(h))))
  heat
}

// The run's fault, and whether the particles have a tenth of a table each, or more.
fn ending(model: Model, seed: Int = 1) -> (Text, Bool) {
  var machine = Machine.new(model, 1200, seed)
  fault = outcome(() => machine.run())
  (fault, machine.memory_use().bytes() >= 1200 * hours / 10 * 8)
}

test "a lost count of plants gives its fault without copying the table" {
  var model = Model.new()
  heat = heat_table(edit model)
  odds = model.draw(Distribution.normal(0, 0.1)).times(heat.at(hours)).over(hours)
  model.observe(Distribution.binomial(F64.nan(), odds.logistic()), 2)
  (fault, has_copies) = ending(model)
  expect fault.starts_with("binomial(NaN, ") and not has_copies
}

type Slip = parameter | draw | value | index | condition | count

// The slip only shows in a particle whose `x` is -1, and not in one whose `x` is 1.
fn Slip.add(self, x: Formula, edit model: Model) {
  match self {
    :parameter => model.observe(Distribution.normal(0, x), 2)
    :draw => _ = model.draw(Distribution.poisson(x))
    :value => model.observe(Distribution.normal(0, 1), x.sqrt())
    :index => _ = model.variable(model.records([1.0, 2.0]).at(x))
    :condition => model.insist(x.sqrt())
    :count => model.repeat(x, (edit _pass, _) => {})
  }
}

// What the model does before it fills its table.
type Prelude = nothing | ruling_out | resampling | branching | lost_harvest | own_array

fn Prelude.add(self, edit model: Model) {
  x = model.draw(Distribution.uniform(0, 1))
  match self {
    :nothing => {}
    :ruling_out => model.insist(x.is_above(0.2))
    :resampling => model.insist(x.is_above(0.8))
    :branching => model.when(x.is_above(0.5), (edit side) => { _ = side.variable(x) })
    :lost_harvest => model.observe(Distribution.normal(x, 1), F64.nan())
    :own_array => model.put(model.array(2), x.is_above(0.5), x)
  }
}

test "no fault copies the table, whichever particles meet it" (
  prelude: Prelude,
  slip: Slip,
  seed: Int,
) {
  var model = Model.new()
  prelude.add(edit model)
  _ = heat_table(edit model)
  is_careless = model.draw(Distribution.bernoulli(each(1.0, 0.002)))
  slip.add(Formula.of(1).minus(is_careless.times(2)), edit model)
  expect not ending(model, seed).1
}
