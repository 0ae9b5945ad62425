// A table that all the particles fill alike is held once, and not once for each of them.
// test/costs.stet times these models at their full size.

import particles { Array, Distribution, Machine, Model }
import ./mix_ups { outcome }

const hours = 300

// Each element is the sum of the temperatures before that hour.
fn heat_table(edit model: Model) -> Array {
  warmth = model.records(List.filled_by(hours, h => F64(20 + h % 9)))
  heat = model.array(hours + 1)
  model.repeat(hours, (edit hour, h) => hour.put(heat, h.plus(1), heat.at(h).plus(warmth.at(h))))
  heat
}

// The run's fault, and whether the particles have a tenth of a table each, or more.
fn ending(model: Model, seed: Int = 1) -> (Text, Bool) {
  var machine = Machine.new(model, 1200, seed)
  fault = outcome(() => machine.run())
  (fault, machine.memory_use().bytes() >= 1200 * hours / 10 * 8)
}

test "a lost count of plants gives its fault without copying the table" {
  var model = Model.new()
  heat = heat_table(edit model)
  odds = model.draw(Distribution.normal(0, 0.1)).times(heat.at(hours)).over(hours)
  model.observe(Distribution.binomial(F64.nan(), odds.logistic()), 2)
  (fault, has_copies) = ending(model)
  expect fault.starts_with("binomial(NaN, ") and not has_copies
}
