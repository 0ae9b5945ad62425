// Models on which a careless renewal would change what the records imply, or would never move.

import math { tau }
import particles { Distribution, Formula, Machine, Model }
import random
import ./helpers { is_within }
import ./scripts

// Ends a model with records that say nothing of it, but that each bring on a resampling.
fn renewed_often(take model: Model) -> Machine {
  var longer = take model
  other = longer.draw(Distribution.normal(0, 1))
  longer.repeat(5, (edit body, _) => body.observe(Distribution.normal(other, 10), 0))
  var machine = Machine.new(longer, 4000, seed: 1, resample_below: 1.0, renewals: 4)
  machine.run()
  machine
}

test "draws that were moved inside their ranges, or rounded to their means, keep their share" {
  var model = Model.new()
  is_wide = model.draw(Distribution.bernoulli(0.5))
  deviation = model.draw(Distribution.gamma(is_wide.plus(1).times(0.001), 1))
  _ = model.draw(Distribution.normal(5, deviation))
  machine = renewed_often(model)
  expect is_within(machine.estimate(is_wide).mean, 0.5, 0.03)
  for x in [F64.smallest_normal(), 1e-100] {
    exact = (x.pow(0.001) + x.pow(0.002)) / 2.0
    expect is_within(machine.estimate(Formula.of(x).is_at_least(deviation)).mean, exact, 0.03)
  }
}

test "a wild record on both sides of a branch doesn't erase the others" {
  var model = Model.new()
  x = model.draw(Distribution.normal(0, 1))
  model.when_else(
    x.is_above(0),
    (edit side) => side.observe(Distribution.normal(0, 1), 1e20),
    (edit side) => side.observe(Distribution.normal(0, 1), -1e20),
  )

  model.observe(Distribution.normal(x, 1), 1)
  expect is_within(renewed_often(model).estimate(x).mean, 0.5, 0.04)
}

test "a path that's far longer than the other keeps its exact chance" {
  set_time_limit(120s)
  var model = Model.new()
  is_sick = model.draw(Distribution.bernoulli(0.5))
  (early, late, exact) = each((1, 0, 2.0 / 3.0), (0, 1, 1.0 / 3.0))
  model.observe(Distribution.bernoulli(is_sick.times(0.6).plus(0.2)), early)
  model.repeat(is_sick.times(150), (edit _day, _) => {})
  model.observe(Distribution.bernoulli(is_sick.plus(1).over(3)), late)
  var machine = Machine.new(model, 3000, seed: 1, resample_below: 1.0, renewals: 4)
  machine.run()
  expect is_within(machine.estimate(is_sick).mean, exact, 0.03)
}

test "a parent can move though its child has to be very near it" {
  var model = Model.new()
  parent = model.draw(Distribution.normal(0, 1))
  child = model.draw(
    each(Distribution.normal(parent, 1e-6), Distribution.uniform(parent, parent.plus(1e-6)))
  )
  model.repeat(9, (edit body, _) => body.observe(Distribution.normal(child, 1), 6))
  estimate = renewed_often(model).estimate(parent)
  expect is_within(estimate.mean, 5.4, 0.03) and is_within(estimate.deviation, 0.1.sqrt(), 0.02)
}

test "the evidence is right on average, even with few particles" {
  set_time_limit(120s)
  var model = Model.new(), sum = 0.0
  x = model.draw(Distribution.normal(0, 1))
  model.repeat(4, (edit body, _) => body.observe(Distribution.normal(x, 1), 1))
  (count, exact) = (each(3, 60), -2.0 * tau.ln() - 5.0.ln() / 2.0 - 0.4)
  runs = 12_000 / count
  for seed in 0..runs {
    var machine = Machine.new(model, count, seed, resample_below: 1.0, renewals: 3)
    machine.run()
    sum += (machine.log_evidence() - exact).exp()
  }

  expect is_within(sum / F64(runs), 1.0, 0.03)
}

// The log evidence and each variable's mean, after a few steps.
fn answers(model: Model, names: scripts.Names, seed: Int, renewals: Size) -> List<F64> {
  var machine = Machine.new(model, if renewals == 0 { 400 } else { 100 }, seed, 1.0, renewals)
  for _ in 0..5 { _ = machine.step() }
  scripts.used_variables.map(v => machine.estimate(names.variables[v]).mean)
    + [machine.log_evidence()]
}

// A mean, and the square of its standard error.
fn summary(xs: [F64]) -> (F64, F64) {
  mean = xs.sum() / F64(xs.size)
  (mean, xs.sum(x => (x - mean).powi(2)) / F64(xs.size * (xs.size - 1)))
}

test "generated models imply the same with renewals as without" {
  set_time_limit(120s)
  var rng = random.new(each(0..40)), model = Model.new()
  names = scripts.build(scripts.any_script(edit rng), edit model)
  usual = List.filled_by(16, seed => answers(model, names, seed, 0)) catch :ruled_out { return }
  renewed = List.filled_by(16, seed => answers(model, names, 16 + seed, 2))
  for k in 0..usual[0].size {
    (a, b) = (summary(usual.map(row => row[k])), summary(renewed.map(row => row[k])))
    expect is_within(a.0, b.0, 5.0 * (a.1 + b.1).sqrt() + 1e-9)
  }
}
