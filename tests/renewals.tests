// What a renewal may and may not change. test/renewals.stet checks the estimates, at full size.

import particles { Distribution, Formula, Machine, Model }
import ./helpers { digits }

// Twenty seasons' counts of sick plants and of pests, which bring on several resamplings. Returns
// the risk of sickness.
fn infections(edit model: Model) -> Formula {
  (risk, rate) = (model.draw(Distribution.beta(2, 3)), model.draw(Distribution.gamma(2, 3)))
  model.repeat(20, (edit season, _) => {
    season.observe(Distribution.binomial(12, risk), 1)
    season.observe(Distribution.poisson(rate), 9)
  })

  risk
}

test "each round gives every draw one try, and rounds only follow a resampling" {
  var model = Model.new()
  _ = infections(edit model)
  renewals = each(0, 1, 3)
  var machine = Machine.new(model, 100, seed: 1, renewals: renewals)
  while machine.step() {
    expect machine.tried == machine.resamplings * renewals * 2 * 100
  }

  expect machine.observations == 40 and 0 < machine.resamplings < 20
  expect if renewals == 0 { machine.kept == 0 } else { 0 < machine.kept < machine.tried }
}

test "renewals change nothing if there's no resampling" {
  var model = Model.new()
  risk = infections(edit model)
  var renewed = Machine.new(model, 20_000, seed: 1, resample_below: 0.0, renewals: 3)
  var usual = Machine.new(model, 20_000, seed: 1, resample_below: 0.0)
  renewed.run()
  usual.run()
  expect digits(renewed, risk) == digits(usual, risk) and renewed.tried == 0
}

test "renewing gives clones their own values, and changes no weight, founder or evidence" {
  var model = Model.new()
  x = model.draw(Distribution.normal(0, 1))
  model.observe(Distribution.normal(x, 0.2), 1)
  var renewed = Machine.new(model, 1100, seed: 1, renewals: 60)
  var usual = Machine.new(model, 1100, seed: 1)
  renewed.run()
  usual.run()
  expect renewed.diversity() == usual.diversity() and renewed.log_evidence() == usual.log_evidence()
  expect renewed.observations == 1 and renewed.resamplings == 1
  expect usual.estimate(x).effective_values < 300.0
  expect renewed.estimate(x).effective_values.is_near(1100.0, 1e-9)
}

test "a renewed particle is where its new draws lead in as many steps, or waits for the others" {
  var model = Model.new()
  seasons = model.draw(Distribution.poisson(3))
  (begun, has_finished) = (model.variable(0), model.variable(0))
  model.repeat(seasons, (edit season, _) => {
    season.set(begun, begun.value().plus(1))
    weather = season.draw(Distribution.normal(0, 0.3))
    season.observe(Distribution.normal(weather, 0.3), 0)
  })

  model.set(has_finished, 1)
  var machine = Machine.new(model, each(10, 600), seed: 1, resample_below: 1.0, renewals: 2)
  while machine.step() {
    steps = machine.observations
    expect machine.estimate(seasons.min(steps).equals(begun)).quantile(0.0) == 1.0
    expect machine.estimate(has_finished).mean == 0.0
  }

  expect machine.estimate(seasons.equals(begun).times(has_finished)).quantile(0.0) == 1.0
  expect machine.kept > 0
}

test "a renewed particle loses what it wrote on a path that it no longer takes" {
  var model = Model.new()
  (plots, mark) = (model.array(1 << 40), model.variable(0))
  plot = model.draw(Distribution.binomial(3, 0.5))
  model.put(plots, plot.times(1 << 30), 1)
  model.when(plot.equals(2), (edit side) => side.set(mark, 1))
  model.repeat(3, (edit season, _) => season.observe(Distribution.normal(plot, 3), 1))
  var machine = Machine.new(model, 600, seed: 1, resample_below: 1.0, renewals: 2)
  machine.run()
  expect machine.estimate(plot.equals(2).equals(mark)).quantile(0.0) == 1.0
  for i in 0..=3 {
    expect machine.estimate(plots.at(i << 30).equals(plot.equals(i))).quantile(0.0) == 1.0
  }
}

test "a fault in an ordinary step stops the machine, even if only a renewed particle can meet it" {
  var model = Model.new()
  x = model.draw(Distribution.normal(0, 1))
  model.repeat(8, (edit season, _) => season.observe(Distribution.normal(x, 1), 9))
  model.observe(Distribution.normal(0, 1), Formula.of(6).minus(x).sqrt())
  var renewed = Machine.new(model, 200, seed: 1, renewals: 3)
  var usual = Machine.new(model, 200, seed: 1)
  expect usual.run() succeeds
  expect renewed.run() fails :bad_observation(_)
  expect renewed.estimate(x) fails :bad_observation(_)
  expect renewed.tried == renewed.resamplings * 3 * 200
}

test "a try doesn't run a huge loop that the records before it have all but ruled out" {
  var model = Model.new()
  power = model.draw(Distribution.uniform(0, 35))
  model.observe(Distribution.normal(power, 0.3), 1)
  model.repeat(power.exp().floor(), (edit _pass, _) => {})
  model.observe(Distribution.normal(power, 0.3), 1)
  var machine = Machine.new(model, 500, seed: 1, resample_below: 1.0, renewals: 3)
  machine.run()
  expect machine.resamplings == 2 and (machine.estimate(power).mean - 1.0).abs() < 0.1
}
