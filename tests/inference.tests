// Compares the machine with models whose answers can be worked out exactly.

import math { tau }
import particles { Distribution, Formula, Machine, Model }
import random
import ./helpers { is_within, run }

test "a normal mean has its exact posterior and evidence" {
  var model = Model.new()
  mean = model.draw(Distribution.normal(0, 2))
  model.observe(Distribution.normal(mean, 1), 3)
  var machine = Machine.new(model, 20_000, seed: 1, resample_below: each(0.0, 1.0))
  machine.run()

  estimate = machine.estimate(mean)
  expect is_within(estimate.mean, 2.4, 0.03) and is_within(estimate.deviation, 0.8.sqrt(), 0.03)
  expect is_within(estimate.quantile(0.95), 2.4 + 1.645 * 0.8.sqrt(), 0.06)
  expect is_within(machine.estimate(mean.is_above(2.4)).mean, 0.5, 0.02)
  expect is_within(machine.log_evidence(), -0.9 - (tau * 5.0).ln() / 2.0, 0.04)
}

test "counts of infected plants give the exact beta posterior" {
  var model = Model.new()
  risk = model.draw(Distribution.beta(2, 2))
  for infected in [3, 1, 4, 2] { model.observe(Distribution.binomial(12, risk), infected) }
  var machine = Machine.new(model, 20_000, seed: 1)
  machine.run()
  expect is_within(machine.estimate(risk).mean, 12.0 / 52.0, 0.003)
}

test "resampling evens the weights, but doesn't hide what was lost" {
  var model = Model.new()
  x = model.draw(Distribution.uniform(0, 1))
  model.insist(x.is_below(0.05))
  var machine = Machine.new(model, 1000, seed: 1)
  expect machine.step()
  survivors = machine.diversity().founders
  expect 30 < survivors < 70 and machine.diversity().effective_particles == F64(survivors)

  machine.run()
  diversity = machine.diversity()
  expect diversity.effective_particles == 1000.0 and diversity.founders == survivors
  expect is_within(diversity.effective_founders, F64(survivors), 0.1)
  expect is_within(machine.estimate(x).effective_values, F64(survivors), 0.1)
}

test "a particle that's ruled out doesn't count in an estimate" {
  var model = Model.new()
  x = model.draw(Distribution.normal(1, 1))
  model.insist(x.is_above(0))
  var machine = Machine.new(model, 1000, seed: 1, resample_below: 0.0)
  machine.run()
  expect machine.estimate(x).quantile(0.0) > 0.0
  expect machine.estimate(x.ln()) succeeds
  expect machine.estimate(x.minus(1).ln()) fails :bad_estimate(_)
}

test "a drifting trait is tracked as a Kalman filter tracks it" {
  harvests = List.filled_by(40, season => 2.0 * (F64(season) / 4.0).sin() + F64(season % 3) / 2.0)
  var model = Model.new()
  records = model.records(harvests)
  vigor = model.variable(0)
  model.repeat(harvests.size, (edit body, season) => {
    drifted = body.draw(Distribution.normal(vigor, 0.5))
    body.set(vigor, drifted)
    body.observe(Distribution.normal(vigor, 1), records.at(season))
  })

  var machine = Machine.new(model, 5000, seed: 1), mean = 0.0, variance = 0.0, evidence = 0.0
  for harvest in harvests {
    (surprise, spread) = (harvest - mean, variance + 0.25 + 1.0)
    evidence -= (surprise * surprise / spread + (tau * spread).ln()) / 2.0
    gain = (variance + 0.25) / spread
    (mean, variance) = (mean + gain * surprise, gain)

    expect machine.step()
    estimate = machine.estimate(vigor)
    expect is_within(estimate.mean, mean, 0.07)
    expect is_within(estimate.deviation, variance.sqrt(), 0.05)
  }

  expect is_within(machine.log_evidence(), evidence, 0.3)
  expect 5 < machine.resamplings < 30
}

test "a growth curve that's kept in a variable gives its exact rate and evidence" {
  var model = Model.new()
  rate = model.draw(Distribution.uniform(0.1, 0.4))
  mass = model.variable(1)
  model.repeat(20, (edit week, _) => {
    room = Formula.of(1).minus(mass.value().over(30))
    week.set(mass, mass.value().plus(rate.times(mass).times(room)))
  })

  model.observe(Distribution.normal(mass, 1), 24)
  machine = run(model)
  expect is_within(machine.estimate(rate).mean, 0.2494, 0.001)
  expect is_within(machine.log_evidence(), -3.376, 0.08)
}

test "the usual vague prior on a precision gives its exact posterior" {
  var model = Model.new()
  precision = model.draw(Distribution.gamma(0.001, 1000))
  noise = Distribution.normal(0, Formula.of(1).over(precision).sqrt())
  for error in [1.0, -2.0, 0.5, 1.5] { model.observe(noise, error) }
  var machine = Machine.new(model, 100_000, seed: 1)
  machine.run()
  expect is_within(machine.estimate(precision).mean, 2.001 / 3.751, 0.06)
}

test "a risk that's nearly always close to 0 or 1 can be another beta's mean" {
  var model = Model.new()
  risk = model.draw(Distribution.beta(0.1, 0.1))
  model.observe(Distribution.beta(risk.times(10), Formula.of(1).minus(risk).times(10)), 0.5)
  var machine = Machine.new(model, 20_000, seed: 1)
  machine.run()
  expect is_within(machine.estimate(risk).mean, 0.5, 0.02)
}

test "a beta has its mean however small its shapes are" {
  var model = Model.new()
  shape = each(1e-6, 1e-300, 1e-308, 1e-320)
  risk = model.draw(Distribution.beta(shape, 3.0 * shape))
  var machine = Machine.new(model, 20_000, seed: 1)
  machine.run()
  expect is_within(machine.estimate(risk).mean, 0.25, 0.01)
}

// Each record is, to within 1e-7, a normal one that says z is 0 give or take 1.
test "a huge count or shape gives its exact posterior and evidence" {
  var model = Model.new()
  z = model.draw(Distribution.normal(1, 1))
  (n, root) = (4e15, 4e15.sqrt())
  (from, record, deviation) = each(
    (Distribution.poisson(z.times(root).plus(n)), n, root),
    (Distribution.binomial(n, z.times(0.5 / root).plus(0.5)), n / 2.0, root / 2.0),
    (Distribution.gamma(n, z.over(root).plus(1)), n, root),
    (Distribution.beta(z.times(root).plus(n / 2.0), n / 2.0), 0.5, 0.5 / root),
  )

  model.observe(from, record)
  var machine = Machine.new(model, 20_000, seed: 1)
  machine.run()
  expect is_within(machine.estimate(z).mean, 0.5, 0.02)
  expect is_within(machine.log_evidence(), -0.25 - (2.0 * tau).ln() / 2.0 - deviation.ln(), 0.02)
}

test "a record that the model puts down to a typing slip doesn't erase the others" {
  var model = Model.new()
  bunches = model.records([24.0, 26.0, 4_006_381_333_931.0])
  potential = model.draw(Distribution.normal(23, 2))
  model.repeat(
    3,
    (edit season, i) => season.when_else(
      season.draw(Distribution.bernoulli(0.1)),
      (edit slip) => slip.observe(Distribution.normal(0, 1000), bunches.at(i)),
      (edit sound) => sound.observe(Distribution.normal(potential, 3), bunches.at(i)),
    ),
  )

  var machine = Machine.new(model, 20_000, seed: 1)
  machine.run()
  expect is_within(machine.estimate(potential).mean, 23.0 + 2.0 * 8.0 / 17.0, 0.1)
}

type Crowd = together | split | thinned

// Each record of x is followed by one that's `distance` deviations out for every particle.
fn among_wild_records(distance: F64, crowd: Crowd, count: Int, seed: Int) -> (F64, F64) {
  var model = Model.new()
  x = model.draw(Distribution.normal(0, 1))
  wild = Distribution.normal(0, 1)
  if crowd is :thinned { model.insist(x.is_above(-1)) }
  model.repeat(2, (edit season, _) => {
    season.observe(Distribution.normal(x, 1), 1)
    season.when_else(
      if crowd is :split { x.is_above(0) } else { Formula.of(1) },
      (edit side) => side.observe(wild, distance),
      (edit side) => side.observe(wild, -distance),
    )
  })

  var machine = Machine.new(model, count, seed, resample_below: 0.0)
  machine.run()
  (machine.estimate(x).mean, machine.log_evidence())
}

test "a record that says nothing of a trait leaves its estimate, however unlikely it is" (
  seed: Int,
) {
  var rng = random.new(seed)
  distance = 10.0.pow(rng.float() * each(12.0, 153.0))
  (crowd, count) = (each(Crowd.all), 20 + rng.below(1100))
  (mean, evidence) = among_wild_records(distance, crowd, count, seed)
  (usual_mean, usual_evidence) = among_wild_records(0.0, crowd, count, seed)
  expect is_within(mean, usual_mean, 1e-5)
  expect is_within(evidence / (usual_evidence - distance * distance), 1.0, 1e-12)
}
