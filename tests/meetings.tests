// Particles whose draws decide their observations meet at the end of each branch or loop.

import particles { Distribution, Formula, Machine, Model }
import ./helpers { is_within, lost, run }

fn observe_grams(potential: Formula, edit model: Model) {
  yields = model.records([24_100.0, 26_800.0, 22_900.0, 25_500.0])
  model.repeat(4, (edit season, i) => {
    season.observe(Distribution.normal(potential, 2000), yields.at(i))
  })
}

test "a plant isn't favored for how many disease records it has" {
  set_time_limit(300s)
  (tests_by_hand, renewals) = each((false, 0), (true, 0), (false, 3))
  var model = Model.new()
  sick = model.records([1.0, lost, lost, lost, 1.0, 0.0, 1.0, 0.0])
  which = model.draw(Distribution.bernoulli(0.3))
  potential = model.draw(Distribution.normal(20_000, 5000))
  model.repeat(4, (edit season, i) => {
    record = sick.at(which.times(4).plus(i))
    season.when(if tests_by_hand { record.is_finite() } else { Formula.of(1) }, (edit known) => {
      known.observe(Distribution.bernoulli(0.5), record)
    })
  })

  observe_grams(potential, edit model)
  machine = run(model, renewals: renewals)
  expect is_within(machine.estimate(which).mean, 0.051, 0.015)
  expect is_within(machine.log_evidence(), -38.23, 0.15)
}

test "a particle isn't favored for how many passes its loop took" {
  set_time_limit(120s)
  var model = Model.new()
  outbreaks = model.draw(Distribution.poisson(2))
  potential = model.draw(Distribution.normal(20_000, 5000))
  model.repeat(outbreaks, (edit attack, _) => attack.observe(Distribution.bernoulli(0.5), 1))
  observe_grams(potential, edit model)
  machine = run(model, renewals: each(0, 1))
  expect is_within(machine.estimate(outbreaks).mean, 1.0, 0.1)
  expect is_within(machine.estimate(outbreaks).deviation, 1.0, 0.1)
  expect is_within(machine.log_evidence(), -38.23, 0.15)
}

// Each of the 60 seasons has a check for disease with this chance. Returns the vigor.
fn add_seasons(base: F64, check_chance: F64?, edit model: Model) -> Formula {
  yields = model.records(List.filled_by(60, j => F64(21_000 + 600 * (7 * j % 11))))
  vigor = model.variable(0)
  model.repeat(60, (edit season, j) => {
    season.set(vigor, season.draw(Distribution.normal(vigor.value().times(0.6), 1500)))
    if check_chance is some(chance) {
      season.when(season.draw(Distribution.bernoulli(chance)), (edit check) => {
        check.observe(Distribution.bernoulli(0.5), 1)
      })
    }

    season.observe(Distribution.normal(vigor.value().plus(base), 1500), yields.at(j))
  })

  vigor.value()
}

test "particles that skip a check now and then keep to the same season" {
  set_time_limit(120s)
  var model = Model.new()
  vigor = add_seasons(24_000.0, 0.3, edit model)
  machine = run(model)
  expect is_within(machine.estimate(vigor).mean, 728.0, 50.0)
  expect is_within(machine.estimate(vigor).deviation, 1107.0, 50.0)
  expect is_within(machine.log_evidence(), -557.41, 0.3)
}

test "the two sides of a branch take their seasons together" {
  set_time_limit(120s)
  var model = Model.new()
  gene = model.draw(Distribution.bernoulli(0.5))
  model.when_else(
    gene,
    (edit side) => { _ = add_seasons(24_600.0, none, edit side) },
    (edit side) => { _ = add_seasons(24_000.0, none, edit side) },
  )

  machine = run(model)
  expect is_within(machine.estimate(gene).mean, 0.308, 0.1)
  expect is_within(machine.log_evidence(), -547.98, 0.3)
}

test "two whens in a row that exclude each other take their seasons together" {
  set_time_limit(120s)
  var model = Model.new()
  gene = model.draw(Distribution.bernoulli(0.5))
  (has, lacks) = each(
    (gene, gene.equals(0)),
    (gene, Formula.of(1).minus(gene)),
    (gene.equals(1), gene.is_below(1)),
    (gene.is_above(0), gene.is_at_most(0)),
  )

  model.when(has, (edit side) => { _ = add_seasons(24_600.0, none, edit side) })
  model.when(lacks, (edit side) => { _ = add_seasons(24_000.0, none, edit side) })
  machine = run(model, 5000)
  expect is_within(machine.estimate(gene).mean, 0.308, 0.1)
  expect is_within(machine.log_evidence(), -547.98, 0.3)
}

test "three whens in a row that exclude each other take their seasons together" {
  var model = Model.new()
  copies = model.draw(Distribution.binomial(2, 0.5))
  for k in 0..=2 {
    model.when(copies.equals(k), (edit side) => observe_grams(Formula.of(25_000), edit side))
  }

  machine = run(model, 5000)
  expect machine.observations == 4 and is_within(machine.estimate(copies).mean, 1.0, 0.03)
}

// The yields fall after two seasons or after three, and the third is halfway between.
test "two loops that share out one list of records take their seasons together" {
  var model = Model.new()
  yields = model.records([26_000.0, 26_000.0, 23_000.0, 20_000.0, 20_000.0])
  healthy = model.draw(Distribution.binomial(5, 0.5))
  model.repeat(healthy, (edit season, i) => {
    season.observe(Distribution.normal(26_000, 1000), yields.at(i))
  })

  model.repeat(Formula.of(5).minus(healthy), (edit season, i) => {
    season.observe(Distribution.normal(20_000, 1000), yields.at(i.plus(healthy)))
  })

  expect is_within(run(model).estimate(healthy).mean, 2.5, 0.03)
}

// The yields fall from some season on. Returns the model and that season.
fn decline(has_else: Bool) -> (Model, Formula) {
  var model = Model.new()
  yields = model.records([
    26_100.0, 25_200.0, 26_800.0, 24_900.0, 25_700.0, 23_600.0, 24_100.0, 22_800.0, 21_900.0,
    22_600.0, 21_400.0, 22_300.0,
  ])

  start = model.draw(Distribution.uniform(0, 13)).floor()
  (healthy, sick) = (Distribution.normal(26_000, 2000), Distribution.normal(22_000, 2000))
  model.repeat(12, (edit season, i) => {
    if has_else {
      season.when_else(
        i.is_below(start),
        (edit side) => side.observe(healthy, yields.at(i)),
        (edit side) => side.observe(sick, yields.at(i)),
      )
    } else {
      season.when(i.is_below(start), (edit side) => side.observe(healthy, yields.at(i)))
      season.when(i.is_at_least(start), (edit side) => side.observe(sick, yields.at(i)))
    }
  })

  (model, start)
}

test "a decline's start is found by a when_else, or by two whens if nothing is resampled" {
  (has_else, threshold) = each((true, 0.5), (false, 0.0))
  (model, start) = decline(has_else)
  var machine = Machine.new(model, 20_000, seed: 1, resample_below: threshold)
  machine.run()
  expect is_within(machine.estimate(start).mean, 5.893, 0.05)
  expect is_within(machine.log_evidence(), -105.10, 0.06)
}

test "a when_else with nothing on its other side is an alternative, as a when is" {
  var model = Model.new()
  gene = model.draw(Distribution.bernoulli(0.5))
  potential = Formula.of(25_000)
  model.when_else(gene, (edit side) => observe_grams(potential, edit side), (edit _side) => {})
  model.when(gene.equals(0), (edit side) => observe_grams(potential, edit side))
  machine = run(model, 5000)
  expect machine.observations == 4 and is_within(machine.estimate(gene).mean, 0.5, 0.03)
}

// Ways for every particle to enter a branch or a loop that only looks like an alternative.
type Lookalike = overlap | cured | cured_by_call | third_overlaps | other_records | same_seasons

test "a branch or a loop that all the particles enter waits for the one before it" {
  var model = Model.new()
  is_sick = model.draw(Distribution.bernoulli(0.5))
  (state, sick) = (model.variable(is_sick), model.records([1.0, 0.0]))
  cure = model.function<0>((edit body, _) => {
    body.set(state, 0)
    Formula.of(0)
  })

  lookalike = each(Lookalike.all)
  if lookalike is :other_records | :same_seasons {
    (counts, base) = if lookalike is :same_seasons {
      (sick, Formula.of(0))
    } else {
      (model.records([1.0, 0.0]), state.value().times(0))
    }

    model.repeat(state, (edit check, i) => check.observe(Distribution.bernoulli(0.5), sick.at(i)))
    model.repeat(Formula.of(2).minus(state), (edit season, i) => {
      // The first is in grams, and the second has a density of 1.
      noise = i.equals(0).times(2000).plus(0.4)
      season.observe(Distribution.normal(base, noise), counts.at(i))
    })
  } else {
    model.when(state.value().equals(1), (edit check) => {
      check.observe(Distribution.bernoulli(0.5), sick.at(0))
      if lookalike is :cured { check.set(state, 0) }
      if lookalike is :cured_by_call { _ = check.call(cure, []) }
    })

    if lookalike is :third_overlaps {
      model.when(state.value().is_above(1), (edit side) => side.insist(0))
    }

    most = if lookalike is :cured | :cured_by_call { 0 } else { 1 }
    model.when(state.value().is_at_most(most), (edit all) => {
      all.observe(Distribution.normal(24_000, 2000), 24_000)
    })
  }

  var machine = Machine.new(model, 5000, seed: 1, resample_below: 1.0)
  machine.run()
  expect is_within(machine.estimate(is_sick).mean, 1.0 / 3.0, 0.03)
}

test "each side of a branch keeps to its seasons when both have drawn checks for disease" {
  set_time_limit(120s)
  var model = Model.new()
  gene = model.draw(Distribution.bernoulli(0.5))
  seasons = model.function<0>((edit body, _) => add_seasons(24_000.0, 0.3, edit body))
  model.when_else(
    gene,
    (edit side) => { _ = add_seasons(24_600.0, 0.3, edit side) },
    (edit side) => { _ = side.call(seasons, []) },
  )

  // Each season's check multiplies the evidence by 0.85.
  machine = run(model)
  expect is_within(machine.estimate(gene).mean, 0.308, 0.1)
  expect is_within(machine.log_evidence(), -547.98 + 60.0 * 0.85.ln(), 0.3)
}

test "a particle that waits has run nothing after its branch" {
  var model = Model.new()
  is_sick = model.draw(Distribution.bernoulli(0.5))
  model.when(is_sick, (edit side) => {
    for _ in 0..2 { side.observe(Distribution.bernoulli(0.5), 1) }
  })

  has_left = model.variable(1)
  model.insist(1)
  var machine = Machine.new(model, 5000, seed: 1)
  for (chance, left) in [(1.0 / 3.0, 0.0), (0.2, 0.0), (0.2, 1.0)] {
    expect machine.step() and is_within(machine.estimate(is_sick).mean, chance, 0.02)
    expect machine.estimate(has_left).mean == left
  }

  expect not machine.step() and machine.observations == 3
}

// No particle starts with the gene. A try that gives it one has to be weighed on as many yields as
// the others, though nobody has waited at the branches on its side.
test "a renewal finds a side that no particle took, just if the records favor it" {
  set_time_limit(120s)
  (gain, exact) = each((6000, 1.0), (-6000, 0.0))
  var model = Model.new()
  gene = model.draw(Distribution.bernoulli(1e-9))
  potential = model.draw(Distribution.normal(20_000, 500))
  carrier = Distribution.normal(potential.plus(gain), 1000)
  model.when_else(
    gene,
    (edit side) => side.repeat(
      6,
      (edit season, _) => season.when_else(
        season.draw(Distribution.bernoulli(0.5)),
        (edit wet) => wet.observe(carrier, 26_000),
        (edit dry) => dry.observe(carrier, 26_000),
      ),
    ),
    (edit side) => side.repeat(6, (edit season, _) => {
      season.observe(Distribution.normal(potential, 1000), 26_000)
    }),
  )

  model.insist(1)
  var machine = Machine.new(model, 300, seed: 1, resample_below: 1.0, renewals: 3)
  for _ in 0..5 { _ = machine.step() }
  expect is_within(machine.estimate(gene).mean, exact, 0.01)
}

test "a try doesn't hurry through a huge loop that no particle finished" {
  var model = Model.new()
  power = model.draw(Distribution.uniform(0, 35))
  model.repeat(power.exp().floor(), (edit attack, _) => {
    attack.observe(Distribution.bernoulli(0.01), 1)
  })

  observe_grams(model.draw(Distribution.normal(20_000, 5000)), edit model)
  var machine = Machine.new(model, 200, seed: 1, resample_below: 1.0, renewals: 1)
  machine.run()
  expect machine.estimate(power).mean < 1.0
}
