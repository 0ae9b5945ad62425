// A missing value is passed over, and a NaN from a mistake in the model isn't.

import particles { Distribution, Formula, Machine, Model }
import ./helpers { digits, ending, is_within, lost, plant, run }

const harvests: List<F64> = [24.1, lost, 22.9, 25.5]

const nan_observed = "NaN was observed, which isn't a finite number"

fn digits_by_step(model: Model, quantity: Formula, count: Int, renewals: Size = 0) -> List<Text> {
  var machine = Machine.new(model, count, seed: 1, renewals: renewals), steps = List<Text>()
  loop {
    has_observed = machine.step()
    steps.push(digits(machine, quantity))
    if not has_observed { return steps }
  }
}

test "a lost harvest isn't an observation" {
  (model, potential) = plant(harvests)
  machine = run(model)
  expect machine.observations == 3 and is_within(machine.log_evidence(), -7.08, 0.06)
  expect is_within(machine.estimate(potential).mean, 23.96, 0.06)
  expect is_within(machine.estimate(potential).deviation, 1.125, 0.05)
}

test "wherever a lost record is, every step has the digits of the other records alone" {
  (count, renewals) = each((20_000, 0), (1, 0), (300, 2))
  var bunches: List<F64> = [24.1, 22.9, 25.5]
  (full, full_potential) = plant(bunches)
  bunches.insert(each(0..=3), lost)
  (model, potential) = plant(bunches)
  expect digits_by_step(model, potential, count, renewals)
    == digits_by_step(full, full_potential, count, renewals)
}

test "a lost harvest can be given as a plain number" {
  var model = Model.new()
  potential = model.draw(Distribution.normal(20, 5))
  for bunch in harvests { model.observe(Distribution.normal(potential, 2), bunch) }
  (listed, listed_potential) = plant(harvests)
  expect digits_by_step(model, potential, 600) == digits_by_step(listed, listed_potential, 600)
}

test "if all the harvests are lost, the estimate is the prior" {
  (model, potential) = plant([lost; 4])
  var machine = Machine.new(model, 20_000, seed: 1)
  expect not machine.step() and machine.observations == 0 and machine.log_evidence() == 0.0
  expect is_within(machine.estimate(potential).mean, 20.0, 0.15)
  expect is_within(machine.estimate(potential).deviation, 5.0, 0.1)
}

test "the logarithm of a lost harvest is missing" {
  var model = Model.new()
  records = model.records(harvests)
  level = model.draw(Distribution.normal(3, 0.5))
  model.repeat(4, (edit season, i) => {
    season.observe(Distribution.normal(level, 0.1), records.at(i).ln())
  })

  machine = run(model)
  expect is_within(machine.estimate(level).mean, 3.182, 0.005)
  expect is_within(machine.log_evidence(), 1.63, 0.1)
}

test "the sum of two cuts is missing if either is lost" {
  var model = Model.new()
  first = model.records([10.0, lost, 12.0, 11.0])
  second = model.records([14.0, 13.0, lost, 15.0])
  potential = model.draw(Distribution.normal(20, 5))
  model.repeat(4, (edit season, i) => {
    season.observe(Distribution.normal(potential, 2), first.at(i).plus(second.at(i)))
  })

  machine = run(model)
  expect machine.observations == 2 and is_within(machine.estimate(potential).mean, 24.63, 0.07)
}

test "one lost record in an average silences every observation that uses it" {
  var model = Model.new()
  records = model.records(harvests)
  x = model.draw(Distribution.normal(0, 5))
  average = records.at(0).plus(records.at(1)).plus(records.at(2)).plus(records.at(3)).over(4)
  model.repeat(4, (edit season, i) => {
    season.observe(Distribution.normal(x, 2), records.at(i).minus(average))
  })

  machine = run(model)
  expect machine.observations == 0 and machine.log_evidence() == 0.0
  expect is_within(machine.estimate(x).mean, 0.0, 0.15)
  expect is_within(machine.estimate(x).deviation, 5.0, 0.1)
}

// Returns the model and its risk.
fn plots(second_count: F64) -> (Model, Formula) {
  var model = Model.new()
  (plants, sick) = (model.records([12.0, lost, 10.0]), model.records([1.0, second_count, 3.0]))
  risk = model.draw(Distribution.beta(2, 3))
  model.repeat(3, (edit plot, i) => {
    plot.observe(Distribution.binomial(plants.at(i), risk), sick.at(i))
  })

  (model, risk)
}

test "a lost parameter is only a fault if the value is there" {
  (model, risk) = plots(lost)
  expect is_within(run(model).estimate(risk).mean, 0.222, 0.005)
  expect run(plots(2.0).0) fails :bad_parameters(:binomial, _, _)
}

test "a missing value's distribution doesn't matter" {
  var model = Model.new()
  records = model.records([lost])
  a = each(Formula.of(0.5), Formula.of(-1), records.at(0), records.at(records.at(0)), records.at(1))
  from = each(
    Distribution.normal(0, a),
    Distribution.log_normal(0, a),
    Distribution.uniform(0, a),
    Distribution.gamma(a, 1),
    Distribution.beta(a, 1),
    Distribution.bernoulli(a),
    Distribution.binomial(3, a),
    Distribution.poisson(a),
  )

  model.observe(from, records.at(0))
  machine = run(model, 100)
  expect machine.observations == 0 and machine.log_evidence() == 0.0
}

test "each particle passes over just its own missing records" {
  var model = Model.new()
  records = model.records([lost, 1.0])
  which = model.draw(Distribution.bernoulli(0.5))
  model.observe(Distribution.normal(0, 1), records.at(which))
  machine = run(model)
  expect is_within(machine.estimate(which).mean, 0.195, 0.015)
  expect is_within(machine.log_evidence(), -0.476, 0.03)
}

test "observing an infinity after a lost record is a fault, which stays" {
  (model, potential) = plant([24.1, lost, F64.infinity(), 25.5])
  expect ending(model) == "{F64.infinity()} was observed, which isn't a finite number"
  var machine = Machine.new(model, 20_000, seed: 1)
  expect machine.run() fails :bad_observation(_)
  expect machine.step() fails :bad_observation(_)
  expect machine.estimate(potential) fails :bad_observation(_)
}

test "a NaN that the model makes from records that are there is a fault" {
  var model = Model.new()
  records = model.records([lost, -1.0, 0.0, F64.infinity()])
  x = model.draw(Distribution.normal(0, 1))
  if each(false, true) { model.observe(Distribution.normal(0, 1), records.at(0)) }
  mistake = each(
    records.at(1).ln(),
    records.at(2).over(records.at(2)),
    records.at(3).times(0),
    x.sqrt(),
    records.at(x.is_above(0)).ln(),
    records.at(0).is_finite().over(0),
  )

  model.observe(Distribution.normal(0, 1), mistake)
  expect ending(model) == nan_observed
}

test "a bad index in an observed value is a fault, even beside a lost record" {
  var model = Model.new()
  (first, second) = (model.records([lost, lost]), model.records([each(1.0, lost)]))
  index = each(1.0, lost)
  model.observe(Distribution.normal(0, 1), first.at(1).plus(second.at(index)))
  expect ending(model) == "{index} isn't an index into 1 item"
}

test "whether a record is there can itself be observed" {
  var model = Model.new()
  records = model.records([lost])
  model.observe(Distribution.normal(0, 1), records.at(0))
  model.observe(Distribution.bernoulli(0.75), records.at(0).is_finite())
  expect run(model, 100).log_evidence().is_near(0.25.ln(), 1e-12)
}

test "a missing value is a fault anywhere but in an observation" {
  var model = Model.new()
  record = model.records([lost]).at(0)
  model.observe(Distribution.normal(0, 1), record)
  expect run(model, 100).estimate(record) fails :bad_estimate(_)
  var insisting = copy model
  insisting.insist(record.is_above(0))
  expect run(insisting, 100) fails :bad_condition
  _ = model.draw(Distribution.poisson(record))
  expect run(model, 100) fails :bad_parameters(:poisson, _, _)
}

test "the record after a lost one can rule every particle out" {
  var model = Model.new()
  for count in [lost, -1.0] { model.observe(Distribution.poisson(1), count) }
  expect run(model, 100) fails :ruled_out
}

// A way for a value to reach its observation.
type Route = variable | next_pass | element | own_element | argument | answer | own_branch

fn Route.observe(self, value: Formula, edit model: Model) {
  from = Distribution.normal(0, 1)
  (kept, plots) = (model.variable(0), model.array(2))
  coin = model.draw(Distribution.bernoulli(0.5))
  match self {
    :variable => model.observe(from, model.variable(value).value().times(2))
    :next_pass => {
      later = model.variable(0)
      model.repeat(2, (edit body, _) => {
        body.set(later, kept)
        body.set(kept, value)
      })

      model.observe(from, later)
    }
    :element | :own_element => {
      index = if self is :element { Formula.of(1) } else { coin }
      model.put(plots, index, value)
      model.put(plots, Formula.of(1).minus(index), lost)
      model.observe(from, plots.at(index))
    }
    :argument => {
      weigh = model.function<3>((edit body, [x, _, other]) => {
        body.observe(from, x)
        other
      })

      _ = model.call(weigh, [value, Formula.of(1), Formula.of(lost)])
    }
    :answer => {
      doubled = model.function<1>((edit _body, [x]) => x.times(2))
      answer = model.call(doubled, [value])
      _ = model.call(doubled, [Formula.of(lost)])
      model.observe(from, answer)
    }
    :own_branch => {
      model.set(kept, lost)
      model.when(coin, (edit heads) => heads.set(kept, value))
      model.observe(from, kept)
    }
  }
}

// Observes the square root of a lost record, of 1 or of -1.
fn root_by(route: Route, index: Int) -> Model {
  var model = Model.new()
  records = model.records([lost, 1.0, -1.0])
  model.observe(Distribution.normal(0, 1), lost)
  route.observe(records.at(index).sqrt(), edit model)
  model
}

test "a value is missing, there or mistaken however it reaches its observation" {
  route = each(Route.all)
  expect run(root_by(route, index: 0), 100).observations == 0
  expect run(root_by(route, index: 1), 100).observations == 1
  expect ending(root_by(route, index: 2)) == nan_observed
}

test "a call can swap a missing parameter with one that's there" {
  var model = Model.new(), swapped = [Formula.of(0); 2]
  weigh = model.function<2>((edit body, [x, y]) => {
    swapped = [y, x]
    body.observe(Distribution.normal(0, 1), x)
    x
  })

  _ = model.call(weigh, [Formula.of(lost), Formula.of(1)])
  for _ in 0..3 { _ = model.call(weigh, swapped) }
  expect run(model, 100).observations == 2
}

test "the largest array can hold a missing value" {
  var model = Model.new()
  (field, last) = (model.array(1 << 53), (1 << 53) - 1)
  model.put(field, last, lost)
  for plot in [0, last, last - 1] { model.observe(Distribution.normal(0, 1), field.at(plot)) }
  expect run(model, 100).observations == 2
}

// The record for a trait above `limit` is lost. The other records put the trait near 8.
fn renewed_digits(limit: F64, tests_by_hand: Bool) -> Text {
  var model = Model.new()
  x = model.draw(Distribution.normal(0, 1))
  record = model.records([1.0, lost]).at(x.is_above(limit))
  model.when(if tests_by_hand { record.is_finite() } else { Formula.of(1) }, (edit known) => {
    known.observe(Distribution.normal(0, 1), record)
  })

  model.repeat(8, (edit season, _) => season.observe(Distribution.normal(x, 1), 9))
  machine = run(model, 200, renewals: 3)
  "{machine.estimate(x).mean} {machine.log_evidence()} {machine.kept}"
}

test "a model that tests for lost records by hand gives its recorded digits" {
  expect renewed_digits(0.0, tests_by_hand: true) == "7.948749547718382 -50.96630643864001 1453"
  expect renewed_digits(5.0, tests_by_hand: true) == "7.954670776341915 -53.4828490512444 1398"
}

test "a lost record doesn't hold a trait back, even if only a try reaches it" {
  limit = each(0.0, 5.0)
  expect renewed_digits(limit, tests_by_hand: false) == renewed_digits(limit, tests_by_hand: true)
}

// The loop makes some tries run far longer than their particles, and the root turns others down.
fn root_digits(has_lost_record: Bool) -> List<Text> {
  var model = Model.new()
  records = model.records([0.0, if has_lost_record { lost } else { 0.0 }])
  x = model.draw(Distribution.normal(1, 0.2))
  total = model.variable(0)
  model.repeat(model.draw(Distribution.uniform(0, 6)).exp().floor(), (edit day, _) => {
    day.set(total, records.at(0).plus(total))
  })

  model.when(x.is_below(0), (edit _side) => {})
  model.repeat(6, (edit season, _) => {
    season.observe(Distribution.normal(-1, 0.3), x.sqrt().plus(total))
  })

  digits_by_step(model, x.sqrt(), 40, renewals: 2)
}

test "a try that makes a NaN is turned down, and a lost record that's unused changes nothing" {
  expect root_digits(has_lost_record: true) == root_digits(has_lost_record: false)
}
