import particles { Distribution, Formula, Machine, Model }
import ./helpers { run }

test "each particle takes its own side of a branch" {
  var model = Model.new()
  coin = model.draw(Distribution.bernoulli(each(0.0, 0.5, 1.0)))
  total = model.variable(100)
  model.when(coin, (edit heads) => heads.set(total, 200))
  model.when_else(
    coin,
    (edit heads) => heads.set(total, total.value().plus(1)),
    (edit tails) => tails.set(total, total.value().plus(2)),
  )

  var machine = Machine.new(model, 300, seed: 1)
  machine.run()
  expect machine.estimate(total.value().equals(coin.times(99).plus(102))).mean == 1.0
}

test "each particle repeats its own number of times, in nested loops" {
  var model = Model.new()
  n = model.draw(Distribution.poisson(3))
  total = model.variable(0)
  model.repeat(n, (edit outer, i) => {
    outer.repeat(i, (edit inner, _) => inner.set(total, total.value().plus(2)))
  })

  var machine = Machine.new(model, 300, seed: 1)
  machine.run()
  expect machine.estimate(total.value().equals(n.times(n.minus(1)))).mean == 1.0
}

test "a loop's count is fixed when it starts" {
  var model = Model.new()
  count = model.variable(3)
  model.repeat(count, (edit body, _) => body.set(count, count.value().plus(1)))
  var machine = Machine.new(model, 1, seed: 1)
  machine.run()
  expect machine.estimate(count).mean == 6.0
}

// Each observation halves the weight, so the Poisson mean of 4 is halved too.
test "particles that finish early still compete with those that go on observing" {
  var model = Model.new()
  n = model.draw(Distribution.poisson(4))
  model.repeat(n, (edit body, _) => body.observe(Distribution.bernoulli(0.5), 1))
  var machine = Machine.new(model, 10_000, seed: 1, resample_below: each(0.0, 0.9))
  machine.run()
  expect (machine.estimate(n).mean - 2.0).abs() < 0.07
  expect (machine.log_evidence() + 2.0).abs() < 0.04
}

test "a branch on is_finite skips a lost record" {
  var model = Model.new()
  weights = model.records([1.0, F64.nan(), 2.0])
  model.repeat(3, (edit season, i) => {
    season.when(weights.at(i).is_finite(), (edit known) => {
      known.observe(Distribution.normal(0, 1), weights.at(i))
    })
  })

  var machine = Machine.new(model, 2, seed: 1)
  machine.run()
  expect machine.observations == 2
}

test "a NaN neither chooses a branch nor rules a particle out" {
  var model = Model.new()
  x = model.draw(Distribution.normal(0, 1))
  condition = x.ln().is_above(0)
  if each(true, false) {
    model.when(condition, (edit _body) => {})
  } else {
    model.insist(condition)
  }

  var machine = Machine.new(model, 50, seed: 1)
  expect machine.run() fails :bad_condition
}

test "a loop's count that's negative, fractional, huge or NaN is a fault" {
  var model = Model.new()
  model.repeat(each(-1.0, 2.5, 1e16, F64.nan()), (edit _body, _) => {})
  var machine = Machine.new(model, 2, seed: 1)
  expect machine.run() fails :bad_count(_)
}

test "a later pass keeps its array and a variable that it skips, and resets one that it declares" {
  var model = Model.new(), kept = [Formula.of(0); 3]
  model.repeat(3, (edit body, pass) => {
    array = body.array(1)
    body.put(array, 0, array.at(0).plus(1))
    fresh = body.variable(0)
    body.set(fresh, fresh.value().plus(1))
    (kept[0], kept[1]) = (array.at(0), fresh.value())
    body.when(pass.is_below(1), (edit side) => { kept[2] = side.variable(pass.plus(10)).value() })
  })

  machine = run(model, 100)
  expect kept.map(formula => machine.estimate(formula).mean) == [3.0, 1.0, 10.0]
}
