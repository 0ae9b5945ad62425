import particles { Distribution, Formula, Machine, Model }

test "arguments arrive in order, and each call keeps its own answer" {
  var model = Model.new()
  difference = model.function<2>((edit _body, [a, b]) => a.minus(b))
  first = model.call(difference, [Formula.of(10), Formula.of(3)])
  second = model.call(difference, [Formula.of(1), first])
  var machine = Machine.new(model, 1, seed: 1)
  machine.run()
  expect machine.estimate(first).mean == 7.0 and machine.estimate(second).mean == -6.0
}

test "a clone that's made inside nested calls returns to its parent's callers" (seed: Int) {
  var model = Model.new()
  inner = model.function<1>((edit body, [x]) => {
    body.insist(body.draw(Distribution.bernoulli(0.3)))
    x.times(2)
  })

  outer = model.function<1>((edit body, [x]) => body.call(inner, [x.plus(1)]).plus(x))
  coin = model.draw(Distribution.bernoulli(0.5))
  total = model.variable(0)
  model.when_else(
    coin,
    (edit heads) => {
      answer = heads.call(outer, [Formula.of(10)])
      heads.set(total, answer)
    },
    (edit tails) => {
      answer = tails.call(inner, [Formula.of(100)])
      tails.set(total, answer.negated())
    },
  )

  var machine = Machine.new(model, 200, seed)
  machine.run()
  expect machine.resamplings == 1
  expect machine.estimate(total.value().equals(coin.times(232).minus(200))).mean == 1.0
}

test "clones share their caller's frame while they write to the function's" {
  var model = Model.new()
  season = model.function<0>((edit body, _) => {
    body.insist(body.draw(Distribution.bernoulli(0.1)))
    noise = body.draw(Distribution.normal(0, 1))
    body.insist(1)
    noise
  })

  _ = model.draw(Distribution.normal(0, 1))
  _ = model.call(season, [])
  var machine = Machine.new(model, 200, seed: 1)
  expect machine.step() and machine.step()

  // Each particle has its noise. Each family has two draws and its founder's number.
  expect machine.memory_use().pages == (200 + machine.diversity().founders * 3).ceil_div(16)
}

test "a frame can be larger than a page" {
  var model = Model.new()
  before = model.variable(1000)
  sum = model.function<1>((edit body, [x]) => {
    var total = x
    for n in 1..=40 { total = total.plus(body.variable(n)) }
    total
  })

  answer = model.call(sum, [before.value()])
  var machine = Machine.new(model, 1, seed: 1)
  machine.run()
  expect machine.estimate(answer).mean == 1820.0 and machine.estimate(before).mean == 1000.0
}
