// A table that all the particles fill alike is held once, and not once for each of them.
// test/costs.stet times these models at their full size.

import particles { Array, Distribution, Formula, Machine, Model }
import ./helpers { lost, no_fault, outcome }

const hours = 300

// Each element is the sum of the temperatures before that hour.
fn heat_table(filled: Size, edit model: Model) -> Array {
  warmth = model.records(List.filled_by(hours, h => F64(20 + h % 9)))
  heat = model.array(hours + 1)
  model.repeat(filled, (edit hour, h) => hour.put(heat, h.plus(1), heat.at(h).plus(warmth.at(h))))
  heat
}

// Expects that filling the table adds less than a hundredth of it for each particle. `describe` is
// told how many hours to fill. Returns the run's fault.
fn expect_no_copies(seed: Int, describe: fn(edit Model, Size)) -> Text {
  var bytes = List<Int>(), fault = ""
  for filled in [0, hours] {
    var model = Model.new()
    describe(edit model, filled)
    var machine = Machine.new(model, 1200, seed)
    fault = outcome(() => machine.run())
    bytes.push(machine.memory_use().bytes())
  }

  expect bytes[1] - bytes[0] < 1200 * hours * 8 / 100
  fault
}

test "a lost count of plants gives its fault without copying a common table" {
  fault = expect_no_copies(1, (edit model, filled) => {
    heat = heat_table(filled, edit model)
    odds = model.draw(Distribution.normal(0, 0.1)).times(heat.at(hours)).over(hours)
    model.observe(Distribution.binomial(lost, odds.logistic()), 2)
  })

  expect fault.starts_with("binomial(NaN, ")
}

type Slip = parameter | draw | value | index | condition | count

// The slip only shows in a particle whose `x` is -1, and not in one whose `x` is 1.
fn Slip.add(self, x: Formula, edit model: Model) {
  match self {
    :parameter => model.observe(Distribution.normal(0, x), 2)
    :draw => _ = model.draw(Distribution.poisson(x))
    :value => model.observe(Distribution.normal(0, 1), x.sqrt())
    :index => _ = model.variable(model.records([1.0, 2.0]).at(x))
    :condition => model.insist(x.sqrt())
    :count => model.repeat(x, (edit _pass, _) => {})
  }
}

// What the model does before it fills its table.
type Prelude = nothing | ruling_out | resampling | branching | lost_harvest | own_array

fn Prelude.add(self, edit model: Model) {
  x = model.draw(Distribution.uniform(0, 1))
  match self {
    :nothing => {}
    :ruling_out => model.insist(x.is_above(0.2))
    :resampling => model.insist(x.is_above(0.8))
    :branching => model.when(x.is_above(0.5), (edit side) => { _ = side.variable(x) })
    :lost_harvest => model.observe(Distribution.normal(x, 1), lost)
    :own_array => model.put(model.array(2), x.is_above(0.5), x)
  }
}

test "no fault copies a common table, whichever particles meet it" (
  prelude: Prelude,
  slip: Slip,
  seed: Int,
) {
  chance = each(1.0, 0.002)
  _ = expect_no_copies(seed, (edit model, filled) => {
    prelude.add(edit model)
    _ = heat_table(filled, edit model)
    is_careless = model.draw(Distribution.bernoulli(chance))
    slip.add(Formula.of(1).minus(is_careless.times(2)), edit model)
  })
}

test "a branch on a gene doesn't copy a table that was filled before it" {
  _ = expect_no_copies(1, (edit model, filled) => {
    heat = heat_table(filled, edit model)
    odds = model.draw(Distribution.normal(0, 0.1)).times(heat.at(hours)).over(hours)
    model.when_else(
      model.draw(Distribution.bernoulli(0.5)),
      (edit side) => side.observe(Distribution.binomial(12, odds.minus(2).logistic()), 2),
      (edit side) => side.observe(Distribution.binomial(12, odds.logistic()), 2),
    )
  })
}

// Ways for a draw to decide the observations, each of which reads the table.
type Choice = branch | passes | seasons_in_branch | call_in_branch | own_hour | lost_record

fn Choice.add(self, heat: Array, edit model: Model) {
  gene = model.draw(Distribution.bernoulli(0.5))
  even = Distribution.normal(0, 1e6)
  match self {
    :branch => model.when(gene, (edit side) => side.observe(even, heat.at(hours)))
    :passes => model.repeat(gene.plus(1), (edit pass, i) => pass.observe(even, heat.at(i)))
    :seasons_in_branch => model.when(gene, (edit side) => {
      side.repeat(3, (edit season, i) => season.observe(even, heat.at(i.times(100))))
    })
    :call_in_branch => {
      weigh = model.function<1>((edit body, [hour]) => {
        body.observe(even, heat.at(hour))
        hour
      })

      model.when(gene, (edit side) => { _ = side.call(weigh, [Formula.of(7)]) })
    }
    :own_hour => model.when(gene, (edit side) => side.observe(even, heat.at(gene.times(9))))
    :lost_record => model.observe(even, model.records([lost, 1.0]).at(gene).plus(heat.at(1)))
  }
}

test "no choice of observations copies a table, before or after it's filled" (
  prelude: Prelude,
  choice: Choice,
  seed: Int,
) {
  is_careless = each(false, true)
  fault = expect_no_copies(seed, (edit model, filled) => {
    prelude.add(edit model)
    choice.add(model.array(hours + 1), edit model)
    heat = heat_table(filled, edit model)
    if is_careless { model.observe(Distribution.normal(0, 0), 1) }
    choice.add(heat, edit model)
  })

  expect (fault == no_fault) != is_careless
}

test "each particle reads its own hour of a table, before and after it's handed down" {
  var model = Model.new()
  heat = heat_table(hours, edit model)
  weeks = model.draw(Distribution.binomial(30, 0.5))
  early = model.variable(heat.at(weeks.times(9)))
  model.insist(weeks.is_above(16))
  late = model.variable(heat.at(weeks.times(9)))
  var machine = Machine.new(model, 1200, seed: 1)
  machine.run()
  expect machine.resamplings == 1
  for found in [early, late] {
    expect machine.estimate(weeks.times(216).equals(found)).mean == 1.0
  }
}
