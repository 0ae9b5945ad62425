import particles { Distribution, Formula, Machine, Model }

test "each particle reads the record and the element that its own index picks" {
  var model = Model.new()
  _ = model.records([9.0])
  squares = model.records([0.0, 1.0, 4.0, 9.0])
  array = model.array(100)
  pick = model.draw(Distribution.binomial(3, 0.5))
  model.put(array, pick.times(30), squares.at(pick))
  var machine = Machine.new(model, 200, seed: 1)
  machine.run()

  total = array.at(0).plus(array.at(30)).plus(array.at(60)).plus(array.at(90))
  expect machine.estimate(total.equals(pick.times(pick))).mean == 1.0
  expect machine.estimate(array.at(pick.times(30)).equals(total)).mean == 1.0
}

test "clones share a large array, apart from what each writes" {
  var model = Model.new()
  field = model.array(1600)
  is_paged = each(false, true)
  first = model.draw(Distribution.normal(0, 1))
  for page in 0..100 { model.put(field, page * 16, first.times(0).plus(page)) }
  model.insist(model.draw(Distribution.uniform(0, 1)).is_below(0.05))
  own = model.draw(Distribution.normal(0, 1))
  model.put(field, if is_paged { own.times(0).plus(801) } else { Formula.of(801) }, own)
  var machine = Machine.new(model, 200, seed: 1)
  machine.run()

  // Each family has two draws and its founder's number, and each particle has one draw. In page
  // tables, a family also has 99 pages and a particle has one. In columns, a family has 100 words,
  // and a particle's element shares its draw's.
  families = machine.diversity().founders
  in_tables = (families * 3 + 200).ceil_div(16) + families * 99 + 200
  in_columns = (families * 103 + 200).ceil_div(16)
  expect machine.memory_use().pages == if is_paged { in_tables } else { in_columns }
  expect machine.estimate(field.at(801).equals(own)).mean == 1.0
  expect machine.estimate(field.at(800)).mean == 50.0
}

test "the largest array can be used at its far end" {
  var model = Model.new()
  array = model.array(1 << 53)
  model.put(array, (1 << 53) - 1, 7)
  var machine = Machine.new(model, 3, seed: 1)
  machine.run()
  expect machine.estimate(array.at((1 << 53) - 1)).mean == 7.0
}

type Access = read_element | write_element | read_record

test "a bad index is a fault, even if there's room on the page" {
  index = each(-1.0, -0.5, 0.5, 3.0, 1e300, F64.nan())
  var model = Model.new()
  array = model.array(3)
  records = model.records([1.0, 2.0, 3.0])
  _ = model.records([4.0])
  match each(Access.all) {
    :read_element => _ = model.variable(array.at(index))
    :write_element => model.put(array, index, 1)
    :read_record => _ = model.variable(records.at(index))
  }

  var machine = Machine.new(model, 2, seed: 1)
  expect machine.run() fails :bad_index(_, 3)
}
