import ./distribution { Distribution }
import ./formula { Formula }
import ./model { Array, Model }

// `use` is given an array, and a number that each particle has drawn for itself.
fn is_paged(use: fn(edit Model, Array, Formula), particles: Size = 1000) -> Bool {
  var model = Model.new()
  array = model.array(10)
  coin = model.draw(Distribution.bernoulli(0.5))
  use(edit model, array, coin)
  Layout.of(model.program, particles).is_paged(Span { start: 0, size: 10 })
}

test "an array that all the particles index alike is kept in columns" {
  expect not is_paged((edit model, array, coin) => {
    plants = model.records([3.0, 1.0])
    note = model.function<2>((edit body, [index, value]) => {
      body.put(array, index, value)
      value
    })

    model.repeat(2, (edit body, i) => {
      _ = body.call(note, [plants.at(i), coin])
      body.when(coin, (edit heads) => { _ = heads.variable(array.at(i)) })
      body.observe(Distribution.normal(array.at(i), 1), 0)
    })
  })
}

test "an index of a particle's own needs pages, however it gets there" {
  expect is_paged((edit model, array, coin) => model.put(array, coin, 1))
  expect is_paged((edit model, array, coin) => {
    model.put(array, 0, coin)
    _ = model.variable(array.at(coin))
  })

  expect is_paged((edit model, array, coin) => {
    index = model.variable(0)
    model.repeat(2, (edit body, _) => {
      body.put(array, index, 1)
      body.when_else(coin, (edit _heads) => {}, (edit tails) => tails.set(index, 1))
    })
  })
}

test "an array that only some particles write to needs pages" {
  expect is_paged((edit model, array, coin) => {
    note = model.function<0>((edit body, _) => {
      body.put(array, 0, 1)
      coin
    })

    model.when(coin, (edit heads) => { _ = heads.call(note, []) })
  })
}

test "any array needs pages if there are only a handful of particles" {
  expect is_paged((edit model, array, _) => model.put(array, 0, 1), particles: 3)
}

test "a table that's filled alike stays in columns, whoever reads it or observes" {
  expect not is_paged((edit model, array, coin) => {
    model.when(coin, (edit heads) => heads.insist(1))
    model.put(array, 0, 1)
    _ = model.variable(array.at(coin))
  })
}
