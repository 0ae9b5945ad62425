// Times the machine on models that stress different parts of it.

import particles { Distribution, Machine, Model }

const seasons = 200

// A trait drifts from season to season, and each particle writes its history into an array. The
// whole array is written first, so that a larger one shows what it costs to clone more memory.
fn drifting(array_size: Int) -> Model {
  var model = Model.new()
  harvests = model.records(List.filled_by(seasons, season => 2.0 * (F64(season) / 4.0).sin()))
  history = model.array(array_size)
  vigor = model.variable(0)
  model.repeat(array_size, (edit body, i) => body.put(history, i, 1))
  model.repeat(seasons, (edit body, season) => {
    drifted = body.draw(Distribution.normal(vigor, 0.5))
    body.set(vigor, drifted)
    body.put(history, season, vigor)
    body.observe(Distribution.normal(vigor, 1), harvests.at(season))
  })

  model
}

// Each particle has its own number of outbreaks in a season, so the groups keep splitting.
fn branching() -> Model {
  var model = Model.new()
  damage = model.variable(0)
  outbreak = model.function<0>((edit body, _) => body.draw(Distribution.gamma(2, 0.5)))
  model.repeat(seasons, (edit body, _) => {
    body.set(damage, damage.value().over(2))
    outbreaks = body.draw(Distribution.poisson(1))
    body.repeat(outbreaks, (edit inner, _) => {
      loss = inner.call(outbreak, [])
      inner.set(damage, loss.plus(damage))
    })

    body.observe(Distribution.normal(damage, 1), 2)
  })

  model
}

// Only the later half of the seasons is timed. By then the arrays that each particle filled for
// itself have mostly been freed.
fn time(name: Str, model: Model, count: Int) {
  var machine = Machine.new(model, count, seed: 1)
  for _ in 0..seasons / 2 { _ = machine.step() }
  start = Clock.monotonic()
  machine.run()
  elapsed = Clock.monotonic() - start
  each = elapsed.float_seconds() * 1e9 / F64(count * (seasons / 2))
  Console.print(
    "{name}, {count.with_commas()} particles: {each.to_fixed(1)} ns a particle and season, "
      + "{machine.resamplings} resamplings, {(machine.memory_use().bytes() / 1024).with_commas()} KB"
      + ", log evidence {machine.log_evidence().to_fixed(6)}"
  )
}

fn main() {
  for count in [1000, 10_000, 100_000] { time("drifting", drifting(seasons), count) }
  time("drifting, 50,000 elements", drifting(50_000), 2000)
  time("branching", branching(), 10_000)
}
