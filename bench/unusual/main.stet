// Times tiny machines, and models that miss the fast paths.

import particles { Distribution, Formula, Machine, Model }

type Twist = plain | own_index | out_of_step | ruling_out | own_parameters | long_tail

fn describe(twist: Twist, seasons: Int, edit model: Model) -> Formula {
  history = model.array(1000)
  vigor = model.variable(0)
  model.repeat(seasons, (edit body, season) => {
    drifted = body.draw(Distribution.normal(vigor.value().times(0.9), 0.5))
    body.set(vigor, drifted)
    index = if twist is :own_index { drifted.logistic().times(999).floor() } else { season }
    body.put(history, index, drifted)
    match twist {
      :plain | :own_index => {}
      :out_of_step => body.when(drifted.is_above(0), (edit side) => {
        side.observe(Distribution.normal(drifted, 1), 0)
      })
      :ruling_out => body.insist(drifted.is_above(-1))
      :own_parameters => _ = body.draw(Distribution.gamma(drifted.exp(), 1))
      :long_tail => body.repeat(drifted.times(2).exp().floor(), (edit _pass, _) => {})
    }

    body.observe(Distribution.normal(drifted, 1), 0.5)
  })

  vigor.value()
}

fn time(twist: Twist, count: Int, seasons: Int, machines: Int) {
  var model = Model.new(), sum = 0.0
  vigor = describe(twist, seasons, edit model)
  start = Clock.monotonic()
  for seed in 0..machines {
    var machine = Machine.new(model, count, seed)
    machine.run()
    sum += machine.estimate(vigor).mean
  }

  each = (Clock.monotonic() - start).float_seconds() * 1e6 / F64(machines)
  Console.print("{twist}, {count} particles, {seasons} seasons: {each.to_fixed(1)} us, sum {sum}")
}

fn main() {
  for count in [1, 10, 20, 100, 1000] {
    time(:plain, count, seasons: 3, machines: 2000)
    time(:plain, count, seasons: 100, machines: 100)
  }

  for twist in Twist.all { time(twist, 20_000, seasons: 100, machines: 1) }
  time(:plain, 2_000_000, seasons: 20, machines: 1)
}
