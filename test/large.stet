// Runs far more particles than the other tests can, each with an array that no computer could hold
// that many copies of.

import particles { Distribution, Machine, Model }

const count = 200_000
const seasons = 20

fn main() -> u8 {
  var model = Model.new()
  field = model.array(1_000_000)
  vigor = model.draw(Distribution.normal(0, 1))
  model.repeat(seasons, (edit body, season) => {
    plot = body.draw(Distribution.normal(vigor, 1))
    body.put(field, season.times(50_000), plot)
    body.observe(Distribution.normal(plot, 1), 2)
  })

  var machine = Machine.new(model, count, seed: 1)
  machine.run()

  // Each record says 2 with a variance of 2, so vigor's exact mean is 20 / 11. A plot's is halfway
  // from there to 2.
  mean = machine.estimate(vigor).mean
  first_plot = machine.estimate(field.at(0)).mean
  pages = machine.memory_use().pages
  Console.print("vigor {mean}, first plot {first_plot}, {pages} pages")
  is_right = (mean - 20.0 / 11.0).abs() < 0.02 and (first_plot - 21.0 / 11.0).abs() < 0.05
  is_shared = pages < count * seasons / 2
  if is_right and is_shared { 0 } else { 1 }
}
