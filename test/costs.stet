// Runs models that work through ten years of hourly temperatures, and checks what they cost.
//
// `costs NAME` runs just the case of that name.

import particles { Distribution, Formula, Machine, Model }

const hours = 87_600
const count = 50_000

fn holds(what: Str, is_true: Bool) -> Bool {
  Console.print("  {if is_true { "ok" } else { "MISSED" }}: {what}")
  is_true
}

fn is_near(what: Str, found: F64, exact: F64, margin: F64) -> Bool {
  holds("{what} is {found}, for {exact} +- {margin}", (found - exact).abs() <= margin)
}

// Returns the mean temperature.
fn add_up_heat(edit model: Model) -> Formula {
  warmth = model.records(List.filled_by(hours, h => F64(20 + h % 9)))
  total = model.variable(0)
  model.repeat(hours, (edit hour, h) => hour.set(total, total.value().plus(warmth.at(h))))
  total.value().over(hours)
}

fn has_exact_slope(machine: Machine, slope: Formula) -> Bool {
  is_near("the slope", machine.estimate(slope).mean, -0.0672, 0.002)
    & is_near("the log evidence", machine.log_evidence(), -2.617, 0.03)
}

fn renewing() -> Bool {
  var model = Model.new()
  heat = add_up_heat(edit model)
  slope = model.draw(Distribution.normal(0, 0.1))
  model.observe(Distribution.binomial(12, slope.times(heat).logistic()), 2)
  var machine = Machine.new(model, count, seed: 1, renewals: 1)
  machine.run()
  has_exact_slope(machine, slope)
    & holds("there were {machine.tried} tries", machine.resamplings == 1 and machine.tried == count)
}

table Case | limit: Duration {
  renewing | 5s
}

fn main() -> u8 {
  chosen = Env.args().first().map(name => "{name}")
  var are_right = true
  for case in Case.all {
    if chosen is some(name) and name != case.name { continue }
    start = Clock.monotonic()
    are_right &= match case {
      :renewing => renewing()
    }

    time = Clock.monotonic() - start
    are_right &= holds("that was {case.name}, in {time.ms()} ms", time <= case.limit)
  }

  if are_right { 0 } else { 1 }
}
