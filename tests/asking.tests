// Copying a machine, or asking it for a result, doesn't change how it goes on.

import particles { Machine }
import ./helpers { digits, is_within, lost, plant, run }

test "a machine and its copy each end with the digits of one that was never copied" {
  set_time_limit(120s)
  (model, potential) = plant([24.1, 26.8, lost, 22.9, 25.5])
  var original = Machine.new(model, 20_000, seed: 1, renewals: 2)
  expect original.step() and original.step()
  before = digits(original, potential)
  var other = copy original
  other.run()
  expect original.observations == 2 and digits(original, potential) == before

  original.run()
  uncopied = digits(run(model, renewals: 2), potential)
  expect digits(original, potential) == uncopied and digits(other, potential) == uncopied
  expect is_within(original.estimate(potential).mean, 24.64, 0.05)
  expect is_within(original.log_evidence(), -9.60, 0.06)
}

test "a machine has results before any step, and a fault in one doesn't change its run" {
  (model, potential) = plant([24.1, 26.8, 22.9, 25.5])
  var machine = Machine.new(model, 20_000, seed: 1)
  expect machine.estimate(potential).mean == 0.0 and machine.estimate(potential).deviation == 0.0
  expect machine.log_evidence() == 0.0 and machine.diversity().founders == 20_000
  expect machine.estimate(potential.ln()) fails :bad_estimate(_)

  machine.run()
  expect digits(machine, potential) == digits(run(model), potential)
}
