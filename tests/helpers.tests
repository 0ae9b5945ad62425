// What the tests share for running a model and judging how it ended.

import particles { Distribution, Fault, Formula, Machine, Model, ParticleCount }

pub const lost = F64.nan()

pub const no_fault = "no fault"

pub const mix_up = "a variable, array, record or function is from another model, or was added "
  + "after the machine was made, or the model is still inside a branch, loop or function"

pub fn is_within(x: F64, expected: F64, margin: F64) -> Bool { (x - expected).abs() <= margin }

// Returns a machine that has run the model to its end, from seed 1.
pub fn run(model: Model, count: ParticleCount = 20_000, renewals: Size = 0) -> Machine {
  var machine = Machine.new(model, count, seed: 1, renewals: renewals)
  machine.run()
  machine
}

// The words of the attempt's fault, or `no_fault`.
pub fn outcome(attempt: fn() fails Fault) -> Text {
  attempt() catch fault { return "{fault}" }
  no_fault
}

// The outcome of running the model.
pub fn ending(model: Model, count: ParticleCount = 100) -> Text {
  outcome(() => { _ = run(model, count) })
}

// All that a caller can read from a machine about a quantity and about its run so far.
pub fn digits(machine: Machine, quantity: Formula) -> Text {
  estimate = machine.estimate(quantity)
  counts = [machine.observations, machine.resamplings, machine.tried, machine.kept]
  "{estimate.mean} {estimate.deviation} {estimate.effective_values} {machine.diversity()} "
    + "{machine.log_evidence()} {counts}"
}

// Returns the model of a plant that bore these bunches, and its potential.
pub fn plant(bunches: [F64]) -> (Model, Formula) {
  var model = Model.new()
  records = model.records(bunches)
  potential = model.draw(Distribution.normal(20, 5))
  model.repeat(bunches.size, (edit season, i) => {
    season.observe(Distribution.normal(potential, 2), records.at(i))
  })

  (model, potential)
}
