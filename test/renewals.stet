// Compares renewed particles with models' exact answers, at sizes that need an optimized build.
//
// `renewals SEED` uses another seed than 1.

import particles { Array, Distribution, Formula, Machine, Model }
import ./checks { Checks }

fn machine_for(model: Model, seed: Int) -> Machine {
  Machine.new(model, 20_000, seed, resample_below: 1.0, renewals: 3)
}

fn run_renewed(model: Model, seed: Int) -> Machine {
  var machine = machine_for(model, seed)
  machine.run()
  machine
}

const seasons = 6

fn yields_of(hybrid: Int) -> List<F64> {
  List.filled_by(seasons, j => F64(14 + 7 * hybrid % 13 + 3 * j % 5 + (hybrid + 1) * (j + 1) % 7))
}

const lost = F64.nan()

fn stormy_yields_of(hybrid: Int) -> List<F64> {
  all = yields_of(hybrid)
  List.filled_by(seasons, j => if hybrid == 29 or (hybrid + 2 * j) % 7 == 0 {
    lost
  } else {
    all[j]
  })
}

// Returns the merits.
fn describe_trial(hybrids: Size, edit model: Model, is_stormy: Bool = false) -> Array {
  rows = List.filled_by(hybrids, i => if is_stormy { stormy_yields_of(i) } else { yields_of(i) })
  yields = model.records(rows.flatten())
  merits = model.array(hybrids)
  model.repeat(
    hybrids,
    (edit hybrid, i) => hybrid.put(merits, i, hybrid.draw(Distribution.normal(24, 4))),
  )
  model.repeat(seasons, (edit season, j) => {
    weather = season.draw(Distribution.normal(0, 3))
    season.repeat(hybrids, (edit plot, i) => {
      plot.observe(
        Distribution.normal(merits.at(i).plus(weather), 2),
        yields.at(i.times(seasons).plus(j)),
      )
    })
  })

  merits
}

// How far the worst merit and the worst deviation are from the exact ones.
fn worst_errors(
  machine: Machine,
  merits: Array,
  hybrids: Size,
  base: F64,
  deviation: F64,
) -> (F64, F64) {
  var worst = (0.0, 0.0)
  for i in 0..hybrids {
    (estimate, exact) =
      (machine.estimate(merits.at(i)), base + 0.96 * yields_of(i).sum() / F64(seasons))
    worst = (
      max(worst.0, (estimate.mean - exact).abs()),
      max(worst.1, (estimate.deviation - deviation).abs()),
    )
  }

  worst
}

fn small_trial(seed: Int, edit checks: Checks) {
  var model = Model.new()
  merits = describe_trial(30, edit model)
  var machine = Machine.new(model, 2000, seed, renewals: 3)
  machine.run()
  (merit, deviation) = worst_errors(machine, merits, 30, base: 0.656, deviation: 1.01)
  checks.near("the worst merit's error", merit, 0.0, 0.4)
  checks.near("the worst deviation's error", deviation, 0.0, 0.2)
  checks.near("the log evidence", machine.log_evidence(), -421.86, 2.0)
  checks.that("{machine.kept} of {machine.tried} were kept", 0 < machine.kept < machine.tried)
}

fn large_trial(seed: Int, edit checks: Checks) {
  var model = Model.new()
  merits = describe_trial(100, edit model)
  var machine = Machine.new(model, 1000, seed, renewals: 3)
  machine.run()
  (merit, deviation) = worst_errors(machine, merits, 100, base: 0.462, deviation: 0.88)
  checks.near("the worst merit's error", merit, 0.0, 0.5)
  checks.near("the worst deviation's error", deviation, 0.0, 0.25)
}

// With no rounds of renewal, a trial gives these recorded digits.
fn unrenewed_trial(edit checks: Checks) {
  var model = Model.new()
  merits = describe_trial(30, edit model)
  var machine = Machine.new(model, 2000, seed: 1, renewals: 0)
  machine.run()
  checks.near("the first merit", machine.estimate(merits.at(0)).mean, 18.384416618945192, 0.0)
  checks.near("the log evidence", machine.log_evidence(), -705.6492448916542, 0.0)
  checks.that("nothing was tried or kept", machine.tried == 0 and machine.kept == 0)
}

fn stormy_trial(seed: Int, edit checks: Checks) {
  var model = Model.new()
  merits = describe_trial(30, edit model, is_stormy: true)
  var machine = Machine.new(model, 2000, seed, renewals: 3)
  machine.run()
  checks.that("there were {machine.observations} observations", machine.observations == 149)
  checks.near("the log evidence", machine.log_evidence(), -350.39, 2.0)
  checks.near("the first merit", machine.estimate(merits.at(0)).mean, 19.64, 0.4)
  checks.near("the second merit", machine.estimate(merits.at(1)).mean, 26.29, 0.4)
  unseen = machine.estimate(merits.at(29))
  checks.near("the merit with no harvests", unseen.mean, 24.0, 0.8)
  checks.near("its deviation", unseen.deviation, 4.0, 0.5)
}

// A try at the other plot changes which records are missing, and so how many observations the
// particle has made in the seasons so far.
fn own_losses(seed: Int, edit checks: Checks) {
  var model = Model.new()
  records = model.records([lost, 2.0, lost, 0.5, lost, 1.5])
  (plot, x) = (model.draw(Distribution.bernoulli(0.5)), model.draw(Distribution.normal(0, 1)))
  model.repeat(3, (edit season, i) => {
    harvest = season.variable(records.at(plot.times(3).plus(i)))
    season.observe(Distribution.normal(x, 0.5), harvest)
  })

  model.repeat(3, (edit season, _) => season.observe(Distribution.normal(x, 0.5), 1))
  machine = run_renewed(model, seed)
  checks.near("the second plot's chance", machine.estimate(plot).mean, 0.605, 0.015)
  checks.near("the trait", machine.estimate(x).mean, 1.041, 0.01)
  checks.near("the log evidence", machine.log_evidence(), -4.319, 0.06)
}

fn counts(seed: Int, edit checks: Checks) {
  var model = Model.new()
  (risk, rate) = (model.draw(Distribution.beta(2, 3)), model.draw(Distribution.gamma(2, 3)))
  model.repeat(20, (edit season, _) => {
    season.observe(Distribution.binomial(12, risk), 1)
    season.observe(Distribution.poisson(rate), 9)
  })

  var machine = machine_for(model, seed)
  for _ in 0..4 { _ = machine.step() }
  checks.near("the early risk", machine.estimate(risk).mean, 0.138, 0.005)
  machine.run()
  (risks, rates) = (machine.estimate(risk), machine.estimate(rate))
  checks.near("the risk", risks.mean, 0.0898, 0.002)
  checks.near("its deviation", risks.deviation, 0.0182, 0.05 * 0.0182)
  checks.near("the rate", rates.mean, 8.95, 0.05)
  checks.near("its deviation", rates.deviation, 0.664, 0.05 * 0.664)
  fewest = min(risks.effective_values, rates.effective_values)
  checks.that("each has at least {fewest} effective values", fewest > 5000.0)
}

fn insisting(seed: Int, edit checks: Checks) {
  var model = Model.new()
  parent = model.draw(Distribution.normal(20, 5))
  child = model.draw(Distribution.normal(parent, 2))
  model.insist(child.is_above(25))
  for bunch in [24.1, 26.8, 22.9, 25.5] { model.observe(Distribution.normal(child, 2), bunch) }
  is_small = child.is_at_most(25)
  var machine = machine_for(model, seed), chances = 0.0
  while machine.step() { chances += machine.estimate(is_small).mean }
  checks.near("the chance of a small child", chances + machine.estimate(is_small).mean, 0.0, 0.0)
  checks.near("the parent", machine.estimate(parent).mean, 24.89, 0.15)
  checks.near("the child", machine.estimate(child).mean, 25.67, 0.04)

  model.observe(Distribution.normal(child, 2), F64.nan())
  checks.that(
    "a lost record is passed over",
    run_renewed(model, seed).log_evidence() == machine.log_evidence(),
  )
  model.observe(Distribution.normal(child, 2), Formula.of(-1).ln())
  ending = "{run_renewed(model, seed).observations} observations" catch fault { "{fault}" }
  checks.that(ending, ending == "NaN was observed, which isn't a finite number")
}

fn branching(seed: Int, edit checks: Checks) {
  var model = Model.new()
  (has_gene, gain) = (model.draw(Distribution.bernoulli(0.3)), model.variable(0))
  model.when(has_gene, (edit carrier) => {
    carrier.set(gain, carrier.draw(Distribution.normal(3, 2)))
    carrier.observe(Distribution.bernoulli(0.8), 1)
  })

  for record in [1.5, 2.5, 0.5, 2.0] { model.observe(Distribution.normal(gain, 2), record) }
  machine = run_renewed(model, seed)
  checks.near("the gene's chance", machine.estimate(has_gene).mean, 0.322, 0.025)
  checks.near("the gain", machine.estimate(gain).mean, 0.612, 0.06)
  checks.near("the log evidence", machine.log_evidence(), -8.01, 0.1)
  stray = machine.estimate(Formula.of(1).minus(has_gene).times(gain))
  checks.that("there's no gain without the gene", stray.mean == 0.0 and stray.deviation == 0.0)
}

fn looping(seed: Int, edit checks: Checks) {
  var model = Model.new()
  (losses, total) = (model.array(100), model.variable(0))
  outbreak = model.function<0>((edit body, _) => body.draw(Distribution.normal(2, 0.5)))
  n = model.draw(Distribution.poisson(3))
  model.repeat(n, (edit body, pass) => {
    loss = body.call(outbreak, [])
    body.set(total, loss.plus(total))
    body.put(losses, pass, loss)
  })

  for record in [9, 11, 10] { model.observe(Distribution.normal(total, 2), record) }
  machine = run_renewed(model, seed)
  checks.near("the count", machine.estimate(n).mean, 4.71, 0.05)
  checks.near("the total", machine.estimate(total).mean, 9.64, 0.07)
  var rest = total.value()
  for i in 0..100 { rest = rest.minus(losses.at(i)) }
  checks.near(
    "the chance of another sum",
    machine.estimate(rest.abs().is_above(1e-9)).mean,
    0.0,
    0.0,
  )
}

fn small_noise(seed: Int, edit checks: Checks) {
  var model = Model.new()
  noise = model.draw(Distribution.normal(1, 0.18))
  model.repeat(30, (edit body, _) => body.observe(Distribution.normal(0, noise), 0.05))
  checks.near("the noise", run_renewed(model, seed).estimate(noise).mean, 0.0538, 0.005)
}

// The records are far sharper than the prior, and no first draw is near them.
fn far_out(seed: Int, edit checks: Checks) {
  for (from, record, noise) in [
    (Distribution.normal(0, 1), 30.0, 1e-5),
    (Distribution.log_normal(0, 0.1), 3.0, 1e-6),
    (Distribution.uniform(0, 1000), 999.0, 1e-5),
    (Distribution.gamma(2, 1), 60.0, 1e-5),
    (Distribution.beta(2, 30), 0.9, 1e-6),
    (Distribution.binomial(1e6, 0.1), 110_000.0, 0.01),
    (Distribution.poisson(3), 80.0, 0.01),
  ] {
    var model = Model.new()
    x = model.draw(from)
    model.repeat(16, (edit body, _) => body.observe(Distribution.normal(x, noise), record))
    var machine = Machine.new(model, 2000, seed, resample_below: 1.0, renewals: 3)
    machine.run()
    found = machine.estimate(x.minus(record).over(noise / 4.0))
    checks.near("the error about {record}, in deviations,", found.mean, 0.0, 0.15)
    checks.near("its deviation", found.deviation, if noise < 0.01 { 1.0 } else { 0.0 }, 0.1)
  }
}

type Case =
  | small_trial
  | large_trial
  | unrenewed_trial
  | stormy_trial
  | own_losses
  | counts
  | insisting
  | branching
  | looping
  | small_noise
  | far_out

fn main() -> u8 {
  seed = Env.args().first()?.to_int() else 1
  var checks = Checks.new()
  for case in Case.all {
    start = Clock.monotonic()
    match case {
      :small_trial => small_trial(seed, edit checks)
      :large_trial => large_trial(seed, edit checks)
      :unrenewed_trial => unrenewed_trial(edit checks)
      :stormy_trial => stormy_trial(seed, edit checks)
      :own_losses => own_losses(seed, edit checks)
      :counts => counts(seed, edit checks)
      :insisting => insisting(seed, edit checks)
      :branching => branching(seed, edit checks)
      :looping => looping(seed, edit checks)
      :small_noise => small_noise(seed, edit checks)
      :far_out => far_out(seed, edit checks)
    }

    Console.print("That was {case.name}, in {(Clock.monotonic() - start).ms()} ms.")
  }

  checks.exit_code()
}
