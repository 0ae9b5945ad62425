// Times a breeding team's yearly analysis. The results go to standard output in full, so that two
// builds can be compared, and the times go to standard error.
//
// Usage: yearly [NOISE]. The less noise the field's model allows a yield, the more it resamples.

import particles { Diversity, Distribution, Formula, Machine, Model }
import random

const seasons = 12
const hybrids = 40
const plants_per_plot = 12
const plants = 200

// Makes up a hybrid's records, and returns its three traits.
fn describe_hybrid(number: Int, edit model: Model) -> List<Formula> {
  var rng = random.new(number)
  (size, loss, risk) = (18.0 + 14.0 * rng.float(), 0.1 + 0.5 * rng.float(), 0.5 * rng.float())
  dryness = List.filled_by(seasons, _ => rng.float())
  weather = model.records(dryness)
  bunches = model.records(dryness.map(dry => {
    if rng.chance(0.1) {
      F64.nan()
    } else {
      size * (1.0 - loss * dry) * (0.07 * rng.normal()).exp()
    }
  }))

  infected = model.records(List.filled_by(seasons, _ => {
    F64(List.filled_by(plants_per_plot, _ => Int(rng.chance(risk))).sum())
  }))

  potential = model.draw(Distribution.log_normal(24.0.ln(), 0.3))
  drought_loss = model.draw(Distribution.beta(2, 3))
  disease_risk = model.draw(Distribution.beta(1, 2))
  soil = model.array(seasons + 1)
  model.repeat(seasons, (edit season, i) => {
    new_soil = season.draw(Distribution.normal(soil.at(i).times(0.6), 0.04))
    season.put(soil, i.plus(1), new_soil)
    season.observe(Distribution.binomial(plants_per_plot, disease_risk), infected.at(i))
    season.when(bunches.at(i).is_finite(), (edit harvest) => {
      expected = potential.times(Formula.of(1).minus(drought_loss.times(weather.at(i))))
      log_mean = expected.ln().plus(soil.at(i.plus(1)))
      harvest.observe(Distribution.log_normal(log_mean, 0.05), bunches.at(i))
    })
  })

  [potential, drought_loss, disease_risk]
}

fn analyze_hybrids() {
  for number in 0..hybrids {
    var model = Model.new()
    traits = describe_hybrid(number, edit model)
    var machine = Machine.new(model, particles: 50_000, seed: 2027 + number)
    machine.run()
    for quantity in traits {
      estimate = machine.estimate(quantity)
      Console.print("{estimate.mean}, from {estimate.quantile(0.05)} to {estimate.quantile(0.95)}")
    }

    print_summary("hybrid {number}", machine)
  }
}

fn field_yields() -> List<F64> {
  var rng = random.new(99), vigor = List.filled(plants, 0.0)
  List.filled_by(seasons * plants, record => {
    plant = record % plants
    vigor[plant] = 0.9 * vigor[plant] + 0.5 * rng.normal()
    loss = if rng.chance(0.4) { 2.5 * rng.float() } else { 0.0 }
    20.0 + vigor[plant] - loss + 2.0 * rng.normal()
  })
}

fn analyze_field(noise: F64) {
  var model = Model.new()
  yields = model.records(field_yields())
  vigor = model.array(plants)
  history = model.array(seasons * plants)
  outbreak = model.function<0>((edit body, _) => body.draw(Distribution.gamma(2, 0.5)))
  model.repeat(seasons, (edit year, season) => {
    year.repeat(plants, (edit harvest, plant) => {
      record = season.times(plants).plus(plant)
      drifted = harvest.draw(Distribution.normal(vigor.at(plant).times(0.9), 0.5))
      harvest.put(vigor, plant, drifted)
      harvest.put(history, record, drifted)
      damage = harvest.variable(0)
      outbreaks = harvest.draw(Distribution.poisson(0.5))
      harvest.repeat(outbreaks, (edit attack, _) => {
        loss = attack.call(outbreak, [])
        attack.set(damage, loss.plus(damage))
      })

      harvest.observe(Distribution.normal(drifted.plus(20).minus(damage), noise), yields.at(record))
    })
  })

  var machine = Machine.new(model, particles: 20_000, seed: 2027)
  machine.run()
  for plant in 0..plants {
    estimate = machine.estimate(vigor.at(plant))
    Console.print("{estimate.mean} +- {estimate.deviation}, worth {estimate.effective_values}")
  }

  print_summary("field", machine)
}

fn print_summary(name: Str, machine: Machine) {
  Console.print(
    "{name}: {machine.diversity()}, {machine.resamplings} resamplings, "
      + "log evidence {machine.log_evidence()}"
  )
}

fn main() {
  noise = Env.args().first()?.to_float() else 2.0
  start = Clock.monotonic()
  analyze_hybrids()
  middle = Clock.monotonic()
  analyze_field(noise)
  Log.line("hybrids {(middle - start).ms()} ms, field {(Clock.monotonic() - middle).ms()} ms")
}
