// A banana breeding team has grown three hybrids for eight seasons. The heaviest bunches don't
// always come from the best plant, since rain and soil change too. This estimates each hybrid's
// hidden traits from its harvest records, which are made up.

import particles { Distribution, Estimate, Formula, Machine, Model }

const plants_per_plot = 12
const lost = F64.nan()  // A storm took that harvest.

// How dry each season was, from 0 to 1.
const dryness: List<F64> = [0.1, 0.0, 0.7, 0.2, 0.9, 0.1, 0.5, 0.0]

// For each season, the average bunch in kilograms, and how many plants had black Sigatoka.
data Hybrid { name: Text, bunches: List<F64>, infected: List<F64> }

const hybrids: List<Hybrid> = [
  Hybrid {
    name: "Highland 7",
    bunches: [29.8, 32.5, 18.1, 27.0, 14.2, 30.9, 22.4, 31.1],
    infected: [5.0, 7.0, 4.0, 6.0, 3.0, 6.0, 5.0, 7.0],
  },
  Hybrid {
    name: "Lakeside 2",
    bunches: [23.9, 25.6, 22.0, lost, 21.7, 23.1, 23.8, 24.9],
    infected: [1.0, 0.0, 1.0, 2.0, 0.0, 1.0, 0.0, 2.0],
  },
  Hybrid {
    name: "Savanna 11",
    bunches: [19.2, 21.4, 16.3, 18.0, 15.9, lost, 16.8, 20.7],
    infected: [3.0, 2.0, 4.0, 2.0, 3.0, 5.0, 2.0, 3.0],
  },
]

data Traits { potential: Formula, drought_loss: Formula, disease_risk: Formula }

fn describe(hybrid: Hybrid, edit model: Model) -> Traits {
  potential = model.draw(Distribution.log_normal(24.0.ln(), 0.3))
  drought_loss = model.draw(Distribution.beta(2, 3))
  disease_risk = model.draw(Distribution.beta(1, 2))

  weather = model.records(dryness)
  bunches = model.records(hybrid.bunches)
  infected = model.records(hybrid.infected)
  soil = model.variable(0)
  model.repeat(dryness.size, (edit season, i) => {
    // The soil's condition is hidden too, and it carries over in part from the season before.
    new_soil = season.draw(Distribution.normal(soil.value().times(0.6), 0.04))
    season.set(soil, new_soil)

    season.observe(Distribution.binomial(plants_per_plot, disease_risk), infected.at(i))
    expected = potential.times(Formula.of(1).minus(drought_loss.times(weather.at(i))))
    season.observe(Distribution.log_normal(expected.ln().plus(soil), 0.05), bunches.at(i))
  })

  Traits { potential, drought_loss, disease_risk }
}

fn print_trait(label: Str, estimate: Estimate, unit: Str) {
  range = "{estimate.quantile(0.05).to_fixed(1)} to {estimate.quantile(0.95).to_fixed(1)}"
  mean = estimate.mean.to_fixed(1).pad_start(4)
  values = estimate.effective_values.to_fixed(0)
  Console.print("  {label.pad_end(24)}{mean} {unit}  (90%: {range}, worth {values} values)")
}

fn main() {
  for hybrid in hybrids {
    var model = Model.new()
    traits = describe(hybrid, edit model)
    var machine = Machine.new(model, particles: 50_000, seed: 2027)
    machine.run()

    Console.print(hybrid.name)
    print_trait("bunch in a wet season", machine.estimate(traits.potential), "kg")
    print_trait("loss in a full drought", machine.estimate(traits.drought_loss.times(100)), "% ")
    print_trait("plants with Sigatoka", machine.estimate(traits.disease_risk.times(100)), "% ")
    founders = machine.diversity().founders
    Console.print("  {founders} founders are left after {machine.resamplings} resamplings")
  }
}
