# particles
This Stet package estimates hidden traits, such as a banana plant's true yield, from noisy harvest records. You describe how the records came about, as a model with random draws and observations. The package tells you what each trait probably is, and how sure you can be of that.

Its machine runs thousands of copies of your model, which are called particles. It weighs each particle by how well its draws fit your records. When the weights become too uneven it resamples, which means that it replaces poor particles with clones of good ones. A clone shares its parent's memory until it writes to it, so cloning is cheap.

## Estimating a trait from harvest records
Add the package to your program with `stet add PATH_TO_THIS_FOLDER lab/particles`. This program estimates a plant's potential from five seasons, one of whose harvests was lost.

```stet
import lab/particles { Distribution, Machine, Model }

fn main() {
  var model = Model.new()
  bunches = model.records([24.1, 26.8, F64.nan(), 22.9, 25.5])  // These are in kilograms.

  // Before any records, we expect about 20 kg, give or take 5.
  potential = model.draw(Distribution.normal(20, 5))

  // Each season's bunch weighs as much as the potential, give or take 2.
  model.repeat(5, (edit season, i) => {
    season.observe(Distribution.normal(potential, 2), bunches.at(i))
  })

  var machine = Machine.new(model, particles: 20_000, seed: 1)
  machine.run()
  estimate = machine.estimate(potential)
  Console.print("{estimate.mean.to_fixed(1)} kg, give or take {estimate.deviation.to_fixed(1)}")
  Console.print("{estimate.effective_values.to_fixed(0)} effective values")
  Console.print("{machine.diversity().founders} founders")
}
```

It prints:

```text
24.6 kg, give or take 1.0
3477 effective values
9129 founders
```

### Reading the result
- The `mean` is the estimate, and the `deviation` says how far from it the trait may well be. `quantile(0.05)` and `quantile(0.95)` give a range that has nine chances in ten of holding it.
- `effective_values` says how many evenly weighted values the estimate is worth. A trait that's drawn once loses values at each resampling, however even the weights look afterward.
- The `founders` are those of the first particles that still have descendants.

**Look at both counts before you trust an estimate.** If either is small, use [renewals](#renewing-the-draws) or more particles, or give independent plants a machine each. The same seed and records always give the same result, so try another seed to see how much of it is chance.

demo/main.stet compares three hybrids' yield, drought loss and disease risk. Run it with `stet build demo/main.stet -o tmp/demo && tmp/demo`.

## Building a model
| Call on a Model | What each particle does |
|-|-|
| `draw(distribution)` | It draws a number. The call returns a formula for that number. |
| `observe(distribution, value)` | It's weighed by how likely the value was, and pauses. |
| `insist(condition)` | It pauses, and is ruled out if the condition is 0. |
| `variable(initial)`, `set(variable, value)` | It keeps a number of its own, which `variable.value()` reads. |
| `array(size)`, `put(array, index, value)` | It keeps an array of its own, at first all zeros, which `array.at(index)` reads. |
| `records(values)` | It reads your data, by `records.at(index)`. |
| `when`, `when_else`, `repeat` | It branches or loops, by its own condition or count. |
| `function<n>(body)`, `call(function, arguments)` | It calls a function that has its own frame. There's no recursion. |

The distributions are `normal`, `log_normal`, `uniform`, `gamma`, `beta`, `bernoulli`, `binomial` and `poisson`.

Formulas are built with `plus`, `minus`, `times`, `over`, `pow`, `min`, `max`, `negated`, `abs`, `floor`, `sqrt`, `exp`, `ln` and `logistic`. The tests `is_below`, `is_at_most`, `is_above`, `is_at_least`, `equals` and `is_finite` give 1 or 0. An operand can be a formula, a variable or a plain number. A formula is worked out wherever it's used, from what the variables hold then. To keep its value, put it in a variable.

**Mark a lost harvest as `F64.nan()`, and observe it like any other.** Each particle passes over its own missing values, which add nothing to its weight, the evidence or `observations`. The distribution isn't even worked out, so its parameters may be lost too. Whatever is worked out from a lost record is also missing, even by way of variables, arrays and functions. Only `is_finite` makes a number from one.

## Running a model
| Call on a Machine | What it does |
|-|-|
| `new(model, particles, seed, resample_below = 0.5, renewals = 0)` | It makes a machine that resamples when the effective number of particles is below that share of their count, and then renews their draws for that many rounds. |
| `run()`, `step()` | It runs to the end, or takes each particle that needn't wait through its next observation. You can ask for results between steps. |
| `estimate(formula)` | It gives the weighted `mean`, `deviation` and `quantile(share)`, and `effective_values`. |
| `diversity()` | It gives `effective_particles`, `founders` and `effective_founders`. |
| `log_evidence()` | It says how likely the model made the records. Of two models, the one with more evidence fits better. |
| `tried`, `kept` | They say how many values the particles have tried in renewals, and how many they kept. |
| `memory_use()` | It says how many pages the particles would fill, counting shared ones once. |

A bad parameter, index, count or condition fails with a `Fault`, and so do records that rule out every particle. You get the fault `mixed_up` if you use a draw, variable, array, list of records or function from another model, or one that was added after the machine was made.

## Renewing the draws
The hybrids in a variety trial share each season's weather, so they need one machine, and resampling soon leaves each merit with a single value. `renewals` mends that. After each resampling come that many rounds, in which every particle tries another value for each of its draws, and keeps it or turns it down by chance. A try that would rule its particle out or cause a fault is turned down. This works on any model, with nothing to mark or tune.

```stet
import lab/particles { Distribution, Machine, Model }

fn main() {
  var model = Model.new()
  // Three hybrids' yields in the first season, then in the second, and so on.
  yields = model.records([15.0, 23.0, 18.0, 19.0, 28.0, 24.0, 18.0, 28.0, 18.0, 22.0, 26.0, 24.0])
  merits = model.array(3)
  model.repeat(3, (edit hybrid, i) => hybrid.put(merits, i, hybrid.draw(Distribution.normal(24, 4))))
  model.repeat(4, (edit season, j) => {
    weather = season.draw(Distribution.normal(0, 3))
    season.repeat(3, (edit plot, i) => {
      plot.observe(Distribution.normal(merits.at(i).plus(weather), 2), yields.at(j.times(3).plus(i)))
    })
  })

  var machine = Machine.new(model, particles: 2000, seed: 1, renewals: 3)
  machine.run()
  for i in 0..3 {
    merit = machine.estimate(merits.at(i))
    Console.print("Hybrid {i}: {merit.mean.to_fixed(1)} kg, give or take {merit.deviation.to_fixed(1)}")
  }

  Console.print("The particles kept {machine.kept} of the {machine.tried} values that they tried.")
}
```

**Start with three rounds.** Run again with a few other seeds, and then with twice the rounds. There were enough if the means agree to well within their deviations, the deviations don't grow, and the log evidence agrees to within about 1.

## Limits
### When a result can mislead you
- **A forecast's `effective_values` can be perfect while it's far out,** because every clone draws its own forecast, even if they all descend from a few particles that fit badly. So look at the founders too.
- **With renewals, `effective_values` can look healthy when the particles have barely moved.** Clones that differ in the tenth place count as different values. A high `kept` proves no more, since tiny moves are nearly always kept. If `kept` is only a few percent of `tried`, most draws are stuck, though a count or a gene that the records leave in no doubt rightly keeps none. In a trial it's nearly half.
- A trait that's far out in its prior takes several resamplings with renewals to reach, and `resample_below: 1.0` gives it the most. Estimates are off until then, and the log evidence stays too low afterward.
- Renewals change one draw at a time. So if the records fix the sum of two draws much more tightly than either one, they need many more rounds.
- How far a try moves is learned from the last 256 or so particles. Those may be relatives, which could bias the evidence in principle. In trials with 3 to 300 particles, its average was within 0.3% of the exact one, which was within their noise.
- A draw that's too near 0 or 1 for an F64 is moved just inside its range, so that a vague prior such as gamma(0.001, 1000) can be used. An estimate that depends on just how near such draws were is then wrong. Before any records, that prior's logarithm averages -505, and not -994.

### Lost records
- **One lost record in an average silences every observation that uses it.** If you observe each harvest less the average of them all, and one is lost, the machine makes no observation and gives you back the prior.
- **A NaN that your own code makes passes for a lost harvest.** If you take the logarithm of -1 before you give the list to `records`, it's passed over with no fault.
- A NaN that the model makes from numbers that are there is a fault. So is observing an infinity, or a value with an index outside its records.
- Only an observed value can be passed over. A lost record is a fault as an index, a count or a condition, or as a parameter of a draw or of a value that's there. Put those in a branch on `is_finite`.
- At the first missing value, the machine takes its steps so far again, once. So a run whose only lost record is its last takes two or three times as long.

### When draws decide the observations
Particles make different observations if a draw decides a branch or a loop's count around one, or which record is looked up where some are lost. **Particles that part at a branch or a loop wait for each other at its end,** and one that passes over a record waits for any that have it. So they all make a later observation in the same step, and its units favor none of them.

The two sides of a branch run together, with an observation each in every step, and the particles are resampled between those steps as usual. A result between steps weighs each particle on the observations that it has made so far. One that's waiting may have made fewer, and has run nothing after the branch or the loop.

**Waiting has a limit: an observation that only some particles make counts against them at once.** If the others will make their own later, a resampling can drop the first ones before then. The estimate can then be certain and wrong, with no fault. That takes densities far from 1, as yields in grams have, and it can happen in three ways:
- The two sides observe the same records in a different order, or one side has extra observations among them. A function that both sides call counts as part of each. Observe what they share after the branch, and have the branch only set its parameters.
- Particles look up different records, which are lost in different seasons. Use units in which the records' densities are near 1, as they often are in logarithms.
- Alternatives are written one after the other. Make them the sides of a `when_else`, or of one inside a loop.

This `when_else` finds the season in which a plant's yields, in grams, start to fall. It gives 5.9, which is right. With one `when` on `i.is_below(start)` and another on `i.is_at_least(start)`, ten seeds gave anything from 3.9 to 6.6.

```stet
yields = model.records([
  26_100.0, 25_200.0, 26_800.0, 24_900.0, 25_700.0, 23_600.0,
  24_100.0, 22_800.0, 21_900.0, 22_600.0, 21_400.0, 22_300.0,
])
start = model.draw(Distribution.uniform(0, 13)).floor()
model.repeat(12, (edit season, i) => season.when_else(
  i.is_below(start),
  (edit early) => early.observe(Distribution.normal(26_000, 2000), yields.at(i)),
  (edit late) => late.observe(Distribution.normal(22_000, 2000), yields.at(i)),
))
```

The machine only joins alternatives for you in plain cases, with nothing between them:
- One `when` is on `x`, and the other is on `x.equals(0)` or on 1 minus `x`.
- The `when`s compare `x` with plain numbers, and can't both hold.
- Two loops go over one list of records, their counts are `n` and a plain number minus `n`, and the second goes on from the first.

To check such a model, compare its answers on a few records with those from `resample_below: 0.0`, which has no such limit.

### Mix-ups between models
A formula or a distribution belongs to a model if all its parts do, and plain numbers belong everywhere. A call's answer, a parameter and a loop's pass belong to the model that made them. A copy of a model keeps what was made before the copy.

- If you estimate something that doesn't belong, the machine can still be run and asked for other estimates.
- If a statement uses something that doesn't belong, every step, run, estimate, diversity and evidence gives `mixed_up`, even if no particle would reach the statement. So they do if the model is still inside one of its own branches, loops or functions, as a copy that was taken there is.
- **Models that begin with the same calls, numbers and records can't be told apart in that beginning.** If each hybrid's model draws `potential` from the same prior before it adds its records, any of their machines takes any of those for its own. Add the records first to have that slip refused.
- Beginnings are compared by a 64-bit fingerprint, so two that differ pass for the same about once in 2^64. That guards against slips, and not against models that were crafted to match.

### Time and memory
**A formula that uses itself several times, such as a growth curve, can triple in cost with each week, and use up the memory as it's built.** That happens if your own loop builds each week's formula from the last. Keep it in a variable, like this:

```stet
rate = model.draw(Distribution.uniform(0.1, 0.4))
mass = model.variable(1)
model.repeat(20, (edit week, _) => {
  room = Formula.of(1).minus(mass.value().over(30))
  week.set(mass, mass.value().plus(rate.times(mass).times(room)))
})
model.observe(Distribution.normal(mass, 1), 24)
```

- Build a long sum as `total.plus(term)`. With 50,000 terms and 1,000 particles, that takes 0.02 s, where `term.plus(total)` takes 7 s and 422 MB.
- Each particle needs its own page tables for an array if particles may write to different elements, if only some may write to it, or if it holds numbers of their own that they may read at different indexes. It needs them for any array if there are fewer than 16 particles. Otherwise, a table is never copied if no draw decides what's written in it, where or whether. A model with page tables runs its steps on one core, and takes about 110 ns a particle and season, where another takes 5.
- A branch or a loop that can observe, and that a draw decides, costs about as much as a step each time, even if nobody observed.
- A long history takes more memory if there are fewer resamplings, since more families survive. The field in the table below peaks at 30 MB with 517 resamplings, and at 97 MB with 44.
- A model whose arrays and frames take more than 2^56 words in all may panic.

Renewals take time in line with the particles, the rounds, the resamplings and the cost of a round. A try costs as much as the records and formulas that depend on its draw. More records also bring more resamplings, so **a trial that's twice as large takes about four times as long.**
- **Put work that depends on no draw, such as a total of temperatures, before the model's first draw.** Each particle runs whatever comes after that draw for itself, at every renewal. With 50,000 particles and one round, a total of 87,600 records takes 0.1 s if it comes first, and over three minutes if the draw does.
- A try that changes a branch, an index or a loop's count runs its particle again from the first draw. If many draws do that, or if each feeds most of the records, twice the size takes about eight times as long.
- Each particle keeps all its draws, at 8 to 16 bytes each, and a second copy during a renewal. Renewed particles no longer share their variables and arrays.

These times are from four cores of a 2.7 GHz Xeon with AVX-512, where they vary by about a fifth. The first two are from bench/yearly/main.stet, and the trials have six seasons and three rounds of renewal.

| Model | Particles | Time |
|-|-|-|
| 40 hybrids, with a machine each | 50,000 each | 0.20 s |
| A field of 2,400 records | 20,000 | 0.43 s |
| A trial of 30 hybrids | 2,000 | 2.4 s |
| A trial of 100 hybrids | 1,000 | 10 s |
| A trial of 200 hybrids | 1,000 | 47 s |
| A trial of 30 hybrids, each with a branch on a gene of its own | 2,000 | 102 s |

## What's proved and what's only tested
The machine's bookkeeping is proved, for any number of particles. **That an estimate or the evidence is near the exact answer is only tested.** The proofs are about calls that return, and don't rule out a panic. The machine starts again from the seed at the first missing value, and to find a fault. The particles' count is proved to stay the same then, but that they get back to where they were is only tested.

Below, a *word* is one of a particle's variables or array elements. A *block* is up to 8,192 particles that run on one core, and a *group* is those of a block that run an instruction together.

**The count**
- *Proved:* There are exactly as many particles as you asked for, each with a weight, and no step changes that. Until there's a fault, each that isn't ruled out is paused at just one place between steps. A group fits in its block, and has no particle twice.
- *Only tested:* A particle goes on from its place. Particles wait for each other, so the units of an observation that they all make don't matter.

**When it resamples**
- *Proved:* A step only resamples if the up-to-date effective number of particles is below your threshold. It then does resample, unless a rough count, which is tried first for speed, is 1% over the threshold.
- *Only tested:* The formula for the number is right, and the rough count is within 0.1% of it.

**The parents**
- *Proved:* Every particle gets a parent, by up-to-date weights. No parent has a weight of zero, is ruled out, or is replaced itself. Each particle is the parent of its share, rounded up or down, once the weights are scaled up and rounded down to whole numbers. The parents are those that the plain resampler chooses from the machine's random stream.
- *Only tested:* A failed `insist` or an impossible record rules a particle out, and it then counts in no estimate. The stream moves on after each resampling.

**The clones**
- *Proved:* After a resampling, and before any renewal, each particle is at its parent's place and has all its parent's words. Freeing dead families changes none of them. While a group runs, no word of a paused or waiting particle changes, unless the step ends in a fault. One that was ruled out at an earlier step may have its words overwritten.
- *Only tested:* No memory leaks. Neither a fault nor a branch that observes copies a table that the particles fill alike.

**Running a group**
- *Proved:* A load gives each particle its own word, and a store gives each its own number and leaves its other words alone, for the particles and addresses that they're given. Vector arithmetic gives the same answers as working out one number at a time.
- *Only tested:* The interpreter passes the right particles, addresses and operands, and reads a common table at each particle's own index. Vector draws, densities and estimates have the same bits as plain ones.

**Random numbers**
- *Proved:* Each particle starts with its own numbered stream of the seed. A resampling copies no stream, and a group's draws leave those of paused and waiting particles alone.
- *Only tested:* A draw uses and advances its particle's stream, and nothing else changes one. Clones never repeat each other's numbers or tries, which relies on the `random` package. The same seed and records give the same result, whatever the number of cores or the size of a block.

**Renewals**
- *Proved:* A step that succeeds renews once if it resampled, before the particles go on, and otherwise not at all. Starting again makes as many renewals as resamplings. Renewing changes no weight, founder or evidence, and leaves every particle paused. With 0 rounds, it changes nothing and tries nothing. A try that's turned down leaves the particle's draws as they were.
- *Only tested:* All your rounds are run, and each tries every draw. A renewed particle's variables, arrays and place agree with its draws. Renewing doesn't change what a model implies.

**Missing values**
- *Proved:* The model is rewritten to pass over them at most once, and only after a fault or a try that may have met one. An operation on two numbers gives NaN if either is NaN.
- *Only tested:* Every missing value is passed over, and nothing else is. No digit depends on when the model is rewritten. An operation on one number keeps a NaN, apart from `is_finite`.

**Mix-ups**
- *Proved:* If a model has noticed a mix-up or an unfinished body, its machine gives that fault for every step, run, estimate, diversity and evidence. Any other machine starts with no fault. An estimate only succeeds if each thing that its formula lists has a fingerprint that the model had when the machine was made.
- *Only tested:* Formulas list all their parts, statements check all they use, unfinished bodies are noticed, and fingerprints tell different calls apart. No mix-up panics.

The compiler also checks that making, running and estimating from a machine use no clock, system randomness or other outside input. It checks that blocks on different cores can't write to each other's words, or to those that they inherited.

The tests compare the machine with a plain one that runs a particle at a time and copies everything. They do that on generated models with up to three blocks, some with lost harvests, and on one model with four full blocks. They also compare it with exact answers, such as a Kalman filter's and a variety trial's, and with 600 models' recorded digits and faults. They check that draws follow their densities and stay in range, that densities add up to 1 for counts and shapes of up to 8e15, and that a record which is wildly unlikely for every particle doesn't erase the others. test/costs.stet checks the time and memory of models with 87,600 records.

Some things are checked on every run. Those are indexes, parameters, counts and conditions, what a statement or an estimate uses, that the weights at a resampling are from 0 to 1, and that no renewed draw rules its particle out or causes a fault.

NOTES.md has the finer rules, and AGENTS.md says how the machine works.
