# particles
A Stet package that estimates hidden numbers from noisy records. You build a model by calls, with random draws and observations. The machine runs thousands of copies of it, called particles, and pauses them at each observation to weigh how well they fit. When the weights become too uneven, it replaces poor particles with clones of good ones. A clone shares its parent's frames and arrays until it writes to them.

Add it to a program with `stet add PATH_TO_THIS_FOLDER lab/particles`.

```stet
import lab/particles { Distribution, Machine, Model }

fn main() {
  var model = Model.new()
  bunches = model.records([24.1, 26.8, 22.9, 25.5])  // Kilograms, in four seasons.
  potential = model.draw(Distribution.normal(20, 5))
  model.repeat(4, (edit season, i) => {
    weather = season.draw(Distribution.normal(0, 1.5))
    season.observe(Distribution.normal(potential.plus(weather), 1), bunches.at(i))
  })

  var machine = Machine.new(model, particles: 10_000, seed: 1)
  machine.run()
  estimate = machine.estimate(potential)
  Console.print("{estimate.mean.to_fixed(1)} kg, give or take {estimate.deviation.to_fixed(1)}")
  Console.print("That's worth {estimate.effective_values.to_fixed(0)} evenly weighted values.")
}
```

demo/main.stet compares three banana hybrids' yield, drought loss and disease risk, with a harvest missing. Build and run it with `stet build demo/main.stet -o tmp/demo && tmp/demo`.

## Building a model
| Call on a Model | What each particle does |
|-|-|
| `draw(distribution)` | Draws a number. The call returns a formula for it. |
| `observe(distribution, value)` | Is weighed by how likely the value was, and pauses. It passes over a missing value. |
| `insist(condition)` | Is ruled out if the condition is 0, and pauses. |
| `variable(initial)`, `set(variable, value)` | Keeps a number of its own. Read it by `variable.value()`. |
| `array(size)`, `put(array, index, value)` | Keeps an array of its own, at first all zeros. Read it by `array.at(index)`. |
| `records(values)` | Reads your data, by `records.at(index)`. |
| `when`, `when_else`, `repeat` | Branches or loops, by its own condition or count. |
| `function<n>(body)`, `call(function, arguments)` | Calls a function that has its own frame. There's no recursion. |

- **Distributions:** `normal`, `log_normal`, `uniform`, `gamma`, `beta`, `bernoulli`, `binomial` and `poisson`.
- **Formulas:** `plus`, `minus`, `times`, `over`, `pow`, `min`, `max`, `negated`, `abs`, `floor`, `sqrt`, `exp`, `ln` and `logistic`. `is_below`, `is_at_most`, `is_above`, `is_at_least`, `equals` and `is_finite` give 1 or 0. An operand can be a formula, a variable or a plain number.

A formula is worked out wherever it's used, from what the variables hold then. To keep its value, put it in a variable.

**Build a long sum as `total.plus(term)`.** With 50,000 terms and 1,000 particles, that takes 0.02 s. `term.plus(total)` copies the total for each term and holds all the terms at once, which takes 7 s and 422 MB.

**A draw that's too near 0 or 1 for an F64 is moved just inside its range,** so that a vague prior such as gamma(0.001, 1000) can be used. An estimate that depends on just how near such draws were, such as their logarithm, is then wrong. Before any records, that prior's logarithm averages -505, and not -994.

### Missing records
**Mark a lost harvest as `F64.nan()`, and observe it like any other,** as in `model.records([24.1, F64.nan(), 22.9])`. A particle passes over a missing value. It isn't weighed, and only pauses to wait for any particles that have the value. So that adds nothing to the evidence or to `observations`. The distribution isn't even worked out, so its parameters may be lost too. Particles that look up different records each pass over their own, with or without renewals.

- Whatever is worked out from a lost record is missing too, such as its logarithm or the sum of two cuts, even by way of variables, arrays and functions. Only `is_finite` makes a number from one.
- **A NaN that the model makes from numbers that are there is still a fault.** The logarithm of a harvest of -1 is a mistake, and not a lost harvest. So is observing an infinity, or a value with an index outside its records.
- Only an observed value can be passed over. A lost record is a fault as an index, a count or a condition, or as a parameter of a draw or of a value that's there. Put those in a branch on `is_finite`.

At the first missing value, the machine takes its steps so far again, once. So a run whose only lost record is its last takes two or three times as long.

### When draws decide the observations
Particles make different observations if a draw decides a branch or a loop's count around one, or which record is looked up where some are lost. There's one rule for that: **particles that part at a branch or a loop wait for each other at its end.** So they all make a later observation in the same step, and its units favor none of them, whatever they made or skipped before it.

A step takes each particle through its next observation, unless it has to wait for others that are still inside. The two sides of a branch run together, an observation each in every step, and the particles are resampled between those steps as usual. A result between steps weighs each particle on the observations that it has made so far, which may be fewer for one that's waiting. It has run nothing after the branch or the loop. Once they've all left, the result is that of all the records up to there.

**The rule's limit:** an observation that only some particles make counts against them at once. If the others will make their own later, a resampling can drop the first ones before then, and the estimate can be certain and wrong, with no fault. That takes densities far from 1, as yields in grams have. It can happen if:
- The two sides observe the same records in a different order, or one side has extra observations among them. A function that both sides call counts as part of each. Observe what they share after the branch, and have the branch only set its parameters.
- Alternatives are written one after the other. Make them the sides of a `when_else`, or of one inside a loop. The machine only does that for you in plain cases, with nothing between them: `when`s on `x` and on `x.equals(0)` or 1 minus `x`, `when`s that compare `x` with plain numbers and can't both hold, and two loops over one list of records, whose counts are `n` and a plain number minus `n`, if the second goes on from the first.
- Particles look up different records, which are lost in different seasons. Use units in which the records' densities are near 1, as they often are in logarithms.

To check such a model, compare its answers on a few records with those from `resample_below: 0.0`, which has no such limit.

### What belongs to a model
A variable, array, list of records or function belongs to the model that made it. So does the formula for a draw, a call's answer, a parameter or a loop's pass. A formula or distribution belongs if all its parts do, and plain numbers belong everywhere. A copy of a model keeps what was made before the copy, and a machine has its model as it stood when the machine was made.

- Estimating something that doesn't belong fails with the fault `mixed_up`. The machine can still be run and asked for other estimates.
- If a statement uses something that doesn't belong, the model's machine has that fault from the start, even if no particle would reach the statement. Every step, run, estimate, diversity and evidence gives it.
- So does the machine of a model that's still inside one of its own branches, loops or functions, such as a copy that was taken there.

**Models that begin with the same calls, numbers and records can't be told apart in that beginning,** so what they made there belongs to both. If each hybrid's model draws `potential` from the same prior before it adds its records, any of their machines takes any of those for its own. Add the records first to have that slip refused.

Beginnings are compared by a 64-bit fingerprint, so two that differ pass for the same about once in 2^64. That guards against slips, and not against models that were crafted to match.

## Running it
| Call on a Machine | What it does |
|-|-|
| `new(model, particles, seed, resample_below = 0.5, renewals = 0)` | Makes a machine that resamples when the effective number of particles is below that share of their count, and then renews their draws for that many rounds. |
| `run()`, `step()` | Runs to the end, or takes each particle that needn't wait through its next observation. You can ask for results between steps. |
| `estimate(formula)` | Gives the weighted `mean`, `deviation` and `quantile(share)`, and `effective_values`. |
| `diversity()` | Gives `effective_particles`, and the `founders` and `effective_founders` that still have descendants. |
| `log_evidence()` | Says how likely the model made the records, for comparing models. |
| `tried`, `kept` | Say how many values the particles have tried in renewals, and how many they kept. |
| `memory_use()` | Says how many pages the particles' words and links would fill, counting shared ones once. |

**Look at `effective_values` before you trust an estimate.** A trait that's drawn once loses values at each resampling, however even the weights look afterward. If few are left, use renewals or more particles, or give independent plants a machine each, as the demo does.

A bad parameter, index, count or condition fails with a `Fault`, as do records that rule out every particle, anything that doesn't belong to the model, and a model that isn't finished.

## Renewing the draws
The hybrids in a variety trial share each season's weather, so they need one machine, and resampling soon leaves each merit with a single value. `renewals` mends that. After each resampling come that many rounds, in which every particle tries another value for each of its draws, and keeps it or turns it down by chance. It works on any model, with nothing to mark or tune. A try that would rule its particle out or cause a fault is turned down.

```stet
import lab/particles { Distribution, Machine, Model }

fn main() {
  var model = Model.new()
  // Three hybrids' yields in the first season, then in the second, and so on.
  yields = model.records([15.0, 23.0, 18.0, 19.0, 28.0, 24.0, 18.0, 28.0, 18.0, 22.0, 26.0, 24.0])
  merits = model.array(3)
  model.repeat(3, (edit hybrid, i) => hybrid.put(merits, i, hybrid.draw(Distribution.normal(24, 4))))
  model.repeat(4, (edit season, j) => {
    weather = season.draw(Distribution.normal(0, 3))
    season.repeat(3, (edit plot, i) => {
      plot.observe(Distribution.normal(merits.at(i).plus(weather), 2), yields.at(j.times(3).plus(i)))
    })
  })

  var machine = Machine.new(model, particles: 2000, seed: 1, renewals: 3)
  machine.run()
  for i in 0..3 {
    merit = machine.estimate(merits.at(i))
    Console.print("Hybrid {i}: {merit.mean.to_fixed(1)} kg, give or take {merit.deviation.to_fixed(1)}")
  }

  Console.print("The particles kept {machine.kept} of the {machine.tried} values that they tried.")
}
```

### Were there enough rounds?
**With renewals, `effective_values` can look healthy when the particles have barely moved.** Clones that differ in the tenth place count as different values. A high `kept` proves no more, since tiny moves are nearly always kept.

- Start with three rounds. Run again with a few other seeds, and then with twice the rounds. There were enough if the means agree to well within their deviations, the deviations don't grow, and the log evidence agrees to within about 1.
- If `kept` is only a few percent of `tried`, most draws are stuck. In a trial it's nearly half. A count or a gene that the records leave in no doubt rightly keeps none.
- A trait that's far out in its prior takes several resamplings to reach, and `resample_below: 1.0` gives it the most. Estimates are off until then, and the log evidence stays too low afterward.
- Draws change one at a time. So if the records fix the sum of two much more tightly than either one, they need many more rounds.

### What it costs
The time goes with the particles, times the rounds, times the resamplings, times the cost of a round. More records also bring more resamplings, so **a trial that's twice as large takes about four times as long.**

- A try costs as much as the records and formulas that depend on its draw. In a trial each record depends on two draws, so a round's cost goes with the draws plus the records so far.
- **Put work that depends on no draw, such as a total of temperatures, before the model's first draw.** A renewal does that part once for all the particles. Whatever comes after the first draw, each particle runs for itself at every renewal, even if it depends on no draw. With 50,000 particles, a run with one round and a total of 87,600 records takes 0.1 s if the total comes first, and over three minutes if the draw does.
- A try that changes a branch, an index or a loop's count runs its particle again from the first draw. If many draws do that, or if each feeds most of the records, a round's cost goes with the draws times the records. Twice the size then takes about eight times as long.
- Each particle keeps all its draws, at 8 to 16 bytes each, and a second copy during a renewal. Renewed particles no longer share their variables and arrays.

| Six seasons and three rounds, on four cores | Particles | Time |
|-|-|-|
| 30 hybrids | 2,000 | 2.4 s |
| 100 hybrids | 1,000 | 10 s |
| 200 hybrids | 1,000 | 47 s |
| 30 hybrids, each with a branch on a gene of its own | 2,000 | 102 s |

## How it works
- **Blocks.** The particles run in blocks of up to 8,192, on all cores. Those of a block that are at the same instruction run it together, on vectors. They split at a branch and meet again after it. No answer depends on the number of cores or the width of the vectors.
- **Columns.** A variable or an element is a page with a number for each of a block's particles, or just one number if they all agree. Assigning it shares the page.
- **Ancestry.** A resampling hands the survivors' new words to a generation that nobody writes to. A clone is one link to its parent's row there, whatever the memory's size. A formula of inherited words is worked out for each ancestor, and not for each clone. Rows with no descendants are pruned from time to time.
- **Page tables.** An array goes in a copy-on-write tree for each particle instead, if particles may write to different elements, if only some may write to it, or if it holds numbers of their own that they may read at different indexes. Such a model runs its steps on one core. A table is never copied if no draw decides what's written in it, where or whether, unless there are fewer than 16 particles.
- **Meetings.** The machine follows the draws through the model, to find the branches and loops that can observe and that may differ between particles. A particle pauses at the end of one of those, and goes on once no other is inside it in the same call. Each meeting costs about as much as a step, even if nobody observed.
- **Missing values.** The model runs as you wrote it until a step faults, or a try observes a NaN or has a bad index. Then it's rewritten, with a flag beside each record, variable and array that can be missing, and a branch on those around each observation that reads one. The particles start again from the seed.
- **Renewals.** Each particle is traced by itself from the first draw, to find what depends on each draw, and its tries are judged by the rule of Metropolis and Hastings. The blocks then run again from the start with the draws that were kept. How far a try moves is learned from the tries that the last 256 or so particles kept. Those may be relatives, which could bias the evidence in principle. In trials with 3 to 300 particles, its average was within 0.3% of the exact one, which was within their noise.

bench/yearly/main.stet is a breeding team's yearly analysis. These times are from four cores of a 2.7 GHz Xeon with AVX-512, where they vary by about a fifth.

| | Before tuning | Now | Now, on one core |
|-|-|-|-|
| 40 hybrids, with 50,000 particles each | 8.6 s | 0.20 s | 0.45 s |
| A field of 2,400 records, with 20,000 particles and 517 resamplings | 14.4 s | 0.43 s | 1.0 s |
| Peak memory | 51 MB | 30 MB | 24 MB |

A long history takes more memory if there are fewer resamplings, since more families survive. With 44, the peak is 97 MB. bench/unusual/main.stet times tiny machines and models that miss the fast paths. One with page tables takes about 110 ns a particle and season, where one without takes 5.

## What's proved
These are proved of the code that runs, for any number of particles and blocks. They're about calls that return, and don't rule out a panic. Two things are only tested throughout:
- That an estimate or the evidence is near the exact answer.
- That the particles get back to where they were when the machine starts again, as it does at the first missing value. Their count is proved to stay the same, but not their weights, memory or random streams.

Below, a *word* is one variable or array element of a particle, and a *group* is the particles that run an instruction together.

**The particle count** (core/machine.stet, population.stet and group.stet)
- The blocks hold exactly as many particles as you asked for, each with a weight, and no step changes that.
- Until there's a fault, every particle that isn't ruled out is paused at just one place in the model between steps. That it goes on from that place is only tested.
- A group fits in its block and has no particle twice.

**When it resamples** (core/machine.stet and weights.stet)
- A step only resamples if the effective number of particles is below the threshold that you gave. That number is up to date when it's judged, and so are the weights when parents are chosen. The formula for the number is only tested.
- If the number is below the threshold, the step does resample, unless a rough count of it, which is tried first for speed, is 1% over the threshold. That the rough count is never so far out is only tested.

**The parents** (core/selection.stet and cloning.stet)
- Every particle gets a parent. No parent has a weight of zero, is ruled out, or is replaced itself. That a failed `insist` or an impossible record does rule a particle out is only tested.
- Each particle is the parent of its share of the new ones, rounded up or down. The shares go by the weights, once those are scaled up and rounded down to whole numbers.
- The parents are those that the plain resampler in core/resampling.stet chooses from the machine's own random stream. That the stream moves on after each resampling is only tested.

**The clones** (core/cloning.stet, interpreter.stet, words.stet, memory.stet and arithmetic.stet)
- After a resampling, and before any renewal, each particle is at its parent's place and has all of its parent's words, in columns and in page tables. Pruning changes none of them.
- While a group runs, no word of a paused or waiting particle changes, unless the step ends in a fault. A particle that was ruled out at an earlier step may have its words overwritten.
- Within a group, a load from a column gives each particle its own word, and a store gives each its own number and leaves its other words alone. The page tables do the same for the particles and addresses that they're given. Vector arithmetic gives the same answers as working out one number at a time. That the interpreter passes the right particles, addresses and operands is only tested, and so is a read of a common table at each particle's own index.
- Each particle starts with its own numbered stream of the seed. A resampling copies no stream, and a group's draws leave those of paused and waiting particles alone. That differently numbered streams differ is the `random` package's promise. That a draw uses and advances each particle's own stream, and that nothing else in a step changes one, is only tested.

**Renewals** (core/machine.stet, renewal.stet, replaying.stet and trying.stet)
- A step that succeeds renews once if it resampled, before the particles go on, and otherwise not at all. When the machine starts again, it also makes as many renewals as resamplings. That a renewal runs all your rounds, and that each tries every draw, is only tested.
- Renewing changes no weight, founder or evidence, and leaves every particle paused at a place in the model. That it's the right place is only tested.
- With 0 rounds, a renewal changes nothing in any particle, and nothing is tried or kept.
- A try that's turned down leaves the particle's list of draws as it was. That the particle is then rebuilt from just those draws is only tested.

**Missing values** (core/machine.stet and arithmetic.stet)
- The model is rewritten at most once, and only after a fault or a renewal that suspects a missing value. The rest is only tested: that every missing value is noticed and passed over, and that nothing else is passed over.
- An operation on two numbers, such as a sum, gives NaN if either is NaN. For those on one number, that's only tested.

**Mix-ups** (core/history.stet and machine.stet)
- If a model has noticed a mix-up, or has a block open, its machine gives that fault for every step, run, estimate, diversity and evidence. Any other model's machine starts with no fault.
- An estimate only succeeds if each thing that its formula lists has a fingerprint that the model had when the machine was made. That formulas list all their parts, that statements check all they use, that each block is noted as open, and that fingerprints tell different calls apart are only tested.

The compiler also checks that making, running and estimating from a machine use no clock, system randomness or other outside input, and that blocks on different cores can't write to each other's columns or to the ancestry.

## What's only tested
- The rough count is within 0.1% of the exact one, in blocks of up to 8,192 particles. A type keeps a block from being larger.
- On generated models, the machine agrees with a plain one that runs a particle at a time and copies everything. Those have up to three blocks. They also agree on a model in which whole blocks die out, and on that model with four full blocks of 8,192.
- A missing value tells the machine nothing. The plain machine agrees on generated models that lose harvests, and the 600 recorded models keep their answers and faults when lost harvests are added. No digit depends on when a model is rewritten, and a NaN from a mistake is still a fault.
- Clones never repeat each other's random numbers, and the same seed and records give the same result.
- On generated pairs of models, a thing is accepted just by those that begin with the calls that made it, in estimates and in every kind of statement. No mix-up panics, and nor does a copy that's taken or swapped in at any point of a nest of blocks.
- A particle that's ruled out doesn't count in an estimate.
- A record that's equally unlikely for every particle doesn't move an estimate, however unlikely it is. On generated models, that holds whatever they made or skipped before it, with and without renewals. That particles wait for each other is compared with the plain machine, and isn't proved.
- The ancestry and the page tables leak no memory. Neither a fault nor a branch that observes copies a table that the particles fill alike. test/costs.stet checks the time and the memory of such models, and the time of their renewals, with 87,600 records.
- The vector draws, densities and estimates have the same bits as plain ones. test/answers.stet checks 600 models' answers and faults against recorded ones, on several cores.
- Draws stay in their families' ranges, for parameters of any size. Densities add up to 1, to six places, for counts and shapes of up to 8e15.
- Draws follow their densities, and estimates match models with exact answers, such as a Kalman filter's.
- Renewing doesn't change what a model implies. test/renewals.stet compares variety trials, branches, loops and traits far out in their priors with exact answers, and generated models give the same estimates with renewals as without.
- A renewed particle's variables, arrays and place agree with its draws. Clones make separate tries, and the size of a block changes no answer or fault.

## What's checked as it runs
Indexes, parameters, counts and conditions are checked as the model runs. What a statement uses is checked as it's added, and what an estimate uses as it's asked for. Each resampling checks that the weights are from 0 to 1. After each renewal, the particles retake their steps, which checks that no new draw rules its particle out or causes a fault.
