# Reviews

## 2027-01-08, at 6dfc9a7

### Bug: particles that pass over different records can end up certain of the wrong answer
A plant is one of two, and most of the first one's disease records are lost. Its yields, in grams, say nothing about which it is.

```stet
lost = F64.nan()
var model = Model.new()
sick = model.records([1.0, lost, lost, lost, 1.0, 0.0, 1.0, 0.0])
yields = model.records([24100.0, 26800.0, 22900.0, 25500.0])
which = model.draw(Distribution.bernoulli(0.3))
potential = model.draw(Distribution.normal(20000, 5000))
model.repeat(4, (edit s, i) => s.observe(Distribution.bernoulli(0.5), sick.at(which.times(4).plus(i))))
model.repeat(4, (edit s, i) => s.observe(Distribution.normal(potential, 2000), yields.at(i)))
var machine = Machine.new(model, particles: 20_000, seed: 1)
machine.run()
```

**The right answer:** `which` is (0.3/16) / (0.3/16 + 0.7/2) = 0.051, and the log evidence is -38.23. Rules 7 and 13 in NOTES.md call for that, and the ticket lets particles look up different records.

**What it did:** `which` is 1 with a deviation of 0, and the log evidence is -41.23. There's no fault, and `diversity` looks healthy, with 11,174 effective particles and 3,217 founders. `effective_values` is 1, as it would be if the records had settled the matter.

- Seeds 1 to 100 all give 1, with no renewals and with three rounds. So do seeds 1 to 20 with a million particles. Trying other seeds, as README.md advises, only confirms it.
- With the yields in kilograms, it gives 0.050. With no yields it gives 0.051, and with `resample_below: 0.0` it gives 0.048. With no lost records it gives 0.29, for an exact 0.3.
- Testing for the lost records by hand gives the same wrong digits, so a cure will meet rule 14.

**A smaller case:** take the ticket's case 6 (records lost and 1, `which` from bernoulli(0.5), and record `which` observed from normal(0, 1)), and then observe 7 from normal(0, 1). That's equally unlikely for every particle, so `which` is still 0.195, and the log evidence is -25.90. With 20,000 particles, seed 1 gives 1 with a deviation of 0, and -27.53. Of seeds 1 to 100, 48 give that certainty, and the rest are right.

### Gaps for the owner to decide on
The first two follow from the rules for missing values, and the others are already admitted in README.md, NOTES.md or a closing note. None gives a fault.
1. One lost record can silence all the others. A model that observes each of 24.1, lost, 22.9 and 25.5 less their average makes no observation, and returns its prior.
2. A mistake in the caller's own code passes for a lost harvest. If the logarithm of -1 is taken before the list goes to `records`, it's passed over.
3. A model that tests by hand doesn't always keep its speed, as the ticket asks. A trial of 30 hybrids, whose tries sometimes index outside a table, kept its digits but went from 1.9 s to 2.3 s.
4. Where only a try reaches a lost record, the result changed from 4.94 to 7.97, for an exact 8. That's NOTES.md's second open question.
5. If two hybrids' models begin with the same draw, one's machine answers for the other's `potential` with its own: 26.9, where the other's is 15.7.
6. Three rounds of renewal with 2,000 particles can be far out. With a prior of normal(20, 2) and a record of 45, give or take 0.5, the mean is 32.7 for an exact 43.5, and the log evidence is -706 for -75. With two normal(0, 5) draws whose sum is 10, give or take 0.001, one is 0.6 ± 0.002 for an exact 5 ± 3.5. Both do show a single founder.
7. The logarithm of a gamma(0.001, 1000) draw averages -504, and not -994.
8. A particle that falls 5e17 behind in log weight and catches up loses its earlier weight: 0.50 for an exact 0.62.

### Also tried, with no bug found
- Generated models with lost records in formulas, variables, arrays and functions, against the same models with a test by hand: 5,000 without renewals, and 400 with. Every digit and fault agreed, and none panicked. The slowest took three minutes for 17 particles, with branches, 336 resamplings and 1.9 million tries, which is the cost that README.md warns of.
- A million records, nearly all lost, took 0.4 s. With 4,000 observations whose records are each chosen by a draw, losing a seventh took the time from 0.3 s to 1.4 s, and it grows about in line with the size.
- Random walks of up to 100 seasons with losses agree with and without renewals. One core gives the same digits as four.
- Running a copy of a model that was taken inside one of its unfinished blocks still panics, with a message that says so.

## 2027-01-08, at a8ff826
The review above looked mostly at missing values. This one looks at faults, costs, large inputs and exact answers.

### Bug: reporting a fault can take gigabytes, in a model that otherwise takes 55 MB
The model adds up ten years of hourly temperatures in a table, and then observes a count of sick plants. That plot's count of plants is lost, as at the end of the ticket's case 5.

```stet
hours = 87_600  // Try 8_760 first, which takes 3.7 GB.
plants = F64.nan()
var model = Model.new()
warmth = model.records(List.filled_by(hours, h => F64(20 + h % 9)))
heat = model.array(hours + 1)
model.repeat(hours, (edit s, h) => s.put(heat, h.plus(1), heat.at(h).plus(warmth.at(h))))
slope = model.draw(Distribution.normal(0, 0.1))
model.observe(Distribution.binomial(plants, slope.times(heat.at(hours)).over(hours).logistic()), 2)
var machine = Machine.new(model, particles: 50_000, seed: 1)
machine.run()
```

**The right answer:** the fault for the binomial's parameter, at about the cost of two runs. Rule 7 in NOTES.md promises a failure, and the only cost that it gives for finding one is to run the model again up to that step. With `plants = 12.0`, the whole run takes 0.1 s and 55 MB.

**What it did:** it had taken 12 GB after 3 s, with no fault yet, and I stopped it. Smaller tables do give the fault, and by those this one needs about 37 GB. So on an ordinary computer, a slip in the records uses up the memory, and the caller gets no fault to catch or read.

| `hours` | Peak memory |
|-|-|
| 3,650 | 1.6 GB |
| 8,760 | 3.7 GB |
| 26,280 | 11.1 GB |

- It needs no lost record. A normal with a deviation of 0 does the same.
- With `model.insist(1)` after the loop, the full table gives the fault in 0.1 s and 53 MB.
- The time can jump too. With a running total in place of the table and 200,000 particles, a run takes 0.14 s, but a seed with a rare bad draw takes 4.4 s to report it.

### Gaps for the owner to decide on
README.md gives the rule behind each, but a reader wouldn't expect these results from it.
1. **A forecast can be far out while its `effective_values` is perfect, with no renewals.** Draw `potential` from normal(20, 2), observe 32 four times from normal(`potential`, 0.5), and draw next season's yield from that normal too. With 10,000 particles and seed 1, it's 28.0 ± 0.5 for an exact 31.8 ± 0.6. Its `effective_values`, which README.md says to look at, is 10,000, and so is `effective_particles`. The trouble shows only in the founders, or in an estimate of `potential` itself.
2. **A growth curve that's built as one formula triples in cost with each week.** Repeat `mass = mass.plus(rate.times(mass).times(Formula.of(1).minus(mass.over(30))))` in the caller's own loop, and observe it with 1,000 particles. Fifteen weeks take 9 s and 3.3 GB, and I stopped 20 at 12 GB. With a variable for each week, 20 take 0.01 s.
3. **A branch that observes once on each side gives every particle its own copy of a table that's the same for all.** With the table above at 8,760 hours and 50,000 particles, letting a drawn gene choose between two observations by `when_else` takes a run from 0.02 s and 15 MB to 16 s and 3.8 GB. README.md says that page tables are slower, but not that they can take so much more memory.
4. **Renewals pay for work that depends on no draw.** A model that totals 87,600 temperatures, and then makes one draw and one observation, takes 0.03 s with 50,000 particles. With one round of renewal, at its only resampling, it takes 122 s. README.md says that a try costs as much as what depends on its draw.

### Also tried, with no bug found
- 1,046 generated models with whole-number draws, against exact answers from listing every outcome, and about 200 with all eight families, against a separate sampler. They had functions of two arguments, functions and variables declared inside blocks, counters as indexes, empty blocks and tiny arrays. Each ran on 24 seeds, some negative, with and without renewals, and with several machines at once.
  - None panicked, all 33 with a reachable bad index gave its fault, and a machine that was copied after a step ended with its original's evidence.
  - Three were flagged as off. One was noise. One has draws that decide its observations, like the first review's bug, and is right with 20,000 particles. One seems to turn on a path too rare for my sampler, and the machine gives it one answer with renewals or with a million particles. Eleven others lost every particle on some seed, but only with resampling turned off.
- Histories of up to 32,000 seasons that resample at each one and read far back, in columns and in page tables. The time grows in line with the seasons, and the memory stays under 20 MB.
- 50 million particles (10 s and 6.9 GB), one and two particles, and 100,000 observations of one draw with renewals.
- README.md's two programs, in a new project that took the package by `stet add`. They print the same with `--dev` as without.
