# Notes

## Open questions
- SPEC.md doesn't say when weights are "too uneven". Here it's when the effective number of particles falls below half of their count. A caller can choose another share.
- SPEC.md names no "measure of remaining diversity". Resampling makes the weights even again, so a measure of the weights alone would hide what was lost. The machine also reports how many of the first particles still have descendants, and how many different values stand behind each estimate.
- SPEC.md doesn't say what becomes of a draw that's too near 0 or 1 for an F64. Here it's moved just inside its range, so that a vague prior such as gamma(0.001, 1000) can be used. But an estimate that depends on just how near such draws were is then wrong: before any records, that prior's logarithm averages -505, and not -994. The alternative is a fault, which refuses those priors even when the records make such draws irrelevant.
- Should a variable, array, record or function from another model always be refused? Now it may silently read whatever this model has in the same position, or panic. The same goes for one that was added after the machine was made. Telling models apart would need `Model.new` to take a name, or to use system randomness.

## Rules that must always hold
1. Resampling leaves me exactly as many particles as I asked for.
2. A particle that my records have ruled out is never cloned, and never counts in an estimate.
3. Particles are only resampled when their weights have become too uneven.
4. A clone never sees what another particle writes, though they share memory until then.
5. Clones draw separate random numbers.
6. The same seed and records always give me the same result.
7. An estimate is what my model and records imply, apart from sampling noise. If the model goes wrong, I get a failure and not a number.

## Other rules
- Resampling happens at the start of a step. So a result that's read after an observation has that observation's weights, and `run` may resample once more after the last one.
- A step takes each particle through its own next observation, which needn't be the same statement for all. One that has finished keeps its weight, and can still be cloned or replaced.
- A particle that's ruled out stops running, so it causes no later fault. A fault in any other particle stops the machine for good. A fault in an estimate doesn't.
- If several particles would fault, the same seed always reports the same one. Finding it runs the model again up to that step.
- `memory_use` counts 16 words as a page and 16 links as a table. It includes dead families that haven't been pruned yet, and leaves out weights, random streams and scratch space.
- There can be from 1 to 2^31 particles, and an array can have up to 2^53 elements. A model whose arrays and frames take more than 2^56 words in all, which is eight such arrays, may panic.
- At a resampling, a weight below the best one times the particle count over 2^61 counts as zero.
- Every number is an F64. An index or a loop's count has to be whole, and isn't rounded.
- A variable that a particle hasn't reached is 0. One in a block that it skips keeps its last value. An array isn't cleared when a loop or a call passes its declaration again.
- A record may be NaN, to mark it as missing, but observing a NaN or an infinity is a fault.
- Observing a value that a distribution can't give rules the particle out. That includes 0 for gamma, log-normal and beta, and 1 for beta.
- A gamma, log-normal or beta draw is at least 2.2e-308, and a beta draw is at most 1 - 1.1e-16. A draw that's too large for an F64 is infinite, which is a fault if it's then a parameter, observed or estimated.
- A record that's wildly unlikely for every particle doesn't erase what the others said. But a particle's log weight is an F64, measured from the best one's. So one that falls 1e16 behind and later catches up has lost its earlier weight.
