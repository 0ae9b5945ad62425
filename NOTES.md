# Notes

## Open questions
- Is a record "an observation that all the particles make" if each side of a branch observes it by its own statement, or by its own call of a function? Here it isn't: an observation is one statement, in one pass and one call. The sides just take one observation each in every step, so they can be unfair if one has more before that record. README.md gives that limit.

## Rules that must always hold
1. Resampling leaves me exactly as many particles as I asked for.
2. A particle that my records have ruled out is never cloned, and never counts in an estimate.
3. Particles are only resampled when their weights have become too uneven.
4. A clone never sees what another particle writes, though they share memory until then.
5. Clones draw separate random numbers.
6. The same seed and records always give me the same result.
7. An estimate is what my model and records imply, apart from sampling noise. If the model goes wrong, I get a failure and not a number.
8. If I use something that isn't part of a machine's model, I get a fault, and never a number or a panic.
9. Nothing that is part of the model is ever refused as a mix-up, and the same seed and records give me the result that they gave before.
10. Renewing never changes what my model and records imply. Estimates and evidence differ from the exact ones only by sampling noise.
11. A renewed particle is always one that my model could have produced: everything in it agrees with its draws, and no record so far rules it out.
12. Without renewals, I get the result that I got before.
13. A missing harvest tells the machine nothing: my estimates and evidence are those of the records that I do have.
14. A model that ran without a fault before missing values were passed over gives me the result that it gave then. The exception is a lost record that only a renewal's try reaches, which gives the right answer and not the old one.
15. An observation that all the particles make treats them alike, whatever they skipped before it and whatever units it's in.
16. A finished model in which no draw decides which observations are made keeps its digits, its faults and its speed. Rules 9, 12 and 14 only promise earlier results for such a model.
17. If my model goes wrong, I get a fault that I can catch, and not a panic or a run out of memory.

## Other rules
- Weights are too uneven when the effective number of particles is below half of their count, or below the caller's own share.
- The measures of remaining diversity are the effective particles, the founders that still have descendants, and the effective values behind each estimate.
- Resampling happens at the start of a step. So a result that's read after an observation has that observation's weights, and `run` may resample once more after the last one. Rounds of renewal follow each resampling, including that one, and happen at no other time.
- A particle that's waiting or has finished keeps its weight, and can still be cloned or replaced. One that's ruled out inside a branch or a loop keeps the others waiting until the end of that step. `observations` counts the steps in which any particle made one.
- A particle that's ruled out stops running, so it causes no later fault. A fault in any other particle stops the machine for good. A fault in an estimate doesn't, and nor does one in a renewal's try, which is turned down.
- A machine that has stopped with a fault gives that fault for every estimate, even of something that doesn't belong.
- When models are compared for the same beginning, 5 and 5.0 are the same number and so are all NaNs, but 0 and -0 differ. A parameter or a loop's pass is made before its body, and a function after its body.
- A block whose closure swaps the model for one that isn't directly inside that block is a mix-up too.
- If several particles would fault, the same seed always reports the same one. It may be one that a waiting particle would meet on the way to its next observation. Finding it runs the model again up to that step, with its renewals, and then that step a few more times. That takes up to twice the memory of a sound run.
- `memory_use` counts 16 words as a page and 16 links as a table. It includes dead families that haven't been pruned yet and the draws that are kept for renewals, and leaves out weights, random streams and scratch space.
- There can be from 1 to 2^31 particles, and an array can have up to 2^53 elements. A model whose arrays and frames take more than 2^56 words in all, which is eight such arrays, may panic. An array that may hold a missing value counts twice.
- At a resampling, a weight below the best one times the particle count over 2^61 counts as zero.
- Every number is an F64. An index or a loop's count has to be whole, and isn't rounded.
- A variable that a particle hasn't reached is 0. One in a block that it skips keeps its last value. An array isn't cleared when a loop or a call passes its declaration again.
- Only a NaN that's given to a model is missing, whether it's in a list of records or is a plain number. So is whatever a formula other than `is_finite` works out from it, even by way of variables, arrays and functions, and whatever the formula's other operands are.
- A particle passes over the observation of a missing value: it isn't weighed and counts no observation, but it waits for any particles that have the value. Observing any other NaN, or an infinity, is a fault.
- A missing value's distribution isn't worked out, so even a bad index there is no fault. A bad index in the value itself is one, even if another part of the value is missing.
- Anywhere else, a missing value is a fault as any NaN is: as an index, a count, a condition, an estimate, or a parameter of a draw or of a value that's there.
- Observing a value that a distribution can't give rules the particle out. That includes 0 for gamma, log-normal and beta, and 1 for beta.
- A draw that's too near 0 or 1 for an F64 is moved just inside its range, and isn't a fault. So a gamma, log-normal or beta draw is at least 2.2e-308, and a beta draw is at most 1 - 1.1e-16. A draw that's too large for an F64 is infinite, which is a fault if it's then a parameter, observed or estimated.
- A record that's wildly unlikely for every particle doesn't erase what the others said. But a particle's log weight is an F64, measured from the best one's. So one that falls 1e16 behind and later catches up has lost its earlier weight.
- Renewing changes no weight, founder or evidence, and counts as neither an observation nor a resampling. Later records play no part in it.
- A round gives each of a particle's draws one try, in the order that they were made. That includes draws which a try earlier in the round has added.
- A try counts once in `tried`, even if it changes later draws too. One that comes up with the value that the particle already has counts as tried, and not as kept.
- A try that gives a particle more observations in a branch or a loop that the others have left is weighed on all of them. It's turned down if it then has over 1,000 more than four for each step so far.
- When a try changes a later draw's parameters, that draw usually keeps its value, and is sometimes drawn again. A draw that the particle hadn't made before is drawn afresh.
