# Notes

## Rules that must always hold
1. Resampling leaves me exactly as many particles as I asked for.
2. A particle that my records have ruled out is never cloned, and never counts in an estimate.
3. Particles are only resampled when their weights have become too uneven.
4. A clone never sees what another particle writes, though they share memory until then.
5. Clones draw separate random numbers.
6. The same seed and records always give me the same result.
7. My estimates and evidence are what my model and the records that I do have imply, apart from sampling noise. So renewing never changes them by more than that, and a missing harvest tells the machine nothing. If the model goes wrong, I get a fault that I can catch, and not a number, a panic or a run out of memory. That has two limits:
   - A formula that uses itself several times, such as a growth curve, can use up the memory as it's built.
   - A model whose arrays and frames take more than 2^56 words in all, which is eight of the largest arrays, may panic. An array that may hold a missing value counts twice.
8. If I use something that isn't part of a machine's model, I get a fault, and never a number or a panic. Nothing that is part of the model is ever refused as a mix-up.
9. A renewed particle is always one that my model could have produced: everything in it agrees with its draws, and no record so far rules it out.
10. An observation that all the particles make treats them alike, whatever they skipped before it and whatever units it's in. An observation is one statement, in one pass and one call. So a record that each side of a branch observes by its own statement, or by its own call of a function, is two observations.

## Other rules
- Resampling happens at the start of a step. So a result that's read after an observation has that observation's weights, and `run` may resample and renew once more after the last one.
- A particle that's waiting or has finished keeps its weight, and can still be cloned or replaced. One that's ruled out inside a branch or a loop keeps the others waiting until the end of that step. `observations` counts the steps in which any particle made one.
- A particle that's ruled out stops running, so it causes no later fault. A fault in any other particle stops the machine for good. A fault in an estimate doesn't.
- A machine that has stopped with a fault gives that fault for every estimate, even of something that doesn't belong.
- When models are compared for the same beginning, 5 and 5.0 are the same number and so are all NaNs, but 0 and -0 differ. A parameter or a loop's pass is made before its body, and a function after its body.
- It's a mix-up if the closure for the body of a branch, a loop or a function swaps the model for one that isn't directly inside that body.
- If several particles would fault, the same seed always reports the same one. It may be one that a waiting particle would meet on the way to its next observation. Finding it runs the model again up to that step, with its renewals, and then that step a few more times. That takes up to twice the memory of a sound run.
- `memory_use` counts 16 words as a page and 16 links as a table. It includes dead families that haven't been pruned yet and the draws that are kept for renewals, and leaves out weights, random streams and scratch space.
- There can be from 1 to 2^31 particles, and an array can have up to 2^53 elements.
- At a resampling, a weight below the best one times the particle count over 2^61 counts as zero.
- Every number is an F64. An index or a loop's count has to be whole, and isn't rounded.
- A variable that a particle hasn't reached is 0. One in a body that it skips keeps its last value. An array isn't cleared when a loop or a call passes its declaration again.
- A NaN that's given as a plain number is missing, as one in a list of records is. What's worked out from a missing value is missing whatever the formula's other operands are.
- Even a bad index in a missing value's distribution is no fault. One in the value itself is, even if another part of the value is missing. Estimating a missing value is a fault.
- Observing a value that a distribution can't give rules the particle out. That includes 0 for gamma, log-normal and beta, and 1 for beta.
- A gamma, log-normal or beta draw is at least 2.2e-308, and a beta draw is at most 1 - 1.1e-16. A draw that's too large for an F64 is infinite, which is a fault if it's then a parameter, observed or estimated.
- A particle's log weight is an F64, measured from the best one's. So one that falls 1e16 behind and later catches up has lost its earlier weight.
- Renewing counts as neither an observation nor a resampling. Later records play no part in it.
- A round tries a particle's draws in the order that they were made. That includes draws which a try earlier in the round has added.
- A try counts once in `tried`, even if it changes later draws too. One that comes up with the value that the particle already has counts as tried, and not as kept.
- A try that gives a particle more observations in a branch or a loop that the others have left is weighed on all of them. It's turned down if it then has over 1,000 more than four for each step so far.
- When a try changes a later draw's parameters, that draw usually keeps its value, and is sometimes drawn again. A draw that the particle hadn't made before is drawn afresh.
