# Notes

## Open questions
- SPEC.md doesn't say when weights are "too uneven". Here it's when the effective number of particles falls below half of their count. A caller can choose another share.
- SPEC.md names no "measure of remaining diversity". Resampling makes the weights even again, so a measure of the weights alone would hide what was lost. The machine also reports how many of the first particles still have descendants, and how many different values stand behind each estimate.

## Rules that must always hold
1. Resampling leaves me exactly as many particles as I asked for.
2. A particle that my records have ruled out is never cloned, and never counts in an estimate.
3. Particles are only resampled when their weights have become too uneven.
4. A clone never sees what another particle writes, though they share memory until then.
5. Clones draw separate random numbers.
6. The same seed and records always give me the same result.
7. An estimate is what my model and records imply, apart from sampling noise. If the model goes wrong, I get a failure and not a number.
