// A probabilistic machine. It runs thousands of copies of a model, called particles, pauses them at
// each observation, and replaces those that fit poorly with clones of those that fit well.

pub module

import ./core/distribution
import ./core/estimate
import ./core/families
import ./core/fault
import ./core/formula
import ./core/machine
import ./core/memory
import ./core/model
import ./core/resampling
import ./core/weights

// Building a model
pub type Model = model.Model
pub type Variable = model.Variable
pub type Array = model.Array
pub type ArraySize = model.ArraySize
pub type Records = model.Records
pub type Function<n> = model.Function<n>
pub type Formula = formula.Formula
pub trait Operand = formula.Operand
pub type Distribution = distribution.Distribution

// Running it
pub type Machine = machine.Machine
pub type ParticleCount = resampling.ParticleCount
pub type Threshold = weights.Threshold
pub type Fault = fault.Fault
pub type Family = families.Family

// Reading the results
pub type Estimate = estimate.Estimate
pub type Diversity = estimate.Diversity
pub type MemoryUse = memory.MemoryUse
