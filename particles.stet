// A probabilistic machine. It runs thousands of copies of a model, called particles, pauses them at
// each observation, and replaces those that fit poorly with clones of those that fit well.

pub module

import ./core/formula
import ./core/memory
import ./core/resampling

pub type MemoryUse = memory.MemoryUse
pub type ParticleCount = resampling.ParticleCount
pub type Formula = formula.Formula
pub trait Operand = formula.Operand
