// What a model draws from, or observes a value from. Each particle has its own parameters.

import ./families { Family }
import ./formula { Formula, Operand }

// A family with one parameter ignores `second`.
pub type Distribution { internal family: Family, internal first: Formula, internal second: Formula }

fn Distribution.new(family: Family, first: any Operand, second: any Operand) -> Distribution {
  Distribution { family, first: first.formula(), second: second.formula() }
}

// The standard deviation has to be above 0.
pub fn Distribution.normal(mean: any Operand, deviation: any Operand) -> Distribution {
  Distribution(:normal, mean, deviation)
}

// A number above 0, whose logarithm has this mean and standard deviation.
pub fn Distribution.log_normal(mean: any Operand, deviation: any Operand) -> Distribution {
  Distribution(:log_normal, mean, deviation)
}

// `low` has to be less than `high`.
pub fn Distribution.uniform(low: any Operand, high: any Operand) -> Distribution {
  Distribution(:uniform, low, high)
}

// A number above 0, whose mean is `shape` times `scale`. Both have to be above 0.
pub fn Distribution.gamma(shape: any Operand, scale: any Operand) -> Distribution {
  Distribution(:gamma, shape, scale)
}

// A number between 0 and 1, whose mean is a / (a + b). Both have to be above 0.
pub fn Distribution.beta(a: any Operand, b: any Operand) -> Distribution {
  Distribution(:beta, a, b)
}

// 1 with this probability, and otherwise 0.
pub fn Distribution.bernoulli(probability: any Operand) -> Distribution {
  Distribution(:bernoulli, probability, 0)
}

// The number of successes in a whole number of trials.
pub fn Distribution.binomial(trials: any Operand, probability: any Operand) -> Distribution {
  Distribution(:binomial, trials, probability)
}

// A count of independent events. The mean can't be negative.
pub fn Distribution.poisson(mean: any Operand) -> Distribution { Distribution(:poisson, mean, 0) }
