// Densities for a column of particles, each with its own parameters.
//
// The terms that every lane has in common are worked out once. The rest are added in the order that
// families.stet adds them, so the answers have the same bits.

import cpu/simd512
import ./columns { Numbers, combine, update }
import ./families { Family, is_count, is_large, log_root_tau, log_ways, repeated }
import ./fault { Fault }

internal simd fn check_parameters(family: Family, first: Numbers, second: Numbers, count: Size)
    fails Fault {
  simd512.enable()
  are_accepted = match family {
    :normal | :log_normal => accepts_each(:normal, first, second)
    :gamma | :beta => accepts_each(:gamma, first, second)
    :bernoulli => accepts_each(:bernoulli, first, second)
    :binomial => accepts_each(:binomial, first, second)
    :poisson => accepts_each(:poisson, first, second)
    :uniform => first is :one(low) and second is :one(high) and family.accepts(low, high)
  }

  if are_accepted { return }
  for lane in 0..count {
    (x, y) = (first.at(lane), second.at(lane))
    if not family.accepts(x, y) { fail :bad_parameters(family, x, y) }
  }
}

// For a family whose parameters each have a range of their own, which includes 1.
inline fn accepts_each(family: Family, first: Numbers, second: Numbers) -> Bool {
  first.all(x => family.accepts(x, 1.0)) and second.all(y => family.accepts(1.0, y))
}

// Sets `logs` to the log density of each value. None of them is NaN or positive infinity.
internal simd fn weigh(
  family: Family,
  first: Numbers,
  second: Numbers,
  values: Numbers,
  edit logs: [F64],
) fails Fault {
  simd512.enable()
  if values.first_lane_without(x => x.is_finite()) is some(lane) {
    fail :bad_observation(values.at(lane))
  }

  check_parameters(family, first, second, logs.size)
  match values {
    :one(x) => weigh_record(family, first, second, x, edit logs)
    :many(xs) => {
      logs.copy_from(xs)
      weigh_own_values(family, first, second, edit logs)
    }
  }

  if Numbers.many(logs).first_lane_without(log => log < F64.infinity()) is some(lane) {
    fail :bad_parameters(family, first.at(lane), second.at(lane))
  }
}

// Every lane observes x.
simd fn weigh_record(family: Family, first: Numbers, second: Numbers, x: F64, edit logs: [F64]) {
  simd512.enable()
  match family {
    _ if first is :one(a) and second is :one(b) => logs.fill(family.log_density(a, b, x))
    :normal if second is :one(deviation) => weigh_normal(first, deviation, x, 0.0, edit logs)
    :log_normal if second is :one(deviation) and x > 0.0 => {
      weigh_normal(first, deviation, x.ln(), x.ln(), edit logs)
    }
    :bernoulli if x == 1.0 => update(first, edit logs, (chance, _) => chance.ln())
    :bernoulli if x == 0.0 => update(first, edit logs, (chance, _) => (-chance).log1p())
    :binomial if first is :one(trials) and is_count(x) and x <= trials and not is_large(trials) => {
      ways = log_ways(trials, x)
      update(second, edit logs, (chance, _) => ways + repeated(x, chance.ln()))
      update(second, edit logs, (chance, log) => log + repeated(trials - x, (-chance).log1p()))
    }
    :poisson if is_count(x) and not is_large(x) => {
      orders = (x + 1.0).ln_gamma()
      update(first, edit logs, (mean, _) => repeated(x, mean.ln()) - mean - orders)
    }
    else => {
      logs.fill(x)
      weigh_own_values(family, first, second, edit logs)
    }
  }
}

inline fn weigh_normal(means: Numbers, deviation: F64, x: F64, log_stretch: F64, edit logs: [F64]) {
  log_deviation = deviation.ln()
  update(means, edit logs, (mean, _) => {
    distance = (x - mean) / deviation
    -0.5 * distance * distance - log_deviation - log_root_tau - log_stretch
  })
}

// Replaces each value with its log density.
simd fn weigh_own_values(family: Family, first: Numbers, second: Numbers, edit values: [F64]) {
  simd512.enable()
  match family {
    :normal => combine(first, second, edit values, (a, b, x) => Family.normal.log_density(a, b, x))
    :log_normal => {
      combine(first, second, edit values, (a, b, x) => Family.log_normal.log_density(a, b, x))
    }
    else => weigh_singly(family, first, second, edit values)
  }
}

fn weigh_singly(family: Family, first: Numbers, second: Numbers, edit values: [F64]) {
  for lane, edit value in values {
    value = family.log_density(first.at(lane), second.at(lane), value)
  }
}
