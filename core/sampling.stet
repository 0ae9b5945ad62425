// Densities for a column of particles, each with its own parameters.
//
// Naming a family in a call folds it into that loop, which then has no `match` and can often use
// vectors. That's done for the families whose own work is small enough for it to matter.

import ./families { Family }
import ./fault { Fault }

// Sets `logs` to the log density of each value. None of them is NaN or positive infinity.
internal simd fn weigh(
  family: Family,
  firsts: [F64],
  seconds: [F64],
  values: [F64],
  edit logs: [F64],
) fails Fault {
  if first_lane(values.size, lane => not values[lane].is_finite()) is some(lane) {
    fail :bad_observation(values[lane])
  }

  match family {
    :normal => weigh_each(:normal, firsts, seconds, values, edit logs)
    :log_normal => weigh_each(:log_normal, firsts, seconds, values, edit logs)
    else => weigh_each(family, firsts, seconds, values, edit logs)
  }

  if first_lane(logs.size, lane => not logs[lane] < F64.infinity()) is some(lane) {
    fail :bad_parameters(family, firsts[lane], seconds[lane])
  }
}

inline fn weigh_each(
  family: Family,
  firsts: [F64],
  seconds: [F64],
  values: [F64],
  edit logs: [F64],
) {
  require firsts.size == logs.size, seconds.size == logs.size, values.size == logs.size

  check_parameters(family, firsts, seconds)
  for lane in 0..logs.size {
    logs[lane] = family.log_density(firsts[lane], seconds[lane], values[lane])
  }
}

internal inline fn check_parameters(family: Family, firsts: [F64], seconds: [F64]) {
  require firsts.size == seconds.size

  if first_lane(firsts.size, lane => not family.accepts(firsts[lane], seconds[lane]))
      is some(lane) {
    fail Fault.bad_parameters(family, firsts[lane], seconds[lane])
  }
}

inline fn first_lane(count: Size, is_bad: fn(Int) -> Bool) -> Int? {
  for lane in 0..count {
    if is_bad(lane) { return lane }
  }

  none
}
