import sim

fn any_column(count: Int) -> List<F64> {
  choices: List<F64> = [0.0, 1.0, 0.25, 0.75, 3.0, 12.0, 4e15, -1.0, 1e308, F64.nan()]
  (usual, other) = (sim.one_of(choices[..7]), sim.one_of(choices))
  List.filled_by(count, _ => if Sim.below(8) == 7 { other } else { usual })
}

fn numbers_of(xs: [F64], are_alike: Bool) -> Numbers {
  if are_alike { :one(xs[0]) } else { :many(xs) }
}

fn plain_weigh(family: Family, first: Numbers, second: Numbers, values: Numbers, edit logs: [F64]) {
  for i in 0..logs.size {
    if not values.at(i).is_finite() { fail Fault.bad_observation(values.at(i)) }
  }

  for i in 0..logs.size {
    (a, b) = (first.at(i), second.at(i))
    if not family.accepts(a, b) { fail Fault.bad_parameters(family, a, b) }
    logs[i] = family.log_density(a, b, values.at(i))
  }

  for i, log in logs {
    if not log < F64.infinity() { fail Fault.bad_parameters(family, first.at(i), second.at(i)) }
  }
}

fn outcome(count: Int, f: fn(edit [F64]) fails Fault) -> Text {
  var logs = List.filled(count, 7.0)
  f(edit logs) catch fault { return "{fault}" }
  "{logs.map(log => log.bits())}"
}

test "a column has the densities, or the fault, that its lanes have one at a time" (size: u8) {
  count = 1 + Int(size) % 20
  (a, b, x) = (any_column(count), any_column(count), any_column(count))
  for family in Family.all {
    for mix in 0..8 {
      (first, second) = (numbers_of(a, mix % 2 == 0), numbers_of(b, mix % 4 < 2))
      values = numbers_of(x, mix < 4)
      expect outcome(count, (edit logs) => weigh(family, first, second, values, edit logs))
        == outcome(count, (edit logs) => plain_weigh(family, first, second, values, edit logs))
    }
  }
}
