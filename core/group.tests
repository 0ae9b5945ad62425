import ./arithmetic { Binary }
import ./formula { Formula }
import ./single { load, store }

fn group_of(particles: [u32]) -> Group {
  var group = Group.new()
  for particle in particles { group.add(particle) }
  group
}

fn Group.push_formula(edit self, formula: Formula, memory: Memory) {
  for operation in formula.operations { @compute(operation, memory, []) }
}

// Works a formula out for particles that have these numbers at address 0.
fn values_of(formula: Formula, xs: [F64]) -> List<F64> {
  var memory = Memory.new(xs.size, 1), group = group_of(List.filled_by(xs.size, i => u32(i)))
  for particle, x in xs { store(edit memory, u32(particle), 0, x) }
  group.push_formula(formula, memory)
  expect group.depth == 1
  group.column(0).list()
}

fn x() -> Formula { Formula.at_address(0) }

expect values_of(x().plus(1).times(x().minus(0.5)), [1.0, 4.0]) == [1.0, 17.5]
expect values_of(Formula.of(1).over(x()), [2.0, -4.0]) == [0.5, -0.25]
expect values_of(x().pow(3).negated(), [2.0]) == [-8.0]
expect values_of(x().min(2).max(1), [0.0, 1.5, 3.0]) == [1.0, 1.5, 2.0]
expect values_of(x().floor().abs().sqrt(), [-3.5, 9.5]) == [2.0, 3.0]
expect values_of(x().ln(), [1.0, 2.0]) == [0.0, 0.6931471805599453]
expect values_of(x().exp(), [0.0, -1e9]) == [1.0, 0.0]
expect values_of(x().logistic(), [-1e9, 0.0, 1e9]) == [0.0, 0.5, 1.0]
expect values_of(x().is_below(2), [1.0, 2.0, 3.0]) == [1.0, 0.0, 0.0]
expect values_of(x().is_at_most(2), [1.0, 2.0, 3.0]) == [1.0, 1.0, 0.0]
expect values_of(x().is_above(2), [1.0, 2.0, 3.0]) == [0.0, 0.0, 1.0]
expect values_of(x().is_at_least(2), [1.0, 2.0, 3.0]) == [0.0, 1.0, 1.0]
expect values_of(x().equals(2), [1.0, 2.0, 3.0]) == [0.0, 1.0, 0.0]
expect values_of(x().ln().is_finite(), [-1.0, 0.0, 1.0]) == [0.0, 0.0, 1.0]

test "no operation on two numbers hides a NaN" {
  (a, b) = each((F64.nan(), 0.0), (1.0, F64.nan()))
  formula = Formula { operations: [:number(a), :number(b), :binary(each(Binary.all))] }
  expect values_of(formula, [0.0])[0].is_nan()
}

test "a write after a read of a shared page reaches only the group's own particles" {
  var memory = Memory.new(3, 2), group = group_of([0, 2])
  store(edit memory, 0, 5, 10.0)
  memory.clone(0, 1)
  memory.clone(0, 2)
  for _ in 0..2 {
    group.push_formula(Formula.at_address(5).plus(1), memory)
    group.store(5, edit memory)
  }

  expect [load(memory, 0, 5), load(memory, 1, 5), load(memory, 2, 5)] == [12.0, 10.0, 12.0]
}
