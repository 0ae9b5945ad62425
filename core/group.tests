import ./formula { Formula }

// Works a formula out for particles that have these numbers at every address.
fn values_of(formula: Formula, xs: [F64]) -> List<F64> {
  var group = Group.new(0, xs.size)
  for operation in formula.operations {
    match operation {
      :number(value) => group.push(:same(value))
      :unary(unary) => group.apply_unary(unary)
      :binary(binary) => group.apply_binary(binary)
      else => {
        var list = group.blank()
        list[..xs.size].copy_from(xs)
        group.replace_top(0, :own, list)
      }
    }
  }

  expect group.depth() == 1 and group.pages.in_use() <= 1
  List.filled_by(xs.size, lane => group.numbers(0).at(lane))
}

fn x() -> Formula { Formula { operations: [:load(0)] } }

expect values_of(x().plus(1).times(x().minus(0.5)), [1.0, 4.0]) == [1.0, 17.5]
expect values_of(Formula.of(1).over(x()), [2.0, -4.0]) == [0.5, -0.25]
expect values_of(x().pow(3).negated(), [2.0]) == [-8.0]
expect values_of(x().min(2).max(1), [0.0, 1.5, 3.0]) == [1.0, 1.5, 2.0]
expect values_of(x().floor().abs().sqrt(), [-3.5, 9.5]) == [2.0, 3.0]
expect values_of(x().ln(), [1.0, 2.0]) == [0.0, 0.6931471805599453]
expect values_of(x().exp(), [0.0, -1e9]) == [1.0, 0.0]
expect values_of(x().logistic(), [-1e9, 0.0, 1e9]) == [0.0, 0.5, 1.0]
expect values_of(x().is_below(2), [1.0, 2.0, 3.0]) == [1.0, 0.0, 0.0]
expect values_of(x().is_at_most(2), [1.0, 2.0, 3.0]) == [1.0, 1.0, 0.0]
expect values_of(x().is_above(2), [1.0, 2.0, 3.0]) == [0.0, 0.0, 1.0]
expect values_of(x().is_at_least(2), [1.0, 2.0, 3.0]) == [0.0, 1.0, 1.0]
expect values_of(x().equals(2), [1.0, 2.0, 3.0]) == [0.0, 1.0, 0.0]
expect values_of(x().ln().is_finite(), [-1.0, 0.0, 1.0]) == [0.0, 0.0, 1.0]

test "no operation on two numbers hides a NaN" {
  (a, b) = each((F64.nan(), 0.0), (1.0, F64.nan()))
  formula = Formula { operations: [:number(a), :number(b), :binary(each(Binary.all))] }
  expect values_of(formula, [0.0])[0].is_nan()
}
