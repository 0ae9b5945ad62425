// Arithmetic on columns, which hold one number for each particle of a group.
//
// True is 1 and false is 0. A NaN is passed on even by a comparison, so that a mistake in a model
// ends as a fault and doesn't quietly choose a branch.

internal type Unary = negate | abs | floor | sqrt | exp | ln | logistic | is_finite

internal type Binary =
  | add
  | subtract
  | multiply
  | divide
  | pow
  | min
  | max
  | is_below
  | is_at_most
  | equals

internal simd fn Unary.apply(self, edit xs: [F64]) {
  match self {
    :negate => transform(edit xs, x => -x)
    :abs => transform(edit xs, x => x.abs())
    :floor => transform(edit xs, x => x.floor())
    :sqrt => transform(edit xs, x => x.sqrt())
    :exp => transform(edit xs, x => x.exp())
    :ln => transform(edit xs, x => x.ln())
    :logistic => transform(edit xs, x => 1.0 / (1.0 + (-x).exp()))
    :is_finite => transform(edit xs, x => truth(x.is_finite()))
  }
}

// Leaves the results in xs.
internal simd fn Binary.apply(self, edit xs: [F64], ys: [F64]) {
  require xs.size == ys.size

  match self {
    :add => combine(edit xs, ys, (x, y) => x + y)
    :subtract => combine(edit xs, ys, (x, y) => x - y)
    :multiply => combine(edit xs, ys, (x, y) => x * y)
    :divide => combine(edit xs, ys, (x, y) => x / y)
    :pow => combine(edit xs, ys, (x, y) => unless_nan(x, y, x.pow(y)))
    :min => combine(edit xs, ys, (x, y) => unless_nan(x, y, if x < y { x } else { y }))
    :max => combine(edit xs, ys, (x, y) => unless_nan(x, y, if x > y { x } else { y }))
    :is_below => combine(edit xs, ys, (x, y) => unless_nan(x, y, truth(x < y)))
    :is_at_most => combine(edit xs, ys, (x, y) => unless_nan(x, y, truth(x <= y)))
    :equals => combine(edit xs, ys, (x, y) => unless_nan(x, y, truth(x == y)))
  }
}

inline fn transform(edit xs: [F64], f: fn(F64) -> F64) {
  for i in 0..xs.size { xs[i] = f(xs[i]) }
}

inline fn combine(edit xs: [F64], ys: [F64], f: fn(F64, F64) -> F64) {
  require xs.size == ys.size

  for i in 0..xs.size { xs[i] = f(xs[i], ys[i]) }
}

inline fn truth(holds: Bool) -> F64 {
  if holds { 1.0 } else { 0.0 }
}

inline fn unless_nan(x: F64, y: F64, answer: F64) -> F64 {
  if x.is_nan() | y.is_nan() { F64.nan() } else { answer }
}
