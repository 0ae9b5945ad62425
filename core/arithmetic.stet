// Arithmetic on columns, which hold one number for each particle of a group.
//
// True is 1 and false is 0. A NaN is passed on even by a comparison, so that a mistake in a model
// ends as a fault and doesn't quietly choose a branch.

import cpu/simd512
import ./columns { Numbers, combine, update }

internal type Unary = negate | abs | floor | sqrt | exp | ln | logistic | is_finite

internal type Binary =
  | add
  | subtract
  | multiply
  | divide
  | pow
  | min
  | max
  | is_below
  | is_at_most
  | equals

internal inline fn Unary.of(self, x: F64) -> F64 {
  match self {
    :negate => -x
    :abs => x.abs()
    :floor => x.floor()
    :sqrt => x.sqrt()
    :exp => x.exp()
    :ln => x.ln()
    :logistic => 1.0 / (1.0 + (-x).exp())
    :is_finite => truth(x.is_finite())
  }
}

internal inline fn Binary.of(self, x: F64, y: F64) -> F64 {
  match self {
    :add => x + y
    :subtract => x - y
    :multiply => x * y
    :divide => x / y
    :pow => unless_nan(x, y, x.pow(y))
    :min => unless_nan(x, y, if x < y { x } else { y })
    :max => unless_nan(x, y, if x > y { x } else { y })
    :is_below => unless_nan(x, y, truth(x < y))
    :is_at_most => unless_nan(x, y, truth(x <= y))
    :equals => unless_nan(x, y, truth(x == y))
  }
}

// statements.stet relies on this, to tell that a formula is missing from what it reads.
internal proof fn nan_is_passed_on(binary: Binary, x: F64, y: F64) {
  claim if x.is_nan() or y.is_nan() { binary.of(x, y).is_nan() }
}

expect Unary.all.filter(unary => not unary.of(F64.nan()).is_nan()) == [Unary.is_finite]

spec fn operand(numbers: Numbers, lane: Int) -> F64 {
  match numbers {
    :one(x) => x
    :many(xs) => xs.get(lane) else F64.nan()
  }
}

// Naming the operation in each arm folds it into that loop, which then has no `match`.
internal simd fn Unary.apply(self, xs: Numbers, edit out: [F64]) {
  claim every lane, answer in out { identical(answer, @of(operand(xs, lane))) }

  simd512.enable()
  match self {
    :negate => update(xs, edit out, (x, _) => Unary.negate.of(x))
    :abs => update(xs, edit out, (x, _) => Unary.abs.of(x))
    :floor => update(xs, edit out, (x, _) => Unary.floor.of(x))
    :sqrt => update(xs, edit out, (x, _) => Unary.sqrt.of(x))
    :exp => update(xs, edit out, (x, _) => Unary.exp.of(x))
    :ln => update(xs, edit out, (x, _) => Unary.ln.of(x))
    :logistic => update(xs, edit out, (x, _) => Unary.logistic.of(x))
    :is_finite => update(xs, edit out, (x, _) => Unary.is_finite.of(x))
  }
}

internal simd fn Binary.apply(self, xs: Numbers, ys: Numbers, edit out: [F64]) {
  claim every lane, answer in out { identical(answer, @of(operand(xs, lane), operand(ys, lane))) }

  simd512.enable()
  match self {
    :add => combine(xs, ys, edit out, (x, y, _) => Binary.add.of(x, y))
    :subtract => combine(xs, ys, edit out, (x, y, _) => Binary.subtract.of(x, y))
    :multiply => combine(xs, ys, edit out, (x, y, _) => Binary.multiply.of(x, y))
    :divide => combine(xs, ys, edit out, (x, y, _) => Binary.divide.of(x, y))
    :pow => raise(xs, ys, edit out)
    :min => combine(xs, ys, edit out, (x, y, _) => Binary.min.of(x, y))
    :max => combine(xs, ys, edit out, (x, y, _) => Binary.max.of(x, y))
    :is_below => combine(xs, ys, edit out, (x, y, _) => Binary.is_below.of(x, y))
    :is_at_most => combine(xs, ys, edit out, (x, y, _) => Binary.is_at_most.of(x, y))
    :equals => combine(xs, ys, edit out, (x, y, _) => Binary.equals.of(x, y))
  }
}

// This is apart from the rest, which would otherwise get no version for AVX-512.
simd fn raise(xs: Numbers, ys: Numbers, edit out: [F64]) {
  combine(xs, ys, edit out, (x, y, _) => Binary.pow.of(x, y))
}

inline fn truth(holds: Bool) -> F64 {
  if holds { 1.0 } else { 0.0 }
}

inline fn unless_nan(x: F64, y: F64, answer: F64) -> F64 {
  if x.is_nan() | y.is_nan() { F64.nan() } else { answer }
}
