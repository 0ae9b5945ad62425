const count = 8000

// Half of the vague ones' draws are moved inside their ranges, and the narrow ones' are rounded.
fn each_law() -> Law {
  (family, first, second) = each(
    (Family.normal, 3.0, 2.0),
    (Family.normal, 5.0, 3e-16),
    (Family.log_normal, 1.0, 0.7),
    (Family.log_normal, 0.0, 1000.0),
    (Family.uniform, -1.0, 2.0),
    (Family.gamma, 2.0, 3.0),
    (Family.gamma, 0.001, 1000.0),
    (Family.beta, 2.0, 5.0),
    (Family.beta, 0.001, 0.01),
    (Family.bernoulli, 0.3, 0.0),
    (Family.binomial, 9.0, 0.2),
    (Family.poisson, 1.5, 0.0),
  )

  Law(family, first, second)
}

// A law that's near enough to share many of this one's values.
fn Law.neighbor(self) -> Law {
  if @family is :gamma | :bernoulli | :poisson {
    Law(@family, @first * 2.0, @second)
  } else {
    Law(@family, @first, @second * 2.0)
  }
}

// The two samples have about as many values up to each of the first one's deciles.
fn expect_alike(xs: [F64], ys: [F64]) {
  sorted = xs.sorted_by(x => x)
  for tenth in 1..10 {
    cut = sorted[xs.size * tenth / 10]
    share = F64(xs.count(x => x <= cut)) / F64(xs.size)
    expect (F64(ys.count(y => y <= cut)) / F64(ys.size) - share).abs() < 0.035
  }
}

test "shifts that are kept by their gains leave a law's draws as they were" {
  from = each_law()
  var rng = random.new(1)
  drawn = List.filled_by(count, _ => from.draw(edit rng))
  var shifted = copy drawn
  for edit value in shifted {
    for _ in 0..5 {
      offer = Drawn { law: from, value }.shift(from.spread() * rng.normal()) catch _ { continue }
      if rng.float() < offer.gain.exp() { value = offer.value }
    }
  }

  // A law that's only a few F64s wide is never shifted.
  expect (shifted == drawn) == (from.spread() < 1e-15)
  expect_alike(drawn, shifted)
}

test "a draw that follows a choice of two laws favors neither, and stays true to each" {
  first = each_law()
  laws = [first, first.neighbor()]
  var rng = random.new(1), values = [List<F64>(), List<F64>()], switches = 0
  for i in 0..count {
    var side = i % 2, value = laws[side].draw(edit rng)
    for _ in 0..5 {
      offer = Drawn { law: laws[side], value }.follow(laws[1 - side], false, edit rng) catch _ {
        continue
      }

      if rng.float() < offer.gain.exp() {
        (side, value, switches) = (1 - side, offer.value, switches + 1)
      }
    }

    values[side].push(value)
  }

  expect switches > count and (values[0].size - count / 2).abs() < count / 50
  for side, from in laws {
    expect_alike(List.filled_by(count, _ => from.draw(edit rng)), values[side])
  }
}
