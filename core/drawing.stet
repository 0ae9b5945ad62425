// Draws for a column of particles, each with its own stream and parameters.

import cpu/simd512
import ./columns { Numbers, combine, row, update }
import ./families { Family, GammaShape, few_events, kept_positive, share_from }
import ./streams { Bank, draw_few_events, draw_floats, draw_gammas, draw_normals }

// Sets the first `count` items of `out` to what Family.draw gives. The rest fill up the last row.
internal simd fn draw(
  family: Family,
  first: Numbers,
  second: Numbers,
  count: Size,
  edit banks: [Bank],
  edit out: [F64],
) {
  require out.size == banks.size * row, count <= out.size

  simd512.enable()
  match family {
    :normal | :log_normal => {
      draw_normals(edit banks, edit out)
      combine(first, second, edit out[..count], (mean, deviation, x) => mean + deviation * x)
      if family is :log_normal {
        for i in 0..count { out[i] = kept_positive(out[i].exp()) }
      }
    }
    :uniform => {
      draw_floats(edit banks, edit out)
      combine(first, second, edit out[..count], (low, high, x) => low + (high - low) * x)
    }
    :bernoulli => {
      draw_floats(edit banks, edit out)
      update(first, edit out[..count], (chance, x) => if x < chance { 1.0 } else { 0.0 })
    }
    :gamma if large_shape(first) is some(shape) => {
      draw_gammas(shape, edit banks, edit out)
      update(second, edit out[..count], (scale, x) => kept_positive(scale * x))
    }
    :beta if large_shape(first) is some(a) and large_shape(second) is some(b) => {
      draw_betas(a, b, edit banks, edit out)
    }
    :poisson if first.all(mean => mean <= few_events) => {
      match first {
        :one(mean) => out.fill((-mean).exp())
        :many(_) => update(first, edit out[..count], (mean, _) => (-mean).exp())
      }

      out[count..].fill(1.0)
      draw_few_events(edit banks, edit out)
    }
    else => draw_singly(family, first, second, edit banks, edit out[..count])
  }
}

fn large_shape(shapes: Numbers) -> GammaShape? {
  if shapes is :one(shape) and shape >= 1.0 { GammaShape.new(shape) } else { none }
}

simd fn draw_betas(a: GammaShape, b: GammaShape, edit banks: [Bank], edit out: [F64]) {
  require out.size == banks.size * row

  simd512.enable()
  var gammas = List.filled(out.size, 0.0)
  draw_gammas(b, edit banks, edit out)
  draw_gammas(a, edit banks, edit gammas)
  update(:many(gammas), edit out, (in_favor, against) => share_from(against / in_favor))
}

fn draw_singly(
  family: Family,
  first: Numbers,
  second: Numbers,
  edit banks: [Bank],
  edit out: [F64],
) {
  for lane in 0..out.size {
    var rng = banks[lane / row].get(lane % row)
    out[lane] = family.draw(first.at(lane), second.at(lane), edit rng)
    banks[lane / row].set(lane % row, rng)
  }
}
