import random
import ./streams { gather_streams, scatter_streams, spare_bank }

fn banks_for(count: Int, seed: Int) -> List<Bank> {
  List.filled_by(count.ceil_div(row), i => Bank.new(seed, i * row))
}

fn expect_plain_draws(family: Family, first: Numbers, second: Numbers, count: Size, seed: Int) {
  var banks = banks_for(count, seed), out = List.filled(banks.size * row, -1.0)
  draw(family, first, second, count, edit banks, edit out)
  for lane in 0..count {
    var rng = random.stream(seed, lane)
    expect out[lane].bits() == family.draw(first.at(lane), second.at(lane), edit rng).bits()
    expect banks[lane / row].get(lane % row).stand_in() == rng.stand_in()
  }
}

test "each lane draws what its own Rng would, and leaves its stream the same" (seed: Int) {
  (family, first, second) = each(
    (Family.normal, 1.0, 2.0),
    (Family.log_normal, 1.0, 0.5),
    (Family.uniform, -1.0, 3.0),
    (Family.gamma, 2.0, 0.5),
    (Family.gamma, 0.4, 2.0),
    (Family.beta, 1.0, 5.0),
    (Family.beta, 2.0, 0.5),
    (Family.bernoulli, 0.3, 0.0),
    (Family.binomial, 60.0, 0.2),
    (Family.poisson, 0.0, 0.0),
    (Family.poisson, 0.5, 0.0),
    (Family.poisson, 32.0, 0.0),
    (Family.poisson, 33.0, 0.0),
  )

  count = 1 + seed.floor_mod(20)
  firsts = List.filled_by(count, lane => first / F64(1 + lane % 3))
  seconds = List.filled_by(count, lane => second / F64(1 + lane % 2))
  expect_plain_draws(family, :one(first), :one(second), count, seed)
  expect_plain_draws(family, :one(first), :many(seconds), count, seed)
  expect_plain_draws(family, :many(firsts), :one(second), count, seed)
  expect_plain_draws(family, :many(firsts), :many(seconds), count, seed)
}

test "the rare lanes that leave the usual path draw what their own Rngs would" {
  (family, first) = each(
    (Family.normal, 0.0),
    (Family.gamma, 1.0),
    (Family.gamma, 2.0),
    (Family.gamma, 50.0),
    (Family.gamma, 1e9),
    (Family.gamma, 1e300),
  )

  expect_plain_draws(family, :one(first), :one(1.0), 50_001, 1)
}

test "some lanes' streams can be taken out, drawn from and put back" {
  lanes: List<u32> = [3, 29, 0, 8, 9, 17, 31, 4, 22, 15, 16]
  var banks = banks_for(32, 1), taken = [spare_bank; 2], out = [0.0; 16]
  gather_streams(banks, lanes, edit taken)
  draw_floats(edit taken, edit out)
  scatter_streams(taken, lanes, edit banks)
  for lane in 0..32 {
    var rng = random.stream(1, lane)
    if lanes.find(u32(lane)) is some(i) { expect out[i] == rng.float() }
    expect banks[lane / row].get(lane % row).stand_in() == rng.stand_in()
  }
}

// What Distribution's functions promise of a draw.
fn is_promised(family: Family, first: F64, second: F64, x: F64) -> Bool {
  match family {
    :normal => not x.is_nan()
    :log_normal | :gamma => x > 0.0
    :uniform => first <= x <= second
    :beta => 0.0 < x < 1.0
    :bernoulli => x == 0.0 or x == 1.0
    :binomial => 0.0 <= x <= first and x == x.floor()
    :poisson => 0.0 <= x and x == x.floor()
  }
}

fn any_parameter(edit rng: random.Rng) -> F64 {
  (low, high) = [(-4.0, 4.0), (-17.0, 17.0), (-324.0, -295.0), (-324.0, 308.0)][rng.below(4)]
  size = 10.0.pow(low + (high - low) * rng.float())
  [size, size, size.floor(), -size][rng.below(4)]
}

test "any parameters that are accepted give draws that their family can give" (seed: Int) {
  var rng = random.new(seed)
  for family in Family.all {
    for _ in 0..10 {
      (first, second) = (any_parameter(edit rng), any_parameter(edit rng))
      if not family.accepts(first, second) { continue }
      for lane in 0..row {
        var stream = random.stream(seed, lane)
        x = family.draw(first, second, edit stream)
        expect is_promised(family, first, second, x)
      }

      expect_plain_draws(family, :one(first), :one(second), row, seed)
    }
  }
}
