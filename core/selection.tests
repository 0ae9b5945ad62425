import random

fn expect_plain_parents(weights: [F64], block_size: Int, seed: Int) {
  var selection = Selection.new(weights.size, block_size), ranks = List.filled(weights.size, u32(0))
  var rng = random.new(seed), plain_rng = random.new(seed)
  for _ in 0..2 {
    selection.choose(weights, edit rng, edit ranks)
    parents = choose_parents(weights, edit plain_rng)
    expect selection.parents(ranks) == parents
    expect selection.survivor_count() == Set.of(parents).size
  }
}

test "blocks of any size choose the parents that the plain code does" (seed: Int) {
  var rng = random.new(seed)
  (count, zeros, skew) = (1 + rng.below(700), rng.float(), rng.below(5).pow(4))
  var weights =
    List.filled_by(count, _ => if rng.chance(zeros) { 0.0 } else { rng.float().powi(skew) })
  weights[rng.below(count)] = 1.0
  expect_plain_parents(weights, each(1, 19, 128, 1000), seed)
}

test "even weights and a lone survivor give the parents that the plain code does" (seed: Int) {
  var weights = List.filled(50, each(0.0, 5e-324, 1.0))
  weights[each(0, 20, 49)] = 1.0
  expect_plain_parents(weights, 16, seed)
}

test "a place that floats would round to the wrong particle goes to the right one" {
  weights = List.filled(49, 1.0)
  total = 49 * tickets_for(1.0, most_tickets(49))
  draw = Draw {
    count: 49,
    total,
    offset: each(0, total - 1),
    tickets: proof_only(tickets_of(weights)),
  }

  expect places_before(weights, 0, draw, 0) == List.filled_by(50, i => u32(i))
}
