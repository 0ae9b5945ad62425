import random

test to_parents {
  [1, 1, 1]          => [0, 1, 2]
  [0, 0, 3]          => [2, 2, 2]
  [0, 3, 0, 1, 2, 0] => [1, 1, 1, 3, 4, 4]
}

test "over all offsets, each particle gets exactly its share" (held: [u8; 5]) {
  tickets = held.map(count => Int(count))
  total = tickets.sum()
  var received = [0; 5]
  for offset in 0..total {
    offspring = count_offspring(tickets, total, offset)
    parents = to_parents(offspring)
    for i in 0..5 {
      expect parents.count(parent => parent == i) == offspring[i]
      received[i] += offspring[i]
    }
  }

  expect received.list() == tickets.map(count => count * 5)
}

test "even weights replace nobody" (seed: Int) {
  count = each(1, 2, 3, 49, 1000)
  var rng = random.new(seed)
  expect choose_parents(List.filled(count, 1.0), edit rng) == List.filled_by(count, i => u32(i))
}

test "a lone survivor fills every place, wherever it is" (seed: Int) {
  survivor = each(0, 3, 6)
  var rng = random.new(seed), weights = List.filled(7, 0.0)
  weights[survivor] = 1.0
  expect choose_parents(weights, edit rng) == List.filled(7, u32(survivor))
}

// Ten floats of 0.1 add up to less than 1, which is what trips a resampler that sums floats.
test "the extreme offsets give nothing to a weight of zero at either end" {
  tickets = to_tickets([0.0, 1.0].list() + List.filled(10, 0.1) + [5e-324, 0.0].list())
  total = tickets.sum()
  offspring = count_offspring(tickets, total, each(0, total - 1))
  expect offspring.sum() == 14 and offspring[0] == 0 and offspring[13] == 0
}
