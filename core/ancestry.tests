import random { Rng }

// An ancestry, beside a full copy of each particle's words.
data Twins { ancestry: Ancestry, copies: List<List<F64>> }

fn Twins.new(count: Int, words: Int) -> Twins {
  Twins { ancestry: Ancestry.new(), copies: List.filled(count, List.filled(words, 0.0)) }
}

// Writes to these addresses, and then gives each particle a parent at random.
fn Twins.resample(edit self, addresses: [Int], edit rng: Rng) {
  count = @copies.size
  parents = List.filled_by(count, i => if rng.chance(0.6) { i } else { (i + rng.below(9)) % count })
  survivors = Set.of(parents).keys().sorted()
  var bequests = List<(Int, Bequest)>()
  for i, address in addresses {
    (kind, x) = (rng.below(6), rng.float())
    for edit words in @copies {
      words[address] = if kind == 0 {
        x
      } else if kind == 1 and i > 0 {
        words[addresses[0]]
      } else {
        rng.float()
      }
    }

    values = survivors.map(particle => @copies[particle][address])
    bequest: Bequest = if kind == 0 {
      :same(x)
    } else if kind == 1 and i > 0 {
      :like(addresses[0])
    } else {
      :values(values)
    }

    bequests.push((address, bequest))
  }

  var ranks = parents.map(parent => u32(survivors.partition_point(other => other < parent)))
  kept = @ancestry.links().map(links => survivors.map(i => links[i])) else []
  @ancestry.descend(survivors.size, edit ranks, kept, proof_only(parents))
  for (address, bequest) in bequests { @ancestry.bequeath(address, bequest) }
  @copies = parents.map(parent => @copies[parent])

  (before, _) = @ancestry.usage()
  @ancestry.prune_if_due()
  expect @ancestry.usage().0 <= before
}

fn Twins.expect_same(self, address: Int, first: Int) {
  expected = @copies[first..].map(words => words[address])
  expect List.filled_by(expected.size, i => @ancestry.read_one(address, first + i)) == expected
  if @ancestry.word(address) is :column(column) {
    rows = @ancestry.rows_of(first, @copies.size, @ancestry.generation_of(column))
    expect rows.map(at => @ancestry.values(column)[at]) == expected
  }
}

test "an ancestry behaves as if each clone were a full copy, and leaks nothing" (seed: Int) {
  var rng = random.new(seed), twins = Twins.new(1 + rng.below(60), 30)
  for _ in 0..=rng.below(40) {
    twins.resample(rng.sample(List.filled_by(30, i => i), rng.below(4)), edit rng)
    twins.expect_same(rng.below(30), rng.below(twins.copies.size))
  }

  twins.ancestry.prune(born_since: 0)
  for address in 0..30 { twins.expect_same(address, 0) }
  Ancestry { words, columns, vacant, generations, .. } = twins.ancestry
  for generation in generations { expect Set.of(generation.links).size == generation.rows }
  for id, column in columns {
    expect column.owners == words.count((_, word) => word == :column(id))
    expect vacant.has(id) == (column.owners == 0) and vacant.has(id) == column.values.is_empty()
  }
}

test "a long history takes a small part of what copies would, in a few generations" {
  var rng = random.new(1), twins = Twins.new(50, 500)
  for address in 0..500 { twins.resample([address], edit rng) }
  twins.expect_same(3, 0)
  expect twins.ancestry.usage().0 < 50 * 500 / 10
  expect twins.ancestry.generations.size < 20
}
