// Chooses which particles are cloned, and which they replace, by systematic resampling.
//
// The weights become whole tickets before they're added up. With floats, rounding can leave the
// last place unfilled, or give it to a particle whose weight is zero.
//
// This is the plain, proved definition. The machine runs selection.stet, which is compared with it.

import random

// A particle's number has to fit in a u32, and each particle needs room for many tickets.
pub type ParticleCount = Int where 1 <= it <= 1 << 31

// A ticket count times the number of particles is at most this, so that no sum overflows.
internal const ticket_budget = 1 << 61

// Returns the particle that each one should become a clone of. One that survives is its own parent,
// so no parent is replaced, and the clones can be made in place. The best weight has to be 1.
internal fn choose_parents(weights: [F64], edit rng: random.Rng) -> List<u32> {
  require ParticleCount.of(weights.size) is not none

  claim result.size == weights.size
  claim every parent in result { parent < weights.size and weights[parent] > 0.0 }
  claim every parent in result { result[parent] == parent }

  tickets = to_tickets(weights)
  total = tickets.sum()
  to_parents(count_offspring(tickets, total, rng.below(total)))
}

fn to_tickets(weights: [F64]) -> List<Int> {
  require weights.size > 0

  claim result.size == weights.size
  claim every i, tickets in result { tickets >= 0 and (tickets == 0 or weights[i] > 0.0) }

  most = F64(ticket_budget / weights.size)
  weights.map(weight => {
    if weight == 0.0 { return 0 }
    (weight * most).to_int(0, Int.max_value()) else panic("a weight is from 0 to 1")
  })
}

// Shares out as many places as there are particles. Each particle gets its exact share, rounded up
// or down. If `offset` is drawn evenly, then on average it gets just that share.
fn count_offspring(tickets: [Int], total: Int, offset: Int) -> List<Int> {
  proved require total == tickets.sum() and every held in tickets { held >= 0 }
  require 0 <= offset < total

  claim result.size == tickets.size and result.sum() == tickets.size
  claim every i, count in result {
    count >= 0 and (count - 1) * total < tickets[i] * tickets.size < (count + 1) * total
  }

  var counts = List<Int>(), carry = offset
  counts.reserve(tickets.size)
  for i, held in tickets {
    invariant 0 <= carry < total
    invariant counts.sum() * total + carry == offset + tickets.size * tickets[..i].sum()

    due = held * tickets.size + carry
    counts.push(due / total)
    carry = due % total
  }

  counts
}

// Leaves each particle that has offspring in its place, and fills the others' places, in order,
// with the extra offspring.
fn to_parents(offspring: [Int]) -> List<u32> {
  proved require offspring.sum() == offspring.size and every count in offspring { count >= 0 }

  claim result.size == offspring.size
  claim every parent in result { parent < offspring.size and offspring[parent] > 0 }
  claim every i, count in offspring { count == 0 or result[i] == i }

  var parents = List<u32>(), donor = 0, given = 0
  parents.reserve(offspring.size)
  for i, count in offspring {
    if count > 0 {
      parents.push(u32(i))
      continue
    }

    while given >= offspring[donor] - 1 { (donor, given) = (donor + 1, 0) }
    parents.push(u32(donor))
    given += 1
  }

  parents
}
