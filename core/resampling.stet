// Chooses which particles are cloned, and which they replace, by systematic resampling.
//
// The weights become whole tickets before they're added up. With floats, rounding can leave the
// last place unfilled, or give it to a particle whose weight is zero.
//
// This is the plain definition. The machine runs selection.stet, which is proved to agree with it.

import random
import ./plan { Plan, donor_is, is_lottery, places_won, tickets_add_up }

// A particle's number has to fit in a u32, and each particle needs room for many tickets.
pub type ParticleCount = Int where 1 <= it <= 1 << 31

// A ticket count times the number of particles is at most this, so that no sum overflows.
internal const ticket_budget = 1 << 61

internal spec fn are_weights(weights: [F64]) -> Bool {
  every weight in weights { 0.0 <= weight <= 1.0 }
}

// Each weight, rounded down to whole tickets.
internal spec fn tickets_of(weights: [F64]) -> [Int] {
  claim result.size == weights.size
  claim every i, held in result { held >= 0 and (held == 0 or weights[i] > 0.0) }

  weights.map(weight => tickets_held(weight, max(ticket_budget / max(weights.size, 1), 1)))
}

internal spec fn tickets_held(weight: F64, most: Int) -> Int {
  opaque

  require 1 <= most <= ticket_budget
  claim result >= 0 and (result == 0 or weight > 0.0)
  claim if 0.0 <= weight <= 1.0 { result <= 2 * most }
  claim if 0.0 <= weight <= 1.0 { (weight * F64(most)).to_int(0, Int.max_value()) == result }

  (weight * F64(most)).to_int_clamped(0, ticket_budget)
}

// The one number that a resampling draws.
internal fn offset_from(rng: random.Rng, total: Int) -> Int {
  require total > 0

  var own = copy rng
  own.below(total)
}

// These are the parents that the plan for these weights and this stream gives.
internal spec fn are_planned(parents: [Int], weights: [F64], rng: random.Rng) -> Bool {
  tickets = tickets_of(weights)
  0 < tickets.sum() <= Int.max_value()
    and parents.size == weights.size
    and every i, parent in parents {
      parent == Plan.of(tickets, offset_from(rng, tickets.sum())).parent(i)
    }
}

// Returns the particle that each one should become a clone of. One that survives is its own parent,
// so no parent is replaced, and the clones can be made in place. The best weight has to be 1.
internal fn choose_parents(weights: [F64], edit rng: random.Rng) -> List<u32> {
  require ParticleCount.of(weights.size) is not none

  claim result.size == weights.size
  claim every parent in result { parent < weights.size and weights[parent] > 0.0 }
  claim every parent in result { result[parent] == parent }
  claim if are_weights(weights) {
    are_planned(result.map(parent => Int(parent)), weights, old rng)
  }

  tickets = to_tickets(weights)
  total = tickets.sum()
  offset = rng.below(total)
  offspring = count_offspring(tickets, total, offset)
  prove Plan.giving(offspring).won == Plan.of(tickets, offset).won
  prove Plan.giving(offspring).marks == Plan.of(tickets, offset).marks
  to_parents(offspring)
}

fn to_tickets(weights: [F64]) -> List<Int> {
  require weights.size > 0

  claim result.size == weights.size
  claim every i, tickets in result { tickets >= 0 and (tickets == 0 or weights[i] > 0.0) }
  claim if are_weights(weights) { result == tickets_of(weights) }

  most = F64(ticket_budget / weights.size)
  weights.map(weight => {
    if weight == 0.0 { return 0 }
    (weight * most).to_int(0, Int.max_value()) else panic("a weight is from 0 to 1")
  })
}

// Shares out as many places as there are particles. Each particle gets its exact share, rounded up
// or down. If `offset` is drawn evenly, then on average it gets just that share.
fn count_offspring(tickets: [Int], total: Int, offset: Int) -> List<Int> {
  proved require total == tickets.sum() and every held in tickets { held >= 0 }
  require 0 <= offset < total

  claim result.size == tickets.size and result.sum() == tickets.size
  claim every i, count in result {
    count >= 0 and (count - 1) * total < tickets[i] * tickets.size < (count + 1) * total
  }

  claim every end in 0..=tickets.size { result[..end].sum() == places_won(tickets, offset, end) }

  var counts = List<Int>(), carry = offset
  counts.reserve(tickets.size)
  for i, held in tickets {
    invariant 0 <= carry < total
    invariant counts.sum() * total + carry == offset + tickets.size * tickets[..i].sum()
    invariant counts.size == i
      and every end in 0..=i { counts[..end].sum() == places_won(tickets, offset, end) }

    due = held * tickets.size + carry
    counts.push(due / total)
    carry = due % total
    prove counts.sum() == places_won(tickets, offset, i + 1) by {
      tickets_add_up(tickets, i + 1)
      division_is_unique(offset + tickets[..i + 1].sum() * tickets.size, total, counts.sum(), carry)
    }
  }

  counts
}

// Leaves each particle that has offspring in its place, and fills the others' places, in order,
// with the extra offspring.
fn to_parents(offspring: [Int]) -> List<u32> {
  proved require offspring.sum() == offspring.size and every count in offspring { count >= 0 }

  claim result.size == offspring.size
  claim every parent in result { parent < offspring.size and offspring[parent] > 0 }
  claim every i, count in offspring { count == 0 or result[i] == i }
  spec plan = Plan.giving(offspring)
  claim every i, parent in result { parent == plan.parent(i) }

  var parents = List<u32>(), donor = 0, given = 0
  parents.reserve(offspring.size)
  for i, count in offspring {
    invariant parents.size == i and every j, parent in parents { parent == plan.parent(j) }
    invariant 0 <= donor and plan.extras(donor) + given == plan.gaps(i)

    if count > 0 {
      parents.push(u32(i))
      continue
    }

    while given >= offspring[donor] - 1 {
      invariant 0 <= donor and plan.extras(donor) + given == plan.gaps(i)
      invariant given == 0 or donor < offspring.size and 0 < given < offspring[donor]

      (donor, given) = (donor + 1, 0)
    }

    proof donor_is(plan, plan.gaps(i), donor)
    parents.push(u32(donor))
    given += 1
  }

  parents
}
