// What each stage of a selection leaves, in terms of the plan.

part of selection

spec fn tickets_before_block(tickets: [Int], size: Int, block: Int) -> Int {
  tickets_before(tickets, block_start(block, size, tickets.size))
}

// The weights are worth the tickets from `first` on.
spec fn has_tickets(weights: [F64], tickets: [Int], first: Int) -> Bool {
  1 <= tickets.size <= 1 << 31
    and 0 <= first <= tickets.size - weights.size
    and every i, weight in weights {
      tickets[first + i] == tickets_held(weight, ticket_budget / tickets.size)
    }
}

proof fn block_has_tickets(weights: [F64], first: Int, end: Int) {
  require 1 <= weights.size <= 1 << 31, 0 <= first <= end <= weights.size
  claim has_tickets(weights[first..end], tickets_of(weights), first)
}

proof fn tickets_agree(weight: F64, count: ParticleCount) {
  claim tickets_for(weight, most_tickets(count)) == tickets_held(weight, ticket_budget / count)
}

proof fn tickets_are_within_budget(weights: [F64]) {
  require 1 <= weights.size <= 1 << 31, are_weights(weights)
  claim tickets_of(weights).sum() <= 2 * ticket_budget

  sum_bounds(tickets_of(weights), held => held, 0, 2 * (ticket_budget / weights.size))
}

proof fn counting_from_a_carry(
  tickets: [Int],
  offset: Int,
  first: Int,
  end: Int,
  carry: Int,
  held: Int,
) {
  require is_lottery(tickets, offset), 0 <= first <= end <= tickets.size
  require carry == (tickets_before(tickets, first) * tickets.size + offset) % tickets.sum()
  require held == tickets_before(tickets, end) - tickets_before(tickets, first)
  claim 0 <= held <= tickets.sum()
  claim (carry + held * tickets.size) / tickets.sum()
    == places_won(tickets, offset, end) - places_won(tickets, offset, first)
}

// Of the particles from `first` up to `end`, these are the ones that survive, or else those that
// don't.
spec fn lists_lanes(lanes: [u32], plan: Plan, survive: Bool, first: Int, end: Int) -> Bool {
  before = count_before(plan.marks, survive, first)
  0 <= first <= end <= plan.size()
    and lanes.size == count_before(plan.marks, survive, end) - before
    and (every i in first..end {
      if plan.marks[i] == survive {
        lanes.get(count_before(plan.marks, survive, i) - before) is some(lane) and lane == i - first
      }
    })
    and every at, lane in lanes {
      first + lane < end
        and plan.marks[first + lane] == survive
        and count_before(plan.marks, survive, first + lane) == before + at
    }
}

proof fn listing_a_block(lanes: [u32], plan: Plan, survive: Bool, first: Int, end: Int) {
  require 0 <= first <= end <= plan.size(), is_listing(lanes, plan.marks[first..end], survive)
  claim lists_lanes(lanes, plan, survive, first, end)

  own = plan.marks[first..end]
  before = count_before(plan.marks, survive, first)
  prove every i in first..end {
    if plan.marks[i] == survive {
      lanes.get(count_before(plan.marks, survive, i) - before) is some(lane) and lane == i - first
    }
  } by {
    count_of_part(plan.marks, own, survive, first, i - first)
  }
}

// Which of a block's survivors one of its extra offspring comes from.
spec fn donor_rank(plan: Plan, first: Int, extra: Int) -> Int {
  plan.kept(plan.donor(plan.extras(first) + extra, plan.size())) - plan.kept(first)
}

spec fn lists_donors(donors: [u32], plan: Plan, first: Int, end: Int) -> Bool {
  donors.size == plan.extras(end) - plan.extras(first)
    and every extra, rank in donors { rank == donor_rank(plan, first, extra) }
}

proof fn donor_is_in_block(plan: Plan, extra: Int, first: Int, end: Int) {
  donor = plan.donor(extra, plan.size())

  require 0 <= first <= end <= plan.size(), plan.extras(first) <= extra < plan.extras(end)

  claim first <= donor < end
    and plan.marks[donor]
    and plan.extras(donor) <= extra < plan.extras(donor + 1)
  claim plan.kept(first) <= plan.kept(donor) < plan.kept(end)

  extras_rise(plan, 0, first)
  if donor >= end { extras_rise(plan, end, donor) }
}

proof fn donors_are_in_order(plan: Plan, extra: Int, survivor: Int, first: Int, end: Int) {
  donor = plan.donor(extra, plan.size())

  require 0 <= first <= end <= plan.size(),
    plan.extras(first) <= extra < plan.extras(end),
    plan.survives(survivor)

  claim (plan.kept(donor) < plan.kept(survivor)) == (extra < plan.extras(survivor))
  claim (plan.kept(donor) <= plan.kept(survivor)) == (extra < plan.extras(survivor + 1))

  donor_is_in_block(plan, extra, first, end)
  counts_rise(plan.marks, true, min(donor, survivor), max(donor, survivor))
  if donor != survivor {
    extras_rise(plan, min(donor, survivor) + 1, max(donor, survivor))
  }
}

spec fn Fate.follows(self, plan: Plan, size: Int, block: Int) -> Bool {
  (first, end) = (block_start(block, size, plan.size()), block_start(block + 1, size, plan.size()))
  lists_lanes(@survivors, plan, true, first, end)
    and lists_lanes(@replaced, plan, false, first, end)
    and lists_donors(@donors, plan, first, end)
}

spec fn Fate.has_totals(self, plan: Plan, size: Int, block: Int) -> Bool {
  first = block_start(block, size, plan.size())
  @survivors_before == plan.kept(first) and @donors_before == plan.extras(first)
}

spec fn all_follow(fates: [Fate], size: Int, plan: Plan) -> Bool {
  size > 0 and fates.size == plan.size().ceil_div(size) and every k, fate in fates {
    fate.follows(plan, size, k) and fate.has_totals(plan, size, k)
  }
}

// The ranks are right for the first `kept` of a block's survivors, and for the first `gaps` of the
// rest.
spec fn are_ranked(ranks: [u32], plan: Plan, first: Int, kept: Int, gaps: Int) -> Bool {
  every lane, rank in ranks {
    i = first + lane
    is_done = if plan.survives(i) {
      plan.kept(i) - plan.kept(first) < kept
    } else {
      plan.gaps(i) - plan.gaps(first) < gaps
    }

    if is_done { rank == plan.kept(plan.parent(i)) }
  }
}

proof fn survivors_are_kept(fates: [Fate], size: Int, plan: Plan, blocks: Int) {
  survivors = survivors_in(fates, size, blocks)

  require all_follow(fates, size, plan), 0 <= blocks <= fates.size

  claim survivors.size == plan.kept(block_start(blocks, size, plan.size()))
  claim every rank, survivor in survivors {
    plan.survives(survivor) and plan.kept(survivor) == rank
  }

  if blocks > 0 { survivors_are_kept(fates, size, plan, blocks - 1) }
}

proof fn ranks_name_parents(fates: [Fate], size: Int, plan: Plan, ranks: [u32]) {
  survivors = survivors_in(fates, size, fates.size)

  require all_follow(fates, size, plan), ranks.size == plan.size()
  require every i, rank in ranks { rank == plan.kept(plan.parent(i)) }

  claim every i, rank in ranks { rank < survivors.size and survivors[rank] == plan.parent(i) }
  claim every rank, survivor in survivors { 0 <= survivor < ranks.size and ranks[survivor] == rank }
  claim every k, fate in fates { fate.survivors_before == survivors_in(fates, size, k).size }

  survivors_are_kept(fates, size, plan, fates.size)
  prove every i, rank in ranks { rank < survivors.size and survivors[rank] == plan.parent(i) } by {
    parent = plan.parent(i)
    parent_survives(plan, i)
    counts_rise(plan.marks, true, parent, plan.size())
    counts_rise(plan.marks, true, min(parent, survivors[rank]), max(parent, survivors[rank]))
  }
}

spec fn Selection.is_filled<S: Source>(self, source: S, rank: Int, item: S.Item) -> Bool {
  @survivors().get(rank) is some(survivor)
    and source.has(survivor / @block_size, survivor % @block_size, item)
}

proof fn finding_a_survivor(fates: [Fate], size: Int, block: Int, at: Int, blocks: Int) {
  require 0 <= block < blocks <= fates.size, 0 <= at < fates[block].survivors.size
  claim survivors_in(fates, size, blocks).get(survivors_in(fates, size, block).size + at)
    == block * size + fates[block].survivors[at]

  if blocks > block + 1 { finding_a_survivor(fates, size, block, at, blocks - 1) }
}
