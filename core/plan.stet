// Systematic resampling, as proofs see it. Both resamplers are proved to follow a Plan, and the
// lemmas here show that any plan keeps the rules.

import ./marks { count_before, counts_rise }

// `won[i]` is how many places the first i particles win, and a particle is marked if it wins any.
internal spec type Plan { internal readonly won: List<Int>, internal readonly marks: List<Bool> }
  claim @won.size == @marks.size + 1 and @won[0] == 0 and @won[@marks.size] == @marks.size
  claim every i, mark in @marks { @won[i] <= @won[i + 1] and mark == (@won[i] < @won[i + 1]) }

internal spec fn is_lottery(tickets: [Int], offset: Int) -> Bool {
  0 <= offset < tickets.sum() and every held in tickets { held >= 0 }
}

internal spec fn tickets_before(tickets: [Int], end: Int) -> Int {
  if end <= 0 {
    0
  } else {
    tickets_before(tickets, end - 1) + (tickets.get(end - 1) else 0)
  }
}

internal spec fn places_won(tickets: [Int], offset: Int, end: Int) -> Int {
  opaque
  (offset + tickets_before(tickets, end) * tickets.size) / max(tickets.sum(), 1)
}

internal spec fn Plan.of(tickets: [Int], offset: Int) -> Plan {
  opaque

  require is_lottery(tickets, offset)
  claim result.marks.size == tickets.size
  claim every i, won in result.won { won == places_won(tickets, offset, i) }

  proof all_places_are_won(tickets, offset)
  prove every i in 0..tickets.size {
    places_won(tickets, offset, i) <= places_won(tickets, offset, i + 1)
  } by {
    wins_its_share(tickets, offset, i)
  }

  won = range_list(0, tickets.size + 1).map(i => places_won(tickets, offset, i))
  Plan {
    won,
    marks: range_list(0, tickets.size)
      .map(i => places_won(tickets, offset, i) < places_won(tickets, offset, i + 1)),
  }
}

// The plan that gives each particle this many places.
internal spec fn Plan.giving(places: [Int]) -> Plan {
  opaque

  require places.sum() == places.size, every count in places { count >= 0 }
  claim result.marks.size == places.size
  claim every i, count in places { result.won[i + 1] == result.won[i] + count }
  claim every i, won in result.won { won == places[..i].sum() }

  Plan {
    won: range_list(0, places.size + 1).map(i => places[..i].sum()),
    marks: places.map(count => count > 0),
  }
}

// `places` is the exact share for `held` tickets, rounded up or down.
internal spec fn is_fair_share(places: Int, held: Int, tickets: [Int]) -> Bool {
  (places - 1) * tickets.sum() < held * tickets.size < (places + 1) * tickets.sum()
}

internal spec fn Plan.size(self) -> Int { @marks.size }

internal spec fn Plan.survives(self, particle: Int) -> Bool {
  0 <= particle < @marks.size and @marks[particle]
}

// Of the particles before `end`: how many survive, how many don't, and how many clones they have.
internal spec fn Plan.kept(self, end: Int) -> Int { count_before(@marks, true, end) }
internal spec fn Plan.gaps(self, end: Int) -> Int { count_before(@marks, false, end) }

internal spec fn Plan.extras(self, end: Int) -> Int {
  if 0 <= end < @won.size { @won[end] - @kept(end) } else { 0 }
}

// The particle that the clone with this number comes from, if it's one of those before `end`.
internal spec fn Plan.donor(self, extra: Int, end: Int) -> Int {
  opaque

  claim if 0 <= extra < @extras(end) {
    0 <= result < end and @extras(result) <= extra < @extras(result + 1)
  }

  if end <= 1 or @extras(end - 1) <= extra { end - 1 } else { @donor(extra, end - 1) }
}

// A survivor keeps its place, and the clones take the other places in order.
internal spec fn Plan.parent(self, particle: Int) -> Int {
  if @survives(particle) { particle } else { @donor(@gaps(particle), @size()) }
}

internal proof fn tickets_add_up(tickets: [Int], end: Int) {
  require 0 <= end <= tickets.size
  claim tickets_before(tickets, end) == tickets[..end].sum()
}

internal proof fn tickets_rise(tickets: [Int], from: Int, to: Int) {
  require from <= to, every held in tickets { held >= 0 }
  claim 0 <= tickets_before(tickets, from) <= tickets_before(tickets, to)
}

proof fn all_places_are_won(tickets: [Int], offset: Int) {
  require is_lottery(tickets, offset)
  claim places_won(tickets, offset, 0) == 0
  claim places_won(tickets, offset, tickets.size) == tickets.size
}

internal proof fn wins_its_share(tickets: [Int], offset: Int, i: Int) {
  places = places_won(tickets, offset, i + 1) - places_won(tickets, offset, i)

  require is_lottery(tickets, offset), 0 <= i < tickets.size

  claim places >= 0 and is_fair_share(places, tickets[i], tickets)
  claim if places > 0 { tickets[i] > 0 }

  tickets_rise(tickets, i, i + 1)
}

internal proof fn extras_rise(plan: Plan, from: Int, to: Int) {
  require 0 <= from <= to <= plan.size()
  claim plan.extras(from) <= plan.extras(to)

  if from < to { extras_rise(plan, from, to - 1) }
}

internal proof fn donor_is(plan: Plan, extra: Int, particle: Int) {
  require 0 <= particle < plan.size(), plan.extras(particle) <= extra < plan.extras(particle + 1)
  claim plan.donor(extra, plan.size()) == particle

  extras_rise(plan, 0, particle)
  donor = plan.donor(extra, plan.size())
  if donor != particle {
    extras_rise(plan, min(donor, particle) + 1, max(donor, particle))
  }
}

internal proof fn parent_survives(plan: Plan, particle: Int) {
  require 0 <= particle < plan.size()
  claim plan.survives(plan.parent(particle))
  claim if not plan.marks[particle] { plan.gaps(particle) < plan.extras(plan.size()) }

  counts_rise(plan.marks, false, particle, plan.size())
  marks.counts_add_up(plan.marks, plan.size())
}

// How many of the first `end` particles have this parent.
proof fn counting_children(plan: Plan, parents: [Int], parent: Int, end: Int) {
  require 0 <= parent < plan.size(), 0 <= end <= plan.size()
  require parents.size == plan.size(), every i, found in parents { found == plan.parent(i) }
  claim parents[..end].count_of(parent)
    == Int(parent < end and plan.marks[parent])
      + max(0, min(plan.gaps(end), plan.extras(parent + 1)) - plan.extras(parent))

  extras_rise(plan, 0, parent)
  if end > 0 {
    counting_children(plan, parents, parent, end - 1)
    parent_survives(plan, end - 1)
    gap = plan.gaps(end - 1)
    if plan.extras(parent) <= gap < plan.extras(parent + 1) { donor_is(plan, gap, parent) }
  }
}

// Every particle has a parent, which holds a ticket and isn't replaced. Each particle ends up with
// its exact share of the places, rounded up or down.
internal spec fn are_fair_parents(parents: [Int], tickets: [Int]) -> Bool {
  parents.size == tickets.size
    and (every parent in parents {
      0 <= parent < tickets.size and tickets[parent] > 0 and parents[parent] == parent
    })
    and every i, held in tickets { is_fair_share(parents.count_of(i), held, tickets) }
}

internal proof fn plan_is_fair(tickets: [Int], offset: Int, parents: [Int]) {
  require is_lottery(tickets, offset), parents.size == tickets.size
  require every i, parent in parents { parent == Plan.of(tickets, offset).parent(i) }
  claim are_fair_parents(parents, tickets)

  plan = Plan.of(tickets, offset)
  prove every i, parent in parents {
    0 <= parent < tickets.size and tickets[parent] > 0 and parents[parent] == parent
  } by {
    parent_survives(plan, i)
    wins_its_share(tickets, offset, parent)
  }

  marks.counts_add_up(plan.marks, plan.size())
  prove every i, held in tickets { is_fair_share(parents.count_of(i), held, tickets) } by {
    counting_children(plan, parents, i, plan.size())
    extras_rise(plan, i + 1, plan.size())
    prove parents.count_of(i) == places_won(tickets, offset, i + 1) - places_won(tickets, offset, i)
    wins_its_share(tickets, offset, i)
  }
}
