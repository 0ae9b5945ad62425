// Makes the same choice of parents as resampling.stet does, with a core for each block of
// particles.
//
// Running totals over the blocks tell each one where its tickets, its survivors and its extra
// offspring come in the whole population's. It needs nothing else from the others.

part proofs/selection

import parallel
import random { Rng }
import cpu/simd512
import ./columns { Numbers, block_start, blocks_adjoin, partition, resize, row }
import ./marks { count_before, count_of_part, counts_add_up, counts_rise, is_listing }
import ./plan {
  Plan, are_fair_parents, donor_is, extras_rise, is_lottery, parent_survives, places_won,
  plan_is_fair, tickets_add_up, tickets_before, tickets_rise,
}
import ./resampling {
  ParticleCount, are_planned, are_weights, choose_parents, offset_from, ticket_budget, tickets_held,
  tickets_of,
}

// What becomes of one block's particles, which are named by their lanes in the block.
internal type Fate {
  internal readonly survivors: List<u32> = [],
  survivors_before: Size = 0,  // These totals are over the earlier blocks.
  replaced: List<u32> = [],
  donors: List<u32> = [],  // For each extra offspring, its parent's position in `survivors`.
  donors_before: Size = 0,
  tickets: Int = 0,
  tickets_before: Int = 0,
}

// This is kept from one resampling to the next, so that its lists are used again.
internal type Selection {
  internal readonly block_size: Size where it > 0,
  internal readonly fates: List<Fate>,
}
  claim every k, fate in @fates {
    fate.survivors_before == survivors_in(@fates, @block_size, k).size
  }
  claim every fate in @fates {
    every lane in fate.survivors { lane < @block_size }
  }

internal fn Selection.new(count: ParticleCount, block_size: Size) -> Selection {
  claim result.block_size == block_size and result.fates.size == count.ceil_div(block_size)

  Selection { block_size, fates: List.filled(count.ceil_div(block_size), Fate {}) }
}

internal fn Selection.survivor_count(self) -> Size {
  claim result == @survivors().size

  last = @fates.last() else return 0
  last.survivors_before + last.survivors.size
}

// The blocks that have a survivor.
internal fn Selection.fertile_blocks(self) -> List<Size> {
  claim every survivor in @survivors() {
    any block in result { block == survivor / @block_size }
  }

  var blocks = List<Size>()
  for k, fate in @fates {
    invariant every survivor in survivors_in(@fates, @block_size, k) {
      any block in blocks { block == survivor / @block_size }
    }

    if fate.survivors.size > 0 { blocks.push(k) }
  }

  blocks
}

// Something that each particle has, and that can be read a block at a time.
internal trait Source {
  type Item: Plain
  spec has(self, block: Int, lane: Int, item: Self.Item) -> Bool
  read(self, block: Size, lanes: [u32], edit out: [Self.Item]) uses nothing
    require out.size == lanes.size
    claim every i, lane in lanes { @has(block, lane, out[i]) }
}

// Sets the first items to the survivors' own, in order.
internal fn Selection.fill<S: Source>(self, edit items: [S.Item], source: S) {
  claim @survivors().size <= items.size
  claim every rank, survivor in @survivors() {
    source.has(survivor / @block_size, survivor % @block_size, items[rank])
  }

  // With as many chunks as blocks, a core mostly gets the block that's already in its cache.
  count = @survivor_count()
  items[..count].parallel_chunks(count.ceil_div(@fates.size), (start, edit chunk) => {
    @fill_from(start, edit chunk, source)
  })
}

fn Selection.fill_from<S: Source>(self, start: Size, edit items: [S.Item], source: S) {
  claim every i in 0..items.size { @is_filled(source, start + i, items[i]) }

  var done: Size = 0, k = @fates.partition_point(fate => fate.survivors_before <= start) - 1
  while done < items.size {
    skipped = start + done - @fates[k].survivors_before
    lanes = @fates[k].survivors[skipped..].first_items(items.size - done)
    if lanes.size > 0 { source.read(k, lanes, edit items[done..][..lanes.size]) }
    prove every i in done..done + lanes.size { @is_filled(source, start + i, items[i]) } by {
      finding_a_survivor(@fates, @block_size, k, skipped + i - done, @fates.size)
    }

    (done, k) = (done + lanes.size, k + 1)
  }
}

// The survivors' numbers, in order.
internal spec fn Selection.survivors(self) -> [Int] {
  survivors_in(@fates, @block_size, @fates.size)
}

spec fn survivors_in(fates: [Fate], size: Int, blocks: Int) -> [Int] {
  if not (0 < blocks <= fates.size) { return [] }
  survivors_in(fates, size, blocks - 1)
    + fates[blocks - 1].survivors.map(lane => (blocks - 1) * size + lane)
}

// The number of each particle's parent, or -1 if it has none.
internal spec fn Selection.parents_by(self, ranks: [u32]) -> [Int] {
  ranks.map(rank => @survivors().get(rank) else -1)
}

// Chooses the survivors, and sets `ranks` to the position of each particle's parent among them. The
// best weight has to be 1.
internal fn Selection.choose(edit self, weights: [F64], edit rng: Rng, edit ranks: [u32]) {
  require ParticleCount.of(weights.size) is not none, ranks.size == weights.size
  proved require @fates.size == weights.size.ceil_div(@block_size)

  // Every particle gets a parent, which has a weight above zero and isn't replaced itself.
  claim every rank in ranks { rank < @survivors().size }
  claim every rank, parent in @survivors() {
    0 <= parent < weights.size and weights[parent] > 0.0 and ranks[parent] == rank
  }

  // Each particle gets its share of the places, to within one.
  claim are_fair_parents(@parents_by(ranks), tickets_of(weights))
  claim every i, parent in plain_parents(weights, old rng) { parent == @parents_by(ranks)[i] }
  claim @fates.size == old @fates.size

  (count, size) = (weights.size, @block_size)
  total = count_all_tickets(edit @fates, size, weights)
  draw = Draw { count, total, offset: rng.below(total), tickets: proof_only(tickets_of(weights)) }
  decide_all(edit @fates, size, weights, draw)
  add_up_fates(edit @fates, size, proof_only(draw.plan()))
  rank_all(@fates, size, edit ranks, proof_only(draw.plan()))
  proof {
    ranks_name_parents(@fates, size, draw.plan(), ranks)
    plan_is_fair(draw.tickets, draw.offset, @parents_by(ranks))
  }
}

internal fn plain_parents(weights: [F64], rng: Rng) -> List<u32> {
  claim result.size == weights.size
  claim if are_weights(weights) { are_planned(result.map(parent => Int(parent)), weights, rng) }

  var own = copy rng
  choose_parents(weights, edit own)
}

// The number of each particle's parent.
internal fn Selection.parents(self, ranks: [u32]) -> List<u32> {
  claim result.size == ranks.size and every i, parent in result { parent == @parents_by(ranks)[i] }

  var survivors = List<u32>()
  for k, fate in @fates {
    spec earlier = survivors_in(@fates, @block_size, k)

    invariant survivors.size == earlier.size
      and every i, survivor in survivors { survivor == earlier[i] }

    spec all = survivors_in(@fates, @block_size, k + 1)
    for j, lane in fate.survivors {
      invariant survivors.size == earlier.size + j
        and every i, survivor in survivors { survivor == all[i] }

      survivors.push(u32(k * @block_size) + lane)
    }
  }

  ranks.map(rank => survivors[rank])
}

inline fn most_tickets(count: ParticleCount) -> F64 { F64(ticket_budget / count) }

// `count_tickets` has checked the weight, so this is in range. Only a clamp has a vector form.
inline fn tickets_for(weight: F64, most: F64) -> Int {
  (weight * most).to_int_clamped(0, ticket_budget)
}

// Notes where each block's tickets begin, and returns how many there are in all.
fn count_all_tickets(edit fates: [Fate], size: Size, weights: [F64]) -> Int {
  require ParticleCount.of(weights.size) is not none
  proved require size > 0 and fates.size == weights.size.ceil_div(size)

  spec tickets = tickets_of(weights)
  claim are_weights(weights) and result == tickets.sum() and result <= 2 * ticket_budget
  claim every k, fate in fates {
    fate.tickets_before == tickets_before_block(tickets, size, k)
  }

  all: ProofOnly<List<Int>> = proof_only(tickets)
  fates.parallel_each((k, edit fate) => {
    fate.tickets = count_tickets(weights.chunk_up_to(k, size), weights.size, all, k * size)
  })

  var total = 0
  for k in 0..fates.size {
    invariant total == tickets_before_block(tickets, size, k)

    (fates[k].tickets_before, total) = (total, total + fates[k].tickets)
  }

  proof tickets_are_within_budget(weights)
  total
}

// The block's weights begin at `first` among those that have these `tickets`.
simd fn count_tickets(
  weights: [F64],
  count: ParticleCount,
  tickets: ProofOnly<List<Int>>,
  first: Size,
) -> Int {
  proved require tickets.size == count and has_tickets(weights, tickets, first)
  claim are_weights(weights)
  claim result == tickets_before(tickets, first + weights.size) - tickets_before(tickets, first)

  simd512.enable()
  if not Numbers.many(weights).all(weight => 0.0 <= weight <= 1.0) {
    panic("a weight is from 0 to 1")
  }

  // This can't wrap, since all the particles' tickets are within the budget.
  prove are_weights(weights)
  most = most_tickets(count)
  spec limit = 2 * (ticket_budget / count)
  var sum = 0
  for i in 0..weights.size {
    invariant sum == tickets_before(tickets, first + i) - tickets_before(tickets, first)
    invariant 0 <= sum <= i * limit

    sum = sum +% tickets_for(weights[i], most)
  }

  sum
}

// The first t of the `total` tickets win (offset + t * count) / total places, rounded down.
type Draw { count: ParticleCount, total: Int, offset: Int, tickets: ProofOnly<List<Int>> }
  claim is_lottery(@tickets, @offset) and @count == @tickets.size
  claim @total == @tickets.sum() and @total <= 2 * ticket_budget

spec fn Draw.plan(self) -> Plan { Plan.of(@tickets, @offset) }

fn decide_all(edit fates: [Fate], size: Size, weights: [F64], draw: Draw) {
  proved require size > 0
    and fates.size == weights.size.ceil_div(size)
    and draw.tickets == tickets_of(weights)
  proved require every k, fate in fates {
    fate.tickets_before == tickets_before_block(draw.tickets, size, k)
  }

  claim every k, fate in fates { fate.follows(draw.plan(), size, k) }

  fates.parallel_each((k, edit fate) => {
    invariant every j in 0..k { fates[j].follows(draw.plan(), size, j) }

    proof blocks_adjoin(k, size, weights.size)
    proof block_has_tickets(weights, k * size, block_start(k + 1, size, weights.size))
    fate.decide(weights.chunk_up_to(k, size), draw, k * size)
  })
}

simd fn Fate.decide(edit self, weights: [F64], draw: Draw, first: Size) {
  spec plan = draw.plan()
  spec last = first + weights.size
  proved require has_tickets(weights, draw.tickets, first)
    and @tickets_before == tickets_before(draw.tickets, first)
  claim lists_lanes(@survivors, plan, true, first, last)
    and lists_lanes(@replaced, plan, false, first, last)
  claim lists_donors(@donors, plan, first, last)

  simd512.enable()
  places = places_before(weights, @tickets_before, draw, first)
  spec marks = plan.marks[first..last]
  partition(
    places[..weights.size],
    places[1..],
    edit @survivors,
    edit @replaced,
    proof_only(marks),
    (a, b) => a < b,
  )

  // The block's own listings are its parts of the whole plan's.
  proof {
    listing_a_block(@survivors, plan, true, first, last)
    listing_a_block(@replaced, plan, false, first, last)
  }

  list_donors(@survivors, places, edit @donors, proof_only(plan), first)
}

inline fn list_donors(
  survivors: [u32],
  places: [u32],
  edit list: List<u32>,
  plan: ProofOnly<Plan>,
  first: Size,
) {
  spec last = first + places.size - 1
  proved require lists_lanes(survivors, plan, true, first, last)
  proved require every i, won in places { won == plan.won[first + i] - plan.won[first] }
  claim lists_donors(list, plan, first, last)

  // Each survivor writes at least a row, with no branch, and the next overwrites what's too much.
  extras = Int(places[places.size - 1]) - survivors.size
  resize(edit list, extras + row, 0)
  prove every extra in 0..extras { 0 <= donor_rank(plan, first, extra) < survivors.size } by {
    donor_is_in_block(plan, plan.extras(first) + extra, first, last)
  }

  edit donors = list[..]
  for rank, lane in survivors {
    invariant every extra in 0..extras {
      if donor_rank(plan, first, extra) < rank { donors[extra] == donor_rank(plan, first, extra) }
    }

    (start, end) = (Int(places[lane]) - rank, Int(places[Int(lane) + 1]) - rank - 1)
    prove every extra in 0..extras {
      (donor_rank(plan, first, extra) < rank) == (extra < start)
        and (donor_rank(plan, first, extra) <= rank) == (extra < end)
    } by {
      donors_are_in_order(plan, plan.extras(first) + extra, first + lane, first, last)
    }

    donors[start..start + row].copy_from([u32(rank); row])
    if end > start + row { donors[start..end].fill(u32(rank)) }
  }

  list.truncate(extras)
}

// How many places the block's earlier lanes win, for each lane and then for the end of the block.
simd fn places_before(weights: [F64], earlier: Int, draw: Draw, first: Size) -> List<u32> {
  spec tickets = draw.tickets
  spec won = draw.plan().won
  proved require has_tickets(weights, tickets, first) and earlier == tickets_before(tickets, first)
  claim result.size == weights.size + 1
  claim every i, places in result { places == won[first + i] - won[first] }

  simd512.enable()
  Draw { count, total, offset, .. } = draw
  proof tickets_rise(tickets, 0, first)
  scale = Scale.new(count, total, carry: Int((i128(earlier) * count + offset) % total))
  most = most_tickets(count)
  var places = List.filled(weights.size + 1, u32(0)), sums = [0; 256], sum = 0, at: Size = 0
  while at < weights.size {
    invariant at <= weights.size and sum == tickets_before(tickets, first + at) - earlier

    piece = weights[at..].first_items(sums.size)
    for i in 0..piece.size {
      proof tickets_agree(weights[at + i], count)
      sums[i] = tickets_for(piece[i], most)
    }

    for i in 0..piece.size {
      invariant sum == tickets_before(tickets, first + at + i) - earlier
      invariant every j in 0..i {
        sums[j] == tickets_before(tickets, first + at + j + 1) - earlier
      }

      invariant every j in i..piece.size { sums[j] == tickets[first + at + j] }

      sum += sums[i]
      sums[i] = sum
    }

    edit out = places[at + 1..][..piece.size]
    for i in 0..piece.size {
      invariant every j in 0..i { out[j] == won[first + at + j + 1] - won[first] }

      proof counting_from_a_carry(tickets, offset, first, first + at + i + 1, scale.carry, sums[i])
      out[i] = u32(scale.places(sums[i]))
    }

    at += piece.size
  }

  places
}

// Turns a block's tickets into places, without dividing. `carry` is what the earlier blocks left.
type Scale { count: ParticleCount, total: Int, carry: Int, start: F64, rate: F64 }
  claim 0 <= @carry < @total <= 2 * ticket_budget
  claim identical(@start, F64(@carry) / F64(@total)) and identical(@rate, F64(@count) / F64(@total))

inline fn Scale.new(count: ParticleCount, total: Int, carry: Int) -> Scale {
  proved require 0 <= carry < total <= 2 * ticket_budget

  Scale { count, total, carry, start: F64(carry) / F64(total), rate: F64(count) / F64(total) }
}

// Floats give the quotient to within 1.
inline fn Scale.guess(self, tickets: Int) -> Int {
  proved require 0 <= tickets <= @total
  claim 0 <= result <= @count
  claim (result - 1) * @total <= @carry + tickets * @count
  claim @carry + tickets * @count < (result + 2) * @total

  (@start + F64(tickets) * @rate).to_int_clamped(0, @count)
}

inline fn Scale.places(self, tickets: Int) -> Int {
  proved require 0 <= tickets <= @total
  claim result == (@carry + tickets * @count) / @total

  // The guess's remainder is small, so it comes out exactly from arithmetic modulo 2^64, and says
  // which way to correct it.
  guess = @guess(tickets)
  left = @carry +% tickets *% @count -% guess *% @total
  prove left == @carry + tickets * @count - guess * @total
  guess + Int(left >= @total) - Int(left < 0)
}

fn add_up_fates(edit fates: [Fate], size: Size, plan: ProofOnly<Plan>) {
  proved require every k, fate in fates { fate.follows(plan, size, k) }
  claim every k, fate in fates {
    fate.follows(plan, size, k) and fate.has_totals(plan, size, k)
  }

  var survivors = 0, donors = 0
  for k in 0..fates.size {
    invariant survivors == plan.kept(block_start(k, size, plan.size()))
    invariant donors == plan.extras(block_start(k, size, plan.size()))

    edit fate = fates[k]
    (fate.survivors_before, survivors) = (survivors, survivors + fate.survivors.size)
    (fate.donors_before, donors) = (donors, donors + fate.donors.size)
  }
}

fn rank_all(fates: [Fate], size: Size, edit ranks: [u32], plan: ProofOnly<Plan>) {
  proved require ranks.size == plan.size() and all_follow(fates, size, plan)
  claim every i, rank in ranks { rank == plan.kept(plan.parent(i)) }

  parallel.each_index(fates.size, k => {
    rank_block(fates, size, k, edit ranks.chunk_up_to(k, size), plan)
  })
}

// A survivor keeps its place, and the extra offspring take the other places in order.
fn rank_block(fates: [Fate], size: Size, block: Size, edit ranks: [u32], plan: ProofOnly<Plan>) {
  spec start = block_start(block, size, plan.size())
  spec end = block_start(block + 1, size, plan.size())
  proved require all_follow(fates, size, plan) and block < fates.size and ranks.size == end - start
  claim every lane, rank in ranks { rank == plan.kept(plan.parent(start + lane)) }

  fate = fates[block]
  first = u32(fate.survivors_before)
  for rank, lane in fate.survivors {
    invariant are_ranked(ranks, plan, start, rank, 0)

    ranks[lane] = first + u32(rank)
  }

  replaced_before = block * size - fate.survivors_before
  prove replaced_before == plan.gaps(start) by {
    blocks_adjoin(block, size, plan.size())
    counts_add_up(plan.marks, start)
  }

  var done = 0, k = fates.partition_point(each => each.donors_before <= replaced_before) - 1
  while done < fate.replaced.size {
    other = fates[k]
    donors = other.donors[replaced_before + done - other.donors_before..]
    lanes = fate.replaced[done..].first_items(donors.size)
    base = u32(other.survivors_before)
    prove every i, lane in lanes { base + donors[i] == plan.kept(plan.parent(start + lane)) }
    for i, lane in lanes {
      invariant are_ranked(ranks, plan, start, fate.survivors.size, done + i)

      ranks[lane] = base + donors[i]
    }

    (done, k) = (done + lanes.size, k + 1)
  }
}
