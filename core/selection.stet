// Makes the same choice of parents as resampling.stet does, with a core for each block of
// particles.
//
// Running totals over the blocks tell each one where its tickets, its survivors and its extra
// offspring come in the whole population's. It needs nothing else from the others.

import random { Rng }
import cpu/simd512
import ./columns { Numbers, partition, resize, row }
import ./resampling { ParticleCount, choose_parents, ticket_budget }

// What becomes of one block's particles, which are named by their lanes in the block.
internal type Fate {
  internal readonly survivors: List<u32> = [],
  survivors_before: Size = 0,  // These totals are over the earlier blocks.
  replaced: List<u32> = [],
  donors: List<u32> = [],  // For each extra offspring, its parent's position in `survivors`.
  donors_before: Size = 0,
  tickets: Int = 0,
  tickets_before: Int = 0,
}

// This is kept from one resampling to the next, so that its lists are used again.
internal type Selection { block_size: Size where it > 0, internal readonly fates: List<Fate> }

internal fn Selection.new(count: ParticleCount, block_size: Size) -> Selection {
  Selection { block_size, fates: List.filled(count.ceil_div(block_size), Fate {}) }
}

internal fn Selection.survivor_count(self) -> Size { @fates.sum(fate => fate.survivors.size) }

// Fills a list that has an item for each survivor. `f` is given a block's number, a run of its
// survivors and their items.
internal fn Selection.fill<T: Plain>(self, edit items: [T], f: pure fn(Int, [u32], edit [T])) {
  // With as many chunks as blocks, a core mostly gets the block that's already in its cache.
  count = @survivor_count()
  items[..count].parallel_chunks(count.ceil_div(@fates.size), (start, edit chunk) => {
    var done = 0
    for k in @fates.partition_point(fate => fate.survivors_before <= start) - 1..@fates.size {
      if done == chunk.size { break }
      lanes = @fates[k].survivors[start + done - @fates[k].survivors_before..].first_items(
        chunk.size - done
      )
      if lanes.size > 0 { f(k, lanes, edit chunk[done..][..lanes.size]) }
      done += lanes.size
    }
  })
}

// Chooses the survivors, and sets `ranks` to the position of each particle's parent among them. The
// best weight has to be 1.
internal fn Selection.choose(edit self, weights: [F64], edit rng: Rng, edit ranks: [u32]) {
  require ParticleCount.of(weights.size) is not none, ranks.size == weights.size

  tested claim @parents(ranks) == plain_parents(weights, old rng)

  (count, size) = (weights.size, @block_size)
  @fates.parallel_each((k, edit fate) => {
    fate.tickets = count_tickets(weights.chunk_up_to(k, size), most_tickets(count))
  })

  var total = 0
  for edit fate in @fates { (fate.tickets_before, total) = (total, total + fate.tickets) }
  draw = Draw { count, total, offset: rng.below(total) }
  @fates.parallel_each((k, edit fate) => fate.decide(weights.chunk_up_to(k, size), draw))

  var survivors = 0, donors = 0
  for edit fate in @fates {
    (fate.survivors_before, survivors) = (survivors, survivors + fate.survivors.size)
    (fate.donors_before, donors) = (donors, donors + fate.donors.size)
  }

  if survivors + donors != count { panic("resampling keeps the number of particles") }
  ranks.parallel_chunks(size, (start, edit chunk) => @rank(start, edit chunk))
}

fn plain_parents(weights: [F64], rng: Rng) -> List<u32> {
  var own = copy rng
  choose_parents(weights, edit own)
}

// The number of each particle's parent.
internal fn Selection.parents(self, ranks: [u32]) -> List<u32> {
  var survivors = List<u32>()
  for k, fate in @fates {
    for lane in fate.survivors { survivors.push(u32(k * @block_size) + lane) }
  }

  ranks.map(rank => survivors[rank])
}

inline fn most_tickets(count: ParticleCount) -> F64 { F64(ticket_budget / count) }

// `count_tickets` has checked the weight, so this is in range. Only a clamp has a vector form.
inline fn tickets_for(weight: F64, most: F64) -> Int {
  (weight * most).to_int_clamped(0, ticket_budget)
}

simd fn count_tickets(weights: [F64], most: F64) -> Int {
  simd512.enable()
  if not Numbers.many(weights).all(weight => 0.0 <= weight <= 1.0) {
    panic("a weight is from 0 to 1")
  }

  // This can't wrap, since all the particles' tickets are within the budget.
  var sum = 0
  for i in 0..weights.size { sum = sum +% tickets_for(weights[i], most) }
  sum
}

// The first t of the `total` tickets win (offset + t * count) / total places, rounded down.
data Draw { count: ParticleCount, total: Int, offset: Int }

simd fn Fate.decide(edit self, weights: [F64], draw: Draw) {
  simd512.enable()
  places = places_before(weights, @tickets_before, draw)
  partition(
    places[..weights.size],
    places[1..],
    edit @survivors,
    edit @replaced,
    proof_only(range_list(0, weights.size).map(i => places[i] < places[i + 1])),
    (a, b) => a < b,
  )

  // Each survivor writes at least a row, with no branch, and the next overwrites what's too much.
  extras = Int(places[weights.size]) - @survivors.size
  resize(edit @donors, extras + row, 0)
  edit donors = @donors[..]
  for rank, lane in @survivors {
    (start, end) = (Int(places[lane]) - rank, Int(places[Int(lane) + 1]) - rank - 1)
    donors[start..start + row].copy_from([u32(rank); row])
    if end > start + row { donors[start..end].fill(u32(rank)) }
  }

  @donors.truncate(extras)
}

// How many places the block's earlier lanes win, for each lane and then for the end of the block.
simd fn places_before(weights: [F64], tickets_before: Int, draw: Draw) -> List<u32> {
  simd512.enable()
  Draw { count, total, offset } = draw
  carry = Int((i128(tickets_before) * count + offset) % total)
  (most, start, rate) = (most_tickets(count), F64(carry) / F64(total), F64(count) / F64(total))
  var places = List.filled(weights.size + 1, u32(0)), sums = [0; 256], sum = 0
  for at in 0..weights.size by sums.size {
    piece = weights[at..].first_items(sums.size)
    for i in 0..piece.size { sums[i] = tickets_for(piece[i], most) }
    for i in 0..piece.size {
      sum += sums[i]
      sums[i] = sum
    }

    // Floats give the quotient to within 1. Its remainder is then small, so it comes out exactly
    // from arithmetic modulo 2^64, and says which way to correct it.
    edit out = places[at + 1..][..piece.size]
    for i in 0..piece.size {
      guess = (start + F64(sums[i]) * rate).to_int_clamped(0, count)
      left = carry +% sums[i] *% count -% guess *% total
      out[i] = u32(guess + Int(left >= total) - Int(left < 0))
    }
  }

  places
}

// A survivor keeps its place, and the extra offspring take the other places in order.
fn Selection.rank(self, start: Size, edit ranks: [u32]) {
  fate = @fates[start / @block_size]
  first = u32(fate.survivors_before)
  for rank, lane in fate.survivors { ranks[lane] = first + u32(rank) }

  replaced_before = start - fate.survivors_before
  var done = 0
  for other in @fates[@fates.partition_point(each => each.donors_before <= replaced_before) - 1..] {
    if done == fate.replaced.size { break }
    donors = other.donors[replaced_before + done - other.donors_before..]
    lanes = fate.replaced[done..].first_items(donors.size)
    base = u32(other.survivors_before)
    for i, lane in lanes { ranks[lane] = base + donors[i] }
    done += lanes.size
  }
}
