// Loops over columns, which hold one item for each particle of a group. An item is called a lane.

part proofs/columns

import cpu/simd
import cpu/simd512
import ./marks { begins_listing, count_before, counts_add_up, counts_rise, is_listing }

// The number of lanes in a vector.
internal const row = 8

// The number of a block's first particle, or `count` for the one after the last block.
internal spec fn block_start(block: Int, size: Int, count: Int) -> Int {
  opaque

  claim if block >= 0 and size >= 0 and count >= 0 { 0 <= result <= count }
  claim if block == 0 and count >= 0 { result == 0 }

  min(block * size, count)
}

internal proof fn blocks_adjoin(block: Int, size: Int, count: Int) {
  require size > 0, count >= 0, 0 <= block <= count.ceil_div(size)
  claim if block == count.ceil_div(size) {
    block_start(block, size, count) == count
  } else {
    block_start(block, size, count) == block * size
      and block * size < count
      and block * size / size == block
      and block_start(block + 1, size, count) == min(block * size + size, count)
  }
}

// A number for each lane. If they all have the same one, it's only worked on once.
internal type Numbers = one(F64) | many([F64])

internal inline fn Numbers.at(self, lane: Int) -> F64 {
  match self {
    :one(x) => x
    :many(xs) => xs[lane]
  }
}

internal spec fn Numbers.has_at(self, lane: Int, number: F64) -> Bool {
  match self {
    :one(x) => identical(number, x)
    :many(xs) => is_item(number, xs, lane)
  }
}

// Sets each item of `out` to `f` of its lane's two numbers and of the item itself. Each mix of
// `one` and `many` gets a loop of its own, so that they can all use vectors.
internal inline fn combine(
  first: Numbers,
  second: Numbers,
  edit out: [F64],
  f: fn(F64, F64, F64) -> F64,
) {
  match second {
    :one(y) => update(first, edit out, (x, item) => f(x, y, item))
    :many(all_ys) => {
      ys = all_ys[..out.size]
      match first {
        :one(x) => {
          for i in 0..out.size { out[i] = f(x, ys[i], out[i]) }
        }
        :many(all_xs) => {
          xs = all_xs[..out.size]
          for i in 0..out.size { out[i] = f(xs[i], ys[i], out[i]) }
        }
      }
    }
  }
}

// Like `combine`, with one number for each lane.
internal inline fn update(numbers: Numbers, edit out: [F64], f: fn(F64, F64) -> F64) {
  match numbers {
    :one(x) => {
      for i in 0..out.size { out[i] = f(x, out[i]) }
    }
    :many(all_xs) => {
      xs = all_xs[..out.size]
      for i in 0..out.size { out[i] = f(xs[i], out[i]) }
    }
  }
}

// Unlike a slice's `all`, this has no branch in its loop.
internal inline fn Numbers.all(self, holds: fn(F64) -> Bool) -> Bool {
  match self {
    :one(x) => holds(x)
    :many(xs) => {
      var exceptions: u64 = 0
      for i in 0..xs.size {
        exceptions |= if holds(xs[i]) { 0 } else { 1 }
      }

      exceptions == 0
    }
  }
}

internal inline fn Numbers.first_lane_without(self, holds: fn(F64) -> Bool) -> Int? {
  if @all(holds) { return none }
  if self is :many(xs) { xs.find_where(x => not holds(x)) } else { 0 }
}

internal spec fn is_item<T: Exact>(item: T, items: [T], at: Int) -> Bool {
  0 <= at < items.size and identical(item, items[at])
}

// Sets each item of `out` to the one of `from` that its position picks.
internal inline fn gather<T: Plain>(from: [T], positions: [u32], edit out: [T]) {
  gather_from(from, 0, positions, edit out)
}

// The same, where the first item of `from` has the position `first`.
internal simd fn gather_from<T: Plain>(from: [T], first: u32, positions: [u32], edit out: [T]) {
  require positions.size == out.size, first + from.size <= 1 << 32

  claim every i in 0..out.size { is_item(out[i], from, positions[i] - first) }

  simd512.enable()
  simd.enable_gathers()
  var at: Size = 0
  while at + 16 <= out.size {
    // A position before the first wraps to one that's out of range, so it's still caught.
    var picks = [u32(0); 16], items = [from[0]; 16]
    for k in 0..16 { picks[k] = positions[at + k] -% first }
    for k in 0..16 { items[k] = from[Int(picks[k])] }
    for k in 0..16 { out[at + k] = items[k] }
    at += 16
  }

  for i in at..out.size { out[i] = from[positions[i] - first] }
}

internal fn picked<T: Plain>(from: [T], positions: [u32]) -> List<T> {
  claim result.size == positions.size
  claim every i, position in positions { is_item(result[i], from, position) }

  var out = List.filled(positions.size, from[0])
  gather(from, positions, edit out)
  out
}

// The least and the greatest.
internal simd fn extremes(positions: [u32]) -> (u32, u32) {
  claim every position in positions { result.0 <= position <= result.1 }

  simd512.enable()
  var low = u32.max_value(), high: u32 = 0
  for i in 0..positions.size {
    (low, high) = (min(low, positions[i]), max(high, positions[i]))
  }

  (low, high)
}

internal simd fn fill(edit out: [F64], x: F64) {
  simd512.enable()
  for i in 0..out.size { out[i] = x }
}

internal spec fn are_distinct(numbers: [u32]) -> Bool {
  every j, number in numbers {
    every i in 0..j { numbers[i] != number }
  }
}

internal fn scatter(numbers: Numbers, positions: [u32], edit out: [F64]) {
  proved require are_distinct(positions)
  claim is_scattered(numbers, positions, positions.size, old out, out)

  match numbers {
    :one(x) => {
      for position in positions { out[position] = x }
    }
    :many(all_xs) => {
      xs = all_xs[..positions.size]
      for i, position in positions { out[position] = xs[i] }
    }
  }
}

// The first `done` numbers are at their positions, and nothing else has changed.
spec fn is_scattered(
  numbers: Numbers,
  positions: [u32],
  done: Int,
  before: [F64],
  out: [F64],
) -> Bool {
  done <= positions.size
    and out.size == before.size
    and (every i in 0..done {
      positions[i] < out.size and numbers.has_at(i, out[positions[i]])
    })
    and every at, item in out {
      identical(item, before[at]) or any i in 0..done { positions[i] == at }
    }
}

// Gives a scratch list another size, and doesn't clear the items that it already has.
internal inline fn resize<T: Plain>(edit list: List<T>, size: Size, filler: T) {
  if list.size < size { list.grow_to(size, filler) } else { list.truncate(size) }
}

// Bit k is set if `holds(k)`.
internal inline fn mask_where(holds: fn(Int) -> Bool) -> u8 {
  var mask: u8 = 0
  for k in 0..row {
    mask |= if holds(k) { u8(1) << k } else { 0 }
  }

  mask
}

// The positions of each mask's set bits.
const set_bits: [[u8; row]; 256] = list_set_bits()

fn list_set_bits() -> [[u8; row]; 256] {
  var lists = [[u8(0); row]; 256]
  for mask in 0..256 {
    positions = List.filled_by(row, k => u8(k)).filter(k => (mask >> k) & 1 == 1)
    lists[mask][..positions.size].copy_from(positions)
  }

  lists
}

// Lists the lanes at which `holds` is true of the two columns' items, and those at which it isn't.
internal inline fn partition<T: Plain>(
  xs: [T],
  ys: [T],
  edit chosen: List<u32>,
  edit others: List<u32>,
  marks: ProofOnly<List<Bool>>,
  holds: pure fn(T, T) -> Bool,
) {
  require xs.size == ys.size, xs.size <= 1 << 31
  proved require marks.size == xs.size
    and every lane in 0..xs.size { marks[lane] == holds(xs[lane], ys[lane]) }

  claim is_listing(chosen, marks, true) and is_listing(others, marks, false)

  resize(edit chosen, xs.size, 0)
  resize(edit others, xs.size, 0)
  var at: Size = 0, count: Size = 0
  edit yes = chosen[..]
  edit no = others[..]
  while at + row <= xs.size {
    invariant count == count_before(marks, true, at)
      and at - count == count_before(marks, false, at)

    // Both lists are right as far as `at`, and may have anything after that.
    invariant begins_listing(yes, marks, true, at) and begins_listing(no, marks, false, at)

    mask = mask_where(k => holds(xs[at + k], ys[at + k]))
    prove every k in 0..row { has_bit(mask, k) == marks[at + k] } by { cases k }
    proof flipping_bits(mask)
    list_lanes(mask, u32(at), edit yes, count, proof_only(marks), true)
    list_lanes(~mask, u32(at), edit no, at - count, proof_only(marks), false)
    count += mask.count_ones()
    at += row
  }

  chosen.truncate(count)
  others.truncate(at - count)
  for lane in at..xs.size {
    invariant chosen.size == count_before(marks, true, lane)
      and begins_listing(chosen, marks, true, lane)
    invariant others.size == count_before(marks, false, lane)
      and begins_listing(others, marks, false, lane)

    if holds(xs[lane], ys[lane]) { chosen.push(u32(lane)) } else { others.push(u32(lane)) }
  }
}

// Adds a row's lanes to the `count` that are listed, and may write anything in the rest of a row.
inline fn list_lanes(
  mask: u8,
  first: u32,
  edit list: [u32],
  count: Size,
  marks: ProofOnly<List<Bool>>,
  wanted: Bool,
) {
  require first <= 1 << 31
  proved require count == count_before(marks, wanted, first)
    and begins_listing(list, marks, wanted, first)
  proved require is_mask_of(mask, marks, wanted, first)

  claim count_before(marks, wanted, first + row) == count + mask.count_ones()
  claim begins_listing(list, marks, wanted, first + row)

  spec before = list
  edit out = list[count..count + row]
  var lanes = [u32(0); row]
  for k in 0..row { lanes[k] = first + u32(set_bits[mask][k]) }
  for k in 0..row { out[k] = lanes[k] }
  proof listing_a_row(before, list, marks, wanted, first, mask)
}

// Each of the picks once, in order. They're all below `limit`.
internal simd fn distinct(picks: [u32], limit: Size) -> List<u32> {
  claim every pick in picks { result.has(pick) }

  simd512.enable()
  var flags = List.filled(limit.round_up(row), u8(0))
  for i, pick in picks {
    invariant every j in 0..i { picks[j] < flags.size and flags[picks[j]] == 1 }

    flags[pick] = 1
  }

  spec marks = flags.map(flag => flag == 1)
  var found = List.filled(flags.count(flag => flag != 0) + row, u32(0)), count: Size = 0
  for i in 0..flags.size / row {
    mask = mask_of_flags(flags, i * row)
    list_lanes(mask, u32(i * row), edit found, count, proof_only(marks), true)
    count += mask.count_ones()
  }

  found.truncate(count)
  found
}

inline fn mask_of_flags(flags: [u8], at: Size) -> u8 {
  proved require at + row <= flags.size and every flag in flags { flag <= 1 }
  claim every k in 0..row { has_bit(result, k) == (flags[at + k] == 1) }

  // The product gathers eight flags into its top byte.
  u8((flags.load_le64(at) *% 0x0102_0408_1020_4080) >> 56)
}

// Where each pick is in what `distinct` returned.
internal fn positions_in(found: [u32], limit: Size, picks: [u32]) -> List<u32> {
  claim result.size == picks.size
  claim every i, pick in picks {
    if found.has(pick) { is_item(pick, found, result[i]) }
  }

  var positions = List.filled(limit, u32(0))
  for position, pick in found {
    invariant every j in 0..position {
      found[j] < positions.size and is_item(found[j], found, positions[found[j]])
    }

    positions[pick] = u32(position)
  }

  picked(positions, picks)
}
