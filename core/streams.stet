// Draws from many random streams at once.
//
// Each stream gives just the numbers that families.stet would draw from its Rng. Vectors take the
// usual path through a draw, and the few lanes that leave it are finished by the plain code.

import masks
import random { Rng }
import cpu/simd
import cpu/simd512
import ./columns { are_distinct, mask_where, row }
import ./families { GammaShape }

type Bits = [u64; row]

// The states of a row of streams. An Rng's algorithm is xoshiro256**.
internal type Bank { a: Bits, b: Bits, c: Bits, d: Bits }

internal type State = (u64, u64, u64, u64)

spec fn Bank.state(self, k: Int) -> State {
  if 0 <= k < row { (@a[k], @b[k], @c[k], @d[k]) } else { (0, 0, 0, 0) }
}

// The state of one lane's stream.
internal spec fn stream_at(banks: [Bank], lane: Int) -> State {
  (banks.get(lane / row) else spare_bank).state(lane % row)
}

// Holds a seed's streams from number `first` on.
internal fn Bank.new(seed: Int, first: Size) -> Bank {
  claim every k in 0..row { result.state(k) == stream_start(seed, first + k) }

  var bank = spare_bank
  for k in 0..row {
    (bank.a[k], bank.b[k], bank.c[k], bank.d[k]) = stream_start(seed, first + k)
  }

  bank
}

// The random package says that a seed's streams all start from different states.
internal inline fn stream_start(seed: Int, number: Int) -> State {
  random.stream(seed, number).stand_in()
}

internal const spare_bank = Bank { a: [1; row], b: [1; row], c: [1; row], d: [1; row] }

inline fn rng_of(state: (u64, u64, u64, u64)) -> Rng {
  Rng.from_stand_in(state) else panic("a stream's state is never all zeros")
}

internal inline fn Bank.get(self, k: Int) -> Rng { rng_of((@a[k], @b[k], @c[k], @d[k])) }

internal inline fn Bank.set(edit self, k: Int, rng: Rng) {
  (@a[k], @b[k], @c[k], @d[k]) = rng.stand_in()
}

inline fn Bank.peek(self) -> Bits {
  var bits = [u64(0); row]
  for k in 0..row {
    turned = (@b[k] +% (@b[k] <<% 2)).rotate_left(7)
    bits[k] = turned +% (turned <<% 3)
  }

  bits
}

inline fn Bank.advance_where(edit self, is_drawing: fn(Int) -> Bool) {
  for k in 0..row {
    (ac, bd) = (@a[k] ^ @c[k], @b[k] ^ @d[k])
    @c[k] = if is_drawing(k) { ac ^ (@b[k] <<% 17) } else { @c[k] }
    @a[k] = if is_drawing(k) { @a[k] ^ bd } else { @a[k] }
    @b[k] = if is_drawing(k) { @b[k] ^ ac } else { @b[k] }
    @d[k] = if is_drawing(k) { bd.rotate_left(45) } else { @d[k] }
  }
}

// A stream as it was before it last advanced.
inline fn Bank.rewound(self, k: Int) -> Rng {
  bd = @d[k].rotate_right(45)
  a = @a[k] ^ bd
  mixed = @b[k] ^ @c[k]
  b = mixed ^ (mixed <<% 17) ^ (mixed <<% 34) ^ (mixed <<% 51)
  rng_of((a, b, @b[k] ^ b ^ a, bd ^ b))
}

// Copies these lanes' streams to the start of `to`.
internal simd fn gather_streams(from: [Bank], lanes: [u32], edit to: [Bank]) {
  claim every i, lane in lanes { stream_at(to, i) == stream_at(from, lane) }

  simd512.enable()
  simd.enable_gathers()
  full = lanes.size / row
  for i in 0..full {
    var at = [0; row], bank = spare_bank
    for k in 0..row { at[k] = Int(lanes[i * row + k]) }
    for k in 0..row { bank.a[k] = from[at[k] >> 3].a[at[k] & 7] }
    for k in 0..row { bank.b[k] = from[at[k] >> 3].b[at[k] & 7] }
    for k in 0..row { bank.c[k] = from[at[k] >> 3].c[at[k] & 7] }
    for k in 0..row { bank.d[k] = from[at[k] >> 3].d[at[k] & 7] }
    prove every k in 0..row { bank.state(k) == stream_at(from, lanes[i * row + k]) }
    to[i] = bank
  }

  for k, lane in lanes[full * row..] { to[full].copy_lane(k, from[lane / row], lane % row) }
}

// Puts back the streams that `gather_streams` took.
internal fn scatter_streams(from: [Bank], lanes: [u32], edit to: [Bank]) {
  proved require are_distinct(lanes)
  claim every i, lane in lanes { stream_at(to, lane) == stream_at(from, i) }
  claim every other: Size {
    stream_at(to, other) == stream_at(old to, other) or any lane in lanes { lane == other }
  }

  for i, lane in lanes { to[lane / row].copy_lane(lane % row, from[i / row], i % row) }
}

inline fn Bank.copy_lane(edit self, k: Int, from: Bank, j: Int) {
  (@a[k], @b[k], @c[k], @d[k]) = (from.a[j], from.b[j], from.c[j], from.d[j])
}

const float_step = 1.0 / 9007199254740992.0

inline fn to_float(bits: u64) -> F64 { F64(Int(bits >> 11)) * float_step }

// Even draws from 0 up to 1.
internal simd fn draw_floats(edit banks: [Bank], edit out: [F64]) {
  require out.size == banks.size * row

  simd512.enable()
  for i in 0..banks.size {
    var bank = banks[i]
    bits = bank.peek()
    bank.advance_where(_ => true)
    banks[i] = bank
    for k in 0..row { out[i * row + k] = to_float(bits[k]) }
  }
}

// The draws below note which lanes need the plain code, in a mask for this many banks at a time.
const tile = 64

inline fn for_each_marked(marks: [u8; tile], visit: fn(Int)) {
  for word in 0..tile / 8 {
    var mask = marks.load_le64(word * 8)
    while mask != 0 {
      visit(word * 64 + masks.first_set_bit(mask))
      mask = masks.clear_first_set_bit(mask)
    }
  }
}

// Rng.normal is a ziggurat. A draw's low byte picks a layer, and its high bits pick a point across
// that layer's width. The point is the answer if it's within the next layer's width too. The widths
// are found by asking Rng.normal for a point near the middle of each layer.
const layer_widths: [F64; 257] = measure_layers()

fn measure_layers() -> [F64; 257] {
  (ninth, fifth) = (u64(0x8e38_e38e_38e3_8e39), u64(0xcccc_cccc_cccc_cccd))  // Modulo 2^64.
  var widths = [0.0; 257]
  for layer in 0..256 {
    bits = (u64(1) << 63) | (u64(1) << 43) | u64(layer)
    var rng = rng_of((ninth, (bits *% ninth).rotate_right(7) *% fifth, fifth, ninth))
    widths[layer] = rng.normal() * F64(1 << 20)
  }

  widths
}

// Normal draws with a mean of 0 and a deviation of 1.
internal simd fn draw_normals(edit banks: [Bank], edit out: [F64]) {
  require out.size == banks.size * row

  simd512.enable()
  simd.enable_gathers()
  for start in 0..banks.size by tile {
    var outside = [u8(0); tile]
    for i in start..min(start + tile, banks.size) {
      var bank = banks[i], points = [0.0; row], limits = [0.0; row]
      bits = bank.peek()
      bank.advance_where(_ => true)
      banks[i] = bank
      for k in 0..row { points[k] = layer_widths[Int(bits[k] & 255)] }
      for k in 0..row { limits[k] = layer_widths[Int(bits[k] & 255) + 1] }
      for k in 0..row {
        points[k] *= F64(Int(bits[k] >> 11)) * (2.0 * float_step) - 1.0
      }

      for k in 0..row { out[i * row + k] = points[k] }
      outside[i - start] = mask_where(k => points[k].abs() >= limits[k])
    }

    for_each_marked(outside, lane => {
      out[start * row + lane] = redraw_normal(edit banks[start + lane / row], lane % row)
    })
  }
}

fn redraw_normal(edit bank: Bank, k: Int) -> F64 {
  var rng = bank.rewound(k)
  x = rng.normal()
  bank.set(k, rng)
  x
}

// Gamma draws with a scale of 1.
internal simd fn draw_gammas(shape: GammaShape, edit banks: [Bank], edit out: [F64]) {
  require out.size == banks.size * row

  simd512.enable()
  draw_normals(edit banks, edit out)
  (center, spread) = (shape.center, shape.spread)
  for start in 0..banks.size by tile {
    var unsure = [u8(0); tile]
    for i in start..min(start + tile, banks.size) {
      var bank = banks[i], xs = [0.0; row], roots = [0.0; row], room = [0.0; row]
      bits = bank.peek()
      bank.advance_where(_ => true)
      banks[i] = bank
      for k in 0..row { xs[k] = out[i * row + k] }
      for k in 0..row {
        roots[k] = 1.0 + spread * xs[k]
        room[k] = room_to_accept(center, spread * xs[k], to_float(bits[k]))
      }

      for k in 0..row {
        xs[k] = if room[k] > 0.0 { center * (roots[k] * roots[k] * roots[k]) } else { xs[k] }
      }

      for k in 0..row { out[i * row + k] = xs[k] }
      unsure[i - start] = ~mask_where(k => room[k] > 0.0)
    }

    for_each_marked(unsure, lane => {
      at = start * row + lane
      out[at] = finish_gamma(shape, out[at], edit banks[at / row], at % row)
    })
  }
}

// If this is above 0, GammaShape.attempt is sure to accept a root of 1 + t with an even draw of
// 1 - float. Its test is ln(1 - float) < 3 * center * (ln(1 + t) - t + t^2 / 2 - t^3 / 3). The left
// side is at most -float, and the right is at least -0.75 * center * t^4 / min(1, 1 + t). The
// margin is a thousand times what rounding can do to either.
inline fn room_to_accept(center: F64, t: F64, float: F64) -> F64 {
  spare = float - 1e-10 * (1.0 + center)
  (if spare > 0.0 { spare } else { 0.0 }) * (1.0 + (if t < 0.0 { t } else { 0.0 }))
    - 0.75 * center * ((t * t) * (t * t))
}

fn finish_gamma(shape: GammaShape, x: F64, edit bank: Bank, k: Int) -> F64 {
  var rng = bank.rewound(k)
  gamma = shape.attempt(x, edit rng) else shape.draw(edit rng)
  bank.set(k, rng)
  gamma
}

// Takes e to the minus each lane's mean in `out`, and replaces it with a Poisson draw.
internal simd fn draw_few_events(edit banks: [Bank], edit out: [F64]) {
  require out.size == banks.size * row

  simd512.enable()
  for i in 0..banks.size {
    var bank = banks[i], limits = [0.0; row], products = [0.0; row], events = [0.0; row]
    first = bank.peek()
    bank.advance_where(_ => true)
    for k in 0..row { limits[k] = out[i * row + k] }
    for k in 0..row { products[k] = 1.0 - to_float(first[k]) }
    loop {
      // Two events at a time make the end of the loop easier to predict.
      add_event(edit bank, limits, edit products, edit events)
      add_event(edit bank, limits, edit products, edit events)
      if mask_where(k => products[k] > limits[k]) == 0 { break }
    }

    banks[i] = bank
    for k in 0..row { out[i * row + k] = events[k] }
  }
}

// A product that has reached its limit can only fall further, so it needs no test of its own.
inline fn add_event(
  edit bank: Bank,
  limits: [F64; row],
  edit products: [F64; row],
  edit events: [F64; row],
) {
  bits = bank.peek()
  bank.advance_where(k => products[k] > limits[k])
  for k in 0..row {
    events[k] = if products[k] > limits[k] { events[k] + 1.0 } else { events[k] }
    products[k] *= 1.0 - to_float(bits[k])
  }
}
