// Why a row of lanes can be listed by looking its mask up in a table.

part of columns

type Bit = Int where 0 <= it <= row

fn has_bit(mask: u8, k: Bit) -> Bool { (u32(mask) >> k) & 1 == 1 }

fn bits_below(mask: u8, k: Bit) -> Int { (u32(mask) & ((u32(1) << k) - 1)).count_ones() }

fn has_right_entry(mask: u8, k: Size) -> Bool {
  require k < row

  bit = set_bits[mask][k]
  (k >= mask.count_ones() or bit < row and has_bit(mask, bit) and bits_below(mask, bit) == k)
    and (not has_bit(mask, k)
      or bits_below(mask, k) < mask.count_ones() and set_bits[mask][bits_below(mask, k)] == k)
}

fn has_right_entries() -> Bool {
  claim if result {
    every mask in 0..256 {
      every k in 0..row { has_right_entry(u8(mask), k) }
    }
  }

  every mask in 0..256 {
    every k in 0..row { has_right_entry(u8(mask), k) }
  }
}

// The build checks the whole table.
const is_table_right: Bool = has_right_entries()

proof fn entry_is_right(mask: u8, k: Int) {
  require 0 <= k < row
  claim has_right_entry(mask, k)

  prove is_table_right
  prove has_right_entries()
}

proof fn flipping_bits(mask: u8) {
  claim every k in 0..8 { has_bit(~mask, k) != has_bit(mask, k) }
  claim (~mask).count_ones() == row - mask.count_ones()
}

spec fn is_mask_of(mask: u8, marks: [Bool], wanted: Bool, first: Int) -> Bool {
  0 <= first <= marks.size - row
    and every k in 0..row { has_bit(mask, k) == (marks[first + k] == wanted) }
}

proof fn counting_a_row(marks: [Bool], wanted: Bool, first: Int, mask: u8, k: Int) {
  require is_mask_of(mask, marks, wanted, first), 0 <= k <= row
  claim count_before(marks, wanted, first + k)
    == count_before(marks, wanted, first) + bits_below(mask, k)

  if k > 0 { counting_a_row(marks, wanted, first, mask, k - 1) }
}

proof fn listing_a_row(
  before: [u32],
  after: [u32],
  marks: [Bool],
  wanted: Bool,
  first: Int,
  mask: u8,
) {
  count = count_before(marks, wanted, first)

  require is_mask_of(mask, marks, wanted, first), begins_listing(before, marks, wanted, first)
  require count + row <= after.size, every at in 0..count { after[at] == before[at] }
  require every at in count..count + row { after[at] == first + set_bits[mask][at - count] }

  claim count_before(marks, wanted, first + row) == count + mask.count_ones()
  claim begins_listing(after, marks, wanted, first + row)

  prove every at in count..count + mask.count_ones() {
    after[at] < first + row
      and marks[after[at]] == wanted
      and count_before(marks, wanted, after[at]) == at
  } by {
    entry_is_right(mask, at - count)
    counting_a_row(marks, wanted, first, mask, set_bits[mask][at - count])
  }
}
