// What it means for a list to have just the lanes that are marked, in order. Only proofs use this.

// How many of the first `end` marks are `wanted`.
internal spec fn count_before(marks: [Bool], wanted: Bool, end: Int) -> Int {
  claim 0 <= result <= max(end, 0)

  if end <= 0 { return 0 }
  count_before(marks, wanted, end - 1) + Int(end <= marks.size and marks[end - 1] == wanted)
}

// `lanes` begins with the lanes before `end` whose marks are `wanted`, each once and in order.
internal spec fn begins_listing(lanes: [u32], marks: [Bool], wanted: Bool, end: Int) -> Bool {
  0 <= end <= marks.size
    and count_before(marks, wanted, end) <= lanes.size
    and (every lane in 0..end {
      at = count_before(marks, wanted, lane)
      if marks[lane] == wanted { at < count_before(marks, wanted, end) and lanes[at] == lane }
    })
    and every at in 0..count_before(marks, wanted, end) {
      lanes[at] < end
        and marks[lanes[at]] == wanted
        and count_before(marks, wanted, lanes[at]) == at
    }
}

internal spec fn is_listing(lanes: [u32], marks: [Bool], wanted: Bool) -> Bool {
  lanes.size == count_before(marks, wanted, marks.size)
    and begins_listing(lanes, marks, wanted, marks.size)
}

internal proof fn counts_rise(marks: [Bool], wanted: Bool, from: Int, to: Int) {
  require from <= to
  claim count_before(marks, wanted, from) <= count_before(marks, wanted, to)
  claim if 0 <= from < min(to, marks.size) and marks[from] == wanted {
    count_before(marks, wanted, from) < count_before(marks, wanted, to)
  }
}

internal proof fn counts_add_up(marks: [Bool], end: Int) {
  require 0 <= end <= marks.size
  claim count_before(marks, true, end) + count_before(marks, false, end) == end
}

internal proof fn count_of_part(marks: [Bool], part: [Bool], wanted: Bool, first: Int, end: Int) {
  require 0 <= first, first + part.size <= marks.size, 0 <= end <= part.size
  require every i, mark in part { mark == marks[first + i] }
  claim count_before(marks, wanted, first + end)
    == count_before(marks, wanted, first) + count_before(part, wanted, end)
}
