// An ancestry's bookkeeping, and why pruning leaves each particle with the same ancestors.

part of ancestry

spec fn are_owners_counted(words: Map<Int, Word>, columns: [Column]) -> Bool {
  (every _, word in words {
    if word is :column(id) { id < columns.size }
  })
    and every id, column in columns {
      column.owners == words.values().count(word => word is :column(owned) and owned == id)
    }
}

spec fn are_distinct(ids: [Size]) -> Bool {
  every j, id in ids {
    every i in 0..j { ids[i] != id }
  }
}

// No column's number is listed twice, and one with an owner is listed where its birth leads.
spec fn are_at_home(
  columns: [Column],
  vacant: [Size],
  generations: [Generation],
  homes: [Int],
) -> Bool {
  homes.size == columns.size
    and are_listed_at(vacant, -1, homes)
    and (every g, generation in generations { are_listed_at(generation.columns, g, homes) })
    and every id, column in columns {
      column.owners == 0 or is_at_home(id, column, generations, homes[id])
    }
}

spec fn are_listed_at(ids: [Size], home: Int, homes: [Int]) -> Bool {
  are_distinct(ids) and every id in ids { id < homes.size and homes[id] == home }
}

spec fn is_at_home(id: Int, column: Column, generations: [Generation], home: Int) -> Bool {
  0 <= home < generations.size
    and (any listed in generations[home].columns { listed == id })
    and every g, generation in generations { (generation.birth <= column.birth) == (g <= home) }
}

spec fn vacated(homes: [Int], ids: [Size]) -> [Int] {
  opaque

  claim result.size == homes.size
  claim every id, home in result {
    home == if any each in ids { each == id } { -1 } else { homes[id] }
  }

  range_list(0, homes.size).map(id => if any each in ids { each == id } { -1 } else { homes[id] })
}

spec fn have_same_links(a: [Generation], b: [Generation]) -> Bool {
  a.size == b.size and every g, generation in a { generation.links == b[g].links }
}

spec fn are_picked<T: Exact>(items: [T], from: [T], picks: [u32]) -> Bool {
  items.size == picks.size
    and every i, pick in picks { pick < from.size and identical(items[i], from[pick]) }
}

spec fn is_cut(column: Column, before: Column, picks: [u32], is_done: Bool) -> Bool {
  column.birth == before.birth
    and column.owners == before.owners
    and if is_done {
      are_picked(column.values, before.values, picks)
    } else {
      identical(column.values, before.values)
    }
}

proof fn same_rows_below(a: [Generation], b: [Generation], top: Int, g: Int, in_a: Int, in_b: Int) {
  require 0 <= g <= top <= min(a.size, b.size), row_in(a, top, in_a) == row_in(b, top, in_b)
  require every other in 0..top { a[other].links == b[other].links }
  decreases top - g
  claim row_in(a, g, in_a) == row_in(b, g, in_b)

  if g < top { same_rows_below(a, b, top, g + 1, in_a, in_b) }
}

proof fn renumbering(
  now: [Generation],
  was: [Generation],
  g: Int,
  living: [u32],
  home: Int,
  particle: Int,
) {
  require 0 <= g < now.size == was.size, 0 <= home < was.size
  require are_picked(was[g].links, living, now[g].links)
  require g == 0 or are_picked(now[g - 1].links, was[g - 1].links, living)
  require every other, generation in now {
    other == g or other == g - 1 or generation.links == was[other].links
  }

  claim row_in(was, home, particle)
    == if home == g {
      link_at(living, row_in(now, g, particle))
    } else {
      row_in(now, home, particle)
    }
}

proof fn merging(now: [Generation], was: [Generation], g: Int, home: Int, particle: Int) {
  require 0 <= g < now.size == was.size - 1, 0 <= home < was.size
  require g == 0 or are_picked(now[g - 1].links, was[g - 1].links, was[g].links)
  require every other, generation in now {
    other == g - 1 or generation.links == was[other + Int(other >= g)].links
  }

  claim row_in(was, home, particle)
    == if home == g {
      link_at(was[g].links, row_in(now, g, particle))
    } else {
      row_in(now, home - Int(home > g), particle)
    }
}

proof fn following_in_two_parts(
  generations: [Generation],
  first: Int,
  end: Int,
  g: Int,
  particle: Int,
) {
  require 0 <= first <= first + g <= end <= generations.size
  decreases end - first - g
  claim row_in(generations[first..end], g, row_in(generations, end, particle))
    == row_in(generations, first + g, particle)

  if first + g < end {
    following_in_two_parts(generations, first, end, g + 1, particle)
  }
}
