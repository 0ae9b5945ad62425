// Decides how each array is kept.
//
// If all the particles always use an array at the same index, each of its elements is kept as a
// variable is, in a column. So is each element of a table that they all fill alike, however they
// read it. Any other array would need a column for whatever any particle wrote, so it's kept in
// page tables, where a particle only pays for its own writes.
//
// This counts on the program's meetings, which bring the particles together after each branch.

import ./differences { Differences }
import ./formula { Span }
import ./program { Program }

// With fewer particles than this, a column's bookkeeping is larger than its values.
const fewest_for_columns = 16

internal type Layout { paged: Set<Size> }

internal fn Layout.is_paged(self, array: Span) -> Bool { @has_pages() and @paged.has(array.start) }

internal fn Layout.has_pages(self) -> Bool { not @paged.is_empty() }

internal fn Layout.of(program: Program, particles: Size) -> Layout {
  arrays = Set.of(program.instructions.filter_map(instruction => {
    if instruction is :compute(:element(array)) | :store_element(array) {
      array.start
    } else {
      none
    }
  }))

  if arrays.is_empty() or particles < fewest_for_columns { return Layout { paged: arrays } }
  differences = Differences.of(program)
  paged = arrays.filter(start => {
    differences.has(:writes(start))
      or differences.has(:reads(start)) and differences.has(:contents(start))
  })

  Layout { paged }
}
