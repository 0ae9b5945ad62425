// What the particles have inherited: each word as it was at the last resampling.
//
// A resampling adds a generation, with a row for each survivor, and a column for each word that was
// written since the one before. A clone is just a link to its parent's row. Each row links in turn
// to its own parent's, so an ancestor's words are shared by all of its descendants. Nothing here is
// written by a particle, so all the cores can read it at once.

part proofs/ancestry

import parallel
import ./columns { distinct, extremes, gather, gather_from, picked, positions_in }

internal type Word = same(F64) | column(Size)

// Words that were set to the same values own one column together. It has a value for each row of
// its generation, and may have unused room after those.
type Column { values: List<F64>, birth: Size, owners: Size }

type Generation {
  birth: Size,  // How many resamplings came before its oldest column's.
  rows: Size,
  links: List<u32>,  // The row for each of the next generation's, or else for each particle.
  columns: List<Size>,
}

internal type Ancestry {
  words: Map<Int, Word> = Map(),
  columns: List<Column> = [],
  vacant: List<Size> = [],
  generations: List<Generation> = [],  // The oldest is first.
  internal readonly resamplings: Size = 0,
  spare: List<List<F64>> = [],
  homes: ProofOnly<List<Int>> = proof_only([]),  // Each column's generation, or -1 if it's vacant.
}
  claim are_owners_counted(@words, @columns)
  claim are_at_home(@columns, @vacant, @generations, @homes)
  claim every generation in @generations { generation.birth < @resamplings }
  claim every column in @columns { column.birth < @resamplings }

// What a particle has inherited at an address.
internal spec fn Ancestry.value(self, address: Int, particle: Int) -> F64 {
  match @word(address) {
    :same(x) => x
    :column(column) => @column_value(column, particle)
  }
}

internal spec fn Ancestry.column_value(self, column: Int, particle: Int) -> F64 {
  if not (0 <= column < @columns.size) { return 0.0 }
  number_at(@columns[column].values, @row(@homes[column], particle))
}

// The row of a particle's ancestor in a generation.
internal spec fn Ancestry.row(self, generation: Int, particle: Int) -> Int {
  row_in(@generations, generation, particle)
}

spec fn row_in(generations: [Generation], g: Int, particle: Int) -> Int {
  decreases generations.size - g

  if not (0 <= g < generations.size) { return particle }
  link_at(generations[g].links, row_in(generations, g + 1, particle))
}

// Where these have nothing to look up, the code would panic.
internal spec fn link_at(links: [u32], at: Int) -> Int {
  if 0 <= at < links.size { links[at] } else { -1 }
}

internal spec fn number_at(values: [F64], at: Int) -> F64 {
  if 0 <= at < values.size { values[at] } else { 0.0 }
}

// Every particle has inherited the same in both.
internal spec fn Ancestry.agrees_with(self, other: Ancestry) -> Bool {
  every address: Int {
    every particle: Int {
      identical(@value(address, particle), other.value(address, particle))
    }
  }
}

// They only differ in their spare lists.
internal spec fn Ancestry.is_like(self, other: Ancestry) -> Bool {
  identical(self, Ancestry { ..other, spare: @spare })
}

internal spec fn Ancestry.is_owned(self, column: Int) -> Bool {
  0 <= column < @columns.size and @columns[column].owners > 0
}

internal fn Ancestry.new() -> Ancestry { Ancestry {} }

internal fn Ancestry.word(self, address: Int) -> Word {
  claim if result is :column(column) { @is_owned(column) }

  @words.get(address) else :same(0.0)
}

internal inline fn Ancestry.values(self, column: Size) -> [F64] { @columns[column].values }

internal fn Ancestry.generation_of(self, column: Size) -> Size {
  claim if @is_owned(column) { result == @homes[column] and result < @generations.size }

  birth = @columns[column].birth
  @generations.partition_point(generation => generation.birth <= birth) - 1
}

// Each particle's row in the newest generation, if there has been a resampling.
internal fn Ancestry.links(self) -> [u32]? { (try @generations.last()).links[..] }

internal fn Ancestry.read_one(self, address: Int, particle: Size) -> F64 {
  claim identical(result, @value(address, particle))

  match @word(address) {
    :same(x) => x
    :column(column) => {
      var at = particle
      for g in reverse @generation_of(column)..@generations.size {
        invariant at == @row(g, particle)

        at = @generations[g].links[at]
      }

      @values(column)[at]
    }
  }
}

// The rows that the particles from `first` up to `end` have in a generation.
internal fn Ancestry.rows_of(self, first: Size, end: Size, generation: Size) -> List<u32> {
  claim result.size == end - first
    and every i, found in result { found == @row(generation, first + i) }

  newest = @generations.size - 1
  rows = follow(@generations[newest].links[first..end], @generations[generation..newest])
  prove every i, found in rows { found == @row(generation, first + i) } by {
    following_in_two_parts(@generations, generation, newest, 0, first + i)
  }

  rows
}

// Follows rows back through these generations, from the last to the first. Relatives are near each
// other, so it's often quicker to follow each row in their range once.
// allow(deep-input): each level has a quarter fewer rows, so there are fewer than 80.
fn follow(rows: [u32], generations: [Generation]) -> List<u32> {
  decreases rows.size
  claim result.size == rows.size and every i, at in result { at == row_in(generations, 0, rows[i]) }

  var found = rows.list(), next = List<u32>()
  for g in reverse 0..generations.size {
    invariant found.size == rows.size
      and every i, at in found { at == row_in(generations, g, rows[i]) }

    next.grow_to(rows.size, 0)
    (low, high) = if g == 0 { (u32(0), u32.max_value()) } else { extremes(found) }
    if Int(high - low) + 1 <= rows.size * 3 / 4 {
      range = follow(generations[g].links[low..Int(high) + 1], generations[..g])
      gather_from(range, low, found, edit next)
      prove every i, at in next { at == row_in(generations, 0, rows[i]) } by {
        following_in_two_parts(generations, 0, g, 0, rows[i])
      }

      return next
    }

    gather(generations[g].links, found, edit next)
    swap(edit found, edit next)
  }

  found
}

// What a word holds for the survivors of a resampling.
internal type Bequest = same(F64) | values(List<F64>) | like(Int)  // That's an earlier address.

// Returns a list for a bequest, with any values in it, and at least this many.
internal fn Ancestry.blank_values(edit self, rows: Size) -> List<F64> {
  claim @is_like(old self)

  while @spare.pop() is some(values) {
    if rows <= values.size <= rows * 4 { return values }
  }

  // With some room to spare, the list will do again for a generation that's a little larger.
  List.filled(rows + rows / 8, 0.0)
}

const most_spares = 32

// Clearing a new list would take one core as long as filling it takes them all.
fn Ancestry.recycle(edit self, take values: List<F64>) {
  if @generations.last() is some(newest)
      and values.size >= newest.rows
      and @spare.size < most_spares {
    @spare.push(values)
  }
}

// Adds a generation of survivors. `ranks` has each particle's row in it, and is swapped for a list
// to use next time. `kept` has each survivor's item of `links`.
internal fn Ancestry.descend(
  edit self,
  rows: Size,
  edit ranks: List<u32>,
  take kept: List<u32>,
  parents: ProofOnly<List<Int>>,
) {
  proved require parents.size == ranks.size
  proved require if @links() is some(links) {
    every i, parent in parents { link_at(kept, ranks[i]) == link_at(links, parent) }
  }

  claim @links() is some(links) and links == old ranks

  // Each particle has what its parent had inherited.
  claim every address: Int {
    every i, parent in parents {
      identical(@value(address, i), (old self).value(address, parent))
    }
  }

  newest = Generation { birth: @resamplings, rows, links: ranks.take(), columns: [] }
  if edit @generations.last() is some(previous) { ranks = replace(edit previous.links, kept) }
  @generations.push(newest)
  @resamplings += 1
  spec before = old @generations
  prove every g in 0..before.size {
    every i, parent in parents { row_in(@generations, g, i) == row_in(before, g, parent) }
  } by {
    same_rows_below(@generations, before, before.size - 1, g, i, parent)
  }
}

internal spec fn Ancestry.bequeathed(self, bequest: Bequest, particle: Int) -> F64 {
  match bequest {
    :same(x) => x
    :like(other) => @value(other, particle)
    :values(values) =>
      number_at(values, if @links() is some(links) { link_at(links, particle) } else { -1 })
  }
}

// Sets a word for the newest generation.
internal fn Ancestry.bequeath(edit self, address: Int, take bequest: Bequest) {
  claim @links() == (old self).links()
  claim every particle: Int {
    identical(@value(address, particle), (old self).bequeathed(bequest, particle))
  }

  claim every other: Int {
    every particle: Int {
      other == address or identical(@value(other, particle), (old self).value(other, particle))
    }
  }

  word: Word = match take bequest {
    :same(x) => :same(x)
    :like(other) => @word(other)
    :values(values) => :column(@add_column(values))
  }

  @set_word(address, word)
}

// Sets every other word to 0, as it is when a model begins.
internal fn Ancestry.forget_all_but(edit self, spared: Int) {
  claim every particle: Int {
    identical(@value(spared, particle), (old self).value(spared, particle))
  }

  for address in @words.keys() {
    if address != spared { @bequeath(address, :same(0.0)) }
  }
}

// The column is in the newest generation, and has no owner yet.
fn Ancestry.add_column(edit self, take values: List<F64>) -> Size {
  claim result < @columns.size
    and not (old self).is_owned(result)
    and identical(@columns[result].values, values)
  claim @homes[result] == @generations.size - 1
    and is_at_home(result, @columns[result], @generations, @homes[result])
  claim every id, column in old @columns {
    id == result
      or id < @columns.size and identical(@columns[id], column) and @homes[id] == (old @homes)[id]
  }

  claim have_same_links(@generations, old @generations)

  newest = @generations.size - 1
  column = Column { values, birth: @resamplings - 1, owners: 0 }
  id = @vacant.pop() else @columns.size
  @homes =
    proof_only(if id < @homes.size { @homes.with_item_at(id, newest) } else { @homes + [newest] })
  if id < @columns.size { @columns[id] = column } else { @columns.push(column) }
  @generations[newest].columns.push(id)
  id
}

// A column with no owners gives up its values at once, and its number when it's next pruned.
fn Ancestry.set_word(edit self, address: Int, word: Word) {
  proved require if word is :column(id) {
    id < @columns.size and is_at_home(id, @columns[id], @generations, @homes[id])
  }

  claim every other: Int {
    identical(@word(other), if other == address { word } else { (old self).word(other) })
  }

  claim @columns.size == old @columns.size
  claim every id, column in @columns {
    column.owners == 0 or identical(column.values, (old @columns)[id].values)
  }

  if word is :column(id) { @columns[id].owners += 1 }
  some(:column(previous)) = @words.put(address, word) else return
  @columns[previous].owners -= 1
  if @columns[previous].owners > 0 { return }
  values = @columns[previous].values.take()
  @recycle(values)
}

// Pruning waits for this many resamplings, unless the last one added this many columns.
const pruning_interval = 4
const many_columns = 16

// Families die out quickly at first and slowly later. So a generation is pruned about each time
// that its age doubles, and the work for each resampling stays small however long the run is.
internal fn Ancestry.prune_if_due(edit self) {
  // Pruning changes no word of any particle.
  claim @agrees_with(old self)

  newest = @generations.last() else return
  if @resamplings % pruning_interval != 0 and newest.columns.size < many_columns { return }
  @prune(born_since: @resamplings - (2 << @resamplings.trailing_zeros()))
}

// Drops the rows that have no descendants left. A generation that then has nearly as many rows as a
// newer one is merged into it, which keeps the way back to any word short.
fn Ancestry.prune(edit self, born_since: Int) {
  claim @agrees_with(old self)

  for g in reverse 0..max(@generations.size - 1, 0) {
    // Each generation is finished before the next is begun.
    invariant @agrees_with(old self)

    if @generations[g].birth < born_since { break }
    @drop_dead_columns(g)
    if @rows_to_keep(g) is some(living) { @keep_rows(g, living) } else { @merge_into_next(g) }
  }
}

fn Ancestry.drop_dead_columns(edit self, g: Size) {
  claim @agrees_with(old self)

  (dead, live) = (
    @generations[g].columns.filter(id => @columns[id].owners == 0),
    @generations[g].columns.filter(id => @columns[id].owners > 0),
  )
  @homes = proof_only(vacated(@homes, dead))
  @vacant.extend(dead)
  @generations[g].columns = live
  prove every other in 0..@generations.size {
    every particle: Int {
      row_in(@generations, other, particle) == row_in(old @generations, other, particle)
    }
  }
}

// The rows that have descendants. This is none if the generation is better merged, which never
// makes a column longer than it was.
fn Ancestry.rows_to_keep(self, g: Size) -> List<u32>? {
  claim if result is some(living) {
    every link in @generations[g].links { living.has(link) }
  }

  Generation { rows, links, columns, .. } = @generations[g]
  if columns.is_empty() { return none }
  living = distinct(links, rows)
  repeats = (links.size - living.size) * columns.size
  particles = @generations[@generations.size - 1].links.size
  if links.size <= min(rows, living.size * 3 / 2) and repeats <= particles { none } else { living }
}

fn Ancestry.keep_rows(edit self, g: Size, living: [u32]) {
  proved require g < @generations.size and every link in @generations[g].links { living.has(link) }
  claim @agrees_with(old self)

  @cut_columns(g, living)
  if g > 0 {
    @generations[g - 1].links = picked(@generations[g - 1].links, living)
  }

  @generations[g].links = positions_in(living, @generations[g].rows, @generations[g].links)
  @generations[g].rows = living.size
  prove every id, column in @columns {
    every particle: Int {
      column.owners == 0
        or identical(@column_value(id, particle), (old self).column_value(id, particle))
    }
  } by {
    renumbering(@generations, old @generations, g, living, @homes[id], particle)
  }
}

fn Ancestry.merge_into_next(edit self, g: Size) {
  require g + 1 < @generations.size

  claim @agrees_with(old self)

  picks = @generations[g].links.take()
  @cut_columns(g, picks)
  if g > 0 {
    @generations[g - 1].links = picked(@generations[g - 1].links, picks)
  }

  @hand_columns_on(g)
  prove every id, column in @columns {
    every particle: Int {
      column.owners == 0
        or identical(@column_value(id, particle), (old self).column_value(id, particle))
    }
  } by {
    merging(@generations, old @generations, g, (old @homes)[id], particle)
  }
}

// Removes a generation, and gives its columns to the next.
fn Ancestry.hand_columns_on(edit self, g: Size) {
  proved require g + 1 < @generations.size
  claim have_same_links(@generations, (old @generations).without(g))
  claim every id, home in old @homes { @homes[id] == home - Int(home > g) }

  generation = @generations.remove(g)
  @generations[g].birth = generation.birth
  @generations[g].columns.extend(generation.columns)
  @homes = proof_only(@homes.map(home => home - Int(home > g)))
}

// Leaves a generation's columns with just these rows.
fn Ancestry.cut_columns(edit self, g: Size, picks: [u32]) {
  claim @columns.size == old @columns.size
  claim every id, column in @columns {
    is_cut(column, (old @columns)[id], picks, @generations[g].columns.has(id))
  }

  // Doing a few at a time keeps from holding two copies of them all.
  ids = copy @generations[g].columns
  var done: Size = 0
  while done < ids.size {
    invariant every id, column in @columns {
      is_cut(column, (old @columns)[id], picks, any j in 0..done { ids[j] == id })
    }

    batch = ids[done..].first_items(32)
    var cut = parallel.map(batch, id => picked(@columns[id].values, picks))
    for i, id in batch {
      invariant every j in i..batch.size {
        are_picked(cut[j], (old @columns)[batch[j]].values, picks)
      }

      invariant every other, column in @columns {
        is_cut(column, (old @columns)[other], picks, any j in 0..done + i { ids[j] == other })
      }

      uncut = replace(edit @columns[id].values, cut[i].take())
      @recycle(uncut)
    }

    done += batch.size
  }
}

// How many values and how many links are kept.
internal fn Ancestry.usage(self) -> (Int, Int) {
  values = @generations.sum(each => each.rows * each.columns.count(id => @columns[id].owners > 0))
  (values, @generations.sum(each => each.links.size))
}
