// What the particles have inherited: each word as it was at the last resampling.
//
// A resampling adds a generation, with a row for each survivor, and a column for each word that was
// written since the one before. A clone is just a link to its parent's row. Each row links in turn
// to its own parent's, so an ancestor's words are shared by all of its descendants. Nothing here is
// written by a particle, so all the cores can read it at once.

import parallel
import ./columns { distinct, extremes, gather, gather_from, picked, positions_in }

internal type Word = same(F64) | column(Size)

// Words that were set to the same values own one column together. It has a value for each row of
// its generation, and may have unused room after those.
type Column { values: List<F64>, birth: Size, owners: Size }

type Generation {
  birth: Size,  // How many resamplings came before its oldest column's.
  rows: Size,
  links: List<u32>,  // The row for each of the next generation's, or else for each particle.
  columns: List<Size>,
}

internal type Ancestry {
  words: Map<Int, Word> = Map(),
  columns: List<Column> = [],
  vacant: List<Size> = [],
  generations: List<Generation> = [],  // The oldest is first.
  internal readonly resamplings: Size = 0,
  spare: List<List<F64>> = [],
}

internal fn Ancestry.new() -> Ancestry { Ancestry {} }

internal fn Ancestry.word(self, address: Int) -> Word { @words.get(address) else :same(0.0) }

internal inline fn Ancestry.values(self, column: Size) -> [F64] { @columns[column].values }

internal fn Ancestry.generation_of(self, column: Size) -> Size {
  birth = @columns[column].birth
  @generations.partition_point(generation => generation.birth <= birth) - 1
}

internal fn Ancestry.read_one(self, address: Int, particle: Size) -> F64 {
  match @word(address) {
    :same(x) => x
    :column(column) => {
      var at = particle
      for generation in reverse @generations[@generation_of(column)..] { at = generation.links[at] }
      @values(column)[at]
    }
  }
}

// The rows that the particles from `first` up to `end` have in a generation.
internal fn Ancestry.rows_of(self, first: Size, end: Size, generation: Size) -> List<u32> {
  newest = @generations.size - 1
  follow(@generations[newest].links[first..end], @generations[generation..newest])
}

// Follows rows back through these generations, from the last to the first. Relatives are near each
// other, so it's often quicker to follow each row in their range once.
// allow(deep-input): each level has a quarter fewer rows, so there are fewer than 80.
fn follow(rows: [u32], generations: [Generation]) -> List<u32> {
  decreases rows.size

  var found = rows.list(), next = List<u32>()
  for g in reverse 0..generations.size {
    next.grow_to(rows.size, 0)
    (low, high) = if g == 0 { (u32(0), u32.max_value()) } else { extremes(found) }
    if Int(high - low) + 1 <= rows.size * 3 / 4 {
      range = follow(generations[g].links[low..Int(high) + 1], generations[..g])
      gather_from(range, low, found, edit next)
      return next
    }

    gather(generations[g].links, found, edit next)
    swap(edit found, edit next)
  }

  found
}

// What a word holds for the survivors of a resampling.
internal type Bequest = same(F64) | values(List<F64>) | like(Int)  // That's an earlier address.

// Returns a list for a bequest, with any values in it, and at least this many.
internal fn Ancestry.blank_values(edit self, rows: Size) -> List<F64> {
  while @spare.pop() is some(values) {
    if rows <= values.size <= rows * 4 { return values }
  }

  // With some room to spare, the list will do again for a generation that's a little larger.
  List.filled(rows + rows / 8, 0.0)
}

const most_spares = 32

// Clearing a new list would take one core as long as filling it takes them all.
fn Ancestry.recycle(edit self, take values: List<F64>) {
  if @generations.last() is some(newest)
      and values.size >= newest.rows
      and @spare.size < most_spares {
    @spare.push(values)
  }
}

// Adds a generation of survivors. `ranks` has each particle's row in it, and is swapped for a list
// to use next time. `of_survivors` picks their items from a list with one for each particle.
internal fn Ancestry.descend(
  edit self,
  rows: Size,
  edit ranks: List<u32>,
  take bequests: List<(Int, Bequest)>,
  of_survivors: fn([u32]) -> List<u32>,
) {
  var newest = Generation { birth: @resamplings, rows, links: ranks.take(), columns: [] }
  if edit @generations.last() is some(previous) {
    links = of_survivors(previous.links)
    ranks = replace(edit previous.links, links)
  }

  for (address, bequest) in take bequests {
    word: Word = match take bequest {
      :same(x) => :same(x)
      :like(other) => @word(other)
      :values(values) => {
        column = @add_column(Column { values, birth: @resamplings, owners: 0 })
        newest.columns.push(column)
        :column(column)
      }
    }

    if word is :column(column) { @columns[column].owners += 1 }
    if @words.put(address, word) is some(:column(column)) { @remove_owner(column) }
  }

  @generations.push(newest)
  @resamplings += 1
}

fn Ancestry.add_column(edit self, take column: Column) -> Size {
  if @vacant.pop() is some(id) {
    @columns[id] = column
    return id
  }

  @columns.push(column)
  @columns.size - 1
}

// A column with no owners gives up its values at once, and its number when it's next pruned.
fn Ancestry.remove_owner(edit self, id: Size) {
  @columns[id].owners -= 1
  if @columns[id].owners > 0 { return }
  values = @columns[id].values.take()
  @recycle(values)
}

// Pruning waits for this many resamplings, unless the last one added this many columns.
const pruning_interval = 4
const many_columns = 16

// Families die out quickly at first and slowly later. So a generation is pruned about each time
// that its age doubles, and the work for each resampling stays small however long the run is.
internal fn Ancestry.prune_if_due(edit self) {
  newest = @generations.last() else return
  if @resamplings % pruning_interval != 0 and newest.columns.size < many_columns { return }
  @prune(born_since: @resamplings - (2 << @resamplings.trailing_zeros()))
}

// Drops the rows that have no descendants left. A generation that then has nearly as many rows as a
// newer one is merged into it, which keeps the way back to any word short.
fn Ancestry.prune(edit self, born_since: Int) {
  var host = @generations.pop() else return
  particles = host.links.size
  var kept = List<Generation>()
  var picks = List<u32>()
  var jobs = List<Job>()
  var all_picks = List<List<u32>>()

  // `picks` has a row of the generation at hand for each of the host's.
  while @generations.size > 0 {
    var generation = @generations.remove(@generations.size - 1)
    picks = if all_picks.last() is some(rows) {
      picked(generation.links, rows)
    } else {
      generation.links.take()
    }

    if generation.birth < born_since {
      generation.links = picks
      @generations.push(generation)
      break
    }

    @drop_dead_columns(edit generation.columns)
    for id in generation.columns { jobs.push(Job { id, picks: all_picks.size }) }

    if renumber(generation, edit picks, particles) is some(links) {
      next = Generation {
        birth: generation.birth,
        rows: picks.size,
        links,
        columns: take generation.columns,
      }

      kept.push(replace(edit host, next))
    } else {
      host.birth = generation.birth
      host.columns.extend(generation.columns)
    }

    all_picks.push(picks)
  }

  @generations.push(host)
  while kept.pop() is some(generation) { @generations.push(generation) }

  // Doing a few at a time keeps from holding two copies of them all.
  for batch in jobs.chunks(32) {
    var cut = parallel.map(batch, job => picked(@columns[job.id].values, all_picks[job.picks]))
    for i, job in batch {
      uncut = replace(edit @columns[job.id].values, cut[i].take())
      @recycle(uncut)
    }
  }
}

// A column that's being cut down to some of its rows.
data Job { id: Size, picks: Size }

fn Ancestry.drop_dead_columns(edit self, edit ids: List<Size>) {
  for id in ids {
    if @columns[id].owners == 0 { @vacant.push(id) }
  }

  ids.retain(id => @columns[id].owners > 0)
}

// Leaves each of the rows in `picks` once, and returns where each pick went. It returns none
// instead if the generation is better merged, which never makes a column longer than it was.
fn renumber(generation: Generation, edit picks: List<u32>, particles: Size) -> List<u32>? {
  if generation.columns.is_empty() { return none }
  living = distinct(picks, generation.rows)
  repeats = (picks.size - living.size) * generation.columns.size
  if picks.size <= min(generation.rows, living.size * 3 / 2) and repeats <= particles {
    return none
  }

  links = positions_in(living, generation.rows, picks)
  picks = living
  links
}

// How many values and how many links are kept.
internal fn Ancestry.usage(self) -> (Int, Int) {
  values = @generations.sum(each => each.rows * each.columns.count(id => @columns[id].owners > 0))
  (values, @generations.sum(each => each.links.size))
}
