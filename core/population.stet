// The state of all the particles, which are divided into blocks.

import parallel
import random { Rng }
import ./ancestry { Ancestry, Bequest }
import ./columns { gather }
import ./estimate { Estimate }
import ./fault { Fault }
import ./formula { Formula }
import ./interpreter { Block, Context, fault_batch }
import ./layout { Layout }
import ./memory { Memory, MemoryUse }
import ./program { Place, Program }
import ./queue { Lanes, Queue }
import ./resampling { ParticleCount }
import ./sampling { sample }
import ./selection { Selection }
import ./weights {
  BlockSize, Tally, Threshold, Weights, are_tallies_of, is_tally_of, largest_block,
}
import ./words { Holding }

internal type Population {
  internal readonly block_size: BlockSize,
  internal readonly blocks: List<Block>,
  internal readonly ancestry: Ancestry,
  layout: Layout,
  memory: Memory?,  // This has the arrays that are in page tables, if there are any.
  internal readonly weights: Weights,
  selection: Selection,
  spare_ranks: List<u32> = [],
  resampling_stream: Rng,
}
  claim @weights.block_size == @block_size
  claim @selection.block_size == @block_size and @selection.fates.size == @blocks.size
  claim @blocks.size == @weights.count().ceil_div(@block_size)

// A smaller block isn't worth waking a core for.
const smallest_block = 512

// No answer depends on this. It aims for a multiple of four blocks, which shares out evenly.
internal fn usual_block_size(count: ParticleCount) -> BlockSize {
  claim never panics
  claim result % fault_batch == 0

  blocks = count.ceil_div(largest_block).round_up(4)
  max(count.ceil_div(blocks), smallest_block).round_up(fault_batch)
}

internal fn Population.new(
  program: Program,
  count: ParticleCount,
  seed: Int,
  block_size: BlockSize,
) -> Population {
  claim result.size() == count

  layout = Layout.of(program, count)
  Population {
    block_size,
    blocks: parallel.filled_by(count.ceil_div(block_size), k => {
      Block.new(k * block_size, min(block_size, count - k * block_size), seed)
    }),
    ancestry: Ancestry.new(),
    memory: if layout.has_pages() { Memory.new(count, program.page_count) } else { none },
    layout,
    weights: Weights.new(count, block_size),
    selection: Selection.new(count, block_size),
    resampling_stream: random.stream(seed, 0),
  }
}

internal fn Population.size(self) -> Size { @weights.count() }

// Runs each particle until it has made an observation or finished. Returns whether any made one.
internal fn Population.advance(edit self, program: Program) -> Bool fails Fault {
  context = Context { program, layout: @layout, ancestry: @ancestry }
  size = @block_size
  edit blocks = @blocks[..]
  edit memory = @memory
  @weights.weigh(
    (edit logs, best) => advance_blocks(edit blocks, size, context, edit memory, edit logs, best)
  )
  @blocks.any(block => block.has_observed)
}

// Returns each block's tally, or fails with the first block's fault.
fn advance_blocks(
  edit blocks: [Block],
  size: BlockSize,
  context: Context,
  edit memory: Memory?,
  edit logs: [F64],
  best: F64,
) -> List<Tally> fails Fault {
  proved require blocks.size == logs.size.ceil_div(size)
  claim if succeeds { are_tallies_of(result, logs, size) }

  if memory is none {
    parallel.each_index(blocks.size, k => {
      invariant every j in 0..k { is_tally_of(blocks[j].tally, logs, j, size) }

      var no_memory: Memory? = none
      blocks[k].advance(context, edit no_memory, edit logs.chunk_up_to(k, size), best)
    })
  } else {
    // The blocks share the page tables, so they take turns.
    for k in 0..blocks.size {
      invariant every j in 0..k { is_tally_of(blocks[j].tally, logs, j, size) }

      blocks[k].advance(context, edit memory, edit logs.chunk_up_to(k, size), best)
    }
  }

  for block in blocks {
    if block.fault is some(fault) { fail fault }
  }

  blocks.map(block => block.tally)
}

internal fn Population.expect_fault(edit self) {
  for edit block in @blocks { block.expect_fault() }
}

// This saves each estimate from doing it.
internal fn Population.settle(edit self) { @weights.settle() }

// Returns whether it resampled.
internal fn Population.resample_if_uneven(edit self, threshold: Threshold) -> Bool {
  claim result == (old @weights).call_for_resampling(threshold)
  claim Population.resample.calls.size == Int(result)
  claim @size() == (old self).size()

  if not @weights.is_too_uneven(threshold) { return false }
  @resample()
  true
}

fn Population.resample(edit self) {
  proved require @weights.is_settled

  var ranks = @spare_ranks.take()
  ranks.grow_to(@size(), 0)
  @selection.choose(@weights.relative(), edit @resampling_stream, edit ranks)
  if edit @memory is some(memory) {
    for particle, parent in @selection.parents(ranks) {
      if parent != particle { memory.clone(parent, u32(particle)) }
    }
  }

  var places = @parents_places(ranks)
  bequests = @bequests()
  (selection, size) = (@selection, @block_size)
  @ancestry.descend(selection.survivor_count(), edit ranks, bequests, links => {
    var kept = List.filled(selection.survivor_count(), u32(0))
    selection.fill(edit kept, (k, lanes, edit out) => gather(links[k * size..], lanes, edit out))
    kept
  })

  @spare_ranks = ranks
  @ancestry.prune_if_due()
  edit blocks = @blocks[..]
  parallel.each_index(blocks.size, k => blocks[k].inherit(replace(edit places[k], Queue.new(0))))
  @weights.level()
}

// Where each block's particles are once they've become clones.
fn Population.parents_places(self, ranks: [u32]) -> List<Queue> {
  var common: Place? = none, are_together = true
  for block in @blocks {
    for party in block.paused.parties {
      if common is some(place) and place != party.place { are_together = false }
      common = party.place
    }
  }

  if are_together and common is some(place) {
    return @blocks.map(block => Queue.all_at(place, block.group.width))
  }

  var places = List.filled(@selection.survivor_count(), Place(0))
  @selection.fill(
    edit places,
    (k, lanes, edit out) => gather(@blocks[k].paused.places(), lanes, edit out),
  )
  parallel.map(@blocks, block => {
    var queue = Queue.new(block.group.width)
    queue.add_each(Lanes.whole.list(block.group.width), i => places[ranks[block.group.first + i]])
    queue
  })
}

// A word that no model can name, with the number of the first particle that each descends from.
const founder_address = -1

// The survivors' values for each word that any block has written.
fn Population.bequests(edit self) -> List<(Int, Bequest)> {
  var bequests = List<(Int, Bequest)>(), addresses = Set<Int>(), earlier = Map<List<Holding>, Int>()
  fertile = List.filled_by(@blocks.size, k => k).filter(k => @selection.fates[k].survivors.size > 0)
  for k in fertile {
    for address, _ in @blocks[k].words.written { addresses.add(address) }
  }

  for address in addresses {
    holdings = fertile.map(k => @blocks[k].words.holding(address, @ancestry))
    if holdings[0] is :same(bits) and holdings.all(holding => holding == :same(bits)) {
      bequests.push((address, :same(F64.from_bits(bits))))
    } else if earlier.get(holdings) is some(twin) {
      bequests.push((address, :like(twin)))
    } else {
      earlier.put(holdings, address)
      var values = @ancestry.blank_values(@selection.survivor_count())
      @selection.fill(edit values, (k, lanes, edit out) => {
        @blocks[k].words.read_lanes(address, lanes, @blocks[k].group, @ancestry, edit out)
      })

      bequests.push((address, :values(values)))
    }
  }

  if @ancestry.resamplings == 0 {
    var founders = @ancestry.blank_values(@selection.survivor_count())
    @selection.fill(edit founders, (k, lanes, edit out) => {
      for i, lane in lanes { out[i] = F64(k * @block_size + lane) }
    })

    bequests.push((founder_address, :values(founders)))
  }

  bequests
}

// Which of the first particles each descends from.
internal fn Population.founders(self) -> List<u32> {
  :column(column) = @ancestry.word(founder_address) else return Lanes.whole.list(@size())
  numbers =
    @ancestry.values(column).map(x => u32(x.to_int() else panic("this is a particle's number")))
  var founders = List.filled(@size(), u32(0))
  founders.parallel_chunks(@block_size, (first, edit out) => {
    gather(
      numbers,
      @ancestry.rows_of(first, first + out.size, @ancestry.generation_of(column)),
      edit out,
    )
  })

  founders
}

internal fn Population.estimate(self, formula: Formula, program: Program) -> Estimate fails Fault {
  context = Context { program, layout: @layout, ancestry: @ancestry }
  @weights.settled(weights => {
    parts = parallel.filled_by(@blocks.size, k => {
      sample(formula, @blocks[k], weights.relative().chunk_up_to(k, @block_size), context, @memory)
    })

    Estimate.of(parts, weights.relative())
  })
}

internal fn Population.memory_use(self) -> MemoryUse {
  (inherited, links) = @ancestry.usage()
  written = @blocks.sum(block => block.group.pages.in_use() * block.group.width)
  paged = @memory?.usage() else MemoryUse { pages: 0, page_tables: 0 }
  paged.plus(words: inherited + written, links)
}
