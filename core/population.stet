// The state of all the particles, which are divided into blocks.

part cloning, crew, replaying

import parallel
import random { Rng }
import ./ancestry { Ancestry, Bequest, number_at }
import ./columns { block_start, blocks_adjoin, gather, is_item, picked }
import ./estimate { Estimate }
import ./fault { Fault }
import ./formula { Formula }
import ./block { Block, Context, fault_batch, first_fault, stay_ruled_out }
import ./layout { Layout }
import ./losses { is_wild }
import ./memory { Memory, MemoryUse }
import ./plan { are_fair_parents }
import ./program { Place, Program }
import ./queue { Lanes, Queue }
import ./resampling { ParticleCount, tickets_of }
import ./sampling { sample }
import ./selection { Selection, Source, plain_parents }
import ./streams { State, stream_at, stream_start }
import ./tape { Tape }
import ./turns { Position, Turn }
import ./weights {
  BlockSize, Tally, Threshold, Weights, are_tallies_of, impossible, is_tally_of, largest_block,
}
import ./words { Holding, holding_gives_value }

internal type Population {
  internal readonly crew: Crew,
  internal readonly ancestry: Ancestry,
  layout: Layout,
  internal readonly weights: Weights,
  selection: Selection,
  spare_ranks: List<u32> = [],
  internal readonly resampling_stream: Rng,
  is_taped: Bool,
  internal readonly turns: List<Turn> = [],  // All those so far, if it `is_taped`.
}
  claim @weights.block_size == @crew.block_size and @weights.count() == @crew.count
  claim @selection.block_size == @crew.block_size and @selection.fates.size == @crew.blocks.size

// Nothing has faulted, and every particle that isn't ruled out is paused at a place in the model.
internal spec fn Population.is_paused(self) -> Bool { @crew.is_paused(@weights.logs, @ancestry) }

spec fn Population.has_at(self, particle: Int, place: Place) -> Bool {
  @crew.blocks.get(particle / @crew.block_size) is some(block)
    and block.paused.has_at(particle % @crew.block_size, place)
}

// What a particle has at an address that isn't in page tables.
spec fn Population.word(self, particle: Int, address: Int) -> F64 {
  block = @crew.blocks.get(particle / @crew.block_size) else return 0.0
  block.words.value(address, particle % @crew.block_size, block.group, @ancestry)
}

spec fn Population.stream(self, particle: Int) -> State? {
  stream_at(
    (try @crew.blocks.get(particle / @crew.block_size)).streams,
    particle % @crew.block_size,
  )
}

// Each particle has a stream of its own. Stream 0 is the resampler's.
internal spec fn Population.has_streams_of(self, seed: Int) -> Bool {
  identical(@resampling_stream, random.stream(seed, 0))
    and every i in 0..@size() { @stream(i) == random.stream(seed, i + 1).stand_in() }
}

// A smaller block isn't worth waking a core for.
const smallest_block = 512

// No answer depends on this. It aims for a multiple of four blocks, which shares out evenly.
internal fn usual_block_size(count: ParticleCount) -> BlockSize {
  claim never panics
  claim result % fault_batch == 0

  blocks = count.ceil_div(largest_block).round_up(4)
  max(count.ceil_div(blocks), smallest_block).round_up(fault_batch)
}

// The particles only record their draws and turns if it `is_taped`.
internal fn Population.new(
  program: Program,
  count: ParticleCount,
  seed: Int,
  block_size: BlockSize,
  is_taped: Bool = false,
) -> Population {
  claim result.size() == count and result.is_paused()

  claim result.has_streams_of(seed) by {
    prove every i in 0..count { result.stream(i) == stream_start(seed, i + 1) }
  }

  layout = Layout.of(program, count)
  blocks = parallel.filled_by(count.ceil_div(block_size), k => {
    Block.new(k * block_size, min(block_size, count - k * block_size), seed, is_taped)
  })

  memory: Memory? = if layout.has_pages() { Memory.new(count, program.page_count) } else { none }
  Population {
    crew: Crew { block_size, count, blocks, memory },
    ancestry: Ancestry.new(),
    layout,
    weights: Weights.new(count, block_size),
    selection: Selection.new(count, block_size),
    resampling_stream: random.stream(seed, 0),
    is_taped,
  }
}

internal fn Population.size(self) -> Size {
  claim result == @crew.blocks.sum(block => block.group.width)

  prove every k in 0..@crew.blocks.size + 1 {
    @crew.blocks[..k].sum(block => block.group.width)
      == block_start(k, @crew.block_size, @weights.count())
  }

  proof blocks_adjoin(@crew.blocks.size, @crew.block_size, @weights.count())
  @weights.count()
}

// Runs each particle until it has made an observation, has to wait at a meeting, or has finished.
// Returns whether any made an observation.
internal fn Population.advance(edit self, program: Program) -> Bool fails Fault {
  proved require @is_paused()
  claim @size() == (old self).size()
  claim if succeeds { @is_paused() }

  context = Context { program, layout: @layout, ancestry: @ancestry }
  edit crew = @crew
  var turns = List<Turn>()
  @weights.weigh((edit logs, best) => crew.take_step(context, edit logs, best, edit turns))
  if is_wild(@weights.best) {
    @weights.weigh((edit logs, best) => crew.restore_losses(edit logs, best))
  }

  if @is_taped { @turns.append(turns) }
  @crew.blocks.any(block => block.has_observed)
}

// Call this in place of a step that's known to fault, and take no other after it.
internal fn Population.first_fault(edit self, program: Program) -> Fault {
  proved require @is_paused()
  claim @size() == (old self).size()

  context = Context { program, layout: @layout, ancestry: @ancestry }
  first_fault(edit @crew.blocks, edit @crew.memory, @weights.logs, context)
}

// This saves each estimate from doing it.
internal fn Population.settle(edit self) { @weights.settle() }

// Returns whether it resampled.
internal fn Population.resample_if_uneven(edit self, threshold: Threshold) -> Bool {
  proved require @is_paused()
  claim @is_paused()
  claim result == (old @weights).call_for_resampling(threshold)
  claim Population.resample.calls.size == Int(result)
  claim @size() == (old self).size()

  if not @weights.is_too_uneven(threshold) { return false }
  _ = @resample()
  true
}

// Which of the first particles each descends from.
internal fn Population.founders(self) -> List<u32> {
  :column(column) = @ancestry.word(founder_address) else return Lanes.whole.list(@size())
  numbers =
    @ancestry.values(column).map(x => u32(x.to_int() else panic("this is a particle's number")))
  var founders = List.filled(@size(), u32(0))
  founders.parallel_chunks(@crew.block_size, (first, edit out) => {
    gather(
      numbers,
      @ancestry.rows_of(first, first + out.size, @ancestry.generation_of(column)),
      edit out,
    )
  })

  founders
}

internal fn Population.estimate(self, formula: Formula, program: Program) -> Estimate fails Fault {
  context = Context { program, layout: @layout, ancestry: @ancestry }
  @weights.settled(weights => {
    parts = parallel.filled_by(@crew.blocks.size, k => {
      sample(
        formula,
        @crew.blocks[k],
        weights.relative().chunk_up_to(k, @crew.block_size),
        context,
        @crew.memory,
      )
    })

    Estimate.of(parts, weights.relative())
  })
}

internal fn Population.memory_use(self) -> MemoryUse {
  (inherited, links) = @ancestry.usage()
  written = @crew.blocks.sum(block => block.group.pages.in_use() * block.group.width)
  paged = @crew.memory?.usage() else MemoryUse { pages: 0, page_tables: 0 }
  recorded = @crew.blocks.sum(block => block.tapes.sum(each => each.draws.size))
  paged.plus(words: inherited + written + recorded, links)
}
