// The state of all the particles, which are divided into blocks.

part cloning, replaying

import parallel
import random { Rng }
import ./ancestry { Ancestry, Bequest, number_at }
import ./columns { block_start, blocks_adjoin, gather, is_item, picked }
import ./estimate { Estimate }
import ./fault { Fault }
import ./formula { Formula }
import ./block { Block, Context, fault_batch, first_fault, stay_ruled_out }
import ./layout { Layout }
import ./losses { is_wild }
import ./memory { Memory, MemoryUse }
import ./plan { are_fair_parents }
import ./program { Place, Program }
import ./queue { Lanes, Queue }
import ./resampling { ParticleCount, tickets_of }
import ./sampling { sample }
import ./selection { Selection, Source, plain_parents }
import ./streams { State, stream_at, stream_start }
import ./tape { Tape }
import ./turns { Position, Turn }
import ./weights {
  BlockSize, Tally, Threshold, Weights, are_tallies_of, impossible, is_tally_of, largest_block,
}
import ./words { Holding, holding_gives_value }

internal type Population {
  internal readonly block_size: BlockSize,
  internal readonly blocks: List<Block>,
  internal readonly ancestry: Ancestry,
  layout: Layout,
  memory: Memory?,  // This has the arrays that are in page tables, if there are any.
  internal readonly weights: Weights,
  selection: Selection,
  spare_ranks: List<u32> = [],
  internal readonly resampling_stream: Rng,
  is_taped: Bool,
  internal readonly turns: List<Turn> = [],  // All those so far, if it `is_taped`.
}
  claim @weights.block_size == @block_size
  claim @selection.block_size == @block_size and @selection.fates.size == @blocks.size
  claim @blocks.size == @weights.count().ceil_div(@block_size)
  // The blocks hold each of the particles once.
  claim are_laid_out(@blocks, @block_size, @weights.count())

spec fn are_laid_out(blocks: [Block], size: Int, count: Int) -> Bool {
  every k, block in blocks {
    block.group.first == block_start(k, size, count)
      and block.group.first + block.group.width == block_start(k + 1, size, count)
  }
}

// Nothing has faulted, and every particle that isn't ruled out is paused at a place in the model.
internal spec fn Population.is_paused(self) -> Bool {
  every block in @blocks {
    is_paused(block, @weights.logs) and block.is_at_rest(@ancestry)
  }
}

spec fn is_paused(block: Block, logs: [F64]) -> Bool {
  first = block.group.first
  block.is_idle()
    and first + block.group.width <= logs.size
    and every i in first..first + block.group.width {
      if logs[i] > impossible { block.paused.has(i - first) }
    }
}

spec fn Population.has_at(self, particle: Int, place: Place) -> Bool {
  @blocks.get(particle / @block_size) is some(block)
    and block.paused.has_at(particle % @block_size, place)
}

// What a particle has at an address that isn't in page tables.
spec fn Population.word(self, particle: Int, address: Int) -> F64 {
  block = @blocks.get(particle / @block_size) else return 0.0
  block.words.value(address, particle % @block_size, block.group, @ancestry)
}

spec fn Population.stream(self, particle: Int) -> State? {
  stream_at((try @blocks.get(particle / @block_size)).streams, particle % @block_size)
}

// Each particle has a stream of its own. Stream 0 is the resampler's.
internal spec fn Population.has_streams_of(self, seed: Int) -> Bool {
  identical(@resampling_stream, random.stream(seed, 0))
    and every i in 0..@size() { @stream(i) == random.stream(seed, i + 1).stand_in() }
}

// A smaller block isn't worth waking a core for.
const smallest_block = 512

// No answer depends on this. It aims for a multiple of four blocks, which shares out evenly.
internal fn usual_block_size(count: ParticleCount) -> BlockSize {
  claim never panics
  claim result % fault_batch == 0

  blocks = count.ceil_div(largest_block).round_up(4)
  max(count.ceil_div(blocks), smallest_block).round_up(fault_batch)
}

// The particles only record their draws and turns if it `is_taped`.
internal fn Population.new(
  program: Program,
  count: ParticleCount,
  seed: Int,
  block_size: BlockSize,
  is_taped: Bool = false,
) -> Population {
  claim result.size() == count and result.is_paused()

  claim result.has_streams_of(seed) by {
    prove every i in 0..count { result.stream(i) == stream_start(seed, i + 1) }
  }

  layout = Layout.of(program, count)
  blocks = parallel.filled_by(count.ceil_div(block_size), k => {
    Block.new(k * block_size, min(block_size, count - k * block_size), seed, is_taped)
  })

  Population {
    block_size,
    blocks,
    ancestry: Ancestry.new(),
    memory: if layout.has_pages() { Memory.new(count, program.page_count) } else { none },
    layout,
    weights: Weights.new(count, block_size),
    selection: Selection.new(count, block_size),
    resampling_stream: random.stream(seed, 0),
    is_taped,
  }
}

internal fn Population.size(self) -> Size {
  claim result == @blocks.sum(block => block.group.width)

  prove every k in 0..@blocks.size + 1 {
    @blocks[..k].sum(block => block.group.width) == block_start(k, @block_size, @weights.count())
  }

  proof blocks_adjoin(@blocks.size, @block_size, @weights.count())
  @weights.count()
}

// Runs each particle until it has made an observation, has to wait at a meeting, or has finished.
// Returns whether any made an observation.
internal fn Population.advance(edit self, program: Program) -> Bool fails Fault {
  proved require @is_paused()
  claim @size() == (old self).size()
  claim if succeeds { @is_paused() }

  context = Context { program, layout: @layout, ancestry: @ancestry }
  size = @block_size
  edit blocks = @blocks[..]
  edit memory = @memory
  var turns = List<Turn>()
  @weights.weigh((edit logs, best) => {
    take_step(edit turns, edit blocks, size, context, edit memory, edit logs, best)
  })

  if is_wild(@weights.best) {
    @weights.weigh((edit logs, best) => restore_losses(blocks, size, edit logs, best))
  }

  if @is_taped { @turns.append(turns) }
  @blocks.any(block => block.has_observed)
}

// Takes turns until no particle is free to leave a meeting. Returns each block's tally.
fn take_step(
  edit turns: List<Turn>,
  edit blocks: [Block],
  size: BlockSize,
  context: Context,
  edit memory: Memory?,
  edit logs: [F64],
  best: F64,
) -> List<Tally> fails Fault {
  proved require blocks.size == logs.size.ceil_div(size) and are_laid_out(blocks, size, logs.size)
  proved require every block in blocks {
    is_paused(block, logs) and block.is_at_rest(context.ancestry)
  }

  claim are_laid_out(blocks, size, logs.size)
  claim if succeeds {
    are_tallies_of(result, logs, size) and every block in blocks {
      is_paused(block, logs) and block.is_at_rest(context.ancestry)
    }
  }

  turns.push(:step)
  var tallies = advance_blocks(:step, edit blocks, size, context, edit memory, edit logs, best)
  while context.program.has_meetings {
    positions = positions_in(blocks, context)
    free = positions.filter(position => position.is_free_among(positions, context.program))
    if free.is_empty() {
      turns.push(:rest(positions))
      break
    }

    turn = Turn.release(free)
    tallies = advance_blocks(turn, edit blocks, size, context, edit memory, edit logs, 0.0)
    turns.push(turn)
  }

  tallies
}

fn positions_in(blocks: [Block], context: Context) -> List<Position> {
  found = parallel.map(blocks, block => block.positions(context))
  Set.of(found.flatten()).keys()
}

// Returns each block's tally.
fn restore_losses(blocks: [Block], size: BlockSize, edit logs: [F64], best: F64) -> List<Tally> {
  claim are_tallies_of(result, logs, size) and stay_ruled_out(old logs, logs)

  for k, block in blocks { block.restore_losses(edit logs.chunk_up_to(k, size), best) }
  List.filled_by(logs.size.ceil_div(size), k => Tally.of(logs.chunk_up_to(k, size)))
}

// Returns each block's tally, or fails with the first block's fault.
fn advance_blocks(
  turn: Turn,
  edit blocks: [Block],
  size: BlockSize,
  context: Context,
  edit memory: Memory?,
  edit logs: [F64],
  best: F64,
) -> List<Tally> fails Fault {
  proved require every block in blocks { block.is_at_rest(context.ancestry) }
  proved require blocks.size == logs.size.ceil_div(size)
  proved require are_laid_out(blocks, size, logs.size)
    and every block in blocks { is_paused(block, logs) }
  claim are_laid_out(blocks, size, logs.size)
  claim if succeeds {
    are_tallies_of(result, logs, size) and every block in blocks { is_paused(block, logs) }
  }

  claim if succeeds {
    every block in blocks { block.is_at_rest(context.ancestry) }
  }

  if memory is none {
    parallel.each_index(blocks.size, k => {
      invariant have_advanced(blocks, logs, size, k)

      proof blocks_adjoin(k, size, logs.size)
      var no_memory: Memory? = none
      blocks[k].advance(turn, context, edit no_memory, edit logs.chunk_up_to(k, size), best)
    })
  } else {
    // The blocks share the page tables, so they take turns.
    for k in 0..blocks.size {
      invariant have_advanced(blocks, logs, size, k)

      proof blocks_adjoin(k, size, logs.size)
      blocks[k].advance(turn, context, edit memory, edit logs.chunk_up_to(k, size), best)
      if blocks[k].fault is some(fault) { fail fault }
    }
  }

  if blocks.first_where(block => block.fault is not none)?.fault is some(fault) { fail fault }
  blocks.map(block => block.tally)
}

// The first `done` blocks have taken the step.
spec fn have_advanced(blocks: [Block], logs: [F64], size: BlockSize, done: Int) -> Bool {
  are_laid_out(blocks, size, logs.size) and every k, block in blocks {
    if k < done {
      block.group.first + block.group.width <= block_start(done, size, logs.size)
        and is_tally_of(block.tally, logs, k, size)
        and (block.fault is not none or is_paused(block, logs))
    } else {
      is_paused(block, logs)
    }
  }
}

// Call this in place of a step that's known to fault, and take no other after it.
internal fn Population.first_fault(edit self, program: Program) -> Fault {
  proved require @is_paused()
  claim @size() == (old self).size()

  context = Context { program, layout: @layout, ancestry: @ancestry }
  first_fault(edit @blocks, edit @memory, @weights.logs, context)
}

// This saves each estimate from doing it.
internal fn Population.settle(edit self) { @weights.settle() }

// Returns whether it resampled.
internal fn Population.resample_if_uneven(edit self, threshold: Threshold) -> Bool {
  proved require @is_paused()
  claim @is_paused()
  claim result == (old @weights).call_for_resampling(threshold)
  claim Population.resample.calls.size == Int(result)
  claim @size() == (old self).size()

  if not @weights.is_too_uneven(threshold) { return false }
  _ = @resample()
  true
}

// Which of the first particles each descends from.
internal fn Population.founders(self) -> List<u32> {
  :column(column) = @ancestry.word(founder_address) else return Lanes.whole.list(@size())
  numbers =
    @ancestry.values(column).map(x => u32(x.to_int() else panic("this is a particle's number")))
  var founders = List.filled(@size(), u32(0))
  founders.parallel_chunks(@block_size, (first, edit out) => {
    gather(
      numbers,
      @ancestry.rows_of(first, first + out.size, @ancestry.generation_of(column)),
      edit out,
    )
  })

  founders
}

internal fn Population.estimate(self, formula: Formula, program: Program) -> Estimate fails Fault {
  context = Context { program, layout: @layout, ancestry: @ancestry }
  @weights.settled(weights => {
    parts = parallel.filled_by(@blocks.size, k => {
      sample(formula, @blocks[k], weights.relative().chunk_up_to(k, @block_size), context, @memory)
    })

    Estimate.of(parts, weights.relative())
  })
}

internal fn Population.memory_use(self) -> MemoryUse {
  (inherited, links) = @ancestry.usage()
  written = @blocks.sum(block => block.group.pages.in_use() * block.group.width)
  paged = @memory?.usage() else MemoryUse { pages: 0, page_tables: 0 }
  recorded = @blocks.sum(block => block.tapes.sum(each => each.draws.size))
  paged.plus(words: inherited + written + recorded, links)
}
