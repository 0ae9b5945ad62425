// Gives the particles other draws, by running them again from the start of the model.

part of population

// What a particle has drawn so far.
internal fn Population.draws_of(self, particle: Size) -> [F64] {
  @blocks[particle / @block_size].tapes[particle % @block_size].draws
}

// Each particle's parent at the last resampling.
internal fn Population.latest_parents(self) -> List<u32> {
  @selection.parents(@ancestry.links() else panic("there has been a resampling"))
}

// Leaves each particle as if it had taken the turns so far with these draws, which mustn't rule it
// out or cause a fault.
internal fn Population.replay(edit self, program: Program, take draws: List<List<F64>>) {
  proved require @is_paused()
  claim @is_paused() and @keeps_weights_and_founders(old self)

  @ancestry.forget_all_but(founder_address)
  if @memory is not none { @memory = Memory.new(@size(), program.page_count) }
  rewind(edit @blocks, draws)
  context = Context { program, layout: @layout, ancestry: @ancestry }
  retake_turns(@turns, edit @blocks, @block_size, @weights.count(), context, edit @memory)
}

internal spec fn Population.keeps_weights_and_founders(self, before: Population) -> Bool {
  identical(@weights, before.weights) and every particle: Int {
    identical(
      @ancestry.value(founder_address, particle),
      before.ancestry.value(founder_address, particle),
    )
  }
}

fn rewind(edit blocks: [Block], take draws: List<List<F64>>) {
  proved require every block in blocks { block.is_idle() and block.words.are_flushed() }
  claim every k, block in blocks { block.has_rewound((old blocks)[k]) }

  for k in 0..blocks.size {
    (first, width) = (blocks[k].group.first, blocks[k].group.width)
    blocks[k].rewind(List.filled_by(width, lane => Tape.of(draws[first + lane].take())))
  }
}

fn retake_turns(
  turns: [Turn],
  edit blocks: [Block],
  size: BlockSize,
  count: Size,
  context: Context,
  edit memory: Memory?,
) {
  proved require blocks.size == count.ceil_div(size)
  proved require are_laid_out(blocks, size, count) and are_all_paused(blocks, context.ancestry)
  claim are_laid_out(blocks, size, count) and are_all_paused(blocks, context.ancestry)

  for turn in turns {
    while turn is not :step {
      late =
        positions_in(blocks, context).filter(position => turn.hurries(position, context.program))
      if late.is_empty() { break }
      retake(:release(late), edit blocks, size, count, context, edit memory)
    }

    if turn is not :rest(_) { retake(turn, edit blocks, size, count, context, edit memory) }
  }
}

// The weights have had these observations already, so they go to other logs.
fn retake(
  turn: Turn,
  edit blocks: [Block],
  size: BlockSize,
  count: Size,
  context: Context,
  edit memory: Memory?,
) {
  proved require blocks.size == count.ceil_div(size)
  proved require are_laid_out(blocks, size, count) and are_all_paused(blocks, context.ancestry)
  claim are_laid_out(blocks, size, count) and are_all_paused(blocks, context.ancestry)

  var logs = List.filled(count, 0.0)
  _ = advance_blocks(turn, edit blocks, size, context, edit memory, edit logs, 0.0) catch _ {
    panic("a try that causes a fault is turned down")
  }

  if not logs.all(log => log > impossible) { panic("a try that's ruled out is turned down") }
}

spec fn are_all_paused(blocks: [Block], ancestry: Ancestry) -> Bool {
  every block in blocks {
    block.is_idle()
      and block.is_at_rest(ancestry)
      and every lane in 0..block.group.width { block.paused.has(lane) }
  }
}
