// Gives the particles other draws, by running them again from the start of the model.

part of population

// What a particle has drawn so far.
internal fn Population.draws_of(self, particle: Size) -> [F64] {
  @crew.blocks[particle / @crew.block_size].tapes[particle % @crew.block_size].draws
}

// Each particle's parent at the last resampling.
internal fn Population.latest_parents(self) -> List<u32> {
  @selection.parents(@ancestry.links() else panic("there has been a resampling"))
}

// Leaves each particle as if it had taken the turns so far with these draws, which mustn't rule it
// out or cause a fault.
internal fn Population.replay(edit self, program: Program, take draws: List<List<F64>>) {
  proved require @is_paused()
  claim @is_paused() and @keeps_weights_and_founders(old self)

  @ancestry.forget_all_but(founder_address)
  if @crew.memory is not none { @crew.memory = Memory.new(@size(), program.page_count) }
  rewind(edit @crew.blocks, draws)
  context = Context { program, layout: @layout, ancestry: @ancestry }
  @crew.retake_turns(@turns, context)
}

internal spec fn Population.keeps_weights_and_founders(self, before: Population) -> Bool {
  identical(@weights, before.weights) and every particle: Int {
    identical(
      @ancestry.value(founder_address, particle),
      before.ancestry.value(founder_address, particle),
    )
  }
}

fn rewind(edit blocks: [Block], take draws: List<List<F64>>) {
  proved require every block in blocks { block.is_idle() and block.words.are_flushed() }
  claim every k, block in blocks { block.has_rewound((old blocks)[k]) }

  for k in 0..blocks.size {
    (first, width) = (blocks[k].group.first, blocks[k].group.width)
    blocks[k].rewind(List.filled_by(width, lane => Tape.of(draws[first + lane].take())))
  }
}
