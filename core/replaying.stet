// Gives the particles other draws, by running them again from the start of the model.

part of population

// What a particle has drawn so far.
internal fn Population.draws_of(self, particle: Size) -> [F64] {
  @blocks[particle / @block_size].tapes[particle % @block_size].draws
}

// Each particle's parent at the last resampling.
internal fn Population.latest_parents(self) -> List<u32> {
  @selection.parents(@ancestry.links() else panic("there has been a resampling"))
}

// Leaves each particle as if it had taken this many steps with these draws, which mustn't rule it
// out or cause a fault.
internal fn Population.replay(
  edit self,
  program: Program,
  steps: Size,
  take draws: List<List<F64>>,
) {
  @ancestry.forget_all_but(founder_address)
  if @memory is not none { @memory = Memory.new(@size(), program.page_count) }
  for edit block in @blocks {
    first = block.group.first
    block.rewind(List.filled_by(block.group.width, lane => Tape.of(draws[first + lane].take())))
  }

  // The weights have had these observations already, so they go to other logs.
  context = Context { program, layout: @layout, ancestry: @ancestry }
  for _ in 0..steps {
    var logs = List.filled(@weights.count(), 0.0)
    _ = advance_blocks(edit @blocks, @block_size, context, edit @memory, edit logs, 0.0) catch _ {
      panic("a try that causes a fault is turned down")
    }

    if not logs.all(log => log > impossible) { panic("a try that's ruled out is turned down") }
  }
}
