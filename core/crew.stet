// Takes all the blocks through a step together, a turn at a time.

part of population

// All that the particles change as they run, apart from their weights.
internal type Crew {
  internal readonly block_size: BlockSize,
  count: Size,
  internal readonly blocks: List<Block>,
  memory: Memory?,  // This has the arrays that are in page tables, if there are any.
}
  claim @blocks.size == @count.ceil_div(@block_size)
  // The blocks hold each of the particles once.
  claim are_laid_out(@blocks, @block_size, @count)

spec fn are_laid_out(blocks: [Block], size: Int, count: Int) -> Bool {
  every k, block in blocks {
    block.group.first == block_start(k, size, count)
      and block.group.first + block.group.width == block_start(k + 1, size, count)
  }
}

// Nothing has faulted, and every particle that `logs` don't rule out is paused at some place.
spec fn Crew.is_paused(self, logs: [F64], ancestry: Ancestry) -> Bool {
  logs.size == @count
    and every block in @blocks { is_paused(block, logs) and block.is_at_rest(ancestry) }
}

spec fn is_paused(block: Block, logs: [F64]) -> Bool {
  first = block.group.first
  block.is_idle()
    and first + block.group.width <= logs.size
    and every i in first..first + block.group.width {
      if logs[i] > impossible { block.paused.has(i - first) }
    }
}

// Takes turns until no particle is free to leave a meeting, and adds them to `turns`. `best` is
// first subtracted from the logs. Returns each block's tally.
fn Crew.take_step(
  edit self,
  context: Context,
  edit logs: [F64],
  best: F64,
  edit turns: List<Turn>,
) -> List<Tally> fails Fault {
  proved require @is_paused(logs, context.ancestry)
  claim if succeeds { @has_moved(result, logs, context.ancestry) }

  turns.push(:step)
  var tallies = @take_turn(:step, context, edit logs, best)
  while context.program.has_meetings {
    positions = @positions(context)
    free = positions.filter(position => position.is_free_among(positions, context.program))
    if free.is_empty() {
      turns.push(:rest(positions))
      break
    }

    turn = Turn.release(free)
    tallies = @take_turn(turn, context, edit logs, 0.0)
    turns.push(turn)
  }

  tallies
}

// The particles are paused again, and these are their blocks' tallies.
spec fn Crew.has_moved(self, tallies: [Tally], logs: [F64], ancestry: Ancestry) -> Bool {
  @is_paused(logs, ancestry) and are_tallies_of(tallies, logs, @block_size)
}

// Returns each block's tally, or fails with the first block's fault.
fn Crew.take_turn(
  edit self,
  turn: Turn,
  context: Context,
  edit logs: [F64],
  best: F64,
) -> List<Tally> fails Fault {
  proved require @is_paused(logs, context.ancestry)
  claim if succeeds { @has_moved(result, logs, context.ancestry) }

  size = @block_size
  edit blocks = @blocks[..]
  if @memory is none {
    parallel.each_index(blocks.size, k => {
      invariant have_advanced(blocks, logs, size, k)

      var no_memory: Memory? = none
      blocks[k].advance(turn, context, edit no_memory, edit logs.chunk_up_to(k, size), best)
    })
  } else {
    // The blocks share the page tables, so they go one at a time.
    for k in 0..blocks.size {
      invariant have_advanced(blocks, logs, size, k)

      blocks[k].advance(turn, context, edit @memory, edit logs.chunk_up_to(k, size), best)
      if blocks[k].fault is some(fault) { fail fault }
    }
  }

  if blocks.first_where(block => block.fault is not none)?.fault is some(fault) { fail fault }
  blocks.map(block => block.tally)
}

// The first `done` blocks have taken the turn.
spec fn have_advanced(blocks: [Block], logs: [F64], size: BlockSize, done: Int) -> Bool {
  are_laid_out(blocks, size, logs.size) and every k, block in blocks {
    if k < done {
      block.group.first + block.group.width <= block_start(done, size, logs.size)
        and is_tally_of(block.tally, logs, k, size)
        and (block.fault is not none or is_paused(block, logs))
    } else {
      is_paused(block, logs)
    }
  }
}

// The different positions that the particles are paused at.
fn Crew.positions(self, context: Context) -> List<Position> {
  found = parallel.map(@blocks, block => block.positions(context))
  Set.of(found.flatten()).keys()
}

// Returns each block's tally.
fn Crew.restore_losses(self, edit logs: [F64], best: F64) -> List<Tally> {
  claim are_tallies_of(result, logs, @block_size) and stay_ruled_out(old logs, logs)

  size = @block_size
  for k, block in @blocks { block.restore_losses(edit logs.chunk_up_to(k, size), best) }
  List.filled_by(logs.size.ceil_div(size), k => Tally.of(logs.chunk_up_to(k, size)))
}

// Takes particles that have gone back to the start of the model through these turns again.
fn Crew.retake_turns(edit self, turns: [Turn], context: Context) {
  proved require @are_all_paused(context.ancestry)
  claim @are_all_paused(context.ancestry)

  for turn in turns {
    while turn is not :step {
      late = @positions(context).filter(position => turn.hurries(position, context.program))
      if late.is_empty() { break }
      @retake(:release(late), context)
    }

    if turn is not :rest(_) { @retake(turn, context) }
  }
}

// The weights have had these observations already, so they go to other logs.
fn Crew.retake(edit self, turn: Turn, context: Context) {
  proved require @are_all_paused(context.ancestry)
  claim @are_all_paused(context.ancestry)

  var logs = List.filled(@count, 0.0)
  _ = @take_turn(turn, context, edit logs, 0.0) catch _ {
    panic("a try that causes a fault is turned down")
  }

  if not logs.all(log => log > impossible) { panic("a try that's ruled out is turned down") }
}

// No particle is ruled out, so every one is paused.
spec fn Crew.are_all_paused(self, ancestry: Ancestry) -> Bool {
  every block in @blocks {
    block.is_idle()
      and block.is_at_rest(ancestry)
      and every lane in 0..block.group.width { block.paused.has(lane) }
  }
}
