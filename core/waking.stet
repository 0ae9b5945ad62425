// Decides which of a block's particles move in a turn.

part of block

// Moves those particles from `paused` to `waiting`, and drops any of them that are ruled out.
fn Block.wake_for(edit self, turn: Turn, context: Context, logs: [F64], is_any_ruled_out: Bool) {
  proved require logs.size == @group.width
  claim @keeps_living(old self, logs)

  all_move = not context.program.has_meetings
    or @positions(context).all(position => turn.moves(position, context.program))
  if not all_move {
    @wake(@movers(turn, context), logs)
  } else if is_any_ruled_out {
    @wake(none, logs)
  } else {
    swap(edit @waiting, edit @paused)
  }
}

// Each particle that was paused and isn't ruled out is still in a queue.
spec fn Block.keeps_living(self, before: Block, logs: [F64]) -> Bool {
  every lane, log in logs {
    if log > impossible and before.paused.has(lane) { @is_queued(lane) }
  }
}

// With no `movers`, they all move.
fn Block.wake(edit self, movers: [Bool]?, logs: [F64]) {
  proved require logs.size == @group.width
  claim @keeps_living(old self, logs)

  var all = replace(edit @paused, Queue.new(logs.size))
  while all.pop() is some(party) {
    invariant every lane in 0..@group.width {
      Int(all.has(lane)) + Int(@paused.has(lane)) + Int(@waiting.has(lane)) <= 1
    }

    invariant every lane, log in logs {
      if log > impossible and (old @paused).has(lane) { all.has(lane) or @is_queued(lane) }
    }

    going = party.lanes.only(logs.size, lane => {
      (movers is not some(moves) or moves[lane]) and logs[lane] != impossible
    })

    @waiting.add(party.place, :listed(going))
    if movers is some(moves) {
      @paused.add(party.place, :listed(party.lanes.only(logs.size, lane => not moves[lane])))
    }
  }
}

// Whether each of the particles moves in this turn.
fn Block.movers(self, turn: Turn, context: Context) -> List<Bool> {
  var movers = List.filled(@group.width, false)
  for (position, lanes) in @crowds(context) {
    if not turn.moves(position, context.program) { continue }
    for lane in lanes.list(@group.width) { movers[lane] = true }
  }

  movers
}

internal fn Block.positions(self, context: Context) -> List<Position> {
  @crowds(context).map(((position, _)) => position)
}

// The positions that the particles are paused at, each with the lanes that are there.
fn Block.crowds(self, context: Context) -> List<(Position, Lanes)> {
  var crowds = List<(Position, Lanes)>()
  var to_split = @paused.parties.map(party => (Position { place: party.place }, party.lanes))
  while to_split.pop() is some((position, crowd)) {
    address = context.program.caller_at(position.calls.first() else position.place) else {
      crowds.push((position, crowd))
      continue
    }

    lanes = crowd.list(@group.width)
    var callers = List.filled(lanes.size, 0.0), by_caller = Map<Place, List<u32>>()
    @words.read_lanes(address, lanes, @group, context.ancestry, edit callers)
    for i, lane in lanes { by_caller.get_or_insert(to_place(callers[i]), []).push(lane) }
    for caller, members in take by_caller {
      to_split.push(
        (Position { calls: [caller] + position.calls, place: position.place }, :listed(members))
      )
    }
  }

  crowds
}
