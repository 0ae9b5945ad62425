// The turns that make up a step, and which particles move in each.

import ./program { Place, Program }

// Where a particle is paused. `calls` has the places that it will return to, outermost first.
internal data Position { calls: List<Place> = [], place: Place }

// Whether it's inside the branch or the loop that another particle waits at the end of.
fn Position.holds_up(self, waiting: Position, program: Program) -> Bool {
  start = program.waits_from(waiting.place) else return false
  depth = waiting.calls.size
  @calls.first_items(depth) == waiting.calls
    and start < (@calls.get(depth) else @place) < waiting.place
}

// Whether it's at a meeting that none of the others is still on the way to.
internal fn Position.is_free_among(self, others: [Position], program: Program) -> Bool {
  program.is_meeting(@place) and not others.any(other => other.holds_up(self, program))
}

// A particle that moves goes on until it observes, reaches a meeting or finishes.
internal type Turn =
  | step                     // A step begins, and all move but those that are at meetings.
  | release(List<Position>)  // Those at these positions move.
  | rest(List<Position>)     // The step ends, with the particles at these positions.

internal fn Turn.moves(self, position: Position, program: Program) -> Bool {
  match self {
    :step => not program.is_meeting(position.place)
    :release(meetings) => meetings.has(position)
    :rest(_) => false
  }
}

// Whether a particle has to move before this turn. That's only ever so on a path that a renewal has
// found, which the others didn't wait for. Otherwise it would be judged on fewer records than them.
internal fn Turn.hurries(self, position: Position, program: Program) -> Bool {
  match self {
    :step => false
    :release(meetings) => meetings.any(meeting => position.holds_up(meeting, program))
    :rest(others) => position.is_free_among(others, program)
  }
}
