// The numbers that a particle has drawn, in order. With the model, they decide all else about it.

internal type Tape { internal readonly draws: List<F64>, internal readonly played: Size = 0 }

// A particle with this tape makes these draws before any of its own.
internal fn Tape.of(take draws: List<F64>) -> Tape { Tape { draws } }

// Returns the tape's next draw. If there's none left, that's `fresh`, which it records.
internal fn Tape.play(edit self, fresh: F64) -> F64 {
  if @played == @draws.size { @draws.push(fresh) }
  @played += 1
  @draws[@played - 1]
}
