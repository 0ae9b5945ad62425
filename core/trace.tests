import random
import /tests/scripts
import ./model { Model }
import ./tracing { Past }
import ./turns { Turn }

// Runs the particle from the start, with the draws of the current try.
fn Trace.afresh(self, past: Past) -> Trace {
  past.trace((name, _) => @draws.get(name).map(id => @tried[id]) else 0.0)
}

test "changing a draw gives the trace that a new run would, up to any fork" (seed: Int) {
  var rng = random.new(seed), model = Model.new()
  _ = scripts.build(scripts.any_script(edit rng), edit model)
  past = Past { program: model.program, turns: List.filled(1 + rng.below(12), Turn.step) }
  var traced = past.trace((_, from) => from.draw(edit rng)) catch _ { return }
  for draw in traced.draws.values() {
    before = copy traced.values
    x = before[draw] + rng.normal() * [1.0, 0.001][rng.below(2)]
    fork = traced.change(draw, x, (was, _) => was.value + F64(rng.below(2))) catch _ {
      expect traced.afresh(past) fails TurnedDown { .. }
      traced.undo()
      continue
    }

    if fork is some(id) {
      (tried, fresh) = (copy traced.tried, some(traced.afresh(past)) catch _ { none })
      if fresh is some(other) {
        expect other.nodes[..id + 1] == traced.nodes[..id + 1]
        expect other.values[..id] == tried[..id] and other.values[id] != before[id]
      }

      traced.undo()
      expect traced.values == before and traced.tried == before
    } else {
      traced.keep()
      fresh = traced.afresh(past)
      expect traced.values[draw] == x
      expect traced.nodes == fresh.nodes and traced.values == fresh.values
    }
  }
}
