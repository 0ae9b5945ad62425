// Makes up nests of branches, loops and functions, and copies the model at every point in them.

import particles { Distribution, Formula, Model }
import random { Rng }
import ./helpers { ending, mix_up, no_fault }

// `body` is the number of the innermost body that the copy was taken in, or 0 for none.
data Snapshot { model: Model, body: Int }

// With a `swap`, that body ends by replacing its model with the given one.
data Builder { rng: Rng, swap: Snapshot? = none, bodies: Int = 0, snapshots: List<Snapshot> = [] }

fn Builder.add_body(edit self, depth: Int, edit model: Model) {
  body = @bodies
  @bodies += 1
  @snapshots.push(Snapshot { model, body })
  for _ in 0..@rng.below(3) + Int(body == 0) {
    @add_statement(depth, edit model)
    @snapshots.push(Snapshot { model, body })
  }

  if @swap is some(other) and other.body == body { model = copy other.model }
}

fn Builder.add_statement(edit self, depth: Int, edit model: Model) {
  coin = model.draw(Distribution.bernoulli(0.5))
  match if depth == 0 { 0 } else { @rng.below(5) } {
    0 => model.observe(Distribution.normal(coin, 1), 1)
    1 => model.when(coin, (edit inner) => @add_body(depth - 1, edit inner))
    2 => model.repeat(2, (edit inner, _) => @add_body(depth - 1, edit inner))
    3 => {
      // Only one of the two closures can edit the builder, so the other has one of its own.
      var other = Builder { rng: random.new(@rng.next()), swap: @swap, bodies: @bodies + 1000 }
      model.when_else(
        coin,
        (edit inner) => @add_body(depth - 1, edit inner),
        (edit inner) => other.add_body(0, edit inner),
      )

      @snapshots.append(other.snapshots)
    }
    else => {
      function = model.function<0>((edit inner, _) => {
        @add_body(depth - 1, edit inner)
        Formula.of(1)
      })

      _ = model.call(function, [])
    }
  }
}

test "a model is refused just if it's inside a body, or left one that it wasn't in" (seed: Int) {
  var builder = Builder { rng: random.new(seed) }, model = Model.new()
  builder.add_body(2, edit model)
  bodies = Set.of(builder.snapshots.map(snapshot => snapshot.body))
  for snapshot in builder.snapshots {
    expect ending(snapshot.model, 20) == if snapshot.body == 0 { no_fault } else { mix_up }
    for body in bodies {
      var swapper = Builder { rng: random.new(seed), swap: Snapshot { ..snapshot, body } }
      var swapped = Model.new()
      swapper.add_body(2, edit swapped)
      expect ending(swapped, 20) == if snapshot.body == body { no_fault } else { mix_up }
    }
  }
}
