// Makes up nests of blocks, and copies the model at every point in them.

import particles { Distribution, Formula, Model }
import random { Rng }
import ./helpers { ending, mix_up, no_fault }

// `block` is the number of the innermost one that the copy was taken in, or 0 for none.
data Snapshot { model: Model, block: Int }

// With a `swap`, that block ends by replacing its model with the given one.
data Builder { rng: Rng, swap: Snapshot? = none, blocks: Int = 0, snapshots: List<Snapshot> = [] }

fn Builder.add_block(edit self, depth: Int, edit model: Model) {
  block = @blocks
  @blocks += 1
  @snapshots.push(Snapshot { model, block })
  for _ in 0..@rng.below(3) + Int(block == 0) {
    @add_statement(depth, edit model)
    @snapshots.push(Snapshot { model, block })
  }

  if @swap is some(other) and other.block == block { model = copy other.model }
}

fn Builder.add_statement(edit self, depth: Int, edit model: Model) {
  coin = model.draw(Distribution.bernoulli(0.5))
  match if depth == 0 { 0 } else { @rng.below(5) } {
    0 => model.observe(Distribution.normal(coin, 1), 1)
    1 => model.when(coin, (edit body) => @add_block(depth - 1, edit body))
    2 => model.repeat(2, (edit body, _) => @add_block(depth - 1, edit body))
    3 => {
      // Only one of the two closures can edit the builder, so the other has one of its own.
      var other = Builder { rng: random.new(@rng.next()), swap: @swap, blocks: @blocks + 1000 }
      model.when_else(
        coin,
        (edit body) => @add_block(depth - 1, edit body),
        (edit body) => other.add_block(0, edit body),
      )

      @snapshots.append(other.snapshots)
    }
    else => {
      function = model.function<0>((edit body, _) => {
        @add_block(depth - 1, edit body)
        Formula.of(1)
      })

      _ = model.call(function, [])
    }
  }
}

test "a model is refused just if it's inside a block, or left one that it wasn't in" (seed: Int) {
  var builder = Builder { rng: random.new(seed) }, model = Model.new()
  builder.add_block(2, edit model)
  blocks = Set.of(builder.snapshots.map(snapshot => snapshot.block))
  for snapshot in builder.snapshots {
    expect ending(snapshot.model, 20) == if snapshot.block == 0 { no_fault } else { mix_up }
    for block in blocks {
      var swapper = Builder { rng: random.new(seed), swap: Snapshot { ..snapshot, block } }
      var swapped = Model.new()
      swapper.add_block(2, edit swapped)
      expect ending(swapped, 20) == if snapshot.block == block { no_fault } else { mix_up }
    }
  }
}
