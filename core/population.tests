import /tests/scripts
import ./meetings { with_meetings }
import ./model { Model }
import ./tracing { Past }

// All that a generated model's particles hold, and where they are.
fn Population.describe(self, names: scripts.Names, program: Program) -> Text {
  var sum = Formula.of(0)
  for i, variable in names.variables { sum = sum.plus(variable.value().times(i + 1)) }
  for i in 0..scripts.array_size { sum = sum.plus(names.array.at(i).times(i + 1)) }
  for i in 0..scripts.note_count { sum = sum.plus(names.notes.at(i).times(i + 1)) }
  places = @crew.blocks.map(block => block.paused.places())
  "{@estimate(sum, program).mean} {places} {@founders()} {@weights.log_evidence()}"
}

test "replaying its parent's draws leaves a clone as it was" (seed: Int) {
  set_time_limit(120s)
  var rng = random.new(seed), model = Model.new()
  script = if rng.chance(0.5) {
    scripts.any_script(edit rng)
  } else {
    scripts.any_script_in_step(edit rng)
  }

  names = scripts.build(script, edit model)
  (program, count) = (with_meetings(model.program), [7, 40, 140][rng.below(3)])
  var population = Population.new(program, count, seed, block_size: 128, is_taped: true)
  for _ in 1..=6 {
    _ = population.advance(program) catch :ruled_out { return }
    if not population.resample_if_uneven(0.9) { continue }
    before = population.describe(names, program)
    draws = population.latest_parents().map(parent => copy population.draws_of(parent))
    population.replay(program, draws)
    expect population.describe(names, program) == before
    for i in 0..count { expect population.draws_of(i) == draws[i] }
  }
}

// With so few particles, the new draws often take paths that the turns didn't wait for.
test "a replay stops where the trace of its draws does" (seed: Int) {
  var rng = random.new(seed), model = Model.new()
  _ = scripts.build(scripts.any_script(edit rng), edit model)
  program = with_meetings(model.program)
  var population = Population.new(program, 3, seed, block_size: 128, is_taped: true)
  for _ in 0..=rng.below(8) {
    _ = population.advance(program) catch :ruled_out { return }
  }

  past = Past { program, turns: population.turns }
  draws = List.filled_by(
    3,
    _ => past.trace((_, from) => from.draw(edit rng)).drawn_values(),
  ) catch _ {
    return
  }

  population.replay(program, draws)
  for i, tape in population.crew.blocks[0].tapes {
    expect tape.draws == draws[i] and tape.played == draws[i].size
  }
}
