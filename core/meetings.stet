// Decides where the particles wait for each other.
//
// If draws decide how many observations a branch or a loop makes, its particles leave it at
// different steps. Those that left first would be weighed on a later record before the others were,
// and a resampling would take that for a worse fit. So they wait at its end.

import ./alternatives { Stretch }
import ./differences { Differences }
import ./program { Place, Program }

// Makes a meeting of each join whose branch or loop can observe, and may differ between particles.
internal fn with_meetings(take program: Program) -> Program {
  var marked = take program
  observing = observing_gates(marked)
  if observing.is_empty() { return marked }
  differences = Differences.of(marked)
  var choices = Map<Place, List<Stretch>>()  // Each row of alternatives, by the place after it.
  for join in 0..marked.end() {
    :join(gate) = marked.instructions[join] else continue
    if not (observing.has(gate) and differences.has_instruction(gate)) { continue }
    stretch = Stretch.of(marked, gate, join)
    var row = choices.swap_remove(stretch.first) else []
    if not row.all(earlier => earlier.is_alternative(stretch, marked)) { row.clear() }

    // The row's last meeting is for all of it, so nobody waits at the earlier ones.
    if row.last() is some(earlier) { marked.instructions[earlier.join] = :meet(none) }
    row.push(stretch)
    marked.instructions[join] = :meet(row[0].gate)
    choices[join + 1] = row
  }

  marked.has_meetings = marked.instructions.any(instruction => instruction is :meet(_))
  marked
}

// The gates of the branches, loops and functions that can make an observation.
fn observing_gates(program: Program) -> Set<Place> {
  var observing = Set<Place>()
  for place, instruction in program.instructions {
    // A function comes before its calls, so it's already known whether it observes.
    observes = match instruction {
      :observe(_) | :insist => true
      :call(callee) => observing.has(callee.gate)
      else => false
    }

    if not observes { continue }
    var gate = program.gates[place]
    while gate is some(at) and not observing.has(at) {
      observing.add(at)
      gate = if program.instructions[at] is :define(_) { none } else { program.gates[at] }
    }
  }

  observing
}
