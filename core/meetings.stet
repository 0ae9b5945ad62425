// Decides where the particles wait for each other.
//
// If draws decide how many observations a branch or a loop makes, its particles leave it at
// different steps. Those that left first would be weighed on a later record before the others were,
// and a resampling would take that for a worse fit. So they wait at its end.

import ./alternatives { Stretch }
import ./differences { Differences }
import ./program { Place, Program }

// Makes a meeting of each join whose branch or loop can observe, and may differ between particles.
internal fn with_meetings(take program: Program) -> Program {
  var paced = take program
  observing = observing_gates(paced)
  if observing.is_empty() { return paced }
  differences = Differences.of(paced)
  var choices = Map<Place, List<Stretch>>()  // Each row of alternatives, by the place after it.
  for join in 0..paced.end() {
    :join(start) = paced.instructions[join] else continue
    if not (observing.has(start) and differences.has_instruction(start)) { continue }
    stretch = Stretch.of(paced, start, join)
    var row = choices.swap_remove(stretch.first) else []
    if not row.all(earlier => earlier.is_alternative(stretch, paced)) { row.clear() }

    // The row's last meeting is for all of it, and the others have nothing inside to wait for.
    if row.last() is some(earlier) { paced.instructions[earlier.join] = :meet(earlier.join) }
    row.push(stretch)
    paced.instructions[join] = :meet(row[0].start)
    choices[join + 1] = row
  }

  paced.has_meetings = paced.instructions.any(instruction => instruction is :meet(_))
  paced
}

// The gates of the branches, loops and functions that can make an observation.
fn observing_gates(program: Program) -> Set<Place> {
  var observing = Set<Place>()
  for place, instruction in program.instructions {
    // A function comes before its calls, so it's already known whether it observes.
    observes = match instruction {
      :observe(_) | :insist => true
      :call(entry) => observing.has(entry - 1)
      else => false
    }

    if not observes { continue }
    var gate = program.gates[place]
    while gate is some(at) and not observing.has(at) {
      observing.add(at)
      gate = if program.instructions[at] is :jump_unless(_) { program.gates[at] } else { none }
    }
  }

  observing
}
