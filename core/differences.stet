// Finds what may differ from one particle to the next, by following the draws through a program.

import ./program { Program }

internal type Difference =
  | draws
  | instruction(Int)  // Its value, or whether it's run.
  | contents(Size)    // Those of the variable or the array at this address.
  | reads(Size)       // Which elements of this array are read.
  | writes(Size)      // Which are written.

internal fn differences_in(program: Program) -> Set<Difference> {
  var causes = Causes.of(program), found = Set<Difference>(), to_visit: List<Difference> = [:draws]
  while to_visit.pop() is some(cause) {
    found.add(cause)
    if causes.effects.swap_remove(cause) is some(effects) { to_visit.extend(effects) }
  }

  found
}

type Causes { effects: Map<Difference, List<Difference>> = Map() }

fn Causes.add(edit self, cause: Difference, effect: Difference) {
  @effects.get_or_insert(cause, []).push(effect)
}

fn Causes.of(program: Program) -> Causes {
  var causes = Causes {}, stack = List<Difference>()
  for place, instruction in program.instructions {
    here = Difference.instruction(place)
    operands = stack.split_off(stack.size - instruction.operand_count())
    for operand in operands { causes.add(operand, here) }
    gate = program.gates[place].map(at => Difference.instruction(at))
    if instruction is :compute(_) | :unload(_) | :draw(_) | :check_count {
      stack.push(here)
    } else if gate is some(cause) {
      causes.add(cause, here)
    }

    match instruction {
      :draw(_) => causes.add(:draws, here)
      :compute(:load(address)) | :unload(address) => causes.add(:contents(address), here)
      :store(address) => causes.add(here, :contents(address))
      :compute(:element(array)) => {
        causes.add(:contents(array.start), here)
        causes.add(operands[0], :reads(array.start))
      }
      :store_element(array) => {
        causes.add(here, :contents(array.start))
        causes.add(operands[0], :writes(array.start))
        if gate is some(cause) { causes.add(cause, :writes(array.start)) }
      }
      :call(entry) => causes.add(here, :instruction(Int(entry) - 1))
      :compute(_) | :observe(_) | :insist | :check_count | :gap => {}
      :jump(_) | :jump_unless(_) | :jump_back | :join(_) | :meet(_) => {}
    }
  }

  causes
}
