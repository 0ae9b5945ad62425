// The code that a Model writes and that the particles run.

import ./families { Family }
import ./formula { Operation, Span }
import ./memory { page_words }

// An instruction takes its operands from the stack, in the order that they're listed here. The
// stack is empty between a model's statements, so a paused particle is just its memory and a Place.
internal type Instruction =
  | compute(Operation)
  | unload(Size)  // Leaves the word at this address, which won't be read again until it's stored.
  | store(Size)  // Takes a value, for this address.
  | store_element(Span)  // Takes an index and a value, for this array.
  | draw(Family)  // Takes two parameters, and leaves a value.
  | observe(Family)  // Takes two parameters and a value, and pauses.
  | insist  // Takes a condition, and pauses.
  | jump(Place)
  | call(Place)         // Jumps to a function, whose gate is the instruction before it.
  | jump_unless(Place)  // Takes a condition.
  | jump_back           // Takes the place that a call returns to.
  | join(Place)         // Ends the branch or the loop whose `jump_unless` is at this place.
  | meet(Place)         // A join at which a particle pauses, to wait for those that are inside.
  | check_count         // Takes a loop's count, and leaves it.
  | gap                 // Stands for an instruction until the place that it needs is known.

internal fn Instruction.operand_count(self) -> Int {
  match self {
    :compute(:number(_) | :load(_))
      | :unload(_)
      | :jump(_)
      | :call(_)
      | :join(_)
      | :meet(_)
      | :gap => 0
    :compute(:element(_) | :record(_) | :unary(_)) => 1
    :store(_) | :insist | :jump_unless(_) | :jump_back | :check_count => 1
    :compute(:binary(_)) | :store_element(_) | :draw(_) => 2
    :observe(_) => 3
  }
}

// A position in the instructions. A particle that has finished is just past the last of them.
internal type Place = u32

internal data Program {
  instructions: List<Instruction> = [],
  // For each instruction, the one that decides whether it's run. That's the test of the nearest
  // branch or loop around it, or the jump over its function.
  gates: List<Place?> = [],
  // How many of the model's instructions each one counts as. It's empty if they're the model's own.
  work: List<Size> = [],
  records: List<F64> = [],
  page_count: Size = 0,  // The size of a particle's memory.
  has_meetings: Bool = false,
}

internal fn Program.end(self) -> Place { u32(@instructions.size) }

// A join only marks a place, so it's no work.
internal fn Program.work_at(self, place: Place) -> Size {
  if @work.is_empty() {
    Int(@instructions[place] is not (:join(_) | :meet(_)))
  } else {
    @work[place]
  }
}

// If a particle that's paused here is waiting at a meeting, returns where its branch or loop
// starts. One that has finished waits for nobody.
internal fn Program.meeting_before(self, place: Place) -> Place? {
  if 0 < place < @end() and @instructions[place - 1] is :meet(start) { start } else { none }
}

internal fn Program.is_meeting(self, place: Place) -> Bool { @meeting_before(place) is not none }

// If a particle that's paused here is in a function, returns the address of its place to return to.
internal fn Program.caller_at(self, place: Place) -> Size? {
  var gate = try @gates.get(Int(place) - 1)
  while gate is some(at) {
    if @instructions[at] is :jump(after) {
      :unload(address) = @instructions[after - 2] else panic("a function ends by returning")
      return address
    }

    gate = @gates[at]
  }

  none
}

internal fn Program.emit(edit self, take instruction: Instruction, gate: Place?) {
  @instructions.push(instruction)
  @gates.push(gate)
}

// Returns the address of the first of them.
internal fn Program.allocate_pages(edit self, count: Size) -> Size {
  start = @page_count * page_words
  @page_count += count
  start
}

// A machine refuses what isn't its model's, so this only panics if two fingerprints collide.
internal fn Program.check_address(self, address: Size) {
  if address / page_words >= @page_count { panic("a variable or an array is from another model") }
}
