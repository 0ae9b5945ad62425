// The code that a Model writes and that the particles run.

import ./families { Family }
import ./formula { Operation, Span }
import ./memory { page_words }

// An instruction takes its operands from the stack, in the order that they're listed here. The
// stack is empty between a model's statements, so a paused particle is just its memory and a Place.
internal type Instruction =
  | compute(Operation)
  | unload(Size)  // Leaves the word at this address, which won't be read again until it's stored.
  | store(Size)  // Takes a value, for this address.
  | store_element(Span)  // Takes an index and a value, for this array.
  | draw(Family)  // Takes two parameters, and leaves a value.
  | observe(Family)  // Takes two parameters and a value, and pauses.
  | insist  // Takes a condition, and pauses.
  | jump_unless(Outline)  // Takes a condition. It's the gate of a branch or a loop.
  | jump(Place)  // Skips the second side of a branch.
  | next_pass(Place)  // Goes back to a loop's test.
  | join(Place)  // Ends the branch or the loop whose gate is at this place.
  // A join at which a particle pauses, to wait for any that are between this place and it. With no
  // place, it waits for nobody.
  | meet(Place?)
  | check_count          // Takes a loop's count, and leaves it.
  | define(Definition)   // Jumps over a function. It's that function's gate.
  | return_place(Place)  // Leaves the place that a call will return to.
  | call(Callee)
  | jump_back  // Takes the place that a call returns to.
  | gap        // Stands for an instruction until the place that it needs is known.

// What's noted of a branch or a loop as it's written, so that nothing has to be guessed from jumps.
internal data Outline {
  kind: Kind,
  // It begins at `first`, with the formula for its condition or its count.
  first: Place,
  formula_end: Place,
  otherwise: Place,  // Where a particle goes if the gate's condition is 0.
}

internal type Kind = when | when_else | repeat

// `caller` is the address of the variable that has the place to return to.
internal data Definition { end: Place, caller: Size }

internal data Callee { gate: Place, entry: Place }

internal fn Instruction.operand_count(self) -> Int {
  match self {
    :compute(:number(_) | :load(_)) | :unload(_) | :return_place(_) => 0
    :jump(_) | :next_pass(_) | :join(_) | :meet(_) | :define(_) | :call(_) | :gap => 0
    :compute(:element(_) | :record(_) | :unary(_)) => 1
    :store(_) | :insist | :jump_unless(_) | :jump_back | :check_count => 1
    :compute(:binary(_)) | :store_element(_) | :draw(_) => 2
    :observe(_) => 3
  }
}

internal fn Instruction.leaves_value(self) -> Bool {
  match self {
    :compute(_) | :unload(_) | :draw(_) | :check_count | :return_place(_) => true
    :store(_) | :store_element(_) | :observe(_) | :insist => false
    :jump_unless(_) | :jump(_) | :next_pass(_) | :join(_) | :meet(_) => false
    :define(_) | :call(_) | :jump_back | :gap => false
  }
}

// The same instruction, for a program in which each place has moved to the one that's listed for
// it. Returns none if it holds no place.
internal fn Instruction.moved(self, places: [Place]) -> Instruction? {
  match self {
    :jump_unless(outline) => :jump_unless(Outline {
      kind: outline.kind,
      first: places[outline.first],
      formula_end: places[outline.formula_end],
      otherwise: places[outline.otherwise],
    })
    :jump(target) => :jump(places[target])
    :next_pass(top) => :next_pass(places[top])
    :join(gate) => :join(places[gate])
    :meet(start) => :meet(start.map(place => places[place]))
    :define(function) => :define(Definition { ..function, end: places[function.end] })
    :return_place(place) => :return_place(places[place])
    :call(callee) => :call(Callee { gate: places[callee.gate], entry: places[callee.entry] })
    :compute(_) | :unload(_) | :store(_) | :store_element(_) | :draw(_) | :observe(_) => none
    :insist | :check_count | :jump_back | :gap => none
  }
}

// A position in the instructions. A particle that has finished is just past the last of them.
internal type Place = u32

internal data Program {
  instructions: List<Instruction> = [],
  // For each instruction, the one that decides whether it's run. That's the gate of the nearest
  // branch, loop or function around it.
  gates: List<Place?> = [],
  // How many of the model's instructions each one counts as. It's empty if they're the model's own.
  work: List<Size> = [],
  records: List<F64> = [],
  page_count: Size = 0,  // The size of a particle's memory.
  has_meetings: Bool = false,
}

internal fn Program.end(self) -> Place { u32(@instructions.size) }

// A join only marks a place, so it's no work.
internal fn Program.work_at(self, place: Place) -> Size {
  if @work.is_empty() {
    Int(@instructions[place] is not (:join(_) | :meet(_)))
  } else {
    @work[place]
  }
}

// Whether a particle that's paused here is at a meeting. One that has finished isn't.
internal fn Program.is_meeting(self, place: Place) -> Bool {
  0 < place < @end() and @instructions[place - 1] is :meet(_)
}

// A particle that's paused here waits for any that are between the result and itself.
internal fn Program.waits_from(self, place: Place) -> Place? {
  if @is_meeting(place) and @instructions[place - 1] is :meet(start) { start } else { none }
}

// If a particle that's paused here is in a function, returns the address of its place to return to.
internal fn Program.caller_at(self, place: Place) -> Size? {
  var gate = try @gates.get(Int(place) - 1)
  while gate is some(at) {
    if @instructions[at] is :define(function) { return function.caller }
    gate = @gates[at]
  }

  none
}

internal fn Program.code_of(self, callee: Callee) -> [Instruction] {
  :define(function) = @instructions[callee.gate] else panic("a call names its function's gate")
  @instructions[callee.entry..function.end]
}

internal fn Program.emit(edit self, take instruction: Instruction, gate: Place?) {
  @instructions.push(instruction)
  @gates.push(gate)
}

// Returns the address of the first of them.
internal fn Program.allocate_pages(edit self, count: Size) -> Size {
  start = @page_count * page_words
  @page_count += count
  start
}

// A machine refuses what isn't its model's, so this only panics if two fingerprints collide.
internal fn Program.check_address(self, address: Size) {
  if address / page_words >= @page_count { panic("a variable or an array is from another model") }
}
