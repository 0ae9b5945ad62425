// Builds a model by calls. Each call adds a statement, which every particle will run in turn.

import ./distribution { Distribution }
import ./formula { Formula, Operand, Span }
import ./history { History, Origin }
import ./memory { page_words }
import ./program { Callee, Definition, Instruction, Kind, Outline, Place, Program }

// A number that each particle has its own copy of.
pub type Variable { address: Size, origin: Origin }

pub fn Variable.value(self) -> Formula { Formula.at_address(@address, @origin) }

pub Variable is Operand {
  fn formula(self) -> Formula { @value() }
}

// An index is an F64, which can't tell more elements than this apart.
pub type ArraySize = Int where 0 <= it <= 1 << 53

// An array that each particle has its own copy of.
pub type Array { span: Span, origin: Origin }

pub fn Array.at(self, index: any Operand) -> Formula {
  index.formula().look_up(:element(@span), @origin)
}

// Numbers that all the particles read, and none can change.
pub type Records { span: Span, origin: Origin }

pub fn Records.at(self, index: any Operand) -> Formula {
  index.formula().look_up(:record(@span), @origin)
}

// A part of a model that can be called with n arguments.
pub type Function<n> {
  callee: Callee,
  caller: Variable,
  parameters: List<Variable>,
  answer: Variable,
  origin: Origin,
}

// The part of a frame's latest page that has no variables in it yet.
type Frame { next: Size = 0, end: Size = 0 }

pub type Model {
  internal readonly program: Program,
  internal readonly history: History,
  frame: Frame,
  gate: Place? = none,
}

pub fn Model.new() -> Model {
  Model { program: Program {}, history: History.new(), frame: Frame {} }
}

pub fn Model.variable(edit self, initial: any Operand) -> Variable {
  @history.note(:variable)
  @push(initial)
  @keep()
}

pub fn Model.set(edit self, variable: Variable, value: any Operand) {
  @history.note(:set)
  @history.use(variable.origin)
  @push(value)
  @emit(:store(variable.address))
}

// Adds an array, which holds zeros when the run begins. Only the pages that are written take space.
pub fn Model.array(edit self, size: ArraySize) -> Array {
  @history.note(:array, u64(size))
  span = Span { start: @program.allocate_pages(size.ceil_div(page_words)), size }
  Array { span, origin: @history.make() }
}

pub fn Model.put(edit self, array: Array, index: any Operand, value: any Operand) {
  @history.note(:put)
  @history.use(array.origin)
  @push(index)
  @push(value)
  @emit(:store_element(array.span))
}

// Adds records, so that the model can look them up by an index that it works out as it runs.
pub fn Model.records(edit self, values: [F64]) -> Records {
  @history.note_records(values)
  span = Span { start: @program.records.size, size: values.size }
  @program.records.extend(values)
  Records { span, origin: @history.make() }
}

// Has each particle draw a number of its own. The result stands for that number, so using it twice
// doesn't draw twice.
pub fn Model.draw(edit self, from: Distribution) -> Formula {
  @history.note(:draw, u64(Int(from.family)))
  @push(from.first)
  @push(from.second)
  @emit(:draw(from.family))
  @keep().value()
}

// Weighs each particle by how likely it was to draw this value, and pauses it. A particle passes
// over a value that's missing, which is a NaN that you gave or anything that's worked out from one.
pub fn Model.observe(edit self, from: Distribution, value: any Operand) {
  @history.note(:observe, u64(Int(from.family)))
  @push(from.first)
  @push(from.second)
  @push(value)
  @emit(:observe(from.family))
}

// An observation that rules out the particles for which `condition` is 0.
pub fn Model.insist(edit self, condition: any Operand) {
  @history.note(:insist)
  @push(condition)
  @emit(:insist)
}

// Only the particles whose condition isn't 0 run the statements that `then` adds.
pub fn Model.when(edit self, condition: any Operand, then: fn(edit Model)) {
  @history.note(:when)
  first = @program.end()
  @push(condition)
  gate = @leave_gap()
  @add_body(gate, then)
  @join(gate, Outline { kind: :when, first, formula_end: gate, otherwise: @program.end() })
}

pub fn Model.when_else(
  edit self,
  condition: any Operand,
  then: fn(edit Model),
  otherwise: fn(edit Model),
) {
  @history.note(:when_else)
  first = @program.end()
  @push(condition)
  gate = @leave_gap()
  @add_body(gate, then)
  skip = @leave_gap()
  second_side = @program.end()
  @add_body(gate, otherwise)
  @fill_gap(skip, :jump(@program.end()))

  // If the second side does nothing, the branch can be an alternative to another, as a `when` can.
  kind: Kind = if @program.end() == second_side { :when } else { :when_else }
  @join(gate, Outline { kind, first, formula_end: gate, otherwise: second_side })
}

// Each particle works `count` out once, and runs the statements that `body` adds that many times.
// `body` itself is called once, with a formula for the number of the pass, which counts from 0.
pub fn Model.repeat(edit self, count: any Operand, body: fn(edit Model, Formula)) {
  @history.note(:repeat)
  first = @program.end()
  @push(count)
  formula_end = @program.end()
  @emit(:check_count)
  limit = @keep()
  pass = @variable(0)

  top = @program.end()
  @push(pass.value().is_below(limit))
  gate = @leave_gap()
  @add_body(gate, (edit model) => {
    body(edit model, pass.value())
    model.set(pass, pass.value().plus(1))
    model.emit(:next_pass(top))
  })

  @join(gate, Outline { kind: :repeat, first, formula_end, otherwise: @program.end() })
}

// Defines a function. `body` is called once, with the parameters, and returns the function's
// answer.
//
// A function has a frame of its own, so a call only makes a clone copy that frame's pages. The
// frame can have a fixed address because a function can only call those that were defined before
// it.
pub fn Model.function<n>(edit self, body: fn(edit Model, [Formula; n]) -> Formula) -> Function<n> {
  @history.note(:function, u64(n))
  gate = @leave_gap()
  callee = Callee { gate, entry: @program.end() }
  outer_frame = replace(edit @frame, Frame {})
  caller = @allocate_variable()
  parameters = List.filled_by(n, _ => @allocate_variable())
  answer = @allocate_variable()

  var formulas = [Formula.of(0); n]
  for i, parameter in parameters { formulas[i] = parameter.value() }
  @add_body(gate, (edit model) => {
    value = body(edit model, formulas)
    model.set(answer, value)
  })

  @emit(:unload(caller.address))
  @emit(:jump_back)
  @frame = outer_frame
  @fill_gap(gate, :define(Definition { end: @program.end(), caller: caller.address }))

  // The origin is made last, so that it tells functions apart by their bodies.
  Function<n> { callee, caller, parameters, answer, origin: @history.make() }
}

// Calls a function. The result stands for this call's answer, and a later call doesn't change it.
pub fn Model.call<n>(edit self, function: Function<n>, arguments: [Formula; n]) -> Formula {
  @history.note(:call)
  @history.use(function.origin)
  for argument in arguments { @push(argument) }
  return_place = @leave_gap()
  @emit(:store(function.caller.address))
  for parameter in reverse function.parameters { @emit(:store(parameter.address)) }
  @emit(:call(function.callee))
  @fill_gap(return_place, :return_place(@program.end()))
  @emit(:unload(function.answer.address))
  @keep().value()
}

// Ends a branch or a loop, whose gate has been a gap until now.
fn Model.join(edit self, gate: Place, outline: Outline) {
  @fill_gap(gate, :jump_unless(outline))
  @emit(:join(gate))
}

// Makes room for an instruction that needs a place which isn't known yet.
fn Model.leave_gap(edit self) -> Place {
  gap = @program.end()
  @emit(:gap)
  gap
}

fn Model.fill_gap(edit self, gap: Place, take instruction: Instruction) {
  // After a mix-up the gap may be another model's, and the program will never be run.
  if not @history.is_mixed_up { @program.instructions[gap] = instruction }
}

fn Model.emit(edit self, take instruction: Instruction) { @program.emit(instruction, @gate) }

fn Model.add_body(edit self, gate: Place, body: fn(edit Model)) {
  outer = replace(edit @gate, gate)
  opening = @history.open_body()
  body(edit self)
  @history.close_body(opening)
  @gate = outer
}

fn Model.push(edit self, value: any Operand) {
  formula = value.formula()
  formula.note_in(edit @history)
  for operation in formula.operations { @emit(:compute(operation)) }
}

// Moves the top of the stack to a new variable.
fn Model.keep(edit self) -> Variable {
  variable = @allocate_variable()
  @emit(:store(variable.address))
  variable
}

fn Model.allocate_variable(edit self) -> Variable {
  if @frame.next == @frame.end {
    start = @program.allocate_pages(1)
    @frame = Frame { next: start, end: start + page_words }
  }

  @frame.next += 1
  Variable { address: @frame.next - 1, origin: @history.make() }
}
