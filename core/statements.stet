// Reads a program back as statements, to find where each value's NaN could come from.

import ./formula { Span }
import ./program { Instruction, Program }

// Something that a formula reads.
internal type Input = plain_nan | records(Span) | variable(Size) | array(Span)

// A stretch of a program's instructions.
internal data Code { start: Size, end: Size }

internal fn Code.size(self) -> Size { @end - @start }

// `index` is empty if the input takes none.
internal data Reading { input: Input, index: Code }

// A value on the stack. It's NaN if any of its readings is.
internal data Term { code: Code, readings: List<Reading> }

internal data Assignment { target: Input, value: Term }

// The stack is empty before a statement and after it. Only a call has several assignments.
internal data Statement { code: Code, assignments: List<Assignment> = [], observed: Term? = none }

internal fn statements_of(program: Program) -> List<Statement> {
  var statements = List<Statement>(), stack = List<Term>()
  for place, instruction in program.instructions {
    if stack.is_empty() {
      statements.push(Statement { code: Code { start: place, end: place } })
    }

    edit statement = statements[statements.size - 1]
    statement.code.end = place + 1
    operands = stack.split_off(stack.size - instruction.operand_count())
    match instruction {
      :store(address) => {
        statement.assignments.push(Assignment { target: :variable(address), value: operands[0] })
      }
      :store_element(span) => {
        statement.assignments.push(Assignment { target: :array(span), value: operands[1] })
      }
      :observe(_) => statement.observed = operands[2]
      :compute(_) | :unload(_) | :draw(_) | :insist | :check_count | :gap => {}
      :jump_unless(_) | :jump(_) | :next_pass(_) | :join(_) | :meet(_) => {}
      :define(_) | :return_place(_) | :call(_) | :jump_back => {}
    }

    if instruction.leaves_value() { stack.push(Term.of(instruction, place, operands)) }
  }

  statements
}

fn Term.of(instruction: Instruction, place: Size, take operands: List<Term>) -> Term {
  start = operands.first()?.code.start else place
  index = Code { start, end: place }
  readings: List<Reading> = match instruction {
    :compute(:number(x)) if x.is_nan() => [Reading { input: :plain_nan, index }]
    :compute(:record(span)) => [Reading { input: :records(span), index }]
    :compute(:element(span)) => [Reading { input: :array(span), index }]
    :compute(:load(address)) | :unload(address) => [Reading { input: :variable(address), index }]
    :compute(:unary(unary)) if unary != :is_finite => operands[0].readings.take()
    :compute(:binary(_)) => {
      var both = operands[0].readings.take()
      both.extend(operands[1].readings)
      both
    }
    else => []
  }

  Term { code: Code { start, end: place + 1 }, readings }
}
