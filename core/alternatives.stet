// Finds branches or loops in a row that are plainly one choice, as the sides of a `when_else` are.
//
// Particles that waited at the end of the first would keep their weights while the others paid for
// its records, though they're about to pay for their own in the second.

import ./formula { Operation, Span }
import ./program { Instruction, Kind, Place, Program }

// A branch or a loop. It begins at `first`, with the `formula` for its condition or its count.
internal data Stretch {
  first: Place,
  gate: Place,
  join: Place,
  kind: Kind,
  formula: List<Operation>,
}

internal fn Stretch.of(program: Program, gate: Place, join: Place) -> Stretch {
  :jump_unless(outline) = program.instructions[gate] else panic("a join names its gate")
  formula = operations_in(program.instructions[outline.first..outline.formula_end])
  Stretch { first: outline.first, gate, join, kind: outline.kind, formula }
}

fn operations_in(code: [Instruction]) -> List<Operation> {
  code.filter_map(each => if each is :compute(operation) { operation } else { none })
}

// That's two `when`s that no particle could both enter, or two loops that share out the same
// records.
internal fn Stretch.is_alternative(self, later: Stretch, program: Program) -> Bool {
  is_either = match (@kind, later.kind) {
    (:when, :when) => excludes(@formula, later.formula) or excludes(later.formula, @formula)
    (:repeat, :repeat) => {
      (total_of(@formula, later.formula) else total_of(later.formula, @formula)) is not none
        and @records(program).has_any(later.records(program))
        and later.goes_on_from(self, program)
    }
    else => false
  }

  is_either and not @code(program).any(each => changes(each, later.formula))
}

// If `rest` is a plain number minus `part`, returns that number.
fn total_of(part: [Operation], rest: [Operation]) -> F64? {
  [:number(total), .., :binary(:subtract)] = rest else return none
  if rest[1..rest.size - 1] == part { total } else { none }
}

fn excludes(a: [Operation], b: [Operation]) -> Bool {
  if total_of(a, b) == 1.0 or b == a + [:number(0.0), :binary(:equals)] { return true }
  (low, high) = (Bounds.of(a) else return false, Bounds.of(b) else return false)
  low.subject == high.subject and low.most < high.least
}

// A comparison with a plain number holds just if its subject is from `least` to `most`. Each is a
// number, and -1, 0 or 1 for whether it's just below that, at it or just above it.
data Bounds {
  subject: [Operation],
  least: (F64, Int) = (-F64.infinity(), 0),
  most: (F64, Int) = (F64.infinity(), 0),
}

fn Bounds.of(condition: [Operation]) -> Bounds? {
  match condition {
    [_, .., :number(x), :binary(comparison)] => {
      subject = condition[..condition.size - 2]
      match comparison {
        :equals => Bounds { subject, least: (x, 0), most: (x, 0) }
        :is_at_most => Bounds { subject, most: (x, 0) }
        :is_below => Bounds { subject, most: (x, -1) }
        else => none
      }
    }
    [:number(x), _, .., :binary(comparison)] => {
      subject = condition[1..condition.size - 1]
      match comparison {
        :is_at_most => Bounds { subject, least: (x, 0) }
        :is_below => Bounds { subject, least: (x, 1) }
        else => none
      }
    }
    else => none
  }
}

// Its instructions, and those of the functions that it can call.
fn Stretch.code(self, program: Program) -> List<Instruction> {
  var code = copy program.instructions[@gate..@join], called = Set<Place>(), at = 0
  while at < code.size {
    if code[at] is :call(callee) and not called.has(callee.gate) {
      called.add(callee.gate)
      code.extend(program.code_of(callee))
    }

    at += 1
  }

  code
}

fn Stretch.records(self, program: Program) -> Set<Span> {
  Set.of(@code(program)
    .filter_map(each => if each is :compute(:record(span)) { span } else { none }))
}

// Whether a loop reads the count of an earlier one, or something that it wrote, such as an index.
fn Stretch.goes_on_from(self, earlier: Stretch, program: Program) -> Bool {
  reads = operations_in(@code(program))
  earlier.formula.any(op => op is :load(_) and reads.has(op))
    or earlier.code(program).any(each => changes(each, reads))
}

fn changes(instruction: Instruction, formula: [Operation]) -> Bool {
  match instruction {
    :store(address) => formula.has(:load(address))
    :store_element(array) => formula.has(:element(array))
    else => false
  }
}
