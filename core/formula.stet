// Formulas, which each particle works out from its own memory.

import ./arithmetic { Binary, Unary }
import ./history { History, Origin }

// Where an array is in a particle's memory, or where a list of records is in the program.
internal data Span { start: Size, size: Size }

// Each of these takes its operands from a stack, and leaves its result there.
internal type Operation =
  | number(F64)
  | load(Size)     // The word at this address.
  | element(Span)  // Takes an index into this array.
  | record(Span)   // Takes an index into these records.
  | unary(Unary)
  | binary(Binary)

// A formula has no value of its own. It's worked out anew wherever a model uses it, from what the
// variables hold at that point. A comparison gives 1 for true and 0 for false.
pub type Formula {
  internal operations: List<Operation>,
  internal origins: List<Origin> = [],  // Those of the variables, arrays and records that it reads.
}

// Whatever can stand for a number in a model: a Formula, a Variable, an F64 or an Int.
pub trait Operand { formula(self) -> Formula uses nothing }

pub Formula is Operand {
  fn formula(self) -> Formula { self }
}

pub F64 is Operand {
  fn formula(self) -> Formula { Formula { operations: [:number(self)] } }
}

pub Int is Operand {
  fn formula(self) -> Formula { Formula { operations: [:number(F64(self))] } }
}

// Lets a formula begin with a plain number, as in `Formula.of(1).minus(share)`.
pub fn Formula.of(value: any Operand) -> Formula { value.formula() }

internal fn Formula.at_address(address: Size, origin: Origin) -> Formula {
  Formula { operations: [:load(address)], origins: [origin] }
}

// Uses this formula as an index into an array or a list of records.
internal fn Formula.look_up(take self, take operation: Operation, origin: Origin) -> Formula {
  var longer = @then(operation)
  longer.origins.push(origin)
  longer
}

pub fn Formula.plus(take self, other: any Operand) -> Formula { @join(:add, other) }
pub fn Formula.minus(take self, other: any Operand) -> Formula { @join(:subtract, other) }
pub fn Formula.times(take self, other: any Operand) -> Formula { @join(:multiply, other) }
pub fn Formula.over(take self, other: any Operand) -> Formula { @join(:divide, other) }
pub fn Formula.pow(take self, exponent: any Operand) -> Formula { @join(:pow, exponent) }
pub fn Formula.min(take self, other: any Operand) -> Formula { @join(:min, other) }
pub fn Formula.max(take self, other: any Operand) -> Formula { @join(:max, other) }

pub fn Formula.is_below(take self, other: any Operand) -> Formula { @join(:is_below, other) }
pub fn Formula.is_at_most(take self, other: any Operand) -> Formula { @join(:is_at_most, other) }
pub fn Formula.is_above(self, other: any Operand) -> Formula { other.formula().is_below(self) }
pub fn Formula.is_at_least(self, other: any Operand) -> Formula { other.formula().is_at_most(self) }
pub fn Formula.equals(take self, other: any Operand) -> Formula { @join(:equals, other) }

pub fn Formula.negated(take self) -> Formula { @then(:unary(:negate)) }
pub fn Formula.abs(take self) -> Formula { @then(:unary(:abs)) }
pub fn Formula.floor(take self) -> Formula { @then(:unary(:floor)) }
pub fn Formula.sqrt(take self) -> Formula { @then(:unary(:sqrt)) }
pub fn Formula.exp(take self) -> Formula { @then(:unary(:exp)) }
pub fn Formula.ln(take self) -> Formula { @then(:unary(:ln)) }

// Turns log odds into a probability.
pub fn Formula.logistic(take self) -> Formula { @then(:unary(:logistic)) }

// This is the only formula that can test for a NaN, such as a record that's missing.
pub fn Formula.is_finite(take self) -> Formula { @then(:unary(:is_finite)) }

// Notes that a statement uses this formula. The origins say which things it reads.
internal fn Formula.note_in(self, edit history: History) {
  for operation in @operations {
    match operation {
      :number(x) => history.note(:number, x.bits())
      :load(_) => history.note(:load)
      :element(_) | :record(_) => history.note(:look_up)
      :unary(unary) => history.note(:unary, u64(Int(unary)))
      :binary(binary) => history.note(:binary, u64(Int(binary)))
    }
  }

  for origin in @origins { history.use(origin) }
}

fn Formula.join(take self, binary: Binary, other: any Operand) -> Formula {
  var joined = take self
  Formula { operations, origins } = other.formula()
  joined.operations.reserve(operations.size + 1)  // This saves moving a long operand twice.
  joined.operations.append(operations)
  joined.origins.append(origins)
  joined.then(:binary(binary))
}

fn Formula.then(take self, take operation: Operation) -> Formula {
  var longer = take self
  longer.operations.push(operation)
  longer
}
