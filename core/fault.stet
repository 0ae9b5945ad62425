// Why a model couldn't be run to its end, or couldn't be estimated.

import ./families { Family }

pub type Fault =
  | ruled_out  // Every particle's weight is zero.
  // A distribution's parameters mean nothing, or are so large that its density overflows.
  | bad_parameters(Family, F64, F64)
  | bad_observation(F64)
  | bad_index(F64, Size)  // The second number is the size of the array or the records.
  | bad_condition         // A branch or an `insist` depended on a NaN.
  | bad_count(F64)        // A loop's count was negative, wasn't whole, or was above 2^53.
  | bad_estimate(F64)
  // A statement or an estimate uses something that isn't part of the machine's model, or the model
  // isn't finished.
  | mixed_up

pub Fault is Shown {
  fn text(self) -> Text {
    match self {
      :ruled_out => "the observations rule out every particle"
      :bad_parameters(family, first, second) => {
        parameters = if family.parameters == 1 { "{first}" } else { "{first}, {second}" }
        "{family.name}({parameters}) has a parameter that's out of range"
      }
      :bad_observation(value) => "{value} was observed, which isn't a finite number"
      :bad_index(index, size) => "{index} isn't an index into {size.with_noun("item", "items")}"
      :bad_condition => "a condition is NaN"
      :bad_count(count) => "a loop can't repeat {count} times"
      :bad_estimate(value) => "a particle's value is {value}, so there's no estimate"
      :mixed_up => "a variable, array, record or function is from another model, or was added "
        + "after the machine was made, or the model is still inside a branch, loop or function"
    }
  }
}
