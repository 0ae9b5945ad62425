// Works a formula out for a block's particles, without changing the block.

import ./columns { Numbers, distinct, picked, positions_in }
import ./estimate { Samples }
import ./fault { Fault }
import ./formula { Formula }
import ./group { Group, address_of }
import ./block { Block, Context, compute_or_read, fault_batch }
import ./memory { Memory }
import ./queue { Lanes }

// Leaves out the particles that have no weight.
internal simd fn sample(
  formula: Formula,
  block: Block,
  weights: [F64],
  context: Context,
  memory: Memory?,
) -> Samples fails Fault {
  require weights.size == block.group.width

  var lanes = Lanes.whole
  if not Numbers.many(weights).all(weight => weight > 0.0) {
    lanes = :listed(lanes.only(weights.size, lane => weights[lane] > 0.0))
  }

  sample_lanes(formula, block, lanes, context, memory) catch fault {
    for number in 0..weights.size.ceil_div(fault_batch) {
      batch = lanes.only(weights.size, lane => lane / fault_batch == number)
      _ = sample_lanes(formula, block, :listed(batch), context, memory)
    }

    fail fault
  }
}

fn sample_lanes(
  formula: Formula,
  block: Block,
  lanes: Lanes,
  context: Context,
  memory: Memory?,
) -> Samples fails Fault {
  proved require lanes.fit(block.group.width)

  if lanes is :listed([]) {
    return Samples { values: [0.0], picks: List.filled(block.group.width, u32(0)) }
  }

  var group = Group.new(block.group.first, block.group.width)
  _ = group.swap_lanes(lanes)
  for operation in formula.operations {
    invariant group.sees(context.ancestry)

    match compute_or_read(edit group, operation, context, memory) {
      none => {}
      some(:word(address)) => load(address, edit group, block, context)
      some(:element(array)) if group.value(0) is :same(index) => {
        group.drop(1)
        load(address_of(index, array), edit group, block, context)
      }
      some(:element(array)) => group.look_up(array, (address, lane) => {
        context.program.check_address(address)
        block.words.read_one(address, lane, block.group, context.ancestry)
      })
    }
  }

  // A shared value's range may take in ancestors that aren't these particles'.
  if not group.numbers(0).all(x => x.is_finite()) { group.spread(1) }
  numbers = group.numbers(0)
  if numbers.first_lane_without(x => x.is_finite()) is some(i) { fail :bad_estimate(numbers.at(i)) }
  picks = group.picks()
  :many(values) = numbers else return Samples { values: [numbers.at(0)], picks }

  // Sorting takes one core, so it's worth dropping the values that nobody picks if there are many.
  if group.value(0) is :shared(_, _) and values.size * 16 > picks.size {
    used = distinct(picks, values.size)
    return Samples { values: picked(values, used), picks: positions_in(used, values.size, picks) }
  }

  Samples { values, picks }
}

fn load(address: Size, edit group: Group, block: Block, context: Context) {
  proved require group.sees(context.ancestry)
  claim group.sees(context.ancestry)

  context.program.check_address(address)
  value =
    block.words.written.get(address) else return group.push_inherited(address, context.ancestry)
  :own(page) = value else return group.push(value)
  var list = group.blank()
  group.pick_own(block.group.pages.at(page), edit list)
  group.replace_top(0, :own, list)
}
