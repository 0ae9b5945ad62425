// Runs a block of particles from one observation to the next.
//
// A block writes only to its own pages and streams, so each can have a core.

import cpu/simd512
import ./ancestry { Ancestry }
import ./columns { Numbers, partition, picked, row, update }
import ./drawing
import ./families { Family, is_count }
import ./fault { Fault }
import ./formula { Operation, Span }
import ./group { Group, address_of }
import ./layout { Layout }
import ./memory { Memory }
import ./program { Place, Program }
import ./queue { Lanes, Queue }
import ./streams { Bank, gather_streams, scatter_streams, spare_bank }
import ./weighing { check_parameters, weigh }
import ./weights { Tally, impossible }
import ./words { Words }

// What every block reads.
internal data Context { program: read Program, layout: read Layout, ancestry: read Ancestry }

// If several particles would fault, the one that's reported is the first that does when they're run
// in batches of this many. A block's size is a multiple of this, and so makes no difference.
internal const fault_batch = 128

internal type Block {
  internal readonly group: Group,
  internal readonly words: Words = Words.new(),
  // Those that have observed or finished. One that's ruled out is dropped when the next step
  // begins, so that the model can rely on what it has insisted on.
  internal readonly paused: Queue,
  waiting: Queue,
  // A stream belongs to a particle's number and is never cloned, so clones draw separate numbers.
  // It also makes the draws independent of the order in which the particles are run.
  streams: List<Bank>,
  group_streams: List<Bank> = [],
  is_in_batches: Bool = false,
  internal readonly has_observed: Bool = false,
  internal readonly tally: Tally = Tally {},
  internal readonly fault: Fault? = none,  // After one, the block can't take another step.
}

internal fn Block.new(first: Size, width: Size, seed: Int) -> Block {
  Block {
    group: Group.new(first, width),
    paused: Queue.all_at(0, width),
    waiting: Queue.new(width),
    streams: List.filled_by(width.ceil_div(row), i => Bank.new(seed, first + i * row + 1)),
  }
}

// Starts again after a resampling, with nothing written and the particles at these places.
internal fn Block.inherit(edit self, take places: Queue) {
  @words.clear(edit @group)
  @group.forget_views()
  (@paused, @tally) = (places, Tally {})
}

// Runs each particle until it has made an observation or finished. `logs` are the particles'
// weights, from which `best` is first subtracted. There's a `memory` if any array is in page
// tables.
internal fn Block.advance(
  edit self,
  context: Context,
  edit memory: Memory?,
  edit logs: [F64],
  best: F64,
) {
  claim identical(@tally, Tally.of(logs))

  if best != 0.0 { add_logs(:one(-best), :whole, edit logs) }
  if @tally.worst - best == impossible {
    while @paused.pop() is some(party) {
      lanes = party.lanes.list(logs.size).into_filtered(lane => logs[lane] != impossible)
      @waiting.add(party.place, :listed(lanes))
    }
  } else {
    swap(edit @waiting, edit @paused)
  }

  @has_observed = false
  if @is_in_batches {
    @run_in_batches(context, edit memory, edit logs) catch fault { @fault = fault }
  } else {
    @run_waiting(context, edit memory, edit logs) catch fault { @fault = fault }
  }

  @tally = Tally.of(logs)
}

// Those that are furthest behind run first, which brings the two sides of a branch together again.
fn Block.run_waiting(edit self, context: Context, edit memory: Memory?, edit logs: [F64])
    fails Fault {
  while @waiting.pop() is some(party) {
    start = party.place
    _ = @group.swap_lanes(take party.lanes)
    @run_group(start, context, edit memory, edit logs)
  }
}

// This is only for a step that's known to fault, and the block can't take another after it.
internal fn Block.expect_fault(edit self) { @is_in_batches = true }

fn Block.run_in_batches(edit self, context: Context, edit memory: Memory?, edit logs: [F64])
    fails Fault {
  all = replace(edit @waiting, Queue.keeping_order())
  for batch in 0..logs.size.ceil_div(fault_batch) {
    for party in all.parties {
      lanes = party.lanes.list(logs.size).into_filtered(lane => lane / fault_batch == batch)
      @waiting.add(party.place, :listed(lanes.sorted()))
    }

    @run_waiting(context, edit memory, edit logs)
  }
}

// Runs the group until it pauses, splits or catches up with others.
fn Block.run_group(
  edit self,
  start: Place,
  context: Context,
  edit memory: Memory?,
  edit logs: [F64],
) fails Fault {
  end = context.program.end()
  horizon = @waiting.parties.last()?.place else end
  is_alone = @waiting.parties.is_empty() and @paused.parties.is_empty() and not @is_in_batches
  var place = start, has_observed = false
  while place < horizon and not has_observed {
    instruction = context.program.instructions[place]
    place += 1
    match instruction {
      :compute(operation) => @compute(operation, context, memory)
      :unload(address) => {
        @load(address, context)
        @words.forget(address, edit @group)
      }
      :store(address) => @store(address, context, is_alone)
      :store_element(array) => {
        if edit memory is some(tables) and context.layout.is_paged(array) {
          @group.store_paged(array, edit tables)
        } else {
          @store(@common_address(array, 1), context, is_alone)
          @group.drop(1)
        }
      }
      :draw(family) => @draw(family)
      :observe(family) => {
        @observe(family, edit logs)
        has_observed = true
      }
      :insist => {
        @insist(edit logs)
        has_observed = true
      }
      :jump(target) | :call(target) => place = target
      :jump_unless(target) => place = @branch(place, target, context) else return
      :jump_back => place = @jump_back(context) else return
      :check_count => {
        @group.spread(1)
        check_counts(@group.numbers(0))
      }
      :gap => panic("a model can't be run from inside one of its own blocks")
    }
  }

  lanes = @disband(context)
  if has_observed { @has_observed = true }
  if has_observed or place >= end { @paused.add(place, lanes) } else { @waiting.add(place, lanes) }
}

// Ends the group's turn, and returns its particles.
fn Block.disband(edit self, context: Context) -> Lanes {
  @words.flush(edit @group, context.ancestry)
  @group.swap_lanes(:whole)
}

inline fn Block.compute(edit self, operation: Operation, context: Context, memory: Memory?) {
  match compute_or_read(edit @group, operation, context, memory) {
    none => {}
    some(:word(address)) => @load(address, context)
    some(:element(array)) => {
      address = @common_address(array, 0)
      @group.drop(1)
      @load(address, context)
    }
  }
}

// A variable, or the element that the top value picks from an array that's kept in columns.
internal type Read = word(Size) | element(Span)

// Carries an operation out, unless it's a read of the block's words, which is left to the caller.
internal inline fn compute_or_read(
  edit group: Group,
  operation: Operation,
  context: Context,
  memory: Memory?,
) -> Read? fails Fault {
  match operation {
    :number(x) => group.push(:same(x))
    :load(address) => return :word(address)
    :element(array) if memory is some(tables) and context.layout.is_paged(array) => {
      group.load_paged(array, tables)
    }
    :element(array) => return :element(array)
    :record(span) if group.value(0) is :same(index) => {
      group.drop(1)
      group.push(:same(context.program.records[address_of(index, span)]))
    }
    :record(span) => group.look_up(span, (address, _) => context.program.records[address])
    :unary(unary) => group.apply_unary(unary)
    :binary(binary) => group.apply_binary(binary)
  }

  none
}

fn Block.common_address(self, array: Span, down: Size) -> Size {
  if not (@group.value(down) is :same(_) or @is_in_batches) {
    panic("all the particles use an array that's kept in columns at the same index")
  }

  address_of(@group.numbers(down).at(0), array)
}

fn Block.load(edit self, address: Size, context: Context) {
  context.program.check_address(address)
  @words.load(address, edit @group, context.ancestry)
}

fn Block.store(edit self, address: Size, context: Context, is_alone: Bool) {
  context.program.check_address(address)
  @words.store(address, edit @group, context.ancestry, is_alone)
}

// Returns where the group goes if it agrees. Otherwise its turn is over.
fn Block.branch(edit self, if_true: Place, if_false: Place, context: Context) -> Place? {
  @group.spread(1)
  check_conditions(@group.numbers(0))
  var yes = List<u32>(), no = List<u32>()
  match @group.numbers(0) {
    :one(x) => {
      @group.drop(1)
      return if x == 0.0 { if_false } else { if_true }
    }
    :many(conditions) => split(conditions, edit yes, edit no)
  }

  @group.drop(1)
  if no.is_empty() { return if_true }
  if yes.is_empty() { return if_false }
  if @disband(context) is :listed(lanes) { (yes, no) = (picked(lanes, yes), picked(lanes, no)) }
  @waiting.add(if_false, :listed(no))
  @waiting.add(if_true, :listed(yes))
  none
}

simd fn split(conditions: [F64], edit yes: List<u32>, edit no: List<u32>) {
  simd512.enable()
  partition(
    conditions,
    conditions,
    edit yes,
    edit no,
    proof_only(conditions.map(x => x != 0.0)),
    (x, _) => x != 0.0,
  )
}

fn Block.jump_back(edit self, context: Context) -> Place? {
  @group.spread(1)
  words = @group.numbers(0)
  first = words.at(0)
  if words.all(word => word == first) {
    @group.drop(1)
    return to_place(first)
  }

  @waiting.add_each(@group.lanes.list(@group.width), i => to_place(words.at(i)))
  @group.drop(1)
  _ = @disband(context)
  none
}

fn to_place(word: F64) -> Place { Place(word.to_int() else panic("a call stored this place")) }

fn Block.draw(edit self, family: Family) {
  @group.spread(2)
  var list = @group.pages.blank()
  first = @group.numbers(1)
  second = @group.numbers(0)
  (count, rows) = (@group.size, @group.size.ceil_div(row))
  check_parameters(family, first, second, count)
  match @group.lanes {
    :whole => drawing.draw(family, first, second, count, edit @streams, edit list)
    :listed(lanes) => {
      @group_streams.grow_to(rows, spare_bank)
      edit banks = @group_streams[..rows]
      gather_streams(@streams, lanes, edit banks)
      drawing.draw(family, first, second, count, edit banks, edit list[..rows * row])
      scatter_streams(banks, lanes, edit @streams)
    }
  }

  @group.replace_top(2, :own, list)
}

fn Block.observe(edit self, family: Family, edit logs: [F64]) {
  // A shared value's range may take in ancestors of other blocks or of nobody. So a fault only
  // counts if the particles' own numbers cause it.
  weigh_top(edit @group, family) catch _ {
    @group.spread(3)
    weigh_top(edit @group, family)
  }

  @group.spread(1)
  add_logs(@group.numbers(0), @group.lanes, edit logs)
  @group.drop(1)
}

fn weigh_top(edit group: Group, family: Family) {
  shape = group.align(3)
  var list = group.pages.blank()
  edit logs = list[..group.length(shape)]
  weigh(family, group.numbers(2), group.numbers(1), group.numbers(0), edit logs)
  group.replace_top(3, shape, list)
}

fn Block.insist(edit self, edit logs: [F64]) {
  @group.spread(1)
  check_conditions(@group.numbers(0))
  var list = @group.pages.blank()
  update(@group.numbers(0), edit list[..@group.size], (x, _) => if x == 0.0 {
    impossible
  } else {
    0.0
  })

  @group.replace_top(1, :own, list)
  add_logs(@group.numbers(0), @group.lanes, edit logs)
  @group.drop(1)
}

simd fn add_logs(more: Numbers, lanes: Lanes, edit logs: [F64]) {
  simd512.enable()
  match lanes {
    :whole => update(more, edit logs, (x, log) => log + x)
    :listed(list) => {
      for i, lane in list { logs[lane] += more.at(i) }
    }
  }
}

simd fn check_conditions(conditions: Numbers) {
  simd512.enable()
  if not conditions.all(condition => not condition.is_nan()) { fail Fault.bad_condition }
}

simd fn check_counts(counts: Numbers) {
  simd512.enable()
  if counts.first_lane_without(is_count) is some(lane) { fail Fault.bad_count(counts.at(lane)) }
}
