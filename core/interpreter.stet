// Runs a block of particles from one observation to the next.
//
// A block writes only to its own pages and streams, so each can have a core.

import cpu/simd512
import ./ancestry { Ancestry }
import ./columns { Numbers, partition, picked, row, update }
import ./drawing
import ./families { Family, is_count }
import ./fault { Fault }
import ./formula { Operation, Span }
import ./group { Group, address_of }
import ./layout { Layout }
import ./losses { Losses }
import ./memory { Memory }
import ./program { Place, Program }
import ./queue { Lanes, Queue, are_lanes }
import ./streams { Bank, gather_streams, scatter_streams, spare_bank, stream_at, stream_start }
import ./tape { Tape }
import ./turns { Position, Turn }
import ./weighing { check_parameters, weigh }
import ./weights { Tally, impossible }
import ./words { Words, stack_leaves_words }

// What every block reads.
internal data Context { program: read Program, layout: read Layout, ancestry: read Ancestry }

// If several particles would fault, the one that's reported is the first that does when they're run
// in batches of this many. A block's size is a multiple of this, and so makes no difference.
internal const fault_batch = 128

internal type Block {
  internal readonly group: Group,
  internal readonly words: Words = Words.new(),
  // Those that have observed, reached a meeting or finished. One that's ruled out is dropped when
  // the next step begins, so that the model can rely on what it has insisted on.
  internal readonly paused: Queue,
  waiting: Queue,
  // A stream belongs to a particle's number and is never cloned, so clones draw separate numbers.
  // It also makes the draws independent of the order in which the particles are run.
  internal readonly streams: List<Bank>,
  group_streams: List<Bank> = [],
  internal readonly tapes: List<Tape> = [],  // One for each particle, or none if it isn't renewed.
  internal readonly has_observed: Bool = false,
  internal readonly tally: Tally = Tally {},
  losses: Losses = Losses {},              // Those of the latest step.
  internal readonly fault: Fault? = none,  // After one, the block can't take another step.
}
  claim @paused.width == @group.width and @waiting.width == @group.width
  // No particle is in both queues.
  claim every lane in 0..@group.width { not (@paused.has(lane) and @waiting.has(lane)) }
  // Each page's count of owners is right, so none is lost or used twice.
  claim @words.are_counted(@group)

// No register is waiting to be written back, and no view is out of date.
internal spec fn Block.is_at_rest(self, ancestry: Ancestry) -> Bool {
  @words.are_flushed() and @group.sees(ancestry)
}

spec fn Block.is_current(self, ancestry: Ancestry) -> Bool { @words.are_current(@group, ancestry) }

// The particles that were paused or waiting have all the words and the streams that they had.
spec fn Block.spares_others(self, before: Block, ancestry: Ancestry) -> Bool {
  @is_current(ancestry) and every lane in 0..@group.width {
    if before.is_queued(lane) and not before.group.has(lane) {
      stream_at(@streams, lane) == stream_at(before.streams, lane) and every address: Int {
        identical(
          @words.value(address, lane, @group, ancestry),
          before.words.value(address, lane, before.group, ancestry),
        )
      }
    }
  }
}

spec fn spares_tables(group: Group, memory: Memory?, before: Memory?) -> Bool {
  if before is some(was) { memory is some(now) and group.spares_others(now, was) }
}

internal spec fn Block.is_idle(self) -> Bool { @fault is none and @waiting.parties.is_empty() }

// Between steps, every particle that isn't ruled out is paused at some place.
internal spec fn Block.is_paused(self, logs: [F64]) -> Bool {
  @is_idle() and logs.size == @group.width and every lane, log in logs {
    if log > impossible { @paused.has(lane) }
  }
}

spec fn Block.is_queued(self, lane: Int) -> Bool { @paused.has(lane) or @waiting.has(lane) }

// The group's particles are in neither queue.
spec fn Block.is_running(self) -> Bool {
  every lane in 0..@group.width { not (@group.has(lane) and @is_queued(lane)) }
}

// Just the particles that were queued or running before are now queued.
spec fn Block.has_requeued(self, before: Block) -> Bool {
  every lane in 0..@group.width {
    @is_queued(lane) == (before.is_queued(lane) or before.group.has(lane))
  }
}

internal fn Block.new(first: Size, width: Size, seed: Int, is_taped: Bool) -> Block {
  claim result.group.first == first and result.group.width == width
  claim result.is_idle() and every lane in 0..width { result.paused.has(lane) }
  claim result.words.are_flushed() and result.group.has_no_views()
  claim every lane in 0..width {
    stream_at(result.streams, lane) == stream_start(seed, first + lane + 1)
  }

  Block {
    group: Group.new(first, width),
    paused: Queue.all_at(0, width),
    waiting: Queue.new(width),
    streams: List.filled_by(width.ceil_div(row), i => Bank.new(seed, first + i * row + 1)),
    tapes: if is_taped { List.filled(width, Tape.of([])) } else { [] },
  }
}

// Starts again after a resampling, with nothing written and the particles at these places.
internal fn Block.inherit(edit self, take places: Queue) {
  proved require places.width == @group.width and @is_idle() and @words.are_flushed()
  claim @has_inherited(old self, places)

  @words.clear(edit @group)
  @group.forget_views()
  (@paused, @tally) = (places, Tally {})
}

// Goes back to the start of the model, with nothing written.
internal fn Block.rewind(edit self, take tapes: List<Tape>) {
  proved require @is_idle() and @words.are_flushed()
  claim @has_rewound(old self)

  @inherit(Queue.all_at(0, @group.width))
  @tapes = tapes
}

internal spec fn Block.has_rewound(self, before: Block) -> Bool {
  @has_inherited(before, @paused) and every lane in 0..@group.width { @paused.has_at(lane, 0) }
}

internal spec fn Block.has_inherited(self, before: Block, places: Queue) -> Bool {
  @is_idle()
    and @paused == places
    and @streams == before.streams
    and @words.are_flushed()
    and @group.has_no_views()
    and @words.written.is_empty()
    and @group.first == before.group.first
    and @group.width == before.group.width
}

// Runs the particles that move in this turn. `logs` are the particles' weights, from which `best`
// is first subtracted. There's a `memory` if any array is in page tables.
internal fn Block.advance(
  edit self,
  turn: Turn,
  context: Context,
  edit memory: Memory?,
  edit logs: [F64],
  best: F64,
) {
  require logs.size == @group.width
  proved require @is_at_rest(context.ancestry)
  claim identical(@tally, Tally.of(logs))
  claim if (old self).is_paused(old logs) and @fault is none { @is_paused(logs) }
  claim if @fault is none { @is_at_rest(context.ancestry) }

  if best != 0.0 { add_logs(:one(-best), :whole, edit logs) }
  if not context.program.has_meetings
      or @positions(context).all(position => turn.moves(position, context.program)) {
    @wake(logs, is_any_ruled_out: @tally.worst - best == impossible)
  } else {
    @wake_some(@movers(turn, context), logs)
  }

  if turn is :step { (@has_observed, @losses) = (false, Losses {}) }
  @run_waiting(context, edit memory, edit logs) catch fault { @fault = fault }
  @tally = Tally.of(logs)
}

// Subtracts `best` from the logs, which makes room to add what the latest step rounded off them.
internal fn Block.restore_losses(self, edit logs: [F64], best: F64) {
  claim stay_ruled_out(old logs, logs)

  add_logs(:one(-best), :whole, edit logs)
  add_logs(:many(@losses.amounts), :listed(@losses.lanes), edit logs)
}

fn Block.wake(edit self, logs: [F64], is_any_ruled_out: Bool) {
  proved require logs.size == @group.width
  claim every lane, log in logs {
    if log > impossible and (old @paused).has(lane) { @is_queued(lane) }
  }

  if not is_any_ruled_out { return swap(edit @waiting, edit @paused) }
  while @paused.pop() is some(party) {
    invariant every lane in 0..@group.width { not (@paused.has(lane) and @waiting.has(lane)) }

    @waiting.add(
      party.place,
      :listed(party.lanes.only(logs.size, lane => logs[lane] != impossible)),
    )
  }
}

fn Block.wake_some(edit self, movers: [Bool], logs: [F64]) {
  proved require logs.size == @group.width
  claim every lane, log in logs {
    if log > impossible and (old @paused).has(lane) { @is_queued(lane) }
  }

  var all = replace(edit @paused, Queue.new(logs.size))
  while all.pop() is some(party) {
    invariant every lane in 0..@group.width {
      Int(all.has(lane)) + Int(@paused.has(lane)) + Int(@waiting.has(lane)) <= 1
    }

    invariant every lane, log in logs {
      if log > impossible and (old @paused).has(lane) { all.has(lane) or @is_queued(lane) }
    }

    going = party.lanes.only(logs.size, lane => movers[lane] and logs[lane] != impossible)
    @waiting.add(party.place, :listed(going))
    @paused.add(party.place, :listed(party.lanes.only(logs.size, lane => not movers[lane])))
  }
}

// Whether each of the particles moves in this turn.
fn Block.movers(self, turn: Turn, context: Context) -> List<Bool> {
  var movers = List.filled(@group.width, false)
  for (position, lanes) in @crowds(context) {
    if not turn.moves(position, context.program) { continue }
    for lane in lanes.list(@group.width) { movers[lane] = true }
  }

  movers
}

internal fn Block.positions(self, context: Context) -> List<Position> {
  @crowds(context).map(((position, _)) => position)
}

// The positions that the particles are paused at, each with the lanes that are there.
fn Block.crowds(self, context: Context) -> List<(Position, Lanes)> {
  var crowds = List<(Position, Lanes)>()
  var to_split = @paused.parties.map(party => (Position { place: party.place }, party.lanes))
  while to_split.pop() is some((position, crowd)) {
    address = context.program.caller_at(position.calls.first() else position.place) else {
      crowds.push((position, crowd))
      continue
    }

    lanes = crowd.list(@group.width)
    var callers = List.filled(lanes.size, 0.0), by_caller = Map<Place, List<u32>>()
    @words.read_lanes(address, lanes, @group, context.ancestry, edit callers)
    for i, lane in lanes { by_caller.get_or_insert(to_place(callers[i]), []).push(lane) }
    for caller, members in take by_caller {
      to_split.push(
        (Position { calls: [caller] + position.calls, place: position.place }, :listed(members))
      )
    }
  }

  crowds
}

// A particle that was ruled out still is.
internal spec fn stay_ruled_out(before: [F64], logs: [F64]) -> Bool {
  logs.size == before.size and every lane, log in logs {
    if log > impossible { before[lane] > impossible }
  }
}

// Those that are furthest behind run first, which brings the two sides of a branch together again.
fn Block.run_waiting(edit self, context: Context, edit memory: Memory?, edit logs: [F64])
    fails Fault {
  proved require @is_at_rest(context.ancestry)
  claim stay_ruled_out(old logs, logs)
  claim if succeeds {
    @waiting.parties.is_empty()
      and every lane in 0..@group.width { @paused.has(lane) == (old self).is_queued(lane) }
  }

  claim if succeeds { @is_at_rest(context.ancestry) }

  while @waiting.pop() is some(party) {
    invariant every lane in 0..@group.width { @is_queued(lane) == (old self).is_queued(lane) }

    start = party.place
    _ = @group.swap_lanes(take party.lanes)
    @run_group(start, context, edit memory, edit logs)
  }
}

// Runs just the particles in the batches from `first` to `end`, and returns any fault that they
// meet by their next observation. The block can't take a step after this.
//
// The others are dropped, and so is each one that observes. Otherwise they'd need a column for
// every word that the running ones write, even one that's the same for all.
internal fn Block.fault_in(
  edit self,
  first: Size,
  end: Size,
  context: Context,
  edit memory: Memory?,
  take logs: List<F64>,
) -> Fault? {
  proved require @is_at_rest(context.ancestry)

  var unused = take logs
  width = @group.width
  all = replace(edit @paused, Queue.new(width))
  @waiting = batches_of(all, first, end, unused)
  while @waiting.pop() is some(party) {
    start = party.place
    _ = @group.swap_lanes(take party.lanes)
    @run_group(start, context, edit memory, edit unused) catch fault { return fault }

    // Nobody waits at a meeting, since the others may not be here.
    if @paused.pop() is some(met) and context.program.is_meeting(met.place) {
      @waiting.add(met.place, take met.lanes)
    }
  }

  none
}

// Leaves out the particles that are ruled out.
fn batches_of(all: Queue, first: Size, end: Size, logs: [F64]) -> Queue {
  claim result.width == all.width

  var queue = Queue.keeping_order(all.width)
  for k, party in all.parties {
    invariant every lane in 0..all.width {
      if queue.has(lane) {
        any j in 0..k { all.parties[j].lanes.has(lane, all.width) }
      }
    }

    lanes = party.lanes.only(all.width, lane => {
      first <= lane / fault_batch < end and logs[lane] != impossible
    })

    queue.add(party.place, :listed(lanes.sorted()))
  }

  queue
}

// Runs the group until it pauses, splits or catches up with others.
fn Block.run_group(
  edit self,
  start: Place,
  context: Context,
  edit memory: Memory?,
  edit logs: [F64],
) fails Fault {
  proved require @is_at_rest(context.ancestry)
  proved require @is_running()
  claim stay_ruled_out(old logs, logs)
  claim if succeeds { @has_requeued(old self) }
  claim spares_tables(old @group, memory, old memory)

  // No other particle sees what the group writes, unless it's been ruled out.
  claim if succeeds {
    @spares_others(old self, context.ancestry) and @is_at_rest(context.ancestry)
  }

  end = context.program.end()
  horizon = @waiting.parties.last()?.place else end
  is_alone = @waiting.parties.is_empty() and @paused.parties.is_empty()
  var place = start, has_paused = false
  while place < horizon and not has_paused {
    invariant @spares_others(old self, context.ancestry)
    invariant spares_tables(old @group, memory, old memory)
    invariant @waiting == old @waiting
      and @paused == old @paused
      and @group.lanes == old @group.lanes

    instruction = context.program.instructions[place]
    place += 1
    match instruction {
      :compute(operation) => @compute(operation, context, memory)
      :unload(address) => @unload(address, context)
      :store(address) => @store(address, context, is_alone)
      :store_element(array) => {
        if edit memory is some(tables) and context.layout.is_paged(array) {
          @store_paged(array, context, edit tables)
        } else {
          @store(@common_address(array, 1), context, is_alone)
          @drop_top(context)
        }
      }
      :draw(family) => @draw(family, context)
      :observe(family) => {
        @observe(family, context, edit logs)
        (@has_observed, has_paused) = (true, true)
      }
      :insist => {
        @insist(context, edit logs)
        (@has_observed, has_paused) = (true, true)
      }
      :jump_unless(outline) => place = @branch(place, outline.otherwise, context) else return
      :jump(target) | :next_pass(target) => place = target
      :define(function) => place = function.end
      :return_place(after) => @compute(:number(F64(after)), context, memory)
      :call(callee) => place = callee.entry
      :jump_back => place = @jump_back(context) else return
      :join(_) => {}
      :meet(_) => has_paused = true
      :check_count => {
        @spread_top(context)
        check_counts(@group.numbers(0))
      }
      :gap => panic("a machine refuses a model that isn't finished")
    }
  }

  lanes = @disband(context)
  if has_paused or place >= end { @paused.add(place, lanes) } else { @waiting.add(place, lanes) }
}

// Ends the group's turn, and returns its particles.
fn Block.disband(edit self, context: Context) -> Lanes {
  proved require @is_current(context.ancestry)
  claim result == old @group.lanes
  claim @spares_others(old self, context.ancestry) and @is_at_rest(context.ancestry)

  @words.flush(edit @group, context.ancestry)
  @group.swap_lanes(:whole)
}

inline fn Block.compute(edit self, operation: Operation, context: Context, memory: Memory?) {
  proved require @is_current(context.ancestry)
  claim if succeeds { @spares_others(old self, context.ancestry) }

  wanted = compute_or_read(edit @group, operation, context, memory)
  proof stack_leaves_words(@words, @group, old @group, context.ancestry)
  match wanted {
    none => {}
    some(:word(address)) => @load(address, context)
    some(:element(array)) if @group.value(0) is not :same(_) => @look_up(array, context)
    some(:element(array)) => {
      address = @common_address(array, 0)
      @drop_top(context)
      @load(address, context)
    }
  }
}

// A variable, or the element that the top value picks from an array that's kept in columns.
internal type Read = word(Size) | element(Span)

// Carries an operation out, unless it's a read of the block's words, which is left to the caller.
internal inline fn compute_or_read(
  edit group: Group,
  operation: Operation,
  context: Context,
  memory: Memory?,
) -> Read? fails Fault {
  claim group.keeps_pages(old group)

  match operation {
    :number(x) => group.push(:same(x))
    :load(address) => return :word(address)
    :element(array) if memory is some(tables) and context.layout.is_paged(array) => {
      group.load_paged(array, tables)
    }
    :element(array) => return :element(array)
    :record(span) if group.value(0) is :same(index) => {
      group.drop(1)
      group.push(:same(context.program.records[address_of(index, span)]))
    }
    :record(span) => group.look_up(span, (address, _) => context.program.records[address])
    :unary(unary) => group.apply_unary(unary)
    :binary(binary) => group.apply_binary(binary)
  }

  none
}

// Reads each particle's own element of a table that they've all filled alike.
fn Block.look_up(edit self, array: Span, context: Context) {
  proved require @is_current(context.ancestry)
  claim if succeeds { @spares_others(old self, context.ancestry) }

  // Reading all of a small table takes less time than finding each particle's element.
  ahead = if array.size < @group.size { array.size } else { 0 }
  known = List.filled_by(ahead, i => @words.read_common(array.start + i, context.ancestry))
  @group.look_up(array, (address, _) => {
    known.get(address - array.start) else @words.read_common(address, context.ancestry)
  })

  proof stack_leaves_words(@words, @group, old @group, context.ancestry)
}

fn Block.common_address(self, array: Span, down: Size) -> Size {
  :same(index) = @group.value(down)
    else panic("all the particles write to an array that's kept in columns at the same index")
  address_of(index, array)
}

fn Block.load(edit self, address: Size, context: Context) {
  proved require @is_current(context.ancestry)
  claim @spares_others(old self, context.ancestry)

  context.program.check_address(address)
  @words.load(address, edit @group, context.ancestry)
}

fn Block.store(edit self, address: Size, context: Context, is_alone: Bool) {
  proved require @is_current(context.ancestry)
  proved require if is_alone { @waiting.parties.is_empty() and @paused.parties.is_empty() }
  claim @spares_others(old self, context.ancestry)

  context.program.check_address(address)
  @words.store(address, edit @group, context.ancestry, is_alone)
}

fn Block.unload(edit self, address: Size, context: Context) {
  proved require @is_current(context.ancestry)
  claim @spares_others(old self, context.ancestry)

  @load(address, context)
  @words.forget(address, edit @group, context.ancestry)
}

fn Block.store_paged(edit self, array: Span, context: Context, edit memory: Memory) {
  proved require @is_current(context.ancestry)
  claim if succeeds { @spares_others(old self, context.ancestry) }
  claim @group.spares_others(memory, old memory)

  @group.store_paged(array, edit memory)
  proof stack_leaves_words(@words, @group, old @group, context.ancestry)
}

inline fn Block.spread_top(edit self, context: Context) {
  proved require @is_current(context.ancestry)
  claim @spares_others(old self, context.ancestry)

  @group.spread(1)
  proof stack_leaves_words(@words, @group, old @group, context.ancestry)
}

inline fn Block.drop_top(edit self, context: Context) {
  proved require @is_current(context.ancestry)
  claim @spares_others(old self, context.ancestry)

  @group.drop(1)
  proof stack_leaves_words(@words, @group, old @group, context.ancestry)
}

// Returns where the group goes if it agrees. Otherwise its turn is over.
fn Block.branch(edit self, if_true: Place, if_false: Place, context: Context) -> Place? {
  proved require @is_current(context.ancestry)
  proved require @is_running()
  claim if succeeds {
    if result is none {
      @has_requeued(old self)
    } else {
      @waiting == old @waiting and @group.lanes == old @group.lanes
    }
  }

  claim if succeeds {
    @spares_others(old self, context.ancestry)
      and (result is not none or @is_at_rest(context.ancestry))
  }

  @spread_top(context)
  check_conditions(@group.numbers(0))
  var yes = List<u32>(), no = List<u32>()
  match @group.numbers(0) {
    :one(x) => {
      @drop_top(context)
      return if x == 0.0 { if_false } else { if_true }
    }
    :many(conditions) => split(conditions, edit yes, edit no)
  }

  @drop_top(context)
  if no.is_empty() { return if_true }
  if yes.is_empty() { return if_false }
  lanes = @disband(context)
  to_lanes(lanes, @group.width, edit yes, edit no)
  @waiting.add(if_false, :listed(no))
  @waiting.add(if_true, :listed(yes))
  none
}

// Each of the lanes is on just one of the two sides, and no other is on either.
spec fn are_sides(yes: [u32], no: [u32], lanes: Lanes, width: Int) -> Bool {
  are_lanes(yes, width) and are_lanes(no, width) and every lane in 0..width {
    Int(any each in yes { each == lane }) + Int(any each in no { each == lane })
      == Int(lanes.has(lane, width))
  }
}

// Turns positions in a group into lanes in its block.
fn to_lanes(lanes: Lanes, width: Size, edit yes: List<u32>, edit no: List<u32>) {
  proved require lanes.fit(width)
    and are_sides(yes, no, :whole, if lanes is :listed(list) { list.size } else { width })
  claim are_sides(yes, no, lanes, width)

  if lanes is :listed(list) { (yes, no) = (picked(list, yes), picked(list, no)) }
}

simd fn split(conditions: [F64], edit yes: List<u32>, edit no: List<u32>) {
  claim are_sides(yes, no, :whole, conditions.size)

  simd512.enable()
  partition(
    conditions,
    conditions,
    edit yes,
    edit no,
    proof_only(conditions.map(x => x != 0.0)),
    (x, _) => x != 0.0,
  )
}

fn Block.jump_back(edit self, context: Context) -> Place? {
  proved require @is_current(context.ancestry)
  proved require @is_running()
  claim if result is none {
    @has_requeued(old self)
  } else {
    @waiting == old @waiting and @group.lanes == old @group.lanes
  }

  claim @spares_others(old self, context.ancestry)
    and (result is not none or @is_at_rest(context.ancestry))

  @spread_top(context)
  words = @group.numbers(0)
  first = words.at(0)
  if words.all(word => word == first) {
    @drop_top(context)
    return to_place(first)
  }

  places = List.filled_by(@group.size, i => to_place(words.at(i)))
  @waiting.add_each(@group.lanes.list(@group.width), places)
  @drop_top(context)
  _ = @disband(context)
  none
}

internal fn to_place(word: F64) -> Place {
  Place(word.to_int() else panic("a call stored this place"))
}

fn Block.draw(edit self, family: Family, context: Context) {
  proved require @is_current(context.ancestry)
  claim if succeeds { @spares_others(old self, context.ancestry) }

  @group.spread(2)
  var list = @group.blank()
  first = @group.numbers(1)
  second = @group.numbers(0)
  (count, rows) = (@group.size, @group.size.ceil_div(row))
  check_parameters(family, first, second, count)
  match @group.lanes {
    :whole => drawing.draw(family, first, second, count, edit @streams, edit list)
    :listed(lanes) => {
      @group_streams.grow_to(rows, spare_bank)
      edit banks = @group_streams[..rows]
      gather_streams(@streams, lanes, edit banks)
      drawing.draw(family, first, second, count, edit banks, edit list[..rows * row])
      scatter_streams(banks, lanes, edit @streams)
    }
  }

  if not @tapes.is_empty() { play_tapes(edit @tapes, @group.lanes, edit list) }
  @group.replace_top(2, :own, list)
  proof stack_leaves_words(@words, @group, old @group, context.ancestry)
}

fn play_tapes(edit tapes: [Tape], lanes: Lanes, edit draws: [F64]) {
  for i, lane in lanes.list(tapes.size) { draws[i] = tapes[lane].play(draws[i]) }
}

fn Block.observe(edit self, family: Family, context: Context, edit logs: [F64]) {
  claim stay_ruled_out(old logs, logs)
  proved require @is_current(context.ancestry)
  claim if succeeds { @spares_others(old self, context.ancestry) }

  // A shared value's range may take in ancestors of other blocks or of nobody. So a fault only
  // counts if the particles' own numbers cause it.
  weigh_top(edit @group, family) catch _ {
    @group.spread(3)
    weigh_top(edit @group, family)
  }

  @group.spread(1)
  @losses.note(@group.numbers(0), @group.lanes, logs)
  add_logs(@group.numbers(0), @group.lanes, edit logs)
  @group.drop(1)
  proof stack_leaves_words(@words, @group, old @group, context.ancestry)
}

fn weigh_top(edit group: Group, family: Family) {
  claim group.keeps_pages(old group)

  shape = group.align(3)
  var list = group.blank()
  edit logs = list[..group.length(shape)]
  weigh(family, group.numbers(2), group.numbers(1), group.numbers(0), edit logs)
  group.replace_top(3, shape, list)
}

fn Block.insist(edit self, context: Context, edit logs: [F64]) {
  claim stay_ruled_out(old logs, logs)
  proved require @is_current(context.ancestry)
  claim if succeeds { @spares_others(old self, context.ancestry) }

  @group.spread(1)
  check_conditions(@group.numbers(0))
  var list = @group.blank()
  update(@group.numbers(0), edit list[..@group.size], (x, _) => if x == 0.0 {
    impossible
  } else {
    0.0
  })

  @group.replace_top(1, :own, list)
  add_logs(@group.numbers(0), @group.lanes, edit logs)
  @group.drop(1)
  proof stack_leaves_words(@words, @group, old @group, context.ancestry)
}

simd fn add_logs(more: Numbers, lanes: Lanes, edit logs: [F64]) {
  claim stay_ruled_out(old logs, logs)

  simd512.enable()
  match lanes {
    :whole => update(more, edit logs, (x, log) => log + x)
    :listed(list) => {
      for i, lane in list { logs[lane] += more.at(i) }
    }
  }
}

simd fn check_conditions(conditions: Numbers) {
  simd512.enable()
  if not conditions.all(condition => not condition.is_nan()) { fail Fault.bad_condition }
}

simd fn check_counts(counts: Numbers) {
  simd512.enable()
  if counts.first_lane_without(is_count) is some(lane) { fail Fault.bad_count(counts.at(lane)) }
}
