// Runs a block's instructions, for a group of its particles at a time.

part of block

// Those that are furthest behind run first, which brings the two sides of a branch together again.
fn Block.run_waiting(edit self, context: Context, edit memory: Memory?, edit logs: [F64])
    fails Fault {
  proved require @is_at_rest(context.ancestry)
  claim stay_ruled_out(old logs, logs)
  claim if succeeds {
    @waiting.parties.is_empty()
      and every lane in 0..@group.width { @paused.has(lane) == (old self).is_queued(lane) }
  }

  claim if succeeds { @is_at_rest(context.ancestry) }

  while @waiting.pop() is some(party) {
    invariant every lane in 0..@group.width { @is_queued(lane) == (old self).is_queued(lane) }

    start = party.place
    _ = @group.swap_lanes(take party.lanes)
    @run_group(start, context, edit memory, edit logs)
  }
}

// Runs the group until it pauses, splits or catches up with others.
fn Block.run_group(
  edit self,
  start: Place,
  context: Context,
  edit memory: Memory?,
  edit logs: [F64],
) fails Fault {
  proved require @is_at_rest(context.ancestry)
  proved require @is_running()
  claim stay_ruled_out(old logs, logs)
  claim if succeeds { @has_requeued(old self) }
  claim spares_tables(old @group, memory, old memory)

  // No other particle sees what the group writes, unless it's been ruled out.
  claim if succeeds {
    @spares_others(old self, context.ancestry) and @is_at_rest(context.ancestry)
  }

  end = context.program.end()
  horizon = @waiting.parties.last()?.place else end
  is_alone = @waiting.parties.is_empty() and @paused.parties.is_empty()
  var place = start, has_paused = false
  while place < horizon and not has_paused {
    invariant @spares_others(old self, context.ancestry)
    invariant spares_tables(old @group, memory, old memory)
    invariant @waiting == old @waiting
      and @paused == old @paused
      and @group.lanes == old @group.lanes

    instruction = context.program.instructions[place]
    place += 1
    match instruction {
      :compute(operation) => @compute(operation, context, memory)
      :unload(address) => @unload(address, context)
      :store(address) => @store(address, context, is_alone)
      :store_element(array) => {
        if edit memory is some(tables) and context.layout.is_paged(array) {
          @store_paged(array, context, edit tables)
        } else {
          @store(@common_address(array, 1), context, is_alone)
          @drop_top(context)
        }
      }
      :draw(family) => @draw(family, context)
      :observe(family) => {
        @observe(family, context, edit logs)
        (@has_observed, has_paused) = (true, true)
      }
      :insist => {
        @insist(context, edit logs)
        (@has_observed, has_paused) = (true, true)
      }
      :jump_unless(outline) => place = @branch(place, outline.otherwise, context) else return
      :jump(target) | :next_pass(target) => place = target
      :define(function) => place = function.end
      :return_place(after) => @compute(:number(F64(after)), context, memory)
      :call(callee) => place = callee.entry
      :jump_back => place = @jump_back(context) else return
      :join(_) => {}
      :meet(_) => has_paused = true
      :check_count => {
        @spread_top(context)
        check_counts(@group.numbers(0))
      }
      :gap => panic("a machine refuses a model that isn't finished")
    }
  }

  lanes = @disband(context)
  if has_paused or place >= end { @paused.add(place, lanes) } else { @waiting.add(place, lanes) }
}

// Ends the group's turn, and returns its particles.
fn Block.disband(edit self, context: Context) -> Lanes {
  proved require @is_current(context.ancestry)
  claim result == old @group.lanes
  claim @spares_others(old self, context.ancestry) and @is_at_rest(context.ancestry)

  @words.flush(edit @group, context.ancestry)
  @group.swap_lanes(:whole)
}

inline fn Block.compute(edit self, operation: Operation, context: Context, memory: Memory?) {
  proved require @is_current(context.ancestry)
  claim if succeeds { @spares_others(old self, context.ancestry) }

  wanted = compute_or_read(edit @group, operation, context, memory)
  proof stack_leaves_words(@words, @group, old @group, context.ancestry)
  match wanted {
    none => {}
    some(:word(address)) => @load(address, context)
    some(:element(array)) if @group.value(0) is not :same(_) => @look_up(array, context)
    some(:element(array)) => {
      address = @common_address(array, 0)
      @drop_top(context)
      @load(address, context)
    }
  }
}

// A variable, or the element that the top value picks from an array that's kept in columns.
internal type Read = word(Size) | element(Span)

// Carries an operation out, unless it's a read of the block's words, which is left to the caller.
internal inline fn compute_or_read(
  edit group: Group,
  operation: Operation,
  context: Context,
  memory: Memory?,
) -> Read? fails Fault {
  claim group.keeps_pages(old group)

  match operation {
    :number(x) => group.push(:same(x))
    :load(address) => return :word(address)
    :element(array) if memory is some(tables) and context.layout.is_paged(array) => {
      group.load_paged(array, tables)
    }
    :element(array) => return :element(array)
    :record(span) if group.value(0) is :same(index) => {
      group.drop(1)
      group.push(:same(context.program.records[address_of(index, span)]))
    }
    :record(span) => group.look_up(span, (address, _) => context.program.records[address])
    :unary(unary) => group.apply_unary(unary)
    :binary(binary) => group.apply_binary(binary)
  }

  none
}

// Reads each particle's own element of a table that they've all filled alike.
fn Block.look_up(edit self, array: Span, context: Context) {
  proved require @is_current(context.ancestry)
  claim if succeeds { @spares_others(old self, context.ancestry) }

  // Reading all of a small table takes less time than finding each particle's element.
  ahead = if array.size < @group.size { array.size } else { 0 }
  known = List.filled_by(ahead, i => @words.read_common(array.start + i, context.ancestry))
  @group.look_up(array, (address, _) => {
    known.get(address - array.start) else @words.read_common(address, context.ancestry)
  })

  proof stack_leaves_words(@words, @group, old @group, context.ancestry)
}

fn Block.common_address(self, array: Span, down: Size) -> Size {
  :same(index) = @group.value(down)
    else panic("all the particles write to an array that's kept in columns at the same index")
  address_of(index, array)
}

fn Block.load(edit self, address: Size, context: Context) {
  proved require @is_current(context.ancestry)
  claim @spares_others(old self, context.ancestry)

  context.program.check_address(address)
  @words.load(address, edit @group, context.ancestry)
}

fn Block.store(edit self, address: Size, context: Context, is_alone: Bool) {
  proved require @is_current(context.ancestry)
  proved require if is_alone { @waiting.parties.is_empty() and @paused.parties.is_empty() }
  claim @spares_others(old self, context.ancestry)

  context.program.check_address(address)
  @words.store(address, edit @group, context.ancestry, is_alone)
}

fn Block.unload(edit self, address: Size, context: Context) {
  proved require @is_current(context.ancestry)
  claim @spares_others(old self, context.ancestry)

  @load(address, context)
  @words.forget(address, edit @group, context.ancestry)
}

fn Block.store_paged(edit self, array: Span, context: Context, edit memory: Memory) {
  proved require @is_current(context.ancestry)
  claim if succeeds { @spares_others(old self, context.ancestry) }
  claim @group.spares_others(memory, old memory)

  @group.store_paged(array, edit memory)
  proof stack_leaves_words(@words, @group, old @group, context.ancestry)
}

inline fn Block.spread_top(edit self, context: Context) {
  proved require @is_current(context.ancestry)
  claim @spares_others(old self, context.ancestry)

  @group.spread(1)
  proof stack_leaves_words(@words, @group, old @group, context.ancestry)
}

inline fn Block.drop_top(edit self, context: Context) {
  proved require @is_current(context.ancestry)
  claim @spares_others(old self, context.ancestry)

  @group.drop(1)
  proof stack_leaves_words(@words, @group, old @group, context.ancestry)
}

// Returns where the group goes if it agrees. Otherwise its turn is over.
fn Block.branch(edit self, if_true: Place, if_false: Place, context: Context) -> Place? {
  proved require @is_current(context.ancestry)
  proved require @is_running()
  claim if succeeds {
    if result is none {
      @has_requeued(old self)
    } else {
      @waiting == old @waiting and @group.lanes == old @group.lanes
    }
  }

  claim if succeeds {
    @spares_others(old self, context.ancestry)
      and (result is not none or @is_at_rest(context.ancestry))
  }

  @spread_top(context)
  check_conditions(@group.numbers(0))
  var yes = List<u32>(), no = List<u32>()
  match @group.numbers(0) {
    :one(x) => {
      @drop_top(context)
      return if x == 0.0 { if_false } else { if_true }
    }
    :many(conditions) => split(conditions, edit yes, edit no)
  }

  @drop_top(context)
  if no.is_empty() { return if_true }
  if yes.is_empty() { return if_false }
  lanes = @disband(context)
  to_lanes(lanes, @group.width, edit yes, edit no)
  @waiting.add(if_false, :listed(no))
  @waiting.add(if_true, :listed(yes))
  none
}

// Each of the lanes is on just one of the two sides, and no other is on either.
spec fn are_sides(yes: [u32], no: [u32], lanes: Lanes, width: Int) -> Bool {
  are_lanes(yes, width) and are_lanes(no, width) and every lane in 0..width {
    Int(any each in yes { each == lane }) + Int(any each in no { each == lane })
      == Int(lanes.has(lane, width))
  }
}

// Turns positions in a group into lanes in its block.
fn to_lanes(lanes: Lanes, width: Size, edit yes: List<u32>, edit no: List<u32>) {
  proved require lanes.fit(width)
    and are_sides(yes, no, :whole, if lanes is :listed(list) { list.size } else { width })
  claim are_sides(yes, no, lanes, width)

  if lanes is :listed(list) { (yes, no) = (picked(list, yes), picked(list, no)) }
}

simd fn split(conditions: [F64], edit yes: List<u32>, edit no: List<u32>) {
  claim are_sides(yes, no, :whole, conditions.size)

  simd512.enable()
  partition(
    conditions,
    conditions,
    edit yes,
    edit no,
    proof_only(conditions.map(x => x != 0.0)),
    (x, _) => x != 0.0,
  )
}

fn Block.jump_back(edit self, context: Context) -> Place? {
  proved require @is_current(context.ancestry)
  proved require @is_running()
  claim if result is none {
    @has_requeued(old self)
  } else {
    @waiting == old @waiting and @group.lanes == old @group.lanes
  }

  claim @spares_others(old self, context.ancestry)
    and (result is not none or @is_at_rest(context.ancestry))

  @spread_top(context)
  words = @group.numbers(0)
  first = words.at(0)
  if words.all(word => word == first) {
    @drop_top(context)
    return to_place(first)
  }

  places = List.filled_by(@group.size, i => to_place(words.at(i)))
  @waiting.add_each(@group.lanes.list(@group.width), places)
  @drop_top(context)
  _ = @disband(context)
  none
}

internal fn to_place(word: F64) -> Place {
  Place(word.to_int() else panic("a call stored this place"))
}

fn Block.draw(edit self, family: Family, context: Context) {
  proved require @is_current(context.ancestry)
  claim if succeeds { @spares_others(old self, context.ancestry) }

  @group.spread(2)
  var list = @group.blank()
  first = @group.numbers(1)
  second = @group.numbers(0)
  (count, rows) = (@group.size, @group.size.ceil_div(row))
  check_parameters(family, first, second, count)
  match @group.lanes {
    :whole => drawing.draw(family, first, second, count, edit @streams, edit list)
    :listed(lanes) => {
      @group_streams.grow_to(rows, spare_bank)
      edit banks = @group_streams[..rows]
      gather_streams(@streams, lanes, edit banks)
      drawing.draw(family, first, second, count, edit banks, edit list[..rows * row])
      scatter_streams(banks, lanes, edit @streams)
    }
  }

  if not @tapes.is_empty() { play_tapes(edit @tapes, @group.lanes, edit list) }
  @group.replace_top(2, :own, list)
  proof stack_leaves_words(@words, @group, old @group, context.ancestry)
}

fn play_tapes(edit tapes: [Tape], lanes: Lanes, edit draws: [F64]) {
  for i, lane in lanes.list(tapes.size) { draws[i] = tapes[lane].play(draws[i]) }
}

fn Block.observe(edit self, family: Family, context: Context, edit logs: [F64]) {
  claim stay_ruled_out(old logs, logs)
  proved require @is_current(context.ancestry)
  claim if succeeds { @spares_others(old self, context.ancestry) }

  // A shared value's range may take in ancestors of other blocks or of nobody. So a fault only
  // counts if the particles' own numbers cause it.
  weigh_top(edit @group, family) catch _ {
    @group.spread(3)
    weigh_top(edit @group, family)
  }

  @group.spread(1)
  @losses.note(@group.numbers(0), @group.lanes, logs)
  add_logs(@group.numbers(0), @group.lanes, edit logs)
  @group.drop(1)
  proof stack_leaves_words(@words, @group, old @group, context.ancestry)
}

fn weigh_top(edit group: Group, family: Family) {
  claim group.keeps_pages(old group)

  shape = group.align(3)
  var list = group.blank()
  edit logs = list[..group.length(shape)]
  weigh(family, group.numbers(2), group.numbers(1), group.numbers(0), edit logs)
  group.replace_top(3, shape, list)
}

fn Block.insist(edit self, context: Context, edit logs: [F64]) {
  claim stay_ruled_out(old logs, logs)
  proved require @is_current(context.ancestry)
  claim if succeeds { @spares_others(old self, context.ancestry) }

  @group.spread(1)
  check_conditions(@group.numbers(0))
  var list = @group.blank()
  update(@group.numbers(0), edit list[..@group.size], (x, _) => if x == 0.0 {
    impossible
  } else {
    0.0
  })

  @group.replace_top(1, :own, list)
  add_logs(@group.numbers(0), @group.lanes, edit logs)
  @group.drop(1)
  proof stack_leaves_words(@words, @group, old @group, context.ancestry)
}

simd fn add_logs(more: Numbers, lanes: Lanes, edit logs: [F64]) {
  claim stay_ruled_out(old logs, logs)

  simd512.enable()
  match lanes {
    :whole => update(more, edit logs, (x, log) => log + x)
    :listed(list) => {
      for i, lane in list { logs[lane] += more.at(i) }
    }
  }
}

simd fn check_conditions(conditions: Numbers) {
  simd512.enable()
  if not conditions.all(condition => not condition.is_nan()) { fail Fault.bad_condition }
}

simd fn check_counts(counts: Numbers) {
  simd512.enable()
  if counts.first_lane_without(is_count) is some(lane) { fail Fault.bad_count(counts.at(lane)) }
}
