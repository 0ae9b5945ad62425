// Those of a block's particles that are at the same instruction, and that run it together.
//
// The group has one stack, so an instruction is decoded once for all of them. Its arithmetic is
// done once if they all have the same operands, once for each ancestor if they've inherited them,
// and otherwise by vectors.

import ./ancestry { Ancestry, link_at, number_at }
import ./arithmetic { Binary, Unary }
import ./columns { Numbers, extremes, gather, gather_from, picked }
import ./fault { Fault }
import ./formula { Span }
import ./memory { Memory, max_lanes }
import ./pages { Page, Pages }
import ./queue { Lanes, lanes_are_few }

// What a value has a number for: the whole group, each particle, or each ancestor in a view.
internal type Shape = same | own | shared(Size)

// A value owns a share of its page.
internal type Value = same(F64) | own(Page) | shared(Page, Size)

internal spec fn Value.is_on(self, page: Int) -> Bool {
  self is :own(found) | :shared(found, _) and found == page
}

// The row that each of the block's particles has in a generation, and the range of those.
data View { generation: Size, picks: List<u32>, low: u32, rows: Size }

internal type Group {
  internal readonly first: Size,  // The number of the block's first particle.
  internal readonly width: Size,  // How many particles the block has.
  internal readonly lanes: Lanes = :whole,
  internal readonly size: Size,
  internal readonly pages: Pages,
  stack: List<Value> = [],
  views: List<View> = [],
}
  // A group fits in its block, and has no particle twice.
  claim @size <= @width and @lanes.fit(@width)
  claim @size == if @lanes is :listed(lanes) { lanes.size } else { @width }
  // Each value on the stack is counted among its page's owners.
  claim every page: Page {
    @stack.count(value => value.is_on(page)) <= @pages.owner_count(page)
  }
  // Working on the stack never changes a page that a word has a share of.
  claim every pub method except [push, pop, share, release, adopt, withdraw] {
    @keeps_pages(old self)
  }

// How many shares of a page are held outside the stack.
internal spec fn Group.lent(self, page: Int) -> Int {
  claim if 0 <= page <= 1 << 56 { result >= 0 }

  @pages.owner_count(page) - @stack.count(value => value.is_on(page))
}

internal spec fn Group.keeps_pages(self, before: Group) -> Bool { @lends(before, :same(0.0), 0) }

// This many more shares of a value are held outside the stack, and no page that's held has changed.
internal spec fn Group.lends(self, before: Group, value: Value, shares: Int) -> Bool {
  every page: Page {
    @lent(page) == before.lent(page) + (if value.is_on(page) { shares } else { 0 })
      and if @lent(page) > 0 and before.lent(page) > 0 {
        identical(@pages.numbers(page), before.pages.numbers(page))
      }
  }
}

internal spec fn Group.has_lent(self, value: Value) -> Bool {
  if value is :own(page) | :shared(page, _) { @lent(page) > 0 }
}

internal spec fn Group.has_no_views(self) -> Bool { @views.is_empty() }

// The group's views aren't left over from before a resampling.
internal spec fn Group.sees(self, ancestry: Ancestry) -> Bool {
  every view in @views {
    view.picks.size == @width and every lane, pick in view.picks {
      pick == ancestry.row(view.generation, @first + lane)
        and view.low <= pick < view.low + view.rows
    }
  }
}

// A value's number for the group's i-th particle.
internal spec fn Group.number(self, value: Value, i: Int) -> F64 {
  match value {
    :same(x) => x
    :own(page) => number_at(@pages.numbers(page), i)
    :shared(page, view) => if @views.get(view) is some(found) {
      number_at(@pages.numbers(page), link_at(found.picks, i) - found.low)
    } else {
      0.0
    }
  }
}

internal spec fn Group.top_number(self, i: Int) -> F64 { @number(@stack.last() else :same(0.0), i) }

// The lane in the block of the group's i-th particle.
internal spec fn Group.lane_of(self, i: Int) -> Int {
  if @lanes is :listed(lanes) { link_at(lanes, i) } else { i }
}

internal spec fn Group.has(self, lane: Int) -> Bool { @lanes.has(lane, @width) }

internal fn Group.new(first: Size, width: Size) -> Group {
  claim every page: Page { result.lent(page) == 0 }

  Group { first, width, size: width, pages: Pages.new(width) }
}

// Changes which particles are in the group, and returns those that were.
internal fn Group.swap_lanes(edit self, take lanes: Lanes) -> Lanes {
  proved require lanes.fit(@width)
  claim @lanes == lanes and result == old @lanes

  proof if lanes is :listed(list) { lanes_are_few(list, @width) }
  @size = if lanes is :listed(list) { list.size } else { @width }
  replace(edit @lanes, lanes)
}

// This has to be called after a resampling.
internal fn Group.forget_views(edit self) { @views.clear() }

internal fn Group.depth(self) -> Size { @stack.size }

// A value on the stack, counting down from 0 at the top.
internal inline fn Group.value(self, down: Size) -> Value { @stack[@stack.size - 1 - down] }

internal inline fn Group.numbers(self, down: Size) -> Numbers { @numbers_of(@value(down)) }

internal fn Group.numbers_of(self, value: Value) -> Numbers {
  match value {
    :same(x) => :one(x)
    :own(page) => :many(@pages.at(page)[..@size])
    :shared(page, view) => :many(@pages.at(page)[..@views[view].rows])
  }
}

internal fn Group.length(self, shape: Shape) -> Size {
  match shape {
    :same => 1
    :own => @size
    :shared(view) => @views[view].rows
  }
}

internal inline fn Group.push(edit self, value: Value) {
  proved require @has_lent(value)
  claim @lends(old self, value, -1)

  @stack.push(value)
}

internal inline fn Group.pop(edit self) -> Value {
  claim @lends(old self, result, 1)

  @stack.pop() else panic("an operand was pushed")
}

// Returns another share of a value.
internal inline fn Group.share(edit self, value: Value) -> Value {
  proved require if value is :own(page) | :shared(page, _) { @pages.owner_count(page) > 0 }
  claim @lends(old self, value, 1)

  if value is :own(page) | :shared(page, _) { @pages.add_owner(page) }
  value
}

internal inline fn Group.release(edit self, value: Value) {
  proved require @has_lent(value)
  claim @lends(old self, value, -1)

  if value is :own(page) | :shared(page, _) { @pages.remove_owner(page) }
}

// Returns a list to fill, with any numbers in it.
internal inline fn Group.blank(edit self) -> List<F64> { @pages.blank() }

// Makes a page of a list from `blank` or `withdraw`, and returns the only share of it.
internal inline fn Group.adopt(edit self, take list: List<F64>) -> Page {
  claim @lends(old self, :own(result), 1) and identical(@pages.numbers(result), list)

  @pages.add(list)
}

// Trades a share of a page for a list that can be changed.
internal inline fn Group.withdraw(edit self, page: Page) -> List<F64> {
  proved require @lent(page) > 0
  claim @lends(old self, :own(page), -1) and identical(result, (old @pages).numbers(page))

  @pages.withdraw(page)
}

internal fn Group.drop(edit self, count: Size) {
  for _ in 0..count {
    value = @pop()
    @release(value)
  }
}

// Replaces the top `count` values with a list from `blank`.
internal fn Group.replace_top(edit self, count: Size, shape: Shape, take list: List<F64>) {
  claim if shape is :own {
    @stack.last() is some(:own(page)) and identical(@pages.numbers(page), list)
  }

  claim if shape is :shared(view) {
    @stack.last() is some(:shared(page, found))
      and found == view
      and identical(@pages.numbers(page), list)
  }

  @drop(count)
  page = @pages.add(list)
  match shape {
    :same => {
      @push(:same(@pages.at(page)[0]))
      @pages.remove_owner(page)
    }
    :own => @push(:own(page))
    :shared(view) => @push(:shared(page, view))
  }
}

// Gives one shape to those of the top `count` values that aren't the same for all, and returns it.
internal fn Group.align(edit self, count: Size) -> Shape {
  var shape = Shape.same
  for value in @stack.last_items(count) {
    match value {
      :same(_) => {}
      :shared(_, view) if shape == :same or shape == :shared(view) => shape = :shared(view)
      else => shape = :own
    }
  }

  if shape is :own { @spread(count) }
  shape
}

// Gives each particle its own copy of those of the top `count` values that are shared.
internal fn Group.spread(edit self, count: Size) {
  claim if count > 0 { @stack.last() is not some(:shared(_, _)) }
  claim every i in 0..@size { identical(@top_number(i), (old self).top_number(i)) }

  for down in reverse 0..count { @spread_at(@stack.size - 1 - down) }
}

inline fn Group.spread_at(edit self, at: Size) {
  claim @keeps_pages(old self)
    and @stack.size == old @stack.size
    and @stack[at] is not :shared(_, _)
  claim every i in 0..@size { identical(@top_number(i), (old self).top_number(i)) }

  :shared(page, view) = @stack[at] else return
  var list = @pages.blank()
  gather_from(@pages.at(page), @views[view].low, @views[view].picks, edit list[..@width])
  @stack[at] = :same(0.0)
  prove if @stack.last() is some(top) and top.is_on(page) { @pages.owner_count(page) > 1 }
  @pages.remove_owner(page)
  @stack[at] = :own(@pages.add(list))
}

// Which of the top value's numbers each of the block's particles has, or 0 if it's not in the
// group.
internal simd fn Group.picks(self) -> List<u32> {
  var picks = List.filled(@width, u32(0))
  match @value(0) {
    :same(_) => {}
    :own(_) => {
      for i in 0..@size { picks[@lane(i)] = u32(i) }
    }
    :shared(_, view) => {
      // This can't wrap, since `low` is the least of the rows.
      (rows, low) = (@views[view].picks[..picks.size], @views[view].low)
      for i in 0..picks.size { picks[i] = rows[i] -% low }
    }
  }

  picks
}

fn Group.view_of(edit self, column: Size, ancestry: Ancestry) -> Size {
  proved require @sees(ancestry)
  claim @sees(ancestry)
    and result < @views.size
    and @views[result].generation == ancestry.generation_of(column)

  generation = ancestry.generation_of(column)
  if @views.find_where(view => view.generation == generation) is some(view) { return view }
  picks = ancestry.rows_of(@first, @first + @width, generation)
  (low, high) = extremes(picks)
  @views.push(View { generation, picks, low, rows: Int(high - low) + 1 })
  @views.size - 1
}

// Returns the numbers that the whole block has inherited in a column.
internal fn Group.copy_inherited(edit self, column: Size, ancestry: Ancestry) -> List<F64> {
  proved require @sees(ancestry) and ancestry.is_owned(column)
  claim @sees(ancestry)
  claim result.size >= @width and every lane in 0..@width {
    identical(result[lane], ancestry.column_value(column, @first + lane))
  }

  view = @view_of(column, ancestry)
  var list = @pages.blank()
  gather(ancestry.values(column), @views[view].picks, edit list[..@width])
  list
}

internal fn Group.push_inherited(edit self, address: Int, ancestry: Ancestry) {
  proved require @sees(ancestry)
  claim @sees(ancestry)
  claim every i in 0..@size {
    identical(@top_number(i), ancestry.value(address, @first + @lane_of(i)))
  }

  column = match ancestry.word(address) {
    :same(x) => return @push(:same(x))
    :column(id) => id
  }

  number = @view_of(column, ancestry)
  var list = @pages.blank(), shape = Shape.own
  view = @views[number]
  values = ancestry.values(column)
  if @lanes is :listed(lanes) {
    gather(values, picked(view.picks, lanes), edit list[..@size])
  } else if view.rows < @width {
    list[..view.rows].copy_from(values[view.low..][..view.rows])
    shape = :shared(number)
  } else {
    gather(values, view.picks, edit list[..@size])
  }

  @replace_top(0, shape, list)
}

// Copies the group's numbers from a page that has the whole block's.
internal fn Group.pick_own(self, page: [F64], edit list: [F64]) {
  claim every i in 0..@size { identical(number_at(list, i), number_at(page, @lane_of(i))) }

  match @lanes {
    :whole => list.copy_from(page)
    :listed(lanes) => gather(page, lanes, edit list[..@size])
  }
}

internal fn Group.apply_unary(edit self, unary: Unary) {
  if edit @stack.last() is some(:same(x)) {
    x = unary.of(x)
    return
  }

  shape = @align(1)
  var list = @pages.blank()
  unary.apply(@numbers(0), edit list[..@length(shape)])
  @replace_top(1, shape, list)
}

internal fn Group.apply_binary(edit self, binary: Binary) {
  if @value(1) is :same(x) and @value(0) is :same(y) {
    @stack.truncate(@stack.size - 2)
    return @push(:same(binary.of(x, y)))
  }

  shape = @align(2)
  var list = @pages.blank()
  binary.apply(@numbers(1), @numbers(0), edit list[..@length(shape)])
  @replace_top(2, shape, list)
}

// Replaces each index with what `look_up` finds at its address, for its lane in the block.
internal inline fn Group.look_up(edit self, span: Span, look_up: fn(Size, Size) -> F64) {
  @spread(1)
  var list = @pages.blank()
  indexes = @numbers(0)
  for i in 0..@size { list[i] = look_up(address_of(indexes.at(i), span), @lane(i)) }
  @replace_top(1, :own, list)
}

inline fn Group.lane(self, i: Size) -> Size {
  if @lanes is :listed(lanes) { lanes[i] } else { i }
}

internal fn Group.load_paged(edit self, array: Span, memory: Memory) fails Fault {
  @spread(1)
  var list = @pages.blank(), particles = [u32(0); max_lanes], addresses = [Size(0); max_lanes]
  for start in 0..@size by max_lanes {
    count = @plan_walk(start, @numbers(0), array, edit particles, edit addresses)
    memory.load(particles[..count], addresses[..count], edit list[start..][..count])
  }

  @replace_top(1, :own, list)
}

internal fn Group.store_paged(edit self, array: Span, edit memory: Memory) fails Fault {
  claim @spares_others(memory, old memory)

  @spread(2)
  var particles = [u32(0); max_lanes], addresses = [Size(0); max_lanes]
  for start in 0..@size by max_lanes {
    invariant @spares_others(memory, old memory)

    count = @plan_walk(start, @numbers(1), array, edit particles, edit addresses)
    values: Numbers = match @numbers(0) {
      :one(x) => :one(x)
      :many(all) => :many(all[start..])
    }

    memory.store(particles[..count], addresses[..count], values)
  }

  @drop(2)
}

// The particles that aren't in this group have what they had in their page tables.
internal spec fn Group.spares_others(self, memory: Memory, before: Memory) -> Bool {
  every particle: u32 {
    every address: Size {
      @has(particle - @first)
        or identical(memory.word(particle, address), before.word(particle, address))
    }
  }
}

// Lists as many particles as the page tables take at a time, with the address for each.
inline fn Group.plan_walk(
  self,
  start: Size,
  indexes: Numbers,
  array: Span,
  edit particles: [u32; max_lanes],
  edit addresses: [Size; max_lanes],
) -> Size {
  claim if succeeds {
    result <= max_lanes and every i in 0..result {
      start + i < @size
        and particles[i] == @first + @lane_of(start + i)
        and @has(particles[i] - @first)
    }
  }

  count = min(max_lanes, @size - start)
  for i in 0..count { particles[i] = u32(@first + @lane(start + i)) }
  match indexes {
    :one(index) => addresses[..count].fill(address_of(index, array))
    :many(all) => {
      for i in 0..count { addresses[i] = address_of(all[start + i], array) }
    }
  }

  count
}

internal inline fn address_of(index: F64, span: Span) -> Size {
  if index.to_int() is some(whole) and 0 <= whole < span.size and F64(whole) == index {
    return span.start + whole
  }

  fail Fault.bad_index(index, span.size)
}
