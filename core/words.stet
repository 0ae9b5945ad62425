// What one block's particles have written since the last resampling. Any other word is inherited.

part proofs/words

import ./ancestry { Ancestry, number_at }
import ./columns { fill, gather, picked, scatter }
import ./group { Group, Value }
import ./pages { Page }

// A word's numbers for just the particles in the group.
data Register { address: Size, value: Value, is_changed: Bool }

const most_registers = 16

// While only part of the block is running, it works on registers, and `flush` writes them back.
internal type Words {
  internal readonly written: Map<Int, Value> = Map(),
  registers: List<Register> = [],
}
  claim every _, value in @written { value is not :shared(_, _) }
  claim every j, register in @registers {
    register.value is not :shared(_, _)
      and every i in 0..j { @registers[i].address != register.address }
  }

internal fn Words.new() -> Words { Words {} }

// What one of the block's particles has at an address, leaving aside the registers.
internal spec fn Words.value(
  self,
  address: Int,
  lane: Int,
  owner: Group,
  ancestry: Ancestry,
) -> F64 {
  match @written.get(address) {
    some(:same(x)) => x
    some(:own(page) | :shared(page, _)) => number_at(owner.pages.numbers(page), lane)
    none => ancestry.value(address, owner.first + lane)
  }
}

// What the group's i-th particle has at an address.
spec fn Words.current(self, address: Int, i: Int, group: Group, ancestry: Ancestry) -> F64 {
  if @registers.first_where(each => each.address == address) is some(register) {
    return group.number(register.value, i)
  }

  @value(address, group.lane_of(i), group, ancestry)
}

// Each page's owners are just the words, registers and stack values that are on it.
internal spec fn Words.are_counted(self, group: Group) -> Bool {
  every page: Page {
    @unwritten_shares(page, group) == @registers.count(register => register.value.is_on(page))
  }
}

// No view is out of date, and nor is any register that won't be written back.
internal spec fn Words.are_current(self, group: Group, ancestry: Ancestry) -> Bool {
  group.sees(ancestry) and every register in @registers {
    register.is_changed or @has(register.address, register.value, group, ancestry)
  }
}

internal spec fn Words.are_flushed(self) -> Bool { @registers.is_empty() }

// The particles that aren't in the group have all the words that they had.
internal spec fn Words.keep_others(
  self,
  group: Group,
  before: Words,
  was: Group,
  ancestry: Ancestry,
) -> Bool {
  every address: Int {
    every lane in 0..was.width {
      was.has(lane)
        or identical(
          @value(address, lane, group, ancestry),
          before.value(address, lane, was, ancestry),
        )
    }
  }
}

// The group's own particles have what they had at an address.
spec fn Words.keep(
  self,
  address: Int,
  group: Group,
  before: Words,
  was: Group,
  ancestry: Ancestry,
) -> Bool {
  every i in 0..was.size {
    identical(@current(address, i, group, ancestry), before.current(address, i, was, ancestry))
  }
}

internal fn Words.load(edit self, address: Size, edit group: Group, ancestry: Ancestry) {
  proved require @are_counted(group) and @are_current(group, ancestry)
  claim @are_counted(group) and @are_current(group, ancestry)

  // Each particle reads its own word, and no word changes.
  claim every i in 0..group.size {
    identical(group.top_number(i), (old self).current(address, i, old group, ancestry))
  }

  claim every other: Int { @keep(other, group, old self, old group, ancestry) }
  claim @keep_others(group, old self, old group, ancestry)

  if @registers.first_where(each => each.address == address) is some(register) {
    value = group.share(register.value)
    group.push(value)
    proof stack_leaves_words(self, group, old group, ancestry)
    return
  }

  @fetch(address, edit group, ancestry)
  proof stack_leaves_words(self, group, old group, ancestry)
  if group.lanes is :listed(_) and group.value(0) is :own(_) and @registers.size < most_registers {
    @remember(address, edit group, ancestry)
  }
}

// Keeps the word that was just fetched in a register.
inline fn Words.remember(edit self, address: Size, edit group: Group, ancestry: Ancestry) {
  proved require @are_counted(group) and @are_current(group, ancestry)
  proved require group.depth() > 0
    and group.value(0) is :own(_)
    and @has(address, group.value(0), group, ancestry)
  proved require every register in @registers { register.address != address }
  claim @keep_all(group, old self, old group, ancestry)
  claim every i in 0..group.size { identical(group.top_number(i), (old group).top_number(i)) }

  value = group.share(group.value(0))
  @registers.push(Register { address, value, is_changed: false })
}

inline fn Words.fetch(self, address: Size, edit group: Group, ancestry: Ancestry) {
  proved require @are_counted(group) and group.sees(ancestry)
  claim group.sees(ancestry) and group.keeps_pages(old group)
  claim every i in 0..group.size {
    identical(group.top_number(i), @value(address, group.lane_of(i), old group, ancestry))
  }

  match @written.get(address) {
    none => group.push_inherited(address, ancestry)
    some(:own(page)) if group.lanes is :listed(_) => {
      var list = group.blank()
      group.pick_own(group.pages.at(page), edit list)
      group.replace_top(0, :own, list)
    }
    some(whole) => {
      value = group.share(whole)
      group.push(value)
    }
  }
}

// Saves writing back a word that nobody will read.
internal fn Words.forget(edit self, address: Size, edit group: Group, ancestry: Ancestry) {
  proved require @are_held(group) and @are_current(group, ancestry)
  claim @are_current(group, ancestry)
    and every register in @registers { register.address != address }
  claim every page: Page {
    @spare_shares(page, group) == (old self).spare_shares(page, old group)
      and if group.lent(page) > 0 {
        identical(group.pages.numbers(page), (old group).pages.numbers(page))
      }
  }

  claim every other: Int {
    other == address or @keep(other, group, old self, old group, ancestry)
  }

  claim @keep_others(group, old self, old group, ancestry)

  if @registers.find_where(each => each.address == address) is some(at) {
    group.release(@registers.swap_remove(at).value)
  }
}

// Moves the top value into a word. A group `is_alone` if the rest of its block is ruled out. A
// number that's the same for all then stays so, which layout.stet counts on.
internal fn Words.store(
  edit self,
  address: Size,
  edit group: Group,
  ancestry: Ancestry,
  is_alone: Bool,
) {
  proved require @are_counted(group) and @are_current(group, ancestry)
  claim @are_counted(group) and @are_current(group, ancestry)

  // Each particle gets its own number at this address, and no other word changes.
  claim every i in 0..group.size {
    identical(@current(address, i, group, ancestry), (old group).top_number(i))
  }

  claim every other: Int {
    other == address or @keep(other, group, old self, old group, ancestry)
  }

  claim is_alone or @keep_others(group, old self, old group, ancestry)

  group.spread(1)
  value = group.pop()
  proof stack_leaves_words(self, group, old group, ancestry)
  prove every i in 0..group.size { identical(group.number(value, i), (old group).top_number(i)) }
  @forget(address, edit group, ancestry)
  prove every i in 0..group.size { identical(group.number(value, i), (old group).top_number(i)) }
  if group.lanes is :whole or is_alone and value is :same(_) {
    @set_for_all(address, value, edit group, ancestry)
  } else {
    @set_register(address, value, edit group, ancestry)
  }
}

inline fn Words.set_for_all(
  edit self,
  address: Size,
  value: Value,
  edit group: Group,
  ancestry: Ancestry,
) {
  proved require @can_take(address, value, group, ancestry)
    and (group.lanes is :whole or value is :same(_))
  claim @have_taken(address, value, group, old self, old group, ancestry)

  if @written.put(address, value) is some(previous) { group.release(previous) }
  proof same_words(self, group, old self, old group, ancestry)
  prove every i in 0..group.size {
    identical(@value(address, group.lane_of(i), group, ancestry), (old group).number(value, i))
  }
}

inline fn Words.set_register(
  edit self,
  address: Size,
  value: Value,
  edit group: Group,
  ancestry: Ancestry,
) {
  proved require @can_take(address, value, group, ancestry)
  claim @have_taken(address, value, group, old self, old group, ancestry)
  claim @keep_others(group, old self, old group, ancestry)

  if @registers.size == most_registers { @flush(edit group, ancestry) }
  @registers.push(Register { address, value, is_changed: true })
}

// This has to be called before the group's lanes change.
internal fn Words.flush(edit self, edit group: Group, ancestry: Ancestry) {
  proved require @are_held(group) and @are_current(group, ancestry)
  claim @are_flushed() and @keep_all(group, old self, old group, ancestry)

  while @registers.size > 0 {
    if @registers[@registers.size - 1].is_changed { @write_back(edit group, ancestry) }
    @drop_register(edit group, ancestry)
  }
}

inline fn Words.drop_register(edit self, edit group: Group, ancestry: Ancestry) {
  proved require @are_held(group) and @are_current(group, ancestry)
  proved require @registers.last() is some(last) and not last.is_changed
  claim @keep_all(group, old self, old group, ancestry)

  group.release(@registers.remove(@registers.size - 1).value)
}

// Saves the last register. Words that were alike and have been changed alike, as a call's answer
// and the draw that it came from are, go on sharing one page.
fn Words.write_back(edit self, edit group: Group, ancestry: Ancestry) {
  proved require @are_held(group) and @are_current(group, ancestry)
  claim @registers.last() is some(last) and not last.is_changed
  claim @keep_all(group, old self, old group, ancestry)

  Register { address, value, .. } = copy @registers[@registers.size - 1]
  twins = @twins_of(address, value, ancestry)
  prove every twin in twins {
    every lane in 0..group.width {
      identical(@value(twin, lane, group, ancestry), @value(address, lane, group, ancestry))
    }
  } by {
    holding_gives_value(self, twin, lane, group, ancestry)
  }

  // Once the twins have let go of the page, it may need no copy.
  @set_each(twins, :same(0.0), edit group, ancestry)
  page = @overwrite(address, value, edit group, ancestry)
  spec (changed, was) = (self, group)
  @set_each(twins, :own(page), edit group, ancestry)
  proof registers_are_lent(changed, was)
  @mark_saved(address, twins)
  spec saved = twins + [address]
  prove every other in saved {
    every lane in 0..group.width {
      identical(@value(other, lane, group, ancestry), changed.value(address, lane, was, ancestry))
    }
  }

  prove every other in saved { @has(other, value, group, ancestry) }
  proof saving_registers(self, group, old self, old group, ancestry, saved)
}

fn Words.twins_of(self, address: Size, value: Value, ancestry: Ancestry) -> List<Size> {
  claim every twin in result {
    twin != address
      and @holding(twin, ancestry) == @holding(address, ancestry)
      and any register in @registers {
        register.address == twin and identical(register.value, value)
      }
  }

  var twins = List<Size>()
  if value is not :own(_) { return twins }
  for other in @registers {
    if other.is_changed
        and other.address != address
        and other.value == value
        and @holding(other.address, ancestry) == @holding(address, ancestry) {
      twins.push(other.address)
    }
  }

  twins
}

inline fn Words.mark_saved(edit self, address: Size, twins: [Size]) {
  claim @registers.size == old @registers.size
  claim every i, was in old @registers {
    identical(@registers[i], Register {
      ..was,
      is_changed: was.is_changed and was.address != address and not twins.has(was.address),
    })
  }

  for edit register in @registers {
    if register.address == address or twins.has(register.address) { register.is_changed = false }
  }
}

// Gives each of these words a share of a value, which is a number or some other word's page.
inline fn Words.set_each(
  edit self,
  addresses: [Size],
  value: Value,
  edit group: Group,
  ancestry: Ancestry,
) {
  proved require @are_held(group) and @has_elsewhere(value, addresses)
  claim @keep_shares(group, old self, old group)
  claim @have_set(addresses, addresses.size, value, group, old self, old group, ancestry)

  for k, address in addresses {
    invariant @has_elsewhere(value, addresses) and @keep_shares(group, old self, old group)
    invariant every _, held in @written { held is not :shared(_, _) }
    invariant if value is :own(page) {
      identical(group.pages.numbers(page), (old group).pages.numbers(page))
    }

    invariant @have_set(addresses, k, value, group, old self, old group, ancestry)

    @set_one(address, value, edit group, ancestry)
  }
}

inline fn Words.set_one(
  edit self,
  address: Size,
  value: Value,
  edit group: Group,
  ancestry: Ancestry,
) {
  proved require @are_held(group) and value is not :shared(_, _) and group.has_lent(value)
  claim @keep_shares(group, old self, old group)
  claim every other: Int {
    other == address or identical(@written.get(other), (old @written).get(other))
  }

  claim if value is :own(page) {
    identical(group.pages.numbers(page), (old group).pages.numbers(page))
  }

  claim every other: Int {
    every lane in 0..group.width {
      identical(
        @value(other, lane, group, ancestry),
        if other == address {
          (old group).number(value, lane)
        } else {
          (old self).value(other, lane, old group, ancestry)
        },
      )
    }
  }

  if @written.put(address, group.share(value)) is some(previous) { group.release(previous) }
}

// Changes a word for the group's particles, and returns the page that it's now on.
fn Words.overwrite(
  edit self,
  address: Size,
  value: Value,
  edit group: Group,
  ancestry: Ancestry,
) -> Page {
  proved require @are_held(group)
    and group.sees(ancestry)
    and any register in @registers { identical(register.value, value) }
  claim group.sees(ancestry) and @keep_shares(group, old self, old group)
  claim @written.get(address) is some(:own(page)) and page == result
  claim @has(address, value, group, ancestry)
  claim every other: Int {
    every lane in 0..group.width {
      other == address and group.has(lane)
        or identical(
          @value(other, lane, group, ancestry),
          (old self).value(other, lane, old group, ancestry),
        )
    }
  }

  var list = @withdraw(address, edit group, ancestry)
  :listed(lanes) = group.lanes else panic("a whole block has no registers")
  scatter(group.numbers_of(value), lanes, edit list)
  page = group.adopt(list)
  @written[address] = :own(page)
  page
}

// Two words that a block holds in the same way have the same values.
internal type Holding = same(u64) | page(Size) | inherited(Size)

internal spec fn Holding.value(self, lane: Int, owner: Group, ancestry: Ancestry) -> F64 {
  match self {
    :same(bits) => F64.from_bits(bits)
    :page(page) => number_at(owner.pages.numbers(page), lane)
    :inherited(column) => ancestry.column_value(column, owner.first + lane)
  }
}

internal proof fn holding_gives_value(
  words: Words,
  address: Int,
  lane: Int,
  owner: Group,
  ancestry: Ancestry,
) {
  claim identical(
    words.holding(address, ancestry).value(lane, owner, ancestry),
    words.value(address, lane, owner, ancestry),
  )
}

internal fn Words.holding(self, address: Int, ancestry: Ancestry) -> Holding {
  match @written.get(address) {
    some(:same(x)) => :same(x.bits())
    some(:own(page) | :shared(page, _)) => :page(page)
    none => match ancestry.word(address) {
      :same(x) => :same(x.bits())
      :column(column) => :inherited(column)
    }
  }
}

// Reads a word that's the same for all the particles.
internal fn Words.read_common(self, address: Size, ancestry: Ancestry) -> F64 {
  :same(bits) = @holding(address, ancestry) else panic("the particles have all written this alike")
  F64.from_bits(bits)
}

// Returns the whole block's numbers for a word, in a list that's to replace it.
fn Words.withdraw(self, address: Size, edit group: Group, ancestry: Ancestry) -> List<F64> {
  proved require @are_held(group) and group.sees(ancestry)
  claim group.sees(ancestry) and group.lends(old group, @written.get(address) else :same(0.0), -1)
  claim every lane in 0..group.width {
    identical(number_at(result, lane), @value(address, lane, old group, ancestry))
  }

  x = match @written.get(address) {
    some(:own(page) | :shared(page, _)) => return group.withdraw(page)
    some(:same(number)) => number
    none => match ancestry.word(address) {
      :column(column) => return group.copy_inherited(column, ancestry)
      :same(number) => number
    }
  }

  var list = group.blank()
  fill(edit list[..group.width], x)
  list
}

// The rest are for when the block isn't running. `owner` is its group, which has the pages.

internal fn Words.read_one(
  self,
  address: Size,
  lane: Size,
  owner: Group,
  ancestry: Ancestry,
) -> F64 {
  claim identical(result, @value(address, lane, owner, ancestry))

  value = @written.get(address) else return ancestry.read_one(address, owner.first + lane)
  owner.numbers_of(value).at(lane)
}

internal fn Words.read_lanes(
  self,
  address: Int,
  lanes: [u32],
  owner: Group,
  ancestry: Ancestry,
  edit out: [F64],
) {
  require out.size == lanes.size

  claim every i, lane in lanes { identical(out[i], @value(address, lane, owner, ancestry)) }

  match @written.get(address) {
    some(:own(page) | :shared(page, _)) => gather(owner.pages.at(page), lanes, edit out)
    some(:same(x)) => fill(edit out, x)
    none => match ancestry.word(address) {
      :same(x) => fill(edit out, x)
      :column(column) => {
        end = owner.first + owner.width
        rows = ancestry.rows_of(owner.first, end, ancestry.generation_of(column))
        gather(ancestry.values(column), picked(rows, lanes), edit out)
      }
    }
  }
}

// Call this once the ancestry has the survivors' words.
internal fn Words.clear(edit self, edit owner: Group) {
  proved require @are_counted(owner)
  claim @written.is_empty() and @are_counted(owner)

  spec values = @written.values()
  for k in 0..@written.size {
    invariant every page: Page {
      owner.lent(page) == (old owner).lent(page) - values[..k].count(value => value.is_on(page))
    }

    owner.release(@written.value_at(k))
  }

  @written.clear()
}
