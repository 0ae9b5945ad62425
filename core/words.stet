// What one block's particles have written since the last resampling. Any other word is inherited.

import ./ancestry { Ancestry, number_at }
import ./columns { fill, gather, picked, scatter }
import ./group { Group, Value }

// A word's numbers for just the particles in the group.
data Register { address: Size, value: Value, is_changed: Bool }

const most_registers = 16

// While only part of the block is running, it works on registers, and `flush` writes them back.
internal type Words {
  internal readonly written: Map<Int, Value> = Map(),  // None of these is `shared`.
  registers: List<Register> = [],
}

internal fn Words.new() -> Words { Words {} }

// What one of the block's particles has at an address, leaving aside the registers.
internal spec fn Words.value(
  self,
  address: Int,
  lane: Int,
  owner: Group,
  ancestry: Ancestry,
) -> F64 {
  match @written.get(address) {
    some(:same(x)) => x
    some(:own(page) | :shared(page, _)) => number_at(owner.pages.numbers(page), lane)
    none => ancestry.value(address, owner.first + lane)
  }
}

internal fn Words.load(edit self, address: Size, edit group: Group, ancestry: Ancestry) {
  if @registers.first_where(each => each.address == address) is some(register) {
    value = group.share(register.value)
    return group.push(value)
  }

  match @written.get(address) {
    none => group.push_inherited(address, ancestry)
    some(:own(page)) if group.lanes is :listed(_) => {
      var list = group.pages.blank()
      group.pick_own(group.pages.at(page), edit list)
      group.replace_top(0, :own, list)
    }
    some(whole) => {
      value = group.share(whole)
      group.push(value)
    }
  }

  if group.lanes is :listed(_) and group.value(0) is :own(_) and @registers.size < most_registers {
    @registers.push(Register { address, value: group.share(group.value(0)), is_changed: false })
  }
}

// Saves writing back a word that nobody will read.
internal fn Words.forget(edit self, address: Size, edit group: Group) {
  if @registers.find_where(each => each.address == address) is some(at) {
    group.release(@registers.swap_remove(at).value)
  }
}

// Moves the top value into a word. A group `is_alone` if the rest of its block is ruled out. A
// number that's the same for all then stays so, which layout.stet counts on.
internal fn Words.store(
  edit self,
  address: Size,
  edit group: Group,
  ancestry: Ancestry,
  is_alone: Bool,
) {
  group.spread(1)
  value = group.pop()
  @forget(address, edit group)
  if group.lanes is :whole or is_alone and value is :same(_) {
    if @written.put(address, value) is some(previous) { group.release(previous) }
    return
  }

  if @registers.size == most_registers { @flush(edit group, ancestry) }
  @registers.push(Register { address, value, is_changed: true })
}

// This has to be called before the group's lanes change.
internal fn Words.flush(edit self, edit group: Group, ancestry: Ancestry) {
  while @registers.pop() is some(register) {
    if register.is_changed { @write_back(register, edit group, ancestry) }
    group.release(register.value)
  }
}

// Words that were alike and have been changed alike, as a call's answer and the draw that it came
// from are, go on sharing one page.
fn Words.write_back(edit self, register: Register, edit group: Group, ancestry: Ancestry) {
  holding = @holding(register.address, ancestry)
  var twins = List<Size>()
  for i in 0..@registers.size {
    Register { address, value, is_changed } = copy @registers[i]
    if is_changed
        and value is :own(_)
        and value == register.value
        and @holding(address, ancestry) == holding {
      @registers[i].is_changed = false
      twins.push(address)
      if @written.get(address) is some(previous) { group.release(previous) }
    }
  }

  var list = @withdraw(register.address, edit group, ancestry)
  :listed(lanes) = group.lanes else panic("a whole block has no registers")
  scatter(group.numbers_of(register.value), lanes, edit list)
  changed = Value.own(group.pages.add(list))
  @written[register.address] = changed
  for address in twins { @written[address] = group.share(changed) }
}

// Two words that a block holds in the same way have the same values.
internal type Holding = same(u64) | page(Size) | inherited(Size)

internal spec fn Holding.value(self, lane: Int, owner: Group, ancestry: Ancestry) -> F64 {
  match self {
    :same(bits) => F64.from_bits(bits)
    :page(page) => number_at(owner.pages.numbers(page), lane)
    :inherited(column) => ancestry.column_value(column, owner.first + lane)
  }
}

internal proof fn holding_gives_value(
  words: Words,
  address: Int,
  lane: Int,
  owner: Group,
  ancestry: Ancestry,
) {
  claim identical(
    words.holding(address, ancestry).value(lane, owner, ancestry),
    words.value(address, lane, owner, ancestry),
  )
}

internal fn Words.holding(self, address: Int, ancestry: Ancestry) -> Holding {
  match @written.get(address) {
    some(:same(x)) => :same(x.bits())
    some(:own(page) | :shared(page, _)) => :page(page)
    none => match ancestry.word(address) {
      :same(x) => :same(x.bits())
      :column(column) => :inherited(column)
    }
  }
}

// Returns the whole block's numbers for a word, in a list that's to replace it.
fn Words.withdraw(self, address: Size, edit group: Group, ancestry: Ancestry) -> List<F64> {
  x = match @written.get(address) {
    some(:own(page) | :shared(page, _)) => return group.pages.withdraw(page)
    some(:same(number)) => number
    none => match ancestry.word(address) {
      :column(column) => return group.copy_inherited(column, ancestry)
      :same(number) => number
    }
  }

  var list = group.pages.blank()
  fill(edit list, x)
  list
}

// The rest are for when the block isn't running. `owner` is its group, which has the pages.

internal fn Words.read_one(
  self,
  address: Size,
  lane: Size,
  owner: Group,
  ancestry: Ancestry,
) -> F64 {
  claim identical(result, @value(address, lane, owner, ancestry))

  value = @written.get(address) else return ancestry.read_one(address, owner.first + lane)
  owner.numbers_of(value).at(lane)
}

internal fn Words.read_lanes(
  self,
  address: Int,
  lanes: [u32],
  owner: Group,
  ancestry: Ancestry,
  edit out: [F64],
) {
  require out.size == lanes.size

  claim every i, lane in lanes { identical(out[i], @value(address, lane, owner, ancestry)) }

  match @written.get(address) {
    some(:own(page) | :shared(page, _)) => gather(owner.pages.at(page), lanes, edit out)
    some(:same(x)) => fill(edit out, x)
    none => match ancestry.word(address) {
      :same(x) => fill(edit out, x)
      :column(column) => {
        end = owner.first + owner.width
        rows = ancestry.rows_of(owner.first, end, ancestry.generation_of(column))
        gather(ancestry.values(column), picked(rows, lanes), edit out)
      }
    }
  }
}

// Call this once the ancestry has the survivors' words.
internal fn Words.clear(edit self, edit owner: Group) {
  claim @written.is_empty()

  for _, value in @written { owner.release(value) }
  @written.clear()
}
