// The terms in which words.stet's helpers say what they do.

part of words

// The shares of a page that are neither on the stack nor a written word's.
spec fn Words.unwritten_shares(self, page: Int, group: Group) -> Int {
  group.lent(page) - @written.values().count(value => value.is_on(page))
}

// Those of them that aren't a register's either.
spec fn Words.spare_shares(self, page: Int, group: Group) -> Int {
  @unwritten_shares(page, group) - @registers.count(register => register.value.is_on(page))
}

// Each word and register is counted as an owner, though the caller may be one too.
spec fn Words.are_held(self, group: Group) -> Bool {
  every page: Page { @spare_shares(page, group) >= 0 }
}

// The group's particles have this value at an address, leaving aside the registers.
spec fn Words.has(self, address: Int, value: Value, group: Group, ancestry: Ancestry) -> Bool {
  every i in 0..group.size {
    identical(@value(address, group.lane_of(i), group, ancestry), group.number(value, i))
  }
}

// The pages that the registers and the caller hold are as they were.
spec fn Words.keep_shares(self, group: Group, before: Words, was: Group) -> Bool {
  every page: Page {
    @unwritten_shares(page, group) == before.unwritten_shares(page, was)
      and if before.unwritten_shares(page, was) > 0 {
        identical(group.pages.numbers(page), was.pages.numbers(page))
      }
  }
}

// Nothing that any particle or the caller can read has changed.
spec fn Words.keep_all(self, group: Group, before: Words, was: Group, ancestry: Ancestry) -> Bool {
  @are_current(group, ancestry)
    and @keep_others(group, before, was, ancestry)
    and (every address: Int { @keep(address, group, before, was, ancestry) })
    and every page: Page {
      @spare_shares(page, group) == before.spare_shares(page, was)
        and if before.spare_shares(page, was) > 0 {
          identical(group.pages.numbers(page), was.pages.numbers(page))
        }
    }
}

// The caller has one share of a value, to put at an address that has no register.
spec fn Words.can_take(self, address: Int, value: Value, group: Group, ancestry: Ancestry) -> Bool {
  value is not :shared(_, _)
    and @are_current(group, ancestry)
    and (every register in @registers { register.address != address })
    and every page: Page { @spare_shares(page, group) == Int(value.is_on(page)) }
}

spec fn Words.have_taken(
  self,
  address: Int,
  value: Value,
  group: Group,
  before: Words,
  was: Group,
  ancestry: Ancestry,
) -> Bool {
  @are_counted(group)
    and @are_current(group, ancestry)
    and (every i in 0..group.size {
      identical(@current(address, i, group, ancestry), was.number(value, i))
    })
    and every other: Int {
      other == address or @keep(other, group, before, was, ancestry)
    }
}

spec fn Words.has_elsewhere(self, value: Value, addresses: [Size]) -> Bool {
  value is :same(_) or any other, held in @written {
    identical(held, value) and every address in addresses { address != other }
  }
}

// Just the first `done` of these words have been set to the value.
spec fn Words.have_set(
  self,
  addresses: [Size],
  done: Int,
  value: Value,
  group: Group,
  before: Words,
  was: Group,
  ancestry: Ancestry,
) -> Bool {
  every address: Int {
    every lane in 0..was.width {
      identical(
        @value(address, lane, group, ancestry),
        if any k in 0..min(done, addresses.size) { addresses[k] == address } {
          was.number(value, lane)
        } else {
          before.value(address, lane, was, ancestry)
        },
      )
    }
  }
}

// The group has the same particles, and the pages that are held outside the stack haven't changed.
spec fn keeps_held_pages(group: Group, was: Group) -> Bool {
  group.first == was.first
    and group.size == was.size
    and group.lanes == was.lanes
    and every page: Page {
      if group.lent(page) > 0 and was.lent(page) > 0 {
        identical(group.pages.numbers(page), was.pages.numbers(page))
      }
    }
}

proof fn word_is_lent(words: Words, group: Group, address: Int) {
  require words.are_held(group)
  claim if words.written.get(address) is some(value) { group.has_lent(value) }
}

proof fn registers_are_lent(words: Words, group: Group) {
  require words.are_held(group)
  claim every register in words.registers {
    group.has_lent(register.value)
      and if register.value is :own(page) { words.unwritten_shares(page, group) > 0 }
  }
}

// A word that's written in the same way as before has the same values.
proof fn same_words(words: Words, group: Group, before: Words, was: Group, ancestry: Ancestry) {
  require words.are_held(group), before.are_held(was), keeps_held_pages(group, was)
  require identical(words.registers, before.registers)
  claim every address: Int {
    every lane: Int {
      if identical(words.written.get(address), before.written.get(address)) {
        identical(
          words.value(address, lane, group, ancestry),
          before.value(address, lane, was, ancestry),
        )
      }
    }
  } by {
    word_is_lent(words, group, address)
    word_is_lent(before, was, address)
  }

  claim every register in words.registers {
    every i: Int {
      identical(group.number(register.value, i), was.number(register.value, i))
    }
  }

  registers_are_lent(words, group)
  registers_are_lent(before, was)
}

// Working on the stack changes no word.
internal proof fn stack_leaves_words(words: Words, group: Group, was: Group, ancestry: Ancestry) {
  require words.are_held(group), words.are_held(was), keeps_held_pages(group, was)
  require words.are_current(was, ancestry), group.sees(ancestry)
  claim words.are_current(group, ancestry)
  claim every address: Int {
    every lane: Int {
      identical(
        words.value(address, lane, group, ancestry),
        words.value(address, lane, was, ancestry),
      )
    }
  }

  claim every address: Int { words.keep(address, group, words, was, ancestry) }

  same_words(words, group, words, was, ancestry)
}

// A register has what the group reads at its address, and any other address is read from its word.
proof fn reading_a_word(words: Words, group: Group, ancestry: Ancestry, address: Int, i: Int) {
  found = words.current(address, i, group, ancestry)
  claim every register in words.registers {
    if register.address == address { identical(found, group.number(register.value, i)) }
  }

  claim (any register in words.registers { register.address == address })
    or identical(found, words.value(address, group.lane_of(i), group, ancestry))
}

proof fn lanes_are_in_group(group: Group) {
  claim every i in 0..group.size {
    0 <= group.lane_of(i) < group.width and group.has(group.lane_of(i))
  }
}

// Some registers have been saved, and no other word has changed.
proof fn saving_registers(
  words: Words,
  group: Group,
  before: Words,
  was: Group,
  ancestry: Ancestry,
  saved: [Size],
) {
  require before.are_held(was),
    before.are_current(was, ancestry),
    words.keep_shares(group, before, was)
  require group.sees(ancestry), group.size == was.size, group.lanes == was.lanes
  require words.registers.size == before.registers.size
  require every k, register in before.registers {
    identical(words.registers[k], Register {
      ..register,
      is_changed: register.is_changed and not saved.has(register.address),
    })
  }

  require every address in saved {
    any register in before.registers {
      register.address == address and words.has(address, register.value, group, ancestry)
    }
  }

  require every address: Int {
    every lane in 0..was.width {
      was.has(lane) and (any each in saved { each == address })
        or identical(
          words.value(address, lane, group, ancestry),
          before.value(address, lane, was, ancestry),
        )
    }
  }

  claim words.keep_all(group, before, was, ancestry)

  registers_are_lent(before, was)
  lanes_are_in_group(was)
  prove every register in before.registers {
    every i: Int {
      identical(group.number(register.value, i), was.number(register.value, i))
    }
  }

  prove every k, register in words.registers {
    register.is_changed or words.has(register.address, register.value, group, ancestry)
  } by {
    prove before.registers[k].address == register.address
    cases saved.has(register.address)
  }

  prove every address: Int {
    every i in 0..was.size {
      identical(
        words.current(address, i, group, ancestry),
        before.current(address, i, was, ancestry),
      )
    }
  } by {
    reading_a_word(words, group, ancestry, address, i)
    reading_a_word(before, was, ancestry, address, i)
  }

  prove every page: Page {
    words.registers.count(register => register.value.is_on(page))
      == before.registers.count(register => register.value.is_on(page))
  }
}
