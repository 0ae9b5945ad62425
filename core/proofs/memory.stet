// Why a node with one owner, under a table that only one particle can reach, is that particle's
// own.

part of memory

spec fn Pool.owner_count(self, id: u32) -> Int { @owners.get(id) else 0 }

spec fn Pool.is_held(self, id: u32, slot: Slot) -> Bool {
  claim if result { @owner_count(id) > 0 }

  id < @slots.size and @slots[id].has(slot)
}

// Every slot but this one still owns what it did.
spec fn Pool.keeps_owners(self, before: Pool<Node>, but: Slot) -> Bool {
  every id: u32 {
    every slot: Slot {
      if slot != but and before.is_held(id, slot) { @is_held(id, slot) }
    }
  }
}

// A node that nothing owned is now a copy of another.
spec fn Pool.has_copied(self, before: Pool<Node>, from: u32, to: u32) -> Bool {
  before.owner_count(to) == 0
    and from < before.nodes.size
    and to <= before.nodes.size
    and @nodes.size == max(before.nodes.size, Int(to) + 1)
    and every id, node in @nodes {
      identical(node, before.nodes[if id == to { Int(from) } else { id }])
    }
}

// The height of the nodes that a slot can lead to.
spec fn Memory.height_under(self, slot: Slot) -> Int {
  if slot is :entry(table, _) { (@heights.get(table) else 0) - 1 } else { @height }
}

spec fn Memory.holds(self, id: u32, slot: Slot, height: Int) -> Bool {
  if height == 0 {
    @pages.is_held(id, slot)
  } else {
    @tables.is_held(id, slot) and @heights.get(id) is some(own) and own == height
  }
}

spec fn Memory.is_counted(self, slot: Slot) -> Bool {
  @target(slot) == blank or @holds(@target(slot), slot, @height_under(slot))
}

spec fn Memory.owner_count(self, id: u32, height: Int) -> Int {
  if height == 0 { @pages.owner_count(id) } else { @tables.owner_count(id) }
}

spec fn Memory.slot_of(self, particle: u32, height: Int, number: Size) -> Slot {
  if height >= @height { return :root(particle) }
  :entry(@node(particle, height + 1, number / table_entries), number % table_entries)
}

// A node is at just one place in one particle's tree.
spec fn Memory.is_own_node(self, id: u32, particle: u32, height: Int, number: Size) -> Bool {
  id != blank and @node(particle, height, number) == id and every other: u32 {
    every at: Size {
      if @node(other, height, at) == id { other == particle and at == number }
    }
  }
}

spec fn Memory.owns_slot(self, particle: u32, height: Int, number: Size) -> Bool {
  if height >= @height { return height == @height and number == 0 }
  @is_own_node(
    @node(particle, height + 1, number / table_entries),
    particle,
    height + 1,
    number / table_entries,
  )
}

spec fn Memory.are_nodes(
  self,
  ids: [u32],
  particles: [u32],
  addresses: [Size],
  height: Height,
) -> Bool {
  ids.size == particles.size == addresses.size and every k, id in ids {
    id == @node(particles[k], height, number_at(addresses[k], height))
  }
}

spec fn Memory.are_own_nodes(
  self,
  ids: [u32],
  particles: [u32],
  addresses: [Size],
  height: Height,
) -> Bool {
  ids.size == particles.size == addresses.size and every k, id in ids {
    @is_own_node(id, particles[k], height, number_at(addresses[k], height))
  }
}

spec fn Memory.is_parent(self, table: u32, particle: u32, height: Int, number: Size) -> Bool {
  @owns_slot(particle, height, number)
    and (height == @height or table == @node(particle, height + 1, number / table_entries))
}

spec fn Memory.are_parents(
  self,
  tables: [u32],
  particles: [u32],
  addresses: [Size],
  height: Height,
) -> Bool {
  particles.size == addresses.size and every k, address in addresses {
    @is_parent(tables.get(k) else blank, particles[k], height, number_at(address, height))
  }
}

spec fn Memory.keeps_pages(self, before: Memory) -> Bool {
  every particle: u32 {
    every number: Size {
      identical(@page(particle, number), before.page(particle, number))
    }
  }
}

// The particles' own nodes still are, except perhaps for one particle's at one height.
spec fn Memory.keeps_own_nodes(self, before: Memory, but: u32, but_height: Int) -> Bool {
  every particle: u32 {
    every height: Height {
      every number: Size {
        id = before.node(particle, height, number)
        if (particle != but or height != but_height)
            and height <= before.height
            and before.is_own_node(id, particle, height, number) {
          @is_own_node(id, particle, height, number)
        }
      }
    }
  }
}

spec fn Memory.is_live(self, slot: Slot) -> Bool {
  if slot is :entry(table, _) { @tables.owner_count(table) > 0 }
}

// Only the entries of free tables have changed.
spec fn Memory.keeps_live_slots(self, before: Memory) -> Bool {
  (every table: u32 {
    @tables.owner_count(table) <= before.tables.owner_count(table)
  })
    and every slot: Slot {
      if @is_live(slot) { @target(slot) == before.target(slot) }
    }
}

spec fn Memory.can_copy(self, slot: Slot, id: u32, height: Int) -> Bool {
  id == @target(slot)
    and @height_under(slot) == height
    and @owner_count(id, height) > 1
    and @is_live(slot)
    and slot is not :entry(0, _)
}

// The slot now leads to a new copy of its node, and nothing else has changed.
spec fn Memory.has_copied(self, before: Memory, slot: Slot, height: Int, own: u32) -> Bool {
  id = before.target(slot)
  @height == before.height
    and before.owner_count(own, height) == 0
    and @target(slot) == own
    and (if height == 0 {
      @pages.has_copied(before.pages, id, own)
    } else {
      identical(@pages.nodes, before.pages.nodes)
    })
    and every other: Slot {
      other == slot
        or @target(other) == before.target(
          if height > 0 and other is :entry(table, k) and table == own {
            :entry(id, k)
          } else {
            other
          }
        )
    }
}

proof fn numbers_nest(address: Size, height: Height) {
  claim if height < 14 {
    number_at(address, height + 1) == number_at(address, height) / table_entries
  }
}

proof fn on_a_path(memory: Memory, particle: u32, height: Int, number: Size) {
  id = memory.node(particle, height, number)

  require 0 <= height <= memory.height
  decreases memory.height - height

  claim memory.owner_count(id, height) > 0
  claim id == blank or memory.holds(id, memory.slot_of(particle, height, number), height)

  if height < memory.height {
    on_a_path(memory, particle, height + 1, number / table_entries)
  }
}

proof fn same_path(
  now: Memory,
  was: Memory,
  particle: u32,
  source: u32,
  height: Int,
  number: Size,
) {
  require now.height == was.height,
    height >= 0,
    now.target(:root(particle)) == was.target(:root(source))
  require every slot: Slot {
    if slot is :entry(_, _) and now.is_live(slot) { now.target(slot) == was.target(slot) }
  }

  decreases now.height - height
  claim now.node(particle, height, number) == was.node(source, height, number)

  if height < now.height {
    same_path(now, was, particle, source, height + 1, number / table_entries)
    on_a_path(now, particle, height + 1, number / table_entries)
  }
}

proof fn one_owner_is_enough(memory: Memory, particle: u32, height: Int, number: Size) {
  id = memory.node(particle, height, number)

  require height >= 0, memory.owns_slot(particle, height, number)

  claim if memory.owner_count(id, height) <= 1 { memory.is_own_node(id, particle, height, number) }

  on_a_path(memory, particle, height, number)
  if memory.owner_count(id, height) > 1 { return }
  prove every other: u32 {
    every at: Size {
      if memory.node(other, height, at) == id { other == particle and at == number }
    }
  } by {
    on_a_path(memory, other, height, at)
  }
}

proof fn copying_moves_one_node(
  now: Memory,
  was: Memory,
  particle: u32,
  height: Int,
  number: Size,
  own: u32,
  other: u32,
  level: Int,
  at: Size,
) {
  require 0 <= height, was.owns_slot(particle, height, number), 0 <= level <= was.height
  require now.has_copied(was, was.slot_of(particle, height, number), height, own)
  decreases was.height - level
  claim now.node(other, level, at)
    == if other == particle and level == height and at == number {
      own
    } else {
      was.node(other, level, at)
    }

  if height < was.height { on_a_path(was, particle, height + 1, number / table_entries) }
  if level < was.height {
    copying_moves_one_node(
      now,
      was,
      particle,
      height,
      number,
      own,
      other,
      level + 1,
      at / table_entries,
    )
    on_a_path(was, other, level + 1, at / table_entries)
  }
}

proof fn copying_changes_no_page(
  now: Memory,
  was: Memory,
  particle: u32,
  height: Int,
  number: Size,
  own: u32,
) {
  require 0 <= height, was.owns_slot(particle, height, number)
  require now.has_copied(was, was.slot_of(particle, height, number), height, own)
  claim now.is_own_node(own, particle, height, number)
  claim now.keeps_pages(was)
  claim now.keeps_own_nodes(was, particle, height)

  prove every other: u32 {
    every level in 0..was.height + 1 {
      every at: Size {
        id = was.node(other, level, at)
        was.owner_count(id, level) > 0
          and now.node(other, level, at)
            == if other == particle and level == height and at == number { own } else { id }
      }
    }
  } by {
    on_a_path(was, other, level, at)
    copying_moves_one_node(now, was, particle, height, number, own, other, level, at)
  }
}
