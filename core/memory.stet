// The arrays that particles index in their own ways, in pages that they share until they write.
//
// Each particle has a tree of page tables, as a process does. Cloning a particle only counts one
// more owner of its root. A write copies whatever is shared on the way down to one page.

part proofs/memory

import ./columns { Numbers, are_distinct }

internal const page_words = 16
const table_bits = 4
const table_entries = 1 << table_bits

// In each pool, node 0 is blank: a page of zeros, or a table whose entries are all blank. Memory
// that was never written leads there, so it takes no space. Its owners aren't counted.
const blank: u32 = 0

type Page = [F64; page_words]
type Table = [u32; table_entries]

// A place that leads to a node: a particle's root, or an entry of a table.
type Slot = root(u32) | entry(u32, Int)

// A node's owners are the slots that lead directly to it.
type Pool<Node: Plain> {
  nodes: List<Node>,
  owners: List<u32>,
  vacant: List<u32>,
  slots: ProofOnly<List<SpecSet<Slot>>>,
}
  claim @nodes.size == @owners.size == @slots.size and @owners.get(blank) == 2
  claim every id, slots in @slots { slots.size() <= @owners[id] }
  // A node is only used again once nothing owns it.
  claim every j, id in @vacant {
    id < @owners.size and @owners[id] == 0 and every i in 0..j { @vacant[i] != id }
  }

// The blank node always looks shared, so that nobody writes to it.
fn Pool.new(take blank_node: Node) -> Pool<Node> {
  Pool { nodes: [blank_node], owners: [2], vacant: [], slots: proof_only([SpecSet<Slot>()]) }
}

inline fn Pool.is_shared(self, id: u32) -> Bool { @owners[id] > 1 }

// Lists the lanes whose nodes are shared, with no branch to mispredict, and returns how many.
fn Pool.find_shared(self, ids: [u32], edit lanes: [u8]) -> Size {
  claim result <= lanes.size
  claim every lane, id in ids {
    @owner_count(id) <= 1 and id != blank or any j in 0..result { lanes[j] == lane }
  }

  var count = 0
  for lane, id in ids {
    lanes[count] = u8(lane)
    count += Int(@is_shared(id))
  }

  count
}

inline fn Pool.add_owner(edit self, id: u32, slot: Slot) {
  proved require @owner_count(id) > 0
  claim every node: u32 {
    every other: Slot {
      @is_held(node, other)
        == ((old self).is_held(node, other) or node == id and id != blank and other == slot)
    }
  }

  claim every node: u32 { @owner_count(node) >= (old self).owner_count(node) }

  if id == blank { return }
  @owners[id] += 1
  @slots = proof_only(@slots.with_item_at(id, @slots[id].with_key(slot)))
}

// Counts a new table as an owner of each of its children.
inline fn Pool.add_parent(edit self, children: Table, table: u32) {
  proved require every child in children { @owner_count(child) > 0 }
  claim every node: u32 {
    every slot: Slot {
      if (old self).is_held(node, slot) { @is_held(node, slot) }
    }
  }

  claim every k, child in children { child == blank or @is_held(child, :entry(table, k)) }

  for k, child in children {
    invariant every node: u32 { @owner_count(node) >= (old self).owner_count(node) }

    @add_owner(child, :entry(table, k))
  }
}

// Returns true if that was the last owner. The node can still be read until the next `unshare`.
inline fn Pool.remove_owner(edit self, id: u32, slot: Slot) -> Bool {
  proved require id != blank and @is_held(id, slot)
  claim @keeps_owners(old self, slot) and result == (@owner_count(id) == 0)
  claim every node: u32 { @owner_count(node) <= (old self).owner_count(node) }

  @owners[id] -= 1
  @slots = proof_only(@slots.with_item_at(id, @slots[id].without(slot)))
  if @owners[id] > 0 { return false }
  @vacant.push(id)
  true
}

// How many copies ahead a node is fetched into the cache.
const lookahead = 8

// Trades one owner's share of a node for a copy that it has to itself.
inline fn Pool.unshare(edit self, id: u32, slot: Slot) -> u32 {
  proved require @owner_count(id) > 1 and (id == blank or @is_held(id, slot))
  claim @keeps_owners(old self, slot)
    and @is_held(result, slot)
    and @has_copied(old self, id, result)

  if id != blank {
    @owners[id] -= 1
    @slots = proof_only(@slots.with_item_at(id, @slots[id].without(slot)))
  }

  node = @nodes[id]
  spec only = SpecSet<Slot>().with_key(slot)
  if @vacant.pop() is some(reused) {
    // Vacant nodes are scattered, so this fetches one that a later copy will need.
    if @vacant.get(@vacant.size - lookahead) is some(later) { @nodes.prefetch(later) }
    @nodes[reused] = node
    @owners[reused] = 1
    @slots = proof_only(@slots.with_item_at(reused, only))
    return reused
  }

  @nodes.push(node)
  @owners.push(1)
  @slots = proof_only(@slots + [only])
  u32.of(@nodes.size - 1) else panic("the particles need more than 2^32 pages")
}

fn Pool.in_use(self) -> Int { @nodes.size - 1 - @vacant.size }

// The number of tables between a root and a page. Fourteen of them reach any Size.
type Height = Int where 0 <= it <= 14

internal type Memory {
  page_count: Size,  // This is how many pages each particle can address.
  height: Height,
  roots: List<u32>,
  tables: Pool<Table>,
  pages: Pool<Page>,
  heights: ProofOnly<SpecMap<u32, Height>> = proof_only(SpecMap<u32, Height>()),  // Each table's.
}
  claim @page_count <= 1 << (@height * table_bits)
  claim every child in @tables.nodes[blank] { child == blank }
  // Every slot that leads to a node is counted among its owners.
  claim every slot: Slot { @is_counted(slot) }

// What a particle has at an address.
internal spec fn Memory.word(self, particle: u32, address: Size) -> F64 {
  @page(particle, address / page_words)[address % page_words]
}

spec fn Memory.page(self, particle: u32, number: Size) -> Page {
  @pages.nodes.get(@node(particle, 0, number)) else [0.0; page_words]
}

// The node with this number, of those that a particle's tree has at this height.
spec fn Memory.node(self, particle: u32, height: Int, number: Size) -> u32 {
  decreases @height - height

  if height >= @height {
    return if number == 0 { @target(:root(particle)) } else { blank }
  }

  @target(:entry(@node(particle, height + 1, number / table_entries), number % table_entries))
}

spec fn Memory.target(self, slot: Slot) -> u32 {
  match slot {
    :root(particle) => @roots.get(particle) else blank
    :entry(table, k) => if table < @tables.nodes.size and 0 <= k < table_entries {
      @tables.nodes[table][k]
    } else {
      blank
    }
  }
}

// Gives each particle `page_count` pages of zeros.
internal fn Memory.new(particles: Size, page_count: Size) -> Memory {
  var height: Height = 0
  while page_count > 1 << (height * table_bits) { height += 1 }
  Memory {
    page_count,
    height,
    roots: List.filled(particles, blank),
    tables: Pool.new([blank; table_entries]),
    pages: Pool.new([0.0; page_words]),
  }
}

// Which of the nodes at this height an address is under.
inline fn number_at(address: Size, height: Height) -> Size {
  (address / page_words) >> (height * table_bits)
}

// The walks below take a group of particles down one level at a time. Their cache misses then
// overlap, where a walk for each particle would wait for one table after another.
internal const max_lanes = 128

// Sets `out` to what each particle has at its address.
internal inline fn Memory.load(self, particles: [u32], addresses: [Size], edit out: [F64]) {
  require particles.size == addresses.size == out.size, out.size <= max_lanes

  claim every lane, particle in particles { identical(out[lane], @word(particle, addresses[lane])) }

  var all_ids = [blank; max_lanes]
  edit ids = all_ids[..particles.size]
  @find_roots(particles, addresses, edit ids)
  for below in reverse 0..@height {
    invariant @are_nodes(ids, particles, addresses, below)

    @step_down(edit ids, particles, addresses, below)
  }

  for lane, address in addresses { out[lane] = @pages.nodes[ids[lane]][address % page_words] }
}

// Sets each particle's word at its address.
internal inline fn Memory.store(edit self, particles: [u32], addresses: [Size], values: Numbers) {
  require particles.size == addresses.size <= max_lanes
  proved require are_distinct(particles)
  claim @has_stored(old self, particles, addresses, values, particles.size)

  var all_ids = [blank; max_lanes]
  edit ids = all_ids[..particles.size]
  @own_pages(particles, addresses, edit ids)
  for lane, address in addresses {
    invariant @has_stored(old self, particles, addresses, values, lane)

    @set_word(ids[lane], particles[lane], address, values.at(lane))
  }
}

// The first `done` particles have their values. No other word of any particle has changed.
internal spec fn Memory.has_stored(
  self,
  before: Memory,
  particles: [u32],
  addresses: [Size],
  values: Numbers,
  done: Int,
) -> Bool {
  done <= particles.size == addresses.size
    and (every lane in 0..done { values.has_at(lane, @word(particles[lane], addresses[lane])) })
    and every particle: u32 {
      every address: Size {
        identical(@word(particle, address), before.word(particle, address))
          or any lane in 0..done { particles[lane] == particle and addresses[lane] == address }
      }
    }
}

inline fn Memory.set_word(edit self, page: u32, particle: u32, address: Size, value: F64) {
  proved require @is_own_node(page, particle, 0, address / page_words)
  claim @keeps_own_nodes(old self, particle, -1)
  claim every other: u32 {
    every at: Size {
      identical(
        @word(other, at),
        if other == particle and at == address { value } else { (old self).word(other, at) },
      )
    }
  }

  @pages.nodes[page][address % page_words] = value
}

// Sets `ids` to pages that only their own particles can reach. It's not enough that a page has one
// owner, since that owner may be a shared table, so each path is unshared from the top.
inline fn Memory.own_pages(edit self, particles: [u32], addresses: [Size], edit ids: [u32]) {
  require particles.size == addresses.size == ids.size, ids.size <= max_lanes
  proved require are_distinct(particles)
  claim @are_own_nodes(ids, particles, addresses, 0) and @keeps_pages(old self)

  var parents = [blank; max_lanes]
  @find_roots(particles, addresses, edit ids)
  @unshare_all(edit ids, parents[..ids.size], particles, addresses, @height)
  for below in reverse 0..@height {
    // Each particle has the node that it has reached to itself, so it may change that node's
    // entries.
    invariant @are_own_nodes(ids, particles, addresses, below) and @keeps_pages(old self)

    parents[..ids.size].copy_from(ids)
    @step_down(edit ids, particles, addresses, below)
    @unshare_all(edit ids, parents[..ids.size], particles, addresses, below)
  }
}

inline fn Memory.find_roots(self, particles: [u32], addresses: [Size], edit ids: [u32]) {
  require particles.size == addresses.size == ids.size

  claim @are_nodes(ids, particles, addresses, @height)
  claim every address in addresses { number_at(address, @height) == 0 }

  for lane, particle in particles {
    if addresses[lane] / page_words >= @page_count {
      panic("a variable or an array is from another model")
    }

    ids[lane] = @roots[particle]
  }
}

inline fn Memory.step_down(
  self,
  edit ids: [u32],
  particles: [u32],
  addresses: [Size],
  below: Height,
) {
  require addresses.size == ids.size
  proved require below < @height and @are_nodes(ids, particles, addresses, below + 1)
  claim @are_nodes(ids, particles, addresses, below)

  tables = @tables.nodes[..]
  for lane in 0..ids.size {
    proof numbers_nest(addresses[lane], below)
    ids[lane] = tables[ids[lane]][number_at(addresses[lane], below) % table_entries]
  }
}

// Replaces each shared node with a copy. Unless they're roots, `parents` has the tables above them.
fn Memory.unshare_all(
  edit self,
  edit ids: [u32],
  parents: [u32],
  particles: [u32],
  addresses: [Size],
  height: Height,
) {
  proved require are_distinct(particles)
  proved require height <= @height and @are_nodes(ids, particles, addresses, height)
  proved require if height < @height {
    @are_own_nodes(parents, particles, addresses, height + 1)
  } else {
    every address in addresses { number_at(address, height) == 0 }
  }

  claim @are_own_nodes(ids, particles, addresses, height) and @keeps_pages(old self)

  var lanes = [u8(0); max_lanes]
  count = if height == 0 {
    @pages.find_shared(ids, edit lanes)
  } else {
    @tables.find_shared(ids, edit lanes)
  }

  prove every k, address in addresses {
    @is_parent(parents.get(k) else blank, particles[k], height, number_at(address, height))
  }

  prove every k, id in ids {
    @is_own_node(id, particles[k], height, number_at(addresses[k], height))
      or any j in 0..count { lanes[j] == k }
  } by {
    one_owner_is_enough(self, particles[k], height, number_at(addresses[k], height))
  }

  for done, lane in lanes[..count] {
    invariant @keeps_pages(old self) and @are_parents(parents, particles, addresses, height)
    invariant every k, id in ids {
      @is_own_node(id, particles[k], height, number_at(addresses[k], height))
        or any j in done..count { lanes[j] == k }
    }

    // Fetch a node that's about to be copied.
    if done + lookahead < count {
      later = ids[lanes[done + lookahead]]
      if height == 0 { @pages.nodes.prefetch(later) } else { @tables.nodes.prefetch(later) }
    }

    (particle, number) = (particles[lane], number_at(addresses[lane], height))
    slot: Slot = if height == @height {
      :root(particle)
    } else {
      :entry(parents[lane], number % table_entries)
    }

    ids[lane] = @own_node(slot, particle, height, number)
  }
}

inline fn Memory.own_node(
  edit self,
  slot: Slot,
  particle: u32,
  height: Height,
  number: Size,
) -> u32 {
  proved require @owns_slot(particle, height, number) and slot == @slot_of(particle, height, number)
  claim @is_own_node(result, particle, height, number)
    and @keeps_pages(old self)
    and @keeps_own_nodes(old self, particle, height)

  // This is tested again, since the last owner that's left needs no copy.
  id = @read(slot)
  if not (if height == 0 { @pages.is_shared(id) } else { @tables.is_shared(id) }) {
    proof one_owner_is_enough(self, particle, height, number)
    return id
  }

  proof {
    if height < @height {
      on_a_path(self, particle, height + 1, number / table_entries)
    }
  }

  own = if height == 0 { @copy_page(slot, id) } else { @copy_table(slot, id, height) }
  proof copying_changes_no_page(self, old self, particle, height, number, own)
  own
}

inline fn Memory.read(self, slot: Slot) -> u32 {
  claim result == @target(slot)

  match slot {
    :root(particle) => @roots[particle]
    :entry(table, k) => @tables.nodes[table][k]
  }
}

inline fn point(slot: Slot, id: u32, edit roots: [u32], edit tables: [Table]) {
  match slot {
    :root(particle) => roots[particle] = id
    :entry(table, k) => tables[table][k] = id
  }
}

inline fn Memory.copy_page(edit self, slot: Slot, id: u32) -> u32 {
  proved require @can_copy(slot, id, 0)
  claim @has_copied(old self, slot, 0, result)

  own = @pages.unshare(id, slot)
  point(slot, own, edit @roots, edit @tables.nodes)
  own
}

inline fn Memory.copy_table(edit self, slot: Slot, id: u32, height: Height) -> u32 {
  proved require height > 0 and @can_copy(slot, id, height)
  claim @has_copied(old self, slot, height, result)

  children = copy @tables.nodes[id]
  prove every k, child in children {
    child == blank or @holds(child, :entry(id, k), height - 1) and slot != :entry(id, k)
  }

  own = @tables.unshare(id, slot)
  if height == 1 { @pages.add_parent(children, own) } else { @tables.add_parent(children, own) }
  point(slot, own, edit @roots, edit @tables.nodes)
  @heights = proof_only(@heights.with_entry(own, height))
  own
}

// Makes a slot blank. Returns the node that it led to if that's now free, or else the blank one.
inline fn Memory.unlink(edit self, slot: Slot, height: Height) -> u32 {
  proved require @height_under(slot) == height
  claim @target(slot) == blank
    and every other: Slot { other == slot or @target(other) == (old self).target(other) }
  claim every table: u32 {
    @tables.owner_count(table) <= (old @tables).owner_count(table)
  }

  claim if result != blank and height > 0 {
    @heights.get(result) == height and @tables.owner_count(result) == 0
  }

  id = @read(slot)
  if id == blank { return blank }
  is_free = if height == 0 { @pages.remove_owner(id, slot) } else { @tables.remove_owner(id, slot) }
  point(slot, blank, edit @roots, edit @tables.nodes)
  if is_free { id } else { blank }
}

// Frees whatever only a free table had.
fn Memory.empty_table(edit self, table: u32, height: Height) {
  proved require height > 0 and @heights.get(table) == height and @tables.owner_count(table) == 0
  decreases height
  claim @keeps_live_slots(old self)

  for k in 0..table_entries {
    freed = @unlink(:entry(table, k), height - 1)
    if freed != blank and height > 1 { @empty_table(freed, height - 1) }
  }
}

internal spec fn Memory.has_words_of(self, particle: u32, before: Memory, parent: u32) -> Bool {
  every address: Size {
    identical(@word(particle, address), before.word(parent, address))
  }
}

// Gives each particle its parent's memory. No parent is replaced, so that can be done in place.
internal fn Memory.clone_all(edit self, parents: [u32]) {
  require parents.size <= 1 << 32
  proved require every parent in parents { parents.get(parent) == parent }
  claim every i, parent in parents { @has_words_of(u32(i), old self, parent) }

  for particle, parent in parents {
    invariant every i, source in parents {
      @has_words_of(u32(i), old self, if i < particle { source } else { u32(i) })
    }

    if parent != particle { @clone(parent, u32(particle)) }
  }
}

// Gives a particle its parent's memory, and frees whatever only the particle had.
fn Memory.clone(edit self, parent: u32, particle: u32) {
  claim every other: u32 {
    @has_words_of(other, old self, if other == particle { parent } else { other })
  }

  if parent == particle { return }
  freed = @unlink(:root(particle), @height)
  if freed != blank and @height > 0 { @empty_table(freed, @height) }
  spec emptied = self
  @share_root(parent, particle)
  prove every other: u32 {
    every number: Size {
      @node(other, 0, number)
        == (old self).node(if other == particle { parent } else { other }, 0, number)
    }
  } by {
    source = if other == particle { parent } else { other }
    same_path(self, emptied, other, source, 0, number)
    same_path(emptied, old self, source, source, 0, number)
  }
}

inline fn Memory.share_root(edit self, parent: u32, particle: u32) {
  claim every slot: Slot {
    @target(slot) == (old self).target(if slot == :root(particle) { :root(parent) } else { slot })
  }

  root = @roots[parent]
  prove @is_counted(:root(parent))
  if @height == 0 {
    @pages.add_owner(root, :root(particle))
  } else {
    @tables.add_owner(root, :root(particle))
  }

  @roots[particle] = root
}

// What the particles' frames and arrays take up. Whatever is shared counts once, and a family that
// has died out counts until it's pruned.
pub data MemoryUse { pages: Int, page_tables: Int }

pub fn MemoryUse.bytes(self) -> Int { @pages * page_words * 8 + @page_tables * table_entries * 4 }

// Counts the words and links that are kept in columns as the pages and tables that they'd fill.
internal fn MemoryUse.plus(self, words: Int, links: Int) -> MemoryUse {
  MemoryUse {
    pages: @pages + words.ceil_div(page_words),
    page_tables: @page_tables + links.ceil_div(table_entries),
  }
}

internal fn Memory.usage(self) -> MemoryUse {
  MemoryUse { pages: @pages.in_use(), page_tables: @tables.in_use() }
}
