// The arrays that particles index in their own ways, in pages that they share until they write.
//
// Each particle has a tree of page tables, as a process does. Cloning a particle only counts one
// more owner of its root. A write copies whatever is shared on the way down to one page.

internal const page_words = 16
const table_bits = 4
const table_entries = 1 << table_bits

// In each pool, node 0 is blank: a page of zeros, or a table whose entries are all blank. Memory
// that was never written leads there, so it takes no space. Its owners aren't counted.
const blank: u32 = 0

type Page = [F64; page_words]
type Table = [u32; table_entries]

// A node's owners are the roots and table entries that lead directly to it.
type Pool<Node: Plain> { nodes: List<Node>, owners: List<u32>, vacant: List<u32> }

// The blank node always looks shared, so that nobody writes to it.
fn Pool.new(take blank_node: Node) -> Pool<Node> {
  Pool { nodes: [blank_node], owners: [2], vacant: [] }
}

inline fn Pool.is_shared(self, id: u32) -> Bool { @owners[id] > 1 }

// Lists the lanes whose nodes are shared, with no branch to mispredict, and returns how many.
fn Pool.find_shared(self, ids: [u32], edit lanes: [u8]) -> Size {
  var count = 0
  for lane, id in ids {
    lanes[count] = u8(lane)
    count += Int(@is_shared(id))
  }

  count
}

inline fn Pool.add_owner(edit self, id: u32) {
  if id != blank { @owners[id] += 1 }
}

// Returns true if that was the last owner. The node can still be read until the next `unshare`.
inline fn Pool.remove_owner(edit self, id: u32) -> Bool {
  if id == blank { return false }
  @owners[id] -= 1
  if @owners[id] > 0 { return false }
  @vacant.push(id)
  true
}

// Trades one owner's share of a node for a copy that it has to itself.
fn Pool.unshare(edit self, id: u32) -> u32 {
  if id != blank { @owners[id] -= 1 }
  node = @nodes[id]
  if @vacant.pop() is some(reused) {
    @nodes[reused] = node
    @owners[reused] = 1
    return reused
  }

  @nodes.push(node)
  @owners.push(1)
  u32.of(@nodes.size - 1) else panic("the particles need more than 2^32 pages")
}

fn Pool.in_use(self) -> Int { @nodes.size - 1 - @vacant.size }

// The number of tables between a root and a page. Fourteen of them reach any Size.
type Height = Int where 0 <= it <= 14

internal type Memory {
  page_count: Size,  // This is how many pages each particle can address.
  height: Height,
  roots: List<u32>,
  tables: Pool<Table>,
  pages: Pool<Page>,
}

// Gives each particle `page_count` pages of zeros.
internal fn Memory.new(particles: Size, page_count: Size) -> Memory {
  var height: Height = 0
  while page_count > 1 << (height * table_bits) { height += 1 }
  Memory {
    page_count,
    height,
    roots: List.filled(particles, blank),
    tables: Pool.new([blank; table_entries]),
    pages: Pool.new([0.0; page_words]),
  }
}

// Which entry leads toward a page, in a table that has `below` more tables under it.
inline fn entry_for(page_number: Size, below: Height) -> Int {
  (page_number >> (below * table_bits)) % table_entries
}

// The walks below take a group of particles down one level at a time. Their cache misses then
// overlap, where a walk for each particle would wait for one table after another.
internal const max_lanes = 128

// Sets `ids` to the pages that the particles should read. `page_number` takes a lane.
internal inline fn Memory.find_pages(
  self,
  particles: [u32],
  edit ids: [u32],
  page_number: fn(Int) -> Size,
) {
  require ids.size == particles.size

  @find_roots(particles, edit ids, page_number)
  tables = @tables.nodes[..]
  for below in reverse 0..@height {
    for lane in 0..ids.size {
      ids[lane] = tables[ids[lane]][entry_for(page_number(lane), below)]
    }
  }
}

// Sets `ids` to pages that the particles may write, and that nobody else can reach until the next
// cloning. It's not enough that a page has one owner, since that owner may be a shared table, so
// each path is unshared from the top.
internal inline fn Memory.own_pages(
  edit self,
  particles: [u32],
  edit ids: [u32],
  page_number: fn(Int) -> Size,
) {
  require ids.size == particles.size, ids.size <= max_lanes

  var parents = [blank; max_lanes], copied = [u8(0); max_lanes]
  @find_roots(particles, edit ids, page_number)
  for lane in copied[..@unshare_all(edit ids, @height, edit copied)] {
    @roots[particles[lane]] = ids[lane]
  }

  for below in reverse 0..@height {
    parents[..ids.size].copy_from(ids)
    for lane in 0..ids.size {
      ids[lane] = @tables.nodes[ids[lane]][entry_for(page_number(lane), below)]
    }

    count = @unshare_all(edit ids, below, edit copied)
    for lane in copied[..count] {
      @tables.nodes[parents[lane]][entry_for(page_number(lane), below)] = ids[lane]
    }
  }
}

inline fn Memory.find_roots(self, particles: [u32], edit ids: [u32], page_number: fn(Int) -> Size) {
  for lane, particle in particles {
    if page_number(lane) >= @page_count { panic("a variable or an array is from another model") }
    ids[lane] = @roots[particle]
  }
}

// Replaces each shared node with a copy. Lists the lanes that may have changed, and returns how
// many.
fn Memory.unshare_all(edit self, edit ids: [u32], height: Height, edit lanes: [u8]) -> Size {
  count = if height == 0 {
    @pages.find_shared(ids, edit lanes)
  } else {
    @tables.find_shared(ids, edit lanes)
  }

  for lane in lanes[..count] {
    // Each is tested again, since the last owner that's left needs no copy.
    id = ids[lane]
    if height == 0 {
      if @pages.is_shared(id) { ids[lane] = @pages.unshare(id) }
    } else if @tables.is_shared(id) {
      children = copy @tables.nodes[id]
      for child in children { @add_owner(child, height - 1) }
      ids[lane] = @tables.unshare(id)
    }
  }

  count
}

inline fn Memory.add_owner(edit self, id: u32, height: Height) {
  if height == 0 { @pages.add_owner(id) } else { @tables.add_owner(id) }
}

fn Memory.remove_owner(edit self, id: u32, height: Height) {
  decreases height

  if height == 0 {
    _ = @pages.remove_owner(id)
  } else if @tables.remove_owner(id) {
    children = copy @tables.nodes[id]
    for child in children {
      if height == 1 { _ = @pages.remove_owner(child) } else { @remove_owner(child, height - 1) }
    }
  }
}

// A word of a page from `find_pages`. Only edit one whose page came from `own_pages`.
internal inline fn Memory.word(self, page: u32, address: Size) -> edit F64 {
  @pages.nodes[page][address % page_words]
}

// Gives a particle its parent's memory, and frees whatever only the particle had.
internal fn Memory.clone(edit self, parent: u32, particle: u32) {
  // The new owner is counted first, since the two may have the same root.
  root = @roots[parent]
  @add_owner(root, @height)
  @remove_owner(@roots[particle], @height)
  @roots[particle] = root
}

// What the particles' frames and arrays take up. Whatever is shared counts once, and a family that
// has died out counts until it's pruned.
pub data MemoryUse { pages: Int, page_tables: Int }

pub fn MemoryUse.bytes(self) -> Int { @pages * page_words * 8 + @page_tables * table_entries * 4 }

// Counts the words and links that are kept in columns as the pages and tables that they'd fill.
internal fn MemoryUse.plus(self, words: Int, links: Int) -> MemoryUse {
  MemoryUse {
    pages: @pages + words.ceil_div(page_words),
    page_tables: @page_tables + links.ceil_div(table_entries),
  }
}

internal fn Memory.usage(self) -> MemoryUse {
  MemoryUse { pages: @pages.in_use(), page_tables: @tables.in_use() }
}
