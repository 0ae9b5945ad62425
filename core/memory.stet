// The memory of all the particles, in pages that they share until they write to them.
//
// Each particle has a tree of page tables, as a process does. Cloning a particle only counts one
// more owner of its root. A write copies whatever is shared on the way down to one page.

internal const page_words = 16
const table_bits = 4
const table_entries = 1 << table_bits

// In each pool, node 0 is blank: a page of zeros, or a table whose entries are all blank. Memory
// that was never written leads there, so it takes no space. Its owners aren't counted.
const blank: u32 = 0

type Page = [F64; page_words]
type Table = [u32; table_entries]

// A node's owners are the roots and table entries that lead directly to it.
type Pool<Node: Plain> { nodes: List<Node>, owners: List<u32>, vacant: List<u32> }

// The blank node always looks shared, so that nobody writes to it.
fn Pool.new(take blank_node: Node) -> Pool<Node> {
  Pool { nodes: [blank_node], owners: [2], vacant: [] }
}

inline fn Pool.is_shared(self, id: u32) -> Bool { @owners[id] > 1 }

inline fn Pool.add_owner(edit self, id: u32) {
  if id != blank { @owners[id] += 1 }
}

// Returns true if that was the last owner. The node can still be read until the next `unshare`.
inline fn Pool.remove_owner(edit self, id: u32) -> Bool {
  if id == blank { return false }
  @owners[id] -= 1
  if @owners[id] > 0 { return false }
  @vacant.push(id)
  true
}

// Trades one owner's share of a node for a copy that it has to itself.
fn Pool.unshare(edit self, id: u32) -> u32 {
  if id != blank { @owners[id] -= 1 }
  node = @nodes[id]
  if @vacant.pop() is some(reused) {
    @nodes[reused] = node
    @owners[reused] = 1
    return reused
  }

  @nodes.push(node)
  @owners.push(1)
  u32.of(@nodes.size - 1) else panic("the particles need more than 2^32 pages")
}

fn Pool.in_use(self) -> Int { @nodes.size - 1 - @vacant.size }

// The number of tables between a root and a page. Fourteen of them reach any Size.
type Height = Int where 0 <= it <= 14

internal type Memory {
  page_count: Size,  // This is how many pages each particle can address.
  height: Height,
  roots: List<u32>,
  tables: Pool<Table>,
  pages: Pool<Page>,
}

// Gives each particle `page_count` pages of zeros.
internal fn Memory.new(particles: Size, page_count: Size) -> Memory {
  var height: Height = 0
  while page_count > 1 << (height * table_bits) { height += 1 }
  Memory {
    page_count,
    height,
    roots: List.filled(particles, blank),
    tables: Pool.new([blank; table_entries]),
    pages: Pool.new([0.0; page_words]),
  }
}

// Which entry leads toward a page, in a table that has `below` more tables under it.
inline fn entry_for(page_number: Size, below: Height) -> Int {
  (page_number >> (below * table_bits)) % table_entries
}

// Returns the id of one of a particle's pages, for reading.
internal inline fn Memory.find_page(self, particle: u32, page_number: Size) -> u32 {
  require page_number < @page_count

  var id = @roots[particle]
  for below in reverse 0..@height { id = @tables.nodes[id][entry_for(page_number, below)] }
  id
}

// Returns the id of one of a particle's pages, for writing. Nobody else can reach that page until
// the particle is next cloned. It's not enough that the page has one owner, since that owner may
// be a shared table, so the whole path is unshared from the top.
internal inline fn Memory.own_page(edit self, particle: u32, page_number: Size) -> u32 {
  require page_number < @page_count

  var id = @own_node(@roots[particle], @height)
  @roots[particle] = id
  for below in reverse 0..@height {
    entry = entry_for(page_number, below)
    child = @own_node(@tables.nodes[id][entry], below)
    @tables.nodes[id][entry] = child
    id = child
  }

  id
}

inline fn Memory.own_node(edit self, id: u32, height: Height) -> u32 {
  if height == 0 {
    if @pages.is_shared(id) { @pages.unshare(id) } else { id }
  } else {
    if @tables.is_shared(id) { @unshare_table(id, height) } else { id }
  }
}

fn Memory.unshare_table(edit self, id: u32, height: Height) -> u32 {
  children = copy @tables.nodes[id]
  for child in children { @add_owner(child, height - 1) }
  @tables.unshare(id)
}

inline fn Memory.add_owner(edit self, id: u32, height: Height) {
  if height == 0 { @pages.add_owner(id) } else { @tables.add_owner(id) }
}

fn Memory.remove_owner(edit self, id: u32, height: Height) {
  decreases height

  if height == 0 {
    _ = @pages.remove_owner(id)
  } else if @tables.remove_owner(id) {
    children = copy @tables.nodes[id]
    for child in children {
      if height == 1 { _ = @pages.remove_owner(child) } else { @remove_owner(child, height - 1) }
    }
  }
}

// A word of a page from `find_page`. Only edit one whose page came from `own_page`.
internal inline fn Memory.word(self, page: u32, address: Size) -> edit F64 {
  @pages.nodes[page][address % page_words]
}

internal inline fn Memory.load(self, particle: u32, address: Size) -> F64 {
  @word(@find_page(particle, address / page_words), address)
}

internal inline fn Memory.store(edit self, particle: u32, address: Size, value: F64) {
  page = @own_page(particle, address / page_words)
  @word(page, address) = value
}

// Gives a particle its parent's memory, and frees whatever only the particle had.
internal fn Memory.clone(edit self, parent: u32, particle: u32) {
  // The new owner is counted first, since the two may have the same root.
  root = @roots[parent]
  @add_owner(root, @height)
  @remove_owner(@roots[particle], @height)
  @roots[particle] = root
}

// What the particles' frames and arrays take up. Whatever is shared counts once.
pub data MemoryUse { pages: Int, page_tables: Int }

pub fn MemoryUse.bytes(self) -> Int { @pages * page_words * 8 + @page_tables * table_entries * 4 }

internal fn Memory.usage(self) -> MemoryUse {
  MemoryUse { pages: @pages.in_use(), page_tables: @tables.in_use() }
}
