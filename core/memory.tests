// Reads one word of one particle, as a group of one.
fn Memory.load_one(self, particle: u32, address: Size) -> F64 {
  var out = [0.0]
  @load([particle], [address], edit out)
  out[0]
}

fn Memory.store_one(edit self, particle: u32, address: Size, value: F64) {
  @store([particle], [address], :one(value))
}

test "a clone shares everything, and a write copies one page and the tables above it" {
  var memory = Memory.new(2, 256)
  for address in 0..256 * page_words { memory.store_one(0, address, F64(address)) }
  expect memory.usage() == MemoryUse { pages: 256, page_tables: 17 }

  memory.clone(0, 1)
  expect memory.load_one(1, 1000) == 1000.0
  expect memory.usage() == MemoryUse { pages: 256, page_tables: 17 }

  memory.store_one(1, 1000, -1.0)
  memory.store_one(1, 1001, -2.0)
  expect memory.usage() == MemoryUse { pages: 257, page_tables: 19 }
  expect memory.load_one(0, 1000) == 1000.0 and memory.load_one(1, 1000) == -1.0
  expect memory.load_one(1, 999) == 999.0
}

test "memory that was never written is zeros, and takes no space" {
  var memory = Memory.new(1000, 1 << 49)
  last = (1 << 53) - 1
  expect memory.load_one(999, last) == 0.0 and memory.usage().bytes() == 0
  memory.store_one(999, last, 7.0)
  expect memory.load_one(999, last) == 7.0 and memory.load_one(998, last) == 0.0
  expect memory.usage() == MemoryUse { pages: 1, page_tables: 13 }
}

test "the pages of a replaced particle are used again" {
  var memory = Memory.new(2, 16)
  for round in 0..100 {
    memory.store_one(1, round, 1.0)
    memory.clone(0, 1)
  }

  expect memory.usage().bytes() == 0
  expect memory.pages.nodes.size == 2 and memory.tables.nodes.size == 2
}

type Particle = u32 where it < 4
type Spot = Int where 0 <= it < 6
type Step = write(Particle, Spot) | write_all([Spot; 4]) | clone(Particle, Particle)

test "page tables behave as if each clone were a full copy, and leak nothing" (steps: List<Step>) {
  page_count = each(1, 2, 16, 17, 300, 5000)
  size = page_count * page_words
  addresses = [0, 1, size / 40, size / 2, size - 2, size - 1]
  var memory = Memory.new(4, page_count), copies = List.filled(4, Map<Int, F64>())
  for at, step in steps {
    match step {
      :write(particle, spot) => {
        memory.store_one(particle, addresses[spot], F64(at + 1))
        copies[particle][addresses[spot]] = F64(at + 1)
      }
      :write_all(spots) => {
        values = List.filled_by(4, lane => F64(at * 4 + lane) + 0.5)
        memory.store([0, 1, 2, 3], spots.map(spot => Size(addresses[spot])), :many(values))
        for lane, spot in spots { copies[lane][addresses[spot]] = values[lane] }
      }
      :clone(parent, particle) => {
        memory.clone(parent, particle)
        copies[particle] = copy copies[parent]
      }
    }

    for particle in 0..4 {
      for address in addresses {
        expect memory.load_one(u32(particle), address) == (copies[particle].get(address) else 0.0)
      }
    }
  }

  expect_exact_owners(memory)
}

// Counts each node's owners again from the roots. The nodes that have none must be the vacant ones.
fn expect_exact_owners(memory: Memory) {
  var table_owners = List.filled(memory.tables.nodes.size, u32(0))
  var page_owners = List.filled(memory.pages.nodes.size, u32(0))
  var level = copy memory.roots
  for _ in 0..memory.height {
    for id in level { table_owners[id] += 1 }
    level = Set.of(level).keys().flat_map(id => memory.tables.nodes[id].list())
  }

  for id in level { page_owners[id] += 1 }
  expect memory.tables.owners[1..] == table_owners[1..]
  expect memory.pages.owners[1..] == page_owners[1..]
  expect memory.tables.vacant.sorted() == unowned(table_owners)
  expect memory.pages.vacant.sorted() == unowned(page_owners)
}

fn unowned(owners: [u32]) -> List<u32> {
  List.filled_by(owners.size, id => u32(id)).filter(id => id != blank and owners[id] == 0)
}
