// A group of particles that are at the same instruction, and that run it together.
//
// The group has one stack, whose items are columns with a lane for each particle. So an instruction
// is decoded once for the whole group, and its arithmetic is done by vector instructions.

import ./fault { Fault }
import ./formula { Operation, Span }
import ./memory { Memory, max_lanes, page_words }

type Column = [F64; max_lanes]
type LaneCount = Int where 0 <= it <= max_lanes

// Which page of the particles' memory `Group.pages` has the ids of.
type Mapping = nothing | readable(Size) | writable(Size)

internal type Group {
  members: [u32; max_lanes] = [0; max_lanes],
  internal readonly size: LaneCount = 0,
  stack: List<Column> = [],
  depth: Size = 0,  // The columns past this are spare.
  // Like a processor's TLB, these save walking the page tables for each variable in a frame.
  mapping: Mapping = :nothing,
  pages: [u32; max_lanes] = [0; max_lanes],
}

internal fn Group.new() -> Group { Group {} }

// Starts a new group. This has to be called after any cloning too, which makes the mapping stale.
internal fn Group.clear(edit self) { (@size, @depth, @mapping) = (0, 0, :nothing) }

internal inline fn Group.add(edit self, particle: u32) {
  @members[@size] = particle
  @size += 1
}

internal inline fn Group.particles(self) -> [u32] { @members[..@size] }

// A column of the stack, counting down from 0 at the top.
internal inline fn Group.column(self, down: Size) -> edit [F64] {
  @stack[@depth - 1 - down][..@size]
}

internal inline fn Group.drop(edit self, columns: Size) { @depth -= columns }

// Adds a column, which the caller has to fill.
inline fn Group.push(edit self) {
  if @depth == @stack.size { @stack.push([0.0; max_lanes]) }
  @depth += 1
}

internal fn Group.compute(edit self, operation: Operation, memory: Memory, records: [F64])
    fails Fault {
  match operation {
    :number(value) => {
      @push()
      @column(0).fill(value)
    }
    :load(address) => @load(address, memory)
    :element(array) => @load_element(array, memory)
    :record(span) => {
      addresses = locate(@column(0), span)
      for lane, edit value in @column(0) { value = records[addresses[lane]] }
    }
    :unary(unary) => unary.apply(edit @column(0))
    :binary(binary) => {
      size = @size
      @stack.edit_two(@depth - 2, @depth - 1, (edit xs, edit ys) => {
        binary.apply(edit xs[..size], ys[..size])
      })

      @drop(1)
    }
  }
}

fn Group.load(edit self, address: Size, memory: Memory) {
  page_number = address / page_words
  if @mapping != :readable(page_number) and @mapping != :writable(page_number) {
    memory.find_pages(@members[..@size], edit @pages[..@size], _ => page_number)
    @mapping = :readable(page_number)
  }

  @push()
  edit values = @stack[@depth - 1]
  for lane in 0..@size { values[lane] = memory.word(@pages[lane], address) }
}

// Moves the top column into the particles' memory.
internal fn Group.store(edit self, address: Size, edit memory: Memory) {
  page_number = address / page_words
  if @mapping != :writable(page_number) {
    memory.own_pages(@members[..@size], edit @pages[..@size], _ => page_number)
    @mapping = :writable(page_number)
  }

  values = @stack[@depth - 1]
  for lane in 0..@size { memory.word(@pages[lane], address) = values[lane] }
  @drop(1)
}

fn Group.load_element(edit self, array: Span, memory: Memory) {
  addresses = locate(@column(0), array)
  var pages = [u32(0); max_lanes]
  memory.find_pages(@particles(), edit pages[..@size], lane => addresses[lane] / page_words)
  for lane, edit value in @column(0) { value = memory.word(pages[lane], addresses[lane]) }
}

// This leaves the mapping true, since an array never shares a page with a frame.
internal fn Group.store_element(edit self, array: Span, edit memory: Memory) fails Fault {
  addresses = locate(@column(1), array)
  var pages = [u32(0); max_lanes]
  memory.own_pages(@particles(), edit pages[..@size], lane => addresses[lane] / page_words)
  for lane, value in @column(0) { memory.word(pages[lane], addresses[lane]) = value }
  @drop(2)
}

// Checks each index, and returns their addresses. They're often all the same, as in a loop.
simd fn locate(indexes: [F64], span: Span) -> [Size; max_lanes] {
  if indexes.first() is some(first) and indexes.count(index => index != first) == 0 {
    return [address_of(first, span); max_lanes]
  }

  var addresses = [Size(0); max_lanes]
  for lane, index in indexes { addresses[lane] = address_of(index, span) }
  addresses
}

inline fn address_of(index: F64, span: Span) -> Size {
  if index.to_int() is some(whole) and 0 <= whole < span.size and F64(whole) == index {
    return span.start + whole
  }

  fail Fault.bad_index(index, span.size)
}
