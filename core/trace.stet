// What one particle has worked out from its draws, in the order that it did so.
//
// A try only works out again the nodes that depend on the draw that it changes. So a hybrid's merit
// costs as much as its own records, and not the whole trial's.

import ./arithmetic { Binary, Unary }
import ./families { Family }
import ./law { Drawn, Law, TurnedDown }

// A node's position in its trace.
internal type Id = u32

// A node has a value, and its operands are earlier nodes.
internal type Node =
  | constant
  | draw(Family, Id, Id)
  | unary(Unary, Id)
  | binary(Binary, Id, Id)
  | observe(Family, Id, Id, Id)  // Its value is the log density.
  | insist(Id)
  // These two decide which nodes come after them.
  | branch(Id)  // Its value is 1 or 0.
  | pin(Id)     // An index or a loop's count.

// Tells a draw from the particle's others, by its statement and the calls and passes that it's in.
internal type Name = u64

internal type Trace {
  internal readonly nodes: List<Node> = [],
  internal readonly values: List<F64> = [],
  internal readonly draws: Map<Name, Id> = Map(),  // These are in order too.
  internal readonly work: Size = 0,                // How many instructions the particle has run.
  last_readers: List<Id?> = [],                    // For each node.
  readers: List<Reader> = [],
  internal readonly tried: List<F64> = [],  // The values as the current try has them.
  changed: List<Id> = [],
  due: Heap<Id> = Heap(),
}

// A link in the list of the nodes that read one node.
data Reader { node: Id, earlier: Id? }

internal fn Trace.new() -> Trace { Trace {} }

internal fn Trace.drawn_values(self) -> List<F64> { @draws.map((_, id) => @values[id]) }

// A draw as it was before the current try.
internal fn Trace.drawn(self, id: Id) -> Drawn {
  :draw(family, first, second) = @nodes[id] else panic("this node is a draw")
  from = Law(family, @values[first], @values[second]) catch _ { panic("the draw was made") }
  Drawn { law: from, value: @values[id] }
}

internal fn Trace.count_work(edit self, instructions: Size) { @work += instructions }

internal fn Trace.add_constant(edit self, x: F64) -> Id { @push(:constant, x) }

internal fn Trace.add_draw(edit self, name: Name, node: Node, x: F64) -> Id {
  id = @push(node, x)
  if @draws.put(name, id) is not none { panic("two draws' names have the same 64 bits") }
  id
}

// Adds a node whose value follows from its operands.
internal fn Trace.add(edit self, node: Node) -> Id fails TurnedDown {
  @push(node, node.work_out(@values))
}

fn Trace.push(edit self, node: Node, value: F64) -> Id {
  id = Id(@nodes.size)
  @nodes.push(node)
  @values.push(value)
  @tried.push(value)
  @last_readers.push(none)
  node.each_operand(operand => {
    @readers.push(Reader { node: id, earlier: @last_readers[operand] })
    @last_readers[operand] = Id(@readers.size - 1)
  })

  id
}

// Begins a try, which has to be kept or undone even if this fails. `follow` gives the value of each
// later draw whose parameters change. If the particle would take another path, this stops there and
// returns that node, which is called the fork.
internal inline fn Trace.change(
  edit self,
  draw: Id,
  x: F64,
  follow: fn(Drawn, Law) -> F64 fails TurnedDown,
) -> Id? fails TurnedDown {
  @due.clear()
  @try_value(draw, x)
  var latest = draw
  while @due.pop(is_earlier) is some(id) {
    if id == latest { continue }
    latest = id
    node = @nodes[id]
    value = if node is :draw(family, first, second) {
      follow(@drawn(id), Law(family, @tried[first], @tried[second]))
    } else {
      node.work_out(@tried)
    }

    if value.bits() == @values[id].bits() { continue }
    if node is :branch(_) | :pin(_) { return id }
    @try_value(id, value)
  }

  none
}

fn Trace.try_value(edit self, id: Id, x: F64) {
  @tried[id] = x
  @changed.push(id)
  var next = @last_readers[id]
  while next is some(at) {
    @due.push(@readers[at].node, is_earlier)
    next = @readers[at].earlier
  }
}

fn is_earlier(a: Id, b: Id) -> Bool { a < b }

// How much the current try has added to the log density of the observations before any fork.
internal fn Trace.gain(self) -> F64 {
  @changed.sum(id => if @nodes[id] is :observe(_, _, _, _) {
    @tried[id] - @values[id]
  } else {
    0.0
  })
}

// This is only for a try with no fork.
internal fn Trace.keep(edit self) {
  for id in @changed { @values[id] = @tried[id] }
  @changed.clear()
}

internal fn Trace.undo(edit self) {
  for id in @changed { @tried[id] = @values[id] }
  @changed.clear()
}

inline fn Node.each_operand(self, visit: fn(Id)) {
  match self {
    :constant => {}
    :unary(_, x) | :insist(x) | :branch(x) | :pin(x) => visit(x)
    :draw(_, x, y) | :binary(_, x, y) => {
      for id in [x, y] { visit(id) }
    }
    :observe(_, first, second, x) => {
      for id in [first, second, x] { visit(id) }
    }
  }
}

fn Node.work_out(self, values: [F64]) -> F64 fails TurnedDown {
  match self {
    :constant | :draw(_, _, _) => panic("these are given their values")
    :unary(unary, x) => unary.of(values[x])
    :binary(binary, x, y) => binary.of(values[x], values[y])
    :observe(family, first, second, x) =>
      Law(family, values[first], values[second]).weigh(values[x])
    :insist(condition) => if is_true(values[condition]) { 0.0 } else { fail TurnedDown {} }
    :branch(condition) => if is_true(values[condition]) { 1.0 } else { 0.0 }
    :pin(x) => values[x]
  }
}

internal fn is_true(condition: F64) -> Bool fails TurnedDown {
  if condition.is_nan() { fail TurnedDown {} }
  condition != 0.0
}
