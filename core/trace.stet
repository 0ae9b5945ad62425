// What one particle has worked out from its draws, in the order that it did so.

import ./arithmetic { Binary, Unary }
import ./families { Family }
import ./law { Law, TurnedDown }

// A node's position in its trace.
internal type Id = u32

// A node has a value, and its operands are earlier nodes.
internal type Node =
  | constant
  | draw(Family, Id, Id)
  | unary(Unary, Id)
  | binary(Binary, Id, Id)
  | observe(Family, Id, Id, Id)  // Its value is the log density.
  | insist(Id)
  // These two decide which nodes come after them.
  | branch(Id)  // Its value is 1 or 0.
  | pin(Id)     // An index or a loop's count.

// Tells a draw from the particle's others, by its statement and the calls and passes that it's in.
internal type Name = u64

internal type Trace {
  internal readonly nodes: List<Node> = [],
  internal readonly values: List<F64> = [],
  internal readonly draws: Map<Name, Id> = Map(),  // These are in order too.
}

internal fn Trace.new() -> Trace { Trace {} }

internal fn Trace.drawn_values(self) -> List<F64> { @draws.map((_, id) => @values[id]) }

internal fn Trace.add_constant(edit self, x: F64) -> Id { @push(:constant, x) }

internal fn Trace.add_draw(edit self, name: Name, node: Node, x: F64) -> Id {
  id = @push(node, x)
  if @draws.put(name, id) is not none { panic("two draws' names have the same 64 bits") }
  id
}

// Adds a node whose value follows from its operands.
internal fn Trace.add(edit self, node: Node) -> Id fails TurnedDown {
  @push(node, node.work_out(@values))
}

fn Trace.push(edit self, node: Node, value: F64) -> Id {
  @nodes.push(node)
  @values.push(value)
  Id(@nodes.size - 1)
}

fn Node.work_out(self, values: [F64]) -> F64 fails TurnedDown {
  match self {
    :constant | :draw(_, _, _) => panic("these are given their values")
    :unary(unary, x) => unary.of(values[x])
    :binary(binary, x, y) => binary.of(values[x], values[y])
    :observe(family, first, second, x) =>
      Law(family, values[first], values[second]).weigh(values[x])
    :insist(condition) => if is_true(values[condition]) { 0.0 } else { fail TurnedDown {} }
    :branch(condition) => if is_true(values[condition]) { 1.0 } else { 0.0 }
    :pin(x) => values[x]
  }
}

internal fn is_true(condition: F64) -> Bool fails TurnedDown {
  if condition.is_nan() { fail TurnedDown {} }
  condition != 0.0
}
