// Finds what may differ from one particle to the next, by following the draws through a program.

import ./program { Program }

// Something about the variable or the array at an address.
internal type Aspect =
  | contents(Size)
  | reads(Size)   // Which of its elements are read.
  | writes(Size)  // Which are written.

// The first nodes are the instructions, each of which stands for its value or whether it's run. The
// rest are aspects. Every machine makes one of these, so the nodes have no lists of their own.
internal type Differences {
  nodes: List<Node>,
  aspects: Map<Aspect, Int> = Map(),
  links: List<Link> = [],
}

data Node { differs: Bool = false, last_link: Int? = none }

// One of the effects that a node has.
data Link { effect: Int, earlier: Int? }

internal fn Differences.has_instruction(self, place: Int) -> Bool { @nodes[place].differs }

internal fn Differences.has(self, aspect: Aspect) -> Bool {
  @aspects.get(aspect) is some(node) and @nodes[node].differs
}

internal fn Differences.of(program: Program) -> Differences {
  var found = Differences { nodes: List.filled(program.instructions.size, Node {}) }
  var to_visit = found.link_all(program)
  while to_visit.pop() is some(node) {
    found.nodes[node].differs = true
    var next = found.nodes[node].last_link.take()
    while next is some(at) {
      to_visit.push(found.links[at].effect)
      next = found.links[at].earlier
    }
  }

  found
}

// Returns the places of the draws.
fn Differences.link_all(edit self, program: Program) -> List<Int> {
  var draws = List<Int>(), stack = List<Int>()
  @links.reserve(2 * program.instructions.size)
  for here, instruction in program.instructions {
    var first_operand = here
    for _ in 0..instruction.operand_count() {
      first_operand = stack.pop() else panic("an operand was pushed")
      @link(first_operand, here)
    }

    gate = program.gates[here]
    if instruction.leaves_value() {
      stack.push(here)
    } else if gate is some(cause) {
      @link(cause, here)
    }

    match instruction {
      :draw(_) => draws.push(here)
      :compute(:load(address)) | :unload(address) => @link(@node(:contents(address)), here)
      :store(address) => @link(here, @node(:contents(address)))
      :compute(:element(array)) => {
        @link(@node(:contents(array.start)), here)
        @link(first_operand, @node(:reads(array.start)))
      }
      :store_element(array) => {
        @link(here, @node(:contents(array.start)))
        @link(first_operand, @node(:writes(array.start)))
        if gate is some(cause) { @link(cause, @node(:writes(array.start))) }
      }
      :call(callee) => @link(here, callee.gate)
      :compute(_) | :observe(_) | :insist | :check_count | :gap => {}
      :jump_unless(_) | :jump(_) | :next_pass(_) | :join(_) | :meet(_) => {}
      :define(_) | :return_place(_) | :jump_back => {}
    }
  }

  draws
}

fn Differences.node(edit self, aspect: Aspect) -> Int {
  node = @aspects.get_or_insert(aspect, @nodes.size)
  if node == @nodes.size { @nodes.push(Node {}) }
  node
}

fn Differences.link(edit self, cause: Int, effect: Int) {
  @links.push(Link { effect, earlier: @nodes[cause].last_link })
  @nodes[cause].last_link = @links.size - 1
}
