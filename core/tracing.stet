// Runs one particle through a model by itself, to make its trace.

import splitmix
import ./families { Family, is_count }
import ./formula { Operation, Span }
import ./group { address_of }
import ./interpreter { to_place }
import ./law { Law, TurnedDown }
import ./program { Place, Program }
import ./trace { Id, Name, Node, Trace, is_true }

// The part of a model that the particles have run.
internal data Past { program: read Program, steps: Size }

// Makes the trace of a particle whose draws are what `choose` returns. It fails if they rule the
// particle out, cause a fault or take more than `most_work` instructions.
internal fn Past.trace(
  self,
  choose: fn(Name, Law) -> F64 fails TurnedDown,
  most_work: Int? = none,
) -> Trace fails TurnedDown {
  var run = Run { trace: Trace.new() }, place: Place = 0, steps = 0
  while steps < @steps and place < @program.end() {
    run.trace.count_work(@program.work_at(place))
    if most_work is some(most) and run.trace.work > most { fail TurnedDown {} }
    instruction = @program.instructions[place]
    place += 1
    match instruction {
      :compute(operation) => run.compute(operation, @program)
      :unload(address) => run.load(address)
      :store(address) => run.words[address] = run.pop()
      :store_element(array) => {
        value = run.pop()
        address = run.pop_address(array)
        run.words[address] = value
      }
      :draw(family) => {
        name = name_in(run.scope, place)
        run.draw(name, family, from => choose(name, from))
      }
      :observe(family) => {
        (value, second, first) = (run.pop_id(), run.pop_id(), run.pop_id())
        if run.trace.values[value].is_nan() { fail TurnedDown { may_be_missing: true } }
        _ = run.trace.add(:observe(family, first, second, value))
        steps += 1
      }
      :insist => {
        condition = run.pop_id()
        _ = run.trace.add(:insist(condition))
        steps += 1
      }
      :jump(target) => {
        if target < place { run.scope = name_in(run.scope, place) }  // A loop's next pass begins.
        place = target
      }
      :call(entry) => {
        run.enter_scope(place)
        place = entry
      }
      :jump_unless(target) => {
        if run.pop_condition() { continue }
        is_loop = @program.instructions[target - 1] is :jump(top) and top < place
        if is_loop { run.leave_scope() }
        place = target
      }
      :jump_back => {
        run.leave_scope()
        place = to_place(run.pop_pinned())
      }
      :check_count => {
        count = run.pop_pinned()
        if not is_count(count) { fail TurnedDown {} }
        run.stack.push(:fixed(count))
        run.enter_scope(place)
      }
      :gap => panic("a machine refuses a model that isn't finished")
    }
  }

  run.trace
}

// A fixed number stays the same for as long as the particle's branches, indexes and counts do.
type Number = fixed(F64) | traced(Id)

type Run {
  trace: Trace,
  stack: List<Number> = [],
  words: Map<Size, Number> = Map(),
  scope: Name = 0,  // This stands for the calls and the passes that the particle is in.
  outer_scopes: List<Name> = [],
}

fn name_in(scope: Name, place: Place) -> Name {
  splitmix.mix(scope +% u64(place) *% splitmix.increment)
}

fn Run.enter_scope(edit self, place: Place) {
  @outer_scopes.push(@scope)
  @scope = name_in(@scope, place)
}

fn Run.leave_scope(edit self) {
  @scope = @outer_scopes.pop() else panic("a scope was entered")
}

fn Run.compute(edit self, operation: Operation, program: Program) fails TurnedDown {
  match operation {
    :number(x) => @stack.push(:fixed(x))
    :load(address) => @load(address)
    :element(array) => {
      address = @pop_address(array)
      @load(address)
    }
    :record(span) => {
      address = @pop_address(span)
      @stack.push(:fixed(program.records[address]))
    }
    :unary(unary) => match @pop() {
      :fixed(x) => @stack.push(:fixed(unary.of(x)))
      :traced(x) => @push_node(:unary(unary, x))
    }
    :binary(binary) => match (@pop(), @pop()) {
      (:fixed(y), :fixed(x)) => @stack.push(:fixed(binary.of(x, y)))
      (y, x) => {
        node = Node.binary(binary, @id_of(x), @id_of(y))
        @push_node(node)
      }
    }
  }
}

inline fn Run.draw(edit self, name: Name, family: Family, choose: fn(Law) -> F64 fails TurnedDown)
    fails TurnedDown {
  (second, first) = (@pop_id(), @pop_id())
  x = choose(Law(family, @trace.values[first], @trace.values[second]))
  @stack.push(:traced(@trace.add_draw(name, :draw(family, first, second), x)))
}

fn Run.load(edit self, address: Size) { @stack.push(@words.get(address) else :fixed(0.0)) }

fn Run.push_node(edit self, node: Node) fails TurnedDown { @stack.push(:traced(@trace.add(node))) }

fn Run.id_of(edit self, number: Number) -> Id {
  match number {
    :fixed(x) => @trace.add_constant(x)
    :traced(id) => id
  }
}

fn Run.pop(edit self) -> Number { @stack.pop() else panic("an operand was pushed") }

fn Run.pop_id(edit self) -> Id {
  number = @pop()
  @id_of(number)
}

fn Run.pop_condition(edit self) -> Bool fails TurnedDown {
  is_true(@pop_deciding(id => :branch(id)))
}

fn Run.pop_pinned(edit self) -> F64 fails TurnedDown { @pop_deciding(id => :pin(id)) }

fn Run.pop_address(edit self, span: Span) -> Size fails TurnedDown {
  index = @pop_pinned()

  // The index may be in a missing value's distribution.
  address_of(index, span) catch _ { fail TurnedDown { may_be_missing: true } }
}

// Pops a number that decides what the particle does next. The trace notes it, unless it's fixed.
inline fn Run.pop_deciding(edit self, decision: fn(Id) -> Node) -> F64 fails TurnedDown {
  match @pop() {
    :fixed(x) => x
    :traced(id) => {
      _ = @trace.add(decision(id))
      @trace.values[id]
    }
  }
}
