// Runs one particle through a model by itself, to make its trace.

import splitmix
import ./families { Family, is_count }
import ./formula { Operation, Span }
import ./group { address_of }
import ./block { to_place }
import ./law { Law, TurnedDown }
import ./program { Place, Program }
import ./trace { Id, Name, Node, Trace, is_true }
import ./turns { Position, Turn }

// The part of a model that the particles have run.
internal data Past { program: read Program, turns: List<Turn>, start: Start = Start.new() }

// Where each trace begins. They all read its words, and none has to copy them.
internal type Start { run: Run, words: Map<Size, Number> = Map() }

fn Start.new() -> Start { Start { run: Run { trace: Trace.new() } } }

// Runs the model up to its first draw. That's the same for every particle and no try can change it,
// so the traces leave it out. It still counts toward their work.
internal fn Past.with_head_start(self) -> Past {
  var run = copy @start.run
  run.go_on(self, (_, _) => panic("this stops before a draw"), none, stops_at_draw: true) catch _ {
    panic("the particles have taken these steps")
  }

  (words, work) = (replace(edit run.words, Map()), run.trace.work)
  run.trace = Trace.new()
  run.trace.count_work(work)
  Past { ..self, start: Start { run, words } }
}

// Makes the trace of a particle whose draws are what `choose` returns. It fails if they rule the
// particle out, cause a fault or take more than `most_work` instructions.
internal fn Past.trace(
  self,
  choose: fn(Name, Law) -> F64 fails TurnedDown,
  most_work: Int? = none,
) -> Trace fails TurnedDown {
  var run = copy @start.run
  run.go_on(self, choose, most_work, stops_at_draw: false)
  run.trace
}

fn Run.go_on(
  edit self,
  past: Past,
  choose: fn(Name, Law) -> F64 fails TurnedDown,
  most_work: Int?,
  stops_at_draw: Bool,
) fails TurnedDown {
  while @position.place < past.program.end() and (not @is_paused or @resumes(past)) {
    instruction = past.program.instructions[@position.place]
    if stops_at_draw and instruction is :draw(_) { return }
    @trace.count_work(past.program.work_at(@position.place))
    if most_work is some(most) and @trace.work > most { fail TurnedDown {} }
    @position.place += 1
    match instruction {
      :compute(operation) => @compute(operation, past)
      :unload(address) => @load(address, past)
      :store(address) => @words[address] = @pop()
      :store_element(array) => {
        value = @pop()
        address = @pop_address(array)
        @words[address] = value
      }
      :draw(family) => {
        name = name_in(@scope, @position.place)
        @draw(name, family, from => choose(name, from))
      }
      :observe(family) => {
        (value, second, first) = (@pop_id(), @pop_id(), @pop_id())
        if @trace.values[value].is_nan() { fail TurnedDown { may_be_missing: true } }
        _ = @trace.add(:observe(family, first, second, value))
        @count_observation()
      }
      :insist => {
        condition = @pop_id()
        _ = @trace.add(:insist(condition))
        @count_observation()
      }
      :jump_unless(outline) => {
        if @pop_condition() { continue }
        if outline.kind is :repeat { @leave_scope() }
        @position.place = outline.otherwise
      }
      :jump(target) => @position.place = target
      :next_pass(top) => {
        @scope = name_in(@scope, @position.place)
        @position.place = top
      }
      :define(function) => @position.place = function.end
      :return_place(place) => @stack.push(:fixed(F64(place)))
      :call(callee) => {
        @enter_scope()
        @position.calls.push(@position.place)
        @position.place = callee.entry
      }
      :jump_back => {
        @leave_scope()
        _ = @position.calls.pop()
        @position.place = to_place(@pop_pinned())
      }
      :join(_) => {}
      :meet(_) => @is_paused = true
      :check_count => {
        count = @pop_pinned()
        if not is_count(count) { fail TurnedDown {} }
        @stack.push(:fixed(count))
        @enter_scope()
      }
      :gap => panic("a machine refuses a model that isn't finished")
    }
  }
}

// Lets the turns pass until the particle moves, and returns false if it doesn't.
fn Run.resumes(edit self, past: Past) -> Bool {
  while @is_paused and past.turns.get(@turns) is some(turn) {
    if turn.hurries(@position, past.program) {
      @is_paused = false
    } else {
      @turns += 1
      @steps += Int(turn is :step)
      @is_paused = not turn.moves(@position, past.program)
    }
  }

  not @is_paused
}

// Without a limit, a try could take hours to hurry through a loop far longer than any particle's.
fn Run.count_observation(edit self) fails TurnedDown {
  (@is_paused, @observations) = (true, @observations + 1)
  if @observations > far_more_than(@steps) { fail TurnedDown {} }
}

internal fn far_more_than(count: Size) -> Int { 4 * count + 1000 }

// A fixed number stays the same for as long as the particle's branches, indexes and counts do.
type Number = fixed(F64) | traced(Id)

type Run {
  trace: Trace,
  position: Position = Position { place: 0 },
  is_paused: Bool = true,
  turns: Size = 0,  // How many have passed.
  steps: Size = 0,
  observations: Size = 0,
  stack: List<Number> = [],
  words: Map<Size, Number> = Map(),  // Those that it has written since the start.
  scope: Name = 0,  // This stands for the calls and the passes that the particle is in.
  outer_scopes: List<Name> = [],
}

fn name_in(scope: Name, place: Place) -> Name {
  splitmix.mix(scope +% u64(place) *% splitmix.increment)
}

fn Run.enter_scope(edit self) {
  @outer_scopes.push(@scope)
  @scope = name_in(@scope, @position.place)
}

fn Run.leave_scope(edit self) {
  @scope = @outer_scopes.pop() else panic("a scope was entered")
}

fn Run.compute(edit self, operation: Operation, past: Past) fails TurnedDown {
  match operation {
    :number(x) => @stack.push(:fixed(x))
    :load(address) => @load(address, past)
    :element(array) => {
      address = @pop_address(array)
      @load(address, past)
    }
    :record(span) => {
      address = @pop_address(span)
      @stack.push(:fixed(past.program.records[address]))
    }
    :unary(unary) => match @pop() {
      :fixed(x) => @stack.push(:fixed(unary.of(x)))
      :traced(x) => @push_node(:unary(unary, x))
    }
    :binary(binary) => match (@pop(), @pop()) {
      (:fixed(y), :fixed(x)) => @stack.push(:fixed(binary.of(x, y)))
      (y, x) => {
        node = Node.binary(binary, @id_of(x), @id_of(y))
        @push_node(node)
      }
    }
  }
}

inline fn Run.draw(edit self, name: Name, family: Family, choose: fn(Law) -> F64 fails TurnedDown)
    fails TurnedDown {
  (second, first) = (@pop_id(), @pop_id())
  x = choose(Law(family, @trace.values[first], @trace.values[second]))
  @stack.push(:traced(@trace.add_draw(name, :draw(family, first, second), x)))
}

fn Run.load(edit self, address: Size, past: Past) {
  @stack.push(@words.get(address) else past.start.words.get(address) else :fixed(0.0))
}

fn Run.push_node(edit self, node: Node) fails TurnedDown { @stack.push(:traced(@trace.add(node))) }

fn Run.id_of(edit self, number: Number) -> Id {
  match number {
    :fixed(x) => @trace.add_constant(x)
    :traced(id) => id
  }
}

fn Run.pop(edit self) -> Number { @stack.pop() else panic("an operand was pushed") }

fn Run.pop_id(edit self) -> Id {
  number = @pop()
  @id_of(number)
}

fn Run.pop_condition(edit self) -> Bool fails TurnedDown {
  is_true(@pop_deciding(id => :branch(id)))
}

fn Run.pop_pinned(edit self) -> F64 fails TurnedDown { @pop_deciding(id => :pin(id)) }

fn Run.pop_address(edit self, span: Span) -> Size fails TurnedDown {
  index = @pop_pinned()

  // The index may be in a missing value's distribution.
  address_of(index, span) catch _ { fail TurnedDown { may_be_missing: true } }
}

// Pops a number that decides what the particle does next. The trace notes it, unless it's fixed.
inline fn Run.pop_deciding(edit self, decision: fn(Id) -> Node) -> F64 fails TurnedDown {
  match @pop() {
    :fixed(x) => x
    :traced(id) => {
      _ = @trace.add(decision(id))
      @trace.values[id]
    }
  }
}
