// Rewrites a program so that it passes over missing values.
//
// A lost record and a mistake such as the logarithm of -1 are the same NaN, and only the first may
// be passed over. So whatever can be missing gets a flag, which is 1 if it is, and an observation
// goes in a branch on its value's flags. The interpreters and the layout treat that as any other.

import ./formula { Operation, Span }
import ./memory { page_words }
import ./program { Instruction, Outline, Place, Program }
import ./statements { Code, Input, Statement, Term, statements_of }

// Returns none if the program can't observe a missing value.
internal fn passing_over_missing(program: Program) -> Program? {
  all = statements_of(program)
  var rewrite = Rewrite {
    from: program,
    to: Program { records: copy program.records, page_count: program.page_count },
  }

  rewrite.add_flags(all)
  if not all.any(each => each.observed is some(value) and rewrite.can_be_missing(value)) {
    return none
  }

  for statement in all { rewrite.add_statement(statement) }
  rewrite.mend_jumps()
  rewrite.to
}

type Rewrite {
  from: read Program,
  to: Program,
  flags: Map<Input, Operation> = Map(),  // Each operation reads a flag, by its input's index.
  places: List<Place> = [],              // Where a jump to each of the old places has to go.
}

// Flags the inputs that have a lost record, and whatever their values can be assigned to.
fn Rewrite.add_flags(edit self, all: [Statement]) {
  var targets = Map<Input, List<Input>>()
  for statement in all {
    for each in statement.assignments {
      for reading in each.value.readings {
        targets.get_or_insert(reading.input, []).push(each.target)
      }
    }

    value = statement.observed else continue
    for reading in value.readings { _ = targets.get_or_insert(reading.input, []) }
  }

  var to_flag = targets.keys().filter(input => has_lost_record(input, @from))
  while to_flag.pop() is some(input) {
    if @flags.has(input) { continue }
    @flags[input] = @new_flag(input)
    if targets.get(input) is some(more) { to_flag.extend(more) }
  }
}

fn has_lost_record(input: Input, program: Program) -> Bool {
  match input {
    :plain_nan => true
    :records(span) => program.records[span.start..][..span.size].any(x => x.is_nan())
    :variable(_) | :array(_) => false
  }
}

fn Rewrite.new_flag(edit self, input: Input) -> Operation {
  match input {
    :plain_nan => :number(1.0)
    :records(span) => {
      start = @to.records.size
      for x in @from.records[span.start..][..span.size] { @to.records.push(F64(Int(x.is_nan()))) }
      :record(Span { start, size: span.size })
    }
    :variable(_) => :load(@to.allocate_pages(1))
    :array(span) => {
      :element(Span { start: @to.allocate_pages(span.size.ceil_div(page_words)), size: span.size })
    }
  }
}

fn Rewrite.can_be_missing(self, value: Term) -> Bool {
  value.readings.any(reading => @flags.has(reading.input))
}

fn Rewrite.add_statement(edit self, statement: Statement) {
  outer = @from.gates[statement.code.start].map(place => @places[place])
  @places.push(@to.end())
  @assign_flags(statement, outer)
  branch: Place? = if statement.observed is some(value) and @can_be_missing(value) {
    @skip_if_missing(statement.code, value, outer)
  } else {
    none
  }

  for k in 1..statement.code.size() { @places.push(Place(@to.end() + k)) }
  for place in statement.code.start..statement.code.end {
    @to.emit(@from.instructions[place], branch else outer)
    @count_latest_as(@from.work_at(Place(place)))
  }

  if branch is some(start) {
    @to.emit(:join(start), outer)
    @count_latest_as(0)
  }
}

// A renewal judges a try partly by how many instructions it runs, and the added ones mustn't change
// that. So those that this isn't called for count as none.
fn Rewrite.count_latest_as(edit self, instructions: Size) {
  @to.work.grow_to(@to.instructions.size - 1, 0)
  @to.work.push(instructions)
}

// A call's arguments may read its function's parameters, so all are flagged before any is stored.
fn Rewrite.assign_flags(edit self, statement: Statement, gate: Place?) {
  var stores = List<Instruction>()
  for each in statement.assignments {
    match @flags.get(each.target) {
      none => continue
      some(:load(address)) => stores.push(:store(address))
      some(:element(span)) => {
        stores.push(:store_element(span))
        index = Code { start: statement.code.start, end: each.value.code.start }
        @emit_code(index, gate)
      }
      else => panic("only a variable or an array is assigned to")
    }

    @emit_flag(each.value, gate)
  }

  for store in reverse stores { @to.emit(store, gate) }
}

// Begins a branch, whose other side is to be the observation. Returns that side's gate.
fn Rewrite.skip_if_missing(edit self, observation: Code, value: Term, gate: Place?) -> Place {
  first = @to.end()
  @emit_flag(value, gate)
  branch = @to.end()
  @to.emit(:gap, gate)

  // A missing value is worked out and thrown away, since a bad index in it is still a fault.
  @emit_code(value.code, branch)
  unread = @to.allocate_pages(1)
  @to.emit(:store(unread), branch)
  @to.emit(:jump(Place(@to.end() + 1 + observation.size())), gate)
  @count_latest_as(observation.size())
  outline = Outline { kind: :when_else, first, formula_end: branch, otherwise: @to.end() }
  @to.instructions[branch] = :jump_unless(outline)
  branch
}

// Leaves 1 on the stack if the value is missing, and otherwise 0.
fn Rewrite.emit_flag(edit self, value: Term, gate: Place?) {
  @to.emit(:compute(:number(0.0)), gate)
  for reading in value.readings {
    flag = @flags.get(reading.input) else continue
    @emit_code(reading.index, gate)
    @to.emit(:compute(flag), gate)
    @to.emit(:compute(:binary(:max)), gate)
  }
}

fn Rewrite.emit_code(edit self, code: Code, gate: Place?) {
  for place in code.start..code.end { @to.emit(@from.instructions[place], gate) }
}

// Call this once all the statements have been added. Nothing is added just before an instruction
// that holds a place, so each of those is where a jump to it goes.
fn Rewrite.mend_jumps(edit self) {
  @places.push(@to.end())
  for place, instruction in @from.instructions {
    if instruction.moved(@places) is some(mended) { @to.instructions[@places[place]] = mended }
  }
}
