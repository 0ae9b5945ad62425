// Makes up small programs, and builds each as a Model. plain.tests runs them another way.

import particles { Array, Distribution, Formula, Function, Model, Records, Variable }
import random { Rng }

pub const variable_count = 20  // These take more than one page.
pub const array_size = 400     // This takes more than one page table.
pub const note_count = 12
const note_offsets = note_count - 2

// A third of these are lost.
pub const harvests: List<F64> =
  List.filled_by(array_size, i => if i % 3 == 1 { F64.nan() } else { F64(i).sin() })

pub type Term =
  | number(F64)
  | variable(Int)
  | element(Box<Term>)  // The index is 40 times the term's magnitude, as far as the array goes.
  | noted(Int)          // An element of a second array, at the pass plus this offset.
  | half_difference(Box<Term>, Box<Term>)
  | argument            // That of the enclosing function.
  | pass                // That of the nearest loop.
  | harvest(Box<Term>)  // This and the next are indexed as an element is.
  | stored(Box<Term>)   // An element of a third array, which is for harvests.

pub type Statement =
  | set(Int, Term)
  | put(Term, Term)
  | note(Int, Term)
  | draw(Int, Term)  // From a normal distribution with this mean.
  | observe(Term, F64)
  | insist_above(Term, F64)
  | if_positive(Term, List<Statement>, List<Statement>)
  | repeat(Term, List<Statement>)  // The count is twice the term's magnitude, up to 3.
  | call(Int, Int, Term)           // Sets a variable to a function's answer.
  | store(Term, Term)
  | observe_harvest(Term, Term)

pub data Routine { body: List<Statement>, answer: Term }
pub data Script { functions: List<Routine>, body: List<Statement> }

pub fn any_script(edit rng: Rng) -> Script {
  functions = List.filled_by(2, earlier => {
    Routine { body: any_body(1, earlier, edit rng), answer: any_term(2, edit rng) }
  })

  var body = used_variables.list().map(variable => Statement.draw(variable, :number(0.0)))
  for _ in 0..3 { body.append(any_body(2, functions.size, edit rng)) }
  Script { functions, body }
}

// A script whose particles all make the same observations, as a breeding team's do.
pub fn any_script_in_step(edit rng: Rng) -> Script {
  var season = List<Statement>()
  for variable in used_variables {
    season.push(:draw(variable, any_term(1, edit rng)))
    season.push(:note(rng.below(note_offsets), :variable(variable)))
    season.push(:repeat(any_term(1, edit rng), [:draw(any_variable(edit rng), :pass)]))
    season.append(any_body(0, 0, edit rng))
    season.push(:observe(:variable(variable), rng.normal()))
  }

  Script { functions: [], body: [:repeat(:number(1.5), season)] }
}

// With only a few, statements often depend on each other.
pub const used_variables = [0, 1, 18, 19]

fn any_variable(edit rng: Rng) -> Int { used_variables[rng.below(used_variables.size)] }

fn any_term(depth: Int, edit rng: Rng) -> Term {
  match rng.below(if depth == 0 { 6 } else { 10 }) {
    0 => :number(rng.normal())
    1 => :argument
    2 => :pass
    3 | 4 => :variable(any_variable(edit rng))
    5 => :noted(rng.below(note_offsets))
    6 | 7 => :element(Box.of(any_term(depth - 1, edit rng)))
    else => {
      :half_difference(Box.of(any_term(depth - 1, edit rng)), Box.of(any_term(depth - 1, edit rng)))
    }
  }
}

fn any_body(depth: Int, functions: Int, edit rng: Rng) -> List<Statement> {
  List.filled_by(rng.below(5), _ => any_statement(depth, functions, edit rng))
}

fn any_statement(depth: Int, functions: Int, edit rng: Rng) -> Statement {
  (term, variable) = (any_term(2, edit rng), any_variable(edit rng))
  match rng.below(if depth == 0 { 9 } else { 13 }) {
    0 | 1 => :put(term, any_term(1, edit rng))
    2 => :draw(variable, term)
    3 | 4 => :observe(term, rng.normal())
    5 => :insist_above(term, rng.normal() - 1.5)
    6 | 7 if functions > 0 => :call(variable, rng.below(functions), term)
    9 | 10 => {
      then = any_body(depth - 1, functions, edit rng)
      :if_positive(term, then, any_body(depth - 1, functions, edit rng))
    }
    11 | 12 => :repeat(term, any_body(depth - 1, functions, edit rng))
    else => :set(variable, term)
  }
}

// Adds statements about harvests all through a script. They have variables, an array and a function
// of their own, so a lost harvest only ever reaches an observation.
pub fn with_harvests(script: Script, edit rng: Rng) -> Script {
  var maker = HarvestMaker { has_own_indexes: rng.chance(0.5) }
  own = Routine { body: [maker.statement(edit rng)], answer: maker.term(edit rng) }
  maker.function = script.functions.size
  Script { functions: script.functions + [own], body: maker.add_to(script.body, edit rng) }
}

// `function` is none while that function itself is being made.
data HarvestMaker { has_own_indexes: Bool, function: Int? = none }

fn HarvestMaker.add_to(self, statements: [Statement], edit rng: Rng) -> List<Statement> {
  var longer = List<Statement>()
  for statement in statements {
    longer.push(match statement {
      :if_positive(term, then, otherwise) => {
        :if_positive(term, @add_to(then, edit rng), @add_to(otherwise, edit rng))
      }
      :repeat(term, body) => :repeat(term, @add_to(body, edit rng))
      else => statement
    })
  }

  for _ in 0..rng.below(statements.size / 2 + 2) {
    statement = @statement(edit rng)
    longer.insert(rng.below(longer.size + 1), statement)
  }

  longer
}

fn HarvestMaker.statement(self, edit rng: Rng) -> Statement {
  (value, variable) = (@term(edit rng), 2 + rng.below(2))
  match rng.below(5) {
    0 => :set(variable, value)
    1 => :store(@index(edit rng), value)
    2 if @function is some(function) => :call(variable, function, value)
    else => :observe_harvest(:variable(any_variable(edit rng)), value)
  }
}

fn HarvestMaker.term(self, edit rng: Rng) -> Term {
  match rng.below(7) {
    0 | 1 => :variable(2 + rng.below(2))
    2 => :stored(Box.of(@index(edit rng)))
    3 => :half_difference(Box.of(@term(edit rng)), Box.of(@term(edit rng)))
    4 | 5 if @function is none => :argument
    else => :harvest(Box.of(@index(edit rng)))
  }
}

fn HarvestMaker.index(self, edit rng: Rng) -> Term {
  match rng.below(3) {
    0 if @has_own_indexes => :variable(any_variable(edit rng))
    1 => :pass
    else => :number(F64(rng.below(2)))
  }
}

// What a script's names stand for in a Model.
pub data Names {
  variables: List<Variable>,
  array: Array,
  notes: Array,
  harvests: Records,
  stored: Array,
  functions: List<Function<1>> = [],
  argument: Formula,
  pass: Formula,
}

pub fn build(script: Script, edit model: Model) -> Names {
  var names = Names {
    variables: List.filled_by(variable_count, _ => model.variable(0)),
    array: model.array(array_size),
    notes: model.array(note_count),
    harvests: model.records(harvests),
    stored: model.array(array_size),
    argument: Formula.of(0),
    pass: Formula.of(0),
  }

  for routine in script.functions {
    function = model.function<1>((edit body, [argument]) => {
      inside = Names { ..names, argument }
      add_body(routine.body, inside, edit body)
      to_formula(routine.answer, inside)
    })

    names.functions.push(function)
  }

  add_body(script.body, names, edit model)
  names
}

fn add_body(statements: [Statement], names: Names, edit model: Model) {
  for statement in statements {
    match statement {
      :set(variable, term) => model.set(names.variables[variable], to_formula(term, names))
      :put(index, term) => model.put(names.array, to_index(index, names), to_formula(term, names))
      :note(offset, term) =>
        model.put(names.notes, names.pass.plus(offset), to_formula(term, names))
      :draw(variable, mean) => {
        drawn = model.draw(Distribution.normal(to_formula(mean, names), 1))
        model.set(names.variables[variable], drawn)
      }
      :observe(mean, value) => model.observe(Distribution.normal(to_formula(mean, names), 1), value)
      :store(index, term) =>
        model.put(names.stored, to_index(index, names), to_formula(term, names))
      :observe_harvest(mean, value) => {
        model.observe(Distribution.normal(to_formula(mean, names), 1), to_formula(value, names))
      }
      :insist_above(term, least) => model.insist(to_formula(term, names).is_above(least))
      :if_positive(term, then, otherwise) => model.when_else(
        to_formula(term, names).is_above(0),
        (edit side) => add_body(then, names, edit side),
        (edit side) => add_body(otherwise, names, edit side),
      )
      :repeat(term, body) => {
        count = to_formula(term, names).abs().times(2).min(3).floor()
        model.repeat(
          count,
          (edit inner, pass) => add_body(body, Names { ..names, pass }, edit inner),
        )
      }
      :call(variable, function, term) => {
        answer = model.call(names.functions[function], [to_formula(term, names)])
        model.set(names.variables[variable], answer)
      }
    }
  }
}

fn to_formula(term: Term, names: Names) -> Formula {
  match term {
    :number(value) => Formula.of(value)
    :variable(variable) => names.variables[variable].value()
    :element(index) => names.array.at(to_index(index, names))
    :noted(offset) => names.notes.at(names.pass.plus(offset))
    :half_difference(a, b) => to_formula(a, names).minus(to_formula(b, names)).over(2)
    :argument => names.argument
    :pass => names.pass
    :harvest(index) => names.harvests.at(to_index(index, names))
    :stored(index) => names.stored.at(to_index(index, names))
  }
}

fn to_index(term: Term, names: Names) -> Formula {
  to_formula(term, names).abs().times(40).min(array_size - 1).floor()
}
