// Makes up pairs of models, and tries all that one made in the other. Each model's calls are also
// written down in words, and a thing belongs to a model that begins with the calls that led to it.

import particles { Array, Distribution, Formula, Function, Machine, Model, Records, Variable }
import random { Rng }
import ./helpers { mix_up, no_fault, outcome }

type Thing =
  | variable(Variable)
  | array(Array)
  | records(Records)
  | function(Function<1>)
  | formula(Formula)  // For a draw, a call's answer, a parameter or a loop's pass.

data Made { thing: Thing, calls: List<Text> }

// Two authors with the same seed make the same choices, apart from the one numbered `odd_choice`.
data Author {
  rng: Rng,
  odd_choice: Int? = none,
  choices: Int = 0,
  calls: List<Text> = [],
  made: List<Made> = [],
}

fn Author.choose(edit self, count: Int) -> Int {
  @choices += 1
  usual = @rng.below(count)
  if @odd_choice == @choices { (usual + 1) % count } else { usual }
}

fn Author.keep(edit self, take thing: Thing) { @made.push(Made { thing, calls: @calls }) }

fn Author.owns(self, made: Made) -> Bool { @calls.first_items(made.calls.size) == made.calls }

fn Author.number(edit self) -> F64 { [0.0, -0.0, 1.0, 2.0][@choose(4)] }

// Returns a formula, and its description.
fn Author.operand(edit self) -> (Formula, Text) {
  (number, pick) = (@number(), @choose(@made.size + 1))
  (plain, name) = (Formula.of(number), "{number.bits()}")
  made = @made.get(pick) else return (plain, name)
  part = made.thing.reading() else return (plain, name)
  match @choose(5) {
    0 => (part, "#{pick}")
    1 => (part.abs(), "abs #{pick}")
    2 => (part.floor(), "floor #{pick}")
    3 => (part.min(plain), "min #{pick} {name}")
    else => (part.max(plain), "max #{pick} {name}")
  }
}

fn Thing.reading(self) -> Formula? {
  match self {
    :variable(variable) => variable.value()
    :array(array) => array.at(0)
    :records(records) => records.at(0)
    :function(_) => none
    :formula(formula) => formula
  }
}

fn Author.distribution(edit self) -> (Distribution, Text) {
  ((first, first_name), (second, second_name)) = (@operand(), @operand())
  if @choose(2) == 0 {
    (Distribution.normal(first, second.exp()), "normal({first_name}, {second_name})")
  } else {
    (Distribution.uniform(first, second.exp()), "uniform({first_name}, {second_name})")
  }
}

fn Author.add_body(edit self, depth: Int, edit model: Model) {
  for _ in 0..@choose(3) { @add_call(depth, edit model) }
  @calls.push("end")
}

fn Author.add_call(edit self, depth: Int, edit model: Model) {
  (value, name) = @operand()
  match @choose(if depth == 0 { 8 } else { 13 }) {
    0 => {
      @calls.push("variable {name}")
      @keep(:variable(model.variable(value)))
    }
    1 => {
      size = @choose(3)
      @calls.push("array {size}")
      @keep(:array(model.array(size)))
    }
    2 => {
      values = List.filled_by([0, 1, 2, 11][@choose(4)], _ => @number())
      @calls.push("records {values.map(x => x.bits())}")
      @keep(:records(model.records(values)))
    }
    3 => {
      (from, from_name) = @distribution()
      @calls.push("draw {from_name}")
      @keep(:formula(model.draw(from)))
    }
    4 => {
      (from, from_name) = @distribution()
      @calls.push("observe {from_name} {name}")
      model.observe(from, value)
    }
    5 => {
      @calls.push("insist {name}")
      model.insist(value)
    }
    6 | 7 => @use_own(value, name, edit model)
    8 => {
      @calls.push("when {name}")
      model.when(value, (edit body) => @add_body(depth - 1, edit body))
    }
    9 => {
      @calls.push("when_else {name}")
      model.when_else(
        value,
        (edit body) => @add_body(depth - 1, edit body),
        (edit body) => body.insist(1),
      )
    }
    10 => {
      @calls.push("repeat {name}")
      model.repeat(value.min(2), (edit body, pass) => {
        @keep(:formula(pass))
        @add_body(depth - 1, edit body)
      })
    }
    11 => {
      @calls.push("function 1")
      function = model.function<1>((edit body, xs) => @add_function_body(xs, depth - 1, edit body))
      @keep(:function(function))
    }
    else => {
      @calls.push("function 2")
      _ = model.function<2>((edit body, xs) => @add_function_body(xs, depth - 1, edit body))
    }
  }
}

fn Author.add_function_body(
  edit self,
  parameters: [Formula],
  depth: Int,
  edit model: Model,
) -> Formula {
  for parameter in parameters { @keep(:formula(parameter)) }
  @add_body(depth, edit model)
  (answer, name) = @operand()
  @calls.push("answer {name}")
  answer
}

fn Author.use_own(edit self, value: Formula, name: Str, edit model: Model) {
  pick = @choose(@made.size + 1)
  made = @made.get(pick) else return
  match made.thing {
    :variable(variable) => {
      @calls.push("set #{pick} {name}")
      model.set(variable, value)
    }
    :array(array) => {
      index = @choose(2)
      @calls.push("put #{pick} {index} {name}")
      model.put(array, index, value)
    }
    :function(function) => {
      @calls.push("call #{pick} {name}")
      @keep(:formula(model.call(function, [value])))
    }
    :records(_) | :formula(_) => {}
  }
}

fn Author.write(edit self, call_count: Int) -> Model {
  var model = Model.new()
  for _ in 0..call_count { @add_call(2, edit model) }
  model
}

const statement_count = 16

// Adds a statement that uses the thing, in each place that a statement has for one. What this makes
// first is unlike anything an author makes, or it could be the very call that made the thing.
fn add_use(thing: Thing, statement: Int, edit model: Model) {
  match thing {
    :variable(variable) if statement == 0 => return model.set(variable, 1)
    :array(array) if statement == 0 => return model.put(array, 0, 1)
    :function(function) => {
      _ = model.call(function, [Formula.of(1)])
      return
    }
    else => {}
  }

  x = thing.reading() else return
  one = Formula.of(1)
  match statement {
    1 => _ = model.variable(x)
    2 => model.set(model.variable(7), x)
    3 => model.put(model.array(7), x, 1)
    4 => model.put(model.array(7), 0, x)
    5 => _ = model.draw(Distribution.poisson(x))
    6 => _ = model.draw(Distribution.normal(0, x))
    7 => model.observe(Distribution.normal(x, 1), 0)
    8 => model.observe(Distribution.normal(0, x), 0)
    9 => model.observe(Distribution.normal(0, 1), x)
    10 => model.when(x, (edit _body) => {})
    11 => model.when_else(x, (edit _body) => {}, (edit _body) => {})
    12 => model.repeat(x.min(2), (edit _body, _) => {})
    13 => _ = model.function<0>((edit _body, _) => x)
    14 => _ = model.call(model.function<3>((edit _body, xs) => xs[0]), [one, one, x])
    15 => model.when(0, (edit body) => body.insist(body.array(7).at(x)))
    else => model.insist(one.plus(x).negated())
  }
}

// A made-up model may well have some other fault, such as a bad index, once it's run.
fn expect_verdict(made: Made, belongs: Bool, model: Model, edit rng: Rng) {
  if made.thing.reading() is some(x) {
    machine = Machine.new(model, 2, seed: 1)
    own = Formula.of(1)
    for quantity in [x, x.plus(own), own.minus(x), own.is_above(x)] {
      expect (outcome(() => { _ = machine.estimate(quantity) }) != mix_up) == belongs
    }
  }

  var longer = copy model
  add_use(made.thing, rng.below(statement_count), edit longer)
  var machine = Machine.new(longer, [2, 20][rng.below(2)], seed: 1)
  expect outcome(() => { _ = machine.estimate(1) }) == if belongs { no_fault } else { mix_up }
  expect (outcome(() => machine.run()) != mix_up) == belongs
  _ = machine.memory_use()
}

test "a thing is accepted just by the models that begin with the calls that made it" (seed: Int) {
  set_time_limit(120s)
  var rng = random.new(seed), first = Author { rng: random.stream(seed, 1) }
  _ = first.write(5)

  // The second model differs by one choice, or by none. It may also stop sooner, or go on longer.
  for odd_choice in 0..=first.choices {
    var second = Author { rng: random.stream(seed, 1), odd_choice }
    model = second.write(3 + rng.below(4))
    for made in first.made { expect_verdict(made, second.owns(made), model, edit rng) }
  }
}

test "a machine accepts all that its model had made, and nothing later" (seed: Int) {
  var rng = random.new(seed), author = Author { rng: random.stream(seed, 1) }
  earlier = author.write(rng.below(8))
  count = author.made.size
  var later = copy earlier
  for _ in 0..4 { author.add_call(2, edit later) }
  for i, made in author.made {
    expect_verdict(made, belongs: i < count, earlier, edit rng)
    expect_verdict(made, belongs: true, later, edit rng)
  }
}
