// Checks that a seed still gives the very answers that were recorded for it here. It
// makes up models that use every family, operation and statement, some of which end in a fault, and
// hashes all that a caller can read from them but their use of memory. It does that again with lost
// harvests observed all through them, which mustn't change a digit.
//
// `answers FIRST END` prints those models' answers instead, so that two builds can be compared.

import particles { Array, Distribution, Formula, Function, Machine, Model, Records, Variable }
import random { Rng }

// Each covers those of the next `batch` models in which no draw can decide the observations.
const recorded_in_step: List<u64> = [
  0x7044d142ababe4e3, 0xd3aaaaaad929f560, 0x2a4b1d663707881c, 0xafe02d404a2bd0a8,
  0x86a2d042aa5342b3, 0x32d0d87ce1e22048,
]

// These cover the rest.
const recorded_others: List<u64> = [
  0x8f35d2a75fd90d3b, 0x56123c2167410544, 0xe6f640a60011c0cf, 0x4759c0807c6f9b63,
  0x29aa5a63559b6505, 0x12bbcaff06855e7b,
]

const batch = 100
const array_size = 40

data Scope {
  variables: List<Variable>,
  arrays: List<Array>,
  records: Records,
  functions: List<Function<1>> = [],
  formulas: List<Formula> = [],  // These outlive their bodies, as a caller's may.
  pass: Formula,
  is_in_step: Bool,          // Whether only the statements that all particles run may observe.
  is_divided: Bool = false,  // Whether only some of the particles may run the current body.
  is_careless: Bool,         // Whether a parameter or an index may be out of range.
  has_losses: Bool,
}

fn pick<T: Copy>(items: [T], edit rng: Rng) -> T { items[rng.below(items.size)] }

// allow(may-not-terminate): each call lowers the depth.
fn Scope.term(self, depth: Int, edit rng: Rng) -> Formula {
  if depth == 0 {
    return match rng.below(8) {
      0 | 1 => Formula.of(rng.normal())
      2 => copy @pass
      3..=5 => pick(@variables, edit rng).value()
      else => pick(@formulas, edit rng)
    }
  }

  (a, b) = (@term(depth - 1, edit rng), @term(rng.below(depth), edit rng))
  match rng.below(18) {
    0 => a.plus(b).over(2)
    1 => a.minus(b).times(0.5)
    2 => a.times(b.logistic())
    3 => a.over(b.abs().plus(1))
    4 => a.abs().pow(b.logistic())
    5 => a.min(b).negated()
    6 => a.max(b).floor()
    7 => a.is_below(b).plus(a.equals(b)).minus(a.is_at_least(0))
    8 => a.abs().sqrt().times(b.ln().is_finite())
    9 => a.min(2).exp().plus(0.1).ln()
    10..=12 => pick(@arrays, edit rng).at(@index(edit rng))
    13 => @records.at(a.abs().times(9).min(array_size - 1).floor())
    else => a
  }
}

fn Scope.index(self, edit rng: Rng) -> Formula {
  if rng.chance(0.03) {
    index = @term(0, edit rng).abs().times(12).floor()
    return if @is_careless { index } else { index.min(array_size - 1) }
  }

  if rng.chance(0.5) { @pass.plus(rng.below(3)) } else { Formula.of(rng.below(6)) }
}

fn Scope.positive(self, edit rng: Rng) -> Formula {
  if rng.chance(0.5) {
    return Formula.of(pick([0.5, 1.0, 2.0, 3.5, 40.0], edit rng))
  }

  term = @term(1, edit rng)
  if @is_careless and rng.chance(0.3) { term.plus(2) } else { term.logistic().times(3).plus(0.4) }
}

// Returns a distribution, and a value that it can usually give.
fn Scope.distribution(self, edit rng: Rng) -> (Distribution, Formula) {
  (term, a, b) = (@term(2, edit rng).min(4).max(-4), @positive(edit rng), @positive(edit rng))
  x = if rng.chance(0.8) { Formula.of(rng.normal()) } else { @term(1, edit rng).min(4).max(-4) }
  match rng.below(10) {
    0 => (Distribution.log_normal(term, a.min(2)), x.exp())
    1 => (Distribution.uniform(term.minus(a).minus(2), term.plus(b).plus(2)), x)
    2 => (Distribution.gamma(a, b), x.exp())
    3 => (Distribution.beta(a, b), x.logistic())
    4 => (Distribution.bernoulli(term.logistic()), x.is_above(0))
    5 => (Distribution.binomial(a.floor().plus(3), term.logistic()), x.abs().floor())
    6 => (Distribution.poisson(a), x.abs().floor())
    else => (Distribution.normal(term, a), x)
  }
}

// allow(may-not-terminate): each nested body has a lower depth.
fn Scope.add_body(edit self, depth: Int, is_divided: Bool, edit model: Model, edit rng: Rng) {
  was_divided = @is_divided
  @is_divided = was_divided or is_divided
  for _ in 0..=rng.below(5) { @add_statement(depth, edit model, edit rng) }
  @is_divided = was_divided
}

fn Scope.add_statement(edit self, depth: Int, edit model: Model, edit rng: Rng) {
  (term, variable) = (@term(2, edit rng), pick(@variables, edit rng))
  (from, value) = @distribution(edit rng)
  if @has_losses { model.observe(from, model.variable(F64.nan())) }
  may_observe = not (@is_in_step and @is_divided)
  match rng.below(if depth == 0 { 13 } else { 17 }) {
    0 | 1 => {
      array = @arrays[if @is_divided { 0 } else { rng.below(@arrays.size) }]
      model.put(array, @index(edit rng), term)
    }
    2..=4 => {
      drawn = model.draw(from)
      @formulas.push(drawn)
      model.set(variable, drawn)
    }
    5..=7 if may_observe => model.observe(from, value)
    8 if may_observe => model.insist(model.draw(Distribution.normal(term.max(-1), 1)).is_above(-1))
    9 | 10 if @functions.size > 0 => @formulas.push(model.call(pick(@functions, edit rng), [term]))
    13 => model.when(@pass.is_below(3), (edit body) => {
      @add_body(depth - 1, false, edit body, edit rng)
    })
    14 => {
      var other = copy self, other_rng = random.new(rng.next())
      model.when_else(
        term.is_above(0),
        (edit body) => @add_body(depth - 1, true, edit body, edit rng),
        (edit body) => other.add_body(depth - 1, true, edit body, edit other_rng),
      )
    }
    15 | 16 => model.repeat(@positive(edit rng).min(3).floor(), (edit body, pass) => {
      @formulas.push(pass)
      @add_body(depth - 1, true, edit body, edit rng)
    })
    else => model.set(variable, term)
  }
}

fn any_model(has_losses: Bool, edit model: Model, edit rng: Rng) -> Scope {
  traits = List.filled_by(3, _ => model.draw(Distribution.normal(0, 1)))
  var scope = Scope {
    variables: traits.map(drawn => model.variable(drawn)),
    arrays: List.filled_by(3, _ => model.array(array_size)),
    records: model.records(List.filled_by(array_size, _ => rng.normal())),
    formulas: traits,
    pass: Formula.of(0),
    is_in_step: rng.chance(0.7),
    is_careless: rng.chance(0.25),
    has_losses,
  }

  for _ in 0..2 {
    function = model.function<1>((edit body, [argument]) => {
      scope.formulas.push(argument)
      scope.add_body(1, true, edit body, edit rng)
      scope.term(1, edit rng)
    })

    scope.functions.push(function)
  }

  model.repeat(pick([1, 4, 12, 30], edit rng), (edit body, pass) => {
    scope.pass = pass
    for _ in 0..3 { scope.add_body(2, false, edit body, edit rng) }
  })

  scope
}

fn describe(machine: Machine, quantity: Formula) -> Text {
  estimate = machine.estimate(quantity) catch fault { return "{fault}\n" }
  "{estimate.mean} {estimate.deviation} {estimate.effective_values} {estimate.quantile(0.3)}\n"
}

// This is empty if the model isn't of the kind that's asked for.
fn answers(seed: Int, is_in_step: Bool, has_losses: Bool = false) -> Text {
  var rng = random.new(seed), model = Model.new(), text = "model {seed}\n"
  scope = any_model(has_losses, edit model, edit rng)
  if scope.is_in_step != is_in_step { return "" }
  count = pick([1, 7, 40, 129, 300, 1000, 2500, 4099], edit rng)
  var machine = Machine.new(model, count, seed, pick([0.0, 0.5, 0.5, 0.9, 1.0], edit rng))
  loop {
    has_observed = machine.step() catch fault { return "{text}{fault}\n" }
    if not has_observed { break }
    if rng.chance(0.1) {
      text.add("{machine.resamplings} {machine.diversity()} {machine.log_evidence()}\n")
      text.add(describe(machine, scope.term(2, edit rng)))
    }
  }

  for formula in scope.formulas { text.add(describe(machine, formula)) }
  for array in scope.arrays {
    for i in 0..array_size by 3 { text.add(describe(machine, array.at(i))) }
    text.add(describe(machine, array.at(scope.term(0, edit rng).abs().times(12).floor()).sqrt()))
  }

  "{text}{machine.observations} {machine.diversity()} {machine.log_evidence()}\n"
}

// FNV-1a
fn hash_of_batch(number: Int, is_in_step: Bool, has_losses: Bool) -> u64 {
  var hash: u64 = 0xcbf29ce484222325
  for seed in number * batch..(number + 1) * batch {
    for byte in answers(seed, is_in_step, has_losses).bytes {
      hash = (hash ^ u64(byte)) *% 0x100000001b3
    }
  }

  hash
}

fn main() -> u8 {
  if Env.args().filter_map(arg => arg.to_int()) is [first, end] {
    for seed in first..end { Console.print(answers(seed, true) + answers(seed, false)) }
    return 0
  }

  var are_same = true
  for (is_in_step, recorded) in [(true, recorded_in_step), (false, recorded_others)] {
    for has_losses in [false, true] {
      hashes = List.filled_by(recorded.size, k => hash_of_batch(k, is_in_step, has_losses))
      Console.print(hashes.map(hash => "0x{hash.hex(16)}").join(", "))
      are_same &= hashes == recorded
    }
  }

  if are_same { 0 } else { 1 }
}
