// Runs models that work through ten years of hourly temperatures, and checks what they cost.

import io
import particles { Distribution, Fault, Formula, Machine, Model }
import ./checks { Checks }

const ten_years = 87_600
const count = 50_000

// Ways to work out the mean temperature, none of which depends on a draw.
type Work = in_total | in_table | by_calls | in_branches | unrolled

fn Work.add_to(self, edit model: Model, hours: Size = ten_years) -> Formula {
  warmth = model.records(List.filled_by(hours, h => F64(20 + h % 9)))
  total = model.variable(0)
  match self {
    :in_total => {
      model.repeat(hours, (edit hour, h) => hour.set(total, total.value().plus(warmth.at(h))))
    }
    :in_table => {
      heat = model.array(hours + 1)
      model.repeat(hours, (edit hour, h) => {
        hour.put(heat, h.plus(1), heat.at(h).plus(warmth.at(h)))
      })

      return heat.at(hours).over(hours)
    }
    :by_calls => {
      warmer = model.function<1>((edit _body, [h]) => warmth.at(h).plus(total))
      model.repeat(hours, (edit hour, h) => hour.set(total, hour.call(warmer, [h])))
    }
    :in_branches => model.repeat(hours, (edit hour, h) => {
      hour.when(warmth.at(h).is_above(0), (edit warm) => warm.set(total, warmth.at(h).plus(total)))
    })
    :unrolled => {
      for h in 0..hours { model.set(total, warmth.at(h).plus(total)) }
    }
  }

  total.value().over(hours)
}

fn check_slope(machine: Machine, slope: Formula, edit checks: Checks) {
  checks.near("the slope", machine.estimate(slope).mean, -0.0672, 0.002)
  checks.near("the log evidence", machine.log_evidence(), -2.617, 0.03)
}

// With `has_branch`, most tries run their particle again.
fn renewing(work: Work, has_branch: Bool, edit checks: Checks) {
  var model = Model.new()
  heat = work.add_to(edit model)
  slope = model.draw(Distribution.normal(0, 0.1))
  if has_branch {
    model.when(slope.is_below(-0.067), (edit _side) => {})
  }

  model.observe(Distribution.binomial(12, slope.times(heat).logistic()), 2)
  var machine = Machine.new(model, count, seed: 1, renewals: 1)
  machine.run()

  check_slope(machine, slope, edit checks)
  checks.that(
    "there were {machine.tried} tries",
    machine.resamplings == 1 and machine.tried == count,
  )

  // These are the recorded digits. Sharing the work before the first draw mustn't change them.
  if work is :in_total and not has_branch {
    checks.near("the slope", machine.estimate(slope).mean, -0.06721740164002192, 0.0)
  }
}

fn sound_table(edit checks: Checks) {
  var model = Model.new()
  heat = Work.in_table.add_to(edit model)
  slope = model.draw(Distribution.normal(0, 0.1))
  model.observe(Distribution.binomial(12, slope.times(heat).logistic()), 2)
  var machine = Machine.new(model, count, seed: 1)
  machine.run()
  check_slope(machine, slope, edit checks)
}

// Only a few of the particles have the last one, so it takes longer to find.
table Slip      | words: Str       | limit: Duration {
  lost_count    | "binomial(NaN, " | 2s
  no_deviation  | "normal("        | 2s
  rare_negative | "poisson(-"      | 5s
}

fn slipping(slip: Slip, edit checks: Checks) {
  var model = Model.new()
  heat = Work.in_table.add_to(edit model)
  odds = model.draw(Distribution.normal(0, 0.1)).times(heat)
  from = match slip {
    :lost_count => Distribution.binomial(F64.nan(), odds.logistic())
    :no_deviation => Distribution.normal(odds, 0)
    :rare_negative => Distribution.poisson(odds.plus(9.4))
  }

  model.observe(from, 2)
  var machine = Machine.new(model, count, seed: 1)
  machine.run() catch fault {
    return checks.that("{fault}", "{fault}".starts_with(slip.words))
  }

  checks.that("there's a fault", false)
}

fn branching(hours: Size, edit checks: Checks) {
  var model = Model.new()
  heat = Work.in_table.add_to(edit model, hours)
  odds = model.draw(Distribution.normal(0, 0.1)).times(heat)
  gene = model.draw(Distribution.bernoulli(0.5))
  model.when_else(
    gene,
    (edit side) => side.observe(Distribution.binomial(12, odds.minus(2).logistic()), 2),
    (edit side) => side.observe(Distribution.binomial(12, odds.logistic()), 2),
  )

  var machine = Machine.new(model, count, seed: 1)
  machine.run()
  checks.near("the gene's chance", machine.estimate(gene).mean, 0.562, 0.015)
  checks.near("the log evidence", machine.log_evidence(), -2.485, 0.03)
}

// The most that this process has held so far, if the system says.
fn peak_megabytes() -> Int? {
  status = io.read("/proc/self/status") catch _ { return none }
  line = try status.utf8_lossy().lines().first_where(each => each.starts_with("VmHWM:"))
  (try (try line.words().get(1)).to_int()) / 1024
}

fn check_time(name: Str, limit: Duration, edit checks: Checks, case: fn(edit Checks) fails Fault) {
  start = Clock.monotonic()
  case(edit checks)
  time = Clock.monotonic() - start
  checks.that("that was {name}, in {time.ms()} ms", time <= limit)
}

fn main() -> u8 {
  var all = Checks.new()
  check_time("a sound table", 2s, edit all, (edit checks) => sound_table(edit checks))
  for slip in Slip.all {
    check_time(slip.name, slip.limit, edit all, (edit checks) => slipping(slip, edit checks))
  }

  for hours in [8760, ten_years] {
    check_time("a branch", 2s, edit all, (edit checks) => branching(hours, edit checks))
  }

  if peak_megabytes() is some(peak) { all.that("those took {peak} MB", peak <= 200) }
  for work in Work.all {
    for has_branch in [false, true] {
      check_time("renewing, {work.name}", 5s, edit all, (edit checks) => {
        renewing(work, has_branch, edit checks)
      })
    }
  }

  all.exit_code()
}
