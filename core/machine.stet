// Runs many particles through a model, and resamples them between observations.

import ./estimate { Diversity, Estimate }
import ./fault { Fault }
import ./formula { Operand }
import ./history { History }
import ./meetings { with_meetings }
import ./memory { MemoryUse }
import ./missing { passing_over_missing }
import ./model { Model }
import ./population { Population, usual_block_size }
import ./program { Program }
import ./renewal { Renewer, Tries }
import ./resampling { ParticleCount }
import ./weights { BlockSize, Threshold }

type State = running | finished | failed(Fault)

pub type Machine {
  program: Program,
  // Rewriting the program to pass over missing values is only tried once. It changes nothing if
  // no observation can be missing.
  has_tried_rewriting: Bool = false,
  history: History,
  population: Population,
  seed: Int,
  resample_below: Threshold,
  renewer: Renewer,
  state: State = :running,
  pub readonly observations: Size = 0,  // How many steps have had one.
  pub readonly resamplings: Size = 0,
  pub readonly tried: Size = 0,  // How many values the particles have tried in renewals.
  pub readonly kept: Size = 0,   // How many of those replaced the value that a particle had.
}
  // Until there's a fault, every particle that isn't ruled out has a place in the model.
  claim @state is :failed(_) or @population.is_paused()
  // The fault of a mixed-up or unfinished model is there from the start, and stays.
  claim if @history.is_refused() { @state is :failed(:mixed_up) }

// The particles are resampled when their effective number is less than `resample_below` times their
// count. So 0 means never, and 1 means whenever their weights differ. Each resampling is followed
// by `renewals` rounds, in which every particle tries another value for each of its draws.
pub fn Machine.new(
  model: Model,
  particles: ParticleCount,
  seed: Int,
  resample_below: Threshold = 0.5,
  renewals: Size = 0,
) -> Machine uses nothing {
  claim result.population.size() == particles and result.resample_below == resample_below
  claim result.seed == seed and result.population.has_streams_of(seed)
  claim result.renewer.rounds == renewals and result.tried == 0 and result.kept == 0
  claim identical(result.history, model.history)
  claim result.state is :running or model.history.is_refused()

  // A refused model's program means nothing, so it isn't even laid out.
  is_refused = model.history.is_refused()
  program = if is_refused { Program {} } else { with_meetings(model.program) }
  (population, renewer) = from_seed(program, particles, seed, usual_block_size(particles), renewals)
  state: State = if is_refused { :failed(:mixed_up) } else { :running }
  Machine { program, history: model.history, population, seed, resample_below, renewer, state }
}

// All that a run changes, as it is before the first step.
fn from_seed(
  program: Program,
  count: ParticleCount,
  seed: Int,
  block_size: BlockSize,
  renewals: Size,
) -> (Population, Renewer) {
  claim result.0.size() == count and result.0.is_paused() and result.0.has_streams_of(seed)
  claim result.1.rounds == renewals

  population = Population.new(program, count, seed, block_size, is_taped: renewals > 0)
  (population, Renewer.new(renewals, seed))
}

// Runs the particles to the end of the model.
pub fn Machine.run(edit self) fails Fault uses nothing {
  claim if old @history.is_refused() { fails :mixed_up }

  while @step() {}
}

// Resamples the particles if their weights are too uneven, and then runs each through its next
// observation, unless it has to wait at the end of a branch or a loop for others that are still
// inside. Returns false if they all finished without making one. A fault stops the particles
// partway, so the machine then gives that fault for every step and estimate.
pub fn Machine.step(edit self) -> Bool fails Fault uses nothing {
  claim @population.size() == old @population.size()
  claim @resample_below == old @resample_below and @seed == old @seed
  claim identical(@history, old @history) and if @history.is_refused() { fails :mixed_up }

  // It only resamples if the weights, as they are at that moment, are too uneven.
  claim before Population.resample(population) { is_uneven(population, old @resample_below) }

  // It does resample if they call for it, and `resamplings` counts just those steps.
  spec is_due =
    old @state is :running and (old @population.weights).call_for_resampling(old @resample_below)
  claim if is_due { Population.resample called }
  claim @resamplings == old @resamplings + Int(is_due)

  // A renewal follows each resampling, before the particles go on, and happens at no other time.
  // That includes the earlier ones, which the step that rewrites the program makes again.
  claim if succeeds { Machine.renew.calls.size == Int(is_due) }
  claim if succeeds { Renewer.renew.calls.size == Population.resample.calls.size }
  claim if succeeds and @has_tried_rewriting == old @has_tried_rewriting {
    Renewer.renew.calls.size == Int(is_due)
  }

  claim before Population.advance { not is_due or Renewer.renew called }
  claim @renewer.rounds == old @renewer.rounds
  claim if not is_due or @renewer.rounds == 0 { @tried == old @tried and @kept == old @kept }

  // The program changes at most once, and only for a fault or for a try that may be missing a
  // value.
  claim not old @has_tried_rewriting and @has_tried_rewriting
    or @has_tried_rewriting == old @has_tried_rewriting and identical(@program, old @program)
  claim if @has_tried_rewriting != old @has_tried_rewriting {
    Population.advance failed _ or Renewer.renew returned Tries { may_be_missing: true, .. }
  }

  @check()
  if @state is :finished { return false }
  if @population.resample_if_uneven(@resample_below) {
    @resamplings += 1
    tries = @renew()
    @tried += tries.tried
    @kept += tries.kept
  }

  has_observed = @advance()
  if has_observed {
    @observations += 1
  } else {
    @state = :finished
    @population.settle()
  }

  has_observed
}

spec fn is_uneven(population: Population, threshold: Threshold) -> Bool {
  population.weights.count_afresh() < threshold * F64(population.weights.count())
}

// There are as many particles and rounds as before, and as many renewals as resamplings since then.
spec fn Machine.keeps_counts(self, before: Machine) -> Bool {
  @population.size() == before.population.size()
    and @renewer.rounds == before.renewer.rounds
    and Renewer.renew.calls.size == Population.resample.calls.size
}

fn Machine.renew(edit self) -> Tries {
  proved require @state is :running
  claim @population.size() == old @population.size()
  claim Renewer.renew.calls.size == Population.resample.calls.size + 1

  tries = @renewer.renew(edit @population, @program)
  if not (tries.may_be_missing and @rewrite()) { return tries }

  // Those tries don't count, since the rewritten program may keep one that was turned down.
  @retake_earlier_steps()
  if not @population.resample_if_uneven(@resample_below) { return Tries {} }
  @renewer.renew(edit @population, @program)
}

// Moves the particles through the step, and returns whether any made an observation.
fn Machine.advance(edit self) -> Bool fails Fault {
  proved require @state is :running
  claim @keeps_counts(old self)
  claim before Population.resample(population) { is_uneven(population, old @resample_below) }
  claim if @has_tried_rewriting == old @has_tried_rewriting {
    identical(@program, old @program) and if succeeds { Renewer.renew.calls.size == 0 }
  } else {
    @has_tried_rewriting and Population.advance failed _
  }

  if @try_to_advance() is some(has_observed) { return has_observed }

  // The fault may only have been for a missing value.
  if @rewrite() {
    @start_again()
    @state = :running
    if @try_to_advance() is some(has_observed) { return has_observed }
  }

  fail @find_fault()
}

// Returns none if a particle met a fault, which stops the machine with the others partway. It only
// fails if they're all ruled out, since no missing value or other fault can be behind that.
fn Machine.try_to_advance(edit self) -> Bool? fails Fault {
  proved require @state is :running
  claim @population.size() == old @population.size()
  claim if succeeds { (result is none) == (@state is :failed(_)) }

  has_observed = @population.advance(@program) catch fault {
    @state = :failed(fault)
    if fault is :ruled_out { fail fault }
    return none
  }

  has_observed
}

// Replaces the fault that the step happened to meet first with the one that this seed always gives.
fn Machine.find_fault(edit self) -> Fault {
  proved require not @history.is_refused()
  claim @keeps_counts(old self)
  claim before Population.resample(population) { is_uneven(population, old @resample_below) }

  @start_again()
  fault = @population.first_fault(@program)
  @state = :failed(fault)
  fault
}

// Makes the program pass over missing values, and returns whether that changed it.
//
// This waits until a particle or a try may have met one. So a model that tests for them by hand
// keeps its own instructions and layout, and so its speed.
fn Machine.rewrite(edit self) -> Bool {
  claim @has_tried_rewriting and if old @has_tried_rewriting { not result }
  claim result or identical(@program, old @program)

  if @has_tried_rewriting { return false }
  @has_tried_rewriting = true
  passing = passing_over_missing(@program) else return false
  @program = with_meetings(passing)
  true
}

// Takes new particles from the seed to where the current step is about to move them.
fn Machine.start_again(edit self) {
  claim @keeps_counts(old self) and @population.is_paused()
  claim before Population.resample(population) { is_uneven(population, old @resample_below) }

  @retake_earlier_steps()
  @retake_resampling()
}

// Takes new particles from the seed to where the current step began.
fn Machine.retake_earlier_steps(edit self) {
  claim @keeps_counts(old self) and @population.is_paused()
  claim before Population.resample(population) { is_uneven(population, old @resample_below) }

  (@population, @renewer) =
    from_seed(@program, @population.size(), @seed, @population.crew.block_size, @renewer.rounds)
  for _ in 0..@observations {
    @retake_resampling()
    _ = @population.advance(@program) catch _ { panic("this step had no fault before") }
  }
}

// If the step had a resampling, that and its renewal's tries have been counted already.
fn Machine.retake_resampling(edit self) {
  proved require @population.is_paused()
  claim @keeps_counts(old self) and @population.is_paused()
  claim before Population.resample(population) { is_uneven(population, old @resample_below) }

  if @population.resample_if_uneven(@resample_below) {
    _ = @renewer.renew(edit @population, @program)
  }
}

fn Machine.check(self) fails Fault {
  if @state is :failed(fault) { fail fault }
}

// Estimates a formula from the observations so far. A variable that a particle hasn't reached is 0.
// The mean of a comparison is the probability that it holds.
pub fn Machine.estimate(self, quantity: any Operand) -> Estimate fails Fault uses nothing {
  claim if @history.is_refused() { fails :mixed_up }
  claim if succeeds {
    every origin in quantity.formula().origins { @history.has(origin) }
  }

  @check()
  formula = quantity.formula()
  if not formula.origins.all(origin => @history.has(origin)) { fail :mixed_up }
  @population.estimate(formula, @program)
}

pub fn Machine.diversity(self) -> Diversity fails Fault {
  claim if @history.is_refused() { fails :mixed_up }

  @check()
  @population.weights.settled(weights => {
    Diversity.of(weights.relative(), weights.effective_count(), @population.founders())
  })
}

// The logarithm of how likely the model made the observations so far. Of two models of the same
// records, the one with more evidence fits better.
pub fn Machine.log_evidence(self) -> F64 fails Fault {
  claim if @history.is_refused() { fails :mixed_up }

  @check()
  @population.weights.log_evidence()
}

pub fn Machine.memory_use(self) -> MemoryUse { @population.memory_use() }
