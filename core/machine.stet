// Runs many particles through a model, and resamples them between observations.

import ./estimate { Diversity, Estimate }
import ./fault { Fault }
import ./formula { Operand }
import ./history { History }
import ./meetings { with_meetings }
import ./memory { MemoryUse }
import ./missing { passing_over_missing }
import ./model { Model }
import ./population { Population, usual_block_size }
import ./program { Program }
import ./renewal { Renewer, Tries }
import ./resampling { ParticleCount }
import ./weights { Threshold }

type State = running | finished | failed(Fault)

pub type Machine {
  program: Program,
  is_rewritten: Bool = false,  // Whether the program passes over missing values yet.
  history: History,
  population: Population,
  seed: Int,
  resample_below: Threshold,
  renewer: Renewer,
  state: State = :running,
  pub readonly observations: Size = 0,  // How many steps have had one.
  pub readonly resamplings: Size = 0,
  pub readonly tried: Size = 0,  // How many values the particles have tried in renewals.
  pub readonly kept: Size = 0,   // How many of those replaced the value that a particle had.
}
  // Until there's a fault, every particle that isn't ruled out has a place in the model.
  claim @state is :failed(_) or @population.is_paused()
  // The fault of a mixed-up or unfinished model is there from the start, and stays.
  claim if @history.is_refused() { @state is :failed(:mixed_up) }

// The particles are resampled when their effective number is less than `resample_below` times their
// count. So 0 means never, and 1 means whenever their weights differ. Each resampling is followed
// by `renewals` rounds, in which every particle tries another value for each of its draws.
pub fn Machine.new(
  model: Model,
  particles: ParticleCount,
  seed: Int,
  resample_below: Threshold = 0.5,
  renewals: Size = 0,
) -> Machine uses nothing {
  claim result.population.size() == particles and result.resample_below == resample_below
  claim result.seed == seed and result.population.has_streams_of(seed)
  claim result.renewer.rounds == renewals and result.tried == 0 and result.kept == 0
  claim identical(result.history, model.history)
  claim result.state is :running or model.history.is_refused()

  // A refused model's program means nothing, so it isn't even laid out.
  is_refused = model.history.is_refused()
  program = if is_refused { Program {} } else { with_meetings(model.program) }
  population =
    Population.new(program, particles, seed, usual_block_size(particles), is_taped: renewals > 0)
  renewer = Renewer.new(renewals, seed)
  state: State = if is_refused { :failed(:mixed_up) } else { :running }
  Machine { program, history: model.history, population, seed, resample_below, renewer, state }
}

// Runs the particles to the end of the model.
pub fn Machine.run(edit self) fails Fault uses nothing {
  claim if old @history.is_refused() { fails :mixed_up }

  while @step() {}
}

// Resamples the particles if their weights are too uneven, and then runs each through its next
// observation, unless it has to wait at the end of a branch or a loop for others that are still
// inside. Returns false if they all finished without making one. A fault stops the particles
// partway, so the machine then gives that fault for every step and estimate.
pub fn Machine.step(edit self) -> Bool fails Fault uses nothing {
  claim @population.size() == old @population.size()
  claim @resample_below == old @resample_below and @seed == old @seed
  claim identical(@history, old @history) and if @history.is_refused() { fails :mixed_up }

  // It only resamples if the weights, as they are at that moment, are too uneven.
  claim before Population.resample(population) {
    population.weights.count_afresh() < old @resample_below * F64(population.weights.count())
  }

  // It does resample if they call for it, and `resamplings` counts just those steps.
  spec is_due =
    old @state is :running and (old @population.weights).call_for_resampling(old @resample_below)
  claim if is_due { Population.resample called }
  claim @resamplings == old @resamplings + Int(is_due)

  // A renewal follows each resampling, before the particles go on, and happens at no other time.
  // That includes the earlier ones, which the step that rewrites the program makes again.
  claim if succeeds { Machine.renew.calls.size == Int(is_due) }
  claim if succeeds { Renewer.renew.calls.size == Population.resample.calls.size }
  claim if succeeds and @is_rewritten == old @is_rewritten {
    Renewer.renew.calls.size == Int(is_due)
  }

  claim before Population.advance { not is_due or Renewer.renew called }
  claim @renewer.rounds == old @renewer.rounds
  claim if not is_due or @renewer.rounds == 0 { @tried == old @tried and @kept == old @kept }

  // The program changes at most once, and only for a fault or for a try that may be missing a
  // value.
  claim not old @is_rewritten and @is_rewritten
    or @is_rewritten == old @is_rewritten and identical(@program, old @program)
  claim if @is_rewritten != old @is_rewritten {
    Population.advance failed _ or Renewer.renew returned Tries { may_be_missing: true, .. }
  }

  @check()
  if @state is :finished { return false }
  if @population.resample_if_uneven(@resample_below) {
    @resamplings += 1
    tries = @renew()
    @tried += tries.tried
    @kept += tries.kept
  }

  has_observed = @population.advance(@program) catch found {
    @state = :failed(found)
    @recover(found)
  }

  if has_observed {
    @observations += 1
  } else {
    @state = :finished
    @population.settle()
  }

  has_observed
}

fn Machine.renew(edit self) -> Tries {
  proved require @state is :running
  claim @population.size() == old @population.size()

  tries = @renewer.renew(edit @population, @program)
  if tries.may_be_missing and @rewrite() { @start_again() } else { tries }
}

// Finishes a step that failed, if that was only for a missing value.
fn Machine.recover(edit self, found: Fault) -> Bool fails Fault {
  proved require @state is :failed(_) and not @history.is_refused()
  claim @population.size() == old @population.size()

  var fault = found
  if fault is not :ruled_out and @rewrite() {
    _ = @start_again()
    {
      has_observed = @population.advance(@program)
      @state = :running
      return has_observed
    } catch again {
      fault = again
    }
  }

  if fault is not :ruled_out {
    _ = @start_again()
    fault = @population.first_fault(@program)
  }

  @state = :failed(fault)
  fail fault
}

// Makes the program pass over missing values, and returns whether that changed it.
//
// This waits until a particle or a try may have met one. So a model that tests for them by hand
// keeps its own instructions and layout, and so its speed.
fn Machine.rewrite(edit self) -> Bool {
  if @is_rewritten { return false }
  @is_rewritten = true
  passing = passing_over_missing(@program) else return false
  @program = with_meetings(passing)
  true
}

// Takes new particles from the seed through the steps so far, and through the current step's
// resampling and renewal, if it has them. Returns that renewal's tries.
fn Machine.start_again(edit self) -> Tries {
  claim @population.size() == old @population.size() and @population.is_paused()
  claim Renewer.renew.calls.size == Population.resample.calls.size

  @population = Population.new(
    @program,
    @population.size(),
    @seed,
    @population.block_size,
    is_taped: @renewer.rounds > 0,
  )
  @renewer = Renewer.new(@renewer.rounds, @seed)
  var tries = Tries {}
  for step in 0..=@observations {
    if step > 0 {
      _ = @population.advance(@program) catch _ { panic("this step had no fault before") }
    }

    tries = if @population.resample_if_uneven(@resample_below) {
      @renewer.renew(edit @population, @program)
    } else {
      Tries {}
    }
  }

  tries
}

fn Machine.check(self) fails Fault {
  if @state is :failed(fault) { fail fault }
}

// Estimates a formula from the observations so far. A variable that a particle hasn't reached is 0.
// The mean of a comparison is the probability that it holds.
pub fn Machine.estimate(self, quantity: any Operand) -> Estimate fails Fault uses nothing {
  claim if @history.is_refused() { fails :mixed_up }
  claim if succeeds {
    every origin in quantity.formula().origins { @history.has(origin) }
  }

  @check()
  formula = quantity.formula()
  if not formula.origins.all(origin => @history.has(origin)) { fail :mixed_up }
  @population.estimate(formula, @program)
}

pub fn Machine.diversity(self) -> Diversity fails Fault {
  claim if @history.is_refused() { fails :mixed_up }

  @check()
  @population.weights.settled(weights => {
    Diversity.of(weights.relative(), weights.effective_count(), @population.founders())
  })
}

// The logarithm of how likely the model made the observations so far. Of two models of the same
// records, the one with more evidence fits better.
pub fn Machine.log_evidence(self) -> F64 fails Fault {
  claim if @history.is_refused() { fails :mixed_up }

  @check()
  @population.weights.log_evidence()
}

pub fn Machine.memory_use(self) -> MemoryUse { @population.memory_use() }
