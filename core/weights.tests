import random

fn Weights.weigh(edit self, logs: [F64]) {
  for particle, log in logs { @logs[particle] = @logs[particle] - @best + log }
  @review(@logs.chunks(@block_size).map(chunk => Tally.of(chunk)))
  @settle()
}

fn weighed(logs: [F64], block_size: Size = 2) -> Weights {
  var weights = Weights.new(logs.size, block_size)
  weights.weigh(logs)
  weights
}

fn are_too_uneven(logs: [F64], threshold: Threshold) -> Bool {
  var weights = weighed(logs)
  weights.is_too_uneven(threshold)
}

test "the effective count is the squared sum over the sum of squares" {
  weights = weighed([4.0.ln(), 2.0.ln(), 2.0.ln(), impossible])
  expect weights.effective_count.is_near(64.0 / 24.0, 1e-12)
  expect weights.log_evidence().is_near(2.0.ln(), 1e-12)
  expect weights.logs[3] == impossible and weights.relative[3] == 0.0
}

test "even weights are never too uneven, however small they are" {
  var weights = weighed(List.filled(each(1, 3, 49, 1001), each(0.0, -0.1, -1e300, 700.0)))
  expect not weights.is_too_uneven(1.0)
}

test "weights that are just at the threshold aren't too uneven" {
  expect not are_too_uneven([0.0, 0.0, impossible, impossible], 0.5)
  expect are_too_uneven([0.0, 0.0, impossible, impossible, impossible], 0.5)
  expect not are_too_uneven([0.0, impossible, impossible], 0.0)
}

test "a particle that falls far behind can catch up" {
  var weights = weighed([0.0, -5000.0])
  expect weights.relative == [1.0, 0.0] and weights.logs[1] != impossible
  weights.weigh([-5000.0, 0.0])
  expect weights.relative == [1.0, 1.0] and weights.log_evidence() == -5000.0
}

test "leveling keeps the evidence" {
  var weights = weighed([-1.0, -2.0, impossible])
  before = weights.log_evidence()
  weights.level()
  weights.settle()
  expect weights.log_evidence() == before and weights.effective_count == 3.0
  expect weights.logs[2] != impossible
}

expect weighed([impossible, impossible]) fails :ruled_out

test "the rough exponential is as close as it says" {
  for i in 0..50_000 {
    x = -F64(i) / 1000.0
    expect (F64(rough_exp(F32(x))) - x.exp()).abs() < max(0.001 * x.exp(), 1e-17)
  }

  expect 0.0 <= rough_exp(F32(impossible)) < 1e-17
}

test "the rough count is well within its allowance" (seed: Int) {
  var rng = random.new(seed)
  (level, spread) = (1e6 * rng.normal(), each(0.0, 0.3, 2.0, 50.0, 1e300))
  logs = List.filled_by(1 + rng.below(600), _ => level + spread * rng.normal())
  weights = weighed(logs, block_size: 1 + rng.below(600))
  expect (weights.rough_count / weights.effective_count - 1.0).abs() < rough_error / 10.0
}
