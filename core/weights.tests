import random

fn Weights.observe(edit self, more: [F64]) {
  size = @block_size
  @weigh((edit logs, best) => {
    for particle, log in more { logs[particle] = logs[particle] - best + log }
    logs.chunks(size).map(chunk => Tally.of(chunk))
  })

  @settle()
}

fn weighed(logs: [F64], block_size: BlockSize = 2) -> Weights {
  var weights = Weights.new(logs.size, block_size)
  weights.observe(logs)
  weights
}

fn are_too_uneven(logs: [F64], threshold: Threshold) -> Bool {
  var weights = weighed(logs)
  weights.is_too_uneven(threshold)
}

test "the effective count is the squared sum over the sum of squares" {
  weights = weighed([4.0.ln(), 2.0.ln(), 2.0.ln(), impossible])
  expect weights.effective_count().is_near(64.0 / 24.0, 1e-12)
  expect weights.log_evidence().is_near(2.0.ln(), 1e-12)
  expect weights.logs[3] == impossible and weights.relative()[3] == 0.0
}

test "even weights are never too uneven, however small they are" {
  var weights = weighed(List.filled(each(1, 3, 49, 1001), each(0.0, -0.1, -1e300, 700.0)))
  expect not weights.is_too_uneven(1.0)
}

test "weights that are just at the threshold aren't too uneven" {
  expect not are_too_uneven([0.0, 0.0, impossible, impossible], 0.5)
  expect are_too_uneven([0.0, 0.0, impossible, impossible, impossible], 0.5)
  expect not are_too_uneven([0.0, impossible, impossible], 0.0)
}

test "a particle that falls far behind can catch up" {
  var weights = weighed([0.0, -5000.0])
  expect weights.relative() == [1.0, 0.0] and weights.logs[1] != impossible
  weights.observe([-5000.0, 0.0])
  expect weights.relative() == [1.0, 1.0] and weights.log_evidence() == -5000.0
}

test "leveling keeps the evidence" {
  var weights = weighed([-1.0, -2.0, impossible])
  before = weights.log_evidence()
  weights.level()
  weights.settle()
  expect weights.log_evidence() == before and weights.effective_count() == 3.0
  expect weights.logs[2] != impossible
}

test "weights that were settled are judged afresh after the next observation" {
  var weights = weighed([0.0, 0.0, 0.0])
  expect not weights.is_too_uneven(1.0)
  weights.weigh((edit logs, _) => {
    logs[1..].fill(impossible)
    logs.chunks(2).map(chunk => Tally.of(chunk))
  })

  expect weights.is_too_uneven(0.5) and weights.relative() == [1.0, 0.0, 0.0]
  weights.level()
  expect not weights.is_too_uneven(1.0)
}

expect weighed([impossible, impossible]) fails :ruled_out

test "the rough exponential is as close as it says" {
  for i in 0..50_000 {
    x = -F64(i) / 1000.0
    expect (F64(rough_exp(F32(x))) - x.exp()).abs() < max(0.001 * x.exp(), 1e-17)
  }

  expect 0.0 <= rough_exp(F32(impossible)) < 1e-17
}

fn expect_close_rough_count(logs: [F64], block_size: BlockSize) {
  weights = weighed(logs, block_size)
  expect (weights.rough_count() / weights.effective_count() - 1.0).abs() < rough_error / 10.0
}

fn any_logs(count: Size, edit rng: random.Rng) -> List<F64> {
  (level, spread) = (1e6 * rng.normal(), each(0.0, 0.3, 2.0, 50.0, 1e300))
  List.filled_by(count, _ => level + spread * rng.normal())
}

test "the rough count is well within its allowance" (seed: Int) {
  var rng = random.new(seed)
  logs = any_logs(1 + rng.below(600), edit rng)
  expect_close_rough_count(logs, block_size: 1 + rng.below(600))
}

test "the rough count is well within its allowance in blocks of the largest size" (seed: Int) {
  set_time_limit(120s)
  var rng = random.new(seed)
  logs = any_logs(largest_block + rng.below(largest_block), edit rng)
  expect_close_rough_count(logs, largest_block)
}

// Random weights' errors cancel out. These have only two values, so the errors all go one way, and
// the small ones are added to an F32 that already holds a large one.
test "the rough count never calls off a resampling of two-valued weights in the largest block" {
  set_time_limit(120s)
  best_count = each(1, lanes, 100, largest_block / 2)
  for step in 0..200 {
    logs = List.filled_by(largest_block, i => if i < best_count { 0.0 } else { -0.093 * F64(step) })
    var weights = weighed(logs, largest_block)
    expect (weights.rough_count() / weights.effective_count() - 1.0).abs() < rough_error / 10.0
    just_above = weights.effective_count() / F64(largest_block) * (1.0 + 1e-12)
    if just_above <= 1.0 { expect weights.is_too_uneven(just_above) }
  }
}

test "a block that's all ruled out adds nothing to the rough count" {
  dead = each(0, 1, 2)
  logs = List.filled_by(3 * largest_block, i => if i / largest_block == dead {
    impossible
  } else {
    -1.0
  })

  expect_close_rough_count(logs, largest_block)
}
