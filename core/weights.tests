fn weighed(logs: [F64]) -> Weights {
  var weights = Weights.new(logs.size)
  for particle, log in logs { weights.weigh(u32(particle), log) }
  weights.settle()
  weights
}

test "the effective count is the squared sum over the sum of squares" {
  weights = weighed([4.0.ln(), 2.0.ln(), 2.0.ln(), impossible])
  expect weights.effective_count.is_near(64.0 / 24.0, 1e-12)
  expect weights.log_evidence().is_near(2.0.ln(), 1e-12)
  expect weights.is_ruled_out(3) and weights.relative[3] == 0.0
}

test "even weights are never too uneven, however small they are" {
  weights = weighed(List.filled(each(1, 3, 49, 1001), each(0.0, -0.1, -1e300, 700.0)))
  expect not weights.is_too_uneven(1.0)
}

test "weights that are just at the threshold aren't too uneven" {
  expect not weighed([0.0, 0.0, impossible, impossible]).is_too_uneven(0.5)
  expect weighed([0.0, 0.0, impossible, impossible, impossible]).is_too_uneven(0.5)
  expect not weighed([0.0, impossible, impossible]).is_too_uneven(0.0)
}

test "a particle that falls far behind can catch up" {
  var weights = weighed([0.0, -5000.0])
  expect weights.relative == [1.0, 0.0] and not weights.is_ruled_out(1)
  weights.weigh(0, -5000.0)
  weights.settle()
  expect weights.relative == [1.0, 1.0] and weights.log_evidence() == -5000.0
}

test "leveling keeps the evidence" {
  var weights = weighed([-1.0, -2.0, impossible])
  before = weights.log_evidence()
  weights.level()
  expect weights.log_evidence() == before and weights.effective_count == 3.0
  expect not weights.is_ruled_out(2)
}

expect weighed([impossible, impossible]) fails :ruled_out
