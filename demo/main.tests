// The disease risk has an exact answer, which is (1 + 43) / (3 + 96) for the first hybrid.
test "the demo's model finds that the heaviest hybrid suffers most in a drought" {
  var model = Model.new()
  traits = describe(hybrids[0], edit model)
  var machine = Machine.new(model, particles: 10_000, seed: 1)
  machine.run()
  expect 29.0 < machine.estimate(traits.potential).mean < 34.0
  expect machine.estimate(traits.drought_loss.is_above(0.5)).mean > 0.95
  expect (machine.estimate(traits.disease_risk).mean - 44.0 / 99.0).abs() < 0.04
}
