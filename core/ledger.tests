// Returns a step's cost after it has been measured with and without it, in milliseconds.
fn learned(measurements: [(Int, Int)]) -> Duration? {
  var step = Step { value: 1, works_in: [true] }
  for (on, off) in measurements { step.learn((on - off) * 1ms) }
  step.cost
}

test "each measurement counts for half, and one below zero counts as zero" {
  expect learned([]) is none
  expect learned([(18, 10)]) == 8ms and learned([(10, 18)]) == 0s
  expect learned([(18, 10), (14, 10)]) == 6ms
  expect learned([(18, 10), (14, 10), (10, 10)]) == 3ms
  expect learned([(18, 10), (10, 14)]) == 4ms
  expect learned([(10, 14), (18, 10)]) == 4ms
}

test "an unmeasured step is taken to cost an equal share of the frame" {
  expect Ledger.new([[0, 1, 2], [7], [0, 1]], [[true], [true], [true]]).guess(12ms) == 4ms
  expect Ledger.new([[7]], [[true]]).guess(12ms) == 12ms
}
