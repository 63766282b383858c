// Returns a step's cost after it has been measured with and without it, in milliseconds.
fn learned(measurements: [(Int, Int)]) -> Duration? {
  var step = Step { value: 1, works_in: [true] }
  for (on, off) in measurements { step.learn([(on - off) * 1ms]) }
  step.cost_in(0)
}

test "each measurement counts for half, and one below zero counts as zero" {
  expect learned([]) is none
  expect learned([(18, 10)]) == 8ms and learned([(10, 18)]) == 0s
  expect learned([(18, 10), (14, 10)]) == 6ms
  expect learned([(18, 10), (14, 10), (10, 10)]) == 3ms
  expect learned([(18, 10), (10, 14)]) == 4ms
  expect learned([(10, 14), (18, 10)]) == 4ms
}

test "an unmeasured step is taken to cost an equal share of the frame" {
  expect Ledger.new([[0, 1, 2], [7], [0, 1]], [[true], [true], [true]]).lane(0, 12ms).guess == 4ms
  expect Ledger.new([[7]], [[true]]).lane(0, 12ms).guess == 12ms
}

test "a step is measured in each of its lanes, and costs nothing in the others" {
  var step = Step { value: 1, works_in: [true, false, true] }
  step.learn([8ms, 5ms, -2ms])
  expect step.costs == [8ms, 0s, 0s]
  step.learn([4ms, 5ms, 2ms])
  expect step.costs == [6ms, 0s, 1ms]
}

test "only the steps that work in a lane share its time" {
  known = Ledger.new([[0, 1, 2], [0, 1]], [[true, false], [true, true]])
  (first, second) = (known.lane(0, 12ms), known.lane(1, 12ms))
  expect known.steps[0][0].expected_cost(first) == 4ms
  expect known.steps[0][0].expected_cost(second) == 0s
  expect known.steps[1][0].expected_cost(second) == 12ms
}
