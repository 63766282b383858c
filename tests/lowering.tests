import ../governor { Governor }
import ./helpers { Scene, ladder, levels, needs, play, study }

test "with nothing measured, the least valuable step goes first, and each is measured" {
  var governor = Governor.new(10ms, [ladder("a", [0, 9]), ladder("b", [0, 2]), ladder("c", [0, 4])])
  scene = Scene { base: 6ms, costs: [[0, 3], [0, 1], [0, 4]] }
  expect play(edit governor, scene, 200) == ["20: b=0 over_budget", "40: c=0 over_budget"]
  expect governor.cost("b", "1") == 1ms and governor.cost("c", "1") == 4ms
  expect governor.cost("a", "1") is none and governor.cost("a", "0") is none
}

type Small = Int where 1 <= it <= 20

test "the step that goes has the least value per unit of time" (steps: [(Small, Small); 4]) {
  settings = List.filled_by(4, at => ladder("{at}", [0, u32(steps[at].0)]))
  costs = List<List<Int>>.filled_by(4, at => [0, steps[at].1])
  var governor = Governor.new(100ms, settings)
  study(edit governor, costs)
  _ = play(edit governor, Scene { base: 100ms, costs }, 20)

  expect levels(governor).sum() == 3
  (lost, saved) = steps[levels(governor).find(0) else panic("one was lowered")]
  expect steps.all(((value, cost)) => lost * cost <= value * saved)
}

test "a step that saves nothing goes if that clears the way to a large saving" {
  costs: List<List<Int>> = [[0, 20], [0, 0], [0, 5]]
  var governor = Governor.new(
    100ms,
    [ladder("shadows", [0, 2]), ladder("mirrors", [0, 1]), ladder("fog", [0, 4])],
    [needs("mirrors", 1, "shadows", 1)],
  )

  study(edit governor, costs)
  expect play(edit governor, Scene { base: 78ms, costs }, 100)
    == ["20: mirrors=0 over_budget", "40: shadows=0 over_budget"]
}

test "a large saving further down doesn't count if the step above it would be enough" {
  costs: List<List<Int>> = [[0, 40, 42], [0, 2]]
  var governor = Governor.new(100ms, [ladder("shadows", [0, 1, 9]), ladder("fog", [0, 2])])
  study(edit governor, costs)
  var heavier = copy governor
  expect play(edit governor, Scene { base: 57ms, costs }, 20) == ["20: fog=0 over_budget"]
  expect play(edit heavier, Scene { base: 66ms, costs }, 20) == ["20: shadows=1 over_budget"]
}

test "a jump in the load doesn't spoil the measurement" {
  var governor = Governor.new(10ms, [ladder("a", [0, 1])])
  _ = play(edit governor, Scene { base: 2ms, costs: [[0, 3]] }, each(20..40))
  _ = play(edit governor, Scene { base: 9ms, costs: [[0, 3]] }, 80)
  expect governor.cost("a", "1") == 3ms
}

test "a slow frame lowers nothing, wherever it falls" {
  var governor = Governor.new(10ms, [ladder("a", [0, 1])])
  slow_at = each(0..45)
  for at in 0..90 {
    expect governor.report(if at == slow_at { 30ms } else { 10ms }).is_empty()
  }
}

test "a pinned setting stays, and so does what it needs" {
  var governor = Governor.new(
    10ms,
    [ladder("shadows", [0, 1, 2]), ladder("mirrors", [0, 1])],
    [needs("mirrors", 1, "shadows", 1)],
  )

  _ = governor.pin("mirrors", "1")
  expect governor.can_lower()
  _ = play(edit governor, Scene { base: 20ms, costs: [[0, 1, 2], [0, 1]] }, 200)
  expect levels(governor) == [1, 1] and not governor.can_lower()
}

test "a pin that moves something starts the measurement again, and one that doesn't leaves it" {
  var governor = Governor.new(10ms, [ladder("a", [0, 1]), ladder("b", [0, 5]), ladder("c", [0, 9])])
  scene = Scene { base: 11ms, costs: [[0, 1], [0, 2], [0, 3]] }
  expect play(edit governor, scene, 30) == ["20: a=0 over_budget"]
  _ = governor.pin("c", "0")
  expect play(edit governor, scene, 15).is_empty()
  _ = governor.pin("c", "0")
  expect play(edit governor, scene, 5) == ["5: b=0 over_budget"]
  expect governor.cost("a", "1") is none
}

test "a step is worth the difference between its levels, whatever they start from" {
  start: u32 = each(0, 1000)
  var governor =
    Governor.new(10ms, [ladder("a", [0, 5]), ladder("b", [start, start + 50, start + 52])])
  expect play(edit governor, Scene { base: 11ms, costs: [[0, 0], [0, 0, 0]] }, 60)
    == ["20: b=1 over_budget", "40: a=0 over_budget", "60: b=0 over_budget"]
}

test "a step costs nothing if the frames got slower without it" {
  var governor = Governor.new(10ms, [ladder("a", [0, 1])])
  expect play(edit governor, Scene { base: 11ms, costs: [[4, 0]] }, 40) == ["20: a=0 over_budget"]
  expect governor.cost("a", "1") == 0s
}

test "of the steps that clear the way, the one with the least value per unit of time goes first" {
  (fog_cost, first, second) = each((1, "mirrors", "fog"), (4, "fog", "mirrors"))
  costs: List<List<Int>> = [[0, 40], [0, 1], [0, fog_cost]]
  var governor = Governor.new(
    100ms,
    [ladder("shadows", [0, 1]), ladder("mirrors", [0, 2]), ladder("fog", [0, 4])],
    [needs("mirrors", 1, "shadows", 1), needs("fog", 1, "shadows", 1)],
  )

  study(edit governor, costs)
  expect play(edit governor, Scene { base: 70ms, costs }, 100)
    == ["20: {first}=0 over_budget", "40: {second}=0 over_budget", "60: shadows=0 over_budget"]
}

test "a large saving is found however many levels down it is" {
  costs: List<List<Int>> = [[0, 80, 80, 80, 80], [0, 2]]
  var governor = Governor.new(100ms, [ladder("a", [0, 1, 2, 3, 4]), ladder("b", [0, 1])])
  study(edit governor, costs)
  expect play(edit governor, Scene { base: 30ms, costs }, 200)
    == ["20: a=3 over_budget", "40: a=2 over_budget", "60: a=1 over_budget", "80: a=0 over_budget"]
}

test "a step that works in every fourth frame goes before one that's worth more and saves less" {
  var governor = Governor.new(16ms, [ladder("resolution", [0, 60]), ladder("probe", [0, 12])])

  // The first scene is heavy enough to get the probe measured, and the second has room for both.
  for base in [8ms, 2ms, 5ms] {
    for number in 0..2000 {
      [resolution, probe] = levels(governor) else panic("there are two settings")
      _ = governor.report(base + resolution * 3ms + if number % 4 == 0 { probe * 10ms } else { 0s })
    }
  }

  expect levels(governor) == [1, 0]
  expect governor.cost("probe", "1") == 10ms
}

test "after an on-time window, a burst lowers nothing until it's late in a second window too" {
  var governor = Governor.new(10ms, [ladder("a", [0, 1])])
  _ = play(edit governor, Scene { base: 5ms, costs: [[0, 0]] }, each(20..38))
  length = each(5, 6)
  _ = play(edit governor, Scene { base: 20ms, costs: [[0, 0]] }, length)
  _ = play(edit governor, Scene { base: 5ms, costs: [[0, 0]] }, 20)
  expect levels(governor) == if length == 5 { [1] } else { [0] }
}
