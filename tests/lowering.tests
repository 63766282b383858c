import ./games { Game }
import ./helpers { Scene, ladder, needs }

test "with nothing measured, the least valuable step goes first, and each is measured" {
  var game = Game.new(10ms, [ladder("a", [0, 9]), ladder("b", [0, 2]), ladder("c", [0, 4])])
  scene = Scene { base: 6ms, costs: [[0, 3], [0, 1], [0, 4]] }
  expect game.play_to(200, scene) == ["20: b=0 over_budget", "40: c=0 over_budget"]
  expect game.governor.cost("b", "1") == 1ms and game.governor.cost("c", "1") == 4ms
  expect game.governor.cost("a", "1") is none and game.governor.cost("a", "0") is none
}

type Small = Int where 1 <= it <= 20

test "the step that goes has the least value per unit of time" (steps: [(Small, Small); 4]) {
  settings = List.filled_by(4, at => ladder("{at}", [0, u32(steps[at].0)]))
  costs = List<List<Int>>.filled_by(4, at => [0, steps[at].1])
  var game = Game.new(100ms, settings)
  game.study(costs)
  _ = game.play_to(420, Scene { base: 100ms, costs })

  expect game.levels().sum() == 3
  (lost, saved) = steps[game.levels().find(0) else panic("one was lowered")]
  expect steps.all(((value, cost)) => lost * cost <= value * saved)
}

test "a step that saves nothing goes if that clears the way to a large saving" {
  costs: List<List<Int>> = [[0, 20], [0, 0], [0, 5]]
  var game = Game.new(
    100ms,
    [ladder("shadows", [0, 2]), ladder("mirrors", [0, 1]), ladder("fog", [0, 4])],
    [needs("mirrors", 1, "shadows", 1)],
  )

  game.study(costs)
  expect game.play_to(500, Scene { base: 78ms, costs })
    == ["420: mirrors=0 over_budget", "440: shadows=0 over_budget"]
}

test "a large saving further down doesn't count if the step above it would be enough" {
  costs: List<List<Int>> = [[0, 40, 42], [0, 2]]
  var game = Game.new(100ms, [ladder("shadows", [0, 1, 9]), ladder("fog", [0, 2])])
  game.study(costs)
  var heavier = copy game
  expect game.play_to(420, Scene { base: 57ms, costs }) == ["420: fog=0 over_budget"]
  expect heavier.play_to(420, Scene { base: 66ms, costs }) == ["420: shadows=1 over_budget"]
}

test "a jump in the load doesn't spoil the measurement" {
  var game = Game.new(10ms, [ladder("a", [0, 1])])
  _ = game.play_to(each(20..40), Scene { base: 2ms, costs: [[0, 3]] })
  _ = game.play_to(game.frame + 80, Scene { base: 9ms, costs: [[0, 3]] })
  expect game.governor.cost("a", "1") == 3ms
}

test "a slow frame lowers nothing, wherever it falls" {
  var game = Game.new(10ms, [ladder("a", [0, 1])])
  slow_at = each(0..45)
  for at in 0..90 {
    expect game.report(if at == slow_at { 30ms } else { 10ms }).is_empty()
  }
}

test "a pinned setting stays, and so does what it needs" {
  var game = Game.new(
    10ms,
    [ladder("shadows", [0, 1, 2]), ladder("mirrors", [0, 1])],
    [needs("mirrors", 1, "shadows", 1)],
  )

  _ = game.pin("mirrors", "1")
  expect game.governor.can_lower()
  _ = game.play_to(200, Scene { base: 20ms, costs: [[0, 1, 2], [0, 1]] })
  expect game.levels() == [1, 1] and not game.governor.can_lower()
}

test "a pin that moves something starts the measurement again, and one that doesn't leaves it" {
  var game = Game.new(10ms, [ladder("a", [0, 1]), ladder("b", [0, 5]), ladder("c", [0, 9])])
  scene = Scene { base: 11ms, costs: [[0, 1], [0, 2], [0, 3]] }
  expect game.play_to(30, scene) == ["20: a=0 over_budget"]
  _ = game.pin("c", "0")
  expect game.play_to(45, scene).is_empty()
  _ = game.pin("c", "0")
  expect game.play_to(50, scene) == ["50: b=0 over_budget"]
  expect game.governor.cost("a", "1") is none
}

test "a step is worth the difference between its levels, whatever they start from" {
  start: u32 = each(0, 1000)
  var game = Game.new(10ms, [ladder("a", [0, 5]), ladder("b", [start, start + 50, start + 52])])
  expect game.play_to(60, Scene { base: 11ms, costs: [[0, 0], [0, 0, 0]] })
    == ["20: b=1 over_budget", "40: a=0 over_budget", "60: b=0 over_budget"]
}

test "a step costs nothing if the frames got slower without it" {
  var game = Game.new(10ms, [ladder("a", [0, 1])])
  expect game.play_to(40, Scene { base: 11ms, costs: [[4, 0]] }) == ["20: a=0 over_budget"]
  expect game.governor.cost("a", "1") == 0s
}

test "of the steps that clear the way, the one with the least value per unit of time goes first" {
  (fog_cost, first, second) = each((1, "mirrors", "fog"), (4, "fog", "mirrors"))
  costs: List<List<Int>> = [[0, 40], [0, 1], [0, fog_cost]]
  var game = Game.new(
    100ms,
    [ladder("shadows", [0, 1]), ladder("mirrors", [0, 2]), ladder("fog", [0, 4])],
    [needs("mirrors", 1, "shadows", 1), needs("fog", 1, "shadows", 1)],
  )

  game.study(costs)
  expect game.play_to(500, Scene { base: 70ms, costs })
    == ["420: {first}=0 over_budget", "440: {second}=0 over_budget", "460: shadows=0 over_budget"]
}

test "a large saving is found however many levels down it is" {
  costs: List<List<Int>> = [[0, 80, 80, 80, 80], [0, 2]]
  var game = Game.new(100ms, [ladder("a", [0, 1, 2, 3, 4]), ladder("b", [0, 1])])
  game.study(costs)
  expect game.play_to(600, Scene { base: 30ms, costs }) == [
    "420: a=3 over_budget",
    "440: a=2 over_budget",
    "460: a=1 over_budget",
    "480: a=0 over_budget",
  ]
}

test "a step that works in every fourth frame goes before one that's worth more and saves less" {
  var game = Game.new(16ms, [ladder("resolution", [0, 60]), ladder("probe", [0, 12])])

  // The first scene is heavy enough to get the probe measured, and the second has room for both.
  for base in [8ms, 2ms, 5ms] {
    _ = game.run_to(game.frame + 2000, (number, on) => {
      base + on[0] * 3ms + if number % 4 == 1 { on[1] * 10ms } else { 0s }
    })
  }

  expect game.levels() == [1, 0]
  expect game.governor.cost("probe", "1") == 10ms
}

test "after an on-time window, a burst lowers nothing until it's late in a second window too" {
  var game = Game.new(10ms, [ladder("a", [0, 1])])
  _ = game.play_to(each(20..38), Scene { base: 5ms, costs: [[0, 0]] })
  length = each(5, 6)
  _ = game.play_to(game.frame + length, Scene { base: 20ms, costs: [[0, 0]] })
  _ = game.play_to(game.frame + 20, Scene { base: 5ms, costs: [[0, 0]] })
  expect game.levels() == if length == 5 { [1] } else { [0] }
}
