// Which step goes when frames are late.

import ./games { Game, cpu_and_gpu, p_and_r, with_p_and_r }
import ./helpers { Scene, ladder, needs }

test "with nothing measured, the least valuable step goes first, and each is measured" {
  var game = Game.new(10ms, [ladder("a", [0, 9]), ladder("b", [0, 2]), ladder("c", [0, 4])])
  scene = Scene { base: 6ms, costs: [[0, 3], [0, 1], [0, 4]] }
  expect game.play_to(200, scene) == ["20: b=0 over_budget", "40: c=0 over_budget"]
  expect game.governor.cost("b", "1") == 1ms and game.governor.cost("c", "1") == 4ms
  expect game.governor.cost("a", "1") is none and game.governor.cost("a", "0") is none
}

type Small = Int where 1 <= it <= 20

test "the step that goes has the least value per unit of time" (steps: [(Small, Small); 4]) {
  settings = List.filled_by(4, at => ladder("{at}", [0, u32(steps[at].0)]))
  costs = List<List<Int>>.filled_by(4, at => [0, steps[at].1])
  var game = Game.new(100ms, settings)
  game.study(costs)
  _ = game.play_to(420, Scene { base: 100ms, costs })

  expect game.levels().sum() == 3
  (lost, saved) = steps[game.levels().find(0) else panic("one was lowered")]
  expect steps.all(((value, cost)) => lost * cost <= value * saved)
}

test "a step that saves nothing goes if that clears the way to a large saving" {
  costs: List<List<Int>> = [[0, 20], [0, 0], [0, 5]]
  var game = Game.new(
    100ms,
    [ladder("shadows", [0, 2]), ladder("mirrors", [0, 1]), ladder("fog", [0, 4])],
    [needs("mirrors", 1, "shadows", 1)],
  )

  game.study(costs)
  expect game.play_to(500, Scene { base: 78ms, costs })
    == ["420: mirrors=0 over_budget", "440: shadows=0 over_budget"]
}

test "a large saving further down doesn't count if the step above it would be enough" {
  costs: List<List<Int>> = [[0, 40, 42], [0, 2]]
  var game = Game.new(100ms, [ladder("shadows", [0, 1, 9]), ladder("fog", [0, 2])])
  game.study(costs)
  var heavier = copy game
  expect game.play_to(420, Scene { base: 57ms, costs }) == ["420: fog=0 over_budget"]
  expect heavier.play_to(420, Scene { base: 66ms, costs }) == ["420: shadows=1 over_budget"]
}

test "a step is worth the difference between its levels, whatever they start from" {
  start: u32 = each(0, 1000)
  var game = Game.new(10ms, [ladder("a", [0, 5]), ladder("b", [start, start + 50, start + 52])])
  expect game.play_to(60, Scene { base: 11ms, costs: [[0, 0], [0, 0, 0]] })
    == ["20: b=1 over_budget", "40: a=0 over_budget", "60: b=0 over_budget"]
}

test "of the steps that clear the way, the one with the least value per unit of time goes first" {
  (fog_cost, first, second) = each((1, "mirrors", "fog"), (4, "fog", "mirrors"))
  costs: List<List<Int>> = [[0, 40], [0, 1], [0, fog_cost]]
  var game = Game.new(
    100ms,
    [ladder("shadows", [0, 1]), ladder("mirrors", [0, 2]), ladder("fog", [0, 4])],
    [needs("mirrors", 1, "shadows", 1), needs("fog", 1, "shadows", 1)],
  )

  game.study(costs)
  expect game.play_to(500, Scene { base: 70ms, costs })
    == ["420: {first}=0 over_budget", "440: {second}=0 over_budget", "460: shadows=0 over_budget"]
}

test "a large saving is found however many levels down it is" {
  costs: List<List<Int>> = [[0, 80, 80, 80, 80], [0, 2]]
  var game = Game.new(100ms, [ladder("a", [0, 1, 2, 3, 4]), ladder("b", [0, 1])])
  game.study(costs)
  expect game.play_to(600, Scene { base: 30ms, costs }) == [
    "420: a=3 over_budget",
    "440: a=2 over_budget",
    "460: a=1 over_budget",
    "480: a=0 over_budget",
  ]
}

test "a step that works in every fourth frame goes before one that's worth more and saves less" {
  var game = Game.new(16ms, [ladder("resolution", [0, 60]), ladder("probe", [0, 12])])

  // The first scene is heavy enough to get the probe measured, and the second has room for both.
  for base in [8ms, 2ms, 5ms] {
    _ = game.run_to(game.frame + 2000, (number, on) => {
      base + on[0] * 3ms + if number % 4 == 1 { on[1] * 10ms } else { 0s }
    })
  }

  expect game.levels() == [1, 0]
  expect game.governor.cost("probe", "1") == 10ms
}

test "a late lane costs only the settings that work in it" {
  var game = p_and_r()
  log = game.run_lanes_to(each(40, 5000), (_, on) => with_p_and_r(18ms, 6ms, on))
  expect log == ["20: P=0 over_budget"]
  expect game.governor.cost_in("P", "1", "cpu") == 2ms
    and game.governor.cost_in("P", "1", "gpu") == 0s
  expect game.governor.cost_in("R", "1", "cpu") is none
    and game.governor.cost_in("R", "1", "gpu") is none
}

test "a lane is served though a slower one has nothing left to give up" {
  var game = p_and_r()
  log = game.run_lanes_to(200, (number, on) => {
    with_p_and_r(18ms, if number > 100 { 13ms } else { 6ms }, on)
  })

  expect log == ["20: P=0 over_budget", "123: R=0 over_budget"]
}

test "the lane that's furthest over budget is served, and the first in a tie" {
  (gpu, expected) = each(
    (12ms, "20: S=0 over_budget"),
    (13ms, "20: S=0 over_budget; 40: R=0 over_budget"),
    (14ms, "20: R=0 over_budget; 40: S=0 over_budget"),
  )

  var game = cpu_and_gpu([ladder("S", [0, 10]), ladder("R", [0, 5])])
  log = game.run_lanes_to(900, (_, on) => [15ms + on[0] * 3ms, gpu + on[0] * 1ms + on[1] * 4ms])
  expect log.join("; ") == expected
}

test "another lane's setting goes if a dependency puts it in the way" {
  var game = p_and_r([needs("R", 1, "P", 1)])
  expect game.run_lanes_to(5000, (_, on) => with_p_and_r(18ms, 6ms, on))
    == ["20: R=0 over_budget", "40: P=0 over_budget"]
}

test "a pin in another lane can leave a lane with nothing to give up" {
  var game = p_and_r([needs("R", 1, "P", 1)])
  _ = game.pin("R", "1")
  expect game.run_lanes_to(5000, (_, on) => with_p_and_r(18ms, 6ms, on)).is_empty()
}

test "the value of what's in the way counts in the choice" {
  (value, expected) = each((u32(3), "20: R=0 over_budget"), (u32(5), "20: P2=0 over_budget"))
  settings = [ladder("P1", [0, 1]), ladder("P2", [0, 5]), ladder("R", [0, value])]
  var game = cpu_and_gpu(settings, [needs("R", 1, "P1", 1)])
  expect game.run_lanes_to(20, (_, _) => [17ms, 6ms]) == [expected]
}

test "another lane's setting stays until it's in the way, even if it's worth nothing" {
  var game = cpu_and_gpu([ladder("P", [0, 1, 9]), ladder("R", [0, 0])], [needs("R", 1, "P", 1)])

  // Both of P's steps are expected to go, but the first is enough.
  log = game.run_lanes_to(100, (_, on) => [if on[0] == 2 { 40ms } else { 9ms }, 6ms])
  expect log == ["20: P=1 over_budget"]
}
