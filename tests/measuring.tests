// What a step is measured to cost.

import ../governor { Options }
import ./games { Game, cpu_and_gpu, one_setting }
import ./helpers { Scene, ladder }

type Period = Int where 1 <= it <= 12
type Phase = Int where 0 <= it <= 19
type Window = Size where 2 <= it <= 30
type Tolerated = Size where 1 <= it <= 5
type Cost = Int where 51 <= it <= 99

// Returns the cost that's learned from one change of a lone setting, with a budget of 100ms.
// `frame` is given the number of frames before this one, and the setting's level.
fn first_cost(options: Options, is_upgrade: Bool, frame: fn(Int, Size) -> Duration) -> Duration? {
  var game = one_setting(options, 100ms)
  if is_upgrade { game.set_level("A", "0") }
  _ = game.run_to(2 * options.window, (number, on) => frame(number - 1, on[0]))
  game.governor.cost("A", "1")
}

test "a step that makes frames late is measured in full, however seldom it works" (
  period: Period,
  phase: Phase,
  window: Window,
  tolerated: Tolerated,
  cost: Cost,
  is_upgrade: Bool,
) {
  works = List.filled_by(2 * window, number => (number + phase) % period == 0)
  with_step = if is_upgrade { works[window..] } else { works[..window] }
  if tolerated >= window or with_step.count(is_working => is_working) <= tolerated { return }

  learned = first_cost(Options { window, tolerated }, is_upgrade, (number, level) => {
    50ms + if works[number] { level * cost * 1ms } else { 0s }
  })

  expect learned == cost * 1ms
}

test "regular spikes from something else aren't taken for a step's cost" {
  period = each(3..=20)
  phase = each(0..period)
  learned = first_cost(Options {}, each(false, true), (number, level) => {
    10ms + level * 95ms + if number % period == phase { 70ms } else { 0s }
  })

  expect learned == 95ms
}

test "a burst isn't taken for a step's cost" {
  start = each(0..40)
  length = each(1..=8)
  learned = first_cost(Options {}, each(false, true), (number, level) => {
    10ms + level * 95ms + if start <= number < start + length { 70ms } else { 0s }
  })

  expect learned == 95ms
}

test "a jump in the load doesn't spoil the measurement" {
  var game = Game.new(10ms, [ladder("a", [0, 1])])
  _ = game.play_to(each(20..40), Scene { base: 2ms, costs: [[0, 3]] })
  _ = game.play_to(game.frame + 80, Scene { base: 9ms, costs: [[0, 3]] })
  expect game.governor.cost("a", "1") == 3ms
}

test "a step costs nothing if the frames got slower without it" {
  var game = Game.new(10ms, [ladder("a", [0, 1])])
  expect game.play_to(40, Scene { base: 11ms, costs: [[4, 0]] }) == ["20: a=0 over_budget"]
  expect game.governor.cost("a", "1") == 0s
}

test "a step has a cost in every lane once it's measured, and in none before" {
  var game = cpu_and_gpu([ladder("P", [0, 10])])
  expect game.governor.cost_in("P", "1", each("cpu", "gpu")) is none
  expect game.governor.cost_in("P", "1", "audio") fails :unknown_lane("audio")
  expect game.run_to(40, (_, on) => 18ms + on[0] * 2ms) == ["20: P=0 over_budget"]
  expect game.governor.cost_in("P", "1", "cpu") == 2ms
    and game.governor.cost_in("P", "1", "gpu") == 0s
  expect game.governor.cost("P", "1") == 2ms and game.governor.cost_in("P", "0", "cpu") is none
  expect game.governor.cost_in("P", "1", "audio") fails :unknown_lane("audio")
  expect game.governor.cost_in("P", "2", "cpu") fails :unknown_level("P", "2")
  expect game.governor.cost_in("Q", "1", "cpu") fails :unknown_setting("Q")
}

test "a step of two lanes has a cost in each, and `cost` gives the largest" {
  var game = cpu_and_gpu([ladder("S", [0, 10]), ladder("R", [0, 5])])
  log = game.run_lanes_to(40, (_, on) => [15ms + on[0] * 3ms, 12ms + on[0] * 1ms + on[1] * 4ms])
  expect log == ["20: S=0 over_budget"]
  expect game.governor.cost_in("S", "1", "cpu") == 3ms
    and game.governor.cost_in("S", "1", "gpu") == 1ms
  expect game.governor.cost("S", "1") == 3ms
}
