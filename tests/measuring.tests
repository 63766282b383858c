// A step is measured by what it really adds, in whichever frames it does its work.

import ../governor { Options }
import ./games { one_setting }

type Period = Int where 1 <= it <= 12
type Phase = Int where 0 <= it <= 19
type Window = Size where 2 <= it <= 30
type Tolerated = Size where 1 <= it <= 5
type Cost = Int where 51 <= it <= 99

// Returns the cost that's learned from one change of a lone setting, with a budget of 100ms.
// `frame` is given the number of frames before this one, and the setting's level.
fn first_cost(options: Options, is_upgrade: Bool, frame: fn(Int, Size) -> Duration) -> Duration? {
  var game = one_setting(options, 100ms)
  if is_upgrade { game.set_level("A", "0") }
  _ = game.run_to(2 * options.window, (number, on) => frame(number - 1, on[0]))
  game.governor.cost("A", "1")
}

test "a step that makes frames late is measured in full, however seldom it works" (
  period: Period,
  phase: Phase,
  window: Window,
  tolerated: Tolerated,
  cost: Cost,
  is_upgrade: Bool,
) {
  works = List.filled_by(2 * window, number => (number + phase) % period == 0)
  with_step = if is_upgrade { works[window..] } else { works[..window] }
  if tolerated >= window or with_step.count(is_working => is_working) <= tolerated { return }

  learned = first_cost(Options { window, tolerated }, is_upgrade, (number, level) => {
    50ms + if works[number] { level * cost * 1ms } else { 0s }
  })

  expect learned == cost * 1ms
}

test "regular spikes from something else aren't taken for a step's cost" {
  period = each(3..=20)
  phase = each(0..period)
  learned = first_cost(Options {}, each(false, true), (number, level) => {
    10ms + level * 95ms + if number % period == phase { 70ms } else { 0s }
  })

  expect learned == 95ms
}

test "a burst isn't taken for a step's cost" {
  start = each(0..40)
  length = each(1..=8)
  learned = first_cost(Options {}, each(false, true), (number, level) => {
    10ms + level * 95ms + if start <= number < start + length { 70ms } else { 0s }
  })

  expect learned == 95ms
}
