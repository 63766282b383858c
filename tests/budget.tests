// Changing the budget while the governor runs.

import ../governor { Governor, Options, Problem }
import ./helpers { described, ladder, levels }

// A governor of the settings A and B, and the number of frames that it has been told of.
type Game { governor: Governor, frame: Int = 0 }

fn Game.new(options: Options = Options {}, budget: Duration = 16ms) -> Game {
  settings = [ladder("A", [0, 10]), ladder("B", [0, 5])]
  Game { governor: Governor.new(budget, settings, options: options) }
}

// Reports the frames up to number `last`, and lists their changes.
fn Game.run_to(edit self, last: Int, time: fn(Int, [Size]) -> Duration) -> List<Text> {
  var log = List<Text>()
  while @frame < last {
    @frame += 1
    changes = @governor.report(time(@frame, levels(@governor)))
    if not changes.is_empty() { log.push("{@frame}: {described(changes)}") }
  }

  log
}

fn usual(on: [Size]) -> Duration { 6ms + on.sum() * 4ms }

fn Game.play_to(edit self, last: Int) -> List<Text> { @run_to(last, (_, on) => usual(on)) }

fn Game.set_budget(edit self, budget: Duration) -> Text { described(@governor.set_budget(budget)) }

test "the window in progress keeps its frames, which are late by a smaller budget" {
  var game = Game.new()
  expect game.play_to(19).is_empty() and game.set_budget(12ms) == ""
  expect game.play_to(500) == ["20: B=0 over_budget"]
}

test "its late frames are on time by a larger budget" {
  var game = Game.new()
  expect game.play_to(20).is_empty() and game.run_to(22, (_, _) => 18ms).is_empty()
  expect game.set_budget(20ms) == ""

  // It takes three more late frames, and not one, to start the window that confirms them.
  expect game.run_to(45, (_, _) => 21ms) == ["45: B=0 over_budget"]
}

test "none of its frames becomes an emergency" {
  var game = Game.new()
  expect game.run_to(10, (number, _) => if number == 10 { 14ms } else { 3ms }).is_empty()
  expect game.set_budget(4ms) == "" and game.run_to(500, (_, _) => 3ms).is_empty()
}

fn with_spike_at_15ms(spike: Duration, options: Options) -> List<Text> {
  var game = Game.new(options)
  expect game.play_to(30).is_empty() and game.set_budget(15ms) == ""
  game.run_to(500, (number, on) => if number == 35 { spike } else { usual(on) })
}

test "the emergency limit follows the budget, unless the caller gave it" {
  expect with_spike_at_15ms(46ms, Options {})
    == ["35: A=0 emergency, B=0 emergency", "55: A=1 room_to_spare", "75: B=1 room_to_spare"]
  expect with_spike_at_15ms(45ms, Options {}).is_empty()
  expect with_spike_at_15ms(46ms, Options { emergency: 48ms }).is_empty()
}

fn refusal(attempt: fn() fails Problem) -> Problem? {
  attempt() catch problem { return problem }
  none
}

test "a budget is refused as it would have been at the start, and changes nothing" {
  options = Options { emergency: 20ms, headroom: 2ms }
  var game = Game.new(options)
  expect game.play_to(30).is_empty()
  before = copy game
  for budget in [0s, -1ms, 21ms, 2ms] {
    problem = refusal(() => { _ = game.set_budget(budget) })
    expect problem is not none and problem == refusal(() => { _ = Game.new(options, budget) })
    expect game == before
  }

  expect game.set_budget(each(16ms, 20ms)) == "" and game.play_to(500).is_empty()
}

test "the budget in force can be set before every frame" {
  var game = Game.new(), log = List<Text>()
  for number in 1..=500 {
    before = copy game
    expect game.set_budget(16ms) == "" and game == before
    log += game.run_to(number, (_, on) => usual(on) + 4ms)
    expect game.governor.cost("B", "1") == if number >= 40 { 4ms } else { none }
  }

  expect log == ["20: B=0 over_budget"]
}
