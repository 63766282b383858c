// Changing the budget while the governor runs.

import ../governor { Governor, Options, Problem }
import ./games { p_and_r }
import ./helpers { described, ladder, levels }

// A governor of the settings A and B, and the number of frames that it has been told of.
type Game { governor: Governor, frame: Int = 0 }

fn Game.new(options: Options = Options {}, budget: Duration = 16ms) -> Game {
  settings = [ladder("A", [0, 10]), ladder("B", [0, 5])]
  Game { governor: Governor.new(budget, settings, options: options) }
}

// Reports the frames up to number `last`, and lists their changes.
fn Game.run_to(edit self, last: Int, time: fn(Int, [Size]) -> Duration) -> List<Text> {
  var log = List<Text>()
  while @frame < last {
    @frame += 1
    changes = @governor.report(time(@frame, levels(@governor)))
    if not changes.is_empty() { log.push("{@frame}: {described(changes)}") }
  }

  log
}

fn usual(on: [Size]) -> Duration { 6ms + on.sum() * 4ms }

fn Game.play_to(edit self, last: Int) -> List<Text> { @run_to(last, (_, on) => usual(on)) }

fn Game.set_budget(edit self, budget: Duration) -> Text { described(@governor.set_budget(budget)) }

test "the window in progress keeps its frames, which are late by a smaller budget" {
  var game = Game.new()
  expect game.play_to(19).is_empty() and game.set_budget(12ms) == ""
  expect game.play_to(500) == ["20: B=0 over_budget"]
}

test "its late frames are on time by a larger budget" {
  var game = Game.new()
  expect game.play_to(20).is_empty() and game.run_to(22, (_, _) => 18ms).is_empty()
  expect game.set_budget(20ms) == ""

  // It takes three more late frames, and not one, to start the window that confirms them.
  expect game.run_to(45, (_, _) => 21ms) == ["45: B=0 over_budget"]
}

test "if they turn it late after a window that's still on time, a fresh one has to confirm that" {
  var game = Game.new()
  expect game.run_to(20, (_, _) => 10ms).is_empty() and game.play_to(23).is_empty()
  expect game.set_budget(12ms) == "" and game.play_to(500) == ["44: B=0 over_budget"]
}

test "none of its frames becomes an emergency" {
  var game = Game.new()
  expect game.run_to(10, (number, _) => if number == 10 { 14ms } else { 3ms }).is_empty()
  expect game.set_budget(4ms) == "" and game.run_to(500, (_, _) => 3ms).is_empty()
}

fn with_spike_at_15ms(spike: Duration, options: Options) -> List<Text> {
  var game = Game.new(options)
  expect game.play_to(30).is_empty() and game.set_budget(15ms) == ""
  game.run_to(500, (number, on) => if number == 35 { spike } else { usual(on) })
}

test "the emergency limit follows the budget, unless the caller gave it" {
  expect with_spike_at_15ms(46ms, Options {})
    == ["35: A=0 emergency, B=0 emergency", "55: A=1 room_to_spare", "75: B=1 room_to_spare"]
  expect with_spike_at_15ms(45ms, Options {}).is_empty()
  expect with_spike_at_15ms(46ms, Options { emergency: 48ms }).is_empty()
}

fn refusal(attempt: fn() fails Problem) -> Problem? {
  attempt() catch problem { return problem }
  none
}

test "a budget is refused as it would have been at the start, and changes nothing" {
  options = Options { emergency: 20ms, headroom: 2ms }
  var game = Game.new(options)
  expect game.play_to(30).is_empty()
  before = copy game
  for budget in [0s, -1ms, 21ms, 2ms] {
    problem = refusal(() => { _ = game.set_budget(budget) })
    expect problem is not none and problem == refusal(() => { _ = Game.new(options, budget) })
    expect game == before
  }

  expect game.set_budget(each(16ms, 20ms)) == "" and game.play_to(500).is_empty()
}

test "the budget in force can be set before every frame" {
  var game = Game.new(), log = List<Text>()
  for number in 1..=500 {
    before = copy game
    expect game.set_budget(16ms) == "" and game == before
    log += game.run_to(number, (_, on) => usual(on) + 4ms)
    expect game.governor.cost("B", "1") == if number >= 40 { 4ms } else { none }
  }

  expect log == ["20: B=0 over_budget"]
}

test "a window that's now late loses a step at once, and the next one measures it" {
  var game = Game.new()
  expect game.play_to(30).is_empty() and game.set_budget(12ms) == "B=0 over_budget"
  expect game.play_to(49).is_empty() and game.governor.cost("B", "1") is none
  expect game.play_to(each(50, 500)).is_empty() and game.governor.cost("B", "1") == 4ms
}

test "a pin holds, and one that moved nothing leaves the window to be judged" {
  var game = Game.new()
  expect game.play_to(each(0, 25)).is_empty() and game.governor.pin("B", "1").is_empty()
  expect game.play_to(30).is_empty() and game.set_budget(12ms) == "A=0 over_budget"
  expect game.play_to(500).is_empty()
}

test "a window that takes exactly the new budget is on time" {
  var game = Game.new()
  expect game.play_to(30).is_empty() and game.set_budget(14ms) == ""
  expect game.play_to(500).is_empty()
}

// B goes after frame 30, for a budget of 12ms.
fn without_b(last: Int, options: Options = Options {}) -> Game {
  var game = Game.new(options)
  expect game.play_to(30).is_empty() and game.set_budget(12ms) == "B=0 over_budget"
  expect game.play_to(last).is_empty()
  game
}

test "a step comes back at once if it leaves the headroom free, which follows unless it was given" {
  headroom: Duration? = each(none, 1600us)
  var game = without_b(60, Options { headroom })
  expect game.set_budget(15_580us) == if headroom is none { "B=1 room_to_spare" } else { "" }
  expect game.governor.cost("B", "1") == 4ms
  expect game.play_to(500).is_empty() and game.governor.cost("B", "1") == 4ms
}

test "a window from before an emergency isn't judged again" {
  var game = Game.new()
  expect game.run_to(30, (number, on) => if number == 25 { 60ms } else { usual(on) })
    == ["25: A=0 emergency, B=0 emergency"]
  expect game.set_budget(33ms) == ""
  expect game.play_to(500) == ["45: A=1 room_to_spare", "65: B=1 room_to_spare"]
}

test "nor is one from before an emergency that lowered nothing" {
  var game = Game.new()
  for name in ["A", "B"] { _ = game.governor.pin(name, "1") }
  expect game.run_to(30, (number, on) => if number == 25 { 60ms } else { usual(on) }).is_empty()
  game.governor.unpin("B")
  expect game.set_budget(12ms) == "" and game.play_to(500) == ["45: B=0 over_budget"]
}

test "nor is one from before a pin that moved something" {
  var game = Game.new()
  expect game.play_to(25).is_empty() and described(game.governor.pin("B", "0")) == "B=0 pinned"
  expect game.play_to(30).is_empty() and game.set_budget(8ms) == ""
  expect game.play_to(500) == ["45: A=0 over_budget"]
}

test "a change is measured before a new budget makes another" {
  var game = without_b(each(30, 31, 49))
  (budget, change) = each((8ms, "50: A=0 over_budget"), (33ms, "50: B=1 room_to_spare"))
  expect game.set_budget(budget) == "" and game.play_to(500) == [change]
  expect game.governor.cost("B", "1") == 4ms
}

test "every lane gets the budget, and the one furthest over is served first" {
  var game = p_and_r()
  expect game.run_lanes_to(30, (_, _) => [14ms, 13ms]).is_empty()
  expect described(game.set_budget(12ms)) == "P=0 over_budget"
  expect game.run_lanes_to(500, (_, on) => [10ms + on[0] * 4ms, 9ms + on[1] * 4ms])
    == ["50: R=0 over_budget"]
}

test "an upgrade that a smaller budget ends has failed, and a larger one doesn't cut its wait" {
  var game = without_b(60)
  expect game.set_budget(16ms) == "B=1 room_to_spare" and game.play_to(85).is_empty()
  expect game.set_budget(12ms) == "B=0 over_budget" and game.play_to(204).is_empty()
  expect game.set_budget(33ms) == "" and game.set_budget(16ms) == ""
  expect game.play_to(500) == ["205: B=1 room_to_spare"]
}

test "it also sits out a window with nothing to restore, even if one has only just ended" {
  var game = without_b(60, Options { first_wait: 10 })
  expect game.set_budget(16ms) == "B=1 room_to_spare" and game.play_to(80).is_empty()
  expect game.set_budget(12ms) == "B=0 over_budget" and game.set_budget(16ms) == ""
  expect game.play_to(500) == ["120: B=1 room_to_spare"]
}

test "it's forgiven if the window's median was within the smaller budget" {
  (budget, back_at) = each((14ms, 120), (14ms - 1us, 220))
  var game = without_b(60)
  expect game.set_budget(33ms) == "B=1 room_to_spare" and game.play_to(97).is_empty()
  expect game.run_to(100, (_, _) => 20ms).is_empty()
  expect game.set_budget(budget) == "B=0 over_budget" and game.set_budget(16ms) == ""
  expect game.play_to(500) == ["{back_at}: B=1 room_to_spare"]
}
