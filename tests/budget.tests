// Changing the budget while the governor runs.

import ../governor { Options, Problem }
import ./games { Game, one_setting, p_and_r }
import ./helpers { Scene, described, ladder }

fn a_and_b(options: Options = Options {}, budget: Duration = 16ms) -> Game {
  Game.new(budget, [ladder("A", [0, 10]), ladder("B", [0, 5])], options: options)
}

const usual = Scene { base: 6ms, costs: [[0, 4], [0, 4]] }

test "the window in progress keeps its frames, which are late by a smaller budget" {
  var game = a_and_b()
  expect game.play_to(19, usual).is_empty() and game.set_budget(12ms).is_empty()
  expect game.play_to(500, usual) == ["20: B=0 over_budget"]
}

test "its late frames are on time by a larger budget" {
  var game = a_and_b()
  expect game.play_to(20, usual).is_empty() and game.run_to(22, (_, _) => 18ms).is_empty()
  expect game.set_budget(20ms).is_empty()

  // It takes three more late frames, and not one, to start the window that confirms them.
  expect game.run_to(45, (_, _) => 21ms) == ["45: B=0 over_budget"]
}

test "if they turn it late after a window that's still on time, a fresh one has to confirm that" {
  var game = a_and_b()
  expect game.run_to(20, (_, _) => 10ms).is_empty() and game.play_to(23, usual).is_empty()
  expect game.set_budget(12ms).is_empty() and game.play_to(500, usual) == ["44: B=0 over_budget"]
}

test "none of its frames becomes an emergency" {
  var game = a_and_b()
  expect game.run_to(10, (number, _) => if number == 10 { 14ms } else { 3ms }).is_empty()
  expect game.set_budget(4ms).is_empty() and game.run_to(500, (_, _) => 3ms).is_empty()
}

fn with_spike_at_15ms(spike: Duration, options: Options) -> List<Text> {
  var game = a_and_b(options)
  expect game.play_to(30, usual).is_empty() and game.set_budget(15ms).is_empty()
  game.run_to(500, (number, on) => if number == 35 { spike } else { usual.frame(on) })
}

test "the emergency limit follows the budget, unless the caller gave it" {
  expect with_spike_at_15ms(46ms, Options {})
    == ["35: A=0 emergency, B=0 emergency", "55: A=1 room_to_spare", "75: B=1 room_to_spare"]
  expect with_spike_at_15ms(45ms, Options {}).is_empty()
  expect with_spike_at_15ms(46ms, Options { emergency: 48ms }).is_empty()
}

fn refusal(attempt: fn() fails Problem) -> Problem? {
  attempt() catch problem { return problem }
  none
}

test "a budget is refused as it would have been at the start, and changes nothing" {
  options = Options { emergency: 20ms, headroom: 2ms }
  var game = a_and_b(options)
  expect game.play_to(30, usual).is_empty()
  before = copy game
  for budget in [0s, -1ms, 21ms, 2ms] {
    problem = refusal(() => { _ = game.set_budget(budget) })
    expect problem is not none and problem == refusal(() => { _ = a_and_b(options, budget) })
    expect game == before
  }

  expect game.set_budget(each(16ms, 20ms)).is_empty() and game.play_to(500, usual).is_empty()
}

test "the budget in force can be set before every frame" {
  var game = a_and_b(), log = List<Text>()
  for number in 1..=500 {
    before = copy game
    expect game.set_budget(16ms).is_empty() and game == before
    log += game.run_to(number, (_, on) => usual.frame(on) + 4ms)
    expect game.governor.cost("B", "1") == if number >= 40 { 4ms } else { none }
  }

  expect log == ["20: B=0 over_budget"]
}

test "a window that's now late loses a step at once, and the next one measures it" {
  var game = a_and_b()
  expect game.play_to(30, usual).is_empty()
  expect described(game.set_budget(12ms)) == "B=0 over_budget"
  expect game.play_to(49, usual).is_empty() and game.governor.cost("B", "1") is none
  expect game.play_to(each(50, 500), usual).is_empty() and game.governor.cost("B", "1") == 4ms
}

test "a pin holds, and one that moved nothing leaves the window to be judged" {
  var game = a_and_b()
  expect game.play_to(each(0, 25), usual).is_empty() and game.pin("B", "1").is_empty()
  expect game.play_to(30, usual).is_empty()
  expect described(game.set_budget(12ms)) == "A=0 over_budget"
  expect game.play_to(500, usual).is_empty()
}

test "a window that takes exactly the new budget is on time" {
  var game = a_and_b()
  expect game.play_to(30, usual).is_empty() and game.set_budget(14ms).is_empty()
  expect game.play_to(500, usual).is_empty()
}

// B goes after frame 30, for a budget of 12ms.
fn without_b(last: Int, options: Options = Options {}) -> Game {
  var game = a_and_b(options)
  expect game.play_to(30, usual).is_empty()
  expect described(game.set_budget(12ms)) == "B=0 over_budget"
  expect game.play_to(last, usual).is_empty()
  game
}

test "a step comes back at once if it leaves the headroom free, which follows unless it was given" {
  headroom: Duration? = each(none, 1600us)
  var game = without_b(60, Options { headroom })
  expect described(game.set_budget(15_580us))
    == if headroom is none { "B=1 room_to_spare" } else { "" }
  expect game.governor.cost("B", "1") == 4ms
  expect game.play_to(500, usual).is_empty() and game.governor.cost("B", "1") == 4ms
}

test "a window from before an emergency isn't judged again" {
  var game = a_and_b()
  expect game.run_to(30, (number, on) => if number == 25 { 60ms } else { usual.frame(on) })
    == ["25: A=0 emergency, B=0 emergency"]
  expect game.set_budget(33ms).is_empty()
  expect game.play_to(500, usual) == ["45: A=1 room_to_spare", "65: B=1 room_to_spare"]
}

test "nor is one from before an emergency that lowered nothing" {
  var game = a_and_b()
  for name in ["A", "B"] { _ = game.pin(name, "1") }
  log = game.run_to(30, (number, on) => if number == 25 { 60ms } else { usual.frame(on) })
  expect log.is_empty()
  game.unpin("B")
  expect game.set_budget(12ms).is_empty() and game.play_to(500, usual) == ["45: B=0 over_budget"]
}

test "nor is one from before a pin that moved something" {
  var game = a_and_b()
  expect game.play_to(25, usual).is_empty() and described(game.pin("B", "0")) == "B=0 pinned"
  expect game.play_to(30, usual).is_empty() and game.set_budget(8ms).is_empty()
  expect game.play_to(500, usual) == ["45: A=0 over_budget"]
}

test "a change is measured before a new budget makes another" {
  var game = without_b(each(30, 31, 49))
  (budget, change) = each((8ms, "50: A=0 over_budget"), (33ms, "50: B=1 room_to_spare"))
  expect game.set_budget(budget).is_empty() and game.play_to(500, usual) == [change]
  expect game.governor.cost("B", "1") == 4ms
}

test "every lane gets the budget, and the one furthest over is served first" {
  var game = p_and_r()
  expect game.run_lanes_to(30, (_, _) => [14ms, 13ms]).is_empty()
  expect described(game.set_budget(12ms)) == "P=0 over_budget"
  expect game.run_lanes_to(500, (_, on) => [10ms + on[0] * 4ms, 9ms + on[1] * 4ms])
    == ["50: R=0 over_budget"]
}

test "an upgrade that a smaller budget ends has failed, and a larger one doesn't cut its wait" {
  var game = without_b(60)
  expect described(game.set_budget(16ms)) == "B=1 room_to_spare"
  expect game.play_to(85, usual).is_empty()
  expect described(game.set_budget(12ms)) == "B=0 over_budget"
  expect game.play_to(204, usual).is_empty()
  expect game.set_budget(33ms).is_empty() and game.set_budget(16ms).is_empty()
  expect game.play_to(500, usual) == ["205: B=1 room_to_spare"]
}

test "it also sits out a window with nothing to restore, even if one has only just ended" {
  var game = without_b(60, Options { first_wait: 10 })
  expect described(game.set_budget(16ms)) == "B=1 room_to_spare"
  expect game.play_to(80, usual).is_empty()
  expect described(game.set_budget(12ms)) == "B=0 over_budget" and game.set_budget(16ms).is_empty()
  expect game.play_to(500, usual) == ["120: B=1 room_to_spare"]
}

test "it's forgiven if the window's median was within the smaller budget" {
  (budget, back_at) = each((14ms, 120), (14ms - 1us, 220))
  var game = without_b(60)
  expect described(game.set_budget(33ms)) == "B=1 room_to_spare"
  expect game.play_to(97, usual).is_empty()
  expect game.run_to(100, (_, _) => 20ms).is_empty()
  expect described(game.set_budget(budget)) == "B=0 over_budget"
  expect game.set_budget(16ms).is_empty()
  expect game.play_to(500, usual) == ["{back_at}: B=1 room_to_spare"]
}

fn turning_heavy(number: Int, on: [Size]) -> Duration {
  if number is 1 | 22 | 41 { return 60ms }
  6ms + on[0] * 2ms + if 142 <= number <= 200 { 24ms } else { 0s }
}

// README.md gives this as a limit.
test "a smaller budget can raise quality by the last full window, though frames have turned late" {
  var game = one_setting()
  expect game.run_to(160, turning_heavy)
    == ["1: A=0 emergency", "21: A=1 room_to_spare", "22: A=0 emergency"]
  expect described(game.set_budget(12ms)) == "A=1 room_to_spare"
  expect game.run_to(5000, turning_heavy) == ["180: A=0 failed_upgrade", "2100: A=1 room_to_spare"]
}
