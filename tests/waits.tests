// When an upgrade has failed, and how long it then waits.

import ../governor { Options }
import ./games { Game }
import ./helpers { Scene, described, ladder }

// Reports this many more frames, and returns the number that a lone setting spends at level 0, for
// each time that it goes back up. `time` is given its level, and how many frames it has been there.
fn times_off(edit game: Game, frames: Int, time: fn(Size, Int) -> Duration) -> List<Int> {
  var times = List<Int>(), age = 0
  for _ in 0..frames {
    changes = game.report(time(game.levels()[0], age))
    age += 1
    if changes.first() is some(change) {
      if change.index == 1 { times.push(age) }
      age = 0
    }
  }

  times
}

fn impatient(emergency: Duration = 30ms, forgive_hitches: Bool = true) -> Game {
  options = Options {
    emergency,
    window: 5,
    tolerated: 1,
    first_wait: 10,
    longest_wait: 80,
    probation: 50,
    forgive_hitches,
  }

  Game.new(10ms, [ladder("a", [0, 1])], options: options)
}

test "an upgrade that's too slow is undone, and waits twice as long each time" {
  var game = impatient()
  times = times_off(edit game, 2000, (level, _) => if level == 1 { 12ms } else { 5ms })
  expect times == [80, 80, 160, 320, 640, 640]
}

test "an upgrade that goes wrong during its probation has failed too" {
  var game = impatient()
  times =
    times_off(edit game, 500, (level, age) => if level == 1 and age >= 20 { 11ms } else { 1ms })
  expect times == [80, 10, 20, 40, 80, 80]
}

test "an upgrade that causes an emergency has failed too, unless it's forgiven" {
  forgive_hitches = each(false, true)
  var game = impatient(forgive_hitches: forgive_hitches)
  delay = each(0, 20)
  times = times_off(edit game, 260 + 6 * delay, (level, age) => if level == 1 and age >= delay {
    31ms
  } else {
    1ms
  })

  // After its measurement, the step's own hitch can't be told from an autosave.
  if forgive_hitches and delay > 0 {
    expect times[1..] == [5; 13]
  } else {
    expect times[1..] == [10, 20, 40, 80, 80]
  }
}

test "an upgrade that lasts clears its failures, and so does a pin" {
  var game = impatient()
  _ = times_off(edit game, 2000, (level, _) => if level == 1 { 12ms } else { 5ms })
  if each(true, false) {
    game.set_level("a", "1")
  } else {
    _ = times_off(edit game, 1000, (_, _) => 1ms)
  }

  expect game.levels() == [1]
  _ = times_off(edit game, 20, (_, _) => 11ms)
  expect game.levels() == [0]
  expect game.play_to(game.frame + 10, Scene { base: 0ms, costs: [[0, 0]] }).size == 1
}

test "every upgrade that an emergency gives up has failed" {
  options = Options { window: 5, first_wait: 100, forgive_hitches: false }
  var game = Game.new(10ms, [ladder("a", [0, 1, 2])], options: options)
  light = Scene { base: 1ms, costs: [[0, 0, 0]] }
  _ = game.report(10s)
  expect game.play_to(16, light) == ["6: a=1 room_to_spare", "11: a=2 room_to_spare"]
  expect described(game.report(10s)) == "a=0 emergency"
  expect game.play_to(122, light) == ["117: a=1 room_to_spare", "122: a=2 room_to_spare"]

  // The upper step's failure only shows now, since its second wait is twice as long.
  expect described(game.report(10s)) == "a=1 emergency"
  expect game.play_to(423, light) == ["323: a=2 room_to_spare"]
}

test "a pin leaves the wait of a step that it doesn't move" {
  options = Options { window: 5, first_wait: 100 }
  var game = Game.new(10ms, [ladder("a", [0, 1, 2]), ladder("b", [0, 1])], options: options)
  light = Scene { base: 1ms, costs: [[0, 0, 0], [0, 0]] }
  game.set_level("a", "1")
  expect game.play_to(5, light) == ["5: a=2 room_to_spare"]
  expect described(game.report(10s)) == "a=1 emergency"

  // These move another setting, a lower step of the same one, and nothing at all.
  (setting, level) = each(("b", "0"), ("a", "0"), ("a", "1"))
  _ = game.pin(setting, level)
  game.unpin("a")
  expect game.play_to(206, light).last() == "106: a=2 room_to_spare"
}

// It's the least wait that doubles, as rule 8 in NOTES.md says.
test "a failing upgrade is tried sooner once it's expected to fit, but still sits out its wait" {
  var game = impatient(emergency: 1s)
  _ = game.play_to(10, Scene { base: 5ms, costs: [[0, 200]] })
  expect game.governor.cost("a", "1") == 200ms

  // Two frames in each five are late, but the median is no slower, so the estimate halves as the
  // step comes back, and again as it's undone. After three tries it's about 3ms, which fits.
  times = times_off(edit game, 700, (level, age) => if level == 1 and age < 2 { 11ms } else { 1ms })
  expect times == [75, 80, 160, 40, 80, 80, 80]
}
