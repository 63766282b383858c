import ../governor { Options }
import ./games { Game }
import ./helpers { Scene, described, ladder, needs }

test "quality comes back a step at a time, with the most value per unit of time first" {
  costs: List<List<Int>> = [[0, 9], [0, 1], [0, 2]]
  var game = Game.new(100ms, [ladder("a", [0, 9]), ladder("b", [0, 2]), ladder("c", [0, 6])])
  game.start_low(costs)
  expect game.play_to(800, Scene { base: 50ms, costs })
    == ["620: c=1 room_to_spare", "640: b=1 room_to_spare", "660: a=1 room_to_spare"]
}

test "an upgrade has to leave the headroom free, or its own cost if that's less" {
  (cost, base, fits) =
    each((20, 70, true), (20, 71, false), (2, 96, true), (2, 97, false), (0, 100, true))
  costs: List<List<Int>> = [[0, cost]]
  var game = Game.new(100ms, [ladder("a", [0, 1])])
  game.start_low(costs)
  _ = game.play_to(700, Scene { base: base * 1ms, costs })
  expect (game.levels() == [1]) == fits
}

test "a worthless step comes back first if a valuable one needs it" {
  costs: List<List<Int>> = [[0, 10], [0, 10], [0, 15]]
  var game = Game.new(
    100ms,
    [ladder("depth", [0, 0]), ladder("mirrors", [0, 50]), ladder("fog", [0, 5])],
    [needs("mirrors", 1, "depth", 1)],
  )

  game.start_low(costs)
  expect game.play_to(800, Scene { base: 65ms, costs })
    == ["620: depth=1 room_to_spare", "640: mirrors=1 room_to_spare"]
}

// Reports this many more frames, and returns the number that a lone setting spends at level 0, for
// each time that it goes back up. `time` is given its level, and how many frames it has been there.
fn times_off(edit game: Game, frames: Int, time: fn(Size, Int) -> Duration) -> List<Int> {
  var times = List<Int>(), age = 0
  for _ in 0..frames {
    changes = game.report(time(game.levels()[0], age))
    age += 1
    if changes.first() is some(change) {
      if change.index == 1 { times.push(age) }
      age = 0
    }
  }

  times
}

fn impatient(emergency: Duration = 30ms, forgive_hitches: Bool = true) -> Game {
  options = Options {
    emergency,
    window: 5,
    tolerated: 1,
    first_wait: 10,
    longest_wait: 80,
    probation: 50,
    forgive_hitches,
  }

  Game.new(10ms, [ladder("a", [0, 1])], options: options)
}

test "an upgrade that's too slow is undone, and waits twice as long each time" {
  var game = impatient()
  times = times_off(edit game, 2000, (level, _) => if level == 1 { 12ms } else { 5ms })
  expect times == [80, 80, 160, 320, 640, 640]
}

test "an upgrade that goes wrong during its probation has failed too" {
  var game = impatient()
  times =
    times_off(edit game, 500, (level, age) => if level == 1 and age >= 20 { 11ms } else { 1ms })
  expect times == [80, 10, 20, 40, 80, 80]
}

test "an upgrade that causes an emergency has failed too, unless it's forgiven" {
  forgive_hitches = each(false, true)
  var game = impatient(forgive_hitches: forgive_hitches)
  delay = each(0, 20)
  times = times_off(edit game, 260 + 6 * delay, (level, age) => if level == 1 and age >= delay {
    31ms
  } else {
    1ms
  })

  // After its measurement, the step's own hitch can't be told from an autosave.
  if forgive_hitches and delay > 0 {
    expect times[1..] == [5; 13]
  } else {
    expect times[1..] == [10, 20, 40, 80, 80]
  }
}

test "an upgrade that lasts clears its failures, and so does a pin" {
  var game = impatient()
  _ = times_off(edit game, 2000, (level, _) => if level == 1 { 12ms } else { 5ms })
  if each(true, false) {
    game.set_level("a", "1")
  } else {
    _ = times_off(edit game, 1000, (_, _) => 1ms)
  }

  expect game.levels() == [1]
  _ = times_off(edit game, 20, (_, _) => 11ms)
  expect game.levels() == [0]
  expect game.play_to(game.frame + 10, Scene { base: 0ms, costs: [[0, 0]] }).size == 1
}

test "an upgrade isn't undone if it's pinned during its measurement" {
  costs: List<List<Int>> = [[0, 5], [0, 5]]
  var game = Game.new(100ms, [ladder("a", [0, 9]), ladder("b", [0, 1])])
  game.start_low(costs)
  _ = game.play_to(640, Scene { base: 50ms, costs })
  expect game.pin("b", "1").is_empty()
  expect game.play_to(660, Scene { base: 95ms, costs }) == ["660: a=0 over_budget"]
}

test "an upgrade that doesn't fit is kept only if what would pay for it is worth less" {
  (value, outcome) = each((11, "b=0 over_budget"), (10, "a=0 failed_upgrade"))
  costs: List<List<Int>> = [[0, 20], [0, 30]]
  var game = Game.new(100ms, [ladder("a", [0, u32(value)]), ladder("b", [0, 10])])
  game.study(costs)
  game.set_level("a", "0")
  expect game.play_to(1900, Scene { base: 55ms, costs })
    == ["1360: a=1 room_to_spare", "1380: {outcome}"]
}

// README.md gives this as a limit.
test "a late upgrade is undone if it would be the one to go, though a lesser step could pay" {
  (value, outcome) = each((6, "1020: A=0 failed_upgrade"), (5, "1020: B=0 over_budget"))
  var game = Game.new(16ms, [ladder("A", [0, 100]), ladder("B", [0, u32(value)])])
  log = game.run_to(1020, (number, on) => {
    5700us + on[0] * 10ms + on[1] * 500us + if number <= 100 { 11ms } else { 0s }
  })

  expect log[2..] == ["120: B=1 room_to_spare", "1000: A=1 room_to_spare", outcome]
}

test "every upgrade that an emergency gives up has failed" {
  options = Options { window: 5, first_wait: 100, forgive_hitches: false }
  var game = Game.new(10ms, [ladder("a", [0, 1, 2])], options: options)
  light = Scene { base: 1ms, costs: [[0, 0, 0]] }
  _ = game.report(10s)
  expect game.play_to(16, light) == ["6: a=1 room_to_spare", "11: a=2 room_to_spare"]
  expect described(game.report(10s)) == "a=0 emergency"
  expect game.play_to(122, light) == ["117: a=1 room_to_spare", "122: a=2 room_to_spare"]

  // The upper step's failure only shows now, since its second wait is twice as long.
  expect described(game.report(10s)) == "a=1 emergency"
  expect game.play_to(423, light) == ["323: a=2 room_to_spare"]
}

test "a pin leaves the wait of a step that it doesn't move" {
  options = Options { window: 5, first_wait: 100 }
  var game = Game.new(10ms, [ladder("a", [0, 1, 2]), ladder("b", [0, 1])], options: options)
  light = Scene { base: 1ms, costs: [[0, 0, 0], [0, 0]] }
  game.set_level("a", "1")
  expect game.play_to(5, light) == ["5: a=2 room_to_spare"]
  expect described(game.report(10s)) == "a=1 emergency"

  // These move another setting, a lower step of the same one, and nothing at all.
  (setting, level) = each(("b", "0"), ("a", "0"), ("a", "1"))
  _ = game.pin(setting, level)
  game.unpin("a")
  expect game.play_to(206, light).last() == "106: a=2 room_to_spare"
}

test "of the steps that a valuable one needs, the best comes back first" {
  (fog_cost, first, second) = each((1, "fog", "depth"), (4, "depth", "fog"))
  costs: List<List<Int>> = [[0, 1], [0, fog_cost], [0, 1]]
  var game = Game.new(
    100ms,
    [ladder("depth", [0, 2]), ladder("fog", [0, 4]), ladder("rays", [0, 90])],
    [needs("rays", 1, "depth", 1), needs("rays", 1, "fog", 1)],
  )

  game.start_low(costs)
  expect game.play_to(700, Scene { base: 50ms, costs }) == [
    "620: {first}=1 room_to_spare",
    "640: {second}=1 room_to_spare",
    "660: rays=1 room_to_spare",
  ]
}

test "between equal rates, the less valuable step goes first and comes back last" {
  (a, b, less, more) = each((1, 2, "a", "b"), (2, 1, "b", "a"))
  costs: List<List<Int>> = [[0, 3 * a], [0, 3 * b]]
  var game = Game.new(100ms, [ladder("a", [0, u32(a)]), ladder("b", [0, u32(b)])])
  game.study(costs)
  expect game.play_to(460, Scene { base: 101ms, costs })
    == ["420: {less}=0 over_budget", "440: {more}=0 over_budget"]
  expect game.play_to(520, Scene { base: 50ms, costs })
    == ["480: {more}=1 room_to_spare", "500: {less}=1 room_to_spare"]
}

// It's the least wait that doubles, as rule 8 in NOTES.md says.
test "a failing upgrade is tried sooner once it's expected to fit, but still sits out its wait" {
  var game = impatient(emergency: 1s)
  _ = game.play_to(10, Scene { base: 5ms, costs: [[0, 200]] })
  expect game.governor.cost("a", "1") == 200ms

  // Two frames in each five are late, but the median is no slower, so the estimate halves as the
  // step comes back, and again as it's undone. After three tries it's about 3ms, which fits.
  times = times_off(edit game, 700, (level, age) => if level == 1 and age < 2 { 11ms } else { 1ms })
  expect times == [75, 80, 160, 40, 80, 80, 80]
}

test "a valuable level is found however many levels up it is" {
  costs: List<List<Int>> = [[0, 1, 2, 3, 4], [0, 1]]
  var game = Game.new(100ms, [ladder("a", [0, 0, 0, 0, 90]), ladder("b", [0, 1])])
  game.start_low(costs)
  _ = game.play_to(680, Scene { base: 50ms, costs })
  expect game.levels() == [4, 0]
}

test "an unmeasured upgrade is ranked by its share of the typical frame, and not of a slow one" {
  (typical, first) = each((20ms, "a"), (40ms, "b"))
  var game = Game.new(100ms, [ladder("a", [0, 10]), ladder("b", [0, 10])])
  _ = game.pin("a", "0")
  _ = game.play_to(40, Scene { base: 101ms, costs: [[0, 0], [0, 15]] })
  game.unpin("a")
  expect game.governor.cost("a", "1") is none and game.governor.cost("b", "1") == 15ms

  _ = game.run_to(59, (number, _) => if number <= 43 { 60ms } else { typical })
  expect described(game.report(typical)) == "{first}=1 room_to_spare"
}
