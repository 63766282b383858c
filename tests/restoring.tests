// Which step comes back when there's room.

import ./games { Game, cpu_and_gpu, one_setting, p_and_r, with_p_and_r }
import ./helpers { Scene, described, frames_of, ladder, needs }

test "quality comes back a step at a time, with the most value per unit of time first" {
  costs: List<List<Int>> = [[0, 9], [0, 1], [0, 2]]
  var game = Game.new(100ms, [ladder("a", [0, 9]), ladder("b", [0, 2]), ladder("c", [0, 6])])
  game.start_low(costs)
  expect game.play_to(800, Scene { base: 50ms, costs })
    == ["620: c=1 room_to_spare", "640: b=1 room_to_spare", "660: a=1 room_to_spare"]
}

test "an upgrade has to leave the headroom free, or its own cost if that's less" {
  (cost, base, fits) =
    each((20, 70, true), (20, 71, false), (2, 96, true), (2, 97, false), (0, 100, true))
  costs: List<List<Int>> = [[0, cost]]
  var game = Game.new(100ms, [ladder("a", [0, 1])])
  game.start_low(costs)
  _ = game.play_to(700, Scene { base: base * 1ms, costs })
  expect (game.levels() == [1]) == fits
}

test "a worthless step comes back first if a valuable one needs it" {
  costs: List<List<Int>> = [[0, 10], [0, 10], [0, 15]]
  var game = Game.new(
    100ms,
    [ladder("depth", [0, 0]), ladder("mirrors", [0, 50]), ladder("fog", [0, 5])],
    [needs("mirrors", 1, "depth", 1)],
  )

  game.start_low(costs)
  expect game.play_to(800, Scene { base: 65ms, costs })
    == ["620: depth=1 room_to_spare", "640: mirrors=1 room_to_spare"]
}

test "of the steps that a valuable one needs, the best comes back first" {
  (fog_cost, first, second) = each((1, "fog", "depth"), (4, "depth", "fog"))
  costs: List<List<Int>> = [[0, 1], [0, fog_cost], [0, 1]]
  var game = Game.new(
    100ms,
    [ladder("depth", [0, 2]), ladder("fog", [0, 4]), ladder("rays", [0, 90])],
    [needs("rays", 1, "depth", 1), needs("rays", 1, "fog", 1)],
  )

  game.start_low(costs)
  expect game.play_to(700, Scene { base: 50ms, costs }) == [
    "620: {first}=1 room_to_spare",
    "640: {second}=1 room_to_spare",
    "660: rays=1 room_to_spare",
  ]
}

test "between equal rates, the less valuable step goes first and comes back last" {
  (a, b, less, more) = each((1, 2, "a", "b"), (2, 1, "b", "a"))
  costs: List<List<Int>> = [[0, 3 * a], [0, 3 * b]]
  var game = Game.new(100ms, [ladder("a", [0, u32(a)]), ladder("b", [0, u32(b)])])
  game.study(costs)
  expect game.play_to(460, Scene { base: 101ms, costs })
    == ["420: {less}=0 over_budget", "440: {more}=0 over_budget"]
  expect game.play_to(520, Scene { base: 50ms, costs })
    == ["480: {more}=1 room_to_spare", "500: {less}=1 room_to_spare"]
}

test "a valuable level is found however many levels up it is" {
  costs: List<List<Int>> = [[0, 1, 2, 3, 4], [0, 1]]
  var game = Game.new(100ms, [ladder("a", [0, 0, 0, 0, 90]), ladder("b", [0, 1])])
  game.start_low(costs)
  _ = game.play_to(680, Scene { base: 50ms, costs })
  expect game.levels() == [4, 0]
}

test "an unmeasured upgrade is ranked by its share of the typical frame, and not of a slow one" {
  (typical, first) = each((20ms, "a"), (40ms, "b"))
  var game = Game.new(100ms, [ladder("a", [0, 10]), ladder("b", [0, 10])])
  _ = game.pin("a", "0")
  _ = game.play_to(40, Scene { base: 101ms, costs: [[0, 0], [0, 15]] })
  game.unpin("a")
  expect game.governor.cost("a", "1") is none and game.governor.cost("b", "1") == 15ms

  _ = game.run_to(59, (number, _) => if number <= 43 { 60ms } else { typical })
  expect described(game.report(typical)) == "{first}=1 room_to_spare"
}

test "a late lane with nothing to give up holds back only its own settings" {
  var game = p_and_r()
  log = game.run_lanes_to(5000, (number, on) => {
    if number == 1 { [20ms, 60ms] } else { with_p_and_r(18ms, 6ms, on) }
  })

  expect log == ["1: R=0 emergency", "21: P=0 over_budget", "41: R=1 room_to_spare"]
}

// Measures each step by giving it up, and returns the first change once there's room.
fn first_back(take game: Game, costs: [(Int, Int)]) -> Text {
  log = game.run_lanes_to(220, (number, on) => {
    var times = [if number <= 200 { 17ms } else { 1ms }; 2]
    for at, (cpu, gpu) in costs {
      times[0] += on[at] * cpu * 1ms
      times[1] += on[at] * gpu * 1ms
    }

    times
  })

  log[costs.size]
}

test "steps are ranked by their largest cost" {
  game = cpu_and_gpu([ladder("A", [0, 10]), ladder("B", [0, 10])])
  expect first_back(game, [each((4, 1), (1, 4)), (3, 3)]) == "220: B=1 room_to_spare"
}

test "steps that come back together are ranked by their largest total in one lane" {
  settings = [ladder("P", [0, 1]), ladder("R", [0, 9]), ladder("S", [0, 10])]
  game = cpu_and_gpu(settings, [needs("R", 1, "P", 1)])
  expect first_back(game, [(3, 0), (0, 3), (4, 4)]) == "220: P=1 room_to_spare"
  expect first_back(game, [(3, 0), (0, 5), (4, 4)]) == "220: S=1 room_to_spare"
}

test "a lane doesn't keep its headroom for another lane's unmeasured step" {
  settings = [ladder("P", [0, 1]), ladder("R1", [0, 99]), ladder("R2", [0, 50])]
  var game = cpu_and_gpu(settings, [needs("R1", 1, "P", 1)])
  log = game.run_lanes_to(61, (number, on) => match number {
    1 => [6ms, 60ms]
    2..=41 => [16ms + on[0] * 500us, 17ms]
    else => [15ms, 6ms]
  })

  // P and R1 fit together, and so come before R2.
  expect log[1..] == ["21: P=0 over_budget", "61: P=1 room_to_spare"]
}

// README.md gives this as a limit.
test "a step that saves time by being on doesn't come back, since frames are late without it" {
  var game = one_setting()
  log = game.run_to(5000, (number, on) => if number == 100 { 60ms } else { 18ms - on[0] * 6ms })
  expect log == ["100: A=0 emergency"]
}

// README.md gives this as a limit.
test "a step that's worth nothing is tried like any other, though it causes emergencies" {
  var game = Game.new(16ms, [ladder("A", [0, 0])])
  log = game.run_to(1000, (_, on) => 8ms + on[0] * 52ms)
  expect frames_of(log, "A=1") == [21, 142, 383, 864]
  expect frames_of(log, "A=0 emergency") == [1, 22, 143, 384, 865]
}
