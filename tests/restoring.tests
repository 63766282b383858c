import ./games { Game }
import ./helpers { Scene, described, ladder, needs }

test "quality comes back a step at a time, with the most value per unit of time first" {
  costs: List<List<Int>> = [[0, 9], [0, 1], [0, 2]]
  var game = Game.new(100ms, [ladder("a", [0, 9]), ladder("b", [0, 2]), ladder("c", [0, 6])])
  game.start_low(costs)
  expect game.play_to(800, Scene { base: 50ms, costs })
    == ["620: c=1 room_to_spare", "640: b=1 room_to_spare", "660: a=1 room_to_spare"]
}

test "an upgrade has to leave the headroom free, or its own cost if that's less" {
  (cost, base, fits) =
    each((20, 70, true), (20, 71, false), (2, 96, true), (2, 97, false), (0, 100, true))
  costs: List<List<Int>> = [[0, cost]]
  var game = Game.new(100ms, [ladder("a", [0, 1])])
  game.start_low(costs)
  _ = game.play_to(700, Scene { base: base * 1ms, costs })
  expect (game.levels() == [1]) == fits
}

test "a worthless step comes back first if a valuable one needs it" {
  costs: List<List<Int>> = [[0, 10], [0, 10], [0, 15]]
  var game = Game.new(
    100ms,
    [ladder("depth", [0, 0]), ladder("mirrors", [0, 50]), ladder("fog", [0, 5])],
    [needs("mirrors", 1, "depth", 1)],
  )

  game.start_low(costs)
  expect game.play_to(800, Scene { base: 65ms, costs })
    == ["620: depth=1 room_to_spare", "640: mirrors=1 room_to_spare"]
}

test "of the steps that a valuable one needs, the best comes back first" {
  (fog_cost, first, second) = each((1, "fog", "depth"), (4, "depth", "fog"))
  costs: List<List<Int>> = [[0, 1], [0, fog_cost], [0, 1]]
  var game = Game.new(
    100ms,
    [ladder("depth", [0, 2]), ladder("fog", [0, 4]), ladder("rays", [0, 90])],
    [needs("rays", 1, "depth", 1), needs("rays", 1, "fog", 1)],
  )

  game.start_low(costs)
  expect game.play_to(700, Scene { base: 50ms, costs }) == [
    "620: {first}=1 room_to_spare",
    "640: {second}=1 room_to_spare",
    "660: rays=1 room_to_spare",
  ]
}

test "between equal rates, the less valuable step goes first and comes back last" {
  (a, b, less, more) = each((1, 2, "a", "b"), (2, 1, "b", "a"))
  costs: List<List<Int>> = [[0, 3 * a], [0, 3 * b]]
  var game = Game.new(100ms, [ladder("a", [0, u32(a)]), ladder("b", [0, u32(b)])])
  game.study(costs)
  expect game.play_to(460, Scene { base: 101ms, costs })
    == ["420: {less}=0 over_budget", "440: {more}=0 over_budget"]
  expect game.play_to(520, Scene { base: 50ms, costs })
    == ["480: {more}=1 room_to_spare", "500: {less}=1 room_to_spare"]
}

test "a valuable level is found however many levels up it is" {
  costs: List<List<Int>> = [[0, 1, 2, 3, 4], [0, 1]]
  var game = Game.new(100ms, [ladder("a", [0, 0, 0, 0, 90]), ladder("b", [0, 1])])
  game.start_low(costs)
  _ = game.play_to(680, Scene { base: 50ms, costs })
  expect game.levels() == [4, 0]
}

test "an unmeasured upgrade is ranked by its share of the typical frame, and not of a slow one" {
  (typical, first) = each((20ms, "a"), (40ms, "b"))
  var game = Game.new(100ms, [ladder("a", [0, 10]), ladder("b", [0, 10])])
  _ = game.pin("a", "0")
  _ = game.play_to(40, Scene { base: 101ms, costs: [[0, 0], [0, 15]] })
  game.unpin("a")
  expect game.governor.cost("a", "1") is none and game.governor.cost("b", "1") == 15ms

  _ = game.run_to(59, (number, _) => if number <= 43 { 60ms } else { typical })
  expect described(game.report(typical)) == "{first}=1 room_to_spare"
}
