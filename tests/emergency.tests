import ../governor { Options }
import ./games { Game }
import ./helpers { Scene, described, ladder, needs }

fn three_settings(options: Options = Options {}) -> Game {
  Game.new(
    100ms,
    [ladder("a", [0, 9]), ladder("b", [0, 2]), ladder("c", [0, 4])],
    [needs("c", 1, "b", 1)],
    options,
  )
}

test "a frame has to be over the limit to be an emergency" {
  var game = three_settings()
  expect game.report(300ms).is_empty()
  expect not game.report(300ms + 1us).is_empty()
}

test "an emergency gives up as much as it's expected to need, all at once" {
  (frame, expected) = each(
    (120ms, "c=0 emergency"),
    (160ms, "b=0 emergency, c=0 emergency"),
    (400ms, "a=0 emergency, b=0 emergency, c=0 emergency"),
  )

  // None has been measured, so each step is taken to be a third of the frame.
  var game = three_settings(Options { emergency: 110ms })
  expect described(game.report(frame)) == expected
}

test "an emergency goes by the costs that were measured" {
  var game = three_settings(Options { emergency: 140ms })
  game.study([[0, 30], [0, 1], [0, 5]])

  // Unmeasured, one step would have seemed enough.
  expect described(game.report(141ms)) == "a=0 emergency, b=0 emergency, c=0 emergency"
}

test "an emergency respects pins, and doesn't wait for a measurement" {
  var game = three_settings()
  _ = game.pin("b", "1")
  scene = Scene { base: 150ms, costs: [[0, 1], [0, 1], [0, 1]] }
  expect game.play_to(21, scene) == ["20: c=0 over_budget"]
  expect described(game.report(10s)) == "a=0 emergency"
  expect game.report(10s).is_empty() and game.levels() == [0, 1, 0]
}

test "quality comes back after a hitch, and the hitch teaches nothing" {
  var game = three_settings()
  expect game.report(10s).size == 3
  _ = game.play_to(81, Scene { base: 50ms, costs: [[0, 1], [0, 2], [0, 3]] })
  expect game.levels() == [1, 1, 1]
  expect [game.governor.cost("a", "1"), game.governor.cost("b", "1"), game.governor.cost("c", "1")]
    == [1ms, 2ms, 3ms]
}

test "an emergency just after an upgrade undoes only that, unless it goes on" {
  var game = three_settings()
  _ = game.report(10s)
  log = game.play_to(41, Scene { base: 50ms, costs: [[0, 1], [0, 2], [0, 3]] })
  expect log == ["21: a=1 room_to_spare", "41: b=1 room_to_spare"]
  expect described(game.report(10s)) == "b=0 emergency"
  expect described(game.report(10s)) == "a=0 emergency"
}

test "a hitch while a change settles is no emergency" {
  var game = three_settings(Options { settle: 1 })
  expect game.report(10s).is_empty()
  _ = game.pin("a", "0")
  expect game.report(10s).is_empty() and game.report(10s).size == 2
}
