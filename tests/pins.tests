// Holding a setting at a level.

import ../governor { Options }
import ./games { Game }
import ./helpers { Scene, described, ladder, levels, mirrors_need_shadows, needs }

test "a pin takes along the settings that its dependencies force" {
  var governor = mirrors_need_shadows()
  expect described(governor.pin("shadows", "0")) == "shadows=0 pinned, mirrors=0 pinned"
  governor.unpin("shadows")
  expect levels(governor) == [0, 0, 1]
  expect described(governor.pin("mirrors", "1")) == "shadows=1 pinned, mirrors=1 pinned"
}

test "a pin that's refused leaves the earlier pins in place" {
  var governor = mirrors_need_shadows()
  expect governor.pin("mirrors", "1").is_empty() and governor.pin("shadows", "2").is_empty()
  before = copy governor
  expect governor.pin("shadows", "0") fails :pin_conflict("shadows", "0")
  expect governor.pin("shadows", "3") fails :unknown_level("shadows", "3")
  expect governor.pin("rain", "0") fails :unknown_setting("rain")
  expect governor.unpin("rain") fails :unknown_setting("rain")
  expect governor == before
}

test "a pinned setting stays, and so does what it needs" {
  var game = Game.new(
    10ms,
    [ladder("shadows", [0, 1, 2]), ladder("mirrors", [0, 1])],
    [needs("mirrors", 1, "shadows", 1)],
  )

  _ = game.pin("mirrors", "1")
  expect game.governor.can_lower()
  _ = game.play_to(200, Scene { base: 20ms, costs: [[0, 1, 2], [0, 1]] })
  expect game.levels() == [1, 1] and not game.governor.can_lower()
}

test "a pin that moves something starts the measurement again, and one that doesn't leaves it" {
  var game = Game.new(10ms, [ladder("a", [0, 1]), ladder("b", [0, 5]), ladder("c", [0, 9])])
  scene = Scene { base: 11ms, costs: [[0, 1], [0, 2], [0, 3]] }
  expect game.play_to(30, scene) == ["20: a=0 over_budget"]
  _ = game.pin("c", "0")
  expect game.play_to(45, scene).is_empty()
  _ = game.pin("c", "0")
  expect game.play_to(50, scene) == ["50: b=0 over_budget"]
  expect game.governor.cost("a", "1") is none
}

// README.md gives this as a limit.
test "a pin that keeps moving within `settle` shuts out even emergencies" {
  period = each(5, 6)
  settings = [ladder("A", [0, 10]), ladder("B", [0, 5])]
  var game = Game.new(16ms, settings, options: Options { settle: 5 }), log = List<Text>()
  _ = game.pin("B", "0")
  for moves in 1..=1000 / period {
    log += game.run_to(moves * period, (_, _) => 200ms)
    expect game.pin("B", "{moves % 2}").size == 1
  }

  if period == 5 { expect log.is_empty() } else { expect log == ["6: A=0 emergency"] }
}
