// What one frame over the emergency limit gives up.

import ../governor { Options }
import ./games { Game, cpu_and_gpu, p_and_r, with_p_and_r }
import ./helpers { Scene, described, ladder, needs }

fn three_settings(options: Options = Options {}) -> Game {
  Game.new(
    100ms,
    [ladder("a", [0, 9]), ladder("b", [0, 2]), ladder("c", [0, 4])],
    [needs("c", 1, "b", 1)],
    options,
  )
}

test "a frame has to be over the limit to be an emergency" {
  var game = three_settings()
  expect game.report(300ms).is_empty()
  expect not game.report(300ms + 1us).is_empty()
}

test "an emergency gives up as much as it's expected to need, all at once" {
  (frame, expected) = each(
    (120ms, "c=0 emergency"),
    (160ms, "b=0 emergency, c=0 emergency"),
    (400ms, "a=0 emergency, b=0 emergency, c=0 emergency"),
  )

  // None has been measured, so each step is taken to be a third of the frame.
  var game = three_settings(Options { emergency: 110ms })
  expect described(game.report(frame)) == expected
}

test "an emergency goes by the costs that were measured" {
  var game = three_settings(Options { emergency: 140ms })
  game.study([[0, 30], [0, 1], [0, 5]])

  // Unmeasured, one step would have seemed enough.
  expect described(game.report(141ms)) == "a=0 emergency, b=0 emergency, c=0 emergency"
}

test "an emergency respects pins, and doesn't wait for a measurement" {
  var game = three_settings()
  _ = game.pin("b", "1")
  scene = Scene { base: 150ms, costs: [[0, 1], [0, 1], [0, 1]] }
  expect game.play_to(21, scene) == ["20: c=0 over_budget"]
  expect described(game.report(10s)) == "a=0 emergency"
  expect game.report(10s).is_empty() and game.levels() == [0, 1, 0]
}

test "quality comes back after a hitch, and the hitch teaches nothing" {
  var game = three_settings()
  expect game.report(10s).size == 3
  _ = game.play_to(81, Scene { base: 50ms, costs: [[0, 1], [0, 2], [0, 3]] })
  expect game.levels() == [1, 1, 1]
  expect [game.governor.cost("a", "1"), game.governor.cost("b", "1"), game.governor.cost("c", "1")]
    == [1ms, 2ms, 3ms]
}

test "an emergency just after an upgrade undoes only that, unless it goes on" {
  var game = three_settings()
  _ = game.report(10s)
  log = game.play_to(41, Scene { base: 50ms, costs: [[0, 1], [0, 2], [0, 3]] })
  expect log == ["21: a=1 room_to_spare", "41: b=1 room_to_spare"]
  expect described(game.report(10s)) == "b=0 emergency"
  expect described(game.report(10s)) == "a=0 emergency"
}

test "an emergency undoes the upgrade that's being measured only if it's in its lane" {
  (slow, expected) = each(
    ([60ms, 10ms], ["30: P=0 emergency", "50: P=1 room_to_spare"]),
    ([8ms, 60ms], ["30: R=0 emergency", "150: R=1 room_to_spare"]),
    ([90ms, 60ms], ["30: R=0 emergency", "150: R=1 room_to_spare"]),
  )

  var game = p_and_r()
  log = game.run_lanes_to(1000, (number, on) => match number {
    1 => [8ms, 60ms]
    30 => slow
    else => with_p_and_r(6ms, 6ms, on)
  })

  expect log == ["1: R=0 emergency", "21: R=1 room_to_spare", expected[0], expected[1]]
}

test "a hitch while a change settles is no emergency" {
  var game = three_settings(Options { settle: 1 })
  expect game.report(10s).is_empty()
  _ = game.pin("a", "0")
  expect game.report(10s).is_empty() and game.report(10s).size == 2
}

test "an emergency in one lane leaves the other alone" {
  var game = p_and_r()
  log = game.run_lanes_to(1000, (number, on) => {
    if number == 300 { [60ms, 10ms] } else { with_p_and_r(6ms, 6ms, on) }
  })

  expect log == ["300: P=0 emergency", "320: P=1 room_to_spare"]
}

test "an emergency serves the slowest lane first, and counts what that saves in the next" {
  (times, expected) = each(
    ([50ms, 49ms], "S=0 emergency"),
    ([50ms, 50ms], "S=0 emergency"),
    ([49ms, 50ms], "S=0 emergency, R=0 emergency"),
  )

  // Each lane has to lose three of its four steps, and R is gpu's cheapest.
  var game = cpu_and_gpu([ladder("S", [0, 5, 10, 15]), ladder("P", [0, 9]), ladder("R", [0, 1])])
  expect described(game.report_lanes(times)) == expected
}

test "a lane that's only late loses nothing to another's emergency" {
  var game = p_and_r()
  expect described(game.report_lanes([60ms, 48ms])) == "P=0 emergency"
}

test "an emergency leaves on what turns out not to be in the way" {
  settings = [
    ladder("P1", [0, 10]),
    ladder("P2", [0, 1]),
    ladder("R1", [0, 1]),
    ladder("R2", [0, 99]),
  ]
  rules = [needs("R1", 1, "P1", 1), needs("R2", 1, "P1", 1), needs("R2", 1, "P2", 1)]
  var game = cpu_and_gpu(settings, rules, Options { emergency: 21ms })

  // P2 is measured to cost 6ms, and P1 is assumed to cost half of the frame.
  _ = game.run_lanes_to(60, (_, on) => [15ms + on[1] * 6ms, 6ms])
  game.set_level("R2", "1")

  // So P1 is the best until R1 and R2 are out of its way. Then P2 is better, and is enough.
  expect described(game.report_lanes([22ms, 6ms])) == "P2=0 emergency, R2=0 emergency"
}

fn with_cpu_spikes(period: Int) -> List<Text> {
  var game = p_and_r()
  game.run_lanes_to(1000, (number, on) => [
    if number % period == 0 { 60ms } else { 6ms },
    10ms + on[1] * 20ms,
  ])
}

// README.md gives this as a limit.
test "an emergency in every window of one lane leaves another late for good" {
  expect with_cpu_spikes(20) == ["20: P=0 emergency"]
  expect with_cpu_spikes(21).first() == "20: R=0 over_budget"
}
