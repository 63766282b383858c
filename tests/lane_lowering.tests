// What late frames and emergencies cost when there are lanes.

import ../governor { Options }
import ./games { cpu_and_gpu, p_and_r, with_p_and_r }
import ./helpers { described, ladder, needs }

test "a late lane costs only the settings that work in it" {
  var game = p_and_r()
  log = game.run_lanes_to(each(40, 5000), (_, on) => with_p_and_r(18ms, 6ms, on))
  expect log == ["20: P=0 over_budget"]
  expect game.governor.cost_in("P", "1", "cpu") == 2ms
    and game.governor.cost_in("P", "1", "gpu") == 0s
  expect game.governor.cost_in("R", "1", "cpu") is none
    and game.governor.cost_in("R", "1", "gpu") is none
}

test "a lane is served though a slower one has nothing left to give up" {
  var game = p_and_r()
  log = game.run_lanes_to(200, (number, on) => {
    with_p_and_r(18ms, if number > 100 { 13ms } else { 6ms }, on)
  })

  expect log == ["20: P=0 over_budget", "123: R=0 over_budget"]
}

test "the lane that's furthest over budget is served, and the first in a tie" {
  (gpu, expected) = each(
    (12ms, "20: S=0 over_budget"),
    (13ms, "20: S=0 over_budget; 40: R=0 over_budget"),
    (14ms, "20: R=0 over_budget; 40: S=0 over_budget"),
  )

  var game = cpu_and_gpu([ladder("S", [0, 10]), ladder("R", [0, 5])])
  log = game.run_lanes_to(900, (_, on) => [15ms + on[0] * 3ms, gpu + on[0] * 1ms + on[1] * 4ms])
  expect log.join("; ") == expected
}

test "late frames in different lanes don't add up" {
  var game = p_and_r()
  log = game.run_lanes_to(1000, (number, _) => match number % 20 {
    1 | 2 => [20ms, 10ms]
    3 | 4 => [8ms, 20ms]
    else => [8ms, 10ms]
  })

  expect log.is_empty()
}

test "another lane's setting goes if a dependency puts it in the way" {
  var game = p_and_r([needs("R", 1, "P", 1)])
  expect game.run_lanes_to(5000, (_, on) => with_p_and_r(18ms, 6ms, on))
    == ["20: R=0 over_budget", "40: P=0 over_budget"]
}

test "a pin in another lane can leave a lane with nothing to give up" {
  var game = p_and_r([needs("R", 1, "P", 1)])
  _ = game.pin("R", "1")
  expect game.run_lanes_to(5000, (_, on) => with_p_and_r(18ms, 6ms, on)).is_empty()
}

test "the value of what's in the way counts in the choice" {
  (value, expected) = each((u32(3), "20: R=0 over_budget"), (u32(5), "20: P2=0 over_budget"))
  settings = [ladder("P1", [0, 1]), ladder("P2", [0, 5]), ladder("R", [0, value])]
  var game = cpu_and_gpu(settings, [needs("R", 1, "P1", 1)])
  expect game.run_lanes_to(20, (_, _) => [17ms, 6ms]) == [expected]
}

test "another lane's setting stays until it's in the way, even if it's worth nothing" {
  var game = cpu_and_gpu([ladder("P", [0, 1, 9]), ladder("R", [0, 0])], [needs("R", 1, "P", 1)])

  // Both of P's steps are expected to go, but the first is enough.
  log = game.run_lanes_to(100, (_, on) => [if on[0] == 2 { 40ms } else { 9ms }, 6ms])
  expect log == ["20: P=1 over_budget"]
}

test "an emergency in one lane leaves the other alone" {
  var game = p_and_r()
  log = game.run_lanes_to(1000, (number, on) => {
    if number == 300 { [60ms, 10ms] } else { with_p_and_r(6ms, 6ms, on) }
  })

  expect log == ["300: P=0 emergency", "320: P=1 room_to_spare"]
}

test "an emergency serves the slowest lane first, and counts what that saves in the next" {
  (times, expected) = each(
    ([50ms, 49ms], "S=0 emergency"),
    ([50ms, 50ms], "S=0 emergency"),
    ([49ms, 50ms], "S=0 emergency, R=0 emergency"),
  )

  // Each lane has to lose three of its four steps, and R is gpu's cheapest.
  var game = cpu_and_gpu([ladder("S", [0, 5, 10, 15]), ladder("P", [0, 9]), ladder("R", [0, 1])])
  expect described(game.report_lanes(times)) == expected
}

test "a lane that's only late loses nothing to another's emergency" {
  var game = p_and_r()
  expect described(game.report_lanes([60ms, 48ms])) == "P=0 emergency"
}

test "an emergency leaves on what turns out not to be in the way" {
  settings = [
    ladder("P1", [0, 10]),
    ladder("P2", [0, 1]),
    ladder("R1", [0, 1]),
    ladder("R2", [0, 99]),
  ]
  rules = [needs("R1", 1, "P1", 1), needs("R2", 1, "P1", 1), needs("R2", 1, "P2", 1)]
  var game = cpu_and_gpu(settings, rules, Options { emergency: 21ms })

  // P2 is measured to cost 6ms, and P1 is assumed to cost half of the frame.
  _ = game.run_lanes_to(60, (_, on) => [15ms + on[1] * 6ms, 6ms])
  game.set_level("R2", "1")

  // So P1 is the best until R1 and R2 are out of its way. Then P2 is better, and is enough.
  expect described(game.report_lanes([22ms, 6ms])) == "P2=0 emergency, R2=0 emergency"
}
