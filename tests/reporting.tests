// The times that a report takes.

import sim
import tasks
import ../governor { Governor }
import ./games { p_and_r, with_p_and_r }
import ./helpers { described, ladder, mirrors_need_shadows }

test "one time is given to every lane" {
  var game = p_and_r()
  expect game.run_lanes_to(299, (_, on) => with_p_and_r(6ms, 6ms, on)).is_empty()
  expect game.run_to(300, (_, _) => 60ms) == ["300: P=0 emergency, R=0 emergency"]
  expect game.run_lanes_to(1300, (_, on) => with_p_and_r(6ms, 6ms, on))
    == ["320: P=1 room_to_spare", "340: R=1 room_to_spare"]
}

test "the wrong number of times is refused, and changes nothing" {
  var game = p_and_r()
  expect game.run_lanes_to(9, (_, on) => with_p_and_r(18ms, 6ms, on)).is_empty()
  before = copy game
  expect game.report_lanes([]) fails :wrong_time_count(0, 2)
  expect game.report_lanes([60ms]) fails :wrong_time_count(1, 2)
  expect game.report_lanes([60ms, 60ms, 60ms]) fails :wrong_time_count(3, 2)
  expect game == before
  expect game.run_lanes_to(108, (_, on) => with_p_and_r(18ms, 6ms, on)) == ["20: P=0 over_budget"]
}

test "a governor without lanes takes one time, and has no lane to ask about" {
  var governor = Governor.new(16ms, [ladder("fog", [0, 1])])
  expect governor.report_lanes([]) fails :wrong_time_count(0, 1)
  expect described(governor.report_lanes([60ms])) == "fog=0 emergency"
  expect governor.cost_in("fog", "1", "") fails :unknown_lane("")
}

test "a negative frame time is refused by a panic" {
  sim.allow_panics(1)
  expect tasks.isolated(() => {
    var governor = mirrors_need_shadows()
    governor.report(-1us)
  }) fails tasks.StopReport { .. }
}

test "a negative time in any lane is refused by a panic" {
  sim.allow_panics(1)
  expect tasks.isolated(() => {
    var game = p_and_r()
    game.report_lanes([1ms, -1us])
  }) fails tasks.StopReport { .. }
}
