// Declaring lanes, reporting their times, and asking what a step costs in each.

import sim
import tasks
import ../governor { Governor, LaneProblem }
import ./games { cpu_and_gpu, p_and_r, with_p_and_r }
import ./helpers { described, ladder, levels, works }

test "mistaken lanes and assignments are refused" {
  fog = [ladder("fog", [0, 1])]
  both: List<Text> = ["cpu", "gpu"]
  on_gpu = works("fog", "gpu")
  expect levels(Governor.with_lanes(16ms, fog, both, [on_gpu, works("fog", "cpu")])) == [1]
  expect Governor.with_lanes(16ms, fog, ["cpu", "cpu"]) fails :duplicate_lane("cpu")
  expect Governor.with_lanes(16ms, fog, both, [on_gpu, on_gpu]) fails :duplicate_assignment(
    "fog",
    "gpu",
  )
  expect Governor.with_lanes(16ms, fog, both, [works("fog", "audio")]) fails :unknown_lane("audio")
  expect Governor.with_lanes(16ms, fog, [], [on_gpu]) fails :unknown_lane("gpu")
  expect Governor.with_lanes(16ms, fog, both, [works("rain", "gpu")]) fails :unknown_setting("rain")
}

fn message(problem: LaneProblem) -> Text { "{problem}" }

test message {
  :duplicate_lane("cpu")              => "there are two lanes named cpu"
  :duplicate_assignment("fog", "gpu") => "fog is assigned to the lane gpu twice"
  :unknown_lane("audio")              => "there's no lane named audio"
  :wrong_time_count(3, 2)             => "a frame needs one time for each lane, which is 2, and not 3"
}

test "a step has a cost in every lane once it's measured, and in none before" {
  var game = cpu_and_gpu([ladder("P", [0, 10])])
  expect game.governor.cost_in("P", "1", each("cpu", "gpu")) is none
  expect game.governor.cost_in("P", "1", "audio") fails :unknown_lane("audio")
  expect game.run_to(40, (_, on) => 18ms + on[0] * 2ms) == ["20: P=0 over_budget"]
  expect game.governor.cost_in("P", "1", "cpu") == 2ms
    and game.governor.cost_in("P", "1", "gpu") == 0s
  expect game.governor.cost("P", "1") == 2ms and game.governor.cost_in("P", "0", "cpu") is none
  expect game.governor.cost_in("P", "1", "audio") fails :unknown_lane("audio")
  expect game.governor.cost_in("P", "2", "cpu") fails :unknown_level("P", "2")
  expect game.governor.cost_in("Q", "1", "cpu") fails :unknown_setting("Q")
}

test "a step of two lanes has a cost in each, and `cost` gives the largest" {
  var game = cpu_and_gpu([ladder("S", [0, 10]), ladder("R", [0, 5])])
  log = game.run_lanes_to(40, (_, on) => [15ms + on[0] * 3ms, 12ms + on[0] * 1ms + on[1] * 4ms])
  expect log == ["20: S=0 over_budget"]
  expect game.governor.cost_in("S", "1", "cpu") == 3ms
    and game.governor.cost_in("S", "1", "gpu") == 1ms
  expect game.governor.cost("S", "1") == 3ms
}

test "the wrong number of times is refused, and changes nothing" {
  var game = p_and_r()
  expect game.run_lanes_to(9, (_, on) => with_p_and_r(18ms, 6ms, on)).is_empty()
  before = copy game
  expect game.report_lanes([]) fails :wrong_time_count(0, 2)
  expect game.report_lanes([60ms]) fails :wrong_time_count(1, 2)
  expect game.report_lanes([60ms, 60ms, 60ms]) fails :wrong_time_count(3, 2)
  expect game == before
  expect game.run_lanes_to(108, (_, on) => with_p_and_r(18ms, 6ms, on)) == ["20: P=0 over_budget"]
}

test "a governor without lanes takes one time, and has no lane to ask about" {
  var governor = Governor.new(16ms, [ladder("fog", [0, 1])])
  expect governor.report_lanes([]) fails :wrong_time_count(0, 1)
  expect described(governor.report_lanes([60ms])) == "fog=0 emergency"
  expect governor.cost_in("fog", "1", "") fails :unknown_lane("")
}

test "a negative time in any lane is refused by a panic" {
  sim.allow_panics(1)
  expect tasks.isolated(() => {
    var game = p_and_r()
    game.report_lanes([1ms, -1us])
  }) fails tasks.StopReport { .. }
}
