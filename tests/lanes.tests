// Declaring lanes, reporting their times, and asking what a step costs in each.

import ../governor { Governor, LaneProblem }
import ./helpers { ladder, levels, run, works }

test "mistaken lanes and assignments are refused" {
  fog = [ladder("fog", [0, 1])]
  both: List<Text> = ["cpu", "gpu"]
  on_gpu = works("fog", "gpu")
  expect levels(Governor.with_lanes(16ms, fog, both, [on_gpu, works("fog", "cpu")])) == [1]
  expect Governor.with_lanes(16ms, fog, ["cpu", "cpu"]) fails :duplicate_lane("cpu")
  expect Governor.with_lanes(16ms, fog, both, [on_gpu, on_gpu]) fails :duplicate_assignment(
    "fog",
    "gpu",
  )
  expect Governor.with_lanes(16ms, fog, both, [works("fog", "audio")]) fails :unknown_lane("audio")
  expect Governor.with_lanes(16ms, fog, [], [on_gpu]) fails :unknown_lane("gpu")
  expect Governor.with_lanes(16ms, fog, both, [works("rain", "gpu")]) fails :unknown_setting("rain")
}

fn message(problem: LaneProblem) -> Text { "{problem}" }

test message {
  :duplicate_lane("cpu")              => "there are two lanes named cpu"
  :duplicate_assignment("fog", "gpu") => "fog is assigned to the lane gpu twice"
  :unknown_lane("audio")              => "there's no lane named audio"
}

test "a step has a cost in every lane once it's measured, and in none before" {
  var governor =
    Governor.with_lanes(16ms, [ladder("P", [0, 10])], ["cpu", "gpu"], [works("P", "cpu")])
  expect governor.cost_in("P", "1", each("cpu", "gpu")) is none
  expect governor.cost_in("P", "1", "audio") fails :unknown_lane("audio")
  expect run(edit governor, 40, (_, on) => 18ms + on[0] * 2ms) == ["20: P=0 over_budget"]
  expect governor.cost_in("P", "1", "cpu") == 2ms and governor.cost_in("P", "1", "gpu") == 0s
  expect governor.cost("P", "1") == 2ms and governor.cost_in("P", "0", "cpu") is none
  expect governor.cost_in("P", "1", "audio") fails :unknown_lane("audio")
  expect governor.cost_in("P", "2", "cpu") fails :unknown_level("P", "2")
  expect governor.cost_in("Q", "1", "cpu") fails :unknown_setting("Q")
}
