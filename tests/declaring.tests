// The declarations that are accepted, and what's said of the others.

import ../governor { Choice, Governor, LaneProblem, Level, Options, Problem, Setting }
import ./helpers { ladder, levels, mirrors_need_shadows, needs, works }

test "every setting starts at its highest level" {
  governor = mirrors_need_shadows()
  expect levels(governor) == [2, 1, 1] and governor.level("shadows") == "2"
  expect governor.recommendation()[1] == Choice { setting: "mirrors", level: "1", index: 1 }
  expect governor.level("rain") fails :unknown_setting("rain")
}

test "mistaken settings are refused" {
  fog = ladder("fog", [0, 1])
  low = Level { name: "low", value: 1 }
  expect Governor.new(10ms, [ladder("fog", [])]) fails :no_levels("fog")
  expect Governor.new(10ms, [fog, fog]) fails :duplicate_setting("fog")
  expect Governor.new(10ms, [ladder("fog", [0, 2, 1])]) fails :value_falls("fog", "2")
  expect Governor.new(10ms, [Setting { name: "fog", levels: [low, low] }]) fails :duplicate_level(
    "fog",
    "low",
  )
}

test "mistaken dependencies are refused" {
  both = [ladder("a", [0, 1]), ladder("b", [0, 1])]
  expect Governor.new(10ms, both, [needs("c", 1, "b", 1)]) fails :unknown_setting("c")
  expect Governor.new(10ms, both, [needs("a", 1, "c", 1)]) fails :unknown_setting("c")
  expect Governor.new(10ms, both, [needs("a", 2, "b", 1)]) fails :unknown_level("a", "2")
  expect Governor.new(10ms, both, [needs("a", 1, "b", 2)]) fails :unknown_level("b", "2")
  expect Governor.new(10ms, both, [
    needs("a", 1, "b", 1),
    needs("b", 1, "a", 1),
  ]) fails :dependency_cycle(["a", "b"])
}

test "mistaken lanes and assignments are refused" {
  fog = [ladder("fog", [0, 1])]
  both: List<Text> = ["cpu", "gpu"]
  on_gpu = works("fog", "gpu")
  expect levels(Governor.with_lanes(16ms, fog, both, [on_gpu, works("fog", "cpu")])) == [1]
  expect Governor.with_lanes(16ms, fog, ["cpu", "cpu"]) fails :duplicate_lane("cpu")
  expect Governor.with_lanes(16ms, fog, both, [on_gpu, on_gpu]) fails :duplicate_assignment(
    "fog",
    "gpu",
  )
  expect Governor.with_lanes(16ms, fog, both, [works("fog", "audio")]) fails :unknown_lane("audio")
  expect Governor.with_lanes(16ms, fog, [], [on_gpu]) fails :unknown_lane("gpu")
  expect Governor.with_lanes(16ms, fog, both, [works("rain", "gpu")]) fails :unknown_setting("rain")
}

test "a cycle is reported by the names of just its own settings" {
  settings = [ladder("a", [0, 1]), ladder("b", [0, 1]), ladder("c", [0, 1])]
  cycle = [needs("b", 1, "c", 1), needs("c", 1, "b", 1)]
  expect Governor.new(10ms, settings, cycle) fails :dependency_cycle(["b", "c"])
}

test "mistaken options are refused" {
  expect Governor.new(0s, []) fails :bad_option("the budget has to be above zero")
  options = each(
    Options { emergency: 9ms },
    Options { tolerated: 0 },
    Options { window: 2, tolerated: 2 },
    Options { headroom: -1us },
    Options { headroom: 10ms },
    Options { first_wait: 0 },
    Options { first_wait: 9, longest_wait: 8 },
  )

  expect Governor.new(10ms, [], options: options) fails :bad_option(_)
}

test "two settings may need each other at different levels" {
  both = [ladder("a", [0, 1, 2]), ladder("b", [0, 1])]
  expect levels(Governor.new(10ms, both, [needs("a", 2, "b", 1), needs("b", 1, "a", 1)])) == [2, 1]
}

fn message(problem: Problem) -> Text { "{problem}" }

test message {
  :bad_option("no")             => "no"
  :no_levels("fog")             => "fog has no levels"
  :duplicate_setting("fog")     => "there are two settings named fog"
  :duplicate_level("fog", "on") => "fog has two levels named on"
  :value_falls("fog", "on")     => "level on of fog is worth less than the one before it, but levels go lowest first"
  :dependency_cycle(["a", "b"]) => "levels of a, b need each other, so they can't change one at a time"
  :unknown_setting("fog")       => "there's no setting named fog"
  :unknown_level("fog", "on")   => "fog has no level named on"
  :pin_conflict("fog", "on")    => "fog can't be pinned at on without breaking a dependency or another pin"
}

fn lane_message(problem: LaneProblem) -> Text { "{problem}" }

test lane_message {
  :duplicate_lane("cpu")              => "there are two lanes named cpu"
  :duplicate_assignment("fog", "gpu") => "fog is assigned to the lane gpu twice"
  :unknown_lane("audio")              => "there's no lane named audio"
  :wrong_time_count(3, 2)             => "a frame needs one time for each lane, which is 2, and not 3"
}

test "a caller's complete patterns from before there were lanes still compile" {
  Setting { name, levels: _ } = ladder("fog", [0])
  expect match Problem.no_levels(name) {
    :no_levels(_) => true
    :bad_option(_) | :duplicate_setting(_) | :duplicate_level(_, _) | :value_falls(_, _) => false
    :dependency_cycle(_) | :unknown_setting(_) | :unknown_level(_, _) | :pin_conflict(_, _) => false
  }
}
