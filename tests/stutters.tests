// A step with no failure on record gets a try, whatever it seems to cost.

import ../governor { Governor }
import ./helpers { described, ladder, run }

fn one_setting(budget: Duration = 16ms) -> Governor { Governor.new(budget, [ladder("A", [0, 10])]) }

test "a step whose cost was spoiled by a stutter comes back" {
  var governor = one_setting()
  log = run(edit governor, 20_000, (number, on) => {
    14_600us + on[0] * 400us + if 101 <= number <= 113 { 5ms } else { 0s }
  })

  expect log == ["123: A=0 over_budget", "1083: A=1 room_to_spare"]
}

test "so does one that a new budget gave up for an earlier stutter" {
  var governor = one_setting(33ms)
  expect run(edit governor, 35, (number, _) => if number <= 20 { 20ms } else { 15ms }).is_empty()
  expect described(governor.set_budget(16ms)) == "A=0 over_budget"

  // This counts from frame 35, so it's frame 995.
  expect run(edit governor, 20_000, (_, on) => 14_600us + on[0] * 400us)
    == ["960: A=1 room_to_spare"]
}

test "a step that fits the budget, but not the headroom, comes back after a burst" {
  var governor = one_setting()
  log = run(edit governor, 20_000, (number, on) => {
    if 101 <= number <= 106 { 20ms } else { 14_500us + on[0] * 1ms }
  })

  expect log == ["123: A=0 over_budget", "1083: A=1 room_to_spare"]
}

test "a step that really overruns gets one try" {
  var governor = one_setting()
  expect run(edit governor, 40_000, (_, on) => 14_500us + on[0] * 3ms)
    == ["20: A=0 over_budget", "980: A=1 room_to_spare", "1000: A=0 failed_upgrade"]
}
