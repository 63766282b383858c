// Which lanes decide whether a failed upgrade is forgiven.

import ./games { cpu_and_gpu, p_and_r, with_p_and_r }
import ./helpers { frames_of, ladder, needs }

test "a lane that a step doesn't work in has no say in forgiving it" {
  var game = p_and_r()
  log = game.run_lanes_to(1000, (number, on) => {
    with_p_and_r(18ms, if number % 300 == 0 { 60ms } else { 6ms }, on)
  })

  expect frames_of(log, "R=1") == [320, 620, 920]
}

test "each of a step's lanes needs room for its cost there and the headroom" {
  (gpu, is_forgiven) = each((10_400us, true), (10_401us, false))
  var game = cpu_and_gpu([ladder("S", [0, 10])])
  log = game.run_lanes_to(700, (number, on) => [
    if number % 300 == 0 { 60ms } else { 12ms + on[0] * 2ms },
    (if number > 600 { gpu } else { 6ms }) + on[0] * 4ms,
  ])

  expect frames_of(log, "S=1").last() == if is_forgiven { 620 } else { 320 }
}

// R needs P, and comes back at 21. Then cpu is late in the frames from `first` to `last`.
fn with_late_cpu(first: Int, last: Int) -> List<Text> {
  var game = p_and_r([needs("R", 1, "P", 1)])
  log = game.run_lanes_to(1000, (number, on) => {
    cpu = if first <= number <= last { 18ms } else { 6ms }
    with_p_and_r(cpu, if number == 1 { 60ms } else { 6ms }, on)
  })

  expect log[..2] == ["1: R=0 emergency", "21: R=1 room_to_spare"]
  log[2..]
}

test "the median that makes a hitch is that of the lane served" {
  expect with_late_cpu(102, 107) == ["124: R=0 over_budget", "144: R=1 room_to_spare"]
  expect with_late_cpu(102, 124) == ["124: R=0 over_budget", "244: R=1 room_to_spare"]
}

test "an upgrade that another lane ends in its measurement isn't forgiven" {
  expect with_late_cpu(30, 32) == ["41: R=0 over_budget", "161: R=1 room_to_spare"]
}
