// How quality comes back when there are lanes, and what becomes of an upgrade afterward.

import ./games { Game, cpu_and_gpu, p_and_r, with_p_and_r }
import ./helpers { ladder, needs }

test "a late lane with nothing to give up holds back only its own settings" {
  var game = p_and_r()
  log = game.run_lanes_to(5000, (number, on) => {
    if number == 1 { [20ms, 60ms] } else { with_p_and_r(18ms, 6ms, on) }
  })

  expect log == ["1: R=0 emergency", "21: P=0 over_budget", "41: R=1 room_to_spare"]
}

test "one time is given to every lane" {
  var game = p_and_r()
  expect game.run_lanes_to(299, (_, on) => with_p_and_r(6ms, 6ms, on)).is_empty()
  expect game.run_to(300, (_, _) => 60ms) == ["300: P=0 emergency, R=0 emergency"]
  expect game.run_lanes_to(1300, (_, on) => with_p_and_r(6ms, 6ms, on))
    == ["320: P=1 room_to_spare", "340: R=1 room_to_spare"]
}

test "an emergency undoes the upgrade that's being measured only if it's in its lane" {
  (slow, expected) = each(
    ([60ms, 10ms], ["30: P=0 emergency", "50: P=1 room_to_spare"]),
    ([8ms, 60ms], ["30: R=0 emergency", "150: R=1 room_to_spare"]),
    ([90ms, 60ms], ["30: R=0 emergency", "150: R=1 room_to_spare"]),
  )

  var game = p_and_r()
  log = game.run_lanes_to(1000, (number, on) => match number {
    1 => [8ms, 60ms]
    30 => slow
    else => with_p_and_r(6ms, 6ms, on)
  })

  expect log == ["1: R=0 emergency", "21: R=1 room_to_spare", expected[0], expected[1]]
}

// Measures each step by giving it up, and returns the first change once there's room.
fn first_back(take game: Game, costs: [(Int, Int)]) -> Text {
  log = game.run_lanes_to(220, (number, on) => {
    var times = [if number <= 200 { 17ms } else { 1ms }; 2]
    for at, (cpu, gpu) in costs {
      times[0] += on[at] * cpu * 1ms
      times[1] += on[at] * gpu * 1ms
    }

    times
  })

  log[costs.size]
}

test "steps are ranked by their largest cost" {
  game = cpu_and_gpu([ladder("A", [0, 10]), ladder("B", [0, 10])])
  expect first_back(game, [each((4, 1), (1, 4)), (3, 3)]) == "220: B=1 room_to_spare"
}

test "steps that come back together are ranked by their largest total in one lane" {
  settings = [ladder("P", [0, 1]), ladder("R", [0, 9]), ladder("S", [0, 10])]
  game = cpu_and_gpu(settings, [needs("R", 1, "P", 1)])
  expect first_back(game, [(3, 0), (0, 3), (4, 4)]) == "220: P=1 room_to_spare"
  expect first_back(game, [(3, 0), (0, 5), (4, 4)]) == "220: S=1 room_to_spare"
}

test "a lane doesn't keep its headroom for another lane's unmeasured step" {
  settings = [ladder("P", [0, 1]), ladder("R1", [0, 99]), ladder("R2", [0, 50])]
  var game = cpu_and_gpu(settings, [needs("R1", 1, "P", 1)])
  log = game.run_lanes_to(61, (number, on) => match number {
    1 => [6ms, 60ms]
    2..=41 => [16ms + on[0] * 500us, 17ms]
    else => [15ms, 6ms]
  })

  // P and R1 fit together, and so come before R2.
  expect log[1..] == ["21: P=0 over_budget", "61: P=1 room_to_spare"]
}
