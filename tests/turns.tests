// No step is kept from its try by others that take every turn.

import ../governor { Options }
import ./games { Game, cpu_and_gpu, p_and_r, with_p_and_r }
import ./helpers { Scene, frames_of, ladder, levels }
import ./worlds { Gain, Layout, Load, Rung, World, budget }

test "upgrades that keep failing don't keep out one that fits" {
  // A dashboard refreshes every six seconds, so its longest wait is a minute.
  var game = Game.new(
    100ms,
    [ladder("map", [0, 50]), ladder("chart", [0, 40]), ladder("labels", [0, 5])],
    options: Options { window: 5, first_wait: 1, longest_wait: 10 },
  )

  _ = game.play_to(10_000, Scene { base: 20ms, costs: [[0, 400], [0, 400], [0, 1]] })
  expect game.governor.level("labels") == "1"
}

test "a failed upgrade gets its turn again while another lane stays late" {
  var game = p_and_r()
  log = game.run_lanes_to(5000, (number, on) => {
    if number is 1 | 50 { [20ms, 60ms] } else { with_p_and_r(18ms, 6ms, on) }
  })

  expect log[2..] == ["41: R=1 room_to_spare", "50: R=0 emergency", "170: R=1 room_to_spare"]
}

type Weight = light | too_slow | emergency
type Wait = Size where 1 <= it <= 40

test "every step that fits comes back, however many others keep failing" (
  steps: [(Gain, Weight); 6],
  first_wait: Wait,
  longest_wait: Wait,
  settle: Rung,
) {
  var game = Game.new(
    budget,
    List.filled_by(6, at => ladder("{at}", [0, u32(steps[at].0)])),
    options: Options {
      window: 4,
      tolerated: 1,
      settle,
      first_wait: min(first_wait, longest_wait),
      longest_wait,
    },
  )

  costs = steps.map(((_, weight)) => match weight {
    :light => List.filled_by(2, level => level)
    :too_slow => List.filled_by(2, level => level * 100)
    :emergency => List.filled_by(2, level => level * 400)
  })

  _ = game.play_to(settle + 1, Scene { base: 10s, costs })
  _ = game.play_to(game.frame + 2000, Scene { base: 20ms, costs })
  for at, (_, weight) in steps {
    if weight is :light { expect game.levels()[at] == 1 }
  }
}

// P1 is kept at the price of P2, on a guess about P3, and then goes too. By then its probation is
// over, so neither ever fails, and they take every turn. The settings in gpu are worth nothing.
fn crowded(in_gpu: [Str]) -> Game {
  in_cpu = [ladder("P1", [0, 11]), ladder("P2", [0, 2]), ladder("P3", [0, 50, 100, 150, 157])]
  settings = in_cpu + in_gpu.map(name => ladder(name, [0, 0]))
  var game = cpu_and_gpu(settings, options: Options { first_wait: 2, probation: 10 })
  _ = game.pin("P3", "4")
  game
}

fn crowded_cpu(on: [Size]) -> Duration { 12_960us + on[0] * 4640us + on[1] * 1440us }

// After frame 600, gpu is on time, with room for R but not the headroom.
fn with_one_in_gpu(number: Int, on: [Size]) -> [Duration; 2] {
  [crowded_cpu(on), on[3] * 800us + if number <= 600 { 17ms } else { 15ms }]
}

test "steps that keep taking each other's place don't keep another from its try" {
  var game = crowded(["R"])
  _ = game.run_lanes_to(200, with_one_in_gpu)
  game.unpin("P3")
  _ = game.run_lanes_to(600, with_one_in_gpu)
  log = game.run_lanes_to(5600, with_one_in_gpu)
  expect frames_of(log, "P1=1").size > 50

  // R waits for four upgrades for each of the seven steps, and no longer.
  upgrades = log.filter(line => line.contains("room_to_spare"))
  expect upgrades.find_where(line => line.contains("R=1")) == 28
  expect frames_of(log, "R=").size == 1
}

fn with_three_in_gpu(number: Int, on: [Size]) -> [Duration; 2] {
  [crowded_cpu(on), if number <= 600 { 17ms + on[3..].sum() * 1ms } else { 15ms }]
}

// Returns the frames in which R1, R2 and R3 move, if R1 is pinned off between these two frames.
fn overdue_moves(pinned: (Int, Int)?) -> List<List<Int>> {
  var game = crowded(["R1", "R2", "R3"])
  var log = game.run_lanes_to(200, with_three_in_gpu)
  game.unpin("P3")
  if pinned is some((from, to)) {
    log += game.run_lanes_to(from, with_three_in_gpu)
    _ = game.pin("R1", "0")
    log += game.run_lanes_to(to, with_three_in_gpu)
    game.unpin("R1")
  }

  log += game.run_lanes_to(3000, with_three_in_gpu)
  ["R1=", "R2=", "R3="].map(change => frames_of(log, change))
}

test "of the overdue steps that have missed as many upgrades, the first declared goes first" {
  expect overdue_moves(none) == [[20, 2100], [60, 2120], [80, 2140]]
}

test "one that has missed fewer goes later" {
  expect overdue_moves((600, 660)) == [[20, 2140], [60, 2100], [80, 2120]]
}

test "an upgrade that's made while a step is pinned starts its count again" {
  expect overdue_moves((1000, 1100)) == [[20, 2540], [60, 2100], [80, 2120]]
}

type Frames = Size where 1 <= it <= 30

// What a caller can tell of one step, from the changes that it's given.
data Seen { restored_at: Int? = none, has_failed: Bool = false, untried: Int = 0 }

test "no step that hasn't failed is left untried while its lanes are on time" (
  world: World,
  layout: Layout,
  loads: [Load; 3],
  stutter: (Frames, Frames, Load),
  first_wait: Frames,
  probation: Frames,
) {
  options = Options { window: 4, tolerated: 1, first_wait, probation: probation - 1, emergency: 1s }
  var governor = world.governor_with(options, layout) else return
  var seen = [[Seen {}; 2]; 4], on = levels(governor)
  scene = world.scene(0s)
  (start, length, extra) = stutter
  for number in 1..=1500 {
    times = layout.lanes().map(lane => {
      work = [0, 1, 2, 3].map(at => if layout.lanes_of(at).has(lane) { on[at] } else { 0 })
      load = loads[lane] + if start <= number < start + length { extra } else { 0 }
      load * 1ms + scene.frame(work)
    })

    for at, level in on {
      var raised = copy on
      raised[at] += 1
      if level == 2 or not world.allows(raised) { continue }
      edit step = seen[at][level]
      if not step.has_failed and layout.lanes_of(at).all(lane => times[lane] <= budget) {
        step.untried += 1
      }

      // It has to be due, and the other steps may have their turns first.
      expect step.untried <= 8 * first_wait + 300
    }

    for change in governor.report_lanes(times) {
      at = change.setting.to_int() else panic("settings are named by their numbers")
      edit step = seen[at][min(on[at], change.index)]
      step = if change.reason is :room_to_spare {
        Seen { restored_at: number }
      } else {
        Seen { has_failed: step.restored_at is some(then) and number - then < 4 + probation }
      }

      on[at] = change.index
    }
  }
}
