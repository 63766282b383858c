// A step with no failure on record gets a try, whatever it seems to cost.

import ../governor { Options }
import ./games { Game, cpu_and_gpu, one_setting }
import ./helpers { described, frames_of, ladder, levels, needs }
import ./worlds { Layout, Load, World, budget }

test "a step whose cost was spoiled by a stutter comes back" {
  var game = one_setting()
  log = game.run_to(20_000, (number, on) => {
    14_600us + on[0] * 400us + if 101 <= number <= 113 { 5ms } else { 0s }
  })

  expect log == ["123: A=0 over_budget", "1083: A=1 room_to_spare"]
}

test "so does one that a new budget gave up for an earlier stutter" {
  var game = one_setting(budget: 33ms)
  expect game.run_to(35, (number, _) => if number <= 20 { 20ms } else { 15ms }).is_empty()
  expect described(game.set_budget(16ms)) == "A=0 over_budget"
  expect game.run_to(20_035, (_, on) => 14_600us + on[0] * 400us) == ["995: A=1 room_to_spare"]
}

test "a step that fits the budget, but not the headroom, comes back after a burst" {
  var game = one_setting()
  log = game.run_to(20_000, (number, on) => {
    if 101 <= number <= 106 { 20ms } else { 14_500us + on[0] * 1ms }
  })

  expect log == ["123: A=0 over_budget", "1083: A=1 room_to_spare"]
}

test "a step that really overruns gets one try" {
  var game = one_setting()
  expect game.run_to(40_000, (_, on) => 14_500us + on[0] * 3ms)
    == ["20: A=0 over_budget", "980: A=1 room_to_spare", "1000: A=0 failed_upgrade"]
}

test "steps that come back together get that try only if none of them has failed" {
  (has_failed, expected) = each((false, "B=1 room_to_spare"), (true, "C=1 room_to_spare"))
  settings = [ladder("A", [0, 90]), ladder("B", [0, 1]), ladder("C", [0, 5])]
  var game = Game.new(budget, settings, [needs("A", 1, "B", 1)])
  game.study([[0, 10], [0, 10], [0, 10]])
  game.set_level("A", "0")
  if has_failed { game.fail_next_step() }
  for name in ["B", "C"] { game.set_level(name, "0") }

  // All three are due at once, and B only comes before C for the sake of A.
  due_at = game.frame + 960
  expect game.run_to(due_at, (_, _) => 95ms) == ["{due_at}: {expected}"]
}

fn crowded(gpu: Duration, on: [Size]) -> [Duration; 2] {
  [(81 + on[0] * 29 + on[1] * 9) * 160us, gpu + on[3] * 800us]
}

test "steps that keep taking each other's place don't keep another from its try" {
  settings = [
    ladder("P1", [0, 11]),
    ladder("P2", [0, 2]),
    ladder("P3", [0, 50, 100, 150, 157]),
    ladder("R", [0, 0]),
  ]
  var game = cpu_and_gpu(settings, options: Options { first_wait: 2, probation: 10 })
  _ = game.pin("P3", "4")
  _ = game.run_lanes_to(200, (_, on) => crowded(17ms, on))
  game.unpin("P3")

  // P1 is kept at the price of P2, on a guess about P3, and then goes too. By then its probation is
  // over, so neither ever fails. Meanwhile gpu is on time, with room for R but not the headroom.
  _ = game.run_lanes_to(600, (_, on) => crowded(17ms, on))
  log = game.run_lanes_to(5600, (_, on) => crowded(15ms, on))
  expect frames_of(log, "P1=1").size > 50

  // R waits for four upgrades for each of the seven steps, and no longer.
  upgrades = log.filter(line => line.contains("room_to_spare"))
  expect upgrades.find_where(line => line.contains("R=1")) == 28
  expect frames_of(log, "R=").size == 1
}

type Frames = Size where 1 <= it <= 30

// What a caller can tell of one step, from the changes that it's given.
data Seen { restored_at: Int? = none, has_failed: Bool = false, untried: Int = 0 }

test "no step that hasn't failed is left untried while its lanes are on time" (
  world: World,
  layout: Layout,
  loads: [Load; 3],
  stutter: (Frames, Frames, Load),
  first_wait: Frames,
  probation: Frames,
) {
  options = Options { window: 4, tolerated: 1, first_wait, probation: probation - 1, emergency: 1s }
  var governor = world.governor_with(options, layout) else return
  var seen = [[Seen {}; 2]; 4], on = levels(governor)
  scene = world.scene(0s)
  (start, length, extra) = stutter
  for number in 1..=1500 {
    times = layout.lanes().map(lane => {
      work = [0, 1, 2, 3].map(at => if layout.lanes_of(at).has(lane) { on[at] } else { 0 })
      load = loads[lane] + if start <= number < start + length { extra } else { 0 }
      load * 1ms + scene.frame(work)
    })

    for at, level in on {
      var raised = copy on
      raised[at] += 1
      if level == 2 or not world.allows(raised) { continue }
      edit step = seen[at][level]
      if not step.has_failed and layout.lanes_of(at).all(lane => times[lane] <= budget) {
        step.untried += 1
      }

      // It has to be due, and the other steps may have their turns first.
      expect step.untried <= 8 * first_wait + 300
    }

    for change in governor.report_lanes(times) {
      at = change.setting.to_int() else panic("settings are named by their numbers")
      edit step = seen[at][min(on[at], change.index)]
      step = if change.reason is :room_to_spare {
        Seen { restored_at: number }
      } else {
        Seen { has_failed: step.restored_at is some(then) and number - then < 4 + probation }
      }

      on[at] = change.index
    }
  }
}
