// When a step that isn't expected to fit is tried anyway.

import ../governor { Options, Setting }
import ./games { Game, cpu_and_gpu, one_setting }
import ./helpers { Scene, described, frames_of, ladder, needs }
import ./worlds { Gain, World, budget }

test "a cost that's out of date is checked again" {
  var game = Game.new(100ms, [ladder("a", [0, 1])])
  game.start_low([[0, 80]])
  expect game.play_to(2600, Scene { base: 50ms, costs: [[0, 10]] }) == ["1380: a=1 room_to_spare"]
  expect game.governor.cost("a", "1") == 45ms
}

test "a step that has failed isn't tried again while there's no room" {
  var game = Game.new(100ms, [ladder("a", [0, 1])])
  game.start_low([[0, 80]])
  expect game.play_to(5600, Scene { base: 91ms, costs: [[0, 80]] })
    == ["1380: a=1 room_to_spare", "1400: a=0 failed_upgrade"]
}

test "a step whose cost was spoiled by a stutter comes back" {
  var game = one_setting()
  log = game.run_to(20_000, (number, on) => {
    14_600us + on[0] * 400us + if 101 <= number <= 113 { 5ms } else { 0s }
  })

  expect log == ["123: A=0 over_budget", "1083: A=1 room_to_spare"]
}

test "so does one that a new budget gave up for an earlier stutter" {
  var game = one_setting(budget: 33ms)
  expect game.run_to(35, (number, _) => if number <= 20 { 20ms } else { 15ms }).is_empty()
  expect described(game.set_budget(16ms)) == "A=0 over_budget"
  expect game.run_to(20_035, (_, on) => 14_600us + on[0] * 400us) == ["995: A=1 room_to_spare"]
}

test "a step that fits the budget, but not the headroom, comes back after a burst" {
  var game = one_setting()
  log = game.run_to(20_000, (number, on) => {
    if 101 <= number <= 106 { 20ms } else { 14_500us + on[0] * 1ms }
  })

  expect log == ["123: A=0 over_budget", "1083: A=1 room_to_spare"]
}

test "a step that really overruns gets one try" {
  var game = one_setting()
  expect game.run_to(40_000, (_, on) => 14_500us + on[0] * 3ms)
    == ["20: A=0 over_budget", "980: A=1 room_to_spare", "1000: A=0 failed_upgrade"]
}

test "steps that come back together get that try only if none of them has failed" {
  (has_failed, expected) = each((false, "B=1 room_to_spare"), (true, "C=1 room_to_spare"))
  settings = [ladder("A", [0, 90]), ladder("B", [0, 1]), ladder("C", [0, 5])]
  var game = Game.new(budget, settings, [needs("A", 1, "B", 1)])
  game.study([[0, 10], [0, 10], [0, 10]])
  game.set_level("A", "0")
  if has_failed { game.fail_next_step() }
  for name in ["B", "C"] { game.set_level(name, "0") }

  // All three are due at once, and B only comes before C for the sake of A.
  due_at = game.frame + 960
  expect game.run_to(due_at, (_, _) => 95ms) == ["{due_at}: {expected}"]
}

test "a step that was never measured is tried without free headroom" {
  var game = one_setting()
  log = game.run_to(10_000, (number, on) => {
    if number == 1 { 60ms } else { 14_600us + on[0] * 400us }
  })

  expect log == ["1: A=0 emergency", "961: A=1 room_to_spare"]
}

test "so is one that has only ever caused emergencies" {
  var game = one_setting()
  log = game.run_to(10_000, (number, on) => {
    if number is 1 | 962 { 60ms } else { 14_600us + on[0] * 400us }
  })

  expect log[2..] == ["962: A=0 emergency", "1922: A=1 room_to_spare"]
}

test "a step that turns out to overrun, with nothing to pay for it, isn't tried again" {
  var game = one_setting()
  log = game.run_to(40_000, (number, on) => {
    if number == 1 { 60ms } else { 14_600us + on[0] * 3ms }
  })

  expect log == ["1: A=0 emergency", "961: A=1 room_to_spare", "981: A=0 failed_upgrade"]
}

test "a failed step takes the place of one that's worth less than half as much" {
  (value, is_tried) = each((100, true), (11, true), (10, false))
  var game = Game.new(16ms, [ladder("A", [0, u32(value)]), ladder("B", [0, 5])])
  _ = game.pin("B", "1")
  expect game.run_to(40, (_, on) => 10ms + on[0] * 4ms + on[1] * 5ms) == ["20: A=0 over_budget"]
  game.unpin("B")
  game.fail_next_step()

  log = game.run_to(10_061, (_, on) => 10ms + on[0] * 4ms + on[1] * 5ms)
  if is_tried {
    expect log.first_items(2) == ["1021: A=1 room_to_spare", "1041: B=0 over_budget"]
    expect frames_of(log, "A=0").is_empty()
  } else {
    expect log.is_empty()
  }
}

type Spare = Int where 0 <= it <= 15
type Cost = Int where 1 <= it <= 20

test "if the highest quality fits, it comes back after a hitch, however little is spare" (
  world: World,
  spare: Spare,
) {
  var game = Game { governor: world.governor_with(Options { first_wait: 10 }) else return }
  scene = world.scene(0s)
  base = budget - spare * 1ms - scene.frame([2, 2, 2, 2]) / 10
  _ = game.report(10s)
  _ = game.run_to(301, (_, on) => base + scene.frame(on) / 10)
  expect game.levels() == [2, 2, 2, 2]
}

test "lesser steps that fill the budget don't keep out a far better one" (
  lesser: [(Gain, Cost); 3],
  spare: Spare,
  overrun: Cost,
  has_failed: Bool,
) {
  filled = lesser.sum(((_, cost)) => cost)
  var settings: List<Setting> = [ladder("best", [0, 1000])]
  var costs: List<List<Int>> = [[0, spare + min(overrun, filled)]]
  for at, (value, cost) in lesser {
    settings.push(ladder("{at}", [0, u32(value)]))
    costs.push([0, cost])
  }

  var game = Game.new(budget, settings, options: Options { first_wait: 10 })
  game.study(costs)
  game.set_level("best", "0")
  if has_failed { game.fail_next_step() }
  start = game.frame
  log = game.play_to(start + 500, Scene { base: budget - (spare + filled) * 1ms, costs })
  expect frames_of(log, "best=") == [start + 80]
}

// Returns the first change, if any, once "A" is off, its first step has failed, and the frames have
// 5ms of their 100ms to spare. `a_costs` has just the levels of "A" that were measured, and "B" is
// measured and on.
fn first_try(a_values: [u32], a_costs: List<Int>, b_value: u32, b_cost: Int) -> Text? {
  var game = Game.new(budget, [ladder("A", a_values), ladder("B", [0, b_value])])
  game.set_level("A", "{a_costs.size - 1}")
  game.study([a_costs, [0, b_cost]])
  game.set_level("A", "0")
  game.fail_next_step()
  game.run_to(2421, (_, _) => 95ms).first()
}

// The step fails in frame 421, and is due for a recheck 960 frames later.
const tried = "1381: A=1 room_to_spare"

test "a failed step that isn't expected to overrun still needs the headroom" {
  expect first_try([0, 100], [0, 5], b_value: 1, b_cost: 20) is none
  expect first_try([0, 100], [0, 6], b_value: 1, b_cost: 20) == tried
}

test "a failed step isn't tried unless the others can save all that it overruns by" {
  expect first_try([0, 100], [0, 25], b_value: 1, b_cost: 20) == tried
  expect first_try([0, 100], [0, 26], b_value: 1, b_cost: 20) is none
}

test "a failed step isn't tried if it would then be the one to go" {
  expect first_try([0, 60], [0, 6], b_value: 9, b_cost: 1) == tried
  expect first_try([0, 60], [0, 6], b_value: 11, b_cost: 1) is none
}

test "steps that come back together count only the costs that are known" {
  expect first_try([0, 1, 2], [0, 5], b_value: 50, b_cost: 1) == tried
  expect first_try([0, 1, 2], [0, 6], b_value: 50, b_cost: 1) is none
  expect first_try([0, 1, 100], [0, 6], b_value: 50, b_cost: 1) is none
  expect first_try([0, 1, 101], [0, 6], b_value: 50, b_cost: 1) == tried
}

test "steps that come back together don't pay for each other" {
  expect first_try([0, 100, 101], [0, 4, 30], b_value: 900, b_cost: 30) is none
  expect first_try([0, 100, 101], [0, 4, 30], b_value: 9, b_cost: 30) == tried
}

test "a step that's pinned, or that the better one needs, can't pay for it" {
  (is_pinned, is_needed) = each((false, false), (true, false), (false, true))
  costs: List<List<Int>> = [[0, 20], [0, 30]]
  dependencies = [needs("A", 1, "B", if is_needed { 1 } else { 0 })]
  var game = Game.new(budget, [ladder("A", [0, 100]), ladder("B", [0, 1])], dependencies)
  game.study(costs)
  game.set_level("A", "0")
  game.fail_next_step()
  if is_pinned { _ = game.pin("B", "1") }
  expect game.play_to(2421, Scene { base: 65ms, costs }).is_empty() == (is_pinned or is_needed)
}

test "a failed step sits out just its own wait once the scene is lighter by more than the headroom" {
  (base, back_at) = each((4ms, 34_700), (8399us, 34_700), (8400us, 61_580))
  var game = one_setting()
  log = game.run_to(63_000, (number, on) => {
    if number <= 32_000 { 10ms + on[0] * 14ms } else { base + on[0] * 2ms }
  })

  expect frames_of(log, "A=1") == [980, 1960, 3900, 7760, 15_460, 30_840, back_at]
  expect frames_of(log, "A=0") == [20, 1000, 1980, 3920, 7780, 15_480, 30_860]
}

type Stay = Int where 300 <= it <= 2000

test "after a heavy scene, failed steps that now fit are back within about the longest wait" (
  steps: [(Gain, Cost); 3],
  spare: Cost,
  relief: Cost,
  stay: Stay,
) {
  options = Options { window: 4, tolerated: 1, first_wait: 10, longest_wait: 80 }
  settings = List.filled_by(3, at => ladder("{at}", [0, u32(steps[at].0)]))
  var game = Game.new(budget, settings, options: options)

  // Each step is too slow for the heavy scene, which lasts until they've all been tried and undone.
  costs = List<List<Int>>.filled_by(3, at => [0, 60 + steps[at].1])
  heavy = Scene { base: 90ms - spare * 1ms, costs }
  _ = game.play_to(stay, heavy)
  while game.governor.can_lower() { _ = game.play_to(game.frame + 1, heavy) }

  // The scene is still lighter by more than the headroom once two of the steps are back.
  light = Scene { base: heavy.base - 12ms - relief * 1ms, costs: [[0, 1], [0, 1], [0, 1]] }
  _ = game.play_to(game.frame + options.longest_wait + 3 * options.window, light)
  expect game.levels() == [1, 1, 1]
}

test "a step that fails in the lighter scene too goes back to the longer time" {
  var game = one_setting()
  log = game.run_to(4000, (number, on) => {
    on[0] * 14ms + if number <= 1000 { 10ms } else { 4ms }
  })

  expect frames_of(log, "A=1") == [980, 1120, 3060]
}

test "a scene that was only lighter for a while doesn't shorten the time" {
  var game = one_setting()
  log = game.run_to(2000, (number, on) => {
    on[0] * 14ms + if 1000 < number <= 1100 { 4ms } else { 10ms }
  })

  expect frames_of(log, "A=1") == [980, 1960]
}

test "a step that gets cheaper while the rest of the frame doesn't waits the longer time" {
  var game = one_setting()
  log = game.run_to(4000, (number, on) => {
    10ms + on[0] * if number <= 1000 { 14ms } else { 1ms }
  })

  expect frames_of(log, "A=1") == [980, 1960]
}

test "a lighter scene doesn't hurry the recheck of a step that hasn't failed" {
  var game = one_setting()
  log = game.run_to(1000, (number, on) => {
    on[0] * 14ms + if number <= 40 { 10ms } else { 4ms }
  })

  expect frames_of(log, "A=1") == [980]
}

test "a step that comes back can use up what made the scene lighter for the others" {
  options = Options { window: 4, tolerated: 1, first_wait: 10, longest_wait: 80 }
  var game = Game.new(budget, List.filled_by(3, at => ladder("{at}", [0, 0])), [], options)
  _ = game.play_to(300, Scene { base: 89ms, costs: [[0, 61], [0, 71], [0, 80]] })
  light = Scene { base: 78ms, costs: [[0, 1], [0, 1], [0, 1]] }
  _ = game.play_to(392, light)
  expect game.levels() == [1, 0, 0]
  _ = game.play_to(392 + 8 * 80, light)
  expect game.levels() == [1, 1, 1]
}

test "a step that's expected to fit comes before a better one that's only due for a recheck" {
  costs: List<List<Int>> = [[0, 60], [0, 5]]
  var game = Game.new(100ms, [ladder("a", [0, 900]), ladder("b", [0, 1])])
  game.start_low(costs)
  expect game.play_to(1600, Scene { base: 101ms, costs }).is_empty()
  expect game.play_to(1640, Scene { base: 50ms, costs })
    == ["1620: b=1 room_to_spare", "1640: a=1 room_to_spare"]
}

fn one_shared_step(later_gpu: Duration) -> List<Text> {
  var game = cpu_and_gpu([ladder("S", [0, 10])])
  game.run_lanes_to(5000, (number, on) => {
    cpu = if number <= 40 { 15ms } else { 6ms }
    gpu = if number <= 200 { 11ms } else { later_gpu }
    [cpu + on[0] * 3ms, gpu + on[0] * 4ms]
  })
}

test "a step is expected to fit only if it fits in all its lanes" {
  expect one_shared_step(10_400us) == ["20: S=0 over_budget", "220: S=1 room_to_spare"]
}

test "a step may fit in one lane and be rechecked in another, if that lane allows it" {
  expect one_shared_step(10_401us) == ["20: S=0 over_budget", "980: S=1 room_to_spare"]
  expect one_shared_step(17ms) == ["20: S=0 over_budget"]

  // Without free headroom, it's only tried until it has failed.
  expect one_shared_step(15ms)
    == ["20: S=0 over_budget", "980: S=1 room_to_spare", "1000: S=0 failed_upgrade"]
}

test "a lane's recheck doesn't wait for a step that fits in another lane" {
  settings = [ladder("P1", [0, 1]), ladder("P2", [0, 5]), ladder("R", [0, 99])]
  var game = cpu_and_gpu(settings, [needs("R", 1, "P1", 1)])

  // R fails twice, so it won't be due for a recheck for 1920 frames.
  expect game.run_lanes_to(143, (_, on) => [6ms, 6ms + on[2] * 54ms]).size == 5
  log = game.run_lanes_to(1363, (number, on) => [
    (if number <= 1343 { 17ms } else { 8ms }) + (on[0] + on[1]) * 10ms,
    6ms,
  ])

  expect log == ["163: P1=0 over_budget", "183: P2=0 over_budget", "1363: P1=1 room_to_spare"]
}
