// An upgrade that's lost to a passing hitch is forgiven, and any other failure has to wait.

import ../governor { Options }
import ./games { Game, cpu_and_gpu, one_setting, p_and_r, with_p_and_r }
import ./helpers { Scene, frames_of, ladder, needs }
import ./worlds { Rung, World, budget }

fn autosaving(number: Int, on: [Size]) -> Duration {
  if number % 300 == 0 { 60ms } else { 6ms + on[0] * 2ms }
}

test "quality comes back a window after each autosave" {
  var game = one_setting()
  log = game.run_to(3020, autosaving)
  expect frames_of(log, "A=0") == List.filled_by(10, at => 300 * at + 300)
  expect frames_of(log, "A=1") == List.filled_by(10, at => 300 * at + 320)
}

test "nothing is forgiven when forgive_hitches is false" {
  var game = one_setting(Options { forgive_hitches: false })
  expect frames_of(game.run_to(3020, autosaving), "A=1") == [320, 720, 1140, 1680, 2760]
}

test "quality comes back a window after each burst of late frames" {
  var game = one_setting()
  log = game.run_to(1200, (number, on) => {
    if number > 300 and 1 <= number % 300 <= 6 { 20ms } else { 6ms + on[0] * 2ms }
  })

  expect frames_of(log, "A=0") == [323, 623, 923]
  expect frames_of(log, "A=1") == [343, 643, 943]
}

test "an upgrade that causes an emergency during its measurement isn't forgiven" {
  var game = one_setting()
  log = game.run_to(2000, (_, on) => if on[0] == 1 { 60ms } else { 6ms })
  expect frames_of(log, "A=1") == [21, 142, 383, 864, 1825]
  expect frames_of(log, "A=0") == [1, 22, 143, 384, 865, 1826]
}

test "an upgrade that makes most frames late after a while isn't forgiven" {
  var game = one_setting(), frames_on = 0
  log = game.run_to(2500, (number, on) => {
    frames_on = if on[0] == 1 { frames_on + 1 } else { 0 }
    if number == 1 { 60ms } else if frames_on > 100 { 20ms } else { 6ms + on[0] * 2ms }
  })

  expect frames_of(log, "A=1") == [21, 264, 2307]
  expect frames_of(log, "A=0") == [1, 144, 387, 2430]
}

fn scene_of(base: Duration) -> Scene { Scene { base, costs: [[0, 2], [0, 0]] } }

// A comes back at frame 21, and B is pinned off.
fn just_upgraded() -> Game {
  var game = Game.new(16ms, [ladder("A", [0, 10]), ladder("B", [0, 1])])
  _ = game.report(1s)
  _ = game.pin("B", "0")
  expect game.play_to(21, scene_of(6ms)) == ["21: A=1 room_to_spare"]
  game
}

// The same, once A has been measured on time, and then lost to a hitch in frame 42.
fn just_lost() -> Game {
  var game = just_upgraded()
  expect game.play_to(41, scene_of(6ms)).is_empty()
  expect game.report(60ms).size == 1
  game
}

// Returns how many more light frames it takes for A to come back.
fn time_to_return(take game: Game) -> Int? {
  start = game.frame
  (try frames_of(game.play_to(start + 1000, scene_of(6ms)), "A=1").first()) - start
}

test "only the next full window counts, and it needs room for the cost and the whole headroom" {
  (base, is_forgiven) = each((12_400us, true), (12_401us, false), (17ms, false))
  var game = just_lost()
  log = game.play_to(62, scene_of(base))
  if is_forgiven {
    expect log == ["62: A=1 room_to_spare"]
  } else {
    expect time_to_return(game) == 100
  }
}

test "a step that costs less than the headroom needs the whole headroom to be forgiven" {
  (base, back_at) = each((14_400us, 62), (14_401us, 162))
  var game = just_upgraded()
  _ = game.run_to(42, (number, _) => if number == 42 { 60ms } else { 6ms })
  expect game.run_to(172, (_, _) => base) == ["{back_at}: A=1 room_to_spare"]
}

test "a hitch in the last frame of a measurement isn't forgiven, and one in the next frame is" {
  (measured, back_after) = each((19, 120), (20, 20))
  var game = just_upgraded()
  _ = game.play_to(21 + measured, scene_of(6ms))
  _ = game.report(60ms)
  expect time_to_return(game) == back_after
}

test "a late window is a hitch only if its median frame is within the budget" {
  (median, back_after) = each((16ms, 20), (16_001us, 120))
  var game = just_upgraded()
  _ = game.play_to(41, scene_of(6ms))
  expect game.run_to(64, (number, _) => if number <= 47 { 20ms } else { median })
    == ["64: A=0 over_budget"]
  expect time_to_return(game) == back_after
}

test "an upgrade isn't forgiven if a pin cut its measurement short" {
  var game = just_upgraded()
  _ = game.pin("B", "1")
  _ = game.play_to(121, scene_of(6ms))
  _ = game.report(60ms)
  expect time_to_return(game) == 120
}

test "an upgrade that was kept after a late measurement isn't forgiven" {
  var game = just_upgraded()
  _ = game.pin("A", "1")
  _ = game.run_to(121, (number, _) => if number <= 24 { 20ms } else { 8ms })
  game.unpin("A")
  _ = game.report(60ms)
  expect time_to_return(game) == 120
}

test "a second hitch or a pin only puts off the window that forgives" {
  var game = just_lost()
  _ = game.play_to(52, scene_of(6ms))
  _ = if each(true, false) { game.report(60ms) } else { game.pin("B", "1") }
  expect time_to_return(game) == 20
}

test "forgiving forgets the earlier failures, and doesn't excuse the next" {
  var game = one_setting()
  log = game.run_to(700, (number, _) => {
    if [1, 22, 143, 500, 521].has(number) { 60ms } else { 6ms }
  })

  expect frames_of(log, "A=1") == [21, 142, 383, 520, 641]
}

test "each step that a hitch takes is judged by itself" {
  var game = Game.new(100ms, [ladder("A", [0, 9]), ladder("B", [0, 2]), ladder("C", [0, 1])])
  costs: List<List<Int>> = [[0, 20], [0, 20], [0, 21]]
  light = Scene { base: 10ms, costs }
  _ = game.report(10s)
  expect game.play_to(81, light).size == 3
  expect game.report(10s).size == 3

  // There's room for either of the first two, though not for both, and none for the third.
  expect game.play_to(102, Scene { base: 70ms, costs }) == ["102: A=1 room_to_spare"]
  expect game.play_to(302, light) == ["122: B=1 room_to_spare", "202: C=1 room_to_spare"]
}

// A longer burst would make most of a window late, and a shorter calm couldn't restore eight steps.
type Length = Int where 1 <= it <= 12
type Calm = Int where 250 <= it <= 700

data Hitch { is_emergency: Bool, length: Length, calm: Calm }

test "a scene that fits gets all its quality back after every hitch" (
  world: World,
  hitches: [Hitch; 6],
  settle: Rung,
) {
  var game = Game { governor: world.governor_with(Options { settle }) else return }

  // The highest quality leaves exactly the headroom free.
  scene = world.scene(0s)
  base = budget - 10ms - scene.frame([2, 2, 2, 2]) / 2
  _ = game.run_to(100, (_, on) => base + scene.frame(on) / 2)
  for hitch in hitches {
    slow = budget * if hitch.is_emergency { 4 } else { 2 }
    _ = game.run_to(game.frame + hitch.length, (_, _) => slow)
    _ = game.run_to(game.frame + hitch.calm, (_, on) => base + scene.frame(on) / 2)
    expect game.levels() == [2, 2, 2, 2]
  }
}

test "a lane that a step doesn't work in has no say in forgiving it" {
  var game = p_and_r()
  log = game.run_lanes_to(1000, (number, on) => {
    with_p_and_r(18ms, if number % 300 == 0 { 60ms } else { 6ms }, on)
  })

  expect frames_of(log, "R=1") == [320, 620, 920]
}

test "each of a step's lanes needs room for its cost there and the headroom" {
  (gpu, is_forgiven) = each((10_400us, true), (10_401us, false))
  var game = cpu_and_gpu([ladder("S", [0, 10])])
  log = game.run_lanes_to(700, (number, on) => [
    if number % 300 == 0 { 60ms } else { 12ms + on[0] * 2ms },
    (if number > 600 { gpu } else { 6ms }) + on[0] * 4ms,
  ])

  expect frames_of(log, "S=1").last() == if is_forgiven { 620 } else { 320 }
}

// R needs P, and comes back at 21. Then cpu is late in the frames from `first` to `last`.
fn with_late_cpu(first: Int, last: Int) -> List<Text> {
  var game = p_and_r([needs("R", 1, "P", 1)])
  log = game.run_lanes_to(1000, (number, on) => {
    cpu = if first <= number <= last { 18ms } else { 6ms }
    with_p_and_r(cpu, if number == 1 { 60ms } else { 6ms }, on)
  })

  expect log[..2] == ["1: R=0 emergency", "21: R=1 room_to_spare"]
  log[2..]
}

test "the median that makes a hitch is that of the lane served" {
  expect with_late_cpu(102, 107) == ["124: R=0 over_budget", "144: R=1 room_to_spare"]
  expect with_late_cpu(102, 124) == ["124: R=0 over_budget", "244: R=1 room_to_spare"]
}

test "an upgrade that another lane ends in its measurement isn't forgiven" {
  expect with_late_cpu(30, 32) == ["41: R=0 over_budget", "161: R=1 room_to_spare"]
}

// Frames 301, 601 and so on each begin a stutter of this many frames.
fn with_stutters(length: Int) -> List<Text> {
  var game = one_setting()
  game.run_to(5000, (number, on) => {
    if number > 300 and 1 <= number % 300 <= length { 20ms } else { 6ms + on[0] * 2ms }
  })
}

// README.md gives this as a limit.
test "regular stutters that reach the median are no hitches, and keep a light scene low" {
  long = with_stutters(13)
  expect frames_of(long, "A=0") == [323, 1523, 2723, 4823]
  expect frames_of(long, "A=1") == [1283, 2483, 4643]

  short = with_stutters(12)
  expect frames_of(short, "A=0") == List.filled_by(16, at => 300 * at + 323)
  expect frames_of(short, "A=1") == List.filled_by(16, at => 300 * at + 343)
}
