// An upgrade that's lost to a passing hitch is forgiven, and any other failure has to wait.

import ../governor { Governor, Options }
import ./helpers { Scene, frames_of, ladder, levels, play, run }
import ./worlds { Rung, World, budget }

fn one_setting(options: Options = Options {}) -> Governor {
  Governor.new(16ms, [ladder("a", [0, 10])], options: options)
}

fn autosaving(number: Int, on: [Size]) -> Duration {
  if number % 300 == 0 { 60ms } else { 6ms + on[0] * 2ms }
}

test "quality comes back a window after each autosave" {
  var governor = one_setting()
  log = run(edit governor, 3020, autosaving)
  expect frames_of(log, "a=0") == List.filled_by(10, at => 300 * at + 300)
  expect frames_of(log, "a=1") == List.filled_by(10, at => 300 * at + 320)
}

test "nothing is forgiven when forgive_hitches is false" {
  var governor = one_setting(Options { forgive_hitches: false })
  expect frames_of(run(edit governor, 3020, autosaving), "a=1") == [320, 720, 1140, 1680, 2760]
}

test "quality comes back a window after each burst of late frames" {
  var governor = one_setting()
  log = run(edit governor, 1200, (number, on) => {
    if number > 300 and 1 <= number % 300 <= 6 { 20ms } else { 6ms + on[0] * 2ms }
  })

  expect frames_of(log, "a=0") == [323, 623, 923]
  expect frames_of(log, "a=1") == [343, 643, 943]
}

test "an upgrade that causes an emergency during its measurement isn't forgiven" {
  var governor = one_setting()
  log = run(edit governor, 2000, (_, on) => if on[0] == 1 { 60ms } else { 6ms })
  expect frames_of(log, "a=1") == [21, 142, 383, 864, 1825]
  expect frames_of(log, "a=0") == [1, 22, 143, 384, 865, 1826]
}

test "an upgrade that makes most frames late after a while isn't forgiven" {
  var governor = one_setting(), frames_on = 0
  log = run(edit governor, 2500, (number, on) => {
    frames_on = if on[0] == 1 { frames_on + 1 } else { 0 }
    if number == 1 { 60ms } else if frames_on > 100 { 20ms } else { 6ms + on[0] * 2ms }
  })

  expect frames_of(log, "a=1") == [21, 264, 2307]
  expect frames_of(log, "a=0") == [1, 144, 387, 2430]
}

fn steady(base: Duration) -> Scene { Scene { base, costs: [[0, 2], [0, 0]] } }

// Returns a governor that has just restored "a", and has "b" pinned off.
fn just_upgraded() -> Governor {
  var governor = Governor.new(16ms, [ladder("a", [0, 10]), ladder("b", [0, 1])])
  _ = governor.report(1s)
  _ = governor.pin("b", "0")
  expect play(edit governor, steady(6ms), 20) == ["20: a=1 room_to_spare"]
  governor
}

// The same, once "a" has been measured on time and then lost to a hitch.
fn just_lost() -> Governor {
  var governor = just_upgraded()
  expect play(edit governor, steady(6ms), 20).is_empty()
  expect governor.report(60ms).size == 1
  governor
}

// Returns how many light frames it takes for "a" to come back.
fn time_to_return(take governor: Governor) -> Int? {
  frames_of(play(edit governor, steady(6ms), 1000), "a=1").first()
}

test "only the next full window counts, and it needs room for the cost and the whole headroom" {
  (base, is_forgiven) = each((12_400us, true), (12_401us, false), (17ms, false))
  var governor = just_lost()
  log = play(edit governor, steady(base), 20)
  if is_forgiven {
    expect log == ["20: a=1 room_to_spare"]
  } else {
    expect time_to_return(governor) == 100
  }
}

test "a step that costs less than the headroom needs the whole headroom to be forgiven" {
  (base, back_at) = each((14_400us, 20), (14_401us, 120))
  var governor = just_upgraded()
  _ = run(edit governor, 21, (number, _) => if number == 21 { 60ms } else { 6ms })
  expect run(edit governor, 130, (_, _) => base) == ["{back_at}: a=1 room_to_spare"]
}

test "a hitch in the last frame of a measurement isn't forgiven, and one in the next frame is" {
  (measured, back_after) = each((19, 120), (20, 20))
  var governor = just_upgraded()
  _ = play(edit governor, steady(6ms), measured)
  _ = governor.report(60ms)
  expect time_to_return(governor) == back_after
}

test "a late window is a hitch only if its median frame is within the budget" {
  (median, back_after) = each((16ms, 20), (16_001us, 120))
  var governor = just_upgraded()
  _ = play(edit governor, steady(6ms), 20)
  expect run(edit governor, 23, (number, _) => if number <= 6 { 20ms } else { median })
    == ["23: a=0 over_budget"]
  expect time_to_return(governor) == back_after
}

test "an upgrade isn't forgiven if a pin cut its measurement short" {
  var governor = just_upgraded()
  _ = governor.pin("b", "1")
  _ = play(edit governor, steady(6ms), 100)
  _ = governor.report(60ms)
  expect time_to_return(governor) == 120
}

test "an upgrade that was kept after a late measurement isn't forgiven" {
  var governor = just_upgraded()
  _ = governor.pin("a", "1")
  _ = run(edit governor, 100, (number, _) => if number <= 3 { 20ms } else { 8ms })
  governor.unpin("a")
  _ = governor.report(60ms)
  expect time_to_return(governor) == 120
}

test "a second hitch or a pin only puts off the window that forgives" {
  var governor = just_lost()
  _ = play(edit governor, steady(6ms), 10)
  _ = if each(true, false) { governor.report(60ms) } else { governor.pin("b", "1") }
  expect time_to_return(governor) == 20
}

test "forgiving forgets the earlier failures, and doesn't excuse the next" {
  var governor = one_setting()
  log = run(edit governor, 700, (number, _) => {
    if [1, 22, 143, 500, 521].has(number) { 60ms } else { 6ms }
  })

  expect frames_of(log, "a=1") == [21, 142, 383, 520, 641]
}

test "each step that a hitch takes is judged by itself" {
  var governor =
    Governor.new(100ms, [ladder("a", [0, 9]), ladder("b", [0, 2]), ladder("c", [0, 1])])
  costs: List<List<Int>> = [[0, 20], [0, 20], [0, 21]]
  light = Scene { base: 10ms, costs }
  _ = governor.report(10s)
  expect play(edit governor, light, 80).size == 3
  expect governor.report(10s).size == 3

  // There's room for either of the first two, though not for both, and none for the third.
  expect play(edit governor, Scene { base: 70ms, costs }, 20) == ["20: a=1 room_to_spare"]
  expect play(edit governor, light, 200) == ["20: b=1 room_to_spare", "100: c=1 room_to_spare"]
}

// A longer burst would make most of a window late, and a shorter calm couldn't restore eight steps.
type Length = Int where 1 <= it <= 12
type Calm = Int where 250 <= it <= 700

data Hitch { is_emergency: Bool, length: Length, calm: Calm }

test "a scene that fits gets all its quality back after every hitch" (
  world: World,
  hitches: [Hitch; 6],
  settle: Rung,
) {
  var governor = world.governor_with(Options { settle }) else return

  // The highest quality leaves exactly the headroom free.
  scene = world.scene(0s)
  base = budget - 10ms - scene.frame([2, 2, 2, 2]) / 2
  _ = run(edit governor, 100, (_, on) => base + scene.frame(on) / 2)
  for hitch in hitches {
    _ = run(edit governor, hitch.length, (_, _) => budget * if hitch.is_emergency { 4 } else { 2 })
    _ = run(edit governor, hitch.calm, (_, on) => base + scene.frame(on) / 2)
    expect levels(governor) == [2, 2, 2, 2]
  }
}
