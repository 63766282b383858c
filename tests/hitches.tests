// An upgrade that's lost to a passing hitch is forgiven, and any other failure has to wait.

import ../governor { Governor, Options }
import ./helpers { frames_of, ladder, levels, run }
import ./worlds { Rung, World, budget }

fn one_setting(options: Options = Options {}) -> Governor {
  Governor.new(16ms, [ladder("a", [0, 10])], options: options)
}

fn autosaving(number: Int, on: [Size]) -> Duration {
  if number % 300 == 0 { 60ms } else { 6ms + on[0] * 2ms }
}

test "quality comes back a window after each autosave" {
  var governor = one_setting()
  log = run(edit governor, 3020, autosaving)
  expect frames_of(log, "a=0") == List.filled_by(10, at => 300 * at + 300)
  expect frames_of(log, "a=1") == List.filled_by(10, at => 300 * at + 320)
}

test "quality comes back a window after each burst of late frames" {
  var governor = one_setting()
  log = run(edit governor, 1200, (number, on) => {
    if number > 300 and 1 <= number % 300 <= 6 { 20ms } else { 6ms + on[0] * 2ms }
  })

  expect frames_of(log, "a=0") == [323, 623, 923]
  expect frames_of(log, "a=1") == [343, 643, 943]
}

test "an upgrade that causes an emergency during its measurement isn't forgiven" {
  var governor = one_setting()
  log = run(edit governor, 2000, (_, on) => if on[0] == 1 { 60ms } else { 6ms })
  expect frames_of(log, "a=1") == [21, 142, 383, 864, 1825]
  expect frames_of(log, "a=0") == [1, 22, 143, 384, 865, 1826]
}

test "an upgrade that makes most frames late after a while isn't forgiven" {
  var governor = one_setting(), frames_on = 0
  log = run(edit governor, 2500, (number, on) => {
    frames_on = if on[0] == 1 { frames_on + 1 } else { 0 }
    if number == 1 { 60ms } else if frames_on > 100 { 20ms } else { 6ms + on[0] * 2ms }
  })

  expect frames_of(log, "a=1") == [21, 264, 2307]
  expect frames_of(log, "a=0") == [1, 144, 387, 2430]
}

// A longer burst would make most of a window late, and a shorter calm couldn't restore eight steps.
type Length = Int where 1 <= it <= 12
type Calm = Int where 250 <= it <= 700

data Hitch { is_emergency: Bool, length: Length, calm: Calm }

test "a scene that fits gets all its quality back after every hitch" (
  world: World,
  hitches: [Hitch; 6],
  settle: Rung,
) {
  var governor = world.governor_with(Options { settle }) else return

  // The highest quality leaves exactly the headroom free.
  scene = world.scene(0s)
  base = budget - 10ms - scene.frame([2, 2, 2, 2]) / 2
  _ = run(edit governor, 100, (_, on) => base + scene.frame(on) / 2)
  for hitch in hitches {
    _ = run(edit governor, hitch.length, (_, _) => budget * if hitch.is_emergency { 4 } else { 2 })
    _ = run(edit governor, hitch.calm, (_, on) => base + scene.frame(on) / 2)
    expect levels(governor) == [2, 2, 2, 2]
  }
}
