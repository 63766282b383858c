import ../governor { Governor, Options }
import ./helpers { Scene, described, ladder, levels, needs, play, run, study }

// Measures every step, and leaves each setting at its lowest level.
fn start_low(edit governor: Governor, costs: [List<Int>]) {
  study(edit governor, costs)
  _ = play(edit governor, Scene { base: 101ms, costs }, 200)
  expect levels(governor).sum() == 0
}

test "quality comes back a step at a time, with the most value per unit of time first" {
  costs: List<List<Int>> = [[0, 9], [0, 1], [0, 2]]
  var governor =
    Governor.new(100ms, [ladder("a", [0, 9]), ladder("b", [0, 2]), ladder("c", [0, 6])])
  start_low(edit governor, costs)
  expect play(edit governor, Scene { base: 50ms, costs }, 200)
    == ["20: c=1 room_to_spare", "40: b=1 room_to_spare", "60: a=1 room_to_spare"]
}

test "an upgrade has to leave the headroom free, or its own cost if that's less" {
  (cost, base, fits) =
    each((20, 70, true), (20, 71, false), (2, 96, true), (2, 97, false), (0, 100, true))
  costs: List<List<Int>> = [[0, cost]]
  var governor = Governor.new(100ms, [ladder("a", [0, 1])])
  start_low(edit governor, costs)
  _ = play(edit governor, Scene { base: base * 1ms, costs }, 100)
  expect (levels(governor) == [1]) == fits
}

test "a worthless step comes back first if a valuable one needs it" {
  costs: List<List<Int>> = [[0, 10], [0, 10], [0, 15]]
  var governor = Governor.new(
    100ms,
    [ladder("depth", [0, 0]), ladder("mirrors", [0, 50]), ladder("fog", [0, 5])],
    [needs("mirrors", 1, "depth", 1)],
  )

  start_low(edit governor, costs)
  expect play(edit governor, Scene { base: 65ms, costs }, 200)
    == ["20: depth=1 room_to_spare", "40: mirrors=1 room_to_spare"]
}

test "a cost that's out of date is checked again" {
  var governor = Governor.new(100ms, [ladder("a", [0, 1])])
  start_low(edit governor, [[0, 80]])
  expect play(edit governor, Scene { base: 50ms, costs: [[0, 10]] }, 2000)
    == ["780: a=1 room_to_spare"]
  expect governor.cost("a", "1") == 45ms
}

test "a step that has failed isn't tried again while there's no room" {
  var governor = Governor.new(100ms, [ladder("a", [0, 1])])
  start_low(edit governor, [[0, 80]])
  expect play(edit governor, Scene { base: 91ms, costs: [[0, 80]] }, 5000)
    == ["780: a=1 room_to_spare", "800: a=0 failed_upgrade"]
}

// Returns the number of frames that setting "a" spends at level 0, for each time that it goes back
// up. `frame` is given its level, and how many frames it has been there.
fn times_off(edit governor: Governor, frames: Int, frame: fn(Size, Int) -> Duration) -> List<Int> {
  var times = List<Int>(), level = levels(governor)[0], age = 0
  for _ in 0..frames {
    changes = governor.report(frame(level, age))
    age += 1
    if changes.first() is some(change) {
      if change.index == 1 { times.push(age) }
      level = change.index
      age = 0
    }
  }

  times
}

fn impatient(emergency: Duration = 30ms, forgive_hitches: Bool = true) -> Governor {
  options = Options {
    emergency,
    window: 5,
    tolerated: 1,
    first_wait: 10,
    longest_wait: 80,
    probation: 50,
    forgive_hitches,
  }

  Governor.new(10ms, [ladder("a", [0, 1])], options: options)
}

test "an upgrade that's too slow is undone, and waits twice as long each time" {
  var governor = impatient()
  times = times_off(edit governor, 2000, (level, _) => if level == 1 { 12ms } else { 5ms })
  expect times == [80, 80, 160, 320, 640, 640]
}

test "an upgrade that goes wrong during its probation has failed too" {
  var governor = impatient()
  times =
    times_off(edit governor, 500, (level, age) => if level == 1 and age >= 20 { 11ms } else { 1ms })
  expect times == [80, 10, 20, 40, 80, 80]
}

test "an upgrade that causes an emergency has failed too, unless it's forgiven" {
  forgive_hitches = each(false, true)
  var governor = impatient(forgive_hitches: forgive_hitches)
  delay = each(0, 20)
  times = times_off(edit governor, 260 + 6 * delay, (level, age) => if level == 1 and age >= delay {
    31ms
  } else {
    1ms
  })

  // After its measurement, the step's own hitch can't be told from an autosave.
  if forgive_hitches and delay > 0 {
    expect times[1..] == [5; 13]
  } else {
    expect times[1..] == [10, 20, 40, 80, 80]
  }
}

test "an upgrade that lasts clears its failures, and so does a pin" {
  var governor = impatient()
  _ = times_off(edit governor, 2000, (level, _) => if level == 1 { 12ms } else { 5ms })
  if each(true, false) {
    _ = governor.pin("a", "1")
    governor.unpin("a")
  } else {
    _ = times_off(edit governor, 1000, (_, _) => 1ms)
  }

  expect levels(governor) == [1]
  _ = times_off(edit governor, 20, (_, _) => 11ms)
  expect levels(governor) == [0]
  expect play(edit governor, Scene { base: 0ms, costs: [[0, 0]] }, 10).size == 1
}

test "an upgrade isn't undone if it's pinned during its measurement" {
  costs: List<List<Int>> = [[0, 5], [0, 5]]
  var governor = Governor.new(100ms, [ladder("a", [0, 9]), ladder("b", [0, 1])])
  start_low(edit governor, costs)
  _ = play(edit governor, Scene { base: 50ms, costs }, 40)
  expect governor.pin("b", "1").is_empty()
  expect play(edit governor, Scene { base: 95ms, costs }, 20) == ["20: a=0 over_budget"]
}

test "an upgrade that doesn't fit is kept only if what would pay for it is worth less" {
  (value, outcome) = each((11, "b=0 over_budget"), (10, "a=0 failed_upgrade"))
  costs: List<List<Int>> = [[0, 20], [0, 30]]
  var governor = Governor.new(100ms, [ladder("a", [0, u32(value)]), ladder("b", [0, 10])])
  study(edit governor, costs)
  _ = governor.pin("a", "0")
  governor.unpin("a")
  expect play(edit governor, Scene { base: 55ms, costs }, 1500)
    == ["960: a=1 room_to_spare", "980: {outcome}"]
}

// README.md gives this as a limit.
test "a late upgrade is undone if it would be the one to go, though a lesser step could pay" {
  (value, outcome) = each((6, "1020: A=0 failed_upgrade"), (5, "1020: B=0 over_budget"))
  var governor = Governor.new(16ms, [ladder("A", [0, 100]), ladder("B", [0, u32(value)])])
  log = run(edit governor, 1020, (number, on) => {
    5700us + on[0] * 10ms + on[1] * 500us + if number <= 100 { 11ms } else { 0s }
  })

  expect log[2..] == ["120: B=1 room_to_spare", "1000: A=1 room_to_spare", outcome]
}

test "every upgrade that an emergency gives up has failed" {
  options = Options { window: 5, first_wait: 100, forgive_hitches: false }
  var governor = Governor.new(10ms, [ladder("a", [0, 1, 2])], options: options)
  light = Scene { base: 1ms, costs: [[0, 0, 0]] }
  _ = governor.report(10s)
  expect play(edit governor, light, 15) == ["5: a=1 room_to_spare", "10: a=2 room_to_spare"]
  expect described(governor.report(10s)) == "a=0 emergency"
  expect play(edit governor, light, 105) == ["100: a=1 room_to_spare", "105: a=2 room_to_spare"]

  // The upper step's failure only shows now, since its second wait is twice as long.
  expect described(governor.report(10s)) == "a=1 emergency"
  expect play(edit governor, light, 300) == ["200: a=2 room_to_spare"]
}

test "a pin leaves the wait of a step that it doesn't move" {
  options = Options { window: 5, first_wait: 100 }
  var governor = Governor.new(10ms, [ladder("a", [0, 1, 2]), ladder("b", [0, 1])], options: options)
  light = Scene { base: 1ms, costs: [[0, 0, 0], [0, 0]] }
  _ = governor.pin("a", "1")
  governor.unpin("a")
  expect play(edit governor, light, 5) == ["5: a=2 room_to_spare"]
  expect described(governor.report(10s)) == "a=1 emergency"

  // These move another setting, a lower step of the same one, and nothing at all.
  (setting, level) = each(("b", "0"), ("a", "0"), ("a", "1"))
  _ = governor.pin(setting, level)
  governor.unpin("a")
  expect play(edit governor, light, 200).last() == "100: a=2 room_to_spare"
}

test "of the steps that a valuable one needs, the best comes back first" {
  (fog_cost, first, second) = each((1, "fog", "depth"), (4, "depth", "fog"))
  costs: List<List<Int>> = [[0, 1], [0, fog_cost], [0, 1]]
  var governor = Governor.new(
    100ms,
    [ladder("depth", [0, 2]), ladder("fog", [0, 4]), ladder("rays", [0, 90])],
    [needs("rays", 1, "depth", 1), needs("rays", 1, "fog", 1)],
  )

  start_low(edit governor, costs)
  expect play(edit governor, Scene { base: 50ms, costs }, 100)
    == ["20: {first}=1 room_to_spare", "40: {second}=1 room_to_spare", "60: rays=1 room_to_spare"]
}

test "a step that's expected to fit comes before a better one that's only due for a recheck" {
  costs: List<List<Int>> = [[0, 60], [0, 5]]
  var governor = Governor.new(100ms, [ladder("a", [0, 900]), ladder("b", [0, 1])])
  start_low(edit governor, costs)
  expect play(edit governor, Scene { base: 101ms, costs }, 1000).is_empty()
  expect play(edit governor, Scene { base: 50ms, costs }, 40)
    == ["20: b=1 room_to_spare", "40: a=1 room_to_spare"]
}

test "between equal rates, the less valuable step goes first and comes back last" {
  (a, b, less, more) = each((1, 2, "a", "b"), (2, 1, "b", "a"))
  costs: List<List<Int>> = [[0, 3 * a], [0, 3 * b]]
  var governor = Governor.new(100ms, [ladder("a", [0, u32(a)]), ladder("b", [0, u32(b)])])
  study(edit governor, costs)
  expect play(edit governor, Scene { base: 101ms, costs }, 60)
    == ["20: {less}=0 over_budget", "40: {more}=0 over_budget"]
  expect play(edit governor, Scene { base: 50ms, costs }, 60)
    == ["20: {more}=1 room_to_spare", "40: {less}=1 room_to_spare"]
}

// It's the least wait that doubles, as rule 8 in NOTES.md says.
test "a failing upgrade is tried sooner once it's expected to fit, but still sits out its wait" {
  var governor = impatient(emergency: 1s)
  _ = play(edit governor, Scene { base: 5ms, costs: [[0, 200]] }, 10)
  expect governor.cost("a", "1") == 200ms

  // Two frames in each five are late, but the median is no slower, so the estimate halves as the
  // step comes back, and again as it's undone. After three tries it's about 3ms, which fits.
  times =
    times_off(edit governor, 700, (level, age) => if level == 1 and age < 2 { 11ms } else { 1ms })
  expect times == [75, 80, 160, 40, 80, 80, 80]
}

test "a valuable level is found however many levels up it is" {
  costs: List<List<Int>> = [[0, 1, 2, 3, 4], [0, 1]]
  var governor = Governor.new(100ms, [ladder("a", [0, 0, 0, 0, 90]), ladder("b", [0, 1])])
  start_low(edit governor, costs)
  _ = play(edit governor, Scene { base: 50ms, costs }, 80)
  expect levels(governor) == [4, 0]
}

test "an unmeasured upgrade is ranked by its share of the typical frame, and not of a slow one" {
  (typical, first) = each((20ms, "a"), (40ms, "b"))
  var governor = Governor.new(100ms, [ladder("a", [0, 10]), ladder("b", [0, 10])])
  _ = governor.pin("a", "0")
  _ = play(edit governor, Scene { base: 101ms, costs: [[0, 0], [0, 15]] }, 40)
  governor.unpin("a")
  expect governor.cost("a", "1") is none and governor.cost("b", "1") == 15ms

  for at in 0..19 {
    _ = governor.report(if at < 3 { 60ms } else { typical })
  }

  expect described(governor.report(typical)) == "{first}=1 room_to_spare"
}

test "upgrades that keep failing don't keep out one that fits" {
  // A dashboard refreshes every six seconds, so its longest wait is a minute.
  var governor = Governor.new(
    100ms,
    [ladder("map", [0, 50]), ladder("chart", [0, 40]), ladder("labels", [0, 5])],
    options: Options { window: 5, first_wait: 1, longest_wait: 10 },
  )

  _ = play(edit governor, Scene { base: 20ms, costs: [[0, 400], [0, 400], [0, 1]] }, 10_000)
  expect governor.level("labels") == "1"
}
