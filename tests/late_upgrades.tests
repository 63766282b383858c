// Whether an upgrade that makes frames late is kept or undone.

import ../governor { Assignment, Governor, Options, Setting }
import ./games { Game, cpu_and_gpu, p_and_r, with_p_and_r }
import ./helpers { Scene, ladder, works }
import ./worlds { Gain, budget }

test "an upgrade isn't undone if it's pinned during its measurement" {
  costs: List<List<Int>> = [[0, 5], [0, 5]]
  var game = Game.new(100ms, [ladder("a", [0, 9]), ladder("b", [0, 1])])
  game.start_low(costs)
  _ = game.play_to(640, Scene { base: 50ms, costs })
  expect game.pin("b", "1").is_empty()
  expect game.play_to(660, Scene { base: 95ms, costs }) == ["660: a=0 over_budget"]
}

test "an upgrade that doesn't fit is kept only if what would pay for it is worth less" {
  (value, outcome) = each((11, "b=0 over_budget"), (10, "a=0 failed_upgrade"))
  costs: List<List<Int>> = [[0, 20], [0, 30]]
  var game = Game.new(100ms, [ladder("a", [0, u32(value)]), ladder("b", [0, 10])])
  game.study(costs)
  game.set_level("a", "0")
  expect game.play_to(1900, Scene { base: 55ms, costs })
    == ["1360: a=1 room_to_spare", "1380: {outcome}"]
}

// README.md gives this as a limit.
test "a late upgrade is undone if it would be the one to go, though a lesser step could pay" {
  (value, outcome) = each((6, "1020: A=0 failed_upgrade"), (5, "1020: B=0 over_budget"))
  var game = Game.new(16ms, [ladder("A", [0, 100]), ladder("B", [0, u32(value)])])
  log = game.run_to(1020, (number, on) => {
    5700us + on[0] * 10ms + on[1] * 500us + if number <= 100 { 11ms } else { 0s }
  })

  expect log[2..] == ["120: B=1 room_to_spare", "1000: A=1 room_to_spare", outcome]
}

// README.md gives this as a limit.
test "of steps that come back together, the first is kept or undone by its own value" {
  costs: List<List<Int>> = [[0, 10, 11], [0, 30]]
  var game = Game.new(budget, [ladder("A", [0, 1, 100]), ladder("B", [0, 5])])
  game.study(costs)
  game.set_level("A", "0")
  expect game.play_to(1400, Scene { base: 65ms, costs })
    == ["1360: A=1 room_to_spare", "1380: A=0 failed_upgrade"]
}

test "a late window undoes the upgrade that it measured only if that's in the lane served" {
  (cpu, expected) = each((15ms, "41: R=0 failed_upgrade"), (17ms, "41: P=0 over_budget"))
  var game = p_and_r()
  log = game.run_lanes_to(41, (number, on) => match number {
    1 => [8ms, 60ms]
    2..=21 => [8ms, 6ms]
    else => with_p_and_r(cpu, 14ms, on)
  })

  expect log[2..] == [expected]
}

test "an upgrade has to be worth more than what would pay for it in both lanes together" {
  value: u32 = each(10, 18, 19)
  var game = cpu_and_gpu([ladder("S", [0, value]), ladder("P", [0, 9]), ladder("R", [0, 9])])
  game.set_level("S", "0")
  log = game.run_lanes_to(5000, (_, on) => [
    10ms + on[0] * 4ms + on[1] * 4ms,
    10ms + on[0] * 4ms + on[2] * 4ms,
  ])

  if value == 19 {
    expect log[..3] == ["20: S=1 room_to_spare", "40: P=0 over_budget", "60: R=0 over_budget"]
    expect log.all(line => not line.contains("S=0"))
  } else {
    expect log[..2] == ["20: S=1 room_to_spare", "40: S=0 failed_upgrade"]
    expect log.all(line => line.contains("S="))
  }
}

test "an upgrade that can never fit in one lane costs nothing in the other" {
  var game = cpu_and_gpu([ladder("S", [0, 60]), ladder("P", [0, 5])])
  log = game.run_lanes_to(5000, (_, on) => [11ms + on[0] * 4ms + on[1] * 4ms, 13ms + on[0] * 4ms])

  expect log == [
    "20: P=0 over_budget",
    "40: S=0 over_budget",
    "980: P=1 room_to_spare",
    "1000: S=1 room_to_spare",
    "1020: S=0 failed_upgrade",
    "1980: S=1 room_to_spare",
    "2000: S=0 failed_upgrade",
    "3920: S=1 room_to_spare",
    "3940: S=0 failed_upgrade",
  ]
}

// Returns what becomes of the first setting, which comes back at frame 20 and makes the lanes take
// these times. Nothing has been measured, so the other steps are assumed to share each lane's time.
fn outcome(take game: Game, times: [Duration; 2]) -> Text {
  name = game.governor.recommendation()[0].setting
  game.set_level(name, "0")
  game.run_lanes_to(40, (_, on) => if on[0] == 1 { times } else { [14ms, 14ms] })[1]
}

test "what's given up for the lane furthest over budget counts in the next" {
  (times, expected) = each(
    ([18ms, 17ms], "40: S=0 failed_upgrade"),
    ([17ms, 17ms], "40: S=0 failed_upgrade"),
    ([17ms, 18ms], "40: B=0 over_budget"),
  )

  // B would do for both lanes, but cpu would sooner give up P.
  settings = [ladder("S", [0, 10]), ladder("B", [0, 6]), ladder("P", [0, 5])]
  expect outcome(cpu_and_gpu(settings), times) == expected
}

test "a late lane that the upgrade doesn't work in doesn't count against it" {
  settings = [ladder("P1", [0, 10]), ladder("P2", [0, 6]), ladder("R", [0, 6])]
  expect outcome(cpu_and_gpu(settings), [18ms, 17ms]) == "40: P2=0 over_budget"
}

// README.md gives this as a limit.
test "more may go than was forecast, if another setting works in both lanes" {
  settings = [ladder("S", [0, 8]), ladder("B", [0, 6]), ladder("P", [0, 1]), ladder("R", [0, 5])]
  var game = cpu_and_gpu(settings)
  _ = game.run_lanes_to(200, (_, on) => shared_load(16ms, on))
  for name in ["B", "P", "R"] { game.set_level(name, "1") }

  // P and B would do for both lanes, but once P has gone, gpu is served next.
  log = game.run_lanes_to(1200, (_, on) => shared_load(0s, on))
  expect log.map(line => line.split(' ').list()[1]) == ["S=1", "P=0", "R=0", "B=0"]
}

fn shared_load(extra: Duration, on: [Size]) -> [Duration; 2] {
  [
    extra + 11_500us + on[0] * 4ms + on[1] * 3500us + on[2] * 1ms,
    extra + 8500us + on[0] * 3500us + on[1] * 4ms + on[3] * 3500us,
  ]
}

type Value = Int where 0 <= it <= 80

// A lane's time to spare without the upgrade, and what the upgrade adds, in milliseconds. `others`
// has the value and the cost of each setting that works only there.
data Part { spare: Gain, added: Gain, others: [(Gain, Gain); 2] }

// The upgrade is the first setting, and each lane's two others follow.
fn frame(parts: [Part], on: [Size]) -> List<Duration> {
  List.filled_by(parts.size, lane => {
    Part { spare, added, others } = parts[lane]
    saved = [0, 1].sum(at => (1 - on[1 + 2 * lane + at]) * others[at].1)
    budget + (on[0] * added - spare - saved) * 1ms
  })
}

test "with the costs known, trying an upgrade never leaves a scene that was on time worse off" (
  value: Value,
  parts: [Part; 3],
) {
  var settings: List<Setting> = [ladder("S", [0, u32(value)])], assignments = List<Assignment>()
  for lane, part in parts {
    for at, (worth, _) in part.others {
      settings.push(ladder("{lane}.{at}", [0, u32(worth)]))
      assignments.push(works("{lane}.{at}", "{lane}"))
    }
  }

  options = Options { window: 3, first_wait: 10 }
  governor = Governor.with_lanes(budget, settings, ["0", "1", "2"], assignments, [], options)
  var game = Game { governor }

  // A heavy scene gets every step measured.
  for _ in 0..30 {
    _ = game.report_lanes(frame(parts, game.levels()).map(time => time + budget))
  }

  for setting in settings {
    game.set_level(setting.name, if setting.name == "S" { "0" } else { "1" })
  }

  least = parts.sum(part => part.others.sum(((worth, _)) => worth))
  var was_tried = false
  for _ in 0..150 {
    on = game.levels()
    was_tried = was_tried or on[0] == 1
    if frame(parts, on).all(time => time <= budget) {
      expect List.filled_by(7, at => Int(settings[at].levels[on[at]].value)).sum() >= least
    }

    _ = game.report_lanes(frame(parts, on))
  }

  expect was_tried
}
