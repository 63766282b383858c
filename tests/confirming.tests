// Which slow frames lower nothing, and when a fresh window has to confirm that a lane is late.

import ../governor { Options }
import ./games { Game, cpu_and_gpu, one_setting, p_and_r }
import ./helpers { Scene, ladder }

test "a slow frame lowers nothing, wherever it falls" {
  var game = Game.new(10ms, [ladder("a", [0, 1])])
  slow_at = each(0..45)
  for at in 0..90 {
    expect game.report(if at == slow_at { 30ms } else { 10ms }).is_empty()
  }
}

test "after an on-time window, a burst lowers nothing until it's late in a second window too" {
  var game = Game.new(10ms, [ladder("a", [0, 1])])
  _ = game.play_to(each(20..38), Scene { base: 5ms, costs: [[0, 0]] })
  length = each(5, 6)
  _ = game.play_to(game.frame + length, Scene { base: 20ms, costs: [[0, 0]] })
  _ = game.play_to(game.frame + 20, Scene { base: 5ms, costs: [[0, 0]] })
  expect game.levels() == if length == 5 { [1] } else { [0] }
}

test "a step that makes every seventh frame slow is given up" {
  var game = one_setting()
  log = game.run_to(1000, (number, on) => {
    if number > 100 and on[0] == 1 and number % 7 == 0 { 40ms } else { 8ms }
  })

  expect log.first() == "159: A=0 over_budget"
}

test "so is one that makes five frames in a row slow, of every 25" {
  var game = one_setting()
  log = game.run_to(1000, (number, on) => {
    if number > 100 and on[0] == 1 and 1 <= number % 25 <= 5 { 40ms } else { 8ms }
  })

  expect log.first() == "143: A=0 over_budget"
}

// Frames 101 to 105 are slow, and so are the three from `second`.
fn two_bursts(second: Int) -> List<Text> {
  var game = one_setting()
  game.run_to(1000, (number, on) => {
    if 101 <= number <= 105 or second <= number < second + 3 { 20ms } else { 6ms + on[0] * 2ms }
  })
}

test "after a burst that wasn't confirmed, just one window needs no confirming" {
  expect two_bursts(101).is_empty()
  expect two_bursts(141) == ["143: A=0 over_budget", "163: A=1 room_to_spare"]
  expect two_bursts(144).is_empty()
}

test "that's only so in the lane that turned late" {
  lane = each(0, 1)
  var game = cpu_and_gpu([ladder("A", [0, 10])])
  log = game.run_lanes_to(1000, (number, on) => {
    var times = [6ms + on[0] * 2ms; 2]
    if 101 <= number <= 105 { times[0] = 20ms }
    if 141 <= number <= 143 { times[lane] = 20ms }
    times
  })

  expect log.first() == if lane == 0 { "143: A=0 over_budget" } else { none }
}

// cpu is slow in frames 101 to 105, gpu in 131 to 133, and then `lane` in the three from `third`.
fn three_bursts(lane: Size, third: Int) -> List<Text> {
  var game = cpu_and_gpu([ladder("A", [0, 10])])
  game.run_lanes_to(1000, (number, _) => {
    var times = [8ms; 2]
    if 101 <= number <= 105 { times[0] = 20ms }
    if 131 <= number <= 133 { times[1] = 20ms }
    if third <= number < third + 3 { times[lane] = 20ms }
    times
  })
}

test "if another lane turns late in that window, the first needs confirming after the fresh one" {
  expect three_bursts(0, 141) == ["153: A=0 over_budget", "173: A=1 room_to_spare"]
  expect three_bursts(0, 161).is_empty()
  expect three_bursts(1, 161) == ["173: A=0 over_budget", "193: A=1 room_to_spare"]
}

test "late frames in different lanes don't add up" {
  var game = p_and_r()
  log = game.run_lanes_to(1000, (number, _) => match number % 20 {
    1 | 2 => [20ms, 10ms]
    3 | 4 => [8ms, 20ms]
    else => [8ms, 10ms]
  })

  expect log.is_empty()
}

// README.md gives these as limits.
test "bursts less often than once a window can escape, and so can every ninth frame" {
  (length, period) = each((5, 60), (1, 9))
  expect not is_lowered(20, 2, 5000, at => at % period < length)
}

// Returns whether anything is lowered, if the first window is on time and `is_slow` then says which
// frames aren't. It's given the number of frames since that window.
fn is_lowered(window: Size, tolerated: Size, frames: Int, is_slow: fn(Int) -> Bool) -> Bool {
  var game = one_setting(Options { window, tolerated })
  log = game.run_to(window + frames, (number, _) => {
    if number > window and is_slow(number - window - 1) { 20ms } else { 8ms }
  })

  not log.is_empty()
}

type Rhythm = List<Bool> where 1 <= it.size <= 16

test "any rhythm that puts too many late frames in every two windows lowers quality" (
  rhythm: Rhythm,
) {
  for window in 2..=12 {
    for tolerated in 1..window {
      stretches = List.filled_by(rhythm.size, start => {
        List.filled_by(2 * window, at => rhythm[(start + at) % rhythm.size])
      })

      if stretches.all(stretch => stretch.count(is_slow => is_slow) > 2 * tolerated) {
        expect is_lowered(window, tolerated, 4 * window, at => rhythm[at % rhythm.size])
      }
    }
  }
}

test "one burst of up to twice the tolerated frames, and one more, lowers nothing" {
  window = each(2..=8)
  for tolerated in 1..window {
    for start in 0..2 * window {
      for length in 1..=2 * tolerated + 1 {
        expect not is_lowered(window, tolerated, 7 * window, at => start <= at < start + length)
      }
    }
  }
}
