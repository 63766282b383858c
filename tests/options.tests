// Each option has the effect that the README gives it, right up to its edge.

import ../governor { Options }
import ./games { one_setting }

test "the defaults are the ones in the README" {
  documented = Options {
    emergency: none,
    window: 20,
    tolerated: 2,
    settle: 0,
    headroom: none,
    probation: 600,
    first_wait: 120,
    longest_wait: 3840,
    forgive_hitches: true,
  }

  expect one_setting(Options {}, 100ms) == one_setting(documented, 100ms)
}

test "options at the edge of what's allowed are accepted" {
  options = each(
    Options { emergency: 100ms },
    Options { window: 2, tolerated: 1 },
    Options { headroom: 0s },
    Options { headroom: 100ms - 1us },
    Options { probation: 0 },
    Options { first_wait: 1, longest_wait: 1 },
  )

  expect one_setting(options, 100ms).levels() == [1]
}

test "the emergency limit is the caller's, or three budgets" {
  emergency: Duration? = each(none, 100ms, 150ms, 900ms)
  limit = emergency else 300ms
  var game = one_setting(Options { emergency }, 100ms)
  expect game.report(limit).is_empty() and game.report(limit + 1us).size == 1
}

test "a change takes the caller's settle and window, and one more late frame than is tolerated" {
  (settle, window, tolerated) = each((0, 2, 1), (3, 7, 1), (1, 7, 6), (9, 30, 4))
  late = tolerated + each(0, 1)
  var game = one_setting(Options { settle, window, tolerated }, 100ms)
  expect game.run_to(settle, (_, _) => 101ms).is_empty()
  expect game.run_to(settle + window - late, (_, _) => 100ms).is_empty()
  log = game.run_to(settle + window, (_, _) => 101ms)
  if late > tolerated {
    expect log == ["{settle + window}: A=0 over_budget"]
  } else {
    expect log.is_empty()
  }
}

test "an upgrade leaves the caller's headroom free, or a tenth of the budget" {
  given: Duration? = each(none, 0s, 3ms, 40ms)
  headroom = given else 10ms
  var game = one_setting(Options { headroom: given }, 100ms)
  game.set_level("A", "0")
  expect game.run_to(20, (_, _) => 100ms - headroom + 1us).is_empty()
  expect game.run_to(40, (_, _) => 100ms - headroom) == ["40: A=1 room_to_spare"]
}

test "the probation starts once the upgrade has settled and been measured" {
  (settle, probation) = each((0, 1), (0, 30), (3, 30))
  is_over = each(false, true)
  options = Options { settle, window: 5, probation, first_wait: 100, forgive_hitches: false }
  var game = one_setting(options, 100ms)
  game.set_level("A", "0")
  measuring = settle + 5
  expect game.run_to(measuring, (_, _) => 1ms) == ["{measuring}: A=1 room_to_spare"]

  // The emergency comes in the last frame of the probation, or in the one after it.
  _ = game.run_to(2 * measuring + probation - if is_over { 0 } else { 1 }, (_, _) => 1ms)
  expect game.report(10s).size == 1
  back_at = game.frame + if is_over { measuring } else { settle + 100 }
  expect game.run_to(game.frame + 200, (_, _) => 1ms) == ["{back_at}: A=1 room_to_spare"]
}
