// Each option has the effect that the README gives it, right up to its edge.

import ../governor { Governor, Options }
import ./helpers { Scene, ladder, levels, play }

fn one_setting(options: Options) -> Governor {
  Governor.new(100ms, [ladder("a", [0, 1])], options: options)
}

fn steady(frame: Duration) -> Scene { Scene { base: frame, costs: [[0, 0]] } }

test "the defaults are the ones in the README" {
  documented = Options {
    emergency: none,
    window: 20,
    tolerated: 2,
    settle: 0,
    headroom: none,
    probation: 600,
    first_wait: 120,
    longest_wait: 3840,
    forgive_hitches: true,
  }

  expect one_setting(Options {}) == one_setting(documented)
}

test "options at the edge of what's allowed are accepted" {
  options = each(
    Options { emergency: 100ms },
    Options { window: 2, tolerated: 1 },
    Options { headroom: 0s },
    Options { headroom: 100ms - 1us },
    Options { probation: 0 },
    Options { first_wait: 1, longest_wait: 1 },
  )

  expect levels(one_setting(options)) == [1]
}

test "the emergency limit is the caller's, or three budgets" {
  emergency: Duration? = each(none, 100ms, 150ms, 900ms)
  limit = emergency else 300ms
  var governor = one_setting(Options { emergency })
  expect governor.report(limit).is_empty() and governor.report(limit + 1us).size == 1
}

test "a change takes the caller's settle and window, and one more late frame than is tolerated" {
  (settle, window, tolerated) = each((0, 2, 1), (3, 7, 1), (1, 7, 6), (9, 30, 4))
  late = tolerated + each(0, 1)
  var governor = one_setting(Options { settle, window, tolerated })
  expect play(edit governor, steady(101ms), settle).is_empty()
  expect play(edit governor, steady(100ms), window - late).is_empty()
  log = play(edit governor, steady(101ms), late)
  if late > tolerated { expect log == ["{late}: a=0 over_budget"] } else { expect log.is_empty() }
}

test "an upgrade leaves the caller's headroom free, or a tenth of the budget" {
  given: Duration? = each(none, 0s, 3ms, 40ms)
  headroom = given else 10ms
  var governor = one_setting(Options { headroom: given })
  _ = governor.pin("a", "0")
  governor.unpin("a")
  expect play(edit governor, steady(100ms - headroom + 1us), 20).is_empty()
  expect play(edit governor, steady(100ms - headroom), 20) == ["20: a=1 room_to_spare"]
}

test "the probation starts once the upgrade has settled and been measured" {
  (settle, probation) = each((0, 1), (0, 30), (3, 30))
  is_over = each(false, true)
  options = Options { settle, window: 5, probation, first_wait: 100, forgive_hitches: false }
  var governor = one_setting(options)
  _ = governor.pin("a", "0")
  governor.unpin("a")
  measuring = settle + 5
  expect play(edit governor, steady(1ms), measuring) == ["{measuring}: a=1 room_to_spare"]

  // The emergency comes in the last frame of the probation, or in the one after it.
  _ = play(edit governor, steady(1ms), measuring + probation - if is_over { 0 } else { 1 })
  expect governor.report(10s).size == 1
  back_at = if is_over { measuring } else { settle + 100 }
  expect play(edit governor, steady(1ms), 200) == ["{back_at}: a=1 room_to_spare"]
}
