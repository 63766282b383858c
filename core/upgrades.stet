// Chooses which step comes back next.

import ./combination { Combination }
import ./ledger { Ledger, Patience, Step, Worth, total_cost, total_value, worth }
import ./retries { drop_poor_retries }
import ./routes { open_routes }
import ./turns { Turns }
import ./window { Window }

// Returns the setting to raise by one level, which is the first step of the best route, and counts
// it in `turns`.
pub fn next_upgrade(
  current: Combination,
  ledger: Ledger,
  window: Window,
  now: Size,
  patience: Patience,
  edit turns: Turns,
) -> Size? {
  proved require ledger.steps.size == current.levels.size
  claim if result is some(setting) {
    current.can_raise(setting)
      and ledger.steps[setting][current.levels[setting]].has_waited(now)
      and ledger.steps[setting][current.levels[setting]].is_on_time(window.spares())
  } else {
    identical(turns, old turns)
  }

  var routes = open_routes(current, ledger, window, now, patience, turns)

  // Weighing retries is slow, and none of them could beat a route that fits.
  if not routes.any(route => route.is_fitting) {
    for room in window.rooms {
      drop_poor_retries(edit routes, current, ledger, room, window.headroom)
    }
  }

  // A step that's overdue comes first, then the routes that fit, and then the rechecks.
  owed = routes.filter_map(route => if route.is_owed() { route.setting } else { none })
  overdue = turns.most_overdue(owed)
  best = try routes.max_by(route => {
    is_overdue = route.setting == overdue and route.is_owed()
    (is_overdue, route.is_fitting, worth_restoring(route.steps, window))
  })

  first = current.settings()
    .filter(at => best.levels[at] > current.levels[at] and current.can_raise(at))
    .max_by(at => worth_restoring([ledger.steps[at][current.levels[at]]], window))

  setting = first else panic("without a cycle, every route has a first step")
  turns.record_upgrade(setting, owed)
  setting
}

// Steps that come back are ranked by their largest total in one lane.
fn worth_restoring(steps: [read Step], window: Window) -> Worth {
  var largest = 0s
  for room in window.rooms { largest = max(largest, total_cost(steps, room.lane)) }
  worth(total_value(steps), largest)
}
