// Chooses which step to take next.
//
// A step that saves nothing may stand in the way of one that saves a lot, either lower in the same
// setting or behind a dependency. So the policy compares whole routes, each of which leads to one
// level of one setting, and then takes only the first step of the best.

import ./combination { Combination }
import ./ledger { Ledger, Step, total_cost, total_value }

data Route { levels: List<Size>, worth: Worth }

// Value per unit of time, and then the value itself to settle ties.
type Worth = (F64, Int)

fn worth(steps: [Step], guess: Duration) -> Worth {
  // A clock can't tell a free step from one that takes less than its tick.
  cost = max(total_cost(steps, guess), 1us)
  value = total_value(steps)
  (F64(value) / F64(cost.micros()), value)
}

// Returns the setting to lower by one level, when frames take `excess` too long.
pub fn next_downgrade(
  current: Combination,
  ledger: Ledger,
  excess: Duration,
  guess: Duration,
) -> Size? {
  claim if result is some(setting) { current.can_lower(setting) }

  var routes = List<Route>()
  for setting, now in current.levels {
    for level in reverse 0..now {
      levels = current.levels_after(setting, level) else break
      steps = ledger.between(levels, current.levels)

      // If the earlier steps would be enough, the last would never be taken, so it can't justify
      // them.
      last_saving = ledger.steps[setting][level].cost else guess
      if total_cost(steps, guess) - last_saving >= excess { break }
      routes.push(Route { levels, worth: worth(steps, guess) })
    }
  }

  best = try routes.min_by(route => route.worth)
  settings(current)
    .filter(at => best.levels[at] < current.levels[at] and current.can_lower(at))
    .min_by(at => worth([ledger.steps[at][current.levels[at] - 1]], guess))
}

fn settings(current: Combination) -> List<Size> { List.filled_by(current.levels.size, at => at) }
