// Decides whether to risk late frames on a route that has failed before.

import ./combination { Combination }
import ./ledger { Ledger, Room, known_cost, total_value }
import ./plan { Plan, Screen }
import ./routes { Route, are_measured, fits }

// Removes the routes that aren't worth another try in this lane.
pub fn drop_poor_retries(
  edit routes: List<Route>,
  current: Combination,
  ledger: Ledger,
  room: Room,
  headroom: Duration,
) {
  claim every route in routes { (old routes).has(route) }

  routes.retain(route => verdict(route, room, headroom) is not :refused)

  // Finding what would pay for a route is slow, so those that need it share one plan.
  if not routes.any(route => verdict(route, room, headroom) is :overruns(_)) { return }
  var plan = Plan.new(current, ledger, room.lane)
  screen = plan.screen()
  routes.retain(route => match verdict(route, room, headroom) {
    :overruns(excess) => is_bargain(route, excess, plan, screen)
    :allowed => true
    :refused => false
  })
}

// A route that's known to overrun the budget is only tried if it's a bargain.
type Verdict = allowed | refused | overruns(Duration)

fn verdict(route: Route, room: Room, headroom: Duration) -> Verdict {
  // One stutter can spoil a measurement, so a cost only counts against steps once one has failed.
  if room.spare >= headroom or not route.has_failed() or fits(route.steps, room, headroom) {
    return :allowed
  }

  excess = known_cost(route.steps, room.lane) - room.spare
  if excess > 0s {
    :overruns(excess)
  } else if are_measured(route.steps, room.lane) {
    :refused
  } else {
    :allowed
  }
}

// Whether other steps could save all of a route's overrun, for less than half of its value.
fn is_bargain(route: Route, excess: Duration, plan: Plan, screen: Screen) -> Bool {
  value = total_value(route.steps)
  floor = plan.combination.levels_needed_by(route.setting, route.level)
  if not screen.might_save(excess, value / 2, floor) { return false }

  // There's no use in trying a step that would then be the one to go. That's asked first, since the
  // plan ends as soon as the step goes.
  if route.steps.size == 1 {
    var raised = copy plan
    raised.raise(route.setting)
    if raised.shed(excess).value >= value { return false }
  }

  // Holding the route keeps it from paying for itself with its own steps.
  var held = copy plan
  held.hold(route.setting, route.level)
  lost = held.shed(excess)
  lost.time >= excess and value > 2 * lost.value
}
