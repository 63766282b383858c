// Chooses which step comes back next.

import ./combination { Combination }
import ./ledger {
  Lane, Ledger, Patience, Room, Step, Worth, known_cost, total_cost, total_value, worth,
}
import ./plan { Plan }
import ./window { Window }

data Route { levels: List<Size>, worth: Worth }

// A step that costs less than the headroom only has to leave as much free as it takes. Otherwise a
// step that was given up for no gain could stay off for good.
fn fits(steps: [read Step], room: Room, headroom: Duration) -> Bool {
  claim if result and room.spare < 0s <= headroom {
    every step in steps { step.works_in.get(room.lane.at) != true }
  }

  if not steps.any(step => step.works_in[room.lane.at]) { return true }
  known = known_cost(steps, room.lane)
  known + (if are_measured(steps, room.lane) { min(known, headroom) } else { headroom })
    <= room.spare
}

fn are_measured(steps: [read Step], lane: Lane) -> Bool {
  steps.all(step => step.costs is not none or not step.works_in[lane.at])
}

fn are_due(
  steps: [read Step],
  room: Room,
  headroom: Duration,
  now: Size,
  patience: Patience,
) -> Bool {
  claim if result { room.spare >= 0s }

  room.spare >= 0s and steps.all(step => {
    not step.works_in[room.lane.at] or step.is_due_for_recheck(now, patience, room, headroom)
  })
}

// Steps that come back are ranked by their largest total in one lane.
fn worth_restoring(steps: [read Step], window: Window) -> Worth {
  var largest = 0s
  for room in window.rooms { largest = max(largest, total_cost(steps, room.lane)) }
  worth(total_value(steps), largest)
}

// Whether to risk late frames on `steps`, which take a setting up to `level`, in each lane where
// they aren't expected to fit. A lane's plan is worked out for the first route that needs
// it, and kept for the others.
fn is_worth_trying(
  current: Combination,
  ledger: Ledger,
  setting: Size,
  level: Size,
  steps: [read Step],
  window: Window,
  edit plans: List<Plan?>,
) -> Bool {
  from ledger

  // One stutter can spoil a measurement, so a cost only counts against steps once one has failed.
  if not steps.any(step => step.has_failed()) { return true }

  for at, room in window.rooms {
    if fits(steps, room, window.headroom) { continue }
    if not is_worth_trying_in(
      current,
      ledger,
      setting,
      level,
      steps,
      room,
      window.headroom,
      edit plans[at],
    ) {
      return false
    }
  }

  true
}

fn is_worth_trying_in(
  current: Combination,
  ledger: Ledger,
  setting: Size,
  level: Size,
  steps: [read Step],
  room: Room,
  headroom: Duration,
  edit cached: Plan?,
) -> Bool {
  from ledger

  lane = room.lane
  if room.spare >= headroom { return true }
  excess = known_cost(steps, lane) - room.spare
  if excess <= 0s { return not are_measured(steps, lane) }

  if cached is none {
    var found = Plan.new(current, ledger, lane)
    found.find_all_losses()
    cached = found
  }

  plan = cached else panic("it was just worked out")
  value = total_value(steps)
  if not plan.might_save(excess, value / 2, current.levels_needed_by(setting, level)) {
    return false
  }

  // There's no use in trying a step that would then be the one to go. That's asked first, since the
  // plan ends as soon as the step goes.
  if steps.size == 1 {
    var raised = copy plan
    raised.raise(setting)
    if raised.shed(excess).value >= value { return false }
  }

  // Holding the route keeps it from paying for itself with its own steps.
  var held = copy plan
  held.hold(setting, level)
  lost = held.shed(excess)
  lost.time >= excess and value > 2 * lost.value
}

// Returns the setting to raise by one level. A step that has failed since `caught_up_at` is left
// out, or a few whose waits are short could take every turn and keep the rest off for good.
pub fn next_upgrade(
  current: Combination,
  ledger: Ledger,
  window: Window,
  now: Size,
  caught_up_at: [Size],
  patience: Patience,
) -> Size? {
  proved require ledger.steps.size == current.levels.size
  claim if result is some(setting) { current.can_raise(setting) }
  claim if result is some(setting) {
    ledger.steps[setting][current.levels[setting]].has_waited(now)
      and ledger.steps[setting][current.levels[setting]].is_on_time(window.spares())
  }

  var fitting = List<Route>(), rechecks = List<Route>()
  var plans = List<Plan?>.filled(window.rooms.size, none)
  for setting, from in current.levels {
    invariant may_come_back(fitting, current, ledger, window, now)
      and may_come_back(rechecks, current, ledger, window, now)

    for level in from + 1..=current.tops[setting] {
      levels = current.levels_after(setting, level) else break
      steps = ledger.between(current.levels, levels)
      if not steps.all(step => step.has_waited(now)) { break }
      if steps.any(step => step.has_failed_since(caught_up_at)) { break }

      route = Route { levels, worth: worth_restoring(steps, window) }
      if window.rooms.all(room => fits(steps, room, window.headroom)) {
        fitting.push(route)
      } else if window.rooms.all(
        room => fits(steps, room, window.headroom)
          or are_due(steps, room, window.headroom, now, patience)
      ) and is_worth_trying(current, ledger, setting, level, steps, window, edit plans) {
        rechecks.push(route)
      }
    }
  }

  routes = if fitting.is_empty() { rechecks } else { fitting }
  best = try routes.max_by(route => route.worth)
  first = positions(current.levels.size)
    .filter(at => best.levels[at] > current.levels[at] and current.can_raise(at))
    .max_by(at => worth_restoring([ledger.steps[at][current.levels[at]]], window))
  first else panic("without a cycle, every route has a first step")
}

// A step is overdue once every step could have come back this many times ahead of it. Fewer would
// reorder steps that were only waiting their turn.
const overdue_rounds = 4

// Returns the setting to raise, which is `best` unless another is overdue. Steps can keep taking
// each other's place without ever failing, and a lesser step would then never get its try.
// `passed_over` counts the upgrades in a row that each setting has been due for, and missed.
pub fn take_turn(
  best: Size,
  current: Combination,
  ledger: Ledger,
  window: Window,
  now: Size,
  patience: Patience,
  edit passed_over: List<Size>,
) -> Size {
  proved require ledger.steps.size == current.levels.size
  claim result == best
    or (current.can_raise(result)
      and ledger.steps[result][current.levels[result]].has_waited(now)
      and ledger.steps[result][current.levels[result]].is_on_time(window.spares()))

  due = positions(current.levels.size).filter(at => {
    current.can_raise(at)
      and is_due_for_try(ledger.steps[at][current.levels[at]], window, now, patience)
  })

  overdue = overdue_rounds * current.tops.sum()
  chosen = due.filter(at => passed_over[at] >= overdue).max_by(at => passed_over[at]) else best
  for at, edit count in passed_over {
    count = if at != chosen and due.has(at) { count + 1 } else { 0 }
  }

  chosen
}

// Whether a step has no failure on record, is due for a recheck, and works in no late lane.
fn is_due_for_try(step: Step, window: Window, now: Size, patience: Patience) -> Bool {
  claim if result { step.has_waited(now) and step.is_on_time(window.spares()) }

  not step.has_failed() and step.has_waited(now) and window.rooms.all(room => {
    not step.works_in[room.lane.at] or are_due([step], room, window.headroom, now, patience)
  })
}

fn positions(count: Size) -> List<Size> { List.filled_by(count, at => at) }

// Whether every step on these routes has sat out its wait, and works in no late lane.
spec fn may_come_back(
  routes: [Route],
  current: Combination,
  ledger: Ledger,
  window: Window,
  now: Size,
) -> Bool {
  every route in routes {
    route.levels.size == current.levels.size == ledger.steps.size
      and every setting, ladder in ledger.steps {
        every level, step in ladder {
          if current.levels[setting] <= level < route.levels[setting] {
            step.has_waited(now) and step.is_on_time(window.spares())
          }
        }
      }
  }
}
