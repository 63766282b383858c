// Chooses which step to take next.

import ./combination { Combination, is_at_most }
import ./ledger {
  Lane, Ledger, Patience, Room, Step, Worth, known_cost, total_cost, total_value, worth,
}
import ./monitor { Limits }
import ./plan { Plan }
import ./window { Window }

data Route { levels: List<Size>, worth: Worth }

// Returns the late lane that's furthest over budget, of those with something left to give up.
pub fn lane_to_serve(current: Combination, ledger: Ledger, window: Window) -> Size? {
  spec spares = window.spares()

  claim every lane in 0..spares.size {
    (result == lane) == is_served(current, ledger, spares, lane)
  }

  claim if result is some(lane) { is_served(current, ledger, spares, lane) }

  var served: Size? = none, least = 0s
  for lane, room in window.rooms {
    invariant if served is some(best) {
      best < lane and least == spares[best] < 0s and has_step_to_lose(current, ledger, best)
    } else {
      least == 0s
    }

    invariant every earlier in 0..lane {
      if has_step_to_lose(current, ledger, earlier) {
        least < spares[earlier] or (least == spares[earlier] and (served else 0) <= earlier)
      }
    }

    if room.spare < least and can_relieve(current, ledger, lane) {
      served = lane
      least = room.spare
    }
  }

  served
}

// Whether a step that works in this lane could go, along with any that depend on it.
fn can_relieve(current: Combination, ledger: Ledger, lane: Size) -> Bool {
  claim result == has_step_to_lose(current, ledger, lane)

  for setting, level in current.levels {
    if level > 0
        and ledger.steps[setting][level - 1].works_in[lane]
        and current.levels_after(setting, level - 1) is not none {
      return true
    }
  }

  false
}

// Returns the combination after enough downgrades to save `excess`, or as many as there can be.
fn shed(current: Combination, ledger: Ledger, excess: Duration, lane: Lane) -> Combination {
  var plan = Plan.new(current, ledger, lane)
  _ = plan.shed(excess)
  plan.combination
}

// Returns the combination after a frame that took `times`, of which some are over the limit.
pub fn shed_for_emergency(
  current: Combination,
  ledger: Ledger,
  times: [Duration],
  limits: Limits,
) -> Combination {
  claim result.has_same_rules(current) and is_at_most(result.levels, current.levels)
  claim has_no_needless_loss(current, result, ledger, times, limits.emergency)

  var lowered = copy current
  over = positions(times.size).filter(at => times[at] > limits.emergency)
  for at in over.sorted_by(each => -times[each]) {
    lane = ledger.lane(at, times[at])
    saved = total_cost(ledger.between(lowered.levels, current.levels), lane)
    lowered = shed_at_once(lowered, ledger, times[at] - limits.budget - saved, lane)
  }

  lowered
}

// `shed` may clear the way to one step, and then find that another will do. When all its moves are
// made at once, other lanes needn't lose what turned out not to be in the way.
fn shed_at_once(current: Combination, ledger: Ledger, excess: Duration, lane: Lane) -> Combination {
  claim result.has_same_rules(current) and is_at_most(result.levels, current.levels)
  claim every at, level in result.levels {
    level == current.levels[at] or ledger.is_in_lane(at, level, lane.at) or not result.can_raise(at)
  }

  var lowered = shed(current, ledger, excess, lane)
  while needless_loss(current, lowered, ledger, lane.at) is some(setting) {
    decreases current.levels.sum() - lowered.levels.sum()

    lowered.move_alone(setting, lowered.levels[setting] + 1)
  }

  lowered
}

// Returns a setting that has been lowered, doesn't work in this lane, and could go back up.
fn needless_loss(current: Combination, lowered: Combination, ledger: Ledger, lane: Size) -> Size? {
  for setting, level in lowered.levels {
    if level < current.levels[setting]
        and not ledger.steps[setting][level].works_in[lane]
        and lowered.can_raise(setting) {
      return setting
    }
  }

  none
}

// Whether the step that a setting has just gone up is worth more than all that would have to be
// given up in its late lanes. If nothing else can pay for it in one, that includes the step itself.
pub fn is_worth_keeping(
  current: Combination,
  ledger: Ledger,
  upgraded: Size,
  window: Window,
) -> Bool {
  step = ledger.steps[upgraded][current.levels[upgraded] - 1]
  late = window.rooms.filter(room => room.spare < 0s and step.works_in[room.lane.at])
  var lowered = copy current
  for room in late.sorted_by(each => each.spare) {
    saved = total_cost(ledger.between(lowered.levels, current.levels), room.lane)
    lowered = shed(lowered, ledger, -room.spare - saved, room.lane)
  }

  total_value(ledger.between(lowered.levels, current.levels)) < step.value
}

// A step that costs less than the headroom only has to leave as much free as it takes. Otherwise a
// step that was given up for no gain could stay off for good.
fn fits(steps: [read Step], room: Room, headroom: Duration) -> Bool {
  claim if result and room.spare < 0s <= headroom {
    every step in steps { step.works_in.get(room.lane.at) != true }
  }

  if not steps.any(step => step.works_in[room.lane.at]) { return true }
  known = known_cost(steps, room.lane)
  known + (if are_measured(steps, room.lane) { min(known, headroom) } else { headroom })
    <= room.spare
}

fn are_measured(steps: [read Step], lane: Lane) -> Bool {
  steps.all(step => step.costs is not none or not step.works_in[lane.at])
}

fn are_due(
  steps: [read Step],
  room: Room,
  headroom: Duration,
  now: Size,
  patience: Patience,
) -> Bool {
  claim if result { room.spare >= 0s }

  room.spare >= 0s and steps.all(step => {
    not step.works_in[room.lane.at] or step.is_due_for_recheck(now, patience, room, headroom)
  })
}

// Steps that come back are ranked by their largest total in one lane.
fn worth_restoring(steps: [read Step], window: Window) -> Worth {
  var largest = 0s
  for room in window.rooms { largest = max(largest, total_cost(steps, room.lane)) }
  worth(total_value(steps), largest)
}

// Whether to risk late frames on `steps`, which take a setting up to `level`, in each lane where
// they aren't expected to fit. A lane's plan is worked out for the first route that needs
// it, and kept for the others.
fn is_worth_trying(
  current: Combination,
  ledger: Ledger,
  setting: Size,
  level: Size,
  steps: [read Step],
  window: Window,
  edit plans: List<Plan?>,
) -> Bool {
  from ledger

  // One stutter can spoil a measurement, so a cost only counts against steps once one has failed.
  if not steps.any(step => step.has_failed()) { return true }

  for at, room in window.rooms {
    if fits(steps, room, window.headroom) { continue }
    if not is_worth_trying_in(
      current,
      ledger,
      setting,
      level,
      steps,
      room,
      window.headroom,
      edit plans[at],
    ) {
      return false
    }
  }

  true
}

fn is_worth_trying_in(
  current: Combination,
  ledger: Ledger,
  setting: Size,
  level: Size,
  steps: [read Step],
  room: Room,
  headroom: Duration,
  edit cached: Plan?,
) -> Bool {
  from ledger

  lane = room.lane
  if room.spare >= headroom { return true }
  excess = known_cost(steps, lane) - room.spare
  if excess <= 0s { return not are_measured(steps, lane) }

  if cached is none {
    var found = Plan.new(current, ledger, lane)
    found.find_all_losses()
    cached = found
  }

  plan = cached else panic("it was just worked out")
  value = total_value(steps)
  if not plan.might_save(excess, value / 2, current.levels_needed_by(setting, level)) {
    return false
  }

  // There's no use in trying a step that would then be the one to go. That's asked first, since the
  // plan ends as soon as the step goes.
  if steps.size == 1 {
    var raised = copy plan
    raised.raise(setting)
    if raised.shed(excess).value >= value { return false }
  }

  // Holding the route keeps it from paying for itself with its own steps.
  var held = copy plan
  held.hold(setting, level)
  lost = held.shed(excess)
  lost.time >= excess and value > 2 * lost.value
}

// Returns the setting to raise by one level. A step that has failed since `caught_up_at` is left
// out, or a few whose waits are short could take every turn and keep the rest off for good.
pub fn next_upgrade(
  current: Combination,
  ledger: Ledger,
  window: Window,
  now: Size,
  caught_up_at: [Size],
  patience: Patience,
) -> Size? {
  proved require ledger.steps.size == current.levels.size
  claim if result is some(setting) { current.can_raise(setting) }
  claim if result is some(setting) {
    ledger.steps[setting][current.levels[setting]].has_waited(now)
      and ledger.steps[setting][current.levels[setting]].is_on_time(window.spares())
  }

  var fitting = List<Route>(), rechecks = List<Route>()
  var plans = List<Plan?>.filled(window.rooms.size, none)
  for setting, from in current.levels {
    invariant may_come_back(fitting, current, ledger, window, now)
      and may_come_back(rechecks, current, ledger, window, now)

    for level in from + 1..=current.tops[setting] {
      levels = current.levels_after(setting, level) else break
      steps = ledger.between(current.levels, levels)
      if not steps.all(step => step.has_waited(now)) { break }
      if steps.any(step => step.has_failed_since(caught_up_at)) { break }

      route = Route { levels, worth: worth_restoring(steps, window) }
      if window.rooms.all(room => fits(steps, room, window.headroom)) {
        fitting.push(route)
      } else if window.rooms.all(
        room => fits(steps, room, window.headroom)
          or are_due(steps, room, window.headroom, now, patience)
      ) and is_worth_trying(current, ledger, setting, level, steps, window, edit plans) {
        rechecks.push(route)
      }
    }
  }

  routes = if fitting.is_empty() { rechecks } else { fitting }
  best = try routes.max_by(route => route.worth)
  first = positions(current.levels.size)
    .filter(at => best.levels[at] > current.levels[at] and current.can_raise(at))
    .max_by(at => worth_restoring([ledger.steps[at][current.levels[at]]], window))
  first else panic("without a cycle, every route has a first step")
}

// A step is overdue once every step could have come back this many times ahead of it. Fewer would
// reorder steps that were only waiting their turn.
const overdue_rounds = 4

// Returns the setting to raise, which is `best` unless another is overdue. Steps can keep taking
// each other's place without ever failing, and a lesser step would then never get its try.
// `passed_over` counts the upgrades in a row that each setting has been due for, and missed.
pub fn take_turn(
  best: Size,
  current: Combination,
  ledger: Ledger,
  window: Window,
  now: Size,
  patience: Patience,
  edit passed_over: List<Size>,
) -> Size {
  proved require ledger.steps.size == current.levels.size
  claim result == best
    or (current.can_raise(result)
      and ledger.steps[result][current.levels[result]].has_waited(now)
      and ledger.steps[result][current.levels[result]].is_on_time(window.spares()))

  due = positions(current.levels.size).filter(at => {
    current.can_raise(at)
      and is_due_for_try(ledger.steps[at][current.levels[at]], window, now, patience)
  })

  overdue = overdue_rounds * current.tops.sum()
  chosen = due.filter(at => passed_over[at] >= overdue).max_by(at => passed_over[at]) else best
  for at, edit count in passed_over {
    count = if at != chosen and due.has(at) { count + 1 } else { 0 }
  }

  chosen
}

// Whether a step has no failure on record, is due for a recheck, and works in no late lane.
fn is_due_for_try(step: Step, window: Window, now: Size, patience: Patience) -> Bool {
  claim if result { step.has_waited(now) and step.is_on_time(window.spares()) }

  not step.has_failed() and step.has_waited(now) and window.rooms.all(room => {
    not step.works_in[room.lane.at] or are_due([step], room, window.headroom, now, patience)
  })
}

fn positions(count: Size) -> List<Size> { List.filled_by(count, at => at) }

// Whether every step on these routes has sat out its wait, and works in no late lane.
spec fn may_come_back(
  routes: [Route],
  current: Combination,
  ledger: Ledger,
  window: Window,
  now: Size,
) -> Bool {
  every route in routes {
    route.levels.size == current.levels.size == ledger.steps.size
      and every setting, ladder in ledger.steps {
        every level, step in ladder {
          if current.levels[setting] <= level < route.levels[setting] {
            step.has_waited(now) and step.is_on_time(window.spares())
          }
        }
      }
  }
}

// Whether this is the first of the lanes that are furthest over budget, among those that can be
// helped.
pub spec fn is_served(current: Combination, ledger: Ledger, spares: [Duration], lane: Int) -> Bool {
  0 <= lane < spares.size
    and spares[lane] < 0s
    and has_step_to_lose(current, ledger, lane)
    and every other, spare in spares {
      if has_step_to_lose(current, ledger, other) {
        spares[lane] < spare or (spares[lane] == spare and lane <= other)
      }
    }
}

// Whether some allowed combination has one of this lane's settings a level lower.
spec fn has_step_to_lose(current: Combination, ledger: Ledger, lane: Int) -> Bool {
  any setting, level in current.levels {
    level > 0
      and ledger.is_in_lane(setting, level - 1, lane)
      and any other: List<Size> { current.allows(other, setting, level - 1) }
  }
}

// Whether each setting that has been lowered works in a lane that's over the limit, or else
// couldn't be a level higher.
pub spec fn has_no_needless_loss(
  current: Combination,
  lowered: Combination,
  ledger: Ledger,
  times: [Duration],
  limit: Duration,
) -> Bool {
  every at, level in lowered.levels {
    current.levels.get(at) == level
      or not lowered.can_raise(at)
      or any lane, time in times { time > limit and ledger.is_in_lane(at, level, lane) }
  }
}
