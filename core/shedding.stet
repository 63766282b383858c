// Works out all that would go for several late lanes. An emergency gives that up at once, and a
// late upgrade is weighed against it.

import ./combination { Combination, is_at_most }
import ./ledger { Ledger, Room, total_cost, total_value }
import ./monitor { Limits }
import ./plan { Plan }
import ./window { Window }

// Returns the combination after a frame that took `times`, of which some are over the limit.
pub fn shed_for_emergency(
  current: Combination,
  ledger: Ledger,
  times: [Duration],
  limits: Limits,
) -> Combination {
  claim result.has_same_rules(current) and is_at_most(result.levels, current.levels)
  claim has_no_needless_loss(current, result, ledger, times, limits.emergency)

  var over = List<Room>()
  for at, time in times {
    invariant every room in over { room.lane.at < at and times[room.lane.at] > limits.emergency }

    if time > limits.emergency {
      over.push(Room { lane: ledger.lane(at, time), spare: limits.budget - time })
    }
  }

  shed_in_turn(current, ledger, over, :at_once)
}

// Whether the step that a setting has just gone up is worth more than all that would have to be
// given up in its late lanes. If nothing else can pay for it in one, that includes the step itself.
pub fn is_worth_keeping(
  current: Combination,
  ledger: Ledger,
  upgraded: Size,
  window: Window,
) -> Bool {
  step = ledger.steps[upgraded][current.levels[upgraded] - 1]
  late = window.rooms.filter(room => room.spare < 0s and step.works_in[room.lane.at])
  lowered = shed_in_turn(current, ledger, late, :step_by_step)
  total_value(ledger.between(lowered.levels, current.levels)) < step.value
}

// A plan may clear the way to one step, and then find that another will do. When all its moves are
// made at once, other lanes needn't lose what turned out not to be in the way. Late windows go step
// by step, so by then it would be gone.
type Pace = at_once | step_by_step

// Returns the combination once each of these lanes has been served, furthest over budget first.
// What's been given up for one counts in the next.
fn shed_in_turn(current: Combination, ledger: Ledger, late: [Room], pace: Pace) -> Combination {
  claim result.has_same_rules(current) and is_at_most(result.levels, current.levels)
  claim if pace is :at_once {
    every at, level in result.levels {
      level == current.levels[at]
        or not result.can_raise(at)
        or any room in late { ledger.is_in_lane(at, level, room.lane.at) }
    }
  }

  var lowered = copy current
  for room in late.sorted_by(each => each.spare) {
    saved = total_cost(ledger.between(lowered.levels, current.levels), room.lane)
    var plan = Plan.new(lowered, ledger, room.lane)
    _ = plan.shed(-room.spare - saved)
    lowered = match pace {
      :at_once => undo_needless_losses(lowered, plan.combination, ledger, room.lane.at)
      :step_by_step => plan.combination
    }
  }

  lowered
}

fn undo_needless_losses(
  current: Combination,
  take lowered: Combination,
  ledger: Ledger,
  lane: Size,
) -> Combination {
  proved require lowered.has_same_rules(current) and is_at_most(lowered.levels, current.levels)
  claim result.has_same_rules(current) and is_at_most(result.levels, current.levels)
  claim every at, level in result.levels {
    level == current.levels[at] or ledger.is_in_lane(at, level, lane) or not result.can_raise(at)
  }

  while needless_loss(current, lowered, ledger, lane) is some(setting) {
    decreases current.levels.sum() - lowered.levels.sum()

    lowered.move_alone(setting, lowered.levels[setting] + 1)
  }

  lowered
}

// Returns a setting that has been lowered, doesn't work in this lane, and could go back up.
fn needless_loss(current: Combination, lowered: Combination, ledger: Ledger, lane: Size) -> Size? {
  for setting, level in lowered.levels {
    if level < current.levels[setting]
        and not ledger.steps[setting][level].works_in[lane]
        and lowered.can_raise(setting) {
      return setting
    }
  }

  none
}

// Whether each setting that has been lowered works in a lane that's over the limit, or else
// couldn't be a level higher.
pub spec fn has_no_needless_loss(
  current: Combination,
  lowered: Combination,
  ledger: Ledger,
  times: [Duration],
  limit: Duration,
) -> Bool {
  every at, level in lowered.levels {
    current.levels.get(at) == level
      or not lowered.can_raise(at)
      or any lane, time in times { time > limit and ledger.is_in_lane(at, level, lane) }
  }
}
