// Finds the ways that quality could come back after a full window.
//
// A step that's worth little may stand in the way of one that's worth a lot. So upgrades are judged
// as whole routes, each of which leads up to one level of one setting.

import ./combination { Combination }
import ./ledger { Lane, Ledger, Patience, Room, Step, known_cost }
import ./turns { Turns }
import ./window { Window }

pub data Route {
  setting: Size,
  level: Size,
  levels: List<Size>,  // Where every setting ends up.
  steps: List<read Step>,
  is_fitting: Bool,  // Whether it's expected to fit in every lane.
  is_due: Bool,      // Whether it's due for a recheck in every lane.
}

// Returns each route whose steps are done waiting, and which every lane allows, either as fitting
// or as due for a recheck.
pub fn open_routes(
  current: Combination,
  ledger: Ledger,
  window: Window,
  now: Size,
  patience: Patience,
  turns: Turns,
) -> List<Route> {
  from ledger
  proved require ledger.steps.size == current.levels.size
  claim every route in result { route.may_come_back(current, ledger, window, now) }

  var routes = List<Route>()
  for setting, from in current.levels {
    for level in from + 1..=current.tops[setting] {
      levels = current.levels_after(setting, level) else break
      steps = ledger.between(current.levels, levels)
      if not steps.all(step => step.has_waited(now) and not turns.is_sitting_out(step)) { break }

      var is_open = true, is_fitting = true, is_due = true
      for room in window.rooms {
        fits_here = fits(steps, room, window.headroom)
        is_due_here = are_due(steps, room, window.headroom, now, patience)
        is_open = is_open and (fits_here or is_due_here)
        is_fitting = is_fitting and fits_here
        is_due = is_due and is_due_here
      }

      if is_open {
        routes.push(Route { setting, level, levels, steps, is_fitting, is_due })
      }
    }
  }

  routes
}

pub fn Route.has_failed(self) -> Bool { @steps.any(step => step.has_failed()) }

// A step is owed a try if it could come back by itself, is due, and has no failure on record.
pub fn Route.is_owed(self) -> Bool { @steps.size == 1 and @is_due and not @has_failed() }

// A step that costs less than the headroom only has to leave as much free as it takes. Otherwise a
// step that was given up for no gain could stay off for good.
pub fn fits(steps: [read Step], room: Room, headroom: Duration) -> Bool {
  claim if result and room.spare < 0s <= headroom {
    every step in steps { step.works_in.get(room.lane.at) != true }
  }

  if not steps.any(step => step.works_in[room.lane.at]) { return true }
  known = known_cost(steps, room.lane)
  left_free = if are_measured(steps, room.lane) { min(known, headroom) } else { headroom }
  known + left_free <= room.spare
}

pub fn are_measured(steps: [read Step], lane: Lane) -> Bool {
  steps.all(step => step.costs is not none or not step.works_in[lane.at])
}

// Whether those that work in this lane are due for a recheck. None is while the lane is late.
fn are_due(
  steps: [read Step],
  room: Room,
  headroom: Duration,
  now: Size,
  patience: Patience,
) -> Bool {
  claim if result and room.spare < 0s {
    every step in steps { step.works_in.get(room.lane.at) != true }
  }

  steps.all(step => {
    not step.works_in[room.lane.at]
      or (room.spare >= 0s and step.is_due_for_recheck(now, patience, room, headroom))
  })
}

// Whether every step on this route has sat out its wait, and works in no late lane.
pub spec fn Route.may_come_back(
  self,
  current: Combination,
  ledger: Ledger,
  window: Window,
  now: Size,
) -> Bool {
  @levels.size == current.levels.size == ledger.steps.size
    and every setting, ladder in ledger.steps {
      every level, step in ladder {
        if current.levels[setting] <= level < @levels[setting] {
          step.has_waited(now) and step.is_on_time(window.spares())
        }
      }
    }
}
