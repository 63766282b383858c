// Chooses the lane that a late window gives up a step for.

import ./combination { Combination }
import ./ledger { Ledger }
import ./window { Window }

// Returns the late lane that's furthest over budget, of those with something left to give up.
pub fn lane_to_serve(current: Combination, ledger: Ledger, window: Window) -> Size? {
  spec spares = window.spares()

  claim every lane in 0..spares.size {
    (result == lane) == is_served(current, ledger, spares, lane)
  }

  claim if result is some(lane) { is_served(current, ledger, spares, lane) }

  var served: Size? = none, least = 0s
  for lane, room in window.rooms {
    invariant if served is some(best) {
      best < lane and least == spares[best] < 0s and has_step_to_lose(current, ledger, best)
    } else {
      least == 0s
    }

    invariant every earlier in 0..lane {
      if has_step_to_lose(current, ledger, earlier) {
        least < spares[earlier] or (least == spares[earlier] and (served else 0) <= earlier)
      }
    }

    if room.spare < least and can_relieve(current, ledger, lane) {
      served = lane
      least = room.spare
    }
  }

  served
}

// Whether a step that works in this lane could go, along with any that depend on it.
fn can_relieve(current: Combination, ledger: Ledger, lane: Size) -> Bool {
  claim result == has_step_to_lose(current, ledger, lane)

  for setting, level in current.levels {
    if level > 0
        and ledger.steps[setting][level - 1].works_in[lane]
        and current.levels_after(setting, level - 1) is not none {
      return true
    }
  }

  false
}

// Whether this is the first of the lanes that are furthest over budget, among those that can be
// helped.
pub spec fn is_served(current: Combination, ledger: Ledger, spares: [Duration], lane: Int) -> Bool {
  0 <= lane < spares.size
    and spares[lane] < 0s
    and has_step_to_lose(current, ledger, lane)
    and every other, spare in spares {
      if has_step_to_lose(current, ledger, other) {
        spares[lane] < spare or (spares[lane] == spare and lane <= other)
      }
    }
}

// Whether some allowed combination has one of this lane's settings a level lower.
spec fn has_step_to_lose(current: Combination, ledger: Ledger, lane: Int) -> Bool {
  any setting, level in current.levels {
    level > 0
      and ledger.is_in_lane(setting, level - 1, lane)
      and any other: List<Size> { current.allows(other, setting, level - 1) }
  }
}
