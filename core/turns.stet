// Keeps a few steps from taking every upgrade, whether they keep failing or keep taking each
// other's place.

import ./ledger { Step }
import ./window { Window }

// A step is overdue once every step could have come back this many times ahead of it. Fewer would
// reorder steps that were only waiting their turn.
const overdue_rounds = 4

pub type Turns {
  // For each lane, the last frame in which its window was on time and nothing was restored.
  caught_up_at: List<Size>,
  // For each setting, the upgrades in a row that have gone to others while it was owed a try.
  missed: List<Size>,
  overdue_after: Int,
}

// `tops` has the number of steps in each setting.
pub fn Turns.new(lanes: Size, tops: [Size]) -> Turns {
  Turns {
    caught_up_at: List<Size>.filled(lanes, 0),
    missed: List<Size>.filled(tops.size, 0),
    overdue_after: overdue_rounds * tops.sum(),
  }
}

// A step that has failed sits out until its lanes have had nothing else to restore.
pub fn Turns.is_sitting_out(self, step: Step) -> Bool { step.has_failed_since(@caught_up_at) }

// Of the settings that are owed a try, returns the one that has missed most, if it's overdue. The
// first wins a tie.
pub fn Turns.most_overdue(self, owed: [Size]) -> Size? {
  setting = try owed.max_by(at => @missed[at])
  if @missed[setting] >= @overdue_after { setting } else { none }
}

pub fn Turns.record_upgrade(edit self, raised: Size, owed: [Size]) {
  for setting, edit count in @missed {
    count = if setting != raised and owed.has(setting) { count + 1 } else { 0 }
  }
}

// Records a full window that led to no change.
pub fn Turns.record_rest(edit self, window: Window, now: Size) {
  for lane, room in window.rooms {
    if room.spare >= 0s { @caught_up_at[lane] = now }
  }
}
