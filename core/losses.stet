// Remembers what would go with each step, while a plan gives up one step after another.
//
// Finding all that depends on a step is slow, and a plan compares every step before each of its
// moves. So each total is found once, and then adjusted as steps move.

import ./combination { Combination }
import ./ledger { Lane, Ledger, total_cost, total_value }

// The total for a step and all that depend on it. `time` is what they're expected to cost in a
// lane.
pub data Loss { value: Int, time: Duration }

type Entry = unknown | ruled_out | known(Loss)

// It describes one combination, so each move or pin in that has to be recorded here too.
pub type Losses { pub readonly lane: Lane, entries: List<List<Entry>> }

// Sums of Durations stop at this.
const longest = Duration.from_ms(Int.max_value())

pub fn Losses.new(current: Combination, lane: Lane) -> Losses {
  Losses { lane, entries: current.tops.map(top => List<Entry>.filled(top, :unknown)) }
}

// Returns what's lost by lowering a setting to `level`, or none if that isn't allowed.
pub fn Losses.of_lowering(
  edit self,
  current: Combination,
  ledger: Ledger,
  setting: Size,
  level: Size,
) -> Loss? {
  edit entry = @entries[setting][level]
  if entry is :unknown {
    entry = if current.levels_after(setting, level) is some(levels) {
      steps = ledger.between(levels, current.levels)
      :known(Loss { value: total_value(steps), time: total_cost(steps, @lane) })
    } else {
      :ruled_out
    }
  }

  if entry is :known(loss) { loss } else { none }
}

// Records that the step above `level` has just come back, or just gone, to give `current`. It's
// part of the loss of each step that it needs.
pub fn Losses.record_move(
  edit self,
  current: Combination,
  ledger: Ledger,
  setting: Size,
  level: Size,
) {
  step = ledger.steps[setting][level]
  sign = if current.levels[setting] > level { 1 } else { -1 }
  (value, time) = (Int(step.value) * sign, step.expected_cost(@lane) * sign)
  for needed, least in current.levels_needed_by(setting, level + 1) {
    for edit entry in @entries[needed][..least] {
      :known(loss) = entry else continue

      // Nothing can be taken from a sum that was cut short, so it has to be found again.
      entry = if loss.time == longest {
        :unknown
      } else {
        :known(Loss { value: loss.value + value, time: loss.time + time })
      }
    }
  }
}

// Records a pin that needs each setting to be at its `floor` or above. Any steps that it brought
// back needn't be recorded, since they're only part of the losses that it rules out.
pub fn Losses.record_pin(edit self, floor: [Size]) {
  for setting, least in floor { @entries[setting][..least].fill(:ruled_out) }
}
