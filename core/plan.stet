// Works out what would be given up to save time in one lane.
//
// A step that saves nothing may stand in the way of one that saves a lot, either lower in the same
// setting or behind a dependency. So a plan compares all that would be lost on the way down to each
// level of each setting, and then takes only the first step toward the best.

part screen

import ./combination { Combination, is_at_most }
import ./ledger { Lane, Ledger, Step, Worth, worth }

// What some steps are worth together, and what they're expected to cost in a plan's lane.
pub data Loss { value: Int = 0, time: Duration = 0s }

fn Loss.add(edit self, step: Step, lane: Lane) {
  @value += step.value
  @time += step.expected_cost(lane)
}

// Sums of Durations stop at this.
const longest = Duration.from_ms(Int.max_value())

type Entry = unknown | ruled_out | known(Loss)

// Finding all that depends on a step is slow, and every step is compared before each move. So
// losses[setting][level] remembers the loss of going down to that level. Only the methods here can
// move the plan's combination, and each of them adjusts the losses to match.
pub type Plan {
  pub readonly combination: Combination,
  pub readonly ledger: read Ledger,
  pub readonly lane: Lane,
  losses: List<List<Entry>>,
}

pub fn Plan.new(take combination: Combination, ledger: Ledger, lane: Lane) -> Plan {
  from ledger

  losses = combination.tops.map(top => List<Entry>.filled(top, :unknown))
  Plan { combination, ledger, lane, losses }
}

// Returns the setting to lower by one level, when the lane takes `excess` too long.
pub fn Plan.next_to_lower(edit self, excess: Duration) -> Size? {
  claim identical(self, Plan { ..old self, losses: @losses })
  claim if result is some(setting) { @combination.can_lower(setting) }
  claim if result is some(setting) { is_in_the_way(@combination, @ledger, setting, @lane.at) }

  (setting, level) = try @cheapest_level(excess)
  levels = @combination.levels_after(setting, level) else panic("its loss was found")
  first = @combination.settings()
    .filter(at => levels[at] < @combination.levels[at] and @combination.can_lower(at))
    .min_by(at => {
      // Another lane's step waits until none of this lane's can go, since those may be enough.
      step = @ledger.steps[at][@combination.levels[at] - 1]
      (not step.works_in[@lane.at], worth(step.value, step.expected_cost(@lane)))
    })

  first else panic("without a cycle, some step can go first")
}

// Returns the setting and the level whose loss has the least value for the time that it saves.
fn Plan.cheapest_level(edit self, excess: Duration) -> (Size, Size)? {
  claim identical(self, Plan { ..old self, losses: @losses })
  claim if result is some((setting, level)) {
    setting < @combination.levels.size
      and level < @combination.levels[setting]
      and @ledger.is_in_lane(setting, level, @lane.at)
  }

  var best: (Size, Size)? = none, least: Worth = (0.0, 0)
  for setting in 0..@combination.levels.size {
    for level in reverse 0..@combination.levels[setting] {
      step = @ledger.steps[setting][level]
      if not step.works_in[@lane.at] { break }
      cost = step.expected_cost(@lane)
      loss = @loss_of(setting, level) else break

      // If the earlier steps would be enough, the last would never be taken, so it can't justify
      // them.
      if loss.time - cost >= excess { break }

      rank = worth(loss.value, loss.time)
      if best is not none and least <= rank { continue }
      best = (setting, level)
      least = rank
    }
  }

  best
}

// Gives up enough steps to save `excess`, or as many as there can be, and returns what's lost.
pub fn Plan.shed(edit self, excess: Duration) -> Loss {
  claim @combination.has_same_rules(old @combination)
  claim is_at_most(@combination.levels, old @combination.levels)

  var lost = Loss {}
  while lost.time < excess and @next_to_lower(excess - lost.time) is some(setting) {
    decreases @combination.levels.sum()

    level = @combination.levels[setting] - 1
    @move(setting, level)
    lost.add(@ledger.steps[setting][level], @lane)
  }

  lost
}

// Brings back one step, which the plan is free to give up again.
// allow(slow-guard): the move goes through the same requirements
pub fn Plan.raise(edit self, setting: Size) {
  require @combination.can_raise(setting)

  @move(setting, @combination.levels[setting] + 1)
}

// Takes a setting up to a level, along with all that it needs, and keeps the plan from giving any
// of that up.
pub fn Plan.hold(edit self, setting: Size, level: Size) {
  require level >= @combination.levels[setting]

  if not @combination.pin(setting, level) { panic("only a level that's allowed can be held") }

  // The steps that came back are only part of the losses that this rules out.
  for needed, least in @combination.levels_needed_by(setting, level) {
    @losses[needed][..least].fill(:ruled_out)
  }
}

// Moves a setting one level. That step is part of the loss of each step that it needs.
fn Plan.move(edit self, setting: Size, to: Size) {
  require setting < @combination.tops.size and to <= @combination.tops[setting]
  proved require @combination.can_move_alone(setting, to)

  from = @combination.levels[setting]
  @combination.move_alone(setting, to)
  step = @ledger.steps[setting][min(from, to)]
  (value, time) = (Int(step.value) * (to - from), step.expected_cost(@lane) * (to - from))
  for needed, least in @combination.levels_needed_by(setting, max(from, to)) {
    for edit entry in @losses[needed][..least] {
      :known(loss) = entry else continue

      // Nothing can be taken from a sum that was cut short, so it has to be found again.
      entry = if loss.time == longest {
        :unknown
      } else {
        :known(Loss { value: loss.value + value, time: loss.time + time })
      }
    }
  }
}

// Returns what's lost by lowering a setting to `level`, or none if that isn't allowed.
fn Plan.loss_of(edit self, setting: Size, level: Size) -> Loss? {
  edit entry = @losses[setting][level]
  if entry is :unknown {
    entry = if @combination.levels_after(setting, level) is some(levels) {
      :known(loss_between(levels, @combination.levels, @ledger, @lane))
    } else {
      :ruled_out
    }
  }

  if entry is :known(loss) { loss } else { none }
}

// This adds the steps up without listing them, since a plan asks it of every level.
fn loss_between(low: [Size], high: [Size], ledger: Ledger, lane: Lane) -> Loss {
  var loss = Loss {}
  for setting, top in high {
    for level in low[setting]..top { loss.add(ledger.steps[setting][level], lane) }
  }

  loss
}

// Whether this lane has a step that can go, but not without lowering `setting`. The step may be
// that setting's own.
pub spec fn is_in_the_way(current: Combination, ledger: Ledger, setting: Int, lane: Int) -> Bool {
  0 <= setting < current.levels.size and any target, from in current.levels {
    any level in 0..from {
      ledger.is_in_lane(target, level, lane)
        and (any other: List<Size> { current.allows(other, target, level) })
        and every other: List<Size> {
          if current.allows(other, target, level) { other[setting] < current.levels[setting] }
        }
    }
  }
}
