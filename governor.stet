// Turns quality settings down and up to keep repeated work within a time budget, and learns what
// each step really costs.

pub module

part declarations

import ./core/combination { Combination, Requirement }
import ./core/ledger { Ledger }
import ./core/monitor { Limits, Measurement, Monitor }
import ./core/policy

pub type Governor {
  settings: List<Setting>,
  combination: Combination,
  monitor: Monitor,
  ledger: Ledger,
  trial: Trial? = none,
}

// A change whose effect is being measured. `before` is the typical frame from before it was made.
data Trial { setting: Size, before: Duration }

// A setting's recommended level. `index` is the level's position, where 0 is the lowest.
pub data Choice { setting: Text, level: Text, index: Size }

pub type Reason = over_budget | pinned

// A setting's new level, for the caller to apply before its next frame.
pub data Change { setting: Text, level: Text, index: Size, reason: Reason }

// Starts with every setting at its highest level. `budget` is the time that a frame may take.
pub fn Governor.new(
  budget: Duration,
  settings: [Setting],
  dependencies: [Dependency] = [],
  options: Options = Options {},
) -> Governor fails Problem {
  monitor = Monitor.new(checked_limits(budget, options))
  combination = top_combination(settings, dependencies)
  ledger = Ledger.new(settings.map(setting => setting.levels.map(level => level.value)))
  Governor { settings, combination, monitor, ledger }
}

// Takes the time that one frame's work took, without any wait for the display or a timer. Returns
// the changes to apply before the next frame, and usually there are none.
pub fn Governor.report(edit self, frame: Duration) -> List<Change> {
  require frame >= 0s

  match @monitor.observe(frame) {
    :undecided | :emergency => []
    :late(measurement) => {
      @finish_trial(measurement)
      @downgrade(measurement)
    }
    :on_time(measurement) => {
      @finish_trial(measurement)
      []
    }
  }
}

// Returns the level of every setting, in the order that they were declared.
pub fn Governor.recommendation(self) -> List<Choice> {
  List.filled_by(@settings.size, setting => @choice(setting))
}

// Returns the name of one setting's level.
pub fn Governor.level(self, setting: Str) -> Str fails Problem {
  at = find_setting(@settings, setting)
  @settings[at].levels[@combination.levels[at]].name
}

// Returns the time that a level was measured to add to a frame, compared with the level below it.
// That's none for a lowest level, and for a step that hasn't been measured yet.
pub fn Governor.cost(self, setting: Str, level: Str) -> Duration? fails Problem {
  at = find_setting(@settings, setting)
  index = @settings[at].find_level(level)
  if index == 0 { none } else { @ledger.steps[at][index - 1].cost }
}

// Returns false if the pins and the dependencies leave nothing more to give up.
pub fn Governor.can_lower(self) -> Bool { @combination.first_to_lower() is not none }

// Holds a setting at a level until it's unpinned or pinned elsewhere. It moves at once, along with
// any settings that the dependencies force. A pin that fails changes nothing.
pub fn Governor.pin(edit self, setting: Str, level: Str) -> List<Change> fails Problem {
  at = find_setting(@settings, setting)
  index = @settings[at].find_level(level)
  before = copy @combination.levels
  if not @combination.pin(at, index) { fail :pin_conflict(setting, level) }
  if @combination.levels != before {
    @trial = none
    @monitor.restart()
  }

  @changes_since(before, :pinned)
}

// Lets the governor move a setting again. Its level stays as it is for now.
pub fn Governor.unpin(edit self, setting: Str) fails Problem {
  @combination.unpin(find_setting(@settings, setting))
}

fn Governor.finish_trial(edit self, measurement: Measurement) {
  Trial { setting, before } = @trial.take() else return
  edit step = @ledger.steps[setting][@combination.levels[setting]]
  step.learn(with_step: before, without_step: measurement.typical)
}

fn Governor.downgrade(edit self, measurement: Measurement) -> List<Change> {
  excess = measurement.high - @monitor.limits.budget
  guess = @ledger.guess(measurement.typical)
  setting = policy.next_downgrade(@combination, @ledger, excess, guess) else return []
  @combination.move_alone(setting, @combination.levels[setting] - 1)
  @trial = Trial { setting, before: measurement.typical }
  @monitor.restart()
  [@change(setting, :over_budget)]
}

fn Governor.choice(self, at: Size) -> Choice {
  index = @combination.levels[at]
  Choice { setting: @settings[at].name, level: @settings[at].levels[index].name, index }
}

fn Governor.change(self, at: Size, reason: Reason) -> Change {
  Choice { setting, level, index } = @choice(at)
  Change { setting, level, index, reason }
}

fn Governor.changes_since(self, before: [Size], reason: Reason) -> List<Change> {
  var changes = List<Change>()
  for at, was in before {
    if @combination.levels[at] != was { changes.push(@change(at, reason)) }
  }

  changes
}
