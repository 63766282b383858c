// Turns quality settings down and up to keep repeated work within a time budget, and learns what
// each step really costs.

pub module

part declarations

import ./core/combination { Combination, Requirement }

pub type Governor { settings: List<Setting>, combination: Combination }

// A setting's recommended level. `index` is the level's position, where 0 is the lowest.
pub data Choice { setting: Text, level: Text, index: Size }

pub type Reason = pinned

// A setting's new level, for the caller to apply before its next frame.
pub data Change { setting: Text, level: Text, index: Size, reason: Reason }

// Starts with every setting at its highest level.
pub fn Governor.new(settings: [Setting], dependencies: [Dependency] = []) -> Governor
    fails Problem {
  Governor { settings, combination: top_combination(settings, dependencies) }
}

// Returns the level of every setting, in the order that they were declared.
pub fn Governor.recommendation(self) -> List<Choice> {
  List.filled_by(@settings.size, setting => @choice(setting))
}

// Returns the name of one setting's level.
pub fn Governor.level(self, setting: Str) -> Str fails Problem {
  at = find_setting(@settings, setting)
  @settings[at].levels[@combination.levels[at]].name
}

// Holds a setting at a level until it's unpinned or pinned elsewhere. It moves at once, along with
// any settings that the dependencies force. A pin that fails changes nothing.
pub fn Governor.pin(edit self, setting: Str, level: Str) -> List<Change> fails Problem {
  at = find_setting(@settings, setting)
  index = @settings[at].find_level(level)
  before = copy @combination.levels
  if not @combination.pin(at, index) { fail :pin_conflict(setting, level) }
  @changes_since(before, :pinned)
}

// Lets the governor move a setting again. Its level stays as it is for now.
pub fn Governor.unpin(edit self, setting: Str) fails Problem {
  @combination.unpin(find_setting(@settings, setting))
}

fn Governor.choice(self, at: Size) -> Choice {
  index = @combination.levels[at]
  Choice { setting: @settings[at].name, level: @settings[at].levels[index].name, index }
}

fn Governor.changes_since(self, before: [Size], reason: Reason) -> List<Change> {
  var changes = List<Change>()
  for at, was in before {
    if @combination.levels[at] != was {
      Choice { setting, level, index } = @choice(at)
      changes.push(Change { setting, level, index, reason })
    }
  }

  changes
}
