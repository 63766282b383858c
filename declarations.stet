// What the caller declares, and how its names become the numbers that core/ works with.

part of governor

// `value` says how much the level is worth, in any unit that all the settings share. Only the
// differences between one setting's levels matter.
pub data Level { name: Text, value: u32 }

// The levels go from the lowest quality to the highest.
pub data Setting { name: Text, levels: List<Level> }

// While `setting` is at `level` or above, `needs` has to be at `at_least` or above.
pub data Dependency { setting: Text, level: Text, needs: Text, at_least: Text }

// `setting` works in `lane`, which is one of the parts of a frame that run side by side. A setting
// may have several assignments, and one that has none works in every lane.
pub data Assignment { setting: Text, lane: Text }

// The defaults suit 60 frames a second. Every count is a number of frames.
pub data Options {
  // One frame that's slower than this lowers quality at once. The default is three budgets.
  emergency: Duration? = none,
  // The number of frames in one measurement.
  window: Size = 20,
  // How many frames of a window may be over budget before quality is lowered. It's at least 1.
  tolerated: Size = 2,
  // The number of frames to ignore at the start and after each change, even if they're emergencies.
  // Set it if a change causes a hitch, or takes a few frames to show in the times.
  settle: Size = 0,
  // The part of the budget that an upgrade is expected to leave free. The default is a tenth.
  headroom: Duration? = none,
  // How long an upgrade has to last, after its measurement, for it not to count as failed.
  probation: Size = 600,
  // The wait after an upgrade fails. It doubles with each failure in a row, up to `longest_wait`.
  first_wait: Size = 120,
  longest_wait: Size = 3840,
  // Whether an upgrade that's lost to a passing hitch may come back without a wait. Turn it off if
  // one of your steps causes occasional hitches itself.
  forgive_hitches: Bool = true,
}

pub type Problem =
  | bad_option(Text)
  | no_levels(Text)
  | duplicate_setting(Text)
  | duplicate_level(Text, Text)
  | value_falls(Text, Text)
  | dependency_cycle(List<Text>)
  | unknown_setting(Text)
  | unknown_level(Text, Text)
  | pin_conflict(Text, Text)

Problem is Shown {
  fn text(self) -> Text {
    match self {
      :bad_option(rule) => rule
      :no_levels(setting) => "{setting} has no levels"
      :duplicate_setting(setting) => "there are two settings named {setting}"
      :duplicate_level(setting, level) => "{setting} has two levels named {level}"
      :value_falls(setting, level) => "level {level} of {setting} is worth less than the one before it, but levels go lowest first"
      :dependency_cycle(settings) =>
        "levels of {settings.join(", ")} need each other, so they can't change one at a time"
      :unknown_setting(setting) => "there's no setting named {setting}"
      :unknown_level(setting, level) => "{setting} has no level named {level}"
      :pin_conflict(setting, level) =>
        "{setting} can't be pinned at {level} without breaking a dependency or another pin"
    }
  }
}

// These aren't cases of Problem, so that a caller without lanes needn't match them.
pub type LaneProblem =
  | duplicate_lane(Text)
  | duplicate_assignment(Text, Text)
  | unknown_lane(Text)
  | wrong_time_count(Size, Size)

LaneProblem is Shown {
  fn text(self) -> Text {
    match self {
      :duplicate_lane(lane) => "there are two lanes named {lane}"
      :duplicate_assignment(setting, lane) => "{setting} is assigned to the lane {lane} twice"
      :unknown_lane(lane) => "there's no lane named {lane}"
      :wrong_time_count(given, lanes) =>
        "a frame needs one time for each lane, which is {lanes}, and not {given}"
    }
  }
}

fn checked_limits(budget: Duration, options: Options) -> Limits fails Problem {
  Options { window, tolerated, settle, .. } = options
  if budget <= 0s { fail :bad_option("the budget has to be above zero") }
  if not (1 <= tolerated < window) {
    fail :bad_option("tolerated has to be at least 1, and less than window")
  }

  emergency = options.emergency else (budget * 3)
  if emergency < budget { fail :bad_option("emergency has to be at least the budget") }
  Limits { budget, emergency, window, tolerated, settle }
}

fn checked_headroom(budget: Duration, options: Options) -> Duration fails Problem {
  headroom = options.headroom else (budget / 10)
  if not (0s <= headroom < budget) {
    fail :bad_option("headroom has to be at least zero, and less than the budget")
  }

  headroom
}

fn checked_patience(options: Options) -> Patience fails Problem {
  Options { first_wait, longest_wait, probation, settle, window, forgive_hitches, .. } = options
  if not (1 <= first_wait <= longest_wait) {
    fail :bad_option("first_wait has to be at least 1, and at most longest_wait")
  }

  Patience { first_wait, longest_wait, must_last: settle + window + probation, forgive_hitches }
}

fn check_settings(settings: [Setting]) fails Problem {
  claim if succeeds { have_distinct_names(settings) }

  for at, setting in settings {
    if setting.levels.is_empty() { fail :no_levels(setting.name) }
    if settings[..at].any(earlier => earlier.name == setting.name) {
      fail :duplicate_setting(setting.name)
    }

    for index, level in setting.levels {
      below = setting.levels[..index]
      if below.any(lower => lower.name == level.name) {
        fail :duplicate_level(setting.name, level.name)
      }

      // The levels are probably backward, and the governor would add work when it meant to save it.
      if below.last() is some(lower) and lower.value > level.value {
        fail :value_falls(setting.name, level.name)
      }
    }
  }
}

fn check_lanes(settings: [Setting], lanes: [Text], assignments: [Assignment])
    fails Problem | LaneProblem {
  for at, lane in lanes {
    if lanes[..at].has(lane) { fail LaneProblem.duplicate_lane(lane) }
  }

  for at, assignment in assignments {
    _ = find_setting(settings, assignment.setting)
    _ = find_lane(lanes, assignment.lane)
    if assignments[..at].has(assignment) {
      fail LaneProblem.duplicate_assignment(assignment.setting, assignment.lane)
    }
  }
}

// If no lanes are named, the whole frame is one.
fn lane_count(lanes: [Text]) -> Size { max(lanes.size, 1) }

// Returns whether a setting works in each lane.
fn lanes_of(setting: Str, lanes: [Text], assignments: [Assignment]) -> List<Bool> {
  if assignments.all(each => each.setting != setting) {
    return List.filled(lane_count(lanes), true)
  }

  lanes.map(lane => assignments.any(each => each.setting == setting and each.lane == lane))
}

fn top_combination(settings: [Setting], dependencies: [Dependency]) -> Combination fails Problem {
  check_settings(settings)
  requirements = dependencies.map(dependency => requirement_for(settings, dependency))
  top = Combination.new(settings.map(setting => Size(setting.levels.size - 1)), requirements)
  if top.find_cycle() is some(cycle) { fail :dependency_cycle(cycle.map(at => settings[at].name)) }
  top
}

fn requirement_for(settings: [Setting], dependency: Dependency) -> Requirement fails Problem {
  setting = find_setting(settings, dependency.setting)
  needs_setting = find_setting(settings, dependency.needs)
  Requirement {
    setting,
    level: settings[setting].find_level(dependency.level),
    needs_setting,
    needs_level: settings[needs_setting].find_level(dependency.at_least),
  }
}

fn find_setting(settings: [Setting], name: Str) -> Size fails Problem {
  settings.find_where(setting => setting.name == name) else fail :unknown_setting(name)
}

fn find_lane(lanes: [Text], name: Str) -> Size fails LaneProblem {
  lanes.find_where(lane => lane == name) else fail :unknown_lane(name)
}

fn Setting.find_level(self, name: Str) -> Size fails Problem {
  @levels.find_where(level => level.name == name) else fail :unknown_level(@name, name)
}
