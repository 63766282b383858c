import ../governor { Assignment, Change, Dependency, Governor, Level, Setting }

// A setting whose levels are named "0", "1" and so on.
pub fn ladder(name: Str, values: [u32]) -> Setting {
  Setting {
    name,
    levels: List.filled_by(values.size, at => Level { name: "{at}", value: values[at] }),
  }
}

pub fn needs(setting: Str, level: Int, other: Str, at_least: Int) -> Dependency {
  Dependency { setting, level: "{level}", needs: other, at_least: "{at_least}" }
}

pub fn works(setting: Str, lane: Str) -> Assignment { Assignment { setting, lane } }

pub fn levels(governor: Governor) -> List<Size> {
  governor.recommendation().map(choice => choice.index)
}

pub fn described(changes: [Change]) -> Text {
  changes.map(change => "{change.setting}={change.level} {change.reason}").join(", ")
}

// A workload whose frames take `base`, plus costs[setting][level] milliseconds for each setting.
pub data Scene { base: Duration, costs: List<List<Int>> }

pub fn Scene.frame(self, at_levels: [Size]) -> Duration {
  var total = @base
  for setting, level in at_levels { total += @costs[setting][level] * 1ms }
  total
}

// Runs a scene, and lists its changes, each after the number of the frame that led to it.
pub fn play(edit governor: Governor, scene: Scene, frames: Int) -> List<Text> {
  var log = List<Text>(), frame = scene.frame(levels(governor))
  for number in 1..=frames {
    changes = governor.report(frame)
    if not changes.is_empty() {
      log.push("{number}: {described(changes)}")
      frame = scene.frame(levels(governor))
    }
  }

  log
}

// Measures every step of a governor whose budget is 100ms, and pins each setting back to its top.
pub fn study(edit governor: Governor, costs: [List<Int>]) {
  tops = governor.recommendation()
  _ = play(edit governor, Scene { base: 101ms, costs }, 400)
  expect not governor.can_lower()
  for top in tops { _ = governor.pin(top.setting, top.level) }
  for top in tops { governor.unpin(top.setting) }
}

// Puts a failure on the record of the next step to come back. It fails in an emergency, so its cost
// stays as it was.
pub fn fail_next_step(edit governor: Governor) {
  before = levels(governor)
  while governor.report(0s).is_empty() {}
  expect governor.report(10s).size == 1 and levels(governor) == before
}

// Like `play`, for work that varies. `frame` is given the frame's number, from 1, and the levels.
pub fn run(edit governor: Governor, frames: Int, frame: fn(Int, [Size]) -> Duration) -> List<Text> {
  var log = List<Text>(), applied = levels(governor)
  for number in 1..=frames {
    changes = governor.report(frame(number, applied))
    if not changes.is_empty() {
      log.push("{number}: {described(changes)}")
      applied = levels(governor)
    }
  }

  log
}

// Returns the numbers of the frames in a log that led to a change such as "a=1".
pub fn frames_of(log: [Text], change: Str) -> List<Int> {
  log
    .filter(line => line.contains(change))
    .map(line => line.cut(':').0.to_int() else panic("a line starts with its frame's number"))
}
