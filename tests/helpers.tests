import ../governor { Assignment, Change, Dependency, Governor, Level, Setting }

// A setting whose levels are named "0", "1" and so on.
pub fn ladder(name: Str, values: [u32]) -> Setting {
  Setting {
    name,
    levels: List.filled_by(values.size, at => Level { name: "{at}", value: values[at] }),
  }
}

pub fn needs(setting: Str, level: Int, other: Str, at_least: Int) -> Dependency {
  Dependency { setting, level: "{level}", needs: other, at_least: "{at_least}" }
}

pub fn works(setting: Str, lane: Str) -> Assignment { Assignment { setting, lane } }

pub fn levels(governor: Governor) -> List<Size> {
  governor.recommendation().map(choice => choice.index)
}

pub fn described(changes: [Change]) -> Text {
  changes.map(change => "{change.setting}={change.level} {change.reason}").join(", ")
}

// A workload whose frames take `base`, plus costs[setting][level] milliseconds for each setting.
pub data Scene { base: Duration, costs: List<List<Int>> }

pub fn Scene.frame(self, at_levels: [Size]) -> Duration {
  var total = @base
  for setting, level in at_levels { total += @costs[setting][level] * 1ms }
  total
}

// Returns the numbers of the frames in a log that led to a change such as "a=1".
pub fn frames_of(log: [Text], change: Str) -> List<Int> {
  log
    .filter(line => line.contains(change))
    .map(line => line.cut(':').0.to_int() else panic("a line starts with its frame's number"))
}

pub fn mirrors_need_shadows() -> Governor {
  Governor.new(
    10ms,
    [ladder("shadows", [0, 5, 8]), ladder("mirrors", [0, 3]), ladder("fog", [0, 1])],
    [needs("mirrors", 1, "shadows", 1)],
  )
}
