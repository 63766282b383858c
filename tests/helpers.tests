import ../governor { Change, Dependency, Governor, Level, Setting }

// A setting whose levels are named "0", "1" and so on.
pub fn ladder(name: Str, values: [u32]) -> Setting {
  Setting {
    name,
    levels: List.filled_by(values.size, at => Level { name: "{at}", value: values[at] }),
  }
}

pub fn needs(setting: Str, level: Int, other: Str, at_least: Int) -> Dependency {
  Dependency { setting, level: "{level}", needs: other, at_least: "{at_least}" }
}

pub fn levels(governor: Governor) -> List<Size> {
  governor.recommendation().map(choice => choice.index)
}

pub fn described(changes: [Change]) -> Text {
  changes.map(change => "{change.setting}={change.level} {change.reason}").join(", ")
}
