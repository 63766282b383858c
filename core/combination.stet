// The level of each setting, kept within the requirements and the pins. Settings and levels are
// numbered here, and level 0 is the lowest.

// While `setting` is at `level` or above, `needs_setting` has to be at `needs_level` or above.
pub data Requirement { setting: Size, level: Size, needs_setting: Size, needs_level: Size }

pub type Combination {
  pub readonly tops: List<Size>,  // The highest level of each setting.
  pub readonly requirements: List<Requirement>,
  pub readonly pins: List<Size?>,
  pub readonly levels: List<Size>,
}
  claim @pins.size == @tops.size
  claim are_in_range(@requirements, @tops)
  claim is_allowed(@levels, @tops, @requirements, @pins)

// Starts with every setting at its top level, which meets any requirement.
pub fn Combination.new(tops: [Size], requirements: [Requirement]) -> Combination {
  require are_in_range(requirements, tops)
  claim result.tops == tops and result.levels == tops and result.requirements == requirements
  claim every pin in result.pins { pin is none }

  Combination { tops, requirements, pins: List<Size?>.filled(tops.size, none), levels: tops }
}

pub fn Combination.settings(self) -> List<Size> { List.filled_by(@levels.size, at => at) }

// Returns the levels after moving one setting, along with the fewest others that the requirements
// allow. Returns none if a pin, or a requirement that always applies, rules the move out.
pub fn Combination.levels_after(self, setting: Size, level: Size) -> List<Size>? {
  require setting < @tops.size and level <= @tops[setting]
  claim if result is some(levels) {
    is_allowed(levels, @tops, @requirements, @pins) and levels[setting] == level
  }

  claim if result is some(levels) and level <= @levels[setting] { is_at_most(levels, @levels) }
  claim every other: List<Size> {
    if @allows(other, setting, level) {
      result is some(levels) and is_between(@levels, levels, other)
    }
  }

  if @pins[setting] is some(pinned) and pinned != level { return none }
  var levels = copy @levels
  levels[setting] = level
  if level <= @levels[setting] {
    @lower_dependents(levels, setting)
  } else {
    @raise_prerequisites(levels, setting)
  }
}

fn Combination.lower_dependents(self, start: [Size], moved: Size) -> List<Size>? {
  proved require moved < start.size and is_within(start, @tops, @pins)
  proved require is_at_most(start, @levels) and start == @levels.with_item_at(moved, start[moved])
  claim if result is some(levels) {
    is_allowed(levels, @tops, @requirements, @pins)
      and levels[moved] == start[moved]
      and is_at_most(levels, start)
  }

  claim every other: List<Size> {
    if @allows(other, moved, start[moved]) {
      result is some(levels) and is_between(@levels, levels, other)
    }
  }

  var levels = copy start
  while @requirements.find_where(each => each.is_broken_by(levels)) is some(at) {
    invariant is_at_most(levels, @levels) and every other: List<Size> {
      if @allows(other, moved, start[moved]) { is_between(@levels, levels, other) }
    }

    decreases levels.sum()

    broken = @requirements[at]
    if broken.level == 0 or broken.setting == moved or @is_pinned(broken.setting) { return none }
    levels[broken.setting] = broken.level - 1
  }

  levels
}

fn Combination.raise_prerequisites(self, start: [Size], moved: Size) -> List<Size>? {
  proved require moved < start.size and is_within(start, @tops, @pins)
  proved require is_at_most(@levels, start) and start == @levels.with_item_at(moved, start[moved])
  claim if result is some(levels) {
    is_allowed(levels, @tops, @requirements, @pins) and levels[moved] == start[moved]
  }

  claim every other: List<Size> {
    if @allows(other, moved, start[moved]) {
      result is some(levels) and is_between(@levels, levels, other)
    }
  }

  var levels = copy start
  while @requirements.find_where(each => each.is_broken_by(levels)) is some(at) {
    invariant is_at_most(@levels, levels) and every other: List<Size> {
      if @allows(other, moved, start[moved]) { is_between(@levels, levels, other) }
    }

    decreases @tops.sum() - levels.sum()

    broken = @requirements[at]
    if broken.needs_setting == moved or @is_pinned(broken.needs_setting) { return none }
    levels[broken.needs_setting] = broken.needs_level
  }

  levels
}

// Returns the lowest levels that the requirements allow while one setting is at `level` or above.
pub fn Combination.levels_needed_by(self, setting: Size, level: Size) -> List<Size> {
  require setting < @tops.size and level <= @tops[setting]

  var levels = List<Size>.filled(@tops.size, 0)
  levels[setting] = level
  while @requirements.first_where(each => each.is_broken_by(levels)) is some(broken) {
    decreases @tops.sum() - levels.sum()

    levels[broken.needs_setting] = broken.needs_level
  }

  levels
}

// Whether a setting can go to a level while all the others stay where they are.
pub fn Combination.can_move_alone(self, setting: Size, level: Size) -> Bool {
  require setting < @tops.size and level <= @tops[setting]

  (@pins[setting] is none or @pins[setting] == level) and @requirements.all(each => {
    has = if each.setting == setting { level } else { @levels[each.setting] }
    needed = if each.needs_setting == setting { level } else { @levels[each.needs_setting] }
    has < each.level or needed >= each.needs_level
  })
}

pub fn Combination.can_lower(self, setting: Size) -> Bool {
  @levels.get(setting) is some(level) and level > 0 and @can_move_alone(setting, level - 1)
}

pub fn Combination.can_raise(self, setting: Size) -> Bool {
  @levels.get(setting) is some(level)
    and level < @tops[setting]
    and @can_move_alone(setting, level + 1)
}

pub fn Combination.move_alone(edit self, setting: Size, level: Size) {
  require setting < @tops.size and level <= @tops[setting]
  proved require @can_move_alone(setting, level)
  claim @has_same_rules(old self)
  claim every at, now in @levels {
    now == if at == setting { level } else { (old @levels)[at] }
  }

  @levels[setting] = level
}

// Returns settings whose levels need each other, so that they can't be lowered one at a time.
pub fn Combination.find_cycle(self) -> List<Size>? {
  var lowest = copy self
  while lowest.first_to_lower() is some(setting) {
    decreases lowest.levels.sum()

    lowest.move_alone(setting, lowest.levels[setting] - 1)
  }

  // Any move that's left takes a cycle with it, and the smallest takes nothing else.
  var moves = List<List<Size>>()
  for setting, level in lowest.levels {
    for lower in 0..level {
      if lowest.levels_after(setting, lower) is some(levels) { moves.push(levels) }
    }
  }

  smallest = try moves.max_by(levels => levels.sum())
  var cycle = List<Size>()
  for setting, level in lowest.levels {
    if smallest[setting] != level { cycle.push(setting) }
  }

  cycle
}

// Returns a setting that can go down a level by itself.
pub fn Combination.first_to_lower(self) -> Size? {
  claim if result is some(setting) { @can_lower(setting) }

  for setting in 0..@levels.size {
    if @can_lower(setting) { return setting }
  }

  none
}

// Moves a setting and holds it there, in place of any pin that it had. Returns false, with nothing
// changed, if the other pins and the requirements rule that level out.
pub fn Combination.pin(edit self, setting: Size, level: Size) -> Bool {
  require setting < @tops.size and level <= @tops[setting]
  claim @tops == old @tops and @requirements == old @requirements
  claim if result { @pins[setting] == level } else { identical(self, old self) }
  claim @has_other_pins_of(old self, setting)
  claim every other: List<Size> {
    if (old self).could_pin(other, setting, level) {
      result and is_between(old @levels, @levels, other)
    }
  }

  var unpinned = copy self
  unpinned.unpin(setting)
  levels = unpinned.levels_after(setting, level) else return false
  @levels = levels
  @pins[setting] = level
  true
}

pub fn Combination.unpin(edit self, setting: Size) {
  require setting < @tops.size
  claim identical(self, Combination { ..old self, pins: @pins }) and @pins[setting] is none
  claim @has_other_pins_of(old self, setting)

  @pins[setting] = none
}

fn Combination.is_pinned(self, setting: Size) -> Bool { @pins[setting] is not none }

fn Requirement.is_broken_by(self, levels: [Size]) -> Bool {
  levels[@setting] >= @level and levels[@needs_setting] < @needs_level
}

pub fn are_in_range(requirements: [Requirement], tops: [Size]) -> Bool {
  requirements.all(each => {
    each.setting < tops.size
      and each.needs_setting < tops.size
      and each.level <= tops[each.setting]
      and each.needs_level <= tops[each.needs_setting]
  })
}

// The claims above are written in terms of these definitions.

pub spec fn Combination.has_same_rules(self, other: Combination) -> Bool {
  @tops == other.tops and @requirements == other.requirements and @pins == other.pins
}

pub spec fn Combination.has_other_pins_of(self, other: Combination, setting: Size) -> Bool {
  @pins.size == other.pins.size
    and every at, pin in @pins { at == setting or pin == other.pins[at] }
}

// Whether `other` is an allowed combination that has this setting at this level.
pub spec fn Combination.allows(self, other: [Size], setting: Size, level: Size) -> Bool {
  is_allowed(other, @tops, @requirements, @pins) and other.get(setting) == level
}

// Whether `other` would be allowed if this setting were pinned at this level.
pub spec fn Combination.could_pin(self, other: [Size], setting: Size, level: Size) -> Bool {
  setting < @pins.size
    and is_allowed(other, @tops, @requirements, @pins.with_item_at(setting, level))
}

spec fn is_allowed(
  levels: [Size],
  tops: [Size],
  requirements: [Requirement],
  pins: [Size?],
) -> Bool {
  is_within(levels, tops, pins) and every each in requirements {
    each.setting < levels.size
      and each.needs_setting < levels.size
      and if levels[each.setting] >= each.level { levels[each.needs_setting] >= each.needs_level }
  }
}

spec fn is_within(levels: [Size], tops: [Size], pins: [Size?]) -> Bool {
  levels.size == tops.size and levels.size == pins.size and every setting, level in levels {
    level <= tops[setting] and if pins[setting] is some(pinned) { level == pinned }
  }
}

pub spec fn is_at_most(levels: [Size], others: [Size]) -> Bool {
  levels.size == others.size and every setting, level in levels { level <= others[setting] }
}

// Whether no setting has moved further from `from` than it has in `to`, or in the other direction.
pub spec fn is_between(from: [Size], levels: [Size], to: [Size]) -> Bool {
  from.size == levels.size == to.size and every setting, level in levels {
    min(from[setting], to[setting]) <= level <= max(from[setting], to[setting])
  }
}

// Whether exactly one setting differs, and by one level.
pub spec fn is_one_step(before: [Size], after: [Size]) -> Bool {
  before.size == after.size and any moved in 0..before.size {
    (after[moved] - before[moved]).abs() == 1
      and every other in 0..before.size { other == moved or after[other] == before[other] }
  }
}
