fn needs(setting: Size, level: Size, needs_setting: Size, needs_level: Size) -> Requirement {
  Requirement { setting, level, needs_setting, needs_level }
}

test "a move takes along only what a chain of requirements forces" {
  var chain = Combination.new([2, 2, 2, 2], [needs(2, 1, 1, 2), needs(1, 2, 0, 1)])
  expect chain.levels_after(0, 1) == [1, 2, 2, 2]
  expect chain.pin(0, 0) and chain.levels == [0, 1, 0, 2]
  expect chain.levels_after(2, 1) is none
  chain.unpin(0)
  expect chain.levels_after(2, 1) == [1, 2, 1, 2]
}

test "a requirement of a lowest level always applies" {
  combination = Combination.new([1, 2], [needs(0, 0, 1, 1)])
  expect combination.levels_after(1, 1) == [1, 1]
  expect combination.levels_after(1, 0) is none
}

// Three settings of three levels are few enough to try every combination.
type Small = Size where it <= 2
type SmallRequirements = List<(Small, Small, Small, Small)> where it.size <= 5

fn all_meeting(requirements: SmallRequirements) -> List<List<Size>> {
  var found = List<List<Size>>()
  for n in 0..27 {
    levels: List<Size> = [n % 3, n / 3 % 3, n / 9]
    if requirements.all(((a, at, b, least)) => levels[a] < at or levels[b] >= least) {
      found.push(levels)
    }
  }

  found
}

fn small_combination(requirements: SmallRequirements) -> Combination {
  Combination.new([2, 2, 2], requirements.map(((a, at, b, least)) => needs(a, at, b, least)))
}

fn distance(a: [Size], b: [Size]) -> Int { [0, 1, 2].sum(at => (a[at] - b[at]).abs()) }

test "a pin goes to the nearest combination that allows it, if there is one" (
  requirements: SmallRequirements,
  steps: List<(Small, Small?)>,
) {
  var combination = small_combination(requirements), pins: List<Size?> = [none, none, none]
  for (setting, pin) in steps {
    var wanted = copy pins
    wanted[setting] = if pin is some(level) { level } else { none }
    before = copy combination.levels
    nearest = all_meeting(requirements)
      .filter(levels => [0, 1, 2].all(at => wanted[at] is none or wanted[at] == levels[at]))
      .min_by(levels => distance(levels, before))

    if pin is some(level) {
      expect combination.pin(setting, level) == (nearest is not none)
    } else {
      combination.unpin(setting)
    }

    if nearest is not none { pins = wanted }
    expect combination.levels == (nearest else before) and combination.pins == pins
  }
}

test "a setting can move alone exactly when the result meets the requirements" (
  requirements: SmallRequirements,
  moves: List<(Small, Small)>,
) {
  var combination = small_combination(requirements)
  for (setting, level) in moves {
    var wanted = copy combination.levels
    wanted[setting] = level
    expect combination.can_move_alone(setting, level) == all_meeting(requirements).has(wanted)
    if combination.can_move_alone(setting, level) { combination.move_alone(setting, level) }
  }
}

test "there's a cycle exactly when some combination can't be reached a step at a time" (
  requirements: SmallRequirements,
) {
  allowed = all_meeting(requirements)
  is_cut_off = allowed.any(levels => {
    levels.sum() < 6
      and not allowed.any(above => above.sum() > levels.sum() and distance(above, levels) == 1)
  })

  expect (small_combination(requirements).find_cycle() is not none) == is_cut_off
}

test "a cycle leaves out a setting that it only needs" {
  tangle = Combination.new([1, 1, 1], [needs(1, 1, 0, 1), needs(1, 1, 2, 1), needs(2, 1, 1, 1)])
  expect tangle.find_cycle() == [1, 2]
}

test "a level that needs a higher one of its own setting is a cycle" {
  expect Combination.new([2], [needs(0, 1, 0, 2)]).find_cycle() == [0]
  expect Combination.new([2, 2], [needs(0, 1, 1, 2), needs(1, 1, 0, 2)]).find_cycle() == [0, 1]
}
