import ./combination { Requirement }
import ./ledger { total_cost, total_value }

// Three settings of three levels are few enough to try every combination.
type Which = Size where it <= 2
type Needs = List<(Which, Which, Which, Which)> where it.size <= 4

const lane = Lane { at: 0, guess: 3ms }

fn top_with(needs: Needs) -> Combination {
  Combination.new([2, 2, 2], needs.map(((setting, level, needs_setting, needs_level)) => {
    Requirement { setting, level, needs_setting, needs_level }
  }))
}

// `step` gives the value of the step above each level of each setting, and its cost if it has one.
fn ledger_of(step: fn(Size, Size) -> (Int, Duration?)) -> Ledger {
  values = List<List<u32>>.filled_by(3, at => {
    [0, u32(step(at, 0).0), u32(step(at, 0).0 + step(at, 1).0)]
  })

  var known = Ledger.new(values, [[true], [true], [true]])
  for setting in 0..3 {
    for level in 0..2 {
      if step(setting, level).1 is some(cost) { known.steps[setting][level].learn([cost]) }
    }
  }

  known
}

type Cost = unmeasured | measured(u8) | huge
type Action = ask(Which) | lower(Which) | raise(Which) | hold(Which, Which)

// No two sets of these steps are worth the same.
fn with_costs(costs: [[Cost; 2]; 3]) -> Ledger {
  ledger_of((setting, level) => {
    cost: Duration? = match costs[setting][level] {
      :unmeasured => none
      :measured(ms) => Int(ms) * 1ms
      :huge => longest - 1ms
    }

    (1 << (2 * setting + level), cost)
  })
}

test "a loss that's remembered is the one that would be found afresh" (
  costs: [[Cost; 2]; 3],
  needs: Needs,
  actions: List<Action>,
) {
  if top_with(needs).find_cycle() is not none { return }
  known = with_costs(costs)
  var plan = Plan.new(top_with(needs), known, lane)
  for action in actions {
    var current = copy plan.combination
    match action {
      :ask(at) => for level in 0..current.levels[at] {
        var fresh = Plan.new(current, known, lane)
        expect plan.loss_of(at, level) == fresh.loss_of(at, level)
      }
      :lower(at) => if current.can_lower(at) { plan.move(at, current.levels[at] - 1) }
      :raise(at) => if current.can_raise(at) { plan.raise(at) }
      :hold(at, level) => if level >= current.levels[at] and current.pin(at, level) {
        plan.hold(at, level)
      }
    }
  }
}

test "a step can be taken from a total that was too long to add up" {
  known = with_costs([[:measured(5), :huge], [:huge, :huge], [:huge, :huge]])
  var plan = Plan.new(top_with([]), known, lane)
  expect plan.loss_of(0, 0) == Loss { value: 3, time: longest }
  plan.move(0, 1)
  expect plan.loss_of(0, 0) == Loss { value: 1, time: 5ms }
}

type Small = Int where 0 <= it <= 9

// Each step has a value, and its milliseconds if it's been measured.
fn with_steps(steps: [[(Small, Small?); 2]; 3]) -> Ledger {
  ledger_of((at, level) => (steps[at][level].0, steps[at][level].1.map(ms => ms * 1ms)))
}

test "no saving that some combination would make is ruled out" (
  steps: [[(Small, Small?); 2]; 3],
  needs: Needs,
  held: Which,
) {
  known = with_steps(steps)
  top = top_with(needs)
  var plan = Plan.new(top, known, lane)
  screen = plan.screen()
  for n in 0..27 {
    to: List<Size> = [n % 3, n / 3 % 3, n / 9]
    if needs.any(((a, level, b, least)) => to[a] >= level and to[b] < least) { continue }
    lost = known.between(to, top.levels)
    (time, value) = (total_cost(lost, lane), total_value(lost))
    floor = top.levels_needed_by(held, to[held])
    expect time == 0s or screen.might_save(time, value, floor)
  }
}

test "a saving that's too large, too dear or below the floor is ruled out" {
  known = with_steps([[(9, 2), (0, 1)], [(9, 2), (9, 2)], [(9, 2), (9, 2)]])
  var plan = Plan.new(top_with([]), known, lane)
  screen = plan.screen()
  expect screen.might_save(11ms, 99, [0, 0, 0]) and not screen.might_save(12ms, 99, [0, 0, 0])
  expect screen.might_save(1ms, 0, [0, 0, 0]) and not screen.might_save(1ms, 0, [2, 0, 0])
  expect screen.might_save(4ms, 18, [2, 0, 0]) and not screen.might_save(4ms, 17, [2, 0, 0])

  // One step is free, but it saves too little to make up for the price of the rest.
  expect not screen.might_save(6ms, 9, [0, 0, 0])
}
