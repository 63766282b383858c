import ./combination { Requirement }
import ./ledger { total_cost, total_value }

type Which = Size where it <= 2
type Small = Int where 0 <= it <= 9
type Needs = List<(Which, Which, Which, Which)> where it.size <= 4

// Three settings of three levels. Each step has a value, and its milliseconds if it's been
// measured.
fn ledger_of(steps: [[(Small, Small?); 2]; 3]) -> Ledger {
  values = steps.map(([lower, upper]) => {
    List.filled_by(3, at => u32([0, lower.0, lower.0 + upper.0][at]))
  })

  var known = Ledger.new(values, [[true], [true], [true]])
  for setting, ladder in steps {
    for level, (_, cost) in ladder {
      if cost is some(ms) { known.steps[setting][level].learn([ms * 1ms]) }
    }
  }

  known
}

test "no saving that some combination would make is ruled out" (
  steps: [[(Small, Small?); 2]; 3],
  needs: Needs,
  held: Which,
) {
  known = ledger_of(steps)
  top = Combination.new([2, 2, 2], needs.map(((setting, level, needs_setting, needs_level)) => {
    Requirement { setting, level, needs_setting, needs_level }
  }))

  savings = Savings.new(top, known, Lane { at: 0, guess: 3ms })
  for n in 0..27 {
    to: List<Size> = [n % 3, n / 3 % 3, n / 9]
    if needs.any(((a, level, b, least)) => to[a] >= level and to[b] < least) { continue }
    lost = known.between(to, top.levels)
    time = total_cost(lost, Lane { at: 0, guess: 3ms })
    floor = top.levels_needed_by(held, to[held])
    expect time == 0s or savings.might_save(time, total_value(lost), floor)
  }
}

test "a saving that's too large, too dear or below the floor is ruled out" {
  known = ledger_of([[(9, 2), (0, 1)], [(9, 2), (9, 2)], [(9, 2), (9, 2)]])
  savings = Savings.new(Combination.new([2, 2, 2], []), known, Lane { at: 0, guess: 0s })
  expect savings.might_save(11ms, 99, [0, 0, 0]) and not savings.might_save(12ms, 99, [0, 0, 0])
  expect savings.might_save(1ms, 0, [0, 0, 0]) and not savings.might_save(1ms, 0, [2, 0, 0])
  expect savings.might_save(4ms, 18, [2, 0, 0]) and not savings.might_save(4ms, 17, [2, 0, 0])

  // One step is free, but it saves too little to make up for the price of the rest.
  expect not savings.might_save(6ms, 9, [0, 0, 0])
}
