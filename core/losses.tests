import ./combination { Requirement }

type Which = Size where it <= 2
type Needs = List<(Which, Which, Which, Which)> where it.size <= 4
type Cost = unmeasured | measured(u8) | huge
type Action = ask(Which) | lower(Which) | raise(Which) | pin(Which, Which)

const lane = Lane { at: 0, guess: 3ms }

// Three settings of three levels.
fn ledger_of(costs: [[Cost; 2]; 3]) -> Ledger {
  var known = Ledger.new([[0, 1, 3], [0, 4, 12], [0, 16, 48]], [[true], [true], [true]])
  for setting, ladder in costs {
    for level, cost in ladder {
      match cost {
        :unmeasured => {}
        :measured(ms) => known.steps[setting][level].learn([Int(ms) * 1ms])
        :huge => known.steps[setting][level].learn([longest - 1ms])
      }
    }
  }

  known
}

test "a loss that's remembered is the one that would be found afresh" (
  costs: [[Cost; 2]; 3],
  needs: Needs,
  actions: List<Action>,
) {
  known = ledger_of(costs)
  var current = Combination.new(
    [2, 2, 2],
    needs.map(((setting, level, needs_setting, needs_level)) => {
      Requirement { setting, level, needs_setting, needs_level }
    }),
  )

  if current.find_cycle() is not none { return }
  var losses = Losses.new(current, lane)
  for action in actions {
    match action {
      :ask(at) => for level in 0..current.levels[at] {
        var fresh = Losses.new(current, lane)
        expect losses.of_lowering(current, known, at, level)
          == fresh.of_lowering(current, known, at, level)
      }
      :lower(at) => if current.can_lower(at) {
        current.move_alone(at, current.levels[at] - 1)
        losses.record_move(current, known, at, current.levels[at])
      }
      :raise(at) => if current.can_raise(at) {
        current.move_alone(at, current.levels[at] + 1)
        losses.record_move(current, known, at, current.levels[at] - 1)
      }
      :pin(at, level) => if level >= current.levels[at] and current.pin(at, level) {
        losses.record_pin(current.levels_needed_by(at, level))
      }
    }
  }
}

test "a step can be taken from a total that was too long to add up" {
  known = ledger_of([[:measured(5), :huge], [:huge, :huge], [:huge, :huge]])
  var current = Combination.new([2, 2, 2], [])
  var losses = Losses.new(current, lane)
  expect losses.of_lowering(current, known, 0, 0) == Loss { value: 3, time: longest }
  current.move_alone(0, 1)
  losses.record_move(current, known, 0, 1)
  expect losses.of_lowering(current, known, 0, 0) == Loss { value: 1, time: 5ms }
}
