// The laws about several calls, and a guide to all that README.md lists as proved.
//
// A promise about one call is a claim at the top of that call, in governor.stet. One that always
// holds is a claim below a type. terms.stet defines the words that they use, under the same names
// as here, and each file in core/ ends with the words for its own types.
//
// - Options: `new`, `with_lanes`, and the claims below Governor.
// - Dependencies and pins: the claims below Combination, and `new`, `pin` and `unpin`.
// - What you're told: `is_described_by` in `report_lanes`, `set_budget` and `pin`, with the claims
//   on reasons beside it, and `recommendation` and `level`.
// - Slow frames: `report_lanes`, and the law `report_one_slow_frame`.
// - One change at a time: `is_one_step` in `report_lanes`, and its claim on the monitor's age.
// - Measuring: `has_measured_since` in `report_lanes`, `has_costs_of` wherever nothing is learned,
//   and `cost` and `cost_in`.
// - Failed upgrades: `has_recorded_frame_since` in `report_lanes`, `has_recorded_moves_since` in
//   `set_budget`, and `pin`.
// - Hitches: the same claims, and the law `is_back_early_after_failed_measurement`.
// - Lanes: `has_declared_lanes` below Governor, and `report_lanes`.
// - A new budget, and the response to it: `set_budget`.
//
// The law `report_both_ways` carries all that's proved of `report_lanes` over to `report`.

part of governor

// A frame's time in each lane.
type Times = List<Duration> where it.all(time => time >= 0s)

// A law about several calls is a function that makes them. This one says that `report` does just
// what `report_lanes` does with the same time in every lane, so all that's proved of that holds for
// it.
fn report_both_ways(edit governor: Governor, edit twin: Governor, frame: Duration) -> Bool {
  proved require identical(governor, twin)
  claim succeeds and result and identical(governor, twin)

  governor.report(frame) == twin.report_lanes(List.filled(max(twin.lanes.size, 1), frame))
}

// A lone slow frame lowers nothing, wherever it comes in a run of any length.
fn report_one_slow_frame(edit governor: Governor, earlier: [Times], slow: Times, later: [Times]) {
  spec limits = old governor.monitor.limits
  spec start = old governor.combination.levels

  proved require has_at_most_late(governor, 0) and not governor.monitor.is_emergency(slow)
  proved require every frame in earlier + later {
    every time in frame { time <= governor.monitor.limits.budget }
  }

  claim is_at_most(start, governor.combination.levels)

  for frame in earlier {
    invariant governor.monitor.limits == limits and has_at_most_late(governor, 0)
    invariant is_at_most(start, governor.combination.levels)

    _ = governor.report_lanes(frame)
  }

  _ = governor.report_lanes(slow)
  for frame in later {
    invariant governor.monitor.limits == limits and has_at_most_late(governor, 1)
    invariant is_at_most(start, governor.combination.levels)

    _ = governor.report_lanes(frame)
  }
}

// Whether no lane has more than this many late frames in the window so far.
spec fn has_at_most_late(governor: Governor, count: Int) -> Bool {
  every track in governor.monitor.tracks {
    track.frames.count(frame => frame > governor.monitor.limits.budget) <= count
  }
}

// If the report of `first` restores a step, and it's given up during its measurement, then no
// frames at all can bring it back before its doubled wait is over.
fn is_back_early_after_failed_measurement(
  edit governor: Governor,
  at: Size,
  index: Size,
  first: Times,
  measuring: [Times],
  later: [Times],
) -> Bool {
  spec start = old governor

  proved require at < governor.ledger.steps.size and index < governor.ledger.steps[at].size
  proved require governor.combination.levels[at] <= index
  proved require measuring.size <= governor.monitor.limits.settle + governor.monitor.limits.window
  claim if succeeds { not result }

  _ = governor.report_lanes(first)
  if governor.combination.levels[at] <= index { return false }
  last_wait = governor.ledger.steps[at][index].wait
  wait = (2 * last_wait).clamp(governor.patience.first_wait, governor.patience.longest_wait)
  for number, frame in measuring {
    invariant governor.has_same_setup(start) and governor.combination.levels[at] > index
    invariant governor.monitor.age <= number
    invariant governor.ledger.steps[at][index].is_restored
    invariant governor.ledger.steps[at][index].wait == last_wait
    invariant governor.ledger.steps[at][index].moved_at == governor.now - number
    invariant number == measuring.size
      or governor.ledger.steps[at][index].forgiveness is :ineligible

    _ = governor.report_lanes(frame)
    if governor.combination.levels[at] <= index {
      return is_restored_by(edit governor, at, index, later.first_items(wait - 1))
    }
  }

  false
}

// A step that's off, and isn't up for forgiveness, stays off for all of its wait.
fn is_restored_by(edit governor: Governor, at: Size, index: Size, frames: [Times]) -> Bool {
  spec start = old governor

  proved require at < governor.ledger.steps.size and index < governor.ledger.steps[at].size
  proved require governor.must_wait(at, index, frames.size)
  claim if succeeds { not result }

  for number, frame in frames {
    invariant governor.has_same_setup(start) and governor.must_wait(at, index, frames.size - number)

    _ = governor.report_lanes(frame)
    if governor.combination.levels[at] > index { return true }
  }

  false
}

spec fn Governor.must_wait(self, at: Size, index: Size, frames: Int) -> Bool {
  step = @ledger.steps[at][index]
  @combination.levels[at] <= index
    and step.forgiveness is not :pending
    and @now + frames < step.moved_at + step.wait
}
