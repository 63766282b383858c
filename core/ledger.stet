// What's known about each step between two neighboring levels of a setting.

// An estimate goes out of date as the workload changes, and only trying the step can show that. So
// a step that isn't expected to fit is still tried, after this many times the usual wait.
const recheck_factor = 8

// Each number counts frames. An upgrade fails if it's given up within `must_last` of being made,
// which covers its settling, its measurement and then its probation.
pub data Patience { first_wait: Size, longest_wait: Size, must_last: Int, forgive_hitches: Bool }
  where 1 <= first_wait <= longest_wait

// An upgrade is `eligible` to be forgiven once the window that measured it was on time. If it then
// fails in a hitch, it's `pending` until the next full window shows whether there's room for it.
pub type Forgiveness = ineligible | eligible | pending

pub type Step {
  pub readonly value: u32,
  // Whether it works in each lane.
  pub readonly works_in: List<Bool>,
  // The time that it adds to each lane, once it's been measured.
  pub readonly costs: List<Duration>? = none,
  // The number of frames that it stays off for, which is 0 unless its last upgrade failed.
  pub readonly wait: Size = 0,
  // The frame in which it was last given up or restored.
  pub readonly moved_at: Size = 0,
  // Whether that move was an upgrade of the governor's.
  pub readonly is_restored: Bool = false,
  pub readonly forgiveness: Forgiveness = :ineligible,
  // The time that was spare in each lane just before its last upgrade, if it has had one.
  spares_at_last_try: List<Duration> = [],
}
  // A step that seemed to save time by being on would be expected to fit any budget.
  claim if @costs is some(known) {
    known.size == @works_in.size and every cost in known { cost >= 0s }
  }

// A lane's position, and the cost to assume there for a step that hasn't been measured.
pub data Lane { at: Size, guess: Duration }

// `spare` is how far a lane is under budget, and is below zero if it's late.
pub data Room { lane: Lane, spare: Duration }

// steps[setting][level] is the step between that level and the one above it.
pub data Ledger { steps: List<List<Step>> }

// Takes the value of each level of each setting, and whether each setting works in each lane.
pub fn Ledger.new(values: [List<u32>], works_in: [List<Bool>]) -> Ledger {
  require works_in.size == values.size
  claim result.steps.size == values.size
  claim every at, ladder in result.steps {
    ladder.size == values[at].size - 1 and every level, step in ladder {
      step.value == values[at][level + 1] - values[at][level]
        and step.works_in == works_in[at]
        and step.costs is none
        and step.wait == 0
        and not step.is_restored
        and step.forgiveness is :ineligible
    }
  }

  Ledger {
    steps: List.filled_by(values.size, at => {
      List.filled_by(values[at].size - 1, level => {
        Step { value: values[at][level + 1] - values[at][level], works_in: works_in[at] }
      })
    }),
  }
}

// Returns the steps that `high` has and `low` doesn't.
pub fn Ledger.between(self, low: [Size], high: [Size]) -> List<read Step> {
  from self
  claim if low.size == @steps.size == high.size {
    every setting, ladder in @steps {
      every level, step in ladder {
        if low[setting] <= level < high[setting] { result.has(step) }
      }
    }
  }

  var steps = List<read Step>()
  for setting, ladder in @steps {
    for level in low[setting]..high[setting] { steps.push(ladder[level]) }
  }

  steps
}

// Gives up the steps that `high` has and `low` doesn't, in an emergency.
pub fn Ledger.give_up_between(edit self, low: [Size], high: [Size], now: Size, patience: Patience) {
  proved require high.size == @steps.size
  claim @steps.size == old @steps.size and every setting, ladder in @steps {
    earlier = (old @steps)[setting]
    ladder.size == earlier.size and every level, step in ladder {
      was = earlier[level]
      if low[setting] <= level < high[setting] {
        step.is_given_up(was, now, patience, is_hitch: true)
          and step.value == was.value
          and step.works_in == was.works_in
          and step.costs == was.costs
      } else {
        step == was
      }
    }
  }

  for setting, top in high {
    for level in low[setting]..top {
      @steps[setting][level].give_up(now, patience, is_hitch: true)
    }
  }
}

// Records that a pin has taken the levels from `before` to `after`.
pub fn Ledger.move_by_pin(edit self, before: [Size], after: [Size], now: Size) {
  proved require before.size == @steps.size
  claim @steps.size == old @steps.size and every setting, ladder in @steps {
    earlier = (old @steps)[setting]
    ladder.size == earlier.size and every level, step in ladder {
      was = earlier[level]
      if (level < before[setting]) == (level < after[setting]) {
        step == was
      } else {
        step.wait == 0
          and not step.is_restored
          and step.forgiveness is :ineligible
          and step.value == was.value
          and step.works_in == was.works_in
          and step.costs == was.costs
      }
    }
  }

  for setting, from in before {
    to = after[setting]
    for level in min(from, to)..max(from, to) { @steps[setting][level].move_by_pin(now) }
  }
}

// Decides each pending failure by the room that a full window left in each lane. Only the steps
// that are off at `levels` can be pending.
pub fn Ledger.decide_forgiveness(edit self, levels: [Size], rooms: [Room], headroom: Duration) {
  proved require levels.size == @steps.size
  claim @steps.size == old @steps.size and every setting, ladder in @steps {
    earlier = (old @steps)[setting]
    ladder.size == earlier.size and every level, step in ladder {
      was = earlier[level]
      if level >= levels[setting] {
        step.is_judged(was, spares_of(rooms), headroom)
      } else {
        step == was
      }
    }
  }

  for setting, from in levels { forgive_from(edit @steps[setting], from, rooms, headroom) }
}

fn forgive_from(edit ladder: List<Step>, from: Size, rooms: [Room], headroom: Duration) {
  claim ladder.size == old ladder.size and every level, step in ladder {
    was = (old ladder)[level]
    if level >= from { step.is_judged(was, spares_of(rooms), headroom) } else { step == was }
  }

  for level in from..ladder.size { ladder[level].decide_forgiveness(rooms, headroom) }
}

// A step that hasn't been measured is assumed to cost an equal share of its lane's `time`. That's
// usually too much, since some of a frame is work that no setting controls, and so it favors trying
// a step and finding out.
pub fn Ledger.lane(self, at: Size, time: Duration) -> Lane {
  sharing = @steps.sum(ladder => ladder.count(step => step.works_in[at]))
  Lane { at, guess: time / max(sharing, 1) }
}

// Whether each lane that this step works in passes a test.
pub fn Step.all_lanes(self, passes: pure fn(Size) -> Bool) -> Bool {
  claim result == every lane, works in @works_in { not works or passes(lane) }

  for lane, works in @works_in {
    if works and not passes(lane) { return false }
  }

  true
}

pub fn Step.cost_in(self, lane: Size) -> Duration? { (try @costs)[lane] }

pub fn Step.expected_cost(self, lane: Lane) -> Duration {
  @cost_in(lane.at) else if @works_in[lane.at] { lane.guess } else { 0s }
}

// Learns from the time that this step was seen to add to each lane. The load may have shifted
// meanwhile, so a new measurement only counts for half, and one that's below zero counts as zero.
pub fn Step.learn(edit self, added: [Duration]) {
  require added.size == @works_in.size
  claim identical(self, Step { ..old self, costs: @costs })
  claim @costs is some(costs) and every lane, cost in costs {
    measured = max(added[lane], 0s)
    cost
      == if not @works_in[lane] {
        0s
      } else if old @costs is some(known) {
        (known[lane] + measured) / 2
      } else {
        measured
      }
  }

  @costs = List.filled_by(added.size, lane => {
    if not @works_in[lane] { return 0s }
    measured = max(added[lane], 0s)
    if @cost_in(lane) is some(known) { (known + measured) / 2 } else { measured }
  })
}

// Records that the window that measured this step's upgrade was on time in its lanes.
pub fn Step.pass_measurement(edit self) { @forgiveness = :eligible }

// A hitch is an emergency, or a late window whose median frame was within the budget.
pub fn Step.give_up(edit self, now: Size, patience: Patience, is_hitch: Bool) {
  claim @value == old @value and @works_in == old @works_in and @costs == old @costs
  claim @is_given_up(old self, now, patience, is_hitch)

  has_failed = @is_restored and now - @moved_at <= patience.must_last
  @wait = if has_failed {
    (@wait * 2).clamp(patience.first_wait, patience.longest_wait)
  } else {
    0
  }

  may_forgive = has_failed and is_hitch and patience.forgive_hitches and @forgiveness is :eligible
  @forgiveness = if may_forgive { :pending } else { :ineligible }
  @moved_at = now
  @is_restored = false
}

fn Step.decide_forgiveness(edit self, rooms: [Room], headroom: Duration) {
  claim @is_judged(old self, spares_of(rooms), headroom)

  if @forgiveness is not :pending { return }
  costs = @costs else panic("an upgrade is measured before it's eligible")
  if @all_lanes(lane => costs[lane] + headroom <= rooms[lane].spare) { @wait = 0 }
  @forgiveness = :ineligible
}

pub fn Step.restore(edit self, now: Size, rooms: [Room]) {
  require @has_waited(now)
  proved require now - @moved_at >= @wait
  claim identical(self, Step {
    ..old self,
    moved_at: now,
    is_restored: true,
    forgiveness: :ineligible,
    spares_at_last_try: @spares_at_last_try,
  })

  claim @spares_at_last_try == spares_of(rooms)

  @moved_at = now
  @is_restored = true
  @forgiveness = :ineligible
  @spares_at_last_try = rooms.map(room => room.spare)
}

// A move that the caller asked for isn't an upgrade that can fail, and it clears earlier failures.
pub fn Step.move_by_pin(edit self, now: Size) {
  @wait = 0
  @moved_at = now
  @is_restored = false
  @forgiveness = :ineligible
}

pub fn Step.has_waited(self, now: Size) -> Bool { now - @moved_at >= @wait }

// Whether a step that's off has a failure on record.
pub fn Step.has_failed(self) -> Bool { @wait > 0 }

// Whether it has failed since the frame that's given for any of its lanes. A failure with that
// frame's number came after its report, from a new budget.
pub fn Step.has_failed_since(self, frames: [Size]) -> Bool {
  @has_failed() and not @all_lanes(lane => @moved_at < frames[lane])
}

pub fn Step.is_due_for_recheck(
  self,
  now: Size,
  patience: Patience,
  room: Room,
  headroom: Duration,
) -> Bool {
  // A failure in a heavier scene says little about this one.
  if @has_failed() and room.spare - @spares_at_last_try[room.lane.at] > headroom {
    return @has_waited(now)
  }

  now - @moved_at >= recheck_factor * max(@wait, patience.first_wait)
}

pub fn total_cost(steps: [read Step], lane: Lane) -> Duration {
  var total = 0s
  for step in steps { total += step.expected_cost(lane) }
  total
}

// Counts only the steps that have been measured.
pub fn known_cost(steps: [read Step], lane: Lane) -> Duration {
  total_cost(steps, Lane { ..lane, guess: 0s })
}

pub fn total_value(steps: [read Step]) -> Int { steps.sum(step => Int(step.value)) }

// Value per unit of time, and then the value itself to settle ties.
pub type Worth = (F64, Int)

pub fn worth(value: Int, cost: Duration) -> Worth {
  // A clock can't tell a free step from one that takes less than its tick.
  (F64(value) / F64(max(cost, 1us).micros()), value)
}

pub spec fn spares_of(rooms: [Room]) -> [Duration] { rooms.map(room => room.spare) }

// Whether the step above this level of a setting works in a lane.
pub spec fn Ledger.is_in_lane(self, setting: Int, level: Int, lane: Int) -> Bool {
  0 <= setting < @steps.size
    and 0 <= level < @steps[setting].size
    and @steps[setting][level].works_in.get(lane) == true
}

// Whether this is the step `was`, given up at `now`. If that came within an upgrade's probation,
// its wait has doubled, and otherwise it needn't wait. Only a hitch leaves it to be forgiven.
pub spec fn Step.is_given_up(
  self,
  was: Step,
  now: Size,
  patience: Patience,
  is_hitch: Bool,
) -> Bool {
  has_failed = was.is_restored and now - was.moved_at <= patience.must_last
  longer = min(max(was.wait * 2, patience.first_wait), patience.longest_wait)
  may_forgive =
    patience.forgive_hitches and has_failed and is_hitch and was.forgiveness is :eligible
  not @is_restored
    and @moved_at == now
    and @forgiveness is not :eligible
    and (@forgiveness is :pending) == may_forgive
    and @wait == if has_failed { longer } else { 0 }
}

// Whether this is the step `was`, restored at `now` once it had sat out this wait.
pub spec fn Step.is_back(self, was: Step, wait: Int, now: Size) -> Bool {
  now - was.moved_at >= wait
    and @wait == wait
    and @moved_at == now
    and @is_restored
    and @forgiveness is :ineligible
}

// Whether this is the step `was`, which hasn't moved, and now has this wait.
pub spec fn Step.has_stayed(self, was: Step, wait: Int) -> Bool {
  @wait == wait and @moved_at == was.moved_at and @is_restored == was.is_restored
}

// Whether this is the step `was` after a full window, which decides a failure that's pending.
spec fn Step.is_judged(self, was: Step, spares: [Duration], headroom: Duration) -> Bool {
  is_pending = was.forgiveness is :pending
  has_room = was.has_room(spares, headroom)
  self == Step { ..was, wait: @wait, forgiveness: @forgiveness }
    and @wait == (if is_pending and has_room { 0 } else { was.wait })
    and @forgiveness == if is_pending { :ineligible } else { was.forgiveness }
}

// Whether each of its lanes has time to spare for its cost there, plus the whole headroom.
pub spec fn Step.has_room(self, spares: [Duration], headroom: Duration) -> Bool {
  @costs is some(costs) and every lane, works in @works_in {
    if works {
      lane < spares.size and costs[lane] + headroom <= spares[lane]
    }
  }
}

// Whether none of its lanes is late, by each lane's time to spare.
pub spec fn Step.is_on_time(self, spares: [Duration]) -> Bool {
  every lane, spare in spares { spare >= 0s or @works_in.get(lane) != true }
}
