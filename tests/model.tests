// A slow, plain governor, written from README.md and NOTES.md. It searches every combination, and
// shares no code with the real one, which has to make the same changes on the same frames.

import random
import ../governor { Governor, Options, Reason }
import ./helpers { Scene, described, levels }
import ./worlds { Layout, Load, Rung, Which, World, budget }

type Levels = List<Size>

// A step is a setting, and the lower of the two levels that it joins.
type Step = (Size, Size)

// A time for each lane.
type Times = List<Duration>

// A lane, and the time that its unmeasured steps are assumed to share.
data Lane { at: Size, time: Duration = 0s }

data History {
  costs: Times? = none,
  wait: Int = 0,
  moved_at: Int = 0,
  is_upgrade: Bool = false,
  was_measured_on_time: Bool = false,
  tried_with: Times? = none,
}

data Trial { step: Step, before: List<Times> }

type Model {
  world: World,
  layout: Layout,
  options: Options,
  budget: Duration,
  allowed: List<Levels>,
  levels: Levels = [2, 2, 2, 2],
  pins: Map<Size, Size> = Map(),
  histories: [[History; 2]; 4] = [[History {}; 2]; 4],
  now: Int = 0,
  changed_at: Int = 0,
  window: List<Times> = [],
  last_full: List<Times>? = none,
  need_confirming: List<Size> = [],
  being_confirmed: List<Size> = [],
  trial: Trial? = none,
  failed_this_round: Set<(Step, Size)> = Set(),
  lost_to_hitches: Set<Step> = Set(),
  passed_over: [Int; 4] = [0; 4],
}

fn Model.new(world: World, layout: Layout, options: Options) -> Model {
  every_one = List<Levels>.filled_by(81, n => [n % 3, n / 3 % 3, n / 9 % 3, n / 27])
  allowed = every_one.filter(combination => world.allows(combination))
  Model { world, layout, options, budget, allowed }
}

fn Model.emergency(self) -> Duration { @options.emergency else (@budget * 3) }

fn Model.headroom(self) -> Duration { @options.headroom else (@budget / 10) }

// The steps that one of two combinations has and the other doesn't.
fn steps_between(a: Levels, b: Levels) -> List<Step> {
  var steps = List<Step>()
  for at in 0..4 {
    for level in min(a[at], b[at])..max(a[at], b[at]) { steps.push((at, level)) }
  }

  steps
}

fn toggled(from: Levels, step: Step) -> Levels {
  var to = copy from
  to[step.0] = if from[step.0] > step.1 { step.1 } else { step.1 + 1 }
  to
}

fn Model.history(self, step: Step) -> History { @histories[step.0][step.1] }

fn Model.value(self, steps: [Step]) -> Int {
  steps.sum(((at, level)) => if level == 0 { @world.values[at].0 } else { @world.values[at].1 })
}

fn Model.works_in(self, step: Step, lane: Size) -> Bool { @layout.lanes_of(step.0).has(lane) }

fn Model.cost(self, steps: [Step], lane: Lane) -> Duration {
  sharing = 2 * [0, 1, 2, 3].count(at => @works_in((at, 0), lane.at))
  1us * steps.filter(step => @works_in(step, lane.at)).sum(step => {
    (@history(step).costs.map(costs => costs[lane.at]) else (lane.time / sharing)).micros()
  })
}

// The value per unit of time in the costliest of these lanes, scaled to a whole number that keeps
// different rates apart.
fn Model.rank(self, steps: [Step], lanes: [Lane]) -> (Int, Int) {
  largest = lanes.map(lane => @cost(steps, lane)).sorted().reversed()[0]
  (@value(steps) * (1 << 54) / max(largest.micros(), 1), @value(steps))
}

fn Model.keeps_pins(self, to: Levels) -> Bool { @pins.all((at, level) => to[at] == level) }

fn Model.nearest(self, from: Levels, setting: Size, level: Size) -> Levels? {
  @allowed
    .filter(to => to[setting] == level and @keeps_pins(to))
    .min_by(to => [0, 1, 2, 3].sum(at => (to[at] - from[at]).abs()))
}

fn Model.can_toggle(self, from: Levels, step: Step) -> Bool {
  to = toggled(from, step)
  steps_between(from, to).size == 1 and @allowed.has(to) and @keeps_pins(to)
}

fn Model.next_loss(self, from: Levels, excess: Duration, lane: Lane) -> Step? {
  var routes = List<List<Step>>()
  for at in 0..4 {
    for level in reverse 0..from[at] {
      if not @works_in((at, level), lane.at) { continue }
      route = steps_between(from, @nearest(from, at, level) else continue)
      if @cost(route.filter(step => step != (at, level)), lane) < excess { routes.push(route) }
    }
  }

  best = try routes.min_by(route => @rank(route, [lane]))
  ready = best.filter(step => @can_toggle(from, step)).sorted_by(step => @rank([step], [lane]))
  ready.first_where(step => @works_in(step, lane.at)) else ready[0]
}

fn Model.after_saving(self, from: Levels, excess: Duration, lane: Lane) -> Levels {
  var to = copy from
  loop {
    left = excess - @cost(steps_between(to, @levels), lane)
    to = toggled(to, @next_loss(to, left, lane) else return to)
  }
}

fn Model.after_emergency(self, frame: Times) -> Levels {
  over = @layout.lanes().filter(at => frame[at] > @emergency())
  if @undoable() is some(step) and over.any(at => @works_in(step, at)) {
    return toggled(@levels, step)
  }

  var to = copy @levels
  for at in over.sorted_by(each => (frame[each], -each)).reversed() {
    lost = steps_between(to, @after_saving(to, frame[at] - @budget, Lane { at, time: frame[at] }))

    // The lane's own steps go, along with just what those force.
    for (setting, level) in lost.filter(step => @works_in(step, at)) {
      to = @nearest(to, setting, min(level, to[setting])) else panic("this level was reached")
    }
  }

  to
}

fn Model.has_unmeasured(self, route: [Step], lane: Size) -> Bool {
  route.any(step => @works_in(step, lane) and @history(step).costs is none)
}

fn Model.fits(self, route: [Step], spare: Duration, at: Size) -> Bool {
  cost = @cost(route, Lane { at })
  cost + @headroom() <= spare or (not @has_unmeasured(route, at) and cost * 2 <= spare)
}

fn Model.is_due(self, step: Step, spare: Duration, lane: Size) -> Bool {
  past = @history(step)
  is_lighter = past.tried_with is some(earlier) and spare > earlier[lane] + @headroom()
  factor = if past.wait > 0 and is_lighter { 1 } else { 8 }
  @now >= past.moved_at + factor * max(past.wait, @options.first_wait)
}

fn Model.may_try(self, route: [Step], spare: Duration, lane: Lane) -> Bool {
  overrun = @cost(route, Lane { at: lane.at }) - spare
  route.all(step => @history(step).wait == 0)
    or spare >= @headroom()
    or (overrun <= 0s and @has_unmeasured(route, lane.at))
    or (overrun > 0s and @is_bargain(route, overrun, lane))
}

fn Model.is_bargain(self, route: [Step], overrun: Duration, lane: Lane) -> Bool {
  var tried = copy self
  for (at, _) in route { tried.levels[at] += 1 }
  if route is [step] and tried.would_undo(step, [(lane, overrun)]) { return false }
  for (at, _) in route { tried.pins[at] = tried.levels[at] }
  price = steps_between(tried.after_saving(tried.levels, overrun, lane), tried.levels)
  @cost(price, lane) >= overrun and @value(route) > 2 * @value(price)
}

fn Model.would_undo(self, step: Step, overruns: [(Lane, Duration)]) -> Bool {
  var to = copy @levels
  for (lane, overrun) in overruns.sorted_by(((lane, overrun)) => (-overrun, lane.at)) {
    to = @after_saving(to, overrun, lane)
  }

  @value([step]) <= @value(steps_between(to, @levels))
}

// Whether a step of a route has waited, and each of its lanes is on time and allows it.
fn Model.may_restore(self, step: Step, route: [Step], spares: Times, lanes: [Lane]) -> Bool {
  @now >= @history(step).moved_at + @history(step).wait and @layout.lanes_of(step.0).all(at => {
    spares[at] >= 0s
      and not @failed_this_round.has((step, at))
      and (@fits(route, spares[at], at)
        or (@is_due(step, spares[at], at) and @may_try(route, spares[at], lanes[at])))
  })
}

fn Model.next_gain(self, spares: Times, lanes: [Lane]) -> Step? {
  var routes = List<List<Step>>()
  for at in 0..4 {
    for level in @levels[at] + 1..=2 {
      route = steps_between(@levels, @nearest(@levels, at, level) else continue)
      if route.all(step => @may_restore(step, route, spares, lanes)) { routes.push(route) }
    }
  }

  best = try routes.max_by(route => {
    used = route.flat_map(step => @layout.lanes_of(step.0))
    (used.all(at => @fits(route, spares[at], at)), @rank(route, lanes))
  })

  best.filter(step => @can_toggle(@levels, step)).max_by(step => @rank([step], lanes))
}

// A step that's owed a try goes first once it has missed four upgrades for each of the eight steps.
fn Model.take_turn(edit self, best: Step, spares: Times) -> Step {
  owed = steps_between(@levels, [2, 2, 2, 2]).filter(step => {
    step.1 == @levels[step.0]
      and @can_toggle(@levels, step)
      and @history(step).wait == 0
      and @layout.lanes_of(step.0).all(at => spares[at] >= 0s and @is_due(step, spares[at], at))
  })

  longest = owed.sorted_by(step => -@passed_over[step.0]).first() else best
  chosen = if owed.has(longest) and @passed_over[longest.0] >= 32 { longest } else { best }
  missed = replace(edit @passed_over, [0; 4])
  for (at, _) in owed.filter(step => step != chosen) { @passed_over[at] = missed[at] + 1 }
  chosen
}

// Goes to a combination, and describes the changes.
fn Model.go(edit self, to: Levels, reason: Reason, is_hitch: Bool) -> Text {
  Options { settle, window, probation, first_wait, longest_wait, .. } = @options
  for (at, level) in steps_between(@levels, to) {
    edit past = @histories[at][level]
    has_failed = past.is_upgrade and @now <= past.moved_at + settle + window + probation
    past.wait = match reason {
      :pinned => 0
      :room_to_spare => past.wait
      else => if has_failed { min(max(2 * past.wait, first_wait), longest_wait) } else { 0 }
    }

    past.moved_at = @now
    past.is_upgrade = reason is :room_to_spare
    if reason is :pinned {
      @failed_this_round.retain(((step, _)) => step != (at, level))
      _ = @lost_to_hitches.swap_remove((at, level))
    } else if has_failed {
      for lane in @layout.lanes_of(at) { @failed_this_round.add(((at, level), lane)) }
      if is_hitch and past.was_measured_on_time { @lost_to_hitches.add((at, level)) }
    }

    past.was_measured_on_time = false
  }

  moved = [0, 1, 2, 3].filter(at => to[at] != @levels[at])
  @levels = to
  if not moved.is_empty() {
    @changed_at = @now
    @trial = none
    @start_window()
  }

  moved.map(at => "{at}={to[at]} {reason}").join(", ")
}

fn Model.start_window(edit self) {
  @window.clear()
  @need_confirming.clear()
  @being_confirmed.clear()
}

fn Model.pin(edit self, setting: Size, level: Size) -> Text? {
  var pinned = copy self
  pinned.pins[setting] = level
  to = try pinned.nearest(@levels, setting, level)
  @pins[setting] = level
  if to != @levels { @last_full = none }
  @go(to, :pinned, is_hitch: false)
}

// The step that's being measured, if it's an upgrade that can still be undone.
fn Model.undoable(self) -> Step? {
  step = (try @trial).step
  if @history(step).is_upgrade and @can_toggle(@levels, step) { step } else { none }
}

fn middle(frames: [Duration]) -> Duration { frames.sorted().reversed()[(frames.size - 1) / 2] }

// The largest gain that shows in the middle frames, or else in every part of the window.
fn Model.added(self, with_step: [Duration], without_step: [Duration]) -> Duration {
  parts = @options.tolerated + 1
  var most = max(middle(with_step) - middle(without_step), 0s)
  for frame in with_step {
    var reached = Set<Int>()
    for at, other in with_step {
      if other >= frame { reached.add(((at + 1) * parts - 1) / with_step.size) }
    }

    gain = without_step.map(other => frame - other).sorted()[0]
    if reached.size == parts { most = max(most, gain) }
  }

  most
}

fn times_in(frames: [Times], lane: Size) -> List<Duration> { frames.map(frame => frame[lane]) }

fn Model.learn(edit self, trial: Trial, after: [Times]) {
  Trial { step, before } = trial
  costs = @layout.lanes().map(at => {
    (earlier, later) = (times_in(before, at), times_in(after, at))
    measured = if @history(step).is_upgrade {
      @added(later, earlier)
    } else {
      @added(earlier, later)
    }

    known = @history(step).costs.map(each => each[at]) else measured
    if @works_in(step, at) { (known + measured) / 2 } else { 0s }
  })

  @histories[step.0][step.1].costs = costs
}

fn Model.report(edit self, frame: Times) -> Text {
  @now += 1
  if @now <= @changed_at + @options.settle { return "" }
  if frame.any(time => time > @emergency()) {
    to = @after_emergency(frame)
    @last_full = none
    @trial = none
    @start_window()
    return @go(to, :emergency, is_hitch: true)
  }

  @window.push(frame)
  turned_late =
    @need_confirming.filter(at => @window.count(each => each[at] > @budget) > @options.tolerated)
  if not turned_late.is_empty() {
    @start_window()
    @being_confirmed = turned_late
  }

  if @window.size < @options.window { return "" }

  frames = replace(edit @window, [])
  @last_full = frames
  spares = @spares(frames)
  on_time = @layout.lanes().filter(at => spares[at] >= 0s)
  @need_confirming = on_time.filter(at => not @being_confirmed.has(at))
  @being_confirmed.clear()

  undoable = @undoable()
  trial = @trial.take()
  if trial is some(tried) { @learn(tried, frames) }
  for step in replace(edit @lost_to_hitches, Set()) {
    has_room =
      @layout.lanes_of(step.0).all(at => spares[at] - @headroom() >= @cost([step], Lane { at }))
    if @options.forgive_hitches and has_room {
      @histories[step.0][step.1].wait = 0
      @failed_this_round.retain(((failed, _)) => failed != step)
    }
  }

  changes = @judge(frames, undoable)
  if changes.is_empty() {
    @failed_this_round.retain(((_, lane)) => not on_time.has(lane))
  }

  if trial is some(Trial { step, .. }) and @history(step).moved_at < @now {
    @histories[step.0][step.1].was_measured_on_time =
      @layout.lanes_of(step.0).all(at => on_time.has(at))
  }

  changes
}

// Returns none if the budget is refused.
fn Model.set_budget(edit self, wanted: Duration) -> Text? {
  if wanted == @budget { return "" }
  tried = Model { ..self, budget: wanted }
  if not (0s <= tried.headroom() < wanted <= tried.emergency()) { return none }
  @budget = wanted
  if @trial is none and @last_full is some(frames) { @judge(frames, undoable: none) } else { "" }
}

fn Model.spares(self, frames: [Times]) -> Times {
  @layout.lanes().map(at => @budget - times_in(frames, at).sorted().reversed()[@options.tolerated])
}

fn Model.judge(edit self, frames: [Times], undoable: Step?) -> Text {
  lanes = @layout.lanes().map(at => Lane { at, time: middle(times_in(frames, at)) })
  spares = @spares(frames)
  served = lanes
    .filter(
      lane => spares[lane.at] < 0s and @next_loss(@levels, -spares[lane.at], lane) is not none
    )
    .min_by(lane => (spares[lane.at], lane.at))

  (best, reason) = @choose(spares, lanes, served, undoable) else return ""
  step = if reason is :room_to_spare { @take_turn(best, spares) } else { best }
  is_hitch = served is some(lane) and lane.time <= @budget
  changes = @go(toggled(@levels, step), reason, is_hitch)
  @trial = Trial { step, before: frames }
  if reason is :room_to_spare { @histories[step.0][step.1].tried_with = spares }
  changes
}

fn Model.choose(
  self,
  spares: Times,
  lanes: [Lane],
  served: Lane?,
  undoable: Step?,
) -> (Step, Reason)? {
  lane = served else return (try @next_gain(spares, lanes), :room_to_spare)
  excess = -spares[lane.at]
  if undoable is some(step) and @works_in(step, lane.at) {
    late = lanes.filter(each => spares[each.at] < 0s and @works_in(step, each.at))
    if @would_undo(step, late.map(each => (each, -spares[each.at]))) {
      return (step, :failed_upgrade)
    }
  }

  (try @next_loss(@levels, excess, lane), :over_budget)
}

type Event =
  | run(Load)
  | busy(Load)
  | spike(u8)
  | burst(Load)
  | pin(Which, Rung)
  | unpin(Which)
  | set_budget(u8)
  | switching(Load)  // A busy run, in which the budget changes every few frames.

type Events = List<Event> where it.size <= 20

// Whether the caller gives each of these options, or leaves it to follow the budget.
data Given { emergency: Bool = true, headroom: Bool = true }

test "the governor does just what a plain one would" (
  world: World,
  events: Events,
  seed: u64,
  given: Given,
) {
  compare(world, Layout {}, events, seed, given)
}

test "it does so with lanes too" (
  world: World,
  names: [[Bool; 3]; 4],
  events: Events,
  seed: u64,
  given: Given,
) {
  compare(world, Layout { declared: 3 - Int(seed % 5) / 2, names }, events, seed, given)
}

fn set_both_budgets(edit governor: Governor, edit model: Model, wanted: Duration) {
  if model.set_budget(wanted) is some(changes) {
    expect described(governor.set_budget(wanted)) == changes
  } else {
    expect governor.set_budget(wanted) fails :bad_option(_)
  }
}

fn compare(world: World, layout: Layout, events: Events, seed: u64, given: Given = Given {}) {
  var rng = random.new(seed)
  var options = Options {
    emergency: (150 + rng.below(200)) * 1ms,
    window: 3 + rng.below(4),
    tolerated: 1 + rng.below(2),
    settle: rng.below(3),
    headroom: rng.below(20) * 1ms,
    probation: rng.below(30),
    first_wait: 1 + rng.below(8),
    longest_wait: 8 + rng.below(30),
    forgive_hitches: rng.below(4) > 0,
  }

  if not given.emergency { options.emergency = none }
  if not given.headroom { options.headroom = none }
  var governor = world.governor_with(options, layout) else return
  var model = Model.new(world, layout, options)

  // A setting's costs differ from lane to lane, and it has some even where it isn't said to work.
  scenes = layout.lanes().map(lane => {
    Scene { base: 0s, costs: List.filled_by(4, at => world.scene(0s).costs[(at + lane) % 4]) }
  })

  var resting = layout.lanes().map(_ => rng.below(110) * 1ms)
  for event in events {
    var bases = List<Duration>()
    match event {
      :run(load) => bases = List.filled(60, load * 1ms)
      :busy(load) | :switching(load) =>
        bases = List.filled_by(60, _ => (load + rng.below(30)) * 1ms)
      :spike(ms) => bases = [Int(ms) * 2ms]
      :burst(load) => {
        length = 3 + rng.below(6)
        bases = List.filled_by(40, at => if 20 <= at < 20 + length { budget } else { load * 1ms })
      }
      :pin(setting, level) => if model.pin(setting, level) is some(changes) {
        expect described(governor.pin("{setting}", "{level}")) == changes
      } else {
        expect governor.pin("{setting}", "{level}") fails :pin_conflict(_, _)
      }
      :unpin(setting) => {
        governor.unpin("{setting}")
        _ = model.pins.swap_remove(setting)
      }
      :set_budget(ms) => set_both_budgets(edit governor, edit model, Int(ms) * 1ms)
    }

    // The event falls on some of the lanes, and the others keep the load of their last run.
    chosen = 1 + rng.below((1 << scenes.size) - 1)
    affected = layout.lanes().filter(lane => ((chosen >> lane) & 1) == 1)
    if event is :run(load) {
      for lane in affected { resting[lane] = load * 1ms }
    }

    is_one_time = layout.declared == 0 or rng.below(5) == 0
    for base in bases {
      while event is :switching(_) and rng.below(5) == 0 {
        set_both_budgets(edit governor, edit model, (5 + rng.below(15)) * 10ms)
      }

      times = layout.lanes().map(lane => {
        (if affected.has(lane) { base } else { resting[lane] }) + scenes[lane].frame(model.levels)
      })

      if is_one_time {
        frame = times[affected[0]]
        expect described(governor.report(frame)) == model.report(List.filled(times.size, frame))
      } else {
        expect described(governor.report_lanes(times)) == model.report(times)
      }
    }

    expect levels(governor) == model.levels
    for (at, level) in steps_between([0, 0, 0, 0], [2, 2, 2, 2]) {
      costs = model.history((at, level)).costs
      expect governor.cost("{at}", "{level + 1}") == costs?.max()
      for lane in 0..layout.declared {
        expect governor.cost_in("{at}", "{level + 1}", "{lane}") == costs?.get(lane)
      }
    }

    expect governor.can_lower()
      == layout.lanes().any(at => model.next_loss(model.levels, 1us, Lane { at }) is not none)
  }
}

test "they agree when the window that measures a downgrade brings that step back" {
  world = World { values: [(0, 0); 4], costs: [(0, 0), (0, 0), (0, 0), (0, 1)], needs: [] }
  compare(world, Layout {}, [:spike(0), :burst(0), :spike(85), :run(0)], seed: 2)
}
