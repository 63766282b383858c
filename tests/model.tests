// A slow, plain governor, written from README.md and NOTES.md. It searches every combination, and
// shares no code with the real one, which has to make the same changes on the same frames.

import random
import ../governor { Options, Reason }
import ./helpers { described, levels }
import ./worlds { Load, Rung, Which, World, budget }

type Levels = List<Size>

// A step is a setting, and the lower of the two levels that it joins.
type Step = (Size, Size)

data History {
  cost: Duration? = none,
  wait: Int = 0,
  moved_at: Int = 0,
  is_upgrade: Bool = false,
  was_measured_on_time: Bool = false,
  tried_with: Duration? = none,
}

data Trial { step: Step, before: List<Duration> }

type Model {
  world: World,
  options: Options,
  emergency: Duration,
  headroom: Duration,
  allowed: List<Levels>,
  levels: Levels = [2, 2, 2, 2],
  pins: Map<Size, Size> = Map(),
  histories: [[History; 2]; 4] = [[History {}; 2]; 4],
  now: Int = 0,
  changed_at: Int = 0,
  window: List<Duration> = [],
  was_on_time: Bool = false,
  trial: Trial? = none,
  failed_this_round: Set<Step> = Set(),
  lost_to_hitches: Set<Step> = Set(),
}

fn Model.new(world: World, options: Options) -> Model {
  every_one = List<Levels>.filled_by(81, n => [n % 3, n / 3 % 3, n / 9 % 3, n / 27])
  Model {
    world,
    options,
    emergency: options.emergency else (budget * 3),
    headroom: options.headroom else (budget / 10),
    allowed: every_one.filter(combination => world.allows(combination)),
  }
}

// The steps that one of two combinations has and the other doesn't.
fn steps_between(a: Levels, b: Levels) -> List<Step> {
  var steps = List<Step>()
  for at in 0..4 {
    for level in min(a[at], b[at])..max(a[at], b[at]) { steps.push((at, level)) }
  }

  steps
}

fn toggled(from: Levels, step: Step) -> Levels {
  var to = copy from
  to[step.0] = if from[step.0] > step.1 { step.1 } else { step.1 + 1 }
  to
}

fn Model.history(self, step: Step) -> History { @histories[step.0][step.1] }

fn Model.value(self, steps: [Step]) -> Int {
  steps.sum(((at, level)) => if level == 0 { @world.values[at].0 } else { @world.values[at].1 })
}

fn Model.cost(self, steps: [Step], guess: Duration) -> Duration {
  steps.sum(step => (@history(step).cost else guess).micros()) * 1us
}

// The value per unit of time, scaled to a whole number that keeps different rates apart.
fn Model.rank(self, steps: [Step], guess: Duration) -> (Int, Int) {
  (@value(steps) * (1 << 54) / max(@cost(steps, guess).micros(), 1), @value(steps))
}

fn Model.keeps_pins(self, to: Levels) -> Bool { @pins.all((at, level) => to[at] == level) }

fn Model.nearest(self, from: Levels, setting: Size, level: Size) -> Levels? {
  @allowed
    .filter(to => to[setting] == level and @keeps_pins(to))
    .min_by(to => [0, 1, 2, 3].sum(at => (to[at] - from[at]).abs()))
}

fn Model.can_toggle(self, from: Levels, step: Step) -> Bool {
  to = toggled(from, step)
  steps_between(from, to).size == 1 and @allowed.has(to) and @keeps_pins(to)
}

fn Model.next_loss(self, from: Levels, excess: Duration, guess: Duration) -> Step? {
  var routes = List<List<Step>>()
  for at in 0..4 {
    for level in reverse 0..from[at] {
      route = steps_between(from, @nearest(from, at, level) else continue)
      if @cost(route.filter(step => step != (at, level)), guess) < excess { routes.push(route) }
    }
  }

  best = try routes.min_by(route => @rank(route, guess))
  best.filter(step => @can_toggle(from, step)).min_by(step => @rank([step], guess))
}

fn Model.after_saving(self, excess: Duration, guess: Duration) -> Levels {
  var to = copy @levels
  loop {
    left = excess - @cost(steps_between(to, @levels), guess)
    to = toggled(to, @next_loss(to, left, guess) else return to)
  }
}

fn Model.fits(self, route: [Step], spare: Duration) -> Bool {
  cost = @cost(route, 0s)
  cost + @headroom <= spare
    or (route.all(step => @history(step).cost is not none) and cost * 2 <= spare)
}

fn Model.may_try(self, route: [Step], spare: Duration, guess: Duration) -> Bool {
  overrun = @cost(route, 0s) - spare
  spare >= @headroom
    or (overrun <= 0s and route.any(step => @history(step).cost is none))
    or (overrun > 0s and @is_bargain(route, overrun, guess))
}

fn Model.is_bargain(self, route: [Step], overrun: Duration, guess: Duration) -> Bool {
  var tried = copy self
  for (at, _) in route { tried.levels[at] += 1 }
  if route is [step] and tried.would_undo(step, overrun, guess) { return false }
  for (at, _) in route { tried.pins[at] = tried.levels[at] }
  price = steps_between(tried.after_saving(overrun, guess), tried.levels)
  @cost(price, guess) >= overrun and @value(route) > 2 * @value(price)
}

fn Model.would_undo(self, step: Step, overrun: Duration, guess: Duration) -> Bool {
  @value([step]) <= @value(steps_between(@after_saving(overrun, guess), @levels))
}

fn Model.next_gain(self, spare: Duration, guess: Duration) -> Step? {
  var routes = List<List<Step>>()
  for at in 0..4 {
    for level in @levels[at] + 1..=2 {
      route = steps_between(@levels, @nearest(@levels, at, level) else continue)
      if @failed_this_round.has_any(Set.of(route)) { continue }
      histories = route.map(step => @history(step))
      has_waited = histories.all(past => @now >= past.moved_at + past.wait)
      is_due = histories.all(past => {
        is_lighter = past.tried_with is some(earlier) and spare > earlier + @headroom
        factor = if past.wait > 0 and is_lighter { 1 } else { 8 }
        @now >= past.moved_at + factor * max(past.wait, @options.first_wait)
      })

      if has_waited and (@fits(route, spare) or (is_due and @may_try(route, spare, guess))) {
        routes.push(route)
      }
    }
  }

  best = try routes.max_by(route => (@fits(route, spare), @rank(route, guess)))
  best.filter(step => @can_toggle(@levels, step)).max_by(step => @rank([step], guess))
}

// Goes to a combination, and describes the changes.
fn Model.go(edit self, to: Levels, reason: Reason, is_hitch: Bool) -> Text {
  Options { settle, window, probation, first_wait, longest_wait, .. } = @options
  for (at, level) in steps_between(@levels, to) {
    edit past = @histories[at][level]
    has_failed = past.is_upgrade and @now <= past.moved_at + settle + window + probation
    past.wait = match reason {
      :pinned => 0
      :room_to_spare => past.wait
      else => if has_failed { min(max(2 * past.wait, first_wait), longest_wait) } else { 0 }
    }

    past.moved_at = @now
    past.is_upgrade = reason is :room_to_spare
    if reason is :pinned {
      _ = @failed_this_round.swap_remove((at, level))
      _ = @lost_to_hitches.swap_remove((at, level))
    } else if has_failed {
      @failed_this_round.add((at, level))
      if is_hitch and past.was_measured_on_time { @lost_to_hitches.add((at, level)) }
    }

    past.was_measured_on_time = false
  }

  moved = [0, 1, 2, 3].filter(at => to[at] != @levels[at])
  @levels = to
  if not moved.is_empty() {
    @changed_at = @now
    @trial = none
    @start_window()
  }

  moved.map(at => "{at}={to[at]} {reason}").join(", ")
}

fn Model.start_window(edit self) {
  @window.clear()
  @was_on_time = false
}

fn Model.pin(edit self, setting: Size, level: Size) -> Text? {
  var pinned = copy self
  pinned.pins[setting] = level
  to = try pinned.nearest(@levels, setting, level)
  @pins[setting] = level
  @go(to, :pinned, is_hitch: false)
}

// The step that's being measured, if it's an upgrade that can still be undone.
fn Model.undoable(self) -> Step? {
  step = (try @trial).step
  if @history(step).is_upgrade and @can_toggle(@levels, step) { step } else { none }
}

fn middle(frames: [Duration]) -> Duration { frames.sorted().reversed()[(frames.size - 1) / 2] }

// The largest gain that shows in the middle frames, or else in every part of the window.
fn Model.added(self, with_step: [Duration], without_step: [Duration]) -> Duration {
  parts = @options.tolerated + 1
  var most = max(middle(with_step) - middle(without_step), 0s)
  for frame in with_step {
    var reached = Set<Int>()
    for at, other in with_step {
      if other >= frame { reached.add(((at + 1) * parts - 1) / with_step.size) }
    }

    gain = without_step.map(other => frame - other).sorted()[0]
    if reached.size == parts { most = max(most, gain) }
  }

  most
}

fn Model.report(edit self, frame: Duration) -> Text {
  @now += 1
  if @now <= @changed_at + @options.settle { return "" }
  if frame > @emergency {
    to = @undoable().map(step => toggled(@levels, step))
      else @after_saving(frame - budget, frame / 8)
    @trial = none
    @start_window()
    return @go(to, :emergency, is_hitch: true)
  }

  @window.push(frame)
  if @was_on_time and @window.count(each => each > budget) > @options.tolerated { @start_window() }
  if @window.size < @options.window { return "" }

  frames = copy @window
  spare = budget - frames.sorted().reversed()[@options.tolerated]
  @window.clear()
  @was_on_time = spare >= 0s

  undoable = @undoable()
  if @trial.take() is some(Trial { step, before }) {
    measured = if @history(step).is_upgrade {
      @added(frames, before)
    } else {
      @added(before, frames)
    }

    edit past = @histories[step.0][step.1]
    past.cost = ((past.cost else measured) + measured) / 2
    past.was_measured_on_time = spare >= 0s
  }

  for step in replace(edit @lost_to_hitches, Set()) {
    if @options.forgive_hitches and spare - @headroom >= @cost([step], 0s) {
      @histories[step.0][step.1].wait = 0
      _ = @failed_this_round.swap_remove(step)
    }
  }

  (step, reason) = @choose(spare, middle(frames) / 8, undoable) else {
    if spare >= 0s { @failed_this_round.clear() }
    return ""
  }

  changes = @go(toggled(@levels, step), reason, is_hitch: middle(frames) <= budget)
  @trial = Trial { step, before: frames }
  if reason is :room_to_spare { @histories[step.0][step.1].tried_with = spare }
  changes
}

fn Model.choose(self, spare: Duration, guess: Duration, undoable: Step?) -> (Step, Reason)? {
  if spare >= 0s { return (try @next_gain(spare, guess), :room_to_spare) }
  if undoable is some(step) and @would_undo(step, -spare, guess) { return (step, :failed_upgrade) }

  (try @next_loss(@levels, -spare, guess), :over_budget)
}

type Event = run(Load) | busy(Load) | spike(u8) | burst(Load) | pin(Which, Rung) | unpin(Which)
type Events = List<Event> where it.size <= 20

test "the governor does just what a plain one would" (world: World, events: Events, seed: u64) {
  var rng = random.new(seed)
  options = Options {
    emergency: (150 + rng.below(200)) * 1ms,
    window: 3 + rng.below(4),
    tolerated: 1 + rng.below(2),
    settle: rng.below(3),
    headroom: rng.below(20) * 1ms,
    probation: rng.below(30),
    first_wait: 1 + rng.below(8),
    longest_wait: 8 + rng.below(30),
    forgive_hitches: rng.below(4) > 0,
  }

  var governor = world.governor_with(options) else return
  var model = Model.new(world, options)
  for event in events {
    var bases = List<Duration>()
    match event {
      :run(load) => bases = List.filled(60, load * 1ms)
      :busy(load) => bases = List.filled_by(60, _ => (load + rng.below(30)) * 1ms)
      :spike(ms) => bases = [Int(ms) * 2ms]
      :burst(load) => {
        length = 3 + rng.below(6)
        bases = List.filled_by(40, at => if 20 <= at < 20 + length { budget } else { load * 1ms })
      }
      :pin(setting, level) => if model.pin(setting, level) is some(changes) {
        expect described(governor.pin("{setting}", "{level}")) == changes
      } else {
        expect governor.pin("{setting}", "{level}") fails :pin_conflict(_, _)
      }
      :unpin(setting) => {
        governor.unpin("{setting}")
        _ = model.pins.swap_remove(setting)
      }
    }

    scene = world.scene(0s)
    for base in bases {
      frame = base + scene.frame(model.levels)
      expect described(governor.report(frame)) == model.report(frame)
    }

    expect levels(governor) == model.levels
    for (at, level) in steps_between([0, 0, 0, 0], [2, 2, 2, 2]) {
      expect governor.cost("{at}", "{level + 1}") == model.history((at, level)).cost
    }

    expect governor.can_lower() == (model.next_loss(model.levels, 1us, 0s) is not none)
  }
}
