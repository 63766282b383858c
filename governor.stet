// Turns quality settings down and up to keep repeated work within a time budget, and learns what
// each step really costs.

pub module

part declarations, proved, terms

import ./core/combination { Combination, Requirement, is_at_most, is_between, is_one_step }
import ./core/ledger { Forgiveness, Ledger, Patience, Step }
import ./core/monitor { Limits, Measurement, Monitor, time_added }
import ./core/plan { Plan, is_in_the_way }
import ./core/serving { is_served, lane_to_serve }
import ./core/shedding { has_no_needless_loss, is_worth_keeping, shed_for_emergency }
import ./core/turns { Turns }
import ./core/upgrades { next_upgrade }
import ./core/window { Window, spares_in }

pub type Governor {
  settings: List<Setting>,
  lanes: List<Text>,
  assignments: List<Assignment>,
  options: Options,  // As the caller gave them, so that the defaults can follow a new budget.
  combination: Combination,
  monitor: Monitor,
  ledger: Ledger,
  headroom: Duration,
  patience: Patience,
  turns: Turns,
  now: Size = 0,  // The number of frames that have been reported.
  phase: Phase = :fresh,
}
  claim @headroom >= 0s
  claim @has_options(@monitor.limits.budget, @options) and @options.allow(@monitor.limits.budget)
  claim @monitor.tracks.size == max(@lanes.size, 1)
  claim if @phase is :measuring(trial) { trial.before.size == @monitor.tracks.size }
  claim if @phase is :steady(window) {
    window.size == @monitor.tracks.size
      and @monitor.age >= @monitor.limits.settle + @monitor.limits.window
  }
  claim @patience.must_last >= @monitor.limits.settle + @monitor.limits.window
  claim have_distinct_names(@settings)
  claim @combination.tops.size == @settings.size
  claim every at, setting in @settings { @combination.tops[at] == setting.levels.size - 1 }
  claim has_declared_values(@ledger, @settings)
  claim has_declared_lanes(@ledger, @settings, @lanes, @assignments)

// What the governor has to go by, besides the window in progress.
type Phase =
  | fresh  // No window has been full since the start, a pin's move or an emergency.
  | measuring(Trial)  // The window in progress will measure a change.
  | steady(List<Measurement>)  // This is the last full window, and nothing has moved since.

// A change whose effect is being measured. `before` is the window from just before it was made.
data Trial { setting: Size, is_upgrade: Bool, before: List<Measurement> }

// A setting's recommended level. `index` is the level's position, where 0 is the lowest.
pub data Choice { setting: Text, level: Text, index: Size }

pub type Reason = over_budget | room_to_spare | failed_upgrade | emergency | pinned

// A setting's new level, for the caller to apply before its next frame.
pub data Change { setting: Text, level: Text, index: Size, reason: Reason }

// Starts with every setting at its highest level. `budget` is the time that a frame may take.
pub fn Governor.new(
  budget: Duration,
  settings: [Setting],
  dependencies: [Dependency] = [],
  options: Options = Options {},
) -> Governor fails Problem {
  claim if succeeds { result.is_new(budget, settings, dependencies, options) }
  claim if succeeds { result.lanes.is_empty() and result.assignments.is_empty() }

  new_governor(budget, settings, [], [], dependencies, options)
}

// Like `new`, for a frame whose parts run side by side and are timed separately. Each lane has the
// whole budget and the same options.
pub fn Governor.with_lanes(
  budget: Duration,
  settings: [Setting],
  lanes: [Text],
  assignments: [Assignment] = [],
  dependencies: [Dependency] = [],
  options: Options = Options {},
) -> Governor fails Problem | LaneProblem {
  claim if succeeds { result.is_new(budget, settings, dependencies, options) }
  claim if succeeds { result.lanes == lanes and result.assignments == assignments }

  check_lanes(settings, lanes, assignments)
  new_governor(budget, settings, lanes, assignments, dependencies, options)
}

fn new_governor(
  budget: Duration,
  settings: [Setting],
  lanes: [Text],
  assignments: [Assignment],
  dependencies: [Dependency],
  options: Options,
) -> Governor fails Problem {
  proved require assignments.is_empty() or not lanes.is_empty()

  monitor = Monitor.new(checked_limits(budget, options), lane_count(lanes))
  headroom = checked_headroom(budget, options)
  patience = checked_patience(options)
  combination = top_combination(settings, dependencies)
  ledger = Ledger.new(
    settings.map(setting => setting.levels.map(level => level.value)),
    settings.map(setting => lanes_of(setting.name, lanes, assignments)),
  )

  turns = Turns.new(lane_count(lanes), combination.tops)
  Governor {
    settings,
    lanes,
    assignments,
    options,
    combination,
    monitor,
    ledger,
    headroom,
    patience,
    turns,
  }
}

// Takes the time that one frame's work took, without any wait for the display or a timer, and gives
// it to every lane. Returns the changes to apply before the next frame, and usually there are none.
pub fn Governor.report(edit self, frame: Duration) -> List<Change> {
  require frame >= 0s

  // A single lane needs no list to be allocated.
  count = lane_count(@lanes)
  (if count == 1 {
    @report_lanes([frame])
  } else {
    @report_lanes(List.filled(count, frame))
  }) catch _ {
    panic("each lane has a time")
  }
}

// Like `report`, with the frame's time in each lane, in the order that the lanes were declared.
pub fn Governor.report_lanes(edit self, times: [Duration]) -> List<Change> fails LaneProblem {
  require times.all(time => time >= 0s)
  spec before = old @combination.levels
  spec limits = old @monitor.limits
  spec is_emergency = (old @monitor).is_emergency(times)

  claim fails == (times.size != max(@lanes.size, 1))
  claim if fails { identical(self, old self) }
  claim @has_same_setup(old self)
  claim @combination.has_same_rules(old @combination)
  claim if succeeds { result.is_empty() == (@combination.levels == before) }
  claim if succeeds {
    @monitor.age == if result.is_empty() { old @monitor.age + 1 } else { 0 }
  }

  claim if succeeds and @monitor.filled > 0 {
    every lane, track in @monitor.tracks { track.frames == (old @monitor).window_with(times, lane) }
  }

  // The caller is told of exactly what moved, and why.
  claim if succeeds { @is_described_by(result, before) }
  claim if succeeds {
    every change in result {
      change.reason != :pinned
        and (change.reason == :emergency) == is_emergency
        and (change.reason == :room_to_spare) == is_at_most(before, @combination.levels)
    }
  }

  // Outside an emergency, one setting moves one level, after a full measurement.
  claim if succeeds and not is_emergency and not result.is_empty() {
    result.size == 1
      and is_one_step(before, @combination.levels)
      and old @monitor.age + 1 >= limits.settle + limits.window
  }

  // It takes an emergency, or more late frames in one lane than are tolerated, to lower anything.
  claim if not is_emergency
      and every lane in 0..times.size { not (old @monitor).is_late_with(times, lane) } {
    is_at_most(before, @combination.levels)
  }

  // No setting is lost to a lane that it doesn't work in, unless a dependency requires it.
  claim if is_emergency {
    has_no_needless_loss(old @combination, @combination, old @ledger, times, limits.emergency)
  } else {
    every at, level in @combination.levels {
      level >= before[at] or any lane in 0..times.size {
        (old @monitor).is_late_with(times, lane)
          and is_in_the_way(old @combination, old @ledger, at, lane)
      }
    }
  }

  // An emergency is never answered with more work, and nor is a late lane.
  claim if is_emergency { is_at_most(@combination.levels, before) }
  claim every lane in 0..times.size {
    if (old @monitor).is_late_with(times, lane) { not @has_added_work_since(old self, lane) }
  }

  // Each step that moves is recorded, none comes back early, and no other step's wait is touched
  // unless it's forgiven.
  claim if succeeds {
    @now == old @now + 1 and @has_recorded_frame_since(old self, times)
  }

  // Outside an emergency, a change is measured before the next is made. An emergency teaches
  // nothing.
  claim if succeeds and not is_emergency { @has_measured_since(old self, times) }
  claim if is_emergency { @has_costs_of(old self) }

  // Only a change starts a measurement, and none outlasts an emergency. A full window is kept for
  // `set_budget`, until the next, or a change or an emergency.
  claim if succeeds {
    if is_emergency and old @monitor.age >= limits.settle {
      @phase is :fresh
    } else if not result.is_empty() {
      @phase is :measuring(_)
    } else if (old @monitor).is_completed_by(times) {
      @phase is :steady(window) and (old @monitor).is_measured_by(window, times)
    } else {
      @phase == old @phase
    }
  }

  if times.size != lane_count(@lanes) { fail :wrong_time_count(times.size, lane_count(@lanes)) }
  @now += 1
  match @monitor.observe(times) {
    :undecided => []
    :emergency => @handle_emergency(times)
    :full(measurements) => @learn_and_respond(@window_of(measurements))
  }
}

// Sets the budget of every lane. An emergency limit or a headroom that was left at its default
// follows it. Returns the change to apply, if the last full window calls for one by this budget and
// no change is still being measured. A budget that's refused, or is already in force, changes
// nothing.
pub fn Governor.set_budget(edit self, budget: Duration) -> List<Change> fails Problem {
  spec before = old @combination.levels
  spec judged = (old self).last_window()
  spec spares = spares_in(judged, budget)

  claim succeeds == @options.allow(budget)
  claim if fails or budget == old @monitor.limits.budget { identical(self, old self) }
  claim if succeeds { @has_options(budget, @options) }

  // No cost or pin is lost, and no frame passes.
  claim @has_same_declarations(old self) and @has_costs_of(old self) and @now == old @now
  claim @combination.has_same_rules(old @combination)

  // The window in progress goes on, unless one step is taken. That never cuts a measurement short.
  claim if succeeds { @is_described_by(result, before) }
  claim if succeeds and result.is_empty() {
    identical(self, Governor { ..old self, monitor: @monitor, headroom: @headroom })
      and @monitor.has_frames_of(old @monitor)
  }

  claim if succeeds and not result.is_empty() {
    old @phase is :steady(_)
      and old @monitor.age >= @options.settle + @options.window
      and @has_taken_one_step(before, result)
      and @is_measuring_moves_since(old self, judged)
      and result[0].reason != :failed_upgrade
  }

  // A setting goes only for a lane that's late by this budget, and no such lane is given more work.
  claim @has_respected_lanes(old self, spares)

  // A step that moves is recorded, none comes back early, and none is forgiven.
  claim @has_recorded_moves_since(
    old self,
    :no_window,
    is_hitch: (old self).is_hitch(judged, budget),
  )

  if budget == @monitor.limits.budget { return [] }
  limits = checked_limits(budget, @options)
  @headroom = checked_headroom(budget, @options)
  @monitor.set_limits(limits)
  :steady(measurements) = @phase else return []
  @respond_to(@window_of(measurements), trial: none)
}

// Returns the level of every setting, in the order that they were declared.
pub fn Governor.recommendation(self) -> List<Choice> {
  claim result.size == @settings.size
  claim every at, choice in result {
    choice.setting == @settings[at].name
      and choice.index == @combination.levels[at]
      and choice.level == @settings[at].levels[choice.index].name
  }

  List.filled_by(@settings.size, setting => @choice(setting))
}

// Returns the name of one setting's level.
pub fn Governor.level(self, setting: Str) -> Str fails Problem {
  claim succeeds == @settings.any(declared => declared.name == setting)
  claim if succeeds {
    every at, declared in @settings {
      if declared.name == setting { result == declared.levels[@combination.levels[at]].name }
    }
  }

  at = find_setting(@settings, setting)
  @settings[at].levels[@combination.levels[at]].name
}

// Returns the time that a level was measured to add to a frame, compared with the level below it,
// in the lane where that's largest. It's none for a lowest level, and for a step that hasn't been
// measured yet.
pub fn Governor.cost(self, setting: Str, level: Str) -> Duration? fails Problem {
  claim if succeeds and result is some(cost) { cost >= 0s }
  claim every named: Size, upper: Size {
    if has_names(@settings, named, upper, setting, level) {
      succeeds
        and if upper > 0 and @ledger.steps[named][upper - 1].costs is some(costs) {
          result is some(largest) and costs.has(largest) and every cost in costs { cost <= largest }
        } else {
          result is none
        }
    }
  }

  (try @measured_costs(setting, level)).max()
}

// Like `cost`, in one lane. A measured step costs nothing in a lane that it doesn't work in.
pub fn Governor.cost_in(self, setting: Str, level: Str, lane: Str) -> Duration?
    fails Problem | LaneProblem {
  claim if succeeds { @lanes.any(name => name == lane) }
  claim every named: Size, upper: Size {
    if has_names(@settings, named, upper, setting, level)
        and @lanes.find_where(name => name == lane) is some(at) {
      succeeds
        and result == if upper == 0 { none } else { @ledger.steps[named][upper - 1].costs?.get(at) }
    }
  }

  at = find_lane(@lanes, lane)
  (try @measured_costs(setting, level))[at]
}

fn Governor.measured_costs(self, setting: Str, level: Str) -> [Duration]? fails Problem {
  at = find_setting(@settings, setting)
  index = @settings[at].find_level(level)
  if index == 0 { none } else { (try @ledger.steps[at][index - 1].costs)[..] }
}

// Returns false if the pins and the dependencies leave nothing more to give up.
pub fn Governor.can_lower(self) -> Bool { @combination.first_to_lower() is not none }

// Holds a setting at a level until it's unpinned or pinned elsewhere. It moves at once, along with
// any settings that the dependencies force. A pin that fails changes nothing.
pub fn Governor.pin(edit self, setting: Str, level: Str) -> List<Change> fails Problem {
  claim if fails { identical(self, old self) }
  claim @has_same_setup(old self)
  claim if @combination.levels == old @combination.levels {
    @monitor == old @monitor and @phase == old @phase
  } else {
    @monitor.age == 0 and @phase is :fresh
  }

  claim if succeeds {
    any pinned, pin in @combination.pins {
      pin is some(held)
        and has_names(@settings, pinned, held, setting, level)
        and @combination.has_other_pins_of(old @combination, pinned)
    }
  }

  // If any combination could meet the pin, it's accepted, and nothing moves further than it must.
  claim every pinned: Size, held: Size, other: List<Size> {
    if has_names(@settings, pinned, held, setting, level)
        and (old @combination).could_pin(other, pinned, held) {
      succeeds and is_between(old @combination.levels, @combination.levels, other)
    }
  }

  // A pin clears the failures of just the steps that it moves, and forgets no costs.
  claim @now == old @now and every at, ladder in @ledger.steps {
    every index, step in ladder {
      was = (old @ledger.steps)[at][index]
      if (index < @combination.levels[at]) == (index < (old @combination.levels)[at]) {
        step == was
      } else {
        step.costs == was.costs
          and step.wait == 0
          and not step.is_restored
          and step.forgiveness is :ineligible
      }
    }
  }

  claim if succeeds {
    @is_described_by(result, old @combination.levels)
      and every change in result { change.reason == :pinned }
  }

  at = find_setting(@settings, setting)
  index = @settings[at].find_level(level)
  before = copy @combination.levels
  if not @combination.pin(at, index) { fail :pin_conflict(setting, level) }
  @ledger.move_by_pin(before, @combination.levels, @now)
  if @combination.levels != before {
    @phase = :fresh
    @monitor.restart()
  }

  @changes_since(before, :pinned)
}

// Lets the governor move a setting again. Its level stays as it is for now.
pub fn Governor.unpin(edit self, setting: Str) fails Problem {
  claim identical(self, Governor { ..old self, combination: @combination })
  claim @has_same_setup(old self)
  claim @combination.levels == old @combination.levels
  claim succeeds == @settings.any(declared => declared.name == setting)
  claim every at, pin in @combination.pins {
    if @settings[at].name == setting { pin is none } else { pin == (old @combination.pins)[at] }
  }

  @combination.unpin(find_setting(@settings, setting))
}

fn Governor.window_of(self, take measurements: List<Measurement>) -> Window {
  Window.new(measurements, @monitor.limits.budget, @headroom, @ledger)
}

// Deals with a window that has just become full.
fn Governor.learn_and_respond(edit self, window: Window) -> List<Change> {
  spec spares = window.spares()

  proved require @can_judge(window)
  proved require @monitor.age >= @monitor.limits.settle + @monitor.limits.window
  claim @has_recorded_moves_since(
    old self,
    :full_window(spares),
    (old self).is_hitch(window.measurements, @monitor.limits.budget),
  )
  claim @has_learned_from(old self, window.measurements) and @has_acted_on(old self, window, result)
  claim @has_respected_lanes(old self, spares)
  claim if result.is_empty() { @phase is :steady(kept) and kept == window.measurements }

  trial = @learn_from(window)

  // What was learned doesn't alter which lane is served.
  prove every lane in 0..spares.size {
    is_served(@combination, @ledger, spares, lane)
      == is_served(@combination, old @ledger, spares, lane)
  }

  changes = @respond_to(window, trial)
  if changes.is_empty() {
    @turns.record_rest(window, @now)
    @phase = :steady(window.measurements)
  }

  changes
}

// Records what a full window has shown, and returns the change that it measured, if there was one.
fn Governor.learn_from(edit self, window: Window) -> Trial? {
  proved require @can_judge(window)
  claim identical(self, Governor { ..old self, ledger: @ledger, phase: :fresh })
    and result == (old self).trial()
  claim @has_recorded_moves_since(old self, :full_window(window.spares()), is_hitch: false)
  claim @has_learned_from(old self, window.measurements)

  trial = @end_phase()
  if trial is some(measured) { @record_measurement(measured, window) }
  @ledger.decide_forgiveness(@combination.levels, window.rooms, window.headroom)
  trial
}

// Gives the step that was on trial its cost, by the window that came after its change.
fn Governor.record_measurement(edit self, trial: Trial, after: Window) {
  level = @combination.levels[trial.setting]
  if trial.is_upgrade {
    edit step = @ledger.steps[trial.setting][level - 1]
    step.learn(time_added(with_step: after.measurements, without_step: trial.before))
    if step.all_lanes(lane => after.rooms[lane].spare >= 0s) { step.pass_measurement() }
  } else {
    edit step = @ledger.steps[trial.setting][level]
    step.learn(time_added(with_step: trial.before, without_step: after.measurements))
  }
}

// Takes the step down or up that a full window calls for, if any. `trial` is the change that it has
// just measured.
fn Governor.respond_to(edit self, window: Window, trial: Trial?) -> List<Change> {
  proved require @can_judge(window) and @phase is not :measuring(_)
  claim @has_recorded_moves_since(
    old self,
    :no_window,
    is_hitch: (old self).is_hitch(window.measurements, @monitor.limits.budget)
      and not @has_undone(trial, old self),
  )
  claim @has_costs_of(old self) and @has_acted_on(old self, window, result)
  claim @has_respected_lanes(old self, window.spares())
  claim if result.is_empty() { identical(self, old self) }
  claim if trial is none {
    every change in result { change.reason != :failed_upgrade }
  }

  if lane_to_serve(@combination, @ledger, window) is some(lane) {
    @downgrade(window, lane, trial)
  } else {
    @upgrade(window)
  }
}

fn Governor.downgrade(edit self, window: Window, served: Size, trial: Trial?) -> List<Change> {
  proved require @can_judge(window)
  proved require served < window.rooms.size and window.rooms[served].spare < 0s
  claim @has_recorded_moves_since(
    old self,
    :no_window,
    is_hitch: window.measurements[served].typical <= @monitor.limits.budget
      and not @has_undone(trial, old self),
  )
  claim @has_costs_of(old self) and @has_acted_on(old self, window, result)
  claim is_at_most(@combination.levels, old @combination.levels)
  claim result.size == 1 and if trial is none { result[0].reason == :over_budget }
  claim every at, level in @combination.levels {
    level >= (old @combination.levels)[at]
      or is_in_the_way(old @combination, old @ledger, at, served)
  }

  // The first downgrades were chosen before their costs were known. Keeping a better upgrade, at
  // the expense of other steps, is how those choices get corrected.
  if @upgrade_to_undo(trial) is some(upgraded)
      and @top_step(upgraded).works_in[served]
      and not is_worth_keeping(@combination, @ledger, upgraded, window) {
    @lower(upgraded, is_hitch: false)
    return @start_trial(upgraded, :failed_upgrade, window)
  }

  room = window.rooms[served]
  var plan = Plan.new(@combination, @ledger, room.lane)
  setting = plan.next_to_lower(-room.spare) else panic("the lane served has something to give up")
  is_hitch = window.measurements[served].typical <= @monitor.limits.budget

  // An upgrade that doesn't outlast its measurement is never forgiven, even if its lanes were on
  // time.
  is_on_trial = trial is some(tried) and tried.is_upgrade and tried.setting == setting
  @lower(setting, is_hitch and not is_on_trial)
  @start_trial(setting, :over_budget, window)
}

fn Governor.upgrade(edit self, window: Window) -> List<Change> {
  proved require @can_judge(window) and @phase is not :measuring(_)
  claim @has_recorded_moves_since(old self, :no_window, is_hitch: false)
  claim @has_costs_of(old self) and @has_acted_on(old self, window, result)
  claim if result.is_empty() { identical(self, old self) }
  claim is_at_most(old @combination.levels, @combination.levels)
  claim every lane, room in window.rooms {
    room.spare >= 0s or not @has_added_work_since(old self, lane)
  }

  next = next_upgrade(@combination, @ledger, window, @now, @patience, edit @turns)
  setting = next else return []
  @raise(setting, window)
  @start_trial(setting, :room_to_spare, window)
}

// Nothing is learned here, since one frame is no measurement, and several steps may share a saving.
fn Governor.handle_emergency(edit self, times: [Duration]) -> List<Change> {
  claim @has_recorded_moves_since(old self, :no_window, is_hitch: true)
  claim @has_costs_of(old self) and @phase is :fresh
  claim has_no_needless_loss(
    old @combination,
    @combination,
    old @ledger,
    times,
    @monitor.limits.emergency,
  )

  before = copy @combination.levels
  trial = @end_phase()
  if @upgrade_to_undo(trial) is some(upgraded)
      and not @top_step(upgraded).all_lanes(lane => times[lane] <= @monitor.limits.emergency) {
    // The upgrade is the likely cause. If it isn't, the next frame will say so.
    @lower(upgraded, is_hitch: true)
  } else {
    @combination = shed_for_emergency(@combination, @ledger, times, @monitor.limits)
    @ledger.give_up_between(@combination.levels, before, @now, @patience)
  }

  if @combination.levels != before { @monitor.restart() }
  @changes_since(before, :emergency)
}

// Returns the change that was being measured, if there was one.
fn Governor.end_phase(edit self) -> Trial? {
  match replace(edit @phase, :fresh) {
    :measuring(trial) => trial
    :fresh | :steady(_) => none
  }
}

// Returns the setting that a trial raised, unless a pin has held it there since.
fn Governor.upgrade_to_undo(self, trial: Trial?) -> Size? {
  Trial { setting, is_upgrade, .. } = try trial
  if is_upgrade and @combination.can_lower(setting) { setting } else { none }
}

// Returns the step that a setting would lose by going down a level.
fn Governor.top_step(self, setting: Size) -> read Step {
  @ledger.steps[setting][@combination.levels[setting] - 1]
}

fn Governor.lower(edit self, setting: Size, is_hitch: Bool) {
  proved require @combination.can_lower(setting)

  level = @combination.levels[setting] - 1
  @combination.move_alone(setting, level)
  @ledger.steps[setting][level].give_up(@now, @patience, is_hitch)
}

fn Governor.raise(edit self, setting: Size, window: Window) {
  proved require @combination.can_raise(setting)
  proved require @ledger.steps[setting][@combination.levels[setting]].has_waited(@now)

  level = @combination.levels[setting]
  @combination.move_alone(setting, level + 1)
  @ledger.steps[setting][level].restore(@now, window.rooms)
}

fn Governor.start_trial(edit self, setting: Size, reason: Reason, window: Window) -> List<Change> {
  proved require @can_judge(window)

  trial = Trial { setting, is_upgrade: reason is :room_to_spare, before: window.measurements }
  @phase = :measuring(trial)
  @monitor.restart()
  [@change(setting, reason)]
}

fn Governor.choice(self, at: Size) -> Choice {
  index = @combination.levels[at]
  Choice { setting: @settings[at].name, level: @settings[at].levels[index].name, index }
}

fn Governor.change(self, at: Size, reason: Reason) -> Change {
  Choice { setting, level, index } = @choice(at)
  Change { setting, level, index, reason }
}

fn Governor.changes_since(self, before: [Size], reason: Reason) -> List<Change> {
  require before.size == @combination.levels.size
  claim result.is_empty() == (@combination.levels == before)
  claim @is_described_by(result, before) and every change in result { change.reason == reason }

  var changes = List<Change>()
  for at, was in before {
    if @combination.levels[at] != was { changes.push(@change(at, reason)) }
  }

  changes
}
