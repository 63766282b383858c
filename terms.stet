// The terms that governor.stet's claims are written in. They're grouped under the names that
// README.md gives to what's proved, and proved.stet says which claims give each.

part of governor

// --- Options ---

// Whether a governor has what its caller declared, is at its highest levels, and has no history.
spec fn Governor.is_new(
  self,
  budget: Duration,
  settings: [Setting],
  dependencies: [Dependency],
  options: Options,
) -> Bool {
  @settings == settings
    and @options == options
    and @has_options(budget, options)
    and are_resolved(settings, dependencies, @combination.requirements)
    and @monitor.age == 0
    and @monitor.filled == 0
    and @combination.levels == @combination.tops
    and @combination.pins.all(pin => pin is none)
    and @phase is :fresh
    and every ladder in @ledger.steps {
      every step in ladder {
        step.costs is none
          and step.wait == 0
          and not step.is_restored
          and step.forgiveness is :ineligible
      }
    }
}

// Whether a governor works to the budget and the options that its caller gave.
spec fn Governor.has_options(self, budget: Duration, options: Options) -> Bool {
  limits = @monitor.limits
  limits.budget == budget
    and limits.emergency == (options.emergency else (budget * 3))
    and limits.window == options.window
    and limits.tolerated == options.tolerated
    and limits.settle == options.settle
    and @headroom == (options.headroom else (budget / 10))
    and @patience.first_wait == options.first_wait
    and @patience.longest_wait == options.longest_wait
    and @patience.must_last == options.settle + options.window + options.probation
    and @patience.forgive_hitches == options.forgive_hitches
}

// Whether a budget is above zero, and suits any emergency limit and headroom that the caller gave.
spec fn Options.allow(self, budget: Duration) -> Bool {
  budget > 0s
    and (if @emergency is some(limit) { budget <= limit })
    and if @headroom is some(headroom) { headroom < budget }
}

// Whether all that was declared is the same, including the options. The budget may differ.
spec fn Governor.has_same_declarations(self, other: Governor) -> Bool {
  @settings == other.settings
    and @lanes == other.lanes
    and @assignments == other.assignments
    and @combination.requirements == other.combination.requirements
    and @options == other.options
}

spec fn Governor.has_same_setup(self, other: Governor) -> Bool {
  @has_same_declarations(other)
    and @monitor.limits == other.monitor.limits
    and @headroom == other.headroom
    and @patience == other.patience
}

// Whether a window has this governor's lanes, budget and headroom.
spec fn Governor.can_judge(self, window: Window) -> Bool {
  window.measurements.size == @monitor.tracks.size
    and window.spares() == spares_in(window.measurements, @monitor.limits.budget)
    and window.headroom == @headroom
}

// Whether each step is worth the difference between the two levels that it joins.
spec fn has_declared_values(ledger: Ledger, settings: [Setting]) -> Bool {
  ledger.steps.size == settings.size and every at, ladder in ledger.steps {
    levels = settings[at].levels
    ladder.size == levels.size - 1 and every level, step in ladder {
      step.value == levels[level + 1].value - levels[level].value
    }
  }
}

spec fn have_distinct_names(settings: [Setting]) -> Bool {
  every at, setting in settings {
    has_distinct_levels(setting)
      and every earlier in 0..at { settings[earlier].name != setting.name }
  }
}

spec fn has_distinct_levels(setting: Setting) -> Bool {
  every index, level in setting.levels {
    every lower in 0..index { setting.levels[lower].name != level.name }
  }
}

// --- Dependencies and pins ---

// Whether each requirement has the numbers of the settings and levels that its dependency names.
spec fn are_resolved(
  settings: [Setting],
  dependencies: [Dependency],
  requirements: [Requirement],
) -> Bool {
  requirements.size == dependencies.size and every at, named in dependencies {
    numbered = requirements[at]
    has_names(settings, numbered.setting, numbered.level, named.setting, named.level)
      and has_names(
        settings, numbered.needs_setting, numbered.needs_level, named.needs, named.at_least,
      )
  }
}

spec fn has_names(settings: [Setting], at: Size, index: Size, setting: Str, level: Str) -> Bool {
  at < settings.size
    and settings[at].name == setting
    and index < settings[at].levels.size
    and settings[at].levels[index].name == level
}

// --- What you're told ---

// Whether the changes give the new level of each setting that has moved since `before`, and nothing
// else. No two settings share a name, so a caller who applies them has the governor's combination.
spec fn Governor.is_described_by(self, changes: [Change], before: [Size]) -> Bool {
  levels = @combination.levels
  before.size == levels.size
    and (every change in changes {
      any at, level in levels {
        level != before[at]
          and change.index == level
          and has_names(@settings, at, level, change.setting, change.level)
      }
    })
    and every at, level in levels {
      if level != before[at] { changes.any(change => change.setting == @settings[at].name) }
    }
}

// --- One change at a time ---

// Whether a full window has led to at most one step, which `changes` gives.
spec fn Governor.has_acted_on(self, earlier: Governor, window: Window, changes: [Change]) -> Bool {
  before = earlier.combination.levels
  @has_same_setup(earlier)
    and @combination.has_same_rules(earlier.combination)
    and @now == earlier.now
    and @is_measuring_moves_since(earlier, window.measurements)
    and @is_described_by(changes, before)
    and if changes.is_empty() {
      @combination.levels == before
        and identical(@monitor, earlier.monitor)
        and @phase is not :measuring(_)
    } else {
      @has_taken_one_step(before, changes)
    }
}

// Whether one setting has moved one level, for a fitting reason, and started a fresh window.
spec fn Governor.has_taken_one_step(self, before: [Size], changes: [Change]) -> Bool {
  changes.size == 1
    and is_one_step(before, @combination.levels)
    and @monitor.age == 0
    and changes[0].reason is not :pinned | :emergency
    and (changes[0].reason == :room_to_spare) == is_at_most(before, @combination.levels)
}

// --- Measuring ---

// Whether the step that was being measured in `earlier` still is, with nothing else moved, or else
// has learned its costs from the whole window that `times` ended. No other cost changes, and a step
// that has moved is the next to be measured.
spec fn Governor.has_measured_since(self, earlier: Governor, times: [Duration]) -> Bool {
  if earlier.monitor.is_completed_by(times) {
    any window: List<Measurement> {
      earlier.monitor.is_measured_by(window, times)
        and @has_learned_from(earlier, window)
        and @is_measuring_moves_since(earlier, window)
    }
  } else {
    @phase == earlier.phase
      and @combination.levels == earlier.combination.levels
      and @has_costs_of(earlier)
  }
}

spec fn Governor.is_measuring_moves_since(self, earlier: Governor, window: [Measurement]) -> Bool {
  @settings == earlier.settings and every at, ladder in @ledger.steps {
    every index in 0..ladder.size {
      if (index < earlier.combination.levels[at]) != (index < @combination.levels[at]) {
        @trial_of(at, index) is some(next) and next.before == window
      }
    }
  }
}

// Whether the step that was being measured in `earlier` has learned from `after`, and no other has.
spec fn Governor.has_learned_from(self, earlier: Governor, after: [Measurement]) -> Bool {
  @settings == earlier.settings and every at, ladder in @ledger.steps {
    every index, step in ladder {
      was = earlier.ledger.steps[at][index]
      if earlier.trial_of(at, index) is some(trial) {
        trial.has_taught(step, was, after)
      } else {
        step.costs == was.costs
      }
    }
  }
}

// Whether `step` is the step `was` once it has learned from the window after this trial.
spec fn Trial.has_taught(self, step: Step, was: Step, after: [Measurement]) -> Bool {
  step.costs is some(costs)
    and costs.size == was.works_in.size == @before.size == after.size
    and every lane, cost in costs {
      known = was.costs?.get(lane)
      cost
        == if not was.works_in[lane] {
          0s
        } else if @is_upgrade {
          cost_after(known, on: after[lane], off: @before[lane])
        } else {
          cost_after(known, on: @before[lane], off: after[lane])
        }
    }
}

// The cost that a step should have in one of its lanes, given the windows with it and without it.
spec fn cost_after(known: Duration?, on: Measurement, off: Measurement) -> Duration {
  measured = max(max(on.typical - off.typical, on.recurring - off.slowest), 0s)
  if known is some(estimate) { (estimate + measured) / 2 } else { measured }
}

spec fn Governor.has_costs_of(self, other: Governor) -> Bool {
  @settings == other.settings and every at, ladder in @ledger.steps {
    every index, step in ladder { step.costs == other.ledger.steps[at][index].costs }
  }
}

spec fn Governor.trial(self) -> Trial? {
  if @phase is :measuring(trial) { trial } else { none }
}

// Returns the trial, if it's of the step above level `index` of this setting.
spec fn Governor.trial_of(self, at: Int, index: Int) -> Trial? {
  trial = try @trial()
  level = if trial.is_upgrade { index + 1 } else { index }
  if trial.setting == at and @combination.levels.get(trial.setting) == level { trial } else { none }
}

// --- Failed upgrades ---

// Whether a full window has ended between two states of a governor, and if so, each lane's time to
// spare in it.
spec type Ending = no_window | full_window([Duration])

// Whether the steps' records follow from a frame that took `times`, and the window that it ended,
// if any.
spec fn Governor.has_recorded_frame_since(self, earlier: Governor, times: [Duration]) -> Bool {
  budget = earlier.monitor.limits.budget
  if earlier.monitor.is_completed_by(times) {
    any window: List<Measurement> {
      earlier.monitor.is_measured_by(window, times)
        and @has_recorded_moves_since(
          earlier,
          :full_window(spares_in(window, budget)),
          earlier.is_hitch(window, budget),
        )
    }
  } else {
    @has_recorded_moves_since(earlier, :no_window, is_hitch: earlier.monitor.is_emergency(times))
  }
}

// Whether each step's record follows from how it has moved since `earlier`. One that's given up by
// the window that measures it is never lost to a hitch.
spec fn Governor.has_recorded_moves_since(
  self,
  earlier: Governor,
  ending: Ending,
  is_hitch: Bool,
) -> Bool {
  @settings == earlier.settings and every at, ladder in @ledger.steps {
    every index, step in ladder {
      was = earlier.ledger.steps[at][index]
      wait = if @has_forgiven(earlier, at, index, ending) { 0 } else { was.wait }
      if earlier.is_on(at, index) == @is_on(at, index) {
        step.has_stayed(was, wait)
          and step.forgiveness == earlier.forgiveness_after(at, index, ending)
      } else if @is_on(at, index) {
        step.is_back(was, wait, @now)
      } else {
        step.is_given_up(
          was,
          @now,
          @patience,
          is_hitch and not earlier.is_measured(at, index, ending),
        )
      }
    }
  }
}

// Whether a setting has the step above level `index`.
spec fn Governor.is_on(self, at: Int, index: Int) -> Bool { index < @combination.levels[at] }

// --- Hitches ---

// Whether a full window's median is within this budget, in the lane served. An emergency is the
// other kind of hitch.
spec fn Governor.is_hitch(self, window: [Measurement], budget: Duration) -> Bool {
  any lane, measurement in window {
    is_served(@combination, @ledger, spares_in(window, budget), lane)
      and measurement.typical <= budget
  }
}

// Whether the window that has ended measured an upgrade of this step.
spec fn Governor.is_measured(self, at: Int, index: Int, ending: Ending) -> Bool {
  ending is :full_window(_) and @is_on(at, index) and @trial_of(at, index) is not none
}

// Whether `trial` was an upgrade, and its setting has moved since `earlier`.
spec fn Governor.has_undone(self, trial: Trial?, earlier: Governor) -> Bool {
  trial is some(tried)
    and tried.is_upgrade
    and @combination.levels.get(tried.setting) != earlier.combination.levels.get(tried.setting)
}

// For a step that doesn't move. An upgrade can be forgiven once it's been measured on time, and a
// failure gets one window in which to be.
spec fn Governor.forgiveness_after(self, at: Int, index: Int, ending: Ending) -> Forgiveness {
  step = @ledger.steps[at][index]
  if @is_measured(at, index, ending)
      and ending is :full_window(spares)
      and step.is_on_time(spares) {
    :eligible
  } else if @is_up_for_forgiveness(at, index, ending) {
    :ineligible
  } else {
    step.forgiveness
  }
}

// Whether the window that has ended is the first since this step failed in a hitch.
spec fn Governor.is_up_for_forgiveness(self, at: Int, index: Int, ending: Ending) -> Bool {
  ending is :full_window(_)
    and not @is_on(at, index)
    and @ledger.steps[at][index].forgiveness is :pending
}

// Whether the window that has ended forgave this step, by having room for it. The cost includes
// what the same window measured.
spec fn Governor.has_forgiven(
  self,
  earlier: Governor,
  at: Int,
  index: Int,
  ending: Ending,
) -> Bool {
  step = @ledger.steps[at][index]
  earlier.is_up_for_forgiveness(at, index, ending)
    and ending is :full_window(spares)
    and step.is_on_time(spares)
    and step.has_room(spares, @headroom)
}

// --- Lanes ---

// Whether each step works in just the lanes that its setting does.
spec fn has_declared_lanes(
  ledger: Ledger,
  settings: [Setting],
  lanes: [Text],
  assignments: [Assignment],
) -> Bool {
  ledger.steps.size == settings.size and every at, ladder in ledger.steps {
    every step in ladder {
      step.works_in.size == max(lanes.size, 1) and every lane, works in step.works_in {
        works == is_assigned(settings[at].name, lane, lanes, assignments)
      }
    }
  }
}

// Whether a setting names this lane, or names none.
spec fn is_assigned(setting: Str, lane: Int, lanes: [Text], assignments: [Assignment]) -> Bool {
  (every each in assignments { each.setting != setting })
    or (0 <= lane < lanes.size
      and any each in assignments { each.setting == setting and each.lane == lanes[lane] })
}

// Whether settings have gone down only for the sake of late lanes, and none has added work to one.
spec fn Governor.has_respected_lanes(self, earlier: Governor, spares: [Duration]) -> Bool {
  @settings == earlier.settings
    and (every at, level in @combination.levels {
      level >= earlier.combination.levels[at] or any lane, spare in spares {
        spare < 0s and is_in_the_way(earlier.combination, earlier.ledger, at, lane)
      }
    })
    and every lane, spare in spares { spare >= 0s or not @has_added_work_since(earlier, lane) }
}

// Whether a step that works in this lane has come back since `earlier`.
spec fn Governor.has_added_work_since(self, earlier: Governor, lane: Int) -> Bool {
  any at, level in @combination.levels {
    earlier.combination.levels.get(at) is some(was)
      and any index in was..level { @ledger.is_in_lane(at, index, lane) }
  }
}

// --- A new budget ---

// The window that `set_budget` goes by, which has no lanes if there isn't one.
spec fn Governor.last_window(self) -> [Measurement] {
  if @phase is :steady(window) { window } else { [] }
}
