// Plays workloads through a governor, and logs its changes.

import ../governor { Assignment, Change, Dependency, Governor, Options, Setting }
import ./helpers { Scene, described, ladder, levels, works }

// A governor, and the number of frames that it has been told of. Frames are numbered from 1, and a
// log has a line such as "20: A=0 over_budget" for each whose report changed something.
pub data Game { governor: Governor, frame: Int = 0 }

pub fn Game.new(
  budget: Duration,
  settings: [Setting],
  dependencies: [Dependency] = [],
  options: Options = Options {},
) -> Game {
  Game { governor: Governor.new(budget, settings, dependencies, options) }
}

pub fn Game.levels(self) -> List<Size> { levels(@governor) }

pub fn Game.report(edit self, time: Duration) -> List<Change> {
  @frame += 1
  @governor.report(time)
}

pub fn Game.report_lanes(edit self, times: [Duration]) -> List<Change> {
  changes = @governor.report_lanes(times)
  @frame += 1
  changes
}

pub fn Game.set_budget(edit self, budget: Duration) -> List<Change> { @governor.set_budget(budget) }

pub fn Game.pin(edit self, setting: Str, level: Str) -> List<Change> {
  @governor.pin(setting, level)
}

pub fn Game.unpin(edit self, setting: Str) { @governor.unpin(setting) }

// Moves a setting, and leaves it free to move again.
pub fn Game.set_level(edit self, setting: Str, level: Str) {
  _ = @pin(setting, level)
  @unpin(setting)
}

// Reports the frames up to number `last`. `times` is given a frame's number and the levels.
pub fn Game.run_lanes_to(
  edit self,
  last: Int,
  times: fn(Int, [Size]) -> [Duration; 2],
) -> List<Text> {
  @log_to(last, (edit game, number, on) => game.report_lanes(times(number, on)))
}

// The same, with one time for the whole frame.
pub fn Game.run_to(edit self, last: Int, time: fn(Int, [Size]) -> Duration) -> List<Text> {
  @log_to(last, (edit game, number, on) => game.report(time(number, on)))
}

// The same, for a scene that doesn't vary.
pub fn Game.play_to(edit self, last: Int, scene: Scene) -> List<Text> {
  @run_to(last, (_, on) => scene.frame(on))
}

fn Game.log_to<E>(
  edit self,
  last: Int,
  report: fn(edit Game, Int, [Size]) -> List<Change> fails E,
) -> List<Text> {
  require last >= @frame

  var log = List<Text>(), on = @levels()
  for number in @frame + 1..=last {
    changes = report(edit self, number, on)
    if not changes.is_empty() {
      log.push("{number}: {described(changes)}")
      on = @levels()
    }
  }

  log
}

// Measures every step in frames 1 to 400, with a budget of 100ms, and leaves each setting at the
// level that it started from.
pub fn Game.study(edit self, costs: [List<Int>]) {
  start = @governor.recommendation()
  _ = @play_to(400, Scene { base: 101ms, costs })
  expect not @governor.can_lower()
  for choice in start { _ = @pin(choice.setting, choice.level) }
  for choice in start { @unpin(choice.setting) }
}

// The same, but it goes on to frame 600, and leaves each setting at its lowest level.
pub fn Game.start_low(edit self, costs: [List<Int>]) {
  @study(costs)
  _ = @play_to(600, Scene { base: 101ms, costs })
  expect @levels().sum() == 0
}

// Puts a failure on the record of the next step to come back. It fails in an emergency, so its cost
// stays as it was.
pub fn Game.fail_next_step(edit self) {
  before = @levels()
  while @report(0s).is_empty() {}
  expect @report(10s).size == 1 and @levels() == before
}

pub fn one_setting(options: Options = Options {}, budget: Duration = 16ms) -> Game {
  Game.new(budget, [ladder("A", [0, 10])], options: options)
}

// A game of 16ms with the lanes cpu and gpu. A setting whose name starts with P works in cpu,
// one that starts with R works in gpu, and any other names no lanes.
pub fn cpu_and_gpu(
  settings: [Setting],
  dependencies: [Dependency] = [],
  options: Options = Options {},
) -> Game {
  var assignments = List<Assignment>()
  for setting in settings {
    if setting.name.starts_with("P") { assignments.push(works(setting.name, "cpu")) }
    if setting.name.starts_with("R") { assignments.push(works(setting.name, "gpu")) }
  }

  lanes: List<Text> = ["cpu", "gpu"]
  Game { governor: Governor.with_lanes(16ms, settings, lanes, assignments, dependencies, options) }
}

pub fn p_and_r(dependencies: [Dependency] = []) -> Game {
  cpu_and_gpu([ladder("P", [0, 10]), ladder("R", [0, 5])], dependencies)
}

// The times of a frame of `p_and_r`, from what each lane takes with its setting off.
pub fn with_p_and_r(cpu: Duration, gpu: Duration, on: [Size]) -> [Duration; 2] {
  [cpu + on[0] * 2ms, gpu + on[1] * 4ms]
}
