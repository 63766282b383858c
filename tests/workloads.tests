// Runs generated declarations and workloads, and watches the governor only as its caller could.

import random
import ../governor { Change, Governor, Options }
import ./games { Game }
import ./helpers { Scene, ladder, levels, works }
import ./worlds { Layout, Load, Rung, Which, World, budget }

const window = 4

fn World.governor(self, settle: Size = 0, layout: Layout = Layout {}) -> Governor? {
  options = Options { window, tolerated: 1, settle, first_wait: 4, longest_wait: 64, probation: 20 }

  @governor_with(options, layout)
}

fn apply(edit applied: List<Size>, changes: [Change]) {
  for change in changes {
    setting = change.setting.to_int() else panic("settings are named by their numbers")
    expect applied[setting] != change.index and change.level == "{change.index}"
    applied[setting] = change.index
  }
}

type Event = run(Load) | spike(u16) | pin(Which, Rung) | unpin(Which)
type Events = List<Event> where it.size <= 30

test "the promises hold through noise, spikes and pins" (
  world: World,
  events: Events,
  settle: Rung,
  seed: u64,
) {
  var governor = world.governor(settle) else return
  var rng = random.new(seed), applied = levels(governor), pins = Map<Size, Size>()
  var since_change = List<Duration>()
  for event in events {
    var bases = List<Duration>()
    match event {
      :run(load) => bases = List.filled_by(30, _ => (load + rng.below(10)) * 1ms)
      :spike(ms) => bases = [Int(ms) * 1ms]
      :pin(setting, level) => {
        changes = governor.pin("{setting}", "{level}") catch :pin_conflict(_, _) { continue }
        apply(edit applied, changes)
        pins[setting] = level
        if not changes.is_empty() { since_change.clear() }
      }
      :unpin(setting) => {
        governor.unpin("{setting}")
        _ = pins.swap_remove(setting)
      }
    }

    for base in bases {
      before = copy applied
      frame = world.scene(base).frame(applied)
      since_change.push(frame)
      changes = governor.report(frame)
      apply(edit applied, changes)
      expect world.allows(applied) and pins.all((setting, level) => applied[setting] == level)
      if changes.is_empty() { continue }

      if frame <= budget * 3 {
        expect changes.size == 1 and (applied.sum() - before.sum()).abs() == 1
        expect since_change.size >= settle + window
        late = since_change.last_items(window).count(each => each > budget)
        expect (applied.sum() < before.sum()) == (late >= 2)
      }

      since_change.clear()
    }

    expect applied == levels(governor) and world.allows(applied)
  }
}

test "a steady load ends up within the budget, if any combination is" (world: World, load: Load) {
  var game = Game { governor: world.governor() else return }
  scene = world.scene(load * 1ms)
  _ = game.play_to(2000, scene)

  // Each of the eight steps may be tried again every 512 frames, for a window each time.
  var late = 0
  for _ in 0..512 {
    frame = scene.frame(game.levels())
    if frame > budget and game.governor.can_lower() { late += 1 }
    _ = game.report(frame)
  }

  expect late <= 8 * window
}

test "all the quality comes back once the work is light, whatever came before" (
  world: World,
  loads: [Load; 3],
) {
  var game = Game { governor: world.governor() else return }
  for load in loads { _ = game.play_to(game.frame + 150, world.scene(load * 2ms)) }
  _ = game.play_to(1650, Scene { base: 80ms, costs: List<List<Int>>.filled(4, [0, 1, 2]) })
  expect game.levels() == [2, 2, 2, 2]
}

test "a light lane gets all its quality back, though the other stays late" (
  world: World,
  names: [[Bool; 3]; 4],
  loads: [(Load, Load); 3],
) {
  layout = Layout { declared: 2, names }
  governor = World { ..world, needs: [] }.governor(layout: layout) else panic("there's no cycle")
  var game = Game { governor }
  scene = world.scene(0s)
  for (first, second) in loads {
    _ = game.run_lanes_to(game.frame + 150, (_, on) => [
      first * 2ms + scene.frame(on),
      second * 2ms + scene.frame(on),
    ])
  }

  _ = game.run_lanes_to(1650, (_, on) => [150ms, 80ms + on.sum() * 1ms])
  expect game.levels() == [0, 1, 2, 3].map(at => if layout.lanes_of(at).has(0) { 0 } else { 2 })
}

test "a late governor gives something up whenever it can" (world: World) {
  var governor = world.governor() else return
  for _ in 0..8 * window { _ = governor.report(budget + 1us) }
  expect not governor.can_lower()
}

test "a governor with nothing to change, and extreme times, change nothing" {
  settings = [ladder("only", [7])]
  var governor = Governor.new(each(1us, Duration.from_ms(Int.max_value())), settings[..each(0, 1)])
  frame = each(0s, 2us, Duration.from_ms(Int.max_value()))
  for _ in 0..50 { expect governor.report(frame).is_empty() }
}

test "any times at all can be reported" (limit: Duration, frames: List<Duration>, value: u32) {
  options = Options { window: 2, tolerated: 1, first_wait: 1 }
  settings = [ladder("a", [0, value, value]), ladder("b", [0, value])]
  var governor = Governor.new(max(limit.abs(), 1us), settings, options: options)
  for frame in frames {
    for _ in 0..3 { expect governor.report(frame.abs()).size <= 2 }
  }
}

test "any times at all can be reported in lanes" (
  limit: Duration,
  frames: List<(Duration, Duration)>,
) {
  options = Options { window: 2, tolerated: 1, first_wait: 1 }
  settings = [ladder("a", [0, 5, 5]), ladder("b", [0, 1]), ladder("fixed", [7])]
  var governor = Governor.with_lanes(
    max(limit.abs(), 1us),
    settings,
    ["x", "y"],
    [works("b", "y")],
    options: options,
  )
  for (x, y) in frames {
    for _ in 0..3 { expect governor.report_lanes([x.abs(), y.abs()]).size <= 2 }
  }
}

test "any budgets at all can be set between any times" (steps: List<(Duration, Duration)>) {
  options = Options { window: 2, tolerated: 1, first_wait: 1 }
  var governor =
    Governor.new(budget, [ladder("a", [0, 5, 5]), ladder("b", [0, 1])], options: options)
  for (limit, frame) in steps {
    for _ in 0..3 { _ = governor.report(frame.abs()) }
    if limit > 0s {
      expect governor.set_budget(limit).size <= 1
    } else {
      expect governor.set_budget(limit) fails :bad_option("the budget has to be above zero")
    }
  }
}
