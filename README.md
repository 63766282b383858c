# governor
This package turns quality settings down and up to keep repeated work, such as a renderer's frames,
within a time budget. You declare the settings and what each level is worth, and report how long each
frame took. The governor measures what each change really costs, gives up the least value for the time
saved, and restores quality when there's room. It reads no clock and uses no ports.

## Getting started
Add it to your project with `stet add PATH-TO-THIS-FOLDER local/governor`. Then put this program in
src/main.stet, and run it with `stet run src/main.stet`. It prints `shadows is now hard`.

```stet
import local/governor { Dependency, Governor, Level, Setting }

fn main() {
  shadows = Setting {
    name: "shadows",
    levels: [
      Level { name: "off", value: 0 },
      Level { name: "hard", value: 30 },
      Level { name: "soft", value: 38 },
    ],
  }

  mirrors = Setting {
    name: "mirrors",
    levels: [Level { name: "off", value: 0 }, Level { name: "on", value: 12 }],
  }

  rule = Dependency { setting: "mirrors", level: "on", needs: "shadows", at_least: "hard" }
  var quality = Governor.new(16ms, [shadows, mirrors], [rule])

  for _ in 0..100 {
    // Time your own work here, with Clock.monotonic().
    took = if quality.level("shadows") == "soft" { 19ms } else { 14ms }
    for change in quality.report(took) {
      Console.print("{change.setting} is now {change.level}")
    }
  }
}
```

List each setting's levels lowest first. Report only the work, without any wait for the display or a
timer, or the governor will never see room to spare. Apply each change before the next frame.
demo/main.stet is a longer example.

| Call | What it does |
|-|-|
| `Governor.new(budget, settings, dependencies, options)` | Starts with every setting at its highest level. The last two arguments are optional. |
| `Governor.with_lanes(budget, settings, lanes, assignments, dependencies, options)` | Does the same, with [lanes](#lanes). The last three arguments are optional. |
| `report(frame)` | Takes a frame's duration, and returns the changes to apply. A negative one panics. |
| `report_lanes(times)` | Does the same, with a time for each lane, in the order that they were declared. |
| `set_budget(budget)` | Changes the budget, and returns the change to apply, if any. You can call it on every frame. |
| `recommendation()`, `level(setting)` | Return the current level of all the settings, or of one. |
| `pin(setting, level)` | Holds a setting at a level, and returns the changes to apply, including any that dependencies force. |
| `unpin(setting)` | Lets the setting move again. To start from saved levels, pin them and then unpin them. |
| `cost(setting, level)` | Returns what a level adds to a frame over the one below, once that's been measured. With lanes, it's the largest cost in any. |
| `cost_in(setting, level, lane)` | Does the same, in one lane. |
| `can_lower()` | Says whether there's anything left to give up. |

Unknown names, pins that conflict, and mistaken declarations, budgets or options fail with a
`Problem`. A repeated or unknown lane, or the wrong number of times, fails with a `LaneProblem`.

### Lanes
With one time for the whole frame, a late CPU costs you every graphics setting, for no gain. Lanes are
parts of a frame that run side by side, and are timed separately. Each has the whole budget and the
same options. This program prints `crowds is now off`, and leaves bloom on.

```stet
import local/governor { Assignment, Governor, Level, Setting }

fn on_or_off(name: Str, value: u32) -> Setting {
  Setting { name, levels: [Level { name: "off", value: 0 }, Level { name: "on", value }] }
}

fn main() {
  settings = [on_or_off("crowds", 10), on_or_off("bloom", 5), on_or_off("shadows", 30)]

  // Shadows have no assignment, so they work in every lane.
  assignments = [
    Assignment { setting: "crowds", lane: "cpu" },
    Assignment { setting: "bloom", lane: "gpu" },
  ]

  var quality = Governor.with_lanes(16ms, settings, ["cpu", "gpu"], assignments)
  for _ in 0..100 {
    cpu = if quality.level("crowds") == "on" { 19ms } else { 15ms }
    gpu = 10ms
    for change in quality.report_lanes([cpu, gpu]) {
      Console.print("{change.setting} is now {change.level}")
    }
  }
}
```

If you declare no lanes, the whole frame is one lane, so all that follows applies either way.

## The words used here
- A **step** joins two neighboring levels of a setting. Its **value** is the difference in what they're
  worth, and its **cost** is the time that it adds to a lane. Bringing one back is an **upgrade**.
- A **window** is a run of frames that are judged together. A lane is **late** if more frames of the
  window were over budget in it than are tolerated, and is otherwise **on time**. Its **spare time**
  is how far under budget it stayed, apart from the tolerated frames.
- A **measurement** compares the window after a change with the one before it, to find the step's cost.
- The **headroom** is the spare time that the governor tries to keep free. A step **fits** if it's
  expected to leave that much in each of its lanes.
- An **emergency** is one frame that's far over budget in any lane.
- An upgrade is on **probation** during its measurement and for a while after. It has **failed** if the
  governor gives it up in that time, and then it has to stay off for a number of frames, its **wait**.
- A **recheck** is a try of a step that doesn't fit, in case its cost is out of date.
- A **hitch** is an emergency, or a late window whose median frame was within the budget.

| Option | Default | Meaning |
|-|-|-|
| `window` | 20 | The frames in a window. |
| `tolerated` | 2 | The frames of a window that may be over budget. It's at least 1. |
| `emergency` | 3 budgets | A frame that's slower than this is an emergency. |
| `headroom` | a tenth of the budget | The headroom in each lane. |
| `settle` | 0 | The frames to ignore at the start and after each change, even emergencies. Set it if a change causes a hitch, or takes a few frames to show. |
| `probation` | 600 | The frames that a probation goes on for after the measurement. |
| `first_wait`, `longest_wait` | 120, 3840 | The wait after a first failure, and the most that it grows to. |
| `forgive_hitches` | true | Whether a failure that's due to a hitch can be forgiven. |

The defaults suit 60 frames a second, so shorten them for slower work.

## What's proved, and what's only tested
These promises are proved for every call that returns. It isn't proved that a call can't panic or run
forever. proved.stet says where each is claimed.
- **Options.** The governor works to the budget, options and values that you gave it. If you left
  `emergency` or `headroom` at its default, that follows the budget.
- **Dependencies and pins.** Every recommended combination meets them. A pin is accepted whenever your
  dependencies and other pins allow it, and moves nothing further than it has to. One that's refused
  changes nothing, and `unpin` frees just the setting that it names.
- **What you're told.** You're given the new level of each setting that moved, and of no other. The
  reason is `emergency`, `pinned` or `room_to_spare` exactly when that's so.
- **Slow frames.** Only an emergency or a late lane lowers quality in a report, so a lone slow frame
  that's no emergency lowers nothing. An emergency never raises a level, and no report raises a setting
  that works in a late lane.
- **One change at a time.** Outside an emergency, a report moves at most one setting by one level, and
  only once `settle` and a whole window of frames have passed since the last change.
- **Measuring.** Each such change is measured before the next, unless an emergency or a pin that moved
  something came between. In each of the step's lanes, the measurement is how much slower the median
  frame is with the step, or zero if it's faster. It's more if slow frames recur all through the window
  with the step, and never without it, but finding those is only tested. It's averaged with any earlier
  cost, and the cost in other lanes is zero. Nothing else changes a cost.
- **Failed upgrades.** After a failure, a step waits `first_wait` or twice its last wait, up to
  `longest_wait`, and the governor never restores it sooner unless it's forgiven. The wait is cleared
  only if the step is forgiven, outlasts a probation, or is moved by a pin.
- **Hitches.** A failure is forgiven exactly when it meets the conditions under
  [How it decides](#how-it-decides), and never when `forgive_hitches` is false. An upgrade that's given
  up during its own measurement sits out its whole wait, whatever frames follow.
- **Lanes.** Each setting works in just the lanes that you assigned it, or in all if you assigned none.
  Late frames lower it only if it works in a late lane, or a dependency puts it in the way of a step
  that does. An emergency lowers it only if it works in a lane that's over the limit, or a dependency
  requires it. A report is refused exactly when it has the wrong number of times, and then changes
  nothing. `report` does just what `report_lanes` does with the same time in every lane.
- **A new budget.** It's accepted exactly when it's above zero, above any headroom that you gave, and
  at most any emergency limit that you gave. One that's refused, or is the same as before, changes
  nothing. Setting it never changes a cost or a pin, forgives a failure, or counts as a frame.
- **The response to it.** `set_budget` moves at most one setting by one level, and only if a window has
  been full since the last change or emergency. It lowers a setting only for a lane that was late in
  that window by the new budget, and raises none that works in such a lane. If it moves nothing, the
  window in progress keeps its frames.

A governor that never changed a level by itself would keep all those promises. So it's only tested
that this one acts at all, gives up enough, loses the least value for the time saved, and brings quality
back. That goes for each rule in the next section, but for the conditions for forgiveness. It also goes
for `can_lower`, the other defaults, and which declarations and options are refused with which
`Problem`. Nothing proves that a measured cost is the true one.

Besides examples, the tests compare it frame by frame with a plain governor that searches every
combination (tests/model.tests). They do so on generated dependencies, options, pins, budgets and
workloads, for four settings of three levels in up to three lanes. test/speed.stet checks that a steady
scene's reports stay quick.

## How it decides
All the lanes share one window, but each is judged by its own times. [NOTES.md](NOTES.md) has the finer
points of these rules.
- **Confirming.** When a lane turns late after a window that was on time, a fresh window has to confirm
  it, so a short burst lowers nothing. If that window is on time, the next needs no confirming in the
  lanes that had turned late, which catches regular slow frames.
- **Lowering.** Of the late lanes with something left to give up, the one furthest over budget is
  served. Its step with the least value per unit of time goes. A step that saves little may go first, if
  a large saving lies behind it.
- **Emergencies.** Each lane that's over the limit gives up as many steps as are expected to bring it
  within the budget. But if an upgrade that works in such a lane is being measured, only that is undone.
- **Restoring.** If no lane is served, the step that fits and has the most value per unit of time comes
  back. Each of its own lanes has to be on time, so a late lane holds back only its own settings.
- **Rechecks.** A step that doesn't fit is due for a recheck after eight times its wait, or eight times
  `first_wait` if it hasn't failed. A failed step is due after just its wait, while the spare time
  exceeds what was spare before its last try by more than the headroom.
- **No headroom.** A step that hasn't failed gets its recheck whatever its cost and value, though that
  may make a window late. One that has failed needs the headroom free, with two exceptions. It's tried if
  it has never been measured and isn't known to overrun the budget, or if it's expected to overrun but
  is worth more than twice all that would be given up to pay for it.
- **Turns.** Steps that fit come before rechecks, and a failed step lets the others have their turns
  first. A step is owed a try while it's due, hasn't failed, and could come back by itself. Once it has
  missed four upgrades in a row for every step there is, it's overdue, and goes ahead of them all.
- **Late upgrades.** If the window that measures an upgrade is late, and the upgrade works in the lane
  served, it's undone. It's kept only if it's worth more than all the steps that would go next in its
  late lanes, and isn't one of them itself.
- **Hitches.** A failed upgrade is forgiven if three things hold. It outlasted a measurement in which
  its lanes were on time. It was given up in a hitch, going by the median of the lane served. And in the
  next full window, each of its lanes has spare time for its cost plus the whole headroom. Its failures
  are then forgotten, and that same window may bring it back.
- **A new budget.** `set_budget` judges the last full window again at once, with no confirming, and
  takes the step down or up that it now calls for. The window in progress is judged by the new budget,
  but none of its earlier frames becomes an emergency.

## Limits
The governor chooses greedily, from measurements that can be wrong, so it doesn't promise the best
combination. If a setting is stuck off, you can always pin it to the level that you want and then unpin
it, which also clears its failures. The examples here have a budget of 16 ms and the default options.

### Frames that stay late
- **A pin that keeps moving stops the governor.** Each move starts a fresh window, so if they come more
  often than once a window, late frames lower nothing. If they come every `settle` frames or sooner, not
  even an emergency does. Leave more than `settle` and a window between moves.
- **Emergencies in one lane stall the others,** since each starts the shared window afresh. If one lane
  has an emergency in every window, even with nothing left to give up, the other lanes' settings neither
  come back nor go for late frames. Set `emergency` above those spikes, or don't report them.
- **Some regular slow frames escape.** Short bursts that come less often than once a window may never
  be confirmed. Nor may slow frames that are only just too frequent, such as every ninth. A lower
  `tolerated` catches more of them.
- **A setting's effect on a lane that it doesn't name goes unseen.** It isn't given up for that lane, and
  can come back while the lane is late. Assign it to every lane that it affects, or to none if unsure.
- **A step that saves time by being on may never come back.** If frames are late without it, there's no
  room to try it. Pin it on.

### Quality that stays low
- **Regular stutters can keep a light scene low.** A stutter that's long enough to slow a window's
  median is no hitch, so it isn't forgiven, and 13 slow frames in every 300 keep a step off nearly all
  the time. Use a `window` that's over twice as long as the stutter, or don't report those frames.
- **So can regular hitches,** for a step that fits the budget but not the whole headroom. Use a smaller
  `headroom`, or don't report those frames.
- **A cost can be wrong.** A change in the load between two windows is counted as the step's doing, and
  so is a steady rhythm of slow frames that puts their medians on different beats. If the step then fails
  its recheck, as when a second stutter falls in its probation, it can stay off for as long as the
  headroom is in use. For a rhythm, use a `window` that's a multiple of its period.
- **Work that falls in no more than `tolerated` frames of a window is left out of a step's cost,** so
  another step may go in its place. A longer `window` lets the governor see it.
- **A failed step that fits the budget, but not the headroom, isn't rechecked while the headroom is in
  use.** So a step worth 1 can keep out one worth 100. A smaller `headroom` makes that rarer.
- **A failed step that gets cheaper while the rest of the frame doesn't** still sits out eight times
  its wait, which is up to 8.5 minutes. A shorter `longest_wait` brings it back sooner.
- **Switching budgets can count as failing.** An upgrade that a smaller budget ends in its probation has
  failed, and a larger budget doesn't clear its wait. Keep `probation` shorter than the time between
  switches.

### Poor trades
No option changes these. If one matters to you, pin the setting that you'd rather keep.
- **A late upgrade is undone if it would itself be among the steps to go,** even where a step worth far
  less could pay. Say that frames take 5.7 ms, plus 10 ms for A, which is worth 100, and 0.5 ms for B,
  which is worth 6. With B on, A is undone at every try, though it would fit without B.
- **A late upgrade may be kept on a guess.** If the steps that would pay for it haven't been measured,
  more may go than was forecast, so one worth 10 can replace three worth 9 each. That can also happen
  when other settings work in several of its late lanes.
- **Steps that come back together are each kept or undone by their own value.** So if a level worth 1
  makes frames late on the way to one worth 100, it's undone each time.
- **Another lane's setting may go for nothing,** to clear the way for a step that then isn't needed.

### Needless or slow changes
- **A step whose harm comes after its measurement can keep coming back.** If it causes an occasional
  hitch, or emergencies that start late, that can't be told from an autosave. So it's forgiven, and other
  upgrades may take the blame. Set `forgive_hitches` to false, though regular hitches from any cause then
  keep quality low, unless you don't report those frames.
- **A step that's worth nothing is tried like any other,** even if it causes an emergency every time.
  Pin it off, or leave that level out.
- **A new budget goes by the last full window,** even if the load has shifted since. So a smaller budget
  can raise quality just as frames turn late, and that upgrade then fails. During a measurement it has no
  window to go by, and the response waits until that ends. A shorter `window` narrows both gaps.

### Speed
A report takes about 20 ns on average, and half as much again for each lane after the first. Those
that choose a step take longer, and grow steeply with the number of levels and dependencies, so declare
fewer if they're too slow. While steps are off and the headroom isn't free, that's the last report of
every window. In this table, a setting has four levels, and "chained" means that each needs the one
before.

| Report | 30 settings | 30, chained | 100 settings | 100, chained |
|-|-|-|-|-|
| An emergency that gives up everything | 0.1 ms | 0.5 ms | 1 ms | 10 ms |
| The end of a window, with half the steps off | 20 us | 0.2 ms | 0.2 ms | 6 ms |
| The same, with ten large steps off that the rest could nearly pay for | 50 us | 0.1 ms | 0.3 ms | 4 ms |
| That, with noisy frames | 0.3 ms | 0.3 ms | 0.6 ms | 6 ms |

The slowest report that's known takes about 70 ms. That's with 100 chained settings, or five chained
settings of 100 levels, while many steps are off, and such a scene can take 10 to 20 ms at the end of
every window. With 30 settings, none has been seen to take over 5 ms. These aren't proved limits.
