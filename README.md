# governor
Turns quality settings down and up to keep repeated work, such as a renderer's frames, within a time
budget. You declare the settings and what each level is worth, and report how long each frame took.
The governor measures what each step really costs, gives up the least value for the time saved, and
restores quality when there's room. It reads no clock and uses no ports.

Add it to your project with `stet add PATH-TO-THIS-FOLDER local/governor`.

```stet
import local/governor { Dependency, Governor, Level, Setting }

fn main() {
  shadows = Setting {
    name: "shadows",
    levels: [
      Level { name: "off", value: 0 },
      Level { name: "hard", value: 30 },
      Level { name: "soft", value: 38 },
    ],
  }

  mirrors = Setting {
    name: "mirrors",
    levels: [Level { name: "off", value: 0 }, Level { name: "on", value: 12 }],
  }

  rule = Dependency { setting: "mirrors", level: "on", needs: "shadows", at_least: "hard" }
  var quality = Governor.new(16ms, [shadows, mirrors], [rule])

  for _ in 0..100 {
    // Time your own work here, with Clock.monotonic().
    took = if quality.level("shadows") == "soft" { 19ms } else { 14ms }
    for change in quality.report(took) {
      Console.print("{change.setting} is now {change.level}")  // shadows is now hard
    }
  }
}
```

Report only the work, without any wait for the display or a timer, or the governor will never see
room to spare. Apply each change before the next frame. demo/main.stet is a longer example.

| Call | What it does |
|-|-|
| `Governor.new(budget, settings, dependencies, options)` | Starts with every setting at its highest level. Levels are listed lowest first. The last two arguments are optional. |
| `Governor.with_lanes(budget, settings, lanes, assignments, dependencies, options)` | The same, with [lanes](#lanes). The last three arguments are optional. |
| `report(frame)` | Takes a frame's duration, which mustn't be negative, and returns the changes to apply. Every lane is given that time. |
| `report_lanes(times)` | The same, with a time for each lane, in the order that they were declared. |
| `set_budget(budget)` | [Changes the budget](#changing-the-budget) of every lane, and returns the change to apply, if any. |
| `recommendation()`, `level(setting)` | Return the current level of all the settings, or of one. |
| `pin(setting, level)` | Holds a setting at a level, and returns the changes to apply, including any that dependencies force. |
| `unpin(setting)` | Lets the setting move again. To start from saved levels, pin them and then unpin them. |
| `cost(setting, level)` | Returns what a level adds to a frame over the one below, once that's been measured. With lanes, it's the largest cost in any. |
| `cost_in(setting, level, lane)` | The same, in one lane. |
| `can_lower()` | Says whether there's anything left to give up. |

Unknown names, pins that conflict, and mistaken declarations, budgets or options fail with a
`Problem`. A repeated or unknown lane, or the wrong number of times, fails with a `LaneProblem`.

A pin that moves anything starts a fresh window. So while a pin moves more often than once a window,
only an emergency lowers quality.

## Changing the budget
`set_budget` keeps your pins and every cost that was measured. Setting the budget that's already in
force does nothing, so you can call it on every frame.

```stet
import local/governor { Governor, Level, Setting }

fn main() {
  bloom = Setting {
    name: "bloom",
    levels: [Level { name: "off", value: 0 }, Level { name: "on", value: 5 }],
  }

  var quality = Governor.new(33ms, [bloom])
  for frame in 0..100 {
    // The player switches from 30 to 60 frames a second.
    for change in quality.set_budget(if frame < 30 { 33ms } else { 16ms }) {
      Console.print("{change.setting} is now {change.level}")  // bloom is now off
    }

    took = if quality.level("bloom") == "on" { 19ms } else { 14ms }
    for change in quality.report(took) {
      Console.print("{change.setting} is now {change.level}")
    }
  }
}
```

- **It responds at once.** The call judges the last full window again, by the new budget. It takes a
  step down if that's now late, with no confirming, or a step up if there's room and the step's wait
  is over. That teaches no cost, forgives nothing, and doesn't count as a frame.
- **Unless there's no window to go by.** It returns no change if none has been full since the start,
  the last emergency, or the last change of a level, whether by a pin or by the governor. So during a
  measurement it returns no change, and the step is still measured before the next is taken. The budget
  is set all the same, and that window is judged by it when it ends.
- **The window in progress** keeps its frames, unless the call makes a change. They're judged by the
  new budget, but none of them becomes an emergency.
- **`emergency` and `headroom`** follow the budget if you left them at their defaults, and otherwise
  stay as you gave them. A budget that `Governor.new` would refuse with your options fails with the
  same `Problem`, and changes nothing.

## Lanes
With one time for the whole frame, a late CPU costs you every graphics setting, for no gain. Lanes are
parts of a frame that run side by side, and are timed separately. Each has the whole budget and the
same options.

```stet
import local/governor { Assignment, Governor, Level, Setting }

fn on_or_off(name: Str, value: u32) -> Setting {
  Setting { name, levels: [Level { name: "off", value: 0 }, Level { name: "on", value }] }
}

fn main() {
  settings = [on_or_off("crowds", 10), on_or_off("bloom", 5), on_or_off("shadows", 30)]

  // Shadows have no assignment, so they work in every lane.
  assignments = [
    Assignment { setting: "crowds", lane: "cpu" },
    Assignment { setting: "bloom", lane: "gpu" },
  ]

  var quality = Governor.with_lanes(16ms, settings, ["cpu", "gpu"], assignments)
  for _ in 0..100 {
    cpu = if quality.level("crowds") == "on" { 19ms } else { 15ms }
    gpu = 10ms
    for change in quality.report_lanes([cpu, gpu]) {
      Console.print("{change.setting} is now {change.level}")  // crowds is now off
    }
  }
}
```

**A setting's effect on a lane that it doesn't name goes unseen.** If bloom also took CPU time, its
cost there would read as zero, it wouldn't be given up for a late CPU, and it could come back while
the CPU was late. So assign a setting to every lane that it affects, or to none if you aren't sure.

## How it decides
- **Late frames.** Frames are judged a window at a time. If too many are over budget, the step with
  the least value per unit of time goes, and the next window measures what it saved. A step that
  saves little may go first, if a large saving lies behind it. One that works only every few frames
  is measured by what it adds to those.
- **Bursts.** When frames turn late after a window that was on time, a fresh window has to confirm it,
  so a lone short burst lowers nothing. If that window is on time, the next needs no confirming, which
  catches regular slow frames. Short bursts that come less often than once a window can still escape.
  So can slow frames that are only just too frequent, such as every ninth, since two windows in a row
  can each hold just two of them.
- **Room.** When frames are on time, the best step that's expected to fit comes back. Costs go out of
  date, so one that isn't expected to fit is tried too, after eight times the usual wait.
- **No headroom.** A step with no failure on record gets that recheck whatever its cost and value, so
  long as frames are on time. The try may make a window late. A step that has failed needs the headroom
  free, unless it has never been measured and isn't known to overrun the budget, or it's expected to
  overrun but is worth more than twice all that would be given up to pay for it. Steps that have to
  come back together are judged together, by the costs that are known, and as failed if any one has.
- **Turns.** Steps that are expected to fit come before rechecks. But one that hasn't failed, and could
  come back by itself, goes first once it's due and has missed four upgrades for every step there is.
- **Failed upgrades.** An upgrade that makes frames late is undone, unless it's worth more than the
  steps that would go next, and isn't one of them itself. Each failure in a row doubles its wait, and
  the other steps get their turns before it's tried again.
- **Lighter scenes.** A failed step that isn't expected to fit sits out just its own wait, and not
  eight times that, while the time to spare exceeds what was spare just before its last try by more
  than the headroom. A step that gets cheaper while the rest of the frame doesn't still waits the
  longer time, which is up to 8.5 minutes by default.
- **Hitches.** A failed upgrade is forgiven if the window that measured it was on time, it was given
  up in an emergency or for a late window whose median frame was within the budget, and the next full
  window has time to spare for its cost plus the whole headroom. Its failures are forgotten, and that
  same window may bring it back.
- **Emergencies.** One frame over the limit gives up as many steps as are expected to make it fit.

With lanes, those rules apply like this:
- **Judging.** The lanes share one window, but each is late or on time by its own times, and has its
  own time to spare. After a fresh window that's on time, only the lanes that had turned late go without
  confirming. A step is measured in each of its lanes, and costs nothing in the others.
- **Late frames.** Of the late lanes with something left to give up, the one furthest over budget is
  served, or the first declared in a tie. The step is chosen from its settings, by its costs. Another
  setting goes only if a dependency puts it in the way, and its value counts in the choice. An upgrade
  that's being measured is treated as any other step, unless it works in the lane served.
- **Failed upgrades.** One that works in the lane served is kept only if it's worth more than all that
  would be given up in its late lanes together. They're worked out in turn, furthest over budget first,
  counting what's been given up already. So a lane in which nothing else can pay for it undoes it.
- **Emergencies.** A time over the limit in any lane is one. An upgrade that's being measured is
  undone alone if it works in such a lane. Otherwise each of them is served, slowest first, counting
  what's been given up already. An emergency starts the shared window afresh, so while one lane stays
  over the limit, no window ends in any.
- **Room.** A late lane with nothing left to give up holds back only its own settings. Each of a
  step's lanes has to be on time, and to allow it as fitting or as a recheck. It's expected to fit
  only if it fits in them all. Steps are ranked by their largest cost in one lane.
- **Hitches.** A step has one wait. Its own lanes must all qualify for it to be forgiven, but the
  median that counts is that of the lane served. It has to have outlasted its measurement.

It chooses greedily, and doesn't promise the best possible combination. In particular:
- A late upgrade is undone if it would itself be among the steps to go, by least value per unit of
  time, even where a step worth far less could pay. Say that the budget is 16 ms, and frames take 5.7 ms,
  plus 10 ms for A, which is worth 100, and 0.5 ms for B, which is worth 6. With B on, A is undone at
  every try, though it would fit without B. If B is worth 5, A stays and B goes.
- What an upgrade will cost in several late lanes is a forecast. Once it's kept, they're served a step
  at a time, so more may go if other settings work in several lanes too.
- A step that fails its try can still stay off on a wrong cost, for as long as the headroom is in use.
  That happens if a second stutter falls in the try, or in the probation after it.
- A failed step that's measured to fit the budget, but not the headroom, isn't rechecked while the
  headroom is in use. So with 5 ms of 100 to spare, a step worth 1 keeps out a failed one worth 100 that
  costs 5 ms, though not one that costs 6 ms.
- Steps that come back together are each kept or undone by their own value. So if a level worth 1
  makes frames late on the way to one worth 100, it's undone each time, though a step worth 5 could
  have paid for both.

| Option | Default | Meaning |
|-|-|-|
| `emergency` | 3 budgets | One frame that's slower than this lowers quality at once. |
| `window` | 20 | The frames in one measurement. |
| `tolerated` | 2 | The frames of a window that may be late. At least 1. |
| `settle` | 0 | The frames to ignore at the start and after each change, even emergencies. Set it if a change causes a hitch, or takes a few frames to show. |
| `headroom` | a tenth of the budget | The time that an upgrade is expected to leave free. |
| `probation` | 600 | The frames that an upgrade has to last after its measurement, or it has failed. |
| `first_wait`, `longest_wait` | 120, 3840 | The frames to wait after the first failure, and the most that the wait doubles to. |
| `forgive_hitches` | true | Whether an upgrade that's lost to a hitch can be forgiven. |

The defaults suit 60 frames a second, so shorten them for slower work.

A step whose only harm is an occasional hitch can't be told from an autosave, so it's forgiven too,
and keeps coming back. If you have such a step, set `forgive_hitches` to false. Then nothing is
forgiven, and regular hitches from any cause keep quality low, unless you don't report those frames.

A report takes about 20 ns on average, and half as much again for each lane after the first. Those
that choose a step take longer, and grow steeply with the number of levels and dependencies. While
steps are off and the headroom isn't free, that's the last report of every window, even if it changes
nothing. In these times, a setting has four levels, and "chained" means that each needs the one before.

| Report | 30 settings | 30, chained | 100 settings | 100, chained |
|-|-|-|-|-|
| An emergency that gives up everything | 0.1 ms | 0.5 ms | 1 ms | 10 ms |
| The end of a window, with half the steps off | 20 us | 0.2 ms | 0.2 ms | 6 ms |
| The same, with ten large steps off that the rest could nearly pay for | 50 us | 0.1 ms | 0.3 ms | 4 ms |
| That, with noisy frames | 0.3 ms | 0.3 ms | 0.6 ms | 6 ms |

**The slowest report that's known** ends a window, and takes about 70 ms. That's with 100 chained
settings, or five chained settings of 100 levels, while many steps are off. Such a scene can take 10 to
20 ms at the end of every window, as it does with 33 large steps off, 67 small chained settings on, and
noisy frames. With 30 settings, none has been seen to take over 5 ms. These aren't proved limits.

## What's proved
These hold for every call that returns. It isn't proved that a call can't panic or run forever.
`report` does just what `report_lanes` does with the same time in every lane, so they hold for both.
- **Options.** The governor works to the budget, options and level values that you gave it. If you
  left `emergency` or `headroom` at its default, that follows the budget.
- **Dependencies and pins.** Every recommended combination meets them. A pin is accepted whenever your
  dependencies and other pins allow it, and moves nothing further than it has to. One that's refused
  changes nothing, and `unpin` frees just the setting that it names.
- **What you're told.** `report`, `set_budget` and `pin` return the new level of each setting that
  moved, and of no other, so applying them all gives you the combination that `recommendation` and
  `level` show. The reason is `emergency`, `pinned` or `room_to_spare` exactly when that's so.
- **Slow frames.** Outside an emergency, a report lowers quality only if a lane is late, which means
  that more than `tolerated` frames of the window were over budget in it. So a lone slow frame lowers
  nothing, unless it's over the emergency limit. An emergency never raises a level, and no report
  raises a setting that works in a late lane.
- **One change at a time.** Outside an emergency, a report moves at most one setting by one level,
  and only once `settle` and a whole `window` of frames have passed since the last change.
- **Measuring.** Each such change is measured before the next, unless an emergency or a pin that moved
  something came between. In each of the step's lanes, the measurement is how much slower the median
  frame is with the step, or zero if it's faster. It's more if slow frames recur all through the window
  with the step, and never without it, but finding those is only tested. A measurement is averaged with
  any earlier cost, and the cost in other lanes is zero. Nothing else changes `cost` or `cost_in`.
- **Failed upgrades.** An upgrade has failed if the governor gives it up within its probation, even in
  an emergency or for a new budget. It then waits `first_wait` or twice its last wait, up to
  `longest_wait`, and the governor never restores it sooner unless it's forgiven. The wait is cleared
  only if the step is forgiven, outlasts a probation, or is moved by a pin.
- **Hitches.** A failure is forgiven exactly when it meets the conditions under
  [How it decides](#how-it-decides), and never when `forgive_hitches` is false. An upgrade that's given
  up during its own measurement sits out its whole wait, whatever frames follow.
- **Lanes.** Each setting works in just the lanes that you assigned it, or in all if you assigned none.
  A report is refused exactly when it has the wrong number of times, and then changes nothing. Late
  frames lower a setting only if it works in a late lane, or a dependency puts it in the way of a step
  that does. That step may then turn out not to be needed. An emergency lowers a setting only if it
  works in a lane that's over the limit, or a dependency requires it.
- **A new budget.** It's accepted exactly when it's above zero, above any headroom that you gave, and
  at most any emergency limit that you gave. One that's refused, or is the same as before, changes
  nothing. Setting it never changes a cost or a pin, forgives a failure, or counts as a frame.
- **The response to it.** `set_budget` moves at most one setting by one level, and only if a window has
  been full since the last change or emergency, so never during a measurement. It lowers a setting only
  for a lane that was late in that window by the new budget, and raises none that works in such a lane.
  If it moves nothing, the window in progress keeps its frames.

It isn't proved that a measured cost is the true one. A change in the load between the two windows is
counted as the step's doing, and work that falls in no more than `tolerated` frames of a window is
missed. A cost that's too high can keep a failed step off for as long as the headroom is in use.
[REVIEWS.md](REVIEWS.md) has other cases in which quality stays down or frames stay late.

A governor that never changed a level by itself would keep all the proved rules, so the rest is only
tested:
- that it acts at all, responds at once to a new budget, gives up enough in an emergency, and brings
  quality back, even a step that's been forgiven
- that a late lane doesn't hold back other lanes' settings, and the order in which lanes are served
- which step it chooses, and so that you lose the least value for the time saved
- what it expects to fit, and whether it keeps a late upgrade or undoes it as a `failed_upgrade`
- when it rechecks a step, including without free headroom and in a lighter scene, and that one which
  hasn't failed gets its try
- that when a lane turns late, a fresh window has to confirm it before anything is lowered, and that the
  window after that one needs no confirming
- that upgrades that keep failing don't hold the others off
- what `can_lower` says, the other options' defaults, and which declarations and options are refused
- which `Problem` a refused budget gets

Besides examples, the tests compare it frame by frame with a plain governor that searches every
combination (tests/model.tests). That's on generated dependencies, options, pins, budgets and
workloads, for four settings of three levels in up to three lanes. A negative frame time is checked
for at run time, and panics. test/speed.stet checks that a steady scene's reports stay quick.
