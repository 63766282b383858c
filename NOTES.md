# Notes

## Rules that must always hold
They hold with lanes and without. README.md explains the words, and its limits are the scenes in which rules 4 and 6 are known to fall short.
1. I'm never recommended a combination that breaks one of my dependencies or pins.
2. One slow frame never costs me quality, unless it's over the emergency limit. After a window that's on time, nor does one burst of up to twice `tolerated` late frames, and one more.
3. Outside an emergency, the governor changes one setting at a time, and measures its effect before the next.
4. When frames are late, I lose the least value for the time that it saves, going by what was measured.
5. I never lose a setting because of a lane that it doesn't work in, unless a dependency requires it.
6. When there's room again, my quality comes back, and a hitch that passes doesn't keep it down.
7. A step that hasn't failed, and could come back by itself, isn't left untried for good while full windows show that its lanes are on time. So one that's overdue goes next, ahead of the ranking.
8. An upgrade that keeps failing has its wait doubled each time, up to `longest_wait`. The real gap between tries may shrink, but never below that wait, unless the failure is forgiven. One that failed during its own measurement never is.
9. Changing the budget never loses a cost that was measured, or frees a pin. A budget that's refused, or is the same as before, changes nothing.

## Other rules that a user would notice

### Declarations and calls
- A dependency means "needs at least", and nothing else, so two levels can't exclude each other. One of a setting's lowest level always applies, and so sets a floor for the other setting.
- Dependencies in a cycle are refused, since their levels couldn't change one at a time.
- A level may be worth the same as the one below it, but not less.
- A budget that `Governor.new` would refuse with your options fails in `set_budget` with the same `Problem`.
- A governor with no lanes has one that has no name, so `report_lanes` takes one time, and `cost_in` refuses every lane.
- Several changes are listed in the order that their settings were declared, so the dependencies may not hold until all are applied.
- A pin moves at once all that it forces, even during a measurement. One that moves nothing disturbs neither the window nor a measurement, so it can be repeated on every frame.

### Windows and confirming
- A frame that takes exactly the budget is on time, and one exactly at the emergency limit is no emergency.
- The fresh window that confirms a late lane needs no confirming in any lane, and nor does the first after the start, a change or an emergency.
- The window after a fresh one that was on time is still started afresh if another lane turns late in it. The first lane then needs confirming again once that fresh window is over.

### Costs
- A step that works only every few frames costs what it adds to those frames. They have to fall in each of `tolerated` + 1 equal parts of the window, and are compared with the slowest frame without the step. That's used when it's more than the medians show.
- A step that hasn't been measured has no cost to ask for, even in a lane that it doesn't work in. It's assumed to cost an equal share of each of its lanes, among all the steps that work there, on or off. It fits whenever the headroom is free in them.
- A step that costs less than the headroom fits if it leaves its own cost free.

### Giving steps up
- Of lanes that are as far over budget, the first declared is served.
- Between steps of the same value per unit of time, the less valuable goes first, and the more valuable comes back first.
- The value of another lane's setting counts in the choice, if a dependency puts it in the way. On the way to the step that's chosen, the served lane's own steps go before it, where the dependencies allow.
- An emergency works through its lanes in turn, furthest over budget first, counting what's been given up already. So does the weighing of a late upgrade, and a lane in which nothing else can pay for that undoes it.
- An emergency takes a setting of another lane only if a dependency requires that of the levels that it ends at.
- An emergency ends a measurement even if it lowers nothing. So after one that undoes an upgrade, a second gives up more.
- An upgrade that's being measured is treated as any other step if it doesn't work in the lane served, or in a lane that's over the emergency limit.

### Bringing steps back
- A step that could come back is ranked by its largest cost in one lane.
- Steps that have to come back together are ranked by the value of them all, and by their largest total in one lane. They're judged for a try by the costs that are known, and as failed if any one has. A lane asks only those that work in it to be measured or due for a recheck.
- A step may fit in some of its lanes and be due for a recheck in the others, and then counts as a recheck.
- When deciding whether to try a failed step, what would pay for it is what the governor would give up with that step held on, and it has to save the whole overrun. Without free headroom, a lone step that has failed isn't tried if the governor expects that it would then undo it. That's asked of each lane alone, so a step may be tried that its lanes together will undo.
- A step that has only ever caused emergencies has never been measured, so it's rechecked without free headroom even once it has failed.
- Whatever changes the spare time counts toward hurrying a failed step's recheck. A larger budget adds to it, and a step that comes back can use it up, and leave the others to wait the longer time.
- Even once its wait is over, a failed upgrade isn't tried again until each of its lanes has been on time for a window with nothing else to restore.
- Of the steps that are overdue, the one that has missed the most upgrades in a row goes first, and the first declared wins a tie. A step only misses an upgrade while it's owed a try. One that's made while it isn't, as when it's pinned, starts its count again.

### Failures and forgiveness
- A step has one wait, however many lanes it works in.
- An upgrade that the governor gives up in its probation has failed whatever the cause, even an emergency, another lane or a new budget. For a new budget, it's a hitch if the last full window's median is within that.
- An upgrade whose measurement was cut short by a pin or an emergency can't be forgiven, since no window measured it.
- A second emergency, or a pin of another setting, only puts off the full window that decides forgiveness. The cost that's used includes what that window measured.

### A new budget
- `set_budget` takes effect even when it has no window to go by, and so returns no change.
- An upgrade's measurement is over once its window is full. If that window is late when it's judged again, the upgrade is treated as any other step, and the reason is `over_budget`.
- Whether a lane that turns late needs confirming goes by how the last window was judged when it ended. Judging it again doesn't alter that, or count as a window with nothing else to restore.
- If a new budget makes the window in progress turn late, the next report starts the fresh window that confirms it.
- A change that `set_budget` makes is measured against the last full window.
