# Notes

## Rules that must always hold
They hold with lanes and without.
1. I'm never recommended a combination that breaks one of my dependencies or pins.
2. One slow frame never costs me quality, unless it's over the emergency limit. After a window that's on time, nor does one burst of up to twice `tolerated` late frames, and one more.
3. Outside an emergency, the governor changes one setting at a time, and measures its effect before the next.
4. When frames are late, I lose the least value for the time that it saves, going by what was measured.
5. I never lose a setting because of a lane that it doesn't work in, unless a dependency requires it.
6. When there's room again, my quality comes back, and a hitch that passes doesn't keep it down.
7. A step that hasn't failed, and could come back by itself, isn't left untried for good while full windows show that its lanes are on time. So one that's overdue goes next, ahead of the ranking.
8. An upgrade that keeps failing has its wait doubled each time, up to `longest_wait`. The real gap between tries may shrink, but never below that wait, unless the failure is forgiven. One that failed during its own measurement never is.
9. Changing the budget never loses a cost that was measured, or frees a pin. A budget that's refused, or is the same as before, changes nothing.

## Other rules that a user would notice
- A frame that takes exactly the budget is on time, and one exactly at the emergency limit is no emergency.
- The fresh window that confirms a late lane needs no confirming in any lane, and nor does the first after a change or an emergency.
- The window after a fresh one that was on time is still started afresh if another lane turns late in it. The first lane then needs confirming again once that fresh window is over.
- A dependency means "needs at least", and nothing else. There's no way to say that two levels exclude each other.
- Dependencies in a cycle are refused, since their levels couldn't change one at a time.
- A dependency of a setting's lowest level always applies, and so sets a floor for the other setting.
- A level may be worth the same as the one below it, but not less.
- A cost is the difference between the median frames before and after a change, or zero if that's negative. Each new measurement is averaged with the earlier estimate.
- A step that works only every few frames costs what it adds to those frames. They have to fall in each of `tolerated` + 1 equal parts of the window, and are compared with the slowest frame without the step. That's used when it's more than the medians show.
- A step that hasn't been measured is assumed to cost an equal share of each of its lanes, among all the steps that work there, on or off. It's restored whenever the headroom is free in them.
- Between steps of the same value per unit of time, the less valuable goes first, and the more valuable comes back first.
- A step that costs less than the headroom only has to leave its own cost free.
- When deciding whether to try a failed step, what would pay for it is what the governor would give up with that step held on, and it has to save the whole overrun. Without free headroom, a lone step that has failed isn't tried if the governor expects that it would then undo it. That's asked of each lane alone, so a step may be tried that its lanes together will undo.
- When deciding whether to keep a late upgrade, it isn't held on. It's undone if it would itself be among the steps to go, by least value per unit of time, even where a step worth far less could pay.
- Steps that come back together are judged together for a try, but each is kept or undone by its own value.
- A step that has only ever caused emergencies has never been measured, so it's rechecked without free headroom even once it has failed.
- Lighter goes by the time to spare, so a step that comes back can use it up, and leave other failed steps to wait the longer time.
- An emergency teaches no costs, and ends a measurement even if it lowers nothing. During an upgrade's measurement it undoes only that upgrade, and a second one gives up more.
- An upgrade that the governor gives up within its probation has failed, whatever made the frames slow, though it may then be forgiven.
- An upgrade whose measurement was cut short by a pin or an emergency can't be forgiven, since no window measured it.
- A second emergency, or a pin of another setting, only puts off the full window that decides forgiveness. The cost that's used includes what that window measured.
- Even once its wait is over, a failed upgrade isn't tried again until each of its lanes has been on time for a window with nothing else to restore.
- Of the steps that are overdue, the one that has missed the most upgrades in a row goes first, and the first declared wins a tie. A step only misses an upgrade while it's owed a try. One that's made while it isn't, as when it's pinned, starts its count again.
- A step's failures are forgotten when an upgrade outlasts its probation or is forgiven, or a pin moves it.
- A pin moves at once all that it forces, even during a measurement.
- A pin that moves nothing doesn't disturb a measurement, so it can be repeated on every frame.
- Several changes are listed in the order that their settings were declared, so the dependencies may not hold until all are applied.
- A governor with no lanes has one that has no name, so `report_lanes` takes one time, and `cost_in` refuses every lane.
- A step that hasn't been measured has no cost to ask for, even in a lane that it doesn't work in.
- When steps come back together, a lane asks only those that work in it to be measured or due for a recheck. The value of them all counts.
- On the way to the step that's chosen, the served lane's own steps go before another lane's, where the dependencies allow.
- An emergency takes a setting of another lane only if a dependency requires that of the levels that it ends at. Late windows take one step at a time, so such a setting may go for a step that then isn't needed.
- An upgrade that's given up by the window that measures it isn't forgiven, even if its own lanes were on time and it only stood in the way of another lane's step.
- While one lane stays over the emergency limit, no window ends in any, even if it has nothing left to give up. So another lane's settings don't come back meanwhile, and go only in an emergency.
- A step that `set_budget` gives up within its probation has failed, like any other, and is a hitch if the window's median is within the new budget. A larger budget clears no wait.
- During a measurement, `set_budget` sets the budget and returns no change. The measuring window is judged by the new budget when it ends.
- An upgrade's measurement is over once its window is full. If that window is late when it's judged again, the upgrade is treated as any other step, and the reason is `over_budget`.
- Whether a lane that turns late needs confirming goes by how the last window was judged when it ended. Judging it again doesn't alter that, or count as a window with nothing else to restore.
- If a new budget makes the window in progress turn late, the next report starts the fresh window that confirms it.
- A change that `set_budget` makes is measured against the last full window, even if the load has shifted since.
- The time that a larger budget leaves to spare counts as a lighter scene.
