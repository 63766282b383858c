# Notes

## Open questions about the spec
- **Should a measured step that fits the budget, but not the headroom, be rechecked?** It isn't while
  the headroom is in use, since it's neither unmeasured nor expected to overrun. So with 5 ms of 100
  to spare, a step worth 1 keeps out one worth 100 that costs 5 ms, though not one that costs 6 ms.
- **Should steps that come back together also be kept together?** They're judged together for a try,
  but each is kept or undone by its own value. So if a level worth 1 makes frames late on the way to
  one worth 100, it's undone each time, though a step worth 5 could have paid for both.

## Rules that must always hold
1. I'm never recommended a combination that breaks one of my dependencies or pins.
2. One slow frame never costs me quality, unless it's over the emergency limit.
3. Outside an emergency, one setting changes at a time, and its effect is measured before the next.
4. When frames are late, I lose the least value for the time that it saves, going by what was measured.
5. When there's room again, my quality comes back.
6. An upgrade that keeps failing has its least wait doubled each time, up to `longest_wait`. The real gap between tries may shrink, but never below that wait.
7. A hitch that passes doesn't keep my quality down when there's room for it.
8. A failed upgrade that wasn't forgiven never comes back before its doubled wait is over, and one that failed during its own measurement is never forgiven.

## Other rules that a user would notice
- A frame that takes exactly the budget is on time, and one exactly at the emergency limit is no emergency.
- When frames turn late after a window that was on time, a fresh window has to confirm it, so a burst of up to twice `tolerated` frames, and one more, lowers nothing. The first window after a change needs no confirming.
- A dependency means "needs at least", and nothing else. There's no way to say that two levels exclude each other.
- Dependencies in a cycle are refused, since their levels couldn't change one at a time.
- A dependency of a setting's lowest level always applies, and so sets a floor for the other setting.
- A level may be worth the same as the one below it, but not less.
- A cost is the difference between the median frames before and after a change, or zero if that's negative. Each new measurement is averaged with the earlier estimate.
- A step that works only every few frames costs what it adds to those frames. They have to fall in each of `tolerated` + 1 equal parts of the window, and are compared with the slowest frame without the step. That's used when it's more than the medians show.
- A step that hasn't been measured is assumed to cost an equal share of the frame. It's restored whenever the headroom is free.
- Between steps of the same value per unit of time, the less valuable goes first, and the more valuable comes back first.
- A step that costs less than the headroom only has to leave its own cost free.
- Trying a step that isn't expected to fit may make a window of frames late.
- What would pay for a step is what the governor would give up with that step held on, and it has to save the whole overrun. Without free headroom, a lone step isn't tried if the governor expects that it would then undo it.
- A step that has only ever caused emergencies has never been measured, so it's rechecked without free headroom too.
- Lighter goes by the time to spare, so a step that comes back can use it up, and leave other failed steps to wait the longer time.
- An emergency teaches no costs, and ends a measurement even if it lowers nothing. During an upgrade's measurement it undoes only that upgrade, and a second one gives up more.
- An upgrade that the governor gives up within its probation has failed, whatever made the frames slow, though it may then be forgiven.
- An upgrade whose measurement was cut short by a pin or an emergency can't be forgiven, since no window measured it.
- A second emergency, or a pin of another setting, only puts off the full window that decides forgiveness. The cost that's used includes what that window measured.
- Even once its wait is over, a failed upgrade isn't tried again until a window has been on time with nothing else to restore.
- A step's failures are forgotten when an upgrade outlasts its probation or is forgiven, or a pin moves it.
- A pin moves at once all that it forces, even during a measurement. Rule 3 is about the governor's own changes.
- A pin that moves nothing doesn't disturb a measurement, so it can be repeated on every frame.
- Several changes are listed in the order that their settings were declared, so the dependencies may not hold until all are applied.
