# Reviews

## 2027-01-06, at 4a4b288
I tried the library through callers that aren't committed. These showed nothing wrong:
- 46,905 random governors of up to 10 settings and 4 lanes, with dependencies, pins, new budgets,
  hitches and extreme times. None panicked, broke a dependency or a pin, or misreported a change. Each
  got all its quality back in a light scene, and gave up all it could in a late one.
- 20,000 scenes with known costs and many ties. Every cost was exact, and `set_budget` gave up the step
  with the least value per unit of time.
- Empty, accented and multi-line names, the largest values, huge options, and README.md's examples.

The rest came from varying bursts, periodic work, lanes and budgets. Unless a case says otherwise, the
budget is 16, the options are the defaults, and there's one setting, A, with the levels off (worth 0)
and on (10). Times are in ms, frames are numbered from 1, and "6 + 2A" means 6, or 8 with A on.

### Bugs
**1. One short stutter keeps quality down for good, though the highest fits.**
- Input: frames take 14.6 + 0.4A, and frames 101 to 113 take 5 more.
- Right answer: A comes back, by rules 5 and 7 of NOTES.md and SPEC.md's "restores quality when there is
  room". The ticket in f0e6823 called staying down in this very scene a fault. A does come back if the
  stutter lasts 12 frames (at 143) or 33 (at 163), or is one frame of 60 (at 1061).
- What it did: A went off at 123, and hadn't been tried again by frame 200,000. `cost` said 5.4, and not
  0.4. Stutters of 23 and 30 frames did the same, and so did one of 20 among noisy frames. README.md's
  "No headroom" allows this, but rules 5 and 7 don't.
- `set_budget` gets there without one late frame. Start at a budget of 33, put the stutter in frames 1
  to 20, and set the budget to 16 after 35. A goes off, costs 5.4, and never returns.

**2. With lanes, an upgrade is kept though it costs more value than it brings.**
- Input: S (worth 10) works in both lanes, P (9) in cpu and R (9) in gpu. The cpu lane takes
  10 + 4S + 4P, and gpu takes 10 + 4S + 4R. S is pinned off and unpinned before frame 1.
- Right answer: S is undone, and P and R stay on. README.md says that a late upgrade is undone "unless
  it's worth more than the steps that would pay for it", and those are worth 18. With one lane, and one
  step worth 18 to pay, it is undone.
- What it did: S came on at 20, P went off at 40, and R at 60. So a steady scene that was on time fell
  from a value of 18 to 10, and was still there at frame 200,000. With all three costs measured
  beforehand, it made the same trade.
- The ticket in b019c87 says "kept or undone as today if it works in the lane served". If that means
  that only that lane's steps count, then README.md is what's wrong.

### For the owner to decide
Each of these follows a rule or a gap that README.md or NOTES.md gives, but could hurt a user.
1. **Regular slow frames can escape for good.** From frame 101, A makes every 7th frame take 40, and the
   rest take 8. That's 14% late where 10% is tolerated, but no fresh window confirms it, and A never
   goes. Nor does it for 5 frames in a row of every 25. If A slows frames 1, 9, 17 and so on, it goes at
   20, but is back for good at 980, and its cost of 32 then reads as 16.
2. **Regular stutters keep a light scene low.** Frames take 6 + 2A, but 301 to 313, 601 to 613 and so on
   take 20. A is on for 1% of 200,000 frames, against 93% if the stutters are a frame shorter. It's 1%
   too if frames take 6 + 9A and every 300th takes 60. Both are at odds with rule 7.
3. **A step that fits the budget but not the headroom is lost to any burst.** Frames take 14.5 + 1A, but
   101 to 106 take 20. A goes at 123 and never returns, though its cost is right. A gpu setting was lost
   in that way to a cpu burst, to clear the way for a cpu step that then never went.
4. **One lane's spikes leave another late for good.** The cpu lane takes 60 in every 20th frame, and gpu
   takes 10 + 20R. R never goes. The settled rule only speaks of a lane that stays over the limit.
5. **A step that saves time by being on never returns.** Frames take 18 - 6A, and frame 100 takes 60. A
   goes off, and every frame from then on is late.
6. **Switching budgets counts as failing.** Frames take 14 + 5A, and the budget alternates between 33
   and 16 every 300 frames. It stays at 33 from 9001, but A is off until 10140. No frame was late.
7. **A new budget waits for a measurement,** as the open question in NOTES.md says. With the ticket's A
   and B, and budgets of 12 after 30 and 8 after 31, A goes at 50, after 19 late frames.
8. **Ordinary reports can be slower than README.md's slowest emergency.** In 20 random workloads of 100
   chained settings, one with two lanes had 11 one-step reports of about 0.9 s each. Another had 97 of
   about 0.2 s that changed nothing. With 30 settings, no report took over 9 ms.
9. **Four limits behave as README.md says.** A step that got cheaper stayed off for 8 minutes. A level
   worth 1 kept out the one worth 100 above it. A setting assigned to the wrong lane left every frame
   late. A step that caused a hitch every 60 frames kept coming back.
