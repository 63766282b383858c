# Reviews

Each review describes the code as it was then. Since the second:
- **Fixed:** the first review's two bugs and its items 1 and 3, and the second's bugs 2 and 3. README.md
  gives the limits that remain, and the slowest reports that are known now, in place of item 8's.
- **Settled as it was:** the first review's item 7, and the second's bug 1.
- **Partly changed:** in the second review's items 1 and 2, the step that was lost now gets a try. In
  item 2 it's then lost again within its probation, and stays off.

## 2027-01-06, at 4a4b288
I tried the library through callers that aren't committed. These showed nothing wrong:
- 46,905 random governors of up to 10 settings and 4 lanes, with dependencies, pins, new budgets,
  hitches and extreme times. None panicked, broke a dependency or a pin, or misreported a change. Each
  got all its quality back in a light scene, and gave up all it could in a late one.
- 20,000 scenes with known costs and many ties. Every cost was exact, and `set_budget` gave up the step
  with the least value per unit of time.
- Empty, accented and multi-line names, the largest values, huge options, and README.md's examples.

The rest came from varying bursts, periodic work, lanes and budgets. Unless a case says otherwise, the
budget is 16, the options are the defaults, and there's one setting, A, with the levels off (worth 0)
and on (10). Times are in ms, frames are numbered from 1, and "6 + 2A" means 6, or 8 with A on.

### Bugs
**1. One short stutter keeps quality down for good, though the highest fits.**
- Input: frames take 14.6 + 0.4A, and frames 101 to 113 take 5 more.
- Right answer: A comes back, by rules 5 and 7 of NOTES.md and SPEC.md's "restores quality when there is
  room". The ticket in f0e6823 called staying down in this very scene a fault. A does come back if the
  stutter lasts 12 frames (at 143) or 33 (at 163), or is one frame of 60 (at 1061).
- What it did: A went off at 123, and hadn't been tried again by frame 200,000. `cost` said 5.4, and not
  0.4. Stutters of 23 and 30 frames did the same, and so did one of 20 among noisy frames. README.md's
  "No headroom" allows this, but rules 5 and 7 don't.
- `set_budget` gets there without one late frame. Start at a budget of 33, put the stutter in frames 1
  to 20, and set the budget to 16 after 35. A goes off, costs 5.4, and never returns.

**2. With lanes, an upgrade is kept though it costs more value than it brings.**
- Input: S (worth 10) works in both lanes, P (9) in cpu and R (9) in gpu. The cpu lane takes
  10 + 4S + 4P, and gpu takes 10 + 4S + 4R. S is pinned off and unpinned before frame 1.
- Right answer: S is undone, and P and R stay on. README.md says that a late upgrade is undone "unless
  it's worth more than the steps that would pay for it", and those are worth 18. With one lane, and one
  step worth 18 to pay, it is undone.
- What it did: S came on at 20, P went off at 40, and R at 60. So a steady scene that was on time fell
  from a value of 18 to 10, and was still there at frame 200,000. With all three costs measured
  beforehand, it made the same trade.
- The ticket in b019c87 says "kept or undone as today if it works in the lane served". If that means
  that only that lane's steps count, then README.md is what's wrong.

### For the owner to decide
Each of these follows a rule or a gap that README.md or NOTES.md gives, but could hurt a user.
1. **Regular slow frames can escape for good.** From frame 101, A makes every 7th frame take 40, and the
   rest take 8. That's 14% late where 10% is tolerated, but no fresh window confirms it, and A never
   goes. Nor does it for 5 frames in a row of every 25. If A slows frames 1, 9, 17 and so on, it goes at
   20, but is back for good at 980, and its cost of 32 then reads as 16.
2. **Regular stutters keep a light scene low.** Frames take 6 + 2A, but 301 to 313, 601 to 613 and so on
   take 20. A is on for 1% of 200,000 frames, against 93% if the stutters are a frame shorter. It's 1%
   too if frames take 6 + 9A and every 300th takes 60. Both are at odds with rule 7.
3. **A step that fits the budget but not the headroom is lost to any burst.** Frames take 14.5 + 1A, but
   101 to 106 take 20. A goes at 123 and never returns, though its cost is right. A gpu setting was lost
   in that way to a cpu burst, to clear the way for a cpu step that then never went.
4. **One lane's spikes leave another late for good.** The cpu lane takes 60 in every 20th frame, and gpu
   takes 10 + 20R. R never goes. The settled rule only speaks of a lane that stays over the limit.
5. **A step that saves time by being on never returns.** Frames take 18 - 6A, and frame 100 takes 60. A
   goes off, and every frame from then on is late.
6. **Switching budgets counts as failing.** Frames take 14 + 5A, and the budget alternates between 33
   and 16 every 300 frames. It stays at 33 from 9001, but A is off until 10140. No frame was late.
7. **A new budget waits for a measurement,** as the open question in NOTES.md says. With the ticket's A
   and B, and budgets of 12 after 30 and 8 after 31, A goes at 50, after 19 late frames.
8. **Ordinary reports can be slower than README.md's slowest emergency.** In 20 random workloads of 100
   chained settings, one with two lanes had 11 one-step reports of about 0.9 s each. Another had 97 of
   about 0.2 s that changed nothing. With 30 settings, no report took over 9 ms.
9. **Four limits behave as README.md says.** A step that got cheaper stayed off for 8 minutes. A level
   worth 1 kept out the one worth 100 above it. A setting assigned to the wrong lane left every frame
   late. A step that caused a hitch every 60 frames kept coming back.

## 2027-01-06, at 61fc80b
A second review of the same code, through a caller that added the package with `stet add`. I looked at
what the first didn't report on: long runs near the budget, trades between steps, and `settle`. These
showed nothing wrong:
- About 30,000 steady scenes of 160,000 frames, with up to 4 settings, 2 lanes, dependencies and
  `settle`. None made over 40 changes in its last 60,000 frames, or ended with a step off that would fit
  with the headroom free. Six lost value that had been on time, which led to bug 2 and item 1 below.
- 50,000 sets of dependencies, including repeats, floors and a setting that needs itself. Refused cycles
  and `can_lower` agreed with a search of every combination.
- Times that arrive 1 or 3 frames late, with a `settle` to match.

The notation is as above. Each setting is off (worth 0) or on, and its value is in parentheses.

### Bugs
**1. A step worth 100 is undone for good, to keep one worth 6 that would pay for it.**
- Input: A (100) and B (6). Frames take 5.7 + 10A + 0.5B, and frames 1 to 100 take 11 more.
- Right answer: A stays when it's tried, and B goes, for frames of 15.7. README.md undoes an upgrade
  "unless it's worth more than the steps that would pay for it", and NOTES.md says that those are what
  the governor would give up "with that step held on". With A pinned on, it gives up just B.
- What it did: B came back at 120. A came back at 1000, and was undone at 1020 as a `failed_upgrade`,
  and so were all its 11 tries up to frame 200,000. Both costs were exact. If B is worth 5, A stays.
- A has slightly less value per unit of time than B, and NOTES.md and a test ("a step isn't tried if it
  would then be the one to go") expect such a step to be undone. If the owner wants that, then the two
  sentences above are what's wrong, and README.md's limits leave this one out.

**2. With lanes, an upgrade that nothing can pay for keeps out a step that fits.**
- Input: S (60) works in both lanes, and P (5) in cpu. The cpu lane takes 11 + 4S + 4P, and gpu takes
  13 + 4S. So S can never fit in gpu, and P alone fits.
- Right answer: each try of S is undone, since no step could pay for it in gpu, and P stays on. NOTES.md
  says that what pays "has to save the whole overrun". With S pinned off after 100, P stays on from 980.
- What it did: P came back at 980, and S at 1000. P was given up for S at 1020, and S went anyway at
  1040. That counted as P's failure too, so their waits doubled together, and all 11 tries went the same
  way. P was on for 460 frames of 200,000, in a steady scene whose costs were all measured by frame 60.
- This is close to the first review's bug 2, and the same reading of the lanes ticket would allow it.
  But here S is worth more than all the other steps together, and both are lost.

**3. In a steady scene, every window's last report can take a whole frame's budget, or far more.**
- Input: ten settings (1000 each) that cost 2 each, and 20 settings of four levels, worth 0, 6, 12 and
  18, whose steps cost 0.01. Each level of those 20 needs the same level of the one before. Frames take
  13.9 plus the costs, and frames 1 to 12,000 take 10 more.
- Right answer: README.md says that the slowest report is an emergency that gives up everything, which
  took 1.6 ms here, and that ending a window typically takes 0.2 ms for 30 chained settings.
- What it did: nothing changed after frame 13,200, with the ten off and the rest on. Yet in frames 18,001
  to 19,000, and again in 29,001 to 30,000, every 20th report took at least 14 ms. Without the
  dependencies it took 2 ms, where README.md gives 20 us.
- With 90 settings in place of the 20, and 11.8 in place of 13.9, each took at least 440 ms, against
  README.md's 6 ms. Without the dependencies it was 27 ms, against 0.2 ms. The emergencies took about what
  README.md says (430 ms and 11 ms), so it isn't the machine. The first review's item 8 saw slow reports
  too, but had no short input.

### For the owner to decide
Each of these follows a rule or a gap that README.md or NOTES.md gives, but could hurt a user.
1. **An upgrade is kept on a guess, and what paid for it never returns.** A (50) starts pinned off and
   then unpinned, beside B (10), and frames take 15.2 + 2A + 0.5B. A is tried at 960, B goes at 980, and
   A at 1000. So a scene that was on time at a value of 10 stays at 0. Likewise A (10) replaces three
   steps worth 9 each, if frames take 12.8 + 3A and 0.5 for each of those.
2. **A steady rhythm spoils a cost, with no stutter.** A (10) and B (5) take 9 + 3A + 0.2B, and frames
   1 to 4 of every 8 take 5.6 more. B's cost reads as 5.8, and it never returns, though 1.4 is spare. So
   it does if just the odd frames are slow and `window` is 15 or 21. That's at odds with rule 5, and a
   cure for the first review's bug 1 should be tried on it.
3. **A step whose harm starts late is always forgiven, and the others are blamed.** A (10), B (5) and
   C (5) take 6 + A + B + C, and once A has been on for 30 frames, every frame takes 60 more. In 60,000
   frames there were 1,216 emergencies. A was on for 61% of the time, and B and C for 0.4%.
4. **A smaller budget can raise quality while every frame is late.** Frames take 6 + 2A, but 1, 22 and
   41 take 60, and 142 to 200 take 24 more. Setting the budget to 12 after 160 turns A on, as
   `room_to_spare`, after 19 frames of 30. It fails at 180, and is then off until 2100.
5. **A step that's worth nothing is tried forever.** With A worth 0 and frames of 8 + 52A, it caused 58
   emergencies in 200,000 frames, for no gain.
6. **With `settle`, a moving pin shuts out emergencies too.** With a `settle` of 5, and another
   setting's pin moving every 5 frames, 1,000 frames of 200 lowered nothing. README.md's warning about
   moving pins reads as if an emergency still would.
