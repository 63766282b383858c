// Judges frames a window at a time, and so decides when the governor may act.

pub data Limits {
  budget: Duration,
  emergency: Duration,
  window: Size,     // The number of frames in a measurement.
  tolerated: Size,  // How many of those may be over budget.
  settle: Size,     // The number of frames that are ignored after a change.
} where 1 <= tolerated < window and budget <= emergency

// What a full window of frames took.
pub data Measurement {
  typical: Duration,    // The median frame.
  recurring: Duration,  // The longest time that's reached in every part of the window.
  high: Duration,       // The slowest frame apart from the tolerated ones.
  slowest: Duration,
}

// Returns the time that a step adds to the frames that it works in. The medians miss work that's
// only done every few frames. That shows as slow frames that keep coming with the step and never
// without it, which is rarely true of a burst, or of spikes from something else.
pub fn time_added(with_step: Measurement, without_step: Measurement) -> Duration {
  max(with_step.typical - without_step.typical, with_step.recurring - without_step.slowest)
}

pub type Verdict = undecided | on_time(Measurement) | late(Measurement) | emergency

pub type Monitor {
  pub readonly limits: Limits,
  pub readonly frames: List<Duration> = [],  // The window so far.
  pub readonly age: Int = 0,                 // The number of frames since the last change.
  was_on_time: Bool = false,                 // Whether this window follows one that was on time.
}
  claim @age >= 0 and @frames.size < @limits.window
  claim @frames.size <= max(@age - @limits.settle, 0)

pub fn Monitor.new(limits: Limits) -> Monitor { Monitor { limits } }

pub fn Monitor.observe(edit self, frame: Duration) -> Verdict {
  claim @limits == old @limits and @age == old @age + 1
  claim @frames.is_empty() or @frames == old @frames + [frame]
  claim (result is :emergency) == (frame > @limits.emergency and @age > @limits.settle)
  claim if result is :on_time(_) | :late(_) { @age >= @limits.settle + @limits.window }
  claim (result is :on_time(_) | :late(_)) == (old self).is_completed_by(frame)
  claim if result is :late(_) { (old self).late_count_with(frame) > @limits.tolerated }
  claim if result is :on_time(_) { (old self).late_count_with(frame) <= @limits.tolerated }
  claim if result is :on_time(measurement) | :late(measurement) {
    old @frames.size + 1 == @limits.window
      and measurement.is_of(old @frames + [frame], @limits.tolerated)
      and (result is :late(_)) == (measurement.high > @limits.budget)
  }

  @age += 1
  if @age <= @limits.settle { return :undecided }
  if frame > @limits.emergency {
    @start_window(was_on_time: false)
    return :emergency
  }

  // When the load has just risen, the window holds frames from before the rise, and a change that's
  // compared with those would seem to save nothing. So measure afresh, which also lets a short
  // burst pass.
  is_late = @late_count_with(frame) > @limits.tolerated
  if is_late and @was_on_time {
    @start_window(was_on_time: false)
    return :undecided
  }

  if @frames.size + 1 < @limits.window {
    @frames.push(frame)
    return :undecided
  }

  measurement = measure(@frames + [frame], @limits.tolerated)
  proof high_is_late_if_too_many_are(@frames + [frame], @limits.tolerated, @limits.budget)
  @start_window(was_on_time: not is_late)
  if is_late { :late(measurement) } else { :on_time(measurement) }
}

// Forgets the frames so far, because a setting has changed.
pub fn Monitor.restart(edit self) {
  claim @limits == old @limits and @age == 0 and @frames.is_empty()

  @start_window(was_on_time: false)
  @age = 0
}

// The number of frames in the window that are over budget, if this one is added.
pub fn Monitor.late_count_with(self, frame: Duration) -> Int {
  claim result == (@frames + [frame]).count(each => each > @limits.budget)

  @frames.count(each => each > @limits.budget) + if frame > @limits.budget { 1 } else { 0 }
}

fn Monitor.start_window(edit self, was_on_time: Bool) {
  @frames.clear()
  @was_on_time = was_on_time
}

fn measure(frames: [Duration], tolerated: Size) -> Measurement {
  require tolerated < frames.size

  sorted = frames.sorted()
  Measurement {
    typical: sorted[sorted.size / 2],
    recurring: recurring(frames, tolerated),
    high: sorted[sorted.size - 1 - tolerated],
    slowest: sorted[sorted.size - 1],
  }
}

// Returns the longest time that's reached in every part of a window. There's a part for each frame
// that it takes to make the window late, so evenly spaced work that does that falls in them all.
pub fn recurring(frames: [Duration], tolerated: Size) -> Duration {
  require tolerated < frames.size

  parts = tolerated + 1
  peaks = List.filled_by(parts, at => {
    part = frames[at * frames.size / parts..(at + 1) * frames.size / parts]
    part.max() else panic("there are no more parts than frames")
  })

  peaks.min() else panic("there's at least one part")
}

// Whether this frame is the last of a full window.
pub spec fn Monitor.is_completed_by(self, frame: Duration) -> Bool {
  @frames.size + 1 == @limits.window
    and frame <= @limits.emergency
    and not (@was_on_time and @late_count_with(frame) > @limits.tolerated)
}

pub spec fn Measurement.is_of(self, frames: [Duration], tolerated: Size) -> Bool {
  tolerated < frames.size
    and @typical == median(frames)
    and @recurring == recurring(frames, tolerated)
    and @high == high(frames, tolerated)
    and @slowest == slowest(frames)
}

pub spec fn high(frames: [Duration], tolerated: Size) -> Duration {
  frames.sorted().get(frames.size - 1 - tolerated) else 0s
}

pub spec fn slowest(frames: [Duration]) -> Duration { frames.sorted().last() else 0s }

pub spec fn median(frames: [Duration]) -> Duration { frames.sorted().get(frames.size / 2) else 0s }

proof fn high_is_late_if_too_many_are(frames: [Duration], tolerated: Size, budget: Duration) {
  require tolerated < frames.size <= Size.max_items()
  claim (high(frames, tolerated) > budget) == (frames.count(each => each > budget) > tolerated)

  sorted = frames.sorted()
  at = frames.size - 1 - tolerated
  split = if sorted[at] > budget { at } else { at + 1 }
  prove sorted.count(each => each > budget) == frames.count(each => each > budget)
  prove sorted == sorted[..split] + sorted[split..]
  if sorted[at] > budget {
    prove sorted[split..].count(each => each > budget) == tolerated + 1
  }
}
