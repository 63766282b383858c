// Judges frames a window at a time, and so decides when the governor may act.

pub data Limits {
  budget: Duration,
  emergency: Duration,
  window: Size,     // The number of frames in a measurement.
  tolerated: Size,  // How many of those may be over budget.
  settle: Size,     // The number of frames that are ignored after a change.
} where 1 <= tolerated < window and budget <= emergency

// What a full window of frames took in one lane.
pub data Measurement {
  typical: Duration,    // The median frame.
  recurring: Duration,  // The longest time that's reached in every part of the window.
  high: Duration,       // The slowest frame apart from the tolerated ones.
  slowest: Duration,
}

// Returns the time that a step adds to each lane, in the frames that it works in. The medians miss
// work that's only done every few frames. That shows as slow frames that keep coming with the step
// and never without it, which is rarely true of a burst, or of spikes from something else.
pub fn time_added(with_step: [Measurement], without_step: [Measurement]) -> List<Duration> {
  List.filled_by(with_step.size, lane => {
    (on, off) = (with_step[lane], without_step[lane])
    max(on.typical - off.typical, on.recurring - off.slowest)
  })
}

// A full window has a measurement for each lane.
pub type Verdict = undecided | full(List<Measurement>) | emergency

// Where a lane stands as a window begins.
pub type Standing =
  | trusted      // If it turns late, a fresh window has to confirm that.
  | turned_late  // This is that fresh window.
  | doubted      // It needs no confirming.

// One lane's part of the window.
pub data Track {
  frames: List<Duration> = [],
  late: Size = 0,  // How many of those are over budget.
  standing: Standing = :doubted,
}

pub type Monitor {
  pub readonly limits: Limits,
  pub readonly tracks: List<Track>,
  pub readonly filled: Size = 0,  // The number of frames in the window so far.
  pub readonly age: Int = 0,      // The number of frames since the last change.
}
  claim @age >= 0 and @filled < @limits.window
  claim @filled <= max(@age - @limits.settle, 0)
  claim every track in @tracks { track.frames.size == @filled }
  claim every track in @tracks {
    track.late == track.frames.count(each => each > @limits.budget)
  }

pub fn Monitor.new(limits: Limits, lanes: Size) -> Monitor {
  Monitor { limits, tracks: List.filled(lanes, Track {}) }
}

// Takes a frame's time in each lane.
pub fn Monitor.observe(edit self, times: [Duration]) -> Verdict {
  proved require times.size == @tracks.size
  claim @limits == old @limits and @age == old @age + 1 and @tracks.size == times.size
  claim @filled == 0
    or every lane, track in @tracks { track.frames == (old self).window_with(times, lane) }

  claim (result is :emergency) == (@is_emergency(times) and @age > @limits.settle)
  claim (result is :full(_)) == (old self).is_completed_by(times)
  claim if result is :full(window) {
    @age >= @limits.settle + @limits.window
      and (old self).is_measured_by(window, times)
      and every lane, measurement in window {
        (measurement.high > @limits.budget) == (old self).is_late_with(times, lane)
      }
  }

  @age += 1
  if @age <= @limits.settle { return :undecided }
  if times.any(time => time > @limits.emergency) {
    @start_window()
    return :emergency
  }

  // When the load has just risen, the window holds frames from before the rise, and a change that's
  // compared with those would seem to save nothing. So measure afresh, which also lets a short
  // burst pass.
  if @has_turned_late(times) {
    @start_confirming(times)
    return :undecided
  }

  for lane, time in times { @tracks[lane].add(time, @limits.budget) }
  @filled += 1
  if @filled < @limits.window { return :undecided }

  window = @tracks.map(track => measure(track.frames, @limits))
  for lane, measurement in window { @tracks[lane].finish(measurement.high <= @limits.budget) }
  @filled = 0
  :full(window)
}

// Forgets the frames so far, because a setting has changed.
pub fn Monitor.restart(edit self) {
  claim @limits == old @limits and @tracks.size == old @tracks.size and @age == 0 and @filled == 0

  @start_window()
  @age = 0
}

// Takes a new budget and emergency limit. The frames so far are kept, and judged by that budget.
pub fn Monitor.set_limits(edit self, limits: Limits) {
  proved require limits.window == @limits.window and limits.settle == @limits.settle
  claim @limits == limits and @has_frames_of(old self)

  @limits = limits
  for edit track in @tracks {
    track.late = track.frames.count(each => each > limits.budget)
  }
}

// Whether this frame makes a lane late that was trusted.
fn Monitor.has_turned_late(self, times: [Duration]) -> Bool {
  proved require times.size == @tracks.size
  claim result
    == any lane, track in @tracks { track.standing is :trusted and @is_late_with(times, lane) }

  for lane, track in @tracks {
    if track.turns_late(times[lane], @limits) { return true }
  }

  false
}

// Starts the fresh window for the lanes that this frame turns late. It needs no confirming in any.
fn Monitor.start_confirming(edit self, times: [Duration]) {
  proved require times.size == @tracks.size

  for lane, time in times {
    edit track = @tracks[lane]
    track.clear(if track.turns_late(time, @limits) { :turned_late } else { :doubted })
  }

  @filled = 0
}

// Starts a window that needs no confirming in any lane.
fn Monitor.start_window(edit self) {
  for edit track in @tracks { track.clear(:doubted) }
  @filled = 0
}

fn Track.add(edit self, time: Duration, budget: Duration) {
  @frames.push(time)
  if time > budget { @late += 1 }
}

fn Track.turns_late(self, time: Duration, limits: Limits) -> Bool {
  late = @late + if time > limits.budget { 1 } else { 0 }
  @standing is :trusted and late > limits.tolerated
}

// A fresh window begins just after a slow frame, so regular ones can fall short in it every time.
// That's why it takes one more window for a lane that turned late to be trusted again.
fn Track.finish(edit self, is_on_time: Bool) {
  @clear(if is_on_time and @standing is not :turned_late { :trusted } else { :doubted })
}

fn Track.clear(edit self, standing: Standing) {
  @frames.clear()
  @late = 0
  @standing = standing
}

fn measure(frames: [Duration], limits: Limits) -> Measurement {
  require frames.size == limits.window
  claim result.is_of(frames, limits.tolerated)
  claim (result.high > limits.budget)
    == (frames.count(each => each > limits.budget) > limits.tolerated)

  tolerated = limits.tolerated
  proof high_is_late_if_too_many_are(frames, tolerated, limits.budget)
  sorted = frames.sorted()
  Measurement {
    typical: sorted[sorted.size / 2],
    recurring: recurring(frames, tolerated),
    high: sorted[sorted.size - 1 - tolerated],
    slowest: sorted[sorted.size - 1],
  }
}

// Returns the longest time that's reached in every part of a window. There's a part for each frame
// that it takes to make the window late, so evenly spaced work that does that falls in them all.
fn recurring(frames: [Duration], tolerated: Size) -> Duration {
  require tolerated < frames.size

  parts = tolerated + 1
  peaks = List.filled_by(parts, at => {
    part = frames[at * frames.size / parts..(at + 1) * frames.size / parts]
    part.max() else panic("there are no more parts than frames")
  })

  peaks.min() else panic("there's at least one part")
}

// Whether the window in progress is the same, and needs the same confirming.
pub spec fn Monitor.has_frames_of(self, other: Monitor) -> Bool {
  @age == other.age
    and @filled == other.filled
    and @tracks.size == other.tracks.size
    and every lane, track in @tracks {
      track.frames == other.tracks[lane].frames and track.standing == other.tracks[lane].standing
    }
}

// Whether this frame is the last of a full window.
pub spec fn Monitor.is_completed_by(self, times: [Duration]) -> Bool {
  @filled + 1 == @limits.window
    and not @is_emergency(times)
    and not any lane, track in @tracks { track.standing is :trusted and @is_late_with(times, lane) }
}

pub spec fn Monitor.is_emergency(self, times: [Duration]) -> Bool {
  any time in times { time > @limits.emergency }
}

// Whether a lane has more late frames than are tolerated, once this frame is added.
pub spec fn Monitor.is_late_with(self, times: [Duration], lane: Int) -> Bool {
  @window_with(times, lane).count(each => each > @limits.budget) > @limits.tolerated
}

// A lane's times in this window, once this frame is added.
pub spec fn Monitor.window_with(self, times: [Duration], lane: Int) -> [Duration] {
  if 0 <= lane < min(@tracks.size, times.size) { @tracks[lane].frames + [times[lane]] } else { [] }
}

// Whether `window` is what each lane took, once this frame is added.
pub spec fn Monitor.is_measured_by(self, window: [Measurement], times: [Duration]) -> Bool {
  window.size == times.size and every lane, measurement in window {
    measurement.is_of(@window_with(times, lane), @limits.tolerated)
  }
}

spec fn Measurement.is_of(self, frames: [Duration], tolerated: Size) -> Bool {
  tolerated < frames.size <= Size.max_items()
    and @typical == median(frames)
    and @recurring == recurring(frames, tolerated)
    and @high == high(frames, tolerated)
    and @slowest == slowest(frames)
}

spec fn high(frames: [Duration], tolerated: Size) -> Duration {
  in_order(frames).get(frames.size - 1 - tolerated) else 0s
}

spec fn slowest(frames: [Duration]) -> Duration { in_order(frames).last() else 0s }

spec fn median(frames: [Duration]) -> Duration { in_order(frames).get(frames.size / 2) else 0s }

// A proof's list may be longer than any real one, and so too long to sort.
spec fn in_order(frames: [Duration]) -> [Duration] {
  if frames.size <= Size.max_items() { frames.sorted() } else { [] }
}

proof fn high_is_late_if_too_many_are(frames: [Duration], tolerated: Size, budget: Duration) {
  require tolerated < frames.size <= Size.max_items()
  claim (high(frames, tolerated) > budget) == (frames.count(each => each > budget) > tolerated)

  sorted = frames.sorted()
  at = frames.size - 1 - tolerated
  split = if sorted[at] > budget { at } else { at + 1 }
  prove sorted.count(each => each > budget) == frames.count(each => each > budget)
  prove sorted == sorted[..split] + sorted[split..]
  if sorted[at] > budget {
    prove sorted[split..].count(each => each > budget) == tolerated + 1
  }
}
