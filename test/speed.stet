// Times the reports of steady scenes. Machines differ, so a window of them is compared with one
// that gives up a step, which has to look at every step once.

import governor { Dependency, Governor, Level, Setting }
import random

// Ten large settings, none of which fits, and small ones that could just about pay for one. Each
// level of a small setting needs the same level of the one that `needs` gives for it, if any.
data Scene { needs: List<Size?>, noise: Duration = 0s }

fn ladder(name: Str, values: [u32]) -> Setting {
  Setting {
    name,
    levels: List.filled_by(values.size, at => Level { name: "{at}", value: values[at] }),
  }
}

fn Scene.governor(self) -> Governor {
  var settings = List.filled_by(10, at => ladder("large {at}", [0, 1000]))
  var dependencies = List<Dependency>()
  for at, needed in @needs {
    settings.push(ladder("{at}", [0, 6, 12, 18]))
    other = needed else continue
    for level in ["1", "2", "3"] {
      dependencies.push(Dependency { setting: "{at}", level, needs: "{other}", at_least: level })
    }
  }

  Governor.new(16ms, settings, dependencies)
}

// With just the small settings on, a frame takes 14.5ms.
fn Scene.frame(self, governor: Governor) -> Duration {
  on = governor.recommendation().map(choice => choice.index)
  14_500us + on[..10].sum() * 2ms - (3 * @needs.size - on[10..].sum()) * 10us
}

// Returns the governor after a heavy start and a long calm.
fn Scene.settle(self, edit rng: random.Rng) -> Governor {
  var governor = @governor(), frame = @frame(governor)
  for number in 1..=21_000 {
    extra = rng.below(@noise.micros() + 1) * 1us + if number <= 12_000 { 10ms } else { 0s }
    if not governor.report(frame + extra).is_empty() { frame = @frame(governor) }
    if @noise == 0s and number > 20_000 and frame != 14_500us { panic("the scene isn't steady") }
  }

  governor
}

// Returns the least time that these reports take, since other work on the machine only adds to it.
fn time_reports(governor: Governor, frames: [Duration]) -> Duration {
  var least = 1h
  for _ in 0..15 {
    var timed = copy governor
    start = Clock.monotonic()
    for frame in frames { _ = timed.report(frame) }
    least = min(least, Clock.monotonic() - start)
  }

  least
}

fn Scene.is_quick(self, most_times_slower: Int, edit rng: random.Rng) -> Bool {
  governor = @settle(edit rng)
  steady = time_reports(governor, List.filled(20, @frame(governor)))
  one_step = time_reports(governor, List.filled(23, 17ms))
  Console.print("{@needs.size} small, noise {@noise}: {steady}, against {one_step} for one step")
  steady <= one_step * most_times_slower
}

fn main() -> u8 {
  var rng = random.new(1), results = List<Bool>()
  for small in [20, 90] {
    for is_chained in [false, true] {
      needs = List<Size?>.filled_by(small, at => if is_chained { Size.of(at - 1) } else { none })
      results.push(Scene { needs }.is_quick(25, edit rng))
    }
  }

  // Noise gives the small steps uneven costs, so it takes longer to find what would pay.
  for _ in 0..20 {
    tied = rng.below(3)
    needs = List<Size?>.filled_by(20 + rng.below(30), at => {
      if at > 0 and rng.below(2) < tied { rng.below(at) } else { none }
    })

    results.push(Scene { needs, noise: (1 + rng.below(60)) * 1us }.is_quick(100, edit rng))
  }

  if results.has(false) { 1 } else { 0 }
}
