// Times the reports of a steady scene, in which nothing changes. Machines differ, so they're
// compared with a report that gives up one step, which has to look at every step once.

import governor { Dependency, Governor, Level, Setting }

const most_times_slower = 25

fn ladder(name: Str, values: [u32]) -> Setting {
  Setting {
    name,
    levels: List.filled_by(values.size, at => Level { name: "{at}", value: values[at] }),
  }
}

// Ten large settings, none of which fits, and `small` ones that could just about pay for one.
fn new_governor(small: Size, is_chained: Bool) -> Governor {
  var settings = List.filled_by(10, at => ladder("large {at}", [0, 1000]))
  var dependencies = List<Dependency>()
  for at in 0..small {
    settings.push(ladder("{at}", [0, 6, 12, 18]))
    if not is_chained or at == 0 { continue }
    for level in ["1", "2", "3"] {
      dependencies.push(Dependency { setting: "{at}", level, needs: "{at - 1}", at_least: level })
    }
  }

  Governor.new(16ms, settings, dependencies)
}

// Returns how long the reports of these frames took.
fn time_reports(take governor: Governor, frames: [Duration], changes: Size) -> Duration {
  var made = 0
  start = Clock.monotonic()
  for frame in frames { made += governor.report(frame).size }
  took = Clock.monotonic() - start
  if made != changes { panic("there were {made} changes, and not {changes}") }
  took
}

// Other work on the machine only ever adds time.
fn least_time(governor: Governor, frames: [Duration], changes: Size) -> Duration {
  List.filled_by(15, _ => time_reports(copy governor, frames, changes)).sorted()[0]
}

fn is_quick(small: Size, is_chained: Bool) -> Bool {
  var governor = new_governor(small, is_chained), frame = 0s
  for number in 1..=21_000 {
    on = governor.recommendation().map(choice => choice.index)
    frame = 14_500us + on[..10].sum() * 2ms - (3 * small - on[10..].sum()) * 10us
    changes = governor.report(frame + if number <= 12_000 { 10ms } else { 0s })
    if number > 20_000 and not (changes.is_empty() and frame == 14_500us) {
      panic("the scene isn't steady at frame {number}")
    }
  }

  steady = least_time(governor, List.filled(20, frame), changes: 0)
  one_step = least_time(governor, List.filled(23, 17ms), changes: 1)
  Console.print("{small} small, chained {is_chained}: {steady}, against {one_step} for one step")
  steady <= one_step * most_times_slower
}

fn main() -> u8 {
  results = [is_quick(20, false), is_quick(20, true), is_quick(90, false), is_quick(90, true)]
  if results.has(false) { 1 } else { 0 }
}
