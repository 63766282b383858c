// A pretend renderer that walks from a meadow into a battle and back, at 60 frames a second. The
// governor is told only how long each frame took.

import governor { Dependency, Governor, Level, Setting }
import random

const budget = 16ms

fn new_governor() -> Governor {
  settings = [
    setting("resolution", [("half", 0), ("most", 60), ("full", 80)]),
    setting("shadows", [("off", 0), ("hard", 30), ("soft", 38)]),
    setting("reflections", [("off", 0), ("on", 12)]),
    setting("particles", [("few", 0), ("many", 5)]),
  ]

  dependencies = [
    Dependency { setting: "reflections", level: "on", needs: "shadows", at_least: "hard" },
  ]
  Governor.new(budget, settings, dependencies)
}

fn setting(name: Str, levels: [(Str, u32)]) -> Setting {
  Setting { name, levels: levels.map(((level, value)) => Level { name: level, value }) }
}

table true_cost(name: Str, level: Str) -> Duration {
  "resolution"  | "most" => 1500us
  "resolution"  | "full" => 3500us
  "shadows"     | "hard" => 1ms
  "shadows"     | "soft" => 4ms
  "reflections" | "on"   => 2500us
  "particles"   | "many" => 200us
  _             | _      => 0s
}

// A real program would draw the frame here, and time it with Clock.monotonic().
fn render(quality: Governor, scenery: Duration, edit rng: random.Rng) -> Duration {
  var took = scenery + rng.below(400) * 1us
  for choice in quality.recommendation() { took += true_cost(choice.setting, choice.level) }
  took
}

fn main() {
  var quality = new_governor(), rng = random.new(1)
  scenes = [
    ("meadow", 3ms, 300),
    ("battle", 10ms, 3600),
    ("explosion", 45ms, 1),
    ("meadow", 3ms, 600),
  ]
  for (name, scenery, frames) in scenes {
    Console.print(name)
    var late = 0
    for frame in 1..=frames {
      took = render(quality, scenery, edit rng)
      if took > budget { late += 1 }
      for change in quality.report(took) {
        Console.print(
          "  frame {frame} took {took}: {change.setting} to {change.level} ({change.reason})"
        )
      }
    }

    levels = quality.recommendation().map(choice => "{choice.setting} {choice.level}")
    Console.print("  {late} of {frames} late, ending with {levels.join(", ")}")
  }
}
