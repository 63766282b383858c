// Declarations and workloads that are small enough to generate.

import ../governor { Governor, Options }
import ./helpers { Scene, ladder, needs }

pub type Which = Size where it <= 3
pub type Rung = Size where it <= 2
pub type Load = Int where 0 <= it <= 120
pub type Gain = Int where 0 <= it <= 20
pub type Needs = List<(Which, Rung, Which, Rung)> where it.size <= 5

// Four settings of three levels, with the value and the milliseconds that each step adds.
pub data World { values: [(Gain, Gain); 4], costs: [(Gain, Gain); 4], needs: Needs }

pub const budget = 100ms

// Returns none if the dependencies have a cycle.
pub fn World.governor_with(self, options: Options) -> Governor? {
  settings = List.filled_by(4, at => {
    (first, second) = @values[at]
    ladder("{at}", [0, u32(first), u32(first + second)])
  })

  dependencies = @needs.map(((a, level, b, least)) => needs("{a}", level, "{b}", least))
  Governor.new(budget, settings, dependencies, options) catch :dependency_cycle(_) { return none }
}

pub fn World.scene(self, base: Duration) -> Scene {
  Scene {
    base,
    costs: @costs.map(
      ((first, second)) => List<Int>.filled_by(3, at => [0, first, first + second][at])
    ),
  }
}

pub fn World.allows(self, at: [Size]) -> Bool {
  @needs.all(((a, level, b, least)) => at[a] < level or at[b] >= least)
}
