// Declarations and workloads that are small enough to generate.

import ../governor { Assignment, Governor, Options }
import ./helpers { Scene, ladder, needs, works }

pub type Which = Size where it <= 3
pub type Rung = Size where it <= 2
pub type Load = Int where 0 <= it <= 120
pub type Gain = Int where 0 <= it <= 20
pub type Needs = List<(Which, Rung, Which, Rung)> where it.size <= 5

// Four settings of three levels, with the value and the milliseconds that each step adds.
pub data World { values: [(Gain, Gain); 4], costs: [(Gain, Gain); 4], needs: Needs }

pub type LaneCount = Size where it <= 3

// The lanes that are declared, and which of them each setting names.
pub data Layout { declared: LaneCount = 0, names: [[Bool; 3]; 4] = [[false; 3]; 4] }

pub fn Layout.lanes(self) -> List<Size> { List.filled_by(max(@declared, 1), lane => lane) }

pub fn Layout.lanes_of(self, setting: Size) -> List<Size> {
  named = @lanes().filter(lane => @names[setting][lane])
  if named.is_empty() { @lanes() } else { named }
}

fn Layout.assignments(self) -> List<Assignment> {
  var assignments = List<Assignment>()
  for setting, named in @names {
    for lane in 0..@declared {
      if named[lane] { assignments.push(works("{setting}", "{lane}")) }
    }
  }

  assignments
}

pub const budget = 100ms

// Returns none if the dependencies have a cycle.
pub fn World.governor_with(self, options: Options, layout: Layout = Layout {}) -> Governor? {
  settings = List.filled_by(4, at => {
    (first, second) = @values[at]
    ladder("{at}", [0, u32(first), u32(first + second)])
  })

  dependencies = @needs.map(((a, level, b, least)) => needs("{a}", level, "{b}", least))
  plain = Governor.new(budget, settings, dependencies, options) catch :dependency_cycle(_) {
    return none
  }

  if layout.declared == 0 { return plain }
  lanes = layout.lanes().map(lane => "{lane}")
  Governor.with_lanes(budget, settings, lanes, layout.assignments(), dependencies, options)
}

pub fn World.scene(self, base: Duration) -> Scene {
  Scene {
    base,
    costs: @costs.map(
      ((first, second)) => List<Int>.filled_by(3, at => [0, first, first + second][at])
    ),
  }
}

pub fn World.allows(self, at: [Size]) -> Bool {
  @needs.all(((a, level, b, least)) => at[a] < level or at[b] >= least)
}
