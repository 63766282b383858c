// What's known about each step between two neighboring levels of a setting.

pub type Step {
  pub readonly value: u32,
  // The time that it adds to a frame, once it's been measured.
  pub readonly cost: Duration? = none,
}

// steps[setting][level] is the step between that level and the one above it.
pub data Ledger { steps: List<List<Step>> }

// Takes the value of each level of each setting.
pub fn Ledger.new(values: [List<u32>]) -> Ledger {
  Ledger {
    steps: values.map(ladder => {
      List.filled_by(ladder.size - 1, level => Step { value: ladder[level + 1] - ladder[level] })
    }),
  }
}

// Returns the steps that `high` has and `low` doesn't.
pub fn Ledger.between(self, low: [Size], high: [Size]) -> List<Step> {
  var steps = List<Step>()
  for setting, ladder in @steps {
    for level in low[setting]..high[setting] { steps.push(ladder[level]) }
  }

  steps
}

// The cost to assume for a step that hasn't been measured, which is an equal share of the frame.
// That's usually too much, since some of a frame is work that no setting controls, and so it favors
// trying a step and finding out.
pub fn Ledger.guess(self, frame: Duration) -> Duration {
  frame / max(@steps.sum(ladder => ladder.size), 1)
}

// Learns from typical frames with and without this step. The load may have shifted between the two,
// so a new measurement only counts for half, and one that's below zero counts as zero.
pub fn Step.learn(edit self, with_step: Duration, without_step: Duration) {
  measured = max(with_step - without_step, 0s)
  @cost = if @cost is some(known) { (known + measured) / 2 } else { measured }
}

pub fn total_cost(steps: [Step], guess: Duration) -> Duration {
  var total = 0s
  for step in steps { total += step.cost else guess }
  total
}

pub fn total_value(steps: [Step]) -> Int { steps.sum(step => Int(step.value)) }
