// Quickly rules out upgrades that nothing could pay for.
//
// While the budget is full, every step that's off is considered again after every window. Searching
// for what would pay for each of them can take longer than a frame.

import ./combination { Combination }
import ./ledger { Lane, Ledger }
import ./losses { Losses }

// What comes of lowering one setting to `level`. `time` and `value` are of its own steps, and
// `forced_value` includes the steps that depend on those.
data Saving { level: Size, time: Duration, value: Int, forced_value: Int }

pub type Savings {
  // Each setting's savings, from the smallest to the largest.
  ladders: List<List<Saving>>,
  // What those were worked out from, so that a search needn't find it again.
  pub readonly losses: Losses,
}

pub fn Savings.new(current: Combination, ledger: Ledger, lane: Lane) -> Savings {
  var ladders = List<List<Saving>>(), losses = Losses.new(current, lane)
  for setting, from in current.levels {
    var ladder = List<Saving>(), time = 0s, value = 0
    for level in reverse 0..from {
      time += ledger.steps[setting][level].expected_cost(lane)
      value += ledger.steps[setting][level].value
      loss = losses.of_lowering(current, ledger, setting, level) else continue
      ladder.push(Saving { level, time, value, forced_value: loss.value })
    }

    ladders.push(ladder)
  }

  Savings { ladders, losses }
}

// Returns false only if there's no way to save `time` that gives up at most `value`, and takes no
// setting below its `floor`. Any such way passes three tests:
// - The settings' largest savings add up to `time`.
// - One of them saves time at the price of `value` for `time`, or less.
// - If time were worth twice that price, their best gains would add up to `value`.
pub fn Savings.might_save(self, time: Duration, value: Int, floor: [Size]) -> Bool {
  var total_time = 0s, is_cheap = false, total_gain = i128(0)
  for setting, ladder in @ladders {
    var most_time = 0s, best_gain = i128(0)
    for saving in ladder {
      if saving.forced_value > value or saving.level < floor[setting] { break }

      // These values are multiplied by `time`, so that nothing is rounded.
      earned = i128(value) * saving.time.micros()
      paid = i128(saving.value) * time.micros()
      most_time = saving.time
      is_cheap = is_cheap or paid <= earned
      best_gain = max(best_gain, 2 * earned - paid)
    }

    total_time += most_time
    total_gain += best_gain
  }

  total_time >= time and is_cheap and total_gain >= i128(value) * time.micros()
}
