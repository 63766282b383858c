// Quickly rules out savings that a plan could never make.
//
// While the budget is full, every step that's off is considered again after every window. Asking a
// plan what would pay for each of them can take longer than a frame.

part of plan

// The loss of lowering one setting to `level`, in its own steps and with all that depend on those.
data Rung { level: Size, own: Loss, whole: Loss }

// Each setting's rungs, from the top down. They're laid out once, since they're read many times.
pub type Screen { ladders: List<List<Rung>> }

// Returns a screen for the plan as it stands. That finds every loss, so copies of the plan needn't.
pub fn Plan.screen(edit self) -> Screen {
  var ladders = List<List<Rung>>()
  for setting in 0..@combination.levels.size {
    var ladder = List<Rung>(), own = Loss {}
    for level in reverse 0..@combination.levels[setting] {
      own.add(@ledger.steps[setting][level], @lane)
      if @loss_of(setting, level) is some(whole) { ladder.push(Rung { level, own, whole }) }
    }

    ladders.push(ladder)
  }

  Screen { ladders }
}

// Returns false only if there's no way to save `time` that gives up at most `value`, and takes no
// setting below its `floor`.
//
// A real saving takes some settings down to one rung each, whose own times add up to at least
// `time`, and whose own values add up to at most `value`. This lets each setting choose its rung by
// itself, which can only let more through, and asks three things that follow from those two sums:
// - No setting saves more than its lowest rung does, so those have to add up to `time`.
// - The whole gives up at most `value` for `time`. If every rung were dearer than that, their sum
//   would be too, so one has to be that cheap.
// - Put any price on time, and call a rung's gain the price of its time less its value. The real
//   gains add up to at least the price of `time` less `value`, so the settings' best gains must
//   too. Every price gives a true test. At `value` for `time` it only asks for a total of zero,
//   which lowering nothing meets, and at a huge price it's the first test again. Twice `value` for
//   `time` is just a price in between, which catches a few cheap rungs among many dear ones.
pub fn Screen.might_save(self, time: Duration, value: Int, floor: [Size]) -> Bool {
  var total_time = 0s, is_cheap = false, total_gain = i128(0)
  for setting, ladder in @ladders {
    var most_time = 0s, best_gain = i128(0)
    for rung in ladder {
      if rung.whole.value > value or rung.level < floor[setting] { break }

      // These values are multiplied by `time`, so that nothing is rounded.
      earned = i128(value) * rung.own.time.micros()
      paid = i128(rung.own.value) * time.micros()
      most_time = rung.own.time
      is_cheap = is_cheap or paid <= earned
      best_gain = max(best_gain, 2 * earned - paid)
    }

    total_time += most_time
    total_gain += best_gain
  }

  total_time >= time and is_cheap and total_gain >= i128(value) * time.micros()
}
