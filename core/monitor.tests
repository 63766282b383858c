fn monitor(settle: Size = 0, lanes: Size = 1) -> Monitor {
  Monitor.new(Limits { budget: 10ms, emergency: 30ms, window: 5, tolerated: 1, settle }, lanes)
}

// A full window gets a sign for each lane.
fn symbol(verdict: Verdict) -> Text {
  match verdict {
    :undecided => "."
    :full(window) => window.map(lane => if lane.high > 10ms { "-" } else { "+" }).join("")
    :emergency => "!"
  }
}

// Returns a character for the verdict on each frame.
fn verdicts(take watcher: Monitor, milliseconds: [Int]) -> Text {
  milliseconds.map(ms => symbol(watcher.observe([ms * 1ms]))).join("")
}

fn two_lanes(first: [Int], second: [Int]) -> Text {
  var watcher = monitor(lanes: 2), text = ""
  for at, ms in first {
    text.add(symbol(watcher.observe([ms * 1ms, second[at] * 1ms])))
  }

  text
}

test "a window is late when more frames than are tolerated are over budget" {
  expect verdicts(monitor(), [10, 10, 10, 10, 10]) == "....+"
  expect verdicts(monitor(), [9, 30, 9, 9, 9]) == "....+"
  expect verdicts(monitor(), [9, 11, 9, 9, 11]) == "....-"
}

test "a window's measurement leaves out the tolerated frames" {
  var watcher = monitor()
  for frame in [4ms, 25ms, 1ms, 7ms] { _ = watcher.observe([frame]) }
  expect watcher.observe([2ms])
    == :full([Measurement { typical: 4ms, recurring: 7ms, high: 7ms, slowest: 25ms }])
}

test "a rise in the load gets a window of its own" {
  expect verdicts(monitor(), [9, 9, 9, 9, 9, 9, 20, 20, 20, 20, 20, 20, 20]) == "....+.......-"
}

test "a short burst passes" {
  expect verdicts(monitor(), [9, 9, 9, 9, 9, 20, 20, 20, 9, 9, 9, 9]) == "....+......+"
}

test "the window after one that didn't confirm runs to its end, and the next needs confirming" {
  burst: List<Int> = [9, 9, 9, 9, 9, 20, 20, 9, 9, 9, 9, 9]
  expect verdicts(monitor(), burst + [20, 20, 9, 9, 9]) == "....+......+....-"
  expect verdicts(monitor(), burst + [9, 9, 9, 9, 9, 20, 20, 9, 9, 9, 9, 9])
    == "....+......+....+......+"
}

test "an emergency is reported at once, and begins a new window" {
  expect verdicts(monitor(), [9, 9, 31, 9, 9, 9, 9, 9]) == "..!....+"
  expect verdicts(monitor(), [9, 9, 9, 9, 9, 31, 20, 20, 20, 20, 20]) == "....+!....-"
}

test "the frames just after a change are ignored" {
  expect verdicts(monitor(settle: 2), [99, 99, 9, 9, 9, 9, 9]) == "......+"

  var watcher = monitor(settle: 1)
  for frame in [20ms, 20ms, 20ms] { _ = watcher.observe([frame]) }
  watcher.restart()
  expect verdicts(watcher, [99, 9, 9, 9, 9, 9]) == ".....+"
}

test "each lane is late or on time by its own times" {
  expect two_lanes([11, 9, 9, 9, 9], [9, 11, 9, 9, 9]) == "....++"
  expect two_lanes([11, 9, 9, 9, 9], [9, 11, 11, 9, 9]) == "....+-"
}

test "an emergency in any lane begins a new window in all" {
  expect two_lanes([11, 11, 9, 9, 9, 9, 9, 9], [9, 9, 31, 9, 9, 9, 9, 9]) == "..!....++"
}

test "a lane that turns late gets a fresh window, even if another was late already" {
  expect two_lanes([20; 12], [9, 9, 9, 9, 9, 20, 20, 20, 20, 20, 20, 20]) == "....-+......--"
}

test "a fresh window needs no confirming in any lane" {
  expect two_lanes([9, 9, 9, 9, 9, 20, 20, 9, 9, 9, 9, 9], [9, 9, 9, 9, 9, 9, 9, 20, 20, 9, 9, 9])
    == "....++......+-"
}

test "each lane that turned late in the same frame needs no confirming afterward" {
  burst: List<Int> = [9, 9, 9, 9, 9, 20, 20, 9, 9, 9, 9, 9]
  expect two_lanes(burst + [9; 5], burst + [20, 20, 9, 9, 9]) == "....++......++....+-"
}
