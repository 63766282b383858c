import ../governor { Governor, Options }
import ./helpers { Scene, described, ladder, levels, needs, play, study }

fn three_settings(options: Options = Options {}) -> Governor {
  Governor.new(
    100ms,
    [ladder("a", [0, 9]), ladder("b", [0, 2]), ladder("c", [0, 4])],
    [needs("c", 1, "b", 1)],
    options,
  )
}

test "a frame has to be over the limit to be an emergency" {
  var governor = three_settings()
  expect governor.report(300ms).is_empty()
  expect not governor.report(300ms + 1us).is_empty()
}

test "an emergency gives up as much as it's expected to need, all at once" {
  (frame, expected) = each(
    (120ms, "c=0 emergency"),
    (160ms, "b=0 emergency, c=0 emergency"),
    (400ms, "a=0 emergency, b=0 emergency, c=0 emergency"),
  )

  // None has been measured, so each step is taken to be a third of the frame.
  var governor = three_settings(Options { emergency: 110ms })
  expect described(governor.report(frame)) == expected
}

test "an emergency goes by the costs that were measured" {
  var governor = three_settings(Options { emergency: 140ms })
  study(edit governor, [[0, 30], [0, 1], [0, 5]])

  // Unmeasured, one step would have seemed enough.
  expect described(governor.report(141ms)) == "a=0 emergency, b=0 emergency, c=0 emergency"
}

test "an emergency respects pins, and doesn't wait for a measurement" {
  var governor = three_settings()
  _ = governor.pin("b", "1")
  scene = Scene { base: 150ms, costs: [[0, 1], [0, 1], [0, 1]] }
  expect play(edit governor, scene, 21) == ["20: c=0 over_budget"]
  expect described(governor.report(10s)) == "a=0 emergency"
  expect governor.report(10s).is_empty() and levels(governor) == [0, 1, 0]
}

test "quality comes back after a hitch, and the hitch teaches nothing" {
  var governor = three_settings()
  expect governor.report(10s).size == 3
  _ = play(edit governor, Scene { base: 50ms, costs: [[0, 1], [0, 2], [0, 3]] }, 80)
  expect levels(governor) == [1, 1, 1]
  expect [governor.cost("a", "1"), governor.cost("b", "1"), governor.cost("c", "1")]
    == [1ms, 2ms, 3ms]
}

test "an emergency just after an upgrade undoes only that, unless it goes on" {
  var governor = three_settings()
  _ = governor.report(10s)
  log = play(edit governor, Scene { base: 50ms, costs: [[0, 1], [0, 2], [0, 3]] }, 40)
  expect log == ["20: a=1 room_to_spare", "40: b=1 room_to_spare"]
  expect described(governor.report(10s)) == "b=0 emergency"
  expect described(governor.report(10s)) == "a=0 emergency"
}

test "a hitch while a change settles is no emergency" {
  var governor = three_settings(Options { settle: 1 })
  expect governor.report(10s).is_empty()
  _ = governor.pin("a", "0")
  expect governor.report(10s).is_empty() and governor.report(10s).size == 2
}
