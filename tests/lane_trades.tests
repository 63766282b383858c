// Whether an upgrade that makes several lanes late is kept.

import ./helpers { cpu_and_gpu, ladder, run_lanes }

test "an upgrade has to be worth more than what would pay for it in both lanes together" {
  value: u32 = each(10, 18, 19)
  var governor = cpu_and_gpu([ladder("S", [0, value]), ladder("P", [0, 9]), ladder("R", [0, 9])])
  _ = governor.pin("S", "0")
  governor.unpin("S")
  log = run_lanes(edit governor, 5000, (_, on) => [
    10ms + on[0] * 4ms + on[1] * 4ms,
    10ms + on[0] * 4ms + on[2] * 4ms,
  ])

  if value == 19 {
    expect log == ["20: S=1 room_to_spare", "40: P=0 over_budget", "60: R=0 over_budget"]
  } else {
    expect log[..2] == ["20: S=1 room_to_spare", "40: S=0 failed_upgrade"]
    expect log.all(line => line.contains("S="))
  }
}

test "an upgrade that can never fit in one lane costs nothing in the other" {
  var governor = cpu_and_gpu([ladder("S", [0, 60]), ladder("P", [0, 5])])
  log = run_lanes(edit governor, 5000, (_, on) => [
    11ms + on[0] * 4ms + on[1] * 4ms,
    13ms + on[0] * 4ms,
  ])

  expect log == [
    "20: P=0 over_budget",
    "40: S=0 over_budget",
    "980: P=1 room_to_spare",
    "1000: S=1 room_to_spare",
    "1020: S=0 failed_upgrade",
    "1980: S=1 room_to_spare",
    "2000: S=0 failed_upgrade",
    "3920: S=1 room_to_spare",
    "3940: S=0 failed_upgrade",
  ]
}
