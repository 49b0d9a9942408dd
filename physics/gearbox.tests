// At 100 rad/s, these gears turn the engine at 11,459, 7,639 and 3,820 rpm.
const three_speed = GearboxSetup {
  ratios: [3.0, 2.0, 1.0],
  reverse_ratio: 2.5,
  final_drive: 4.0,
  wait_ticks: 0,
  clutch_ticks: 0,
}

const limit = 7000.0

fn steady(spin: F64) -> Pace {
  Pace { driven: spin, road: spin, road_later: spin, turning: spin, turning_later: spin }
}

fn try_shift(gear: Int, shift: Shift, driven: F64, road: F64) -> (ShiftResult, Int) {
  var box = Gearbox { setup: three_speed, gear, wait_left: 0 }
  outcome = box.tick(shift, Pace { ..steady(road), driven }, limit)
  (outcome, box.gear)
}

test try_shift {
  3, :down, 91.0, 91.0     => (:shifted, 2)
  3, :down, 92.0, 92.0     => (:would_overspeed, 3)
  3, :down, 0.0, 92.0      => (:would_overspeed, 3)  // The wheels are locked.
  3, :down, 92.0, 0.0      => (:would_overspeed, 3)  // They're spinning.
  3, :down, -92.0, 10.0    => (:would_overspeed, 3)
  3, :into(1), 70.0, 70.0  => (:would_overspeed, 3)
  0, :up, 70.0, 70.0       => (:would_overspeed, 0)  // Neutral is no way round it.
  0, :down, 74.0, 74.0     => (:would_overspeed, 0)
  0, :down, 73.0, 73.0     => (:shifted, -1)
  -1, :into(1), 70.0, 70.0 => (:would_overspeed, -1)
  1, :up, 500.0, 500.0     => (:shifted, 2)
  1, :down, 500.0, 500.0   => (:shifted, 0)
  3, :up, 0.0, 0.0         => (:no_such_gear, 3)
  -1, :down, 0.0, 0.0      => (:no_such_gear, -1)
  2, :into(2), 0.0, 0.0    => (:stayed, 2)
}

test "the set number of ticks pass between shifts, and asking doesn't restart the wait" {
  wait_ticks = each(0, 1, 5)
  var box = Gearbox.new(GearboxSetup { ..three_speed, wait_ticks }, steady(0.0), limit)
  expect box.tick(:up, steady(0.0), limit) == :shifted
  for _ in 0..wait_ticks {
    expect box.tick(:up, steady(0.0), limit) == :too_soon and box.gear == 2
  }

  expect box.tick(:up, steady(0.0), limit) == :shifted and box.gear == 3
}

test "a refused shift is forgotten, and starts no wait" {
  var box = Gearbox.new(GearboxSetup { ..three_speed, wait_ticks: 5 }, steady(100.0), limit)
  expect box.tick(:down, steady(100.0), limit) == :would_overspeed
  expect box.tick(:stay, steady(50.0), limit) == :stayed
  expect box.tick(:down, steady(50.0), limit) == :shifted
}

test "a moving car starts in the lowest safe gear" {
  gears = [0.0, 70.0, 100.0, 200.0].map(spin => Gearbox.new(three_speed, steady(spin), limit).gear)
  expect gears == [1, 2, 3, 0]
}
