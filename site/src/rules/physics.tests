const calm = Conditions { gradient: 0, wind: Wind { from: :ahead, kmh: 0 }, shelter: 0 }

// At 10 m/s, Anders has 0.6 × 0.26 × 10² = 15.6 N of drag, and 92 × 0.035 = 3.22 N from his tires.
test "the power to hold a speed is as worked out by hand" {
  expect power_to_hold(:anders, calm, 10_000) == 188
  expect power_to_hold(:anders, Conditions { ..calm, shelter: 50 }, 10_000) == 110

  // A 5% slope is another 92 × 9.81 × 0.05 = 45.1 N.
  expect power_to_hold(:anders, Conditions { ..calm, gradient: 5 }, 10_000) == 639
  expect power_to_hold(:anders, Conditions { ..calm, gradient: -5 }, 10_000) == -263
}

test "a headwind costs more than a crosswind, and a tailwind helps" {
  winds: List<Wind> = [
    Wind { from: :ahead, kmh: 27 },
    Wind { from: :left, kmh: 27 },
    Wind { from: :behind, kmh: 27 },
  ]

  // The drag is 0.156 times 17.5², then 12.5 × 10, and then 2.5².
  powers = winds.map(wind => power_to_hold(:anders, Conditions { ..calm, wind }, 10_000))
  expect powers == [509, 227, 41]
}

fn threshold_speed(rider: Rider, gradient: Int) -> Speed {
  cruising_speed(rider, Conditions { ..calm, gradient }, rider.threshold)
}

test "the heaviest rider is the fastest on the flat, and the lightest is uphill" {
  expect Rider.all.max_by(rider => threshold_speed(rider, 0)) == :anders
  expect Rider.all.max_by(rider => threshold_speed(rider, 8)) == :camilo
}

test "reaching a speed takes the power that gave it" (rider: Rider, power: u8, extra_speed: u8) {
  from = 5000 + Int(extra_speed) * 50
  to = speed_after(rider, calm, from, power)
  expect (power_to_reach(rider, calm, from, to) - power).abs() <= 1
}
