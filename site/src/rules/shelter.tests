fn at(along: Int, across: Int) -> Vector { Vector { along, across } }

test "in still air, the shelter is straight behind a rider" {
  air = at(14_000, 0)

  // That's 46% × (12 m − 2.1 m) / 12 m.
  expect shelter_at(at(0, 0), [at(2100, 0)], air) == 37
  expect shelter_at(at(0, 0), [at(2100, 900)], air) == 0
  expect shelter_at(at(0, 0), [at(12_000, 0)], air) == 0
  expect shelter_at(at(0, 0), [at(0, 0), at(-2100, 0)], air) == 0
}

test "a second rider ahead adds a fifth of their own 29%" {
  expect shelter_at(at(0, 0), [at(2100, 0), at(4200, 0)], at(14_000, 0)) == 42
}

test "in a wind from the left, only a rider ahead and to the left gives shelter" {
  air = at(12_000, 9000)
  expect shelter_at(at(0, 0), [at(1200, 900)], air) == 40
  expect shelter_at(at(0, 0), [at(2100, 0)], air) == 0
  expect shelter_at(at(0, 0), [at(1200, -900)], air) == 0
}

test "a tailwind that outruns the riders puts the shelter in front" {
  expect shelter_at(at(0, 0), [at(-2100, 0)], at(-3000, 0)) == 37
  expect shelter_at(at(0, 0), [at(2100, 0)], at(0, 0)) == 0
}

test "a wake agrees with one that's worked out by angles" {
  for degrees in 0..360 by 15 {
    wind_angle = F64(degrees).to_radians()
    air = at(
      (14_000.0 * wind_angle.cos()).to_int_clamped(),
      (14_000.0 * wind_angle.sin()).to_int_clamped(),
    )
    for along in -5050..5000 by 400 {
      for across in -2030..2000 by 400 {
        angle = F64(across).atan2(F64(along)) - wind_angle
        meters = F64(along).hypot(F64(across)) / 1000.0
        (downwind, aside) = (meters * angle.cos(), meters * angle.sin())
        strength = 46.0 * (1.0 - downwind / 12.0) * max(0.0, 1.0 - (aside / 0.85).powi(2))
        expected = if downwind > 0.0 { strength } else { 0.0 }

        // The whole numbers are rounded down twice.
        expect F64(wake_of(at(along, across), at(0, 0), air)).is_near(expected, 2.0)
      }
    }
  }
}
