test "each point of the road is on one stretch" {
  wind = Wind { from: :ahead, kmh: 0 }
  road = Road {
    stretches: [Stretch { name: "A", meters: 100, wind }, Stretch { name: "B", meters: 50, wind }],
  }

  expect road.length() == 150_000
  expect [-5, 99_999, 100_000, 200_000].map(at => road.index_at(at)) == [0, 0, 1, 1]
}

test "a rider feels the wind and their own speed together" {
  expect Wind { from: :ahead, kmh: 18 }.felt_at(10_000) == Vector { along: 15_000, across: 0 }
  expect Wind { from: :behind, kmh: 54 }.felt_at(10_000) == Vector { along: -5000, across: 0 }
  expect Wind { from: :right, kmh: 18 }.felt_at(10_000) == Vector { along: 10_000, across: -5000 }
}
