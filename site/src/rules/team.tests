import ./samples { flat }

// What Finn needed, far behind the leader, after a second at 335 W that left him at 9 m/s.
fn need_at(pace: Speed) -> Int {
  road = Road { stretches: [flat(1000)] }
  var team = Team(road, Tactics())
  team.cyclists[Int(team.leader())].speed = pace

  edit finn = team.cyclists[Int(Rider.finn)]
  finn.position.along = -50_000
  finn.speed = 9000
  finn.power = 335
  team.power_to_keep_up(:finn, road)
}

// He has 0.6 × 0.235 × 14² = 27.6 N of drag, and 2.7 N from his tires.
test "a rider who can't hold the pace needs the power that holds it" {
  expect need_at(14_000) == 425
}

// Holding 10 m/s takes only 168 W, but his 78 kg are 39 × (10² - 9²) = 741 J short of that speed.
test "a rider who could hold the pace needs the power that gets up to it" {
  expect need_at(10_000) == 335 + 741
  expect need_at(9001) == 336
}
