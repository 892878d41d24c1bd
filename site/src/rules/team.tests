import ./courses { Course }
import ./physics { power_to_hold }
import ./road { Vector, Wind }
import ./samples { flat, random_tactics }

// What Finn needs, far behind the leader, at 9 m/s and with only his 335 W left.
fn need_at(pace: Speed) -> Int {
  road = Road { stretches: [flat(1000)] }
  var team = Team(road, Tactics())
  edit finn = team.cyclists[Int(Rider.finn)]
  finn.position.along = -50_000
  finn.speed = 9000
  while finn.legs.reserve > 0 { finn.legs = finn.legs.after(finn.legs.power_left()) }
  team.power_to_keep_up(:finn, pace, road)
}

// He has 0.6 × 0.235 × 14² = 27.6 N of drag, and 2.7 N from his tires.
test "a rider who can't hold the pace needs the power that holds it" {
  expect need_at(14_000) == 425
}

// Holding 10 m/s takes only 168 W, but his 78 kg are 39 × (10² - 9²) = 741 J short of that speed,
// and holding his own takes 127 W.
test "a rider who could hold the pace needs the power that gets up to it" {
  expect need_at(10_000) == 127 + 741
  expect need_at(9292) == 336
}

// Everyone is at 12 m/s, so 32 km/h from the left is felt from about 3 across for every 4 along.
test "each rider has the slope and the wind where they are, and the wakes of those near them" {
  windy = Stretch { ..flat(1000), gradient: 6, wind: Wind { from: :left, kmh: 32 } }
  road = Road { stretches: [flat(100), windy] }
  var team = Team(road, Tactics())
  places = [
    (121_200, 900), (120_000, 0), (119_100, 900), (60_000, 0), (50_000, 2000), (52_100, 2000),
  ]
  for index, (along, across) in places {
    team.cyclists[index].position = Vector { along, across }
    team.cyclists[index].speed = 12_000
  }

  // A dropped rider's wake is as good as anyone's.
  team.rotation.drop(:finn)
  found = Rider.all.map(rider => team.conditions(rider, road))
  expect found.map(conditions => conditions.gradient) == [6, 6, 6, 0, 0, 0]
  expect found.map(conditions => conditions.shelter) == [0, 39, 0, 0, 37, 0]

  // At a crawl, Bastien feels the wind from too far round for Anders to be in its way.
  team.cyclists[Int(Rider.bastien)].speed = 1000
  expect team.conditions(:bastien, road).shelter == 0
}

// A speed stops rising once the spare power buys under a millimeter a second, which is under 3 W.
test "a rehearsal goes at the speed that the leader's effort holds" (course: Course, seed: u64) {
  tactics = random_tactics(seed)
  for stretch in course.road().stretches {
    team = rehearsal(stretch, tactics)
    leader = team.leader()
    conditions = team.conditions(leader, Road { stretches: [stretch] })
    spare = tactics.power_on_front(leader) - power_to_hold(leader, conditions, team.pace())
    expect spare.abs() <= 3
    expect team.cyclists.all(cyclist => cyclist.speed == team.pace())
  }
}
