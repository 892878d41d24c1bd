import ./plan { Tactics }
import ./road { Road, Stretch, Wind }
import ./samples { flat }

test "the wrong formation is pointed out, and so is a ride that was too easy" {
  road = Road {
    stretches: [flat(1000), Stretch { ..flat(2000), wind: Wind { from: :left, kmh: 30 } }],
  }

  easy = Tactics { ..Tactics(), effort: 80 }
  expect advice(Race(road, [easy, easy])) is [:find_shelter(1, _), :ride_harder(_)]

  echelon = Tactics { ..easy, formation: :echelon_right }
  expect advice(Race(road, [easy, echelon])) is [:ride_harder(_)]
}

test "a climber who rides away from the fourth rider is pointed out" {
  road = Road { stretches: [Stretch { ..flat(4000), gradient: 10 }] }
  race = Race(road, [Tactics { ..Tactics(), turns: [0, 0, 90, 0, 0, 0], effort: 105 }])
  expect advice(race) == [:keep_four_together(race.time() - race.finishes[2].time)]
}
