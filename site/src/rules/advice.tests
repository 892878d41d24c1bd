import ./courses { Course }
import ./plan { Tactics }
import ./road { Road, Stretch, Wind }
import ./samples { flat, random_tactics }

fn advice_on(road: Road, plan: [Tactics]) -> List<Advice> { advice(Race(road, plan)) }

test "the wrong formation is pointed out, and so is a ride that was too easy" {
  road = Road {
    stretches: [flat(1000), Stretch { ..flat(2000), wind: Wind { from: :left, kmh: 30 } }],
  }

  easy = Tactics { ..Tactics(), effort: 80 }
  expect advice_on(road, [easy, easy]) is [:find_shelter(1, _), :ride_harder(_)]

  echelon = Tactics { ..easy, formation: :echelon_right }
  expect advice_on(road, [easy, echelon]) is [:ride_harder(_)]
}

test "a climber who rides away from the fourth rider is pointed out" {
  road = Road { stretches: [Stretch { ..flat(4000), gradient: 10 }] }
  plan = [Tactics { ..Tactics(), turns: [0, 0, 90, 0, 0, 0], effort: 105 }]
  race = Race(road, plan)
  expect advice(race) == [:keep_four_together(race.time() - race.finishes[2].time)]
}

test "the tip about reserve counts each second held back under Five or All six, and no other" {
  set_time_limit(120s)
  road = each(Course.all).road()
  seed = each(0..10)
  plan = List.filled_by(road.stretches.size, index => random_tactics(u64(seed * 10 + index)))
  race = Race(road, plan)
  left = summary.summaries(race)[..4].map(rider => rider.reserve_left).min() else panic("no riders")
  seconds = race.seconds[1..=race.time() / 1000].count(
    team => plan[team.stretch].together is :five | :six
      and (team.pacing.is_waiting() or team.pacing.eases_for is not none)
  )

  expected: List<Advice> = if left <= 30 {
    []
  } else if seconds < 60 {
    [:ride_harder(left)]
  } else {
    [:keep_fewer_together(left, seconds)]
  }

  expect advice(race).filter(tip => tip is :ride_harder(_) | :keep_fewer_together(_, _)) == expected
}
