import ./following
import ./formation { gutter }
import ./road { Stretch }
import ./samples { flat, random_race }

test "the clock waits for the fourth rider, however soon the first are home" {
  road = Road { stretches: [Stretch { ..flat(4000), gradient: 10 }] }
  race = Race(road, [Tactics { ..Tactics(), turns: [0, 0, 90, 0, 0, 0], effort: 105 }])
  order = timing.in_order(race.finishes)
  expect order[0].rider == :camilo
  expect race.counting == order[3]
  expect order[2].time < race.time() < order[4].time
}

test "in a steady line, each rider finishes one wheel after the last" {
  race = Race(Road { stretches: [flat(3000)] }, [
    Tactics { ..Tactics(), turns: [90, 0, 0, 0, 0, 0], effort: 100 },
  ])

  // Anders's 440 W is 13.64 m/s, at which 2.1 m takes 154 ms.
  for place in 1..6 {
    expect (race.finishes[place].time - race.finishes[place - 1].time - 154).abs() <= 1
  }

  expect race.counting.rider == :dario
}

test "a point that's reached on the stroke of a second is passed then, and not in the next" {
  seconds = Race(Road { stretches: [flat(200)] }, [Tactics()]).seconds
  point = seconds[10].distance_of(:camilo)
  times = [point - 1, point, point + 1].map(at => passing_time(seconds, :camilo, at))
  expect times == [10_000, 10_000, 10_001]
}

test "any plan on any road is ridden honestly" (seeds: [u64; 6]) {
  set_time_limit(120s)
  race = random_race(seeds)
  for second in 1..race.seconds.size {
    for rider in Rider.all {
      (before, after) =
        (race.seconds[second - 1].cyclist(rider), race.seconds[second].cyclist(rider))
      expect after.rider() == rider
      expect after.power <= before.legs.power_left()
      expect after.legs.reserve <= before.legs.reserve + rider.threshold - after.power
      expect after.position.along == before.position.along + after.speed
      expect after.position.across.abs() <= gutter(:wide)
      expect (after.position.across - before.position.across).abs() <= 550
    }

    home = Rider.all.count(rider => race.seconds[second].distance_of(rider) >= race.road.length())
    expect (home >= 4) == (second * 1000 >= race.time())
  }
}

test "a rider isn't dropped one second and back on the same leader the next" (seeds: [u64; 6]) {
  set_time_limit(120s)
  race = random_race(seeds)
  for second in 2..race.seconds.size {
    teams = race.seconds[second - 2..=second]
    if teams[1].leader() != teams[2].leader() { continue }
    (tactics, stretch) = (race.plan[teams[1].stretch], race.road.stretches[teams[1].stretch])
    for rider in Rider.all {
      // One who loses a wheel near the front may still be up with the back of the line.
      if following.gap(teams[1], rider, tactics.formation, stretch.width) < 3000 { continue }
      expect teams.map(team => team.is_dropped(rider)) != [false, true, false]
    }
  }
}

test "nobody is dropped with the reserve to pay for another second" (seeds: [u64; 6]) {
  set_time_limit(120s)
  race = random_race(seeds)
  for second, team in race.seconds[1..] {
    for rider in team.rotation.dropped.filter(rider => not race.seconds[second].is_dropped(rider)) {
      needed = race.seconds[second].power_to_keep_up(rider, team.pace(), race.road)
      expect needed > rider.sprint or needed - rider.threshold > team.cyclist(rider).legs.reserve
    }
  }
}
