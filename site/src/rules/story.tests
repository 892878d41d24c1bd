import ./plan { Tactics }
import ./road { Road }
import ./samples { flat, random_stretch, random_tactics }

test "a rider who is asked too much cracks, and then loses the wheel" {
  order: List<Rider> = [:finn, :anders, :bastien, :camilo, :dario, :eyob]
  tactics = Tactics { order, turns: [40, 10, 10, 10, 10, 90], formation: :line, effort: 170 }
  race = Race(Road { stretches: [flat(1800)] }, [tactics])
  [crack, drop] = incidents(race) else panic("there should be two incidents")

  // He's 234 W over his threshold, with 17,000 J to spend.
  expect (crack.rider, crack.change, crack.second) == (:finn, :cracked, 73)
  expect drop.change is :lost_the_wheel(needed, 335) and needed > 335

  states = [72, 73, drop.second].map(second => state_of(race.seconds[second], :finn))
  expect states == [:spending, :cracked, :dropped]
  expect state_of(race.seconds[72], :anders) == :recovering
}

test "a summary covers just the rider's own race" {
  tactics = Tactics { ..Tactics(), turns: [90, 0, 0, 0, 0, 0], effort: 110 }
  [anders, bastien, ..] =
    summaries(Race(Road { stretches: [flat(3000)] }, [tactics])) else panic("no riders")
  seconds = anders.time / 1000
  expect (anders.seconds_on_front, anders.average_power, anders.shelter) == (seconds, 484, 0)
  expect anders.reserve_left == (20_000 - 44 * seconds) / 200
  expect (bastien.seconds_on_front, bastien.shelter) == (0, 37)
}

test "a lost wheel always needed more than the rider had" (seeds: [u64; 6]) {
  set_time_limit(120s)
  road = Road { stretches: seeds[..3].map(random_stretch) }
  for incident in incidents(Race(road, seeds[3..].map(random_tactics))) {
    expect incident.distance <= road.length()
    if incident.change is :lost_the_wheel(needed, had) { expect needed > had }
  }
}

test "a rider who cracks just before the team eases off recovers, and leads again" {
  order: List<Rider> = [:finn, :anders, :bastien, :camilo, :dario, :eyob]
  hard = Tactics { order, turns: [10, 10, 10, 10, 10, 90], formation: :line, effort: 170 }
  race = Race(Road { stretches: [flat(1000), flat(3000)] }, [hard, Tactics { ..hard, effort: 60 }])
  [crack, recovery] = incidents(race) else panic("there should be two incidents")
  expect (crack.change, recovery.change, recovery.rider) == (:cracked, :recovered, :finn)
  expect race.seconds[recovery.second].cyclist(:finn).legs.percent_left() == 25
  expect race.seconds[crack.second + 1..=recovery.second].all(team => team.leader() != :finn)
  expect race.seconds[recovery.second..].any(team => team.leader() == :finn)
}
