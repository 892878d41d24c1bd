import ./courses { Course }
import ./plan { Tactics }
import ./road { Stretch }
import ./samples { dip_meters_at, down_the_dip, flat, news_of_waits, race_of, random_race }

test "a lost wheel always needed more than the rider had" (seeds: [u64; 6]) {
  set_time_limit(120s)
  race = random_race(seeds)
  for incident in incidents(race) {
    expect incident.distance <= race.road.length()
      or (incident.change == :gave_up_wait and incident.second * 1000 <= race.time())
    if incident.change is :lost_the_wheel(needed, had) {
      expect needed > had
      expect had == race.seconds[incident.second].cyclist(incident.rider).power
    }
  }
}

test "the radio alone tells who is cracked and who is dropped, at every second" (seeds: [u64; 6]) {
  set_time_limit(120s)
  race = random_race(seeds)
  radio = incidents(race)
  for rider in Rider.all {
    var is_cracked = false, is_dropped = false
    for second, team in race.seconds {
      if team.distance_of(rider) > race.road.length() { break }
      for incident in radio.filter(
        incident => incident.rider == rider and incident.second == second
      ) {
        match incident.change {
          :cracked => is_cracked = true
          :recovered => is_cracked = false
          :lost_the_wheel(_, _) => is_dropped = true
          :rejoined => is_dropped = false
          :eased_for | :began_wait | :gave_up_wait => {}
        }
      }

      expect is_cracked == team.cyclist(rider).legs.is_cracked
      expect is_dropped == not team.rotation.line.has(rider)
    }
  }
}

fn radio_at(second: Int, course: Course, stretches: [Str]) -> List<(Rider, Change)> {
  heard = incidents(race_of(course, stretches)).filter(incident => incident.second == second)
  heard.map(incident => (incident.rider, incident.change))
}

// Anders loses the wheel in his last second of Mill Lane's tailwind.
test "the radio's need is for the wind that the wheel was lost in, and not the next stretch's" {
  heard = radio_at(854, :polder, [
    "echelon_right-75-F0E4B1A9C0D7",
    "echelon_right-85-F8C0A7B0D5E6",
    "line-55-E9D3F7A9C0B0",
    "stagger_right-170-B9C0A7D7E3F7",
    "echelon_left-60-B6F0D3E1C3A5",
  ])

  expect heard == [(:anders, :lost_the_wheel(543, 440))]
}

// The team comes off The Plunge into a gale, at a speed that even the leader isn't holding.
test "the radio's need is no more than would have kept up with a leader who is slowing" {
  heard = radio_at(767, :worlds, [
    "echelon_right-130-D8C6A9E4B8F0",
    "stagger_right-70-C7A7E1F0D0B4",
    "stagger_left-120-F5B1E1C4D0A9",
    "echelon_right-130-B4E8F0C0A7D8",
    "echelon_right-55-D1C0F7A8B8E4",
    "stagger_right-95-A5F4B5E9D3C7",
    "echelon_right-65-D2B6C0F4E0A5",
  ])

  expect heard == [(:camilo, :lost_the_wheel(636, 350))]
}

test "a wait that runs on into the next stretch is one wait" {
  hill = Stretch { ..flat(1500), gradient: 8 }
  (attack, regroup) =
    (Tactics { ..Tactics(), effort: 150 }, Tactics { ..Tactics(), together: :six })
  race = Race(Road { stretches: [hill, flat(50), flat(3000)] }, [attack, regroup, regroup])
  expect [1, 2].all(
    index => race.seconds.any(team => team.stretch == index and team.pacing.is_waiting())
  )
  expect incidents(race).count(incident => incident.change == :began_wait) == 1
}

test "the radio tells of giving up unless the leader is home and the clock has stopped" {
  (past_the_leader, is_clock_running, is_told) =
    each((1, true, true), (0, true, true), (-10, false, false))
  race = down_the_dip([dip_meters_at(562) + past_the_leader])
  expect race.seconds[562].pacing.has_given_up() and (race.time() >= 562_000) == is_clock_running
  expect news_of_waits(race).has("9:22 give up behind Camilo") == is_told
}

test "the radio has each wait, and the first easing for each rider on each stretch" (
  seeds: [u64; 6],
) {
  set_time_limit(120s)
  race = random_race(seeds)
  var expected = List<(Size, Rider, Change)>(), told = Set<(Rider, Int)>()
  for second, team in race.seconds[1..] {
    if team.pacing.is_waiting() and not race.seconds[second].pacing.is_waiting() {
      expected.push((second + 1, team.leader(), :began_wait))
    }

    rider = team.pacing.eases_for else continue
    if team.distance_of(rider) > race.road.length() or told.has((rider, team.stretch)) { continue }
    told.add((rider, team.stretch))
    expected.push((second + 1, rider, :eased_for))
  }

  heard = incidents(race).filter(incident => incident.change is :eased_for | :began_wait)
  expect heard.map(incident => (incident.second, incident.rider, incident.change))
    == expected.sorted_by(entry => (entry.0, Int(entry.1)))
}

test "within a second, giving up is told first, and then the riders' news in the team's order" {
  giving_up = [
    "stagger_left-150-C9E3A1F9D4B0-6",
    "echelon_right-75-F5B1A0D9E1C3-6",
    "stagger_left-155-C2D2A0B0F5E1",
    "line-120-A7E0D1B5F3C2-5",
  ]

  expect radio_at(589, :harbor, giving_up) == [(:bastien, :gave_up_wait), (:anders, :rejoined)]

  cracking = [
    "line-70-B9E3F2C6D3A8",
    "line-115-E8D1C2A8B1F9-4",
    "line-160-F8A6C0B0E5D8-4",
    "line-140-E1F0C0B3A5D1-6",
  ]

  expect radio_at(476, :harbor, cracking) == [(:dario, :cracked), (:dario, :eased_for)]
  expect radio_at(573, :harbor, cracking) == [(:anders, :eased_for), (:eyob, :began_wait)]
}
