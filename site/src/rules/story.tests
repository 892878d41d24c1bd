import ./courses { Course }
import ./formation { Formation }
import ./plan { Effort, Tactics, Together }
import ./road { Road, Stretch }
import ./samples { clock, flat, kept_together, race_of, random_race }

test "a rider who is asked too much cracks, and then loses the wheel" {
  order: List<Rider> = [:finn, :anders, :bastien, :camilo, :dario, :eyob]
  tactics = Tactics { order, turns: [40, 10, 10, 10, 10, 90], formation: :line, effort: 170 }
  race = Race(Road { stretches: [flat(1800)] }, [tactics])
  [crack, drop] = incidents(race) else panic("there should be two incidents")

  // He's 234 W over his threshold, with 17,000 J to spend.
  expect (crack.rider, crack.change, crack.second) == (:finn, :cracked, 73)
  expect drop.change is :lost_the_wheel(needed, 335) and needed > 335

  states = [72, 73, drop.second].map(second => state_of(race.seconds[second], :finn))
  expect states == [:spending, :cracked, :dropped]
  expect state_of(race.seconds[72], :anders) == :recovering
}

test "a summary covers just the rider's own race" {
  tactics = Tactics { ..Tactics(), turns: [90, 0, 0, 0, 0, 0], effort: 110 }
  [anders, bastien, ..] =
    summaries(Race(Road { stretches: [flat(3000)] }, [tactics])) else panic("no riders")
  seconds = anders.time / 1000
  expect (anders.seconds_on_front, anders.average_power, anders.shelter) == (seconds, 484, 0)
  expect anders.reserve_left == (20_000 - 44 * seconds) / 200
  expect (bastien.seconds_on_front, bastien.shelter) == (0, 37)
}

test "a lost wheel always needed more than the rider had" (seeds: [u64; 6]) {
  set_time_limit(120s)
  race = random_race(seeds)
  for incident in incidents(race) {
    expect incident.distance <= race.road.length()
      or (incident.change == :gave_up_wait and incident.second * 1000 <= race.time())
    if incident.change is :lost_the_wheel(needed, had) {
      expect needed > had
      expect had == race.seconds[incident.second].cyclist(incident.rider).power
    }
  }
}

test "the radio alone tells who is cracked and who is dropped, at every second" (seeds: [u64; 6]) {
  set_time_limit(120s)
  race = random_race(seeds)
  radio = incidents(race)
  for rider in Rider.all {
    var is_cracked = false, is_dropped = false
    for second, team in race.seconds {
      if team.distance_of(rider) > race.road.length() { break }
      for incident in radio.filter(
        incident => incident.rider == rider and incident.second == second
      ) {
        match incident.change {
          :cracked => is_cracked = true
          :recovered => is_cracked = false
          :lost_the_wheel(_, _) => is_dropped = true
          :rejoined => is_dropped = false
          :eased_for | :began_wait | :gave_up_wait => {}
        }
      }

      expect is_cracked == team.cyclist(rider).legs.is_cracked
      expect is_dropped == not team.rotation.line.has(rider)
    }
  }
}

test "a rider who cracks just before the team eases off recovers, and leads again" {
  order: List<Rider> = [:finn, :anders, :bastien, :camilo, :dario, :eyob]
  hard = Tactics { order, turns: [10, 10, 10, 10, 10, 90], formation: :line, effort: 170 }
  race = Race(Road { stretches: [flat(1000), flat(3000)] }, [hard, Tactics { ..hard, effort: 60 }])
  [crack, recovery] = incidents(race) else panic("there should be two incidents")
  expect (crack.change, recovery.change, recovery.rider) == (:cracked, :recovered, :finn)
  expect race.seconds[recovery.second].cyclist(:finn).legs.percent_left() == 25
  expect race.seconds[crack.second + 1..=recovery.second].all(team => team.leader() != :finn)
  expect race.seconds[recovery.second..].any(team => team.leader() == :finn)
}

// The starting plan's order and turns, at one effort throughout.
fn ride(course: Course, effort: Effort, formations: [Formation]) -> Race {
  Race(course.road(), formations.map(formation => Tactics { ..Tactics(), formation, effort }))
}

fn lost_wheels(race: Race) -> List<Text> {
  incidents(race).filter(incident => incident.change is :lost_the_wheel(_, _)).map(incident => {
    time = "{incident.second / 60}:{(incident.second % 60).zero_pad(2)}"
    "{incident.rider.label} {time}, {(F64(incident.distance) / 1e6).to_fixed(1)} km"
  })
}

test "a wheel that's lost at a summit is marked there, and not down the far side" {
  race = ride(:col, 130, [:stagger_right, :line, :line, :echelon_left, :line])
  expect lost_wheels(race)[3] == "Bastien 8:01, 5.0 km"
  expect clock(race) == "17:06.1"
}

test "a wheel that's lost on a descent is marked there, and not on the next climb" {
  stretches = [
    "stagger_right-115-F2D3E6B6A6C2",
    "line-140-B3D0E0C0F4A3",
    "line-105-E4C3F0B3A2D6",
    "echelon_left-130-A2C2E3D3B6F0",
    "line-120-A2B4C0F2D4E2",
  ]

  race = race_of(:col, stretches)
  expect lost_wheels(race)[3] == "Dario 8:15, 5.1 km"
  expect clock(race) == "17:18.8"
}

test "a wheel that's lost on the flat is marked at once" {
  race = ride(:polder, 110, [:line, :line, :line, :line, :line])
  expect lost_wheels(race) == ["Finn 6:44, 4.9 km", "Dario 9:32, 7.1 km", "Camilo 10:24, 7.9 km"]
  expect clock(race) == "16:32.9"
}

test "wheels are lost on both sides of a hill" {
  race = ride(:harbor, 130, [:line, :echelon_right, :line, :stagger_left])
  expect lost_wheels(race) == ["Finn 7:16, 5.3 km", "Dario 8:28, 5.9 km", "Anders 8:45, 6.1 km"]
  expect clock(race) == "10:41.4"
}

test "a single line loses a rider to the crosswind, and four more to the hill" {
  race = ride(:harbor, 120, [:line, :line, :line, :line])
  expect lost_wheels(race) == [
    "Finn 5:31, 4.1 km",
    "Dario 7:18, 5.2 km",
    "Camilo 7:31, 5.3 km",
    "Anders 7:45, 5.4 km",
    "Bastien 8:27, 5.7 km",
  ]

  expect clock(race) == "11:14.3"
}

test "a sheltered team at a modest effort loses nobody" {
  race = ride(:harbor, 110, [:line, :echelon_right, :line, :stagger_left])
  expect lost_wheels(race).is_empty()
  expect clock(race) == "11:29.3"
}

fn radio_at(second: Int, course: Course, stretches: [Str]) -> List<(Rider, Change)> {
  heard = incidents(race_of(course, stretches)).filter(incident => incident.second == second)
  heard.map(incident => (incident.rider, incident.change))
}

// Anders loses the wheel in his last second of Mill Lane's tailwind.
test "the radio's need is for the wind that the wheel was lost in, and not the next stretch's" {
  heard = radio_at(854, :polder, [
    "echelon_right-75-F0E4B1A9C0D7",
    "echelon_right-85-F8C0A7B0D5E6",
    "line-55-E9D3F7A9C0B0",
    "stagger_right-170-B9C0A7D7E3F7",
    "echelon_left-60-B6F0D3E1C3A5",
  ])

  expect heard == [(:anders, :lost_the_wheel(543, 440))]
}

// The team comes off The Plunge into a gale, at a speed that even the leader isn't holding.
test "the radio's need is no more than would have kept up with a leader who is slowing" {
  heard = radio_at(767, :worlds, [
    "echelon_right-130-D8C6A9E4B8F0",
    "stagger_right-70-C7A7E1F0D0B4",
    "stagger_left-120-F5B1E1C4D0A9",
    "echelon_right-130-B4E8F0C0A7D8",
    "echelon_right-55-D1C0F7A8B8E4",
    "stagger_right-95-A5F4B5E9D3C7",
    "echelon_right-65-D2B6C0F4E0A5",
  ])

  expect heard == [(:camilo, :lost_the_wheel(636, 350))]
}

// What the radio says of who is in the line, and of easing and waiting.
fn news_of_the_line(race: Race) -> List<Text> {
  incidents(race).filter_map(incident => {
    what = match incident.change {
      :cracked | :recovered => return none
      :lost_the_wheel(_, _) => "lost"
      :rejoined => "back"
      :eased_for => "ease for"
      :began_wait => "wait behind"
      :gave_up_wait => "give up behind"
    }

    "{incident.second / 60}:{(incident.second % 60).zero_pad(2)} {what} {incident.rider.label}"
  })
}

test "under Four, two riders are used up, and the team eases for the rest" {
  expect news_of_the_line(kept_together(:harbor, [:four, :four, :four, :four])) == [
    "5:31 lost Finn",
    "7:16 ease for Camilo",
    "7:19 lost Dario",
    "7:52 ease for Anders",
    "8:50 ease for Anders",
  ]
}

test "under All six, the team eases for Finn once on each stretch that tires him" {
  expect news_of_the_line(kept_together(:harbor, [:six, :six, :six, :six]))
    == ["5:07 ease for Finn", "6:27 ease for Finn", "9:34 ease for Finn"]
}

test "a lone leader waits until three are back" {
  race = kept_together(:harbor, [:off, :off, :off, :four])
  expect race.seconds[..521] == kept_together(:harbor, [:off, :off, :off, :off]).seconds[..521]
  expect news_of_the_line(race)[5..]
    == ["8:41 wait behind Eyob", "9:00 back Bastien", "9:22 back Camilo", "9:47 back Anders"]
  expect race.seconds[587].is_waiting and not race.seconds[588].is_waiting
}

test "a rider who is waited for on one stretch can be lost on the next" {
  expect news_of_the_line(kept_together(:harbor, [:off, :off, :six, :off])) == [
    "5:31 lost Finn",
    "6:09 wait behind Anders",
    "6:33 back Finn",
    "6:47 ease for Finn",
    "9:41 lost Finn",
  ]
}

test "a team that has regrouped on The Worlds loses nobody else" {
  news = news_of_the_line(kept_together(:worlds, [:off, :off, :off, :four, :four, :four, :four]))
  wait = news.find_where(line => line.contains("wait")) else panic("no wait")
  expect news[wait].starts_with("9:09 ")
  expect news[wait + 1..] == [
    "9:33 back Camilo",
    "9:53 back Anders",
    "14:23 ease for Camilo",
    "16:44 ease for Camilo",
    "18:24 ease for Eyob",
    "19:48 ease for Eyob",
  ]
}

test "under Five, the sixth rider is let go" {
  news = news_of_the_line(kept_together(:harbor, [:off, :five, :off, :off]))
  expect news[0] == "5:31 lost Finn" and news.all(line => line.contains("lost"))
}

test "a wait that runs on into the next stretch is one wait" {
  hill = Stretch { ..flat(1500), gradient: 8 }
  (attack, regroup) =
    (Tactics { ..Tactics(), effort: 150 }, Tactics { ..Tactics(), together: :six })
  race = Race(Road { stretches: [hill, flat(50), flat(3000)] }, [attack, regroup, regroup])
  expect [1, 2].all(index => race.seconds.any(team => team.stretch == index and team.is_waiting))
  expect incidents(race).count(incident => incident.change == :began_wait) == 1
}

test "a wait of over a minute goes on until the line has four, and is given up a second later" {
  expect news_of_the_line(kept_together(:harbor, [:off, :off, :off, :six]))[5..] == [
    "8:41 wait behind Eyob",
    "9:00 back Bastien",
    "9:22 back Camilo",
    "9:47 back Anders",
    "9:48 give up behind Eyob",
  ]

  race = kept_together(:worlds, [:off, :off, :off, :off, :off, :off, :five])
  expect news_of_the_line(race)[5..] == [
    "19:43 wait behind Bastien",
    "20:14 back Eyob",
    "21:07 back Anders",
    "21:47 back Camilo",
    "21:48 give up behind Bastien",
  ]
}

fn news_of_waits(race: Race) -> List<Text> {
  news_of_the_line(race).filter(line => line.contains("behind"))
}

test "a wait is given up after 60 seconds, and the next stretch's has 60 of its own" {
  on_the_dip: List<Text> = ["8:22 wait behind Anders", "9:22 give up behind Camilo"]
  expect news_of_waits(kept_together(:col, [:off, :off, :six, :off, :off])) == on_the_dip
  expect news_of_waits(kept_together(:col, [:off, :off, :six, :six, :off]))
    == on_the_dip + ["9:50 wait behind Anders", "10:50 give up behind Camilo"]
}

test "a wait that works in its 59th second isn't given up" {
  race = kept_together(:polder, [:off, :off, :six, :off, :off])
  expect news_of_waits(race) == ["5:42 wait behind Anders"]
  expect news_of_the_line(race).has("6:40 back Finn")
}

// Col du Loup as far as The Dip, under All six, where the team waits from 8:22 and gives up at
// 9:22. The Dip is cut into stretches of these lengths.
fn down_the_dip(lengths: [Int]) -> Race {
  col = Course.col.road().stretches
  road = Road { stretches: col[..2] + lengths.map(meters => Stretch { ..col[2], meters }) }
  regroup = Tactics { ..Tactics(), together: :six }
  Race(road, List.filled(2, Tactics()) + lengths.map(_ => regroup))
}

// How many whole meters of The Dip the leader has ridden after this second.
fn dip_meters_at(second: Int) -> Int {
  team = down_the_dip([1600]).seconds[second]
  team.distance_of(team.leader()) / 1000 - 5000
}

test "a wait's 60 seconds run on into the next stretch, and may be up as that begins" {
  race = down_the_dip([dip_meters_at(each(530, 561)), 1500])
  expect incidents(race).filter(incident => incident.change == :gave_up_wait).map(it => it.second)
    == [562]
  expect race.seconds[562..].all(team => team.stretch == 3 and not team.is_waiting)
}

test "the radio tells of giving up unless the leader is home and the clock has stopped" {
  (past_the_leader, is_clock_running, is_told) =
    each((1, true, true), (0, true, true), (-10, false, false))
  race = down_the_dip([dip_meters_at(562) + past_the_leader])
  expect race.seconds[562].has_given_up and (race.time() >= 562_000) == is_clock_running
  expect news_of_waits(race).has("9:22 give up behind Camilo") == is_told
}

test "the radio has each wait, and the first easing for each rider on each stretch" (
  seeds: [u64; 6],
) {
  set_time_limit(120s)
  race = random_race(seeds)
  var expected = List<(Size, Rider, Change)>(), told = Set<(Rider, Int)>()
  for second, team in race.seconds[1..] {
    if team.is_waiting and not race.seconds[second].is_waiting {
      expected.push((second + 1, team.leader(), :began_wait))
    }

    rider = team.eases_for else continue
    if team.distance_of(rider) > race.road.length() or told.has((rider, team.stretch)) { continue }
    told.add((rider, team.stretch))
    expected.push((second + 1, rider, :eased_for))
  }

  heard = incidents(race).filter(incident => incident.change is :eased_for | :began_wait)
  expect heard.map(incident => (incident.second, incident.rider, incident.change))
    == expected.sorted_by(entry => (entry.0, Int(entry.1)))
}

test "a stretch tells who was already dropped, and how long the team eased and waited" {
  race = kept_together(:harbor, [:off, :off, :off, :four])
  expect [0, 1, 2, 3].map(stretch => passage(race, stretch)) == [
    Passage { dropped: [], eased: 0, waited: 0 },
    Passage { dropped: [], eased: 0, waited: 0 },
    Passage { dropped: [:finn], eased: 0, waited: 0 },
    Passage { dropped: [:anders, :bastien, :camilo, :dario, :finn], eased: 0, waited: 67 },
  ]
}

test "a stretch tells of giving up, and doesn't count that second as waiting" {
  (course, stretch, together, waited, gave_up) = each(
    (Course.harbor, 3, Together.six, 67, true),
    (Course.harbor, 3, Together.four, 67, false),
    (Course.col, 2, Together.six, 60, true),
    (Course.worlds, 6, Together.five, 125, true),
    (Course.polder, 2, Together.six, 59, false),
  )

  var choices = course.road().stretches.map(_ => Together.off)
  choices[stretch] = together
  race = kept_together(course, choices)
  expect passage(race, stretch).waited == waited
  for index in 0..choices.size {
    expect passage(race, index).gave_up == (gave_up and index == stretch)
  }
}

test "a stretch doesn't tell of giving up after the clock stopped" {
  (past_the_leader, gave_up) = each((0, true), (-10, false))
  race = down_the_dip([dip_meters_at(562) + past_the_leader])
  expect race.seconds[562].has_given_up and passage(race, 2).gave_up == gave_up
}

test "each second before the clock stops counts for one stretch, and as waiting if it's both" (
  seeds: [u64; 6],
) {
  set_time_limit(120s)
  race = random_race(seeds)
  var expected = List.filled(3, Passage { dropped: [], eased: 0, waited: 0 })
  for second in 1..race.seconds.size {
    (before, after) = (race.seconds[second - 1], race.seconds[second])
    edit here = expected[after.stretch]
    if after.stretch != before.stretch {
      here.dropped = before.rotation.dropped.sorted_by(rider => Int(rider))
    }

    if second * 1000 > race.time() { continue }
    if after.has_given_up { here.gave_up = true }
    if after.is_waiting { here.waited += 1 } else if after.eases_for is not none { here.eased += 1 }
  }

  expect [0, 1, 2].map(stretch => passage(race, stretch)) == expected
}
