import ./courses { Course }
import ./formation { Formation }
import ./plan { Effort }
import ./race { Race }
import ./radio { incidents }
import ./road { Stretch, Wind }
import ./samples { clock, flat, minutes, race_of, random_road_and_plan }

// The team at the start, and after each second.
fn ride(take stretches: List<Stretch>, plan: [Tactics], seconds: Int) -> List<Team> {
  road = Road { stretches }
  var teams: List<Team> = [Team(road, plan[0])]
  for second in 0..seconds { teams.push(next_second(teams[second], road, plan)) }
  teams
}

// Each turn on the front, and how many seconds it lasted.
fn turns(teams: [Team]) -> List<(Rider, Int)> {
  var found = List<(Rider, Int)>()
  for team in teams[1..] {
    if found.last()?.0 != team.leader() { found.push((team.leader(), 0)) }
    found[found.size - 1].1 += 1
  }

  found
}

test "riders lead in the planned order for the planned time, and skip those who sit on" {
  tactics = Tactics {
    order: [:finn, :camilo, :anders, :dario, :bastien, :eyob],
    turns: [40, 10, 20, 0, 0, 0],
    formation: :line,
    effort: 90,
  }

  teams = ride([flat(9000)], [tactics], 90)
  expect turns(teams) == [(:camilo, 20), (:anders, 40), (:bastien, 10), (:camilo, 20)]
  expect teams.all(team => team.rotation.line[3..] == [:finn, :dario, :eyob])
}

test "if everyone is told to sit on, they take short turns anyway" {
  teams = ride([flat(9000)], [Tactics { ..Tactics(), turns: [0, 0, 0, 0, 0, 0] }], 60)
  expect turns(teams) == [(:anders, 20), (:bastien, 20), (:camilo, 20)]
}

test "the leader rides at the planned share of their own threshold" {
  teams = ride([flat(9000)], [Tactics()], 40)
  expect teams[20].cyclist(:anders).power == 528
  expect teams[40].cyclist(:bastien).power == 468
}

test "a rider who swings off is in the wind until they're back on a wheel" {
  road = Road { stretches: [flat(9000)] }
  teams = ride(road.stretches, [Tactics()], 55)
  expect [29, 35].all(second => teams[second].conditions(:anders, road).shelter == 0)
  expect teams[55].conditions(:anders, road).shelter >= 45
}

test "a new stretch brings its own order and formation" {
  order: List<Rider> = [:finn, :eyob, :dario, :camilo, :bastien, :anders]
  reversed = Tactics {
    order,
    turns: [90, 90, 90, 90, 90, 90],
    formation: :echelon_left,
    effort: 90,
  }

  team = ride([flat(200), flat(9000)], [Tactics(), reversed], 90)[90]
  expect team.rotation.line == order
  for place in 1..6 {
    (ahead, behind) = (team.cyclist(order[place - 1]).position, team.cyclist(order[place]).position)
    expect (ahead.along - behind.along - 1250).abs() < 10
    expect (behind.across - ahead.across - 700).abs() < 10
  }
}

// At 170%, Finn is 234 W over his threshold, so his 17,000 J run out in the 73rd second.
test "a leader who cracks swings off early" {
  order: List<Rider> = [:finn, :anders, :bastien, :camilo, :dario, :eyob]
  tactics = Tactics { order, turns: [90, 90, 90, 90, 90, 90], formation: :line, effort: 170 }
  teams = ride([flat(9000)], [tactics], 120)
  expect turns(teams)[0] == (:finn, 73)
  expect not teams[74].is_dropped(:finn) and teams[120].is_dropped(:finn)
}

test "a rider who cracks just before the team eases off recovers, and leads again" {
  order: List<Rider> = [:finn, :anders, :bastien, :camilo, :dario, :eyob]
  hard = Tactics { order, turns: [10, 10, 10, 10, 10, 90], formation: :line, effort: 170 }
  race = Race(Road { stretches: [flat(1000), flat(3000)] }, [hard, Tactics { ..hard, effort: 60 }])
  [crack, recovery] = incidents(race) else panic("there should be two incidents")
  expect (crack.change, recovery.change, recovery.rider) == (:cracked, :recovered, :finn)
  expect race.seconds[recovery.second].cyclist(:finn).legs.percent_left() == 25
  expect race.seconds[crack.second + 1..=recovery.second].all(team => team.leader() != :finn)
  expect race.seconds[recovery.second..].any(team => team.leader() == :finn)
}

test "a crosswind drops a rider from a single line, but not from the right echelon" {
  windy = Stretch { ..flat(9000), wind: Wind { from: :left, kmh: 30 } }
  in_line = Tactics { ..Tactics(), turns: [30, 30, 30, 30, 30, 0] }
  expect ride([windy], [in_line], 200)[200].is_dropped(:finn)

  in_echelon = Tactics { ..in_line, formation: :echelon_right }
  expect ride([windy], [in_echelon], 200).all(team => team.rotation.dropped.is_empty())
}

test "a dropped rider rejoins a team that eases off" {
  hill = Stretch { ..flat(1200), gradient: 8 }
  climbing = Tactics { ..Tactics(), turns: [0, 0, 60, 0, 60, 0], effort: 125 }
  teams = ride([hill, flat(9000)], [climbing, Tactics { ..Tactics(), effort: 50 }], 500)
  expect teams.any(team => team.is_dropped(:finn))
  expect teams[500].rotation.dropped.is_empty()
}

// Finn is moved from last to second just as Anders attacks over the top.
test "a rider who loses a wheel near the front can take the last place at once" {
  (up, down) = (Stretch { ..flat(300), gradient: 7 }, Stretch { ..flat(900), gradient: -7 })
  steady = Tactics { ..Tactics(), turns: [90, 90, 90, 90, 90, 90], effort: 100 }
  order: List<Rider> = [:anders, :finn, :bastien, :camilo, :dario, :eyob]
  teams = ride([up, down], [steady, Tactics { ..steady, order, effort: 170 }], 56)
  expect teams[54..].map(team => team.rotation.line.find(:finn)) == [1, none, 5]
  expect teams[55].cyclist(:finn).power == Rider.finn.sprint
}

// Anders leads at 8 m/s, and Finn comes by at 12 m/s.
test "a millimeter's lead is enough to brake for, but not for a rider who is dropped" {
  (lead, is_dropped) = (each(-1, 0, 1, 60_000), each(false, true))
  road = Road { stretches: [flat(9000)] }
  var team = Team(road, Tactics())
  var cyclists = team.cyclists.map(cyclist => Cyclist { ..cyclist, speed: 8000 })
  cyclists[Int(Rider.finn)].speed = 12_000
  cyclists[Int(Rider.finn)].position.along = lead
  team.set_cyclists(cyclists)
  if is_dropped { team.rotation.drop(:finn) }

  after = next_second(team, road, [Tactics()])
  finn = after.cyclist(:finn)
  if is_dropped {
    expect finn.power == Rider.finn.threshold
  } else if lead > 0 {
    expect (finn.speed, finn.power) == (after.pace(), 0)
  } else {
    expect finn.speed == after.pace() + 3800
  }
}

test "on any road, a follower brakes just when they're ahead of the leader and would gain" (
  seeds: [u64; 6],
) {
  set_time_limit(120s)
  (road, plan) = random_road_and_plan(seeds)
  teams = ride(road.stretches, plan, 400)
  for second, after in teams[1..] {
    before = line_up(teams[second], road, plan)
    for rider in before.rotation.line[1..] {
      (cyclist, conditions) = (before.cyclist(rider), before.conditions(rider, road))
      behind = gap(before, rider, road, plan[before.stretch])
      unbraked = following.hold_spot(cyclist, conditions, behind, before.pace(), after.pace())
      ridden = after.cyclist(rider)
      if cyclist.position.along <= before.distance_of(after.leader())
          or unbraked.speed <= after.pace() {
        expect (ridden.speed, ridden.power) == (unbraked.speed, unbraked.power)
      } else {
        expect ridden.speed == after.pace()
      }
    }
  }
}

// The starting plan's order and turns, at one effort throughout.
fn at_one_effort(course: Course, effort: Effort, formations: [Formation]) -> Race {
  Race(course.road(), formations.map(formation => Tactics { ..Tactics(), formation, effort }))
}

fn lost_wheels(race: Race) -> List<Text> {
  incidents(race).filter(incident => incident.change is :lost_the_wheel(_, _)).map(incident => {
    time = minutes(incident.second)
    "{incident.rider.label} {time}, {(F64(incident.distance) / 1e6).to_fixed(1)} km"
  })
}

test "a wheel that's lost at a summit is marked there, and not down the far side" {
  race = at_one_effort(:col, 130, [:stagger_right, :line, :line, :echelon_left, :line])
  expect lost_wheels(race)[3] == "Bastien 8:01, 5.0 km"
  expect clock(race) == "17:06.1"
}

test "a wheel that's lost on a descent is marked there, and not on the next climb" {
  stretches = [
    "stagger_right-115-F2D3E6B6A6C2",
    "line-140-B3D0E0C0F4A3",
    "line-105-E4C3F0B3A2D6",
    "echelon_left-130-A2C2E3D3B6F0",
    "line-120-A2B4C0F2D4E2",
  ]

  race = race_of(:col, stretches)
  expect lost_wheels(race)[3] == "Dario 8:15, 5.1 km"
  expect clock(race) == "17:18.8"
}

test "a wheel that's lost on the flat is marked at once" {
  race = at_one_effort(:polder, 110, [:line, :line, :line, :line, :line])
  expect lost_wheels(race) == ["Finn 6:44, 4.9 km", "Dario 9:32, 7.1 km", "Camilo 10:24, 7.9 km"]
  expect clock(race) == "16:32.9"
}

test "wheels are lost on both sides of a hill" {
  race = at_one_effort(:harbor, 130, [:line, :echelon_right, :line, :stagger_left])
  expect lost_wheels(race) == ["Finn 7:16, 5.3 km", "Dario 8:28, 5.9 km", "Anders 8:45, 6.1 km"]
  expect clock(race) == "10:41.4"
}

test "a single line loses a rider to the crosswind, and four more to the hill" {
  race = at_one_effort(:harbor, 120, [:line, :line, :line, :line])
  expect lost_wheels(race) == [
    "Finn 5:31, 4.1 km",
    "Dario 7:18, 5.2 km",
    "Camilo 7:31, 5.3 km",
    "Anders 7:45, 5.4 km",
    "Bastien 8:27, 5.7 km",
  ]

  expect clock(race) == "11:14.3"
}

test "a sheltered team at a modest effort loses nobody" {
  race = at_one_effort(:harbor, 110, [:line, :echelon_right, :line, :stagger_left])
  expect lost_wheels(race).is_empty()
  expect clock(race) == "11:29.3"
}

// Who should be in the line after a second, from how everyone rode in it. `order` is the line that
// began the second.
fn line_by_the_rules(before: Team, after: Team, order: [Rider], spots: [Int]) -> List<Rider> {
  leader = after.cyclist(order[0])
  back = Rider.all.map(rider => leader.position.along - after.distance_of(rider))
  rejoining = Rider.all.filter(rider => {
    before.is_dropped(rider) and back[Int(rider)] - spots[order.size] < 3000
  })

  var line = List<Rider>()
  for rider in order + rejoining {
    is_far_back = back[Int(rider)] - spots[line.size] > 10_000
    is_flat_out = after.cyclist(rider).power == before.cyclist(rider).legs.power_left()
    is_slower = after.cyclist(rider).speed < leader.speed
    if not (is_far_back and is_flat_out and is_slower) { line.push(rider) }
  }

  line
}

test "on any road, a wheel is lost at the second that the rule gives, and no other" (
  seeds: [u64; 6],
) {
  set_time_limit(120s)
  (road, plan) = random_road_and_plan(seeds)
  teams = ride(road.stretches, plan, 400)
  for second, after in teams[1..] {
    var lined_up = copy teams[second]
    enter_stretch(edit lined_up, road, plan)
    (tactics, width) = (plan[lined_up.stretch], road.stretches[lined_up.stretch].width)
    take_turns(edit lined_up, tactics)

    spots = List.filled_by(6, place => -tactics.formation.spot(place, width).along)
    expect after.rotation.line
      == line_by_the_rules(teams[second], after, lined_up.rotation.line, spots)
  }
}
