// The proofs take the formulas for the air and the legs, and the order of turns, from the code.
// These tests hold whole races against plain versions of those, in meters and newtons.
import ./physics { power_to_hold, power_to_reach }
import ./plan { Plan, Tactics, Together }
import ./race { Race }
import ./radio
import ./riders { Rider }
import ./riding { line_up }
import ./road { Road, Stretch }
import ./samples { flat, random_race, random_stretch, random_tactics }
import ./team { Team }

fn meters(millimeters: Int) -> F64 { F64(millimeters) / 1000.0 }

// The wind on the bike, from ahead and from the left. The quarters go round in steps of 45°.
fn air_at(stretch: Stretch, speed: F64) -> (F64, F64) {
  (angle, wind) = (F64(Int(stretch.wind.from) * 45).to_radians(), F64(stretch.wind.kmh) / 3.6)
  (speed + wind * angle.cos(), wind * angle.sin())
}

fn watts_to_hold(team: Team, rider: Rider, road: Road, speed: F64) -> F64 {
  stretch = road.stretch_at(team.distance_of(rider))
  (ahead, left) = air_at(stretch, speed)
  exposure = 1.0 - F64(team.conditions(rider, road).shelter) / 100.0
  drag = 0.6 * F64(rider.drag_area) / 10_000.0 * ahead.hypot(left) * ahead * exposure
  (drag + F64(rider.kilograms + 8) * (0.0981 * F64(stretch.gradient) + 0.035)) * speed
}

// The code rounds to whole watts, and has the air's speed to within 3 mm/s, which is under 0.05 N.
fn rounding_at(speed: F64) -> F64 { 1.0 + 0.05 * speed }

test "every speed in a race costs what a textbook says" (seeds: [u64; 6]) {
  set_time_limit(120s)
  race = random_race(seeds)
  for team in race.seconds {
    for rider in Rider.all {
      speed = team.cyclist(rider).speed
      holding = power_to_hold(rider, team.conditions(rider, race.road), speed)
      expected = watts_to_hold(team, rider, race.road, meters(speed))
      expect F64(holding).is_near(expected, rounding_at(meters(speed)))
    }
  }
}

test "the radio's need would have held the leader's speed, or else reached it" (seeds: [u64; 6]) {
  set_time_limit(120s)
  race = random_race(seeds)
  for incident in radio.incidents(race) {
    :lost_the_wheel(needed, had) = incident.change else continue
    (rider, team) = (incident.rider, race.seconds[incident.second - 1])
    (pace, speed) =
      (meters(race.seconds[incident.second].pace()), meters(team.cyclist(rider).speed))
    holding = watts_to_hold(team, rider, race.road, pace)
    speeding_up = F64(rider.kilograms + 8) / 2.0 * (pace * pace - speed * speed)
    steady = power_to_hold(rider, team.conditions(rider, race.road), team.cyclist(rider).speed)
    reaching = F64(steady) + speeding_up
    rounding = rounding_at(pace)
    holding_misleads = holding < F64(had) + rounding or holding > reaching - rounding
    expect F64(needed) <= reaching + 1.0
    expect F64(needed).is_near(holding, rounding)
      or (holding_misleads and F64(needed).is_near(reaching, 1.0))
  }
}

test "a reserve refills by the share that's missing, and a crack lasts until a quarter" (
  seeds: [u64; 6],
) {
  set_time_limit(120s)
  race = random_race(seeds)
  for second, team in race.seconds[1..] {
    for rider in Rider.all {
      (before, after) = (race.seconds[second].cyclist(rider).legs, team.cyclist(rider).legs)
      spare = F64(rider.threshold - team.cyclist(rider).power)
      missing = 1.0 - F64(before.reserve) / F64(rider.reserve)
      if spare > 0.0 {
        expect F64(after.reserve - before.reserve).is_near(spare * missing, 1.0)
      }

      if before.is_cracked {
        expect after.is_cracked == (after.reserve * 4 < rider.reserve)
      }
    }
  }
}

// The workers, then those who sit on, and then the cracked.
fn fittest_first(line: [Rider], team: Team, tactics: Tactics) -> List<Rider> {
  fit = line.filter(rider => not team.cyclist(rider).legs.is_cracked)
  fit.filter(rider => tactics.turns[Int(rider)] > 0)
    + fit.filter(rider => tactics.turns[Int(rider)] == 0)
    + line.filter(rider => not fit.has(rider))
}

fn chosen_number(tactics: Tactics) -> Int { [0, 4, 5, 6][Int(tactics.together)] }

// Whether the team has given up a wait, and whether it's waiting, at the start and in each second.
fn waits_of(race: Race) -> List<(Bool, Bool)> {
  var found: List<(Bool, Bool)> = [(false, false)], given_up_on = Set<Int>()
  for second in 1..race.seconds.size {
    (stretch, riders) = (race.seconds[second].stretch, race.seconds[second - 1].rotation.line.size)
    is_short = riders < chosen_number(race.plan[stretch])
    has_lasted = second > 60 and found[second - 60..].all(((_, was_waiting)) => was_waiting)
    if has_lasted and is_short and riders >= 4 { given_up_on.add(stretch) }
    found.push((given_up_on.has(stretch), is_short and not given_up_on.has(stretch)))
  }

  found
}

// A hard climb splits the team, which then tries to regroup over three stretches.
fn split_race(seeds: [u64; 6]) -> Race {
  climb = Stretch { ..flat(1200), gradient: 8 }
  var plan: Plan = [Tactics { ..random_tactics(seeds[0]), effort: 130, together: :off }]
  for seed in seeds[3..] {
    plan.push(Tactics { ..random_tactics(seed), together: Together.all[1 + Int(seed % 3)] })
  }

  Race(Road { stretches: [climb] + seeds[..3].map(random_stretch) }, plan)
}

test "a wait is given up after a minute with four in the line, for the rest of that stretch" (
  seeds: [u64; 6],
) {
  set_time_limit(120s)
  race = split_race(seeds)
  expect race.seconds.map(team => (team.pacing.has_given_up(), team.pacing.is_waiting()))
    == waits_of(race)
  expect race.seconds.all(team => not team.pacing.has_given_up() or team.rotation.line.size >= 4)
}

test "the radio tells of each wait that's given up while the leader or the clock is going" (
  seeds: [u64; 6],
) {
  set_time_limit(120s)
  race = split_race(seeds)
  waits = waits_of(race)
  var expected = List<(Int, Rider)>()
  for second, team in race.seconds {
    is_racing =
      team.distance_of(team.leader()) <= race.road.length() or second * 1000 <= race.time()
    if waits[second].0 and waits[second - 1].1 and is_racing {
      expected.push((second, team.leader()))
    }
  }

  heard = radio.incidents(race).filter(incident => incident.change == :gave_up_wait)
  expect heard.map(incident => (Int(incident.second), incident.rider)) == expected
}

test "any plan's order, turns and effort are followed, whoever cracks or is dropped" (
  seeds: [u64; 6],
) {
  set_time_limit(120s)
  race = random_race(seeds)
  (plan, waits) = (race.plan, waits_of(race))
  var stretch = 0, turn_began = 0
  expect race.seconds[0].rotation.line == fittest_first(plan[0].order, race.seconds[0], plan[0])
  for second, after in race.seconds[1..] {
    before = race.seconds[second]
    var line = copy before.rotation.line
    if stretch < 2 and before.distance_of(line[0]) >= race.road.start_of(stretch + 1) {
      stretch += 1
      line = plan[stretch].order.filter(rider => not before.is_dropped(rider))
      turn_began = second
    }

    (tactics, leader) = (plan[stretch], line[0])
    planned = tactics.turns[Int(leader)]
    is_over = second - turn_began == if planned == 0 { 20 } else { planned }
    if is_over { line = line[1..] + [leader] }
    line = fittest_first(line, before, tactics)
    if is_over or line[0] != leader { turn_began = second }

    expect line_up(before, race.road, plan).rotation.line == line
    expect (after.stretch, after.leader()) == (stretch, line[0])
    for rider in before.rotation.dropped + [line[0]] {
      // The next test has what a leader pays while easing.
      if rider == line[0] and after.pacing.eases_for is not none { continue }
      planned_effort = if waits[second + 1].1 { 50 } else { tactics.effort }
      effort = if rider == line[0] { planned_effort } else { 100 }
      expect after.cyclist(rider).power
        == min(rider.threshold * effort / 100, before.cyclist(rider).legs.power_left())
    }
  }
}

// The followers who, flat out, would match a speed or still end the second up with their spot.
fn holding(team: Team, speed: Int, road: Road, tactics: Tactics) -> List<Rider> {
  var found = List<Rider>()
  for place, rider in team.rotation.line {
    flat_out = team.cyclist(rider).push(rider.sprint, team.conditions(rider, road))
    spot = tactics.formation.spot(place, road.stretches[team.stretch].width).along
    is_up = flat_out.position.along >= team.distance_of(team.leader()) + speed + spot
    if place > 0 and (flat_out.speed >= speed or is_up) { found.push(rider) }
  }

  found
}

test "under Keep together, the leader rides the greatest speed that enough followers can hold" (
  seeds: [u64; 6],
) {
  set_time_limit(120s)
  race = random_race(seeds)
  (plan, waits) = (race.plan, waits_of(race))
  for second, after in race.seconds[1..] {
    team = line_up(race.seconds[second], race.road, plan)
    (tactics, leader, pace) = (plan[team.stretch], team.leader(), after.pace())
    kept = min(chosen_number(tactics), team.rotation.line.size)
    expect after.rotation.line.size >= kept
    expect after.pacing.is_waiting() == waits[second + 1].1

    (cyclist, conditions) = (team.cyclist(leader), team.conditions(leader, race.road))
    effort = if after.pacing.is_waiting() { 50 } else { tactics.effort }
    planned = cyclist.push(leader.threshold * effort / 100, conditions)
    holders = holding(team, pace, race.road, tactics)
    expect pace <= planned.speed and holders.size + 1 >= kept
    if pace == planned.speed {
      expect after.pacing.eases_for is none
      continue
    }

    faster = holding(team, pace + 1, race.road, tactics)
    expect faster.size + 1 < kept
    expect after.pacing.eases_for == holders.last_where(rider => not faster.has(rider))
    expect after.cyclist(leader).power == power_to_reach(leader, conditions, cyclist.speed, pace)
    expect after.cyclist(leader).power <= planned.power
  }
}
