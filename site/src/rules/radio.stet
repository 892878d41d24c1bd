// The incidents of a race, which the radio tells of and the chart marks.
import ./physics { takes_more_than }
import ./race { Race }
import ./riders { Rider }
import ./road { Millimeters, Road }
import ./rulebook { drops_fairly, drops_only_the_outpaced }
import ./team { Team }

// A wait is told of the rider who leads as it begins, or as it's given up.
pub type Change =
  | cracked
  | recovered
  | lost_the_wheel(needed: Int, had: Int)
  | rejoined
  | eased_for
  | began_wait
  | gave_up_wait

pub data Incident { second: Size, distance: Millimeters, rider: Rider, change: Change }

// Every incident of the race, earliest first.
pub fn incidents(race: Race) -> List<Incident> {
  claim every incident in result {
    if incident.change is :lost_the_wheel(needed, had) { needed > had }
  }

  // Each incident happened at that second and that place, with those figures.
  claim every incident in result { is_true_of(race, incident) }

  // No wheel is lost before the line without being reported.
  claim every rider: Rider {
    reports_until(result, race, rider, race.finishes[Int(rider)].time / 1000)
  }

  var found = waits_given_up(race)
  for done, rider in Rider.all {
    invariant every other: Rider {
      if Int(other) < done {
        reports_until(found, race, other, race.finishes[Int(other)].time / 1000)
      }
    }

    found.extend(incidents_of(race, rider))
  }

  found.sorted_by(incident => incident.second)
}

// Giving up is the whole team's news, so it's told while the clock runs even if the leader is home.
fn waits_given_up(race: Race) -> List<Incident> {
  claim every incident in result { is_true_of(race, incident) }

  var found = List<Incident>()
  for second in 1..race.seconds.size {
    team = race.seconds[second]
    if not team.pacing.has_given_up() or race.seconds[second - 1].pacing.has_given_up() { continue }
    rider = team.leader()
    if second * 1000 > max(race.time(), race.finishes[Int(rider)].time) { continue }
    found.push(Incident { second, distance: team.distance_of(rider), rider, change: :gave_up_wait })
  }

  found
}

fn incidents_of(race: Race, rider: Rider) -> List<Incident> {
  claim every incident in result { is_true_of(race, incident) }
  claim reports_until(result, race, rider, race.finishes[Int(rider)].time / 1000)

  var found = List<Incident>(), last_eased_on: Size? = none
  for index, team in race.seconds_raced(rider) {
    (second, distance) = (index + 1, team.distance_of(rider))
    news = changes(race, rider, race.seconds[index], team)
    found.extend(news.map(change => Incident { second, distance, rider, change }))

    // Easing comes and goes by the second, so it's news only once under each stretch's tactics.
    if team.pacing.eases_for == rider and last_eased_on != team.stretch {
      found.push(Incident { second, distance, rider, change: :eased_for })
      last_eased_on = team.stretch
    }
  }

  found
}

spec fn loses_wheel(rider: Rider, before: Team, after: Team) -> Bool {
  after.is_dropped(rider) and not before.is_dropped(rider)
}

// `heard` has every wheel that the rider lost, up to the second `last`.
spec fn reports_until(heard: [Incident], race: Race, rider: Rider, last: Int) -> Bool {
  every second in 1..race.seconds.size {
    if second <= last and loses_wheel(rider, race.seconds[second - 1], race.seconds[second]) {
      any incident in heard {
        incident.rider == rider
          and incident.second == second
          and incident.change is :lost_the_wheel(_, _)
      }
    }
  }
}

spec fn is_true_of(race: Race, incident: Incident) -> Bool {
  (rider, second) = (incident.rider, incident.second)
  0 < second < race.seconds.size
    and incident.distance == race.seconds[second].distance_of(rider)
    and happens(incident.change, rider, race.seconds[second - 1], race.seconds[second], race.road)
}

spec fn happens(change: Change, rider: Rider, before: Team, after: Team, road: Road) -> Bool {
  (was_cracked, is_cracked) =
    (before.cyclist(rider).legs.is_cracked, after.cyclist(rider).legs.is_cracked)
  match change {
    :cracked => is_cracked and not was_cracked
    :recovered => was_cracked and not is_cracked
    :lost_the_wheel(needed, had) => loses_wheel(rider, before, after)
      and had == after.cyclist(rider).power
      and needed > had
      and is_the_need(needed, rider, before, after, road)
    :rejoined => before.is_dropped(rider) and not after.is_dropped(rider)
    :eased_for => after.pacing.eases_for == rider
    :began_wait =>
      after.pacing.is_waiting() and not before.pacing.is_waiting() and after.leader() == rider
    :gave_up_wait =>
      after.pacing.has_given_up() and not before.pacing.has_given_up() and after.leader() == rider
  }
}

// In the conditions that the rider rode the second in, a watt less wouldn't have kept them up. This
// much would, or else is just what holds the leader's speed.
spec fn is_the_need(needed: Int, rider: Rider, before: Team, after: Team, road: Road) -> Bool {
  if before.conditions(rider, road) returns conditions {
    (speed, pace) = (before.cyclist(rider).speed, after.pace())
    keeps_up = not takes_more_than(needed, rider, conditions, speed, pace)
    just_holds = takes_more_than(needed - 1, rider, conditions, pace, pace)
      and not takes_more_than(needed, rider, conditions, pace, pace)
    takes_more_than(needed - 1, rider, conditions, speed, pace) and (keeps_up or just_holds)
  }
}

fn changes(race: Race, rider: Rider, before: Team, after: Team) -> List<Change> {
  proved require drops_fairly(before, after), drops_only_the_outpaced(before, after, race.road)
  claim every change in result { happens(change, rider, before, after, race.road) }
  claim if loses_wheel(rider, before, after) {
    any change in result { change is :lost_the_wheel(_, _) }
  }

  var found = List<Change>()
  if after.pacing.is_waiting() and not before.pacing.is_waiting() and after.leader() == rider {
    found.push(:began_wait)
  }

  legs = after.cyclist(rider).legs
  if legs.is_cracked != before.cyclist(rider).legs.is_cracked {
    found.push(if legs.is_cracked { :cracked } else { :recovered })
  }

  if before.is_dropped(rider) and not after.is_dropped(rider) { found.push(:rejoined) }
  if after.is_dropped(rider) and not before.is_dropped(rider) {
    had = before.cyclist(rider).legs.power_left()
    needed = before.power_to_keep_up(rider, after.pace(), race.road)

    // The prover finds these itself, but only after a long search.
    prove needed > had
    prove is_the_need(needed, rider, before, after, race.road)
    found.push(:lost_the_wheel(needed, had))
  }

  found
}
