// What it means for the radio to tell the truth, and to leave out no lost wheel.
part of radio

spec fn is_true_of(race: Race, incident: Incident) -> Bool {
  (rider, second) = (incident.rider, incident.second)
  0 < second < race.seconds.size
    and incident.distance == race.seconds[second].distance_of(rider)
    and happens(incident.change, rider, race.seconds[second - 1], race.seconds[second], race.road)
}

spec fn happens(change: Change, rider: Rider, before: Team, after: Team, road: Road) -> Bool {
  (was_cracked, is_cracked) =
    (before.cyclist(rider).legs.is_cracked, after.cyclist(rider).legs.is_cracked)
  match change {
    :cracked => is_cracked and not was_cracked
    :recovered => was_cracked and not is_cracked
    :lost_the_wheel(needed, had) => loses_wheel(rider, before, after)
      and had == after.cyclist(rider).power
      and needed > had
      and is_the_need(needed, rider, before, after, road)
    :rejoined => before.is_dropped(rider) and not after.is_dropped(rider)
    :eased_for => after.pacing.eases_for == rider
    :began_wait =>
      after.pacing.is_waiting() and not before.pacing.is_waiting() and after.leader() == rider
    :gave_up_wait =>
      after.pacing.has_given_up() and not before.pacing.has_given_up() and after.leader() == rider
  }
}

// In the conditions that the rider rode the second in, a watt less wouldn't have kept them up. This
// much would, or else is just what holds the leader's speed.
spec fn is_the_need(needed: Int, rider: Rider, before: Team, after: Team, road: Road) -> Bool {
  if before.conditions(rider, road) returns conditions {
    (speed, pace) = (before.cyclist(rider).speed, after.pace())
    keeps_up = not takes_more_than(needed, rider, conditions, speed, pace)
    just_holds = takes_more_than(needed - 1, rider, conditions, pace, pace)
      and not takes_more_than(needed, rider, conditions, pace, pace)
    takes_more_than(needed - 1, rider, conditions, speed, pace) and (keeps_up or just_holds)
  }
}

// `heard` has every wheel that the rider lost, up to the second `last`.
spec fn reports_until(heard: [Incident], race: Race, rider: Rider, last: Int) -> Bool {
  every second in 1..race.seconds.size {
    if second <= last and loses_wheel(rider, race.seconds[second - 1], race.seconds[second]) {
      any incident in heard {
        incident.rider == rider
          and incident.second == second
          and incident.change is :lost_the_wheel(_, _)
      }
    }
  }
}

spec fn loses_wheel(rider: Rider, before: Team, after: Team) -> Bool {
  after.is_dropped(rider) and not before.is_dropped(rider)
}
