// The rules that every second of a race is proved to keep. Each compares the team `before` a second
// with the team `after` it. None of this runs, and riding.stet has the code.
import ./cyclist { earns_speed, is_beyond, pays_and_moves }
import ./leading { Pacing }
import ./plan { Tactics }
import ./riders { Rider, Watts }
import ./riding { line_up }
import ./road { Road, Speed }
import ./rotation { Rotation }
import ./team { Team }

// Each of the six rides the second once, wherever they are in the team.
pub spec fn rides_honestly(before: Team, after: Team) -> Bool {
  every rider: Rider { pays_and_moves(before.cyclist(rider), after.cyclist(rider)) }
}

// Each rides on the slope, and in the wind and shelter, that they had as the second began.
// Here and below, `returns` leaves out only an overflow, which would stop the race too.
pub spec fn feels_the_road(before: Team, after: Team, road: Road) -> Bool {
  opaque

  every rider: Rider {
    if before.conditions(rider, road) returns conditions {
      earns_speed(before.cyclist(rider), after.cyclist(rider), conditions)
    }
  }
}

// A follower who begins a second ahead of that second's leader is no further ahead when it ends.
pub spec fn nobody_rides_away(before: Team, after: Team) -> Bool {
  every rider: Rider {
    lead = before.distance_of(rider) - before.distance_of(after.leader())
    if not before.is_dropped(rider) and lead > 0 {
      after.distance_of(rider) - after.distance_of(after.leader()) <= lead
    }
  }
}

// Short of being flat out, a follower falls below the leader's speed only by drifting back, which
// sheds at most 20 cm/s more in a second than the leader does.
pub spec fn nobody_overbrakes(before: Team, after: Team) -> Bool {
  every rider: Rider {
    if not before.is_dropped(rider) and not fell_back_flat_out(before, after, rider) {
      gaining = before.cyclist(rider).speed - before.cyclist(after.leader()).speed
      after.cyclist(rider).speed - after.pace() >= min(0, gaining - 200)
    }
  }
}

// Whoever is newly dropped in `after` gave all that they had left, and still couldn't keep up.
pub spec fn drops_fairly(before: Team, after: Team) -> Bool {
  every rider: Rider {
    if after.is_dropped(rider) and not before.is_dropped(rider) {
      fell_back_flat_out(before, after, rider)
    }
  }
}

// For whoever is newly dropped, the leader's speed took more power than they had left, on their own
// slope and in their own wind and shelter.
pub spec fn drops_only_the_outpaced(before: Team, after: Team, road: Road) -> Bool {
  every rider: Rider {
    if after.is_dropped(rider) and not before.is_dropped(rider) {
      cannot_keep_up(before, rider, after.pace(), road)
    }
  }
}

pub spec fn cannot_keep_up(team: Team, rider: Rider, pace: Speed, road: Road) -> Bool {
  if team.conditions(rider, road) returns conditions {
    is_beyond(team.cyclist(rider), pace, conditions)
  }
}

// Nobody is left in the line who is over 10 m behind their spot, flat out and still losing ground.
pub spec fn drops_promptly(before: Team, after: Team, road: Road, plan: [Tactics]) -> Bool {
  after.stretch < min(plan.size, road.stretches.size) and every rider in after.rotation.line {
    if fell_back_flat_out(before, after, rider) {
      place = after.rotation.place_of(rider)
      behind_spot(after, rider, place, road, plan[after.stretch]) <= 10_000
    }
  }
}

// Nobody is dropped within 10 m of their spot.
pub spec fn drops_only_far_back(before: Team, after: Team, road: Road, plan: [Tactics]) -> Bool {
  after.stretch < min(plan.size, road.stretches.size)
    and if line_up(before, road, plan) returns lined_up {
      every rider: Rider {
        if after.is_dropped(rider) and not before.is_dropped(rider) {
          is_far_back(lined_up.rotation, after, rider, road, plan[after.stretch])
        }
      }
    }
}

// The spot that a dropped rider left comes after all those who were ahead of them in `order`, and
// are still in the line.
pub spec fn is_far_back(
  order: Rotation,
  team: Team,
  rider: Rider,
  road: Road,
  tactics: Tactics,
) -> Bool {
  every ahead: Rider {
    if order.place_of(ahead) < order.place_of(rider) and not team.is_dropped(ahead) {
      behind_spot(team, rider, team.rotation.place_of(ahead) + 1, road, tactics) > 10_000
    }
  }
}

pub spec fn behind_spot(team: Team, rider: Rider, place: Int, road: Road, tactics: Tactics) -> Int {
  behind_leader = team.distance_of(team.leader()) - team.distance_of(rider)
  behind_leader - tactics.formation.setback(place, road.stretches[team.stretch].width)
}

pub spec fn fell_back_flat_out(before: Team, after: Team, rider: Rider) -> Bool {
  after.cyclist(rider).power == before.cyclist(rider).legs.power_left()
    and after.cyclist(rider).speed < after.pace()
}

// Nobody in the line who is at or behind their spot loses ground if they can help it.
pub spec fn holds_on(before: Team, after: Team, road: Road, tactics: Tactics) -> Bool {
  every rider: Rider {
    if before.stretch < road.stretches.size
        and not before.is_dropped(rider)
        and behind_spot(before, rider, before.rotation.place_of(rider), road, tactics) >= 0
        and after.cyclist(rider).speed < after.pace() {
      cannot_keep_up(before, rider, after.pace(), road)
    }
  }
}

// The leader counts, so Off asks for nobody else.
pub spec fn chosen_number(tactics: Tactics) -> Int {
  match tactics.together {
    :off => 1
    :four => 4
    :five => 5
    :six => 6
  }
}

// The line never ends a second with fewer than the chosen number, or than it began with if that was
// fewer.
pub spec fn stays_together(before: Team, after: Team, plan: [Tactics]) -> Bool {
  after.stretch < plan.size
    and after.rotation.line.size
      >= min(chosen_number(plan[after.stretch]), before.rotation.line.size)
}

// The leader waits and eases as the stretch's tactics say, and the team's marks tell when.
pub spec fn leads_as_told(before: Team, after: Team, road: Road, plan: [Tactics]) -> Bool {
  after.stretch < min(plan.size, road.stretches.size)
    and if line_up(before, road, plan) returns lined_up {
      sets_the_pace(lined_up, after, road, plan[after.stretch])
    }
}

pub spec fn sets_the_pace(lined_up: Team, after: Team, road: Road, tactics: Tactics) -> Bool {
  leading = after.cyclist(lined_up.leader())
  after.leader() == lined_up.leader()
    and enough_can_hold(lined_up, leading.speed, road, tactics)
    and holds_nothing_back(lined_up, leading.speed, leading.power, after.pacing, road, tactics)
}

// The team gives up a wait of 60 seconds or more if the line is short but has four. That lasts just
// to the end of the stretch, and otherwise a short line waits.
pub spec fn waits_as_told(before: Team, after: Team, tactics: Tactics) -> Bool {
  is_short = before.rotation.line.size < chosen_number(tactics)
  waited = if before.pacing.wait is :waiting(seconds) { seconds } else { 0 }
  gives_up = waited >= 60 and is_short and before.rotation.line.size >= 4
  has_given_up = gives_up or before.pacing.wait == :given_up(after.stretch)
  match after.pacing.wait {
    :racing => not is_short and not has_given_up
    :waiting(seconds) => is_short and not has_given_up and seconds == waited + 1
    :given_up(stretch) => has_given_up and stretch == after.stretch
  }
}

// The leader rides at the planned effort, which is 50% in a wait. Or else they go slower, at just
// the limit of the follower whom they ease for, and too few could hold anything faster.
pub spec fn holds_nothing_back(
  team: Team,
  pace: Speed,
  power: Int,
  pacing: Pacing,
  road: Road,
  tactics: Tactics,
) -> Bool {
  opaque

  leader = team.leader()
  effort = if pacing.wait is :waiting(_) { 50 } else { tactics.effort }
  asked = leader.threshold * effort / 100
  if pacing.eases_for is some(rider) {
    not falls_short(team, leader, asked, pace + 1, road)
      and team.rotation.line[1..].has(rider)
      and can_hold(team, rider, pace, road, tactics)
      and not can_hold(team, rider, pace + 1, road, tactics)
      and every faster: Speed {
        if faster > pace { not enough_can_hold(team, faster, road, tactics) }
      }
  } else {
    not falls_short(team, leader, asked, pace, road)
      and falls_short(team, leader, asked, pace + 1, road)
      and power == min(asked, team.cyclist(leader).legs.power_left())
  }
}

// That's enough to keep the chosen number, counting the leader, or everyone if the line is short.
pub spec fn enough_can_hold(team: Team, speed: Int, road: Road, tactics: Tactics) -> Bool {
  opaque

  holding = team.rotation.line[1..].count(rider => can_hold(team, rider, speed, road, tactics))
  1 + holding >= min(chosen_number(tactics), team.rotation.line.size)
}

// Flat out, the follower would match this speed, or still end the second up with their spot.
pub spec fn can_hold(team: Team, rider: Rider, speed: Int, road: Road, tactics: Tactics) -> Bool {
  opaque

  if team.stretch >= road.stretches.size { return false }
  all_they_have = team.cyclist(rider).legs.power_left()
  to_spot = speed + behind_spot(team, rider, team.rotation.place_of(rider), road, tactics)
  not falls_short(team, rider, all_they_have, speed, road)
    or not falls_short(team, rider, all_they_have, to_spot, road)
}

// At this power, in their own conditions, the rider would ride the next second slower than this.
pub spec fn falls_short(team: Team, rider: Rider, power: Watts, speed: Int, road: Road) -> Bool {
  if team.conditions(rider, road) returns conditions {
    if team.cyclist(rider).push(power, conditions) returns ridden { ridden.speed < speed }
  }
}

// A follower at or behind their spot matches the leader's speed whenever they would flat out.
pub spec fn gives_chase(before: Team, after: Team, road: Road, tactics: Tactics) -> Bool {
  every rider: Rider {
    if before.stretch < road.stretches.size
        and not before.is_dropped(rider)
        and behind_spot(before, rider, before.rotation.place_of(rider), road, tactics) >= 0
        and after.cyclist(rider).speed < after.pace() {
      falls_short(before, rider, before.cyclist(rider).legs.power_left(), after.pace(), road)
    }
  }
}
