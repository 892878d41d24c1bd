// The rules that every second of a race is proved to keep. Each compares the team `before` a second
// with the team `after` it. None of this runs, and riding.stet has the code.
import ./cyclist { earns_speed, is_beyond, pays_and_moves }
import ./plan { Tactics }
import ./riders { Rider }
import ./riding { line_up }
import ./road { Road, Speed }
import ./rotation { Rotation }
import ./team { Team }

// Each of the six rides the second once, wherever they are in the team.
pub spec fn rides_honestly(before: Team, after: Team) -> Bool {
  every rider: Rider { pays_and_moves(before.cyclist(rider), after.cyclist(rider)) }
}

// Each rides on the slope, and in the wind and shelter, that they had as the second began.
// Here and below, `returns` leaves out only an overflow, which would stop the race too.
pub spec fn feels_the_road(before: Team, after: Team, road: Road) -> Bool {
  opaque

  every rider: Rider {
    if before.conditions(rider, road) returns conditions {
      earns_speed(before.cyclist(rider), after.cyclist(rider), conditions)
    }
  }
}

// A follower who begins a second ahead of that second's leader is no further ahead when it ends.
pub spec fn nobody_rides_away(before: Team, after: Team) -> Bool {
  every rider: Rider {
    lead = before.distance_of(rider) - before.distance_of(after.leader())
    if not before.is_dropped(rider) and lead > 0 {
      after.distance_of(rider) - after.distance_of(after.leader()) <= lead
    }
  }
}

// Short of being flat out, a follower falls below the leader's speed only by drifting back, which
// sheds at most 20 cm/s more in a second than the leader does.
pub spec fn nobody_overbrakes(before: Team, after: Team) -> Bool {
  every rider: Rider {
    if not before.is_dropped(rider) and not fell_back_flat_out(before, after, rider) {
      gaining = before.cyclist(rider).speed - before.cyclist(after.leader()).speed
      after.cyclist(rider).speed - after.pace() >= min(0, gaining - 200)
    }
  }
}

// Whoever is newly dropped in `after` gave all that they had left, and still couldn't keep up.
pub spec fn drops_fairly(before: Team, after: Team) -> Bool {
  every rider: Rider {
    if after.is_dropped(rider) and not before.is_dropped(rider) {
      fell_back_flat_out(before, after, rider)
    }
  }
}

// For whoever is newly dropped, the leader's speed took more power than they had left, on their own
// slope and in their own wind and shelter.
pub spec fn drops_only_the_outpaced(before: Team, after: Team, road: Road) -> Bool {
  every rider: Rider {
    if after.is_dropped(rider) and not before.is_dropped(rider) {
      cannot_keep_up(before, rider, after.pace(), road)
    }
  }
}

pub spec fn cannot_keep_up(team: Team, rider: Rider, pace: Speed, road: Road) -> Bool {
  if team.conditions(rider, road) returns conditions {
    is_beyond(team.cyclist(rider), pace, conditions)
  }
}

// Nobody is left in the line who is over 10 m behind their spot, flat out and still losing ground.
pub spec fn drops_promptly(before: Team, after: Team, road: Road, plan: [Tactics]) -> Bool {
  after.stretch < min(plan.size, road.stretches.size) and every rider in after.rotation.line {
    if fell_back_flat_out(before, after, rider) {
      place = after.rotation.place_of(rider)
      behind_spot(after, rider, place, road, plan[after.stretch]) <= 10_000
    }
  }
}

// Nobody is dropped within 10 m of their spot.
pub spec fn drops_only_far_back(before: Team, after: Team, road: Road, plan: [Tactics]) -> Bool {
  after.stretch < min(plan.size, road.stretches.size)
    and if line_up(before, road, plan) returns lined_up {
      every rider: Rider {
        if after.is_dropped(rider) and not before.is_dropped(rider) {
          is_far_back(lined_up.rotation, after, rider, road, plan[after.stretch])
        }
      }
    }
}

// The spot that a dropped rider left comes after all those who were ahead of them in `order`, and
// are still in the line.
pub spec fn is_far_back(
  order: Rotation,
  team: Team,
  rider: Rider,
  road: Road,
  tactics: Tactics,
) -> Bool {
  every ahead: Rider {
    if order.place_of(ahead) < order.place_of(rider) and not team.is_dropped(ahead) {
      behind_spot(team, rider, team.rotation.place_of(ahead) + 1, road, tactics) > 10_000
    }
  }
}

pub spec fn behind_spot(team: Team, rider: Rider, place: Int, road: Road, tactics: Tactics) -> Int {
  behind_leader = team.distance_of(team.leader()) - team.distance_of(rider)
  behind_leader - tactics.formation.setback(place, road.stretches[team.stretch].width)
}

pub spec fn fell_back_flat_out(before: Team, after: Team, rider: Rider) -> Bool {
  after.cyclist(rider).power == before.cyclist(rider).legs.power_left()
    and after.cyclist(rider).speed < after.pace()
}

// Nobody in the line who is at or behind their spot loses ground if they can help it.
pub spec fn holds_on(before: Team, after: Team, road: Road, tactics: Tactics) -> Bool {
  every rider: Rider {
    if before.stretch < road.stretches.size
        and not before.is_dropped(rider)
        and behind_spot(before, rider, before.rotation.place_of(rider), road, tactics) >= 0
        and after.cyclist(rider).speed < after.pace() {
      cannot_keep_up(before, rider, after.pace(), road)
    }
  }
}
