// The words that rulebook.stet and the claims are written in. None of this runs, and none of it is
// a promise by itself. `returns` leaves out only an overflow, which would stop the race too.
import ./cyclist { is_beyond }
import ./plan { Tactics }
import ./riders { Rider, Watts }
import ./road { Millimeters, Road, Speed }
import ./rotation { Rotation }
import ./team { Team }
import ./timing { Milliseconds }

pub spec fn behind_spot(team: Team, rider: Rider, place: Int, road: Road, tactics: Tactics) -> Int {
  behind_leader = team.distance_of(team.leader()) - team.distance_of(rider)
  behind_leader - tactics.formation.setback(place, road.stretches[team.stretch].width)
}

// The spot that a dropped rider left comes after all those who were ahead of them in `order`, and
// are still in the line.
pub spec fn is_far_back(
  order: Rotation,
  team: Team,
  rider: Rider,
  road: Road,
  tactics: Tactics,
) -> Bool {
  every ahead: Rider {
    if order.place_of(ahead) < order.place_of(rider) and not team.is_dropped(ahead) {
      behind_spot(team, rider, team.rotation.place_of(ahead) + 1, road, tactics) > 10_000
    }
  }
}

pub spec fn fell_back_flat_out(before: Team, after: Team, rider: Rider) -> Bool {
  after.cyclist(rider).power == before.cyclist(rider).legs.power_left()
    and after.cyclist(rider).speed < after.pace()
}

pub spec fn cannot_keep_up(team: Team, rider: Rider, pace: Speed, road: Road) -> Bool {
  if team.conditions(rider, road) returns conditions {
    is_beyond(team.cyclist(rider), pace, conditions)
  }
}

// At this power, in their own conditions, the rider would ride the next second slower than this.
pub spec fn falls_short(team: Team, rider: Rider, power: Watts, speed: Int, road: Road) -> Bool {
  if team.conditions(rider, road) returns conditions {
    if team.cyclist(rider).push(power, conditions) returns ridden { ridden.speed < speed }
  }
}

// Flat out, the follower would match this speed, or still end the second up with their spot.
pub spec fn can_hold(team: Team, rider: Rider, speed: Int, road: Road, tactics: Tactics) -> Bool {
  opaque

  if team.stretch >= road.stretches.size { return false }
  all_they_have = team.cyclist(rider).legs.power_left()
  to_spot = speed + behind_spot(team, rider, team.rotation.place_of(rider), road, tactics)
  not falls_short(team, rider, all_they_have, speed, road)
    or not falls_short(team, rider, all_they_have, to_spot, road)
}

// The leader counts, so Off asks for nobody else.
pub spec fn chosen_number(tactics: Tactics) -> Int {
  match tactics.together {
    :off => 1
    :four => 4
    :five => 5
    :six => 6
  }
}

// That's enough to keep the chosen number, counting the leader, or everyone if the line is short.
pub spec fn enough_can_hold(team: Team, speed: Int, road: Road, tactics: Tactics) -> Bool {
  opaque

  holding = team.rotation.line[1..].count(rider => can_hold(team, rider, speed, road, tactics))
  1 + holding >= min(chosen_number(tactics), team.rotation.line.size)
}

// Each of the `length` seconds before this one was spent waiting.
pub spec fn has_waited(seconds: [Team], second: Int, length: Int) -> Bool {
  length < second <= seconds.size
    and every earlier in second - length..second { seconds[earlier].pacing.is_waiting() }
}

// The rider is short of the point until this very millisecond, and never again.
pub spec fn passes_at(
  seconds: [Team],
  rider: Rider,
  point: Millimeters,
  time: Milliseconds,
) -> Bool {
  end = (seconds.size - 1) * 1000
  0 < time <= end and every moment in 1..=end {
    has_reached(seconds, rider, point, moment) == (moment >= time)
  }
}

// Within a second, a rider goes at a steady speed.
pub spec fn has_reached(
  seconds: [Team],
  rider: Rider,
  point: Millimeters,
  moment: Milliseconds,
) -> Bool {
  require 0 < moment <= (seconds.size - 1) * 1000

  second = (moment - 1) / 1000
  speed = seconds[second + 1].cyclist(rider).speed
  seconds[second].distance_of(rider) * 1000 + speed * (moment - second * 1000) >= point * 1000
}
