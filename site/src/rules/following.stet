// Where a rider in the line tries to be, and how they try to get there.
import ./cyclist { Cyclist, earns_speed, is_beyond, pays_and_moves }
import ./formation { Formation, gutter, passing_room }
import ./physics { Conditions }
import ./riders { Rider }
import ./road { Millimeters, Speed, Width }
import ./team { Team }

// How much faster than the team a rider goes to close a gap, and how much slower to drift back.
const closing_speed = 500
const drifting_speed = 1000

// The most that a rider changes that difference by in a second.
const nudge = 200

// Near their spot, a rider aims to be in it this many seconds later.
const settling_seconds = 4

// How far the rider is behind their spot. It's negative for one who is still drifting back to it.
pub fn gap(team: Team, rider: Rider, formation: Formation, width: Width) -> Millimeters {
  spot = formation.spot(team.rotation.place_of(rider), width)
  team.distance_of(team.leader()) + spot.along - team.distance_of(rider)
}

// The cyclist's next second, in which the leader goes from `last_pace` to `pace`.
pub fn hold_spot(
  cyclist: Cyclist,
  conditions: Conditions,
  gap: Millimeters,
  last_pace: Speed,
  pace: Speed,
) -> Cyclist {
  claim pays_and_moves(cyclist, result)
  claim earns_speed(cyclist, result, conditions)

  // Nobody lets a gap grow while they have power to spare.
  claim if gap >= 0 and result.speed < pace {
    result == cyclist.push(cyclist.legs.power_left(), conditions)
  }

  claim if gap >= 0 and result.speed < pace { is_beyond(cyclist, pace, conditions) }

  gaining = cyclist.speed - last_pace
  ideal = (gap / settling_seconds).clamp(-drifting_speed, closing_speed)
  smooth = ideal.clamp(gaining - nudge, gaining + nudge)
  wanted = pace + if gap >= 0 { max(smooth, 0) } else { smooth }
  cyclist.follow(max(wanted, 0), conditions)
}

// Where across the road each rider in the line steers for. A rider moves out a lane for anyone who
// belongs in front of them and isn't there yet, which is how a leader swings off.
pub fn lines_to_take(team: Team, formation: Formation, width: Width) -> List<(Rider, Millimeters)> {
  var lanes = List<(Rider, Int)>()
  for rider in team.rotation.line {
    clear_ahead = team.distance_of(rider) + formation.back / 2
    passing = lanes.filter(((other, _)) => team.distance_of(other) < clear_ahead)
    lanes.push((rider, passing.map(((_, lane)) => lane + 1).max() else 0))
  }

  lanes.map(((rider, lane)) => {
    in_line = formation.across_at(team.distance_of(rider) - team.distance_of(team.leader()), width)
    across = in_line + lane * formation.open_side() * passing_room
    (rider, across.clamp(-gutter(width), gutter(width)))
  })
}
