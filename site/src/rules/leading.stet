// How fast the leader rides, and how they wait and ease to keep the team together.
import ./cyclist { Cyclist }
import ./following
import ./plan { Effort, Tactics, power_at }
import ./riders { Rider }
import ./road { Road, Speed }
import ./team { Team }

const waiting_effort: Effort = 50

// The leader's next second, and why it's slower than the plan's effort, if it is.
pub data Lead { cyclist: Cyclist, is_waiting: Bool, eases_for: Rider? }

// The greatest speed that a follower can hold for the next second.
data Limit { rider: Rider, speed: Speed }

pub fn lead(team: Team, road: Road, tactics: Tactics) -> Lead {
  leader = team.leader()
  (cyclist, conditions) = (team.cyclist(leader), team.conditions(leader, road))
  is_waiting = team.rotation.line.size < tactics.together.riders
  effort = if is_waiting { waiting_effort } else { tactics.effort }
  planned = cyclist.push(power_at(effort, leader), conditions)
  if limit_of_line(team, road, tactics) is some(limit) and limit.speed < planned.speed {
    return Lead {
      cyclist: cyclist.follow(limit.speed, conditions),
      is_waiting,
      eases_for: limit.rider,
    }
  }

  Lead { cyclist: planned, is_waiting, eases_for: none }
}

// The greatest speed that enough followers can hold, or none if the leader needs nobody. Of those
// who can hold just that speed, it names the one furthest back.
fn limit_of_line(team: Team, road: Road, tactics: Tactics) -> Limit? {
  needed = min(tactics.together.riders, team.rotation.line.size) - 1
  if needed == 0 { return none }

  limits = team.rotation.line[1..].map(rider => limit_of(team, rider, road, tactics))
  speed = limits.sorted_by(limit => -limit.speed)[needed - 1].speed
  limits.last_where(limit => limit.speed == speed)
}

// A rider who is ahead of their spot can afford to lose that much ground.
fn limit_of(team: Team, rider: Rider, road: Road, tactics: Tactics) -> Limit {
  cyclist = team.cyclist(rider)
  flat_out = cyclist.push(cyclist.legs.power_left(), team.conditions(rider, road))
  gap = following.gap(team, rider, tactics.formation, road.stretches[team.stretch].width)
  Limit { rider, speed: flat_out.speed + max(-gap, 0) }
}
