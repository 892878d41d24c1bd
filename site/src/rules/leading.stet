// How fast the leader rides, and how they wait and ease to keep the team together.
import ./cyclist { Cyclist, earns_speed, pays_and_moves, slower_is_in_reach, walking_pace }
import ./following
import ./plan { Effort, Tactics, power_at }
import ./riders { Rider }
import ./road { Road, Speed }
import ./rulebook { can_hold, enough_can_hold, holds_nothing_back, must_wait }
import ./team { Team }

const waiting_effort: Effort = 50

// The leader's next second, and why it's slower than the plan's effort, if it is.
pub data Lead { cyclist: Cyclist, is_waiting: Bool, eases_for: Rider? }

// The greatest speed that a follower can hold for the next second.
data Limit { rider: Rider, speed: Speed }

pub fn lead(team: Team, road: Road, tactics: Tactics) -> Lead {
  proved require team.stretch < road.stretches.size
  claim pays_and_moves(team.cyclist(team.leader()), result.cyclist)
  claim earns_speed(
    team.cyclist(team.leader()),
    result.cyclist,
    team.conditions(team.leader(), road),
  )
  claim result.is_waiting == must_wait(team, tactics)
  claim enough_can_hold(team, result.cyclist.speed, road, tactics)
  claim holds_nothing_back(
    team, result.cyclist.speed, result.cyclist.power, result.eases_for, road, tactics,
  )

  leader = team.leader()
  (cyclist, conditions) = (team.cyclist(leader), team.conditions(leader, road))
  is_waiting = team.rotation.line.size < tactics.together.riders and not team.has_given_up
  effort = if is_waiting { waiting_effort } else { tactics.effort }
  planned = cyclist.push(power_at(effort, leader), conditions)
  if limit_of_line(team, road, tactics) is some(limit) and limit.speed < planned.speed {
    proof slower_is_in_reach(cyclist, power_at(effort, leader), limit.speed, conditions)
    return Lead {
      cyclist: cyclist.follow(limit.speed, conditions),
      is_waiting,
      eases_for: limit.rider,
    }
  }

  Lead { cyclist: planned, is_waiting, eases_for: none }
}

// The greatest speed that enough followers can hold, or none if the leader needs nobody. Of those
// who can hold just that speed, it names the one furthest back.
fn limit_of_line(team: Team, road: Road, tactics: Tactics) -> Limit? {
  proved require team.stretch < road.stretches.size
  claim every speed: Speed {
    enough_can_hold(team, speed, road, tactics)
      == if result is some(limit) { speed <= limit.speed } else { true }
  }

  claim if result is some(limit) {
    team.rotation.line[1..].has(limit.rider) and is_limit(limit, team, road, tactics)
  }

  needed = min(tactics.together.riders, team.rotation.line.size) - 1
  if needed == 0 { return none }

  limits = team.rotation.line[1..].map(rider => limit_of(team, rider, road, tactics))
  pace = nth_fastest(limits, needed)
  prove every speed: Speed {
    limits.count(limit => limit.speed >= speed)
      == team.rotation.line[1..].count(rider => can_hold(team, rider, speed, road, tactics))
  }

  limits.last_where(limit => limit.speed == pace)
}

fn nth_fastest(limits: [Limit], nth: Int) -> Speed {
  proved require 1 <= nth <= limits.size
  claim any limit in limits { limit.speed == result }
  claim every speed: Speed {
    (limits.count(limit => limit.speed >= speed) >= nth) == (speed <= result)
  }

  order = limits.sorted_by(limit => -limit.speed)
  pace = order[nth - 1].speed
  prove every speed: Speed {
    (order.count(limit => limit.speed >= speed) >= nth) == (speed <= pace)
  } by {
    if speed <= pace {
      prove order[..nth].count(limit => limit.speed >= speed) == nth
    } else {
      prove order[nth - 1..].count(limit => limit.speed >= speed) == 0
    }
  }

  pace
}

// A rider who is ahead of their spot can afford to lose that much ground.
fn limit_of(team: Team, rider: Rider, road: Road, tactics: Tactics) -> Limit {
  claim result.rider == rider and is_limit(result, team, road, tactics)

  cyclist = team.cyclist(rider)
  flat_out = cyclist.push(cyclist.legs.power_left(), team.conditions(rider, road))
  gap = following.gap(team, rider, tactics.formation, road.stretches[team.stretch].width)
  Limit { rider, speed: flat_out.speed + max(-gap, 0) }
}

spec fn is_limit(limit: Limit, team: Team, road: Road, tactics: Tactics) -> Bool {
  limit.speed >= walking_pace and every speed: Speed {
    can_hold(team, limit.rider, speed, road, tactics) == (speed <= limit.speed)
  }
}
