// Keep together: when the team waits, when it gives up, and how fast that lets the leader ride.
import ./cyclist { Cyclist, earns_speed, pays_and_moves, slower_is_in_reach, walking_pace }
import ./following
import ./plan { Effort, Tactics, power_at }
import ./riders { Rider }
import ./road { Road, Speed }
import ./rulebook { holds_nothing_back }
import ./team { Team }
import ./terms { can_hold, enough_can_hold }
import ./timing { counting_place }

const waiting_effort: Effort = 50

// The seconds that a wait gets before it may be given up.
const patience = 60

// A wait counts its `seconds` from one stretch into the next, but is given up for one `stretch`.
pub type Wait = racing | waiting(seconds: Int) | given_up(stretch: Size)

// What Keep together did in one second. The team can ease whatever has become of its wait.
pub data Pacing { wait: Wait = :racing, eases_for: Rider? = none }

pub fn Pacing.is_waiting(self) -> Bool { @wait is :waiting(_) }

pub fn Pacing.has_given_up(self) -> Bool { @wait is :given_up(_) }

pub type HeldBack = waiting | easing(Rider)

// Why the leader rode below the stretch's effort, if they did. A second of both counts as waiting.
pub fn Pacing.held_back(self) -> HeldBack? {
  if @is_waiting() { return :waiting }
  :easing(try @eases_for)
}

// The leader's next second.
pub data Lead { cyclist: Cyclist, pacing: Pacing }

// The greatest speed that a follower can hold for the next second.
data Limit { rider: Rider, speed: Speed }

pub fn lead(team: Team, road: Road, tactics: Tactics) -> Lead {
  proved require team.stretch < road.stretches.size
  claim pays_and_moves(team.cyclist(team.leader()), result.cyclist)
  claim earns_speed(
    team.cyclist(team.leader()),
    result.cyclist,
    team.conditions(team.leader(), road),
  )
  claim result.pacing.wait == next_wait(team, tactics)
  claim enough_can_hold(team, result.cyclist.speed, road, tactics)
  claim holds_nothing_back(
    team, result.cyclist.speed, result.cyclist.power, result.pacing, road, tactics,
  )

  leader = team.leader()
  (cyclist, conditions) = (team.cyclist(leader), team.conditions(leader, road))
  wait = next_wait(team, tactics)
  effort = if wait is :waiting(_) { waiting_effort } else { tactics.effort }
  planned = cyclist.push(power_at(effort, leader), conditions)
  if limit_of_line(team, road, tactics) is some(limit) and limit.speed < planned.speed {
    proof slower_is_in_reach(cyclist, power_at(effort, leader), limit.speed, conditions)
    return Lead {
      cyclist: cyclist.follow(limit.speed, conditions),
      pacing: Pacing { wait, eases_for: limit.rider },
    }
  }

  Lead { cyclist: planned, pacing: Pacing { wait } }
}

// A wait that isn't working is given up, once the line has the riders that the clock needs.
fn next_wait(team: Team, tactics: Tactics) -> Wait {
  (last, riders) = (team.pacing.wait, team.rotation.line.size)
  if last == :given_up(team.stretch) { return last }
  if riders >= tactics.together.riders { return :racing }
  waited = if last is :waiting(seconds) { seconds } else { 0 }
  if waited >= patience and riders >= counting_place { return :given_up(team.stretch) }
  :waiting(waited + 1)
}

// The greatest speed that enough followers can hold, or none if the leader needs nobody. Of those
// who can hold just that speed, it names the one furthest back.
fn limit_of_line(team: Team, road: Road, tactics: Tactics) -> Limit? {
  proved require team.stretch < road.stretches.size
  claim every speed: Speed {
    enough_can_hold(team, speed, road, tactics)
      == if result is some(limit) { speed <= limit.speed } else { true }
  }

  claim if result is some(limit) {
    team.rotation.line[1..].has(limit.rider) and is_limit(limit, team, road, tactics)
  }

  needed = min(tactics.together.riders, team.rotation.line.size) - 1
  if needed == 0 { return none }

  limits = team.rotation.line[1..].map(rider => limit_of(team, rider, road, tactics))
  pace = nth_fastest(limits, needed)
  prove every speed: Speed {
    limits.count(limit => limit.speed >= speed)
      == team.rotation.line[1..].count(rider => can_hold(team, rider, speed, road, tactics))
  }

  limits.last_where(limit => limit.speed == pace)
}

fn nth_fastest(limits: [Limit], nth: Int) -> Speed {
  proved require 1 <= nth <= limits.size
  claim any limit in limits { limit.speed == result }
  claim every speed: Speed {
    (limits.count(limit => limit.speed >= speed) >= nth) == (speed <= result)
  }

  order = limits.sorted_by(limit => -limit.speed)
  pace = order[nth - 1].speed
  prove every speed: Speed {
    (order.count(limit => limit.speed >= speed) >= nth) == (speed <= pace)
  } by {
    if speed <= pace {
      prove order[..nth].count(limit => limit.speed >= speed) == nth
    } else {
      prove order[nth - 1..].count(limit => limit.speed >= speed) == 0
    }
  }

  pace
}

// A rider who is ahead of their spot can afford to lose that much ground.
fn limit_of(team: Team, rider: Rider, road: Road, tactics: Tactics) -> Limit {
  claim result.rider == rider and is_limit(result, team, road, tactics)

  cyclist = team.cyclist(rider)
  flat_out = cyclist.push(cyclist.legs.power_left(), team.conditions(rider, road))
  gap = following.gap(team, rider, tactics.formation, road.stretches[team.stretch].width)
  Limit { rider, speed: flat_out.speed + max(-gap, 0) }
}

spec fn is_limit(limit: Limit, team: Team, road: Road, tactics: Tactics) -> Bool {
  limit.speed >= walking_pace and every speed: Speed {
    can_hold(team, limit.rider, speed, road, tactics) == (speed <= limit.speed)
  }
}
