// The rules that every race is proved to keep, in the order that README.md gives them. Most compare
// the team `before` a second with the team `after` it. None of this runs: riding.stet has the code,
// and terms.stet says what the words mean.
import ./cyclist { earns_speed, pays_and_moves }
import ./leading { Pacing }
import ./plan { Tactics }
import ./riders { Rider }
import ./riding { line_up }
import ./road { Road, Speed }
import ./team { Team }
import ./terms {
  behind_spot, can_hold, cannot_keep_up, chosen_number, enough_can_hold, falls_short,
  fell_back_flat_out, has_waited, is_far_back,
}

pub spec fn is_by_the_book(seconds: [Team], road: Road, plan: [Tactics]) -> Bool {
  seconds.size >= 1 and starts_fresh(seconds[0]) and every second in 1..seconds.size {
    keeps_the_rules(seconds[second - 1], seconds[second], road, plan)
  }
}

pub spec fn keeps_the_rules(before: Team, after: Team, road: Road, plan: [Tactics]) -> Bool {
  if after.stretch >= min(plan.size, road.stretches.size) { return false }
  tactics = plan[after.stretch]
  riders_pay_for_their_speed(before, after, road)
    and nobody_rides_away(before, after)
    and dropped_just_when_outpaced(before, after, road, plan)
    and line_keeps_its_number(before, after, tactics)
    and waits_and_gives_up_on_time(before, after, tactics)
    and if line_up(before, road, plan) returns lined_up {
      leader_eases_just_enough(lined_up, after, road, tactics)
    }
}

// Everyone is in the line, fresh and at a walk, on the start line or at most five wheels behind it.
pub spec fn starts_fresh(team: Team) -> Bool {
  team.rotation.dropped.is_empty() and team.pacing.wait == :racing and every rider: Rider {
    cyclist = team.cyclist(rider)
    cyclist.legs.reserve == rider.reserve
      and not cyclist.legs.is_cracked
      and cyclist.speed == 1000
      and -10_500 <= team.distance_of(rider) <= 0
  }
}

// Each of the six rides the second once, on the slope, and in the wind and shelter, that they had
// as it began.
pub spec fn riders_pay_for_their_speed(before: Team, after: Team, road: Road) -> Bool {
  every rider: Rider {
    pays_and_moves(before.cyclist(rider), after.cyclist(rider))
      and if before.conditions(rider, road) returns conditions {
        earns_speed(before.cyclist(rider), after.cyclist(rider), conditions)
      }
  }
}

// A follower who begins a second ahead of that second's leader is no further ahead when it ends.
// Nor does anyone brake harder than that takes: short of being flat out, a follower falls below the
// leader's speed only by drifting back, which sheds at most 20 cm/s more than the leader does.
pub spec fn nobody_rides_away(before: Team, after: Team) -> Bool {
  every rider: Rider {
    lead = before.distance_of(rider) - before.distance_of(after.leader())
    gaining = before.cyclist(rider).speed - before.cyclist(after.leader()).speed
    gains_nothing = after.distance_of(rider) - after.distance_of(after.leader()) <= lead
    slows_gently = after.cyclist(rider).speed - after.pace() >= min(0, gaining - 200)
    if not before.is_dropped(rider) {
      (lead <= 0 or gains_nothing) and (slows_gently or fell_back_flat_out(before, after, rider))
    }
  }
}

// Whoever is newly dropped was flat out, still lost ground, and is over 10 m behind their spot. The
// leader's speed took more power than they had left, in their own conditions. And nobody who is
// flat out, losing ground and that far back is left in the line.
pub spec fn dropped_just_when_outpaced(
  before: Team,
  after: Team,
  road: Road,
  plan: [Tactics],
) -> Bool {
  if after.stretch >= min(plan.size, road.stretches.size) { return false }
  tactics = plan[after.stretch]
  every rider: Rider {
    if after.rotation.line.has(rider) {
      not fell_back_flat_out(before, after, rider)
        or behind_spot(after, rider, after.rotation.place_of(rider), road, tactics) <= 10_000
    } else if not before.is_dropped(rider) {
      fell_back_flat_out(before, after, rider)
        and cannot_keep_up(before, rider, after.pace(), road)
        and if line_up(before, road, plan) returns lined_up {
          is_far_back(lined_up.rotation, after, rider, road, tactics)
        }
    }
  }
}

// The line never ends a second with fewer than the chosen number, or than it began with if that was
// fewer.
pub spec fn line_keeps_its_number(before: Team, after: Team, tactics: Tactics) -> Bool {
  after.rotation.line.size >= min(chosen_number(tactics), before.rotation.line.size)
}

// The team gives up a wait of 60 seconds or more if the line is short but has four. That lasts just
// to the end of the stretch, and otherwise a short line waits.
pub spec fn waits_and_gives_up_on_time(before: Team, after: Team, tactics: Tactics) -> Bool {
  is_short = before.rotation.line.size < chosen_number(tactics)
  waited = if before.pacing.wait is :waiting(seconds) { seconds } else { 0 }
  gives_up = waited >= 60 and is_short and before.rotation.line.size >= 4
  has_given_up = gives_up or before.pacing.wait == :given_up(after.stretch)
  match after.pacing.wait {
    :racing => not is_short and not has_given_up
    :waiting(seconds) => is_short and not has_given_up and seconds == waited + 1
    :given_up(stretch) => has_given_up and stretch == after.stretch
  }
}

// So over a whole race, no wait goes on past a minute with four in the line, and none is given up
// any sooner.
pub spec fn waits_a_minute(seconds: [Team], second: Int) -> Bool {
  require 0 < second < seconds.size

  (before, after) = (seconds[second - 1], seconds[second])
  if has_waited(seconds, second, 60) {
    before.rotation.line.size < 4 or not after.pacing.is_waiting()
  } else {
    not after.pacing.has_given_up()
      or (before.pacing.has_given_up() and after.stretch == before.stretch)
  }
}

// And a team that has given up begins and ends each second with the four that the clock needs.
pub spec fn races_on_with_four(seconds: [Team], second: Int) -> Bool {
  require 0 < second < seconds.size

  if seconds[second].pacing.has_given_up() {
    seconds[second - 1].rotation.line.size >= 4 and seconds[second].rotation.line.size >= 4
  }
}

// Enough followers can hold the leader's speed, and the leader gives up no more than that takes.
pub spec fn leader_eases_just_enough(
  lined_up: Team,
  after: Team,
  road: Road,
  tactics: Tactics,
) -> Bool {
  leading = after.cyclist(lined_up.leader())
  after.leader() == lined_up.leader()
    and enough_can_hold(lined_up, leading.speed, road, tactics)
    and holds_nothing_back(lined_up, leading.speed, leading.power, after.pacing, road, tactics)
}

// The leader rides at the planned effort, which is 50% in a wait. Or else they go slower, at just
// the limit of the follower whom they ease for, and too few could hold anything faster.
pub spec fn holds_nothing_back(
  team: Team,
  pace: Speed,
  power: Int,
  pacing: Pacing,
  road: Road,
  tactics: Tactics,
) -> Bool {
  opaque

  leader = team.leader()
  effort = if pacing.wait is :waiting(_) { 50 } else { tactics.effort }
  asked = leader.threshold * effort / 100
  if pacing.eases_for is some(rider) {
    not falls_short(team, leader, asked, pace + 1, road)
      and team.rotation.line[1..].has(rider)
      and can_hold(team, rider, pace, road, tactics)
      and not can_hold(team, rider, pace + 1, road, tactics)
      and every faster: Speed {
        if faster > pace { not enough_can_hold(team, faster, road, tactics) }
      }
  } else {
    not falls_short(team, leader, asked, pace, road)
      and falls_short(team, leader, asked, pace + 1, road)
      and power == min(asked, team.cyclist(leader).legs.power_left())
  }
}
