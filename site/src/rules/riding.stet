// One second of the race: the team changes its order, rides, and sees who is still there.
import ./cyclist { Cyclist, earns_speed, is_beyond, only_steers, pays_and_moves, walking_pace }
import ./following
import ./leading
import ./physics { Conditions }
import ./plan { Tactics }
import ./riders { PerRider, Rider }
import ./road { Road, Speed }
import ./rotation { Rotation }
import ./rulebook {
  keeps_the_rules, leader_eases_just_enough, nobody_rides_away, riders_pay_for_their_speed,
  waits_and_gives_up_on_time,
}
import ./team { Team, duty }
import ./terms {
  behind_spot, can_hold, cannot_keep_up, chosen_number, enough_can_hold, falls_short,
  fell_back_flat_out, is_far_back,
}

part proofs/riding

// A rider who is this far behind their spot has no shelter left to hold on to. One who has been
// dropped has to come a good deal closer than that to be part of the line again.
const dropping_gap = 10_000
const rejoining_gap = 3000

// The turn of a rider who was told to sit on, when nobody else is fit to lead.
const emergency_turn = 20

pub fn next_second(before: Team, road: Road, plan: [Tactics]) -> Team {
  claim keeps_the_rules(before, result, road, plan)

  var team = line_up(before, road, plan)
  spec lined_up = team
  tactics = plan[team.stretch]
  pedal(edit team, road, tactics)
  spec pedaled = team
  steer(edit team, road, tactics)
  take_back(edit team, road, tactics)
  after = drop_stragglers(before, team, road, tactics)

  proof only_pedaling_counts(before, lined_up, pedaled, after, road)
  proof rejoining_moves_no_spot(lined_up.rotation, team.rotation, after, road, tactics)
  prove every rider: Rider {
    if after.is_dropped(rider) and not before.is_dropped(rider) {
      cannot_keep_up(before, rider, after.pace(), road)
        and not can_hold(lined_up, rider, after.pace(), road, tactics)
    }
  } by {
    if after.is_dropped(rider) and not before.is_dropped(rider) {
      was_outpaced(before, lined_up, pedaled, after, rider, road, tactics)
    }
  }

  proof holders_keep_the_number(lined_up, after, road, tactics)
  after
}

// The team in the order that it will ride the next second in.
pub fn line_up(before: Team, road: Road, plan: [Tactics]) -> Team {
  claim result.cyclists == before.cyclists and result.rotation.dropped == before.rotation.dropped

  var team = before
  enter_stretch(edit team, road, plan)
  take_turns(edit team, plan[team.stretch])
  team
}

// When the leader reaches a new stretch, the team takes up its order.
fn enter_stretch(edit team: Team, road: Road, plan: [Tactics]) {
  reached = road.index_at(team.distance_of(team.leader()))
  if reached <= team.stretch { return }
  team.stretch = reached
  team.turn_seconds = 0
  team.rotation.arrange(rider => plan[reached].place_of(rider))
}

// A turn ends when its time is up, or sooner if somebody is fitter to lead.
fn take_turns(edit team: Team, tactics: Tactics) {
  leader = team.leader()
  turn = if tactics.turn_of(leader) > 0 { tactics.turn_of(leader) } else { emergency_turn }
  is_turn_over = team.turn_seconds >= turn
  if is_turn_over { team.rotation.swing_off() }

  duties = team.cyclists.map(cyclist => duty(cyclist.legs, tactics))
  team.rotation.arrange(rider => Int(duties[Int(rider)]))
  if is_turn_over or team.leader() != leader { team.turn_seconds = 0 }
  team.turn_seconds += 1
}

// The leader sets the pace, the line follows it, and the dropped ride on at their threshold.
fn pedal(edit team: Team, road: Road, tactics: Tactics) {
  require team.stretch < road.stretches.size
  claim team.rotation == old team.rotation and team.stretch == old team.stretch
  claim riders_pay_for_their_speed(old team, team, road)
  claim nobody_rides_away(old team, team)
  claim waits_and_gives_up_on_time(old team, team, tactics)
  claim leader_eases_just_enough(old team, team, road, tactics)
  claim gives_chase(old team, team, road, tactics)

  lead = leading.lead(team, road, tactics)
  team.set_cyclists(ride_with(lead.cyclist, team, road, tactics))
  team.pacing = lead.pacing
}

// Everyone's next second, given the leader's.
fn ride_with(front: Cyclist, team: Team, road: Road, tactics: Tactics) -> PerRider<Cyclist> {
  proved require front.speed >= walking_pace
  claim result[Int(team.leader())] == front
  claim every rider: Rider {
    rider == team.leader()
      or result[Int(rider)] == ride_behind(team, rider, front.speed, road, tactics)
  }

  leader = team.leader()
  Rider.all.map(rider => {
    if rider == leader { front } else { ride_behind(team, rider, front.speed, road, tactics) }
  })
}

// The next second of anyone but the leader, who rides it at `pace`.
fn ride_behind(team: Team, rider: Rider, pace: Speed, road: Road, tactics: Tactics) -> Cyclist {
  proved require pace >= walking_pace
  claim pays_and_moves(team.cyclist(rider), result)
  claim earns_speed(team.cyclist(rider), result, team.conditions(rider, road))
  claim if not team.is_dropped(rider)
      and behind_spot(team, rider, team.rotation.place_of(rider), road, tactics) >= 0 {
    result.speed >= pace or is_outpaced(team, rider, pace, road)
  }

  claim if not team.is_dropped(rider)
      and team.distance_of(rider) > team.distance_of(team.leader()) {
    result.speed <= pace
  }

  claim if not team.is_dropped(rider) and result.power != team.cyclist(rider).legs.power_left() {
    result.speed - pace >= min(0, team.cyclist(rider).speed - team.pace() - 200)
  }

  (cyclist, conditions) = (team.cyclist(rider), team.conditions(rider, road))
  if team.is_dropped(rider) { return cyclist.push(rider.threshold, conditions) }
  unbraked =
    following.hold_spot(cyclist, conditions, gap(team, rider, road, tactics), team.pace(), pace)

  // Holding a spot sheds speed so gently that one who is past the leader would ride away.
  is_ahead = team.distance_of(rider) > team.distance_of(team.leader())
  if is_ahead and unbraked.speed > pace { cyclist.follow(pace, conditions) } else { unbraked }
}

fn gap(team: Team, rider: Rider, road: Road, tactics: Tactics) -> Int {
  claim result == behind_spot(team, rider, team.rotation.place_of(rider), road, tactics)

  following.gap(team, rider, tactics.formation, road.stretches[team.stretch].width)
}

fn steer(edit team: Team, road: Road, tactics: Tactics) {
  claim team.rotation == old team.rotation and team.stretch == old team.stretch
  claim team.pacing == old team.pacing
  claim team.stretch < road.stretches.size
  claim every rider: Rider { only_steers((old team).cyclist(rider), team.cyclist(rider)) }

  width = road.stretches[team.stretch].width
  for (rider, across) in following.lines_to_take(team, tactics.formation, width) {
    team.steer(rider, across)
  }

  // Each dropped rider keeps to a strip of their own, so that they don't ride through each other.
  for rider in copy team.rotation.dropped { team.steer(rider, Int(rider) * 560 - 1400) }
}

fn take_back(edit team: Team, road: Road, tactics: Tactics) {
  claim team.cyclists == old team.cyclists and team.stretch == old team.stretch
  claim team.pacing == old team.pacing
  claim every rider: Rider {
    if team.is_dropped(rider) { (old team).is_dropped(rider) }
  }

  claim team.leader() == (old team).leader()
  claim every rider: Rider {
    (old team).is_dropped(rider)
      or team.rotation.place_of(rider) == (old team).rotation.place_of(rider)
  }

  chasing = Rider.all.filter(rider => team.is_dropped(rider))
  caught_up = chasing.filter(rider => gap(team, rider, road, tactics) < rejoining_gap)
  for rider in caught_up { team.rotation.rejoin(rider) }
}

// Riders go one at a time from the front, since each moves the spots of those behind up a place.
fn drop_stragglers(before: Team, ridden: Team, road: Road, tactics: Tactics) -> Team {
  claim result.cyclists == ridden.cyclists and result.stretch == ridden.stretch
  claim result.pacing == ridden.pacing
  claim result.leader() == ridden.leader()
  claim every rider: Rider {
    if result.is_dropped(rider) {
      ridden.is_dropped(rider) or fell_back_flat_out(before, result, rider)
    }
  }

  claim every rider in result.rotation.line {
    if fell_back_flat_out(before, result, rider) {
      behind_spot(result, rider, result.rotation.place_of(rider), road, tactics) <= dropping_gap
    }
  }

  claim every rider: Rider {
    if result.is_dropped(rider) and not ridden.is_dropped(rider) {
      is_far_back(ridden.rotation, result, rider, road, tactics)
    }
  }

  var team = ridden
  loop {
    invariant team.cyclists == ridden.cyclists
      and team.stretch == ridden.stretch
      and team.leader() == ridden.leader()
    invariant every ahead: Rider {
      every rider: Rider {
        if not team.is_dropped(ahead)
            and not team.is_dropped(rider)
            and ridden.rotation.place_of(ahead) < ridden.rotation.place_of(rider) {
          team.rotation.place_of(ahead) < team.rotation.place_of(rider)
        }
      }
    }

    invariant every rider: Rider {
      if team.is_dropped(rider) and not ridden.is_dropped(rider) {
        is_far_back(ridden.rotation, team, rider, road, tactics)
      }
    }

    decreases team.rotation.line.size

    straggler = team.rotation.line.first_where(rider => {
      cyclist = team.cyclist(rider)
      gap(team, rider, road, tactics) > dropping_gap
        and cyclist.power == before.cyclist(rider).legs.power_left()
        and cyclist.speed < team.pace()
    })

    team.rotation.drop(straggler else return team)
  }
}
