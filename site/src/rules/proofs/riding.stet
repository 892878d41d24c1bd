// The stepping stones and lemmas that join the stages of a second.
part of riding

// Nobody in the line who is at or behind their spot loses ground if they can help it.
spec fn gives_chase(before: Team, after: Team, road: Road, tactics: Tactics) -> Bool {
  every rider: Rider {
    if before.stretch < road.stretches.size
        and not before.is_dropped(rider)
        and behind_spot(before, rider, before.rotation.place_of(rider), road, tactics) >= 0
        and after.cyclist(rider).speed < after.pace() {
      is_outpaced(before, rider, after.pace(), road)
    }
  }
}

// The rule for drops counts this in power, and Keep together counts it in speed.
spec fn is_outpaced(team: Team, rider: Rider, pace: Speed, road: Road) -> Bool {
  cannot_keep_up(team, rider, pace, road)
    and falls_short(team, rider, team.cyclist(rider).legs.power_left(), pace, road)
}

// A change of order changes nobody's conditions, and steering changes nobody's speed.
proof fn only_pedaling_counts(
  before: Team,
  lined_up: Team,
  pedaled: Team,
  after: Team,
  road: Road,
) {
  require lined_up.cyclists == before.cyclists, riders_pay_for_their_speed(lined_up, pedaled, road)
  require every rider: Rider { only_steers(pedaled.cyclist(rider), after.cyclist(rider)) }
  claim riders_pay_for_their_speed(before, after, road)
}

// Those who rejoin are behind everyone who was in the line.
proof fn rejoining_moves_no_spot(
  order: Rotation,
  rejoined: Rotation,
  after: Team,
  road: Road,
  tactics: Tactics,
) {
  require after.stretch < road.stretches.size
  require every rider: Rider {
    order.dropped.has(rider) or rejoined.place_of(rider) == order.place_of(rider)
  }

  claim every rider: Rider {
    if not order.dropped.has(rider) and is_far_back(rejoined, after, rider, road, tactics) {
      is_far_back(order, after, rider, road, tactics)
    }
  }
}

// A straggler who began the second at or behind their spot was trying to keep up. One who began
// ahead of it ended over 75 cm short of it, flat out, which is far more than rounding can explain.
proof fn was_outpaced(
  before: Team,
  lined_up: Team,
  pedaled: Team,
  after: Team,
  rider: Rider,
  road: Road,
  tactics: Tactics,
) {
  require lined_up.cyclists == before.cyclists, pedaled.rotation == lined_up.rotation
  require after.leader() == lined_up.leader(),
    after.stretch == lined_up.stretch,
    after.stretch < road.stretches.size
  require every other: Rider { only_steers(pedaled.cyclist(other), after.cyclist(other)) }
  require riders_pay_for_their_speed(lined_up, pedaled, road)
  require gives_chase(lined_up, pedaled, road, tactics), not lined_up.is_dropped(rider)
  require fell_back_flat_out(before, after, rider)
  require is_far_back(lined_up.rotation, after, rider, road, tactics)
  claim cannot_keep_up(before, rider, after.pace(), road)
  claim not can_hold(lined_up, rider, after.pace(), road, tactics)

  behind = behind_spot(lined_up, rider, lined_up.rotation.place_of(rider), road, tactics)
  (cyclist, ridden) = (lined_up.cyclist(rider), pedaled.cyclist(rider))
  all_they_have = cyclist.legs.power_left()
  if behind < 0 {
    leader = after.leader()

    // The last spot is at most 10.5 m behind the leader, and the first is at least 1.25 m.
    prove lined_up.rotation.place_of(leader) < lined_up.rotation.place_of(rider)
      and not after.is_dropped(leader)
    prove after.distance_of(leader) - after.distance_of(rider) > 11_250
    prove after.pace() + behind > ridden.speed + 750
    if lined_up.conditions(rider, road) returns conditions {
      far_faster_is_beyond(cyclist, ridden, conditions, after.pace())
      if cyclist.push(all_they_have, conditions) returns flat_out {
        same_power_same_speed(cyclist, ridden, flat_out, conditions)
      }
    }
  }

  prove is_outpaced(lined_up, rider, after.pace(), road)
  prove falls_short(lined_up, rider, all_they_have, after.pace() + behind, road)
}

proof fn far_faster_is_beyond(
  before: Cyclist,
  after: Cyclist,
  conditions: Conditions,
  pace: Speed,
) {
  require earns_speed(before, after, conditions), after.power == before.legs.power_left()
  require pace > after.speed + 750
  claim is_beyond(before, pace, conditions)
}

proof fn same_power_same_speed(
  before: Cyclist,
  one: Cyclist,
  other: Cyclist,
  conditions: Conditions,
) {
  require earns_speed(before, one, conditions), earns_speed(before, other, conditions)
  require one.power == other.power, one.power > 0, one.speed >= walking_pace
  claim other.speed <= one.speed + 750
}

// The leader and the followers who could hold the pace are all different riders.
proof fn holders_keep_the_number(lined_up: Team, after: Team, road: Road, tactics: Tactics) {
  require after.leader() == lined_up.leader(),
    enough_can_hold(lined_up, after.pace(), road, tactics)
  require every rider: Rider {
    if not lined_up.is_dropped(rider) and can_hold(lined_up, rider, after.pace(), road, tactics) {
      not after.is_dropped(rider)
    }
  }

  claim after.rotation.line.size >= min(chosen_number(tactics), lined_up.rotation.line.size)

  holders = lined_up.rotation.line[1..].filter(
    rider => can_hold(lined_up, rider, after.pace(), road, tactics)
  )
  kept = [lined_up.leader()] + holders
  prove every rider: Rider {
    kept.count_of(rider) <= lined_up.rotation.line.count_of(rider)
  }

  prove every rider: Rider { kept.count_of(rider) <= after.rotation.line.count_of(rider) }
  size_by_rider(kept)
  size_by_rider(after.rotation.line)
}

proof fn size_by_rider(riders: [Rider]) {
  claim riders.size == Rider.all.sum(rider => riders.count_of(rider))

  if riders.size > 0 { size_by_rider(riders[1..]) }
}
