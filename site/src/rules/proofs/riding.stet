// The lemmas that join the stages of a second.
part of riding

// A change of order changes nobody's conditions, and steering changes nobody's speed.
proof fn only_pedaling_counts(
  before: Team,
  lined_up: Team,
  pedaled: Team,
  after: Team,
  road: Road,
) {
  require lined_up.cyclists == before.cyclists, feels_the_road(lined_up, pedaled, road)
  require every rider: Rider { only_steers(pedaled.cyclist(rider), after.cyclist(rider)) }
  claim feels_the_road(before, after, road)
}

// Those who rejoin are behind everyone who was in the line.
proof fn rejoining_moves_no_spot(
  order: Rotation,
  rejoined: Rotation,
  after: Team,
  road: Road,
  tactics: Tactics,
) {
  require after.stretch < road.stretches.size
  require every rider: Rider {
    order.dropped.has(rider) or rejoined.place_of(rider) == order.place_of(rider)
  }

  claim every rider: Rider {
    if not order.dropped.has(rider) and is_far_back(rejoined, after, rider, road, tactics) {
      is_far_back(order, after, rider, road, tactics)
    }
  }
}

// A straggler who began the second at or behind their spot was trying to keep up. One who began
// ahead of it has lost over 75 cm since, flat out, which is far more than rounding can explain.
proof fn was_outpaced(
  before: Team,
  lined_up: Team,
  pedaled: Team,
  after: Team,
  rider: Rider,
  road: Road,
  tactics: Tactics,
) {
  require lined_up.cyclists == before.cyclists, pedaled.rotation == lined_up.rotation
  require after.leader() == lined_up.leader(),
    after.stretch == lined_up.stretch,
    after.stretch < road.stretches.size
  require every other: Rider { only_steers(pedaled.cyclist(other), after.cyclist(other)) }
  require rides_honestly(before, after), feels_the_road(before, after, road)
  require holds_on(lined_up, pedaled, road, tactics), not lined_up.is_dropped(rider)
  require fell_back_flat_out(before, after, rider)
  require is_far_back(lined_up.rotation, after, rider, road, tactics)
  claim cannot_keep_up(before, rider, after.pace(), road)

  if behind_spot(lined_up, rider, lined_up.rotation.place_of(rider), road, tactics) < 0 {
    leader = after.leader()

    // The last spot is at most 10.5 m behind the leader, and the first is at least 1.25 m.
    prove before.distance_of(leader) - before.distance_of(rider) < 10_500
    prove lined_up.rotation.place_of(leader) < lined_up.rotation.place_of(rider)
      and not after.is_dropped(leader)
    prove after.distance_of(leader) - after.distance_of(rider) > 11_250
    prove after.pace() > after.cyclist(rider).speed + 750
    if before.conditions(rider, road) returns conditions {
      far_faster_is_beyond(before.cyclist(rider), after.cyclist(rider), conditions, after.pace())
    }
  }
}

proof fn far_faster_is_beyond(
  before: Cyclist,
  after: Cyclist,
  conditions: Conditions,
  pace: Speed,
) {
  require earns_speed(before, after, conditions), after.power == before.legs.power_left()
  require pace > after.speed + 750
  claim is_beyond(before, pace, conditions)
}
