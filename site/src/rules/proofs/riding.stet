// The lemmas that join the stages of a second.
part of riding

// A change of order changes nobody's conditions, and steering changes nobody's speed.
proof fn only_pedaling_counts(
  before: Team,
  lined_up: Team,
  pedaled: Team,
  after: Team,
  road: Road,
) {
  require lined_up.cyclists == before.cyclists, feels_the_road(lined_up, pedaled, road)
  require every rider: Rider { only_steers(pedaled.cyclist(rider), after.cyclist(rider)) }
  claim feels_the_road(before, after, road)
}

// Those who rejoin are behind everyone who was in the line.
proof fn rejoining_moves_no_spot(
  order: Rotation,
  rejoined: Rotation,
  after: Team,
  road: Road,
  tactics: Tactics,
) {
  require after.stretch < road.stretches.size
  require every rider: Rider {
    order.dropped.has(rider) or rejoined.place_of(rider) == order.place_of(rider)
  }

  claim every rider: Rider {
    if not order.dropped.has(rider) and is_far_back(rejoined, after, rider, road, tactics) {
      is_far_back(order, after, rider, road, tactics)
    }
  }
}
