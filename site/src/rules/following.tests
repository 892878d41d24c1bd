import ./legs { Legs }
import ./road { Vector }
import ./samples { clock, no_wind, race_of }

// Keeping his 2 m/s deficit on a leader who slows to a walk would have him aim for −0.8 m/s.
test "a rider who is drifting back never pays for a speed below nothing" {
  finn = Cyclist { legs: Legs(:finn), position: Vector { along: 0, across: 0 }, speed: 1000 }
  wall = Conditions { gradient: 30, wind: no_wind, shelter: 0 }

  // The slope and his tires take 232 W, less the 39 J that he has by moving.
  slowed = hold_spot(finn, wall, -5000, 3000, 1000)
  expect (slowed.speed, slowed.power) == (1000, 193)
}

fn meters_past_leader(team: Team, rider: Rider) -> F64 {
  (F64(team.distance_of(rider) - team.distance_of(team.leader())) / 1000.0).round()
}

test "a new leader is on the front while those ahead have yet to drift back" {
  race = race_of(:col, ["line-120-A3B3C3D3E3F3"; 5])
  team = race.seconds[4 * 60 + 22]
  expect (team.leader(), meters_past_leader(team, :camilo)) == (:anders, 8.0)
  expect clock(race) == "16:55.1"
}
