import ./legs { Legs }
import ./road { Vector }
import ./samples { clock, no_wind, race_of }

// Keeping his 2 m/s deficit on a leader who slows to a walk would have him aim for −0.8 m/s.
test "a rider who is drifting back never pays for a speed below nothing" {
  finn = Cyclist { legs: Legs(:finn), position: Vector { along: 0, across: 0 }, speed: 1000 }
  wall = Conditions { gradient: 30, wind: no_wind, shelter: 0 }

  // The slope and his tires take 232 W, less the 39 J that he has by moving.
  slowed = hold_spot(finn, wall, -5000, 3000, 1000)
  expect (slowed.speed, slowed.power) == (1000, 193)
}

fn meters_past_leader(team: Team, rider: Rider) -> F64 {
  (F64(team.distance_of(rider) - team.distance_of(team.leader())) / 1000.0).round()
}

test "a new leader is on the front while those ahead have yet to drift back" {
  race = race_of(:col, ["line-120-A3B3C3D3E3F3"; 5])
  team = race.seconds[4 * 60 + 22]
  expect (team.leader(), meters_past_leader(team, :camilo)) == (:anders, 8.0)
  expect clock(race) == "16:55.1"
}

test "a rider who catches a slow line brakes and slots in" {
  race = race_of(:harbor, [
    "echelon_right-85-A7D7C9F0B4E0",
    "echelon_left-165-D2C0A8B7F9E6",
    "line-50-D0F9C8E9B7A8",
    "line-130-D4B0E0F1C3A8",
  ])

  team = race.seconds[7 * 60 + 13]
  expect (team.leader(), meters_past_leader(team, :camilo)) == (:bastien, -6.0)
  expect Rider.all.all(rider => team.distance_of(rider) <= team.distance_of(:bastien))
  expect clock(race) == "14:23.1"
}

test "a rider who catches a slow echelon brakes, even though it costs the team time" {
  race = race_of(:harbor, [
    "echelon_right-170-D6B5E2A0C2F0",
    "echelon_left-100-D0B0A3C8F0E7",
    "echelon_right-50-B2C0E0A0D6F5",
    "echelon_right-75-C4B9F8A3E0D6",
  ])

  team = race.seconds[6 * 60 + 51]
  expect (team.leader(), meters_past_leader(team, :camilo)) == (:bastien, -4.0)
  expect clock(race) == "14:46.2"
}
