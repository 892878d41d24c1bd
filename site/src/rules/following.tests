import ./legs { Legs }
import ./road { Vector }
import ./samples { no_wind }

// Keeping his 2 m/s deficit on a leader who slows to a walk would have him aim for −0.8 m/s.
test "a rider who is drifting back never pays for a speed below nothing" {
  finn = Cyclist { legs: Legs(:finn), position: Vector { along: 0, across: 0 }, speed: 1000 }
  wall = Conditions { gradient: 30, wind: no_wind, shelter: 0 }

  // The slope and his tires take 232 W, less the 39 J that he has by moving.
  slowed = hold_spot(finn, wall, -5000, 3000, 1000)
  expect (slowed.speed, slowed.power) == (1000, 193)
}
