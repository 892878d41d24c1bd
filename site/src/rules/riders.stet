// The six riders of the team.

pub const team_size = 6

pub type Watts = Int where it >= 0

// A rider can hold `threshold` watts all day. Anything above that, up to `sprint`, is paid for from
// a `reserve` of joules. `drag_area` is in square centimeters.
pub table Rider | label: Str | kilograms: Int | threshold: Watts | sprint: Watts | reserve: Int
    | drag_area: Int {
  anders  | "Anders"  | 84 | 440 | 1200 | 20_000 | 2600
  bastien | "Bastien" | 72 | 390 | 1100 | 22_000 | 2350
  camilo  | "Camilo"  | 58 | 350 | 900  | 15_000 | 2200
  dario   | "Dario"   | 80 | 360 | 1500 | 34_000 | 2500
  eyob    | "Eyob"    | 66 | 360 | 1150 | 26_000 | 2280
  finn    | "Finn"    | 70 | 335 | 1000 | 17_000 | 2350
}

pub fn Rider.initial(self) -> Text { @label.first_bytes(1) }

// One value for each rider, at the position `Int(rider)`.
pub type PerRider<T> = List<T> where it.size == team_size
