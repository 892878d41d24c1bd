// Each rider trails a wake downwind, and shelter is how deep in the others' wakes a rider sits.
// This file is given only positions and the wind, and knows nothing of formations or places in the
// line.
import ./road { Millimeters, Vector }

pub const wake_length = 12_000
pub const wake_half_width = 850

// The shelter at the very head of one rider's wake, and the most that any number of them give.
const strongest_wake = 46
const most_shelter = 55

// The percentage of the air's drag that a rider is spared.
pub type Shelter = Int where 0 <= it <= most_shelter

// `air` points to where the wind that the rider feels is coming from. `riders` may include the
// rider's own position, which gives nothing.
pub fn shelter_at(position: Vector, riders: [Vector], air: Vector) -> Shelter {
  // There's no shelter without somebody close by and upwind.
  claim if result > 0 {
    any other in riders { is_in_wake(other, position, air) }
  }

  // Nobody gets less than the best wake that they're in.
  claim every other in riders { result >= wake_of(other, position, air) }

  wakes = riders.map(other => wake_of(other, position, air))
  best = wakes.max() else 0

  // The nearest wheel does most of the work, and the others add a little.
  min(best + (wakes.sum() - best) / 5, most_shelter)
}

// `position` is under 12 m downwind of `other`, and under 85 cm to one side.
pub spec fn is_in_wake(other: Vector, position: Vector, air: Vector) -> Bool {
  (along, across) = (other.along - position.along, other.across - position.across)
  0 < along * air.along + across * air.across < 12_000 * air.length()
    and (along * air.across - across * air.along).abs() < 850 * air.length()
}

// The shelter that the rider at `other` gives at `position`.
pub fn wake_of(other: Vector, position: Vector, air: Vector) -> Shelter {
  claim if result > 0 { is_in_wake(other, position, air) }

  air_speed = air.length()
  if air_speed == 0 { return 0 }

  (along, across) = (other.along - position.along, other.across - position.across)
  downwind = (along * air.along + across * air.across) / air_speed
  aside = (along * air.across - across * air.along).abs() / air_speed
  wake_strength(downwind, aside)
}

// A wake fades evenly along its length, and falls away quickly near its edges.
fn wake_strength(downwind: Millimeters, aside: Millimeters) -> Shelter {
  proved require aside >= 0
  claim if result > 0 { 0 < downwind < wake_length and aside < wake_half_width }

  if downwind <= 0 or downwind >= wake_length or aside >= wake_half_width { return 0 }
  in_the_middle = strongest_wake * (wake_length - downwind) / wake_length
  edge = wake_half_width * wake_half_width
  in_the_middle * (edge - aside * aside) / edge
}

// With the wind from the other side, the shelter is on the other side.
pub proof fn wakes_follow_the_wind(
  other: (Vector, Vector),
  position: (Vector, Vector),
  air: (Vector, Vector),
) {
  require are_mirrored(other), are_mirrored(position), are_mirrored(air)
  claim wake_of(other.0, position.0, air.0) == wake_of(other.1, position.1, air.1)
}

spec fn are_mirrored(pair: (Vector, Vector)) -> Bool {
  pair.1.along == pair.0.along and pair.1.across == -pair.0.across
}

// With the air coming straight down the road, a wheel within three meters is always worth having.
pub proof fn a_close_wheel_shelters(wheel: Vector, position: Vector, air_speed: u16) {
  require 0 < wheel.along - position.along <= 3000, wheel.across == position.across, air_speed > 0
  claim wake_of(wheel, position, Vector { along: air_speed, across: 0 }) >= 33
}
