// What it costs to ride a bicycle. Forces are in millinewtons.
import ./riders { Rider, Watts }
import ./road { Speed, Wind }
import ./shelter { Shelter }

const bike_kilograms = 8

// The weight of a kilogram, and the rolling resistance that it causes.
const gravity = 9810
const rolling_resistance = 35

// In grams a cubic meter.
const air_density = 1200

// Everything outside a rider that decides how hard the riding is.
pub data Conditions { gradient: Int, wind: Wind, shelter: Shelter }

fn mass(rider: Rider) -> Int { rider.kilograms + bike_kilograms }

// The power that it takes to stay at this speed. It's negative if the rider would have to brake.
pub fn power_to_hold(rider: Rider, conditions: Conditions, speed: Speed) -> Int {
  climbing = mass(rider) * gravity * conditions.gradient / 100
  rolling = mass(rider) * rolling_resistance
  (drag(rider, conditions, speed) + climbing + rolling) * speed / 1_000_000
}

// A crosswind adds to the drag, since it's the whole speed of the air that counts.
fn drag(rider: Rider, conditions: Conditions, speed: Speed) -> Int {
  air = conditions.wind.felt_at(speed)
  millipascals = air_density * air.length() * air.along / 2_000_000
  in_the_open = millipascals * rider.drag_area / 10_000
  in_the_open * (100 - conditions.shelter) / 100
}

// Going from one speed to another in a second takes more than this power. It has to pay for the
// slope, the tires and the air, and for the change in ½mv², which isn't rounded here.
pub spec fn takes_more_than(
  power: Int,
  rider: Rider,
  conditions: Conditions,
  from: Speed,
  to: Speed,
) -> Bool {
  opaque

  if power_to_hold(rider, conditions, from) returns holding {
    (rider.kilograms + 8) * (to * to - from * from) > (power - holding) * 2_000_000
  }
}

// The power that it takes to go from one speed to another in a second. Braking is free.
pub fn power_to_reach(rider: Rider, conditions: Conditions, from: Speed, to: Speed) -> Watts {
  claim not takes_more_than(result + 1, rider, conditions, from, to)
  claim result == 0 or takes_more_than(result - 1, rider, conditions, from, to)

  speeding_up = mass(rider) * (to * to - from * from) / 2_000_000
  max(0, power_to_hold(rider, conditions, from) + speeding_up)
}

// The least power that's enough to go from one speed to another in a second.
pub fn least_power(rider: Rider, conditions: Conditions, from: Speed, to: Speed) -> Int {
  claim not takes_more_than(result, rider, conditions, from, to)
  claim takes_more_than(result - 1, rider, conditions, from, to)

  power_to_hold(rider, conditions, from)
    + (mass(rider) * (to * to - from * from)).ceil_div(2_000_000)
}

// The speed after a second at this power.
pub fn speed_after(rider: Rider, conditions: Conditions, from: Speed, power: Watts) -> Speed {
  claim result >= 0 and takes_more_than(power, rider, conditions, from, result + 1)
  claim result == 0 or not takes_more_than(power + 1, rider, conditions, from, result)

  surplus = power - power_to_hold(rider, conditions, from)
  max(0, from * from + surplus * 2_000_000 / mass(rider)).isqrt()
}

// Rounding never carries a rider past a speed that they haven't the power to reach.
pub proof fn never_overshoots(
  rider: Rider,
  conditions: Conditions,
  from: Speed,
  to: Speed,
  power: Watts,
) {
  require to >= 0, power < power_to_reach(rider, conditions, from, to)
  claim speed_after(rider, conditions, from, power) <= to

  surplus = power - power_to_hold(rider, conditions, from)
  reached = speed_after(rider, conditions, from, power)

  // The spare power doesn't pay for the change in speed.
  prove surplus * 2_000_000 < mass(rider) * (to * to - from * from)

  // Dividing rounds a shortfall up, but only as far as the next whole number.
  prove surplus * 2_000_000 / mass(rider) <= to * to - from * from
  prove reached * reached <= to * to
}

// The speed that a rider settles at with this power.
pub fn cruising_speed(rider: Rider, conditions: Conditions, power: Watts) -> Speed {
  var speed = 10_000
  for _ in 0..120 { speed = speed_after(rider, conditions, speed, power) }
  speed
}
