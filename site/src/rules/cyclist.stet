// One rider on the road, a second at a time.
import ./legs { Legs }
import ./physics { Conditions, power_to_reach, speed_after, takes_more_than }
import ./riders { Rider, Watts }
import ./road { Millimeters, Speed, Vector }

// Nobody goes slower than a walk, so everyone finishes.
pub const walking_pace = 1000

// How fast a rider moves across the road.
const steering_speed = 550

// `power` is what the rider gave in the last second.
pub data Cyclist { legs: Legs, position: Vector, speed: Speed = walking_pace, power: Watts = 0 }
  where speed >= 0

// In a second, a rider gives no more than they have left, their legs are charged for just that, and
// they move on by their speed, which is at least a meter a second.
pub spec fn pays_and_moves(before: Cyclist, after: Cyclist) -> Bool {
  after.power <= before.legs.power_left()
    and after.legs == before.legs.after(after.power)
    and after.speed >= 1000
    and after.position.along == before.position.along + after.speed
}

// A rider's speed is what their power buys, to within a watt and a millimeter a second. Only one
// who is walking gets more, and only one who isn't pedaling may brake.
pub spec fn earns_speed(before: Cyclist, after: Cyclist, conditions: Conditions) -> Bool {
  opaque

  rider = before.legs.rider
  is_too_fast = takes_more_than(after.power + 1, rider, conditions, before.speed, after.speed)
  is_too_slow =
    not takes_more_than(after.power - 1, rider, conditions, before.speed, after.speed + 1)
  (after.speed == 1000 or not is_too_fast) and (after.power == 0 or not is_too_slow)
}

// Riding the next second at this speed takes more power than the cyclist has left.
pub spec fn is_beyond(cyclist: Cyclist, speed: Speed, conditions: Conditions) -> Bool {
  takes_more_than(cyclist.legs.power_left(), cyclist.legs.rider, conditions, cyclist.speed, speed)
}

pub fn Cyclist.rider(self) -> Rider { @legs.rider }

pub fn Cyclist.can_reach(self, speed: Speed, conditions: Conditions) -> Bool {
  power_to_reach(@rider(), conditions, @speed, speed) <= @legs.power_left()
}

// Rides a second at this power, or with all that's left if that's less.
pub fn Cyclist.push(self, asked: Watts, conditions: Conditions) -> Cyclist {
  claim pays_and_moves(self, result)
  claim earns_speed(self, result, conditions)
  claim result.power == min(asked, @legs.power_left())

  power = min(asked, @legs.power_left())
  @moved(speed_after(@rider(), conditions, @speed, power), power)
}

// Rides a second at this speed, or falls short of it with nothing held back.
pub fn Cyclist.follow(self, wanted: Speed, conditions: Conditions) -> Cyclist {
  proved require wanted >= 0
  claim pays_and_moves(self, result)
  claim earns_speed(self, result, conditions)
  claim result.speed <= max(wanted, walking_pace)
  claim if result.speed < wanted { is_beyond(self, result.speed + 1, conditions) }
  claim if @can_reach(wanted, conditions) {
    result.speed >= wanted
  } else {
    result.power == @legs.power_left()
  }

  if @can_reach(wanted, conditions) {
    @moved(wanted, power_to_reach(@rider(), conditions, @speed, wanted))
  } else {
    proof physics.never_overshoots(@rider(), conditions, @speed, wanted, @legs.power_left())
    @push(@legs.power_left(), conditions)
  }
}

// A rider has the power for any speed that's under one that they can push to.
pub proof fn slower_is_in_reach(
  cyclist: Cyclist,
  asked: Watts,
  speed: Speed,
  conditions: Conditions,
) {
  require walking_pace <= speed < cyclist.push(asked, conditions).speed
  claim cyclist.can_reach(speed, conditions)

  power = min(asked, cyclist.legs.power_left())
  if not cyclist.can_reach(speed, conditions) {
    physics.never_overshoots(cyclist.rider(), conditions, cyclist.speed, speed, power)
  }
}

fn Cyclist.moved(self, reached: Speed, power: Watts) -> Cyclist {
  proved require power <= @legs.power_left()

  speed = max(reached, walking_pace)
  position = Vector { ..@position, along: @position.along + speed }
  Cyclist { legs: @legs.after(power), position, speed, power }
}

// Nothing has changed but where the rider is across the road.
pub spec fn only_steers(before: Cyclist, after: Cyclist) -> Bool {
  after.legs == before.legs
    and after.position.along == before.position.along
    and after.speed == before.speed
    and after.power == before.power
}

pub fn Cyclist.steer_toward(edit self, across: Millimeters) {
  @position.across += (across - @position.across).clamp(-steering_speed, steering_speed)
}
