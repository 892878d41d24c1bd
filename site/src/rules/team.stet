// The team at one moment of the race, and what can be seen from it.
import ./cyclist { Cyclist }
import ./leading { Pacing }
import ./legs { Legs }
import ./physics { Conditions, cruising_speed, least_power }
import ./plan { Tactics }
import ./riders { PerRider, Rider }
import ./road { Millimeters, Road, Speed, Stretch }
import ./rotation { Rotation }
import ./rulebook { starts_fresh }
import ./shelter { is_in_wake, shelter_at, wake_of }
import ./timing { counting_place }

// `stretch` is the one whose tactics the team is following, and `turn_seconds` is how long the
// leader has been on the front. `pacing` is about the second that has just been ridden.
pub type Team {
  pub readonly cyclists: PerRider<Cyclist>,
  pub rotation: Rotation,
  pub stretch: Size,
  pub turn_seconds: Int,
  pub pacing: Pacing = Pacing {},
}
  // Nobody ever rides on another's legs.
  claim every rider: Rider { @cyclists[Int(rider)].legs.rider == rider }

// The team on the start line.
pub fn Team.new(road: Road, tactics: Tactics) -> Team {
  claim starts_fresh(result)

  var rotation = Rotation()
  rotation.arrange(rider => tactics.place_of(rider))
  rotation.arrange(rider => Int(duty(Legs(rider), tactics)))
  cyclists = Rider.all.map(rider => Cyclist {
    legs: Legs(rider),
    position: tactics.formation.spot(rotation.place_of(rider), road.stretches[0].width),
  })

  Team { cyclists, rotation, stretch: 0, turn_seconds: 0 }
}

// A fresh team that's up to speed on one stretch, to show what some tactics will look like.
pub fn rehearsal(stretch: Stretch, tactics: Tactics) -> Team {
  road = Road { stretches: [stretch] }
  var team = Team(road, tactics)
  leader = team.leader()

  // A tailwind may shelter the leader on the start line, but not once they're going faster than it.
  in_the_open = Conditions { ..team.conditions(leader, road), shelter: 0 }
  pace = cruising_speed(leader, in_the_open, tactics.power_on_front(leader))
  for edit cyclist in team.cyclists { cyclist.speed = pace }
  team
}

// The line keeps itself in this order, so a rider who is sitting on leads only when no worker can.
pub type Duty = working | sitting_on | cracked

pub fn duty(legs: Legs, tactics: Tactics) -> Duty {
  if legs.is_cracked { return :cracked }
  if tactics.turn_of(legs.rider) == 0 { :sitting_on } else { :working }
}

pub fn Team.cyclist(self, rider: Rider) -> read Cyclist {
  claim result.legs.rider == rider

  @cyclists[Int(rider)]
}

pub fn Team.set_cyclists(edit self, take cyclists: PerRider<Cyclist>) {
  proved require every rider: Rider { cyclists[Int(rider)].legs.rider == rider }

  @cyclists = cyclists
}

pub fn Team.steer(edit self, rider: Rider, across: Millimeters) {
  @cyclists[Int(rider)].steer_toward(across)
}

pub fn Team.distance_of(self, rider: Rider) -> Millimeters { @cyclist(rider).position.along }

pub fn Team.leader(self) -> Rider { @rotation.leader() }

pub fn Team.pace(self) -> Speed { @cyclist(@leader()).speed }

pub fn Team.is_dropped(self, rider: Rider) -> Bool { @rotation.dropped.has(rider) }

pub fn Team.fourth_on_the_road(self) -> Cyclist {
  @cyclists.sorted_by(cyclist => -cyclist.position.along)[counting_place - 1]
}

// The slope and the wind where the rider is, and the shelter from where everyone else is.
pub fn Team.conditions(self, rider: Rider, road: Road) -> Conditions {
  spec here = @cyclist(rider).position
  spec air = road.stretch_at(here.along).wind.felt_at(@cyclist(rider).speed)
  claim result.gradient == road.stretch_at(here.along).gradient
  claim result.wind == road.stretch_at(here.along).wind
  claim result.shelter == shelter_at(here, @cyclists.map(other => other.position), air)

  // Nobody is sheltered outside every teammate's wake, or denied a wake that they're in.
  claim if result.shelter > 0 {
    any other in @cyclists { is_in_wake(other.position, here, air) }
  }

  claim every other in @cyclists { result.shelter >= wake_of(other.position, here, air) }

  cyclist = @cyclist(rider)
  stretch = road.stretch_at(cyclist.position.along)
  positions = @cyclists.map(other => other.position)
  shelter = shelter_at(cyclist.position, positions, stretch.wind.felt_at(cyclist.speed))
  Conditions { gradient: stretch.gradient, wind: stretch.wind, shelter }
}

// What a rider who can't ride the next second at `pace` needs. That's the power to hold that speed,
// unless they have that much already, or it's more than the second would take.
pub fn Team.power_to_keep_up(self, rider: Rider, pace: Speed, road: Road) -> Int {
  (cyclist, conditions) = (@cyclist(rider), @conditions(rider, road))
  holding = least_power(rider, conditions, pace, pace)
  reaching = least_power(rider, conditions, cyclist.speed, pace)
  if cyclist.legs.power_left() < holding < reaching { holding } else { reaching }
}
