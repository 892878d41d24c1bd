// What the camera sees at one moment. Distances here are in meters.
import ../rules/plan { Tactics }
import ../rules/rider_state { State, state_of }
import ../rules/riders { Rider }
import ../rules/road { Millimeters, Road, Stretch }
import ../rules/team { Team, rehearsal }

// `air_angle` is where the wind that the rider feels comes from, in radians left of straight ahead.
pub data Figure {
  rider: Rider,
  along: F64,
  across: F64,
  air_angle: F64,
  shelter: Int,
  state: State,
}

pub fn Figure.is_spent(self) -> Bool { @state is :cracked | :dropped }

// `camera` is the point of the road that's in the middle of the picture, and `scroll` is how far
// the scenery has moved.
pub data Shot {
  figures: List<Figure>,
  stretch: Stretch,
  gradient: F64,
  road_width: F64,
  camera: F64,
  scroll: F64 = 0.0,
  finish: F64? = none,
}

pub fn meters(distance: Millimeters) -> F64 { F64(distance) / 1000.0 }

// The team holding its formation on a stretch.
pub fn preview(stretch: Stretch, tactics: Tactics) -> Shot {
  team = rehearsal(stretch, tactics)
  figures = Rider.all.map(rider => figure_of(team, rider, Road { stretches: [stretch] }))
  Shot {
    figures,
    stretch,
    gradient: F64(stretch.gradient),
    road_width: meters(stretch.width.across),
    camera: figures.sum(figure => figure.along) / F64(figures.size),
  }
}

pub fn figure_of(team: Team, rider: Rider, road: Road) -> Figure {
  (cyclist, conditions) = (team.cyclist(rider), team.conditions(rider, road))
  air = conditions.wind.felt_at(cyclist.speed)
  Figure {
    rider,
    along: meters(cyclist.position.along),
    across: meters(cyclist.position.across),
    air_angle: F64(air.across).atan2(F64(air.along)),
    shelter: conditions.shelter,
    state: state_of(team, rider),
  }
}
