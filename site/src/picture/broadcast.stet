// Where the camera points during a replay, and how the replay slows for the finish.
import ./pen { mix }
import ./shot { Figure, Shot, figure_of, meters }
import ../rules/race { Race }
import ../rules/riders { Rider }
import ../rules/road { Road, Stretch }
import ../rules/timing { counting_place }

// A replay runs many times faster than life, so the scenery moves this much less than it should.
const scenery_slowing = 40.0

// The last meters are shown at their real size, and at this many meters a second, so that each
// wheel can be seen to cross the line.
const run_in = 14.0
const run_in_speed = 9.0

// The rules know each whole second, and the riders are drawn between one and the next.
pub fn shot_at(race: Race, seconds: F64) -> Shot {
  second = seconds.floor().to_int_clamped(0, race.seconds.size - 2)
  share = seconds - F64(second)
  figures = Rider.all.map(rider => {
    figure = figure_of(race.seconds[second], rider, race.road)
    next = race.seconds[second + 1].cyclist(rider).position
    along = mix(figure.along, meters(next.along), share)
    Figure { ..figure, along, across: mix(figure.across, meters(next.across), share) }
  })

  camera = middle_of_counting_group(figures)
  finish = meters(race.road.length())
  Shot {
    figures,
    stretch: race.road.stretch_at(race.seconds[second].fourth_on_the_road().position.along),
    gradient: blended(race.road, camera, stretch => F64(stretch.gradient)),
    road_width: blended(race.road, camera, stretch => meters(stretch.width.across)),
    camera,
    scroll: scroll_at(finish - camera),
    finish,
  }
}

// The camera stays with the fourth rider on the road, since that's who the clock is waiting for.
// The others count for less as they get further away, so it never jumps.
fn middle_of_counting_group(figures: [Figure]) -> F64 {
  fourth = figures.sorted_by(figure => -figure.along)[counting_place - 1].along
  var total = 0.0, weights = 0.0
  for figure in figures {
    weight = (2.0 - (figure.along - fourth).abs() / 6.0).clamp(0.0, 1.0)
    total += figure.along * weight
    weights += weight
  }

  total / weights
}

// An average over the road nearby, so that the picture changes smoothly between stretches.
fn blended(road: Road, point: F64, measure: fn(Stretch) -> F64) -> F64 {
  middle = (point * 1000.0).to_int_clamped()
  var total = 0.0
  for step in -10..10 { total += measure(road.stretch_at(middle + step * 3000)) }
  total / 20.0
}

// The fastest that a replay may run, for a rider at `speed` who has `to_go` meters left.
pub fn top_rate(to_go: F64, speed: F64) -> F64 { max(to_go / run_in, 1.0) * run_in_speed / speed }

// The scenery gains just the speed that `top_rate` takes from the replay.
fn scroll_at(to_go: F64) -> F64 {
  if to_go <= run_in { return -to_go }
  -run_in * (1.0 + (to_go / run_in).ln()) - (to_go - run_in) / scenery_slowing
}
