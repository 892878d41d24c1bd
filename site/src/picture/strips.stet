// The strip chart. Each rider has a strip that runs the length of the course, whose height is their
// reserve and whose color is their state.
import browser
import ./colors { chalk, held_back, state_color }
import ./pen { Pen, Point, Surface, disc, line, polygon, rectangle }
import ../rules/race { Race }
import ../rules/radio { Change, Incident }
import ../rules/rider_state { state_of }
import ../rules/riders { Rider, team_size }
import ../rules/road { Millimeters }
import ../rules/team { Team }

// An empty reserve still has this much height, to show its color.
const floor_height = 5.0

// The room above a full reserve, which has the marks for turns on the front.
const headroom = 9.0

// Where one rider's strip is. `scale` is in pixels a millimeter.
data Strip { rider: Rider, top: F64, bottom: F64, scale: F64 }

fn Strip.x(self, distance: Millimeters) -> F64 { F64(distance) * @scale }

// Draws the race up to a second, or the whole of it.
pub fn draw_strips(surface: Surface, race: Race, incidents: [Incident], until: Size?) {
  pen = surface.pen
  (height, scale) = (surface.height / F64(team_size), surface.width / F64(race.road.length()))
  for row, rider in Rider.all {
    strip = Strip { rider, top: F64(row) * height, bottom: F64(row + 1) * height - 2.0, scale }
    raced = race.seconds_raced(rider)
    shown = raced[..min(until else raced.size, raced.size)]
    rectangle(pen, "#141920", (0.0, strip.top), surface.width, height - 2.0)
    draw_reserve(pen, strip, shown)
    draw_turns(pen, strip, shown)
    for incident in incidents {
      if incident.rider != rider { continue }
      draw_mark(pen, incident.change, (strip.x(incident.distance), strip.top + height * 0.47))
    }
  }

  for index in 1..race.road.stretches.size {
    x = F64(race.road.start_of(index)) * scale
    rectangle(pen, "rgb(255 255 255 / 0.16)", (x, 0.0), 1.0, surface.height)
  }
}

// A line where the fourth rider on the road is.
pub fn draw_playhead(surface: Surface, race: Race, second: Size) {
  share = F64(race.seconds[second].fourth_on_the_road().position.along) / F64(race.road.length())
  rectangle(surface.pen, chalk, ((share * surface.width).round(), 0.0), 2.0, surface.height)
}

fn draw_reserve(pen: Pen, strip: Strip, seconds: [Team]) {
  for (first, last) in runs(seconds, team => state_of(team, strip.rider)) {
    var outline = seconds[max(first - 1, 0)..=last].map(team => reserve_point(strip, team))
    (left, right) = (outline[0].0, outline[outline.size - 1].0)
    outline.extend([(right, strip.bottom), (left, strip.bottom)])
    polygon(pen, state_color(state_of(seconds[first], strip.rider)), outline)
  }
}

// The point is on a whole pixel, so that no seam shows between one color and the next.
fn reserve_point(strip: Strip, team: Team) -> Point {
  share = F64(team.cyclist(strip.rider).legs.reserve) / F64(strip.rider.reserve)
  empty = strip.bottom - floor_height
  (strip.x(team.distance_of(strip.rider)).round(), empty - share * (empty - strip.top - headroom))
}

fn draw_turns(pen: Pen, strip: Strip, seconds: [Team]) {
  draw_bars(pen, strip, seconds, chalk, team => team.leader() == strip.rider)
  draw_bars(pen, strip, seconds, held_back, team => {
    team.leader() == strip.rider and team.pacing.held_back() is not none
  })
}

fn draw_bars(pen: Pen, strip: Strip, seconds: [Team], color: Str, is_marked: fn(Team) -> Bool) {
  for (first, last) in runs(seconds, team => is_marked(team)) {
    if not is_marked(seconds[first]) { continue }
    left = strip.x(seconds[first].distance_of(strip.rider))
    right = strip.x(seconds[last].distance_of(strip.rider))
    rectangle(pen, color, (left, strip.top + 3.0), max(right - left, 1.0), 3.0)
  }
}

// The first and last index of each run of seconds that have the same `key`.
fn runs<K: Equal>(seconds: [Team], key: fn(Team) -> K) -> List<(Int, Int)> {
  var found = List<(Int, Int)>(), first = 0
  for index, team in seconds {
    if index + 1 < seconds.size and key(seconds[index + 1]) == key(team) { continue }
    found.push((first, index))
    first = index + 1
  }

  found
}

fn draw_mark(pen: Pen, change: Change, center: Point) {
  (x, y) = center
  match change {
    :cracked => for slant in [-4.0, 4.0] {
      line(pen, state_color(:cracked), 3.0, [(x - 4.0, y - slant), (x + 4.0, y + slant)])
    }
    :recovered => disc(pen, state_color(:recovering), center, 4.5)
    :lost_the_wheel(_, _) =>
      polygon(pen, chalk, [(x - 5.5, y - 5.0), (x + 5.5, y - 5.0), (x, y + 5.0)])
    :rejoined => polygon(pen, chalk, [(x - 5.5, y + 5.0), (x + 5.5, y + 5.0), (x, y - 5.0)])
    :eased_for | :began_wait | :gave_up_wait => {}
  }
}
