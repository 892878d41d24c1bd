// The team on the road, as a helicopter on its right would see it.
import browser
import math { tau }
import ./bicycle { draw_cyclist, front_of_wheel }
import ./colors { chalk, ink, jersey }
import ./pen { Pen, Point, Surface, disc, label, line, polygon, rectangle, scatter }
import ./scenery
import ./shot { Figure, Shot, meters }
import ../rules/shelter { wake_half_width, wake_length }

// How much shorter a distance across the road looks than one along it.
const foreshortening = 0.55

// The least that the picture shows, in meters.
const view_width = 13.5
const view_height = 6.8

// Slopes are drawn a little steeper than they are, which is how they feel.
const exaggeration = 1.2

pub fn draw_scene(surface: Surface, shot: Shot) {
  pen = surface.pen
  scale = min(surface.width / view_width, surface.height / view_height)
  reach = surface.width / scale / 2.0 + 2.0

  // From here on, the units are meters from the middle of the road.
  pen.save()
  pen.translate(surface.width / 2.0, surface.height * 0.68)
  pen.scale(scale, scale)
  scenery.draw_distance(pen, shot, reach)
  pen.rotate(-(shot.gradient / 100.0 * exaggeration).atan())
  scenery.draw_land(pen, shot, reach)
  draw_ground(pen, shot, reach)

  far_to_near = shot.figures.sorted_by(figure => -figure.across)
  for figure in far_to_near { draw_figure(pen, shot, figure) }
  for figure in far_to_near { draw_tag(pen, shot, figure, scale) }
  pen.restore()
  for side in [-1.0, 1.0] { draw_out_of_sight(surface, shot, side, scale) }
}

fn draw_ground(pen: Pen, shot: Shot, reach: F64) {
  pen.save()
  pen.scale(1, -foreshortening)
  draw_road(pen, shot, reach)
  draw_finish(pen, shot, reach)
  for figure in shot.figures { draw_wake(pen, shot, figure) }
  draw_air(pen, shot, reach)
  pen.restore()
}

fn draw_road(pen: Pen, shot: Shot, reach: F64) {
  edge = shot.road_width / 2.0
  rectangle(pen, "#b9ae8c", (-reach, -edge - 0.2), 2.0 * reach, shot.road_width + 0.4)
  rectangle(pen, "#4b525e", (-reach, -edge), 2.0 * reach, shot.road_width)
  for y in [0.12 - edge, edge - 0.12] { line(pen, "#c9ccd1", 0.07, [(-reach, y), (reach, y)]) }
  if shot.stretch.width == :narrow { return }

  var x = -reach - shot.scroll.floor_mod(4.0)
  while x < reach {
    rectangle(pen, "#7d848f", (x, -0.05), 1.6, 0.1)
    x += 4.0
  }
}

// A rider's position is the middle of their bike, so the line is drawn where the front wheel is
// then.
fn draw_finish(pen: Pen, shot: Shot, reach: F64) {
  finish = shot.finish else return
  x = finish - shot.camera + front_of_wheel
  if x > reach { return }

  square = shot.road_width / 14.0
  for column in 0..3 {
    for row in 0..14 {
      corner = (x + F64(column) * 0.3, F64(row - 7) * square)
      rectangle(pen, if (column + row) % 2 == 0 { chalk } else { ink }, corner, 0.3, square)
    }
  }
}

// The wake has the size that the rules give it, and lies along the wind that its rider feels.
fn draw_wake(pen: Pen, shot: Shot, figure: Figure) {
  (length, half_width) = (meters(wake_length), meters(wake_half_width))
  pen.save()
  pen.translate(figure.along - shot.camera, figure.across)
  pen.rotate(figure.air_angle)
  fading = pen.create_linear_gradient(0, 0, -length, 0)
  fading.add_color_stop(0, "rgb(150 225 255 / 0.26)")
  fading.add_color_stop(1, "rgb(150 225 255 / 0)")
  pen.fill_style = fading
  pen.begin_path()
  pen.round_rect(-length, -half_width, length, 2.0 * half_width, half_width)
  pen.fill()
  pen.restore()
}

// Streaks show which way the air is moving past the riders.
fn draw_air(pen: Pen, shot: Shot, reach: F64) {
  nearest = shot.figures.min_by(figure => (figure.along - shot.camera).abs())
    else panic("a shot has six riders")
  pen.save()
  pen.rotate(nearest.air_angle)
  for streak in 0..8 + shot.stretch.wind.kmh {
    x = reach - (scatter(streak) * 2.0 * reach + shot.scroll * 1.5).floor_mod(2.0 * reach)
    y = (scatter(streak + 100) - 0.5) * 14.0
    line(pen, "rgb(255 255 255 / 0.3)", 0.04, [(x, y), (x + 0.6 + scatter(streak + 200), y)])
  }

  pen.restore()
}

fn draw_figure(pen: Pen, shot: Shot, figure: Figure) {
  pen.save()
  pen.translate(figure.along - shot.camera, -figure.across * foreshortening)
  pen.scale(1, -1)
  line(pen, "rgb(0 0 0 / 0.25)", 0.14, [(-0.8, 0.0), (0.75, 0.0)])
  pedal_angle = (shot.scroll * 1.1 + F64(Int(figure.rider)) * 2.0).floor_mod(tau)
  draw_cyclist(pen, jersey(figure.rider), pedal_angle, figure.is_spent())
  pen.restore()
}

// A tag has the rider's initial and their shelter. It's drawn in pixels, to stay readable.
fn draw_tag(pen: Pen, shot: Shot, figure: Figure, scale: F64) {
  height = if figure.is_spent() { 1.8 } else { 1.6 }
  pen.save()
  pen.translate(figure.along - shot.camera, -figure.across * foreshortening - height)
  size = (scale / 40.0).clamp(0.75, 1.0)
  pen.scale(size / scale, size / scale)
  line(pen, if figure.is_spent() { "#b3222b" } else { ink }, 16.0, [(-15.0, -6.0), (17.0, -6.0)])
  line(pen, jersey(figure.rider), 16.0, [(-15.0, -6.0), (-14.9, -6.0)])
  label(pen, ink, (-15.0, -5.5), figure.rider.initial())
  label(pen, chalk, (8.0, -5.5), "{figure.shelter}%")
  if figure.state == :dropped { draw_dropped(pen, (1.0, -23.0)) }
  pen.restore()
}

// Lists the riders who are off one side of the picture, which is 1 for those up the road.
fn draw_out_of_sight(surface: Surface, shot: Shot, side: F64, scale: F64) {
  middle = surface.width / 2.0
  unseen = shot.figures.filter(figure => (figure.along - shot.camera) * side * scale > middle)
  for row, figure in unseen.sorted_by(figure => figure.along) {
    (x, y) = (middle + side * (middle - 68.0), surface.height - 18.0 - F64(row) * 21.0)
    away = "{figure.rider.label} {(figure.along - shot.camera).abs().to_fixed(0)} m"
    inner_end = if figure.state == :dropped { 63.0 } else { 50.0 }
    line(surface.pen, ink, 18.0, [(x - side * inner_end, y), (x + side * 50.0, y)])
    if figure.state == :dropped { draw_dropped(surface.pen, (x - side * 58.0, y)) }
    label(
      surface.pen,
      jersey(figure.rider),
      (x, y),
      if side > 0.0 { "{away} ›" } else { "‹ {away}" },
    )
  }
}

// A dropped rider carries the mark that the chart has for a lost wheel.
fn draw_dropped(pen: Pen, center: Point) {
  (x, y) = center
  disc(pen, ink, center, 9.0)
  polygon(pen, chalk, [(x - 5.0, y - 3.5), (x + 5.0, y - 3.5), (x, y + 5.5)])
}
