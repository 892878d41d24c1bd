// A rider on a time-trial bike, seen from the side. It's drawn in meters, from the point on the
// ground between the wheels, with y pointing up.
import browser
import math { pi, tau }
import ./colors { chalk, ink }
import ./pen { Pen, Point, disc, line, polygon }

const skin = "#d9a27a"
const shaded_skin = "#a8754f"
const frame = "#e8ebf0"

const wheel_radius = 0.34
const rear_hub = (-0.5, 0.34)
const front_hub = (0.5, 0.34)
pub const front_of_wheel = front_hub.0 + wheel_radius
const crank = (-0.08, 0.29)
const hip = (-0.25, 1.02)
const handlebar = (0.4, 0.88)
const leg_bone = 0.47

// `pedal_angle` is in radians. A rider who is spent sits up out of the tuck.
pub fn draw_cyclist(pen: Pen, jersey: Str, pedal_angle: F64, is_spent: Bool) {
  draw_leg(pen, shaded_skin, pedal_angle + pi)
  draw_bicycle(pen, jersey)
  draw_leg(pen, skin, pedal_angle)
  draw_body(
    pen,
    jersey,
    if is_spent { (0.14, 1.38 + 0.03 * pedal_angle.sin()) } else { (0.28, 1.17) },
  )
}

fn draw_bicycle(pen: Pen, jersey: Str) {
  disc(pen, ink, rear_hub, wheel_radius)
  draw_ring(pen, jersey, rear_hub, 0.23, 0.03)
  draw_ring(pen, ink, front_hub, wheel_radius - 0.04, 0.08)
  line(pen, frame, 0.05, [(-0.2, 0.72), rear_hub, crank, (0.36, 0.78), (-0.22, 0.8)])
  line(pen, frame, 0.05, [crank, (-0.25, 0.94)])
  line(pen, frame, 0.05, [front_hub, (0.34, 0.86)])
}

fn draw_ring(pen: Pen, color: Str, center: Point, radius: F64, width: F64) {
  pen.begin_path()
  pen.arc(center.0, center.1, radius, 0, tau)
  pen.stroke_style = color
  pen.line_width = width
  pen.stroke()
}

// The knee is wherever a thigh and a shin of the same length meet, in front of the hip.
fn draw_leg(pen: Pen, color: Str, pedal_angle: F64) {
  foot = (crank.0 + 0.17 * pedal_angle.cos(), crank.1 - 0.17 * pedal_angle.sin())
  (dx, dy) = (foot.0 - hip.0, foot.1 - hip.1)
  thigh_angle = dy.atan2(dx) + min(dx.hypot(dy) / (2.0 * leg_bone), 1.0).acos()
  thigh = (leg_bone * thigh_angle.cos(), leg_bone * thigh_angle.sin())
  line(pen, color, 0.11, [hip, (hip.0 + thigh.0, hip.1 + thigh.1), foot])
  line(pen, "#1d2430", 0.17, [hip, (hip.0 + thigh.0 * 0.65, hip.1 + thigh.1 * 0.65)])
  line(pen, chalk, 0.08, [foot, (foot.0 + 0.11, foot.1 - 0.02)])
}

fn draw_body(pen: Pen, jersey: Str, shoulder: Point) {
  (x, y) = (shoulder.0 + 0.19, shoulder.1 + 0.07)
  line(pen, skin, 0.08, [shoulder, handlebar, (0.64, 0.97)])
  line(pen, jersey, 0.26, [(hip.0 + 0.05, hip.1 + 0.05), (shoulder.0 - 0.05, shoulder.1)])
  line(pen, jersey, 0.11, [
    shoulder,
    ((shoulder.0 + handlebar.0) / 2.0, (shoulder.1 + handlebar.1) / 2.0),
  ])
  disc(pen, skin, (x + 0.02, y - 0.04), 0.1)
  disc(pen, chalk, (x, y + 0.04), 0.115)
  polygon(pen, chalk, [(x, y + 0.155), (x - 0.3, y + 0.09), (x - 0.04, y - 0.06)])
  line(pen, ink, 0.055, [(x + 0.03, y), (x + 0.115, y - 0.01)])
}
