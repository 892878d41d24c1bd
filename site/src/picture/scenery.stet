// The sky and the land beside the road. It's drawn in meters from the middle of the road, with y
// pointing down, as far as `reach` on either side.
import browser
import math { pi }
import ./colors { chalk }
import ./pen { Pen, Point, disc, line, polygon, rectangle, scatter }
import ./shot { Shot }
import ../rules/road { Landscape }

const horizon = -2.9

// `hill_height` is in meters of the picture.
data Look { ground: Literal, tufts: Literal, hills: Literal, hill_height: F64 }

table look_of(landscape: Landscape) -> Look {
  :town     => Look { ground: "#8fa678", tufts: "#7a9463", hills: "#9db7c4", hill_height: 0.7 }
  :coast    => Look { ground: "#dcc995", tufts: "#a7a765", hills: "#3f8fbd", hill_height: 0.0 }
  :fields   => Look { ground: "#9dbb5c", tufts: "#7f9f42", hills: "#8fb5a4", hill_height: 0.4 }
  :forest   => Look { ground: "#5f8f52", tufts: "#49763f", hills: "#6f9c94", hill_height: 1.1 }
  :mountain => Look { ground: "#98996c", tufts: "#787b50", hills: "#8e9fbd", hill_height: 1.7 }
}

// The sky and the far hills, which stay level when the road tilts.
pub fn draw_distance(pen: Pen, shot: Shot, reach: F64) {
  sky = pen.create_linear_gradient(0, horizon - 3.0, 0, horizon)
  sky.add_color_stop(0, "#6fb1e6")
  sky.add_color_stop(1, "#e3f0f2")
  pen.fill_style = sky
  pen.fill_rect(-reach, -20, 2.0 * reach, 20)

  look = look_of(shot.stretch.landscape)
  var skyline: List<Point> = [(reach, 0.0), (-reach, 0.0)]
  for (number, x) in posts(shot.scroll / 25.0, 1.7, reach) {
    skyline.push((x, horizon - 0.45 - scatter(number) * look.hill_height))
  }

  polygon(pen, look.hills, skyline)
}

pub fn draw_land(pen: Pen, shot: Shot, reach: F64) {
  look = look_of(shot.stretch.landscape)
  rectangle(pen, look.ground, (-reach, horizon), 2.0 * reach, 20.0)
  for (number, x) in posts(shot.scroll, 0.3, reach) {
    y = horizon + 0.2 + scatter(number) * 6.5
    line(pen, look.tufts, 0.04, [(x - 0.08, y - 0.12), (x, y), (x + 0.05, y - 0.15)])
  }

  for (number, x) in posts(shot.scroll * 0.7, 1.5, reach) {
    pen.save()
    pen.translate(x, horizon + 0.15 + 0.3 * scatter(number + 7))
    draw_landmark(pen, shot, number)
    pen.restore()
  }
}

// Evenly spaced places that slide by as the picture scrolls. Each keeps its number.
fn posts(scroll: F64, spacing: F64, reach: F64) -> List<(Int, F64)> {
  first = ((scroll - reach) / spacing).floor().to_int_clamped()
  count = (2.0 * reach / spacing).to_int_clamped(0, 1000) + 2
  List.filled_by(count, i => (first + i, F64(first + i) * spacing - scroll))
}

fn draw_landmark(pen: Pen, shot: Shot, number: Int) {
  (chance, is_rare) = (scatter(number), number % 19 == 0)
  match shot.stretch.landscape {
    :town => if chance < 0.8 { draw_house(pen, chance) } else { draw_tree(pen) }
    :coast => if is_rare { draw_lighthouse(pen) } else if chance > 0.8 { draw_rock(pen, 0.4) }
    :fields => if is_rare {
      draw_windmill(pen, shot.scroll / 4.0)
    } else if chance > 0.7 {
      draw_tree(pen)
    }
    :forest => draw_pine(pen, 0.9 + chance * 0.7)
    :mountain => if chance < 0.15 {
      draw_pine(pen, 0.7)
    } else if chance > 0.5 {
      draw_rock(pen, chance)
    }
  }
}

fn draw_house(pen: Pen, chance: F64) {
  height = 0.7 + chance * 0.6
  wall = ["#e9d8b8", "#cf8467", "#f1ece0", "#9db4bd"][(chance * 100.0).to_int_clamped(0, 99) % 4]
  rectangle(pen, wall, (-0.6, -height), 1.2, height)
  polygon(pen, "#8a4b3c", [(-0.7, -height), (0.0, -height - 0.4), (0.7, -height)])
  for x in [-0.42, -0.1, 0.22] { rectangle(pen, "#4c5b6e", (x, 0.15 - height), 0.2, 0.26) }
}

fn draw_tree(pen: Pen) {
  line(pen, "#6b4f37", 0.1, [(0.0, 0.0), (0.0, -0.5)])
  disc(pen, "#4c843f", (0.0, -0.75), 0.4)
  disc(pen, "#5f9a4b", (-0.12, -0.85), 0.26)
}

fn draw_pine(pen: Pen, height: F64) {
  line(pen, "#54402e", 0.1, [(0.0, 0.0), (0.0, -0.3)])
  polygon(pen, "#2b5a3c", [(-0.36 * height, -0.15), (0.0, -0.8 * height), (0.36 * height, -0.15)])
  polygon(pen, "#356b46", [
    (-0.26 * height, -0.5 * height),
    (0.0, -1.1 * height),
    (0.26 * height, -0.5 * height),
  ])
}

fn draw_rock(pen: Pen, size: F64) {
  pen.scale(size, size)
  polygon(pen, "#7f838b", [(-0.6, 0.0), (-0.35, -0.45), (0.15, -0.6), (0.6, 0.0)])
  polygon(pen, "#a4a8ae", [(-0.6, 0.0), (-0.35, -0.45), (0.15, -0.6), (-0.1, 0.0)])
}

fn draw_lighthouse(pen: Pen) {
  polygon(pen, chalk, [(-0.22, 0.0), (-0.14, -1.1), (0.14, -1.1), (0.22, 0.0)])
  rectangle(pen, "#d2473f", (-0.18, -0.7), 0.36, 0.26)
  rectangle(pen, "#ffe38a", (-0.1, -1.26), 0.2, 0.16)
  polygon(pen, "#d2473f", [(-0.18, -1.26), (0.0, -1.42), (0.18, -1.26)])
}

fn draw_windmill(pen: Pen, angle: F64) {
  polygon(pen, "#6d5646", [(-0.32, 0.0), (-0.16, -1.0), (0.16, -1.0), (0.32, 0.0)])
  for sail in [angle, angle + pi / 2.0] {
    (x, y) = (0.65 * sail.cos(), 0.65 * sail.sin())
    line(pen, chalk, 0.09, [(-x, -0.9 - y), (x, y - 0.9)])
  }
}
