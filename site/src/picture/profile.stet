// The course's hills, from the side.
import ./colors { chalk, yellow }
import ./pen { Surface, line, polygon }
import ../rules/road { Road }

// The picture is at least this many meters tall, so that a small hill looks small.
const least_relief = 100

// The ground under the lowest point, in pixels, which has the gradients written on it.
const base_height = 19.0

pub fn draw_profile(surface: Surface, road: Road, current: Size) {
  heights = heights_of(road)
  lowest = heights.min() else panic("a road has a start")
  highest = heights.max() else panic("a road has a start")
  relief = max(highest - lowest, least_relief)
  corners = List.filled_by(heights.size, index => {
    x = surface.width * F64(road.start_of(index)) / F64(road.length())
    rise = F64(heights[index] - lowest) / F64(relief)
    (x, (1.0 - rise) * (surface.height - base_height) + 2.0)
  })

  for index in 0..road.stretches.size {
    (from, to) = (corners[index], corners[index + 1])
    fill = if index == current { "#8a7429" } else { "#394354" }
    polygon(surface.pen, fill, [from, to, (to.0, surface.height), (from.0, surface.height)])
    line(surface.pen, if index == current { yellow } else { chalk }, 2.0, [from, to])
  }
}

// The height in meters at the start, and at the end of each stretch.
fn heights_of(road: Road) -> List<Int> {
  var heights: List<Int> = [0]
  for index, stretch in road.stretches {
    heights.push(heights[index] + stretch.meters * stretch.gradient / 100)
  }

  heights
}
