// How the page writes its numbers and sentences.
import ../rules/road { Millimeters, Stretch }

pub fn kilometers(distance: Millimeters) -> Text { "{(F64(distance) / 1e6).to_fixed(1)} km" }

pub fn slope(stretch: Stretch) -> Text {
  if stretch.gradient == 0 { return "flat" }
  "{stretch.gradient.abs()}% {if stretch.gradient > 0 { "climb" } else { "descent" }}"
}

pub fn terrain(stretch: Stretch) -> Text {
  "{kilometers(stretch.meters * 1000)} · {slope(stretch)} · {stretch.width.label}"
}

pub fn wind(stretch: Stretch) -> Text { "{stretch.wind.kmh} km/h {stretch.wind.from.label}" }
