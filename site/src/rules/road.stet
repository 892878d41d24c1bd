// The road and the wind on it. The race is worked out in whole millimeters, so that a plan gives
// the same time in every browser, and its rules can be proved.

pub type Millimeters = Int

// Millimeters a second.
pub type Speed = Int

// `along` points down the road, and `across` to the riders' left.
pub data Vector { along: Int, across: Int }

pub fn Vector.length(self) -> Int { (@along * @along + @across * @across).isqrt() }

// Where the wind comes from, as a vector 1,000 long.
pub table Quarter | label: Str                      | along: Int | across: Int {
  ahead           | "headwind"                      | 1000       | 0
  ahead_left      | "cross-headwind from the left"  | 707        | 707
  left            | "crosswind from the left"       | 0          | 1000
  behind_left     | "cross-tailwind from the left"  | -707       | 707
  behind          | "tailwind"                      | -1000      | 0
  behind_right    | "cross-tailwind from the right" | -707       | -707
  right           | "crosswind from the right"      | 0          | -1000
  ahead_right     | "cross-headwind from the right" | 707        | -707
}

pub data Wind { from: Quarter, kmh: Int }

// The wind that a rider feels at this speed. It points to where the air is coming from.
pub fn Wind.felt_at(self, speed: Speed) -> Vector {
  // It's the true wind, to the millimeter a second, plus a headwind of the rider's own speed.
  claim (36 * (result.along - speed) - 10 * @kmh * @from.along).abs() < 36
  claim (36 * result.across - 10 * @kmh * @from.across).abs() < 36

  Vector { along: speed + @from.along * @kmh * 10 / 36, across: @from.across * @kmh * 10 / 36 }
}

pub table Width | label: Str    | across: Millimeters {
  wide          | "wide road"   | 6000
  narrow        | "narrow lane" | 3800
}

pub type Landscape = town | coast | fields | forest | mountain

// `gradient` is in percent.
pub data Stretch {
  name: Text,
  meters: Int,
  gradient: Int = 0,
  wind: Wind,
  width: Width = :wide,
  landscape: Landscape = :fields,
} where meters > 0

pub data Road { stretches: List<Stretch> } where stretches.size >= 1

pub fn Road.start_of(self, index: Size) -> Millimeters {
  @stretches[..index].sum(stretch => stretch.meters * 1000)
}

pub fn Road.length(self) -> Millimeters {
  claim result == length_of(@stretches)

  @start_of(@stretches.size)
}

spec fn length_of(stretches: [Stretch]) -> Int { stretches.sum(stretch => stretch.meters * 1000) }

// The first stretch also runs back from the start, and the last runs on past the finish.
pub fn Road.index_at(self, distance: Millimeters) -> Size {
  claim result < @stretches.size
  claim result == 0 or length_of(@stretches[..result]) <= distance
  claim result == @stretches.size - 1 or distance < length_of(@stretches[..result + 1])

  var end = 0
  for index, stretch in @stretches {
    end += stretch.meters * 1000
    if distance < end { return index }
  }

  @stretches.size - 1
}

pub fn Road.stretch_at(self, distance: Millimeters) -> read Stretch {
  @stretches[@index_at(distance)]
}
