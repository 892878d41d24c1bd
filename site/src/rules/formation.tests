import ./road { Wind }
import ./shelter { shelter_at }

// The shelter in each of the six places, at 50 km/h.
fn shelters(formation: Formation, wind: Wind, width: Width) -> List<Int> {
  spots = List.filled_by(6, place => formation.spot(place, width))
  spots.map(spot => Int(shelter_at(spot, spots, wind.felt_at(13_900))))
}

fn best_for(wind: Wind) -> Formation? {
  Formation.all.max_by(formation => shelters(formation, wind, :wide).sum())
}

test "each formation is the best in some wind" {
  expect best_for(Wind { from: :ahead, kmh: 20 }) == :line
  expect best_for(Wind { from: :left, kmh: 12 }) == :stagger_right
  expect best_for(Wind { from: :left, kmh: 30 }) == :echelon_right
  expect best_for(Wind { from: :right, kmh: 12 }) == :stagger_left
  expect best_for(Wind { from: :right, kmh: 30 }) == :echelon_left
}

test "a narrow lane leaves the last two of an echelon in the wind" {
  wind = Wind { from: :left, kmh: 30 }
  expect shelters(:echelon_right, wind, :wide)[1..].all(shelter => shelter >= 39)
  expect shelters(:echelon_right, wind, :narrow)[1..4].all(shelter => shelter >= 39)
  expect shelters(:echelon_right, wind, :narrow)[4..] == [0, 0]
}
