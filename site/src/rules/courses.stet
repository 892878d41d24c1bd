// The races that can be ridden, and the times to beat.
import ./road { Landscape, Quarter, Road, Stretch, Width, Wind }
import ./timing { Milliseconds }

// The medals' times are in seconds. courses.tests has a plan that wins each gold.
pub table Course | label: Str    | gold: Int | silver: Int | bronze: Int {
  harbor         | "Harbor Loop" | 620       | 640         | 665
  polder         | "The Polders" | 875       | 900         | 945
  col            | "Col du Loup" | 965       | 985         | 1005
  worlds         | "The Worlds"  | 1300      | 1325        | 1370
}

pub table Medal | label: Str {
  gold          | "Gold"
  silver        | "Silver"
  bronze        | "Bronze"
}

pub fn Course.time_for(self, medal: Medal) -> Milliseconds {
  1000 * match medal {
    :gold => @gold
    :silver => @silver
    :bronze => @bronze
  }
}

pub fn Course.medal_for(self, time: Milliseconds) -> Medal? {
  Medal.all.first_where(medal => time <= @time_for(medal))
}

// The easiest medal that this time doesn't win.
pub fn Course.next_medal(self, time: Milliseconds) -> Medal? {
  Medal.all.last_where(medal => time > @time_for(medal))
}

pub fn Course.road(self) -> Road {
  stretches = match self {
    :harbor => harbor()
    :polder => polder()
    :col => col()
    :worlds => worlds()
  }

  Road { stretches }
}

fn harbor() -> List<Stretch> {
  [
    stretch("Quayside", 2000, 0, :ahead, 14, :town),
    stretch("Sea Wall", 2600, 0, :left, 30, :coast),
    stretch("Beacon Hill", 1200, 7, :behind, 10, :forest),
    stretch("Run Home", 2200, -2, :right, 14, :fields),
  ]
}

fn polder() -> List<Stretch> {
  [
    stretch("Old Town", 1500, 0, :ahead_right, 16, :town),
    stretch("Canal Road", 2800, 0, :right, 34, :fields),
    stretch("The Dike", 3000, 0, :left, 36, :coast, width: :narrow),
    stretch("Mill Lane", 2500, 0, :behind_left, 22, :fields, width: :narrow),
    stretch("Long Straight", 2200, 0, :ahead, 30, :fields),
  ]
}

fn col() -> List<Stretch> {
  [
    stretch("Valley Floor", 3000, 0, :ahead_left, 20, :fields),
    stretch("Pine Woods", 2000, 5, :ahead, 6, :forest),
    stretch("The Dip", 1600, -5, :behind, 8, :forest),
    stretch("Bare Ridge", 1400, 2, :right, 28, :mountain, width: :narrow),
    stretch("Wolf's Jaw", 1500, 10, :ahead, 8, :mountain, width: :narrow),
  ]
}

fn worlds() -> List<Stretch> {
  [
    stretch("Boulevard", 2200, 0, :behind, 16, :town),
    stretch("Citadel", 1500, 6, :behind_right, 8, :town, width: :narrow),
    stretch("High Moor", 2800, 1, :right, 32, :mountain),
    stretch("The Plunge", 2400, -5, :ahead, 12, :forest),
    stretch("Causeway", 3000, 0, :ahead_left, 36, :coast, width: :narrow),
    stretch("Vineyard", 1600, 4, :left, 10, :fields),
    stretch("Grand Avenue", 2500, -1, :ahead, 14, :town),
  ]
}

fn stretch(
  name: Str,
  meters: Int,
  gradient: Int,
  wind_from: Quarter,
  kmh: Int,
  landscape: Landscape,
  width: Width = :wide,
) -> Stretch {
  Stretch { name, meters, gradient, wind: Wind { from: wind_from, kmh }, width, landscape }
}
