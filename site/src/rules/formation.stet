// The shapes that the team can ride in. A formation only says where riders try to be, and the
// shelter that they get follows from where they really are.
import ./road { Millimeters, Vector, Width }

// The nearest that anyone rides to the edge of the road.
const verge = 350

// The room that one rider needs to pass another.
pub const passing_room = 950

// Each rider sits this far `back` from the one ahead, and this far `across` to their left.
pub table Formation | label: Str      | back: Millimeters | across: Millimeters {
  echelon_left      | "Echelon left"  | 1250              | 700
  stagger_left      | "Stagger left"  | 1750              | 420
  line              | "Single line"   | 2100              | 0
  stagger_right     | "Stagger right" | 1750              | -420
  echelon_right     | "Echelon right" | 1250              | -700
}

// How far from the middle of the road a rider can go.
pub fn gutter(width: Width) -> Millimeters { width.across / 2 - verge }

// Riders swing off on the side that the formation fans away from. That's 1 for the left.
pub fn Formation.open_side(self) -> Int {
  if @across > 0 { -1 } else { 1 }
}

// Where a place in the line is, with the leader at 0 along the road. Those who don't fit across the
// road are left in single file in the gutter.
pub fn Formation.spot(self, place: Int, width: Width) -> Vector {
  claim result.along == -@setback(place, width)

  room = 2 * gutter(width) - passing_room
  fanned = if @across == 0 { place } else { min(place, room / @across.abs()) }
  along = -(fanned * @back + (place - fanned) * Formation.line.back)
  Vector { along, across: @across_at(along, width) }
}

// How far behind the leader a place is.
pub spec fn Formation.setback(self, place: Int, width: Width) -> Int {
  claim if place >= 0 { 1250 * place <= result <= 2100 * place }

  if @across == 0 { return place * @back }
  fitting = (width.across - 2 * verge - passing_room) / @across.abs()
  if place <= fitting { place * @back } else { fitting * @back + (place - fitting) * 2100 }
}

// Where the formation crosses the road, at this distance along it from the leader.
pub fn Formation.across_at(self, along: Millimeters, width: Width) -> Millimeters {
  claim result.abs() <= gutter(width)

  if @across == 0 { return 0 }
  edge = gutter(width)
  leader = @open_side() * (edge - passing_room)
  (leader - min(along, 0) * @across / @back).clamp(-edge, edge)
}
