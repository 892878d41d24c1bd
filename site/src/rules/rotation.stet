// Who is in the line, in what order, and who has been dropped from it.
import ./riders { Rider }

// `line` runs from the front to the back.
pub type Rotation { pub readonly line: List<Rider>, pub readonly dropped: List<Rider> }
  // Nobody is ever lost or duplicated, and somebody is always on the front.
  claim every rider: Rider { @line.count_of(rider) + @dropped.count_of(rider) == 1 }
  claim @line.size + @dropped.size == 6
  claim @line.size >= 1

pub fn Rotation.new() -> Rotation {
  claim result.dropped.is_empty()

  Rotation { line: [:anders, :bastien, :camilo, :dario, :eyob, :finn], dropped: [] }
}

pub fn Rotation.leader(self) -> Rider { @line[0] }

// The leader's place is 0. A dropped rider's is the one that they would rejoin in.
pub fn Rotation.place_of(self, rider: Rider) -> Size {
  claim if @dropped.has(rider) { result == @line.size } else { @line.get(result) == rider }

  @line.find(rider) else @line.size
}

// The leader goes to the back, and everyone else moves up a place.
pub fn Rotation.swing_off(edit self) {
  claim @line == old @line[1..] + [old @leader()]
  claim @dropped == old @dropped

  leader = @line.remove(0)
  @line.push(leader)
}

// Puts the lowest ranks at the front. Riders of the same rank stay in their order.
pub fn Rotation.arrange(edit self, rank: fn(Rider) -> Int) {
  claim @dropped == old @dropped

  @line.sort_by(rider => rank(rider))
}

// The leader has no wheel to lose, and so stays.
pub fn Rotation.drop(edit self, rider: Rider) {
  claim @leader() == old @leader()
  claim every other: Rider {
    @dropped.has(other) == (old @dropped.has(other) or (other == rider and rider != @leader()))
  }

  // Those behind move up a place, and nobody else moves.
  claim every other: Rider {
    if not @dropped.has(other) {
      moves_up = 0 < (old self).place_of(rider) < (old self).place_of(other)
      @place_of(other) == (old self).place_of(other) - if moves_up { 1 } else { 0 }
    }
  }

  place = @line.find(rider) else return
  if place > 0 { @dropped.push(@line.remove(place)) }
}

// A dropped rider who has caught up takes the last place.
pub fn Rotation.rejoin(edit self, rider: Rider) {
  claim @leader() == old @leader()
  claim every other: Rider {
    @dropped.has(other) == (old @dropped.has(other) and other != rider)
  }

  claim every other: Rider {
    if not old @dropped.has(other) { @place_of(other) == (old self).place_of(other) }
  }

  place = @dropped.find(rider) else return
  @line.push(@dropped.remove(place))
}
