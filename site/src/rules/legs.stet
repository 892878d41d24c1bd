// What a rider has left. This is the "critical power" model that coaches use. The race moves a
// second at a time, so a watt over the threshold costs one joule of the reserve.
import ./riders { Rider, Watts }

// A rider cracks when their reserve runs out, and has recovered once this much of it is back.
const recovered_percent = 25

pub type Legs {
  pub readonly rider: Rider,
  pub readonly reserve: Int,
  pub readonly is_cracked: Bool,
}
  claim 0 <= @reserve <= @rider.reserve
  claim if @reserve == 0 { @is_cracked }

pub fn Legs.new(rider: Rider) -> Legs { Legs { rider, reserve: rider.reserve, is_cracked: false } }

// The most that the rider can give for the next second.
pub fn Legs.power_left(self) -> Watts {
  claim @rider.threshold <= result <= @rider.sprint

  // Short of a flat-out sprint, nothing is held back.
  claim result == @rider.sprint or result - @rider.threshold == @reserve

  min(@rider.threshold + @reserve, @rider.sprint)
}

pub fn Legs.percent_left(self) -> Int { @reserve * 100 / @rider.reserve }

// The same legs after a second at this power.
pub fn Legs.after(self, power: Watts) -> Legs {
  proved require power <= @power_left()

  claim result.rider == @rider

  // Every watt over the threshold is paid for, and riding under it never costs anything.
  claim if power >= @rider.threshold {
    result.reserve == @reserve - (power - @rider.threshold)
  } else {
    @reserve <= result.reserve <= @reserve + (@rider.threshold - power)
  }

  claim if not @is_cracked { result.is_cracked == (result.reserve == 0) }

  spare = @rider.threshold - power
  missing = @rider.reserve - @reserve

  // An empty reserve fills quickly, and one that's nearly full hardly at all.
  reserve = @reserve + if spare > 0 { spare * missing / @rider.reserve } else { spare }
  is_recovered = reserve * 100 >= @rider.reserve * recovered_percent
  Legs { rider: @rider, reserve, is_cracked: reserve == 0 or (@is_cracked and not is_recovered) }
}
