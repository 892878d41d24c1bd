// The clock stops on the fourth rider over the line.
import ./riders { PerRider, Rider }

pub const counting_place = 4

pub type Milliseconds = Int

pub data Finish { rider: Rider, time: Milliseconds }

// The finish that stops the clock.
pub fn counting_finish(finishes: PerRider<Finish>) -> Finish {
  claim finishes.has(result)

  // Three fast riders can't stop the clock, and the last two can't keep it running.
  claim finishes.count(finish => finish.time <= result.time) >= 4
  claim finishes.count(finish => finish.time < result.time) <= 3

  order = in_order(finishes)
  fourth = order[counting_place - 1]
  prove order[..4].count(finish => finish.time <= fourth.time) == 4
  prove order[3..].count(finish => finish.time < fourth.time) == 0
  fourth
}

pub fn in_order(finishes: [Finish]) -> List<Finish> { finishes.sorted_by(finish => finish.time) }
