// The lemmas that tie finishing times to the road, and follow a wait from second to second.
part of race

// This is all that the clock needs to know of the rules.
spec fn only_goes_forward(seconds: [Team]) -> Bool {
  seconds.size >= 1 and every rider: Rider {
    seconds[0].distance_of(rider) <= 0 and every second in 1..seconds.size {
      pays_and_moves(seconds[second - 1].cyclist(rider), seconds[second].cyclist(rider))
    }
  }
}

// A rider who gets to a point `part` milliseconds into a second is past it just from then on.
proof fn crosses_once(
  seconds: [Team],
  rider: Rider,
  point: Millimeters,
  second: Int,
  part: Int,
  moment: Int,
) {
  require only_goes_forward(seconds), 0 <= second < seconds.size - 1, 0 < part <= 1000
  require 0 < moment <= (seconds.size - 1) * 1000

  spec speed = seconds[second + 1].cyclist(rider).speed

  require speed * (part - 1) < (point - seconds[second].distance_of(rider)) * 1000 <= speed * part

  claim has_reached(seconds, rider, point, moment) == (moment >= second * 1000 + part)

  during = (moment - 1) / 1000
  prove pays_and_moves(seconds[second].cyclist(rider), seconds[second + 1].cyclist(rider))
  prove pays_and_moves(seconds[during].cyclist(rider), seconds[during + 1].cyclist(rider))
  if during < second { never_turns_back(seconds, rider, during + 1, second) }
  if during > second { never_turns_back(seconds, rider, second + 1, during) }
}

proof fn never_turns_back(seconds: [Team], rider: Rider, earlier: Int, later: Int) {
  require only_goes_forward(seconds), 0 <= earlier <= later < seconds.size
  claim seconds[earlier].distance_of(rider) <= seconds[later].distance_of(rider)

  if earlier < later { never_turns_back(seconds, rider, earlier, later - 1) }
}

proof fn clock_stops_at_four(race: Race, moment: Int) {
  require 0 < moment <= (race.seconds.size - 1) * 1000
  claim (race.riders_home(moment) >= 4) == (moment >= race.counting.time)

  prove race.riders_home(moment)
    == Rider.all.count(rider => race.finishes[Int(rider)].time <= moment)

  counts_by_rider(race.finishes, moment)
}

proof fn counts_by_rider(finishes: PerRider<Finish>, moment: Int) {
  claim Rider.all.count(rider => finishes[Int(rider)].time <= moment)
    == finishes.count(finish => finish.time <= moment)
}

// The team's count of a wait is just how long it has really been waiting.
proof fn counts_the_wait(seconds: [Team], road: Road, plan: [Tactics], second: Int, length: Int) {
  require is_by_the_book(seconds, road, plan), 0 < second < seconds.size, length >= 0

  spec waited = if seconds[second - 1].pacing.wait is :waiting(count) { count } else { 0 }

  claim (waited >= length) == has_waited(seconds, second, length)

  if second > 1 {
    counts_the_wait(seconds, road, plan, second - 1, max(length - 1, 0))
  }
}

// It has four when it gives up, and from then on it eases for them.
proof fn keeps_its_four(seconds: [Team], road: Road, plan: [Tactics], second: Int) {
  require is_by_the_book(seconds, road, plan), 0 < second < seconds.size
  claim races_on_with_four(seconds, second)
  claim if seconds[second].pacing.has_given_up() {
    chosen_number(plan[seconds[second].stretch]) > 4
  }

  if second > 1 { keeps_its_four(seconds, road, plan, second - 1) }
}
