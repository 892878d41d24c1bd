// The lemmas that tie finishing times to the road.
part of race

// A rider who gets to a point `part` milliseconds into a second is past it just from then on.
proof fn crosses_once(
  seconds: [Team],
  rider: Rider,
  point: Millimeters,
  second: Int,
  part: Int,
  moment: Int,
) {
  require is_honest(seconds), 0 <= second < seconds.size - 1, 0 < part <= 1000
  require 0 < moment <= (seconds.size - 1) * 1000

  spec speed = seconds[second + 1].cyclist(rider).speed

  require speed * (part - 1) < (point - seconds[second].distance_of(rider)) * 1000 <= speed * part

  claim has_reached(seconds, rider, point, moment) == (moment >= second * 1000 + part)

  during = (moment - 1) / 1000
  prove pays_and_moves(seconds[second].cyclist(rider), seconds[second + 1].cyclist(rider))
  prove pays_and_moves(seconds[during].cyclist(rider), seconds[during + 1].cyclist(rider))
  if during < second { never_turns_back(seconds, rider, during + 1, second) }
  if during > second { never_turns_back(seconds, rider, second + 1, during) }
}

proof fn never_turns_back(seconds: [Team], rider: Rider, earlier: Int, later: Int) {
  require is_honest(seconds), 0 <= earlier <= later < seconds.size
  claim seconds[earlier].distance_of(rider) <= seconds[later].distance_of(rider)

  if earlier < later { never_turns_back(seconds, rider, earlier, later - 1) }
}

proof fn clock_stops_at_four(race: Race, moment: Int) {
  require 0 < moment <= (race.seconds.size - 1) * 1000
  claim (race.riders_home(moment) >= 4) == (moment >= race.counting.time)

  prove race.riders_home(moment)
    == Rider.all.count(rider => race.finishes[Int(rider)].time <= moment)

  counts_by_rider(race.finishes, moment)
}

proof fn counts_by_rider(finishes: PerRider<Finish>, moment: Int) {
  claim Rider.all.count(rider => finishes[Int(rider)].time <= moment)
    == finishes.count(finish => finish.time <= moment)
}
