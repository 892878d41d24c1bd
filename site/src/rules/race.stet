// A whole race. It's ridden at once, from the plan alone, and what the page shows is a replay.
import ./cyclist { pays_and_moves }
import ./plan { Plan, Tactics }
import ./riders { PerRider, Rider }
import ./riding { next_second }
import ./road { Millimeters, Road }
import ./rulebook {
  chosen_number, drops_fairly, drops_only_far_back, drops_only_the_outpaced, drops_promptly,
  feels_the_road, waits_as_told, leads_as_told, nobody_overbrakes, nobody_rides_away,
  rides_honestly, stays_together,
}
import ./team { Team, is_at_the_start }
import ./timing { Finish, Milliseconds, counting_finish }

part proofs/race

// `seconds` has the team at the start and after each second, until the last rider is home.
// `counting` is the finish that stops the clock.
pub type Race {
  pub readonly road: Road,
  pub readonly plan: Plan,
  pub readonly seconds: List<Team>,
  pub readonly finishes: PerRider<Finish>,
  pub readonly counting: Finish,
}
  claim is_honest(@seconds)
  claim is_physical(@seconds, @road)
  claim is_orderly(@seconds)
  claim is_fair(@seconds, @road)
  claim every rider: Rider { @finishes[Int(rider)].rider == rider }
  claim every finish in @finishes {
    passes_at(@seconds, finish.rider, @road.length(), finish.time)
  }
  claim @finishes.has(@counting)
  claim @finishes.count(finish => finish.time <= @counting.time) >= 4
  claim @finishes.count(finish => finish.time < @counting.time) <= 3

// Everyone starts fresh, and pays for every second from then on.
spec fn is_honest(seconds: [Team]) -> Bool {
  seconds.size >= 1
    and is_at_the_start(seconds[0])
    and every second in 1..seconds.size { rides_honestly(seconds[second - 1], seconds[second]) }
}

// Nobody is ever sped up or slowed down but by their own power and the road.
spec fn is_physical(seconds: [Team], road: Road) -> Bool {
  every second in 1..seconds.size { feels_the_road(seconds[second - 1], seconds[second], road) }
}

// A follower who is ahead of the leader never gains on them, and brakes no harder than that takes.
spec fn is_orderly(seconds: [Team]) -> Bool {
  every second in 1..seconds.size {
    nobody_rides_away(seconds[second - 1], seconds[second])
      and nobody_overbrakes(seconds[second - 1], seconds[second])
  }
}

// Nobody starts out dropped, and nobody is dropped who could keep up.
spec fn is_fair(seconds: [Team], road: Road) -> Bool {
  seconds.size >= 1 and seconds[0].rotation.dropped.is_empty() and every second in 1..seconds.size {
    drops_fairly(seconds[second - 1], seconds[second])
      and drops_only_the_outpaced(seconds[second - 1], seconds[second], road)
  }
}

// Nobody stays in the line once they have lost the wheel, or leaves it sooner.
spec fn is_prompt(seconds: [Team], road: Road, plan: [Tactics]) -> Bool {
  every second in 1..seconds.size {
    drops_promptly(seconds[second - 1], seconds[second], road, plan)
      and drops_only_far_back(seconds[second - 1], seconds[second], road, plan)
  }
}

// The team keeps the chosen number together, and gives up no more speed for that than it has to.
spec fn is_loyal(seconds: [Team], road: Road, plan: [Tactics]) -> Bool {
  every second in 1..seconds.size {
    stays_together(seconds[second - 1], seconds[second], plan)
      and leads_as_told(seconds[second - 1], seconds[second], road, plan)
  }
}

// The team starts out racing, and from then on waits and gives up just when it should.
spec fn is_patient(seconds: [Team], plan: [Tactics]) -> Bool {
  seconds.size >= 1 and seconds[0].pacing.wait == :racing and every second in 1..seconds.size {
    seconds[second].stretch < plan.size
      and waits_as_told(seconds[second - 1], seconds[second], plan[seconds[second].stretch])
  }
}

// Each of the `length` seconds before this one was spent waiting.
spec fn has_waited(seconds: [Team], second: Int, length: Int) -> Bool {
  length < second <= seconds.size
    and every earlier in second - length..second { seconds[earlier].pacing.is_waiting() }
}

// No wait goes on past a minute with four in the line, and none is given up any sooner.
spec fn waits_a_minute(seconds: [Team], second: Int) -> Bool {
  require 0 < second < seconds.size

  (before, after) = (seconds[second - 1], seconds[second])
  if has_waited(seconds, second, 60) {
    before.rotation.line.size < 4 or not after.pacing.is_waiting()
  } else {
    not after.pacing.has_given_up()
      or (before.pacing.has_given_up() and after.stretch == before.stretch)
  }
}

// A team that has given up begins and ends each second with the four that the clock needs.
spec fn races_on_with_four(seconds: [Team], second: Int) -> Bool {
  require 0 < second < seconds.size

  if seconds[second].pacing.has_given_up() {
    seconds[second - 1].rotation.line.size >= 4 and seconds[second].rotation.line.size >= 4
  }
}

// The rider is short of the point until this very millisecond, and never again.
spec fn passes_at(seconds: [Team], rider: Rider, point: Millimeters, time: Milliseconds) -> Bool {
  end = (seconds.size - 1) * 1000
  0 < time <= end and every moment in 1..=end {
    has_reached(seconds, rider, point, moment) == (moment >= time)
  }
}

// Within a second, a rider goes at a steady speed.
spec fn has_reached(
  seconds: [Team],
  rider: Rider,
  point: Millimeters,
  moment: Milliseconds,
) -> Bool {
  require 0 < moment <= (seconds.size - 1) * 1000

  second = (moment - 1) / 1000
  speed = seconds[second + 1].cyclist(rider).speed
  seconds[second].distance_of(rider) * 1000 + speed * (moment - second * 1000) >= point * 1000
}

pub fn Race.new(road: Road, plan: [Tactics]) -> Race {
  require plan.size == road.stretches.size
  claim terminates
  claim result.road == road and result.plan == plan
  claim is_prompt(result.seconds, road, plan)
  claim is_loyal(result.seconds, road, plan)
  claim is_patient(result.seconds, plan)
  claim every second in 1..result.seconds.size { waits_a_minute(result.seconds, second) }
  claim every second in 1..result.seconds.size { races_on_with_four(result.seconds, second) }

  seconds = ride_to_the_finish(road, plan)
  prove every second in 1..seconds.size {
    waits_a_minute(seconds, second) and races_on_with_four(seconds, second)
  } by {
    counts_the_wait(seconds, plan, second, 60)
    keeps_its_four(seconds, road, plan, second)
  }

  finishes = Rider.all.map(rider => {
    Finish { rider, time: passing_time(seconds, rider, road.length()) }
  })

  Race { road, plan, seconds, finishes, counting: counting_finish(finishes) }
}

fn ride_to_the_finish(road: Road, plan: [Tactics]) -> List<Team> {
  claim is_honest(result)
  claim is_physical(result, road)
  claim is_orderly(result)
  claim is_fair(result, road)
  claim is_prompt(result, road, plan)
  claim is_loyal(result, road, plan)
  claim is_patient(result, plan)
  claim every rider: Rider { result[result.size - 1].distance_of(rider) >= road.length() }

  var seconds: List<Team> = [Team(road, plan[0])]
  loop {
    // Everyone goes at least a meter a second, from at most 10.5 m behind the start line.
    invariant every rider: Rider {
      seconds[seconds.size - 1].distance_of(rider) >= (seconds.size - 1) * 1000 - 10_500
    }

    decreases max(0, road.length() + 10_500 - (seconds.size - 1) * 1000)

    latest = seconds[seconds.size - 1]
    if Rider.all.all(rider => latest.distance_of(rider) >= road.length()) { return seconds }
    seconds.push(next_second(latest, road, plan))
  }
}

pub fn Race.time(self) -> Milliseconds {
  // The clock runs for just as long as fewer than four riders are over the line.
  claim 0 < result <= (@seconds.size - 1) * 1000
  claim every moment in 1..=(@seconds.size - 1) * 1000 {
    (@riders_home(moment) >= 4) == (moment >= result)
  } by {
    clock_stops_at_four(self, moment)
  }

  @counting.time
}

// Riders pedal on until the last of them is home, but nothing counts once they're over the line.
// This is the team after each whole second of one rider's own race.
pub fn Race.seconds_raced(self, rider: Rider) -> [Team] {
  @seconds[1..=@finishes[Int(rider)].time / 1000]
}

spec fn Race.riders_home(self, moment: Milliseconds) -> Int {
  require 0 < moment <= (@seconds.size - 1) * 1000

  finish = @road.length()
  Rider.all.count(rider => has_reached(@seconds, rider, finish, moment))
}

// When the rider passed a point beyond the start.
fn passing_time(seconds: [Team], rider: Rider, point: Millimeters) -> Milliseconds {
  proved require is_honest(seconds), 0 < point <= seconds[seconds.size - 1].distance_of(rider)
  claim passes_at(seconds, rider, point, result)

  second = seconds.partition_point(team => team.distance_of(rider) < point) - 1
  (before, after) = (seconds[second].distance_of(rider), seconds[second + 1].distance_of(rider))
  part = ((point - before) * 1000).ceil_div(after - before)
  prove after - before == seconds[second + 1].cyclist(rider).speed
  prove 0 < part <= 1000
  prove every moment in 1..=(seconds.size - 1) * 1000 {
    has_reached(seconds, rider, point, moment) == (moment >= second * 1000 + part)
  } by {
    crosses_once(seconds, rider, point, second, part, moment)
  }

  second * 1000 + part
}
