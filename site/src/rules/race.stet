// A whole race. It's ridden at once, from the plan alone, and what the page shows is a replay.
import ./plan { Tactics }
import ./riders { PerRider, Rider }
import ./riding { drops_fairly, drops_promptly, next_second, rides_honestly }
import ./road { Millimeters, Road }
import ./team { Team, is_at_the_start }
import ./timing { Finish, Milliseconds, counting_finish }

// `seconds` has the team at the start and after each second, until the last rider is home.
// `counting` is the finish that stops the clock.
pub type Race {
  pub readonly road: Road,
  pub readonly seconds: List<Team>,
  pub readonly finishes: PerRider<Finish>,
  pub readonly counting: Finish,
}
  claim is_honest(@seconds)
  claim is_fair(@seconds)
  claim every rider: Rider { @finishes[Int(rider)].rider == rider }
  claim @finishes.has(@counting)
  claim @finishes.count(finish => finish.time <= @counting.time) >= 4
  claim @finishes.count(finish => finish.time < @counting.time) <= 3

// Everyone starts fresh, and pays for every second from then on.
spec fn is_honest(seconds: [Team]) -> Bool {
  seconds.size >= 1
    and is_at_the_start(seconds[0])
    and every second in 1..seconds.size { rides_honestly(seconds[second - 1], seconds[second]) }
}

// Nobody starts out dropped, and nobody is dropped who could keep up.
spec fn is_fair(seconds: [Team]) -> Bool {
  seconds.size >= 1
    and seconds[0].rotation.dropped.is_empty()
    and every second in 1..seconds.size { drops_fairly(seconds[second - 1], seconds[second]) }
}

// Nobody stays in the line once they have lost the wheel.
spec fn is_prompt(seconds: [Team], road: Road, plan: [Tactics]) -> Bool {
  every second in 1..seconds.size {
    drops_promptly(seconds[second - 1], seconds[second], road, plan)
  }
}

pub fn Race.new(road: Road, plan: [Tactics]) -> Race {
  require plan.size == road.stretches.size
  claim terminates
  claim is_prompt(result.seconds, road, plan)

  seconds = ride_to_the_finish(road, plan)
  finishes = Rider.all.map(rider => {
    Finish { rider, time: passing_time(seconds, rider, road.length()) }
  })

  Race { road, seconds, finishes, counting: counting_finish(finishes) }
}

fn ride_to_the_finish(road: Road, plan: [Tactics]) -> List<Team> {
  claim is_honest(result)
  claim is_fair(result)
  claim is_prompt(result, road, plan)

  var seconds: List<Team> = [Team(road, plan[0])]
  loop {
    // Everyone goes at least a meter a second, from at most 10.5 m behind the start line.
    invariant every rider: Rider {
      seconds[seconds.size - 1].distance_of(rider) >= (seconds.size - 1) * 1000 - 10_500
    }

    decreases max(0, road.length() + 10_500 - (seconds.size - 1) * 1000)

    latest = seconds[seconds.size - 1]
    if Rider.all.all(rider => latest.distance_of(rider) >= road.length()) { return seconds }
    seconds.push(next_second(latest, road, plan))
  }
}

pub fn Race.time(self) -> Milliseconds { @counting.time }

// When the rider passed a point beyond the start.
fn passing_time(seconds: [Team], rider: Rider, point: Millimeters) -> Milliseconds {
  second = seconds.partition_point(team => team.distance_of(rider) < point) - 1
  (before, after) = (seconds[second].distance_of(rider), seconds[second + 1].distance_of(rider))
  second * 1000 + ((point - before) * 1000).ceil_div(after - before)
}
