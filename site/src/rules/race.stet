// A whole race. It's ridden at once, from the plan alone, and what the page shows is a replay.
import ./cyclist { pays_and_moves }
import ./plan { Plan, Tactics }
import ./riders { PerRider, Rider }
import ./riding { next_second }
import ./road { Millimeters, Road }
import ./rulebook { is_by_the_book, races_on_with_four, waits_a_minute }
import ./team { Team }
import ./terms { chosen_number, has_reached, has_waited, passes_at }
import ./timing { Finish, Milliseconds, counting_finish }

part proofs/race

// `seconds` has the team at the start and after each second, until the last rider is home.
// `counting` is the finish that stops the clock.
pub type Race {
  pub readonly road: Road,
  pub readonly plan: Plan,
  pub readonly seconds: List<Team>,
  pub readonly finishes: PerRider<Finish>,
  pub readonly counting: Finish,
}
  // Every second keeps the rules in rulebook.stet.
  claim is_by_the_book(@seconds, @road, @plan)
  claim every second in 1..@seconds.size { waits_a_minute(@seconds, second) }
  claim every second in 1..@seconds.size { races_on_with_four(@seconds, second) }
  // The time is always the fourth finisher's.
  claim every rider: Rider { @finishes[Int(rider)].rider == rider }
  claim every finish in @finishes {
    passes_at(@seconds, finish.rider, @road.length(), finish.time)
  }
  claim @finishes.has(@counting)
  claim @finishes.count(finish => finish.time <= @counting.time) >= 4
  claim @finishes.count(finish => finish.time < @counting.time) <= 3

pub fn Race.new(road: Road, plan: [Tactics]) -> Race {
  require plan.size == road.stretches.size
  claim result.road == road and result.plan == plan

  // Every race ends.
  claim terminates

  seconds = ride_to_the_finish(road, plan)
  prove every second in 1..seconds.size {
    waits_a_minute(seconds, second) and races_on_with_four(seconds, second)
  } by {
    counts_the_wait(seconds, road, plan, second, 60)
    keeps_its_four(seconds, road, plan, second)
  }

  finishes = Rider.all.map(rider => {
    Finish { rider, time: passing_time(seconds, rider, road.length()) }
  })

  Race { road, plan, seconds, finishes, counting: counting_finish(finishes) }
}

fn ride_to_the_finish(road: Road, plan: [Tactics]) -> List<Team> {
  claim is_by_the_book(result, road, plan)
  claim every rider: Rider { result[result.size - 1].distance_of(rider) >= road.length() }

  var seconds: List<Team> = [Team(road, plan[0])]
  loop {
    // Everyone goes at least a meter a second, from at most 10.5 m behind the start line.
    invariant every rider: Rider {
      seconds[seconds.size - 1].distance_of(rider) >= (seconds.size - 1) * 1000 - 10_500
    }

    decreases max(0, road.length() + 10_500 - (seconds.size - 1) * 1000)

    latest = seconds[seconds.size - 1]
    if Rider.all.all(rider => latest.distance_of(rider) >= road.length()) { return seconds }
    seconds.push(next_second(latest, road, plan))
  }
}

pub fn Race.time(self) -> Milliseconds {
  // The clock runs for just as long as fewer than four riders are over the line.
  claim 0 < result <= (@seconds.size - 1) * 1000
  claim every moment in 1..=(@seconds.size - 1) * 1000 {
    (@riders_home(moment) >= 4) == (moment >= result)
  } by {
    clock_stops_at_four(self, moment)
  }

  @counting.time
}

// Riders pedal on until the last of them is home, but nothing counts once they're over the line.
// This is the team after each whole second of one rider's own race.
pub fn Race.seconds_raced(self, rider: Rider) -> [Team] {
  @seconds[1..=@finishes[Int(rider)].time / 1000]
}

spec fn Race.riders_home(self, moment: Milliseconds) -> Int {
  require 0 < moment <= (@seconds.size - 1) * 1000

  finish = @road.length()
  Rider.all.count(rider => has_reached(@seconds, rider, finish, moment))
}

// When the rider passed a point beyond the start.
fn passing_time(seconds: [Team], rider: Rider, point: Millimeters) -> Milliseconds {
  proved require only_goes_forward(seconds),
    0 < point <= seconds[seconds.size - 1].distance_of(rider)
  claim passes_at(seconds, rider, point, result)

  second = seconds.partition_point(team => team.distance_of(rider) < point) - 1
  (before, after) = (seconds[second].distance_of(rider), seconds[second + 1].distance_of(rider))
  part = ((point - before) * 1000).ceil_div(after - before)
  prove after - before == seconds[second + 1].cyclist(rider).speed
  prove every moment in 1..=(seconds.size - 1) * 1000 {
    has_reached(seconds, rider, point, moment) == (moment >= second * 1000 + part)
  } by {
    crosses_once(seconds, rider, point, second, part, moment)
  }

  second * 1000 + part
}
