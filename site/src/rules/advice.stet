// What a coach would point to after a race.
import ./passage { Passage }
import ./race { Race }
import ./summary
import ./timing { Milliseconds, counting_place }

// Followers get about twice this much shelter from a formation that suits the wind.
const poor_shelter = 20

// Below this gradient the air is most of the work, so shelter matters.
const steep_gradient = 4

const wasteful_lead = 5000
const wasteful_reserve = 30
const wasteful_seconds = 60

pub type Advice =
  | find_shelter(stretch: Size, shelter: Int)
  | keep_four_together(lead: Milliseconds)
  | ride_harder(reserve_left: Int)
  | keep_fewer_together(reserve_left: Int, seconds: Int)

pub fn advice(race: Race) -> List<Advice> {
  var found = List<Advice>()
  for index, stretch in race.road.stretches {
    shelter = shelter_of_followers(race, index) else continue
    if shelter < poor_shelter and stretch.gradient < steep_gradient {
      found.push(:find_shelter(index, shelter))
    }
  }

  summaries = summary.summaries(race)
  lead = race.time() - summaries[0].time
  if lead > wasteful_lead { found.push(:keep_four_together(lead)) }

  reserves = summaries[..counting_place].map(rider => rider.reserve_left)
  reserve_left = reserves.min() else panic("four riders count")
  if reserve_left > wasteful_reserve {
    seconds = seconds_held_back(race)
    found.push(
      if seconds >= wasteful_seconds {
        :keep_fewer_together(reserve_left, seconds)
      } else {
        :ride_harder(reserve_left)
      }
    )
  }

  found
}

// How long the team eased or waited where it was keeping more riders than the clock needs.
fn seconds_held_back(race: Race) -> Int {
  var seconds = 0
  for index, tactics in race.plan {
    if tactics.together.riders <= counting_place { continue }
    passage = Passage(race, index)
    seconds += passage.eased + passage.waited
  }

  seconds
}

// The average shelter behind the leader on a stretch, or none if the leader rode it alone.
fn shelter_of_followers(race: Race, stretch: Size) -> Int? {
  var total = 0, count = 0
  for team in race.seconds[..=race.time() / 1000] {
    if team.stretch != stretch { continue }
    for rider in team.rotation.line[1..] {
      total += team.conditions(rider, race.road).shelter
      count += 1
    }
  }

  if count == 0 { none } else { total / count }
}
