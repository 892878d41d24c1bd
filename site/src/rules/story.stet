// What happened to each rider in a race, for the chart, the radio and the results.
import fields
import ./physics { takes_more_than }
import ./race { Race }
import ./riders { Rider }
import ./road { Millimeters, Road }
import ./rulebook { drops_fairly, drops_only_the_outpaced }
import ./team { Team }
import ./timing { Milliseconds }

pub type State = recovering | spending | cracked | dropped

pub fn state_of(team: Team, rider: Rider) -> State {
  claim (result == :dropped) == not team.rotation.line.has(rider)

  cyclist = team.cyclist(rider)
  if team.is_dropped(rider) { return :dropped }
  if cyclist.legs.is_cracked { return :cracked }
  if cyclist.power > rider.threshold { :spending } else { :recovering }
}

pub type Change = cracked | recovered | lost_the_wheel(needed: Int, had: Int) | rejoined

pub data Incident { second: Size, distance: Millimeters, rider: Rider, change: Change }

// Riders pedal on until the last of them is home, but nothing counts once they're over the line.
// This is the team after each whole second of one rider's own race.
pub fn seconds_raced(race: Race, rider: Rider) -> [Team] {
  race.seconds[1..=race.finishes[Int(rider)].time / 1000]
}

// Every incident of the race, earliest first.
pub fn incidents(race: Race) -> List<Incident> {
  claim every incident in result {
    if incident.change is :lost_the_wheel(needed, had) { needed > had }
  }

  // Each lost wheel that's reported was lost at that second and that place, with those figures.
  claim every incident in result { is_true_of(race, incident) }

  var found = List<Incident>()
  for rider in Rider.all {
    for index, team in seconds_raced(race, rider) {
      for change in changes(race, rider, race.seconds[index], team) {
        found.push(Incident { second: index + 1, distance: team.distance_of(rider), rider, change })
      }
    }
  }

  found.sorted_by(incident => incident.second)
}

spec fn loses_wheel(race: Race, rider: Rider, second: Int) -> Bool {
  0 < second < race.seconds.size
    and race.seconds[second].is_dropped(rider)
    and not race.seconds[second - 1].is_dropped(rider)
}

spec fn is_true_of(race: Race, incident: Incident) -> Bool {
  (rider, second) = (incident.rider, incident.second)
  if incident.change is :lost_the_wheel(needed, had) {
    loses_wheel(race, rider, second)
      and incident.distance == race.seconds[second].distance_of(rider)
      and had == race.seconds[second].cyclist(rider).power
      and is_the_need(needed, rider, race.seconds[second - 1], race.seconds[second], race.road)
  }
}

// In the conditions that the rider rode the second in, a watt less wouldn't have kept them up. This
// much would, or else is just what holds the leader's speed.
spec fn is_the_need(needed: Int, rider: Rider, before: Team, after: Team, road: Road) -> Bool {
  if before.conditions(rider, road) returns conditions {
    (speed, pace) = (before.cyclist(rider).speed, after.pace())
    keeps_up = not takes_more_than(needed, rider, conditions, speed, pace)
    just_holds = takes_more_than(needed - 1, rider, conditions, pace, pace)
      and not takes_more_than(needed, rider, conditions, pace, pace)
    takes_more_than(needed - 1, rider, conditions, speed, pace) and (keeps_up or just_holds)
  }
}

fn changes(race: Race, rider: Rider, before: Team, after: Team) -> List<Change> {
  proved require drops_fairly(before, after), drops_only_the_outpaced(before, after, race.road)
  claim every change in result {
    if change is :lost_the_wheel(needed, had) {
      needed > had and is_the_need(needed, rider, before, after, race.road)
    }
  }

  claim every change in result {
    if change is :lost_the_wheel(_, had) {
      after.is_dropped(rider) and not before.is_dropped(rider) and had == after.cyclist(rider).power
    }
  }

  var found = List<Change>()
  legs = after.cyclist(rider).legs
  if legs.is_cracked != before.cyclist(rider).legs.is_cracked {
    found.push(if legs.is_cracked { :cracked } else { :recovered })
  }

  if before.is_dropped(rider) and not after.is_dropped(rider) { found.push(:rejoined) }
  if after.is_dropped(rider) and not before.is_dropped(rider) {
    had = before.cyclist(rider).legs.power_left()
    found.push(:lost_the_wheel(before.power_to_keep_up(rider, after.pace(), race.road), had))
  }

  found
}

// One rider's race in numbers. `shelter` is an average, and it and `reserve_left` are percentages.
pub data Summary {
  rider: Rider,
  time: Milliseconds,
  seconds_on_front: Int,
  average_power: Int,
  shelter: Int,
  reserve_left: Int,
}

pub Summary is fields.Fields

// Everyone's summary, in the order that they finished.
pub fn summaries(race: Race) -> List<Summary> {
  claim result.size == 6
  claim every rider: Rider { result.any(summary => summary.rider == rider) }
  claim every summary in result { summary.time == race.finishes[Int(summary.rider)].time }
  claim every place in 1..6 { result[place - 1].time <= result[place].time }

  timing.in_order(race.finishes).map(finish => {
    rider = finish.rider
    seconds = seconds_raced(race, rider)
    Summary {
      rider,
      time: finish.time,
      seconds_on_front: seconds.count(team => team.leader() == rider),
      average_power: seconds.sum(team => team.cyclist(rider).power) / seconds.size,
      shelter: seconds.sum(team => team.conditions(rider, race.road).shelter) / seconds.size,
      reserve_left: seconds[seconds.size - 1].cyclist(rider).legs.percent_left(),
    }
  })
}
