// What happened to each rider in a race, for the chart, the radio and the results.
import fields
import ./race { Race }
import ./riders { Rider }
import ./road { Millimeters }
import ./rulebook { drops_fairly }
import ./team { Team }
import ./timing { Milliseconds }

pub type State = recovering | spending | cracked | dropped

pub fn state_of(team: Team, rider: Rider) -> State {
  claim (result == :dropped) == not team.rotation.line.has(rider)

  cyclist = team.cyclist(rider)
  if team.is_dropped(rider) { return :dropped }
  if cyclist.legs.is_cracked { return :cracked }
  if cyclist.power > rider.threshold { :spending } else { :recovering }
}

pub type Change = cracked | recovered | lost_the_wheel(needed: Int, had: Int) | rejoined

pub data Incident { second: Size, distance: Millimeters, rider: Rider, change: Change }

// Riders pedal on until the last of them is home, but nothing counts once they're over the line.
// This is the team after each whole second of one rider's own race.
pub fn seconds_raced(race: Race, rider: Rider) -> [Team] {
  race.seconds[1..=race.finishes[Int(rider)].time / 1000]
}

// Every incident of the race, earliest first.
pub fn incidents(race: Race) -> List<Incident> {
  claim every incident in result {
    if incident.change is :lost_the_wheel(needed, had) { needed > had }
  }

  // Each lost wheel that's reported was lost at that second and that place, with that much left.
  claim every incident in result { is_true_of(race, incident) }

  var found = List<Incident>()
  for rider in Rider.all {
    for index, team in seconds_raced(race, rider) {
      for change in changes(race, rider, race.seconds[index], team) {
        found.push(Incident { second: index + 1, distance: team.distance_of(rider), rider, change })
      }
    }
  }

  found.sorted_by(incident => incident.second)
}

spec fn loses_wheel(race: Race, rider: Rider, second: Int) -> Bool {
  0 < second < race.seconds.size
    and race.seconds[second].is_dropped(rider)
    and not race.seconds[second - 1].is_dropped(rider)
}

spec fn is_true_of(race: Race, incident: Incident) -> Bool {
  if incident.change is :lost_the_wheel(_, had) {
    loses_wheel(race, incident.rider, incident.second)
      and incident.distance == race.seconds[incident.second].distance_of(incident.rider)
      and had == race.seconds[incident.second].cyclist(incident.rider).power
  }
}

fn changes(race: Race, rider: Rider, before: Team, after: Team) -> List<Change> {
  proved require drops_fairly(before, after)
  claim every change in result {
    if change is :lost_the_wheel(needed, had) { needed > had }
  }

  claim every change in result {
    if change is :lost_the_wheel(_, had) {
      after.is_dropped(rider) and not before.is_dropped(rider) and had == after.cyclist(rider).power
    }
  }

  var found = List<Change>()
  legs = after.cyclist(rider).legs
  if legs.is_cracked != before.cyclist(rider).legs.is_cracked {
    found.push(if legs.is_cracked { :cracked } else { :recovered })
  }

  if before.is_dropped(rider) and not after.is_dropped(rider) { found.push(:rejoined) }
  if after.is_dropped(rider) and not before.is_dropped(rider) {
    had = before.cyclist(rider).legs.power_left()
    found.push(:lost_the_wheel(after.power_to_keep_up(rider, race.road), had))
  }

  found
}

// One rider's race in numbers. `shelter` is an average, and it and `reserve_left` are percentages.
pub data Summary {
  rider: Rider,
  time: Milliseconds,
  seconds_on_front: Int,
  average_power: Int,
  shelter: Int,
  reserve_left: Int,
}

pub Summary is fields.Fields

// Everyone's summary, in the order that they finished.
pub fn summaries(race: Race) -> List<Summary> {
  claim result.size == 6
  claim every rider: Rider { result.any(summary => summary.rider == rider) }
  claim every summary in result { summary.time == race.finishes[Int(summary.rider)].time }
  claim every place in 1..6 { result[place - 1].time <= result[place].time }

  timing.in_order(race.finishes).map(finish => {
    rider = finish.rider
    seconds = seconds_raced(race, rider)
    Summary {
      rider,
      time: finish.time,
      seconds_on_front: seconds.count(team => team.leader() == rider),
      average_power: seconds.sum(team => team.cyclist(rider).power) / seconds.size,
      shelter: seconds.sum(team => team.conditions(rider, race.road).shelter) / seconds.size,
      reserve_left: seconds[seconds.size - 1].cyclist(rider).legs.percent_left(),
    }
  })
}
