// Each rider's race in numbers, for the results and the team car.
import fields
import ./race { Race }
import ./riders { Rider }
import ./timing { Milliseconds }

// `shelter` is an average, and it and `reserve_left` are percentages.
pub data Summary {
  rider: Rider,
  time: Milliseconds,
  seconds_on_front: Int,
  average_power: Int,
  shelter: Int,
  reserve_left: Int,
}

pub Summary is fields.Fields

// Everyone's summary, in the order that they finished.
pub fn summaries(race: Race) -> List<Summary> {
  claim result.size == 6
  claim every rider: Rider { result.any(summary => summary.rider == rider) }
  claim every summary in result { summary.time == race.finishes[Int(summary.rider)].time }
  claim every place in 1..6 { result[place - 1].time <= result[place].time }

  timing.in_order(race.finishes).map(finish => {
    rider = finish.rider
    seconds = race.seconds_raced(rider)
    Summary {
      rider,
      time: finish.time,
      seconds_on_front: seconds.count(team => team.leader() == rider),
      average_power: seconds.sum(team => team.cyclist(rider).power) / seconds.size,
      shelter: seconds.sum(team => team.conditions(rider, race.road).shelter) / seconds.size,
      reserve_left: seconds[seconds.size - 1].cyclist(rider).legs.percent_left(),
    }
  })
}
