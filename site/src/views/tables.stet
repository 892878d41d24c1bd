// The team sheet, and the results of a ride.
import fields
import extra/data_table { Table, column }
import ./badges { Jersey }
import ./words
import ../rules/riders { Rider }
import ../rules/summary
import ../state/replay { Ride }

table talent(rider: Rider) -> Str {
  :anders  => "An engine on the flat"
  :bastien => "Good everywhere"
  :camilo  => "Climbs, but fears wind"
  :dario   => "One huge effort, no hills"
  :eyob    => "Loves a short climb"
  :finn    => "The rookie, tires first"
}

data Entry { rider: Rider, talent: Text, weight: Int, threshold: Int, climbing: F64, reserve: Int }
pub Entry is fields.Fields

fn entry_for(rider: Rider) -> Entry {
  Entry {
    rider,
    talent: talent(rider),
    weight: rider.kilograms,
    threshold: rider.threshold,
    climbing: F64(rider.threshold) / F64(rider.kilograms),
    reserve: rider.reserve,
  }
}

pub view TeamSheet() {
  live columns = [
    column("rider", "Rider"),
    column("weight", "Weight"),
    column("threshold", "Threshold"),
    column("climbing", "Climbing"),
    column("reserve", "Reserve"),
    column("talent", "Known for", sortable: false),
  ]
  live sheet = data_table.table(Rider.all.map(entry_for), entry => entry.rider.name, @columns)

  <Table table={@sheet} label="The team" class="sheet pin-first" cards={false}>
    view cell(entry, field) {
      match field {
        "rider" => <Name rider={entry.rider}/>
        "weight" => "{entry.weight} kg"
        "threshold" => "{entry.threshold} W"
        "climbing" => "{entry.climbing.to_fixed(1)} W/kg"
        "reserve" => "{entry.reserve / 1000} kJ"
        else => "{entry.talent}"
      }
    }
  </Table>
}

pub view Results(ride: Frozen<Ride>) {
  live columns = [
    column("rider", "Rider"),
    column("time", "Time"),
    column("seconds_on_front", "On the front"),
    column("average_power", "Average power"),
    column("shelter", "Average shelter"),
    column("reserve_left", "Reserve left"),
  ]
  live results = data_table.table(summary.summaries(ride.race), row => row.rider.name, @columns)

  <Table table={@results} label="Results" class="sheet pin-first" cards={false}>
    view cell(row, field) {
      match field {
        "rider" => <Name rider={row.rider} is_fourth={row.rider == ride.race.counting.rider}/>
        "time" => "{words.clock(row.time)}"
        "seconds_on_front" => "{words.minutes(row.seconds_on_front)}"
        "average_power" => "{row.average_power} W"
        "shelter" => "{row.shelter}%"
        else => "{row.reserve_left}%"
      }
    }
  </Table>
}

view Name(rider: Rider, is_fourth: Bool = false) {
  <span class="name">
    <Jersey rider={rider}/>
    {rider.label}
    if is_fourth { <span class="badge primary">"4th"</span> }
  </span>
}
