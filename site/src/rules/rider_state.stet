// How a rider is doing at one moment, as the chart and the road show it.
import ./riders { Rider }
import ./team { Team }

pub type State = recovering | spending | cracked | dropped

pub fn state_of(team: Team, rider: Rider) -> State {
  claim (result == :dropped) == not team.rotation.line.has(rider)

  cyclist = team.cyclist(rider)
  if team.is_dropped(rider) { return :dropped }
  if cyclist.legs.is_cracked { return :cracked }
  if cyclist.power > rider.threshold { :spending } else { :recovering }
}
