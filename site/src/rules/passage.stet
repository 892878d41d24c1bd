// How the team got through one stretch, for Last ride and the team car.
import ./race { Race }
import ./riders { Rider }

// Who was `dropped` when the team reached a stretch, and the seconds that it eased and waited there
// before the clock stopped. `gave_up` is about those seconds too.
pub data Passage { dropped: List<Rider>, eased: Int, waited: Int, gave_up: Bool = false }

pub fn Passage.new(race: Race, stretch: Size) -> Passage {
  arriving = race.seconds[race.seconds[1..].partition_point(team => team.stretch < stretch)]
  timed = race.seconds[1..=race.time() / 1000]
  Passage {
    dropped: Rider.all.filter(rider => arriving.is_dropped(rider)),
    eased: timed.count(
      team => team.stretch == stretch and team.pacing.held_back() is some(:easing(_))
    ),
    waited: timed.count(
      team => team.stretch == stretch and team.pacing.held_back() is some(:waiting)
    ),
    gave_up: timed.any(team => team.stretch == stretch and team.pacing.has_given_up()),
  }
}
