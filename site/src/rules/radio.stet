// The incidents of a race, which the radio tells of and the chart marks.
import ./physics { takes_more_than }
import ./race { Race }
import ./riders { Rider }
import ./road { Millimeters, Road }
import ./rulebook { dropped_just_when_outpaced }
import ./team { Team }
import ./terms { cannot_keep_up }

part proofs/radio

// A wait is told of the rider who leads as it begins, or as it's given up.
pub type Change =
  | cracked
  | recovered
  | lost_the_wheel(needed: Int, had: Int)
  | rejoined
  | eased_for
  | began_wait
  | gave_up_wait

pub data Incident { second: Size, distance: Millimeters, rider: Rider, change: Change }

// Every incident of the race, earliest first.
pub fn incidents(race: Race) -> List<Incident> {
  // Each incident happened at that second and that place, with those figures.
  claim every incident in result { is_true_of(race, incident) }

  // No wheel is lost before the line without being reported.
  claim every rider: Rider {
    reports_until(result, race, rider, race.finishes[Int(rider)].time / 1000)
  }

  var found = List<Incident>()
  for done, rider in Rider.all {
    invariant every other: Rider {
      if Int(other) < done {
        reports_until(found, race, other, race.finishes[Int(other)].time / 1000)
      }
    }

    found.extend(incidents_of(race, rider))
  }

  found.sorted_by(running_order)
}

// Within a second, giving up is told first. Then comes each rider's news, from Anders to Finn, and
// since the sort is stable, one rider's stays in the order that `changes` gives it.
fn running_order(incident: Incident) -> (Int, Int) {
  (incident.second, if incident.change == :gave_up_wait { -1 } else { Int(incident.rider) })
}

fn incidents_of(race: Race, rider: Rider) -> List<Incident> {
  spec last_raced = race.finishes[Int(rider)].time / 1000
  claim every incident in result { is_true_of(race, incident) }
  claim reports_until(result, race, rider, last_raced)

  var told = List<Incident>()
  for second in 1..race.seconds.size {
    invariant reports_until(told, race, rider, min(second - 1, last_raced))

    happened = changes(race, rider, race.seconds[second - 1], race.seconds[second])
    if happened.is_empty() { continue }
    distance = race.seconds[second].distance_of(rider)
    candidates = happened.map(change => Incident { second, distance, rider, change })
    news = candidates.filter(incident => is_news(race, incident, told))
    told.extend(news)
  }

  told
}

// `told` has what the radio has already said of this rider.
fn is_news(race: Race, incident: Incident, told: [Incident]) -> Bool {
  time = incident.second * 1000
  is_racing = time <= race.finishes[Int(incident.rider)].time
  match incident.change {
    // Giving up is the whole team's news, so it's told while the clock runs, wherever the leader
    // is.
    :gave_up_wait => is_racing or time <= race.time()

    // Easing comes and goes by the second, so it's news only once under each stretch's tactics.
    :eased_for => is_racing and not told.any(earlier => {
      earlier.change == :eased_for
        and race.seconds[earlier.second].stretch == race.seconds[incident.second].stretch
    })

    else => is_racing
  }
}

// All that happened to a rider in one second, in the order that it's told.
fn changes(race: Race, rider: Rider, before: Team, after: Team) -> List<Change> {
  proved require dropped_just_when_outpaced(before, after, race.road, race.plan)
  claim every change in result { happens(change, rider, before, after, race.road) }
  claim if loses_wheel(rider, before, after) {
    any change in result { change is :lost_the_wheel(_, _) }
  }

  var found = List<Change>()
  if after.leader() == rider {
    (was, now) = (before.pacing, after.pacing)
    if now.has_given_up() and not was.has_given_up() { found.push(:gave_up_wait) }
    if now.is_waiting() and not was.is_waiting() { found.push(:began_wait) }
  }

  legs = after.cyclist(rider).legs
  if legs.is_cracked != before.cyclist(rider).legs.is_cracked {
    found.push(if legs.is_cracked { :cracked } else { :recovered })
  }

  if before.is_dropped(rider) and not after.is_dropped(rider) { found.push(:rejoined) }
  if after.is_dropped(rider) and not before.is_dropped(rider) {
    had = before.cyclist(rider).legs.power_left()
    needed = before.power_to_keep_up(rider, after.pace(), race.road)

    // The prover finds these itself, but only after a long search.
    prove cannot_keep_up(before, rider, after.pace(), race.road)
    prove needed > had
    prove is_the_need(needed, rider, before, after, race.road)
    found.push(:lost_the_wheel(needed, had))
  }

  if after.pacing.eases_for == rider { found.push(:eased_for) }
  found
}
