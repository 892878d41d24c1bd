// The times to beat, and how a ride measured up to them.
import ./badges { MedalIcon }
import ./words
import ../rules/advice { advice }
import ../rules/courses { Medal }
import ../state/planner
import ../state/replay { Ride }

pub view Targets() {
  <dl class="targets">
    for medal in Medal.all {
      <div>
        <dt><MedalIcon medal={medal}/>{medal.label}</dt>
        <dd>{words.minutes(planner.course.time_for(medal) / 1000)}</dd>
      </div>
    }
    <div>
      <dt>"Your best"</dt>
      <dd>{replay.known_best(planner.course).map(words.clock) else "–"}</dd>
    </div>
  </dl>
}

pub view Verdict(ride: Frozen<Ride>) {
  live time = ride.race.time()
  live tips = advice(ride.race).map(tip => words.tip(tip, ride.race.road))

  <div class="verdict" role="status">
    if ride.course.medal_for(@time) is some(medal) {
      <h2><MedalIcon medal={medal}/>"{medal.label} in {words.clock(@time)}"</h2>
    } else {
      <h2>"No medal this time"</h2>
    }
    if ride.course.next_medal(@time) is some(next) {
      <p>"{words.margin(@time, ride.course.time_for(next))} short of {next.name}."</p>
    }
    if ride.best_before is some(best) { <p>{words.against_best(@time, best)}</p> }
  </div>
  if not @tips.is_empty() {
    <div>
      <h3>"From the team car"</h3>
      <ul class="tips">
        for tip in @tips { <li>{tip}</li> }
      </ul>
    </div>
  }
}
