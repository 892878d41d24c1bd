// The latest ride, and how far the replay of it has got.
import ./notebook
import ./planner
import ../picture/broadcast { top_rate }
import ../picture/shot { meters }
import ../rules/courses { Course }
import ../rules/race { Race }
import ../rules/radio { Incident }
import ../rules/road { Millimeters }
import ../rules/team { Team }
import ../rules/timing { Milliseconds }

// How many times faster than life a replay can run.
pub const rates = [4, 15, 60]

pub data Ride { course: Course, race: Race, incidents: List<Incident>, best_before: Milliseconds? }

var latest: Frozen<Ride>? = none
var is_watching = false

pub var clock: Milliseconds = 0
pub var is_playing = false
pub var rate = 15

// Until the replay has reached the finish once, the page gives nothing away.
pub var has_seen_finish = false

// The latest ride, if it was on the course that's open.
pub live ride = if @latest?.course == planner.course { @latest } else { none }

// The same, unless the player has gone back to planning.
pub live watched = if @is_watching { @ride } else { none }

pub live is_over = @clock == @latest?.race.time()

// The incidents that the player may know of.
pub live incidents = (@ride?.incidents else []).filter(
  incident => @has_seen_finish or incident.second * 1000 <= @clock
)

// The best time that the player may know of. A ride is saved as it starts, in case the tab closes.
pub fn known_best(course: Course) -> Milliseconds? {
  if @latest is some(latest) and latest.course == course and not @has_seen_finish {
    return latest.best_before
  }

  notebook.best_time(course)
}

pub fn Ride.team_at(self, time: Milliseconds) -> read Team { @race.seconds[time / 1000] }

pub fn start() {
  race = Race(planner.road, planner.plan)
  @latest = Frozen.of(Ride {
    course: planner.course,
    race,
    incidents: radio.incidents(race),
    best_before: notebook.best_time(planner.course),
  })

  notebook.record(planner.course, planner.plan, race.time())
  @clock = 0
  @has_seen_finish = false
  @is_watching = true
  @is_playing = true
}

pub fn leave() {
  skip_to_finish()
  @is_watching = false
}

pub fn reopen() { @is_watching = true }

pub fn play_or_pause() {
  if @is_over { @clock = 0 }
  @is_playing = not @is_playing
}

pub fn set_rate(chosen: Int) { @rate = chosen }

pub fn skip_to_finish() { seek(Int.max_value()) }

pub fn pause_at(time: Milliseconds) {
  @is_playing = false
  seek(time)
}

// Opens the replay where the fourth rider reaches a point on the road.
pub fn show_point(point: Millimeters) {
  shown = @ride else return
  second =
    shown.race.seconds.partition_point(team => team.fourth_on_the_road().position.along < point)
  @is_watching = true
  pause_at(second * 1000)
}

fn seek(time: Milliseconds) {
  shown = @latest else return
  finish = shown.race.time()
  @clock = time.clamp(0, finish)
  if @clock < finish { return }
  @is_playing = false
  @has_seen_finish = true
}

task play {
  run while @is_playing

  var last_frame = await Window.next_frame()
  loop {
    now = await Window.next_frame()

    // A hidden tab gets no frames, and shouldn't miss the race.
    elapsed = min(now - last_frame, 250.0)
    last_frame = now
    seek(@clock + (elapsed * current_rate()).round().to_int_clamped())
  }
}

fn current_rate() -> F64 {
  shown = @watched else return 0.0
  fourth = shown.team_at(@clock).cyclist(shown.race.counting.rider)
  to_go = meters(shown.race.road.length() - fourth.position.along)
  min(F64(@rate), top_rate(to_go, meters(fourth.speed)))
}
