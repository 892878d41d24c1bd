// The clock, the replay's controls and the race radio.
import icons { Icon }
import ./badges { Jersey }
import ./medals { Targets, Verdict }
import ./slider { Slider }
import ./words
import ../state/replay { Ride }

pub view RidePanel(ride: Frozen<Ride>) {
  <section class="panel sidebar" aria-label="The race">
    <Scoreboard ride={ride}/>
    <Controls ride={ride}/>
    <Targets/>
    if replay.has_seen_finish { <Verdict ride={ride}/> }
    <button class="go" class.primary={replay.has_seen_finish} on.click={back_to_plan()}>
      "Change the plan"
    </button>
    <Radio/>
  </section>
}

fn back_to_plan() {
  replay.leave()
  Window.focus("start")
}

view Scoreboard(ride: Frozen<Ride>) {
  <div class="scoreboard">
    <p class="clock" role="timer">{words.clock(replay.clock)}</p>
    <p class="situation">
      if replay.is_over {
        "{ride.race.counting.rider.label} stopped the clock, fourth over the line."
      } else {
        fourth = ride.team_at(replay.clock).fourth_on_the_road()
        to_go = words.kilometers(ride.race.road.length() - fourth.position.along)
        "Fourth rider: {words.speed(fourth.speed)}, {to_go} to go"
      }
    </p>
  </div>
}

view Controls(ride: Frozen<Ride>) {
  <Slider
    aria-label="Race time"
    aria-valuetext={words.minutes(replay.clock.ceil_div(1000))}
    min="0"
    max={ride.race.time().ceil_div(1000)}
    level={replay.clock.ceil_div(1000)}
    on.slide={replay.pause_at(value * 1000)}
  />
  <div class="controls">
    <button class="small play" autofocus on.click={replay.play_or_pause()}>
      <Icon name={if replay.is_playing { icons.pause } else { icons.play }}/>
      if replay.is_playing { "Pause" } else if replay.is_over { "Replay" } else { "Play" }
    </button>
    <div class="segmented" role="group" aria-label="Replay speed">
      for rate in replay.rates {
        <button class="small" aria-pressed={rate == replay.rate} on.click={replay.set_rate(rate)}>
          "{rate}×"
        </button>
      }
    </div>
    <button class="small" disabled={replay.is_over} on.click={replay.skip_to_finish()}>
      <Icon name={icons.skip_forward}/>"Finish"
    </button>
  </div>
}

view Radio() {
  live heard = replay.incidents.reversed()

  <div>
    <h3>
      "Race radio" if not @heard.is_empty() { <small>"Pick a moment to see it"</small> }
    </h3>
    if @heard.is_empty() { <p class="muted">"All six are together."</p> }
    <ul class="radio">
      for incident in @heard key "{incident.second} {words.headline(incident)}" {
        <li>
          <button class="plain" on.click={replay.pause_at(incident.second * 1000)}>
            <Jersey rider={incident.rider}/>
            <span class="news">
              {words.headline(incident)}
              if incident.change is :lost_the_wheel(needed, had) {
                <small>{words.shortfall(incident.rider, needed, had)}</small>
              }
            </span>
            <small>{words.kilometers(incident.distance)}</small>
          </button>
        </li>
      }
    </ul>
  </div>
}
