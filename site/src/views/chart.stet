// The course from start to finish, and under it the strip chart of the latest ride.
import browser
import ./badges { Jersey, WindArrow }
import ./press { Press }
import ./words
import ../picture/colors { held_back, state_color }
import ../picture/pen { surface_of }
import ../picture/profile { draw_profile }
import ../picture/strips { draw_playhead, draw_strips }
import ../rules/riders { Rider }
import ../state/planner
import ../state/replay { Ride }

// A course with more stretches than this names them in smaller type.
const roomy_stretches = 5

// The canvases are drawn again whenever this changes.
var chart_width = 0

fn follow_width(element: HTMLElement) {
  ResizeObserver(_ => @chart_width = element.client_width).observe(element)
}

pub view Chart() {
  <section class="panel chart" aria-label="The course" on.mount={follow_width(element)}>
    <Profile/>
    if replay.ride is some(ride) {
      <Gauges ride={ride}/>
      <Strips ride={ride}/>
      <Legend/>
    }
  </section>
}

view Profile() {
  live current = if replay.watched is some(ride) {
    ride.race.road.index_at(ride.team_at(replay.clock).fourth_on_the_road().position.along)
  } else {
    planner.stretch_index
  }

  task paint {
    restart on planner.course, @current, @chart_width

    await next_draw()
    surface = surface_of(document.element("canvas#profile")) else return
    draw_profile(surface, planner.road, @current)
  }

  fn go_to(index: Size) {
    planner.choose_stretch(index)
    if replay.watched is not none { replay.show_point(planner.road.start_of(index)) }
  }

  <div class="length">
    <h2>{words.kilometers(planner.road.length())}</h2><small>{planner.course.label}</small>
  </div>
  <div class="profile" class.crowded={planner.road.stretches.size > roomy_stretches}>
    <canvas id="profile" aria-hidden="true"></canvas>
    for index, stretch in planner.road.stretches key index {
      <button
        class="plain"
        style.flex-grow={stretch.meters}
        aria-label={stretch.name}
        aria-pressed={index == @current}
        on.click={go_to(index)}
      >
        <strong>"{index + 1}" <span class="name">" {stretch.name}"</span></strong>
        <small>
          <WindArrow wind={stretch.wind}/>
          <span>"{stretch.wind.kmh} km/h"</span>
        </small>
        if stretch.gradient != 0 { <b>"{stretch.gradient}%"</b> }
      </button>
    }
  </div>
}

view Gauges(ride: Frozen<Ride>) {
  <ul class="gauges">
    for rider in Rider.all {
      <li>
        <Jersey rider={rider}/>
        <div>
          <strong>{rider.label}</strong>
          <small>
            if replay.is_over {
              {words.clock(ride.race.finishes[Int(rider)].time)}
            } else {
              cyclist = ride.team_at(replay.clock).cyclist(rider)
              "{cyclist.power} W · {cyclist.legs.percent_left()}% left"
            }
          </small>
        </div>
      </li>
    }
  </ul>
}

view Strips(ride: Frozen<Ride>) {
  var pointer = Press.up
  live second = replay.clock / 1000

  task paint {
    restart on ride.race.plan, @second, replay.is_over, @chart_width

    await next_draw()
    surface = surface_of(document.element("canvas#strips")) else return
    until: Size? = if replay.has_seen_finish { none } else { @second }
    draw_strips(surface, ride.race, replay.incidents, until)
    if not replay.is_over { draw_playhead(surface, ride.race, @second) }
  }

  fn scrub(event: PointerEvent) {
    replay.show_point((event.x / event.width * F64(ride.race.road.length())).to_int_clamped())
  }

  // Only the main button scrubs. A slider leaves that to the browser.
  fn begin(event: PointerEvent) {
    if event.button == 0 { @pointer.begin(event) } else { @pointer.cancel() }
  }

  fn follow(event: PointerEvent) {
    @pointer.follow(event)

    // From the plan, the replay opens only when the press ends.
    if @pointer is :dragging and replay.watched is not none { scrub(event) }
  }

  <canvas
    id="strips"
    role="img"
    aria-label="Each rider's reserve along the course"
    on.pointerdown={begin(event)}
    on.touchstart={@pointer.check_touch()}
    on.pointermove={follow(event)}
    on.pointercancel={@pointer.cancel()}
    on.pointerup={if @pointer.end() is not none { scrub(event) }}
    on.touchend={cancel_click(event.handle)}
  ></canvas>
}

// A tap's click comes after its pointerup, so it would land on whatever the replay has put there.
fn cancel_click(touch_end: EventHandle) {
  if browser.event_of(touch_end) is some(event) and event.cancelable { event.prevent_default() }
}

view Legend() {
  <ul class="legend">
    if replay.watched is none {
      <li>
        <button class="small" on.click={replay.reopen()}>"Your last ride"</button>
      </li>
    }
    <li><i class="turn"></i>"On the front"</li>
    <li><i class="turn" style.background-color={held_back}></i>"Easing or waiting"</li>
    <li><i style.background-color={state_color(:recovering)}></i>"Recovering"</li>
    <li><i style.background-color={state_color(:spending)}></i>"Spending reserve"</li>
    <li><b style.color={state_color(:cracked)}>"✖"</b>"Cracked"</li>
    <li><b style.color={state_color(:recovering)}>"●"</b>"Recovered"</li>
    <li><b>"▼"</b>"Lost the wheel"</li>
    <li><i style.background-color={state_color(:dropped)}></i>"Dropped"</li>
    <li><b>"▲"</b>"Back on"</li>
  </ul>
}
