// The picture of the team, with a caption that says where it is.
import browser
import ./badges { WindArrow }
import ./words
import ../picture/broadcast { shot_at }
import ../picture/colors { held_back }
import ../picture/pen { surface_of }
import ../picture/scene { draw_scene }
import ../picture/shot { Figure, Shot, preview }
import ../state/planner
import ../state/replay

// How fast the scenery slides by while the player plans, in meters a second.
const idling_speed = 6.0

live shown = if replay.watched is some(ride) {
  shot_at(ride.race, F64(replay.clock) / 1000.0)
} else {
  preview(planner.stretch, planner.tactics)
}

pub view RoadView() {
  live stretch = @shown.stretch
  live shelters = @shown.figures.map(describe).join(", ")

  <figure class="road-view">
    <canvas
      id="scene"
      role="img"
      aria-label="The team's shelter: {@shelters}"
      on.mount={await animate(element)}
    ></canvas>
    <small class="key">"Tags show how much of the wind each rider is spared"</small>
    <figcaption>
      <p><strong>{@stretch.name}</strong><span>{words.terrain(@stretch)}</span></p>
      <p><WindArrow wind={@stretch.wind}/><span>{words.wind(@stretch)}</span></p>
      if replay.watched is some(ride)
          and ride.team_at(replay.clock).pacing.held_back() is some(why) {
        <div class="held-back"><p style.border-color={held_back}>{words.holding_back(why)}</p></div>
      }
    </figcaption>
  </figure>
}

fn describe(figure: Figure) -> Text {
  "{figure.rider.label} {figure.shelter}%{if figure.state == :dropped { " (dropped)" } else { "" }}"
}

fn animate(canvas: HTMLCanvasElement) {
  is_still = Window.matches_media("(prefers-reduced-motion: reduce)")
  loop {
    now = await Window.next_frame()
    surface = surface_of(canvas) else continue
    idled = if is_still or replay.watched is not none { 0.0 } else { now / 1000.0 * idling_speed }
    draw_scene(surface, Shot { ..@shown, scroll: @shown.scroll + idled })
  }
}
