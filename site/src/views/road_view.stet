// The picture of the team, with a caption that says where it is.
import browser
import ./words
import ../picture/pen { surface_of }
import ../picture/scene { draw_scene }
import ../picture/shot
import ../rules/road { Wind }
import ../state/planner

pub view RoadView() {
  live stretch = planner.stretch

  <figure class="road-view">
    <canvas
      id="scene"
      role="img"
      aria-label="The team on {@stretch.name}"
      on.mount={await animate(element)}
    ></canvas>
    <figcaption>
      <p><strong>{@stretch.name}</strong><span>{words.terrain(@stretch)}</span></p>
      <p><WindArrow wind={@stretch.wind}/><span>{words.wind(@stretch)}</span></p>
    </figcaption>
  </figure>
}

// The arrow points the way that the wind blows across the picture, where the team rides to the
// right.
pub view WindArrow(wind: Wind) {
  degrees = F64(wind.from.across).atan2(F64(-wind.from.along)).to_degrees().round()

  <svg class="wind-arrow" viewBox="-10 -10 20 20" aria-hidden="true">
    <path d="M-7 0H7M2 -5L7 0L2 5" transform="rotate({degrees})"/>
  </svg>
}

fn animate(canvas: HTMLCanvasElement) {
  is_still = Window.matches_media("(prefers-reduced-motion: reduce)")
  loop {
    now = await Window.next_frame()
    surface = surface_of(canvas) else continue
    seconds = if is_still { 0.0 } else { now / 1000.0 }
    draw_scene(surface, shot.preview(planner.stretch, planner.tactics, seconds))
  }
}
