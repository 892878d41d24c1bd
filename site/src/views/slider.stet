// The browser's slider jumps to a finger as it lands. This one waits to see if it's scrolling.
import browser
import ./press { Press, is_finger }

// on.rest is sent between one tap, drag or key and the next.
pub view Slider(level: Int, on.slide: Int, on.rest, ...input) {
  var finger = Press.up

  // The level under a finger that's still `down`, unless that's the present one.
  var pending: Int? = none

  fn begin(event: PointerEvent) {
    on.rest()
    @finger = if is_finger(event) { :down(event.client_x, event.client_y) } else { :up }
    @pending = none
  }

  fn move_to(next: Int, handle: EventHandle) {
    if @finger is :up | :dragging { return on.slide(next) }
    @pending = next
    if browser.event_of(handle)?.target?.as<HTMLInputElement>() is some(slider) {
      slider.value = "{level}"
    }
  }

  fn end() {
    if @finger is :down(_, _) and @pending is some(pending) {
      on.slide(pending)
      on.rest()
    }

    @finger = :up
  }

  <input
    type="range"
    ...
    value={level}
    on.input={move_to(value, event.handle)}
    on.change={on.rest()}
    on.pointerdown={begin(event)}
    on.pointermove={@finger.follow(event)}
    on.pointerup={end()}
    on.pointercancel={@finger = :stray}
    on.touchstart={if press.is_stray { @finger = :stray }}
    on.touchmove={@pending = none}
    on.touchend={@finger = :up}
    on.touchcancel={@finger = :up}
  />
}
