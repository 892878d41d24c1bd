// The browser's slider jumps to a finger as it lands. This one waits to see if it's scrolling.
import browser
import ./press { Press }

// on.rest is sent between one tap, drag or key and the next.
pub view Slider(level: Int, on.slide: Int, on.rest, ...input) {
  var pointer = Press.up

  // The level under a finger that's still undecided, unless that's the present one.
  var pending: Int? = none

  fn begin(event: PointerEvent) {
    on.rest()
    @pointer.begin(event)
    @pending = none
  }

  fn move_to(next: Int, handle: EventHandle) {
    if @pointer is :up | :dragging { return on.slide(next) }
    @pending = next

    // The browser has already moved the thumb, and Stet doesn't redraw a slider that's being held.
    if browser.event_of(handle)?.target?.as<HTMLInputElement>() is some(slider) {
      slider.value = "{level}"
    }
  }

  // The browser sends no input for a finger that has moved back to the present level, so the last
  // one would linger. For any other level, an input follows each move and sets `pending` again.
  fn forget_pending() { @pending = none }

  fn end() {
    if @pointer.end() == :tap and @pending is some(pending) {
      on.slide(pending)
      on.rest()
    }
  }

  // A press that the browser cancels gets no pointerup, and mustn't go on holding back the keys.
  fn end_touch() { _ = @pointer.end() }

  <input
    type="range"
    ...
    value={level}
    on.input={move_to(value, event.handle)}
    on.change={on.rest()}
    on.pointerdown={begin(event)}
    on.touchstart={@pointer.check_touch()}
    on.pointermove={@pointer.follow(event)}
    on.pointercancel={@pointer.cancel()}
    on.pointerup={end()}
    on.touchmove={forget_pending()}
    on.touchend={end_touch()}
    on.touchcancel={end_touch()}
  />
}
