// Keeps the presses that the player doesn't mean from reaching the controls. scrolling.stet and
// double_press.stet have the rules that say which those are.
import browser
import ./double_press
import ./scrolling

// A button needs nothing, but a control that's dragged keeps a Press, and passes it these events:
//
//     pointerdown    begin
//     touchstart     check_touch
//     pointermove    follow
//     pointercancel  cancel
//     pointerup      end
//
// A finger is `undecided` until it slides or scrolls, and a `canceled` press must do nothing.
pub type Press = up | undecided(x: F64, y: F64) | dragging | canceled

pub type Gesture = tap | drag

pub fn Press.begin(edit self, event: PointerEvent) {
  can_scroll = scrolling.can_scroll(event)
  self = if can_scroll { :undecided(event.client_x, event.client_y) } else { :dragging }
}

// The touch of a press that's ignored still reaches the control, since it has to be able to scroll.
pub fn Press.check_touch(edit self) {
  if press.is_ignoring { @cancel() }
}

pub fn Press.follow(edit self, event: PointerEvent) {
  :undecided(x, y) = self else return
  match scrolling.movement(event, x, y) {
    :unclear => {}
    :slide => self = :dragging
    :scroll => @cancel()
  }
}

pub fn Press.cancel(edit self) { self = :canceled }

// Returns what the press turned out to be, if it counts.
pub fn Press.end(edit self) -> Gesture? {
  match replace(edit self, :up) {
    :undecided(_, _) => :tap
    :dragging => :drag
    :up | :canceled => none
  }
}

// Whether the latest press on the page is the second half of a double, or only stopped a glide.
var is_ignoring = false

// A listener that captures hears each event before any control does.
task screen_presses {
  window.on_pointerdown(event => judge(event), capture: true)
  window.on_touchstart(
    touch => if scrolling.stops_a_glide(touch) { @is_ignoring = true },
    capture: true,
    passive: false,
  )

  window.on_pointerup(_ => note_end(), capture: true)
  window.on_mousedown(event => drop_if_ignored(event), capture: true)

  // A click that a key made has no count.
  window.on_click(event => if event.detail > 0 { drop_if_ignored(event) }, capture: true)

  // A slow phone takes a while to work out a race, and that mustn't use up a double press's gap.
  window.on_click(event => if event.detail > 0 { note_end() })
}

fn judge(event: browser.PointerEvent) {
  @is_ignoring = double_press.is_second_half(event)
  drop_if_ignored(event)
  if not @is_ignoring { double_press.note_start(event) }
}

fn note_end() {
  if not @is_ignoring { double_press.note_end() }
}

fn drop_if_ignored(event: Event) {
  if not @is_ignoring { return }
  event.prevent_default()
  event.stop_immediate_propagation()
}
