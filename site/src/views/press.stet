// Tells the presses that the player means from a scroll, or the second half of a double press.
import browser

// A finger that has gone no more pixels than this may yet scroll. A browser can allow it 15.
const finger_slack = 16.0

// The second half of a double press begins within this time, and this many pixels, of the first.
const double_gap = 500ms
const double_slack = 24.0

// A press that's still `down` when it ends is a tap. A `stray` one must do nothing.
pub type Press = up | down(x: F64, y: F64) | dragging | stray

pub fn is_finger(event: PointerEvent) -> Bool { event.touch or event.pen }

pub fn Press.follow(edit self, event: PointerEvent) {
  :down(x, y) = self else return
  (along, across) = ((event.client_x - x).abs(), (event.client_y - y).abs())
  if not is_finger(event) or along > max(across, finger_slack) {
    self = :dragging
  } else if across > finger_slack {
    self = :stray
  }
}

// Whether the latest press was stray from the start. Its pointerdown and its click reach nothing,
// but a touch has to go on, so that it can scroll. So a control that a touch moves reads this.
pub var is_stray = false

// Where the last press that counted began, what was there then, and when it ended.
type Counted { x: F64, y: F64, control: Element, ended: MonotonicTime? = none }

var counted: Counted? = none

// A listener that captures hears each event before any control does.
task drop_stray_presses {
  window.on_pointerdown(event => begin(event), capture: true)
  window.on_pointerup(_ => end(), capture: true)
  window.on_mousedown(event => drop_if_stray(event), capture: true)

  // A click that a key made has no count.
  window.on_click(event => if event.detail > 0 { drop_if_stray(event) }, capture: true)

  // A slow phone takes a while to work out a race, and that mustn't use up the gap.
  window.on_click(event => if event.detail > 0 { end() })

  // A touch that lands while the page is still gliding only stops it. The browser says so by making
  // it one that can't be canceled, as it would every touch if this listener were passive.
  window.on_touchstart(
    touch => if not touch.cancelable { @is_stray = true },
    capture: true,
    passive: false,
  )
}

fn begin(event: browser.PointerEvent) {
  @is_stray = is_second_half(event)
  drop_if_stray(event)
  if @is_stray { return }
  (x, y) = (event.client_x, event.client_y)
  @counted = control_at(x, y).map(control => Counted { x, y, control })
}

fn end() {
  if not @is_stray and edit @counted is some(first) { first.ended = Clock.monotonic() }
}

fn is_second_half(event: browser.PointerEvent) -> Bool {
  first = @counted else return false
  ended = first.ended else return false
  Clock.monotonic() - ended <= double_gap
    and (event.client_x - first.x).hypot(event.client_y - first.y) <= double_slack
    and not first.control.is_same_node(control_at(first.x, first.y))
}

// A button is the same control, whatever becomes of its icon and its words.
fn control_at(x: F64, y: F64) -> Element? {
  element = try document.element_from_point(x, y)
  if element.closest("button") is some(button) { button } else { element }
}

fn drop_if_stray(event: Event) {
  if not @is_stray { return }
  event.prevent_default()
  event.stop_immediate_propagation()
}
