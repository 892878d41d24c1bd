// The rule that a double press does what one does, if the first puts something else under the
// pointer. press.stet applies it.
import browser

// The second half of a double press begins within this time, and this many pixels, of the first.
const double_gap = 500ms
const double_slack = 24.0

// Where the last press that counted began, what was there then, and when it ended.
type Counted { x: F64, y: F64, control: Element, ended: MonotonicTime? = none }

var counted: Counted? = none

pub fn note_start(event: browser.PointerEvent) {
  (x, y) = (event.client_x, event.client_y)
  @counted = control_at(x, y).map(control => Counted { x, y, control })
}

pub fn note_end() {
  if edit @counted is some(first) { first.ended = Clock.monotonic() }
}

pub fn is_second_half(event: browser.PointerEvent) -> Bool {
  first = @counted else return false
  ended = first.ended else return false
  Clock.monotonic() - ended <= double_gap
    and (event.client_x - first.x).hypot(event.client_y - first.y) <= double_slack
    and not first.control.is_same_node(control_at(first.x, first.y))
}

// A button is the same control, whatever becomes of its icon and its words.
fn control_at(x: F64, y: F64) -> Element? {
  element = try document.element_from_point(x, y)
  if element.closest("button") is some(button) { button } else { element }
}
