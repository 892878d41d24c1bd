// Tells a tap or a sideways drag on a control from a finger that's scrolling the page.
import browser

// A finger that has gone no more pixels than this may yet do either. A browser can allow it 15.
const finger_slack = 16.0

// A press that's still `down` when it ends is a tap. A `stray` one must do nothing.
pub type Press = up | down(x: F64, y: F64) | dragging | stray

pub fn is_finger(event: PointerEvent) -> Bool { event.touch or event.pen }

pub fn Press.follow(edit self, event: PointerEvent) {
  :down(x, y) = self else return
  (along, across) = ((event.client_x - x).abs(), (event.client_y - y).abs())
  if not is_finger(event) or along > max(across, finger_slack) {
    self = :dragging
  } else if across > finger_slack {
    self = :stray
  }
}

// Whether the latest press was stray from the start.
pub var is_stray = false

// A touch that lands while the page is still gliding only stops it. The browser says so by making
// it one that can't be canceled, as it would every touch if this listener were passive.
task watch_for_gliding {
  window.on_touchstart(touch => @is_stray = not touch.cancelable, capture: true, passive: false)
}
