// The rule that a finger that scrolls only scrolls. press.stet applies it.
import browser

// A finger that has gone no more pixels than this may yet scroll. A browser can allow it 15.
const finger_slack = 16.0

pub type Movement = unclear | slide | scroll

pub fn can_scroll(event: PointerEvent) -> Bool { event.touch or event.pen }

// What a pointer that landed at `x` and `y` is doing, now that it has moved.
pub fn movement(event: PointerEvent, x: F64, y: F64) -> Movement {
  (along, across) = ((event.client_x - x).abs(), (event.client_y - y).abs())
  if not can_scroll(event) or along > max(across, finger_slack) { return :slide }
  if across > finger_slack { :scroll } else { :unclear }
}

// A touch that lands while the page is still gliding only stops it. The browser says so by making
// it one that can't be canceled, as it would every touch for a passive listener.
pub fn stops_a_glide(touch: browser.TouchEvent) -> Bool { not touch.cancelable }
