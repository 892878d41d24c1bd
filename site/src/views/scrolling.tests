// A finger that scrolls the page does nothing else, wherever it lands.
import random
import test_tabs { BrowserTab, css, wait }
import ./steps {
  best, clock, everything, opened, phone, ride, seconds, started, touch_screen, x_of,
}

with test_tabs

fn page_top(tab: BrowserTab) -> F64 { tab.bounding_box(css(".page")).y }

// Goes 150 pixels straight up, from a share of the way along a slider.
fn swipe_up(tab: BrowserTab, slider: Str, share: F64) {
  x = tab.bounding_box(slider).width * share
  tab.finger_down(slider, x, 8.0)
  before = page_top(tab)
  tab.finger_move(slider, x, -142.0)
  tab.finger_up()
  expect page_top(tab) < before - 100.0
}

fn tap_along(tab: BrowserTab, slider: Str, share: F64) {
  tab.finger_down(slider, tab.bounding_box(slider).width * share, 8.0)
  tab.finger_up()
}

test "a swipe from one of the plan's sliders only scrolls, and a tap still sets it" {
  set_time_limit(120s)
  tab = opened(phone)
  swipe_up(tab, "Effort", 0.25)
  swipe_up(tab, "Dario's turn", 0.9)
  expect tab.texts(css(".reading")) == ["120%", "30 s", "30 s", "30 s", "30 s", "30 s", "30 s"]
  expect tab.value("Effort") == "120" and tab.value("Dario's turn") == "30"
  expect tab.is_disabled("Undo")

  tab.reload()
  ride(tab)
  expect clock(tab) == "11:14.3"
  tab.click("Change the plan")
  wait(1s)
  tap_along(tab, "Effort", 0.25)
  expect tab.value("Effort") == "80" and tab.texts(css(".reading"))[0] == "80%"
  tab.click("Undo")
  expect tab.value("Effort") == "120" and tab.is_disabled("Undo")
}

test "a swipe from the replay's slider leaves the race playing, and a tap still moves it" {
  set_time_limit(120s)
  tab = started(phone)
  wait(1s)
  for share in [0.5, 0.99] { swipe_up(tab, "Race time", share) }
  before = seconds(tab)
  wait(2s)
  expect tab.is_visible("Pause") and before < 30 and seconds(tab) == before + 30
  expect tab.count(css(".verdict")) == 0 and best(tab) == "–"

  tap_along(tab, "Race time", 0.5)
  expect tab.is_visible("Play") and clock(tab) == "5:38.0"
}

// One button stands for its row. The page doesn't scroll from a rider's handle, which drags the
// rider, or always from the table, which scrolls sideways itself.
const touchable = "input, canvas, main button:first-of-type:not(.order *, table *)"

// A browser lets a finger wander 15 pixels, and scrolls if it leaves that circle steeply enough.
test "no scroll changes anything, whichever control it starts on and however it wanders" {
  set_time_limit(300s)
  is_watching = each(true, false)
  var dice = random.new(1)
  tab = started(phone)
  tab.type("Race time", "400")
  if not is_watching { tab.click("Change the plan") }
  wait(1s)

  (before, page) = (everything(tab), css(".page"))
  for index in 0..tab.bounding_boxes(css(touchable)).size {
    for wander in [dice.below(11), 11 + dice.below(4)] {
      tab.scroll_by(page, 0.0, tab.bounding_boxes(css(touchable))[index].y - 400.0)
      box = tab.bounding_boxes(css(touchable))[index]
      x = box.x + box.width * (0.1 + 0.8 * dice.float())
      y = box.y + box.height / 2.0 - page_top(tab)
      tab.finger_down(page, x, y)
      top = page_top(tab)
      side = if x < 195.0 { 1.0 } else { -1.0 }
      down = if top < -100.0 { 160.0 } else { -160.0 }
      tab.finger_move(page, x + side * F64(wander), y)
      tab.finger_move(page, x + side * F64(wander + dice.below(30)), y + down)
      tab.finger_up()
      expect page_top(tab) != top
      expect everything(tab) == before
    }
  }
}

// Each path is in pixels from a quarter of the way along Effort, where 5% is about 12 pixels.
test "a finger that taps a slider or slides along it sets it, as one step to undo" {
  set_time_limit(120s)
  gestures: List<(Text, List<(F64, F64)>)> = [
    ("80", [(2.0, 3.0)]),
    ("55", [(1.0, 4.0), (-50.0, 10.0)]),
    ("105", [(60.0, 0.0), (60.0, -60.0)]),
    ("170", [(240.0, 0.0)]),
  ]

  tab = opened(phone)
  x = tab.bounding_box("Effort").width / 4.0
  for (effort, path) in gestures {
    tab.finger_down("Effort", x, 8.0)
    expect tab.value("Effort") == "120"
    for (right, down) in path { tab.finger_move("Effort", x + right, 8.0 + down) }
    if path.size > 1 { expect tab.texts(css(".reading"))[0] == "{effort}%" }
    tab.finger_up()
    tab.press_in("Effort", "home")
    tab.click("Undo")
    expect tab.value("Effort") == effort
    tab.click("Undo")
    expect tab.value("Effort") == "120" and tab.is_disabled("Undo")
  }
}

// It goes just far enough for the browser to tell of the move, but not so far as to be a slide.
test "a tap that wobbles back onto a slider's present level leaves it there" {
  tab = opened(phone)
  thumb = (8.0 + (tab.bounding_box("Effort").width - 16.0) * 70.0 / 120.0).round()
  tab.finger_down("Effort", thumb - 16.0, 8.0)
  tab.finger_move("Effort", thumb, 8.0)
  tab.finger_up()
  expect tab.value("Effort") == "120" and tab.is_disabled("Undo")
}

test "the keys move a slider that a finger has just scrolled from" {
  tab = opened(phone)
  swipe_up(tab, "Effort", 0.25)
  tab.press_in("Effort", "right")
  expect tab.texts(css(".reading"))[0] == "125%"
}

test "two fingers that scroll from two sliders set neither" {
  tab = opened(phone)
  tab.hover("Finn's turn")
  for finger, slider in ["Anders's turn", "Finn's turn"] {
    tab.finger_down(slider, 80.0, 8.0, finger: finger + 1)
  }

  for finger, slider in ["Anders's turn", "Finn's turn"] {
    tab.finger_move(slider, 80.0, -60.0, finger: finger + 1)
  }

  for finger in [1, 2] { tab.finger_up(finger: finger) }
  expect tab.texts(css(".turn .reading")).all(turn => turn == "30 s") and tab.is_disabled("Undo")
}

test "a swipe from a rider's handle drags the rider, as one step to undo, and doesn't scroll" {
  tab = opened(phone)
  (page, handle) = (css(".page"), css(".order li:nth-child(4) button"))
  tab.hover(handle)
  (top, box) = (page_top(tab), tab.bounding_box(handle))
  (x, y) = (box.x + box.width / 2.0, box.y + box.height / 2.0 - top)
  rise = y - (tab.bounding_box(css(".order")).y - top)
  tab.finger_down(page, x, y)
  for share in [0.25, 0.5, 0.75, 1.0] { tab.finger_move(page, x, y - rise * share) }
  tab.finger_up()
  expect tab.texts(css(".turn strong")) == ["Dario", "Anders", "Bastien", "Camilo", "Eyob", "Finn"]
  expect page_top(tab) == top

  // The test scrolls Undo to where the handle was, so any sooner this would be a double press.
  wait(600ms)
  tab.click("Undo")
  expect tab.texts(css(".turn strong")) == ["Anders", "Bastien", "Camilo", "Dario", "Eyob", "Finn"]
  expect tab.is_disabled("Undo")
}

test "the race plays on under a finger on the replay's slider, until the finger slides" {
  tab = started(phone)
  wait(1s)
  width = tab.bounding_box("Race time").width
  tab.finger_down("Race time", width / 10.0, 8.0)
  expect clock(tab) == "0:15.0"
  wait(1s)
  expect tab.is_visible("Pause") and clock(tab) == "0:30.0"

  tab.finger_move("Race time", width / 2.0, 8.0)
  expect tab.is_visible("Play") and clock(tab) == "5:38.0"
}

test "a finger that scrolls over the chart doesn't leave the plan, or start a drag" {
  tab = started(touch_screen(390, 700))
  tab.click("Change the plan")
  tab.finger_down(css("#strips"), 100.0, 200.0)
  for y in [160.0, 120.0, 60.0] { tab.finger_move(css("#strips"), 100.0, y) }
  tab.finger_up()
  expect tab.is_visible("Your last ride")

  tab.click("Start the race")
  tab.point_at(css("#strips"), 200.0, 50.0)
  expect tab.is_visible("Pause")
}

test "a finger that scrolls over the chart doesn't skip the race that's playing" {
  tab = started(touch_screen(390, 700))
  tab.hover(css(".legend"))
  tab.finger_down(css("#strips"), 300.0, 200.0)
  tab.finger_move(css("#strips"), 300.0, 120.0)
  tab.finger_up()
  expect tab.is_visible("Pause") and tab.has_text(css(".situation"), "8.0 km to go")
}

// Each gesture is where the finger goes, in pixels from where it lands. Fingers wobble and slant.
test "a finger moves the replay just when it taps the chart or slides along it" {
  set_time_limit(180s)
  gestures: List<(Bool, List<(F64, F64)>)> = [
    (false, [(0.0, 70.0)]),
    (false, [(4.0, 1.0), (4.0, -70.0)]),
    (false, [(-45.0, -100.0)]),
    (true, []),
    (true, [(2.0, 3.0)]),
    (true, [(1.0, 4.0), (-80.0, 10.0)]),
    (true, [(60.0, 0.0), (0.0, -60.0)]),
  ]

  tab = started(touch_screen(390, 700))
  for (moves_replay, path) in gestures {
    tab.type("Race time", "0")
    tab.hover(css(".legend"))
    (x, y) = (x_of(tab, 4.0), 150.0)
    reached = if moves_replay { (x + (path.last()?.0 else 0.0)) / x_of(tab, 1.0) } else { 0.0 }
    to_go = "{(8.0 - reached).to_fixed(1)} km to go"

    tab.finger_down(css("#strips"), x, y)
    for (right, down) in path { tab.finger_move(css("#strips"), x + right, y + down) }
    if path.size > 1 { expect tab.has_text(css(".situation"), to_go) }
    tab.finger_up()
    expect tab.has_text(css(".situation"), to_go)
  }
}

test "a touch that's interrupted does nothing, and the next one works" {
  set_time_limit(120s)
  control = each("Race time", css("#strips"))
  tab = started(phone)
  tab.type("Race time", "100")
  wait(1s)
  tab.finger_down(control, 200.0, 8.0)
  tab.cancel_touch()
  tab.point_at(control, 100.0, 8.0)
  expect clock(tab) == "1:40.0"

  tab.press_in("Race time", "right")
  expect clock(tab) == "1:41.0"
  tap_along(tab, control, 0.5)
  expect seconds(tab) > 300
}
